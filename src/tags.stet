// Compares tags whose spellings may differ.

// What's left of a tag without the differences that are forgiven. It's only for comparing, and
// isn't text, so that it can't be shown in place of a spelling.
pub type TagKey = List<u8>

// These spec functions restate README.md's account of matching, and so share nothing with the code.

// The byte at `at` is a zero at the front of a run of digits, and doesn't end that run.
spec fn is_padding(tag: [u8], at: Int) -> Bool {
  tag.get(at) == '0' and tag.get(at + 1) is some('0'..='9') and only_zeros_before(tag, at)
}

// No digit but 0 comes before `at` in its run of digits.
spec fn only_zeros_before(tag: [u8], at: Int) -> Bool {
  if at <= 0 { return true }
  match tag.get(at - 1) {
    some('0') => only_zeros_before(tag, at - 1)
    some('1'..='9') => false
    else => true
  }
}

spec fn small(byte: u8) -> u8 {
  if byte is 'A'..='Z' { byte - 'A' + 'a' } else { byte }
}

// The first `count` bytes in small letters, and without their padding.
spec fn plain_form(tag: [u8], count: Int) -> [u8] {
  if count <= 0 or count > tag.size { return [] }
  plain_form(tag, count - 1) + if is_padding(tag, count - 1) { [] } else { [small(tag[count - 1])] }
}

// Two tags match just if this is the same for both.
pub spec fn plain(tag: Str) -> [u8] { plain_form(tag.bytes, tag.size) }

pub fn key_of(tag: Str) -> TagKey {
  claim result == plain(tag)

  var kept = TagKey(), is_in_number = false
  for at, byte in tag.bytes {
    invariant kept == plain_form(tag.bytes, at)
    invariant is_in_number == not only_zeros_before(tag.bytes, at)

    if byte != '0' { is_in_number = byte.is_digit() }
    is_leading_zero = byte == '0' and not is_in_number and tag.get(at + 1)?.is_digit() == true
    if not is_leading_zero { kept.push(byte.lower_ascii()) }
  }

  kept
}
