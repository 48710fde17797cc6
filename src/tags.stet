// Compares tags whose spellings may differ, and finds the listed animals that have no row. A tag
// has lost the spaces at its ends before it gets here.
part proofs/tags

// What's left of a tag without the differences that are forgiven. It's only for comparing, and
// isn't text, so that it can't be shown in place of a spelling.
pub type TagKey = List<u8>

// How two spellings may differ.
type Leeway = nothing | capitals | capitals_and_zeros

// These spec functions restate README.md's account of matching, and so share nothing with the code.

// The byte at `at` is a zero at the front of a run of digits, and doesn't end that run.
spec fn is_padding(tag: [u8], at: Int) -> Bool {
  tag.get(at) == '0' and tag.get(at + 1) is some('0'..='9') and only_zeros_before(tag, at)
}

// No digit but 0 comes before `at` in its run of digits.
spec fn only_zeros_before(tag: [u8], at: Int) -> Bool {
  if at <= 0 { return true }
  match tag.get(at - 1) {
    some('0') => only_zeros_before(tag, at - 1)
    some('1'..='9') => false
    else => true
  }
}

spec fn small(byte: u8) -> u8 {
  if byte is 'A'..='Z' { byte - 'A' + 'a' } else { byte }
}

// The first `count` bytes in small letters, and without their padding.
spec fn plain_form(tag: [u8], count: Int) -> [u8] {
  claim result.size <= max(count, 0)

  if count <= 0 or count > tag.size { return [] }
  plain_form(tag, count - 1) + if is_padding(tag, count - 1) { [] } else { [small(tag[count - 1])] }
}

// Two tags match just if this is the same for both.
pub spec fn plain(tag: Str) -> [u8] { plain_form(tag.bytes, tag.size) }

pub fn key_of(tag: Str) -> TagKey {
  claim result == plain(tag)

  var kept = TagKey(), is_in_number = false
  for at, byte in tag.bytes {
    invariant is_in_number == not only_zeros_before(tag.bytes, at)

    if byte != '0' { is_in_number = byte.is_digit() }
    is_leading_zero = byte == '0' and not is_in_number and tag.get(at + 1)?.is_digit() == true
    if not is_leading_zero { kept.push(byte.lower_ascii()) }
  }

  kept
}

spec fn form(tag: Str, leeway: Leeway) -> [u8] {
  match leeway {
    :nothing => tag.bytes
    :capitals => tag.bytes.map(small)
    :capitals_and_zeros => plain(tag)
  }
}

spec fn outnumbers_others(listed: [Text], weighed: [Text], tag: Text, leeway: Leeway) -> Bool {
  weighed.count(row => form(row, leeway) == form(tag, leeway))
    > listed.count(line => line != tag and form(line, leeway) == form(tag, leeway))
}

// More rows are like the tag than can be put down to the lines that are like it, but spelled in
// another way. Usually there are no such lines, and any matching row is enough.
pub spec fn has_weighing(listed: [Text], weighed: [Text], tag: Text) -> Bool {
  any leeway in Leeway.all { outnumbers_others(listed, weighed, tag, leeway) }
}

fn Leeway.key(self, tag: Str) -> TagKey {
  claim result == form(tag, self)

  match self {
    :nothing => copy tag.bytes
    :capitals => tag.bytes.lower_ascii()
    :capitals_and_zeros => key_of(tag)
  }
}

fn Leeway.counts(self, tags: [Text]) -> Map<TagKey, Int> {
  claim every key: TagKey {
    (result.get(key) else 0) == tags.count(tag => form(tag, self) == key)
  }

  var counts = Map<TagKey, Int>()
  for tag in tags { counts.increment(@key(tag)) }
  counts
}

fn times(counts: Map<TagKey, Int>, key: [u8]) -> Int { counts.get(key) else 0 }

// Takes the tags of a title's lines and of its rows, and returns each listed spelling that has no
// weighing, in the roll's order. If 7 and 007 are both listed they may be two animals, so neither
// is given a row that could be the other's.
pub fn unweighed(listed: [Text], weighed: [Text]) -> List<Text> {
  claim every tag: Text {
    result.has(tag) == (listed.has(tag) and not has_weighing(listed, weighed, tag))
  }

  own_lines = Leeway.nothing.counts(listed)
  var left = Set.of(listed).keys()
  for at, leeway in Leeway.all {
    invariant every tag: Text {
      left.has(tag)
        == (listed.has(tag) and every tried in 0..at {
          not outnumbers_others(listed, weighed, tag, Leeway.all[tried])
        })
    }

    (lines, rows) = (leeway.counts(listed), leeway.counts(weighed))
    prove every tag in left {
      (times(rows, form(tag, leeway))
          > times(lines, form(tag, leeway)) - times(own_lines, tag.bytes))
        == outnumbers_others(listed, weighed, tag, leeway)
    } by {
      own_and_other_lines(listed, leeway, tag)
    }

    left.retain(tag => {
      key = leeway.key(tag)
      other_lines = times(lines, key) - times(own_lines, tag.bytes)
      times(rows, key) <= other_lines
    })
  }

  left
}
