// When tags match, who has a weighing, and what that rules out. This restates README.md's account
// of matching, and so shares nothing with the code.
part of tags

// The byte at `at` is a zero at the front of a run of digits, and doesn't end that run.
spec fn is_padding(tag: [u8], at: Int) -> Bool {
  tag.get(at) == '0' and tag.get(at + 1) is some('0'..='9') and only_zeros_before(tag, at)
}

// No digit but 0 comes before `at` in its run of digits.
spec fn only_zeros_before(tag: [u8], at: Int) -> Bool {
  if at <= 0 { return true }
  match tag.get(at - 1) {
    some('0') => only_zeros_before(tag, at - 1)
    some('1'..='9') => false
    else => true
  }
}

spec fn small(byte: u8) -> u8 {
  if byte is 'A'..='Z' { byte - 'A' + 'a' } else { byte }
}

// The first `count` bytes in small letters, and without their padding.
spec fn plain_form(tag: [u8], count: Int) -> [u8] {
  claim result.size <= max(count, 0)

  if count <= 0 or count > tag.size { return [] }
  plain_form(tag, count - 1) + if is_padding(tag, count - 1) { [] } else { [small(tag[count - 1])] }
}

// Two tags match just if this is the same for both.
pub spec fn plain(tag: Name) -> [u8] { plain_form(Str(tag).bytes, Str(tag).size) }

spec fn form(tag: Name, leeway: Leeway) -> [u8] {
  match leeway {
    :nothing => Str(tag).bytes
    :capitals => Str(tag).bytes.map(small)
    :capitals_and_zeros => plain(tag)
  }
}

spec fn outnumbers_others(listed: [Name], weighed: [Name], tag: Name, leeway: Leeway) -> Bool {
  weighed.count(row => form(row, leeway) == form(tag, leeway))
    > listed.count(line => line != tag and form(line, leeway) == form(tag, leeway))
}

// More rows are like the tag than can be put down to the lines that are like it, but spelled in
// another way. Usually there are no such lines, and any matching row is enough.
pub spec fn has_weighing(listed: [Name], weighed: [Name], tag: Name) -> Bool {
  any leeway in Leeway.all { outnumbers_others(listed, weighed, tag, leeway) }
}

// Unless its title also lists it in another spelling, an animal is sent back just if no row
// matches.
pub proof fn typing_sends_nobody_back(listed: [Name], weighed: [Name], tag: Name) {
  require every line in listed { line == tag or plain(line) != plain(tag) }
  claim has_weighing(listed, weighed, tag) == any row in weighed { plain(row) == plain(tag) }

  prove every other: Name {
    if form(other, :capitals) == form(tag, :capitals) { plain(other) == plain(tag) }
  } by {
    if form(other, :capitals) == form(tag, :capitals) {
      capitals_never_count(Str(other).bytes, Str(tag).bytes, Str(tag).size)
    }
  }
}

// If the roll lists each crossing as the scale spelled it, an animal has a weighing just if a row
// is its own, whatever other animals have tags that match.
pub proof fn no_row_answers_for_another(listed: [Name], weighed: [Name], tag: Name) {
  require every spelling: Name { weighed.count_of(spelling) <= listed.count_of(spelling) }
  claim has_weighing(listed, weighed, tag) == weighed.has(tag)

  prove every leeway in Leeway.all {
    weighed.has(tag) or not outnumbers_others(listed, weighed, tag, leeway)
  } by {
    if not weighed.has(tag) { others_are_covered(listed, weighed, tag, leeway) }
  }
}

proof fn own_and_other_lines(listed: [Name], leeway: Leeway, tag: Name) {
  claim listed.count(line => form(line, leeway) == form(tag, leeway))
    == listed.count(line => form(line, :nothing) == Str(tag).bytes)
      + listed.count(line => line != tag and form(line, leeway) == form(tag, leeway))

  if listed.size > 0 { own_and_other_lines(listed[..listed.size - 1], leeway, tag) }
}

proof fn capitals_never_count(one: [u8], other: [u8], count: Int) {
  require one.map(small) == other.map(small), 0 <= count <= one.size
  claim plain_form(one, count) == plain_form(other, count)
  claim only_zeros_before(one, count) == only_zeros_before(other, count)

  if count > 0 { capitals_never_count(one, other, count - 1) }
}

// Each row is paired off with a line that has its spelling.
proof fn others_are_covered(listed: [Name], weighed: [Name], tag: Name, leeway: Leeway) {
  require every spelling: Name { weighed.count_of(spelling) <= listed.count_of(spelling) }
  require not weighed.has(tag)
  claim not outnumbers_others(listed, weighed, tag, leeway)

  if weighed.last() is some(row) and listed.find(row) is some(at) {
    others_are_covered(listed[..at] + listed[at + 1..], weighed[..weighed.size - 1], tag, leeway)
  }
}
