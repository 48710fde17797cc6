// Compares tags whose spellings may differ, and finds the listed animals that have no row.
part proofs/tags

import ./names { Name }

// What's left of a tag without the differences that are forgiven. It's only for comparing, and
// isn't text, so that it can't be shown in place of a spelling.
pub type TagKey = List<u8>

// How two spellings may differ.
type Leeway = nothing | capitals | capitals_and_zeros

pub fn key_of(tag: Name) -> TagKey {
  claim result == plain(tag)

  bytes = Str(tag).bytes
  var kept = TagKey(), is_in_number = false
  for at, byte in bytes {
    invariant is_in_number == not only_zeros_before(bytes, at)

    if byte != '0' { is_in_number = byte.is_digit() }
    is_leading_zero = byte == '0' and not is_in_number and bytes.get(at + 1)?.is_digit() == true
    if not is_leading_zero { kept.push(byte.lower_ascii()) }
  }

  kept
}

fn Leeway.key(self, tag: Name) -> TagKey {
  claim result == form(tag, self)

  match self {
    :nothing => copy Str(tag).bytes
    :capitals => Str(tag).bytes.lower_ascii()
    :capitals_and_zeros => key_of(tag)
  }
}

fn Leeway.counts(self, tags: [Name]) -> Map<TagKey, Int> {
  claim every key: TagKey {
    (result.get(key) else 0) == tags.count(tag => form(tag, self) == key)
  }

  var counts = Map<TagKey, Int>()
  for tag in tags { counts.increment(@key(tag)) }
  counts
}

fn times(counts: Map<TagKey, Int>, key: [u8]) -> Int { counts.get(key) else 0 }

// Takes the tags of a title's lines and of its rows, and returns each listed spelling that has no
// weighing, in the roll's order. If 7 and 007 are both listed they may be two animals, so neither
// is given a row that could be the other's.
pub fn unweighed(listed: [Name], weighed: [Name]) -> List<Name> {
  claim every tag: Name {
    result.has(tag) == (listed.has(tag) and not has_weighing(listed, weighed, tag))
  }

  own_lines = Leeway.nothing.counts(listed)
  var left = Set.of(listed).keys()
  for at, leeway in Leeway.all {
    invariant every tag: Name {
      left.has(tag)
        == (listed.has(tag) and every tried in 0..at {
          not outnumbers_others(listed, weighed, tag, Leeway.all[tried])
        })
    }

    (lines, rows) = (leeway.counts(listed), leeway.counts(weighed))
    prove every tag in left {
      (times(rows, form(tag, leeway))
          > times(lines, form(tag, leeway)) - times(own_lines, Str(tag).bytes))
        == outnumbers_others(listed, weighed, tag, leeway)
    } by {
      own_and_other_lines(listed, leeway, tag)
    }

    left.retain(tag => {
      key = leeway.key(tag)
      other_lines = times(lines, key) - times(own_lines, Str(tag).bytes)
      times(rows, key) <= other_lines
    })
  }

  left
}
