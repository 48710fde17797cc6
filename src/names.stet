// Titles and tags, as a roll call compares them.
//
// Spaces at either end count for nothing, on the scale or on the roll, and `name_of` is the one
// place that drops them. Whatever looks up or compares a title or a tag takes a Name, so text that
// still has its spaces can't get there. Plain Text is only for showing the scale's own spelling.

pub type Name = distinct Text where Str(it).trim() == Str(it)

pub fn name_of(spelling: Str) -> Name {
  claim Str(result) == spelling.trim()

  Name(spelling.trim())
}
