import random

fn listing(file: [u8]) -> List<Text> {
  Roll.read(file).titles.map((title, listed) => {
    lines = Set.of(listed.tags).map(tag => "{tag} x{listed.times(key_of(tag))}")
    "{title}: {lines.join(", ")}"
  })
}

test "titles and tags keep the order that they first appear in, and crossings are counted" {
  expect listing("session,tag\nSteers,S2\nCows,S2\nSteers,S1\nSteers,S2\nsteers,s2")
    == ["Steers: S2 x2, S1 x1", "Cows: S2 x1", "steers: s2 x1"]
}

test "a tag keeps its spelling, and is counted with those that match it" {
  expect listing("session,tag\nS,y07\nS,Y70\nS,Y7\nH,Y7")
    == ["S: y07 x2, Y70 x1, Y7 x2", "H: Y7 x1"]
}

test "a roll is read however a spreadsheet saves it" {
  lines: List<Text> = [`"session","tag"`, "", `"Cows, dry","C""1"`, ",", " ", "Kühe,K1,", ""]
  file = each("", "\u{feff}") + lines.join(each("\n", "\r\n", "\r"))
  expect listing(file) == [`Cows, dry: C"1 x1`, "Kühe: K1 x1"]
}

test "a cell loses one leading apostrophe, and its spaces before and after that" {
  expect listing(" session ,'tag\n S , '007 \n'S,''A\nS,' B\n \"S\" , \" C \"\nS,D'\nS,5\" E")
    == [`S: 007 x1, 'A x1, B x1, C x1, D' x1, 5" E x1`]
}

expect listing("session,tag") == []

test "a wrong heading is refused, as is none at all" {
  heading_line = each("Session,Tag", "tag,session", "session;tag", "session,tag,weight", "S,S1")
  expect Roll.read("{heading_line}\nS,S1") fails BadLine { line: 1, .. }
  expect Roll.read("\n\n{heading_line}\nS,S1") fails BadLine { line: 3, .. }
  expect Roll.read(each("", "\n\n")) fails BadLine { line: 1, .. }
}

test "a line without two filled cells is refused by its place in the file" {
  bad = each("S", "S,", ",S1", "S, ", "S,'", "S,S1,500", "S,,S1", ",S,S1", `S,"S1`, `S,"S"1`)
  expect Roll.read("session,tag\r\n\r\nS,\"S0\"\r\n,\r\n{bad}\r\nS,S2\r\n") fails BadLine {
    line: 5,
    ..,
  }
}

expect Roll.read(concat(["session,tag\nS,S1\nK", [u8(0xfc)], "he,K1\n"])) fails BadLine {
  line: 3,
  ..,
}

// What a line is by itself, whatever is around it.
type Kind = crossing | empty | malformed | open_quote | not_utf8

fn Kind.examples(self) -> List<List<u8>> {
  lines: List<Text> = match self {
    :crossing => ["S,S1", `"Cows, dry",C1`, `S, "S""2" `, `S,S3"`, "Kühe,K1,"]
    :empty => [" ", ",,", `""`]
    :malformed => ["S", "S,S1,500", `S,"S"1`]
    :open_quote => [`S,"S1`, `"S,S1`, `S, "S1""`, `S,S1,"`, `"`]
    :not_utf8 => return [concat(["S,Ren", [u8(0x8e)], "e"]), concat([`"K`, [u8(0xc3)], `",K1`])]
  }

  lines.map(line => copy line.bytes)
}

fn line_to_blame(kinds: [Kind]) -> Int? {
  if kinds.has(:not_utf8) {
    return kinds.find_where(kind => kind is :not_utf8 | :open_quote)
  }

  kinds.find_where(kind => kind is not :crossing | :empty)
}

fn expect_answer(file: [u8], kinds: [Kind]) {
  if line_to_blame(kinds) is some(at) {
    expect Roll.read(file) fails BadLine { line: at + 2, .. }
  } else {
    crossings = Roll.read(file).titles.values().sum(listed => listed.tags.size)
    expect crossings == kinds.count(kind => kind is :crossing)
  }
}

fn any_ending() -> Str { each("\n", "\r\n", "\r") }

test "a roll is refused by a line that's really wrong, or else each of its lines is read" {
  ending = any_ending()
  kinds = [each(Kind.all), each(Kind.all), each(Kind.all)]
  for seed in 1..=20 {
    var rng = random.new(seed), file = copy "session,tag".bytes
    for kind in kinds {
      examples = kind.examples()
      file.extend(ending)
      file.extend(examples[rng.below(examples.size)])
    }

    if rng.below(2) == 0 { file.extend(ending) }
    expect_answer(file, kinds)
  }
}

test "a roll whose lines each end in their own way is read, or refused by a line that's wrong" {
  kind = each(Kind.crossing, :open_quote, :not_utf8)

  // Without a comma, it could be more of the tag before a stray CR, as in the next test.
  line = each(kind.examples().filter(example => example.has(',')))
  file = concat(["session,tag", any_ending(), "S,S1", any_ending(), line, any_ending(), "S,S2"])
  expect_answer(file, [:crossing, kind, :crossing])
}

test "a stray CR is a space if the first line ends in LF, and its line has a title and a tag" {
  line = each("S,S\r1", "S\r,S 1", "\rS,S 1\r\r", "S,\"S 1\"\r,")
  expect listing("session,tag\n{line}\n") == ["S: S 1 x1"]
  expect Roll.read("session,tag\n{line}\n\rS\n") fails BadLine { line: 3, .. }
}

expect listing("session,tag\nS,S\r\r1\n") == ["S: S 1 x1"]

expect Roll.read("session,tag\nS,\"S1\rS,S2\"\n") fails BadLine { line: 2, .. }

test "whatever follows the heading is read or refused" (rest: List<u8>) {
  roll = Roll.read(concat(["session,tag\n", rest])) catch e {
    expect e.line >= 2
    return
  }

  expect roll.titles.all((title, listed) => title != "" and not listed.tags.has(""))
}
