fn listing(file: [u8]) -> List<Text> {
  Roll.read(file).titles.map((title, listed) => {
    lines = Set.of(listed.tags).map(tag => "{tag} x{listed.times(key_of(tag))}")
    "{title}: {lines.join(", ")}"
  })
}

test "titles and tags keep the order that they first appear in, and crossings are counted" {
  expect listing("session,tag\nSteers,S2\nCows,S2\nSteers,S1\nSteers,S2\nsteers,s2")
    == ["Steers: S2 x2, S1 x1", "Cows: S2 x1", "steers: s2 x1"]
}

test "a tag keeps its spelling, and is counted with those that match it" {
  expect listing("session,tag\nS,y07\nS,Y70\nS,Y7\nH,Y7")
    == ["S: y07 x2, Y70 x1, Y7 x2", "H: Y7 x1"]
}

test "a roll is read however a spreadsheet saves it" {
  lines: List<Text> = [`"session","tag"`, "", `"Cows, dry","C""1"`, ",", " ", "Kühe,K1,", ""]
  file = each("", "\u{feff}") + lines.join(each("\n", "\r\n", "\r"))
  expect listing(file) == [`Cows, dry: C"1 x1`, "Kühe: K1 x1"]
}

test "a cell loses one leading apostrophe, and its spaces before and after that" {
  expect listing(" session ,'tag\n S , '007 \n'S,''A\nS,' B\n \"S\" , \" C \"\nS,D'\nS,5\" E")
    == [`S: 007 x1, 'A x1, B x1, C x1, D' x1, 5" E x1`]
}

expect listing("session,tag") == []

test "a wrong heading is refused, as is none at all" {
  heading_line = each("Session,Tag", "tag,session", "session;tag", "session,tag,weight", "S,S1")
  expect Roll.read("{heading_line}\nS,S1") fails BadLine { line: 1, .. }
  expect Roll.read("\n\n{heading_line}\nS,S1") fails BadLine { line: 3, .. }
  expect Roll.read(each("", "\n\n")) fails BadLine { line: 1, .. }
}

test "a line without two filled cells is refused by its place in the file" {
  bad = each("S", "S,", ",S1", "S, ", "S,'", "S,S1,500", "S,,S1", ",S,S1", `S,"S1`, `S,"S"1`)
  expect Roll.read("session,tag\r\n\r\nS,\"two\r\nlines\"\r\n{bad}\r\nS,S2\r\n") fails BadLine {
    line: 5,
    ..,
  }
}

expect Roll.read(concat(["session,tag\nS,S1\nK", [u8(0xfc)], "he,K1\n"])) fails BadLine {
  line: 3,
  ..,
}

test "whatever follows the heading is read or refused" (rest: List<u8>) {
  roll = Roll.read(concat(["session,tag\n", rest])) catch e {
    expect e.line >= 2
    return
  }

  expect roll.titles.all((title, listed) => title != "" and not listed.tags.has(""))
}
