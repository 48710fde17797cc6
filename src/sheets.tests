import csv
import time
import ./helpers {
  call_roll_on, cells_of, closing, damaged, first_page, intact, loose_page, loose_tags, memory_of,
  opening, roll_of, short_memory_of, weighing,
}
import ./memory { Slot }
import ./page { Body, Content, Header }
import ./record { Field, Label }
import ./roll { Roll }

fn exported(pages: [(Slot, Content)]) -> Map<Text, List<Text>> { sheets_of(memory_of(pages)) }

fn sheets_of(dump: Memory) -> Map<Text, List<Text>> {
  Map.of(
    export(dump, rescue.rescue(dump)),
    sheet => (sheet.name, sheet.text.lines().map(line => "{line}")),
  )
}

test "each session gets a sheet with its own fields" {
  sheets =
    exported([(5, opening("Steers", "S1", "S2")), (7, closing(5, 5200, weighing("S3", 5300)))])
  expect sheets.keys() == ["session-01-steers.csv", "fragments.csv", "erased.csv"]
  expect sheets["session-01-steers.csv"] == ["tag,weight", "S1,300.0", "S2,520.0", "S3,530.0"]
  expect sheets["fragments.csv"] == ["source,why,pages,found,bytes"]
}

test "at an ambiguous join, the tag and the weight are on separate lines" {
  sheets = exported([
    (5, opening("Steers", "S1", "S2")),
    (261, :unreadable),
    (7, closing(5, 5200, weighing("S3", 5300))),
  ])
  expect sheets["session-01-steers.csv"] == ["tag,weight", "S1,300.0"]
  expect sheets["fragments.csv"] == [
    "source,why,pages,found,bytes,value 1,value 2",
    "session 1,the session is incomplete,5,first half,0x025332,S2,",
    "fragment 1,the join to the page before is ambiguous,7,second half,0x811450,,",
    "fragment 1,the join to the page before is ambiguous,7,record,,S3,530.0",
  ]
}

test "at any join of a short dump, current or erased, tag and weight are on separate lines" {
  sheets = sheets_of(short_memory_of([
    (5, opening("Steers", "S1", "S2")),
    (7, closing(5, 5200, weighing("S3", 5300))),
    (10, opening("Old", "L1", "L2", generation: 1)),
    (11, closing(10, 3200, weighing("L3", 3300), generation: 1)),
  ]))
  expect sheets["session-01-steers.csv"] == ["tag,weight", "S1,300.0"]
  expect sheets["fragments.csv"][1..] == [
    "session 1,the session is incomplete,5,first half,0x025332,S2,",
    `fragment 1,"the dump is short, so no join is certain",7,second half,0x811450,,`,
    `fragment 1,"the dump is short, so no join is certain",7,record,,S3,530.0`,
  ]
  expect sheets["erased.csv"][1..] == [
    "erased 1,left over from an erased session,10,fields,,Old,tag,weight",
    "erased 1,left over from an erased session,10,record,,L1,300.0,",
    "erased 1,left over from an erased session,10,first half,0x024c32,L2,,",
    "erased 2,left over from an erased session,11,second half,0x810c80,,,",
    "erased 2,left over from an erased session,11,record,,L3,330.0,",
  ]
}

test "erased pages have a sheet of their own" {
  sheets = exported([
    (1, damaged(Header { generation: 2 })),
    (2, intact(Header { generation: 2 }, Body { records: [[0x82]] })),
    (5, opening("Old", "L1", "L2", generation: 1)),
    (7, closing(5, 5200, weighing("L3", 5300), generation: 1)),
  ])
  expect sheets["fragments.csv"][1..] == [
    "fragment 1,the session's fields can't be read,1,damaged page,",
    "fragment 2,the session's fields can't be read,2,malformed record,0x82",
  ]
  expect sheets["erased.csv"][1..] == [
    "erased 1,left over from an erased session,5,fields,,Old,tag,weight",
    "erased 1,left over from an erased session,5,record,,L1,300.0,",
    "erased 1,left over from an erased session,5 > 7,record,,L2,520.0,",
    "erased 1,left over from an erased session,7,record,,L3,530.0,",
  ]
}

test "a spreadsheet won't run or change a tag" {
  sheets = exported([(5, opening("S", "=1+1", "007")), (7, closing(5, 1, weighing("a,b", 2)))])
  expect sheets["session-01-s.csv"][1..] == [`"'=1+1","300.0"`, `"'007","0.1"`, `"a,b",0.2`]
}

test "a spreadsheet won't turn a tag into a date" {
  sheets = exported([(5, opening("S", "MAR12", "12-Mar")), (7, closing(5, 1, weighing("M12", 2)))])
  expect sheets["session-01-s.csv"][1..] == [`"'MAR12","300.0"`, `"'12-Mar","0.1"`, "M12,0.2"]
}

// The cells that show a label as a field's name or a tag: two in a session's file, one in
// fragments.csv and two in erased.csv.
fn cells_showing(label: Label) -> List<Text> {
  definition = Definition { title: "S", fields: [Field { name: label, kind: :label }] }
  row = record.encode([:label(label)])
  whole = Body { records: [definition.encode(), row] }
  dump = memory_of([
    (0, intact(Header { generation: 2, is_last: true }, whole)),
    (1, intact(Header { generation: 2, link: 99 }, Body { records: [row] })),
    (2, intact(Header { generation: 1, is_last: true }, whole)),
  ])

  rows = export(dump, rescue.rescue(dump)).flat_map(sheet => csv.rows(sheet.text, ','))
  rows.flat_map(cells => cells.filter(cell => csv.unescape_formula(cell) == label))
}

type Day = Int where 1 <= it <= 31
type Hour = Int where 1 <= it <= 12
type Gap = nothing | space | dash | slash | dot
type Case = usual | upper | lower

fn Gap.text(self) -> Str { ["", " ", "-", "/", "."][Int(self)] }

fn Case.apply(self, text: Str) -> Label {
  match self {
    :usual => "{text}"
    :upper => text.upper_ascii()
    :lower => text.lower_ascii()
  }
}

test "however a date is spelled, every sheet marks it" (
  month: time.Month,
  day: Day,
  gap: Gap,
  case: Case,
) {
  full = time.month_names[month - 1]
  for name in [full, full[..3], "Sept"] {
    for parts in [
      [name, "{day}", ""],
      ["{day}", name, ""],
      [name, "2026", ""],
      ["{day}", name, "26"],
      [name, "{day}, 2026", ""],
    ] {
      date = case.apply(parts.filter(part => not part.is_empty()).join(gap.text()))
      expect cells_showing(date) == List.filled(5, "'{date}")
    }
  }
}

test "however a time is spelled, every sheet marks it" (hour: Hour, case: Case) {
  for ending in ["am", "pm", " am", " pm", " a", " p", ":30", ":30p", ":30:15 pm"] {
    clock = case.apply("{hour}{ending}")
    expect cells_showing(clock) == List.filled(5, "'{clock}")
  }

  stamp = case.apply("2026-10-05T{hour.zero_pad(2)}:30:00")
  expect cells_showing(stamp) == List.filled(5, "'{stamp}")
}

test "a tag that a spreadsheet leaves alone has no mark" {
  tag: Label =
    each("T0-1", "D1200", "412", "12A", "45P", "A 12", "AM12", "May", "Mayfield 2", "MA7")
  expect cells_showing(tag) == List.filled(5, "{tag}")
}

// What only stands out in a CSV file, such as a quote or nothing at all, comes up often.
type Piece = quote | apostrophe | comma | equals | space | zero | letter
type Pieces = List<Piece> where it.size <= 4

fn label_of(pieces: [Piece]) -> Label {
  pieces.map(piece => ["\"", "'", ",", "=", " ", "0", "A"][Int(piece)]).join("")
}

test "any field's name and tag read back from a sheet" (name: Pieces, tag: Pieces) {
  definition = Definition { title: "S", fields: [Field { name: label_of(name), kind: :label }] }
  records = [definition.encode(), record.encode([:label(label_of(tag))])]
  dump = memory_of([(0, intact(Header { generation: 1, is_last: true }, Body { records }))])
  expect cells_of(export(dump, rescue.rescue(dump))[0].text)
    == [["{label_of(name)}"], ["{label_of(tag)}"]]
}

test "a page that doesn't fit the fields is listed, as is a record cut at its length byte" {
  sheets = exported([
    (5, opening("Steers", "S1", "S2")),
    (7, closing(5, 5200, record.encode([:whole(1)]))),
    (9, intact(Header { generation: 2, counter: 1, link: 99, owed: 3 })),
  ])
  expect sheets["fragments.csv"][1..] == [
    "session 1,the session is incomplete,5,first half,0x025332,S2",
    "fragment 1,a record doesn't fit the session's fields,7,second half,0x811450,",
    "fragment 1,a record doesn't fit the session's fields,7,record,,1",
    "fragment 2,the page before is lost,9,first half,,",
  ]
}

expect file_name("session", 3, "../Cow check/") == "session-03-cow-check.csv"
expect file_name("session", 100, "") == "session-100.csv"
expect file_name("roll", 1, "Kühe\u{202e}\n2") == "roll-01-k-he-2.csv"
expect file_name("roll", 1, "A".repeat(300)) == "roll-01-{"a".repeat(127)}.csv"

fn roll_sheets(pages: [Content], book: Roll) -> List<(Text, List<Text>)> {
  export_roll(call_roll_on(pages, book))
    .map(sheet => (sheet.name, sheet.text.lines().map(line => "{line}")))
}

test "each title gets a sheet, with its session's rows and then its fragments'" {
  pages = [
    loose_tags(["S4"]),
    loose_page([record.encode([:whole(5), :label("C1")])]),
    loose_page([record.encode([:whole(6), :label("C2"), :tenths(7)])]),
    closing(99, 5200, weighing("S3", 5300)),
    opening("Steers", "X1", "S2"),
  ]
  expect roll_sheets(pages, roll_of("Steers: S2 S3 S4; Cow check: C3 C2 C1; Bulls: S2")) == [
    (
      "roll-01-steers.csv",
      ["source,tag,weight", "session 1,X1,300.0", "fragment 1,S4,400.0", "fragment 4,S3,530.0"],
    ),
    (
      "roll-02-cow-check.csv",
      ["source,value 1,value 2,value 3", "fragment 2,5,C1,", "fragment 3,6,C2,0.7"],
    ),
    ("roll-03-bulls.csv", ["source"]),
    ("reweigh.csv", ["session,tag", "Steers,S2", "Cow check,C3", "Bulls,S2"]),
  ]
}

test "a spreadsheet won't run or change a title or a tag in the roll's sheets" {
  tag: Label = each("=1+1", "007", "MAR12", "5PM")
  made = roll_sheets(
    [first_page("S", [tag]), loose_page([record.encode([:label(tag)])])],
    roll_of("S: {tag}; L: '{tag}"),
  )
  expect csv.rows(made[0].1[1], ',') == [["session 1", "'{tag}", "300.0"]]
  expect csv.rows(made[1].1[1], ',') == [["fragment 1", "'{tag}"]]
  reweigh = roll_sheets([], roll_of("{tag}: {tag}"))[1].1
  expect csv.rows(reweigh[1], ',') == [["'{tag}", "'{tag}"]]
}

test "reweigh.csv has tags that the scale couldn't show" {
  tag = each("Ü1", "A".repeat(200))
  expect roll_sheets([], roll_of("S: {tag}"))[1].1 == ["session,tag", "S,{tag}"]
}

test "a roll's sheet spells a tag as the scale does, and reweigh.csv as the roll does" {
  pages = [first_page("S", ["Y012", "007"]), loose_tags(["y13", "8"])]
  expect roll_sheets(pages, roll_of("S: y12 7 Y013 008 y014 009")) == [
    (
      "roll-01-s.csv",
      [
        "source,tag,weight",
        "session 1,Y012,300.0",
        `"session 1","'007","300.0"`,
        "fragment 1,y13,400.0",
        "fragment 1,8,400.0",
      ],
    ),
    ("reweigh.csv", ["session,tag", "S,y014", `"S","'009"`]),
  ]
}
