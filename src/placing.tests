import ./helpers {
  call_roll_on, closing, damaged, definition, first_page, intact, loose_page, loose_tags, opening,
  roll_of, weighing,
}
import ./page { Body, Content, Header }
import ./record { Definition, Field }

fn outcomes(pages: [Content], sessions: Str) -> List<Outcome> {
  call_roll_on(pages, roll_of(sessions)).outcomes
}

fn placed(title: Name, position: Size = 0) -> Outcome { :placed(Way { title, position }) }

fn empty_session(take fields: List<Field>) -> Content {
  intact(Header { generation: 2 }, Body { records: [Definition { title: "S", fields }.encode()] })
}

test "a fragment goes to the one open session that lists all its tags" {
  pages = [first_page("S", ["S1"]), first_page("H", ["H1"]), loose_tags(["S2", "S3"])]
  expect outcomes(pages, "H: H1 S2; S: S1 S2 S3") == [placed("S")]
  expect outcomes(pages, "H: H1 S2; S: S1 S3") == [:fits_nothing]
  expect outcomes(pages, "S: S1 S2 S3; H: H1 S2 S3") == [:fits_many(["H", "S"])]
}

test "a recovered session takes nothing if it's closed, nor a first page, nor other fields" {
  nameless = intact(Header { generation: 2 }, Body { records: [weighing("S2", 1)] })
  other_fields =
    loose_page([record.encode([:label("S2"), :whole(1)]), record.encode([:label("S3"), :whole(1)])])
  pages = each(
    [first_page("S", ["S1"], is_last: true), loose_tags(["S2"])],
    [first_page("S", ["S1"]), nameless],
    [first_page("S", ["S1"]), other_fields],
  )
  expect outcomes(pages, "S: S1 S2 S3") == [:fits_nothing]
  expect outcomes(pages, "S: S1 S2 S3; Lost: S2 S3") == [placed("Lost")]
}

test "a session is closed even if its last page is damaged" {
  last = damaged(Header { generation: 2, counter: 1, link: 0, is_last: true })
  expect outcomes([first_page("S", []), last, loose_tags(["S2"])], "S: S2") == [:fits_nothing]
}

test "only a session's first tag field counts, in any case and of any kind" {
  pages = [
    empty_session([
      Field { name: "dam", kind: :label },
      Field { name: "TAG", kind: :whole },
      Field { name: "tag", kind: :label },
    ]),
    loose_page([record.encode([:label("D1"), :whole(7), :label("A")])]),
  ]
  expect outcomes(pages, "S: D1 7 A") == [placed("S", 1)]
  expect outcomes(pages, "S: D1 007 A") == [placed("S", 1)]
  expect outcomes(pages, "S: D1 70 A") == [:fits_nothing]
}

test "a fragment clashes with a session's rows only over a tag that's listed once" {
  pages = [first_page("S", ["S1"]), loose_tags(["S1", "S2", "S2"])]
  expect outcomes(pages, "S: S1 S2") == [:fits_nothing]
  expect outcomes(pages, "S: S1 S2 S1") == [placed("S")]
}

test "tags that match are listed, counted and shared as one, however they're spelled" {
  pages = [first_page("S", ["S01"]), loose_tags(["s1", "S002"])]
  expect outcomes(pages, "S: S1 s2") == [:fits_nothing]
  expect outcomes(pages, "S: S01 s1 s2") == [placed("S")]
  expect outcomes(pages, "S: S01 s1 s2; H: S1 S2") == [:fits_many(["H", "S"])]

  rivals = [loose_tags(["007"]), loose_page([record.encode([:whole(7)])])]
  expect outcomes(rivals, "S: 7") == [:clashes, :clashes]
  expect outcomes(rivals, "S: 7 007") == [placed("S"), placed("S")]
}

test "a title with no session is fitted once for each position" {
  calves = [
    loose_page([
      record.encode([:label("C1"), :label("D1"), :label("D3")]),
      record.encode([:label("C2"), :label("D2"), :label("D4")]),
    ]),
  ]
  expect outcomes(calves, "Cows: D1 D2 D3") == [placed("Cows", 1)]
  expect outcomes(calves, "Cows: C1 D2 D3") == [:fits_nothing]
  expect outcomes(calves, "Pairs: C1 C2 D1 D2") == [:fits_many(["Pairs"])]
  expect outcomes(calves, "Weaning: C1 C2; Cows: D1 D2") == [:fits_many(["Cows", "Weaning"])]
}

test "an open session that isn't on the roll could have any fragment with its fields" {
  open = [first_page("H", ["S2"]), first_page("H", []), loose_tags(["S2"])]
  expect outcomes(open[1..], "S: S2") == [:fits_many(["H", "S"])]
  expect outcomes(open, "S: S2") == [:fits_many(["H", "S"])]
  expect outcomes(open, "S: S9") == [:fits_nothing]
  expect outcomes([first_page("H", [], is_last: true), loose_tags(["S2"])], "S: S2")
    == [placed("S")]
}

test "a fragment with a malformed record, or one that was cut off, fits nothing" {
  expect outcomes([loose_page([weighing("S2", 1), [0x82]])], "S: S2") == [:fits_nothing]
  misfit = closing(0, 5200, record.encode([:label("S3")]))
  expect outcomes([opening("S", "S1", "S2"), misfit], "S: S1 S2 S3; Lost: S3") == [:fits_nothing]
}

// Each way to follow a tag with up to two values.
fn tails() -> List<List<Value>> {
  values: List<Value> = [:label("9"), :whole(9), :tenths(9)]
  var all: List<List<Value>> = [[]]
  for first in values {
    all.push([first])
    for second in values { all.push([first, second]) }
  }

  all
}

test "a fragment is only placed if all its records have the same kinds of value" {
  set_time_limit(120s)
  (usual, odd) = (each(tails()), each(tails()))
  odd_at = each(0..3)
  records = List.filled_by(3, at => {
    record.encode([Value.label("S{at}")] + if at == odd_at { odd } else { usual })
  })

  due: Outcome = if odd == usual { placed("Lost") } else { :fits_nothing }
  expect outcomes([loose_page(records)], "Lost: S0 S1 S2") == [due]
}

test "two fragments that clash are both left out, and the others stay" {
  pages = [loose_tags(["S1", "S2"]), loose_tags(["S3"]), loose_tags(["S2", "S4"])]
  expect outcomes(pages, "S: S1 S2 S3 S4") == [:clashes, placed("S"), :clashes]
  expect outcomes(pages, "S: S1 S2 S2 S3 S4") == [placed("S"), placed("S"), placed("S")]
  expect outcomes(pages, "S: S1 S2 S3; H: S2 S4") == [placed("S"), placed("S"), placed("H")]
}

test "a fragment that isn't placed anyway clashes with none" {
  expect outcomes([loose_tags(["S1", "S2"]), loose_tags(["S2"])], "S: S1 S2; H: S2")
    == [placed("S"), :fits_many(["H", "S"])]
}

test "halves and erased pages aren't tried" {
  half = intact(Header { generation: 2, link: 99, owed: 3 }, Body { beginning: [2, 'S', '1'] })
  erased = closing(98, 1, weighing("S2", 1), generation: 1)
  expect outcomes([erased, half], "S: S1 S2") == [:untried]
}

test "a listed title needs one session at most, with a tag field" {
  twins = [first_page("S", ["S1"]), first_page("S", ["S2"], is_last: true)]
  expect outcomes(twins, "S: S1") fails Mismatch.shared_title("S")
  expect outcomes([first_page("S", []), first_page("S ", [])], "S: S1") fails Mismatch.shared_title(
    "S"
  )
  tagless = [empty_session([Field { name: "tags", kind: :label }])]
  expect outcomes(tagless, "S: S1") fails Mismatch.no_tag_field("S")
  expect outcomes(twins[..] + tagless, "H: H1") == []
}
