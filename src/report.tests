import ./helpers {
  call_roll_on, closing, damaged, first_page, loose_tags, memory_of, opening, roll_of, weighing,
}
import ./page { Content, Header }
import ./roll { Roll }

fn each_kind_of_page() -> List<(Slot, Content)> {
  [
    (5, opening("Steers", "S1", "S2")),
    (261, opening("Heifers", "H1", "H2")),
    (517, :unreadable),
    (7, closing(5, 5200, weighing("S3", 5300))),
    (20, opening("Bulls", "B1", "B2")),
    (21, closing(20, 9200, weighing("B3", 9300))),
    (30, opening("Cows", "C1", "C2")),
    (31, damaged(Header { generation: 2, counter: 1, link: 30, carried: 3 })),
    (40, opening("Last year", "L1", "L2", generation: 1)),
  ]
}

test "the report accounts for each kind of page" {
  dump = memory_of(each_kind_of_page())
  expect summarize(dump, rescue.rescue(dump)) == """
    Recovered 6 weighings in 4 sessions of generation 2.
    Pages: 6 in sessions, 1 in fragments, 1 erased, 1 unreadable, 1015 blank.

    Recovered sessions
    1. Bulls: 3 weighings, complete
       fields: tag, weight
       pages: 20 > 21
    2. Cows: 1 weighing, INCOMPLETE
       fields: tag, weight
       pages: 30 > 31
       page 31 is damaged, and its records are lost
       the next page is lost, or was never written
    3. Heifers: 1 weighing, INCOMPLETE
       fields: tag, weight
       pages: 261
       may go on at page 7 (fragment 1)
    4. Steers: 1 weighing, INCOMPLETE
       fields: tag, weight
       pages: 5
       may go on at page 7 (fragment 1)

    Uncertain fragments
    1. 1 whole record: the join to the page before is ambiguous
       may follow page 5 (session 4) or page 261 (session 3) or page 517 (unreadable)
       pages: 7

    Unreadable pages, which may be current or erased
       pages: 517

    """
}

test "a short dump's report says that it's short, and nothing of which page follows which" {
  dump = Memory {
    ..memory_of(each_kind_of_page() + [(Slot(1023), Content.unreadable)]),
    is_short: true,
  }

  expect summarize(dump, rescue.rescue(dump)) == """
    Recovered 4 weighings in 4 sessions of generation 2.
    Pages: 4 in sessions, 3 in fragments, 1 erased, 2 unreadable, 1014 blank.
    The dump is short, so no pages are joined. Take it from the scale again.

    Recovered sessions
    1. Bulls: 1 weighing, INCOMPLETE
       fields: tag, weight
       pages: 20
    2. Cows: 1 weighing, INCOMPLETE
       fields: tag, weight
       pages: 30
    3. Heifers: 1 weighing, INCOMPLETE
       fields: tag, weight
       pages: 261
    4. Steers: 1 weighing, INCOMPLETE
       fields: tag, weight
       pages: 5

    Uncertain fragments
    1. 1 whole record: the dump is short, so no join is certain
       pages: 7
    2. 1 whole record: the dump is short, so no join is certain
       pages: 21
    3. 0 whole records: the dump is short, so no join is certain
       pages: 31
       page 31 is damaged, and its records are lost

    Unreadable pages, which may be current or erased
       pages: 517, 1023

    """
}

test "a long list of pages is wrapped" {
  expect page_list(List.filled_by(13, at => Slot(at)), ",")
    == "0, 1, 2, 3, 4, 5, 6, 7, 8, 9, 10, 11,\n          12"
}

fn roll_part(pages: [Content], book: Roll) -> Text { summarize_roll(call_roll_on(pages, book)) }

test "the roll's part has each kind of line, and no tag twice" {
  pages = [
    first_page("S", ["9", "8", "9", "S1", "7", "6", "5", "4", "3", "2", "1"]),
    first_page("Empty", []),
    first_page("Unlisted", [], is_last: true),
    loose_tags([]),
    loose_tags(["S2", "S3"]),
    loose_tags(["S4", "S4"]),
    loose_tags(["S3"]),
    loose_tags(["X"]),
  ]
  expect roll_part(pages, roll_of("S: S5 S4 S3 S2 S1 S5; Empty: E1")) == """

    Roll: 2 of 6 weighed
    1. S: 2 of 5, from session 2, fragment 3
       weigh again: S5, S3, S2
       not on the roll: 9, 8, 7, 6, 5, 4, 3, 2,
                        1
    2. Empty: 0 of 1, from session 1
       weigh again: E1
    Session 3 isn't on the roll.
    Fragment 2 isn't placed: it clashes with another.
    Fragment 4 isn't placed: it clashes with another.
    Fragment 5 isn't placed: it fits nothing on the roll.

    """
}

expect roll_part([], roll_of("")) == "\nRoll: 0 of 0 weighed\n"

expect roll_part([], Roll.read("session,tag\n\"A\tB\",\u{1b}[2J"))
  == "\nRoll: 0 of 1 weighed\n1. A\u{fffd}B: 0 of 1\n   weigh again: \u{fffd}[2J\n"

test "who goes back is spelled as on the roll, and who isn't on it as on the scale" {
  pages = [first_page("S", ["Y012", "007", "X01", "x1", "X01"])]
  expect roll_part(pages, roll_of("S: y12 y013 7 007")) == """

    Roll: 2 of 4 weighed
    1. S: 2 of 4, from session 1
       weigh again: y013, 7
       not on the roll: X01, x1

    """
}

test "what's spelled as on the scale keeps its spaces" {
  pages = [
    first_page("S ", ["007 ", "X1 ", "X1"], is_last: true),
    first_page(" H", []),
    loose_tags(["L1 "]),
  ]
  expect roll_part(pages, roll_of("S: 7 007; Lost: L1")) == """

    Roll: 1 of 3 weighed
    1. S: 1 of 2, from session 2
       weigh again: 7
       not on the roll: X1 , X1
    2. Lost: 0 of 1
       weigh again: L1
    Session 1 isn't on the roll.
    Fragment 1 isn't placed: it fits in more than one way ( H, Lost).

    """
}
