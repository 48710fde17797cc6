// Tests the commands one after another, on a week in which two sessions have lookalike pages.
import server/scenarios { CommandResult, read_file, read_file_bytes, run_command, write_file }
import ../main { expect_roll_call, refusal, with_tool }

fn make_week() {
  expect run_command("sample -o dump --key key --sessions 3 --head 20 --damage 0")
    == CommandResult {}
}

// The names and the bytes of all the machine's files.
fn all_files() -> Map<Text, List<u8>> { scenarios.main_host().edit_disk(disk => disk.files) }

const week_report = """
  Recovered 40 weighings in 3 sessions of generation 42.
  Pages: 7 in sessions, 3 in fragments, 219 erased, 0 unreadable, 795 blank.

  Recovered sessions
  1. 2026-10-05 Weaning: 12 weighings, INCOMPLETE
     fields: tag, dam, weight
     pages: 866 > 915
     may go on at page 295 (fragment 1) or page 768 (fragment 2)
  2. 2026-10-06 Steers: 10 weighings, INCOMPLETE
     fields: tag, weight, paddock
     pages: 46 > 659
     may go on at page 295 (fragment 1) or page 768 (fragment 2)
  3. 2026-10-07 Heifers: 18 weighings, INCOMPLETE
     fields: tag, weight, paddock
     pages: 723 > 131 > 294
     the next page is lost, or was never written

  Uncertain fragments
  1. 9 whole records: the join to the page before is ambiguous
     may follow page 659 (session 2) or page 915 (session 1)
     pages: 295 > 136
  2. 7 whole records: the join to the page before is ambiguous
     may follow page 659 (session 2) or page 915 (session 1)
     pages: 768

  """

test "an export without a roll writes a sheet for each session, two more, and its report"
    with scenarios {
  with_tool(() => {
    make_week()
    expect run_command("export dump -o out") == CommandResult { exit_code: 1, stdout: week_report }
    expect read_file("out/report.txt") == week_report
    expect all_files().keys().filter_map(path => path.cut_text("out/").1).sorted() == [
      "erased.csv",
      "fragments.csv",
      "report.txt",
      "session-01-2026-10-05-weaning.csv",
      "session-02-2026-10-06-steers.csv",
      "session-03-2026-10-07-heifers.csv",
    ]
  })
}

test "a refused command writes nothing, and changes no file" with scenarios {
  with_tool(() => {
    make_week()
    expect run_command("export dump -o out").exit_code == 1
    write_file("roll", "tag,session\nT0-1,2026-10-05 Weaning\n")
    (command, message) = each(
      ("export dump -o out", `"out": the folder isn't empty`),
      ("sample -o dump --seed 2", `"dump": it already exists`),
      ("scan key", "there's no readable page of a scale's memory in that file"),
      ("export dump -o new --roll roll", "line 1 of the roll: the heading has to be session,tag"),
      ("sample -o big --head 2000", "that many weighings don't fit in the scale's memory"),
    )
    before = all_files()
    expect run_command(command) == refusal(message)
    expect all_files() == before
  })
}

test "a lone CR ends a line between two crossings, and is a space inside a tag" with scenarios {
  with_tool(() => {
    make_week()
    title = "2026-10-05 Weaning"
    write_file("roll", "session,tag\n{title},T0-1\r{title},T0-2\r\n{title},T0-3\rT0-4\n")
    expect_roll_call("""

      Roll: 2 of 3 weighed
      1. 2026-10-05 Weaning: 2 of 3, from session 1
         weigh again: T0-3 T0-4
         not on the roll: T0-3, T0-4, T0-5, T0-6, T0-7, T0-8, T0-9, T0-10,
                          T0-11, T0-12
      Session 2 isn't on the roll.
      Session 3 isn't on the roll.
      Fragment 1 isn't placed: it fits nothing on the roll.
      Fragment 2 isn't placed: it fits nothing on the roll.

      """)
  })
}
