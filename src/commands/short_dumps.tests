// Tests `scan` and `export` on dumps that have lost bytes.
import server/scenarios { CommandResult, read_file, run_command, write_file }
import ../helpers { dump_of }
import ../main { expect_roll_call, steers, with_tool }
import ../memory

// Makes a sample that has no damage but the loss of a page.
fn make_short_dump(plan: Str, dropped: memory.Slot) {
  expect run_command("sample -o dump {plan} --damage 0 --drop-page {dropped}") == CommandResult {}
}

fn short_rescue(summary: Str) -> CommandResult {
  CommandResult {
    exit_code: 1,
    stdout: summary,
    stderr: "scale-rescue: the dump is cut short, so its missing pages count as unreadable\n",
  }
}

test "a short dump is read with a warning" with scenarios {
  with_tool(() => {
    write_file("dump", dump_of(steers())[..memory.dump_size - 1])
    result = run_command("scan dump")
    expect result.exit_code == 1 and result.stdout.contains("1. Steers: 1 weighing, INCOMPLETE")
    expect result.stderr.contains("the dump is cut short")
  })
}

test "a dump that lost its first page gives no calf another's weight" with scenarios {
  with_tool(() => {
    make_short_dump("--seed 1240 --sessions 8 --head 9", dropped: 0)
    summary = """
      Recovered 28 weighings in 8 sessions of generation 42.
      Pages: 8 in sessions, 8 in fragments, 214 erased, 1 unreadable, 793 blank.
      The dump is short, so no pages are joined. Take it from the scale again.

      Recovered sessions
      1. 2026-10-05 Weaning: 4 weighings, INCOMPLETE
         fields: tag, dam, weight
         pages: 817
      2. 2026-10-06 Steers: 3 weighings, INCOMPLETE
         fields: tag, weight, paddock
         pages: 54
      3. 2026-10-07 Heifers: 3 weighings, INCOMPLETE
         fields: tag, weight, paddock
         pages: 103
      4. 2026-10-08 Drenching: 5 weighings, INCOMPLETE
         fields: weight, dose_ml, tag
         pages: 979
      5. 2026-10-09 Cow check: 2 weighings, INCOMPLETE
         fields: tag, paddock, score, weight
         pages: 344
      6. 2026-10-10 Weaning: 4 weighings, INCOMPLETE
         fields: tag, dam, weight
         pages: 560
      7. 2026-10-11 Steers: 3 weighings, INCOMPLETE
         fields: tag, weight, paddock
         pages: 871
      8. 2026-10-12 Heifers: 4 weighings, INCOMPLETE
         fields: tag, weight, paddock
         pages: 314

      Uncertain fragments
      1. 4 whole records: the dump is short, so no join is certain
         pages: 265
      2. 5 whole records: the dump is short, so no join is certain
         pages: 433
      3. 5 whole records: the dump is short, so no join is certain
         pages: 544
      4. 5 whole records: the dump is short, so no join is certain
         pages: 676
      5. 5 whole records: the dump is short, so no join is certain
         pages: 838
      6. 3 whole records: the dump is short, so no join is certain
         pages: 944
      7. 0 whole records: the dump is short, so no join is certain
         pages: 989
      8. 4 whole records: the dump is short, so no join is certain
         pages: 998

      Unreadable pages, which may be current or erased
         pages: 1023

      """
    expect run_command("export dump -o out") == short_rescue(summary)
    expect read_file("out/report.txt") == summary

    // The next calf, T0-5, has its weight on another page.
    expect read_file("out/session-01-2026-10-05-weaning.csv")
      == "tag,dam,weight\r\nT0-1,D353,259.6\r\nT0-2,D31,224.7\r\n"
        + "T0-3,D204,200.3\r\nT0-4,D318,244.4\r\n"
  })
}

test "no join is made even if a dump only lost its last page" with scenarios {
  with_tool(() => {
    make_short_dump("--sessions 2 --head 20 --crossings 0", dropped: 1023)
    summary = """
      Recovered 7 weighings in 2 sessions of generation 42.
      Pages: 2 in sessions, 4 in fragments, 217 erased, 1 unreadable, 800 blank.
      The dump is short, so no pages are joined. Take it from the scale again.

      Recovered sessions
      1. 2026-10-05 Weaning: 4 weighings, INCOMPLETE
         fields: tag, dam, weight
         pages: 733
      2. 2026-10-06 Steers: 3 weighings, INCOMPLETE
         fields: tag, weight, paddock
         pages: 280

      Uncertain fragments
      1. 6 whole records: the dump is short, so no join is certain
         pages: 394
      2. 7 whole records: the dump is short, so no join is certain
         pages: 409
      3. 5 whole records: the dump is short, so no join is certain
         pages: 430
      4. 7 whole records: the dump is short, so no join is certain
         pages: 982

      Unreadable pages, which may be current or erased
         pages: 1023

      """
    expect run_command("scan dump") == short_rescue(summary)
  })
}

test "a short dump exits with 1 even if every session that's left is complete" with scenarios {
  with_tool(() => {
    make_short_dump("--sessions 3 --head 3", dropped: 320)
    summary = """
      Recovered 6 weighings in 2 sessions of generation 42.
      Pages: 2 in sessions, 0 in fragments, 220 erased, 1 unreadable, 801 blank.
      The dump is short, so no pages are joined. Take it from the scale again.

      Recovered sessions
      1. 2026-10-05 Weaning: 3 weighings, complete
         fields: tag, dam, weight
         pages: 110
      2. 2026-10-06 Steers: 3 weighings, complete
         fields: tag, weight, paddock
         pages: 1013

      Unreadable pages, which may be current or erased
         pages: 1023

      """
    expect run_command("scan dump") == short_rescue(summary)
  })
}

test "the pages of a short dump are placed by its roll" with scenarios {
  with_tool(() => {
    make_short_dump("--sessions 2 --head 20 --crossings 0 --roll roll", dropped: 1023)
    expect_roll_call("""

      Roll: 32 of 40 weighed
      1. 2026-10-05 Weaning: 18 of 20, from session 1, fragment 2, fragment 4
         weigh again: T0-5, T0-13
      2. 2026-10-06 Steers: 14 of 20, from session 2, fragment 1, fragment 3
         weigh again: T1-4, T1-11, T1-17, T1-18, T1-19, T1-20

      """)
  })
}
