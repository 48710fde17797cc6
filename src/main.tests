// These tests run the real main on a simulated machine.
import server/scenarios {
  write_file, CommandResult, check_concurrent, read_file, read_file_bytes, run_command,
}
import tasks
import ./helpers { cells_of, closing, dump_of, first_page, in_order, opening, roll_file, weighing }
import ./page { Content }
import ./record

fn with_tool(scene: fn()) {
  scenarios.run(main, autostart: false, files: [("precious", "keep me")], scene)
}

fn refusal(message: Str) -> CommandResult {
  CommandResult { exit_code: 2, stderr: "scale-rescue: {message}\n" }
}

test "sample writes a dump and its key" with scenarios {
  with_tool(() => {
    expect run_command("sample -o dump --key key --sessions 2 --head 3") == CommandResult {}
    expect read_file_bytes("dump")?.size == 131_072
    key = read_file("key") else panic("the key is missing")
    expect key.lines().size == 6 and key.starts_with("2026-10-05 Weaning,T0-1,D")
  })
}

test "sample can drop a page, and changes nothing else in the dump or its key" with scenarios {
  with_tool(() => {
    slot = each(0, 1, 500, 1023)
    plan = "--sessions 30 --head 180"
    expect run_command("sample -o whole --key whole.key {plan}") == CommandResult {}
    expect run_command("sample -o short --key short.key {plan} --drop-page {slot}")
      == CommandResult {}
    var pages = read_file_bytes("whole")?.chunks(128).map(bytes => copy bytes)
      else panic("the dump is missing")
    _ = pages.remove(slot)
    expect read_file_bytes("short") == pages.flat_map(bytes => bytes)
    expect read_file("short.key") is some(key) and read_file("whole.key") == key
  })
}

test "sample refuses to drop a page that the memory doesn't have" with scenarios {
  with_tool(() => {
    result = run_command("sample -o dump --key key --drop-page {each("1024", "-1", "1.5", "last")}")
    expect result.exit_code == 2 and result.stdout == "" and result.stderr.contains("drop-page")
    expect read_file_bytes("dump") is none and read_file_bytes("key") is none
  })
}

test "sample overwrites nothing" with scenarios {
  with_tool(() => {
    expect run_command(each("sample -o precious", "sample -o dump --key precious"))
      == refusal(`"precious": it already exists`)
    expect read_file("precious") == "keep me" and read_file_bytes("dump") is none
  })
}

test "sample refuses a key at the dump's own path, however it's spelled" with scenarios {
  with_tool(() => {
    expect run_command("sample -o same --key {each("same", "./same", "same/key")}")
      == refusal("the key needs a path apart from the dump's")
    expect read_file_bytes("same") is none
  })
}

test "sample refuses a key that has a file in place of its folder" with scenarios {
  with_tool(() => {
    expect run_command("sample -o dump --key precious/key")
      == refusal(`"precious/key": it isn't a folder`)
    expect read_file_bytes("dump") is none
  })
}

test "sample says so if it leaves a dump without its key" with scenarios {
  with_tool(() => {
    expect run_command("sample -o dump --key nowhere/key") == CommandResult {
      exit_code: 3,
      stderr: `scale-rescue: the dump was written, but its key wasn't: `
        + `"nowhere/key": no such file or folder`
        + "\n",
    }

    expect read_file_bytes("dump")?.size == 131_072
  })
}

test "sample writes its true roll, and the same dump and key as without it" with scenarios {
  with_tool(() => {
    plan = "--sessions 4 --head 20"
    expect run_command("sample -o plain --key plain.key {plan}") == CommandResult {}
    expect run_command("sample -o dump --key key --roll roll {plan}") == CommandResult {}
    var due = "session,tag\r\n"
    for day, title in ["05 Weaning", "06 Steers", "07 Heifers", "08 Drenching"] {
      for animal in 1..=20 { due.add("2026-10-{title},T{day}-{animal}\r\n") }
    }

    expect read_file("roll") == due and read_file("key") == read_file("plain.key")
    expect read_file_bytes("dump") == read_file_bytes("plain")
  })
}

test "sample writes nothing unless the roll has a free path of its own" with scenarios {
  with_tool(() => {
    (paths, message) = each(
      ("--key key --roll precious", `"precious": it already exists`),
      ("--key key --roll precious/roll", `"precious/roll": it isn't a folder`),
      ("--roll ./dump", "the roll needs a path apart from the dump's"),
      ("--roll dump/roll", "the roll needs a path apart from the dump's"),
      ("--key key --roll ./key", "the roll needs a path apart from the key's"),
      ("--key key --roll key/roll", "the roll needs a path apart from the key's"),
      ("--key roll/key --roll roll", "the roll needs a path apart from the key's"),
    )
    expect run_command("sample -o dump {paths}") == refusal(message)
    expect ["dump", "key", "roll"].all(name => read_file_bytes(name) is none)
    expect read_file("precious") == "keep me"
  })
}

test "sample says so if it leaves a dump without its roll" with scenarios {
  with_tool(() => {
    (paths, unsaved) = each(
      ("--key key --roll nowhere/file", "its roll wasn't"),
      ("--key nowhere/file --roll roll", "its key and roll weren't"),
    )
    expect run_command("sample -o dump {paths}") == CommandResult {
      exit_code: 3,
      stderr: "scale-rescue: the dump was written, but {unsaved}: "
        + `"nowhere/file": no such file or folder`
        + "\n",
    }

    expect read_file_bytes("dump")?.size == 131_072 and read_file("roll") is none
  })
}

test "sample refuses numbers that are out of range" with scenarios {
  with_tool(() => {
    expect run_command("sample -o dump --head 2000")
      == refusal("that many weighings don't fit in the scale's memory")
    expect run_command("sample -o dump --damage 101").exit_code == 2
    expect run_command("sample -o dump --sessions 0").exit_code == 2
    expect read_file_bytes("dump") is none
  })
}

test "of two samples that race for one name, only one is written" with scenarios {
  with_tool(() => check_concurrent("sample -o dump --seed 1", "sample -o dump --seed 2"))
}

test "of two samples that race for one key, one gets it, and a refused one has no dump"
    with scenarios {
  with_tool(() => {
    names: List<Text> = ["one", "two"]
    exit_codes = simulate(only: [], () => tasks.map(names, name => {
      run_command("sample -o {name} --key key --sessions 1 --head 1").exit_code
    }))

    expect exit_codes.count(code => code == 0) == 1
    for at, name in names {
      expect (exit_codes[at] == 2) == (read_file_bytes(name) is none)
    }
  })
}

fn steers() -> List<(memory.Slot, Content)> {
  [(5, opening("Steers", "S1", "S2")), (7, closing(5, 5200, weighing("S3", 5300)))]
}

test "scan prints the report, and exits with 0 if nothing is missing" with scenarios {
  with_tool(() => {
    write_file("dump", dump_of(steers()))
    expect run_command("scan dump") == CommandResult {
      stdout: """
        Recovered 3 weighings in 1 session of generation 2.
        Pages: 2 in sessions, 0 in fragments, 0 erased, 0 unreadable, 1022 blank.

        Recovered sessions
        1. Steers: 3 weighings, complete
           fields: tag, weight
           pages: 5 > 7

        """,
    }
  })
}

test "scan exits with 1 if anything current may be missing" with scenarios {
  with_tool(() => {
    (extra, exit_code) = each(
      (Content.unreadable, 1),
      (opening("Cows", "C1", "C2"), 1),
      (closing(99, 1, weighing("X1", 1)), 1),
      (opening("Last year", "L1", "L2", generation: 1), 0),
    )
    write_file("dump", dump_of(steers() + [(memory.Slot(30), extra)]))
    expect run_command("scan dump").exit_code == exit_code
  })
}

test "a short dump is read with a warning" with scenarios {
  with_tool(() => {
    write_file("dump", dump_of(steers())[..dump_size - 1])
    result = run_command("scan dump")
    expect result.exit_code == 1 and result.stdout.contains("1. Steers: 1 weighing, INCOMPLETE")
    expect result.stderr.contains("the dump is cut short")
  })
}

// Makes a sample that has no damage but the loss of a page.
fn make_short_dump(plan: Str, dropped: Slot) {
  expect run_command("sample -o dump {plan} --damage 0 --drop-page {dropped}") == CommandResult {}
}

fn short_rescue(summary: Str) -> CommandResult {
  CommandResult {
    exit_code: 1,
    stdout: summary,
    stderr: "scale-rescue: the dump is cut short, so its missing pages count as unreadable\n",
  }
}

test "a dump that lost its first page gives no calf another's weight" with scenarios {
  with_tool(() => {
    make_short_dump("--seed 1240 --sessions 8 --head 9", dropped: 0)
    summary = """
      Recovered 28 weighings in 8 sessions of generation 42.
      Pages: 8 in sessions, 8 in fragments, 214 erased, 1 unreadable, 793 blank.
      The dump is short, so no pages are joined. Take it from the scale again.

      Recovered sessions
      1. 2026-10-05 Weaning: 4 weighings, INCOMPLETE
         fields: tag, dam, weight
         pages: 817
      2. 2026-10-06 Steers: 3 weighings, INCOMPLETE
         fields: tag, weight, paddock
         pages: 54
      3. 2026-10-07 Heifers: 3 weighings, INCOMPLETE
         fields: tag, weight, paddock
         pages: 103
      4. 2026-10-08 Drenching: 5 weighings, INCOMPLETE
         fields: weight, dose_ml, tag
         pages: 979
      5. 2026-10-09 Cow check: 2 weighings, INCOMPLETE
         fields: tag, paddock, score, weight
         pages: 344
      6. 2026-10-10 Weaning: 4 weighings, INCOMPLETE
         fields: tag, dam, weight
         pages: 560
      7. 2026-10-11 Steers: 3 weighings, INCOMPLETE
         fields: tag, weight, paddock
         pages: 871
      8. 2026-10-12 Heifers: 4 weighings, INCOMPLETE
         fields: tag, weight, paddock
         pages: 314

      Uncertain fragments
      1. 4 whole records: the dump is short, so no join is certain
         pages: 265
      2. 5 whole records: the dump is short, so no join is certain
         pages: 433
      3. 5 whole records: the dump is short, so no join is certain
         pages: 544
      4. 5 whole records: the dump is short, so no join is certain
         pages: 676
      5. 5 whole records: the dump is short, so no join is certain
         pages: 838
      6. 3 whole records: the dump is short, so no join is certain
         pages: 944
      7. 0 whole records: the dump is short, so no join is certain
         pages: 989
      8. 4 whole records: the dump is short, so no join is certain
         pages: 998

      Unreadable pages, which may be current or erased
         pages: 1023

      """
    expect run_command("export dump -o out") == short_rescue(summary)
    expect read_file("out/report.txt") == summary

    // The next calf, T0-5, has its weight on another page.
    expect read_file("out/session-01-2026-10-05-weaning.csv")
      == "tag,dam,weight\r\nT0-1,D353,259.6\r\nT0-2,D31,224.7\r\n"
        + "T0-3,D204,200.3\r\nT0-4,D318,244.4\r\n"
  })
}

test "no join is made even if a dump only lost its last page" with scenarios {
  with_tool(() => {
    make_short_dump("--sessions 2 --head 20 --crossings 0", dropped: 1023)
    summary = """
      Recovered 7 weighings in 2 sessions of generation 42.
      Pages: 2 in sessions, 4 in fragments, 217 erased, 1 unreadable, 800 blank.
      The dump is short, so no pages are joined. Take it from the scale again.

      Recovered sessions
      1. 2026-10-05 Weaning: 4 weighings, INCOMPLETE
         fields: tag, dam, weight
         pages: 733
      2. 2026-10-06 Steers: 3 weighings, INCOMPLETE
         fields: tag, weight, paddock
         pages: 280

      Uncertain fragments
      1. 6 whole records: the dump is short, so no join is certain
         pages: 394
      2. 7 whole records: the dump is short, so no join is certain
         pages: 409
      3. 5 whole records: the dump is short, so no join is certain
         pages: 430
      4. 7 whole records: the dump is short, so no join is certain
         pages: 982

      Unreadable pages, which may be current or erased
         pages: 1023

      """
    expect run_command("scan dump") == short_rescue(summary)
  })
}

test "a short dump exits with 1 even if every session that's left is complete" with scenarios {
  with_tool(() => {
    make_short_dump("--sessions 3 --head 3", dropped: 320)
    summary = """
      Recovered 6 weighings in 2 sessions of generation 42.
      Pages: 2 in sessions, 0 in fragments, 220 erased, 1 unreadable, 801 blank.
      The dump is short, so no pages are joined. Take it from the scale again.

      Recovered sessions
      1. 2026-10-05 Weaning: 3 weighings, complete
         fields: tag, dam, weight
         pages: 110
      2. 2026-10-06 Steers: 3 weighings, complete
         fields: tag, weight, paddock
         pages: 1013

      Unreadable pages, which may be current or erased
         pages: 1023

      """
    expect run_command("scan dump") == short_rescue(summary)
  })
}

test "scan refuses what isn't a dump" with scenarios {
  with_tool(() => {
    write_file("long", dump_of(steers()) + [0])
    write_file("blank", dump_of([]))
    expect run_command("scan missing") == refusal(`"missing": no such file or folder`)
    expect run_command("scan long").exit_code == 2
    expect run_command("scan long").stderr.ends_with("a dump has 131,072 bytes\n")
    expect run_command(each("scan precious", "scan blank"))
      == refusal("there's no readable page of a scale's memory in that file")
  })
}

test "export writes the sheets and the report" with scenarios {
  with_tool(() => {
    write_file("dump", dump_of(steers()))
    scanned = run_command("scan dump")
    expect run_command("export dump -o out") == scanned
    expect read_file("out/report.txt") == scanned.stdout
    expect read_file("out/session-01-steers.csv") == steers_sheet
    expect read_file("out/fragments.csv") == "source,why,pages,found,bytes\r\n"
    expect read_file_bytes("dump") == dump_of(steers())
  })
}

const steers_sheet = "tag,weight\r\nS1,300.0\r\nS2,520.0\r\nS3,530.0\r\n"

test "export refuses a folder that has files, and a file in place of a folder" with scenarios {
  with_tool(() => {
    write_file("dump", dump_of(steers()))
    expect run_command("export dump -o out").exit_code == 0
    expect run_command("export dump -o out") == refusal(`"out": the folder isn't empty`)
    expect run_command("export dump -o dump").exit_code == 2
    expect read_file_bytes("dump") == dump_of(steers())
  })
}

test "two exports at once never mix their files" with scenarios {
  with_tool(() => {
    write_file("one", dump_of(steers()))
    write_file("two", dump_of([(5, opening("Cows", "C1", "C2"))]))
    check_concurrent("export one -o out", "export two -o out")
  })
}

test "a full disk ends an export with 3" with scenarios {
  with_tool(() => {
    write_file("dump", dump_of(steers()))
    scenarios.set_disk_fault(:full)
    expect run_command("export dump -o out").exit_code == 3
    expect read_file("out/report.txt") is none
  })
}

test "whatever fails, an export that has its report is whole" with scenarios {
  with_tool(() => {
    write_file("dump", dump_of(steers()))
    exit_code = simulate(() => run_command("export dump -o out").exit_code)
    scenarios.power_loss()
    if exit_code == 0 { expect read_file("out/report.txt") is not none }
    if read_file("out/report.txt") is not none {
      expect read_file("out/session-01-steers.csv") == steers_sheet
      expect read_file("out/fragments.csv") is not none and read_file("out/erased.csv") is not none
    }
  })
}

// Scans and exports the dump with its roll, which has to leave the rest of the answer as it is
// without one.
fn expect_roll_call(last_part: Str) {
  plain = run_command("scan dump")
  due = CommandResult { exit_code: 1, stdout: plain.stdout + last_part, stderr: plain.stderr }
  expect run_command("scan dump --roll roll") == due
  expect run_command("export dump -o out --roll roll") == due
  expect read_file("out/report.txt") == due.stdout
}

test "a week's fragments are placed by its roll" with scenarios {
  with_tool(() => {
    expect run_command("sample -o dump --roll roll") == CommandResult {}
    expect_roll_call("""

      Roll: 385 of 420 weighed
      1. 2026-10-05 Weaning: 52 of 60, from session 1
         weigh again: T0-28, T0-29, T0-30, T0-31, T0-32, T0-33, T0-34, T0-35
      2. 2026-10-06 Steers: 60 of 60, from session 2
      3. 2026-10-07 Heifers: 52 of 60, from session 3, fragment 2
         weigh again: T2-17, T2-18, T2-19, T2-20, T2-21, T2-22, T2-23, T2-24
      4. 2026-10-08 Drenching: 53 of 60, from fragment 3, fragment 4
         weigh again: T3-1, T3-2, T3-3, T3-4, T3-5, T3-6, T3-23
      5. 2026-10-09 Cow check: 54 of 60, from session 4, fragment 1
         weigh again: T4-9, T4-10, T4-11, T4-12, T4-13, T4-14
      6. 2026-10-10 Weaning: 60 of 60, from session 5
      7. 2026-10-11 Steers: 54 of 60, from session 6
         weigh again: T6-55, T6-56, T6-57, T6-58, T6-59, T6-60

      """)
  })
}

test "so are the pages of a short dump" with scenarios {
  with_tool(() => {
    make_short_dump("--sessions 2 --head 20 --crossings 0 --roll roll", dropped: 1023)
    expect_roll_call("""

      Roll: 32 of 40 weighed
      1. 2026-10-05 Weaning: 18 of 20, from session 1, fragment 2, fragment 4
         weigh again: T0-5, T0-13
      2. 2026-10-06 Steers: 14 of 20, from session 2, fragment 1, fragment 3
         weigh again: T1-4, T1-11, T1-17, T1-18, T1-19, T1-20

      """)
  })
}

fn make_small_dump() {
  expect run_command("sample -o dump --seed 3 --sessions 3 --head 20 --damage 10")
    == CommandResult {}
}

// A line for each of these animals of that day.
fn crossings(title: Str, day: Int, first: Int, last: Int) -> List<Text> {
  List.filled_by(last - first + 1, at => "{title},T{day}-{first + at}")
}

test "a fragment whose animals are all in two sessions is left out" with scenarios {
  with_tool(() => {
    make_small_dump()
    title = "2026-10-06 Steers"
    var lines: List<Text> = ["\u{feff}session,tag"]
    lines += crossings("2026-10-07 Heifers", 2, 1, 20)
    lines += ["", "\"{title}\",\"T1-3\"", " {title} , T1-4 ", "{title},'T1-5"]
    lines += crossings(title, 1, 6, 20) + crossings(title, 2, 12, 16)
    lines += ["{title},T1-11", "{title},X1-10"]
    lines += crossings("2026-10-05 Weaning", 0, 1, 20)
    write_file("roll", lines.join("\r\n") + "\r\n")
    expect_roll_call("""

      Roll: 47 of 64 weighed
      1. 2026-10-07 Heifers: 10 of 20, from session 3
         weigh again: T2-11, T2-12, T2-13, T2-14, T2-15, T2-16, T2-17, T2-18,
                      T2-19, T2-20
      2. 2026-10-06 Steers: 17 of 24, from session 2, fragment 2
         weigh again: T1-11, T2-12, T2-13, T2-14, T2-15, T2-16, X1-10
         not on the roll: T1-1, T1-2
      3. 2026-10-05 Weaning: 20 of 20, from session 1
      Fragment 1 isn't placed: it fits in more than one way (2026-10-06 Steers, 2026-10-07 Heifers).

      """)
  })
}

test "a fragment that a session off the roll could have is left out" with scenarios {
  with_tool(() => {
    make_small_dump()
    lines = crossings("2026-10-05 weaning", 0, 1, 10) + crossings("2026-10-07 Heifers", 2, 1, 20)
    write_file("roll", "session,tag\n{lines.join("\n")}\n")
    expect_roll_call("""

      Roll: 10 of 30 weighed
      1. 2026-10-05 weaning: 0 of 10
         weigh again: T0-1, T0-2, T0-3, T0-4, T0-5, T0-6, T0-7, T0-8,
                      T0-9, T0-10
      2. 2026-10-07 Heifers: 10 of 20, from session 3
         weigh again: T2-11, T2-12, T2-13, T2-14, T2-15, T2-16, T2-17, T2-18,
                      T2-19, T2-20
      Session 1 isn't on the roll.
      Session 2 isn't on the roll.
      Fragment 1 isn't placed: it fits in more than one way (2026-10-06 Steers, 2026-10-07 Heifers).
      Fragment 2 isn't placed: it fits nothing on the roll.

      """)
  })
}

const small_titles: List<Text> = ["2026-10-05 Weaning", "2026-10-06 Steers", "2026-10-07 Heifers"]

// Writes the small dump's full roll, with the tag that `spell` gives for each day and animal.
fn write_small_roll(spell: fn(Int, Int) -> Text) {
  var file = "session,tag\n"
  for day, title in small_titles {
    for animal in 1..=20 { file.add("{title},{spell(day, animal)}\n") }
  }

  write_file("roll", file)
}

test "a roll may be in small letters" with scenarios {
  with_tool(() => {
    make_small_dump()
    write_small_roll((day, animal) => "t{day}-{animal}")
    expect_roll_call("""

      Roll: 54 of 60 weighed
      1. 2026-10-05 Weaning: 20 of 20, from session 1
      2. 2026-10-06 Steers: 19 of 20, from session 2, fragment 2
         weigh again: t1-11
      3. 2026-10-07 Heifers: 15 of 20, from session 3, fragment 1
         weigh again: t2-11, t2-17, t2-18, t2-19, t2-20

      """)
  })
}

test "a roll may have other zeros, which only reweigh.csv repeats" with scenarios {
  with_tool(() => {
    make_small_dump()
    write_small_roll((day, animal) => "t0{day}-{animal.zero_pad(3)}")
    expect_roll_call("""

      Roll: 54 of 60 weighed
      1. 2026-10-05 Weaning: 20 of 20, from session 1
      2. 2026-10-06 Steers: 19 of 20, from session 2, fragment 2
         weigh again: t01-011
      3. 2026-10-07 Heifers: 15 of 20, from session 3, fragment 1
         weigh again: t02-011, t02-017, t02-018, t02-019, t02-020

      """)

    steers_rows = cells_of(read_file("out/roll-02-2026-10-06-steers.csv") else panic("no sheet"))
    expect steers_rows[1..].map(row => "Steers,{row[1]}")
      == crossings("Steers", 1, 1, 10) + crossings("Steers", 1, 12, 20)
    reweigh = cells_of(read_file("out/reweigh.csv") else panic("no reweigh.csv"))
    expect reweigh[1..].map(row => row[1])
      == ["t01-011", "t02-011", "t02-017", "t02-018", "t02-019", "t02-020"]
  })
}

test "a near miss matches nothing, and a match can leave a fragment two ways to fit"
    with scenarios {
  with_tool(() => {
    make_small_dump()
    var lines: List<Text> = ["session,tag"]
    for tag in ["T-1", "T02", "TO-3", "T0-40", "T0 5", "T0-6.0"] {
      lines.push("{small_titles[0]},{tag}")
    }

    for animal in 7..=20 { lines.push("{small_titles[0]},t0-{animal.zero_pad(2)}") }
    lines += crossings(small_titles[1], 1, 1, 20)
    for animal in 12..=16 { lines.push("{small_titles[1]},t2-0{animal}") }
    for animal in 1..=20 { lines.push("{small_titles[2]},t2-{animal.zero_pad(3)}") }
    write_file("roll", lines.join("\n") + "\n")
    expect_roll_call("""

      Roll: 43 of 65 weighed
      1. 2026-10-05 Weaning: 14 of 20, from session 1
         weigh again: T-1, T02, TO-3, T0-40, T0 5, T0-6.0
         not on the roll: T0-1, T0-2, T0-3, T0-4, T0-5, T0-6
      2. 2026-10-06 Steers: 19 of 25, from session 2, fragment 2
         weigh again: T1-11, t2-012, t2-013, t2-014, t2-015, t2-016
      3. 2026-10-07 Heifers: 10 of 20, from session 3
         weigh again: t2-011, t2-012, t2-013, t2-014, t2-015, t2-016, t2-017, t2-018,
                      t2-019, t2-020
      Fragment 1 isn't placed: it fits in more than one way (2026-10-06 Steers, 2026-10-07 Heifers).

      """)
  })
}

fn make_dump_of_three() {
  expect run_command("sample -o dump --sessions 1 --head 3 --damage 0") == CommandResult {}
}

test "a roll that only differs in its capitals and zeros can give exit code 0" with scenarios {
  with_tool(() => {
    make_dump_of_three()
    title = "2026-10-05 Weaning"
    write_file(
      "roll",
      "session,tag,\r\n{title},t0-1,\r\n,,\r\n{title}, 'T000-02 ,\r\n{title},T0-3\r\n",
    )
    last_part = "\nRoll: 3 of 3 weighed\n1. {title}: 3 of 3, from session 1\n"
    due = CommandResult { stdout: run_command("scan dump").stdout + last_part }
    expect run_command("scan dump --roll roll") == due
    expect run_command("export dump -o out --roll roll") == due
  })
}

// Writes a dump that ends after one page, which has these records of text and isn't a first page.
fn write_lone_page(rows: [List<record.Label>]) {
  records = rows.map(row => record.encode(row.map(cell => record.Value.label(cell))))
  header = page.Header { generation: 42, counter: 8, link: 105, is_last: true }
  write_file("dump", page.encode(header, page.Body { records }))
}

fn write_calves() {
  write_lone_page([["C11", "D11", "227.4"], ["C12 ", "D12", "228.4"]])
}

test "a stray space in a calf's tag doesn't give the cows their calves' weights" with scenarios {
  with_tool(() => {
    write_calves()
    write_file("roll", roll_file("Weaning: C11 C12; Cows: D11 D12"))
    expect_roll_call("""

      Roll: 0 of 4 weighed
      1. Weaning: 0 of 2
         weigh again: C11, C12
      2. Cows: 0 of 2
         weigh again: D11, D12
      Fragment 1 isn't placed: it fits in more than one way (Cows, Weaning).

      """)
  })
}

test "a tag with a stray space answers the roll, and keeps the space in its sheet" with scenarios {
  with_tool(() => {
    write_calves()
    write_file("roll", roll_file("Weaning: C11 c012"))
    expect_roll_call("\nRoll: 2 of 2 weighed\n1. Weaning: 2 of 2, from fragment 1\n")
    rows = cells_of(read_file("out/roll-01-weaning.csv") else panic("no sheet"))
    expect rows[1..].map(row => row[1]) == ["C11", "C12 "]
  })
}

test "a session whose title has a stray space can be named" with scenarios {
  with_tool(() => {
    write_file("dump", dump_of(in_order([first_page("Steers ", ["S1", "S2"], is_last: true)])))
    write_file("roll", "session,tag\nSteers,S1\n' Steers,' S2\n")
    plain = run_command("scan dump").stdout
    expect plain.contains("1. Steers : 2 weighings")
    expect run_command("scan dump --roll roll") == CommandResult {
      stdout: plain + "\nRoll: 2 of 2 weighed\n1. Steers: 2 of 2, from session 1\n",
    }
  })
}

test "a fragment with a misfit record doesn't give Monday's weights as Friday's" with scenarios {
  with_tool(() => {
    records = [record.encode([:label("A3"), :whole(403)]), weighing("A4", 4040)]
    header = page.Header { generation: 2, counter: 2, link: 1, is_last: true }
    last = helpers.intact(header, page.Body { records })
    write_file("dump", dump_of([
      (0, first_page("Mon", ["A1"])),
      (1, :unreadable),
      (2, last),
      (9, :unreadable),
    ]))
    write_file("roll", roll_file("Mon: A1 A2 A3 A4; Fri: A1 A2 A3 A4"))
    expect_roll_call("""

      Roll: 1 of 8 weighed
      1. Mon: 1 of 4, from session 1
         weigh again: A2, A3, A4
      2. Fri: 0 of 4
         weigh again: A1, A2, A3, A4
      Fragment 1 isn't placed: it fits nothing on the roll.

      """)
  })
}

test "a fragment with a misfit that has an extra value fits nothing either" with scenarios {
  with_tool(() => {
    write_lone_page([["A3", "428.6", "North"], ["A4", "429.6"]])
    write_file("roll", roll_file("Fri: A3 A4"))
    expect_roll_call("""

      Roll: 0 of 2 weighed
      1. Fri: 0 of 2
         weigh again: A3, A4
      Fragment 1 isn't placed: it fits nothing on the roll.

      """)
  })
}

test "a title still has to match exactly" with scenarios {
  with_tool(() => {
    make_dump_of_three()
    write_file("roll", roll_file("2026-10-05 weaning: t0-1 t0-2 t0-3"))
    expect_roll_call("""

      Roll: 0 of 3 weighed
      1. 2026-10-05 weaning: 0 of 3
         weigh again: t0-1, t0-2, t0-3
      Session 1 isn't on the roll.

      """)
  })
}

test "with a roll, the exit code is also 1 if an animal has to be weighed again" with scenarios {
  with_tool(() => {
    (extra, sessions, exit_code) = each(
      (Content.blank, "Steers: S1 S2 S3", 0),
      (Content.blank, "Steers: S1 S1", 0),
      (Content.blank, "", 0),
      (Content.blank, "Steers: S1 S01 S2 S3", 1),
      (Content.blank, "Steers: S1 S2 S3 S4", 1),
      (Content.blank, "Steers: S1 S2 S3; Cows: S1", 1),
      (Content.unreadable, "Steers: S1 S2 S3", 1),
    )
    write_file("dump", dump_of(steers() + [(memory.Slot(30), extra)]))
    write_file("roll", roll_file(sessions))
    expect run_command("scan dump --roll roll").exit_code == exit_code
    expect run_command("export dump -o out --roll roll").exit_code == exit_code
  })
}

test "a roll that's malformed, or that can't be matched with the dump, is refused" with scenarios {
  with_tool(() => {
    fields: List<record.Field> = [record.Field { name: "weight", kind: :tenths }]
    body = page.Body { records: [record.Definition { title: "Hay", fields }.encode()] }
    hay = helpers.intact(page.Header { generation: 2 }, body)
    write_file("dump", dump_of(in_order([first_page("Cows", []), first_page("Cows", []), hay])))
    write_file("bad", "session,tag\nWeaning,T0-1\nWeaning,\nWeaning,T0-3\n")
    write_file("cows", roll_file("Cows: C1"))
    write_file("hay", roll_file("Hay: B1"))
    (name, message) = each(
      ("missing", `"missing": no such file or folder`),
      ("precious", "line 1 of the roll: the heading has to be session,tag"),
      ("bad", "line 3 of the roll: expected a session's title and a tag"),
      ("cows", `the roll names "Cows", but more than one session has that title`),
      ("hay", `the roll names "Hay", but that session has no field called tag`),
    )
    expect run_command("scan dump --roll {name}") == refusal(message)
    expect run_command("export dump -o out --roll {name}") == refusal(message)

    // Not even the folder was made, so its name is still free.
    expect run_command("sample -o out") == CommandResult {}
  })
}

fn expect_refused_line(file: [u8], message: Str) {
  make_dump_of_three()
  write_file("roll", file)
  expect run_command("scan dump --roll roll") == refusal(message)
}

test "an open quote is blamed on its own line" with scenarios {
  with_tool(() => {
    title = "2026-10-05 Weaning"
    (lines, number) = each(
      ("{title},\"T0-1\n{title},T0-2\n{title},T0-3\n\"Cows, dry\",C1\n", 2),
      ("{title},T0-1\n{title},\"T0-2\n{title},T0-3\"\n", 3),
    )
    expect_refused_line("session,tag\n{lines}", "line {number} of the roll: a quote isn't closed")
  })
}

test "a roll from an old Mac isn't blamed on its heading" with scenarios {
  with_tool(() => {
    file = concat(["session,tag\rSteers,S1\rSteers,Ren", [u8(0x8e)], "e\r"])
    expect_refused_line(file, "line 3 of the roll: it isn't UTF-8 text")
  })
}

test "a good roll from an old Mac is read, with its quotes and spaces" with scenarios {
  with_tool(() => {
    make_dump_of_three()
    title = "2026-10-05 Weaning"
    write_file("roll", "session,tag\r\"{title}\",\"T0-1\"\r{title},' T0-2\r{title},T0-3\r")
    last_part = "\nRoll: 3 of 3 weighed\n1. {title}: 3 of 3, from session 1\n"
    due = CommandResult { stdout: run_command("scan dump").stdout + last_part }
    expect run_command("export dump -o out --roll roll") == due
  })
}

test "a first roll isn't dropped for a second" with scenarios {
  with_tool(() => {
    make_dump_of_three()
    write_file("cows", roll_file("Cows: D1"))
    write_file("all", roll_file("2026-10-05 Weaning: T0-1 T0-2 T0-3"))
    expect run_command("export dump -o out --roll cows --roll all")
      == refusal("--roll was given twice")

    // Not even the folder was made, so its name is still free.
    expect run_command("sample -o out") == CommandResult {}
  })
}

test "a command is refused just if it has more than one roll, however they're given"
    with scenarios {
  with_tool(() => {
    write_file("dump", dump_of(steers()))
    write_file("roll", roll_file("Steers: S1 S2 S3"))
    (command, rest) = each(("scan", "dump"), ("export", "dump -o out"))
    before = each("", "--roll roll", "--roll=missing")
    after = each("", "--roll=roll", "--roll roll --roll ./roll")
    line = "{command} {before} {rest} {after}"
    result = run_command(line)
    if line.count("--roll") > 1 {
      expect result == refusal("--roll was given twice") and read_file("out/report.txt") is none
    } else if line.contains("missing") {
      expect result == refusal(`"missing": no such file or folder`)
    } else {
      expect result.exit_code == 0
      expect result.stdout.contains("Roll: 3 of 3 weighed") == line.contains("--roll")
    }
  })
}

test "a dump that's called --roll isn't a second roll" with scenarios {
  with_tool(() => {
    write_file("--roll", dump_of(steers()))
    write_file("roll", roll_file("Steers: S1 S2 S3"))
    expect run_command("scan --roll roll -- --roll").exit_code == 0
  })
}

test "whatever fails, an export that has its report has the roll's sheets too" with scenarios {
  with_tool(() => {
    write_file("dump", dump_of(steers()))
    write_file("roll", roll_file("Steers: S1 S2 S3 S4"))
    exit_code = simulate(() => run_command("export dump -o out --roll roll").exit_code)
    scenarios.power_loss()
    expect exit_code != 0
    if exit_code == 1 { expect read_file("out/report.txt") is not none }
    if read_file("out/report.txt") is not none {
      expect read_file("out/session-01-steers.csv") == steers_sheet
      expect read_file("out/roll-01-steers.csv")
        == "source,tag,weight\r\nsession 1,S1,300.0\r\nsession 1,S2,520.0\r\nsession 1,S3,530.0\r\n"
      expect read_file("out/reweigh.csv") == "session,tag\r\nSteers,S4\r\n"
    }
  })
}
