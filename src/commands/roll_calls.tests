// Tests `scan` and `export` with a roll: whose weighings are found, and who goes back on the scale.
import server/scenarios { CommandResult, read_file, run_command, write_file }
import ../helpers { cells_of, dump_of, first_page, in_order, roll_file, weighing }
import ../main { expect_roll_call, make_dump_of_three, steers, with_tool }
import ../memory
import ../page { Content }
import ../record

const small_titles: List<Text> = ["2026-10-05 Weaning", "2026-10-06 Steers", "2026-10-07 Heifers"]

fn make_small_dump() {
  expect run_command("sample -o dump --seed 3 --sessions 3 --head 20 --damage 10")
    == CommandResult {}
}

// A line for each of these animals of that day.
fn crossings(title: Str, day: Int, first: Int, last: Int) -> List<Text> {
  List.filled_by(last - first + 1, at => "{title},T{day}-{first + at}")
}

// Writes the small dump's full roll, with the tag that `spell` gives for each day and animal.
fn write_small_roll(spell: fn(Int, Int) -> Text) {
  var file = "session,tag\n"
  for day, title in small_titles {
    for animal in 1..=20 { file.add("{title},{spell(day, animal)}\n") }
  }

  write_file("roll", file)
}

// Writes a dump that ends after one page, which has these records of text and isn't a first page.
fn write_lone_page(rows: [List<record.Label>]) {
  records = rows.map(row => record.encode(row.map(cell => record.Value.label(cell))))
  header = page.Header { generation: 42, counter: 8, link: 105, is_last: true }
  write_file("dump", page.encode(header, page.Body { records }))
}

fn write_calves() {
  write_lone_page([["C11", "D11", "227.4"], ["C12 ", "D12", "228.4"]])
}

test "a week's fragments are placed by its roll" with scenarios {
  with_tool(() => {
    expect run_command("sample -o dump --roll roll") == CommandResult {}
    expect_roll_call("""

      Roll: 385 of 420 weighed
      1. 2026-10-05 Weaning: 52 of 60, from session 1
         weigh again: T0-28, T0-29, T0-30, T0-31, T0-32, T0-33, T0-34, T0-35
      2. 2026-10-06 Steers: 60 of 60, from session 2
      3. 2026-10-07 Heifers: 52 of 60, from session 3, fragment 2
         weigh again: T2-17, T2-18, T2-19, T2-20, T2-21, T2-22, T2-23, T2-24
      4. 2026-10-08 Drenching: 53 of 60, from fragment 3, fragment 4
         weigh again: T3-1, T3-2, T3-3, T3-4, T3-5, T3-6, T3-23
      5. 2026-10-09 Cow check: 54 of 60, from session 4, fragment 1
         weigh again: T4-9, T4-10, T4-11, T4-12, T4-13, T4-14
      6. 2026-10-10 Weaning: 60 of 60, from session 5
      7. 2026-10-11 Steers: 54 of 60, from session 6
         weigh again: T6-55, T6-56, T6-57, T6-58, T6-59, T6-60

      """)
  })
}

test "a fragment whose animals are all in two sessions is left out" with scenarios {
  with_tool(() => {
    make_small_dump()
    title = "2026-10-06 Steers"
    var lines: List<Text> = ["\u{feff}session,tag"]
    lines += crossings("2026-10-07 Heifers", 2, 1, 20)
    lines += ["", "\"{title}\",\"T1-3\"", " {title} , T1-4 ", "{title},'T1-5"]
    lines += crossings(title, 1, 6, 20) + crossings(title, 2, 12, 16)
    lines += ["{title},T1-11", "{title},X1-10"]
    lines += crossings("2026-10-05 Weaning", 0, 1, 20)
    write_file("roll", lines.join("\r\n") + "\r\n")
    expect_roll_call("""

      Roll: 47 of 64 weighed
      1. 2026-10-07 Heifers: 10 of 20, from session 3
         weigh again: T2-11, T2-12, T2-13, T2-14, T2-15, T2-16, T2-17, T2-18,
                      T2-19, T2-20
      2. 2026-10-06 Steers: 17 of 24, from session 2, fragment 2
         weigh again: T1-11, T2-12, T2-13, T2-14, T2-15, T2-16, X1-10
         not on the roll: T1-1, T1-2
      3. 2026-10-05 Weaning: 20 of 20, from session 1
      Fragment 1 isn't placed: it fits in more than one way (2026-10-06 Steers, 2026-10-07 Heifers).

      """)
  })
}

test "a fragment that a session off the roll could have is left out" with scenarios {
  with_tool(() => {
    make_small_dump()
    lines = crossings("2026-10-05 weaning", 0, 1, 10) + crossings("2026-10-07 Heifers", 2, 1, 20)
    write_file("roll", "session,tag\n{lines.join("\n")}\n")
    expect_roll_call("""

      Roll: 10 of 30 weighed
      1. 2026-10-05 weaning: 0 of 10
         weigh again: T0-1, T0-2, T0-3, T0-4, T0-5, T0-6, T0-7, T0-8,
                      T0-9, T0-10
      2. 2026-10-07 Heifers: 10 of 20, from session 3
         weigh again: T2-11, T2-12, T2-13, T2-14, T2-15, T2-16, T2-17, T2-18,
                      T2-19, T2-20
      Session 1 isn't on the roll.
      Session 2 isn't on the roll.
      Fragment 1 isn't placed: it fits in more than one way (2026-10-06 Steers, 2026-10-07 Heifers).
      Fragment 2 isn't placed: it fits nothing on the roll.

      """)
  })
}

test "a roll may be in small letters" with scenarios {
  with_tool(() => {
    make_small_dump()
    write_small_roll((day, animal) => "t{day}-{animal}")
    expect_roll_call("""

      Roll: 54 of 60 weighed
      1. 2026-10-05 Weaning: 20 of 20, from session 1
      2. 2026-10-06 Steers: 19 of 20, from session 2, fragment 2
         weigh again: t1-11
      3. 2026-10-07 Heifers: 15 of 20, from session 3, fragment 1
         weigh again: t2-11, t2-17, t2-18, t2-19, t2-20

      """)
  })
}

test "a roll may have other zeros, which only reweigh.csv repeats" with scenarios {
  with_tool(() => {
    make_small_dump()
    write_small_roll((day, animal) => "t0{day}-{animal.zero_pad(3)}")
    expect_roll_call("""

      Roll: 54 of 60 weighed
      1. 2026-10-05 Weaning: 20 of 20, from session 1
      2. 2026-10-06 Steers: 19 of 20, from session 2, fragment 2
         weigh again: t01-011
      3. 2026-10-07 Heifers: 15 of 20, from session 3, fragment 1
         weigh again: t02-011, t02-017, t02-018, t02-019, t02-020

      """)

    steers_rows = cells_of(read_file("out/roll-02-2026-10-06-steers.csv") else panic("no sheet"))
    expect steers_rows[1..].map(row => "Steers,{row[1]}")
      == crossings("Steers", 1, 1, 10) + crossings("Steers", 1, 12, 20)
    reweigh = cells_of(read_file("out/reweigh.csv") else panic("no reweigh.csv"))
    expect reweigh[1..].map(row => row[1])
      == ["t01-011", "t02-011", "t02-017", "t02-018", "t02-019", "t02-020"]
  })
}

test "a near miss matches nothing, and a match can leave a fragment two ways to fit"
    with scenarios {
  with_tool(() => {
    make_small_dump()
    var lines: List<Text> = ["session,tag"]
    for tag in ["T-1", "T02", "TO-3", "T0-40", "T0 5", "T0-6.0"] {
      lines.push("{small_titles[0]},{tag}")
    }

    for animal in 7..=20 { lines.push("{small_titles[0]},t0-{animal.zero_pad(2)}") }
    lines += crossings(small_titles[1], 1, 1, 20)
    for animal in 12..=16 { lines.push("{small_titles[1]},t2-0{animal}") }
    for animal in 1..=20 { lines.push("{small_titles[2]},t2-{animal.zero_pad(3)}") }
    write_file("roll", lines.join("\n") + "\n")
    expect_roll_call("""

      Roll: 43 of 65 weighed
      1. 2026-10-05 Weaning: 14 of 20, from session 1
         weigh again: T-1, T02, TO-3, T0-40, T0 5, T0-6.0
         not on the roll: T0-1, T0-2, T0-3, T0-4, T0-5, T0-6
      2. 2026-10-06 Steers: 19 of 25, from session 2, fragment 2
         weigh again: T1-11, t2-012, t2-013, t2-014, t2-015, t2-016
      3. 2026-10-07 Heifers: 10 of 20, from session 3
         weigh again: t2-011, t2-012, t2-013, t2-014, t2-015, t2-016, t2-017, t2-018,
                      t2-019, t2-020
      Fragment 1 isn't placed: it fits in more than one way (2026-10-06 Steers, 2026-10-07 Heifers).

      """)
  })
}

test "a roll that only differs in its capitals and zeros can give exit code 0" with scenarios {
  with_tool(() => {
    make_dump_of_three()
    title = "2026-10-05 Weaning"
    write_file(
      "roll",
      "session,tag,\r\n{title},t0-1,\r\n,,\r\n{title}, 'T000-02 ,\r\n{title},T0-3\r\n",
    )
    expect_roll_call("\nRoll: 3 of 3 weighed\n1. {title}: 3 of 3, from session 1\n", exit_code: 0)
  })
}

test "a stray space in a calf's tag doesn't give the cows their calves' weights" with scenarios {
  with_tool(() => {
    write_calves()
    write_file("roll", roll_file("Weaning: C11 C12; Cows: D11 D12"))
    expect_roll_call("""

      Roll: 0 of 4 weighed
      1. Weaning: 0 of 2
         weigh again: C11, C12
      2. Cows: 0 of 2
         weigh again: D11, D12
      Fragment 1 isn't placed: it fits in more than one way (Cows, Weaning).

      """)
  })
}

test "a tag with a stray space answers the roll, and keeps the space in its sheet" with scenarios {
  with_tool(() => {
    write_calves()
    write_file("roll", roll_file("Weaning: C11 c012"))
    expect_roll_call("\nRoll: 2 of 2 weighed\n1. Weaning: 2 of 2, from fragment 1\n")
    rows = cells_of(read_file("out/roll-01-weaning.csv") else panic("no sheet"))
    expect rows[1..].map(row => row[1]) == ["C11", "C12 "]
  })
}

test "a session whose title has a stray space can be named" with scenarios {
  with_tool(() => {
    write_file("dump", dump_of(in_order([first_page("Steers ", ["S1", "S2"], is_last: true)])))
    write_file("roll", "session,tag\nSteers,S1\n' Steers,' S2\n")
    expect run_command("scan dump").stdout.contains("1. Steers : 2 weighings")
    expect_roll_call("\nRoll: 2 of 2 weighed\n1. Steers: 2 of 2, from session 1\n", exit_code: 0)
  })
}

test "a fragment with a misfit record doesn't give Monday's weights as Friday's" with scenarios {
  with_tool(() => {
    records = [record.encode([:label("A3"), :whole(403)]), weighing("A4", 4040)]
    header = page.Header { generation: 2, counter: 2, link: 1, is_last: true }
    last = helpers.intact(header, page.Body { records })
    write_file("dump", dump_of([
      (0, first_page("Mon", ["A1"])),
      (1, :unreadable),
      (2, last),
      (9, :unreadable),
    ]))
    write_file("roll", roll_file("Mon: A1 A2 A3 A4; Fri: A1 A2 A3 A4"))
    expect_roll_call("""

      Roll: 1 of 8 weighed
      1. Mon: 1 of 4, from session 1
         weigh again: A2, A3, A4
      2. Fri: 0 of 4
         weigh again: A1, A2, A3, A4
      Fragment 1 isn't placed: it fits nothing on the roll.

      """)
  })
}

test "a fragment with a misfit that has an extra value fits nothing" with scenarios {
  with_tool(() => {
    write_lone_page([["A3", "428.6", "North"], ["A4", "429.6"]])
    write_file("roll", roll_file("Fri: A3 A4"))
    expect_roll_call("""

      Roll: 0 of 2 weighed
      1. Fri: 0 of 2
         weigh again: A3, A4
      Fragment 1 isn't placed: it fits nothing on the roll.

      """)
  })
}

test "a title has to match exactly" with scenarios {
  with_tool(() => {
    make_dump_of_three()
    write_file("roll", roll_file("2026-10-05 weaning: t0-1 t0-2 t0-3"))
    expect_roll_call("""

      Roll: 0 of 3 weighed
      1. 2026-10-05 weaning: 0 of 3
         weigh again: t0-1, t0-2, t0-3
      Session 1 isn't on the roll.

      """)
  })
}

test "with a roll, the exit code is 1 if an animal has to be weighed again" with scenarios {
  with_tool(() => {
    (extra, sessions, exit_code) = each(
      (Content.blank, "Steers: S1 S2 S3", 0),
      (Content.blank, "Steers: S1 S1", 0),
      (Content.blank, "", 0),
      (Content.blank, "Steers: S1 S01 S2 S3", 1),
      (Content.blank, "Steers: S1 S2 S3 S4", 1),
      (Content.blank, "Steers: S1 S2 S3; Cows: S1", 1),
      (Content.unreadable, "Steers: S1 S2 S3", 1),
    )
    write_file("dump", dump_of(steers() + [(memory.Slot(30), extra)]))
    write_file("roll", roll_file(sessions))
    expect run_command("scan dump --roll roll").exit_code == exit_code
    expect run_command("export dump -o out --roll roll").exit_code == exit_code
  })
}

test "a good roll from an old Mac is read, with its quotes and spaces" with scenarios {
  with_tool(() => {
    make_dump_of_three()
    title = "2026-10-05 Weaning"
    write_file("roll", "session,tag\r\"{title}\",\"T0-1\"\r{title},' T0-2\r{title},T0-3\r")
    expect_roll_call("\nRoll: 3 of 3 weighed\n1. {title}: 3 of 3, from session 1\n", exit_code: 0)
  })
}
