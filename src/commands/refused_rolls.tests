// Tests the rolls that `scan` and `export` refuse.
import server/scenarios { CommandResult, read_file, run_command, write_file }
import ../helpers { dump_of, first_page, in_order, roll_file }
import ../main { make_dump_of_three, refusal, steers, with_tool }
import ../page
import ../record

fn expect_refused_line(file: [u8], message: Str) {
  make_dump_of_three()
  write_file("roll", file)
  expect run_command("scan dump --roll roll") == refusal(message)
}

test "a roll that's malformed, or that can't be matched with the dump, is refused" with scenarios {
  with_tool(() => {
    fields: List<record.Field> = [record.Field { name: "weight", kind: :tenths }]
    body = page.Body { records: [record.Definition { title: "Hay", fields }.encode()] }
    hay = helpers.intact(page.Header { generation: 2 }, body)
    write_file("dump", dump_of(in_order([first_page("Cows", []), first_page("Cows", []), hay])))
    write_file("bad", "session,tag\nWeaning,T0-1\nWeaning,\nWeaning,T0-3\n")
    write_file("cows", roll_file("Cows: C1"))
    write_file("hay", roll_file("Hay: B1"))
    (name, message) = each(
      ("missing", `"missing": no such file or folder`),
      ("precious", "line 1 of the roll: the heading has to be session,tag"),
      ("bad", "line 3 of the roll: expected a session's title and a tag"),
      ("cows", `the roll names "Cows", but more than one session has that title`),
      ("hay", `the roll names "Hay", but that session has no field called tag`),
    )
    expect run_command("scan dump --roll {name}") == refusal(message)
    expect run_command("export dump -o out --roll {name}") == refusal(message)

    // Not even the folder was made, so its name is still free.
    expect run_command("sample -o out") == CommandResult {}
  })
}

test "an open quote is blamed on its own line" with scenarios {
  with_tool(() => {
    title = "2026-10-05 Weaning"
    (lines, number) = each(
      ("{title},\"T0-1\n{title},T0-2\n{title},T0-3\n\"Cows, dry\",C1\n", 2),
      ("{title},T0-1\n{title},\"T0-2\n{title},T0-3\"\n", 3),
    )
    expect_refused_line("session,tag\n{lines}", "line {number} of the roll: a quote isn't closed")
  })
}

test "a roll from an old Mac isn't blamed on its heading" with scenarios {
  with_tool(() => {
    file = concat(["session,tag\rSteers,S1\rSteers,Ren", [u8(0x8e)], "e\r"])
    expect_refused_line(file, "line 3 of the roll: it isn't UTF-8 text")
  })
}

test "a first roll isn't dropped for a second" with scenarios {
  with_tool(() => {
    make_dump_of_three()
    write_file("cows", roll_file("Cows: D1"))
    write_file("all", roll_file("2026-10-05 Weaning: T0-1 T0-2 T0-3"))
    expect run_command("export dump -o out --roll cows --roll all")
      == refusal("--roll was given twice")

    // Not even the folder was made, so its name is still free.
    expect run_command("sample -o out") == CommandResult {}
  })
}

test "a command is refused just if it has more than one roll, however they're given"
    with scenarios {
  with_tool(() => {
    write_file("dump", dump_of(steers()))
    write_file("roll", roll_file("Steers: S1 S2 S3"))
    (command, rest) = each(("scan", "dump"), ("export", "dump -o out"))
    before = each("", "--roll roll", "--roll=missing")
    after = each("", "--roll=roll", "--roll roll --roll ./roll")
    line = "{command} {before} {rest} {after}"
    result = run_command(line)
    if line.count("--roll") > 1 {
      expect result == refusal("--roll was given twice") and read_file("out/report.txt") is none
    } else if line.contains("missing") {
      expect result == refusal(`"missing": no such file or folder`)
    } else {
      expect result.exit_code == 0
      expect result.stdout.contains("Roll: 3 of 3 weighed") == line.contains("--roll")
    }
  })
}

test "a dump that's called --roll isn't a second roll" with scenarios {
  with_tool(() => {
    write_file("--roll", dump_of(steers()))
    write_file("roll", roll_file("Steers: S1 S2 S3"))
    expect run_command("scan --roll roll -- --roll").exit_code == 0
  })
}
