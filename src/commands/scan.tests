// Tests `scan` without a roll.
import server/scenarios { CommandResult, run_command, write_file }
import ../helpers { closing, dump_of, opening, weighing }
import ../main { refusal, steers, with_tool }
import ../memory
import ../page { Content }

test "scan prints the report, and exits with 0 if nothing is missing" with scenarios {
  with_tool(() => {
    write_file("dump", dump_of(steers()))
    expect run_command("scan dump") == CommandResult {
      stdout: """
        Recovered 3 weighings in 1 session of generation 2.
        Pages: 2 in sessions, 0 in fragments, 0 erased, 0 unreadable, 1022 blank.

        Recovered sessions
        1. Steers: 3 weighings, complete
           fields: tag, weight
           pages: 5 > 7

        """,
    }
  })
}

test "scan exits with 1 if anything current may be missing" with scenarios {
  with_tool(() => {
    (extra, exit_code) = each(
      (Content.unreadable, 1),
      (opening("Cows", "C1", "C2"), 1),
      (closing(99, 1, weighing("X1", 1)), 1),
      (opening("Last year", "L1", "L2", generation: 1), 0),
    )
    write_file("dump", dump_of(steers() + [(memory.Slot(30), extra)]))
    expect run_command("scan dump").exit_code == exit_code
  })
}

test "scan refuses what isn't a dump" with scenarios {
  with_tool(() => {
    write_file("long", dump_of(steers()) + [0])
    write_file("blank", dump_of([]))
    expect run_command("scan missing") == refusal(`"missing": no such file or folder`)
    expect run_command("scan long").exit_code == 2
    expect run_command("scan long").stderr.ends_with("a dump has 131,072 bytes\n")
    expect run_command(each("scan precious", "scan blank"))
      == refusal("there's no readable page of a scale's memory in that file")
  })
}
