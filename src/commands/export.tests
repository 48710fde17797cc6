// Tests `export`, and what it leaves when it fails.
import server/scenarios { check_concurrent, read_file, read_file_bytes, run_command, write_file }
import ../helpers { dump_of, opening, roll_file }
import ../main { refusal, steers, steers_sheet, with_tool }

test "export writes the sheets and the report" with scenarios {
  with_tool(() => {
    write_file("dump", dump_of(steers()))
    scanned = run_command("scan dump")
    expect run_command("export dump -o out") == scanned
    expect read_file("out/report.txt") == scanned.stdout
    expect read_file("out/session-01-steers.csv") == steers_sheet
    expect read_file("out/fragments.csv") == "source,why,pages,found,bytes\r\n"
    expect read_file_bytes("dump") == dump_of(steers())
  })
}

test "export refuses a folder that has files, and a file in place of a folder" with scenarios {
  with_tool(() => {
    write_file("dump", dump_of(steers()))
    expect run_command("export dump -o out").exit_code == 0
    expect run_command("export dump -o out") == refusal(`"out": the folder isn't empty`)
    expect run_command("export dump -o dump").exit_code == 2
    expect read_file_bytes("dump") == dump_of(steers())
  })
}

test "two exports at once never mix their files" with scenarios {
  with_tool(() => {
    write_file("one", dump_of(steers()))
    write_file("two", dump_of([(5, opening("Cows", "C1", "C2"))]))
    check_concurrent("export one -o out", "export two -o out")
  })
}

test "a full disk ends an export with 3" with scenarios {
  with_tool(() => {
    write_file("dump", dump_of(steers()))
    scenarios.set_disk_fault(:full)
    expect run_command("export dump -o out").exit_code == 3
    expect read_file("out/report.txt") is none
  })
}

test "whatever fails, an export that has its report is whole" with scenarios {
  with_tool(() => {
    write_file("dump", dump_of(steers()))
    exit_code = simulate(() => run_command("export dump -o out").exit_code)
    scenarios.power_loss()
    if exit_code == 0 { expect read_file("out/report.txt") is not none }
    if read_file("out/report.txt") is not none {
      expect read_file("out/session-01-steers.csv") == steers_sheet
      expect read_file("out/fragments.csv") is not none and read_file("out/erased.csv") is not none
    }
  })
}

test "whatever fails, an export that has its report has the roll's sheets too" with scenarios {
  with_tool(() => {
    write_file("dump", dump_of(steers()))
    write_file("roll", roll_file("Steers: S1 S2 S3 S4"))
    exit_code = simulate(() => run_command("export dump -o out --roll roll").exit_code)
    scenarios.power_loss()
    expect exit_code != 0
    if exit_code == 1 { expect read_file("out/report.txt") is not none }
    if read_file("out/report.txt") is not none {
      expect read_file("out/session-01-steers.csv") == steers_sheet
      expect read_file("out/roll-01-steers.csv")
        == "source,tag,weight\r\nsession 1,S1,300.0\r\nsession 1,S2,520.0\r\nsession 1,S3,530.0\r\n"
      expect read_file("out/reweigh.csv") == "session,tag\r\nSteers,S4\r\n"
    }
  })
}
