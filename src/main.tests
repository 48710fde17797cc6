// These tests run the real main on a simulated machine.
import server/scenarios { CommandResult, check_concurrent, read_file, read_file_bytes, run_command }

fn with_tool(scene: fn()) {
  scenarios.run(main, autostart: false, files: [("precious", "keep me")], scene)
}

fn refusal(message: Str) -> CommandResult {
  CommandResult { exit_code: 2, stderr: "scale-rescue: {message}\n" }
}

test "sample writes a dump and its key" with scenarios {
  with_tool(() => {
    expect run_command("sample -o dump --key key --sessions 2 --head 3") == CommandResult {}
    expect read_file_bytes("dump")?.size == 131_072
    key = read_file("key") else panic("the key is missing")
    expect key.lines().size == 6 and key.starts_with("2026-10-05 Weaning,T0-1,D")
  })
}

test "sample overwrites nothing" with scenarios {
  with_tool(() => {
    expect run_command(each("sample -o precious", "sample -o dump --key precious"))
      == refusal(`"precious": it already exists`)
    expect read_file("precious") == "keep me" and read_file_bytes("dump") is none
  })
}

test "sample refuses numbers that are out of range" with scenarios {
  with_tool(() => {
    expect run_command("sample -o dump --head 2000")
      == refusal("that many weighings don't fit in the scale's memory")
    expect run_command("sample -o dump --damage 101").exit_code == 2
    expect run_command("sample -o dump --sessions 0").exit_code == 2
    expect read_file_bytes("dump") is none
  })
}

test "of two samples that race for one name, only one is written" with scenarios {
  with_tool(() => check_concurrent("sample -o dump --seed 1", "sample -o dump --seed 2"))
}
