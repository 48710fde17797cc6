// What the tests in commands/ share. They run the real main on a simulated machine.
import server/scenarios { CommandResult, read_file, run_command }
import ./helpers { closing, opening, weighing }
import ./page { Content }

pub fn with_tool(scene: fn()) {
  scenarios.run(main, autostart: false, files: [("precious", "keep me")], scene)
}

pub fn refusal(message: Str) -> CommandResult {
  CommandResult { exit_code: 2, stderr: "scale-rescue: {message}\n" }
}

pub fn steers() -> List<(memory.Slot, Content)> {
  [(5, opening("Steers", "S1", "S2")), (7, closing(5, 5200, weighing("S3", 5300)))]
}

pub const steers_sheet = "tag,weight\r\nS1,300.0\r\nS2,520.0\r\nS3,530.0\r\n"

pub fn make_dump_of_three() {
  expect run_command("sample -o dump --sessions 1 --head 3 --damage 0") == CommandResult {}
}

// Scans and exports the dump with its roll, which has to leave the rest of the answer as it is
// without one.
pub fn expect_roll_call(last_part: Str, exit_code: u8 = 1) {
  plain = run_command("scan dump")
  if exit_code == 0 { expect plain.stderr == "" }
  due = CommandResult { exit_code, stdout: plain.stdout + last_part, stderr: plain.stderr }
  expect run_command("scan dump --roll roll") == due
  expect run_command("export dump -o out --roll roll") == due
  expect read_file("out/report.txt") == due.stdout
}
