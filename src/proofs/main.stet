// What a command's exit code has to say.
part of main

// This dump and roll were examined, and the code is 0 just if nothing was missing.
spec fn is_exit_code_for(dump: Path, roll_file: cli.File?, exit_code: u8) -> Bool {
  any examine(path, file) returned found {
    path == dump and file == roll_file and (exit_code == 0) == found.is_complete()
  }
}
