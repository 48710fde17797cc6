// The command line, and all that touches files.
part proofs/main

import cli
import io
import system
import ./memory { Memory, Slot, dump_size }
import ./placing { Mismatch }
import ./rescue { Rescue }
import ./results { Results }
import ./roll { Roll }
import ./roll_call { RollCall }
import ./sample { HeadCount, Percent, SessionCount }
import ./sample_sheets
import ./sheets { Sheet }

// Rescues weighing sessions from the memory dump of a cattle scale that has lost its directory.
data Options { command: Command }

type Command =
  | sample(SampleOptions)                  // make a damaged dump to practice on
  | scan(dump: cli.File, ScanOptions)      // rebuild the chains, and say what can be recovered
  | export(dump: cli.File, ExportOptions)  // write the sessions and the fragments as CSV

data SampleOptions {
  out: cli.File,               // the new dump
  key: cli.File?,              // also write what was really weighed, as CSV
  roll: cli.File?,             // also write who was weighed in each session, as CSV
  seed: Int = 1,               // the same seed gives the same dump
  sessions: SessionCount = 7,  // how many sessions were weighed since the last erase
  head: HeadCount = 60,        // how many animals each session has
  damage: Percent = 3,         // the percentage of written pages to damage
  crossings: Size = 1,         // how many pairs of lookalike pages to plant, at most
  drop_page: Slot?,            // leave this page out, as a bad download would
}

data ScanOptions {
  roll: cli.File?,  // who was weighed in each session, as CSV headed session,tag
}

data ExportOptions {
  out: cli.File,    // a new or empty folder
  roll: cli.File?,  // who was weighed in each session, as CSV headed session,tag
}

Options is cli.Cli { command as "COMMAND" }
SampleOptions is cli.Cli { out as "-o --out DUMP" }
ScanOptions is cli.Cli { roll as "--roll FILE" }
ExportOptions is cli.Cli { out as "-o --out FOLDER", roll as "--roll FILE" }

const exit_incomplete: u8 = 1
const exit_refused: u8 = 2
const exit_write_failed: u8 = 3

// Each holds the message for the user.
type Failure = refused(Text) | write_failed(Text)

// A file that `sample` writes, and what a message calls it.
data Output { name: Text, path: Path }

fn write_failure(problem: io.Error) -> Failure {
  if problem.reason is :exists | :not_empty | :not_folder {
    :refused("{problem}")
  } else {
    :write_failed("{problem}")
  }
}

fn make_sample(options: SampleOptions) -> u8 {
  // A refused run has saved nothing, so it leaves no dump without its key or its roll.
  claim if fails Failure.refused(_) { io.save_new never returned _ }

  SampleOptions { seed, sessions, head, damage, crossings, .. } = options
  var made = sample.make(sample.Plan {
    seed,
    sessions,
    head,
    damage,
    crossings,
  }) catch sample.MemoryFull(_) {
    fail Failure.refused("that many weighings don't fit in the scale's memory")
  }

  if options.drop_page is some(slot) { made.drop_page(slot) }
  {
    check_paths(options)
    io.save_new(options.out.path(), made.dump)
  } catch io.Error(e) {
    fail write_failure(e)
  }

  // It's too late to refuse now, even if another run has just taken one of these names.
  if options.key is some(key) {
    io.save_new(key.path(), sample_sheets.answer_key(made)) catch e {
      unsaved = if options.roll is none { "its key wasn't" } else { "its key and roll weren't" }
      fail Failure.write_failed("the dump was written, but {unsaved}: {e}")
    }
  }

  if options.roll is some(roll) {
    io.save_new(roll.path(), sample_sheets.true_roll(made)) catch e {
      fail Failure.write_failed("the dump was written, but its roll wasn't: {e}")
    }
  }

  0
}

// Each output needs a free path of its own. This finds what would have the key or the roll refused,
// while the dump is still unwritten.
fn check_paths(options: SampleOptions) {
  var outputs: List<Output> = [Output { name: "dump", path: options.out.path() }]
  if options.key is some(key) { outputs.push(Output { name: "key", path: key.path() }) }
  if options.roll is some(roll) { outputs.push(Output { name: "roll", path: roll.path() }) }
  for at in 1..outputs.size {
    later = outputs[at]
    check_is_free(later.path)
    for earlier_at, earlier in outputs[..at] {
      // A dump that's inside a free path has no folder, so it fails before anything is saved.
      if io.is_within(later.path, earlier.path)
          or (earlier_at > 0 and io.is_within(earlier.path, later.path)) {
        fail Failure.refused("the {later.name} needs a path apart from the {earlier.name}'s")
      }
    }
  }
}

fn check_is_free(path: Path) {
  if io.exists(path) { fail io.error(path, :exists) }

  // Opening it fails in another way if there's a file in place of one of its folders.
  _ = io.open(path) catch io.Error { reason: :missing, .. } {}
}

fn load(path: Path) -> Memory {
  claim if succeeds {
    any io.read(from, _) returned dump {
      from == path and dump.size <= dump_size and result == Memory.read(dump)
    }
  }

  dump = io.read(path, max_bytes: dump_size) catch e {
    hint = if e.reason is :too_large { ": a dump has {dump_size.with_commas()} bytes" } else { "" }
    fail Failure.refused("{e}{hint}")
  }

  loaded = Memory.read(dump)
  if loaded.current_generation() is none {
    fail Failure.refused("there's no readable page of a scale's memory in that file")
  }

  if loaded.is_short {
    io.print_error("scale-rescue: the dump is cut short, so its missing pages count as unreadable")
  }

  loaded
}

fn load_roll(path: Path) -> Roll {
  file = io.read(path) catch e { fail Failure.refused("{e}") }
  Roll.read(file) catch e { fail Failure.refused("line {e.line} of the roll: {e.why}") }
}

// Returns none if no roll was given.
fn call_roll(loaded: Memory, rescued: Rescue, roll_file: cli.File?) -> RollCall? {
  claim if succeeds { (result is none) == (roll_file is none) }
  claim if succeeds and result is some(called) {
    any load_roll(path) returned book {
      path == roll_file?.path() and any roll_call.call(from, sorted, listed) returned answer {
        from == loaded and sorted == rescued and listed == book and answer == called
      }
    }
  }

  book = load_roll((try roll_file).path())
  roll_call.call(loaded, rescued, book) catch mismatch {
    fail Failure.refused(match mismatch {
      :shared_title(title) => "the roll names \"{title}\", but more than one session has that title"
      :no_tag_field(title) => "the roll names \"{title}\", but that session has no field called tag"
    })
  }
}

// All that `scan` and `export` have to say comes from the rescue of this dump, and from this roll.
fn examine(dump: Path, roll_file: cli.File?) -> Results {
  claim if succeeds {
    any load(path) returned loaded {
      path == dump and any call_roll(from, sorted, file) returned called {
        from == loaded
          and sorted == rescue.rescue(loaded)
          and file == roll_file
          and result == Results { loaded, rescued: sorted, called }
      }
    }
  }

  loaded = load(dump)
  rescued = rescue.rescue(loaded)
  called = call_roll(loaded, rescued, roll_file)
  Results { loaded, rescued, called }
}

fn exit_code_for(found: Results) -> u8 {
  if found.is_complete() { 0 } else { exit_incomplete }
}

fn print(text: Str) {
  io.with_stdout(add => add(text)) catch e { fail write_failure(e) }
}

fn scan(dump: Path, roll_file: cli.File?) -> u8 {
  claim if succeeds { is_exit_code_for(dump, roll_file, result) }

  found = examine(dump, roll_file)
  print(found.summary())
  exit_code_for(found)
}

fn export(dump: Path, folder: Path, roll_file: cli.File?) -> u8 {
  // What's saved, and the exit code, come from the rescue of this dump.
  claim before save_export(to, all_sheets, _) {
    to == folder and any examine(path, file) returned found {
      path == dump and file == roll_file and all_sheets == found.all_sheets()
    }
  }

  claim if succeeds {
    save_export returned _ and is_exit_code_for(dump, roll_file, result)
  }

  found = examine(dump, roll_file)
  summary = found.summary()
  save_export(folder, found.all_sheets(), summary) catch io.Error(e) { fail write_failure(e) }
  print(summary)
  exit_code_for(found)
}

// The folder has to be empty, or another dump's sessions could pass for this one's. The report is
// saved last, so that an export which has one is finished.
fn save_export(folder: Path, all_sheets: [Sheet], summary: Str) {
  // Each sheet is saved under its own name.
  claim if succeeds {
    every sheet in all_sheets {
      any io.save_new(path, text, _) returned _ {
        path == sheet_path(folder, sheet) and text == sheet.text.bytes
      }
    }
  }

  io.make_folders(folder)
  _lock = io.lock("{folder}/")
  if not io.list_names(folder).is_empty() { fail io.error(folder, :not_empty) }
  for sheet in all_sheets { io.save_new(sheet_path(folder, sheet), sheet.text) }
  io.save_new("{folder}/report.txt", summary)
}

fn sheet_path(folder: Path, sheet: Sheet) -> Path { "{folder}/{sheet.name}" }

// `cli.read` keeps the last of a repeated option. It can refuse repeats, but only of every option,
// and for a list of rolls, --help would say that --roll can be repeated.
fn roll_option_count() -> Int {
  words = Env.args()
  options = words[..words.find_where(word => word == "--") else words.size]
  options.count(word => word == "--roll" or word.starts_with("--roll="))
}

fn run(command: Command) -> u8 {
  if command is not :sample(_) and roll_option_count() > 1 {
    fail Failure.refused("--roll was given twice")
  }

  match command {
    :sample(options) => make_sample(options)
    :scan(dump, options) => scan(dump.path(), options.roll)
    :export(dump, options) => export(dump.path(), options.out.path(), options.roll)
  }
}

fn report_error(exit_code: u8, message: Str) -> u8 {
  io.report(exit_code, "scale-rescue: {system.unquoted_line(message)}")
}

fn main() -> u8 {
  // No file is replaced or removed: `io.save_new` is the only way that one is written.
  claim never uses files except [
    files.read,
    io.exists,
    io.list_names,
    io.lock,
    io.make_folders,
    io.save_new,
  ]

  options = cli.read<Options>("scale-rescue") catch e { return cli.report(e) }
  run(options.command) catch failure {
    match failure {
      :refused(message) => report_error(exit_refused, message)
      :write_failed(message) => report_error(exit_write_failed, message)
    }
  }
}
