// Tests `sample`, and what it refuses to write.
import tasks
import server/scenarios { CommandResult, check_concurrent, read_file, read_file_bytes, run_command }
import ../main { refusal, with_tool }

test "sample writes a dump and its key" with scenarios {
  with_tool(() => {
    expect run_command("sample -o dump --key key --sessions 2 --head 3") == CommandResult {}
    expect read_file_bytes("dump")?.size == 131_072
    key = read_file("key") else panic("the key is missing")
    expect key.lines().size == 6 and key.starts_with("2026-10-05 Weaning,T0-1,D")
  })
}

test "sample can drop a page, and changes nothing else in the dump or its key" with scenarios {
  with_tool(() => {
    slot = each(0, 1, 500, 1023)
    plan = "--sessions 30 --head 180"
    expect run_command("sample -o whole --key whole.key {plan}") == CommandResult {}
    expect run_command("sample -o short --key short.key {plan} --drop-page {slot}")
      == CommandResult {}
    var pages = read_file_bytes("whole")?.chunks(128).map(bytes => copy bytes)
      else panic("the dump is missing")
    _ = pages.remove(slot)
    expect read_file_bytes("short") == pages.flat_map(bytes => bytes)
    expect read_file("short.key") is some(key) and read_file("whole.key") == key
  })
}

test "sample refuses to drop a page that the memory doesn't have" with scenarios {
  with_tool(() => {
    result = run_command("sample -o dump --key key --drop-page {each("1024", "-1", "1.5", "last")}")
    expect result.exit_code == 2 and result.stdout == "" and result.stderr.contains("drop-page")
    expect read_file_bytes("dump") is none and read_file_bytes("key") is none
  })
}

test "sample overwrites nothing" with scenarios {
  with_tool(() => {
    expect run_command(each("sample -o precious", "sample -o dump --key precious"))
      == refusal(`"precious": it already exists`)
    expect read_file("precious") == "keep me" and read_file_bytes("dump") is none
  })
}

test "sample refuses a key at the dump's own path, however it's spelled" with scenarios {
  with_tool(() => {
    expect run_command("sample -o same --key {each("same", "./same", "same/key")}")
      == refusal("the key needs a path apart from the dump's")
    expect read_file_bytes("same") is none
  })
}

test "sample refuses a key that has a file in place of its folder" with scenarios {
  with_tool(() => {
    expect run_command("sample -o dump --key precious/key")
      == refusal(`"precious/key": it isn't a folder`)
    expect read_file_bytes("dump") is none
  })
}

test "a dump that's inside the key's or the roll's path can't be saved" with scenarios {
  with_tool(() => {
    expect run_command("sample -o same/dump {each("--key", "--roll")} same") == CommandResult {
      exit_code: 3,
      stderr: `scale-rescue: "same/dump": no such file or folder` + "\n",
    }

    expect read_file_bytes("same") is none
  })
}

test "sample says so if it leaves a dump without its key" with scenarios {
  with_tool(() => {
    expect run_command("sample -o dump --key nowhere/key") == CommandResult {
      exit_code: 3,
      stderr: `scale-rescue: the dump was written, but its key wasn't: `
        + `"nowhere/key": no such file or folder`
        + "\n",
    }

    expect read_file_bytes("dump")?.size == 131_072
  })
}

test "sample writes its true roll, and the same dump and key as without it" with scenarios {
  with_tool(() => {
    plan = "--sessions 4 --head 20"
    expect run_command("sample -o plain --key plain.key {plan}") == CommandResult {}
    expect run_command("sample -o dump --key key --roll roll {plan}") == CommandResult {}
    var due = "session,tag\r\n"
    for day, title in ["05 Weaning", "06 Steers", "07 Heifers", "08 Drenching"] {
      for animal in 1..=20 { due.add("2026-10-{title},T{day}-{animal}\r\n") }
    }

    expect read_file("roll") == due and read_file("key") == read_file("plain.key")
    expect read_file_bytes("dump") == read_file_bytes("plain")
  })
}

test "sample writes nothing unless the roll has a free path of its own" with scenarios {
  with_tool(() => {
    (paths, message) = each(
      ("--key key --roll precious", `"precious": it already exists`),
      ("--key key --roll precious/roll", `"precious/roll": it isn't a folder`),
      ("--roll ./dump", "the roll needs a path apart from the dump's"),
      ("--roll dump/roll", "the roll needs a path apart from the dump's"),
      ("--key key --roll ./key", "the roll needs a path apart from the key's"),
      ("--key key --roll key/roll", "the roll needs a path apart from the key's"),
      ("--key roll/key --roll roll", "the roll needs a path apart from the key's"),
    )
    expect run_command("sample -o dump {paths}") == refusal(message)
    expect ["dump", "key", "roll"].all(name => read_file_bytes(name) is none)
    expect read_file("precious") == "keep me"
  })
}

test "sample says so if it leaves a dump without its roll" with scenarios {
  with_tool(() => {
    (paths, unsaved) = each(
      ("--key key --roll nowhere/file", "its roll wasn't"),
      ("--key nowhere/file --roll roll", "its key and roll weren't"),
    )
    expect run_command("sample -o dump {paths}") == CommandResult {
      exit_code: 3,
      stderr: "scale-rescue: the dump was written, but {unsaved}: "
        + `"nowhere/file": no such file or folder`
        + "\n",
    }

    expect read_file_bytes("dump")?.size == 131_072 and read_file("roll") is none
  })
}

test "sample refuses numbers that are out of range" with scenarios {
  with_tool(() => {
    expect run_command("sample -o dump --head 2000")
      == refusal("that many weighings don't fit in the scale's memory")
    expect run_command("sample -o dump --damage 101").exit_code == 2
    expect run_command("sample -o dump --sessions 0").exit_code == 2
    expect read_file_bytes("dump") is none
  })
}

test "of two samples that race for one name, only one is written" with scenarios {
  with_tool(() => check_concurrent("sample -o dump --seed 1", "sample -o dump --seed 2"))
}

test "of two samples that race for one key, one gets it, and a refused one has no dump"
    with scenarios {
  with_tool(() => {
    names: List<Text> = ["one", "two"]
    exit_codes = simulate(only: [], () => tasks.map(names, name => {
      run_command("sample -o {name} --key key --sessions 1 --head 1").exit_code
    }))

    expect exit_codes.count(code => code == 0) == 1
    for at, name in names {
      expect (exit_codes[at] == 2) == (read_file_bytes(name) is none)
    }
  })
}
