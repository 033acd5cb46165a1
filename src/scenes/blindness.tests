// Nothing that `judge` shows or prints says which version has a listing, even the result or an
// error.
import random
import server/scenarios { CommandResult, run_command, start_command, write_file }
import ./helpers {
  example_listings, example_new, example_old, press, report_on, rows_of, screen, start_judging,
  team_files, with_example, with_tool, write_listings, write_ratings, write_results,
}

const blind_refusal = CommandResult {
  exit_code: 1,
  stderr: "whichsearch: a results file has a mistake. Ask whoever exported it to run report.\n",
}

// Cuts the file short, replaces one of its bytes, or adds a row.
fn damaged(edit rng: random.Rng, file: [u8]) -> List<u8> {
  at = rng.below(file.size)
  odd_bytes = concat(["\",\r\n 023acz", [0xff]])
  match rng.below(3) {
    0 => copy file[..at]
    1 => concat([file[..at], [odd_bytes[rng.below(odd_bytes.size)]], file[at + 1..]])
    else => concat([file, "driver,{rng.below(5)},{["a", "c", "z"][rng.below(3)]}\n"])
  }
}

test "the example's second screen is the same after a 0 as after a 3" with scenarios {
  with_example(() => {
    process = start_judging()
    press(process, "", "At most 25 questions to go")
    first = screen(process)
    press(process, "0", "At most 24 questions to go")
    second = screen(process)
    press(process, "u", "At most 25 questions to go")
    press(process, "3", "At most 24 questions to go")
    expect screen(process) == second and second.contains("Data Entry Clerk")
    expect first.contains("Night Shift Stocker") and not first.contains("margin")

    report = run_command("report s").stdout
    expect report.contains("Final difference, new minus old: -273 to +228\n")
    expect not report.contains("Check the exports")
  })
}

test "on the example, no key shows that the files have been exchanged" with scenarios {
  with_example(() => {
    write_file("t/listings.csv", example_listings)
    write_file("t/old.csv", example_new)
    write_file("t/new.csv", example_old)
    one = start_judging()
    other = start_command("judge t", has_terminal: true)
    for key in ["h", "?", "\t", "1", "h"] {
      one.type_text(key)
      other.type_text(key)
      scenarios.wait(1s)
      expect screen(one) == screen(other)
    }

    expect screen(one).contains("Data Entry Clerk")
  })
}

test "stopping early names no version" with scenarios {
  (key, exit_code) = each(("q", 0), ("\x03", 130))
  with_tool(() => {
    process = start_judging()
    process.type_text("3{key}")
    expect process.wait_for_exit(1s) == exit_code
    expect not process.terminal_output().contains("new")
      and not process.terminal_output().contains("old")
  })
}

test "the result names no listing, since a later sitting may ask about it" with scenarios {
  shown = """
    The old search did better.
    Final difference, new minus old: -76 to -4
    Not weighted by searches: there's no searches.csv
    Pairs rated: 7 of 12

    Queries that got worse: 1 of 2
      -42  chef

    Queries that may be worse, and need more ratings: 1 of 2
      -34 to +38  nurse
    """
  loss = "    Biggest loss: -27 on A (a), rated 3, old position 1, not in new"
  with_tool(() => {
    write_listings(["a", "b", "c", "d", "e", "f"])
    write_results(
      rows_of("chef", ["a", "b", "c"]) + rows_of("nurse", ["a", "b", "c"]),
      rows_of("chef", ["d", "e", "f"]) + rows_of("nurse", ["d", "e", "f"]),
    )
    write_ratings([
      ("chef", "a", 3),
      ("chef", "b", 3),
      ("chef", "c", 3),
      ("chef", "d", 0),
      ("chef", "e", 0),
      ("chef", "f", 0),
      ("nurse", "b", 1),
    ])

    process = start_judging()
    press(process, "\r", "The old search did better.")
    for line in shown.lines() { expect screen(process).contains(line) }
    process.type_text("q")
    expect process.wait_for_exit(1s) == 0
    expect screen(process).trim_end() == shown
    expect not process.terminal_output().contains("Biggest")
    expect run_command("report s").stdout == "{shown}\n".replace("chef\n", "chef\n{loss}\n")
  })
}

test "only report says what's wrong with a results file" with scenarios {
  twice = `the query "chef" has the listing "b" twice`
  (old_rows, new_rows, name, reason) = each(
    ("chef,1,a", "chef,1,b\nchef,2,b", "new.csv", twice),
    ("chef,1,b\nchef,2,b", "chef,1,a", "old.csv", twice),
    ("chef,1,a", "chef,1,zz", "new.csv", `the listing "zz" isn't in listings.csv`),
  )
  with_tool(() => {
    expect report_on(old_rows, new_rows)
      == CommandResult { exit_code: 1, stderr: "whichsearch: {name}: {reason}\n" }
    expect run_command("judge s") == blind_refusal
  })
}

test "however a results file is damaged, judge refuses it in the same words" (seed: u64)
    with scenarios {
  var rng = random.new(seed)
  (path, file) = team_files[1 + rng.below(2)]
  contents = damaged(edit rng, file)
  with_tool(() => {
    write_file(path, contents)
    reported = run_command("report s")
    if reported.exit_code == 0 {
      expect run_command("judge s").stderr.contains("can't use the terminal")
    } else {
      expect reported.stderr.contains(path.trim_prefix("s/"))
      expect run_command("judge s") == blind_refusal
    }
  })
}

test "a results file that isn't text has a mistake, but a missing one is named" with scenarios {
  path = each("s/old.csv", "s/new.csv")
  with_tool(() => {
    write_file(path, [0xff])
    expect run_command("report s")
      == CommandResult { exit_code: 1, stderr: "whichsearch: \"{path}\": it isn't UTF-8 text\n" }
    expect run_command("judge s") == blind_refusal

    scenarios.remove_file(path)
    expect run_command("judge s")
      == CommandResult { exit_code: 1, stderr: "whichsearch: \"{path}\": no such file or folder\n" }
  })
}
