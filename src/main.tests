// These tests run the real main on a simulated machine. So do those in scenes/, which has a file
// for each subject.
import random
import server/scenarios { CommandResult, run_command, start_command, write_file }
import ./scenes/helpers {
  answer, example_listings, example_new, example_old, press, report_on, rows_of, screen,
  start_judging, team_files, with_example, with_tool, write_listings, write_ratings, write_results,
  write_searches,
}

test "before any rating, the report says that everything is open" with scenarios {
  stdout = """
    The winner isn't settled yet.
    Final difference, new minus old: -21 to +21
    Not weighted by searches: there's no searches.csv
    Pairs rated: 0 of 4

    Queries that got worse: 0 of 2

    Queries that may be worse, and need more ratings: 2 of 2
      -12 to +12  chef
        -9 to +9  driver

    """
  with_tool(() => { expect run_command("report s") == CommandResult { stdout } })
}

test "a bad or missing file is named" with scenarios {
  with_tool(() => {
    write_file("s/old.csv", "query,position,listing\n")
    expect run_command("report s")
      == CommandResult { exit_code: 1, stderr: "whichsearch: old.csv: it has no results\n" }
    expect run_command("report x") == CommandResult {
      exit_code: 1,
      stderr: "whichsearch: \"x/listings.csv\": no such file or folder\n",
    }

    expect run_command("").exit_code == 2
  })
}

test "stopping early names no version" with scenarios {
  (key, exit_code) = each(("q", 0), ("\x03", 130))
  with_tool(() => {
    process = start_judging()
    process.type_text("3{key}")
    expect process.wait_for_exit(1s) == exit_code
    expect not process.terminal_output().contains("new")
      and not process.terminal_output().contains("old")
  })
}

test "it says so if there's no terminal" with scenarios {
  with_tool(() => {
    refused = run_command("judge s")
    expect refused.exit_code == 1 and refused.stderr.contains("can't use the terminal")
  })
}

test "the example's second screen is the same after a 0 as after a 3" with scenarios {
  with_example(() => {
    process = start_judging()
    press(process, "", "At most 25 questions to go")
    first = screen(process)
    press(process, "0", "At most 24 questions to go")
    second = screen(process)
    press(process, "u", "At most 25 questions to go")
    press(process, "3", "At most 24 questions to go")
    expect screen(process) == second and second.contains("Data Entry Clerk")
    expect first.contains("Night Shift Stocker") and not first.contains("margin")

    report = run_command("report s").stdout
    expect report.contains("Final difference, new minus old: -273 to +228\n")
    expect not report.contains("Check the exports")
  })
}

fn with_heading(file: [u8], heading: Str) -> List<u8> {
  concat([heading, file[file.find_or_end('\n')..]])
}

// Rates the example afresh, and returns each screen and then the report.
fn play_example() -> List<Text> {
  write_file("s/ratings.json", `{"ratings":[]}`)
  process = start_judging()
  var shown = List<Text>()
  for rated, key in "001331333".chars.list() {
    press(process, "", "{rated} rated this sitting")
    shown.push(screen(process))
    process.type_text("{key}")
  }

  press(process, "\r", "The new search did better.")
  shown.push(screen(process))
  process.type_text("q")
  expect process.wait_for_exit(1s) == 0
  shown + [run_command("report s").stdout]
}

test "capitals and spaces in the headings change no screen and no report" with scenarios {
  with_example(() => {
    usual = play_example()
    write_file(
      "s/listings.csv",
      with_heading(example_listings, "ID,Title,Company,LOCATION,Pay,Description\u{a0}"),
    )
    write_file("s/old.csv", with_heading(example_old, "Query,Position,Listing"))
    expect play_example() == usual
  })
}

test "two headings for a column are refused, unless it's one that isn't read" with scenarios {
  with_tool(() => {
    rows = "a,Chef,aaa,bbb\nb,Clerk,,\nc,Trucker,,\nd,Golfer,,\n"
    write_file("s/listings.csv", "id,title,description,Description\n{rows}")
    stderr = "whichsearch: listings.csv: two columns are headed \"description\"\n"
    expect run_command("judge s") == CommandResult { exit_code: 1, stderr }
    expect run_command("report s") == CommandResult { exit_code: 1, stderr }

    write_file("s/listings.csv", "id,title,notes,Notes\n{rows}")
    process = start_judging()
    press(process, "", "Chef")
    expect not screen(process).contains("aaa") and not screen(process).contains("bbb")
  })
}

test "an export that's cut short is pointed out in the result, and not before" with scenarios {
  with_example(() => {
    write_file(
      "s/new.csv",
      "query,position,listing\nnight shift nurse,1,101\nnight shift nurse,2,102\n",
    )
    process = start_judging()
    press(process, "", "0 rated this sitting")
    press(process, "2", "1 rated this sitting")
    press(process, "2", "It's settled.")
    expect not process.terminal_output().contains("exports")

    beginning = """
      The old search did better.
      Final difference, new minus old: -478 to -16
      Not weighted by searches: there's no searches.csv
      Pairs rated: 2 of 24
      Check the exports. Deepest position: old 4, new 2.
      Check the exports. Queries in one file only: old 5, new 0.

      Queries that got worse: 2 of 6
      """
    press(process, "\r", "The old search did better.")
    for line in beginning.lines() { expect screen(process).contains(line) }
    process.type_text("q")
    expect process.wait_for_exit(1s) == 0 and screen(process).starts_with(beginning)
    expect run_command("report s").stdout.starts_with(beginning)
  })
}

test "a deeper export is pointed out before the winner is settled" with scenarios {
  stdout = """
    The winner isn't settled yet.
    Final difference, new minus old: 0 to +3
    Not weighted by searches: there's no searches.csv
    Pairs rated: 0 of 2
    Check the exports. Deepest position: old 1, new 2.

    Queries that got worse: 0 of 1

    """
  with_tool(() => {
    expect report_on("chef,1,a", "chef,1,a\nchef,2,b") == CommandResult { stdout }
  })
}

test "a query that the files spell differently is in each of them only" with scenarios {
  with_tool(() => {
    lines = report_on("chef,1,a\nnurse,1,b", "Chef,1,a\nnurse,1,b").stdout.lines()
    expect lines.filter(line => line.contains("exports"))
      == ["Check the exports. Queries in one file only: old 1, new 1."]
  })
}

test "on the example, no key shows that the files have been exchanged" with scenarios {
  with_example(() => {
    write_file("t/listings.csv", example_listings)
    write_file("t/old.csv", example_new)
    write_file("t/new.csv", example_old)
    one = start_judging()
    other = start_command("judge t", has_terminal: true)
    for key in ["h", "?", "\t", "1", "h"] {
      one.type_text(key)
      other.type_text(key)
      scenarios.wait(1s)
      expect screen(one) == screen(other)
    }

    expect screen(one).contains("Data Entry Clerk")
  })
}

test "the result names no listing, since a later sitting may ask about it" with scenarios {
  shown = """
    The old search did better.
    Final difference, new minus old: -76 to -4
    Not weighted by searches: there's no searches.csv
    Pairs rated: 7 of 12

    Queries that got worse: 1 of 2
      -42  chef

    Queries that may be worse, and need more ratings: 1 of 2
      -34 to +38  nurse
    """
  loss = "    Biggest loss: -27 on A (a), rated 3, old position 1, not in new"
  with_tool(() => {
    write_listings(["a", "b", "c", "d", "e", "f"])
    write_results(
      rows_of("chef", ["a", "b", "c"]) + rows_of("nurse", ["a", "b", "c"]),
      rows_of("chef", ["d", "e", "f"]) + rows_of("nurse", ["d", "e", "f"]),
    )
    write_ratings([
      ("chef", "a", 3),
      ("chef", "b", 3),
      ("chef", "c", 3),
      ("chef", "d", 0),
      ("chef", "e", 0),
      ("chef", "f", 0),
      ("nurse", "b", 1),
    ])

    process = start_judging()
    press(process, "\r", "The old search did better.")
    for line in shown.lines() { expect screen(process).contains(line) }
    process.type_text("q")
    expect process.wait_for_exit(1s) == 0
    expect screen(process).trim_end() == shown
    expect not process.terminal_output().contains("Biggest")
    expect run_command("report s").stdout == "{shown}\n".replace("chef\n", "chef\n{loss}\n")
  })
}

const blind_refusal = CommandResult {
  exit_code: 1,
  stderr: "whichsearch: a results file has a mistake. Ask whoever exported it to run report.\n",
}

test "only report says what's wrong with a results file" with scenarios {
  twice = `the query "chef" has the listing "b" twice`
  (old_rows, new_rows, name, reason) = each(
    ("chef,1,a", "chef,1,b\nchef,2,b", "new.csv", twice),
    ("chef,1,b\nchef,2,b", "chef,1,a", "old.csv", twice),
    ("chef,1,a", "chef,1,zz", "new.csv", `the listing "zz" isn't in listings.csv`),
  )
  with_tool(() => {
    expect report_on(old_rows, new_rows)
      == CommandResult { exit_code: 1, stderr: "whichsearch: {name}: {reason}\n" }
    expect run_command("judge s") == blind_refusal
  })
}

// Cuts the file short, replaces one of its bytes, or adds a row.
fn damaged(edit rng: random.Rng, file: [u8]) -> List<u8> {
  at = rng.below(file.size)
  odd_bytes = concat(["\",\r\n 023acz", [0xff]])
  match rng.below(3) {
    0 => copy file[..at]
    1 => concat([file[..at], [odd_bytes[rng.below(odd_bytes.size)]], file[at + 1..]])
    else => concat([file, "driver,{rng.below(5)},{["a", "c", "z"][rng.below(3)]}\n"])
  }
}

test "however a results file is damaged, judge refuses it in the same words" (seed: u64)
    with scenarios {
  var rng = random.new(seed)
  (path, file) = team_files[1 + rng.below(2)]
  contents = damaged(edit rng, file)
  with_tool(() => {
    write_file(path, contents)
    reported = run_command("report s")
    if reported.exit_code == 0 {
      expect run_command("judge s").stderr.contains("can't use the terminal")
    } else {
      expect reported.stderr.contains(path.trim_prefix("s/"))
      expect run_command("judge s") == blind_refusal
    }
  })
}

test "a results file that isn't text has a mistake, but a missing one is named" with scenarios {
  path = each("s/old.csv", "s/new.csv")
  with_tool(() => {
    write_file(path, [0xff])
    expect run_command("report s")
      == CommandResult { exit_code: 1, stderr: "whichsearch: \"{path}\": it isn't UTF-8 text\n" }
    expect run_command("judge s") == blind_refusal

    scenarios.remove_file(path)
    expect run_command("judge s")
      == CommandResult { exit_code: 1, stderr: "whichsearch: \"{path}\": no such file or folder\n" }
  })
}

test "an undo cancels k if it opens the winner again, and otherwise keeps it" with scenarios {
  with_tool(() => {
    write_listings(["a", "b", "c", "d", "e", "f", "g", "h", "i", "j", "k", "l"])
    write_results(
      rows_of("chef", ["a"]) + rows_of("nurse", ["c", "d", "e", "f", "g"]),
      rows_of("chef", ["b"]) + rows_of("nurse", ["h", "i", "j", "k", "l"]),
    )
    write_searches("chef,5\nnurse,0\n")
    process = start_judging()
    answer(process, "12k", "C", "nurse", 10)
    answer(process, "u", "B", "chef", 1)
    press(process, "2", "It's settled.")
    answer(process, "k", "C", "nurse", 10)
    answer(process, "2", "H", "nurse", 9)
    answer(process, "u", "C", "nurse", 10)
  })
}
