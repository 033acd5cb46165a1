// Reading the team's files: which one is blamed, their headings, and the warnings about exports.
import server/scenarios { CommandResult, run_command, write_file }
import ./helpers {
  example_listings, example_old, press, report_on, screen, start_judging, with_example, with_tool,
  write_listings, write_results, write_searches, write_two_listing_study,
}

fn with_heading(file: [u8], heading: Str) -> List<u8> {
  concat([heading, file[file.find_or_end('\n')..]])
}

// Rates the example afresh, and returns each screen and then the report.
fn play_example() -> List<Text> {
  write_file("s/ratings.json", `{"ratings":[]}`)
  process = start_judging()
  var shown = List<Text>()
  for rated, key in "001331333".chars.list() {
    press(process, "", "{rated} rated this sitting")
    shown.push(screen(process))
    process.type_text("{key}")
  }

  press(process, "\r", "The new search did better.")
  shown.push(screen(process))
  process.type_text("q")
  expect process.wait_for_exit(1s) == 0
  shown + [run_command("report s").stdout]
}

// Checks the line that each command prints as it refuses the study.
fn expect_refusals(from_report: Str, from_judge: Str) {
  expect run_command("report s")
    == CommandResult { exit_code: 1, stderr: "whichsearch: {from_report}\n" }
  expect run_command("judge s")
    == CommandResult { exit_code: 1, stderr: "whichsearch: {from_judge}\n" }
}

test "a bad or missing file is named" with scenarios {
  with_tool(() => {
    write_file("s/old.csv", "query,position,listing\n")
    expect run_command("report s")
      == CommandResult { exit_code: 1, stderr: "whichsearch: old.csv: it has no results\n" }
    expect run_command("report x") == CommandResult {
      exit_code: 1,
      stderr: "whichsearch: \"x/listings.csv\": no such file or folder\n",
    }

    expect run_command("").exit_code == 2
  })
}

test "if every file is bad, they're refused one at a time, in order" with scenarios {
  same_id = `listings.csv: two listings have the id "a"`
  blind = "a results file has a mistake. Ask whoever exported it to run report."
  no_row = `searches.csv: it has no row for the query "chef"`
  not_json = "ratings.json: must be JSON, but has a syntax error at byte 0"
  with_tool(() => {
    write_listings(["a", "a", "b"])
    write_results("", "")
    write_searches("")
    write_file("s/ratings.json", "oops")
    expect_refusals(same_id, same_id)

    write_listings(["a", "b"])
    expect_refusals("old.csv: it has no results", blind)
    write_results("chef,1,a", "")
    expect_refusals("new.csv: it has no results", blind)
    write_results("chef,1,a", "chef,1,b")
    expect_refusals(no_row, no_row)
    write_searches("chef,1\n")
    expect_refusals(not_json, not_json)
  })
}

test "a sitting keeps to the results that it read at its start" with scenarios {
  with_tool(() => {
    write_two_listing_study()
    process = start_judging()
    press(process, "3", "1 rated this sitting")
    write_results("chef,1,b", "chef,1,a")
    press(process, "0\r", "The old search did better.")
    expect screen(process).contains("Final difference, new minus old: -3 ")

    process.type_text("q")
    expect process.wait_for_exit(1s) == 0
    expect run_command("report s").stdout
      .starts_with("The new search did better.\nFinal difference, new minus old: +3\n")
  })
}

test "capitals and spaces in the headings change no screen and no report" with scenarios {
  with_example(() => {
    usual = play_example()
    write_file(
      "s/listings.csv",
      with_heading(example_listings, "ID,Title,Company,LOCATION,Pay,Description\u{a0}"),
    )
    write_file("s/old.csv", with_heading(example_old, "Query,Position,Listing"))
    expect play_example() == usual
  })
}

test "two headings for a column are refused, unless it's one that isn't read" with scenarios {
  with_tool(() => {
    rows = "a,Chef,aaa,bbb\nb,Clerk,,\nc,Trucker,,\nd,Golfer,,\n"
    write_file("s/listings.csv", "id,title,description,Description\n{rows}")
    stderr = "whichsearch: listings.csv: two columns are headed \"description\"\n"
    expect run_command("judge s") == CommandResult { exit_code: 1, stderr }
    expect run_command("report s") == CommandResult { exit_code: 1, stderr }

    write_file("s/listings.csv", "id,title,notes,Notes\n{rows}")
    process = start_judging()
    press(process, "", "Chef")
    expect not screen(process).contains("aaa") and not screen(process).contains("bbb")
  })
}

test "an export that's cut short is pointed out in the result, and not before" with scenarios {
  with_example(() => {
    write_file(
      "s/new.csv",
      "query,position,listing\nnight shift nurse,1,101\nnight shift nurse,2,102\n",
    )
    process = start_judging()
    press(process, "", "0 rated this sitting")
    press(process, "2", "1 rated this sitting")
    press(process, "2", "It's settled.")
    expect not process.terminal_output().contains("exports")

    beginning = """
      The old search did better.
      Final difference, new minus old: -478 to -16
      Not weighted by searches: there's no searches.csv
      Pairs rated: 2 of 24
      Check the exports. Deepest position: old 4, new 2.
      Check the exports. Queries in one file only: old 5, new 0.

      Queries that got worse: 2 of 6
      """
    press(process, "\r", "The old search did better.")
    for line in beginning.lines() { expect screen(process).contains(line) }
    process.type_text("q")
    expect process.wait_for_exit(1s) == 0 and screen(process).starts_with(beginning)
    expect run_command("report s").stdout.starts_with(beginning)
  })
}

test "a deeper export is pointed out before the winner is settled" with scenarios {
  stdout = """
    The winner isn't settled yet.
    Final difference, new minus old: 0 to +3
    Not weighted by searches: there's no searches.csv
    Pairs rated: 0 of 2
    Check the exports. Deepest position: old 1, new 2.

    Queries that got worse: 0 of 1

    """
  with_tool(() => {
    expect report_on("chef,1,a", "chef,1,a\nchef,2,b") == CommandResult { stdout }
  })
}

test "a query that the files spell differently is in each of them only" with scenarios {
  with_tool(() => {
    lines = report_on("chef,1,a\nnurse,1,b", "Chef,1,a\nnurse,1,b").stdout.lines()
    expect lines.filter(line => line.contains("exports"))
      == ["Check the exports. Queries in one file only: old 1, new 1."]
  })
}
