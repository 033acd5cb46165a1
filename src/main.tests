// These tests run the real main on a simulated machine. So do those in scenes/, which has a file
// for each subject.
import server/scenarios { CommandResult, run_command }
import ./scenes/helpers {
  answer, press, rows_of, start_judging, with_tool, write_listings, write_results, write_searches,
}

test "before any rating, the report says that everything is open" with scenarios {
  stdout = """
    The winner isn't settled yet.
    Final difference, new minus old: -21 to +21
    Not weighted by searches: there's no searches.csv
    Pairs rated: 0 of 4

    Queries that got worse: 0 of 2

    Queries that may be worse, and need more ratings: 2 of 2
      -12 to +12  chef
        -9 to +9  driver

    """
  with_tool(() => { expect run_command("report s") == CommandResult { stdout } })
}

test "it says so if there's no terminal" with scenarios {
  with_tool(() => {
    refused = run_command("judge s")
    expect refused.exit_code == 1 and refused.stderr.contains("can't use the terminal")
  })
}

test "an undo cancels k if it opens the winner again, and otherwise keeps it" with scenarios {
  with_tool(() => {
    write_listings(["a", "b", "c", "d", "e", "f", "g", "h", "i", "j", "k", "l"])
    write_results(
      rows_of("chef", ["a"]) + rows_of("nurse", ["c", "d", "e", "f", "g"]),
      rows_of("chef", ["b"]) + rows_of("nurse", ["h", "i", "j", "k", "l"]),
    )
    write_searches("chef,5\nnurse,0\n")
    process = start_judging()
    answer(process, "12k", "C", "nurse", 10)
    answer(process, "u", "B", "chef", 1)
    press(process, "2", "It's settled.")
    answer(process, "k", "C", "nurse", 10)
    answer(process, "2", "H", "nurse", 9)
    answer(process, "u", "C", "nurse", 10)
  })
}
