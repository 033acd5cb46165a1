// searches.csv: when it's refused, how it weighs the questions and the winner, and the warning
// about rows that may be miscounted.
import server/scenarios {
  CommandResult, HostProcess, main_host, read_file, run_command, start_command, write_file,
}
import ./helpers {
  answer, example_listings, example_new, example_old, example_searches, press, report_on, rows_of,
  screen, see_result, start_judging, with_example, with_tool, write_listings, write_ratings,
  write_results, write_searches, write_split_study,
}

// For each query, the old version finds only listing a, and the new one only b.
fn with_three_queries(scene: fn()) {
  with_tool(() => {
    write_listings(["a", "b", "c"], [("a", "Job A"), ("b", "Job B"), ("c", "Job C")])
    write_results("chef,1,a\nnurse,1,a\nwelder,1,a\n", "chef,1,b\nnurse,1,b\nwelder,1,b\n")
    scene()
  })
}

// Settles the three queries' winner on "nurse" alone.
fn settle_on_nurse() -> HostProcess {
  write_searches("chef,10\nnurse,1000\nwelder,1\n")
  process = start_judging()
  answer(process, "", "Job A", "nurse", 6)
  answer(process, "3", "Job B", "nurse", 5)
  press(process, "2", "It's settled.")
  expect screen(process).contains("2 queries are still undecided.")
  process
}

// The only query is "chef", with the most searches that a row can give. The versions share no
// listing.
fn write_deep_study(old_depth: Size, new_depth: Size) {
  names = List.filled_by(old_depth + new_depth, at => "{at}")
  ids = names.map(name => name[..])
  write_listings(ids)
  write_results(rows_of("chef", ids[..old_depth]), rows_of("chef", ids[old_depth..]))
  write_searches("chef,1000000000\n")
}

// Checks that both commands refuse searches.csv in the same words, and save nothing.
fn searches_refusal() -> Text {
  refused = run_command("report s")
  expect refused.exit_code == 1 and refused.stdout == "" and refused.stderr.contains("searches.csv")
  expect run_command("judge s") == refused

  process = start_judging()
  process.type_text("3q")
  expect process.wait_for_exit(1s) == 1 and read_file("s/ratings.json") is none
  refused.stderr
}

test "a bad count is refused, even for a query that isn't in the results" with scenarios {
  with_three_queries(() => {
    for count in ["-1", "2.5", "many", "1000000001", ""] {
      write_searches("chef,{count}\nnurse,1\nwelder,1\n")
      expect searches_refusal().contains("line 2")
      write_searches("chef,1\nnurse,1\nwelder,1\nplumber,{count}\n")
      expect searches_refusal().contains("line 5")
    }
  })
}

test "counts that leave out a query, or give none a say, are refused" with scenarios {
  with_three_queries(() => {
    write_searches("nurse,1\nChef,1\n")
    expect searches_refusal() == "whichsearch: searches.csv: it has no row for the query \"chef\"\n"
    write_searches("chef,0\nnurse,0\nwelder,0\nplumber,7\n")
    expect searches_refusal().contains("all have 0 searches")
  })
}

test "a searches.csv that's empty or a folder is refused" with scenarios {
  (path, reason) = each(("s/searches.csv", "no column"), ("s/searches.csv/inside", "folder"))
  with_three_queries(() => {
    write_file(path, "")
    expect searches_refusal().contains(reason)
  })
}

test "counts that could make either score too large are refused" with scenarios {
  (old_depth, new_depth) = each((1000, 1000), (10_000, 10_000), (1000, 1), (1, 1000))
  with_tool(() => {
    write_deep_study(old_depth, new_depth)
    expect searches_refusal().ends_with("a score could be over 1,000,000,000,000,000,000\n")
  })
}

test "the deepest study that such counts allow has an exact difference" with scenarios {
  with_tool(() => {
    write_deep_study(999, 999)
    expect run_command("report s").stdout.lines()[1]
      == "Final difference, new minus old: -998,500,500,000,000,000 to +998,500,500,000,000,000"
  })
}

test "on the example, the questions and the report follow the searches" with scenarios {
  stdout = """
    The winner isn't settled yet.
    Final difference, new minus old: -199,397 to +75,400
    Weighted by searches: 9,000 of the 12,000 in searches.csv
    Pairs rated: 4 of 29

    Queries that got worse: 1 of 6
      -10  5,000 searches  warehouse
        Biggest loss: -15 on Forklift Operator (405), rated 3, old position 2, new position 3
      Together: 5,000 of 9,000 searches

    Queries that may be worse, and need more ratings: 5 of 6
      -48 to +12  2,000 searches  cdl driver
      -63 to +63    399 searches  remote python developer
      -27 to +27    600 searches  part time barista
      -12 to +60  1,000 searches  night shift nurse
      -60 to +63        1 search  entry level accountant
      Together: 4,000 of 9,000 searches

    """
  with_example(() => {
    write_file("s/searches.csv", example_searches)
    write_file("t/searches.csv", example_searches)
    write_file("t/listings.csv", example_listings)
    write_file("t/old.csv", example_new)
    write_file("t/new.csv", example_old)
    expect run_command("report s").stdout.contains("new minus old: -272,397 to +272,400\n")

    one = start_judging()
    exchanged = start_command("judge t", has_terminal: true)
    for rated, (key, title, query) in [
      ("", "Night Shift Stocker", "warehouse"),
      ("1", "Forklift Operator", "warehouse"),
      ("3", "Van Delivery Driver", "cdl driver"),
      ("0", "Night Shift Stocker", "night shift nurse"),
      ("0", "Tanker Driver, Class A", "cdl driver"),
    ] {
      answer(one, key, title, query, 25 - rated)
      answer(exchanged, key, title, query, 25 - rated)
      expect screen(one) == screen(exchanged) and not screen(one).contains("searches")
    }

    expect run_command("report s") == CommandResult { stdout }
  })
}

test "a version that wins only on rare queries loses, until the counts are gone" with scenarios {
  with_three_queries(() => {
    process = settle_on_nurse()
    press(process, "k0303", "6 rated this sitting")
    weighted = see_result(process)
    expect weighted.starts_with(
      "The old search did better.\nFinal difference, new minus old: -967\n"
    )
    ending = """
      Queries that got worse: 1 of 3
        -1  1,000 searches  nurse
          Biggest loss: -3 on Job A (a), rated 3, old position 1, not in new
        Together: 1,000 of 1,011 searches

      """
    expect weighted.ends_with(ending)

    main_host().edit_disk(disk => { _ = disk.files.swap_remove("s/searches.csv") })
    expect run_command("report s").stdout == """
      The new search did better.
      Final difference, new minus old: +5
      Not weighted by searches: there's no searches.csv
      Pairs rated: 6 of 6

      Queries that got worse: 1 of 3
        -1  nurse
          Biggest loss: -3 on Job A (a), rated 3, old position 1, not in new

      """
  })
}

test "a query with no searches waits for k, and is reported if it's worse" with scenarios {
  with_three_queries(() => {
    write_searches("chef,0\nnurse,5\nwelder,0\n")
    process = start_judging()
    answer(process, "", "Job A", "nurse", 2)
    press(process, "03", "It's settled.")
    expect screen(process).contains("2 queries are still undecided.")
    answer(process, "k", "Job A", "chef", 4)
    press(process, "3011", "6 rated this sitting")
    expect see_result(process) == """
      The new search did better.
      Final difference, new minus old: +15
      Weighted by searches: 5 of the 5 in searches.csv
      Pairs rated: 6 of 6

      Queries that got worse: 1 of 3
        -3  0 searches  chef
          Biggest loss: -3 on Job A (a), rated 3, old position 1, not in new
        Together: 0 of 5 searches

      """
  })
}

test "a query with no searches still deepens the weights, which can reverse the winner"
    with scenarios {
  (nurse_ids, headline, difference, worse) = each(
    (["a", "b"][..], "The old search did better.", "-2,000", 1),
    (["a", "b", "c", "d"][..], "The new search did better.", "+2,000", 0),
  )
  with_tool(() => {
    write_listings(["a", "b", "c", "d"])
    write_searches("chef,1000\nnurse,0\n")
    write_ratings([("chef", "a", 3), ("chef", "b", 0), ("chef", "c", 2), ("chef", "d", 2)])
    stdout = report_on(
      rows_of("chef", ["a", "b"]) + rows_of("nurse", nurse_ids),
      rows_of("chef", ["c", "d"]) + rows_of("nurse", nurse_ids),
    ).stdout
    expect stdout.starts_with("{headline}\nFinal difference, new minus old: {difference}\n")
    expect stdout.contains("Queries that got worse: {worse} of 2\n")
      and not stdout.contains("Check")
  })
}

test "new counts reuse the ratings, and can open the winner again" with scenarios {
  with_three_queries(() => {
    process = settle_on_nurse()
    process.type_text("q")
    expect process.wait_for_exit(1s) == 0

    write_searches("chef,1000\nnurse,1000\nwelder,1\n")
    expect run_command("report s").stdout.lines()[..4] == [
      "The winner isn't settled yet.",
      "Final difference, new minus old: -4,003 to +2,003",
      "Weighted by searches: 2,001 of the 2,001 in searches.csv",
      "Pairs rated: 2 of 6",
    ]
    answer(start_judging(), "", "Job A", "chef", 4)
  })
}

test "of pairs that matter equally, the one that moved further comes first" with scenarios {
  with_three_queries(() => {
    write_results(
      rows_of("chef", ["a", "b"]) + rows_of("nurse", ["a", "b"]),
      rows_of("chef", ["a", "c"]) + rows_of("nurse", ["c", "b"]),
    )
    write_searches("chef,4\nnurse,1\n")
    process = start_judging()
    answer(process, "", "Job A", "nurse", 4)
    answer(process, "1", "Job C", "nurse", 3)
    answer(process, "1", "Job B", "chef", 2)
    answer(process, "1", "Job C", "chef", 1)
    press(process, "1", "It's settled.")
    expect see_result(process).starts_with("The two searches tied.")
  })
}

test "a verdict that ignores misnamed counts says that it isn't weighted" with scenarios {
  with_tool(() => {
    write_split_study()
    write_file("s/searches.csv.csv", "query,searches\nnurse,900\nchef,5000\n")
    expect see_result(start_judging()).lines()[..4] == [
      "The two searches tied.",
      "Final difference, new minus old: 0",
      "Not weighted by searches: there's no searches.csv",
      "Pairs rated: 4 of 4",
    ]

    write_searches("nurse,900\nchef,5000\n")
    expect see_result(start_judging()).lines()[..4] == [
      "The old search did better.",
      "Final difference, new minus old: -12,300",
      "Weighted by searches: 5,900 of the 5,900 in searches.csv",
      "Pairs rated: 4 of 4",
    ]
  })
}

test "a count that's lost to capitals or an invisible character brings a warning" with scenarios {
  warning = "Check searches.csv. Rows that may be miscounted: 1, the first on line 4."
  (query, next_line) =
    each(("Chef", warning), ("\u{feff}chef", warning), ("chef\u{200b}", warning), ("plumber", ""))
  with_tool(() => {
    write_split_study()
    write_searches("nurse,900\nchef,10\n{query},5000\n")
    expect see_result(start_judging()).lines()[..5] == [
      "The new search did better.",
      "Final difference, new minus old: +2,670",
      "Weighted by searches: 910 of the 5,910 in searches.csv",
      "Pairs rated: 4 of 4",
      next_line,
    ]
  })
}

test "a row whose query is in the results brings no warning" with scenarios {
  with_tool(() => {
    write_split_study()
    write_searches("nurse,900\nchef,10\nchef,5000\n")
    added = run_command("report s").stdout
    expect added.contains("new minus old: -12,330\n") and not added.contains("Check")

    write_searches("nurse,900\nchef,10\nChef,5000\n")
    apart = report_on("chef,1,a\nnurse,1,a\nChef,1,a", "chef,1,b\nnurse,1,b\nChef,1,b").stdout
    expect apart.contains("5,910 of the 5,910") and not apart.contains("Check")
  })
}

test "a count that has a decimal point, or spills into a spare column, brings no warning"
    with scenarios {
  searches =
    each("query,searches\nnurse,900\nchef,5.0\n", "query,searches,note\nnurse,900,\nchef,5,000\n")
  with_tool(() => {
    write_split_study()
    write_file("s/searches.csv", searches)
    expect run_command("report s").stdout.lines()[1..5] == [
      "Final difference, new minus old: +2,685",
      "Weighted by searches: 905 of the 905 in searches.csv",
      "Pairs rated: 4 of 4",
      "",
    ]
  })
}

test "a count that's lost between stray quotes brings a warning" with scenarios {
  with_tool(() => {
    write_split_study()
    write_searches("nurse,900\nchef,10\n\"head cook,3\nchef,5000\nsous cook\",2\nNURSE,7\n")
    expect see_result(start_judging()).lines()[1..5] == [
      "Final difference, new minus old: +2,670",
      "Weighted by searches: 910 of the 919 in searches.csv",
      "Pairs rated: 4 of 4",
      "Check searches.csv. Rows that may be miscounted: 2, the first on line 4.",
    ]
  })
}

test "the warning about counts has commas, and follows those about exports" with scenarios {
  with_tool(() => {
    write_searches("{"chef,1\n".repeat(1000)}{"Chef,0\n".repeat(1234)}")
    expect report_on("chef,1,a", "chef,1,a\nchef,2,b").stdout.lines()[3..7] == [
      "Pairs rated: 0 of 2",
      "Check the exports. Deepest position: old 1, new 2.",
      "Check searches.csv. Rows that may be miscounted: 1,234, the first on line 1,002.",
      "",
    ]
  })
}
