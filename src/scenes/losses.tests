// The "Biggest loss" line that `report` prints under each query that got worse.
import server/scenarios { CommandResult, main_host, run_command, write_file }
import ./helpers {
  example_searches, report_on, rows_of, start_judging, with_example, with_tool, write_listings,
  write_ratings, write_searches,
}

fn report_on_chef_and_nurse(title_of_b: Text) -> CommandResult {
  write_listings(["a", "b", "c", "d", "e", "f"], [("b", title_of_b)])
  write_ratings([
    ("chef", "a", 1),
    ("chef", "b", 3),
    ("chef", "c", 0),
    ("chef", "d", 0),
    ("chef", "e", 0),
    ("chef", "f", 0),
    ("nurse", "a", 3),
    ("nurse", "b", 2),
  ])
  report_on(
    rows_of("chef", ["a", "b", "c"]) + rows_of("nurse", ["a", "b", "c"]),
    rows_of("chef", ["d", "e", "f"]) + rows_of("nurse", ["b", "a", "c"]),
  )
}

// Returns the last two lines of the report on a study whose only query is "chef".
fn chef_row_and_loss(old_ids: [Str], new_ids: [Str], given: [(Str, Int)]) -> List<Text> {
  write_ratings(given.map(((id, rating)) => ("chef", id, rating)))
  stdout = report_on(rows_of("chef", old_ids), rows_of("chef", new_ids)).stdout
  stdout.lines().last_items(2).map(line => "{line}")
}

test "each worse query names its own biggest loss, on one line whatever the title" with scenarios {
  (title, shown) = each(("B", "B"), ("Head\n\x1b[31mChef", "Head\u{fffd}\u{fffd}[31mChef"))
  stdout = """
    The old search did better.
    Final difference, new minus old: -26
    Not weighted by searches: there's no searches.csv
    Pairs rated: 8 of 9

    Queries that got worse: 2 of 2
      -21  chef
        Biggest loss: -12 on {shown} (b), rated 3, old position 2, not in new
       -5  nurse
        Biggest loss: -15 on A (a), rated 3, old position 1, new position 2

    """
  with_tool(() => {
    expect report_on_chef_and_nurse(title) == CommandResult { stdout }
  })
}

test "a listing is named only once it's rated" with scenarios {
  with_tool(() => {
    write_listings(["a", "b", "c", "d", "e"])
    given: List<(Str, Int)> = [("b", 1), ("c", 0), ("d", 0), ("e", 0)]
    expect chef_row_and_loss(["a", "b", "c"], ["c", "d", "e"], given)
      == ["  -31 to -4  chef", "    Biggest loss: -4 on B (b), rated 1, old position 2, not in new"]
    expect chef_row_and_loss(["a", "b", "c"], ["c", "d", "e"], given + [("a", 1)])
      == ["  -13  chef", "    Biggest loss: -9 on A (a), rated 1, old position 1, not in new"]
  })
}

test "a tie goes by the id as text, and not by its number or the title" with scenarios {
  with_tool(() => {
    write_listings(["9", "10", "x", "y"], [("9", "Baker"), ("10", "Cook")])
    given: List<(Str, Int)> = [("9", 1), ("10", 2), ("x", 0), ("y", 0)]
    expect chef_row_and_loss(["9", "10", "x"], ["x", "y", "9"], given)
      == ["  -16  chef", "    Biggest loss: -8 on Cook (10), rated 2, old position 2, not in new"]
  })
}

test "a loss's points and positions have commas" with scenarios {
  names = List.filled_by(1000, at => "j{at + 1}")
  ids = names.map(name => name[..])
  var exchanged = copy ids
  exchanged.swap(0, 999)
  with_tool(() => {
    write_listings(ids)
    expect chef_row_and_loss(ids, exchanged, [("j1", 3), ("j1000", 0)])[1]
      == "    Biggest loss: -2,999,997 on J1 (j1), rated 3, old position 1, new position 1,000"
  })
}

test "a query with 0 searches has its loss, and one that only may be worse has none"
    with scenarios {
  ending = """
    Queries that got worse: 1 of 2
      -2  0 searches  chef
        Biggest loss: -2 on A (a), rated 2, old position 1, not in new
      Together: 0 of 5 searches

    Queries that may be worse, and need more ratings: 1 of 2
      -1 to +2  5 searches  nurse
      Together: 5 of 5 searches

    """
  with_tool(() => {
    write_listings(["a", "b"])
    write_searches("chef,0\nnurse,5\n")
    write_ratings([("chef", "a", 2), ("nurse", "a", 1)])
    expect report_on("chef,1,a\nnurse,1,a", "nurse,1,b").stdout.ends_with(ending)
  })
}

test "the example's biggest loss is the same once the counts are gone" with scenarios {
  line = "    Biggest loss: -15 on Forklift Operator (405), rated 3, old position 2, new position 3"
  with_example(() => {
    write_file("s/searches.csv", example_searches)
    process = start_judging()
    process.type_text("1300q")
    expect process.wait_for_exit(1s) == 0
    expect run_command("report s").stdout.contains("  warehouse\n{line}\n  Together: ")

    main_host().edit_disk(disk => { _ = disk.files.swap_remove("s/searches.csv") })
    expect run_command("report s").stdout.contains("1 of 6\n  -10  warehouse\n{line}\n\n")
  })
}
