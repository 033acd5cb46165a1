// These tests run the real main on a simulated machine.
import server/scenarios { CommandResult, run_command, write_file }

// The questions are Chef for "chef" (+4), Clerk for "chef" (-4), and then the two for "driver"
// (±3).
const team_files: [(Str, [u8])] = [
  ("s/listings.csv", "id,title\na,Chef\nb,Clerk\nc,Trucker\nd,Golfer\n".bytes),
  ("s/old.csv", "query,position,listing\nchef,1,b\ndriver,1,c\ndriver,2,d\n".bytes),
  ("s/new.csv", "query,position,listing\nchef,1,a\ndriver,1,d\ndriver,2,c\n".bytes),
]

fn with_tool(scene: fn()) {
  scenarios.run(main, autostart: false, files: team_files, scene)
}

test "before any rating, the report says that everything is open" with scenarios {
  stdout = """
    The winner isn't settled yet.
    Final difference, new minus old: -21 to +21
    Pairs rated: 0 of 4

    Queries that got worse: 0 of 2

    Queries that may be worse, and need more ratings: 2 of 2
      -12 to +12  chef
        -9 to +9  driver

    """
  with_tool(() => { expect run_command("report s") == CommandResult { stdout } })
}

test "a bad or missing file is named" with scenarios {
  with_tool(() => {
    write_file("s/old.csv", "query,position,listing\n")
    expect run_command("report s")
      == CommandResult { exit_code: 1, stderr: "whichsearch: old.csv: it has no results\n" }
    expect run_command("report x") == CommandResult {
      exit_code: 1,
      stderr: "whichsearch: \"x/listings.csv\": no such file or folder\n",
    }

    expect run_command("").exit_code == 2
  })
}
