// Saving the ratings: through kills and failing disks, beside other reviewers, and in a folder that
// gets replaced.
import io
import random
import server/scenarios {
  CommandResult, becomes_true, main_host, read_file, run_command, write_file,
}
import ./helpers {
  answer, press, screen, start_judging, team_files, with_tool, write_listings, write_ratings,
  write_results, write_two_listing_study,
}

const not_weighted = "Not weighted by searches: there's no searches.csv"

const replaced_warning = "Not saved, because the folder has been replaced. Quit and start again."

fn move_folder(from: Path, to: Path) {
  main_host().run_function(() => io.rename(from, to) catch e { panic("{e}") })
}

// Returns each file below the working folder, with its contents.
fn all_files() -> List<(Text, Text?)> {
  entries = main_host().run_function(() => io.walk(".", _ => true) catch e { panic("{e}") })
  entries
    .filter(entry => entry.stat.kind is :file)
    .map(entry => (entry.name, read_file(entry.name)))
}

// What another folder has as its ratings.json.
type Impostor = unrated | exact_copy | rated | damaged

fn write_impostor(impostor: Impostor, own_ratings: Text?) {
  for (path, contents) in team_files { write_file(path, contents) }
  match impostor {
    :unrated => {}
    :exact_copy => if own_ratings is some(text) { write_file("s/ratings.json", text) }
    :rated => write_ratings([("pilot", "a", 2)])
    :damaged => write_file("s/ratings.json", "oops")
  }
}

test "a sitting carries on after a kill, and leaves its result on the terminal" with scenarios {
  with_tool(() => {
    first = start_judging()
    press(first, "3", "Clerk")
    first.signal(:kill)
    _ = first.wait_for_exit(1s)

    second = start_judging()
    press(second, "", "Clerk")
    press(second, "0", "It's settled.")
    second.type_text("\rq")
    expect second.wait_for_exit(1s) == 0
    expect screen(second).starts_with("The new search did better.")
  })
}

test "a rating follows the listing's id, whatever its title becomes" with scenarios {
  with_tool(() => {
    write_two_listing_study()
    first = start_judging()
    first.type_text("30q")
    expect first.wait_for_exit(1s) == 0

    write_listings(["a", "b"], [("a", "Reptile Keeper")])
    press(start_judging(), "", "It's settled.")
    expect run_command("report s").stdout
      .contains("Biggest loss: -3 on Reptile Keeper (a), rated 3, old position 1, not in new\n")
  })
}

test "whatever fails, a rating that the screen accepted is kept" with scenarios {
  with_tool(() => {
    process = start_judging()
    press(process, "3", "Clerk")
    simulate(() => {
      process.type_text("0")
      scenarios.wait(1s)
    })

    was_accepted = process.terminal_output().contains("settled.")
    scenarios.power_loss()
    after = run_command("report s").stdout
    expect after.contains("Pairs rated: 2 of 4")
      or (not was_accepted and after.contains("Pairs rated: 1 of 4"))
  })
}

test "whatever fails, an undo takes back at most the last rating" with scenarios {
  with_tool(() => {
    process = start_judging()
    press(process, "30", "It's settled.")
    simulate(() => {
      process.type_text("u")
      scenarios.wait(1s)
    })

    was_accepted = screen(process).contains("1 rated this sitting")
    scenarios.power_loss()
    after = run_command("report s").stdout

    // Only the first rating, a 3 for Chef, gives this range.
    undone = "new minus old: -9 to +21\n{not_weighted}\nPairs rated: 1 of 4"
    kept = "new minus old: +3 to +21\n{not_weighted}\nPairs rated: 2 of 4"
    expect after.contains(undone) or (not was_accepted and after.contains(kept))
  })
}

test "damaged ratings are left as they are" with scenarios {
  with_tool(() => {
    write_file("s/ratings.json", "oops")
    process = start_judging()
    process.type_text("3q")
    expect process.wait_for_exit(1s) == 1 and read_file("s/ratings.json") == "oops"
  })
}

test "a key doesn't erase the ratings that were restored during the sitting" with scenarios {
  restored = `{"ratings":[{"query":"driver","listing":"c","rating":2}]}`
  with_tool(() => {
    process = start_judging()
    press(process, "3", "Clerk")
    write_file("s/ratings.json", restored)
    process.type_text(each("0q", "uq"))
    expect process.wait_for_exit(1s) == 0
    expect read_file("s/ratings.json") == restored
  })
}

test "ratings that are removed during a sitting are put back at the next key" with scenarios {
  with_tool(() => {
    write_two_listing_study()
    process = start_judging()
    press(process, "3", "1 rated this sitting")
    scenarios.remove_file("s/ratings.json")
    press(process, "0", "It's settled.")
    expect screen(process).contains("2 rated this sitting")
    expect not screen(process).contains("Not saved")
    expect read_file("s/ratings.json")?.words().list().join("")
      == `{"ratings":[`
        + `{"query":"chef","listing":"a","rating":3},{"query":"chef","listing":"b","rating":0}]}`
  })
}

test "during a sitting, a second reviewer is turned away but a report works" with scenarios {
  with_tool(() => {
    first = start_judging()
    press(first, "3", "Clerk")
    expect run_command("judge s") == CommandResult {
      exit_code: 1,
      stderr: "whichsearch: someone is already judging in that folder\n",
    }

    expect run_command("report s").stdout.contains("Pairs rated: 1 of 4")
    press(first, "0", "It's settled.")
  })
}

test "of two reviewers who start together, one rates and the other is turned away" with scenarios {
  with_tool(() => simulate(only: [], () => {
    processes = [start_judging(), start_judging()]
    processes[0].type_text("3")
    processes[1].type_text("0")

    // The simulation resumes tasks late, so wait for the rating and not for a fixed time.
    expect becomes_true(1m, () => processes.any(process => screen(process).contains("Clerk")))
    rater = if screen(processes[0]).contains("Clerk") { 0 } else { 1 }
    expect screen(processes[rater]).contains("1 rated this sitting")
    expect processes[1 - rater].wait_for_exit(1m) == 1
    expect run_command("report s").stdout.contains(["old: -9 to +21", "old: -21 to +9"][rater])
  }))
}

test "a sitting saves nothing while another study has its folder's name" with scenarios {
  with_tool(() => {
    write_listings(["a", "b", "c", "d", "e", "f"])
    write_results("chef,1,a\ncook,1,e\nnurse,1,c", "chef,1,b\ncook,1,f\nnurse,1,d")
    process = start_judging()
    answer(process, "30", "E", "cook", 4)
    two_ratings = read_file("s/ratings.json")

    move_folder("s", "aside")
    write_two_listing_study()
    for key in ["2", "u"] {
      process.type_text(key)
      scenarios.wait(1s)
      expect read_file("s/ratings.json") is none and read_file("aside/ratings.json") == two_ratings
      for phrase in [replaced_warning, "2 rated this sitting", "│ E ", "│ cook "] {
        expect screen(process).contains(phrase)
      }
    }

    move_folder("s", "fresh")
    move_folder("aside", "s")
    press(process, "2", "3 rated this sitting")
    expect not screen(process).contains("Not saved")
    expect run_command("report s").stdout.contains("Pairs rated: 3 of 6")
  })
}

test "in a copy that has taken the folder's name, only its own reviewer saves" with scenarios {
  with_tool(() => {
    first = start_judging()
    press(first, "", "Chef")
    move_folder("s", "aside")
    for (path, contents) in team_files { write_file(path, contents) }
    second = start_judging()
    press(second, "", "Chef")

    first.type_text("0")
    press(second, "3", "Clerk")
    press(first, "", replaced_warning)
    expect run_command("report s").stdout.contains("new minus old: -9 to +21\n")
    expect read_file("aside/ratings.json") is none
  })
}

// Four 1s are needed to settle the study, so a key's effect follows from how many are rated.
test "a key saves in the sitting's own folder, and changes no file while another has its name" (
  seed: u64,
) with scenarios {
  set_time_limit(120s)
  var rng = random.new(seed)
  steps = List.filled_by(6, _ => (["1", "1", "u"][rng.below(3)], Impostor.all[rng.below(4)]))
  with_tool(() => {
    process = start_judging()
    press(process, "", "0 rated this sitting")
    var rated = 0
    for at, (key, impostor) in steps {
      next = if key == "u" { max(rated - 1, 0) } else { min(rated + 1, 4) }
      move_folder("s", "aside")
      write_impostor(impostor, read_file("aside/ratings.json"))
      before = all_files()
      expect before.has(("aside/old.csv", read_file("s/old.csv")))
      process.type_text(key)
      scenarios.wait(1s)
      expect all_files() == before and screen(process).contains("{rated} rated this sitting")
      expect screen(process).contains(replaced_warning) == (next != rated)

      move_folder("s", "./impostor{at}")
      move_folder("aside", "s")
      process.type_text(key)
      scenarios.wait(1s)
      rated = next
      expect screen(process).contains("{rated} rated this sitting")
      expect run_command("report s").stdout.contains("Pairs rated: {rated} of 4")
    }
  })
}

test "a folder that's only moved away hasn't been replaced" with scenarios {
  with_tool(() => {
    process = start_judging()
    press(process, "3", "Clerk")
    move_folder("s", "aside")
    if each(false, true) { write_file("s", "a plain file") }
    before = all_files()
    press(process, each("0", "u"), "Not saved, so press it again")
    expect all_files() == before
  })
}
