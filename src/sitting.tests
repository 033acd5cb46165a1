import io
import system { FakeDisk }
import ./model { possible_differences }
import ./samples { Job, Query, hits_of, ranked, small_study, study_of, working_folder }

with Fs, Disk, FileInfo, FileControl = FakeDisk.new()

fn after_rating(answers: [Rating]) -> Sitting {
  io.remove("ratings.json")
  var sitting = Sitting.new(working_folder(), small_study(), Ratings())
  for answer in answers { sitting.rate(answer) }
  sitting
}

fn Sitting.asks_about(self, title: Str) -> Bool {
  @stage is :asking(asked) and asked.listing.title == title
}

test "the questions stop as soon as the winner is settled" {
  expect after_rating([3]).asks_about("Clerk")
  expect after_rating([3, 0]).stage is :settled(_)
  expect after_rating([3, 1]).asks_about("Golfer")
}

test "identical rankings need no questions" {
  hits = ranked("chef", ["Chef", "Clerk"])
  expect Sitting.new(working_folder(), study_of(hits, hits), Ratings()).stage is :settled(_)
}

test "undo asks again, even after the rating that settled it" {
  var sitting = after_rating([3, 0])
  sitting.undo()
  expect sitting.asks_about("Clerk") and saved.load(".").values() == [3]
  sitting.undo()
  sitting.undo()
  expect sitting.asks_about("Chef") and saved.load(".").is_empty()
}

test "an earlier sitting's ratings are kept, even for a pair that's no longer found" {
  gone = Pair { query: "pilot", listing: "Pilot" }
  var sitting = Sitting.new(working_folder(), small_study(), Map.of_pairs([(gone, 2)]))
  sitting.undo()
  sitting.rate(1)
  expect saved.load(".").values() == [2, 1]
}

test "the result can't be seen early, and the ratings can't change once it has been" {
  var sitting = after_rating([3])
  sitting.show_result()
  expect sitting.asks_about("Clerk")

  sitting.rate(0)
  sitting.show_result()
  sitting.undo()
  sitting.rate(1)
  expect sitting.stage is :revealed(text) and text.starts_with("The new search did better.")
  expect saved.load(".").values() == [3, 0]
}

test "what can't be saved doesn't happen" {
  var sitting = after_rating([3])
  Fs.free_bytes = 0
  expect sitting.rate(0) fails io.Error { reason: :full, .. }
  expect sitting.undo() fails io.Error { reason: :full, .. }
  expect sitting.asks_about("Clerk")
    and sitting.rated_now.size == 1
    and saved.load(".") == sitting.given
}

test "a save that fails at any step leaves a whole file, and the next save mends it" {
  var sitting = after_rating([3])
  is_undo = each(false, true)
  Fs.failing_changes = [each(0..8)]
  was_saved = {
    if is_undo { sitting.undo() } else { sitting.rate(0) }
    true
  } catch _ {
    false
  }

  Fs.failing_changes = []

  changed: List<Rating> = if is_undo { [] } else { [3, 0] }
  if was_saved {
    expect saved.load(".").values() == changed
    return
  }

  // The last step syncs the folder, and by then the new file is in place.
  expect sitting.asks_about("Clerk")
  expect saved.load(".").values() == [3] or saved.load(".").values() == changed
  sitting.rate(1)
  Disk.restart(each(0..3))
  expect saved.load(".").values() == [3, 1]
}

test "rating on skips the queries that are already decided" {
  study = study_of(
    ranked("driver", ["Trucker", "Golfer"]),
    ranked("chef", ["Chef", "Cook", "Baker"]) + ranked("driver", ["Trucker", "Golfer", "Pilot"]),
  )
  var sitting = Sitting.new(working_folder(), study, Ratings())
  sitting.rate(3)
  expect sitting.stage is :settled(1)
  sitting.keep_rating()
  expect sitting.asks_about("Pilot")
  sitting.rate(0)
  expect sitting.stage is :settled(0)

  sitting.undo()
  expect sitting.asks_about("Pilot")
  sitting.undo()
  expect sitting.asks_about("Chef")
}

test "at every step, a sitting agrees with trying every remaining rating" (
  old_found: List<(Query, Job)>,
  new_found: List<(Query, Job)>,
  answers: [Rating; 6],
) {
  old_hits = hits_of(old_found)
  new_hits = hits_of(new_found)
  deepest = (old_hits + new_hits).map(hit => hit.position).max() else 0
  var sitting = Sitting.new(working_folder(), study_of(old_hits, new_hits), Ratings())
  while sitting.stage is :asking(question) {
    possible = possible_differences(old_hits, new_hits, deepest, sitting.given)
    expect possible.any(each => each.sign() != possible[0].sign())
    expect question.progress is :open_winner
    overall = score.bounds(sitting.study.stakes, sitting.given, :all_searches)
    expect possible.min() == overall.worst and possible.max() == overall.best
    expect not sitting.given.has(question.pair)
    sitting.rate(answers[sitting.given.size])
  }

  sitting.show_result()
  :revealed(text) = sitting.stage else panic("there's no result")
  headlines = ["The old search did better.", "The two searches tied.", "The new search did better."]
  expect possible_differences(old_hits, new_hits, deepest, sitting.given)
    .all(each => text.starts_with(headlines[each.sign() + 1]))

  (worse, doubtful) = text.cut_text("Queries that may be worse")
  for query in Query.all {
    changes = possible_differences(
      old_hits.filter(hit => hit.pair.query == query.name),
      new_hits.filter(hit => hit.pair.query == query.name),
      deepest,
      sitting.given,
    )
    losses = changes.count(change => change < 0)
    expect worse.contains(query.name) == (losses == changes.size)
    expect (doubtful else "").contains(query.name) == (0 < losses < changes.size)
  }
}
