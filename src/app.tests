import io
import system { FakeDisk }
import ./samples { ranked, small_study, study_of }

with Fs, Disk, FileInfo, FileControl = FakeDisk.new()

fn after_rating(answers: [Rating]) -> App {
  var app = App.new(".", small_study(), Ratings())
  for answer in answers { app.rate(answer) }
  app
}

fn App.asks_about(self, title: Str) -> Bool {
  @stage is :asking(asked) and asked.listing.title == title
}

test "the questions stop as soon as the winner is settled" {
  expect after_rating([3]).asks_about("Clerk")
  expect after_rating([3, 0]).stage is :settled(_)
  expect after_rating([3, 1]).asks_about("Golfer")
}

test "identical rankings need no questions" {
  hits = ranked("chef", ["Chef", "Clerk"])
  expect App.new(".", study_of(hits, hits), Ratings()).stage is :settled(_)
}

test "undo asks again, even after the rating that settled it" {
  var app = after_rating([3, 0])
  app.undo()
  expect app.asks_about("Clerk") and saved.load(".").values() == [3]
  app.undo()
  app.undo()
  expect app.asks_about("Chef") and saved.load(".").is_empty()
}

test "an earlier sitting's ratings are kept, even for a pair that's no longer found" {
  gone = Pair { query: "pilot", listing: "Pilot" }
  var app = App.new(".", small_study(), Map.of_pairs([(gone, 2)]))
  app.undo()
  app.rate(1)
  expect saved.load(".").values() == [2, 1]
}

test "the result can't be seen early, and the ratings can't change once it has been" {
  var app = after_rating([3])
  app.show_result()
  expect app.asks_about("Clerk")

  app.rate(0)
  app.show_result()
  app.undo()
  app.rate(1)
  expect app.stage is :revealed(text) and text.starts_with("The new search did better.")
  expect saved.load(".").values() == [3, 0]
}

test "what can't be saved doesn't happen" {
  var app = after_rating([3])
  Fs.free_bytes = 0
  expect app.rate(0) fails io.Error { reason: :full, .. }
  expect app.undo() fails io.Error { reason: :full, .. }
  expect app.asks_about("Clerk") and app.rated_now.size == 1 and saved.load(".") == app.given
}

test "rating on skips the queries that are already decided" {
  material = study_of(
    ranked("driver", ["Trucker", "Golfer"]),
    ranked("chef", ["Chef", "Cook", "Baker"]) + ranked("driver", ["Trucker", "Golfer", "Pilot"]),
  )
  var app = App.new(".", material, Ratings())
  app.rate(3)
  expect app.stage is :settled(1)
  app.keep_rating()
  expect app.asks_about("Pilot")
  app.rate(0)
  expect app.stage is :settled(0)

  app.undo()
  expect app.asks_about("Pilot")
  app.undo()
  expect app.asks_about("Chef")
}
