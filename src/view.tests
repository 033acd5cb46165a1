import random
import system { FakeDisk }
import ./model { Model }
import ./ranking { Hit }
import ./ratings { Pair, Ratings }
import ./samples {
  Job, Query, hits_of, random_hits, random_counts, random_ratings, random_study, random_traffic,
  ranked, ratings_file, small_new, small_old, small_study, study_of, traffic_of, working_folder,
}
import ./saved
import ./sitting { Stage }
import ./study { Study }
import ./traffic { Searches, Traffic }

with Fs, Disk, FileInfo, FileControl = FakeDisk.new()

// A sitting on a screen with no terminal.
type Desk { sitting: Sitting, session: ui.Session, warning: Text = "" }

// Starts a sitting with nothing saved.
fn Desk.new(take study: Study, size: (Int, Int) = (80, 24)) -> Desk {
  io.remove("ratings.json")
  Desk { sitting: Sitting.new(working_folder(), study, Map()), session: ui.Session.new(size) }
}

fn Desk.press(edit self, keys: Str) -> tui.Frame {
  @session.send_keys(keys)
  @session.render((edit provider) => with ui.View = edit provider {
    show(edit @sitting, edit @warning)
  })
}

// Starts a sitting from the saved ratings.
fn Desk.resume(take study: Study) -> Desk {
  Desk {
    sitting: Sitting.new(working_folder(), study, saved.load(".")),
    session: ui.Session.new((80, 24)),
  }
}

fn set_disk(can_save: Bool) {
  Fs.free_bytes = if can_save { 1_000_000 } else { 0 }
}

fn screen_after(keys: Str) -> Text {
  var desk = Desk.new(small_study())
  desk.press(keys).text()
}

test "a question shows one query, one listing, the keys and how many are left" {
  screen = screen_after("3")
  expect screen.contains(each("chef", "Clerk", "[3] Great", "At most 3 questions"))
  expect not screen.contains(each("Chef", "driver", "old", "new", "margin", "settled"))
}

test "other keys rate nothing" { expect screen_after("4x\r u") == screen_after("") }

test "the winner is announced as settled, and named at Enter" {
  expect screen_after("30").contains("It's settled.")
  expect screen_after("30\r").contains("The new search did better.")
  expect screen_after("03\r").contains("The old search did better.")
  expect screen_after("1122\r").contains("The two searches tied.")
  expect screen_after("03\r").contains("-12  chef")
}

test "u goes back a question" { expect screen_after("30u") == screen_after("3") }

test "a failed save shows a warning, until the key works" {
  var desk = Desk.new(small_study())
  set_disk(can_save: false)
  refused = desk.press("3").text()
  expect refused.contains("Not saved") and refused.contains("Chef")

  set_disk(can_save: true)
  expect desk.press("3").text() == screen_after("3")
}

test "a failed save shows its warning in a short window" {
  var desk = Desk.new(small_study(), (80, 12))
  set_disk(can_save: false)
  expect desk.press("3").text().contains(each("Not saved", "Chef", "[3] Great", "q quit"))
}

type Columns = Int where 40 <= it <= 160
type Rows = Int where 5 <= it <= 40
type WordCount = Int where 1 <= it <= 400

test "nothing crowds out the warning or the keys" (
  columns: Columns,
  rows: Rows,
  query_words: WordCount,
  description_words: WordCount,
  is_settled: Bool,
) {
  query = "chef ".repeat(query_words)
  description = "More. ".repeat(description_words)
  study = study_of(ranked(query, ["Clerk"]), ranked(query, ["Chef"]), description)
  var desk = Desk.new(study, (columns, rows))
  _ = desk.press(if is_settled { "30" } else { "3" })
  set_disk(can_save: false)
  screen = desk.press("u").text()
  expect screen.contains("Not saved, so press it again") and screen.contains("u undo  q quit")
}

test "the screen says when the saved ratings were changed or damaged meanwhile" {
  (contents, warning) = each(
    (`{"ratings":[{"query":"pilot","listing":"Pilot","rating":2}]}`, "Quit and start again."),
    (`{"ratings":[{"query":"pilot","lis`, "ratings.json is damaged"),
  )
  var desk = Desk.new(small_study())
  Fs.files["ratings.json"] = contents.bytes
  screen = desk.press("3").text()
  expect screen.contains(warning) and screen.contains("Chef")
  expect Fs.files["ratings.json"] == contents.bytes
}

test "the warning about a failed undo doesn't follow the reviewer to another screen" {
  key = each("k", "\r")
  expected = screen_after("30{key}")
  var desk = Desk.new(small_study())
  _ = desk.press("30")
  set_disk(can_save: false)
  expect desk.press("u").text().contains("Not saved")
  expect desk.press(key).text() == expected
}

test "a long description scrolls on a small screen, and the next starts at its top" {
  study = small_study(description: "{"More.\r\n".repeat(40)}The end.")
  var desk = Desk.new(study, (40, 20))
  first = desk.press("").text()
  expect first.contains("Great") and not first.contains("The end.") and not first.contains("More.?")
  expect desk.press("\x1b[F").text().contains("The end.")
  expect desk.press("1").text().contains("Clerk")
}

test "k goes on to decide the open queries" {
  expect screen_after("30").contains(each("1 query is still undecided.", "keep rating"))
  expect screen_after("30\r").contains("-9 to +9  driver")
  expect screen_after("30k").contains("Golfer") and not screen_after("30k").contains("margin")
  expect not screen_after("30k03").contains("keep rating")
  expect screen_after("30k03\r").contains(each("got worse: 1 of 2", "-9  driver"))
}

test "without counts too, only a saved undo that opens the winner cancels k" {
  expect screen_after("30ku0") == screen_after("30")
  expect screen_after("30k1u") == screen_after("30k")

  expected = screen_after("30k1")
  var desk = Desk.new(small_study())
  _ = desk.press("30k")
  set_disk(can_save: false)
  expect desk.press("u").text().contains("Not saved")
  set_disk(can_save: true)
  expect desk.press("1").text() == expected and expected.contains("Trucker")
}

test "until the result, every screen is the same if the versions change places" (
  first: List<(Query, Job)>,
  second: List<(Query, Job)>,
  choices: [u8; 12],
) {
  keys = ["0", "1", "2", "3", "u", "k"]
  var desk = Desk.new(study_of(hits_of(first), hits_of(second)))
  var swapped = Desk.new(study_of(hits_of(second), hits_of(first)))
  expect desk.press("").runs() == swapped.press("").runs()
  for choice in choices {
    key = keys[choice % keys.size]
    expect desk.press(key).runs() == swapped.press(key).runs()
  }
}

type Step = press(key: Text, can_save: Bool) | restart

// Most steps are ratings, so that sittings get as far as `k` and the result.
fn random_step(edit rng: random.Rng) -> Step {
  if rng.below(15) == 0 { return :restart }
  keys = "00112233uukkk\r\r4".chars.list()
  :press("{keys[rng.below(keys.size)]}", can_save: rng.below(6) > 0)
}

fn Desk.perform(edit self, step: Step, study: Study) {
  match step {
    :press(key, can_save) => {
      set_disk(can_save)
      _ = @press(key)
    }
    :restart => self = Desk.resume(study)
  }
}

test "whatever is pressed, the screen and the saved ratings agree with the model" (seed: u64) {
  var rng = random.new(seed)
  old_hits = random_hits(edit rng, 4, 3)
  new_hits = random_hits(edit rng, 4, 3)
  traffic = random_traffic(edit rng, old_hits + new_hits)
  var expected = Model { old_hits, new_hits, given: random_ratings(edit rng, 2, 3), traffic }
  saved.save(".", expected.given)
  study = study_of(old_hits, new_hits, traffic: traffic)
  var desk = Desk.resume(study)
  for _ in 0..30 {
    step = random_step(edit rng)
    desk.perform(step, study)
    match step {
      :press(key, can_save) => expected.press(key, can_save)
      :restart => expected = Model { old_hits, new_hits, given: expected.given, traffic }
    }

    screen = desk.press("").text()
    for phrase in expected.screen().phrases { expect screen.contains(phrase) }
    expect screen.contains(" {expected.rated_now.size} rated this sitting")
    expect saved.load(".") == expected.given
  }
}

test "whatever others save meanwhile, a key erases none of their ratings" (seed: u64) {
  var rng = random.new(seed)
  old_hits = random_hits(edit rng, 4, 3)
  new_hits = random_hits(edit rng, 4, 3)
  var expected = Model { old_hits, new_hits, given: Ratings() }
  var desk = Desk.new(study_of(old_hits, new_hits))
  for _ in 0..20 {
    on_disk = edit_at_random(edit rng, expected.given)
    Fs.files["ratings.json"] = ratings_file(on_disk).into_bytes()
    key = ["0", "1", "2", "3", "u", "k"][rng.below(6)]
    _ = desk.press(key)

    asked = expected.screen().pair
    after = saved.load(".")
    var is_outdated = false
    for pair, rating in on_disk {
      if asked == pair { continue }
      is_known = expected.given.get(pair) == rating
      is_undone = key == "u" and expected.rated_now.last() == pair and is_known
      expect is_undone or after.get(pair) == rating
      if not is_known { is_outdated = true }
    }

    // The key has to work unless it would erase something.
    expected.press(key, can_save: not is_outdated)
    expect desk.sitting.rated_now == expected.rated_now
  }
}

// Leaves the ratings alone, removes some, or adds and changes some.
fn edit_at_random(edit rng: random.Rng, given: Ratings) -> Ratings {
  var edited = given
  match rng.below(4) {
    0 => edited.retain((_, _) => rng.below(2) == 0)
    1 => for pair, rating in random_ratings(edit rng, 2, 2) { edited[pair] = rating }
    else => {}
  }

  edited
}

test "rating on to the end leaves no query that may be worse" (seed: u64) {
  var rng = random.new(seed)
  var desk = Desk.new(random_study(edit rng, 6, 6))
  for _ in 0..36 { _ = desk.press("k{rng.below(4)}") }

  screen = desk.press("\r").text()
  expect screen.contains("Queries that got worse") and not screen.contains("may be worse")
}

test "a resumed sitting is blind too, whatever is pressed and whichever saves fail" (seed: u64) {
  var rng = random.new(seed)
  var first = random_hits(edit rng, 6, 8), second = random_hits(edit rng, 6, 8)
  traffic = random_traffic(edit rng, first + second)
  study = study_of(first, second, traffic: traffic)
  rng.shuffle(edit first)
  rng.shuffle(edit second)
  swapped_study = study_of(second, first, traffic: traffic)

  earlier = random_ratings(edit rng, 6, 8)
  steps = List.filled_by(40, _ => random_step(edit rng))
  expect without_result(play(study, earlier, steps))
    == without_result(play(swapped_study, earlier, steps))
}

data Seen { stage: Stage, screen: List<List<Run>> }

// Starts from the earlier ratings, and returns the first screen and the one after each step.
fn play(study: Study, earlier: Ratings, steps: [Step]) -> List<Seen> {
  set_disk(can_save: true)
  saved.save(".", earlier)
  var desk = Desk.resume(study)
  ([Step.restart] + steps).map(step => {
    desk.perform(step, study)
    screen = desk.press("").runs()
    Seen { stage: desk.sitting.stage, screen }
  })
}

// Returns the screens, with none in place of the result.
fn without_result(played: [Seen]) -> List<List<List<Run>>?> {
  played.map(seen => if seen.stage is :revealed(_) { none } else { seen.screen })
}

fn until_settled(played: [Seen]) -> List<List<List<Run>>> {
  end = played.find_where(seen => seen.stage is :settled(_)) else played.size
  played[..end].map(seen => seen.screen)
}

test "until one is settled, sittings that give different ratings show the same screens" (
  seed: u64,
) {
  var rng = random.new(seed)
  study = random_study(edit rng, 6, 8)
  earlier = random_ratings(edit rng, 2, 8)
  other_earlier: Ratings = Map.of(earlier.keys(), pair => (pair, Rating(rng.below(4))))
  steps = List.filled_by(40, _ => random_step(edit rng))
  other_steps = steps.map(step => with_any_rating(edit rng, step))

  one = until_settled(play(study, earlier, steps))
  other = until_settled(play(study, other_earlier, other_steps))
  expect one.first_items(other.size) == other.first_items(one.size)
}

// Draws a new rating for a step that gives one.
fn with_any_rating(edit rng: random.Rng, step: Step) -> Step {
  match step {
    :press("0" | "1" | "2" | "3", can_save) => :press("{rng.below(4)}", can_save)
    else => step
  }
}

// Multiplying every count changes neither the order nor the winner, so any count that a screen
// showed would give itself away.
test "no screen before the result shows a count of searches" (seed: u64) {
  var rng = random.new(seed)
  old_hits = random_hits(edit rng, 6, 8)
  new_hits = random_hits(edit rng, 6, 8)
  traffic = random_counts(edit rng, old_hits + new_hits)
  busier = Traffic {
    by_query: Map.of(traffic.by_query.keys(), query => (query, 7 * traffic.by_query[query])),
    in_file: 11 * traffic.in_file,
  }

  steps = List.filled_by(40, _ => random_step(edit rng))
  expect without_result(play(study_of(old_hits, new_hits, traffic: traffic), Map(), steps))
    == without_result(play(study_of(old_hits, new_hits, traffic: busier), Map(), steps))
}

// Two sittings whose versions have changed places.
type Twins { one: Desk, other: Desk }

fn Twins.new(first: [Hit], second: [Hit], keys: Str = "", traffic: Traffic? = none) -> Twins {
  var one = Desk.new(study_of(first, second, traffic: traffic))
  _ = one.press(keys)
  var other = Desk.new(study_of(second, first, traffic: traffic))
  _ = other.press(keys)
  Twins { one, other }
}

// Checks that the event leaves both with the same screen. Returns them as they are then, or none if
// it ended their rating.
fn Twins.after(take self, event: tui.Event) -> Twins? {
  expect @one.blind_screen_after(event) == @other.blind_screen_after(event)
  if @one.session.has_quit() or @one.sitting.stage is :revealed(_) { none } else { self }
}

fn Desk.blind_screen_after(edit self, event: tui.Event) -> List<List<Run>>? {
  io.remove("ratings.json")  // Otherwise it would find its twin's ratings.
  @session.send_event(event)
  frame = @press("")
  if @sitting.stage is :revealed(_) { none } else { frame.runs() }
}

// The keys come from the screen itself, so one that's added later is tried too.
test "every key that the screen listens for is blind" (seed: u64) {
  var rng = random.new(seed)
  first = random_hits(edit rng, 4, 3)
  second = random_hits(edit rng, 4, 3)
  var twins = Twins.new(first, second, traffic: random_traffic(edit rng, first + second))
  for _ in 0..40 {
    events = twins.one.session.active_events()
    expect twins.other.session.active_events() == events
    if twins.after(events[rng.below(events.size)]) is some(next) { twins = next }
  }
}

test "at each stage, the screen's own keys and all of a keyboard's are blind" {
  twins = Twins.new(small_old(), small_new(), each("", "3", "30", "30k", "30k03"))
  for event in twins.one.session.active_events() { _ = twins.after(event) }

  // A screen doesn't list the keys that it takes by `ui.on_event` or `ui.intercept_keys`.
  var keys: List<tui.Key> = [:enter, :tab, :backspace, :escape, :insert, :delete]
  keys += [:up, :down, :left, :right, :home, :end, :page_up, :page_down]
  for number in 1..=12 { keys.push(:function(number)) }
  for code in 32..127 { keys.push(:char(Char(u8(code)))) }
  for key in keys {
    for mods in [tui.Mods.plain, :shift, :alt, :ctrl] { _ = twins.after(:key(key, mods)) }
  }
}

test "a result that's wider than the screen loses no digits" {
  old_hits = ranked("chef", List.filled_by(999, at => "old {at}").map(id => id[..]))
  new_hits = ranked("chef", ["new"])
  var desk = Desk.new(study_of(old_hits, new_hits, traffic: traffic_of([("chef", 1_000_000_000)])))
  text = desk.press("3333\r").text()
  expect text.contains(" -995,506,497,000,000,000 ") and text.contains(" -2,988,012,000,000,000 ")
}

test "a long result whose rows wrap scrolls to its total" {
  queries = List.filled_by(30, at => "{"long ".repeat(12)}{at}")
  old_hits = queries.flat_map(query => ranked(query, ["Clerk"]))
  traffic = traffic_of(queries.map(query => (query, Searches(1000))))
  var desk = Desk.new(study_of(old_hits, [], traffic: traffic))
  expect not desk.press("3\r").text().contains("Together: 29,000")
  expect desk.press("\x1b[F").text().contains("Together: 29,000 of 30,000 searches")
}

test "a row that's wider than the screen wraps, and the last one can be scrolled to" {
  queries = List.filled_by(30, at => "{"long ".repeat(13)}query {at.zero_pad(2)}")
  old_hits = queries.flat_map(query => ranked(query, ["Forklift Operator"]))
  var desk = Desk.new(study_of(old_hits, []))
  expect not desk.press("3k{"3".repeat(29)}\r").text().contains("query 29")

  rows = desk.press("\x1b[F").text().lines().filter_map(line => line.strip_prefix(" │ "))
  expect rows.last_items(2).map(row => "{row.trim_suffix("┃ │").trim_end()}")
    == ["  -3 {" long".repeat(13)}", "query 29"]
}

// Any hint of which version has a listing would move when the listings do.
test "the result is the same if the listings trade places, along with their ratings" (seed: u64) {
  var rng = random.new(seed)
  old_hits = random_hits(edit rng, 4, 6)
  new_hits = random_hits(edit rng, 4, 6)
  traffic = random_traffic(edit rng, old_hits + new_hits)
  study = study_of(old_hits, new_hits, traffic: traffic)
  var desk = Desk.new(study)
  while desk.sitting.stage is :asking(_) or rng.below(4) > 0 { _ = desk.press("k{rng.below(4)}") }
  given = saved.load(".")

  var ids = study.listings.keys()
  rng.shuffle(edit ids)
  traded_study = study_of(
    old_hits.map(hit => Hit { ..hit, pair: with_next_listing(hit.pair, ids) }),
    new_hits.map(hit => Hit { ..hit, pair: with_next_listing(hit.pair, ids) }),
    traffic: traffic,
  )
  traded_given: Ratings = Map.of(given.keys(), pair => (with_next_listing(pair, ids), given[pair]))
  expect result_of(study, given) == result_of(traded_study, traded_given)
}

fn with_next_listing(pair: Pair, ids: [Text]) -> Pair {
  at = ids.find(pair.listing) else panic("every listing has its id there")
  Pair { ..pair, listing: ids[(at + 1) % ids.size] }
}

// Returns what a settled sitting prints on quitting, and its screen after Enter.
fn result_of(study: Study, given: Ratings) -> (Text, List<List<Run>>) {
  saved.save(".", given)
  var desk = Desk.resume(study)
  frame = desk.press("\r")
  :revealed(text) = desk.sitting.stage else panic("the winner isn't settled")
  (text, frame.runs())
}
