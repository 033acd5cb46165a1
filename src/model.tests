// A slow model that shares no logic with the program. It finds what can still happen by trying
// every rating, so it suits queries with up to four listings.
import ./ranking { Hit }
import ./ratings { Pair, Rating, Ratings }
import ./traffic { Traffic }

// Tries every rating of every unrated pair, and returns each final difference that can result.
pub fn possible_differences(
  old_hits: [Hit],
  new_hits: [Hit],
  deepest: Int,
  given: Ratings,
) -> List<Int> {
  all_hits = old_hits + new_hits
  unrated = all_hits.first_where(hit => not given.has(hit.pair))
    else return [model_score(new_hits, deepest, given) - model_score(old_hits, deepest, given)]

  var differences = List<Int>(), tried = copy given
  for rating in 0..=3 {
    tried[unrated.pair] = rating
    differences += possible_differences(old_hits, new_hits, deepest, tried)
  }

  differences
}

fn model_score(hits: [Hit], deepest: Int, given: Ratings) -> Int {
  hits.sum(hit => [1, 4, 9, 16][deepest - hit.position] * given[hit.pair])
}

pub data Model {
  old_hits: List<Hit>,
  new_hits: List<Hit>,
  given: Ratings,
  traffic: Traffic? = none,
  rated_now: List<Pair> = [],
  keeps_rating: Bool = false,
  has_seen_result: Bool = false,
}

// The least and the most that the new version can gain on one search for a query.
data Range { query: Text, searches: Int, least: Int, most: Int }

fn Model.hits(self) -> List<Hit> { @old_hits + @new_hits }

fn Model.deepest(self) -> Int { @hits().map(hit => hit.position).max() else 0 }

fn Model.searches(self, query: Text) -> Int {
  if @traffic is some(counted) { counted.by_query[query] } else { 1 }
}

fn Model.ranges(self) -> List<Range> {
  Set.of(@hits().map(hit => hit.pair.query)).keys().map(query => {
    possible = possible_differences(
      @old_hits.filter(hit => hit.pair.query == query),
      @new_hits.filter(hit => hit.pair.query == query),
      @deepest(),
      @given,
    ).sorted()
    Range {
      query,
      searches: @searches(query),
      least: possible[0],
      most: possible[possible.size - 1],
    }
  })
}

// Queries share no pair, so each can reach its extreme whatever the others do.
fn overall(ranges: [Range]) -> (Int, Int) {
  (
    ranges.sum(range => range.least * range.searches),
    ranges.sum(range => range.most * range.searches),
  )
}

fn with_sign(points: Int) -> Text {
  if points > 0 { "+{points.with_commas()}" } else { points.with_commas() }
}

fn in_words(least: Int, most: Int) -> Text {
  if least == most { with_sign(least) } else { "{with_sign(least)} to {with_sign(most)}" }
}

// Returns the report without its indents and blank lines.
pub fn Model.report_lines(self) -> List<Text> {
  ranges = @ranges()
    .sorted_by(range => (range.least, range.most, range.query[..]))
    .sorted_by(range => range.least * range.searches)
  (least, most) = overall(ranges)
  headline = match (least.sign(), most.sign()) {
    (1, 1) => "The new search did better."
    (-1, -1) => "The old search did better."
    (0, 0) => "The two searches tied."
    else => "The winner isn't settled yet."
  }

  pairs = Set.of(@hits().map(hit => hit.pair))
  var lines: List<Text> = [headline, "Final difference, new minus old: {in_words(least, most)}"]
  if @traffic is some(counted) {
    total = ranges.sum(range => range.searches).with_commas()
    lines.push(
      "Weighted by searches: {total} of the {counted.in_file.with_commas()} in searches.csv"
    )
  } else {
    lines.push("Not weighted by searches: there's no searches.csv")
  }

  lines.push("Pairs rated: {pairs.count(pair => @given.has(pair))} of {pairs.size}")
  lines += @export_warnings()

  worse = ranges.filter(range => range.most < 0)
  lines += @section("Queries that got worse", worse, ranges)
  doubtful = ranges.filter(range => range.least < 0 <= range.most)
  if not doubtful.is_empty() {
    lines += @section("Queries that may be worse, and need more ratings", doubtful, ranges)
  }

  lines
}

fn Model.export_warnings(self) -> List<Text> {
  var lines = List<Text>()
  old_deepest = @old_hits.map(hit => hit.position).max() else 0
  new_deepest = @new_hits.map(hit => hit.position).max() else 0
  if old_deepest != new_deepest {
    lines.push("Check the exports. Deepest position: old {old_deepest}, new {new_deepest}.")
  }

  // Each of a file's queries has just one result at the top.
  old_only = @old_hits.count(hit => hit.position == 1 and lacks_query(@new_hits, hit))
  new_only = @new_hits.count(hit => hit.position == 1 and lacks_query(@old_hits, hit))
  if old_only + new_only > 0 {
    lines.push("Check the exports. Queries in one file only: old {old_only}, new {new_only}.")
  }

  lines
}

fn lacks_query(hits: [Hit], of: Hit) -> Bool { hits.all(hit => hit.pair.query != of.pair.query) }

fn as_searches(count: Int) -> Text {
  if count == 1 { "1 search" } else { "{count.with_commas()} searches" }
}

fn Model.section(self, title: Str, listed: [Range], all: [Range]) -> List<Text> {
  var lines: List<Text> = ["{title}: {listed.size} of {all.size}"]
  width = listed.map(range => as_searches(range.searches).size).max() else return lines
  for range in listed {
    count = if @traffic is none { "" } else { "{as_searches(range.searches).pad_start(width)}  " }
    lines.push("{in_words(range.least, range.most)}  {count}{range.query}")
    if range.most < 0 { lines.push(@biggest_loss(range.query)) }
  }

  if @traffic is not none {
    together = listed.sum(range => range.searches).with_commas()
    lines.push("Together: {together} of {as_searches(all.sum(range => range.searches))}")
  }

  lines
}

// In the studies that the model is given, a listing's id is also its title.
fn Model.biggest_loss(self, query: Text) -> Text {
  pair = @given.keys()
    .filter(pair => pair.query == query)
    .sorted_by(pair => pair.listing[..])
    .sorted_by(pair => @points(pair))[0]
  before = @old_hits.filter(hit => hit.pair == pair)[0].position
  after = @new_hits.first_where(hit => hit.pair == pair).map(hit => "new position {hit.position}")
  "Biggest loss: {@points(pair)} on {pair.listing} ({pair.listing}), rated {@given[pair]}, "
    + "old position {before}, {after else "not in new"}"
}

fn Model.points(self, pair: Pair) -> Int {
  @given[pair] * @weight_in(@new_hits, pair) - @given[pair] * @weight_in(@old_hits, pair)
}

fn Model.weight_in(self, hits: [Hit], pair: Pair) -> Int {
  hit = hits.first_where(hit => hit.pair == pair) else return 0
  [1, 4, 9, 16][@deepest() - hit.position]
}

fn Model.moved(self, pair: Pair) -> Int {
  (@weight_in(@new_hits, pair) - @weight_in(@old_hits, pair)).abs()
}

// What a screen has to say. `pair` is the one that it asks about.
pub data Screen { pair: Pair?, phrases: List<Text>, undecided: Size = 0 }

// Asks about the unrated pair of these queries that moved most, over all its searches.
fn Model.ask(self, ranges: [Range], progress: [Text]) -> Screen {
  waiting = Set.of(@hits().map(hit => hit.pair))
    .keys()
    .filter(pair => ranges.any(range => range.query == pair.query))
    .filter(pair => @moved(pair) > 0 and not @given.has(pair))
    .sorted_by(pair => (-@moved(pair), pair.query[..], pair.listing[..]))
    .sorted_by(pair => -@moved(pair) * @searches(pair.query))
  pair = waiting[0]
  Screen { pair, phrases: [pair.query, pair.listing, "At most {waiting.size} question"] + progress }
}

pub fn Model.screen(self) -> Screen {
  if @has_seen_result {
    phrases = @report_lines().filter(line => not line.starts_with("Biggest loss: "))
    return Screen { pair: none, phrases }
  }

  ranges = @ranges()
  (least, most) = overall(ranges)
  if least.sign() != most.sign() { return @ask(ranges.filter(range => range.searches > 0), []) }

  undecided = ranges.filter(range => range.least.sign() != range.most.sign())
  if undecided.is_empty() { return Screen { pair: none, phrases: ["It's settled."] } }

  count = " {undecided.size.with_noun("query is", "queries are")} still undecided."
  if @keeps_rating { return @ask(undecided, [count]) }
  Screen { pair: none, phrases: ["It's settled.", count], undecided: undecided.size }
}

pub fn Model.press(edit self, key: Str, can_save: Bool) {
  if @has_seen_result { return }

  shown = @screen()
  match key {
    "0" | "1" | "2" | "3" => if can_save and shown.pair is some(pair) {
      @given[pair] = Rating(key[0] - '0')
      @rated_now.push(pair)
    }
    "u" => if can_save and @rated_now.pop() is some(pair) {
      @given.swap_remove(pair)
      (least, most) = overall(@ranges())
      if least.sign() != most.sign() { @keeps_rating = false }
    }
    "k" => if shown.undecided > 0 { @keeps_rating = true }
    "\r" => @has_seen_result = shown.pair is none
    else => {}
  }
}
