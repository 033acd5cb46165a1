import random
import ./model { Model }
import ./ranking { Hit, score_fits }
import ./ratings { Pair, Rating }
import ./samples {
  listings_of, random_counts, random_hits, random_ratings, ranked, study_of, traffic_of,
}
import ./score { Stake }

const even = Coverage { old_depth: 2, new_depth: 2, old_only: 0, new_only: 0 }

// Each row is a query, the swing of one of its listings, and that listing's rating. The
// positions are made up.
fn report_on(rows: [(Str, Int, Rating?)], covered: Coverage = even) -> Text {
  var stakes = List<Stake>(), so_far = Ratings()
  for at, (query, swing, rating) in rows {
    pair = Pair { query, listing: "{at}" }
    stakes.push(Stake { pair, swing, searches: 1, old_position: 1, new_position: 2 })
    if rating is some(given) { so_far[pair] = given }
  }

  listings = listings_of(stakes.map(stake => stake.pair.listing))
  full(study.made_up(listings, stakes, covered), so_far)
}

fn report_of(old_hits: [Hit], new_hits: [Hit], traffic: Traffic?, given: Ratings) -> Text {
  full(study_of(old_hits, new_hits, traffic: traffic), given)
}

test "the queries that got worse are listed apart from those that may have, worst first" {
  text = report_on([
    ("better", 900, 3),
    ("slightly worse", -1, 1),
    ("much worse", -20, 3),
    ("much worse", 4, none),
    ("same or worse", -2, none),
    ("same or better", 2, none),
    ("same", 0, none),
  ])
  expect text == """
    The new search did better.
    Final difference, new minus old: +2,633 to +2,657
    Not weighted by searches: there's no searches.csv
    Pairs rated: 3 of 7

    Queries that got worse: 2 of 6
      -60 to -48  much worse
        Biggest loss: -60 on 2 (2), rated 3, old position 1, new position 2
              -1  slightly worse
        Biggest loss: -1 on 1 (1), rated 1, old position 1, new position 2

    Queries that may be worse, and need more ratings: 1 of 6
      -6 to 0  same or worse

    """
}

test "the first line gives the verdict" {
  expect report_on([("q", -1, 1)]).starts_with("The old search did better.\n")
  expect report_on([("q", 1, 0)]).starts_with("The two searches tied.\n")
  expect report_on([("q", 1, none)]).starts_with("The winner isn't settled yet.\n")
}

test "it says so if nothing got worse" {
  expect report_on([("q", 1, 1)]).ends_with("\nQueries that got worse: 0 of 1\n")
}

test "the warnings about exports have commas, and change nothing else in the report" {
  uneven = Coverage { old_depth: 10_000, new_depth: 1000, old_only: 1234, new_only: 56_789 }
  warnings = """
    Check the exports. Deepest position: old 10,000, new 1,000.
    Check the exports. Queries in one file only: old 1,234, new 56,789.

    """
  rows: [(Str, Int, Rating?)] = [("q", -1, 1)]
  expect report_on(rows, uneven) == report_on(rows).replace("1\n\n", "1\n{warnings}\n")
}

test "a query can't send codes to the terminal" {
  expect not report_on([("\x1b[2J", -1, 1)]).contains("\x1b")
}

test "a title and an id are cleaned just as a query is" {
  odd = each("\n", "\r\n", "\t", "\x1b", "\x7f", "\u{85}", "\u{2028}", "\u{202e}", "\u{200e}", "é")
  name = "a{odd}b"
  hits = ranked(name, [name])
  lines = report_of(hits, [], none, Map.of_pairs([(hits[0].pair, Rating(1))])).lines().last_items(2)
  shown = lines[0].strip_prefix("  -1  ") else panic("the row is broken")
  expect lines[1]
    == "    Biggest loss: -1 on {shown} ({shown}), rated 1, old position 1, not in new"
  expect shown.chars.all(c => not c.is_unsafe_to_print())
}

test "every line and range agrees with trying every remaining rating" (seed: u64) {
  var rng = random.new(seed)
  old_hits = random_hits(edit rng, 4, 4)
  new_hits = random_hits(edit rng, 4, 4)
  given = random_ratings(edit rng, 4, 4)

  for traffic in [none, some(random_counts(edit rng, old_hits + new_hits))] {
    lines =
      report_of(old_hits, new_hits, traffic, given).lines().filter(line => not line.is_blank())
    expect lines.map(line => "{line.trim()}")
      == Model { old_hits, new_hits, given, traffic }.report_lines()
  }
}

// Returns each list's title, and then its queries in alphabetical order.
fn listed_queries(text: Str) -> List<List<Text>> {
  text.split_text("\n\n").list()[1..].map(list => {
    rows = list.lines().filter_map(line => line.cut_text("  query ").1)
    ["{list.lines()[0]}"] + rows.map(row => "{row}").sorted()
  })
}

test "the counts never change which queries are worse or may be" (seed: u64) {
  var rng = random.new(seed)
  old_hits = random_hits(edit rng, 8, 6)
  new_hits = random_hits(edit rng, 8, 6)
  given = random_ratings(edit rng, 8, 6)
  traffic = random_counts(edit rng, old_hits + new_hits)
  expect listed_queries(report_of(old_hits, new_hits, traffic, given))
    == listed_queries(report_of(old_hits, new_hits, none, given))
}

// Returns each query that has a line for its biggest loss, with that line.
fn loss_lines(text: Str) -> Map<Text, Text> {
  var by_query = Map<Text, Text>()
  lines = text.lines()
  for at, line in lines {
    if not line.starts_with("    Biggest loss: ") { continue }
    query = lines[at - 1].cut_text("  query ").1 else panic("the line isn't under a row")
    by_query[query] = line
  }

  by_query
}

test "the counts never change a query's biggest loss" (seed: u64) {
  var rng = random.new(seed)
  old_hits = random_hits(edit rng, 8, 12)
  new_hits = random_hits(edit rng, 8, 12)
  given = random_ratings(edit rng, 8, 12)
  plain = report_of(old_hits, new_hits, none, given)
  weighted = report_of(old_hits, new_hits, random_counts(edit rng, old_hits + new_hits), given)
  expect loss_lines(weighted) == loss_lines(plain)
  expect plain.contains("Queries that got worse: {loss_lines(plain).size} of ")
}

test "the winner goes by the searches, and each query's range by a single one" {
  old_hits = ranked("chef", ["a"]) + ranked("nurse", ["b"])
  new_hits = ranked("chef", ["b"]) + ranked("nurse", ["a"])
  given: Ratings =
    Map.of(old_hits + new_hits, hit => (hit.pair, if hit.pair.listing == "b" { 3 } else { 0 }))
  text = report_of(old_hits, new_hits, traffic_of([("chef", 2), ("nurse", 100)]), given)
  expect text.starts_with("The old search did better.\nFinal difference, new minus old: -294\n")
  expect text.contains("Queries that got worse: 1 of 2\n  -3  100 searches  nurse\n")
}

test "the largest score that's accepted is reported exactly" {
  hits = ranked("chef", ["a"])
  traffic = traffic_of([("chef", 333_333_333_333_333_333)])
  expect score_fits(hits, 1, traffic)

  (given, difference) = each(
    (Ratings(), "-999,999,999,999,999,999 to +999,999,999,999,999,999"),
    (Map.of_pairs([(hits[0].pair, Rating(3))]), "-999,999,999,999,999,999 to 0"),
  )
  expect report_of(hits, ranked("chef", ["b"]), traffic, given).contains("old: {difference}\n")
}

test "only a list that has rows ends with their searches" {
  text = report_of(ranked("chef", ["a"]), ranked("chef", ["b"]), traffic_of([("chef", 1)]), Map())
  expect text == """
    The winner isn't settled yet.
    Final difference, new minus old: -3 to +3
    Weighted by searches: 1 of the 1 in searches.csv
    Pairs rated: 0 of 2

    Queries that got worse: 0 of 1

    Queries that may be worse, and need more ratings: 1 of 1
      -3 to +3  1 search  chef
      Together: 1 of 1 search

    """
}
