import ./ratings { Pair }

fn stake_of(query: Str, listing: Str, swing: Int, searches: Size = 1) -> Stake {
  Stake { pair: Pair { query, listing }, swing, searches }
}

// Answers every question, and returns them in the order that they were asked.
fn asked(stakes: [Stake], scale: Scale = :all_searches) -> Text {
  var so_far = Ratings()
  while next(stakes, so_far, scale) is some(stake) { so_far[stake.pair] = 0 }
  so_far.keys().map(pair => "{pair.query} {pair.listing}").join(", ")
}

test "the largest swing comes first, whichever version it favors" {
  expect asked([stake_of("q", "a", 3), stake_of("q", "b", -8), stake_of("q", "c", 5)])
    == "q b, q c, q a"
}

test "a listing that both versions place alike is never asked about" {
  expect asked([stake_of("q", "a", 0), stake_of("q", "b", 1)]) == "q b"
}

test "ties don't follow the version or the order of the input" (sign: Bool) {
  swing = if sign { 4 } else { -4 }
  stakes = [stake_of("r", "a", swing), stake_of("q", "c", swing), stake_of("q", "b", -swing)]
  expect asked(stakes) == "q b, q c, r a"
  expect asked(stakes.reversed()) == "q b, q c, r a"
}

test "a swing counts once for each search, and a tie goes to the larger swing" {
  stakes = [
    stake_of("q", "a", 1, 12),
    stake_of("r", "a", -4, 3),
    stake_of("s", "a", 9),
    stake_of("t", "a", -2, 7),
  ]
  expect asked(stakes, each(Scale.all)) == "t a, r a, q a, s a"
}

test "a query with no searches is asked about only for its own sake, and last" {
  stakes = [stake_of("q", "a", 4, 0), stake_of("q", "b", -9, 0), stake_of("r", "a", 1)]
  expect asked(stakes, :all_searches) == "r a"
  expect asked(stakes, :one_search) == "r a, q b, q a"
}
