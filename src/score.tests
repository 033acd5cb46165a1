const promoted = Pair { query: "nurse", listing: "a" }
const demoted = Pair { query: "nurse", listing: "b" }

fn bounds_after(given: [(Pair, ratings.Rating)], scale: Scale = :one_search) -> Bounds {
  stakes = [
    Stake { pair: promoted, swing: 5, searches: 10 },
    Stake { pair: demoted, swing: -2, searches: 10 },
  ]
  bounds(stakes, Map.of_pairs(given), scale)
}

test "each rating narrows the bounds, until they meet" {
  expect bounds_after([]) == Bounds { worst: -6, best: 15 }
  expect bounds_after([(promoted, 2)]) == Bounds { worst: 4, best: 10 }
  expect bounds_after([(demoted, 1)]) == Bounds { worst: -2, best: 13 }
  expect bounds_after([(promoted, 2), (demoted, 1)]) == Bounds { worst: 8, best: 8 }
}

test "over all the searches, each stake counts once for each" {
  expect bounds_after([], :all_searches) == Bounds { worst: -60, best: 150 }
  expect bounds_after([(promoted, 2)], :all_searches) == Bounds { worst: 40, best: 100 }
}

test "one point is enough to win, but a possible tie isn't" {
  expect Bounds { worst: 1, best: 9 }.verdict() == :new_wins
  expect Bounds { worst: -9, best: -1 }.verdict() == :old_wins
  expect Bounds { worst: 0, best: 9 }.verdict() == :open
  expect Bounds { worst: -9, best: 0 }.verdict() == :open
  expect Bounds { worst: -1, best: 1 }.verdict() == :open
}

test "with nothing at stake, it's a tie" {
  expect bounds([], Map(), :all_searches).verdict() == :tie
}
