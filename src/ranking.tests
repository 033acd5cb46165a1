import ./samples { ranked, traffic_of }

test "a score fits up to the limit, counting every query" {
  hits = ranked("chef", ["a", "b"]) + ranked("nurse", ["a"])

  // With every rating 3, these score 15 and 12 a search, and 999,999,999,999,999,999 in all.
  expect score_fits(hits, 2, traffic_of([("chef", 66_666_666_666_666_665), ("nurse", 2)]))
  expect not score_fits(hits, 2, traffic_of([("chef", 66_666_666_666_666_666), ("nurse", 1)]))
}

test "a score that's too large for an Int doesn't stop the check" {
  expect not score_fits(ranked("chef", ["a"]), 10_000, traffic_of([("chef", Int.max_value())]))
}
