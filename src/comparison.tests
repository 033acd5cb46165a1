import ./samples { ranked }

fn swings_of(old_hits: [Hit], new_hits: [Hit]) -> Text {
  stakes = compare(old_hits, new_hits, none)
  stakes.map(stake => "{stake.pair.query} {stake.pair.listing} {stake.swing}").sorted().join(", ")
}

test "a listing that both versions found has one stake" {
  expect swings_of(ranked("chef", ["a", "b", "c"]), ranked("chef", ["c", "b", "d"]))
    == "chef a -9, chef b 0, chef c 8, chef d 1"
}

test "a listing has a separate stake for each query" {
  expect swings_of(ranked("chef", ["a"]), ranked("cook", ["a"])) == "chef a -1, cook a 1"
}

test "a short list uses the same weights as a long one" {
  expect swings_of(ranked("chef", ["a", "b", "c"]), ranked("chef", ["a"]))
    == "chef a 0, chef b -4, chef c -1"
}

test "a stake has its listing's position in each version, for its own query" {
  old_hits = ranked("chef", ["a", "b"]) + ranked("cook", ["b"])
  stakes = compare(old_hits, ranked("chef", ["b", "c"]), none)
    .sorted_by(stake => (stake.pair.query[..], stake.pair.listing[..]))
  expect stakes.map(stake => stake.old_position) == [1, 2, none, 1]
  expect stakes.map(stake => stake.new_position) == [none, 1, 2, none]
}

expect compare([], [], none).is_empty()
