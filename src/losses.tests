import ./comparison { compare }
import ./ratings { Pair }
import ./samples { ranked }

fn biggest_of(old_ids: [Str], new_ids: [Str], rated: [(Str, Rating)]) -> Loss? {
  biggest(
    compare(ranked("chef", old_ids), ranked("chef", new_ids), none),
    Map.of(rated, ((listing, rating)) => (Pair { query: "chef", listing }, rating)),
  )
}

test "the points decide, and not the move or the rating alone" {
  // These lose 16, 9, 4 and 1 in weight.
  expect biggest_of(["a", "b", "c", "d"], [], [("a", 1), ("b", 2), ("c", 3), ("d", 3)])
    == Loss { listing: "b", points: -18, rating: 2, old_position: 2, new_position: none }
}

test "an unrated listing is passed over, however much it might cost" {
  expect biggest_of(["a", "b", "c"], ["c", "d", "b"], [("b", 1)])
    == Loss { listing: "b", points: -3, rating: 1, old_position: 2, new_position: 3 }
}

test "of two that cost the same, the first by id is chosen, wherever it stood" {
  (first, second) = each(("10", "9"), ("Z", "a"), ("a", "ab"), ("z", "é"))
  (higher, lower) = each((first, second), (second, first))
  loss = biggest_of([higher, lower, "x"], ["x", "y", higher], [(higher, 1), (lower, 2)])
  expect loss?.listing == first and loss?.points == -8
}

test "a listing that rose, stayed or doesn't fit is no loss" {
  expect biggest_of(["a", "b", "c"], ["c", "b", "a"], [("a", 0), ("b", 3), ("c", 3)]) is none
  expect biggest_of([], [], []) is none
}
