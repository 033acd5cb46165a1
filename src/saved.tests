import system { FakeDisk }

with Fs, Disk, FileInfo, FileControl = FakeDisk.new()

test "any ratings read back as they were written" (given: Ratings) {
  expect decode(encode(given)) == given
}

test "there are no ratings until some are saved" {
  expect load(".").is_empty()
  given: Ratings = Map.of_pairs([(Pair { query: "café \"chef\"", listing: "a" }, 2)])
  save(".", given)
  expect load(".") == given
}

test "a damaged file is refused" {
  damaged = each(
    "",
    "\{}",
    `{"ratings":[{"query":"q","listing":"a","rat`,
    `{"ratings":[{"query":"q","listing":"a","rating":4}]}`,
    `{"ratings":[{"query":"q","listing":"a","rating":-1}]}`,
    `{"ratings":[{"query":"q","listing":"a","rating":1,"note":"a save would drop this"}]}`,
  )
  expect decode(damaged) fails BadFile { name: "ratings.json", .. }
}

test "a pair can't have two ratings" {
  entry = `{"query":"q","listing":"a","rating":1}`
  expect decode("\{\"ratings\":[{entry},{entry}]}") fails BadFile {
    reason: `the listing "a" is rated twice for the query "q"`,
    ..,
  }
}
