// One version's search results, and what each position is worth.
import ./ratings { Pair, Ratings, top_rating }
import ./traffic { Traffic, searches_of }

// The limit keeps the score of a single search far inside an Int, for as many results as fit in
// memory.
pub type Position = Int where 1 <= it <= 10_000

// This does the same for a score that's weighted by searches.
pub const max_score = 1_000_000_000_000_000_000

pub data Hit { pair: Pair, position: Position }

// Returns the deepest position that's used, or 0 if there are no hits.
pub fn depth(hits: [Hit]) -> Int {
  claim every hit in hits { hit.position <= result }
  claim result == 0 or any hit in hits { hit.position == result }

  var deepest = 0
  for hit in hits { deepest = max(deepest, hit.position) }
  deepest
}

// With ten positions the weights are 100, 81, 64, … 4, 1. Squares are whole numbers that never
// level off at any depth, and they make a move near the top count for more than one near the
// bottom.
pub fn weight(position: Position, deepest: Int) -> Int {
  require position <= deepest

  claim result == exact_weight(position, deepest)

  height = deepest - position + 1
  height * height
}

pub spec fn exact_weight(position: Int, deepest: Int) -> Int {
  (deepest + 1 - position) * (deepest + 1 - position)
}

// The weight that a version gives a pair, which is 0 if it didn't find it.
pub spec fn weight_given(hits: [Hit], deepest: Int, pair: Pair) -> Int {
  hits.sum(hit => if hit.pair == pair { exact_weight(hit.position, deepest) } else { 0 })
}

// What each unit of a pair's weight adds to a score. A pair that `final` leaves out counts as rated
// 0.
pub spec fn worth(pair: Pair, traffic: Traffic?, final: Ratings) -> Int {
  opaque

  searches_of(traffic, pair.query) * (final.get(pair) else 0)
}

// A version's score when the rating is over.
pub spec fn final_score(hits: [Hit], deepest: Int, traffic: Traffic?, final: Ratings) -> Int {
  hits.sum(hit => exact_weight(hit.position, deepest) * worth(hit.pair, traffic, final))
}

// A version's score with every rating 3.
pub spec fn top_score(hits: [Hit], deepest: Int, traffic: Traffic?) -> Int {
  hits.sum(hit => 3 * exact_weight(hit.position, deepest) * searches_of(traffic, hit.pair.query))
}

pub fn score_fits(hits: [Hit], deepest: Int, traffic: Traffic?) -> Bool {
  claim result == (top_score(hits, deepest, traffic) <= 1_000_000_000_000_000_000)

  var room = max_score
  for at, hit in hits {
    invariant 0 <= room and room == max_score - top_score(hits[..at], deepest, traffic)

    per_search = top_rating * weight(hit.position, deepest)
    part = per_search.checked_mul(searches_of(traffic, hit.pair.query)) else return false
    if part > room { return false }
    room -= part
  }

  true
}

// So if both versions' scores fit, they and their difference do under any ratings.
pub proof fn no_score_is_above_the_top(
  hits: [Hit],
  deepest: Int,
  traffic: Traffic?,
  final: Ratings,
) {
  require every hit in hits { hit.position <= deepest }

  claim 0 <= final_score(hits, deepest, traffic, final) <= top_score(hits, deepest, traffic)
}

pub proof fn higher_counts_for_more(higher: Position, lower: Position, deepest: Position) {
  require higher < lower <= deepest

  claim weight(higher, deepest) > weight(lower, deepest) > 0
}

expect weight(1, 10) == 100 and weight(2, 10) == 81 and weight(10, 10) == 1
