// Chooses what to ask the reviewer.
import ./ratings { Pair, Ratings }
import ./score { Scale, Stake, exact_swing }

// Over all the searches, nothing is worth asking about a query that has none.
pub spec fn is_worth_asking(stake: Stake, so_far: Ratings, scale: Scale) -> Bool {
  stake.swing != 0 and (stake.searches > 0 or scale is :one_search) and not so_far.has(stake.pair)
}

// How far each point of a pair's rating moves the final difference, in either direction.
pub spec fn reach(stake: Stake) -> Int { stake.swing.abs() * stake.searches }

// Says that `one` comes no later than `other`. Neither swing's sign has a part in it.
pub spec fn goes_first(one: Stake, other: Stake) -> Bool {
  if reach(one) != reach(other) { return reach(one) > reach(other) }
  if one.swing.abs() != other.swing.abs() { return one.swing.abs() > other.swing.abs() }
  if one.pair.query != other.pair.query { return one.pair.query < other.pair.query }
  one.pair.listing <= other.pair.listing
}

// Says that `pair` is the first of those that are worth asking about.
pub spec fn is_next(pair: Pair, stakes: [Stake], so_far: Ratings, scale: Scale) -> Bool {
  any chosen in stakes {
    chosen.pair == pair and is_worth_asking(chosen, so_far, scale) and every stake in stakes {
      not is_worth_asking(stake, so_far, scale) or goes_first(chosen, stake)
    }
  }
}

// Returns the unrated stake that can move the final difference most. `scale` says which stakes
// matter, and doesn't change their order. The last ties go by query and listing id, because the
// order of `stakes` would tell the reviewer which version supplied a listing.
pub fn next(stakes: [Stake], so_far: Ratings, scale: Scale) -> Stake? {
  claim (result is none)
    == every stake in stakes { exact_swing(stake, scale) == 0 or so_far.has(stake.pair) }
  claim if result is some(chosen) {
    stakes.has(chosen) and exact_swing(chosen, scale) != 0 and not so_far.has(chosen.pair)
  }

  claim if result is some(chosen) {
    every stake in stakes { so_far.has(stake.pair) or reach(stake) <= reach(chosen) }
  }

  claim if result is some(chosen) { is_next(chosen.pair, stakes, so_far, scale) }

  stakes.filter(stake => is_left(stake, so_far, scale)).min_by(stake => {
    moved = stake.swing.abs()
    (-moved * stake.searches, -moved, stake.pair.query[..], stake.pair.listing[..])
  })
}

pub fn count_left(stakes: [Stake], so_far: Ratings, scale: Scale) -> Size {
  claim result == stakes.count(stake => is_worth_asking(stake, so_far, scale))

  stakes.count(stake => is_left(stake, so_far, scale))
}

fn is_left(stake: Stake, so_far: Ratings, scale: Scale) -> Bool {
  stake.swing != 0 and not so_far.has(stake.pair) and (scale is :one_search or stake.searches != 0)
}
