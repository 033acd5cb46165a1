// Chooses what to ask the reviewer.
import ./ratings { Pair, Ratings }
import ./score { Scale, Stake, bounds, is_open }

pub spec fn is_worth_asking(stake: Stake, so_far: Ratings) -> Bool {
  stake.swing != 0 and not so_far.has(stake.pair)
}

// Says that `one` comes no later than `other`. Neither swing's sign has a part in it.
pub spec fn goes_first(one: Stake, other: Stake) -> Bool {
  if one.swing.abs() != other.swing.abs() { return one.swing.abs() > other.swing.abs() }
  if one.pair.query != other.pair.query { return one.pair.query < other.pair.query }
  one.pair.listing <= other.pair.listing
}

// Says that `pair` is the first of those that are worth asking about.
pub spec fn is_next(pair: Pair, stakes: [Stake], so_far: Ratings) -> Bool {
  any chosen in stakes {
    chosen.pair == pair and is_worth_asking(chosen, so_far) and every stake in stakes {
      not is_worth_asking(stake, so_far) or goes_first(chosen, stake)
    }
  }
}

// Returns the unrated stake that can move the difference most. Ties go by query and listing id,
// because the order of `stakes` would tell the reviewer which version supplied a listing.
pub fn next(stakes: [Stake], so_far: Ratings) -> Stake? {
  claim (result is none) == every stake in stakes { stake.swing == 0 or so_far.has(stake.pair) }
  claim if result is some(chosen) {
    stakes.has(chosen) and chosen.swing != 0 and not so_far.has(chosen.pair)
  }

  claim if result is some(chosen) {
    every stake in stakes {
      so_far.has(stake.pair) or stake.swing.abs() <= chosen.swing.abs()
    }
  }

  claim if result is some(chosen) { is_next(chosen.pair, stakes, so_far) }

  remaining(stakes, so_far)
    .min_by(stake => (-stake.swing.abs(), stake.pair.query[..], stake.pair.listing[..]))
}

// Returns the stakes that are still worth asking about.
pub fn remaining(stakes: [Stake], so_far: Ratings) -> List<Stake> {
  claim result.size == stakes.count(stake => is_worth_asking(stake, so_far))

  stakes.filter(stake => stake.swing != 0 and not so_far.has(stake.pair))
}

pub proof fn never_run_out_early(stakes: [Stake], so_far: Ratings, scale: Scale) {
  claim if next(stakes, so_far) is none { bounds(stakes, so_far, scale).is_settled() }
}

pub proof fn open_has_a_question(stakes: [Stake], so_far: Ratings, scale: Scale) {
  claim if is_open(stakes, so_far, scale) {
    any stake in stakes { is_worth_asking(stake, so_far) }
  }
}
