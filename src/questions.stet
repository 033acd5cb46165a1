// Chooses what to ask the reviewer.
import ./ratings { Ratings }
import ./score { Stake, bounds }

// Returns the unrated stake that can move the difference most. Ties go by query and listing id,
// because the order of `stakes` would tell the reviewer which version supplied a listing.
pub fn next(stakes: [Stake], so_far: Ratings) -> Stake? {
  claim (result is none) == every stake in stakes { stake.swing == 0 or so_far.has(stake.pair) }
  claim if result is some(chosen) {
    stakes.has(chosen) and chosen.swing != 0 and not so_far.has(chosen.pair)
  }

  claim if result is some(chosen) {
    every stake in stakes {
      so_far.has(stake.pair) or stake.swing.abs() <= chosen.swing.abs()
    }
  }

  remaining(stakes, so_far)
    .min_by(stake => (-stake.swing.abs(), stake.pair.query[..], stake.pair.listing[..]))
}

// Returns the stakes that are still worth asking about.
pub fn remaining(stakes: [Stake], so_far: Ratings) -> List<Stake> {
  stakes.filter(stake => stake.swing != 0 and not so_far.has(stake.pair))
}

pub proof fn never_run_out_early(stakes: [Stake], so_far: Ratings) {
  claim if next(stakes, so_far) is none { bounds(stakes, so_far).is_settled() }
}
