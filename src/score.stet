// The difference between the two versions' scores, and when its sign is settled. A difference is
// always the new version's score less the old one's.
import ./ratings { Pair, Ratings, can_become, top_rating }

// What rides on one pair. Each point of its rating adds `swing` to the difference.
pub data Stake { pair: Pair, swing: Int }

// The lowest and the highest that the final difference can be.
pub data Bounds { worst: Int, best: Int }

pub type Verdict = new_wins | old_wins | tie | open

// The difference when the rating is over. A pair that `final` leaves out counts as rated 0.
pub spec fn difference(stakes: [Stake], final: Ratings) -> Int {
  stakes.sum(stake => stake.swing * (final.get(stake.pair) else 0))
}

fn Stake.worst(self, so_far: Ratings) -> Int {
  if so_far.get(@pair) is some(rating) { @swing * rating } else { min(@swing * top_rating, 0) }
}

fn Stake.best(self, so_far: Ratings) -> Int {
  if so_far.get(@pair) is some(rating) { @swing * rating } else { max(@swing * top_rating, 0) }
}

pub fn bounds(stakes: [Stake], so_far: Ratings) -> Bounds {
  // However the rest is rated, the final difference is within the bounds.
  claim every final: Ratings {
    if can_become(so_far, final) { result.worst <= difference(stakes, final) <= result.best }
  }

  // They're only as far apart as the unrated pairs can move the difference.
  claim result.best - result.worst
    == stakes.sum(stake => if so_far.has(stake.pair) { 0 } else { 3 * stake.swing.abs() })

  var worst = 0, best = 0
  for stake in stakes {
    worst += stake.worst(so_far)
    best += stake.best(so_far)
  }

  Bounds { worst, best }
}

// A version that could still be held to a tie hasn't won.
pub fn Bounds.verdict(self) -> Verdict {
  if @worst > 0 { return :new_wins }
  if @best < 0 { return :old_wins }
  if @worst == 0 and @best == 0 { :tie } else { :open }
}

pub fn Bounds.is_settled(self) -> Bool { @verdict() is not :open }

// Returns the bounds from the side of whichever version has the better prospects.
pub fn Bounds.for_leader(self) -> Bounds {
  if @best >= -@worst { self } else { @mirrored() }
}

fn Bounds.mirrored(self) -> Bounds { Bounds { worst: -@best, best: -@worst } }

pub proof fn leader_is_anonymous(one: Bounds, swapped: Bounds) {
  require swapped.worst == -one.best and swapped.best == -one.worst

  claim one.for_leader() == swapped.for_leader()
}
