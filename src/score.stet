// The difference between the two versions' scores, and when its sign is settled. A difference is
// always the new version's score less the old one's.
import ./ranking { Position }
import ./ratings { Pair, Rating, Ratings, can_become, top_rating }
import ./traffic { Searches }

// `sign` is the way that a version's points move the difference.
pub table Version | sign: Int {
  old_search      | -1
  new_search      | 1
}

// What rides on one pair. Each point of its rating adds `swing` to the difference, for each of its
// query's searches. A position is none if that version didn't find the pair.
pub data Stake {
  pair: Pair,
  swing: Int,
  searches: Searches,
  old_position: Position? = none,
  new_position: Position? = none,
}

// The winner goes by all the searches, and each query's own range by one.
pub type Scale = all_searches | one_search

pub spec fn exact_swing(stake: Stake, scale: Scale) -> Int {
  if scale is :all_searches { stake.swing * stake.searches } else { stake.swing }
}

pub fn Stake.swing_over(self, scale: Scale) -> Int {
  claim result == exact_swing(self, scale)

  match scale {
    :all_searches => @swing * @searches
    :one_search => @swing
  }
}

// The lowest and the highest that the final difference can be.
pub data Bounds { worst: Int, best: Int }

pub type Verdict = new_wins | old_wins | tie | open

// The difference when the rating is over. A pair that `final` leaves out counts as rated 0.
pub spec fn difference(stakes: [Stake], final: Ratings, scale: Scale) -> Int {
  stakes.sum(stake => exact_swing(stake, scale) * (final.get(stake.pair) else 0))
}

// The rating that a pair has, or else the one that most helps this version.
pub spec fn extreme_rating(stake: Stake, so_far: Ratings, version: Version) -> Rating {
  so_far.get(stake.pair) else if stake.swing.sign() == version.sign { 3 } else { 0 }
}

pub spec fn lowest(stakes: [Stake], so_far: Ratings, scale: Scale) -> Int {
  stakes.sum(stake => exact_swing(stake, scale) * extreme_rating(stake, so_far, :old_search))
}

pub spec fn highest(stakes: [Stake], so_far: Ratings, scale: Scale) -> Int {
  stakes.sum(stake => exact_swing(stake, scale) * extreme_rating(stake, so_far, :new_search))
}

// Says whether the remaining ratings decide who is ahead.
pub spec fn is_open(stakes: [Stake], so_far: Ratings, scale: Scale) -> Bool {
  lowest(stakes, so_far, scale).sign() != highest(stakes, so_far, scale).sign()
}

pub spec fn has_each_pair_once(stakes: [Stake]) -> Bool {
  every i in 0..stakes.size {
    every j in 0..i { stakes[i].pair != stakes[j].pair }
  }
}

fn Stake.worst(self, so_far: Ratings, scale: Scale) -> Int {
  swing = @swing_over(scale)
  if so_far.get(@pair) is some(rating) { swing * rating } else { min(swing * top_rating, 0) }
}

fn Stake.best(self, so_far: Ratings, scale: Scale) -> Int {
  swing = @swing_over(scale)
  if so_far.get(@pair) is some(rating) { swing * rating } else { max(swing * top_rating, 0) }
}

pub fn bounds(stakes: [Stake], so_far: Ratings, scale: Scale) -> Bounds {
  // However the rest is rated, the final difference is within the bounds.
  claim every final: Ratings {
    if can_become(so_far, final) {
      result.worst <= difference(stakes, final, scale) <= result.best
    }
  }

  // They're only as far apart as the unrated pairs can move the difference.
  claim result.best - result.worst == stakes.sum(stake => if so_far.has(stake.pair) {
    0
  } else {
    3 * exact_swing(stake, scale).abs()
  })

  claim result.worst == lowest(stakes, so_far, scale)
    and result.best == highest(stakes, so_far, scale)
  claim result.is_settled() == not is_open(stakes, so_far, scale)

  var worst = 0, best = 0
  for stake in stakes {
    worst += stake.worst(so_far, scale)
    best += stake.best(so_far, scale)
  }

  Bounds { worst, best }
}

// A version that could still be held to a tie hasn't won.
pub fn Bounds.verdict(self) -> Verdict {
  if @worst > 0 { return :new_wins }
  if @best < 0 { return :old_wins }
  if @worst == 0 and @best == 0 { :tie } else { :open }
}

pub fn Bounds.is_settled(self) -> Bool { @verdict() is not :open }

pub proof fn settled_stays_settled(stakes: [Stake], so_far: Ratings, later: Ratings, scale: Scale) {
  require can_become(so_far, later)

  claim if is_open(stakes, later, scale) { is_open(stakes, so_far, scale) }

  // More ratings only narrow the range.
  prove lowest(stakes, so_far, scale) <= lowest(stakes, later, scale)
  prove lowest(stakes, later, scale) <= highest(stakes, later, scale)
  prove highest(stakes, later, scale) <= highest(stakes, so_far, scale)
}

// Rates the rest so as to help one version most. Only the proof below calls this.
fn rate_the_rest(stakes: [Stake], so_far: Ratings, version: Version) -> Ratings {
  proved require has_each_pair_once(stakes)

  claim can_become(so_far, result)
  claim every stake in stakes {
    result.get(stake.pair) == some(extreme_rating(stake, so_far, version))
  }

  var final = copy so_far
  for stake in stakes {
    if not so_far.has(stake.pair) {
      final[stake.pair] = if stake.swing.sign() == version.sign { top_rating } else { 0 }
    }
  }

  final
}

// Some ratings reach each bound. So a verdict is open only if two ways to finish really disagree,
// and no question is asked after the winner can't change.
pub proof fn bounds_are_reached(stakes: [Stake], so_far: Ratings, scale: Scale) {
  require has_each_pair_once(stakes)

  spec for_old = rate_the_rest(stakes, so_far, :old_search)
  spec for_new = rate_the_rest(stakes, so_far, :new_search)
  claim can_become(so_far, for_old)
    and difference(stakes, for_old, scale) == bounds(stakes, so_far, scale).worst
  claim can_become(so_far, for_new)
    and difference(stakes, for_new, scale) == bounds(stakes, so_far, scale).best
  claim bounds(stakes, so_far, scale).is_settled()
    == (difference(stakes, for_old, scale).sign() == difference(stakes, for_new, scale).sign())
}
