// Lemmas that a sitting uses. It never runs out of questions early, and each rating lowers "At
// most", so that it covers every question before the sitting next stops.
import ../queries { are_all_decided, is_undecided, open_stakes, stakes_of }
import ../questions { is_next, is_worth_asking }
import ../ratings { Pair, Ratings, can_become }
import ../score { Scale, Stake, is_open }

pub proof fn open_has_a_question(stakes: [Stake], so_far: Ratings, scale: Scale) {
  claim if is_open(stakes, so_far, scale) {
    any stake in stakes { is_worth_asking(stake, so_far, scale) }
  }
}

// So after `k`, there's a question to ask until every query is decided.
pub proof fn undecided_has_a_question(stakes: [Stake], so_far: Ratings) {
  claim are_all_decided(stakes, so_far)
    or any stake in open_stakes(stakes, so_far) { is_worth_asking(stake, so_far, :one_search) }

  prove every query: Text {
    if is_undecided(stakes, query, so_far) {
      any stake in open_stakes(stakes, so_far) { is_worth_asking(stake, so_far, :one_search) }
    }
  } by {
    open_has_a_question(stakes_of(stakes, query), so_far, :one_search)
  }
}

// While the winner is open, "At most" counts over all the stakes.
pub proof fn at_most_falls_for_winner(
  stakes: [Stake],
  so_far: Ratings,
  later: Ratings,
  rated: Pair,
  scale: Scale,
) {
  require can_become(so_far, later), later.has(rated)

  claim if is_next(rated, stakes, so_far, scale) {
    stakes.count(stake => is_worth_asking(stake, later, scale))
      < stakes.count(stake => is_worth_asking(stake, so_far, scale))
  }
}

// After `k`, it counts over the undecided queries' stakes, and a rating can change which those are.
pub proof fn at_most_falls_after_k(stakes: [Stake], so_far: Ratings, later: Ratings, rated: Pair) {
  require can_become(so_far, later), later.has(rated)

  spec before =
    open_stakes(stakes, so_far).count(stake => is_worth_asking(stake, so_far, :one_search))
  spec after = open_stakes(stakes, later).count(stake => is_worth_asking(stake, later, :one_search))
  claim if is_next(rated, open_stakes(stakes, so_far), so_far, :one_search) { after < before }

  // No query joins the undecided ones.
  prove every query: Text {
    if is_undecided(stakes, query, later) { is_undecided(stakes, query, so_far) }
  } by {
    score.settled_stays_settled(stakes_of(stakes, query), so_far, later, :one_search)
  }

  // As counts over the same list, the two can be compared a stake at a time.
  prove before == stakes.count(stake => is_waiting(stake, stakes, so_far))
  prove after == stakes.count(stake => is_waiting(stake, stakes, later))
  prove every stake in stakes {
    if is_waiting(stake, stakes, later) { is_waiting(stake, stakes, so_far) }
  }

  prove if is_next(rated, open_stakes(stakes, so_far), so_far, :one_search) {
    any stake in stakes {
      is_waiting(stake, stakes, so_far) and not is_waiting(stake, stakes, later)
    }
  }
}

spec fn is_waiting(stake: Stake, stakes: [Stake], so_far: Ratings) -> Bool {
  is_undecided(stakes, stake.pair.query, so_far) and is_worth_asking(stake, so_far, :one_search)
}
