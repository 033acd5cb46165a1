// Proofs that nothing which a question is made from changes if the two versions change places.
// Their stakes then have opposite swings, and come in another order.
import ../comparison { compare }
import ../queries { counts_undecided, is_undecided, open_stakes, stakes_of }
import ../questions { is_next, is_worth_asking }
import ../ranking { Hit }
import ../ratings { Pair, Ratings }
import ../score { Scale, Stake, exact_swing, has_each_pair_once, highest, is_open, lowest }
import ../traffic { Traffic }

spec fn is_opposite(x: Stake, y: Stake) -> Bool {
  x.pair == y.pair and x.swing == -y.swing and x.searches == y.searches
}

spec fn has_opposites_in(one: [Stake], other: [Stake]) -> Bool {
  every x in one {
    any y in other { is_opposite(x, y) }
  }
}

pub spec fn are_mirrored(one: [Stake], other: [Stake]) -> Bool {
  has_each_pair_once(one)
    and has_each_pair_once(other)
    and has_opposites_in(one, other)
    and has_opposites_in(other, one)
}

pub proof fn swapping_mirrors(first: [Hit], second: [Hit], traffic: Traffic?) {
  claim are_mirrored(compare(first, second, traffic), compare(second, first, traffic))
}

// Takes a stake and its opposite out of the two sums, until none is left.
proof fn same_sum(one: [Stake], other: [Stake], f: fn(Stake) -> Int, g: fn(Stake) -> Int) {
  require are_mirrored(one, other)
  require every x in one {
    every y in other { not is_opposite(x, y) or f(x) == g(y) }
  }

  decreases one.size

  claim one.sum(f) == other.sum(g)

  if one.size > 0 {
    last = one.size - 1
    if other.find_where(y => is_opposite(one[last], y)) is some(at) {
      still_mirrored(one, other, last, at)
      same_sum(one.without(last), other.without(at), f, g)
    }
  }
}

proof fn still_mirrored(one: [Stake], other: [Stake], i: Int, j: Int) {
  require are_mirrored(one, other), 0 <= i < one.size, 0 <= j < other.size
  require is_opposite(one[i], other[j])

  claim are_mirrored(one.without(i), other.without(j))
}

pub proof fn bounds_are_mirrored(one: [Stake], other: [Stake], so_far: Ratings, scale: Scale) {
  require are_mirrored(one, other)

  claim lowest(one, so_far, scale) == -highest(other, so_far, scale)
  claim highest(one, so_far, scale) == -lowest(other, so_far, scale)
  claim is_open(one, so_far, scale) == is_open(other, so_far, scale)

  same_sum(
    one,
    other,
    x => exact_swing(x, scale) * score.extreme_rating(x, so_far, :old_search),
    y => -(exact_swing(y, scale) * score.extreme_rating(y, so_far, :new_search)),
  )
  same_sum(
    one,
    other,
    x => exact_swing(x, scale) * score.extreme_rating(x, so_far, :new_search),
    y => -(exact_swing(y, scale) * score.extreme_rating(y, so_far, :old_search)),
  )
}

pub proof fn same_question(
  one: [Stake],
  other: [Stake],
  so_far: Ratings,
  scale: Scale,
  a: Pair,
  b: Pair,
) {
  require are_mirrored(one, other), is_next(a, one, so_far, scale), is_next(b, other, so_far, scale)

  claim a == b
  claim one.count(x => is_worth_asking(x, so_far, scale))
    == other.count(y => is_worth_asking(y, so_far, scale))

  same_sum(
    one,
    other,
    x => if is_worth_asking(x, so_far, scale) { 1 } else { 0 },
    y => if is_worth_asking(y, so_far, scale) { 1 } else { 0 },
  )
}

proof fn filters_are_mirrored(
  one: [Stake],
  other: [Stake],
  f: fn(Stake) -> Bool,
  g: fn(Stake) -> Bool,
) {
  require are_mirrored(one, other)
  require every x in one {
    every y in other { not is_opposite(x, y) or f(x) == g(y) }
  }

  claim are_mirrored(one.filter(f), other.filter(g))
}

proof fn same_query_status(one: [Stake], other: [Stake], so_far: Ratings, query: Text) {
  require are_mirrored(one, other)

  claim is_undecided(one, query, so_far) == is_undecided(other, query, so_far)

  // One query's stakes are mirrored too, so the same holds of them as of the whole study.
  filters_are_mirrored(one, other, x => x.pair.query == query, y => y.pair.query == query)
  bounds_are_mirrored(stakes_of(one, query), stakes_of(other, query), so_far, :one_search)
}

pub proof fn same_undecided(one: [Stake], other: [Stake], so_far: Ratings) {
  require are_mirrored(one, other)

  claim every query: Text {
    is_undecided(one, query, so_far) == is_undecided(other, query, so_far)
  }

  claim are_mirrored(open_stakes(one, so_far), open_stakes(other, so_far))

  prove every query: Text {
    is_undecided(one, query, so_far) == is_undecided(other, query, so_far)
  } by {
    same_query_status(one, other, so_far, query)
  }

  filters_are_mirrored(
    one,
    other,
    x => is_undecided(one, x.pair.query, so_far),
    y => is_undecided(other, y.pair.query, so_far),
  )
}

pub proof fn same_count(one: [Stake], other: [Stake], so_far: Ratings, a: Int, b: Int) {
  require are_mirrored(one, other),
    counts_undecided(a, one, so_far),
    counts_undecided(b, other, so_far)

  claim a == b

  same_undecided(one, other, so_far)
}
