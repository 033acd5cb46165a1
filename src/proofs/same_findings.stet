// Lemmas for `counts_change_no_finding`. Stakes that differ only in their searches give each query
// the same range and the same biggest loss.
import ../losses { Loss }
import ../queries { findings, stakes_of }
import ../ratings { Ratings }
import ../score { Stake, has_each_pair_once, highest, lowest }

pub spec fn differ_only_in_searches(one: [Stake], other: [Stake]) -> Bool {
  one.size == other.size and every at in 0..one.size {
    one[at].pair == other[at].pair
      and one[at].swing == other[at].swing
      and one[at].old_position == other[at].old_position
      and one[at].new_position == other[at].new_position
  }
}

proof fn same_range(one: [Stake], other: [Stake], so_far: Ratings, query: Text) {
  require differ_only_in_searches(one, other)

  decreases one.size

  claim lowest(stakes_of(one, query), so_far, :one_search)
    == lowest(stakes_of(other, query), so_far, :one_search)
  claim highest(stakes_of(one, query), so_far, :one_search)
    == highest(stakes_of(other, query), so_far, :one_search)

  if one.size > 0 {
    same_range(one[..one.size - 1], other[..one.size - 1], so_far, query)
  }
}

// Ties go by id, so only one loss can be a query's biggest.
proof fn same_loss(one: [Stake], other: [Stake], so_far: Ratings, query: Text) {
  require differ_only_in_searches(one, other), has_each_pair_once(one)

  claim every a: Loss, b: Loss {
    if losses.is_biggest(a, stakes_of(one, query), so_far)
        and losses.is_biggest(b, stakes_of(other, query), so_far) {
      a == b
    }
  }
}

pub proof fn same_findings(one: [Stake], other: [Stake], so_far: Ratings) {
  require differ_only_in_searches(one, other), has_each_pair_once(one)

  spec these = findings(one, so_far)
  spec those = findings(other, so_far)
  claim every finding in these { those.has(finding) }

  prove every finding in these {
    any stake in one { stake.pair.query == finding.query }
  }

  prove every finding in these {
    any stake in other { stake.pair.query == finding.query }
  }

  prove every finding in these {
    every that in those { that.query != finding.query or that.change == finding.change }
  } by {
    same_range(one, other, so_far, finding.query)
  }

  prove every finding in these {
    every that in those {
      that.query != finding.query or that.biggest_loss == finding.biggest_loss
    }
  } by {
    same_loss(one, other, so_far, finding.query)
  }
}
