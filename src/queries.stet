// How each query did by itself, in a single search.
import ./comparison { compare }
import ./losses { Loss }
import ./ranking { Hit, depth, weight_given }
import ./ratings { Pair, Ratings, can_become }
import ./score { Bounds, Stake, bounds, difference, has_each_pair_once, highest, is_open, lowest }
import ./traffic { Traffic }

// Only a query that's known to be worse has a biggest loss.
pub data Finding { query: Text, change: Bounds, biggest_loss: Loss? }

pub spec fn stakes_of(stakes: [Stake], query: Text) -> [Stake] {
  stakes.filter(stake => stake.pair.query == query)
}

spec fn final_change(stakes: [Stake], query: Text, final: Ratings) -> Int {
  difference(stakes_of(stakes, query), final, :one_search)
}

// Says that a query isn't yet known to be better, worse or the same.
pub spec fn is_undecided(stakes: [Stake], query: Text, so_far: Ratings) -> Bool {
  is_open(stakes_of(stakes, query), so_far, :one_search)
}

pub spec fn are_all_decided(stakes: [Stake], so_far: Ratings) -> Bool {
  every query: Text { not is_undecided(stakes, query, so_far) }
}

// Says that just `count` queries are undecided.
pub spec fn counts_undecided(count: Int, stakes: [Stake], so_far: Ratings) -> Bool {
  any open: Set<Text> {
    open.size == count
      and every query: Text { open.has(query) == is_undecided(stakes, query, so_far) }
  }
}

// The stakes of the undecided queries.
pub spec fn open_stakes(stakes: [Stake], so_far: Ratings) -> [Stake] {
  stakes.filter(stake => is_undecided(stakes, stake.pair.query, so_far))
}

pub fn Finding.is_worse(self) -> Bool { @change.best < 0 }

pub fn Finding.may_be_worse(self) -> Bool { @change.worst < 0 and not @is_worse() }

pub fn findings(stakes: [Stake], so_far: Ratings) -> List<Finding> {
  // No query is left out.
  claim every stake in stakes {
    any finding in result { finding.query == stake.pair.query }
  }

  claim every finding in result {
    finding.change
      == bounds(stakes.filter(stake => stake.pair.query == finding.query), so_far, :one_search)
  }

  claim every finding in result {
    finding.change.is_settled() == not is_undecided(stakes, finding.query, so_far)
  }

  claim every finding in result { (finding.biggest_loss is not none) == finding.is_worse() }
  claim every finding in result {
    if finding.biggest_loss is some(loss) {
      losses.is_biggest(loss, stakes_of(stakes, finding.query), so_far)
    }
  }

  by_query = stakes.group_by(stake => stake.pair.query).entry_list()
  by_query.map(group => finding_for(group.key, group.value, so_far))
}

fn finding_for(query: Text, stakes: [Stake], so_far: Ratings) -> Finding {
  var finding = Finding { query, change: bounds(stakes, so_far, :one_search), biggest_loss: none }
  if finding.is_worse() { finding.biggest_loss = losses.biggest(stakes, so_far) }
  finding
}

// Asking only about the queries that may be worse would tell the reviewer which way their ratings
// had counted, so this has those that may be better too.
pub fn undecided(stakes: [Stake], so_far: Ratings) -> Set<Text> {
  claim every query: Text { result.has(query) == is_undecided(stakes, query, so_far) }
  claim counts_undecided(result.size, stakes, so_far)
  claim result.is_empty() == are_all_decided(stakes, so_far)

  all = findings(stakes, so_far)
  prove every query: Text {
    if is_undecided(stakes, query, so_far) {
      any finding in all { finding.query == query }
    }
  }

  open = all.filter(finding => not finding.change.is_settled())
  Set.of(open.map(finding => finding.query))
}

// No query is blamed wrongly, and none that ends up worse goes unmentioned.
pub proof fn findings_stand(stakes: [Stake], so_far: Ratings, final: Ratings) {
  require can_become(so_far, final)

  claim every finding in findings(stakes, so_far) {
    if final_change(stakes, finding.query, final) < 0 {
      finding.is_worse() or finding.may_be_worse()
    } else {
      not finding.is_worse()
    }
  }
}

// A query that's known to be worse always has a listing to name. It's been rated for that query,
// and no rated listing cost the query more. This is in terms of each version's own weights, so it
// doesn't take the stakes on trust.
pub proof fn the_costliest_is_named(
  old_hits: [Hit],
  new_hits: [Hit],
  traffic: Traffic?,
  so_far: Ratings,
  finding: Finding,
) {
  spec stakes = compare(old_hits, new_hits, traffic)

  require findings(stakes, so_far).has(finding), finding.is_worse()

  spec deepest = max(depth(old_hits), depth(new_hits))
  claim finding.biggest_loss is not none
  claim if finding.biggest_loss is some(loss) {
    named = Pair { query: finding.query, listing: loss.listing }
    so_far.get(named) == some(loss.rating)
      and loss.points == points(old_hits, new_hits, deepest, named, loss.rating)
  }

  claim if finding.biggest_loss is some(loss) {
    every pair, rating in so_far {
      if pair.query == finding.query {
        points(old_hits, new_hits, deepest, pair, rating) >= loss.points
      }
    }
  }

  if finding.biggest_loss is some(loss) {
    prove every stake in stakes {
      stake.pair.query != finding.query
        or stake.swing * (so_far.get(stake.pair) else 0) >= loss.points
    }

    prove every pair, rating in so_far {
      if pair.query == finding.query {
        points(old_hits, new_hits, deepest, pair, rating) >= loss.points
      }
    } by {
      if stakes.find_where(stake => stake.pair == pair) is some(at) {
        // A pair's stake gives its points.
        prove points(old_hits, new_hits, deepest, pair, rating) == stakes[at].swing * rating
      } else {
        // A saved rating that has no stake is for a pair in neither version, so it costs nothing.
        prove weight_given(old_hits, deepest, pair) == 0
          and weight_given(new_hits, deepest, pair) == 0
      }
    }
  }
}

spec fn points(old_hits: [Hit], new_hits: [Hit], deepest: Int, pair: Pair, rating: Int) -> Int {
  rating * weight_given(new_hits, deepest, pair) - rating * weight_given(old_hits, deepest, pair)
}

// Once no query is undecided, the ones that are classed as worse are exactly those that end up so.
pub proof fn no_doubt_is_left(stakes: [Stake], so_far: Ratings, final: Ratings) {
  require can_become(so_far, final)
  require are_all_decided(stakes, so_far)

  claim every finding in findings(stakes, so_far) {
    not finding.may_be_worse()
      and finding.is_worse() == (final_change(stakes, finding.query, final) < 0)
  }
}

// Whatever the counts, each query has the range and the biggest loss that it would have without
// them. So they can't change which queries are worse, or may be.
pub proof fn counts_change_no_finding(
  old_hits: [Hit],
  new_hits: [Hit],
  traffic: Traffic?,
  so_far: Ratings,
) {
  spec weighted = findings(compare(old_hits, new_hits, traffic), so_far)
  spec plain = findings(compare(old_hits, new_hits, none), so_far)
  claim every finding in weighted { plain.has(finding) }
  claim every finding in plain { weighted.has(finding) }

  spec one = compare(old_hits, new_hits, traffic)
  spec other = compare(old_hits, new_hits, none)

  // This is why the claims hold.
  prove differ_only_in_searches(one, other)

  // Each of these gives one of the two claims.
  same_findings(one, other, so_far)
  same_findings(other, one, so_far)
}

spec fn differ_only_in_searches(one: [Stake], other: [Stake]) -> Bool {
  one.size == other.size and every at in 0..one.size {
    one[at].pair == other[at].pair
      and one[at].swing == other[at].swing
      and one[at].old_position == other[at].old_position
      and one[at].new_position == other[at].new_position
  }
}

proof fn same_range(one: [Stake], other: [Stake], so_far: Ratings, query: Text) {
  require differ_only_in_searches(one, other)

  decreases one.size

  claim lowest(stakes_of(one, query), so_far, :one_search)
    == lowest(stakes_of(other, query), so_far, :one_search)
  claim highest(stakes_of(one, query), so_far, :one_search)
    == highest(stakes_of(other, query), so_far, :one_search)

  if one.size > 0 {
    same_range(one[..one.size - 1], other[..one.size - 1], so_far, query)
  }
}

// Ties go by id, so only one loss can be a query's biggest.
proof fn same_loss(one: [Stake], other: [Stake], so_far: Ratings, query: Text) {
  require differ_only_in_searches(one, other), has_each_pair_once(one)

  claim every a: Loss, b: Loss {
    if losses.is_biggest(a, stakes_of(one, query), so_far)
        and losses.is_biggest(b, stakes_of(other, query), so_far) {
      a == b
    }
  }
}

proof fn same_findings(one: [Stake], other: [Stake], so_far: Ratings) {
  require differ_only_in_searches(one, other), has_each_pair_once(one)

  spec these = findings(one, so_far)
  spec those = findings(other, so_far)
  claim every finding in these { those.has(finding) }

  prove every finding in these {
    any stake in one { stake.pair.query == finding.query }
  }

  prove every finding in these {
    any stake in other { stake.pair.query == finding.query }
  }

  prove every finding in these {
    every that in those { that.query != finding.query or that.change == finding.change }
  } by {
    same_range(one, other, so_far, finding.query)
  }

  prove every finding in these {
    every that in those {
      that.query != finding.query or that.biggest_loss == finding.biggest_loss
    }
  } by {
    same_loss(one, other, so_far, finding.query)
  }
}
