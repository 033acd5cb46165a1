// What users can rely on in the report's lists of queries.
import ../comparison { compare }
import ../queries { Finding, are_all_decided, findings, stakes_of }
import ../ranking { Hit, depth, weight_given }
import ../ratings { Pair, Ratings, can_become }
import ../score { Stake, difference }
import ../traffic { Traffic }
import ./same_findings { differ_only_in_searches, same_findings }

spec fn final_change(stakes: [Stake], query: Text, final: Ratings) -> Int {
  difference(stakes_of(stakes, query), final, :one_search)
}

// No query is blamed wrongly, and none that ends up worse goes unmentioned.
pub proof fn findings_stand(stakes: [Stake], so_far: Ratings, final: Ratings) {
  require can_become(so_far, final)

  claim every finding in findings(stakes, so_far) {
    if final_change(stakes, finding.query, final) < 0 {
      finding.is_worse() or finding.may_be_worse()
    } else {
      not finding.is_worse()
    }
  }
}

// Once no query is undecided, the ones that are classed as worse are exactly those that end up so.
pub proof fn no_doubt_is_left(stakes: [Stake], so_far: Ratings, final: Ratings) {
  require can_become(so_far, final)
  require are_all_decided(stakes, so_far)

  claim every finding in findings(stakes, so_far) {
    not finding.may_be_worse()
      and finding.is_worse() == (final_change(stakes, finding.query, final) < 0)
  }
}

spec fn points(old_hits: [Hit], new_hits: [Hit], deepest: Int, pair: Pair, rating: Int) -> Int {
  rating * weight_given(new_hits, deepest, pair) - rating * weight_given(old_hits, deepest, pair)
}

// A query that's known to be worse always has a listing to name. It's been rated for that query,
// and no rated listing cost the query more. This is in terms of each version's own weights, so it
// doesn't take the stakes on trust.
pub proof fn the_costliest_is_named(
  old_hits: [Hit],
  new_hits: [Hit],
  traffic: Traffic?,
  so_far: Ratings,
  finding: Finding,
) {
  spec stakes = compare(old_hits, new_hits, traffic)

  require findings(stakes, so_far).has(finding), finding.is_worse()

  spec deepest = max(depth(old_hits), depth(new_hits))
  claim finding.biggest_loss is not none
  claim if finding.biggest_loss is some(loss) {
    named = Pair { query: finding.query, listing: loss.listing }
    so_far.get(named) == some(loss.rating)
      and loss.points == points(old_hits, new_hits, deepest, named, loss.rating)
  }

  claim if finding.biggest_loss is some(loss) {
    every pair, rating in so_far {
      if pair.query == finding.query {
        points(old_hits, new_hits, deepest, pair, rating) >= loss.points
      }
    }
  }

  if finding.biggest_loss is some(loss) {
    prove every stake in stakes {
      stake.pair.query != finding.query
        or stake.swing * (so_far.get(stake.pair) else 0) >= loss.points
    }

    prove every pair, rating in so_far {
      if pair.query == finding.query {
        points(old_hits, new_hits, deepest, pair, rating) >= loss.points
      }
    } by {
      if stakes.find_where(stake => stake.pair == pair) is some(at) {
        // A pair's stake gives its points.
        prove points(old_hits, new_hits, deepest, pair, rating) == stakes[at].swing * rating
      } else {
        // A saved rating that has no stake is for a pair in neither version, so it costs nothing.
        prove weight_given(old_hits, deepest, pair) == 0
          and weight_given(new_hits, deepest, pair) == 0
      }
    }
  }
}

// Whatever the counts, each query has the range and the biggest loss that it would have without
// them. So they can't change which queries are worse, or may be.
pub proof fn counts_change_no_finding(
  old_hits: [Hit],
  new_hits: [Hit],
  traffic: Traffic?,
  so_far: Ratings,
) {
  spec weighted = findings(compare(old_hits, new_hits, traffic), so_far)
  spec plain = findings(compare(old_hits, new_hits, none), so_far)
  claim every finding in weighted { plain.has(finding) }
  claim every finding in plain { weighted.has(finding) }

  spec one = compare(old_hits, new_hits, traffic)
  spec other = compare(old_hits, new_hits, none)

  // This is why the claims hold.
  prove differ_only_in_searches(one, other)

  // Each of these gives one of the two claims.
  same_findings(one, other, so_far)
  same_findings(other, one, so_far)
}
