// Sets the two versions' results side by side.
import ./ranking { Hit, Position, depth, final_score, weight, weight_given, worth }
import ./ratings { Pair, Ratings, can_become }
import ./score { Stake, Version, difference, exact_swing, has_each_pair_once }
import ./traffic { Traffic, searches_of }

// What's known of a pair from the hits that have been added so far.
data Placing { swing: Int = 0, old_position: Position? = none, new_position: Position? = none }

// Returns one stake for each pair that either version found.
pub fn compare(old_hits: [Hit], new_hits: [Hit], traffic: Traffic?) -> List<Stake> {
  spec deepest = max(depth(old_hits), depth(new_hits))
  claim every final: Ratings {
    difference(result, final, :all_searches)
      == final_score(new_hits, deepest, traffic, final)
        - final_score(old_hits, deepest, traffic, final)
  }

  claim has_each_pair_once(result)
  claim every pair: Pair {
    result.any(stake => stake.pair == pair) == (finds(old_hits, pair) or finds(new_hits, pair))
  }

  // A swing is how much more weight the new version gives the pair.
  claim every stake in result {
    stake.swing
      == weight_given(new_hits, deepest, stake.pair) - weight_given(old_hits, deepest, stake.pair)
  }

  claim every stake in result { stake.searches == searches_of(traffic, stake.pair.query) }
  claim every stake in result {
    is_position_in(old_hits, stake.pair, stake.old_position)
      and is_position_in(new_hits, stake.pair, stake.new_position)
  }

  deepest = max(depth(old_hits), depth(new_hits))
  var placings = Map<Pair, Placing>()
  add_version(edit placings, new_hits, deepest, :new_search)
  add_version(edit placings, old_hits, deepest, :old_search)
  stakes = placings.entry_list().map(entry => Stake {
    pair: entry.key,
    swing: entry.value.swing,
    searches: searches_of(traffic, entry.key.query),
    old_position: entry.value.old_position,
    new_position: entry.value.new_position,
  })

  // The searches can multiply either the swing or the rating. The proof is slow without these.
  prove every final: Ratings {
    difference(stakes, final, :all_searches) == total(placings, traffic, final)
  } by {
    prove every stake in stakes {
      exact_swing(stake, :all_searches) * (final.get(stake.pair) else 0)
        == stake.swing * worth(stake.pair, traffic, final)
    }
  }

  stakes
}

pub spec fn finds(hits: [Hit], pair: Pair) -> Bool {
  any hit in hits { hit.pair == pair }
}

// Says that the version has the pair at `position`, or lacks it if that's none.
spec fn is_position_in(hits: [Hit], pair: Pair, position: Position?) -> Bool {
  some(found) = position else return not finds(hits, pair)
  any hit in hits { hit.pair == pair and hit.position == found }
}

spec fn placing_of(placings: Map<Pair, Placing>, pair: Pair) -> Placing {
  placings.get(pair) else Placing {}
}

spec fn total(placings: Map<Pair, Placing>, traffic: Traffic?, final: Ratings) -> Int {
  placings.entry_list().sum(entry => entry.value.swing * worth(entry.key, traffic, final))
}

fn add_version(edit placings: Map<Pair, Placing>, hits: [Hit], deepest: Int, version: Version) {
  claim every traffic: Traffic?, final: Ratings {
    total(placings, traffic, final)
      == total(old placings, traffic, final)
        + version.sign * final_score(hits, deepest, traffic, final)
  }

  claim every pair: Pair {
    placings.has(pair) == ((old placings).has(pair) or finds(hits, pair))
  }

  claim every pair: Pair {
    placing_of(placings, pair).swing
      == placing_of(old placings, pair).swing + version.sign * weight_given(hits, deepest, pair)
  }

  // This version's positions are filled in, and the other's are left alone.
  claim every pair: Pair {
    before = placing_of(old placings, pair)
    after = placing_of(placings, pair)
    if not finds(hits, pair) {
      after.old_position == before.old_position and after.new_position == before.new_position
    } else if version is :new_search {
      is_position_in(hits, pair, after.new_position) and after.old_position == before.old_position
    } else {
      is_position_in(hits, pair, after.old_position) and after.new_position == before.new_position
    }
  }

  for hit in hits {
    add_hit(edit placings, hit, version.sign * weight(hit.position, deepest), version)
  }
}

fn add_hit(edit placings: Map<Pair, Placing>, hit: Hit, amount: Int, version: Version) {
  claim every traffic: Traffic?, final: Ratings {
    total(placings, traffic, final)
      == total(old placings, traffic, final) + amount * worth(hit.pair, traffic, final)
  }

  edit placing = placings.get_or_insert(hit.pair, Placing {})
  placing.swing += amount
  match version {
    :old_search => placing.old_position = hit.position
    :new_search => placing.new_position = hit.position
  }
}

// No way of rating the rest overturns a verdict. This is in terms of each version's own score, so
// it doesn't take the stakes or the bounds on trust.
pub proof fn verdict_stands(
  old_hits: [Hit],
  new_hits: [Hit],
  traffic: Traffic?,
  so_far: Ratings,
  final: Ratings,
) {
  require can_become(so_far, final)

  spec deepest = max(depth(old_hits), depth(new_hits))
  spec old_score = final_score(old_hits, deepest, traffic, final)
  spec new_score = final_score(new_hits, deepest, traffic, final)
  claim match score.bounds(compare(old_hits, new_hits, traffic), so_far, :all_searches).verdict() {
    :new_wins => new_score > old_score
    :old_wins => old_score > new_score
    :tie => old_score == new_score
    :open => true
  }
}
