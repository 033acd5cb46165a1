// Sets the two versions' results side by side.
import ./ranking { Hit, depth, final_score, weight, weight_given, worth }
import ./ratings { Pair, Ratings, can_become }
import ./score { Stake, difference, exact_swing, has_each_pair_once }
import ./traffic { Traffic, searches_of }

// Returns one stake for each pair that either version found.
pub fn compare(old_hits: [Hit], new_hits: [Hit], traffic: Traffic?) -> List<Stake> {
  spec bottom = max(depth(old_hits), depth(new_hits))
  claim every final: Ratings {
    difference(result, final, :all_searches)
      == final_score(new_hits, bottom, traffic, final)
        - final_score(old_hits, bottom, traffic, final)
  }

  claim has_each_pair_once(result)
  claim every pair: Pair {
    result.any(stake => stake.pair == pair) == (finds(old_hits, pair) or finds(new_hits, pair))
  }

  // A swing is how much more weight the new version gives the pair.
  claim every stake in result {
    stake.swing
      == weight_given(new_hits, bottom, stake.pair) - weight_given(old_hits, bottom, stake.pair)
  }

  claim every stake in result { stake.searches == searches_of(traffic, stake.pair.query) }

  deepest = max(depth(old_hits), depth(new_hits))
  var swings = Map<Pair, Int>()
  add_version(edit swings, new_hits, deepest, sign: 1)
  add_version(edit swings, old_hits, deepest, sign: -1)
  stakes = swings.entry_list().map(entry => Stake {
    pair: entry.key,
    swing: entry.value,
    searches: searches_of(traffic, entry.key.query),
  })

  // The searches can multiply either the swing or the rating. The proof is slow without these.
  prove every final: Ratings {
    difference(stakes, final, :all_searches) == total(swings, traffic, final)
  } by {
    prove every stake in stakes {
      exact_swing(stake, :all_searches) * (final.get(stake.pair) else 0)
        == stake.swing * worth(stake.pair, traffic, final)
    }
  }

  stakes
}

pub spec fn finds(hits: [Hit], pair: Pair) -> Bool {
  any hit in hits { hit.pair == pair }
}

spec fn total(swings: Map<Pair, Int>, traffic: Traffic?, final: Ratings) -> Int {
  swings.entry_list().sum(entry => entry.value * worth(entry.key, traffic, final))
}

fn add_version(edit swings: Map<Pair, Int>, hits: [Hit], deepest: Int, sign: Int) {
  require sign == 1 or sign == -1

  claim every traffic: Traffic?, final: Ratings {
    total(swings, traffic, final)
      == total(old swings, traffic, final) + sign * final_score(hits, deepest, traffic, final)
  }

  claim every pair: Pair {
    swings.has(pair) == ((old swings).has(pair) or finds(hits, pair))
  }

  claim every pair: Pair {
    (swings.get(pair) else 0)
      == ((old swings).get(pair) else 0) + sign * weight_given(hits, deepest, pair)
  }

  for hit in hits {
    add_swing(edit swings, hit.pair, sign * weight(hit.position, deepest))
  }
}

fn add_swing(edit swings: Map<Pair, Int>, pair: Pair, amount: Int) {
  claim every traffic: Traffic?, final: Ratings {
    total(swings, traffic, final)
      == total(old swings, traffic, final) + amount * worth(pair, traffic, final)
  }

  swings[pair] = (swings.get(pair) else 0) + amount
}

// No way of rating the rest overturns a verdict. This is in terms of each version's own score, so
// it doesn't take the stakes or the bounds on trust.
pub proof fn verdict_stands(
  old_hits: [Hit],
  new_hits: [Hit],
  traffic: Traffic?,
  so_far: Ratings,
  final: Ratings,
) {
  require can_become(so_far, final)

  spec deepest = max(depth(old_hits), depth(new_hits))
  spec old_score = final_score(old_hits, deepest, traffic, final)
  spec new_score = final_score(new_hits, deepest, traffic, final)
  claim match score.bounds(compare(old_hits, new_hits, traffic), so_far, :all_searches).verdict() {
    :new_wins => new_score > old_score
    :old_wins => old_score > new_score
    :tie => old_score == new_score
    :open => true
  }
}
