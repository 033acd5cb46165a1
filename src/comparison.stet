// Sets the two versions' results side by side.
import ./ranking { Hit, depth, final_score, weight, weight_given }
import ./ratings { Pair, Ratings, can_become }
import ./score { Stake, difference, has_each_pair_once }

// Returns one stake for each pair that either version found.
pub fn compare(old_hits: [Hit], new_hits: [Hit]) -> List<Stake> {
  spec bottom = max(depth(old_hits), depth(new_hits))
  claim every final: Ratings {
    difference(result, final)
      == final_score(new_hits, bottom, final) - final_score(old_hits, bottom, final)
  }

  claim has_each_pair_once(result)
  claim every pair: Pair {
    result.any(stake => stake.pair == pair) == (finds(old_hits, pair) or finds(new_hits, pair))
  }

  // A swing is how much more weight the new version gives the pair.
  claim every stake in result {
    stake.swing
      == weight_given(new_hits, bottom, stake.pair) - weight_given(old_hits, bottom, stake.pair)
  }

  deepest = max(depth(old_hits), depth(new_hits))
  var swings = Map<Pair, Int>()
  add_version(edit swings, new_hits, deepest, sign: 1)
  add_version(edit swings, old_hits, deepest, sign: -1)
  swings.entry_list().map(entry => Stake { pair: entry.key, swing: entry.value })
}

pub spec fn finds(hits: [Hit], pair: Pair) -> Bool {
  any hit in hits { hit.pair == pair }
}

spec fn total(swings: Map<Pair, Int>, final: Ratings) -> Int {
  swings.entry_list().sum(entry => entry.value * (final.get(entry.key) else 0))
}

fn add_version(edit swings: Map<Pair, Int>, hits: [Hit], deepest: Int, sign: Int) {
  require sign == 1 or sign == -1

  claim every final: Ratings {
    total(swings, final) == total(old swings, final) + sign * final_score(hits, deepest, final)
  }

  claim every pair: Pair {
    swings.has(pair) == ((old swings).has(pair) or finds(hits, pair))
  }

  claim every pair: Pair {
    (swings.get(pair) else 0)
      == ((old swings).get(pair) else 0) + sign * weight_given(hits, deepest, pair)
  }

  for hit in hits {
    add_swing(edit swings, hit.pair, sign * weight(hit.position, deepest))
  }
}

fn add_swing(edit swings: Map<Pair, Int>, pair: Pair, amount: Int) {
  claim every final: Ratings {
    total(swings, final) == total(old swings, final) + amount * (final.get(pair) else 0)
  }

  swings[pair] = (swings.get(pair) else 0) + amount
}

// No way of rating the rest overturns a verdict. This is in terms of each version's own score, so
// it doesn't take the stakes or the bounds on trust.
pub proof fn verdict_stands(old_hits: [Hit], new_hits: [Hit], so_far: Ratings, final: Ratings) {
  require can_become(so_far, final)

  spec deepest = max(depth(old_hits), depth(new_hits))
  spec old_score = final_score(old_hits, deepest, final)
  spec new_score = final_score(new_hits, deepest, final)
  claim match score.bounds(compare(old_hits, new_hits), so_far).verdict() {
    :new_wins => new_score > old_score
    :old_wins => old_score > new_score
    :tie => old_score == new_score
    :open => true
  }
}
