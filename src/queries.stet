// How each query did by itself.
import ./ratings { Ratings, can_become }
import ./score { Bounds, Stake, bounds, difference }

pub data Finding { query: Text, change: Bounds }

spec fn final_change(stakes: [Stake], query: Text, final: Ratings) -> Int {
  difference(stakes.filter(stake => stake.pair.query == query), final)
}

pub fn Finding.is_worse(self) -> Bool { @change.best < 0 }

pub fn Finding.may_be_worse(self) -> Bool { @change.worst < 0 and not @is_worse() }

pub fn findings(stakes: [Stake], so_far: Ratings) -> List<Finding> {
  // No query is left out.
  claim every stake in stakes {
    any finding in result { finding.query == stake.pair.query }
  }

  claim every finding in result {
    finding.change == bounds(stakes.filter(stake => stake.pair.query == finding.query), so_far)
  }

  by_query = stakes.group_by(stake => stake.pair.query).entry_list()
  by_query.map(group => Finding { query: group.key, change: bounds(group.value, so_far) })
}

// Returns the stakes of each query that isn't yet known to be better, worse or the same. Asking
// only about those that may be worse would tell the reviewer which way their ratings had counted.
pub fn undecided(stakes: [Stake], so_far: Ratings) -> List<List<Stake>> {
  by_query = stakes.group_by(stake => stake.pair.query).values()
  by_query.filter(group => not bounds(group, so_far).is_settled())
}

// No query is blamed wrongly, and none that ends up worse goes unmentioned.
pub proof fn findings_stand(stakes: [Stake], so_far: Ratings, final: Ratings) {
  require can_become(so_far, final)

  claim every finding in findings(stakes, so_far) {
    if final_change(stakes, finding.query, final) < 0 {
      finding.is_worse() or finding.may_be_worse()
    } else {
      not finding.is_worse()
    }
  }
}
