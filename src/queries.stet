// How each query did by itself, in a single search. proofs/findings.stet says what follows for
// users.
import ./losses { Loss }
import ./ratings { Ratings }
import ./score { Bounds, Stake, bounds, is_open }

// Only a query that's known to be worse has a biggest loss.
pub data Finding { query: Text, change: Bounds, biggest_loss: Loss? }

pub fn Finding.is_worse(self) -> Bool { @change.best < 0 }

pub fn Finding.may_be_worse(self) -> Bool { @change.worst < 0 and not @is_worse() }

pub fn findings(stakes: [Stake], so_far: Ratings) -> List<Finding> {
  // No query is left out.
  claim every stake in stakes {
    any finding in result { finding.query == stake.pair.query }
  }

  claim every finding in result {
    finding.change
      == bounds(stakes.filter(stake => stake.pair.query == finding.query), so_far, :one_search)
  }

  claim every finding in result {
    finding.change.is_settled() == not is_undecided(stakes, finding.query, so_far)
  }

  claim every finding in result { (finding.biggest_loss is not none) == finding.is_worse() }
  claim every finding in result {
    if finding.biggest_loss is some(loss) {
      losses.is_biggest(loss, stakes_of(stakes, finding.query), so_far)
    }
  }

  by_query = stakes.group_by(stake => stake.pair.query).entry_list()
  by_query.map(group => finding_for(group.key, group.value, so_far))
}

fn finding_for(query: Text, stakes: [Stake], so_far: Ratings) -> Finding {
  var finding = Finding { query, change: bounds(stakes, so_far, :one_search), biggest_loss: none }
  if finding.is_worse() { finding.biggest_loss = losses.biggest(stakes, so_far) }
  finding
}

// Asking only about the queries that may be worse would tell the reviewer which way their ratings
// had counted, so this has those that may be better too.
pub fn undecided(stakes: [Stake], so_far: Ratings) -> Set<Text> {
  claim every query: Text { result.has(query) == is_undecided(stakes, query, so_far) }
  claim counts_undecided(result.size, stakes, so_far)
  claim result.is_empty() == are_all_decided(stakes, so_far)

  all = findings(stakes, so_far)
  prove every query: Text {
    if is_undecided(stakes, query, so_far) {
      any finding in all { finding.query == query }
    }
  }

  open = all.filter(finding => not finding.change.is_settled())
  Set.of(open.map(finding => finding.query))
}

pub spec fn stakes_of(stakes: [Stake], query: Text) -> [Stake] {
  stakes.filter(stake => stake.pair.query == query)
}

// Says that a query isn't yet known to be better, worse or the same.
pub spec fn is_undecided(stakes: [Stake], query: Text, so_far: Ratings) -> Bool {
  is_open(stakes_of(stakes, query), so_far, :one_search)
}

pub spec fn are_all_decided(stakes: [Stake], so_far: Ratings) -> Bool {
  every query: Text { not is_undecided(stakes, query, so_far) }
}

// Says that just `count` queries are undecided.
pub spec fn counts_undecided(count: Int, stakes: [Stake], so_far: Ratings) -> Bool {
  any open: Set<Text> {
    open.size == count
      and every query: Text { open.has(query) == is_undecided(stakes, query, so_far) }
  }
}

// The stakes of the undecided queries.
pub spec fn open_stakes(stakes: [Stake], so_far: Ratings) -> [Stake] {
  stakes.filter(stake => is_undecided(stakes, stake.pair.query, so_far))
}
