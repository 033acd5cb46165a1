// One sitting of a reviewer. The stakes are private here, so the screen can draw only what a Stage
// holds, and that says nothing of either version until the result is revealed.
import ./queries
import ./questions
import ./ratings { Pair, Rating, Ratings }
import ./report
import ./saved
import ./score { Bounds, Stake }
import ./study { Listing, Listings, Study }

// What the reviewer wants settled. The winner comes first in either case.
type Goal = winner | every_query

pub type Progress = leader(Bounds) | open_queries(Size)

pub data Question { pair: Pair, listing: Listing, progress: Progress, most_left: Size }

pub type Stage = asking(Question) | settled(open_queries: Size) | revealed(Text)

pub type App {
  folder: Path,
  material: Study,
  given: Ratings,
  goal: Goal = :winner,
  // Only this sitting's ratings can be undone, since an earlier one may have seen the result.
  pub readonly rated_now: List<Pair> = [],
  pub readonly stage: Stage,
}
  // Whatever has been rated or undone, the questions go on while the winner is open.
  claim @stage is :asking(_) or score.bounds(@material.stakes, @given).verdict() is not :open

pub fn App.new(take folder: Path, take material: Study, take given: Ratings) -> App {
  stage = blind_stage(material, given, :winner)
  App { folder, material, given, stage }
}

fn blind_stage(material: Study, given: Ratings, goal: Goal) -> Stage {
  // The result is offered only when the winner is settled, and by default as soon as it is.
  spec is_settled = score.bounds(material.stakes, given).is_settled()
  claim if not is_settled { result is :asking(_) }
  claim if is_settled and goal is :winner { result is :settled(_) }

  overall = score.bounds(material.stakes, given)
  if not overall.is_settled() {
    return ask(material.listings, material.stakes, given, :leader(overall.for_leader()))
  }

  open = queries.undecided(material.stakes, given)
  if goal is :winner or open.is_empty() { return :settled(open.size) }
  ask(material.listings, open.join([]), given, :open_queries(open.size))
}

fn ask(listings: Listings, stakes: [Stake], given: Ratings, progress: Progress) -> Stage {
  stake = questions.next(stakes, given) else panic("an open verdict has a question left")
  :asking(Question {
    pair: stake.pair,
    listing: listings[stake.pair.listing],
    progress,
    most_left: questions.remaining(stakes, given).size,
  })
}

// The only way that the ratings change.
fn App.commit(edit self, take changed: Ratings) {
  claim if succeeds { saved.save(given: @given) returned _ }
  claim if fails { identical(self, old self) }

  saved.save(@folder, changed)
  @given = changed
  @stage = blind_stage(@material, @given, @goal)
}

pub fn App.rate(edit self, rating: Rating) {
  :asking(question) = @stage else return
  pair = question.pair
  var changed = @given
  changed[pair] = rating
  @commit(changed)
  @rated_now.push(pair)
}

pub fn App.can_undo(self) -> Bool { not @rated_now.is_empty() and @stage is not :revealed(_) }

pub fn App.undo(edit self) {
  if not @can_undo() { return }
  last = @rated_now.size - 1
  var changed = @given
  _ = changed.swap_remove(@rated_now[last])
  @commit(changed)
  @rated_now.truncate(last)
}

pub fn App.keep_rating(edit self) {
  if @stage is not :settled(_) { return }
  @goal = :every_query
  @stage = blind_stage(@material, @given, @goal)
}

// There's no way back from here, because watching the result change would show which version a
// rating helped.
pub fn App.show_result(edit self) {
  if @stage is :settled(_) { @stage = :revealed(report.write(@material.stakes, @given)) }
}
