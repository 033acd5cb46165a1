// One sitting of a reviewer. The stakes are private here, so the screen can draw only what a Stage
// holds, and that says nothing of either version until the result is revealed.
import ./questions
import ./ratings { Pair, Rating, Ratings }
import ./report
import ./saved
import ./score { Bounds }
import ./study { Listing, Study }

pub data Question { pair: Pair, listing: Listing, leader: Bounds, most_left: Size }

pub type Stage = asking(Question) | settled | revealed(Text)

pub type App {
  folder: Path,
  material: Study,
  given: Ratings,
  // Only this sitting's ratings can be undone, since an earlier one may have seen the result.
  pub readonly rated_now: List<Pair> = [],
  pub readonly stage: Stage,
}

pub fn App.new(take folder: Path, take material: Study, take given: Ratings) -> App {
  stage = blind_stage(material, given)
  App { folder, material, given, stage }
}

fn blind_stage(material: Study, given: Ratings) -> Stage {
  overall = score.bounds(material.stakes, given)
  if overall.is_settled() { return :settled }

  stake = questions.next(material.stakes, given) else panic("an open verdict has a question left")
  :asking(Question {
    pair: stake.pair,
    listing: material.listings[stake.pair.listing],
    leader: overall.for_leader(),
    most_left: questions.remaining(material.stakes, given).size,
  })
}

// The only way that the ratings change.
fn App.commit(edit self, take changed: Ratings) {
  claim if succeeds { saved.save(given: @given) returned _ }
  claim if fails { identical(self, old self) }

  saved.save(@folder, changed)
  @given = changed
  @stage = blind_stage(@material, @given)
}

pub fn App.rate(edit self, rating: Rating) {
  :asking(question) = @stage else return
  pair = question.pair
  var changed = @given
  changed[pair] = rating
  @commit(changed)
  @rated_now.push(pair)
}

pub fn App.can_undo(self) -> Bool { not @rated_now.is_empty() and @stage is not :revealed(_) }

pub fn App.undo(edit self) {
  if not @can_undo() { return }
  last = @rated_now.size - 1
  var changed = @given
  _ = changed.swap_remove(@rated_now[last])
  @commit(changed)
  @rated_now.truncate(last)
}

// There's no way back from here, because watching the result change would show which version a
// rating helped.
pub fn App.show_result(edit self) {
  if @stage is :settled { @stage = :revealed(report.write(@material.stakes, @given)) }
}
