// One sitting of a reviewer. The stakes are private here, so the screen can draw only what a Stage
// holds, and that says nothing of either version until the result is revealed.
part proofs/blindness

import ./folders { LockedFolder }
import ./input/listings { Listing, Listings, is_filed_by_id }
import ./proofs/questions_left
import ./queries
import ./questions { is_next, is_worth_asking }
import ./ratings { Pair, Rating, Ratings, can_become, with_rating, without_rating }
import ./report
import ./saved
import ./score { Scale, Stake, is_open }
import ./study { Study }

// What the reviewer wants settled. The winner comes first in either case.
type Goal = winner | every_query

// This holds no score, since how one moved after a rating would show which side the listing is on.
pub type Progress = open_winner | open_queries(Size)

pub data Question { pair: Pair, listing: Listing, progress: Progress, most_left: Size }

pub type Stage = asking(Question) | settled(open_queries: Size) | revealed(Text)

// Something else has added or changed a saved rating, which this sitting's next save would erase.
pub data Outdated {}

// The folder's name now leads to a different folder.
pub data Replaced {}

pub type Sitting {
  folder: LockedFolder,
  study: Study,
  given: Ratings,
  goal: Goal = :winner,
  // Only this sitting's ratings can be undone, since an earlier one may have seen the result.
  pub readonly rated_now: List<Pair> = [],
  pub readonly stage: Stage,
}
  // The screen is never out of date, and shows the result only if the winner is settled.
  claim match @stage {
    :revealed(text) => text == report.for_reviewer(@study, @given)
      and not is_open(@study.stakes, @given, :all_searches)
    else => is_due(@stage, @study, @given, @goal)
  }

  // The reviewer keeps rating only while the winner is settled. Otherwise the count of the winner's
  // questions would leave out those that followed.
  claim if @goal is :every_query { not is_open(@study.stakes, @given, :all_searches) }

  // "At most" counts the question on the screen.
  claim if @stage is :asking(question) { question.most_left > 0 }

  // No pair is asked about twice, and each rating of this sitting is still there.
  claim if @stage is :asking(question) { not @given.has(question.pair) }
  claim every pair in @rated_now { @given.has(pair) }
  claim @rated_now.all_distinct(pair => pair)

  // A sitting keeps to its study, and once the result has been seen, nothing changes.
  claim every method {
    identical(@study, old @study) and identical(@folder, old @folder)
  }
  claim every method {
    if (old @stage) is :revealed(_) { identical(self, old self) }
  }

  // The reviewer has to ask for the result, and to keep rating.
  claim every method except [show_result] {
    (@stage is :revealed(_)) == ((old @stage) is :revealed(_))
  }
  claim every method except [keep_rating, undo, commit] { @goal == old @goal }

// Says that the two differ in no rating but that of `pair`.
spec fn agree_except(one: Ratings, other: Ratings, pair: Pair) -> Bool {
  every each: Pair { each == pair or one.get(each) == other.get(each) }
}

// A change that leaves the winner open cancels the wish to keep rating.
spec fn goal_after(before: Goal, study: Study, changed: Ratings) -> Goal {
  if is_open(study.stakes, changed, :all_searches) { :winner } else { before }
}

// The only reasons to refuse a rating or an undo. The last is that the file has a rating which
// isn't among those `given`.
spec fn could_not_save(given: Ratings) -> Bool {
  saved.save failed _
    or saved.load failed _
    or LockedFolder.is_replaced failed _
    or LockedFolder.is_replaced returned true
    or (last saved.load returned on_disk and not can_become(on_disk, given))
}

// Says that this is the stage to show until the result is revealed. The questions go on while the
// winner is open, and then, if that's the goal, until no query is undecided.
spec fn is_due(stage: Stage, study: Study, given: Ratings, goal: Goal) -> Bool {
  stakes = study.stakes
  if is_open(stakes, given, :all_searches) {
    stage is :asking(question)
      and asks_next(question, study.listings, stakes, given, :all_searches)
      and question.progress is :open_winner
  } else if goal is :every_query and not queries.are_all_decided(stakes, given) {
    stage is :asking(question)
      and asks_next(
        question,
        study.listings,
        queries.open_stakes(stakes, given),
        given,
        :one_search,
      )
      and question.progress is :open_queries(count)
      and queries.counts_undecided(count, stakes, given)
  } else {
    stage is :settled(count) and queries.counts_undecided(count, stakes, given)
  }
}

// Says that the question is the first in the queue, and shows the listing that will be rated.
spec fn asks_next(
  question: Question,
  listings: Listings,
  stakes: [Stake],
  given: Ratings,
  scale: Scale,
) -> Bool {
  is_next(question.pair, stakes, given, scale)
    and listings.get(question.pair.listing) == some(question.listing)
    and question.listing.id == question.pair.listing
    and question.most_left == stakes.count(stake => is_worth_asking(stake, given, scale))
}

pub fn Sitting.new(take folder: LockedFolder, take study: Study, take given: Ratings) -> Sitting {
  claim identical(result.study, study) and identical(result.given, given)
  claim result.goal is :winner and result.rated_now.is_empty() and result.stage is not :revealed(_)

  stage = if is_winner_open(study, given) {
    stage_while_open(study, given)
  } else {
    stage_once_settled(study, given, :winner)
  }

  Sitting { folder, study, given, stage }
}

fn is_winner_open(study: Study, given: Ratings) -> Bool {
  not score.bounds(study.stakes, given, :all_searches).is_settled()
}

fn stage_while_open(study: Study, given: Ratings) -> Stage {
  proved require is_open(study.stakes, given, :all_searches)

  claim every goal: Goal { is_due(result, study, given, goal) }

  ask(study.listings, study.stakes, given, :all_searches, :open_winner)
}

fn stage_once_settled(study: Study, given: Ratings, goal: Goal) -> Stage {
  proved require not is_open(study.stakes, given, :all_searches)

  claim is_due(result, study, given, goal)
  claim if result is :settled(open) { (open == 0) == queries.are_all_decided(study.stakes, given) }

  open = queries.undecided(study.stakes, given)
  if goal is :winner or open.is_empty() { return :settled(open.size) }
  open_stakes = study.stakes.filter(stake => open.has(stake.pair.query))
  prove identical(open_stakes, queries.open_stakes(study.stakes, given))
  proof questions_left.undecided_has_a_question(study.stakes, given)
  ask(study.listings, open_stakes, given, :one_search, :open_queries(open.size))
}

fn ask(
  listings: Listings,
  stakes: [Stake],
  given: Ratings,
  scale: Scale,
  progress: Progress,
) -> Stage {
  // These rule out the panic, and a listing that's missing.
  proved require any stake in stakes { is_worth_asking(stake, given, scale) }
  proved require is_filed_by_id(listings)
  proved require every stake in stakes { listings.has(stake.pair.listing) }

  claim result is :asking(question)
    and question.progress == progress
    and asks_next(question, listings, stakes, given, scale)

  stake = questions.next(stakes, given, scale) else panic("an open verdict has a question left")
  :asking(Question {
    pair: stake.pair,
    listing: listings[stake.pair.listing],
    progress,
    most_left: questions.count_left(stakes, given, scale),
  })
}

// The pair on the screen doesn't count, since a save that failed may have left a rating for it.
fn Sitting.knows_all(self, on_disk: Ratings) -> Bool {
  on_disk.all((pair, rating) => {
    @given.get(pair) == some(rating) or (@stage is :asking(question) and question.pair == pair)
  })
}

// The only way that the ratings change.
fn Sitting.commit(edit self, take changed: Ratings, take rated_now: List<Pair>) {
  proved require @stage is not :revealed(_)
  proved require every pair in rated_now { changed.has(pair) }
  proved require rated_now.all_distinct(pair => pair)

  claim if succeeds { identical(@given, changed) and @rated_now == rated_now }
  claim if succeeds { saved.save(folder: @folder.path, given: @given) returned _ }
  claim if succeeds { @goal == goal_after(old @goal, @study, @given) }
  claim if fails { identical(self, old self) }

  // Each save follows a fresh check that the name still leads to this sitting's folder.
  claim before saved.save(path, _) {
    identical(path, (old @folder).path)
      and last LockedFolder.is_replaced(old @folder) returned false
  }

  // A save erases no rating that was just read, unless it's being asked about or undone.
  claim before saved.save(_, written) {
    last saved.load returned on_disk and every pair, rating in on_disk {
      written.get(pair) == some(rating)
        or changed.get(pair) != (old @given).get(pair)
        or ((old @stage) is :asking(question) and question.pair == pair)
    }
  }

  if @folder.is_replaced() { fail Replaced {} }
  if not @knows_all(saved.load(@folder.path)) { fail Outdated {} }
  saved.save(@folder.path, changed)
  @given = changed
  @rated_now = rated_now
  if is_winner_open(@study, @given) {
    // Otherwise more questions would follow the winner's, and "At most" wouldn't have counted them.
    @goal = :winner
    @stage = stage_while_open(@study, @given)
  } else {
    @stage = stage_once_settled(@study, @given, @goal)
  }
}

pub fn Sitting.rate(edit self, rating: Rating) {
  // The pair on the screen gets this rating, which is its first, and no other rating changes.
  claim if succeeds and (old @stage) is :asking(question) {
    identical(@given, with_rating(old @given, question.pair, rating))
      and @given.get(question.pair) == some(rating)
      and not (old @given).has(question.pair)
      and agree_except(@given, old @given, question.pair)
      and @rated_now == old @rated_now + [question.pair]
      and saved.save(folder: @folder.path, given: @given) returned _
  }

  // Each rating lowers "At most", which is never 0, so it covers every question until the sitting
  // stops.
  claim if succeeds and (old @stage) is :asking(answered) and @stage is :asking(next) {
    next.most_left < answered.most_left
  }

  claim if fails or (old @stage) is not :asking(_) { identical(self, old self) }
  claim if fails { could_not_save(@given) }

  :asking(question) = @stage else return
  changed = with_rating(@given, question.pair, rating)
  proof score.settled_stays_settled(@study.stakes, @given, changed, :all_searches)
  proof questions_left.at_most_falls_for_winner(
    @study.stakes, @given, changed, question.pair, :all_searches,
  )
  proof questions_left.at_most_falls_after_k(@study.stakes, @given, changed, question.pair)
  @commit(changed, @rated_now + [question.pair])
}

pub fn Sitting.can_undo(self) -> Bool { not @rated_now.is_empty() and @stage is not :revealed(_) }

pub fn Sitting.undo(edit self) {
  spec is_allowed = old @rated_now.size > 0 and (old @stage) is not :revealed(_)

  // This sitting's latest rating is taken back, and no other rating changes.
  claim if succeeds and is_allowed and (old @rated_now).last() is some(latest) {
    identical(@given, without_rating(old @given, latest))
      and not @given.has(latest)
      and agree_except(@given, old @given, latest)
      and @rated_now + [latest] == old @rated_now
      and @goal == goal_after(old @goal, @study, @given)
      and saved.save(folder: @folder.path, given: @given) returned _
  }

  claim if fails or not is_allowed { identical(self, old self) }
  claim if fails { could_not_save(@given) }

  if not @can_undo() { return }
  last = @rated_now.size - 1
  @commit(without_rating(@given, @rated_now[last]), @rated_now[..last])
}

pub fn Sitting.keep_rating(edit self) {
  claim identical(self, Sitting { ..old self, goal: @goal, stage: @stage })
  claim @goal == if (old @stage) is :settled(_) { :every_query } else { old @goal }

  if @stage is not :settled(_) { return }
  @goal = :every_query
  @stage = stage_once_settled(@study, @given, @goal)
}

// There's no way back from here, because watching the result change would show which version a
// rating helped.
pub fn Sitting.show_result(edit self) {
  claim identical(self, Sitting { ..old self, stage: @stage })
  claim if (old @stage) is :settled(_) { @stage is :revealed(_) } else { @stage == old @stage }

  if @stage is :settled(_) { @stage = :revealed(report.for_reviewer(@study, @given)) }
}
