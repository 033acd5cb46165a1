// The proof that a sitting is blind. Two sittings whose versions have changed places start out
// alike, stay alike whatever the reviewer does, and give the screen the same things to draw.
part of sitting

import ../input/results { has_listing_of_each }
import ../queries { open_stakes }
import ../ranking { Hit }
import ../traffic { Traffic }
import ./mirror {
  are_mirrored, bounds_are_mirrored, same_count, same_question, same_undecided, swapping_mirrors,
}

spec fn are_swapped(one: Study, other: Study) -> Bool {
  identical(one.listings, other.listings) and are_mirrored(one.stakes, other.stakes)
}

spec fn are_twins(one: Sitting, other: Sitting) -> Bool {
  are_swapped(one.study, other.study)
    and identical(one.given, other.given)
    and one.goal == other.goal
    and one.rated_now == other.rated_now
    and (one.stage is :revealed(_)) == (other.stage is :revealed(_))
}

// This holds whatever the counts are, and whatever ratings were saved earlier.
pub proof fn start_as_twins(
  folder: LockedFolder,
  listings: Listings,
  first: [Hit],
  second: [Hit],
  traffic: Traffic?,
  given: Ratings,
) {
  require is_filed_by_id(listings)
  require has_listing_of_each(listings, first), has_listing_of_each(listings, second)

  claim are_twins(
    Sitting.new(folder, Study.new(listings, first, second, traffic), given),
    Sitting.new(folder, Study.new(listings, second, first, traffic), given),
  )

  swapping_mirrors(first, second, traffic)
}

// These are all that other modules can read of a sitting.
pub proof fn twins_look_alike(one: Sitting, other: Sitting) {
  require are_twins(one, other)

  claim one.stage is :revealed(_) or one.stage == other.stage
  claim one.rated_now == other.rated_now and one.can_undo() == other.can_undo()

  spec stakes = one.study.stakes
  spec swapped = other.study.stakes
  spec given = one.given
  bounds_are_mirrored(stakes, swapped, given, :all_searches)
  same_undecided(stakes, swapped, given)
  if one.stage is :settled(a) and other.stage is :settled(b) {
    same_count(stakes, swapped, given, a, b)
  }

  if one.stage is :asking(a) and other.stage is :asking(b) {
    if a.progress is :open_queries(m) and b.progress is :open_queries(n) {
      same_count(stakes, swapped, given, m, n)
      same_question(
        open_stakes(stakes, given),
        open_stakes(swapped, given),
        given,
        :one_search,
        a.pair,
        b.pair,
      )
    } else {
      same_question(stakes, swapped, given, :all_searches, a.pair, b.pair)
    }
  }
}

// Twins are still twins after each action. If its save fails for both, `Sitting.rate` and
// `Sitting.undo` claim that nothing changes. Nothing calls these, and they aren't lemmas only
// because a lemma can't change a sitting.
pub fn rate_twins(edit one: Sitting, edit other: Sitting, rating: Rating) {
  proved require are_twins(one, other)

  claim if succeeds { are_twins(one, other) }

  proof twins_look_alike(one, other)
  one.rate(rating)
  other.rate(rating)
}

pub fn undo_twins(edit one: Sitting, edit other: Sitting) {
  proved require are_twins(one, other)

  claim if succeeds { are_twins(one, other) }

  one.undo()
  other.undo()
  proof bounds_are_mirrored(one.study.stakes, other.study.stakes, one.given, :all_searches)
}

pub fn keep_rating_twins(edit one: Sitting, edit other: Sitting) {
  proved require are_twins(one, other)

  claim are_twins(one, other)

  proof twins_look_alike(one, other)
  one.keep_rating()
  other.keep_rating()
}

pub fn show_result_of_twins(edit one: Sitting, edit other: Sitting) {
  proved require are_twins(one, other)

  claim are_twins(one, other)

  proof twins_look_alike(one, other)
  one.show_result()
  other.show_result()
}

// While the winner is open, what the screen is handed depends on which pairs are rated, and not on
// their ratings. So trying a rating and undoing it says nothing of the side that a listing is on.
pub proof fn ratings_leave_no_trace(one: Sitting, other: Sitting) {
  require identical(one.study, other.study)
  require every pair: Pair { one.given.has(pair) == other.given.has(pair) }
  require is_open(one.study.stakes, one.given, :all_searches)
  require is_open(other.study.stakes, other.given, :all_searches)
  require one.stage is not :revealed(_), other.stage is not :revealed(_)

  claim one.stage == other.stage

  spec stakes = one.study.stakes
  prove every stake in stakes {
    is_worth_asking(stake, one.given, :all_searches)
      == is_worth_asking(stake, other.given, :all_searches)
  }

  prove stakes.count(stake => is_worth_asking(stake, one.given, :all_searches))
    == stakes.count(stake => is_worth_asking(stake, other.given, :all_searches))
}
