// Which rated listing cost a query most, in a single search.
import ./ranking { Position }
import ./ratings { Rating, Ratings }
import ./score { Stake }

// `points` is what the listing's rating adds to its query's difference, so it's below 0.
pub data Loss {
  listing: Text,
  points: Int,
  rating: Rating,
  old_position: Position?,
  new_position: Position?,
}

// Says that the stake's pair has been rated, and that `loss` gives its facts.
spec fn describes(loss: Loss, stake: Stake, so_far: Ratings) -> Bool {
  loss.listing == stake.pair.listing
    and so_far.get(stake.pair) == some(loss.rating)
    and loss.points == stake.swing * loss.rating
    and loss.old_position == stake.old_position
    and loss.new_position == stake.new_position
}

// Says that the stake is unrated, cost less than `loss`, or cost the same and has no earlier id.
spec fn outranks(loss: Loss, stake: Stake, so_far: Ratings) -> Bool {
  some(rating) = so_far.get(stake.pair) else return true
  if loss.points != stake.swing * rating { return loss.points < stake.swing * rating }
  loss.listing <= stake.pair.listing
}

pub spec fn is_biggest(loss: Loss, stakes: [Stake], so_far: Ratings) -> Bool {
  loss.points < 0
    and any stake in stakes { describes(loss, stake, so_far) }
    and every stake in stakes { outranks(loss, stake, so_far) }
}

// `stakes` are those of one query. Returns none if no rated listing cost it anything.
pub fn biggest(stakes: [Stake], so_far: Ratings) -> Loss? {
  claim (result is none)
    == every stake in stakes { stake.swing * (so_far.get(stake.pair) else 0) >= 0 }
  claim if result is some(loss) { is_biggest(loss, stakes, so_far) }

  stakes.filter_map(stake => loss_on(stake, so_far)).min_by(loss => (loss.points, loss.listing[..]))
}

fn loss_on(stake: Stake, so_far: Ratings) -> Loss? {
  if stake.swing >= 0 { return none }
  rating = try so_far.get(stake.pair)
  if rating == 0 { return none }
  Loss {
    listing: stake.pair.listing,
    points: stake.swing * rating,
    rating,
    old_position: stake.old_position,
    new_position: stake.new_position,
  }
}
