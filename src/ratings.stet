// What the reviewer has said about each listing.

// How well a listing fits a query, from no fit to a great one.
pub type Rating = Int where 0 <= it <= top_rating

pub const top_rating = 3

// A query, and the id of a listing that was found for it.
pub data Pair { query: Text, listing: Text }

// The key names no version, so a pair has one rating, which both versions share.
pub type Ratings = Map<Pair, Rating>

// Says whether more rating could turn `so_far` into `final`.
pub spec fn can_become(so_far: Ratings, final: Ratings) -> Bool {
  every pair, rating in so_far { final.get(pair) == some(rating) }
}

pub fn with_rating(given: Ratings, pair: Pair, rating: Rating) -> Ratings {
  var changed = given
  changed[pair] = rating
  changed
}

pub fn without_rating(given: Ratings, pair: Pair) -> Ratings {
  var changed = given
  _ = changed.swap_remove(pair)
  changed
}
