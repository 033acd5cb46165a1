// Keeps the ratings in ratings.json, beside the team's files.
import io
import json { Json }
import ./bad_file { BadFile }
import ./ratings { Pair, Rating, Ratings }

const file_name = "ratings.json"

data Entry { query: Text, listing: Text, rating: Rating }
data RatingsFile { ratings: List<Entry> }
RatingsFile is Json { is_saved = true }

pub fn save(folder: Path, given: Ratings) {
  claim if succeeds {
    any io.save(_, contents, durable) returned _ { durable and contents == encode(given).bytes }
  }

  io.save("{folder}/{file_name}", encode(given))
}

// A damaged file is refused, because starting afresh would erase it at the first key.
pub fn load(folder: Path) -> Ratings {
  contents = io.read("{folder}/{file_name}") catch io.Error { reason: :missing, .. } {
    return Ratings()
  }

  decode(contents)
}

fn encode(given: Ratings) -> Text {
  entries = given.map((pair, rating) => Entry { query: pair.query, listing: pair.listing, rating })
  "{json.pretty(json.encode(RatingsFile { ratings: entries }))}\n"
}

fn decode(contents: [u8]) -> Ratings {
  file = json.decode_saved<RatingsFile>(contents) catch e {
    fail BadFile { name: file_name, reason: "{e}" }
  }

  var given = Ratings()
  for entry in file.ratings {
    pair = Pair { query: entry.query, listing: entry.listing }
    if given.has(pair) {
      reason = "the listing \"{pair.listing}\" is rated twice for the query \"{pair.query}\""
      fail BadFile { name: file_name, reason }
    }

    given[pair] = entry.rating
  }

  given
}
