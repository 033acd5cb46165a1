// Reads old.csv and new.csv. What's wrong with one may say which version has a listing, so it
// leaves this module only inside a BadResults, and main.stet claims that only `report` looks at the
// details.
import csv
import io
import unicode
import ../bad_file { BadFile }
import ../ranking { Hit, Position }
import ../ratings { Pair }
import ./csv_file { Filled, read_rows }
import ./listings { Listings }

data ResultRow { query: Filled, position: Position, listing: Filled }
ResultRow is csv.Csv

// A mistake in old.csv or new.csv.
pub type BadResults { cause: LogLine }

pub fn BadResults.details(self) -> LogLine { @cause }

pub spec fn has_listing_of_each(listings: Listings, hits: [Hit]) -> Bool {
  every hit in hits { listings.has(hit.pair.listing) }
}

// This can't fail with a BadFile, which `judge` would print.
pub fn load_results(folder: Path, name: Str, listings: Listings) -> List<Hit>
    fails BadResults | io.Error {
  read_results(folder, name, listings) catch e {
    match e {
      BadFile(bad) => fail BadResults { cause: bad.message() }
      io.Error(error) if error.reason is :not_utf8 => fail BadResults { cause: "{error}" }
      io.Error(error) => fail error
    }
  }
}

// A broken export would hand the other version the win, so anything that isn't a whole ranking is
// refused.
fn read_results(folder: Path, name: Str, listings: Listings) -> List<Hit> {
  claim if succeeds { has_listing_of_each(listings, result) }

  hits = read_rows<ResultRow>(folder, name).map(row => Hit {
    pair: Pair { query: unicode.trim(row.query), listing: unicode.trim(row.listing) },
    position: row.position,
  })

  if hits.is_empty() { fail BadFile { name, reason: "it has no results" } }
  if hits.first_where(hit => not listings.has(hit.pair.listing)) is some(unknown) {
    fail BadFile { name, reason: "the listing \"{unknown.pair.listing}\" isn't in listings.csv" }
  }

  for query, found in hits.group_by(hit => hit.pair.query) {
    if ranking_flaw(found) is some(flaw) {
      fail BadFile { name, reason: "the query \"{query}\" has {flaw}" }
    }
  }

  hits
}

// Says why one query's hits aren't different listings at positions 1, 2, 3 and so on.
fn ranking_flaw(hits: [Hit]) -> Text? {
  var seen = Set<Text>()
  for above, hit in hits.sorted_by(hit => hit.position) {
    if hit.position <= above { return "two listings at position {hit.position}" }
    if hit.position > above + 1 { return "nothing at position {above + 1}" }
    if seen.has(hit.pair.listing) { return "the listing \"{hit.pair.listing}\" twice" }
    seen.add(hit.pair.listing)
  }

  none
}
