// Reads the team's files: listings.csv, old.csv, new.csv and any searches.csv.
import csv
import io
import unicode
import ./bad_file { BadFile }
import ./comparison { compare }
import ./coverage { Coverage }
import ./input/csv_file { Filled, read_rows }
import ./input/searches { load_searches }
import ./ranking { Hit, Position }
import ./ratings { Pair }
import ./score { Stake, has_each_pair_once }
import ./traffic { Traffic }

// Any other column is ignored, since it could name the version that indexed the listing.
pub data Listing {
  id: Filled,
  title: Filled,
  company: Text? = none,
  location: Text? = none,
  pay: Text? = none,
  description: Text? = none,
}

Listing is csv.Csv

data ResultRow { query: Filled, position: Position, listing: Filled }
ResultRow is csv.Csv

pub type Listings = Map<Text, Listing>

pub type Study {
  pub readonly listings: Listings,
  pub readonly stakes: List<Stake>,
  pub readonly coverage: Coverage,
  pub readonly traffic: Traffic?,
}
  claim is_filed_by_id(@listings)
  claim every stake in @stakes { @listings.has(stake.pair.listing) }
  claim has_each_pair_once(@stakes)

pub spec fn is_filed_by_id(listings: Listings) -> Bool {
  every id, listing in listings { listing.id == id }
}

pub spec fn has_listing_of_each(listings: Listings, hits: [Hit]) -> Bool {
  every hit in hits { listings.has(hit.pair.listing) }
}

pub fn Study.new(
  take listings: Listings,
  old_hits: [Hit],
  new_hits: [Hit],
  take traffic: Traffic?,
) -> Study {
  proved require is_filed_by_id(listings)
  proved require has_listing_of_each(listings, old_hits) and has_listing_of_each(listings, new_hits)

  claim identical(result.listings, listings)
    and identical(result.traffic, traffic)
    and result.stakes == compare(old_hits, new_hits, traffic)

  Study {
    listings,
    stakes: compare(old_hits, new_hits, traffic),
    coverage: Coverage.of(old_hits, new_hits),
    traffic,
  }
}

// A mistake in old.csv or new.csv.
pub type BadResults { cause: LogLine }

// This may say which version has a listing, so it isn't for the reviewer.
pub fn BadResults.details(self) -> LogLine { @cause }

pub fn load(folder: Path) -> Study {
  listings = load_listings(folder)
  old_hits = load_results(folder, "old.csv", listings)
  new_hits = load_results(folder, "new.csv", listings)
  Study.new(listings, old_hits, new_hits, load_searches(folder, old_hits, new_hits))
}

fn load_results(folder: Path, name: Str, listings: Listings) -> List<Hit> {
  read_results(folder, name, listings) catch e {
    match e {
      BadFile(bad) => fail BadResults { cause: bad.message() }
      io.Error(error) if error.reason is :not_utf8 => fail BadResults { cause: "{error}" }
      io.Error(error) => fail error
    }
  }
}

fn load_listings(folder: Path) -> Listings {
  claim if succeeds { is_filed_by_id(result) }

  name = "listings.csv"
  var listings = Listings()
  for row in read_rows<Listing>(folder, name) {
    // allow(slow-guard): it looks only at the two ends of one id.
    listing = Listing { ..row, id: unicode.trim(row.id) }
    if listings.has(listing.id) {
      fail BadFile { name, reason: "two listings have the id \"{listing.id}\"" }
    }

    listings[listing.id] = listing
  }

  listings
}

// A broken export would hand the other version the win, so anything that isn't a whole ranking is
// refused.
fn read_results(folder: Path, name: Str, listings: Listings) -> List<Hit> {
  claim if succeeds { has_listing_of_each(listings, result) }

  hits = read_rows<ResultRow>(folder, name).map(row => Hit {
    pair: Pair { query: unicode.trim(row.query), listing: unicode.trim(row.listing) },
    position: row.position,
  })

  if hits.is_empty() { fail BadFile { name, reason: "it has no results" } }
  if hits.first_where(hit => not listings.has(hit.pair.listing)) is some(unknown) {
    fail BadFile { name, reason: "the listing \"{unknown.pair.listing}\" isn't in listings.csv" }
  }

  for query, found in hits.group_by(hit => hit.pair.query) {
    if ranking_flaw(found) is some(flaw) {
      fail BadFile { name, reason: "the query \"{query}\" has {flaw}" }
    }
  }

  hits
}

// Says why one query's hits aren't different listings at positions 1, 2, 3 and so on.
fn ranking_flaw(hits: [Hit]) -> Text? {
  var seen = Set<Text>()
  for above, hit in hits.sorted_by(hit => hit.position) {
    if hit.position <= above { return "two listings at position {hit.position}" }
    if hit.position > above + 1 { return "nothing at position {above + 1}" }
    if seen.has(hit.pair.listing) { return "the listing \"{hit.pair.listing}\" twice" }
    seen.add(hit.pair.listing)
  }

  none
}
