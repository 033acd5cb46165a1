// Reads the team's files: listings.csv, old.csv, new.csv and any searches.csv.
import csv
import io
import unicode
import ./bad_file { BadFile }
import ./comparison { compare }
import ./coverage { Coverage, queries_in }
import ./input/csv_file { Filled, each_row, read_rows }
import ./ranking { Hit, Position, depth, max_score, score_fits, top_score }
import ./ratings { Pair }
import ./score { Stake, has_each_pair_once }
import ./traffic { Searches, Traffic }

// Any other column is ignored, since it could name the version that indexed the listing.
pub data Listing {
  id: Filled,
  title: Filled,
  company: Text? = none,
  location: Text? = none,
  pay: Text? = none,
  description: Text? = none,
}

Listing is csv.Csv

data ResultRow { query: Filled, position: Position, listing: Filled }
ResultRow is csv.Csv

// This limits one row. A query's rows may add up to more.
type Count = Int where 0 <= it <= 1_000_000_000

data SearchRow { query: Filled, searches: Count }
SearchRow is csv.Csv

pub type Listings = Map<Text, Listing>

pub type Study {
  pub readonly listings: Listings,
  pub readonly stakes: List<Stake>,
  pub readonly coverage: Coverage,
  pub readonly traffic: Traffic?,
}
  claim is_filed_by_id(@listings)
  claim every stake in @stakes { @listings.has(stake.pair.listing) }
  claim has_each_pair_once(@stakes)

pub spec fn is_filed_by_id(listings: Listings) -> Bool {
  every id, listing in listings { listing.id == id }
}

pub spec fn has_listing_of_each(listings: Listings, hits: [Hit]) -> Bool {
  every hit in hits { listings.has(hit.pair.listing) }
}

pub fn Study.new(
  take listings: Listings,
  old_hits: [Hit],
  new_hits: [Hit],
  take traffic: Traffic?,
) -> Study {
  proved require is_filed_by_id(listings)
  proved require has_listing_of_each(listings, old_hits) and has_listing_of_each(listings, new_hits)

  claim identical(result.listings, listings)
    and identical(result.traffic, traffic)
    and result.stakes == compare(old_hits, new_hits, traffic)

  Study {
    listings,
    stakes: compare(old_hits, new_hits, traffic),
    coverage: Coverage.of(old_hits, new_hits),
    traffic,
  }
}

// A mistake in old.csv or new.csv.
pub type BadResults { cause: LogLine }

// This may say which version has a listing, so it isn't for the reviewer.
pub fn BadResults.details(self) -> LogLine { @cause }

pub fn load(folder: Path) -> Study {
  listings = load_listings(folder)
  old_hits = load_results(folder, "old.csv", listings)
  new_hits = load_results(folder, "new.csv", listings)
  Study.new(listings, old_hits, new_hits, load_traffic(folder, old_hits, new_hits))
}

fn load_results(folder: Path, name: Str, listings: Listings) -> List<Hit> {
  read_results(folder, name, listings) catch e {
    match e {
      BadFile(bad) => fail BadResults { cause: bad.message() }
      io.Error(error) if error.reason is :not_utf8 => fail BadResults { cause: "{error}" }
      io.Error(error) => fail error
    }
  }
}

fn load_traffic(folder: Path, old_hits: [Hit], new_hits: [Hit]) -> Traffic? {
  // A broken link fails to read as a missing file does, but mustn't pass for one.
  if not io.exists("{folder}/searches.csv") { return none }
  read_searches(folder, old_hits, new_hits)
}

fn load_listings(folder: Path) -> Listings {
  claim if succeeds { is_filed_by_id(result) }

  name = "listings.csv"
  var listings = Listings()
  for row in read_rows<Listing>(folder, name) {
    // allow(slow-guard): it looks only at the two ends of one id.
    listing = Listing { ..row, id: unicode.trim(row.id) }
    if listings.has(listing.id) {
      fail BadFile { name, reason: "two listings have the id \"{listing.id}\"" }
    }

    listings[listing.id] = listing
  }

  listings
}

// A broken export would hand the other version the win, so anything that isn't a whole ranking is
// refused.
fn read_results(folder: Path, name: Str, listings: Listings) -> List<Hit> {
  claim if succeeds { has_listing_of_each(listings, result) }

  hits = read_rows<ResultRow>(folder, name).map(row => Hit {
    pair: Pair { query: unicode.trim(row.query), listing: unicode.trim(row.listing) },
    position: row.position,
  })

  if hits.is_empty() { fail BadFile { name, reason: "it has no results" } }
  if hits.first_where(hit => not listings.has(hit.pair.listing)) is some(unknown) {
    fail BadFile { name, reason: "the listing \"{unknown.pair.listing}\" isn't in listings.csv" }
  }

  for query, found in hits.group_by(hit => hit.pair.query) {
    if ranking_flaw(found) is some(flaw) {
      fail BadFile { name, reason: "the query \"{query}\" has {flaw}" }
    }
  }

  hits
}

// Says why one query's hits aren't different listings at positions 1, 2, 3 and so on.
fn ranking_flaw(hits: [Hit]) -> Text? {
  var seen = Set<Text>()
  for above, hit in hits.sorted_by(hit => hit.position) {
    if hit.position <= above { return "two listings at position {hit.position}" }
    if hit.position > above + 1 { return "nothing at position {above + 1}" }
    if seen.has(hit.pair.listing) { return "the listing \"{hit.pair.listing}\" twice" }
    seen.add(hit.pair.listing)
  }

  none
}

// No message names a version, since the reviewer may see it.
fn read_searches(folder: Path, old_hits: [Hit], new_hits: [Hit]) -> Traffic {
  spec bottom = max(depth(old_hits), depth(new_hits))
  claim if succeeds {
    top_score(old_hits, bottom, result) <= max_score
      and top_score(new_hits, bottom, result) <= max_score
  }

  name = "searches.csv"
  wanted = queries_in(old_hits).union(queries_in(new_hits))
  loosely_wanted = Set.of(wanted.map(query => loose_spelling(query)))
  var traffic = Traffic { by_query: Map<Text, Searches>(), in_file: 0 }
  each_row<SearchRow>(folder, name, (take row, line) => {
    query = unicode.trim(row.query)
    if wanted.has(query) {
      traffic.by_query.get_or_insert(query, 0) += row.searches
    } else if loosely_wanted.has(loose_spelling(query)) or has_line_break(query) {
      traffic.doubtful_lines.push(line)
    }

    traffic.in_file += row.searches
  })

  if wanted.keys().filter(query => not traffic.by_query.has(query)).min() is some(query) {
    fail BadFile { name, reason: "it has no row for the query \"{query}\"" }
  }

  if traffic.in_results() == 0 {
    fail BadFile { name, reason: "the queries in the results files all have 0 searches" }
  }

  deepest = max(depth(old_hits), depth(new_hits))
  if not score_fits(old_hits, deepest, traffic) or not score_fits(new_hits, deepest, traffic) {
    fail BadFile {
      name,
      reason: "with these counts, a score could be over {max_score.with_commas()}",
    }
  }

  traffic
}

// Ignores a trimmed query's capitals from A to Z, byte-order marks and zero-width spaces. Taking
// those out can leave a space at an end, where it doesn't count.
fn loose_spelling(query: Str) -> Text {
  // This saves two copies for most rows of a long log.
  if query.is_ascii() { return query.lower_ascii() }

  visible = query.replace("\u{feff}", "").replace("\u{200b}", "")
  unicode.trim(visible).lower_ascii()
}

// Two stray quotes make one query of all the rows between them.
fn has_line_break(query: Str) -> Bool { query.has('\n') or query.has('\r') }
