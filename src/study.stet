// Reads the team's files: listings.csv, old.csv, new.csv and any searches.csv.
import csv
import io
import system { unquoted_line }
import unicode
import ./comparison { compare }
import ./coverage { Coverage, queries_in }
import ./ranking { Hit, Position, depth, max_score, score_fits, top_score }
import ./ratings { Pair }
import ./score { Stake, has_each_pair_once }
import ./traffic { Searches, Traffic }

pub type Filled = Text where not unicode.trim(it).is_empty(), "can't be blank"

// Any other column is ignored, since it could name the version that indexed the listing.
pub data Listing {
  id: Filled,
  title: Filled,
  company: Text? = none,
  location: Text? = none,
  pay: Text? = none,
  description: Text? = none,
}

Listing is csv.Csv

data ResultRow { query: Filled, position: Position, listing: Filled }
ResultRow is csv.Csv

// This limits one row. A query's rows may add up to more.
type Count = Int where 0 <= it <= 1_000_000_000

data SearchRow { query: Filled, searches: Count }
SearchRow is csv.Csv

pub type Listings = Map<Text, Listing>

pub type Study {
  pub readonly listings: Listings,
  pub readonly stakes: List<Stake>,
  pub readonly coverage: Coverage,
  pub readonly traffic: Traffic?,
}
  claim is_filed_by_id(@listings)
  claim every stake in @stakes { @listings.has(stake.pair.listing) }
  claim has_each_pair_once(@stakes)

pub spec fn is_filed_by_id(listings: Listings) -> Bool {
  every id, listing in listings { listing.id == id }
}

pub spec fn has_listing_of_each(listings: Listings, hits: [Hit]) -> Bool {
  every hit in hits { listings.has(hit.pair.listing) }
}

pub fn Study.new(
  take listings: Listings,
  old_hits: [Hit],
  new_hits: [Hit],
  take traffic: Traffic?,
) -> Study {
  proved require is_filed_by_id(listings)
  proved require has_listing_of_each(listings, old_hits) and has_listing_of_each(listings, new_hits)

  claim identical(result.listings, listings)
    and identical(result.traffic, traffic)
    and result.stakes == compare(old_hits, new_hits, traffic)

  Study {
    listings,
    stakes: compare(old_hits, new_hits, traffic),
    coverage: Coverage.of(old_hits, new_hits),
    traffic,
  }
}

// A mistake in a file, in words for the person who has to mend it.
type Mistake { reason: Text }

pub data BadFile { name: Text, reason: Text }

pub fn BadFile.message(self) -> LogLine { "{unquoted_line(@name)}: {unquoted_line(@reason)}" }

// A mistake in old.csv or new.csv.
pub type BadResults { cause: LogLine }

// This may say which version has a listing, so it isn't for the reviewer.
pub fn BadResults.details(self) -> LogLine { @cause }

// This trims only ASCII spaces, so the cells that get compared are trimmed again.
const cell_options = csv.RecordOptions {
  allow_missing: ["company", "location", "pay", "description"],
  trim_cells: true,
}

pub fn load(folder: Path) -> Study {
  listings = read_file(folder, "listings.csv", parse_listings)
  old_hits = load_results(folder, "old.csv", listings)
  new_hits = load_results(folder, "new.csv", listings)
  Study.new(listings, old_hits, new_hits, load_traffic(folder, old_hits, new_hits))
}

fn load_results(folder: Path, name: Str, listings: Listings) -> List<Hit> {
  read_file(folder, name, text => parse_results(text, listings)) catch e {
    match e {
      BadFile(bad) => fail BadResults { cause: bad.message() }
      io.Error(error) if error.reason is :not_utf8 => fail BadResults { cause: "{error}" }
      io.Error(error) => fail error
    }
  }
}

fn load_traffic(folder: Path, old_hits: [Hit], new_hits: [Hit]) -> Traffic? {
  // A broken link fails to read as a missing file does, but mustn't pass for one.
  if not io.exists("{folder}/searches.csv") { return none }
  read_file(folder, "searches.csv", text => parse_searches(text, old_hits, new_hits))
}

fn read_file<T: Owned>(
  folder: Path,
  name: Str,
  parse: fn(Str) -> T fails Mistake | csv.ParseError | csv.RecordError,
) -> T {
  text = io.read_text("{folder}/{name}")
  parse(text) catch e {
    reason: Text = match e {
      Mistake(mistake) => mistake.reason
      csv.ParseError(error) => "{error}"
      csv.RecordError(error) => "{error}"
    }

    fail BadFile { name, reason }
  }
}

fn parse_rows<T: csv.Csv + Owned>(text: Str) -> List<T> {
  var reader = row_reader<T>(text), rows = List<T>()
  while next_row<T>(edit reader) is some(row) { rows.push(row) }
  rows
}

// Finds T's columns whatever capitals and spaces their headings have. Other headings are left as
// they are, so "notes" and "Notes" don't clash.
fn row_reader<T: csv.Csv + Owned>(text: Str) -> csv.Reader {
  columns = csv.column_names<T>()
  var top = csv.reader(text, ',')
  _ = top.next()
  for column in columns {
    if top.row.count(heading => plain_heading(heading) == column) > 1 {
      fail Mistake { reason: "two columns are headed \"{column}\"" }
    }
  }

  var reader = csv.named_reader(text, ',')
  reader.rename_columns(heading => {
    if columns.has(plain_heading(heading)) { plain_heading(heading) } else { heading }
  })

  // This refuses a missing column even if there are no rows, and gives the headings' own line.
  var headings = "\n".repeat(top.line - 1)
  csv.add_exact_row(edit headings, reader.names, ',')
  _ = csv.decode<T>(headings, ',', cell_options)
  reader
}

fn next_row<T: csv.Csv + Owned>(edit reader: csv.Reader) -> T? {
  while reader.next() {
    // A spreadsheet saves a blank row as commas.
    if reader.row.any(cell => not cell.is_empty()) { return reader.decode<T>(cell_options) }
  }

  none
}

fn plain_heading(heading: Str) -> Text { unicode.trim(heading).lower_ascii() }

fn parse_listings(text: Str) -> Listings {
  claim if succeeds { is_filed_by_id(result) }

  var listings = Listings()
  for row in parse_rows<Listing>(text) {
    // allow(slow-guard): it looks only at the two ends of one id.
    listing = Listing { ..row, id: unicode.trim(row.id) }
    if listings.has(listing.id) {
      fail Mistake { reason: "two listings have the id \"{listing.id}\"" }
    }

    listings[listing.id] = listing
  }

  listings
}

// A broken export would hand the other version the win, so anything that isn't a whole ranking is
// refused.
fn parse_results(text: Str, listings: Listings) -> List<Hit> {
  claim if succeeds { has_listing_of_each(listings, result) }

  hits = parse_rows<ResultRow>(text).map(row => Hit {
    pair: Pair { query: unicode.trim(row.query), listing: unicode.trim(row.listing) },
    position: row.position,
  })

  if hits.is_empty() { fail Mistake { reason: "it has no results" } }
  if hits.first_where(hit => not listings.has(hit.pair.listing)) is some(unknown) {
    fail Mistake { reason: "the listing \"{unknown.pair.listing}\" isn't in listings.csv" }
  }

  for query, found in hits.group_by(hit => hit.pair.query) {
    if ranking_flaw(found) is some(flaw) {
      fail Mistake { reason: "the query \"{query}\" has {flaw}" }
    }
  }

  hits
}

// Says why one query's hits aren't different listings at positions 1, 2, 3 and so on.
fn ranking_flaw(hits: [Hit]) -> Text? {
  var seen = Set<Text>()
  for above, hit in hits.sorted_by(hit => hit.position) {
    if hit.position <= above { return "two listings at position {hit.position}" }
    if hit.position > above + 1 { return "nothing at position {above + 1}" }
    if seen.has(hit.pair.listing) { return "the listing \"{hit.pair.listing}\" twice" }
    seen.add(hit.pair.listing)
  }

  none
}

// No message names a version, since the reviewer may see it.
fn parse_searches(text: Str, old_hits: [Hit], new_hits: [Hit]) -> Traffic {
  spec bottom = max(depth(old_hits), depth(new_hits))
  claim if succeeds {
    top_score(old_hits, bottom, result) <= max_score
      and top_score(new_hits, bottom, result) <= max_score
  }

  wanted = queries_in(old_hits).union(queries_in(new_hits))
  loosely_wanted = Set.of(wanted.map(query => loose_spelling(query)))
  var traffic = Traffic { by_query: Map<Text, Searches>(), in_file: 0 }
  var reader = row_reader<SearchRow>(text)
  while next_row<SearchRow>(edit reader) is some(row) {
    query = unicode.trim(row.query)
    if wanted.has(query) {
      traffic.by_query.get_or_insert(query, 0) += row.searches
    } else if loosely_wanted.has(loose_spelling(query)) or has_line_break(query) {
      traffic.doubtful_lines.push(reader.line)
    }

    traffic.in_file += row.searches
  }

  if wanted.keys().filter(query => not traffic.by_query.has(query)).min() is some(query) {
    fail Mistake { reason: "it has no row for the query \"{query}\"" }
  }

  if traffic.in_results() == 0 {
    fail Mistake { reason: "the queries in the results files all have 0 searches" }
  }

  deepest = max(depth(old_hits), depth(new_hits))
  if not score_fits(old_hits, deepest, traffic) or not score_fits(new_hits, deepest, traffic) {
    fail Mistake { reason: "with these counts, a score could be over {max_score.with_commas()}" }
  }

  traffic
}

// Ignores a trimmed query's capitals from A to Z, byte-order marks and zero-width spaces. Taking
// those out can leave a space at an end, where it doesn't count.
fn loose_spelling(query: Str) -> Text {
  // This saves two copies for most rows of a long log.
  if query.is_ascii() { return query.lower_ascii() }

  visible = query.replace("\u{feff}", "").replace("\u{200b}", "")
  unicode.trim(visible).lower_ascii()
}

// Two stray quotes make one query of all the rows between them.
fn has_line_break(query: Str) -> Bool { query.has('\n') or query.has('\r') }
