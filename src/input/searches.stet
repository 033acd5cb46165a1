// Reads searches.csv, and notes the rows that may be miscounted.
import csv
import io
import unicode
import ../bad_file { BadFile }
import ../coverage { queries_in }
import ../ranking { Hit, depth, max_score, score_fits, top_score }
import ../traffic { Searches, Traffic }
import ./csv_file { Filled, each_row }

// This limits one row. A query's rows may add up to more.
type Count = Int where 0 <= it <= 1_000_000_000

data SearchRow { query: Filled, searches: Count }
SearchRow is csv.Csv

const name = "searches.csv"

// Returns none if the folder has no searches.csv.
pub fn load_searches(folder: Path, old_hits: [Hit], new_hits: [Hit]) -> Traffic? {
  // A broken link fails to read as a missing file does, but mustn't pass for one.
  if not io.exists("{folder}/{name}") { return none }
  read_searches(folder, old_hits, new_hits)
}

// No message names a version, since the reviewer may see it.
fn read_searches(folder: Path, old_hits: [Hit], new_hits: [Hit]) -> Traffic {
  spec deepest = max(depth(old_hits), depth(new_hits))
  claim if succeeds {
    top_score(old_hits, deepest, result) <= max_score
      and top_score(new_hits, deepest, result) <= max_score
  }

  wanted = queries_in(old_hits).union(queries_in(new_hits))
  loosely_wanted = Set.of(wanted.map(query => loose_spelling(query)))
  var traffic = Traffic { by_query: Map<Text, Searches>(), in_file: 0 }
  each_row<SearchRow>(folder, name, (take row, line) => {
    query = unicode.trim(row.query)
    if wanted.has(query) {
      traffic.by_query.get_or_insert(query, 0) += row.searches
    } else if loosely_wanted.has(loose_spelling(query)) or has_line_break(query) {
      traffic.doubtful_lines.push(line)
    }

    traffic.in_file += row.searches
  })

  if wanted.keys().filter(query => not traffic.by_query.has(query)).min() is some(query) {
    fail BadFile { name, reason: "it has no row for the query \"{query}\"" }
  }

  if traffic.in_results() == 0 {
    fail BadFile { name, reason: "the queries in the results files all have 0 searches" }
  }

  deepest = max(depth(old_hits), depth(new_hits))
  if not score_fits(old_hits, deepest, traffic) or not score_fits(new_hits, deepest, traffic) {
    fail BadFile {
      name,
      reason: "with these counts, a score could be over {max_score.with_commas()}",
    }
  }

  traffic
}

// Ignores a trimmed query's capitals from A to Z, byte-order marks and zero-width spaces. Taking
// those out can leave a space at an end, where it doesn't count.
fn loose_spelling(query: Str) -> Text {
  // This saves two copies for most rows of a long log.
  if query.is_ascii() { return query.lower_ascii() }

  visible = query.replace("\u{feff}", "").replace("\u{200b}", "")
  unicode.trim(visible).lower_ascii()
}

// Two stray quotes make one query of all the rows between them.
fn has_line_break(query: Str) -> Bool { query.has('\n') or query.has('\r') }
