import file_details
import random
import system { FakeDisk }
import ../report
import ../study { load, load_with, refusal, two_listings, write_columns }

with Fs, Disk, FileInfo, FileControl = FakeDisk.new()

// The old version has the query "chef", and the new one has "nurse" and "baker".
const other_queries = "nurse,1,a\nbaker,1,b"

fn traffic_from(searches: Str) -> Traffic? {
  Fs.files["s/searches.csv"] = searches.bytes
  load_with(other_queries).traffic
}

fn searches_refusal(rows: Str) -> Text {
  Fs.files["s/searches.csv"] = "query,searches\n{rows}".into_bytes()
  refusal(other_queries)
}

test "searches.csv is optional" { expect load_with("chef,1,a").traffic is none }

test "a query's rows add up, and other queries count only toward the file's total" {
  rows = "chef,3,Mon\nplumber,50,Mon\n,,\nnurse, 0 ,Mon\nbaker,1,Mon\n\nchef\u{a0},4,Tue\n"
  expect traffic_from("query,searches,day\n{rows}")
    == Traffic { by_query: Map.of_pairs([("chef", 7), ("nurse", 0), ("baker", 1)]), in_file: 58 }
}

test "the limit on a count is for one row" {
  rows = "chef,1000000000\nchef,1000000000\nnurse,0\nbaker,0"
  expect traffic_from("query,searches\n{rows}")?.in_results() == 2_000_000_000
}

test "a bad row of searches is reported with its line, whatever its query" {
  query = each("chef", "plumber")
  count = each("-1", "2.5", "many", "1000000001", "99999999999999999999", "", "1,000", "\"1,000\"")
  reason = searches_refusal("{query},{count}\nchef,1\nnurse,1\nbaker,1")
  expect reason.starts_with("searches.csv: ") and reason.contains("line 2")
  expect searches_refusal(" ,1").contains("can't be blank")
}

test "the first query that searches.csv lacks is named, whichever version has it" {
  expect searches_refusal("") == `searches.csv: it has no row for the query "baker"`
  expect searches_refusal("baker,1") == `searches.csv: it has no row for the query "chef"`
  expect searches_refusal("baker,1\nchef,1") == `searches.csv: it has no row for the query "nurse"`
}

test "some query in the results has to be searched" {
  expect searches_refusal("chef,0\nnurse,0\nbaker,0\nplumber,7")
    == "searches.csv: the queries in the results files all have 0 searches"
  expect searches_refusal("chef,0\nnurse,0\nbaker,1") == "accepted"
}

test "a searches.csv that can't be read isn't taken for a missing one" {
  _ = load_with("chef,1,a")
  match each("broken link", "denied", "not text") {
    "broken link" => file_details.make_symlink("gone.csv", "s/searches.csv")
    "denied" => {
      Fs.files["s/searches.csv"] = "query,searches\nchef,1".bytes
      Fs.denied = ["s/searches.csv"]
    }
    else => Fs.files["s/searches.csv"] = [0xff]
  }

  message = {
    _ = load("s")
    "accepted"
  } catch io.Error(error) {
    "{error}"
  }

  expect message.contains("searches.csv")
}

// Gives the query any capitals from A to Z, and puts invisible characters anywhere in it, even
// outside a space.
fn disguised(edit rng: random.Rng, query: Str) -> Text {
  inside = ["", "", "", "", "", "", "\u{feff}", "\u{200b}"]
  around = ["", "", "", "\u{feff}", "\u{200b} \u{feff}"]
  var text = "{around[rng.below(around.size)]}"
  for letter in query.chars {
    text += if rng.below(8) == 0 { "{letter}".upper_ascii() } else { "{letter}" }
    text += inside[rng.below(inside.size)]
  }

  text + around[rng.below(around.size)]
}

fn report_with(searches: Str) -> Text {
  Fs.files["s/searches.csv"] = searches.bytes
  report.full(load("s"), Map())
}

// Each row is made to be doubtful or not, so nothing here has to compare two spellings.
test "every doubtful row is counted in the warning, and changes nothing else" (seed: u64) {
  var rng = random.new(seed)
  plain = ["chef", "café staff", "two\nlines"]
  known = plain.map(query => disguised(edit rng, query))
  Fs.files["s/listings.csv"] = two_listings.bytes
  rest: List<List<Text>> = [["position", "1", "1"], ["listing", "a", "b"]]
  write_columns("old.csv", [["query", known[0], known[1]]] + rest)
  write_columns("new.csv", [["query", known[1], known[2]]] + rest)

  strangers = ["plumber", "chefs", "ch ef", "ch\u{200c}ef", "CAFÉ STAFF", "\u{200b}", "\ncook\n"]
  var rows: List<(Text, Bool)> = known.map(query => (query, false))
  for _ in 0..rng.below(8) {
    variant = disguised(edit rng, plain[rng.below(plain.size)])
    rows.push(match rng.below(4) {
      0 => (variant, not known.has(variant))
      1 => ("cook,3{["\n", "\r\n", "\r"][rng.below(3)]}baker", true)
      2 => ("\u{a0}{known[rng.below(known.size)]}\n", false)
      else => ("{strangers[rng.below(strangers.size)]}", false)
    })
  }

  rng.shuffle(edit rows)
  var text = "{["", "\u{feff}", "\n\n"][rng.below(3)]}note,query,searches\n"
  var harmless = copy text, lines = List<Int>()
  for (query, is_doubtful) in rows {
    text += ["", "", "\n", "\r\n", ",,\n"][rng.below(5)]
    if is_doubtful { lines.push(text.count("\n") + 1) }
    note = ["", "\"a\nb\""][rng.below(2)]
    ending = "{1 + rng.below(1000)}{["\n", "\r\n"][rng.below(2)]}"
    text += "{note},\"{query}\",{ending}"
    harmless += "{note},\"{if is_doubtful { "plumber" } else { query }}\",{ending}"
  }

  warning = lines.first().map(first => {
    "Check searches.csv. Rows that may be miscounted: {lines.size}, the first on line {first}.\n"
  })

  expect report_with(text)
    == report_with(harmless).replace("\nQueries that got", "{warning else ""}\nQueries that got")
}
