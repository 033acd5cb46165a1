import file_details
import random
import system { FakeDisk }
import ./report

with Fs, Disk, FileInfo, FileControl = FakeDisk.new()

const two_listings = "id,title\na,Chef\nb,Cook\n"

fn load_with(new_rows: Str, listings: Str = two_listings) -> Study {
  Fs.files["s/listings.csv"] = listings.bytes
  Fs.files["s/old.csv"] = "query,position,listing\nchef,1,a\n".bytes
  Fs.files["s/new.csv"] = "query,position,listing\n{new_rows}".into_bytes()
  load("s")
}

fn refusal(new_rows: Str, listings: Str = two_listings) -> Text {
  refusal_of(() => load_with(new_rows, listings))
}

fn refusal_of(loading: fn() -> Study fails BadFile | BadResults | io.Error) -> Text {
  _ = loading() catch e {
    return match e {
      BadFile(bad) => "{bad.name}: {bad.reason}"
      BadResults(bad) => "{bad.details()}"
      io.Error(error) => fail error
    }
  }

  "accepted"
}

test "rows may be in any order, and spaces around a cell don't count" {
  stakes = load_with(" chef , 2, a\r\nchef,1,b\r\n").stakes
  expect stakes.map(stake => "{stake.pair.listing} {stake.swing}").sorted() == ["a -3", "b 4"]
}

test "no kind of space around a query or an id makes it another one" {
  space = each("\u{a0}", "\u{3000}", "\u{202f}", "\r\n", " \u{a0} ")
  material = load_with("\"chef{space}\",1,\"{space}a\"", "id,title\n\"a{space}\",Chef")
  expect material.stakes == [
    Stake {
      pair: Pair { query: "chef", listing: "a" },
      swing: 0,
      searches: 1,
      old_position: 1,
      new_position: 1,
    },
  ]
  expect refusal("\"{space}\",1,a").contains("can't be blank")
}

test "a listing's details are optional, and other columns are ignored" {
  listings =
    load_with("chef,1,a", "\u{feff}index,id,title,pay,company\nv2,a,Chef,\"$50,000\",\n").listings
  expect listings["a"] == Listing { id: "a", title: "Chef", pay: "$50,000" }
}

test "results that aren't a whole ranking are refused" {
  expect refusal("") == "new.csv: it has no results"
  expect refusal("chef,1,z") == `new.csv: the listing "z" isn't in listings.csv`
  expect refusal("chef,2,a") == `new.csv: the query "chef" has nothing at position 1`
  expect refusal("chef,1,a\nchef,3,b") == `new.csv: the query "chef" has nothing at position 2`
  expect refusal("chef,1,a\nchef,1,b") == `new.csv: the query "chef" has two listings at position 1`
  expect refusal("chef,1,a\nchef,2,a") == `new.csv: the query "chef" has the listing "a" twice`
}

test "a bad cell is reported with its line" {
  expect refusal(each("chef,0,a", "chef,10001,a", "chef,first,a", " ,1,a", "chef,1", "\"chef,1,a"))
    .contains("line 2")
}

test "a listing needs a title and an id of its own" {
  expect refusal("chef,1,a", "id,title\na,Chef\na,Cook")
    == `listings.csv: two listings have the id "a"`
  expect refusal("chef,1,a", "id,title\na,").contains("title")
}

test "a column that's headed Description isn't dropped" {
  listings = load_with("chef,1,a", "id,title,Description\na,Chef,Cooks").listings
  expect listings["a"].description == "Cooks"
}

// Each column of a file is its heading and then its cells.
const full_files: List<(Text, List<List<Text>>)> = [
  (
    "listings.csv",
    [
      ["id", "a", "A"],
      ["title", "Chef", "Cook"],
      ["company", "Inn", "Diner"],
      ["location", "Rome", "Oslo"],
      ["pay", "$20", "$18"],
      ["description", "Plans", "Fries"],
    ],
  ),
  ("old.csv", [["query", "chef", "Chef"], ["position", "1", "1"], ["listing", "a", "A"]]),
  ("new.csv", [["query", "chef", "chef"], ["position", "2", "1"], ["listing", "a", "A"]]),
  ("searches.csv", [["query", "chef", "Chef"], ["searches", "7", "20"]]),
]

fn write_columns(name: Str, columns: [List<Text>]) {
  var text = ""
  for row in 0..3 {
    csv.add_exact_row(edit text, columns.map(column => column[row]), ',')
  }

  Fs.files["s/{name}"] = text.into_bytes()
}

// Gives the heading any capitals, and any spaces around it.
fn respelled(edit rng: random.Rng, column: [Text]) -> List<Text> {
  spaces = ["", "", " ", "\t", "\r\n", "\u{a0}", "\u{2003}", "\u{202f}", " \u{3000}"]
  var heading = "{spaces[rng.below(spaces.size)]}"
  for letter in column[0].chars {
    heading += if rng.below(3) == 0 { "{letter}".upper_ascii() } else { "{letter}" }
  }

  ["{heading}{spaces[rng.below(spaces.size)]}"] + column[1..]
}

test "every column is read, however its heading is spelled" (seed: u64) {
  for (name, columns) in full_files { write_columns(name, columns) }
  usual = load("s")

  var rng = random.new(seed)
  for (name, columns) in full_files {
    var changed = columns.map(column => respelled(edit rng, column))

    // These only look like columns that are read.
    changed += [["İD", "x", "x"], ["job title", "x", "x"], ["Job Title", "x", "x"]]
    rng.shuffle(edit changed)
    write_columns(name, changed)
  }

  material = load("s")
  expect material.listings == usual.listings and material.stakes == usual.stakes
  expect material.traffic == usual.traffic and usual.traffic?.in_file == 27
}

test "any two headings for a column that's read are refused by name" (seed: u64) {
  for (name, columns) in full_files { write_columns(name, columns) }

  var rng = random.new(seed)
  (name, columns) = full_files[rng.below(full_files.size)]
  repeated = columns[rng.below(columns.size)]
  var changed = (columns + [repeated]).map(column => respelled(edit rng, column))
  rng.shuffle(edit changed)
  write_columns(name, changed)
  expect refusal_of(() => load("s")) == "{name}: two columns are headed \"{repeated[0]}\""
}

test "a missing column is named even with no rows, and a spreadsheet's blank row is skipped" {
  expect refusal("chef,1,a", "ID,Name\n").starts_with("listings.csv: title: there's no column")
  expect refusal("chef,1,a", "").starts_with("listings.csv: id: there's no column")
  expect refusal(",,\nchef,1,a", "ID,Title\n,\na,Chef") == "accepted"
}

test "a mistake's line counts the line breaks before and inside the headings" {
  expect refusal("chef,1,a", "\n\nID,Name\na,Chef").ends_with("on line 3")
  expect refusal("chef,1,a", "id,\"Title\n\"\na,").ends_with("on line 3")
}

// The old version has the query "chef", and the new one has "nurse" and "baker".
const other_queries = "nurse,1,a\nbaker,1,b"

fn traffic_from(searches: Str) -> Traffic? {
  Fs.files["s/searches.csv"] = searches.bytes
  load_with(other_queries).traffic
}

fn searches_refusal(rows: Str) -> Text {
  Fs.files["s/searches.csv"] = "query,searches\n{rows}".into_bytes()
  refusal(other_queries)
}

test "searches.csv is optional" { expect load_with("chef,1,a").traffic is none }

test "a query's rows add up, and other queries count only toward the file's total" {
  rows = "chef,3,Mon\nplumber,50,Mon\n,,\nnurse, 0 ,Mon\nbaker,1,Mon\n\nchef\u{a0},4,Tue\n"
  expect traffic_from("query,searches,day\n{rows}")
    == Traffic { by_query: Map.of_pairs([("chef", 7), ("nurse", 0), ("baker", 1)]), in_file: 58 }
}

test "the limit on a count is for one row" {
  rows = "chef,1000000000\nchef,1000000000\nnurse,0\nbaker,0"
  expect traffic_from("query,searches\n{rows}")?.in_results() == 2_000_000_000
}

test "a bad row of searches is reported with its line, whatever its query" {
  query = each("chef", "plumber")
  count = each("-1", "2.5", "many", "1000000001", "99999999999999999999", "", "1,000", "\"1,000\"")
  reason = searches_refusal("{query},{count}\nchef,1\nnurse,1\nbaker,1")
  expect reason.starts_with("searches.csv: ") and reason.contains("line 2")
  expect searches_refusal(" ,1").contains("can't be blank")
}

test "the first query that searches.csv lacks is named, whichever version has it" {
  expect searches_refusal("") == `searches.csv: it has no row for the query "baker"`
  expect searches_refusal("baker,1") == `searches.csv: it has no row for the query "chef"`
  expect searches_refusal("baker,1\nchef,1") == `searches.csv: it has no row for the query "nurse"`
}

test "some query in the results has to be searched" {
  expect searches_refusal("chef,0\nnurse,0\nbaker,0\nplumber,7")
    == "searches.csv: the queries in the results files all have 0 searches"
  expect searches_refusal("chef,0\nnurse,0\nbaker,1") == "accepted"
}

test "a searches.csv that can't be read isn't taken for a missing one" {
  _ = load_with("chef,1,a")
  match each("broken link", "denied", "not text") {
    "broken link" => file_details.make_symlink("gone.csv", "s/searches.csv")
    "denied" => {
      Fs.files["s/searches.csv"] = "query,searches\nchef,1".bytes
      Fs.denied = ["s/searches.csv"]
    }
    else => Fs.files["s/searches.csv"] = [0xff]
  }

  message = {
    _ = load("s")
    "accepted"
  } catch io.Error(error) {
    "{error}"
  }

  expect message.contains("searches.csv")
}

// Gives the query any capitals from A to Z, and puts invisible characters anywhere in it, even
// outside a space.
fn disguised(edit rng: random.Rng, query: Str) -> Text {
  inside = ["", "", "", "", "", "", "\u{feff}", "\u{200b}"]
  around = ["", "", "", "\u{feff}", "\u{200b} \u{feff}"]
  var text = "{around[rng.below(around.size)]}"
  for letter in query.chars {
    text += if rng.below(8) == 0 { "{letter}".upper_ascii() } else { "{letter}" }
    text += inside[rng.below(inside.size)]
  }

  text + around[rng.below(around.size)]
}

fn report_with(searches: Str) -> Text {
  Fs.files["s/searches.csv"] = searches.bytes
  report.full(load("s"), Map())
}

// Each row is made to be doubtful or not, so nothing here has to compare two spellings.
test "every doubtful row is counted in the warning, and changes nothing else" (seed: u64) {
  var rng = random.new(seed)
  plain = ["chef", "café staff", "two\nlines"]
  known = plain.map(query => disguised(edit rng, query))
  Fs.files["s/listings.csv"] = two_listings.bytes
  rest: List<List<Text>> = [["position", "1", "1"], ["listing", "a", "b"]]
  write_columns("old.csv", [["query", known[0], known[1]]] + rest)
  write_columns("new.csv", [["query", known[1], known[2]]] + rest)

  strangers = ["plumber", "chefs", "ch ef", "ch\u{200c}ef", "CAFÉ STAFF", "\u{200b}", "\ncook\n"]
  var rows: List<(Text, Bool)> = known.map(query => (query, false))
  for _ in 0..rng.below(8) {
    variant = disguised(edit rng, plain[rng.below(plain.size)])
    rows.push(match rng.below(4) {
      0 => (variant, not known.has(variant))
      1 => ("cook,3{["\n", "\r\n", "\r"][rng.below(3)]}baker", true)
      2 => ("\u{a0}{known[rng.below(known.size)]}\n", false)
      else => ("{strangers[rng.below(strangers.size)]}", false)
    })
  }

  rng.shuffle(edit rows)
  var text = "{["", "\u{feff}", "\n\n"][rng.below(3)]}note,query,searches\n"
  var harmless = copy text, lines = List<Int>()
  for (query, is_doubtful) in rows {
    text += ["", "", "\n", "\r\n", ",,\n"][rng.below(5)]
    if is_doubtful { lines.push(text.count("\n") + 1) }
    note = ["", "\"a\nb\""][rng.below(2)]
    ending = "{1 + rng.below(1000)}{["\n", "\r\n"][rng.below(2)]}"
    text += "{note},\"{query}\",{ending}"
    harmless += "{note},\"{if is_doubtful { "plumber" } else { query }}\",{ending}"
  }

  warning = lines.first().map(first => {
    "Check searches.csv. Rows that may be miscounted: {lines.size}, the first on line {first}.\n"
  })

  expect report_with(text)
    == report_with(harmless).replace("\nQueries that got", "{warning else ""}\nQueries that got")
}
