import random
import system { FakeDisk }

with Fs, Disk, FileInfo, FileControl = FakeDisk.new()

pub const two_listings = "id,title\na,Chef\nb,Cook\n"

pub fn load_with(new_rows: Str, listings: Str = two_listings) -> Study {
  Fs.files["s/listings.csv"] = listings.bytes
  Fs.files["s/old.csv"] = "query,position,listing\nchef,1,a\n".bytes
  Fs.files["s/new.csv"] = "query,position,listing\n{new_rows}".into_bytes()
  load("s")
}

pub fn refusal(new_rows: Str, listings: Str = two_listings) -> Text {
  refusal_of(() => load_with(new_rows, listings))
}

pub fn refusal_of(loading: fn() -> Study fails BadFile | BadResults | io.Error) -> Text {
  _ = loading() catch e {
    return match e {
      BadFile(bad) => "{bad.name}: {bad.reason}"
      BadResults(bad) => "{bad.details()}"
      io.Error(error) => fail error
    }
  }

  "accepted"
}

test "rows may be in any order, and spaces around a cell don't count" {
  stakes = load_with(" chef , 2, a\r\nchef,1,b\r\n").stakes
  expect stakes.map(stake => "{stake.pair.listing} {stake.swing}").sorted() == ["a -3", "b 4"]
}

test "no kind of space around a query or an id makes it another one" {
  space = each("\u{a0}", "\u{3000}", "\u{202f}", "\r\n", " \u{a0} ")
  material = load_with("\"chef{space}\",1,\"{space}a\"", "id,title\n\"a{space}\",Chef")
  expect material.stakes == [
    Stake {
      pair: Pair { query: "chef", listing: "a" },
      swing: 0,
      searches: 1,
      old_position: 1,
      new_position: 1,
    },
  ]
  expect refusal("\"{space}\",1,a").contains("can't be blank")
}

test "a listing's details are optional, and other columns are ignored" {
  listings =
    load_with("chef,1,a", "\u{feff}index,id,title,pay,company\nv2,a,Chef,\"$50,000\",\n").listings
  expect listings["a"] == Listing { id: "a", title: "Chef", pay: "$50,000" }
}

test "results that aren't a whole ranking are refused" {
  expect refusal("") == "new.csv: it has no results"
  expect refusal("chef,1,z") == `new.csv: the listing "z" isn't in listings.csv`
  expect refusal("chef,2,a") == `new.csv: the query "chef" has nothing at position 1`
  expect refusal("chef,1,a\nchef,3,b") == `new.csv: the query "chef" has nothing at position 2`
  expect refusal("chef,1,a\nchef,1,b") == `new.csv: the query "chef" has two listings at position 1`
  expect refusal("chef,1,a\nchef,2,a") == `new.csv: the query "chef" has the listing "a" twice`
}

test "a bad cell is reported with its line" {
  expect refusal(each("chef,0,a", "chef,10001,a", "chef,first,a", " ,1,a", "chef,1", "\"chef,1,a"))
    .contains("line 2")
}

test "a listing needs a title and an id of its own" {
  expect refusal("chef,1,a", "id,title\na,Chef\na,Cook")
    == `listings.csv: two listings have the id "a"`
  expect refusal("chef,1,a", "id,title\na,").contains("title")
}

test "a column that's headed Description isn't dropped" {
  listings = load_with("chef,1,a", "id,title,Description\na,Chef,Cooks").listings
  expect listings["a"].description == "Cooks"
}

// Each column of a file is its heading and then its cells.
const full_files: List<(Text, List<List<Text>>)> = [
  (
    "listings.csv",
    [
      ["id", "a", "A"],
      ["title", "Chef", "Cook"],
      ["company", "Inn", "Diner"],
      ["location", "Rome", "Oslo"],
      ["pay", "$20", "$18"],
      ["description", "Plans", "Fries"],
    ],
  ),
  ("old.csv", [["query", "chef", "Chef"], ["position", "1", "1"], ["listing", "a", "A"]]),
  ("new.csv", [["query", "chef", "chef"], ["position", "2", "1"], ["listing", "a", "A"]]),
  ("searches.csv", [["query", "chef", "Chef"], ["searches", "7", "20"]]),
]

pub fn write_columns(name: Str, columns: [List<Text>]) {
  var text = ""
  for row in 0..3 {
    csv.add_exact_row(edit text, columns.map(column => column[row]), ',')
  }

  Fs.files["s/{name}"] = text.into_bytes()
}

// Gives the heading any capitals, and any spaces around it.
fn respelled(edit rng: random.Rng, column: [Text]) -> List<Text> {
  spaces = ["", "", " ", "\t", "\r\n", "\u{a0}", "\u{2003}", "\u{202f}", " \u{3000}"]
  var heading = "{spaces[rng.below(spaces.size)]}"
  for letter in column[0].chars {
    heading += if rng.below(3) == 0 { "{letter}".upper_ascii() } else { "{letter}" }
  }

  ["{heading}{spaces[rng.below(spaces.size)]}"] + column[1..]
}

test "every column is read, however its heading is spelled" (seed: u64) {
  for (name, columns) in full_files { write_columns(name, columns) }
  usual = load("s")

  var rng = random.new(seed)
  for (name, columns) in full_files {
    var changed = columns.map(column => respelled(edit rng, column))

    // These only look like columns that are read.
    changed += [["İD", "x", "x"], ["job title", "x", "x"], ["Job Title", "x", "x"]]
    rng.shuffle(edit changed)
    write_columns(name, changed)
  }

  material = load("s")
  expect material.listings == usual.listings and material.stakes == usual.stakes
  expect material.traffic == usual.traffic and usual.traffic?.in_file == 27
}

test "any two headings for a column that's read are refused by name" (seed: u64) {
  for (name, columns) in full_files { write_columns(name, columns) }

  var rng = random.new(seed)
  (name, columns) = full_files[rng.below(full_files.size)]
  repeated = columns[rng.below(columns.size)]
  var changed = (columns + [repeated]).map(column => respelled(edit rng, column))
  rng.shuffle(edit changed)
  write_columns(name, changed)
  expect refusal_of(() => load("s")) == "{name}: two columns are headed \"{repeated[0]}\""
}

test "a missing column is named even with no rows, and a spreadsheet's blank row is skipped" {
  expect refusal("chef,1,a", "ID,Name\n").starts_with("listings.csv: title: there's no column")
  expect refusal("chef,1,a", "").starts_with("listings.csv: id: there's no column")
  expect refusal(",,\nchef,1,a", "ID,Title\n,\na,Chef") == "accepted"
}

test "a mistake's line counts the line breaks before and inside the headings" {
  expect refusal("chef,1,a", "\n\nID,Name\na,Chef").ends_with("on line 3")
  expect refusal("chef,1,a", "id,\"Title\n\"\na,").ends_with("on line 3")
}
