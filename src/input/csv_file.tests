import random
import system { FakeDisk }
import ../study { load, refusal, refusal_of, write_columns }

with Fs, Disk, FileInfo, FileControl = FakeDisk.new()

// Each column of a file is its heading and then its cells.
const full_files: List<(Text, List<List<Text>>)> = [
  (
    "listings.csv",
    [
      ["id", "a", "A"],
      ["title", "Chef", "Cook"],
      ["company", "Inn", "Diner"],
      ["location", "Rome", "Oslo"],
      ["pay", "$20", "$18"],
      ["description", "Plans", "Fries"],
    ],
  ),
  ("old.csv", [["query", "chef", "Chef"], ["position", "1", "1"], ["listing", "a", "A"]]),
  ("new.csv", [["query", "chef", "chef"], ["position", "2", "1"], ["listing", "a", "A"]]),
  ("searches.csv", [["query", "chef", "Chef"], ["searches", "7", "20"]]),
]

// Gives the heading any capitals, and any spaces around it.
fn respelled(edit rng: random.Rng, column: [Text]) -> List<Text> {
  spaces = ["", "", " ", "\t", "\r\n", "\u{a0}", "\u{2003}", "\u{202f}", " \u{3000}"]
  var heading = "{spaces[rng.below(spaces.size)]}"
  for letter in column[0].chars {
    heading += if rng.below(3) == 0 { "{letter}".upper_ascii() } else { "{letter}" }
  }

  ["{heading}{spaces[rng.below(spaces.size)]}"] + column[1..]
}

test "every column is read, however its heading is spelled" (seed: u64) {
  for (name, columns) in full_files { write_columns(name, columns) }
  usual = load("s")

  var rng = random.new(seed)
  for (name, columns) in full_files {
    var changed = columns.map(column => respelled(edit rng, column))

    // These only look like columns that are read.
    changed += [["İD", "x", "x"], ["job title", "x", "x"], ["Job Title", "x", "x"]]
    rng.shuffle(edit changed)
    write_columns(name, changed)
  }

  study = load("s")
  expect study.listings == usual.listings and study.stakes == usual.stakes
  expect study.traffic == usual.traffic and usual.traffic?.in_file == 27
}

test "any two headings for a column that's read are refused by name" (seed: u64) {
  for (name, columns) in full_files { write_columns(name, columns) }

  var rng = random.new(seed)
  (name, columns) = full_files[rng.below(full_files.size)]
  repeated = columns[rng.below(columns.size)]
  var changed = (columns + [repeated]).map(column => respelled(edit rng, column))
  rng.shuffle(edit changed)
  write_columns(name, changed)
  expect refusal_of(() => load("s")) == "{name}: two columns are headed \"{repeated[0]}\""
}

test "a missing column is named even with no rows, and a spreadsheet's blank row is skipped" {
  expect refusal("chef,1,a", "ID,Name\n").starts_with("listings.csv: title: there's no column")
  expect refusal("chef,1,a", "").starts_with("listings.csv: id: there's no column")
  expect refusal(",,\nchef,1,a", "ID,Title\n,\na,Chef") == "accepted"
}

test "a mistake's line counts the line breaks before and inside the headings" {
  expect refusal("chef,1,a", "\n\nID,Name\na,Chef").ends_with("on line 3")
  expect refusal("chef,1,a", "id,\"Title\n\"\na,").ends_with("on line 3")
}
