// The tests of input/ and of the report use these helpers too.
import csv
import io
import system { FakeDisk }
import ./bad_file { BadFile }
import ./input/results { BadResults }
import ./ratings { Pair }

with Fs, Disk, FileInfo, FileControl = FakeDisk.new()

pub const two_listings = "id,title\na,Chef\nb,Cook\n"

pub fn load_with(new_rows: Str, listings: Str = two_listings) -> Study {
  Fs.files["s/listings.csv"] = listings.bytes
  Fs.files["s/old.csv"] = "query,position,listing\nchef,1,a\n".bytes
  Fs.files["s/new.csv"] = "query,position,listing\n{new_rows}".into_bytes()
  load("s")
}

pub fn refusal(new_rows: Str, listings: Str = two_listings) -> Text {
  refusal_of(() => load_with(new_rows, listings))
}

pub fn refusal_of(loading: fn() -> Study fails BadFile | BadResults | io.Error) -> Text {
  _ = loading() catch e {
    return match e {
      BadFile(bad) => "{bad.name}: {bad.reason}"
      BadResults(bad) => "{bad.details()}"
      io.Error(error) => fail error
    }
  }

  "accepted"
}

// Each column is its heading and then two cells.
pub fn write_columns(name: Str, columns: [List<Text>]) {
  var text = ""
  for row in 0..3 {
    csv.add_exact_row(edit text, columns.map(column => column[row]), ',')
  }

  Fs.files["s/{name}"] = text.into_bytes()
}

// Makes a study whose stakes and coverage needn't come from any results.
pub fn made_up(take listings: Listings, take stakes: List<Stake>, coverage: Coverage) -> Study {
  Study { listings, stakes, coverage, traffic: none }
}

test "no kind of space around a query or an id makes it another one" {
  space = each("\u{a0}", "\u{3000}", "\u{202f}", "\r\n", " \u{a0} ")
  study = load_with("\"chef{space}\",1,\"{space}a\"", "id,title\n\"a{space}\",Chef")
  expect study.stakes == [
    Stake {
      pair: Pair { query: "chef", listing: "a" },
      swing: 0,
      searches: 1,
      old_position: 1,
      new_position: 1,
    },
  ]
  expect refusal("\"{space}\",1,a").contains("can't be blank")
}
