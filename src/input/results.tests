import system { FakeDisk }
import ../study { load_with, refusal }

with Fs, Disk, FileInfo, FileControl = FakeDisk.new()

test "rows may be in any order, and spaces around a cell don't count" {
  stakes = load_with(" chef , 2, a\r\nchef,1,b\r\n").stakes
  expect stakes.map(stake => "{stake.pair.listing} {stake.swing}").sorted() == ["a -3", "b 4"]
}

test "results that aren't a whole ranking are refused" {
  expect refusal("") == "new.csv: it has no results"
  expect refusal("chef,1,z") == `new.csv: the listing "z" isn't in listings.csv`
  expect refusal("chef,2,a") == `new.csv: the query "chef" has nothing at position 1`
  expect refusal("chef,1,a\nchef,3,b") == `new.csv: the query "chef" has nothing at position 2`
  expect refusal("chef,1,a\nchef,1,b") == `new.csv: the query "chef" has two listings at position 1`
  expect refusal("chef,1,a\nchef,2,a") == `new.csv: the query "chef" has the listing "a" twice`
}

test "a bad cell is reported with its line" {
  expect refusal(each("chef,0,a", "chef,10001,a", "chef,first,a", " ,1,a", "chef,1", "\"chef,1,a"))
    .contains("line 2")
}
