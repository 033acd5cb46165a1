import system { FakeDisk }
import ../study { load_with, refusal }

with Fs, Disk, FileInfo, FileControl = FakeDisk.new()

test "a listing's details are optional, and other columns are ignored" {
  listings =
    load_with("chef,1,a", "\u{feff}index,id,title,pay,company\nv2,a,Chef,\"$50,000\",\n").listings
  expect listings["a"] == Listing { id: "a", title: "Chef", pay: "$50,000" }
}

test "a listing needs a title and an id of its own" {
  expect refusal("chef,1,a", "id,title\na,Chef\na,Cook")
    == `listings.csv: two listings have the id "a"`
  expect refusal("chef,1,a", "id,title\na,").contains("title")
}

test "a column that's headed Description isn't dropped" {
  listings = load_with("chef,1,a", "id,title,Description\na,Chef,Cooks").listings
  expect listings["a"].description == "Cooks"
}
