// Reads listings.csv.
import csv
import unicode
import ../bad_file { BadFile }
import ./csv_file { Filled, read_rows }

// Any other column is ignored, since it could name the version that indexed the listing.
pub data Listing {
  id: Filled,
  title: Filled,
  company: Text? = none,
  location: Text? = none,
  pay: Text? = none,
  description: Text? = none,
}

Listing is csv.Csv

pub type Listings = Map<Text, Listing>

pub spec fn is_filed_by_id(listings: Listings) -> Bool {
  every id, listing in listings { listing.id == id }
}

pub fn load_listings(folder: Path) -> Listings {
  claim if succeeds { is_filed_by_id(result) }

  name = "listings.csv"
  var listings = Listings()
  for row in read_rows<Listing>(folder, name) {
    // allow(slow-guard): it looks only at the two ends of one id.
    listing = Listing { ..row, id: unicode.trim(row.id) }
    if listings.has(listing.id) {
      fail BadFile { name, reason: "two listings have the id \"{listing.id}\"" }
    }

    listings[listing.id] = listing
  }

  listings
}
