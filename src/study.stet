// A study is the team's files, read and set side by side. input/ has a module for each kind of
// file.
import ./comparison { compare }
import ./coverage { Coverage }
import ./input/listings { Listings, is_filed_by_id, load_listings }
import ./input/results { has_listing_of_each, load_results }
import ./input/searches { load_searches }
import ./ranking { Hit }
import ./score { Stake, has_each_pair_once }
import ./traffic { Traffic }

pub type Study {
  pub readonly listings: Listings,
  pub readonly stakes: List<Stake>,
  pub readonly coverage: Coverage,
  pub readonly traffic: Traffic?,
}
  claim is_filed_by_id(@listings)
  claim every stake in @stakes { @listings.has(stake.pair.listing) }
  claim has_each_pair_once(@stakes)

pub fn Study.new(
  take listings: Listings,
  old_hits: [Hit],
  new_hits: [Hit],
  take traffic: Traffic?,
) -> Study {
  proved require is_filed_by_id(listings)
  proved require has_listing_of_each(listings, old_hits) and has_listing_of_each(listings, new_hits)

  claim identical(result.listings, listings)
    and identical(result.traffic, traffic)
    and result.stakes == compare(old_hits, new_hits, traffic)

  Study {
    listings,
    stakes: compare(old_hits, new_hits, traffic),
    coverage: Coverage.of(old_hits, new_hits),
    traffic,
  }
}

pub fn load(folder: Path) -> Study {
  listings = load_listings(folder)
  old_hits = load_results(folder, "old.csv", listings)
  new_hits = load_results(folder, "new.csv", listings)
  Study.new(listings, old_hits, new_hits, load_searches(folder, old_hits, new_hits))
}
