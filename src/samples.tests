// Studies that the other tests share.
import ./comparison { compare }
import ./ranking { Hit }
import ./ratings { Pair }
import ./study { Listing, Study }

pub fn ranked(query: Str, listings: [Str]) -> List<Hit> {
  List.filled_by(listings.size, at => Hit {
    pair: Pair { query, listing: listings[at] },
    position: at + 1,
  })
}

// A listing's id is also its title.
pub fn study_of(old_hits: [Hit], new_hits: [Hit]) -> Study {
  ids = (old_hits + new_hits).map(hit => hit.pair.listing)
  Study {
    listings: Map.of(ids, id => (id, Listing { id, title: id })),
    stakes: compare(old_hits, new_hits),
  }
}

// The questions are Chef (+4), Clerk (-4), Golfer (+3) and Trucker (-3), in that order.
pub fn small_study() -> Study {
  study_of(
    ranked("chef", ["Clerk"]) + ranked("driver", ["Trucker", "Golfer"]),
    ranked("chef", ["Chef"]) + ranked("driver", ["Golfer", "Trucker"]),
  )
}

// Generated results use few names, so that the two versions often overlap.
pub type Query = chef | driver
pub type Job = baker | cook | pilot

// Ranks each query's jobs in the order that they first appear.
pub fn hits_of(found: [(Query, Job)]) -> List<Hit> {
  Query.all.flat_map(query => {
    jobs = Set.of(found.filter(each => each.0 == query).map(each => each.1)).keys()
    ranked(query.name, jobs.map(job => job.name))
  })
}
