// Studies that the other tests share.
import io
import random
import ./folders { LockedFolder }
import ./input/listings { Listing, Listings }
import ./ranking { Hit }
import ./ratings { Pair, Ratings }
import ./study { Study }
import ./traffic { Searches, Traffic }

// Nothing removes this folder, so its lock needn't be kept.
pub fn working_folder() -> LockedFolder { LockedFolder.new(".", io.lock("./")) }

pub fn ranked(query: Str, listings: [Str]) -> List<Hit> {
  List.filled_by(listings.size, at => Hit {
    pair: Pair { query, listing: listings[at] },
    position: at + 1,
  })
}

// A listing's id is also its title.
pub fn listings_of(ids: [Text], description: Text? = none) -> Listings {
  Map.of(ids, id => (id, Listing { id, title: id, description }))
}

pub fn study_of(
  old_hits: [Hit],
  new_hits: [Hit],
  description: Text? = none,
  traffic: Traffic? = none,
) -> Study {
  ids = (old_hits + new_hits).map(hit => hit.pair.listing)
  Study.new(listings_of(ids, description), old_hits, new_hits, traffic)
}

pub fn traffic_of(counts: [(Text, Searches)]) -> Traffic {
  Traffic { by_query: Map.of_pairs(counts), in_file: counts.sum(count => count.1) }
}

// The text of a ratings.json, as another program would write it.
pub fn ratings_file(given: Ratings) -> Text {
  entries = given.map((pair, rating) => {
    "\{\"query\":\"{pair.query}\",\"listing\":\"{pair.listing}\",\"rating\":{rating}}"
  })

  "\{\"ratings\":[{entries.join(",")}]}"
}

pub fn small_old() -> List<Hit> {
  ranked("chef", ["Clerk"]) + ranked("driver", ["Trucker", "Golfer"])
}

pub fn small_new() -> List<Hit> {
  ranked("chef", ["Chef"]) + ranked("driver", ["Golfer", "Trucker"])
}

// The questions are Chef (+4), Clerk (-4), Golfer (+3) and Trucker (-3), in that order.
pub fn small_study(description: Text? = none) -> Study {
  study_of(small_old(), small_new(), description)
}

// Generated results use few names, so that the two versions often overlap.
pub type Query = chef | driver
pub type Job = baker | cook | pilot

// Ranks each query's jobs in the order that they first appear.
pub fn hits_of(found: [(Query, Job)]) -> List<Hit> {
  Query.all.flat_map(query => {
    jobs = Set.of(found.filter(each => each.0 == query).map(each => each.1)).keys()
    ranked(query.name, jobs.map(job => job.name))
  })
}

fn pair_of(query: Int, job: Int) -> Pair { Pair { query: "query {query}", listing: "job {job}" } }

// Each query finds some of the jobs, or none of them. The rows are in no order, as in a file.
pub fn random_hits(edit rng: random.Rng, query_count: Size, job_count: Size) -> List<Hit> {
  var hits = List<Hit>(), jobs = List.filled_by(job_count, job => job)
  for query in 0..query_count {
    rng.shuffle(edit jobs)
    for above, job in jobs.first_items(rng.below(job_count + 1)) {
      hits.push(Hit { pair: pair_of(query, job), position: above + 1 })
    }
  }

  rng.shuffle(edit hits)
  hits
}

// Rates none, some or all of the pairs, whether or not a version finds them.
pub fn random_ratings(edit rng: random.Rng, query_count: Size, job_count: Size) -> Ratings {
  quarters_rated = rng.below(5)
  var given = Ratings()
  for query in 0..query_count {
    for job in 0..job_count {
      if rng.below(4) < quarters_rated { given[pair_of(query, job)] = rng.below(4) }
    }
  }

  given
}

// Small counts make ties likely, and large ones let one query outweigh the rest.
pub fn random_counts(edit rng: random.Rng, hits: [Hit]) -> Traffic {
  counts = [0, 0, 1, 1, 2, 3, 4, 9, 1000, 3_000_000_000]
  queries = Set.of(hits.map(hit => hit.pair.query)).keys()
  var by_query = Map.of(queries, query => (query, Searches(counts[rng.below(counts.size)])))

  // A file in which they're all 0 is refused.
  if queries.first() is some(first) and by_query.values().sum() == 0 { by_query[first] = 1 }
  Traffic { by_query, in_file: by_query.values().sum() + rng.below(3) }
}

// Half of all studies have no searches.csv.
pub fn random_traffic(edit rng: random.Rng, hits: [Hit]) -> Traffic? {
  if rng.below(2) == 0 { none } else { random_counts(edit rng, hits) }
}

pub fn random_study(edit rng: random.Rng, query_count: Size, job_count: Size) -> Study {
  old_hits = random_hits(edit rng, query_count, job_count)
  new_hits = random_hits(edit rng, query_count, job_count)
  study_of(old_hits, new_hits, traffic: random_traffic(edit rng, old_hits + new_hits))
}
