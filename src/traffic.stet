// How often each query is searched.

pub type Searches = Int where it >= 0

// `by_query` has just the queries in the results files, and `in_file` is all of searches.csv.
// `doubtful_lines` has the first line of each row that may be miscounted, for the warning.
pub data Traffic {
  by_query: Map<Text, Searches>,
  in_file: Searches,
  doubtful_lines: List<Size> = [],
}

pub fn Traffic.in_results(self) -> Int { @by_query.values().sum() }

// Without searches.csv every query counts once. A query that the file lacks has no searches, though
// such a file is refused.
pub fn searches_of(traffic: Traffic?, query: Text) -> Searches {
  some(counted) = traffic else return 1
  counted.by_query.get(query) else 0
}
