// How much each results file covers. Only the report uses this, to point out a broken export.
import ./ranking { Hit, depth }

// The deepest position in each file, and how many of its queries the other lacks.
pub data Coverage { old_depth: Int, new_depth: Int, old_only: Size, new_only: Size }

pub fn Coverage.of(old_hits: [Hit], new_hits: [Hit]) -> Coverage {
  old_queries = queries_in(old_hits)
  new_queries = queries_in(new_hits)
  Coverage {
    old_depth: depth(old_hits),
    new_depth: depth(new_hits),
    old_only: old_queries.count(query => not new_queries.has(query)),
    new_only: new_queries.count(query => not old_queries.has(query)),
  }
}

pub fn queries_in(hits: [Hit]) -> Set<Text> {
  var found = Set<Text>()
  for hit in hits { found.add(hit.pair.query) }
  found
}
