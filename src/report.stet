// The result in words. This names the versions, so it's never shown beside a question.
import unicode
import ./coverage { Coverage }
import ./input/listings { Listings }
import ./losses { Loss }
import ./queries { Finding }
import ./questions
import ./ranking { Position }
import ./ratings { Ratings }
import ./score { Bounds, Stake, Verdict }
import ./study { Study }
import ./traffic { Traffic, searches_of }

table headline(verdict: Verdict) -> Str {
  :new_wins => "The new search did better."
  :old_wins => "The old search did better."
  :tie      => "The two searches tied."
  :open     => "The winner isn't settled yet."
}

// This says which version has a listing, so it isn't for the reviewer.
pub fn full(study: Study, so_far: Ratings) -> Text {
  write(study.listings, study.stakes, study.coverage, study.traffic, so_far)
}

// This names no listing, since a later sitting may ask about any of them for another query.
pub fn for_reviewer(study: Study, so_far: Ratings) -> Text {
  write(none, study.stakes, study.coverage, study.traffic, so_far)
}

// Without `listings`, the biggest losses are left out.
fn write(
  listings: read Listings?,
  stakes: [Stake],
  covered: Coverage,
  traffic: Traffic?,
  so_far: Ratings,
) -> Text {
  overall = score.bounds(stakes, so_far, :all_searches)
  rated = stakes.count(stake => so_far.has(stake.pair))
  findings = queries.findings(stakes, so_far).sorted_by(
    finding => (
      finding.change.worst * searches_of(traffic, finding.query),
      finding.change.worst,
      finding.change.best,
      finding.query[..],
    )
  )
  worse = findings.filter(finding => finding.is_worse())
  doubtful = findings.filter(finding => finding.may_be_worse())

  var text = """
    {headline(overall.verdict())}
    Final difference, new minus old: {span(overall)}

    """
  text += weighting(traffic)
  text += "Pairs rated: {rated.with_commas()} of {stakes.size.with_commas()}\n"
  text += export_warnings(covered)
  if traffic is some(counted) { text += count_warning(counted.doubtful_lines) }
  text += section("Queries that got worse", worse, findings.size, listings, traffic)
  if not doubtful.is_empty() {
    text += section(
      "Queries that may be worse, and need more ratings",
      doubtful,
      findings.size,
      listings,
      traffic,
    )
  }

  text
}

// Counts that were saved under another name would otherwise be ignored without a word.
fn weighting(traffic: Traffic?) -> Text {
  some(counted) = traffic else return "Not weighted by searches: there's no searches.csv\n"
  share = "{counted.in_results().with_commas()} of the {counted.in_file.with_commas()}"
  "Weighted by searches: {share} in searches.csv\n"
}

// A search can really find less, so these only warn.
fn export_warnings(covered: Coverage) -> Text {
  var text = ""
  if covered.old_depth != covered.new_depth {
    text += export_warning("Deepest position", covered.old_depth, covered.new_depth)
  }

  if covered.old_only > 0 or covered.new_only > 0 {
    text += export_warning("Queries in one file only", covered.old_only, covered.new_only)
  }

  text
}

fn export_warning(topic: Str, in_old: Int, in_new: Int) -> Text {
  "Check the exports. {topic}: old {in_old.with_commas()}, new {in_new.with_commas()}.\n"
}

fn count_warning(doubtful_lines: [Size]) -> Text {
  first = doubtful_lines.first() else return ""
  rows = "{doubtful_lines.size.with_commas()}, the first on line {first.with_commas()}"
  "Check searches.csv. Rows that may be miscounted: {rows}.\n"
}

fn section(
  title: Str,
  findings: [Finding],
  query_count: Size,
  listings: read Listings?,
  traffic: Traffic?,
) -> Text {
  listed = if traffic is some(counted) {
    weighted_rows(findings, listings, counted)
  } else {
    plain_rows(findings, listings)
  }

  "\n{title}: {findings.size.with_commas()} of {query_count.with_commas()}\n{listed}"
}

fn plain_rows(findings: [Finding], listings: read Listings?) -> Text {
  rows: List<List<Text>> = findings.map(finding => ["", span(finding.change), finding.query])
  with_losses(unicode.format_table(rows, [:left, :right]), findings, listings)
}

fn weighted_rows(findings: [Finding], listings: read Listings?, traffic: Traffic) -> Text {
  if findings.is_empty() { return "" }

  rows: List<List<Text>> = findings.map(finding => {
    ["", span(finding.change), searches_in_words(traffic.by_query[finding.query]), finding.query]
  })

  listed = with_losses(unicode.format_table(rows, [:left, :right, :right]), findings, listings)
  together = findings.sum(finding => traffic.by_query[finding.query])
  "{listed}  Together: {together.with_commas()} of {searches_in_words(traffic.in_results())}\n"
}

// `rows` has one line for each finding. The losses go in afterward, so that they widen no column.
fn with_losses(rows: Str, findings: [Finding], listings: read Listings?) -> Text {
  some(named) = listings else return rows
  var text = ""
  for at, row in rows.lines() {
    text.add("{row}\n")
    if findings[at].biggest_loss is some(loss) { text.add(loss_line(loss, named)) }
  }

  text
}

fn loss_line(loss: Loss, listings: Listings) -> Text {
  named = "{listings[loss.listing].title} ({loss.listing})"
  moved = "{place("old", loss.old_position)}, {place("new", loss.new_position)}"
  line = "    Biggest loss: {signed(loss.points)} on {named}, rated {loss.rating}, {moved}"

  // A table of one cell replaces control characters just as the table of queries does.
  unicode.format_table([[line]], [:left])
}

fn place(version: Str, position: Position?) -> Text {
  some(found) = position else return "not in {version}"
  "{version} position {found.with_commas()}"
}

fn searches_in_words(count: Int) -> Text { count.with_noun("search", "searches") }

fn span(change: Bounds) -> Text {
  if change.worst == change.best { return signed(change.best) }
  "{signed(change.worst)} to {signed(change.best)}"
}

fn signed(points: Int) -> Text {
  if points > 0 { "+{points.with_commas()}" } else { points.with_commas() }
}
