// The result in words. This names the versions, so it's never shown beside a question.
import unicode
import ./coverage { Coverage }
import ./input/listings { Listings }
import ./losses { Loss }
import ./queries { Finding }
import ./ranking { Position }
import ./ratings { Ratings }
import ./score { Bounds, Verdict }
import ./study { Study }
import ./traffic { Traffic, searches_of }

// One list of queries. `rows` has a line for each finding, and none of the text names a listing.
data Section { findings: List<Finding>, heading: Text, rows: Text, total: Text }

// This names no listing, since a later sitting may ask about any of them for another query.
pub fn for_reviewer(study: Study, so_far: Ratings) -> Text {
  claim never uses loss_line

  var text = summary(study, so_far)
  for section in sections(study, so_far) { text += section.heading + section.rows + section.total }
  text
}

// This adds the biggest losses. They say which version has a listing, so it isn't for the reviewer.
pub fn full(study: Study, so_far: Ratings) -> Text {
  var text = summary(study, so_far)
  for section in sections(study, so_far) {
    text += section.heading + rows_with_losses(section, study.listings) + section.total
  }

  text
}

table headline(verdict: Verdict) -> Str {
  :new_wins => "The new search did better."
  :old_wins => "The old search did better."
  :tie      => "The two searches tied."
  :open     => "The winner isn't settled yet."
}

// The lines above the lists of queries.
fn summary(study: Study, so_far: Ratings) -> Text {
  overall = score.bounds(study.stakes, so_far, :all_searches)
  rated = study.stakes.count(stake => so_far.has(stake.pair))
  var text = """
    {headline(overall.verdict())}
    Final difference, new minus old: {span(overall)}

    """
  text += weighting(study.traffic)
  text += "Pairs rated: {rated.with_commas()} of {study.stakes.size.with_commas()}\n"
  text += export_warnings(study.coverage)
  if study.traffic is some(counted) { text += count_warning(counted.doubtful_lines) }
  text
}

// Counts that were saved under another name would otherwise be ignored without a word.
fn weighting(traffic: Traffic?) -> Text {
  some(counted) = traffic else return "Not weighted by searches: there's no searches.csv\n"
  share = "{counted.in_results().with_commas()} of the {counted.in_file.with_commas()}"
  "Weighted by searches: {share} in searches.csv\n"
}

// A search can really find less, so these only warn.
fn export_warnings(covered: Coverage) -> Text {
  var text = ""
  if covered.old_depth != covered.new_depth {
    text += export_warning("Deepest position", covered.old_depth, covered.new_depth)
  }

  if covered.old_only > 0 or covered.new_only > 0 {
    text += export_warning("Queries in one file only", covered.old_only, covered.new_only)
  }

  text
}

fn export_warning(topic: Str, in_old: Int, in_new: Int) -> Text {
  "Check the exports. {topic}: old {in_old.with_commas()}, new {in_new.with_commas()}.\n"
}

fn count_warning(doubtful_lines: [Size]) -> Text {
  first = doubtful_lines.first() else return ""
  rows = "{doubtful_lines.size.with_commas()}, the first on line {first.with_commas()}"
  "Check searches.csv. Rows that may be miscounted: {rows}.\n"
}

fn sections(study: Study, so_far: Ratings) -> List<Section> {
  findings = queries.findings(study.stakes, so_far).sorted_by(
    finding => (
      finding.change.worst * searches_of(study.traffic, finding.query),
      finding.change.worst,
      finding.change.best,
      finding.query[..],
    )
  )
  worse = findings.filter(finding => finding.is_worse())
  maybe_worse = findings.filter(finding => finding.may_be_worse())

  var listed: List<Section> = [
    Section.new("Queries that got worse", worse, findings.size, study.traffic),
  ]
  if not maybe_worse.is_empty() {
    title = "Queries that may be worse, and need more ratings"
    listed.push(Section.new(title, maybe_worse, findings.size, study.traffic))
  }

  listed
}

fn Section.new(
  title: Str,
  take findings: List<Finding>,
  query_count: Size,
  traffic: Traffic?,
) -> Section {
  heading = "\n{title}: {findings.size.with_commas()} of {query_count.with_commas()}\n"
  rows = rows_of(findings, traffic)
  total = total_searches(findings, traffic)
  Section { findings, heading, rows, total }
}

// The first column is empty, and makes the indent.
fn rows_of(findings: [Finding], traffic: Traffic?) -> Text {
  rows = findings.map(finding => cells_of(finding, traffic))
  unicode.format_table(
    rows,
    if traffic is none { [:left, :right] } else { [:left, :right, :right] },
  )
}

fn cells_of(finding: Finding, traffic: Traffic?) -> List<Text> {
  some(counted) = traffic else return ["", span(finding.change), finding.query]
  ["", span(finding.change), searches_in_words(counted.by_query[finding.query]), finding.query]
}

fn total_searches(findings: [Finding], traffic: Traffic?) -> Text {
  some(counted) = traffic else return ""
  if findings.is_empty() { return "" }

  together = findings.sum(finding => counted.by_query[finding.query])
  "  Together: {together.with_commas()} of {searches_in_words(counted.in_results())}\n"
}

// The losses go in once the rows are laid out, so that they widen no column.
fn rows_with_losses(section: Section, listings: Listings) -> Text {
  var text = ""
  for at, row in section.rows.lines() {
    text.add("{row}\n")
    if section.findings[at].biggest_loss is some(loss) { text.add(loss_line(loss, listings)) }
  }

  text
}

fn loss_line(loss: Loss, listings: Listings) -> Text {
  named = "{listings[loss.listing].title} ({loss.listing})"
  moved = "{place("old", loss.old_position)}, {place("new", loss.new_position)}"
  line = "    Biggest loss: {signed(loss.points)} on {named}, rated {loss.rating}, {moved}"

  // A table of one cell replaces control characters just as the table of queries does.
  unicode.format_table([[line]], [:left])
}

fn place(version: Str, position: Position?) -> Text {
  some(found) = position else return "not in {version}"
  "{version} position {found.with_commas()}"
}

fn searches_in_words(count: Int) -> Text { count.with_noun("search", "searches") }

fn span(change: Bounds) -> Text {
  if change.worst == change.best { return signed(change.best) }
  "{signed(change.worst)} to {signed(change.best)}"
}

fn signed(points: Int) -> Text {
  if points > 0 { "+{points.with_commas()}" } else { points.with_commas() }
}
