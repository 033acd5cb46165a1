// The result in words. This names the versions, so it's never shown beside a question.
import unicode
import ./coverage { Coverage }
import ./queries { Finding }
import ./questions
import ./ratings { Ratings }
import ./score { Bounds, Stake, Verdict }

table headline(verdict: Verdict) -> Str {
  :new_wins => "The new search did better."
  :old_wins => "The old search did better."
  :tie      => "The two searches tied."
  :open     => "The winner isn't settled yet."
}

pub fn write(stakes: [Stake], covered: Coverage, so_far: Ratings) -> Text {
  overall = score.bounds(stakes, so_far, :all_searches)
  rated = stakes.count(stake => so_far.has(stake.pair))
  findings = queries.findings(stakes, so_far)
    .sorted_by(finding => (finding.change.worst, finding.change.best, finding.query[..]))
  worse = findings.filter(finding => finding.is_worse())
  doubtful = findings.filter(finding => finding.may_be_worse())

  var text = """
    {headline(overall.verdict())}
    Final difference, new minus old: {span(overall)}
    Pairs rated: {rated.with_commas()} of {stakes.size.with_commas()}

    """
  text += export_warnings(covered)
  text += section("Queries that got worse", worse, findings.size)
  if not doubtful.is_empty() {
    text += section("Queries that may be worse, and need more ratings", doubtful, findings.size)
  }

  text
}

// A search can really find less, so these only warn.
fn export_warnings(covered: Coverage) -> Text {
  var text = ""
  if covered.old_depth != covered.new_depth {
    text += export_warning("Deepest position", covered.old_depth, covered.new_depth)
  }

  if covered.old_only > 0 or covered.new_only > 0 {
    text += export_warning("Queries in one file only", covered.old_only, covered.new_only)
  }

  text
}

fn export_warning(topic: Str, in_old: Int, in_new: Int) -> Text {
  "Check the exports. {topic}: old {in_old.with_commas()}, new {in_new.with_commas()}.\n"
}

fn section(title: Str, findings: [Finding], query_count: Size) -> Text {
  rows: List<List<Text>> = findings.map(finding => ["", span(finding.change), finding.query])
  listed = unicode.format_table(rows, [:left, :right])
  "\n{title}: {findings.size.with_commas()} of {query_count.with_commas()}\n{listed}"
}

fn span(change: Bounds) -> Text {
  if change.worst == change.best { return signed(change.best) }
  "{signed(change.worst)} to {signed(change.best)}"
}

fn signed(points: Int) -> Text {
  if points > 0 { "+{points.with_commas()}" } else { points.with_commas() }
}
