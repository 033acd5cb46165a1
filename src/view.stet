// What the screen shows, and what each key does.
import io
import extra/term_ui as ui
import extra/tui { Run, Style }
import ./bad_file { BadFile }
import ./folders { LockedFolder }
import ./input/listings { Listing }
import ./ratings { Rating }
import ./saved
import ./sitting { Outdated, Question, Replaced, Sitting }

table Answer | key: Char | rating: Rating | title: Str {
  no_fit     | '0'       | 0              | "No fit"
  weak       | '1'       | 1              | "Weak"
  good       | '2'       | 2              | "Good"
  great      | '3'       | 3              | "Great"
}

const strong = Style { bold: true }
const faint = Style { dim: true }
const accent = Style { color: :cyan, bold: true }

// `warning` says why the last change wasn't saved. It's empty once the sitting has moved on.
pub fn show(edit sitting: Sitting, edit warning: Text) {
  // The screen can't get around the sitting by reading the results for itself.
  claim never uses files except [saved.load, saved.save, LockedFolder.is_replaced]

  // No key can use the warning to say anything but why a change wasn't saved.
  claim warning == old warning or warning.is_empty() or attempt returned warning

  // A rating is the digit that was pressed, and each other action needs its own key.
  claim before Sitting.rate(_, rating) {
    last ui.is_pressed(key: key) returned true
      and key is :char(digit)
      and Int(digit) == Int('0') + rating
  }

  claim before Sitting.undo(_) {
    last ui.is_pressed(key: key) returned true and key is :char('u')
  }

  claim before Sitting.keep_rating(_) {
    last ui.is_pressed(key: key) returned true and key is :char('k')
  }

  claim before Sitting.show_result(_) {
    last ui.is_pressed(key: key) returned true and key is :enter
  }

  ui.column(padding: (1, 0), () => {
    ui.row(gap: 2, () => {
      ui.label("Which search did better?", style: strong, width: :fill)
      ui.label("{sitting.rated_now.size} rated this sitting", style: faint)
    })

    // This gets only the rows that are left, so a short window still has the warning and the keys.
    ui.with_size((_, _) => match sitting.stage {
      :asking(question) => show_question(question)
      :settled(open_queries) => show_settled(open_queries)
      :revealed(text) => show_report(text)
    })

    if not warning.is_empty() { ui.text(warning, style: Style { color: :red, bold: true }) }
    handle_keys(edit sitting, edit warning)
    ui.key_help()
  })
}

fn handle_keys(edit sitting: Sitting, edit warning: Text) {
  if sitting.stage is :asking(_) {
    for answer in Answer.all {
      if ui.is_pressed(:char(answer.key)) { warning = attempt(() => sitting.rate(answer.rating)) }
    }
  }

  if sitting.stage is :settled(_) and ui.is_pressed(:enter, help: "see the result") {
    sitting.show_result()
    warning.clear()
  }

  if sitting.stage is :settled(open)
      and open > 0
      and ui.is_pressed(:char('k'), help: "keep rating") {
    sitting.keep_rating()
    warning.clear()
  }

  if sitting.can_undo() and ui.is_pressed(:char('u'), help: "undo") {
    warning = attempt(() => sitting.undo())
  }

  if ui.is_pressed(:char('q'), help: "quit") { ui.quit() }
}

// Makes a change, and returns the warning to show.
fn attempt(change: fn() fails io.Error | BadFile | Outdated | Replaced) -> Text {
  change() catch e {
    return match e {
      io.Error(error) => "Not saved, so press it again: {error}"
      BadFile(bad) => "Not saved, because {bad.name} is damaged: {bad.reason}"
      Outdated(_) => "Not saved, because ratings.json has changed. Quit and start again."
      Replaced(_) => "Not saved, because the folder has been replaced. Quit and start again."
    }
  }

  ""
}

fn show_question(question: Question) {
  ui.panel(
    "Someone searched for",
    padding: (1, 0),
    () => ui.text(question.pair.query, style: accent),
  )

  // The name makes each question start at the top of its description.
  ui.component("{question.pair}", () => show_listing(question.listing))

  var runs: List<Run> = [Run { text: "How well does it fit?", style: strong }]
  for answer in Answer.all {
    runs.push(Run { text: "  [{answer.key}]", style: accent })
    runs.push(Run { text: " {answer.title}" })
  }

  ui.styled_text(runs)
  ui.separator()
  if question.progress is :open_queries(count) {
    ui.text("The winner is settled. {still_open(count)}")
  }

  ui.text("At most {question.most_left.with_noun("question", "questions")} to go", style: faint)
  ui.separator()
}

fn still_open(count: Size) -> Text {
  "{count.with_noun("query is", "queries are")} still undecided."
}

fn show_listing(listing: Listing) {
  details = [listing.company, listing.location, listing.pay].filter_map(detail => detail)
  ui.panel("and found", height: :fill, padding: (1, 0), () => ui.scroll("listing", () => {
    ui.text(listing.title, style: strong)
    if not details.is_empty() { ui.text(details.join(" · ")) }
    if listing.description is some(description) { ui.text("\n{description.lines().join("\n")}") }
  }))
}

fn show_settled(open_queries: Size) {
  ui.panel("", height: :fill, gap: 1, padding: (1, 0), () => {
    ui.spacer()
    ui.text("It's settled.", style: Style { color: :green, bold: true }, align: :center)
    ui.text("No more ratings could change which search did better.", align: :center)
    if open_queries > 0 {
      ui.text("{still_open(open_queries)} Keep rating to find all that got worse.", align: :center)
    }

    ui.text("Seeing the result ends this sitting's rating.", style: faint, align: :center)
    ui.spacer()
  })
}

fn show_report(text: Str) {
  lines = text.lines()
  ui.panel("Result", height: :fill, padding: (1, 0), () => {
    ui.scroll_list(
      "report",
      lines.size,
      at => ui.text(lines[at], style: if at == 0 { accent } else { Style {} }),
    )
  })
}
