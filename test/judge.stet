// Types into the built program, PROGRAM, on a terminal of its own: first with the example, and then
// with a large study, without and with counts of searches.
import exec
import io
import net
import settings
import tasks
import extra/tui

const example_listings: [u8] = embed "../example/listings.csv"
const example_old: [u8] = embed "../example/old.csv"
const example_new: [u8] = embed "../example/new.csv"

fn wait_for(terminal: net.Conn, edit screen: tui.Pane, text: Str) {
  while not screen.frame(0).text().contains(text) {
    output = tasks.limit_waits(30s, () => terminal.next()) catch _ { none }
    _ = screen.push(output else panic("it didn't show {text}, but {screen.frame(0).text()}"))
  }
}

// Judges the working folder. Each step is some keys, and what the screen has to show after them.
fn judge(steps: [(Str, Str)]) {
  program = settings.program("PROGRAM") else panic("PROGRAM isn't set")
  options = exec.Start {
    input: :terminal,
    output: :terminal,
    rows: 24,
    columns: 80,
    input_permit: exec.any_input(),
  }

  :started(child) = exec.start("{program} judge .", options) else panic("it didn't start")
  terminal = Exec.stream(child, :input) else panic("it has no terminal")
  var screen = tui.Pane.new(80, 24, 0)
  for (keys, expected) in steps {
    terminal.add(keys.bytes)
    wait_for(terminal, edit screen, expected)
  }

  // Read to the end, since it can't end while the terminal's buffer is full.
  terminal.add("q".bytes)
  while tasks.limit_waits(30s, () => terminal.next()) is not none {}
  if not exec.wait_for_end(child) is :exited(0) { panic("it didn't end cleanly") }
}

fn check_report(expected: Str) {
  program = settings.program("PROGRAM") else panic("PROGRAM isn't set")
  printed = exec.output("{program} report .", timeout: 30s)
  if not printed.contains(expected) { panic("it didn't print {expected}, but {printed}") }
}

const large_loss = "Biggest loss: -59,997 on Job 1 (1), rated 3, old position 1, new position 2"

// One query is as deep as a query can be, and 10,000 others have ten results each. The new version
// exchanges the first two results of the deep one.
fn write_large_study() {
  var listings = "id,title\n", shared_rows = "query,position,listing\n"
  for n in 1..=10_000 {
    listings += "{n},Job {n}\n"
    if n > 2 { shared_rows += "deep,{n},{n}\n" }
    for position in 1..=10 { shared_rows += "query {n},{position},{position}\n" }
  }

  io.save("listings.csv", listings)
  io.save("old.csv", "{shared_rows}deep,1,1\ndeep,2,2\n")
  io.save("new.csv", "{shared_rows}deep,1,2\ndeep,2,1\n")
}

// With every rating 3, each version scores over 99.9% of the limit.
fn write_large_counts() {
  var rows = "query,searches\ndeep,999000\n"
  for n in 1..=10_000 { rows += "query {n},1\nother {n},1000000000\n" }
  io.save("searches.csv", rows)
}

fn main() {
  io.save("listings.csv", example_listings)
  io.save("old.csv", example_old)
  io.save("new.csv", example_new)
  judge([
    ("", "Night Shift Stocker"),
    ("001331333", "It's settled."),
    ("\r", "The new search did better."),
    ("", "cdl driver"),
  ])

  io.remove("ratings.json")
  write_large_study()

  // The difference is 3 * (9,999² - 10,000²).
  judge([("", "Job 1"), ("30", "It's settled."), ("\r", "-59,997  deep"), ("", "2 of 110,000")])
  check_report(large_loss)

  io.remove("ratings.json")
  write_large_counts()
  judge([
    ("", "Job 1"),
    ("30", "It's settled."),
    ("\r", "new minus old: -59,937,003,000"),
    ("", "1,009,000 of the 10,000,001,009,000 in searches.csv"),
    ("", "-59,997  999,000 searches  deep"),
  ])
  check_report(large_loss)
}
