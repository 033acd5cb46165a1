// What the scenes share: studies on a simulated machine, and a reviewer at its terminal. The study
// is in the folder s.
import extra/tui
import server/scenarios {
  CommandResult, HostProcess, becomes_true, run_command, start_command, write_file,
}
import ../main
import ../ratings { Pair, Rating }
import ../samples { ratings_file }

// The questions are Chef for "chef" (+4), Clerk for "chef" (-4), and then the two for "driver"
// (±3).
pub const team_files: [(Str, [u8])] = [
  ("s/listings.csv", "id,title\na,Chef\nb,Clerk\nc,Trucker\nd,Golfer\n".bytes),
  ("s/old.csv", "query,position,listing\nchef,1,b\ndriver,1,c\ndriver,2,d\n".bytes),
  ("s/new.csv", "query,position,listing\nchef,1,a\ndriver,1,d\ndriver,2,c\n".bytes),
]

pub fn with_tool(scene: fn()) {
  scenarios.run(main.main, autostart: false, files: team_files, scene)
}

pub const example_listings: [u8] = embed "../../example/listings.csv"
pub const example_old: [u8] = embed "../../example/old.csv"
pub const example_new: [u8] = embed "../../example/new.csv"

const example_files: [(Str, [u8])] = [
  ("s/listings.csv", example_listings),
  ("s/old.csv", example_old),
  ("s/new.csv", example_new),
]

pub fn with_example(scene: fn()) {
  scenarios.run(main.main, autostart: false, files: example_files, scene)
}

pub const example_searches = """
  Query,Searches,day
  warehouse,3000,Mon
  cdl driver,2000,Mon
  night shift nurse,1000,Mon
  part time barista,600,Mon
  remote python developer,399,Mon
  entry level accountant,1,Mon
  plumber,3000,Mon
  warehouse ,2000,Tue
  """

// A listing's title is its id in capitals, unless `titles` gives another.
pub fn write_listings(ids: [Str], titles: [(Text, Text)] = []) {
  special = Map.of_pairs(titles)
  rows = ids.map(id => "{id},\"{special.get(id) else id.upper_ascii()}\"\n")
  write_file("s/listings.csv", "id,title\n{rows.join("")}")
}

pub fn rows_of(query: Str, ids: [Str]) -> Text {
  List.filled_by(ids.size, above => "{query},{above + 1},{ids[above]}\n").join("")
}

pub fn write_results(old_rows: Str, new_rows: Str) {
  write_file("s/old.csv", "query,position,listing\n{old_rows}")
  write_file("s/new.csv", "query,position,listing\n{new_rows}")
}

pub fn write_searches(rows: Str) { write_file("s/searches.csv", "query,searches\n{rows}") }

pub fn write_ratings(rows: [(Str, Str, Int)]) {
  given = Map.of(rows, ((query, listing, rating)) => (Pair { query, listing }, Rating(rating)))
  write_file("s/ratings.json", ratings_file(given))
}

// For "chef", the old version finds only listing a, and the new one only b.
pub fn write_two_listing_study() {
  write_listings(["a", "b"])
  write_results("chef,1,a", "chef,1,b")
}

// Each search for "chef" costs the new version 3 points, and each for "nurse" gains it 3.
pub fn write_split_study() {
  write_listings(["a", "b"])
  write_results("chef,1,a\nnurse,1,a", "chef,1,b\nnurse,1,b")
  write_ratings([("chef", "a", 3), ("chef", "b", 0), ("nurse", "a", 0), ("nurse", "b", 3)])
}

pub fn report_on(old_rows: Str, new_rows: Str) -> CommandResult {
  write_results(old_rows, new_rows)
  run_command("report s")
}

pub fn start_judging() -> HostProcess { start_command("judge s", has_terminal: true) }

pub fn screen(process: HostProcess) -> Text {
  var pane = tui.Pane.new(80, 24, 0)
  _ = pane.push(process.terminal_output().bytes)
  pane.frame(0).text()
}

// Types the keys, and waits for the screen to show the text.
pub fn press(process: HostProcess, keys: Str, expected: Str) {
  process.type_text(keys)
  expect becomes_true(1s, () => screen(process).contains(expected))
}

// Types the keys, and checks the next question.
pub fn answer(process: HostProcess, keys: Str, title: Str, query: Str, most_left: Size) {
  press(process, keys, "At most {most_left.with_noun("question")} to go")
  expect screen(process).contains("│ {title} ") and screen(process).contains("│ {query} ")
}

// Ends a settled sitting, and returns the report. The sitting has to leave that on the terminal,
// without its biggest losses.
pub fn see_result(process: HostProcess) -> Text {
  process.type_text("\rq")
  expect process.wait_for_exit(1s) == 0
  stdout = run_command("report s").stdout
  blind_lines = stdout.lines().filter(line => not line.starts_with("    Biggest loss: "))
  expect screen(process).trim_end() == blind_lines.join("\n")
  stdout
}
