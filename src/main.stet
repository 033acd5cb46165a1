// whichsearch judge FOLDER
// whichsearch report FOLDER
//
// Compares two versions of a job search by a reviewer's blind ratings.
import cli
import io
import screen_io { ScreenIo }
import terminal
import extra/term_ui as ui
import ./bad_file { BadFile }
import ./folders { LockedFolder }
import ./input/results { BadResults }
import ./report
import ./saved
import ./sitting { Sitting }
import ./study
import ./view

// Finds out which of two job searches did better. FOLDER holds listings.csv, old.csv, new.csv and
// any searches.csv, and the ratings are kept there in ratings.json.
data Options { command: Command }

type Command =
  | judge(folder: cli.File)   // rate listings until the winner is settled
  | report(folder: cli.File)  // print the result so far

Options is cli.Cli { command as "COMMAND" }

// Only a sitting writes anything, and only the ratings.
claim never uses files except [files.read, io.lock, saved.save]
claim never uses saved.save except [Sitting.commit]

// Only the report command may say which version has a listing.
claim never uses report.full except [print_report]
claim never uses BadResults.details except [print_report]

// How long the program has to finish after a signal such as SIGTERM.
const time_to_stop = 5s

fn run_on_screen(edit sitting: Sitting) -> ui.Ending {
  var warning = Text()
  (ending, received) = terminal.full_screen(time_to_stop, screen => with ScreenIo = screen.io() {
    // `ui.run` would copy the whole study at each key, and after a panic could forget a saved
    // rating.
    ui.run_without_undo((edit provider) => with ui.View = edit provider {
      view.show(edit sitting, edit warning)
    })
  })

  // This takes effect when main returns.
  if received is some(signal) { Signals.exit_with_signal(signal) }
  ending
}

fn judge(folder: Path) -> u8 {
  // Two sittings would overwrite each other's ratings, so the lock comes before they're read.
  claim before saved.load(_) { io.lock returned _ }

  // A sitting starts from all the ratings that were saved, so its first save drops none of them.
  claim before Sitting.new(_, _, given) {
    last saved.load returned loaded and identical(loaded, given)
  }

  lock = io.lock("{folder}/", 0s) catch io.Error { reason: :busy, .. } {
    return io.report(1, "whichsearch: someone is already judging in that folder")
  }

  var sitting = Sitting.new(LockedFolder.new(folder, lock), study.load(folder), saved.load(folder))
  ending = run_on_screen(edit sitting) catch e {
    return io.report(1, "whichsearch: can't use the terminal: {e}")
  }

  if sitting.stage is :revealed(text) { io.write_stdout(text) }
  match ending {
    :quit => 0
    :interrupted => 130  // as a shell reports Ctrl-C
  }
}

fn print_report(folder: Path) -> u8 {
  study = study.load(folder) catch BadResults(bad) {
    return io.report(1, "whichsearch: {bad.details()}")
  }

  io.write_stdout(report.full(study, saved.load(folder)))
  0
}

fn run(command: Command) -> u8 {
  match command {
    :judge(folder) => judge(folder.path())
    :report(folder) => print_report(folder.path())
  }
}

fn main() -> u8 {
  options = cli.read<Options>("whichsearch") catch e { return cli.report(e) }
  run(options.command) catch e {
    message: LogLine = match e {
      BadFile(bad) => bad.message()
      BadResults(_) => "a results file has a mistake. Ask whoever exported it to run report."
      io.Error(error) => "{error}"
    }

    io.report(1, "whichsearch: {message}")
  }
}
