// whichsearch report FOLDER
//
// Compares two versions of a job search by a reviewer's blind ratings.
import cli
import io
import system { unquoted_line }
import ./report
import ./saved
import ./study { BadFile }

// Finds out which of two job searches did better. FOLDER holds listings.csv, old.csv and new.csv,
// and the ratings are kept there in ratings.json.
data Options { command: Command }

type Command =
  | report(folder: cli.File)  // print the result so far

Options is cli.Cli { command as "COMMAND" }

fn print_report(folder: Path) -> u8 {
  io.write_stdout(report.write(study.load(folder).stakes, saved.load(folder)))
  0
}

fn run(command: Command) -> u8 {
  match command {
    :report(folder) => print_report(folder.path())
  }
}

fn main() -> u8 {
  options = cli.read<Options>("whichsearch") catch e { return cli.report(e) }
  run(options.command) catch e {
    message: LogLine = match e {
      BadFile(bad) => "{unquoted_line(bad.name)}: {unquoted_line(bad.reason)}"
      io.Error(error) => "{error}"
    }

    io.report(1, "whichsearch: {message}")
  }
}
