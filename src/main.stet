// hiveplan FOLDER [--from DATE] [--csv]
//
// Exits with 0 if every contract is covered, 1 if some are short or there's an alert, and 2 if the
// input is wrong.
import cli
import io
import system
import time
import ./answers
import ./input

// Plans nightly truck moves to cover pollination contracts. FOLDER holds yards.csv,
// quarantines.csv, contracts.csv, trucks.csv, travel.csv, nights.csv and limits.csv, and
// downtime.csv if any truck is off the road.
data Options {
  folder: cli.File,
  from: time.Date?,  // replan from this night on, after the loads in FOLDER's moves.csv
  csv: Bool,         // print the loads in the form of moves.csv, in place of the report
}

Options is cli.Cli { folder as "FOLDER", from as "--from DATE" }

fn read_sheet(folder: Path, sheet: input.Sheet) -> Text {
  io.read_text("{folder}/{sheet.file_name()}") catch e {
    if sheet is :downtime and e.reason is :missing { input.no_downtime } else { fail e }
  }
}

fn main() -> u8 {
  options = cli.read<Options>("hiveplan") catch e { return cli.report(e) }
  folder = options.folder.path()
  from = options.from.map(date => Int(date.day_number()))
  season = input.read_season(sheet => read_sheet(folder, sheet), from) catch e {
    message = match e {
      input.InputError(mistake) => "{mistake.sheet.file_name()}: {mistake.message}"
      io.Error(failure) => "{failure}"
    }

    return io.report(2, "hiveplan: {system.unquoted_line(message)}")
  }

  for junction in season.junctions {
    if not junction.is_dead_end() { continue }
    warning = "{junction.name} is a dead end, and isn't a yard or an orchard"
    io.print_error("hiveplan: travel.csv: line {junction.line}: warning: {warning}")
  }

  answer = answers.answer(season, if options.csv { :moves_csv } else { :report })
  var exit_code: u8 = if answer.is_all_covered and answer.alerts.is_empty() { 0 } else { 1 }
  io.write_stdout(answer.output) catch e {
    exit_code = io.report(3, "hiveplan: the output is incomplete: {e}")
  }

  // These come last, so that a long report doesn't scroll them away.
  for alert in answer.alerts { io.print_error("hiveplan: alert: {alert}") }
  exit_code
}
