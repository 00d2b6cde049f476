// hiveplan FOLDER
//
// Exits with 0 if every contract is covered, 1 if some are short, and 2 if the input is wrong.
import cli
import io
import system
import ./blockers { Blockers }
import ./input
import ./planner
import ./report
import ./rules
import ./season { ContractId }

// Plans nightly truck moves to cover pollination contracts. FOLDER holds yards.csv,
// quarantines.csv, contracts.csv, trucks.csv, travel.csv, nights.csv and limits.csv.
data Options { folder: cli.File }

Options is cli.Cli { folder as "FOLDER" }

fn main() -> u8 {
  options = cli.read<Options>("hiveplan") catch e { return cli.report(e) }
  folder = options.folder.path()
  season = input.read_season(sheet => io.read_text("{folder}/{sheet.file_name()}")) catch e {
    message = match e {
      input.InputError(mistake) => "{mistake.sheet.file_name()}: {mistake.message}"
      io.Error(failure) => "{failure}"
    }

    return io.report(2, "hiveplan: {system.unquoted_line(message)}")
  }

  for junction in season.junctions {
    if not junction.is_dead_end() { continue }
    warning = "{junction.name} is a dead end, and isn't a yard or an orchard"
    io.print_error("hiveplan: travel.csv: line {junction.line}: warning: {warning}")
  }

  draft = planner.plan(season)
  approved = rules.approve(season, draft.plan()) else panic("the planner broke a rule")
  var shortfalls = Map<ContractId, Blockers>()
  for id: ContractId, _ in season.contracts {
    if approved.shortfall(id) > 0 { shortfalls[id] = blockers.explain(season, draft, id) }
  }

  io.write_stdout(report.text(approved, shortfalls)) catch e {
    return io.report(3, "hiveplan: the output is incomplete: {e}")
  }

  if shortfalls.is_empty() { 0 } else { 1 }
}
