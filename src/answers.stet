// Takes a season through every step, from the search to the text that's printed.
import ./blockers
import ./numbering
import ./planner
import ./report
import ./rules
import ./season { Season }

pub type Form = report | moves_csv

pub data Answer { output: Text, alerts: List<Text>, is_all_covered: Bool }

pub fn answer(season: Season, form: Form) -> Answer {
  draft = planner.plan(season)
  approved =
    rules.approve(season, numbering.plan(season, draft)) else panic("the planner broke a rule")
  short = season.contract_ids().filter(id => approved.shortfall(id) > 0)
  output = match form {
    :report => report.text(approved, Map.of(short, id => (id, blockers.explain(season, draft, id))))
    :moves_csv => report.moves_csv(approved)
  }

  Answer { output, alerts: report.alerts(approved), is_all_covered: short.is_empty() }
}
