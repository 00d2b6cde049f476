// Takes a season through every step, from the search to the text that's printed.
import ./blockers
import ./numbering
import ./planner
import ./report
import ./rules
import ./season { Season }

pub type Form = report | moves_csv

pub data Answer { output: Text, alerts: List<Text>, is_all_covered: Bool }

pub fn answer(take season: Season, form: Form) -> Answer {
  draft = planner.plan(season)
  plan = numbering.plan(season, draft)
  approved = rules.approve(season, plan) else panic("the planner broke a rule")
  short = approved.season.contract_ids().filter(id => approved.shortfall(id) > 0)
  output = match form {
    :report => {
      shortfalls = Map.of(short, id => (id, blockers.explain(approved.season, draft, id)))
      report.text(approved, shortfalls)
    }
    :moves_csv => report.moves_csv(approved)
  }

  Answer { output, alerts: report.alerts(approved), is_all_covered: short.is_empty() }
}
