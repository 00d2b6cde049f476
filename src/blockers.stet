// Explains a shortfall, by accounting for every hive that doesn't serve the contract.
import ./draft { Draft }
import ./groups { Group }
import ./routes { Constraint }
import ./season { ContractId, Season, SiteId, TruckId }

pub type Reason =
  | no_road
  | too_soon
  | too_late
  | no_trucks
  | trucks_cut_off
  | breaks(Constraint)
  | not_booked  // each trip fits alone, but the planner didn't fit them together

pub data Blockers {
  working: Map<ContractId, Int> = Map(),        // hives on other contracts during this bloom
  idle: Map<Reason, Map<SiteId, Int>> = Map(),  // hives that are free but can't go, by yard
}

spec fn Blockers.hives(self) -> Int {
  @working.values().sum() + @idle.values().sum(by_yard => by_yard.values().sum())
}

spec fn hives_not_serving(groups: [Group], contract: ContractId) -> Int {
  groups.sum(group => if group.contracts.has(contract) { 0 } else { group.hives })
}

// The draft has to be a finished one, to which no hive can be added.
pub fn explain(season: Season, draft: Draft, contract: ContractId) -> Blockers {
  claim result.hives() == hives_not_serving(draft.groups, contract)

  var blockers = Blockers {}
  for at, group in draft.groups {
    invariant blockers.hives() == hives_not_serving(draft.groups[..at], contract)

    if group.contracts.has(contract) { continue }
    if group.clash(season, contract) is some(other) {
      blockers.working.get_or_insert(other, 0) += group.hives
    } else {
      edit by_yard = blockers.idle.get_or_insert(why_idle(season, draft, group, contract), Map())
      by_yard.get_or_insert(group.yard, 0) += group.hives
    }
  }

  blockers
}

// Drops the constraints one at a time, and blames the one whose loss gives a hive a route.
fn why_idle(season: Season, draft: Draft, group: Group, contract: ContractId) -> Reason {
  wanted = season.contracts[contract]
  cohort = season.cohorts[group.cohort]
  if season.drive_minutes(cohort.site(), wanted.orchard) is none { return :no_road }
  if wanted.days.first <= season.hours[0].nights.first and not cohort.is_in_place_for(wanted) {
    return :too_soon
  }

  if group.has_missed(season, contract) { return :too_late }
  if season.trucks.is_empty() { return :no_trucks }
  if is_cut_off(season, cohort.site()) { return :trucks_cut_off }

  journey = group.journey_with(season, contract, 1)
  fleet = draft.fleet.without(season, group.tickets, 1)

  // A hive isn't free to go if other loads count on its trip to bring their truck.
  var reason: Reason = if fleet.has_stranded_runs(season) { :breaks(:trucks) } else { :not_booked }
  for _, constraint in reverse Constraint.all {
    if routes.find(season, fleet, draft.occupancy, journey, constraint) is not none { break }
    reason = :breaks(constraint)
  }

  reason
}

// moves.csv may have left a truck where no road from its base leads.
fn is_cut_off(season: Season, site: SiteId) -> Bool {
  every truck: TruckId, details in season.trucks {
    season.drive_minutes(details.base, site) is none
      and season.drive_minutes(season.start_of(truck), site) is none
  }
}
