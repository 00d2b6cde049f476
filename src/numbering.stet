// Turns a finished draft into a plan, by giving the hives of each group their numbers.
import ./draft { Draft }
import ./groups { Group }
import ./plan { Lot, Plan }
import ./season { CohortId, HiveRange, Season }

// Deals out each cohort's numbers, so that hives that travel together tend to have consecutive
// ones.
pub fn plan(season: Season, draft: Draft) -> Plan {
  var unused = SideTable<CohortId, List<HiveRange>>.filled_by(
    season.cohorts,
    cohort => cohort.numbers.reversed(),
  )
  var lots = List<Lot>()
  for group in draft.groups.sorted_by(group => (Int(group.cohort), departures(draft, group))) {
    trips = group.tickets.map(ticket => draft.fleet.trip_of(ticket))
    for range in deal(edit unused[group.cohort], group.hives) {
      lots.push(Lot {
        yard: group.yard,
        first_hive: range.first,
        count: range.last - range.first + 1,
        trips,
        contracts: group.contracts,
        past: season.cohorts[group.cohort].past,
      })
    }
  }

  Plan { trips: draft.fleet.trips(), lots: lots.sorted_by(lot => (Int(lot.yard), lot.first_hive)) }
}

fn departures(draft: Draft, group: Group) -> List<(Int, Int)> {
  group.tickets
    .map(ticket => draft.fleet.trip_of(ticket))
    .map(trip => (trip.start, Int(trip.truck)))
}

// Takes the lowest numbers from `unused`, whose last range is its lowest.
fn deal(edit unused: List<HiveRange>, hives: Int) -> List<HiveRange> {
  var dealt = List<HiveRange>(), needed = hives
  while needed > 0 {
    range = unused.pop() else panic("a cohort's groups add up to it")
    last = min(range.last, range.first + needed - 1)
    dealt.push(HiveRange { ..range, last })
    needed -= last - range.first + 1
    if last < range.last { unused.push(HiveRange { ..range, first: last + 1 }) }
  }

  dealt
}
