// Writes an approved plan for people to read, or in the form of moves.csv.
import csv
import unicode
import ./blockers { Blockers, Reason }
import ./calendar { Span, clock_text, date_text, far_future }
import ./plan { Trip }
import ./rules { Approved, Breach }
import ./season { ContractId, HiveRange, Shipment, Season, SiteId, TruckId }

// `shortfalls` explains each contract that isn't covered.
pub fn text(approved: Approved, shortfalls: Map<ContractId, Blockers>) -> Text {
  var out = "SCHEDULE\n{schedule(approved)}\nCOVERAGE\n\n{coverage(approved)}"
  if not shortfalls.is_empty() { out.add("\nSHORTFALLS\n") }
  for id, blockers in shortfalls { out.add("\n{shortfall(approved, id, blockers)}") }
  contracts = approved.season.contracts.size
  trips = approved.plan.trips.size.with_noun("trip", "trips")
  covered = "{contracts - shortfalls.size} of {contracts.with_noun("contract", "contracts")}"
  out + "\n{covered} covered, with {trips}.\n"
}

// A line for each site, kind of breach and night of leaving. Broken quarantines come first.
pub fn alerts(approved: Approved) -> List<Text> {
  season = approved.season
  var found = Map<(Breach, SiteId, Int), List<HiveRange>>()
  for lot in approved.plan.lots {
    breach = approved.breach(lot) else continue
    stay = lot.stay(0)
    found.get_or_insert((breach, stay.site, stay.nights.last), []).push(lot.numbers())
  }

  keys = found.keys().sorted_by(((breach, site, night)) => (Int(breach), Int(site), night))
  keys.map(key => {
    (breach, site, night) = key
    kind = match breach {
      :quarantine => "quarantine broken"
      :overstay => "overstaying"
    }

    ending: Text = if night == far_future {
      "no way out found"
    } else {
      "leaving {date_text(night)}"
    }

    hives = found.get(key) else panic("it's one of the keys")
    "{season.sites[site].name}: {kind}, {ending}: {hive_numbers(season, hives)}"
  })
}

// The loads that were driven, and then the new ones.
pub fn moves_csv(approved: Approved) -> Text {
  season = approved.season
  var out = "night,truck,from,to,hives\n"
  for load in season.driven + new_loads(approved) {
    row: List<Text> = [
      date_text(load.night),
      season.trucks[load.truck].name,
      season.sites[load.from].name,
      season.sites[load.to].name,
      hive_numbers(season, load.hives),
    ]
    csv.add_exact_row(edit out, row, ',', line_ending: :lf)
  }

  out
}

fn new_loads(approved: Approved) -> List<Shipment> {
  in_schedule_order(approved.plan.trips).map(trip => {
    hives = approved.plan.lots.filter(lot => lot.trips.has(trip)).map(lot => lot.numbers())
    Shipment { night: trip.night, truck: trip.truck, from: trip.from, to: trip.to, hives }
  })
}

fn in_schedule_order(trips: [Trip]) -> List<Trip> {
  trips.sorted_by(trip => (trip.night, Int(trip.truck), trip.start))
}

fn schedule(approved: Approved) -> Text {
  season = approved.season
  if approved.plan.trips.is_empty() { return "\nNo hives move.\n" }
  var out = "", parked_at = SideTable<TruckId, SiteId>()
  for truck: TruckId, _ in season.trucks { parked_at.push(season.start_of(truck)) }
  ordered = in_schedule_order(approved.plan.trips)
  for trips in ordered.chunks_by(trip => trip.night) {
    var rows = List<List<Text>>()
    for trip in trips {
      if parked_at[trip.truck] != trip.from {
        rows.push(empty_row(season, parked_at[trip.truck], trip))
      }

      rows.push(loaded_row(approved, trip))
      parked_at[trip.truck] = trip.to
    }

    out.add("\n{night_heading(season, trips[0].night)}\n")
    table_text = unicode.format_table(rows, [])
    for line in table_text.lines() { out.add("  {line}\n") }
  }

  out
}

fn night_heading(season: Season, night: Int) -> Text {
  hours = season.hours.first_where(each => each.nights.has(night))
    else panic("an approved trip is on a listed night")
  "Night of {date_text(night)}, dusk {clock_text(hours.dusk)} to dawn {clock_text(hours.dawn)}"
}

// The drive that brings an empty truck to the start of `next`.
fn empty_row(season: Season, from: SiteId, next: Trip) -> List<Text> {
  minutes = season.drive_minutes(from, next.from) else panic("an approved truck has a road")
  [
    season.trucks[next.truck].name,
    "by {clock_text(next.start)}",
    way(season, from, next.from),
    "empty",
    "{minutes / 60}h{(minutes % 60).zero_pad(2)} drive",
  ]
}

fn loaded_row(approved: Approved, trip: Trip) -> List<Text> {
  season = approved.season
  lots = approved.plan.lots.filter(lot => lot.trips.has(trip))
  is_quarantined = lots.any(lot => season.sites[lot.yard].is_quarantined_on(Span.only(trip.night)))
  [
    season.trucks[trip.truck].name,
    "{clock_text(trip.start)}-{clock_text(trip.end)}",
    way(season, trip.from, trip.to),
    hives_text(approved.plan.hives_on(trip)),
    hive_numbers(season, lots.map(lot => lot.numbers()))
      + if is_quarantined { " (quarantined)" } else { "" },
  ]
}

fn way(season: Season, from: SiteId, to: SiteId) -> Text {
  passed = season.roads.passed(Int(from), Int(to)) else panic("an approved truck has a road")
  ends = "{season.sites[from].name} -> {season.sites[to].name}"
  if passed.is_empty() { return ends }
  "{ends} via {passed.map(place => season.place_name(place)).join(", ")}"
}

// Such as "Home 1-40, Home 61, Creek 1-20".
fn hive_numbers(season: Season, ranges: [HiveRange]) -> Text {
  var runs = List<HiveRange>()
  for range in ranges {
    if edit runs.last() is some(run) and run.yard == range.yard and run.last + 1 == range.first {
      run.last = range.last
    } else {
      runs.push(range)
    }
  }

  texts = runs.map(run => {
    HiveRange { yard, first, last } = run
    name = season.sites[yard].name
    if first == last { "{name} {first}" } else { "{name} {first}-{last}" }
  })

  texts.join(", ")
}

fn hives_text(hives: Int) -> Text { hives.with_noun("hive", "hives") }

fn coverage(approved: Approved) -> Text {
  season = approved.season
  var rows: List<List<Text>> = [
    ["Contract", "Orchard", "Bloom", "Needs", "Gets", "Status", "Hives"],
  ]
  for id: ContractId, contract in season.contracts {
    missing = approved.shortfall(id)
    lots = approved.plan.lots.filter(lot => lot.contracts.has(id))
    rows.push([
      contract.name,
      season.sites[contract.orchard].name,
      "{date_text(contract.days.first)} to {date_text(contract.days.last)}",
      "{contract.hives}",
      "{approved.plan.hives_for(id)}",
      if missing == 0 { "covered" } else { "SHORT {missing}" },
      hive_numbers(season, lots.map(lot => lot.numbers())),
    ])
  }

  unicode.format_table(rows, [:left, :left, :left, :right, :right])
}

fn shortfall(approved: Approved, id: ContractId, blockers: Blockers) -> Text {
  season = approved.season
  contract = season.contracts[id]
  var out = "{contract.name} is short by {hives_text(approved.shortfall(id))}.\n"
  owned = season.hive_count()
  if owned < contract.hives {
    out.add("  Your yards have only {hives_text(owned)} in all.\n")
  }

  if not blockers.working.is_empty() {
    counts = blockers.working.map((other, hives) => "{hives} on {season.contracts[other].name}")
    out.add("  Working elsewhere during this bloom: {counts.join(", ")}\n")
  }

  for reason, by_yard in blockers.idle {
    counts = by_yard.map((yard, hives) => "{hives} of {season.sites[yard].name}")
    out.add("  {reason_text(reason)}: {counts.join(", ")}\n")
  }

  out
}

fn reason_text(reason: Reason) -> Text {
  match reason {
    :no_road => "No road in travel.csv leads to the orchard"
    :too_soon => "The bloom begins before the first night in nights.csv"
    :too_late => "It's too late for them to stay for the whole bloom"
    :no_trucks => "No truck is listed in trucks.csv"
    :trucks_cut_off => "No road in travel.csv leads to them from any truck's base"
    :breaks(:night_length) => "A trip there or away again is longer than the night"
    :breaks(:rest) => "They would get fewer than rest_nights between moves"
    :breaks(:move_limit) => "They would move more than max_moves times"
    :breaks(:quarantine) => "A quarantine bars them from the orchard, or from a site on their way"
    :breaks(:trucks) => "No truck has the room or the time to take them there and away again"
    :breaks(:truck_quarantine) =>
      "A quarantine bars them from every truck that has the room and the time"
    :not_booked => "A truck has time for each of their trips, but the search didn't fit them all in"
  }
}
