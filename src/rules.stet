// The rules that every plan has to keep. The planner proposes, and this module decides, so it's
// written to be read and shares none of the search's bookkeeping.
part guarantees

import ./calendar { Hours, Span, far_future, far_past }
import ./plan { Lot, Plan, Stay, Trip }
import ./season { Contract, ContractId, Move, Season, Shipment, Site, SiteId, TruckId }

// Only `approve` makes one of these, and only one of these can be printed.
pub type Approved { pub readonly season: Season, pub readonly plan: Plan }
  claim keeps_every_rule(@season, @plan)

pub fn approve(take season: Season, take plan: Plan) -> Approved? {
  if keeps_every_rule(season, plan) { Approved { season, plan } } else { none }
}

// How many more hives the contract needs. It's covered if that's 0.
pub fn Approved.shortfall(self, id: ContractId) -> Int {
  spec counted = @plan.lots.sum(lot => if lot.contracts.has(id) { Int(lot.count) } else { 0 })
  claim (result == 0) == (counted >= @season.contracts[id].hives)
  claim result == 0 or counted + result == @season.contracts[id].hives

  max(@season.contracts[id].hives - @plan.hives_for(id), 0)
}

// A rule that's broken by hives that still stand where moves.csv put them.
pub type Breach = quarantine | overstay

pub fn Approved.breach(self, lot: Lot) -> Breach? {
  stay = stay_from(@season.from_night, lot)
  is_trespassing = @season.sites[stay.site].is_quarantined_on(stay.nights)
  if stay.site != lot.yard and (is_trespassing or exposes_others(@season, @plan, lot)) {
    return :quarantine
  }

  if @season.sites[stay.site].kind is :yard { return none }
  spends_a_day = stay.nights.first < stay.nights.last
  if lot.trips.is_empty() or (spends_a_day and not is_welcome_throughout(@season, lot, stay)) {
    return :overstay
  }

  none
}

// What's left on this night of the stay that the plan finds the lot in.
fn stay_from(night: Int, lot: Lot) -> Stay {
  stay = lot.stay(0)
  Stay { ..stay, nights: Span { ..stay.nights, first: night } }
}

fn exposes_others(season: Season, plan: Plan, lot: Lot) -> Bool {
  yard = season.sites[lot.yard]
  ours = stay_from(season.from_night, lot)
  not yard.quarantines.is_empty() and plan.lots.any(other => {
    other.yard != lot.yard and meet_in_quarantine(yard, ours, stay_from(season.from_night, other))
  })
}

// A lot's first stay is let off the rules on sites, since no plan chose it. `breach` judges it.
fn keeps_every_rule(season: Season, plan: Plan) -> Bool {
  hives_exist_once(season, plan)
    and leaves_no_hive_out(season, plan)
    and plan.lots.all(lot => keeps_the_past(season, lot))
    and plan.lots.all(lot => journey_connects(plan, lot))
    and plan.lots.all(lot => rests_enough(season, lot))
    and plan.lots.all(lot => keeps_quarantine(season, plan, lot))
    and plan.lots.all(lot => avoids_quarantined_yards(season, lot))
    and plan.lots.all(lot => serves_its_contracts(season, lot))
    and plan.lots.all(lot => leaves_orchards_in_time(season, lot))
    and trips_fit_nights(season, plan)
    and trucks_arrive_in_time(season, plan)
    and trucks_sit_out_their_downtime(season, plan)
    and loads_fit(season, plan)
}

fn hives_exist_once(season: Season, plan: Plan) -> Bool {
  every at, lot in plan.lots {
    lot.last_hive() <= season.sites[lot.yard].hives and every earlier in 0..at {
      plan.lots[earlier].yard != lot.yard or plan.lots[earlier].last_hive() < lot.first_hive
    }
  }
}

// The other rules only see lots, so hives that stay at home have to be in one too.
fn leaves_no_hive_out(season: Season, plan: Plan) -> Bool {
  plan.lots.all(lot => numbering_continues(season, plan, lot.yard, lot.last_hive()))
    and every yard in 0..season.sites.size { numbering_continues(season, plan, SiteId(yard), 0) }
}

fn numbering_continues(season: Season, plan: Plan, yard: SiteId, hive: Int) -> Bool {
  hive >= season.sites[yard].hives
    or plan.lots.any(lot => lot.yard == yard and lot.first_hive - 1 == hive)
}

// Each load in moves.csv carried all of the lot or none of it, and the lot's past is those that
// did.
fn keeps_the_past(season: Season, lot: Lot) -> Bool {
  carried = season.driven.filter(load => carries(load, lot.yard, lot.first_hive))
  lot.past == carried.map(load => Move { night: load.night, to: load.to })
    and season.driven.all(load => not splits(load, lot))
    and lot.past.all(move => move.night < season.from_night)
}

fn carries(load: Shipment, yard: SiteId, hive: Int) -> Bool {
  load.hives.any(range => range.yard == yard and range.first <= hive <= range.last)
}

fn splits(load: Shipment, lot: Lot) -> Bool {
  load.hives.any(range => {
    range.yard == lot.yard
      and (lot.first_hive < range.first <= lot.last_hive()
        or lot.first_hive <= range.last < lot.last_hive())
  })
}

// Each of a lot's trips is on the schedule, and collects the lot from where it is.
fn journey_connects(plan: Plan, lot: Lot) -> Bool {
  every at, trip in lot.trips { plan.trips.has(trip) and trip.from == lot.stay(at).site }
}

fn rests_enough(season: Season, lot: Lot) -> Bool {
  every at, trip in lot.trips {
    lot.past.size + lot.trips.size <= season.limits.max_moves
      and lot.past.all(move => trip.night - move.night > season.limits.rest_nights)
      and every earlier in 0..at {
        trip.night - lot.trips[earlier].night > season.limits.rest_nights
      }
  }
}

fn trips_fit_nights(season: Season, plan: Plan) -> Bool {
  plan.trips.all(trip => {
    trip.night >= season.from_night
      and is_long_enough(season, trip)
      and is_in_the_dark(season, trip)
  })
}

fn is_long_enough(season: Season, trip: Trip) -> Bool {
  truck = season.trucks[trip.truck]
  drive = season.drive_minutes(trip.from, trip.to) else return false
  drive > 0 and trip.end - trip.start >= truck.load_minutes + drive + truck.unload_minutes
}

fn is_in_the_dark(season: Season, trip: Trip) -> Bool {
  season.hours.any(hours => {
    hours.nights.has(trip.night)
      and hours.dusk_on(trip.night) <= trip.start
      and trip.end <= hours.dawn_on(trip.night)
  })
}

fn trucks_arrive_in_time(season: Season, plan: Plan) -> Bool {
  every at, trip in plan.trips {
    can_reach(season, season.start_of(trip.truck), season.first_minute(), trip)
      and every earlier in 0..at { can_follow(season, plan.trips[earlier], trip) }
  }
}

fn can_follow(season: Season, earlier: Trip, trip: Trip) -> Bool {
  earlier.truck != trip.truck or can_reach(season, earlier.to, earlier.end, trip)
}

fn can_reach(season: Season, from: SiteId, free_at: Int, trip: Trip) -> Bool {
  drive = season.drive_minutes(from, trip.from) else return false
  0 <= drive <= trip.start - free_at
}

fn trucks_sit_out_their_downtime(season: Season, plan: Plan) -> Bool {
  every at, trip in plan.trips {
    season.trucks[trip.truck].downtime.all(off => {
      trip.night < off.first or can_reach_after(season, off, site_before(season, plan, at), trip)
    })
  }
}

// Where the truck of the trip at this position last unloaded, or else its base.
fn site_before(season: Season, plan: Plan, at: Size) -> SiteId {
  require at < plan.trips.size

  truck = plan.trips[at].truck
  plan.trips[..at].last_where(earlier => earlier.truck == truck)?.to else season.start_of(truck)
}

// The truck doesn't move, even empty, until dusk on the night after its downtime.
fn can_reach_after(season: Season, off: Span, from: SiteId, trip: Trip) -> Bool {
  off.last < trip.night and season.hours.all(hours => {
    not hours.nights.has(off.last + 1) or can_reach(season, from, hours.dusk_on(off.last + 1), trip)
  })
}

fn loads_fit(season: Season, plan: Plan) -> Bool {
  plan.trips.all(trip => plan.hives_on(trip) <= season.trucks[trip.truck].capacity)
}

fn keeps_quarantine(season: Season, plan: Plan, lot: Lot) -> Bool {
  yard = season.sites[lot.yard]
  yard.quarantines.is_empty() or plan.lots.all(other => {
    other.yard == lot.yard or (keeps_apart(yard, lot, other) and shares_no_truck(yard, lot, other))
  })
}

// A truck isn't washed between two loads on one night.
fn shares_no_truck(yard: Site, lot: Lot, other: Lot) -> Bool {
  lot.trips.all(ours => {
    not yard.is_quarantined_on(Span.only(ours.night))
      or other.trips.all(theirs => theirs.truck != ours.truck or theirs.night != ours.night)
  })
}

fn keeps_apart(yard: Site, lot: Lot, other: Lot) -> Bool {
  every ours in 0..=lot.trips.size {
    every theirs in 0..=other.trips.size {
      (ours == 0 and theirs == 0)
        or not meet_in_quarantine(yard, lot.stay(ours), other.stay(theirs))
    }
  }
}

fn meet_in_quarantine(yard: Site, ours: Stay, theirs: Stay) -> Bool {
  ours.site == theirs.site and yard.quarantines.any(days => {
    ours.nights.intersect(theirs.nights).overlaps(days.touching_nights())
  })
}

// Visitors wait until a yard's last quarantine is over, even while its own hives are away.
fn avoids_quarantined_yards(season: Season, lot: Lot) -> Bool {
  lot.trips.all(trip => {
    trip.to == lot.yard or season.sites[trip.to].quarantines.all(days => days.last < trip.night)
  })
}

// A lot counts toward one contract at a time, and only if it's there for the whole window.
fn serves_its_contracts(season: Season, lot: Lot) -> Bool {
  every at, id in lot.contracts {
    stays_for(lot, season.contracts[id]) and every earlier in 0..at {
      season.contracts[lot.contracts[earlier]].days.last < season.contracts[id].days.first
    }
  }
}

fn stays_for(lot: Lot, contract: Contract) -> Bool {
  (any at in 0..=lot.trips.size { spans(lot.stay(at), contract) })
    or any at in 0..lot.past.size { spans(lot.stay_before(at), contract) }
}

fn spans(stay: Stay, contract: Contract) -> Bool {
  stay.site == contract.orchard and stay.nights.covers(contract.days.touching_nights())
}

fn leaves_orchards_in_time(season: Season, lot: Lot) -> Bool {
  every at in 1..=lot.trips.size {
    season.sites[lot.stay(at).site].kind is :yard
      or (at < lot.trips.size and is_welcome_throughout(season, lot, lot.stay(at)))
  }
}

// A stay may span several contracts. If it has unwelcome days, the first is either the day after
// the hives arrive, or the day after one contract's welcome runs out.
fn is_welcome_throughout(season: Season, lot: Lot, stay: Stay) -> Bool {
  days = Span { first: stay.nights.first + 1, last: stay.nights.last }
  is_welcome(season, lot, stay.site, days.first) and lot.contracts.all(id => {
    day_after = season.contracts[id].days.last + season.limits.days_late + 1
    not days.has(day_after) or is_welcome(season, lot, stay.site, day_after)
  })
}

fn is_welcome(season: Season, lot: Lot, orchard: SiteId, day: Int) -> Bool {
  lot.contracts.any(id => {
    contract = season.contracts[id]
    contract.orchard == orchard
      and contract.days.first - season.limits.days_early <= day
      and day <= contract.days.last + season.limits.days_late
  })
}
