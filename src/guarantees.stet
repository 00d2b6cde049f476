// The harms that an approved plan can't do. The rules compare nights and lists, but these are
// stated as a beekeeper would see them, minute by minute.
part of rules

spec fn is_under_way(trip: Trip, minute: Int) -> Bool { trip.start <= minute < trip.end }

spec fn is_on_truck(lot: Lot, truck: TruckId, minute: Int) -> Bool {
  any trip in lot.trips { trip.truck == truck and is_under_way(trip, minute) }
}

spec fn is_during(days: Span, minute: Int) -> Bool {
  days.first * 1440 <= minute < (days.last + 1) * 1440
}

// Within three billion years of now.
spec fn is_on_calendar(minute: Int) -> Bool { (far_past + 2) * 1440 <= minute < far_future * 1440 }

// Where this many of its moves in moves.csv leave the lot.
spec fn is_site_after_moves(lot: Lot, done: Int, site: SiteId) -> Bool {
  0 <= done <= lot.past.size and site == if done == 0 { lot.yard } else { lot.past[done - 1].to }
}

spec fn is_site_after(lot: Lot, done: Int, site: SiteId) -> Bool {
  (done == 0 and is_site_after_moves(lot, lot.past.size, site))
    or (0 < done <= lot.trips.size and site == lot.trips[done - 1].to)
}

// From noon on the `--from` date. With no such date, that's every minute on the calendar.
spec fn is_to_come(season: Season, minute: Int) -> Bool { season.from_night * 1440 + 720 <= minute }

// The lot has finished `done` trips, and hasn't begun the next.
spec fn is_standing(lot: Lot, done: Int, minute: Int) -> Bool {
  0 <= done <= lot.trips.size
    and (done == 0 or lot.trips[done - 1].end <= minute)
    and (done == lot.trips.size or minute < lot.trips[done].start)
}

// The same, but it may also be arriving or leaving.
spec fn is_visiting(lot: Lot, done: Int, minute: Int) -> Bool {
  0 <= done <= lot.trips.size
    and (done == 0 or lot.trips[done - 1].start <= minute)
    and (done == lot.trips.size or minute < lot.trips[done].end)
}

spec fn must_be_apart(approved: Approved, lot: Lot, other: Lot, days: Span, minute: Int) -> Bool {
  approved.plan.lots.has(lot)
    and approved.plan.lots.has(other)
    and lot.yard != other.yard
    and Int(lot.yard) < approved.season.sites.size
    and approved.season.sites[lot.yard].quarantines.has(days)
    and is_during(days, minute)
    and is_on_calendar(minute)
}

// The one exception needs both lots to be where moves.csv left them, and comes with an alert. With
// no past, those are two different yards.
pub proof fn quarantined_hives_share_no_site(
  approved: Approved,
  lot: Lot,
  ours: Size,
  other: Lot,
  theirs: Size,
  site: SiteId,
  days: Span,
  minute: Int,
) {
  require must_be_apart(approved, lot, other, days, minute)
  require is_to_come(approved.season, minute)
  require is_visiting(lot, ours, minute), is_visiting(other, theirs, minute)
  claim if is_site_after(lot, ours, site) and is_site_after(other, theirs, site) {
    ours == 0 and theirs == 0
  }

  lot_is_sound(approved, lot)
  lot_is_sound(approved, other)
  spec yard = approved.season.sites[lot.yard]
  prove (ours == 0 and theirs == 0)
    or not meet_in_quarantine(yard, lot.stay(ours), other.stay(theirs))
}

// If the site is the quarantined yard itself, the next guarantee gives the visitors the alert.
pub proof fn quarantined_hives_that_are_left_with_others_get_an_alert(
  approved: Approved,
  lot: Lot,
  other: Lot,
  site: SiteId,
  days: Span,
  minute: Int,
) {
  require must_be_apart(approved, lot, other, days, minute), is_to_come(approved.season, minute)
  require is_visiting(lot, 0, minute), is_visiting(other, 0, minute)
  require site != lot.yard, approved.breach(lot) != :quarantine
  claim not (is_site_after(lot, 0, site) and is_site_after(other, 0, site))

  lot_is_sound(approved, lot)
  lot_is_sound(approved, other)
}

pub proof fn visitors_that_are_left_in_a_quarantined_yard_get_an_alert(
  approved: Approved,
  lot: Lot,
  yard: SiteId,
  days: Span,
  minute: Int,
) {
  require approved.plan.lots.has(lot), lot.yard != yard
  require Int(yard) < approved.season.sites.size, approved.season.sites[yard].quarantines.has(days)
  require is_during(days, minute), is_on_calendar(minute), is_to_come(approved.season, minute)
  require is_visiting(lot, 0, minute), approved.breach(lot) != :quarantine
  claim not is_site_after(lot, 0, yard)

  lot_is_sound(approved, lot)
}

// The lot's past is the rows of moves.csv that name any one of its hives. Its first trip collects
// it from where they leave it, as `no_lot_is_in_two_places` says.
pub proof fn every_hive_keeps_its_past(approved: Approved, lot: Lot, hive: Int, load: Shipment) {
  spec driven = approved.season.driven

  require approved.plan.lots.has(lot), 0 <= hive - lot.first_hive < lot.count

  claim lot.past == driven
    .filter(row => carries(row, lot.yard, lot.first_hive))
    .map(row => Move { night: row.night, to: row.to })
  claim if driven.has(load) {
    carries(load, lot.yard, lot.first_hive)
      == any range in load.hives { range.yard == lot.yard and range.first <= hive <= range.last }
  }
}

pub proof fn quarantined_hives_share_no_truck(
  approved: Approved,
  lot: Lot,
  other: Lot,
  truck: TruckId,
  days: Span,
  minute: Int,
) {
  require must_be_apart(approved, lot, other, days, minute)
  claim not (is_on_truck(lot, truck, minute) and is_on_truck(other, truck, minute))

  lot_is_sound(approved, lot)
  lot_is_sound(approved, other)
  ours =
    lot.trips.find_where(trip => trip.truck == truck and is_under_way(trip, minute)) else return
  theirs =
    other.trips.find_where(trip => trip.truck == truck and is_under_way(trip, minute)) else return
  site = lot.trips[ours].to
  quarantined_hives_share_no_site(approved, lot, ours + 1, other, theirs + 1, site, days, minute)
}

// From the noon before the night to the noon after it.
spec fn is_in_night(night: Int, minute: Int) -> Bool {
  night * 1440 + 720 <= minute < (night + 1) * 1440 + 720
}

// Nobody washes a truck down in the dark. So if any minute from one noon to the next is in a
// quarantine, no truck carries that yard's hives and another's in that time, even in turn.
pub proof fn quarantined_hives_have_their_truck_all_night(
  approved: Approved,
  lot: Lot,
  ours: Int,
  other: Lot,
  theirs: Int,
  truck: TruckId,
  days: Span,
  minute: Int,
  night: Int,
) {
  require must_be_apart(approved, lot, other, days, minute), is_in_night(night, minute)
  require is_in_night(night, ours), is_in_night(night, theirs)
  claim not (is_on_truck(lot, truck, ours) and is_on_truck(other, truck, theirs))

  lot_is_sound(approved, lot)
  lot_is_sound(approved, other)
}

pub proof fn no_visitor_enters_a_yard_until_its_quarantine_is_over(
  approved: Approved,
  lot: Lot,
  done: Size,
  yard: SiteId,
  days: Span,
  minute: Int,
) {
  require approved.plan.lots.has(lot), lot.yard != yard
  require Int(yard) < approved.season.sites.size, approved.season.sites[yard].quarantines.has(days)
  require is_visiting(lot, done, minute), is_site_after(lot, done, yard)

  // That's noon on the day after the last. Only moves.csv can have put them there sooner.
  claim minute >= (days.last + 1) * 1440 + 720 or (done == 0 and not lot.past.is_empty())
}

pub proof fn no_truck_is_overloaded(approved: Approved, truck: TruckId, minute: Int) {
  require Int(truck) < approved.season.trucks.size
  claim approved.plan.lots.sum(lot => if is_on_truck(lot, truck, minute) {
    Int(lot.count)
  } else {
    0
  }) <= approved.season.trucks[truck].capacity

  lots = approved.plan.lots
  trips = approved.plan.trips
  if trips.first_where(trip => trip.truck == truck and is_under_way(trip, minute)) is some(trip) {
    prove every lot in lots {
      if is_on_truck(lot, truck, minute) { lot.trips.has(trip) }
    } by {
      lot_is_sound(approved, lot)
    }
  }
}

pub proof fn hives_travel_only_in_the_dark(
  approved: Approved,
  lot: Lot,
  truck: TruckId,
  minute: Int,
) {
  require approved.plan.lots.has(lot), is_on_truck(lot, truck, minute)
  claim any trip in lot.trips {
    any hours in approved.season.hours {
      hours.nights.first <= trip.night <= hours.nights.last
        and hours.dusk <= minute - trip.night * 1440 < hours.dawn
    }
  }
}

spec fn has_time_to_drive(season: Season, from: SiteId, to: SiteId, leaves: Int, due: Int) -> Bool {
  season.drive_minutes(from, to) is some(drive) and leaves <= leaves + drive <= due
}

// The next two guarantees speak of the schedule, so no hive may travel by a trip that isn't on it.
pub proof fn hives_travel_only_on_the_schedule(approved: Approved, lot: Lot, trip: Trip) {
  require approved.plan.lots.has(lot), lot.trips.has(trip)
  claim approved.plan.trips.has(trip)
}

pub proof fn every_trip_is_loaded_driven_and_unloaded_in_one_night(approved: Approved, trip: Trip) {
  spec season = approved.season

  require approved.plan.trips.has(trip)

  spec loaded = trip.start + season.trucks[trip.truck].load_minutes
  spec unloading = trip.end - season.trucks[trip.truck].unload_minutes

  claim has_time_to_drive(season, trip.from, trip.to, loaded, unloading)
  claim trip.night >= season.from_night
  claim any hours in season.hours {
    hours.nights.first <= trip.night <= hours.nights.last
      and trip.night * 1440 + hours.dusk <= trip.start
      and trip.end <= trip.night * 1440 + hours.dawn
  }
}

// A truck can get to each trip from where it last unloaded in moves.csv, or else from its base. It
// leaves no sooner than dusk on the first night, or on the `--from` night if that's later. It can
// also get there from the end of any other trip that it has begun by then, wherever that's listed.
pub proof fn every_truck_has_time_to_get_there(approved: Approved, at: Size, other_at: Size) {
  spec season = approved.season
  spec trips = approved.plan.trips

  require at < trips.size, other_at < trips.size

  spec trip = trips[at]
  spec other = trips[other_at]
  spec night = max(season.hours[0].nights.first, season.from_night)
  spec start = season.driven.last_where(load => load.truck == trip.truck)?.to
    else season.trucks[trip.truck].base

  claim season.hours.first_where(each => each.nights.has(night)) is some(hours)
    and has_time_to_drive(season, start, trip.from, night * 1440 + hours.dusk, trip.start)
  claim if other_at != at and other.truck == trip.truck and other.start <= trip.start {
    has_time_to_drive(season, other.to, trip.from, other.end, trip.start)
  }
}

// From noon before the first of its nights off the road, to noon after the last.
pub proof fn no_truck_carries_hives_while_it_is_off_the_road(
  approved: Approved,
  lot: Lot,
  truck: TruckId,
  off: Span,
  minute: Int,
) {
  require approved.plan.lots.has(lot)
  require Int(truck) < approved.season.trucks.size, approved.season.trucks[truck].downtime.has(off)
  require off.first * 1440 + 720 <= minute < (off.last + 1) * 1440 + 720
  claim not is_on_truck(lot, truck, minute)

  lot_is_sound(approved, lot)
}

// The trip's truck has begun `other` by then, and no trip since.
spec fn is_previous(trips: [Trip], other: Trip, trip: Trip) -> Bool {
  other.truck == trip.truck and other.start < trip.start and every each in trips {
    each.truck != trip.truck or each.start <= other.start or each.start >= trip.start
  }
}

// Nor does a trip count on the truck's being driven there empty, before or during its downtime.
pub proof fn a_truck_sets_out_at_dusk_from_where_its_downtime_left_it(
  approved: Approved,
  at: Size,
  other_at: Size,
  off: Span,
  hours: Hours,
) {
  spec season = approved.season
  spec trips = approved.plan.trips

  require at < trips.size, other_at < trips.size

  spec trip = trips[at]
  spec back = (off.last + 1) * 1440 + hours.dusk
  spec start = season.driven.last_where(load => load.truck == trip.truck)?.to
    else season.trucks[trip.truck].base

  require season.trucks[trip.truck].downtime.has(off), off.first <= trip.night
  require season.hours.has(hours), hours.nights.first <= off.last + 1 <= hours.nights.last

  claim if every each in trips { each.truck != trip.truck or each.start >= trip.start } {
    has_time_to_drive(season, start, trip.from, back, trip.start)
  }

  claim if is_previous(trips, trips[other_at], trip) {
    has_time_to_drive(season, trips[other_at].to, trip.from, back, trip.start)
  }
}

pub proof fn no_hive_is_invented_or_planned_twice(
  approved: Approved,
  one: Size,
  other: Size,
  hive: Int,
) {
  spec lots = approved.plan.lots

  require one < lots.size, other < lots.size, lots[one].yard == lots[other].yard
  require 0 <= hive - lots[one].first_hive < lots[one].count
  require 0 <= hive - lots[other].first_hive < lots[other].count

  claim one == other and 1 <= hive <= approved.season.sites[lots[one].yard].hives
}

// So what's guaranteed of every lot is guaranteed of every hive.
pub proof fn every_hive_is_in_a_lot(approved: Approved, yard: SiteId, hive: Size) {
  require Int(yard) < approved.season.sites.size, 1 <= hive <= approved.season.sites[yard].hives
  claim any lot in approved.plan.lots {
    lot.yard == yard and 0 <= hive - lot.first_hive < lot.count
  }

  if hive > 1 { every_hive_is_in_a_lot(approved, yard, hive - 1) }
}

pub proof fn no_lot_is_in_two_places(
  approved: Approved,
  lot: Lot,
  one: Size,
  other: Size,
  minute: Int,
) {
  require approved.plan.lots.has(lot)
  claim if is_standing(lot, one, minute) and is_standing(lot, other, minute) { one == other }
  claim if one < lot.trips.size and is_under_way(lot.trips[one], minute) {
    is_site_after(lot, one, lot.trips[one].from)
      and not is_standing(lot, other, minute)
      and (other == one or other >= lot.trips.size or not is_under_way(lot.trips[other], minute))
  }
}

// Hives may arrive in the small hours of the first day, and leave on the evening of the last. So
// this runs from noon to noon, and `hives_travel_only_in_the_dark` speaks for the daylight outside.
pub proof fn counted_hives_never_leave_the_bloom(
  approved: Approved,
  lot: Lot,
  id: ContractId,
  minute: Int,
) {
  require approved.plan.lots.has(lot),
    lot.contracts.has(id),
    Int(id) < approved.season.contracts.size

  spec days = approved.season.contracts[id].days

  require days.first * 1440 + 719 <= minute < days.last * 1440 + 720

  spec orchard = approved.season.contracts[id].orchard

  claim (any done in 0..=lot.trips.size {
    is_standing(lot, done, minute)
      and is_site_after(lot, done, orchard)
      and (done > 0 or had_arrived(lot, lot.past.size, days.first))
  })
    or any done in 0..lot.past.size {
      is_site_after_moves(lot, done, orchard)
        and had_arrived(lot, done, days.first)
        and lot.past[done].night >= days.last
    }

  lot_is_sound(approved, lot)
}

// The lot had made this many of its moves in moves.csv by dawn on the day.
spec fn had_arrived(lot: Lot, done: Int, day: Int) -> Bool {
  done == 0 or (0 < done <= lot.past.size and lot.past[done - 1].night < day)
}

pub proof fn no_hive_is_counted_twice_in_a_day(
  approved: Approved,
  lot: Lot,
  one: ContractId,
  other: ContractId,
  day: Int,
) {
  spec contracts = approved.season.contracts

  require Int(one) < contracts.size, Int(other) < contracts.size
  require approved.plan.lots.has(lot), lot.contracts.has(one), lot.contracts.has(other)
  require contracts[one].days.first <= day <= contracts[one].days.last
  require contracts[other].days.first <= day <= contracts[other].days.last

  claim one == other
}

pub proof fn every_hive_ends_in_a_yard(approved: Approved, lot: Lot, site: SiteId) {
  require approved.plan.lots.has(lot), is_site_after(lot, lot.trips.size, site)
  require not lot.trips.is_empty() or approved.breach(lot) is none
  claim approved.season.sites[site].kind is :yard
}

// The lot serves a bloom at this orchard that's within days_early or days_late of the day.
spec fn is_near_its_bloom(season: Season, lot: Lot, orchard: SiteId, day: Int) -> Bool {
  any id in lot.contracts {
    Int(id) < season.contracts.size
      and season.contracts[id].orchard == orchard
      and season.contracts[id].days.first - day <= season.limits.days_early
      and day - season.contracts[id].days.last <= season.limits.days_late
  }
}

// Hives spend a day where they stand at 11:59, which is after the latest dawn and before any dusk.
pub proof fn no_hive_is_in_an_orchard_too_early_or_too_late(
  approved: Approved,
  lot: Lot,
  done: Size,
  site: SiteId,
  day: Int,
) {
  require approved.plan.lots.has(lot)
  require is_standing(lot, done, day * 1440 + 719), is_site_after(lot, done, site)
  require Int(site) < approved.season.sites.size, approved.season.sites[site].kind is :orchard

  require done > 0 or (day > approved.season.from_night and approved.breach(lot) is none)

  claim is_near_its_bloom(approved.season, lot, site, day)

  lot_is_sound(approved, lot)
  if done > 0 {
    every_day_is_welcome(approved.season, lot, lot.stay(done), day)
  } else {
    every_day_is_welcome(approved.season, lot, stay_from(approved.season.from_night, lot), day)
  }
}

// An alert is only ever for hives that moves.csv has moved, so a fresh plan keeps every rule.
pub proof fn hives_with_no_past_get_no_alert(approved: Approved, lot: Lot) {
  require approved.plan.lots.has(lot), approved.breach(lot) is not none
  require Int(lot.yard) < approved.season.sites.size, approved.season.sites[lot.yard].kind is :yard
  claim not lot.past.is_empty()
}

pub proof fn no_hive_moves_too_often(approved: Approved, lot: Lot, earlier: Size, later: Size) {
  spec limits = approved.season.limits

  require approved.plan.lots.has(lot)

  claim lot.trips.is_empty() or lot.past.size + lot.trips.size <= limits.max_moves
  claim if earlier < lot.past.size and later < lot.trips.size {
    lot.trips[later].night - lot.past[earlier].night > limits.rest_nights
  }

  claim if earlier < later < lot.trips.size {
    lot.trips[later].start - lot.trips[earlier].end > limits.rest_nights * 1440
  }
}

// A trip takes time, and lies between one noon and the next.
spec fn is_within_its_night(trip: Trip) -> Bool {
  trip.night * 1440 + 720 <= trip.start < trip.end < (trip.night + 1) * 1440 + 720
}

proof fn lot_is_sound(approved: Approved, lot: Lot) {
  require approved.plan.lots.has(lot)
  claim every at, trip in lot.trips {
    approved.plan.trips.has(trip)
      and trip.night >= approved.season.from_night
      and is_within_its_night(trip)
      and is_site_after(lot, at, trip.from)
  }

  claim every at, trip in lot.trips {
    every earlier in 0..at { lot.trips[earlier].night < trip.night }
  }

  claim every move in lot.past { move.night < approved.season.from_night }

  prove rests_enough(approved.season, lot)
  prove keeps_the_past(approved.season, lot)
}

proof fn every_day_is_welcome(season: Season, lot: Lot, stay: Stay, day: Int) {
  require is_welcome_throughout(season, lot, stay), stay.nights.first < day <= stay.nights.last
  claim is_near_its_bloom(season, lot, stay.site, day)
  decreases day - stay.nights.first

  if day > stay.nights.first + 1 { every_day_is_welcome(season, lot, stay, day - 1) }
}
