// The trucks' schedules while a plan is being made. Empty trucks may drive at any hour, unless
// they're off the road. So a truck's last run before its downtime decides where it sets out from
// afterward, and taking that run away can strand the ones that come next.
import ./calendar { Span, far_future, far_past }
import ./plan { Trip }
import ./season { Pool, Season, SiteId, TruckId }

// Some of a yard's hives to carry, on any one of `nights`.
pub data Haul {
  from: SiteId,
  to: SiteId,
  nights: Span,
  yard: SiteId,
  hives: Int,
  heeds_quarantines: Bool = true,  // false only to ask what stops a hive, and never to book
}

// A hopeful question supposes that trucks may drive empty while they're off the road, as if some
// haul that's still to be booked had left them in the right place. Its answer can't be booked.
pub type Outlook = realistic | hopeful

// A way to make a haul: by joining the run at `position` of a schedule, or by a new run there.
pub type Offer {
  pub readonly night: Int,
  truck: TruckId,
  position: Size,
  is_new: Bool,
  ties_up_a_truck: Bool = false,  // this only counts in a fleet that spares trucks
  extra_minutes: Int,
}

// A place for a new run in a truck's schedule, where it's only of use before the night `back`.
pub type Gap { truck: TruckId, position: Size, back: Int = far_future }

// Room on a run. The run keeps its night, but its hours shift as others are booked and canceled.
pub type Ticket { pub readonly to: SiteId, pub readonly night: Int, truck: TruckId, run_id: Int }

// A run that's kept for hives that haven't been booked on it yet.
pub type Reservation { ticket: Ticket }

// A stranded run ends after dawn, since its truck comes back on the road too far away.
data Run { id: Int, trip: Trip, pool: Pool, hives: Int, is_stranded: Bool }

// Whether a quarantine keeps the haul off this run's truck for the whole of the run's night.
fn Run.bars(self, season: Season, haul: Haul) -> Bool {
  haul.heeds_quarantines and @pool != season.pool_of(haul.yard, Span.only(@trip.night))
}

// Each schedule is in order of time, and each run starts as early in its night as it can. All of a
// truck's runs on one night carry the same pool.
pub type Fleet {
  schedules: SideTable<TruckId, List<Run>>,
  starts: SideTable<TruckId, Parked>,
  spares_trucks: Bool = false,
  next_run_id: Int = 0,
}

// Where and when a truck is next free.
data Parked { site: SiteId, minute: Int }

pub fn Fleet.new(season: Season) -> Fleet {
  var starts = SideTable<TruckId, Parked>()
  for truck: TruckId, _ in season.trucks {
    starts.push(Parked { site: season.start_of(truck), minute: season.first_minute() })
  }

  Fleet { schedules: SideTable<TruckId, List<Run>>.filled(season.trucks, []), starts }
}

// A fleet that spares trucks would rather drive further than use one more truck in a night. That
// leaves the others free for hives that a quarantine keeps apart.
pub fn Fleet.spare_trucks(edit self) { @spares_trucks = true }

// The offer on the earliest night, and of those the one that adds the least driving. A fleet that
// spares trucks first looks for a truck that's already working that night.
//
// `earlier` are the same hives' hauls before this one. An offer that counts on those to bring its
// truck leaves a run stranded until they're booked.
pub fn Fleet.earliest_offer(self, season: Season, haul: Haul, earlier: [Haul] = []) -> Offer? {
  @best_offer(season, haul, earlier, :realistic)
}

pub fn Fleet.earliest_night(self, season: Season, haul: Haul, outlook: Outlook) -> Int? {
  @best_offer(season, haul, [], outlook)?.night
}

fn Fleet.best_offer(self, season: Season, haul: Haul, earlier: [Haul], outlook: Outlook) -> Offer? {
  var best = @shared_offer(season, haul)
  for truck: TruckId, details in season.trucks {
    if haul.hives > details.capacity { continue }
    runs = @schedules[truck]
    for position in runs.partition_point(run => run.trip.night < haul.nights.first)..=runs.size {
      last_night = best?.night else haul.nights.last
      if position > 0 and runs[position - 1].trip.night > last_night { break }
      offer = @new_run_offer(season, haul, earlier, truck, position, outlook) else continue
      if best is some(rival) and rival.cost() <= offer.cost() { continue }
      best = offer
    }
  }

  best
}

fn Offer.cost(self) -> (Int, Bool, Int) { (@night, @ties_up_a_truck, @extra_minutes) }

// Where a haul is needed, to leave a truck in the right place for its downtime. Either a run is
// stranded, or the last of the hives' `earlier` hauls can only be made by stranding one.
pub fn Fleet.gaps_to_fill(self, season: Season, earlier: [Haul]) -> List<Gap> {
  var gaps = List<Gap>()
  if season.trucks.all(truck => truck.downtime.is_empty()) { return gaps }
  for truck: TruckId, _ in season.trucks {
    runs = @schedules[truck]
    stranded = runs.last_where(run => run.is_stranded) else continue
    back = spell_of(season, truck, stranded.trip.night).nights.first
    gaps.push(Gap { truck, position: runs.partition_point(run => run.trip.night < back), back })
  }

  if earlier.last() is some(previous)
      and @earliest_offer(season, previous, earlier[..earlier.size - 1]) is none
      and @best_offer(season, previous, [], :hopeful) is some(offer) {
    gaps.push(Gap { truck: offer.truck, position: offer.position })
  }

  gaps
}

// Where a haul on these nights would be a truck's last before its downtime, if it matters where
// the truck then stands: its next run is delayed, or it only comes back on the night `wanted_back`.
pub fn Fleet.gaps_before_delays(self, season: Season, nights: Span, wanted_back: Int) -> List<Gap> {
  var gaps = List<Gap>()
  for truck: TruckId, details in season.trucks {
    runs = @schedules[truck]
    for off in details.downtime {
      if off.first <= nights.first { continue }
      position = runs.partition_point(run => run.trip.night < off.first)
      if runs.get(position - 1) is some(previous) and previous.trip.night > nights.last { break }
      is_delayed = runs.get(position) is some(next)
        and retimed(season, @parked_before(truck, position), next.trip, :hopeful).0 != next.trip
      if is_delayed or off.last + 1 == wanted_back {
        gaps.push(Gap { truck, position, back: off.first })
      }
    }
  }

  gaps
}

pub fn Fleet.offer_in(self, season: Season, haul: Haul, earlier: [Haul], gap: Gap) -> Offer? {
  if haul.hives > season.trucks[gap.truck].capacity { return none }
  nights = haul.nights.intersect(Span { first: far_past, last: gap.back - 1 })
  @new_run_offer(season, Haul { ..haul, nights }, earlier, gap.truck, gap.position, :realistic)
}

// The earliest run that already goes this way and has room.
pub fn Fleet.shared_offer(self, season: Season, haul: Haul) -> Offer? {
  var best: Offer? = none, last_night = haul.nights.last
  for truck: TruckId, details in season.trucks {
    runs = @schedules[truck]
    for position in runs.partition_point(run => run.trip.night < haul.nights.first)..runs.size {
      trip = runs[position].trip
      if trip.night > last_night { break }
      has_room = runs[position].hives + haul.hives <= details.capacity
      is_same_way = trip.from == haul.from and trip.to == haul.to
      if is_same_way and has_room and not runs[position].bars(season, haul) {
        best = Offer { night: trip.night, truck, position, is_new: false, extra_minutes: 0 }
        last_night = trip.night - 1
      }
    }
  }

  best
}

// `call` is a haul from a site to itself. If this is false, there's no offer to take its hives to
// or from the site on its nights. A detour is never quicker, so a truck with time for such a haul
// has time to load and unload on the spot, if we forget where that would leave it for its downtime.
pub fn Fleet.can_call(self, season: Season, call: Haul) -> Bool {
  require call.from == call.to

  Haul { from: site, nights, hives, .. } = call
  for truck: TruckId, details in season.trucks {
    runs = @schedules[truck]
    for run in runs[runs.partition_point(each => each.trip.night < nights.first)..] {
      if run.trip.night > nights.last { break }
      is_calling = run.trip.from == site or run.trip.to == site
      has_room = run.hives + hives <= details.capacity
      if is_calling and has_room and not run.bars(season, call) { return true }
    }
  }

  @earliest_night(season, call, :hopeful) is not none
}

fn Fleet.new_run_offer(
  self,
  season: Season,
  haul: Haul,
  earlier: [Haul],
  truck: TruckId,
  position: Size,
  outlook: Outlook,
) -> Offer? {
  before = @parked_before(truck, position)
  trip = try @soonest_trip(season, haul, earlier, truck, position, outlook)
  later_runs = @schedules[truck][position..]

  // The later runs may be delayed, but not past dawn.
  var previous = trip
  for run in later_runs {
    (delayed, is_on_time) = retimed(season, parked_after(previous), run.trip, outlook)
    if not is_on_time { return none }
    if delayed.start <= run.trip.start { break }
    previous = delayed
  }

  var extra_minutes = (try season.drive_minutes(before.site, haul.from))
    + (try season.drive_minutes(haul.from, haul.to))
  if later_runs.first() is some(next) {
    extra_minutes += try season.drive_minutes(haul.to, next.trip.from)
    extra_minutes -= try season.drive_minutes(before.site, next.trip.from)
  }

  ties_up_a_truck = @spares_trucks
    and [position - 1, position].all(at => @schedules[truck].get(at)?.trip.night != trip.night)
  Offer { night: trip.night, truck, position, is_new: true, ties_up_a_truck, extra_minutes }
}

// A truck may make the haul sooner if it also brings the hives, and sits out its downtime by them.
fn Fleet.soonest_trip(
  self,
  season: Season,
  haul: Haul,
  earlier: [Haul],
  truck: TruckId,
  position: Size,
  outlook: Outlook,
) -> Trip? {
  Haul { from, to, .. } = haul
  var nights = @unbarred_nights(season, haul, truck, position)
  alone = earliest_trip(season, truck, @parked_before(truck, position), from, to, nights, outlook)
  if earlier.is_empty() or season.trucks[truck].downtime.is_empty() { return alone }

  last = earlier.size - 1
  arrival = @soonest_trip(season, earlier[last], earlier[..last], truck, position, outlook)
    else return alone
  nights.first = max(nights.first, arrival.night + season.limits.rest_nights + 1)
  trip =
    earliest_trip(season, truck, parked_after(arrival), from, to, nights, outlook) else return alone
  if alone is some(rival) and rival.start <= trip.start { alone } else { trip }
}

// The haul's nights that quarantines leave for a new run at this position. It can only share its
// night with other runs if it shares it with the one before it or the one after.
fn Fleet.unbarred_nights(self, season: Season, haul: Haul, truck: TruckId, position: Size) -> Span {
  runs = @schedules[truck]
  var nights = haul.nights
  if runs.get(position - 1) is some(previous) and previous.bars(season, haul) {
    nights.first = max(nights.first, previous.trip.night + 1)
  }

  if runs.get(position) is some(next) and next.bars(season, haul) {
    nights.last = min(nights.last, next.trip.night - 1)
  }

  nights
}

// The offer has to be one for this haul, made since the fleet last changed.
pub fn Fleet.book(edit self, season: Season, haul: Haul, offer: Offer) -> Ticket {
  require haul.heeds_quarantines

  Offer { night, truck, position, is_new, .. } = offer
  if is_new {
    drive = season.drive_minutes(haul.from, haul.to) else panic("an offer has a road")
    minutes = season.trucks[truck].trip_minutes(drive)
    untimed = Trip { truck, from: haul.from, to: haul.to, night, start: 0, end: minutes }
    (trip, is_on_time) = retimed(season, @parked_before(truck, position), untimed)
    pool = season.pool_of(haul.yard, Span.only(night))
    run = Run { id: @next_run_id, trip, pool, hives: 0, is_stranded: not is_on_time }
    @schedules[truck].insert(position, run)
    @next_run_id += 1
    @retime_from(season, truck, position + 1)
  }

  edit run = @schedules[truck][position]
  run.hives += haul.hives
  Ticket { to: haul.to, night, truck, run_id: run.id }
}

// Takes these hives off the ticket's run, and drops the run if that empties it. That may strand
// others.
fn Fleet.cancel(edit self, season: Season, ticket: Ticket, hives: Int) {
  position = @position_of(ticket)
  edit runs = @schedules[ticket.truck]
  runs[position].hives -= hives
  if runs[position].hives > 0 { return }
  _ = runs.remove(position)
  @retime_from(season, ticket.truck, position)
}

// The fleet as it would be if this many hives gave up these tickets.
pub fn Fleet.without(self, season: Season, tickets: [Ticket], hives: Int) -> Fleet {
  var fleet = copy self
  for ticket in tickets { fleet.cancel(season, ticket, hives) }
  fleet
}

// The fleet with a reservation in this gap. Its run is scheduled like any other, so hives can join
// it, and the truck's later runs set out from where it ends.
pub fn Fleet.with_reservation(self, season: Season, haul: Haul, gap: Gap) -> (Fleet, Reservation)? {
  require haul.hives == 0

  offer = try @offer_in(season, haul, [], gap)
  var fleet = copy self
  ticket = fleet.book(season, haul, offer)
  (fleet, Reservation { ticket })
}

// Drops the reserved run unless hives have joined it, since no plan has a trip with no hives.
pub fn Fleet.release(edit self, season: Season, reservation: Reservation) {
  @cancel(season, reservation.ticket, 0)
}

// A fleet may have stranded runs while hives are being rerouted, but not once they have been.
pub fn Fleet.has_stranded_runs(self, season: Season) -> Bool {
  any truck: TruckId, details in season.trucks {
    not details.downtime.is_empty() and @schedules[truck].any(run => run.is_stranded)
  }
}

pub fn Fleet.trip_of(self, ticket: Ticket) -> Trip {
  @schedules[ticket.truck][@position_of(ticket)].trip
}

// Every trip, in the order that they start.
pub fn Fleet.trips(self) -> List<Trip> {
  @schedules.items.flat_map(runs => runs.map(run => run.trip)).sorted_by(trip => trip.start)
}

fn Fleet.position_of(self, ticket: Ticket) -> Size {
  @schedules[ticket.truck].find_where(run => run.id == ticket.run_id)
    else panic("a run lasts as long as its tickets")
}

fn Fleet.retime_from(edit self, season: Season, truck: TruckId, first: Size) {
  for position in first..@schedules[truck].size {
    before = @parked_before(truck, position)
    edit run = @schedules[truck][position]
    (trip, is_on_time) = retimed(season, before, run.trip)
    if trip == run.trip { return }
    run.trip = trip
    run.is_stranded = not is_on_time
  }
}

fn Fleet.parked_before(self, truck: TruckId, position: Size) -> Parked {
  if position > 0 { parked_after(@schedules[truck][position - 1].trip) } else { @starts[truck] }
}

fn parked_after(trip: Trip) -> Parked { Parked { site: trip.to, minute: trip.end } }

// The trip as early in its night as the truck can be there, and whether that ends it by dawn.
fn retimed(
  season: Season,
  before: Parked,
  trip: Trip,
  outlook: Outlook = :realistic,
) -> (Trip, Bool) {
  hours = calendar.hours_on(season.hours, trip.night) else panic("a trip's night has hours")
  approach = season.drive_minutes(before.site, trip.from) else panic("roads lead both ways")
  var sets_out = before.minute
  if outlook is :realistic and not season.trucks[trip.truck].downtime.is_empty() {
    sets_out = max(sets_out, spell_of(season, trip.truck, trip.night).back_at)
  }

  start = max(sets_out + approach, hours.dusk_on(trip.night))
  end = start + trip.end - trip.start
  (Trip { ..trip, start, end }, end <= hours.dawn_on(trip.night))
}

fn earliest_trip(
  season: Season,
  truck: TruckId,
  before: Parked,
  from: SiteId,
  to: SiteId,
  nights: Span,
  outlook: Outlook,
) -> Trip? {
  approach = try season.drive_minutes(before.site, from)
  minutes = season.trucks[truck].trip_minutes(try season.drive_minutes(from, to))
  for done in downtimes_begun(season, truck, nights.first)..=season.trucks[truck].downtime.size {
    spell = spell_after(season, truck, done)
    if spell.nights.first > nights.last { break }
    sets_out = if outlook is :hopeful { before.minute } else { max(before.minute, spell.back_at) }
    ready = sets_out + approach
    slot = calendar.first_slot(season.hours, nights.intersect(spell.nights), ready, minutes)
      else continue
    return Trip { truck, from, to, night: slot.night, start: slot.start, end: slot.end }
  }

  none
}

// A truck's nights on the road between two downtimes. It can't set out before the minute `back_at`.
data Spell { nights: Span, back_at: Int }

fn downtimes_begun(season: Season, truck: TruckId, night: Int) -> Size {
  season.trucks[truck].downtime.partition_point(off => off.first <= night)
}

fn spell_of(season: Season, truck: TruckId, night: Int) -> Spell {
  spell_after(season, truck, downtimes_begun(season, truck, night))
}

// The spell that follows this many of the truck's downtimes.
fn spell_after(season: Season, truck: TruckId, done: Size) -> Spell {
  downtime = season.trucks[truck].downtime
  last = downtime.get(done).map(off => off.first - 1) else far_future
  if done == 0 {
    return Spell { nights: Span { first: far_past, last }, back_at: far_past }
  }

  first = downtime[done - 1].last + 1

  // A night with no hours is before any truck sets out, or after the last trip that can be written.
  back_at = calendar.hours_on(season.hours, first).map(hours => hours.dusk_on(first)) else far_past
  Spell { nights: Span { first, last }, back_at }
}
