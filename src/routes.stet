// Finds a way through the season for some hives: from where they stand to each of their contracts
// in turn, resting in yards where they have to, and at last back to a yard.
//
// It's an A* search for the fewest moves. Quarantines cut each site's nights into openings. Within
// one opening, arriving sooner never rules anything out, so only the earliest arrival is explored.
//
// A stopover is a contract that the hives may serve on their way, if that gets them somewhere.
part stops

import ./calendar { Span, far_future, far_past }
import ./fleet { Fleet, Haul, Outlook }
import ./occupancy { Occupancy }
import ./season { Cohort, CohortId, ContractId, Season, SiteId }

// What a route has to respect. A search that respects one of these respects all before it too.
pub type Constraint = night_length | rest | move_limit | quarantine | trucks | truck_quarantine

fn Constraint.includes(self, other: Constraint) -> Bool { Int(other) <= Int(self) }

fn Constraint.rest_nights(self, season: Season) -> Int {
  if @includes(:rest) { season.limits.rest_nights } else { 0 }
}

// The contracts are in order of date, and don't overlap. The hives have missed no part of any.
pub data Journey {
  cohort: CohortId,
  hives: Int,
  contracts: List<ContractId>,
  leaving: Int = far_future,  // the night on which their present route leaves where they stand
  deadline: Int = far_future,  // the last night on which this one may
  stopovers: List<ContractId> = [],  // none of these overlaps any of `contracts`
  not_first: List<SiteId> = [],  // where their first trip mustn't go
}

// The hauls are in order. Each one's nights begin with the first on which it can be made.
pub data Route { hauls: List<Haul> = [], stopovers: List<ContractId> = [] }

// What's asked. None of it changes during the search.
data Search {
  season: read Season,
  fleet: read Fleet,
  occupancy: read Occupancy,
  journey: read Journey,
  cohort: read Cohort,
  ahead: [ContractId],  // the journey's contracts that the hives have to travel to
  strictest: Constraint,
  outlook: Outlook,
}

// A stop that may be reachable from the arrival numbered `after`. With no stop, it stands for all
// the yards, which are only proposed one by one if the search gets as far as needing them.
data Candidate { stop: Stop?, after: Int, moves: Int, driving: Int, rank: (Int, Bool, Int) }

// A stop that has been reached. The hives may move again from the night `free_from`.
data Arrival { stop: Stop, after: Int?, moves: Int, driving: Int, haul: Haul?, free_from: Int }

// What's been found so far. `soonest_free` has the best `free_from` of each stop's arrivals.
data Frontier {
  arrivals: List<Arrival> = [],
  candidates: Heap<Candidate> = Heap(),
  soonest_free: Map<Stop, Int> = Map(),
}

pub fn find(
  season: Season,
  fleet: Fleet,
  occupancy: Occupancy,
  journey: Journey,
  strictest: Constraint = :truck_quarantine,
  outlook: Outlook = :realistic,
) -> Route? {
  (start, served) = first_stop(season, occupancy, journey, strictest)
  cohort = season.cohorts[journey.cohort]
  ahead = journey.contracts[served..]
  search = Search { season, fleet, occupancy, journey, cohort, ahead, strictest, outlook }
  if search.is_finish(start) { return Route {} }
  search.best_route(try search.stops_worth_searching(start))
}

fn Search.best_route(self, stops: Stops) -> Route? {
  var frontier = Frontier {}
  var arrival = Arrival {
    stop: stops.start,
    after: none,
    moves: @cohort.past.size,
    driving: 0,
    haul: none,
    free_from: stops.start.stay_until,
  }

  while not @is_finish(arrival.stop) {
    frontier.add(arrival)
    @propose_next_stops(edit frontier, stops)
    arrival = try @next_arrival(edit frontier, stops.yards)
  }

  frontier.route_to(arrival)
}

fn Search.is_finish(self, stop: Stop) -> Bool {
  stop.served == @ahead.size and stop.nights.has(far_future)
}

fn Frontier.add(edit self, arrival: Arrival) {
  @arrivals.push(arrival)
  @soonest_free[arrival.stop] = arrival.free_from

  // If nothing could free the hives sooner, the other ways to this contract lead nowhere new.
  if arrival.free_from == arrival.stop.stay_until and arrival.stop.stopover is none {
    served = arrival.stop.served
    @candidates.retain(candidate => @arrivals[candidate.after].stop.served >= served, ranks_before)
  }
}

fn Frontier.route_to(self, finish: Arrival) -> Route {
  var route = Route {}, arrival = finish
  while arrival.after is some(earlier) {
    if arrival.haul is some(haul) { route.hauls.insert(0, haul) }
    if arrival.stop.stopover is some(id) { route.stopovers.push(id) }
    arrival = @arrivals[earlier]
  }

  route
}

// From the latest arrival, the hives may go to their next contract, a stopover or a yard.
fn Search.propose_next_stops(self, edit frontier: Frontier, stops: Stops) {
  after = frontier.arrivals.size - 1
  arrival = frontier.arrivals[after]
  served = arrival.stop.served

  // `first_stop` has taken every contract that the hives may stay on for from the start.
  if stops.orchards.get(served) is some(stop) and (after > 0 or stop.site != stops.start.site) {
    @propose(edit frontier, after, stop)
  }

  for stop in stops.stopovers {
    if @may_stop_over(arrival, stop) { @propose(edit frontier, after, Stop { ..stop, served }) }
  }

  fewest_moves = arrival.moves + 1 + @fewest_moves_from(@cohort.yard, served)
  if @allows_moves(fewest_moves) {
    Arrival { moves, driving, .. } = arrival
    rank = (fewest_moves, false, driving)
    frontier.candidates.push(Candidate { stop: none, after, moves, driving, rank }, ranks_before)
  }
}

// Whether the stopover comes between the hives' last bloom and their next. They don't stay on for
// one where they're found, since that's no way out.
fn Search.may_stop_over(self, from: Arrival, stop: Stop) -> Bool {
  served = from.stop.served
  previous = from.stop.stopover else @ahead.get(served - 1)
  (from.after is not none or stop.site != from.stop.site)
    and (previous is not some(id) or @season.contracts[id].days.last <= stop.arrive_by)
    and (@ahead.get(served) is not some(id) or stop.stay_until < @season.contracts[id].days.first)
}

fn ranks_before(one: Candidate, other: Candidate) -> Bool { one.rank < other.rank }

// Proposes going from the arrival numbered `after` to `stop`. Fewer moves rank first, then ending
// the season at home, and then less driving.
fn Search.propose(self, edit frontier: Frontier, after: Int, stop: Stop) {
  if after == 0 and @journey.not_first.has(stop.site) { return }
  from = frontier.arrivals[after]
  drive = @season.drive_minutes(from.stop.site, stop.site) else return
  moves = if stop.site == from.stop.site { from.moves } else { from.moves + 1 }
  fewest_moves = moves + @fewest_moves_from(stop.site, stop.served)
  if not @allows_moves(fewest_moves) { return }
  driving = from.driving + drive
  ends_away = @is_finish(stop) and stop.site != @cohort.yard
  rank = (fewest_moves, ends_away, driving)
  frontier.candidates.push(Candidate { stop, after, moves, driving, rank }, ranks_before)
}

// Proposes each other yard where the hives could rest in time, and be free sooner than so far.
fn Search.propose_yards(self, edit frontier: Frontier, after: Int, yards: [Stop]) {
  from = frontier.arrivals[after]
  served = from.stop.served
  rest = @rest_nights()
  deadline = @ahead.get(served).map(id => @season.contracts[id].days.first - 1) else far_future
  free_from = max(from.free_from, @season.first_night()) + rest + 1
  for yard in yards {
    stop = Stop { ..yard, arrive_by: min(yard.arrive_by, deadline - rest - 1), served }
    if stop.site == from.stop.site or from.free_from > stop.arrive_by { continue }
    if free_from < (frontier.soonest_free.get(stop) else far_future) {
      @propose(edit frontier, after, stop)
    }
  }
}

// The moves still to make, at the least, from `start` once this many contracts have been served.
fn Search.fewest_moves_from(self, start: SiteId, served: Size) -> Int {
  var site = start, moves = 0
  for at in served..@ahead.size {
    orchard = @season.contracts[@ahead[at]].orchard
    if @season.sites[site].kind is :orchard and @must_wait_in_a_yard_before(at) {
      moves += 2
    } else if orchard != site {
      moves += 1
    }

    site = orchard
  }

  if @season.sites[site].kind is :yard { moves } else { moves + 1 }
}

// Whether the hives' welcome for the contract before this one runs out before this one's begins,
// with no stopover to fill the gap.
fn Search.must_wait_in_a_yard_before(self, at: Size) -> Bool {
  if not @journey.stopovers.is_empty() { return false }
  later = @season.contracts[@ahead[at]]
  if at == 0 { return later.orchard == @cohort.site() }
  earlier = @season.contracts[@ahead[at - 1]]
  not @season.welcome_nights(earlier).overlaps(@season.welcome_nights(later))
}

// The best candidate that can be reached, and frees the hives sooner than any better way there.
fn Search.next_arrival(self, edit frontier: Frontier, yards: [Stop]) -> Arrival? {
  loop {
    candidate = try frontier.candidates.pop(ranks_before)
    Candidate { after, moves, driving, .. } = candidate
    stop = candidate.stop else {
      @propose_yards(edit frontier, after, yards)
      continue
    }

    from = frontier.arrivals[after]
    to_beat = frontier.soonest_free.get(stop) else far_future
    var free_from = max(from.free_from, stop.stay_until), haul: Haul? = none
    if stop.site == from.stop.site {
      // The hives stay on for the same orchard's next contract.
      if not from.stop.nights.overlaps(stop.nights) { continue }
    } else {
      rest = @rest_nights()
      first = max(from.free_from, stop.nights.first)
      last = min(from.stop.nights.last, stop.arrive_by)
      useful = Span { first, last: min(last, to_beat - rest - 2) }
      if useful.is_empty() or free_from >= to_beat { continue }
      wanted = @haul(from.stop.site, stop.site, useful)
      night = @earliest_night(wanted) else continue
      haul = Haul { ..wanted, nights: Span { first: night, last } }
      free_from = max(free_from, night + rest + 1)
    }

    if free_from < to_beat {
      return Arrival { stop, after, moves, driving, haul, free_from }
    }
  }
}

fn Search.earliest_night(self, haul: Haul) -> Int? {
  if @respects(:trucks) { return @fleet.earliest_night(@season, haul, @outlook) }

  // Suppose that the quickest truck is waiting there, empty.
  drive = try @season.drive_minutes(haul.from, haul.to)
  truck = try @season.trucks.min_by(truck => truck.trip_minutes(drive))
  ready = @season.first_minute()
  calendar.first_slot(@season.hours, haul.nights, ready, truck.trip_minutes(drive))?.night
}

fn Search.respects(self, constraint: Constraint) -> Bool { @strictest.includes(constraint) }

fn Search.rest_nights(self) -> Int { @strictest.rest_nights(@season) }

fn Search.allows_moves(self, moves: Int) -> Bool {
  not @respects(:move_limit) or moves <= @season.limits.max_moves
}

fn Search.haul(self, from: SiteId, to: SiteId, nights: Span) -> Haul {
  heeds_quarantines = @respects(:truck_quarantine)
  Haul { from, to, nights, yard: @cohort.yard, hives: @journey.hives, heeds_quarantines }
}
