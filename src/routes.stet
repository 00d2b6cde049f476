// Finds a way through the season for some hives: from where they stand to each of their contracts
// in turn, resting in yards where they have to, and at last back to a yard.
//
// It's an A* search for the fewest moves. Quarantines cut each site's nights into openings. Within
// one opening, arriving sooner never rules anything out, so only the earliest arrival is explored.
//
// A stopover is a contract that the hives may serve on their way, if that gets them somewhere.
import ./calendar { Span, far_future, far_past }
import ./fleet { Fleet, Haul, Outlook }
import ./occupancy { Occupancy }
import ./season { Cohort, CohortId, Contract, ContractId, Season, SiteId }

// What a route has to respect. A search that respects one of these respects all before it too.
pub type Constraint = night_length | rest | move_limit | quarantine | trucks | truck_quarantine

// The contracts are in order of date, and don't overlap. The hives have missed no part of any.
pub data Journey {
  cohort: CohortId,
  hives: Int,
  contracts: List<ContractId>,
  leaving: Int = far_future,  // the night on which their present route leaves where they stand
  deadline: Int = far_future,  // the last night on which this one may
  stopovers: List<ContractId> = [],  // none of these overlaps any of `contracts`
  not_first: List<SiteId> = [],  // where their first trip mustn't go
}

// The hauls are in order. Each one's nights begin with the first on which it can be made.
pub data Route { hauls: List<Haul> = [], stopovers: List<ContractId> = [] }

data Search {
  season: read Season,
  fleet: read Fleet,
  occupancy: read Occupancy,
  cohort: read Cohort,
  hives: Int,
  contracts: [ContractId],  // those that the hives have to travel to
  stopovers: [ContractId],
  not_first: [SiteId],
  strictest: Constraint,
  outlook: Outlook,
}

// An opening at a site. By then the hives have been delivered to `served` of their contracts. No
// route lets them leave before the night `stay_until`.
data Stop {
  site: SiteId,
  nights: Span,
  arrive_by: Int,
  stay_until: Int,
  served: Int,
  stopover: ContractId? = none,
}

// A stop that may be reachable from the arrival numbered `after`. With no stop, it stands for all
// the yards, which are only proposed one by one if the search gets as far as needing them.
data Candidate { stop: Stop?, after: Int, moves: Int, driving: Int, rank: (Int, Bool, Int) }

// A stop that has been reached. The hives may move again from the night `free_from`.
data Arrival { stop: Stop, after: Int?, moves: Int, driving: Int, haul: Haul?, free_from: Int }

pub fn find(
  season: Season,
  fleet: Fleet,
  occupancy: Occupancy,
  journey: Journey,
  strictest: Constraint = :truck_quarantine,
  outlook: Outlook = :realistic,
) -> Route? {
  Journey { hives, contracts, stopovers, not_first, leaving, deadline, .. } = journey
  cohort = season.cohorts[journey.cohort]
  search = Search {
    season,
    fleet,
    occupancy,
    cohort,
    hives,
    contracts,
    stopovers,
    not_first,
    strictest,
    outlook,
  }

  (start, served) = search.first_stop(leaving, deadline)
  Search { ..search, contracts: contracts[served..] }.run(start)
}

// The stay that the plan finds the hives in, and how many of their contracts they've served by its
// end. It may break a rule until they're `leaving`, but a new route only prolongs it within them.
fn Search.first_stop(self, leaving: Int, deadline: Int) -> (Stop, Size) {
  site = @cohort.site()
  var last = min(deadline, @last_night_for_quarantines(leaving))
  var stay_until = @cohort.rested_on(@rest_nights()), welcome_until = leaving, served = 0
  for id in @contracts {
    contract = @season.contracts[id]
    welcome = @season.welcome_nights(contract)
    if contract.orchard == site and welcome.first <= welcome_until and contract.days.last <= last {
      stay_until = max(stay_until, contract.days.last)
      welcome_until = max(welcome_until, welcome.last)
    } else if contract.days.last > @cohort.since() {
      break
    }

    served += 1
  }

  if @season.sites[site].kind is :orchard { last = min(last, welcome_until) }
  nights = Span { first: far_past, last }
  (Stop { site, nights, arrive_by: last, stay_until, served: 0 }, served)
}

// Hives that ought to leave for a quarantine that they break are never kept longer.
fn Search.last_night_for_quarantines(self, leaving: Int) -> Int {
  if leaving == far_future or not @respects(:quarantine) { return far_future }
  (yard, site) = (@cohort.yard, @cohort.site())
  if @occupancy.first_breach(@season, yard, site, leaving) is some(night) and night <= leaving {
    return leaving
  }

  @occupancy.first_clash(@season, yard, site, leaving + 1).map(night => night - 1) else far_future
}

fn Search.respects(self, constraint: Constraint) -> Bool { Int(constraint) <= Int(@strictest) }

fn Search.rest_nights(self) -> Int {
  if @respects(:rest) { @season.limits.rest_nights } else { 0 }
}

fn Search.allows_moves(self, moves: Int) -> Bool {
  not @respects(:move_limit) or moves <= @season.limits.max_moves
}

fn Search.haul(self, from: SiteId, to: SiteId, nights: Span) -> Haul {
  heeds_quarantines = @respects(:truck_quarantine)
  Haul { from, to, nights, yard: @cohort.yard, hives: @hives, heeds_quarantines }
}

// When moves or trucks are scarce most searches fail, so the quickest ways to fail come first.
fn Search.run(self, start: Stop) -> Route? {
  if @is_finish(start) { return Route {} }
  if not @allows_moves(@cohort.past.size + @fewest_moves_from(start.site, 0)) { return none }
  orchards = try @orchard_stops()
  if @respects(:trucks) and not @trucks_can_call_at(orchards) { return none }
  if @respects(:trucks) and @contracts.is_empty() and not @trucks_can_collect(start) { return none }
  (yards, stopovers) = (@yard_stops(), @stopover_stops())
  if not @has_ways_in_and_out(start, orchards, yards, stopovers) { return none }

  var arrivals = List<Arrival>(), candidates = Heap<Candidate>(), soonest_free = Map<Stop, Int>()
  var arrival = Arrival {
    stop: start,
    after: none,
    moves: @cohort.past.size,
    driving: 0,
    haul: none,
    free_from: start.stay_until,
  }

  while not @is_finish(arrival.stop) {
    arrivals.push(arrival)
    soonest_free[arrival.stop] = arrival.free_from
    served = arrival.stop.served

    // If nothing could free the hives sooner, the other ways to this contract lead nowhere new.
    if arrival.free_from == arrival.stop.stay_until and arrival.stop.stopover is none {
      candidates.retain(candidate => arrivals[candidate.after].stop.served >= served, ranks_before)
    }

    after = arrivals.size - 1

    // `first_stop` has taken every contract that the hives may stay on for from the start.
    if orchards.get(served) is some(orchard) and (after > 0 or orchard.site != start.site) {
      @propose(arrivals, after, orchard, edit candidates)
    }

    for stop in stopovers {
      if @may_stop_over(arrival, stop) {
        @propose(arrivals, after, Stop { ..stop, served }, edit candidates)
      }
    }

    fewest_moves = arrival.moves + 1 + @fewest_moves_from(@cohort.yard, served)
    if @allows_moves(fewest_moves) {
      rank = (fewest_moves, false, arrival.driving)
      Arrival { moves, driving, .. } = arrival
      candidates.push(Candidate { stop: none, after, moves, driving, rank }, ranks_before)
    }

    arrival = try @next_arrival(arrivals, yards, soonest_free, edit candidates)
  }

  var route = Route {}
  while arrival.after is some(earlier) {
    if arrival.haul is some(haul) { route.hauls.insert(0, haul) }
    if arrival.stop.stopover is some(id) { route.stopovers.push(id) }
    arrival = arrivals[earlier]
  }

  route
}

fn Search.is_finish(self, stop: Stop) -> Bool {
  stop.served == @contracts.size and stop.nights.has(far_future)
}

fn Search.openings(self, site: SiteId) -> List<Span> {
  if not @respects(:quarantine) { return [Span { first: far_past, last: far_future }] }
  @occupancy.openings(@season, @cohort.yard, site)
}

fn Search.yard_stops(self) -> List<Stop> {
  var stops = List<Stop>()
  for site: SiteId, details in @season.sites {
    if details.kind is not :yard { continue }
    for nights in @openings(site) {
      stops.push(Stop { site, nights, arrive_by: nights.last, stay_until: far_past, served: 0 })
    }
  }

  stops
}

fn Search.stopover_stops(self) -> List<Stop> {
  @stopovers.filter_map(id => {
    contract = @season.contracts[id]
    bloom = contract.days.touching_nights()
    Stop {
      site: contract.orchard,
      nights: try @nights_for(contract),
      arrive_by: bloom.first,
      stay_until: bloom.last,
      served: 0,
      stopover: id,
    }
  })
}

// Whether the stopover comes between the hives' last bloom and their next. They don't stay on for
// one where they're found, since that's no way out.
fn Search.may_stop_over(self, from: Arrival, stop: Stop) -> Bool {
  served = from.stop.served
  previous = from.stop.stopover else @contracts.get(served - 1)
  (from.after is not none or stop.site != from.stop.site)
    and (previous is not some(id) or @season.contracts[id].days.last <= stop.arrive_by)
    and (@contracts.get(served) is not some(id)
      or stop.stay_until < @season.contracts[id].days.first)
}

fn Search.has_stopover_at(self, site: SiteId) -> Bool {
  @stopovers.any(id => @season.contracts[id].orchard == site)
}

// The nights when the hives may be in the orchard, unless they're shut out of some of the bloom.
fn Search.nights_for(self, contract: Contract) -> Span? {
  openings = @openings(contract.orchard)
  opening = try openings.first_where(nights => nights.covers(contract.days.touching_nights()))
  opening.intersect(@season.welcome_nights(contract))
}

// A stop for each contract, or none if a quarantine shuts the hives out of some of a bloom.
fn Search.orchard_stops(self) -> List<Stop>? {
  var stops = List<Stop>()
  for at, id in @contracts {
    contract = @season.contracts[id]
    bloom = contract.days.touching_nights()
    nights = try @nights_for(contract)

    // Hives that come by truck also have to rest there, however early they come.
    free_from = stops.last()?.stay_until else @season.first_night()
    may_stay_on = stops.last()?.site == contract.orchard or @has_stopover_at(contract.orchard)
    rested = if may_stay_on { free_from } else { max(free_from, nights.first) + @rest_nights() + 1 }
    stops.push(Stop {
      site: contract.orchard,
      nights,
      arrive_by: bloom.first,
      stay_until: max(bloom.last, rested),
      served: at + 1,
    })
  }

  stops
}

fn Search.trucks_can_collect(self, stop: Stop) -> Bool {
  nights = Span { first: stop.stay_until, last: stop.nights.last }
  @fleet.can_call(@season, @haul(stop.site, stop.site, nights))
}

// Hives that stay on in the same orchard need no truck between its contracts.
fn Search.trucks_can_call_at(self, orchards: [Stop]) -> Bool {
  for at, stop in orchards {
    if @has_stopover_at(stop.site) { continue }
    delivery = Span { first: stop.nights.first, last: stop.arrive_by }
    collection = Span { first: stop.stay_until, last: stop.nights.last }
    for (neighbor, nights) in [(at - 1, delivery), (at + 1, collection)] {
      if orchards.get(neighbor)?.site == stop.site { continue }
      if not @fleet.can_call(@season, @haul(stop.site, stop.site, nights)) { return false }
    }
  }

  true
}

// Looks at each orchard alone, so as to fail before trying every way of wandering among the yards.
fn Search.has_ways_in_and_out(
  self,
  start: Stop,
  orchards: [Stop],
  yards: [Stop],
  stopovers: [Stop],
) -> Bool {
  for at, stop in orchards {
    previous = orchards.get(at - 1) else start
    stay_until = max(previous.stay_until, @season.first_night()) + @rest_nights() + 1
    has_way_in = @can_go(previous, stop)
      or yards.any(yard => @can_go(Stop { ..yard, stay_until }, stop))
      or stopovers.any(from => @can_go(from, stop))
    if not has_way_in { return false }

    next = orchards.get(at + 1)
    arrive_by = (next?.arrive_by else far_future) - @rest_nights() - 1
    has_way_out = (next is some(to) and @can_go(stop, to))
      or yards.any(yard => @can_go(stop, Stop { ..yard, arrive_by }))
      or stopovers.any(to => @can_go(stop, to))
    if not has_way_out { return false }
  }

  true
}

fn Search.can_go(self, from: Stop, to: Stop) -> Bool {
  open_nights = from.nights.intersect(to.nights)
  if from.site == to.site { return not open_nights.is_empty() }
  nights = open_nights.intersect(Span { first: from.stay_until, last: to.arrive_by })
  not nights.is_empty() and @earliest_night(@haul(from.site, to.site, nights)) is not none
}

fn ranks_before(one: Candidate, other: Candidate) -> Bool { one.rank < other.rank }

// Proposes going from the arrival numbered `after` to `stop`. Fewer moves rank first, then ending
// the season at home, and then less driving.
fn Search.propose(
  self,
  arrivals: [Arrival],
  after: Int,
  stop: Stop,
  edit candidates: Heap<Candidate>,
) {
  if after == 0 and @not_first.has(stop.site) { return }
  from = arrivals[after]
  drive = @season.drive_minutes(from.stop.site, stop.site) else return
  moves = if stop.site == from.stop.site { from.moves } else { from.moves + 1 }
  fewest_moves = moves + @fewest_moves_from(stop.site, stop.served)
  if not @allows_moves(fewest_moves) { return }
  driving = from.driving + drive
  ends_away = @is_finish(stop) and stop.site != @cohort.yard
  rank = (fewest_moves, ends_away, driving)
  candidates.push(Candidate { stop, after, moves, driving, rank }, ranks_before)
}

// Proposes each other yard where the hives could rest in time, and be free sooner than so far.
fn Search.propose_yards(
  self,
  arrivals: [Arrival],
  after: Int,
  yards: [Stop],
  soonest_free: Map<Stop, Int>,
  edit candidates: Heap<Candidate>,
) {
  from = arrivals[after]
  served = from.stop.served
  rest = @rest_nights()
  deadline = @contracts.get(served).map(id => @season.contracts[id].days.first - 1) else far_future
  free_from = max(from.free_from, @season.first_night()) + rest + 1
  for yard in yards {
    stop = Stop { ..yard, arrive_by: min(yard.arrive_by, deadline - rest - 1), served }
    if stop.site == from.stop.site or from.free_from > stop.arrive_by { continue }
    if free_from < (soonest_free.get(stop) else far_future) {
      @propose(arrivals, after, stop, edit candidates)
    }
  }
}

// The moves still to make, at the least, from `start` once this many contracts have been served.
fn Search.fewest_moves_from(self, start: SiteId, served: Size) -> Int {
  var site = start, moves = 0
  for at in served..@contracts.size {
    orchard = @season.contracts[@contracts[at]].orchard
    if @season.sites[site].kind is :orchard and @must_wait_in_a_yard_before(at) {
      moves += 2
    } else if orchard != site {
      moves += 1
    }

    site = orchard
  }

  if @season.sites[site].kind is :yard { moves } else { moves + 1 }
}

// Whether the hives' welcome for the contract before this one runs out before this one's begins,
// with no stopover to fill the gap.
fn Search.must_wait_in_a_yard_before(self, at: Size) -> Bool {
  if not @stopovers.is_empty() { return false }
  later = @season.contracts[@contracts[at]]
  if at == 0 { return later.orchard == @cohort.site() }
  earlier = @season.contracts[@contracts[at - 1]]
  not @season.welcome_nights(earlier).overlaps(@season.welcome_nights(later))
}

// The best candidate that can be reached, and frees the hives sooner than any better way there.
fn Search.next_arrival(
  self,
  arrivals: [Arrival],
  yards: [Stop],
  soonest_free: Map<Stop, Int>,
  edit candidates: Heap<Candidate>,
) -> Arrival? {
  loop {
    candidate = try candidates.pop(ranks_before)
    Candidate { after, moves, driving, .. } = candidate
    stop = candidate.stop else {
      @propose_yards(arrivals, after, yards, soonest_free, edit candidates)
      continue
    }

    from = arrivals[after]
    to_beat = soonest_free.get(stop) else far_future
    var free_from = max(from.free_from, stop.stay_until), haul: Haul? = none
    if stop.site == from.stop.site {
      // The hives stay on for the same orchard's next contract.
      if not from.stop.nights.overlaps(stop.nights) { continue }
    } else {
      rest = @rest_nights()
      first = max(from.free_from, stop.nights.first)
      last = min(from.stop.nights.last, stop.arrive_by)
      useful = Span { first, last: min(last, to_beat - rest - 2) }
      if useful.is_empty() or free_from >= to_beat { continue }
      wanted = @haul(from.stop.site, stop.site, useful)
      night = @earliest_night(wanted) else continue
      haul = Haul { ..wanted, nights: Span { first: night, last } }
      free_from = max(free_from, night + rest + 1)
    }

    if free_from < to_beat {
      return Arrival { stop, after, moves, driving, haul, free_from }
    }
  }
}

fn Search.earliest_night(self, haul: Haul) -> Int? {
  if @respects(:trucks) { return @fleet.earliest_night(@season, haul, @outlook) }

  // Suppose that the quickest truck is waiting there, empty.
  drive = try @season.drive_minutes(haul.from, haul.to)
  truck = try @season.trucks.min_by(truck => truck.trip_minutes(drive))
  ready = @season.first_minute()
  calendar.first_slot(@season.hours, haul.nights, ready, truck.trip_minutes(drive))?.night
}
