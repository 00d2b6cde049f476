// Finds a way through the season for some hives: from their yard to each of their contracts in
// turn, resting in yards where they have to, and at last back to a yard.
//
// It's an A* search for the fewest moves. Quarantines cut each site's nights into openings. Within
// one opening, arriving sooner never rules anything out, so only the earliest arrival is explored.
import ./calendar { Span, far_future, far_past }
import ./fleet { Fleet, Haul }
import ./occupancy { Occupancy }
import ./season { Contract, ContractId, Season, SiteId }

// What a route has to respect. A search that respects one of these respects all before it too.
pub type Constraint = night_length | rest | move_limit | quarantine | trucks

// The contracts are in order of date, and don't overlap.
pub data Journey { yard: SiteId, hives: Int, contracts: List<ContractId> }

data Search {
  season: read Season,
  fleet: read Fleet,
  occupancy: read Occupancy,
  journey: read Journey,
  strictest: Constraint,
}

// An opening at a site. By then the hives have been delivered to `served` of their contracts.
data Stop { site: SiteId, nights: Span, arrive_by: Int, stay_until: Int, served: Int }

// A stop that may be reachable from the arrival numbered `after`.
data Candidate { stop: Stop, after: Int, moves: Int, driving: Int, rank: (Int, Bool, Int) }

// A stop that has been reached. The hives may move again from the night `free_from`.
data Arrival { stop: Stop, after: Int?, moves: Int, driving: Int, haul: Haul?, free_from: Int }

// Returns the hauls in order. Each one's nights begin with the first on which it can be made.
pub fn find(
  season: Season,
  fleet: Fleet,
  occupancy: Occupancy,
  journey: Journey,
  strictest: Constraint = :trucks,
) -> List<Haul>? {
  Search { season, fleet, occupancy, journey, strictest }.run()
}

fn Search.respects(self, constraint: Constraint) -> Bool { Int(constraint) <= Int(@strictest) }

fn Search.rest_nights(self) -> Int {
  if @respects(:rest) { @season.limits.rest_nights } else { 0 }
}

fn Search.run(self) -> List<Haul>? {
  orchards = try @orchard_stops()
  yards = @yard_stops()
  if not @has_ways_in_and_out(orchards, yards) { return none }
  home = yards.first_where(stop => stop.site == @journey.yard and stop.nights.has(far_past))
    else panic("hives may start in their own yard")

  var arrivals = List<Arrival>(), candidates = Heap<Candidate>(), soonest_free = Map<Stop, Int>()
  var arrival = Arrival {
    stop: home,
    after: none,
    moves: 0,
    driving: 0,
    haul: none,
    free_from: far_past,
  }

  while not @is_finish(arrival.stop) {
    arrivals.push(arrival)
    soonest_free[arrival.stop] = arrival.free_from
    served = arrival.stop.served
    if orchards.get(served) is some(orchard) { @propose(arrivals, orchard, edit candidates) }
    deadline = orchards.get(served)?.arrive_by else far_future
    for yard in yards {
      arrive_by = min(yard.arrive_by, deadline - @rest_nights() - 1)
      if yard.site != arrival.stop.site and arrival.free_from <= arrive_by {
        @propose(arrivals, Stop { ..yard, arrive_by, served }, edit candidates)
      }
    }

    arrival = try @next_arrival(arrivals, soonest_free, edit candidates)
  }

  var hauls = List<Haul>()
  while arrival.after is some(earlier) {
    if arrival.haul is some(haul) { hauls.push(haul) }
    arrival = arrivals[earlier]
  }

  hauls.reversed()
}

fn Search.is_finish(self, stop: Stop) -> Bool {
  stop.served == @journey.contracts.size and stop.nights.has(far_future)
}

fn Search.openings(self, site: SiteId) -> List<Span> {
  if not @respects(:quarantine) { return [Span { first: far_past, last: far_future }] }
  @occupancy.openings(@season, @journey.yard, site)
}

fn Search.yard_stops(self) -> List<Stop> {
  var stops = List<Stop>()
  for site: SiteId, details in @season.sites {
    if details.kind is not :yard { continue }
    for nights in @openings(site) {
      stops.push(Stop { site, nights, arrive_by: nights.last, stay_until: far_past, served: 0 })
    }
  }

  stops
}

// A stop for each contract, or none if a quarantine shuts the hives out of some of a bloom.
fn Search.orchard_stops(self) -> List<Stop>? {
  var stops = List<Stop>()
  for at, id in @journey.contracts {
    contract = @season.contracts[id]
    bloom = contract.days.touching_nights()
    openings = @openings(contract.orchard)
    opening = try openings.first_where(nights => nights.covers(bloom))
    nights = opening.intersect(@season.welcome_nights(contract))
    stops.push(Stop {
      site: contract.orchard,
      nights,
      arrive_by: bloom.first,
      stay_until: bloom.last,
      served: at + 1,
    })
  }

  stops
}

// Looks at each orchard alone. When trucks are scarce most searches fail, and this fails them
// before they've tried every way of wandering among the yards.
fn Search.has_ways_in_and_out(self, orchards: [Stop], yards: [Stop]) -> Bool {
  for at, stop in orchards {
    delivery = Span { first: stop.nights.first, last: stop.arrive_by }
    collection = Span { first: stop.stay_until, last: stop.nights.last }
    origins = orchards[..at].last_items(1) + yards
    destinations = orchards[at + 1..].first_items(1) + yards
    if not origins.any(from => @can_go(from.site, stop.site, delivery)) { return false }
    if not destinations.any(to => @can_go(stop.site, to.site, collection)) { return false }
  }

  true
}

fn Search.can_go(self, from: SiteId, to: SiteId, nights: Span) -> Bool {
  from == to or @earliest_night(Haul { from, to, nights, hives: @journey.hives }) is not none
}

fn ranks_before(one: Candidate, other: Candidate) -> Bool { one.rank < other.rank }

// Proposes going from the latest arrival to `stop`. Fewer moves rank first, then ending the season
// at home, and then less driving.
fn Search.propose(self, arrivals: [Arrival], stop: Stop, edit candidates: Heap<Candidate>) {
  after = arrivals.size - 1
  from = arrivals[after]
  drive = @season.drive_minutes(from.stop.site, stop.site) else return
  moves = if stop.site == from.stop.site { from.moves } else { from.moves + 1 }
  fewest_moves = moves + @fewest_moves_after(stop)
  if @respects(:move_limit) and fewest_moves > @season.limits.max_moves { return }
  driving = from.driving + drive
  ends_away = @is_finish(stop) and stop.site != @journey.yard
  rank = (fewest_moves, ends_away, driving)
  candidates.push(Candidate { stop, after, moves, driving, rank }, ranks_before)
}

fn Search.fewest_moves_after(self, stop: Stop) -> Int {
  var site = stop.site, moves = 0
  for id in @journey.contracts[stop.served..] {
    orchard = @season.contracts[id].orchard
    if orchard != site { moves += 1 }
    site = orchard
  }

  if @season.sites[site].kind is :yard { moves } else { moves + 1 }
}

// The best candidate that can be reached, and frees the hives sooner than any better way there.
fn Search.next_arrival(
  self,
  arrivals: [Arrival],
  soonest_free: Map<Stop, Int>,
  edit candidates: Heap<Candidate>,
) -> Arrival? {
  loop {
    Candidate { stop, after, moves, driving, .. } = try candidates.pop(ranks_before)
    from = arrivals[after]
    to_beat = soonest_free.get(stop) else far_future
    var free_from = max(from.free_from, stop.stay_until), haul: Haul? = none
    if stop.site == from.stop.site {
      // The hives stay on for the same orchard's next contract.
      if not from.stop.nights.overlaps(stop.nights) { continue }
    } else {
      rest = @rest_nights()
      first = max(from.free_from, stop.nights.first)
      last = min(from.stop.nights.last, stop.arrive_by)
      useful = Span { first, last: min(last, to_beat - rest - 2) }
      if useful.is_empty() or free_from >= to_beat { continue }
      wanted = Haul { from: from.stop.site, to: stop.site, nights: useful, hives: @journey.hives }
      night = @earliest_night(wanted) else continue
      haul = Haul { ..wanted, nights: Span { first: night, last } }
      free_from = max(free_from, night + rest + 1)
    }

    if free_from < to_beat {
      return Arrival { stop, after, moves, driving, haul, free_from }
    }
  }
}

fn Search.earliest_night(self, haul: Haul) -> Int? {
  if @respects(:trucks) { return @fleet.earliest_offer(@season, haul)?.night }

  // Suppose that the quickest truck is waiting there, empty.
  drive = try @season.drive_minutes(haul.from, haul.to)
  truck = try @season.trucks.min_by(truck => truck.trip_minutes(drive))
  ready = @season.first_minute()
  calendar.first_slot(@season.hours, haul.nights, ready, truck.trip_minutes(drive))?.night
}
