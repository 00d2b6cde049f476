// Lists where a journey's hives may be and on which nights, and refuses journeys that plainly can't
// be made before they're searched.
part of routes

// An opening at a site. By then the hives have been delivered to `served` of the contracts ahead.
// No route lets them leave before the night `stay_until`.
data Stop {
  site: SiteId,
  nights: Span,
  arrive_by: Int,
  stay_until: Int,
  served: Int = 0,
  stopover: ContractId? = none,
}

// `orchards` has one for each contract ahead.
data Stops { start: Stop, orchards: List<Stop>, yards: List<Stop>, stopovers: List<Stop> }

// The stay that the plan finds the hives in, and how many of their contracts they've served by its
// end. It may break a rule until they're `leaving`, but a new route only prolongs it within them.
fn first_stop(
  season: Season,
  occupancy: Occupancy,
  journey: Journey,
  strictest: Constraint,
) -> (Stop, Size) {
  cohort = season.cohorts[journey.cohort]
  site = cohort.site()
  var last = journey.deadline
  if strictest.includes(:quarantine) {
    last = min(last, last_night_for_quarantines(season, occupancy, cohort, journey.leaving))
  }

  var stay_until = cohort.rested_on(strictest.rest_nights(season))
  var welcome_until = journey.leaving, served = 0
  for id in journey.contracts {
    contract = season.contracts[id]
    welcome = season.welcome_nights(contract)
    if contract.orchard == site and welcome.first <= welcome_until and contract.days.last <= last {
      stay_until = max(stay_until, contract.days.last)
      welcome_until = max(welcome_until, welcome.last)
    } else if contract.days.last > cohort.since() {
      break
    }

    served += 1
  }

  if season.sites[site].kind is :orchard { last = min(last, welcome_until) }
  (Stop { site, nights: Span { first: far_past, last }, arrive_by: last, stay_until }, served)
}

// Hives that ought to leave for a quarantine that they break are never kept longer.
fn last_night_for_quarantines(
  season: Season,
  occupancy: Occupancy,
  cohort: Cohort,
  leaving: Int,
) -> Int {
  if leaving == far_future { return far_future }
  (yard, site) = (cohort.yard, cohort.site())
  if occupancy.first_breach(season, yard, site, leaving) is some(night) and night <= leaving {
    return leaving
  }

  occupancy.first_clash(season, yard, site, leaving + 1).map(night => night - 1) else far_future
}

fn Search.openings(self, site: SiteId) -> List<Span> {
  if not @respects(:quarantine) { return [Span { first: far_past, last: far_future }] }
  @occupancy.openings(@season, @cohort.yard, site)
}

fn Search.yard_stops(self) -> List<Stop> {
  var stops = List<Stop>()
  for site: SiteId, details in @season.sites {
    if details.kind is not :yard { continue }
    for nights in @openings(site) {
      stops.push(Stop { site, nights, arrive_by: nights.last, stay_until: far_past })
    }
  }

  stops
}

// The stop for a contract, or none if a quarantine shuts the hives out of some of its bloom.
fn Search.bloom_stop(self, id: ContractId) -> Stop? {
  contract = @season.contracts[id]
  bloom = contract.days.touching_nights()
  openings = @openings(contract.orchard)
  opening = try openings.first_where(nights => nights.covers(bloom))
  nights = opening.intersect(@season.welcome_nights(contract))
  Stop { site: contract.orchard, nights, arrive_by: bloom.first, stay_until: bloom.last }
}

fn Search.stopover_stops(self) -> List<Stop> {
  @journey.stopovers.filter_map(id => Stop { ..(try @bloom_stop(id)), stopover: id })
}

// This is none unless every contract ahead has a stop.
fn Search.orchard_stops(self) -> List<Stop>? {
  var stops = List<Stop>()
  for at, id in @ahead {
    stop = try @bloom_stop(id)
    var free_from = stops.last()?.stay_until else @season.first_night()

    // Hives that come by truck also have to rest there, however early they come.
    if not @may_stay_on(stop.site, stops.last()?.site) {
      free_from = max(free_from, stop.nights.first) + @rest_nights() + 1
    }

    stops.push(Stop { ..stop, stay_until: max(stop.stay_until, free_from), served: at + 1 })
  }

  stops
}

// Whether the hives might need no trip between a contract in this orchard and the bloom that they
// serve just before or after it. That bloom is either their contract at `neighbor`, or a stopover.
fn Search.may_stay_on(self, orchard: SiteId, neighbor: SiteId?) -> Bool {
  neighbor == orchard or @journey.stopovers.any(id => @season.contracts[id].orchard == orchard)
}

// The stops, or none if a quick look shows that no route joins them. When moves or trucks are
// scarce most searches fail, so the quickest ways to fail come first.
fn Search.stops_worth_searching(self, start: Stop) -> Stops? {
  if not @allows_moves(@cohort.past.size + @fewest_moves_from(start.site, 0)) { return none }
  orchards = try @orchard_stops()
  if @respects(:trucks) and not @trucks_can_call(start, orchards) { return none }
  stops = Stops { start, orchards, yards: @yard_stops(), stopovers: @stopover_stops() }
  if @has_ways_in_and_out(stops) { stops } else { none }
}

// Whether some truck has time at each orchard where the hives are sure to need one. With no
// contracts ahead, that's where they stand.
fn Search.trucks_can_call(self, start: Stop, orchards: [Stop]) -> Bool {
  if orchards.is_empty() { return @can_collect(start) }
  every at, stop in orchards {
    (@may_stay_on(stop.site, orchards.get(at - 1)?.site) or @can_deliver(stop))
      and (@may_stay_on(stop.site, orchards.get(at + 1)?.site) or @can_collect(stop))
  }
}

fn Search.can_deliver(self, stop: Stop) -> Bool {
  nights = Span { first: stop.nights.first, last: stop.arrive_by }
  @fleet.can_call(@season, @haul(stop.site, stop.site, nights))
}

fn Search.can_collect(self, stop: Stop) -> Bool {
  nights = Span { first: stop.stay_until, last: stop.nights.last }
  @fleet.can_call(@season, @haul(stop.site, stop.site, nights))
}

// Looks at each orchard alone, so as to fail before trying every way of wandering among the yards.
// Hives come and go by way of their neighboring contract, a yard or a stopover.
fn Search.has_ways_in_and_out(self, stops: Stops) -> Bool {
  Stops { start, orchards, yards, stopovers } = stops
  for at, stop in orchards {
    previous = orchards.get(at - 1) else start
    stay_until = max(previous.stay_until, @season.first_night()) + @rest_nights() + 1
    has_way_in = @can_go(previous, stop)
      or yards.any(yard => @can_go(Stop { ..yard, stay_until }, stop))
      or stopovers.any(from => @can_go(from, stop))
    if not has_way_in { return false }

    next = orchards.get(at + 1)
    arrive_by = (next?.arrive_by else far_future) - @rest_nights() - 1
    has_way_out = (next is some(to) and @can_go(stop, to))
      or yards.any(yard => @can_go(stop, Stop { ..yard, arrive_by }))
      or stopovers.any(to => @can_go(stop, to))
    if not has_way_out { return false }
  }

  true
}

fn Search.can_go(self, from: Stop, to: Stop) -> Bool {
  open_nights = from.nights.intersect(to.nights)
  if from.site == to.site { return not open_nights.is_empty() }
  nights = open_nights.intersect(Span { first: from.stay_until, last: to.arrive_by })
  not nights.is_empty() and @earliest_night(@haul(from.site, to.site, nights)) is not none
}
