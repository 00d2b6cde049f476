// Books trucks for some of a group's hives, on a new route that takes the place of their old one.
//
// With no downtime, that's just finding the best route and booking its hauls. But a truck sits out
// its downtime wherever its last run left it, so one haul can make or spoil another. The route
// search looks at hauls one by one and can't see that. Three things here make up for it:
//
// - `book_best_route` first hopes that a route's hauls will leave the trucks where they're needed.
// - `book` tries other ways out, if the nearest wouldn't bring a truck that other loads count on.
// - `with_reserved_delivery` shows the search what a delivery would do for its truck's later runs.
import ./calendar { Span, far_future, far_past }
import ./fleet { Fleet, Haul, Offer, Outlook, Ticket }
import ./groups { Group, by_date }
import ./occupancy { Occupancy }
import ./routes { Journey, Route }
import ./season { ContractId, Season }

// One group of a draft, and all that its hives have to fit in with.
pub data Booker {
  season: read Season,
  fleet: read Fleet,
  occupancy: read Occupancy,
  shortfalls: read SideTable<ContractId, Int>,
  group: read Group,
}

// The fleet as it would be if this many of the group's hives had these contracts and tickets.
pub data Booking { hives: Int, contracts: List<ContractId>, tickets: List<Ticket>, fleet: Fleet }

// For as many of the journey's hives as can make it together.
pub fn Booker.largest(self, journey: Journey) -> Booking? {
  largest_truck = try @season.trucks.max_by(truck => truck.capacity)
  most = min(journey.hives, largest_truck.capacity)
  if most == 0 { return none }
  if @book(journey, most) is some(whole) { return whole }

  var best = try @book(journey, 1), too_many = most
  while too_many - best.hives > 1 {
    hives = (best.hives + too_many) / 2
    if @book(journey, hives) is some(larger) { best = larger } else { too_many = hives }
  }

  best
}

// The largest booking that goes by way of the most important stopovers that will do.
pub fn Booker.by_way_of(self, journey: Journey, stopovers: [ContractId]) -> Booking? {
  best = try @largest(try @with_stopovers(journey, stopovers))
  added = best.contracts.filter(id => not journey.contracts.has(id))
  least = added.map(id => Int(id)).max() else return best
  @by_way_of(journey, stopovers.filter(id => Int(id) < least)) else best
}

// The first night on which one of the hives could leave, if that's sooner than it does. Nights
// before `ready` aren't tried.
pub fn Booker.soonest_way_out(self, ready: Int, stopovers: [ContractId]) -> Int? {
  if @group.hives == 0 { return none }
  var soonest: Int? = none, deadline = @group.leaving() - 1
  while deadline >= ready {
    journey = @group.journey_by(deadline)
    booking =
      @book(journey, 1) else @book(@with_stopovers(journey, stopovers) else break, 1) else break
    soonest = booking.tickets[0].night
    deadline = booking.tickets[0].night - 1
  }

  soonest
}

// The journey with those of the contracts that it could take on, if there are any.
fn Booker.with_stopovers(self, journey: Journey, offered: [ContractId]) -> Journey? {
  stopovers = offered.filter(id => {
    contract = @season.contracts[id]
    not @season.has_begun(contract)
      and @shortfalls[id] > 0
      and journey.contracts.all(own => not @season.contracts[own].days.overlaps(contract.days))
  })

  if stopovers.is_empty() { none } else { Journey { ..journey, stopovers } }
}

// A delivery just before a truck's downtime can let its next loads start sooner, and so leave time
// to collect the hives again. So for idle hives with one contract to go to, this reserves each such
// delivery in turn, and looks for a route with the trucks as they'd then be.
pub fn Booker.with_reserved_delivery(self, journey: Journey) -> Booking? {
  [id] = journey.contracts else return none
  if journey.hives == 0 or not @group.tickets.is_empty() { return none }
  contract = @season.contracts[id]
  welcome = @season.welcome_nights(contract)
  nights = Span { first: welcome.first, last: contract.days.first - 1 }
  gaps = @fleet.gaps_before_delays(@season, nights, welcome.last)

  // It's no use unless only the trucks are in the way.
  if gaps.is_empty() or routes.find(@season, @fleet, @occupancy, journey, :quarantine) is none {
    return none
  }

  from = @group.site(@season)
  delivery = Haul { from, to: contract.orchard, nights, yard: @group.yard, hives: 0 }
  for gap in gaps {
    (fleet, reservation) = @fleet.with_reservation(@season, delivery, gap) else continue
    var booking = Booker { ..self, fleet }.largest(journey) else continue
    booking.fleet.release(@season, reservation)
    if not booking.fleet.has_stranded_runs(@season) { return booking }
  }

  none
}

// What came of looking for a route and booking it.
type Outcome = booked(Booking) | unbookable(Route) | no_route

// For exactly this many hives. If their new trips have to bring a truck and the best route can't be
// booked, its first stop is ruled out and the next best is tried, until no route is left.
fn Booker.book(self, wanted: Journey, hives: Int) -> Booking? {
  stopovers = wanted.stopovers.filter(id => @shortfalls[id] >= hives)
  var journey = Journey { ..wanted, hives, stopovers }
  loop {
    match take @book_best_route(journey) {
      :booked(booking) => return booking
      :unbookable(route) if @must_bring_a_truck(journey) =>
        journey.not_first.push(route.hauls[0].to)
      :unbookable(_) | :no_route => return none
    }
  }
}

// Whether the hives have to leave, and other loads count on their old trips to bring a truck.
fn Booker.must_bring_a_truck(self, journey: Journey) -> Bool {
  journey.deadline < far_future
    and @fleet.without(@season, @group.tickets, journey.hives).has_stranded_runs(@season)
}

// Hoping rules nothing out, so a realistic search is only needed if the hope turns out to be false.
fn Booker.book_best_route(self, journey: Journey) -> Outcome {
  hoped = @find_and_book(journey, :hopeful)
  if hoped is not :unbookable(_) { return hoped }
  realistic = @find_and_book(journey, :realistic)
  if realistic is :no_route { hoped } else { realistic }
}

fn Booker.find_and_book(self, journey: Journey, outlook: Outlook) -> Outcome {
  var fleet = @fleet.without(@season, @group.tickets, journey.hives)
  route = routes.find(@season, fleet, @occupancy, journey, outlook: outlook) else return :no_route
  tickets = book_hauls(@season, edit fleet, route.hauls) else return :unbookable(route)
  contracts = by_date(@season, journey.contracts + route.stopovers)
  :booked(Booking { hives: journey.hives, contracts, tickets, fleet })
}

// If this is none, the fleet is of no more use.
fn book_hauls(season: Season, edit fleet: Fleet, hauls: [Haul]) -> List<Ticket>? {
  // Booking the last haul first shows how long each earlier one can be put off.
  var tickets = List<Ticket>(), last = far_future
  for at, routed in reverse hauls {
    haul = Haul { ..routed, nights: routed.nights.intersect(Span { first: far_past, last }) }
    offer = try preferred_offer(season, fleet, haul, hauls[..at])
    tickets.push(fleet.book(season, haul, offer))
    last = offer.night - season.limits.rest_nights - 1
  }

  if fleet.has_stranded_runs(season) { none } else { tickets.reversed() }
}

// Hives take a truck that needs the trip before its downtime, or else join a run that's going
// anyway. `earlier` are their hauls before this one, which are still to be booked.
fn preferred_offer(season: Season, fleet: Fleet, haul: Haul, earlier: [Haul]) -> Offer? {
  for gap in fleet.gaps_to_fill(season, earlier) {
    offer = best_timed(season, haul, wanted => fleet.offer_in(season, wanted, earlier, gap))
    if offer is not none { return offer }
  }

  fleet.shared_offer(season, haul)
    else best_timed(season, haul, wanted => fleet.earliest_offer(season, wanted, earlier))
}

// Hives spend as few idle days in orchards as they can.
fn best_timed(season: Season, haul: Haul, earliest_offer: fn(Haul) -> Offer?) -> Offer? {
  if season.sites[haul.from].kind is :orchard or season.sites[haul.to].kind is :yard {
    return earliest_offer(haul)
  }

  for night in reverse haul.nights.first..haul.nights.last + 1 {
    offer = earliest_offer(Haul { ..haul, nights: Span.only(night) })
    if offer is not none { return offer }
  }

  none
}
