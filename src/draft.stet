// A plan that's being made. Each step sends some hives to one more contract, or moves them out of
// where they stand sooner.
import ./calendar { Span, far_future, far_past }
import ./fleet { Fleet, Haul, Offer, Outlook, Ticket }
import ./groups { Group, by_date }
import ./occupancy { Occupancy }
import ./routes { Journey }
import ./season { ContractId, Season, SiteId }

pub type Draft {
  pub readonly groups: List<Group>,
  pub readonly fleet: Fleet,
  pub readonly occupancy: Occupancy,
  shortfalls: SideTable<ContractId, Int>,
}

// The fleet as it would be if some hives made this journey in place of their old one.
data Rebooking { journey: Journey, fleet: Fleet, tickets: List<Ticket> }

// The groups have every hive between them, and no tickets.
pub fn Draft.new(season: Season, take groups: List<Group>) -> Draft {
  var draft = Draft {
    groups: [],
    fleet: Fleet(season),
    occupancy: Occupancy(season),
    shortfalls: SideTable<ContractId, Int>.filled_by(
      season.contracts,
      contract => Int(contract.hives),
    ),
  }

  for group in take groups { draft.add(season, group) }
  draft
}

pub fn Draft.spare_trucks(edit self) { @fleet.spare_trucks() }

// How many more hives the contract needs.
pub fn Draft.shortfall(self, contract: ContractId) -> Int { @shortfalls[contract] }

// Sends as many of a group's hives as the contract needs and one truck can take, and returns
// whether any went. Their whole season is routed afresh, by way of some of `stopovers` if there's
// no other way. No group changes its position.
pub fn Draft.send_load(
  edit self,
  season: Season,
  position: Size,
  contract: ContractId,
  stopovers: [ContractId] = [],
) -> Bool {
  group = @groups[position]
  if group.has_missed(season, contract) { return false }
  most = min(group.hives, @shortfall(contract))
  journey = group.journey_with(season, contract, most)
  if most == 0 or not group.stays_through(season, contract) {
    return @move_on(season, position, journey, stopovers)
      or @deliver_first(season, position, journey)
  }

  @reroute(season, position, Rebooking { journey, fleet: @fleet, tickets: group.tickets })
  true
}

// A delivery just before a truck's downtime can let its next loads start sooner, and so leave time
// to collect the hives again. The search can't see that, so this books the run empty and asks
// again.
fn Draft.deliver_first(edit self, season: Season, position: Size, journey: Journey) -> Bool {
  group = @groups[position]
  [id] = journey.contracts else return false
  if journey.hives == 0 or not group.tickets.is_empty() { return false }
  contract = season.contracts[id]
  welcome = season.welcome_nights(contract)
  nights = Span { first: welcome.first, last: contract.days.first - 1 }
  from = season.cohorts[group.cohort].site()
  haul = Haul { from, to: contract.orchard, nights, yard: group.yard, hives: 0 }
  gaps = @fleet.gaps_before_delays(season, nights, welcome.last)

  // It's no use unless only the trucks are in the way.
  if gaps.is_empty() or routes.find(season, @fleet, @occupancy, journey, :quarantine) is none {
    return false
  }

  for gap in gaps {
    offer = @fleet.offer_in(season, haul, [], gap) else continue
    var trial = copy self
    empty_run = trial.fleet.book(season, haul, offer)
    var rebooking = trial.largest_rebooking(season, group, journey) else continue
    rebooking.fleet.cancel(season, empty_run, 0)
    if rebooking.fleet.has_stranded_runs(season) { continue }
    @reroute(season, position, rebooking)
    return true
  }

  false
}

// Has as many of a group's hives as one truck can take leave where they stand by this night, and
// returns whether any could. They keep their contracts, and take on some of `stopovers` if there's
// no other way. No group changes its position.
pub fn Draft.move_out(
  edit self,
  season: Season,
  position: Size,
  deadline: Int,
  stopovers: [ContractId] = [],
) -> Bool {
  @move_on(season, position, @groups[position].journey_by(deadline), stopovers)
}

// The same, but they give up every contract whose bloom isn't over.
pub fn Draft.evict(edit self, season: Season, position: Size, deadline: Int) -> Bool {
  group = @groups[position]
  contracts = group.contracts.filter(id => season.contracts[id].days.last <= season.from_night)
  journey = Journey { ..group.journey_by(deadline), contracts }
  @move_on(season, position, journey, season.contract_ids())
}

fn Draft.move_on(
  edit self,
  season: Season,
  position: Size,
  journey: Journey,
  stopovers: [ContractId],
) -> Bool {
  group = @groups[position]
  rebooking = @largest_rebooking(season, group, journey)
    else @rebooking_by_way_of(season, group, journey, stopovers)
    else return false
  @reroute(season, position, rebooking)
  true
}

// The first night on which one of a group's hives could leave, if that's sooner than it does.
// Nights before `ready` aren't tried.
pub fn Draft.soonest_way_out(
  self,
  season: Season,
  position: Size,
  ready: Int,
  stopovers: [ContractId],
) -> Int? {
  group = @groups[position]
  if group.hives == 0 { return none }
  var soonest: Int? = none, deadline = group.leaving() - 1
  while deadline >= ready {
    journey = group.journey_by(deadline)
    rebooking = @rebook(season, group, journey, 1)
      else @rebook(season, group, @with_stopovers(season, journey, stopovers) else break, 1)
      else break
    soonest = rebooking.tickets[0].night
    deadline = rebooking.tickets[0].night - 1
  }

  soonest
}

// The journey with those of the contracts that it could take on, if there are any.
fn Draft.with_stopovers(self, season: Season, journey: Journey, offered: [ContractId]) -> Journey? {
  stopovers = offered.filter(id => {
    contract = season.contracts[id]
    not season.has_begun(contract)
      and @shortfall(id) > 0
      and journey.contracts.all(own => not season.contracts[own].days.overlaps(contract.days))
  })

  if stopovers.is_empty() { none } else { Journey { ..journey, stopovers } }
}

// Uses the most important stopovers that will do.
fn Draft.rebooking_by_way_of(
  self,
  season: Season,
  group: Group,
  journey: Journey,
  stopovers: [ContractId],
) -> Rebooking? {
  best = try @largest_rebooking(season, group, try @with_stopovers(season, journey, stopovers))
  added = best.journey.contracts.filter(id => not journey.contracts.has(id))
  least = added.map(id => Int(id)).max() else return best
  @rebooking_by_way_of(season, group, journey, stopovers.filter(id => Int(id) < least)) else best
}

fn Draft.reroute(edit self, season: Season, position: Size, take rebooking: Rebooking) {
  Rebooking { journey, fleet, tickets } = take rebooking
  group = @groups[position]
  @fleet = fleet
  @count(season, group, -journey.hives)
  @groups[position].hives -= journey.hives
  @add(season, Group { ..group, hives: journey.hives, contracts: journey.contracts, tickets })
}

// The fleet as it would be if this many of the group's hives gave up their trips.
pub fn Draft.fleet_without(self, season: Season, group: Group, hives: Int) -> Fleet {
  var fleet = @fleet
  for ticket in group.tickets { fleet.cancel(season, ticket, hives) }
  fleet
}

pub fn Draft.drop_empty_groups(edit self) { @groups.retain(group => group.hives > 0) }

fn Draft.add(edit self, season: Season, take group: Group) {
  @count(season, group, group.hives)
  @groups.push(group)
}

// Counts this many hives at the group's sites and toward its contracts, or discounts them.
fn Draft.count(edit self, season: Season, group: Group, hives: Int) {
  @occupancy.add(group.yard, group.stays(season), hives)
  for contract in group.contracts { @shortfalls[contract] -= hives }
}

// For as many of the journey's hives as can make it together.
fn Draft.largest_rebooking(self, season: Season, group: Group, journey: Journey) -> Rebooking? {
  largest_truck = try season.trucks.max_by(truck => truck.capacity)
  most = min(journey.hives, largest_truck.capacity)
  if most == 0 { return none }
  if @rebook(season, group, journey, most) is some(whole) { return whole }

  var best = try @rebook(season, group, journey, 1), too_many = most
  while too_many - best.journey.hives > 1 {
    hives = (best.journey.hives + too_many) / 2
    if @rebook(season, group, journey, hives) is some(larger) {
      best = larger
    } else {
      too_many = hives
    }
  }

  best
}

// If other loads count on the trips of hives that have to leave, the nearest way out may not bring
// the truck where it's needed. Then the other ways are tried in turn.
fn Draft.rebook(self, season: Season, group: Group, wanted: Journey, hives: Int) -> Rebooking? {
  stopovers = wanted.stopovers.filter(id => @shortfall(id) >= hives)
  var journey = Journey { ..wanted, hives, stopovers }
  loop {
    var tried: SiteId? = none

    // A route's hauls are looked for one by one, but they change where a truck sits out its
    // downtime. So the first try hopes that they'll leave it in the right place, and the second
    // doesn't.
    for outlook in [Outlook.hopeful, :realistic] {
      var fleet = @fleet_without(season, group, hives)
      route = routes.find(season, fleet, @occupancy, journey, outlook: outlook) else break
      if journey.deadline < far_future and fleet.has_stranded_runs(season) {
        tried = route.hauls.first()?.to
      }

      tickets = book_route(season, edit fleet, route.hauls) else continue
      journey.contracts = by_date(season, journey.contracts + route.stopovers)
      return Rebooking { journey, fleet, tickets }
    }

    journey.not_first.push(try tried)
  }
}

// If this is none, the fleet is of no more use.
fn book_route(season: Season, edit fleet: Fleet, hauls: [Haul]) -> List<Ticket>? {
  // Booking the last haul first shows how long each earlier one can be put off.
  var tickets = List<Ticket>(), last = far_future
  for at, routed in reverse hauls {
    haul = Haul { ..routed, nights: routed.nights.intersect(Span { first: far_past, last }) }
    offer = try preferred_offer(season, fleet, haul, hauls[..at])
    tickets.push(fleet.book(season, haul, offer))
    last = offer.night - season.limits.rest_nights - 1
  }

  if fleet.has_stranded_runs(season) { none } else { tickets.reversed() }
}

// Hives take a truck that needs the trip before its downtime, or else join a run that's going
// anyway. `earlier` are their hauls before this one, which are still to be booked.
fn preferred_offer(season: Season, fleet: Fleet, haul: Haul, earlier: [Haul]) -> Offer? {
  for gap in fleet.gaps_to_fill(season, earlier) {
    offer = best_timed(season, haul, wanted => fleet.offer_in(season, wanted, earlier, gap))
    if offer is not none { return offer }
  }

  fleet.shared_offer(season, haul)
    else best_timed(season, haul, wanted => fleet.earliest_offer(season, wanted, earlier))
}

// Hives spend as few idle days in orchards as they can.
fn best_timed(season: Season, haul: Haul, earliest_offer: fn(Haul) -> Offer?) -> Offer? {
  if season.sites[haul.from].kind is :orchard or season.sites[haul.to].kind is :yard {
    return earliest_offer(haul)
  }

  for night in reverse haul.nights.first..haul.nights.last + 1 {
    offer = earliest_offer(Haul { ..haul, nights: Span.only(night) })
    if offer is not none { return offer }
  }

  none
}
