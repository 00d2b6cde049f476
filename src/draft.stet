// A plan that's being made. Each step sends some hives to one more contract, or moves them out of
// where they stand sooner.
import ./calendar { Span, far_future, far_past, last_writable_day }
import ./fleet { Fleet, Haul, Offer, Ticket }
import ./occupancy { Occupancy }
import ./plan { Lot, Plan, Stay }
import ./routes { Journey }
import ./season { CohortId, ContractId, HiveRange, Season, SiteId }

// Hives of one cohort with the same contracts and tickets, both in order of date.
pub data Group {
  cohort: CohortId,
  yard: SiteId,
  hives: Int,
  contracts: List<ContractId>,
  tickets: List<Ticket>,
  stuck_until: Int = far_past,  // an earlier draft didn't get them out before this night
}

// The hives of one cohort that a replan treats alike, when it decides who has to leave.
pub data Party { cohort: CohortId, stuck_until: Int = far_past }

pub fn Group.party(self) -> Party { Party { cohort: @cohort, stuck_until: @stuck_until } }

pub type Draft {
  pub readonly groups: List<Group>,
  pub readonly fleet: Fleet,
  pub readonly occupancy: Occupancy,
  sent: SideTable<ContractId, Int>,
}

// A group for each cohort, with no contracts or tickets.
pub fn whole_cohorts(season: Season) -> List<Group> {
  var groups = List<Group>()
  for cohort: CohortId, details in season.cohorts {
    groups.push(Group {
      cohort,
      yard: details.yard,
      hives: details.hives(),
      contracts: [],
      tickets: [],
    })
  }

  groups
}

// The same hives, with one group for each set of groups that are alike.
pub fn merged(groups: [Group]) -> List<Group> {
  groups
    .group_by(group => Group { ..group, hives: 0 })
    .map((alike, members) => Group { ..alike, hives: members.sum(group => group.hives) })
}

// The fleet as it would be if some hives made this journey in place of their old one.
data Rebooking { journey: Journey, fleet: Fleet, tickets: List<Ticket> }

// Every hive stays where it is, with no contract.
pub fn Draft.new(season: Season) -> Draft { Draft.of(season, whole_cohorts(season)) }

// The groups have every hive between them, and no tickets.
pub fn Draft.of(season: Season, take groups: List<Group>) -> Draft {
  var draft = Draft {
    groups: [],
    fleet: Fleet(season),
    occupancy: Occupancy(season),
    sent: SideTable<ContractId, Int>.filled(season.contracts, 0),
  }

  for group in take groups { draft.add(season, group) }
  draft
}

pub fn Draft.spare_trucks(edit self) { @fleet.spare_trucks() }

pub fn Draft.shortfall(self, season: Season, contract: ContractId) -> Int {
  season.contracts[contract].hives - @sent[contract]
}

// A contract of this group's that shares a day with `contract`.
pub fn Group.clash(self, season: Season, contract: ContractId) -> ContractId? {
  @contracts.first_where(
    own => season.contracts[own].days.overlaps(season.contracts[contract].days)
  )
}

pub fn Group.journey_with(self, season: Season, contract: ContractId, hives: Int) -> Journey {
  contracts = @contracts_with(season, contract)
  Journey { cohort: @cohort, hives, contracts, leaving: @leaving() }
}

fn Group.journey_by(self, night: Int) -> Journey {
  deadline = min(night, last_writable_day)
  Journey { cohort: @cohort, hives: @hives, contracts: @contracts, leaving: @leaving(), deadline }
}

pub fn Group.contracts_with(self, season: Season, contract: ContractId) -> List<ContractId> {
  by_date(season, @contracts + [contract])
}

fn by_date(season: Season, contracts: [ContractId]) -> List<ContractId> {
  contracts.sorted_by(id => season.contracts[id].days.first)
}

// The night on which the hives leave where they stand, which is `far_future` if they don't.
pub fn Group.leaving(self) -> Int { @tickets.first()?.night else far_future }

// Whether the hives are where the bloom is, and don't leave until it's over.
pub fn Group.stays_through(self, season: Season, contract: ContractId) -> Bool {
  wanted = season.contracts[contract]
  season.cohorts[@cohort].is_in_place_for(wanted) and wanted.days.last <= @leaving()
}

pub fn Group.has_missed(self, season: Season, contract: ContractId) -> Bool {
  wanted = season.contracts[contract]
  season.has_begun(wanted) and not season.cohorts[@cohort].is_in_place_for(wanted)
}

// Sends as many of a group's hives as the contract needs and one truck can take, and returns
// whether any went. Their whole season is routed afresh, by way of some of `stopovers` if there's
// no other way. No group changes its position.
pub fn Draft.send_load(
  edit self,
  season: Season,
  position: Size,
  contract: ContractId,
  stopovers: [ContractId] = [],
) -> Bool {
  group = @groups[position]
  if group.has_missed(season, contract) { return false }
  most = min(group.hives, @shortfall(season, contract))
  journey = group.journey_with(season, contract, most)
  if most == 0 or not group.stays_through(season, contract) {
    return @move_on(season, position, journey, stopovers)
      or @deliver_first(season, position, journey)
  }

  @reroute(season, position, Rebooking { journey, fleet: @fleet, tickets: group.tickets })
  true
}

// A delivery just before a truck's downtime can let its next loads start sooner, and so leave time
// to collect the hives again. The search can't see that, so this books the run empty and asks
// again.
fn Draft.deliver_first(edit self, season: Season, position: Size, journey: Journey) -> Bool {
  group = @groups[position]
  [id] = journey.contracts else return false
  if journey.hives == 0 or not group.tickets.is_empty() { return false }
  contract = season.contracts[id]
  welcome = season.welcome_nights(contract)
  nights = Span { first: welcome.first, last: contract.days.first - 1 }
  from = season.cohorts[group.cohort].site()
  haul = Haul { from, to: contract.orchard, nights, yard: group.yard, hives: 0 }
  gaps = @fleet.gaps_before_delays(season, nights, welcome.last)

  // It's no use unless only the trucks are in the way.
  if gaps.is_empty() or routes.find(season, @fleet, @occupancy, journey, :quarantine) is none {
    return false
  }

  for gap in gaps {
    offer = @fleet.offer_in(season, haul, [], gap) else continue
    var trial = copy self
    empty_run = trial.fleet.book(season, haul, offer)
    var rebooking = trial.largest_rebooking(season, group, journey) else continue
    rebooking.fleet.cancel(season, empty_run, 0)
    if rebooking.fleet.has_stranded_runs(season) { continue }
    @reroute(season, position, rebooking)
    return true
  }

  false
}

// Has as many of a group's hives as one truck can take leave where they stand by this night, and
// returns whether any could. They keep their contracts, and take on some of `stopovers` if there's
// no other way. No group changes its position.
pub fn Draft.move_out(
  edit self,
  season: Season,
  position: Size,
  deadline: Int,
  stopovers: [ContractId] = [],
) -> Bool {
  @move_on(season, position, @groups[position].journey_by(deadline), stopovers)
}

// The same, but they give up every contract whose bloom isn't over.
pub fn Draft.evict(edit self, season: Season, position: Size, deadline: Int) -> Bool {
  group = @groups[position]
  contracts = group.contracts.filter(id => season.contracts[id].days.last <= season.from_night)
  journey = Journey { ..group.journey_by(deadline), contracts }
  @move_on(season, position, journey, season.contract_ids())
}

fn Draft.move_on(
  edit self,
  season: Season,
  position: Size,
  journey: Journey,
  stopovers: [ContractId],
) -> Bool {
  group = @groups[position]
  rebooking = @largest_rebooking(season, group, journey)
    else @rebooking_by_way_of(season, group, journey, stopovers)
    else return false
  @reroute(season, position, rebooking)
  true
}

// The first night on which one of a group's hives could leave, if that's sooner than it does.
// Nights before `ready` aren't tried.
pub fn Draft.soonest_way_out(
  self,
  season: Season,
  position: Size,
  ready: Int,
  stopovers: [ContractId],
) -> Int? {
  group = @groups[position]
  if group.hives == 0 { return none }
  var soonest: Int? = none, deadline = group.leaving() - 1
  while deadline >= ready {
    journey = group.journey_by(deadline)
    rebooking = @rebook(season, group, journey, 1)
      else @rebook(season, group, @with_stopovers(season, journey, stopovers) else break, 1)
      else break
    soonest = rebooking.tickets[0].night
    deadline = rebooking.tickets[0].night - 1
  }

  soonest
}

// The journey with those of the contracts that it could take on, if there are any.
fn Draft.with_stopovers(self, season: Season, journey: Journey, offered: [ContractId]) -> Journey? {
  stopovers = offered.filter(id => {
    contract = season.contracts[id]
    not season.has_begun(contract)
      and @shortfall(season, id) > 0
      and journey.contracts.all(own => not season.contracts[own].days.overlaps(contract.days))
  })

  if stopovers.is_empty() { none } else { Journey { ..journey, stopovers } }
}

// Uses the most important stopovers that will do.
fn Draft.rebooking_by_way_of(
  self,
  season: Season,
  group: Group,
  journey: Journey,
  stopovers: [ContractId],
) -> Rebooking? {
  best = try @largest_rebooking(season, group, try @with_stopovers(season, journey, stopovers))
  added = best.journey.contracts.filter(id => not journey.contracts.has(id))
  least = added.map(id => Int(id)).max() else return best
  @rebooking_by_way_of(season, group, journey, stopovers.filter(id => Int(id) < least)) else best
}

fn Draft.reroute(edit self, season: Season, position: Size, take rebooking: Rebooking) {
  Rebooking { journey, fleet, tickets } = take rebooking
  group = @groups[position]
  @fleet = fleet
  @count(season, group, -journey.hives)
  @groups[position].hives -= journey.hives
  @add(season, Group { ..group, hives: journey.hives, contracts: journey.contracts, tickets })
}

// The fleet as it would be if this many of the group's hives gave up their trips.
pub fn Draft.fleet_without(self, season: Season, group: Group, hives: Int) -> Fleet {
  var fleet = @fleet
  for ticket in group.tickets { fleet.cancel(season, ticket, hives) }
  fleet
}

pub fn Draft.drop_empty_groups(edit self) { @groups.retain(group => group.hives > 0) }

fn Draft.add(edit self, season: Season, take group: Group) {
  @count(season, group, group.hives)
  @groups.push(group)
}

// Counts this many hives at the group's sites and toward its contracts, or discounts them.
fn Draft.count(edit self, season: Season, group: Group, hives: Int) {
  @occupancy.add(group.yard, group.stays(season), hives)
  for contract in group.contracts { @sent[contract] += hives }
}

fn Group.stays(self, season: Season) -> List<Stay> {
  cohort = season.cohorts[@cohort]
  var stays = List<Stay>(), site = cohort.site(), first = cohort.since()
  for ticket in @tickets {
    stays.push(Stay { site, nights: Span { first, last: ticket.night } })
    site = ticket.to
    first = ticket.night
  }

  stays + [Stay { site, nights: Span { first, last: far_future } }]
}

// For as many of the journey's hives as can make it together.
fn Draft.largest_rebooking(self, season: Season, group: Group, journey: Journey) -> Rebooking? {
  largest_truck = try season.trucks.max_by(truck => truck.capacity)
  most = min(journey.hives, largest_truck.capacity)
  if most == 0 { return none }
  if @rebook(season, group, journey, most) is some(whole) { return whole }

  var best = try @rebook(season, group, journey, 1), too_many = most
  while too_many - best.journey.hives > 1 {
    hives = (best.journey.hives + too_many) / 2
    if @rebook(season, group, journey, hives) is some(larger) {
      best = larger
    } else {
      too_many = hives
    }
  }

  best
}

// If other loads count on the trips of hives that have to leave, the nearest way out may not bring
// the truck where it's needed. Then the other ways are tried in turn.
fn Draft.rebook(self, season: Season, group: Group, wanted: Journey, hives: Int) -> Rebooking? {
  stopovers = wanted.stopovers.filter(id => @shortfall(season, id) >= hives)
  var journey = Journey { ..wanted, hives, stopovers }
  loop {
    var tried: SiteId? = none

    // A route's hauls are looked for one by one, but they change where a truck sits out its
    // downtime. So the first try hopes that they'll leave it in the right place, and the second
    // doesn't.
    for is_hopeful in [true, false] {
      var fleet = @fleet_without(season, group, hives)
      journey.is_hopeful = is_hopeful
      route = routes.find(season, fleet, @occupancy, journey) else break
      if journey.deadline < far_future and fleet.has_stranded_runs(season) {
        tried = route.hauls.first()?.to
      }

      hauls = route.hauls.map(haul => Haul { ..haul, is_hopeful: false })
      tickets = book_route(season, edit fleet, hauls) else continue
      journey.contracts = by_date(season, journey.contracts + route.stopovers)
      return Rebooking { journey, fleet, tickets }
    }

    journey.not_first.push(try tried)
  }
}

// If this is none, the fleet is of no more use.
fn book_route(season: Season, edit fleet: Fleet, hauls: [Haul]) -> List<Ticket>? {
  // Booking the last haul first shows how long each earlier one can be put off.
  var tickets = List<Ticket>(), last = far_future
  for at, routed in reverse hauls {
    haul = Haul { ..routed, nights: routed.nights.intersect(Span { first: far_past, last }) }
    offer = try preferred_offer(season, fleet, haul, hauls[..at])
    tickets.push(fleet.book(season, haul, offer))
    last = offer.night - season.limits.rest_nights - 1
  }

  if fleet.has_stranded_runs(season) { none } else { tickets.reversed() }
}

// Hives take a truck that needs the trip before its downtime, or else join a run that's going
// anyway. `earlier` are their hauls before this one, which are still to be booked.
fn preferred_offer(season: Season, fleet: Fleet, haul: Haul, earlier: [Haul]) -> Offer? {
  for gap in fleet.gaps_to_fill(season, earlier) {
    offer = best_timed(season, haul, wanted => fleet.offer_in(season, wanted, earlier, gap))
    if offer is not none { return offer }
  }

  fleet.shared_offer(season, haul)
    else best_timed(season, haul, wanted => fleet.earliest_offer(season, wanted, earlier))
}

// Hives spend as few idle days in orchards as they can.
fn best_timed(season: Season, haul: Haul, earliest_offer: fn(Haul) -> Offer?) -> Offer? {
  if season.sites[haul.from].kind is :orchard or season.sites[haul.to].kind is :yard {
    return earliest_offer(haul)
  }

  for night in reverse haul.nights.first..haul.nights.last + 1 {
    offer = earliest_offer(Haul { ..haul, nights: Span.only(night) })
    if offer is not none { return offer }
  }

  none
}

// Deals out each cohort's numbers, so that hives that travel together tend to have consecutive
// ones.
pub fn Draft.plan(self, season: Season) -> Plan {
  var unused = SideTable<CohortId, List<HiveRange>>.filled_by(
    season.cohorts,
    cohort => cohort.numbers.reversed(),
  )
  var lots = List<Lot>()
  for group in @groups.sorted_by(group => (Int(group.cohort), @departures(group))) {
    trips = group.tickets.map(ticket => @fleet.trip_of(ticket))
    past = season.cohorts[group.cohort].past
    var hives = group.hives
    while hives > 0 {
      range = unused[group.cohort].pop() else panic("a cohort's groups add up to it")
      count = min(hives, range.last - range.first + 1)
      lots.push(Lot {
        yard: group.yard,
        first_hive: range.first,
        count,
        trips,
        contracts: group.contracts,
        past,
      })

      hives -= count
      rest = HiveRange { ..range, first: range.first + count }
      if rest.first <= rest.last { unused[group.cohort].push(rest) }
    }
  }

  Plan { trips: @fleet.trips(), lots: lots.sorted_by(lot => (Int(lot.yard), lot.first_hive)) }
}

fn Draft.departures(self, group: Group) -> List<(Int, Int)> {
  group.tickets.map(ticket => @fleet.trip_of(ticket)).map(trip => (trip.start, Int(trip.truck)))
}
