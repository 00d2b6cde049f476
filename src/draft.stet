// A plan that's being made. Its one step is to send some hives to one more contract.
import ./calendar { Span, far_future, far_past }
import ./fleet { Fleet, Haul, Offer, Ticket }
import ./occupancy { Occupancy }
import ./plan { Lot, Plan, Stay }
import ./routes { Journey }
import ./season { ContractId, Season, SiteId }

// Hives of one yard with the same contracts and tickets, both in order of date.
pub data Group { yard: SiteId, hives: Int, contracts: List<ContractId>, tickets: List<Ticket> }

pub type Draft {
  pub readonly groups: List<Group>,
  pub readonly fleet: Fleet,
  pub readonly occupancy: Occupancy,
  sent: SideTable<ContractId, Int>,
}

// The fleet as it would be if some hives made this journey in place of their old one.
data Rebooking { journey: Journey, fleet: Fleet, tickets: List<Ticket> }

// Every hive stays at home.
pub fn Draft.new(season: Season, spares_trucks: Bool = false) -> Draft {
  var draft = Draft {
    groups: [],
    fleet: Fleet(season, spares_trucks),
    occupancy: Occupancy(season),
    sent: SideTable<ContractId, Int>.filled(season.contracts, 0),
  }

  for yard: SiteId, site in season.sites {
    if site.hives > 0 {
      draft.add(Group { yard, hives: site.hives, contracts: [], tickets: [] })
    }
  }

  draft
}

pub fn Draft.shortfall(self, season: Season, contract: ContractId) -> Int {
  season.contracts[contract].hives - @sent[contract]
}

// A contract of this group's that shares a day with `contract`.
pub fn Group.clash(self, season: Season, contract: ContractId) -> ContractId? {
  @contracts.first_where(
    own => season.contracts[own].days.overlaps(season.contracts[contract].days)
  )
}

pub fn Group.journey_with(self, season: Season, contract: ContractId, hives: Int) -> Journey {
  contracts = (@contracts + [contract]).sorted_by(id => season.contracts[id].days.first)
  Journey { yard: @yard, hives, contracts }
}

// Sends as many of a group's hives as the contract needs and one truck can take, and returns
// whether any went. Their whole season is routed afresh. No group changes its position.
pub fn Draft.send_load(edit self, season: Season, position: Size, contract: ContractId) -> Bool {
  group = @groups[position]
  largest_truck = season.trucks.max_by(truck => truck.capacity) else return false
  most = min(min(group.hives, @shortfall(season, contract)), largest_truck.capacity)
  Rebooking { journey, fleet, tickets } =
    @largest_rebooking(season, group, contract, most) else return false

  @fleet = fleet
  @sent[contract] += journey.hives
  @occupancy.add(group.yard, group.stays(), -journey.hives)
  @groups[position].hives -= journey.hives
  @add(Group { yard: journey.yard, hives: journey.hives, contracts: journey.contracts, tickets })
  true
}

// The fleet as it would be if this many of the group's hives gave up their trips.
pub fn Draft.fleet_without(self, season: Season, group: Group, hives: Int) -> Fleet {
  var fleet = @fleet
  for ticket in group.tickets { fleet.cancel(season, ticket, hives) }
  fleet
}

pub fn Draft.drop_empty_groups(edit self) { @groups.retain(group => group.hives > 0) }

fn Draft.add(edit self, take group: Group) {
  @occupancy.add(group.yard, group.stays(), group.hives)
  @groups.push(group)
}

fn Group.stays(self) -> List<Stay> {
  var stays = List<Stay>(), site = @yard, first = far_past
  for ticket in @tickets {
    stays.push(Stay { site, nights: Span { first, last: ticket.night } })
    site = ticket.to
    first = ticket.night
  }

  stays + [Stay { site, nights: Span { first, last: far_future } }]
}

fn Draft.largest_rebooking(
  self,
  season: Season,
  group: Group,
  contract: ContractId,
  most: Int,
) -> Rebooking? {
  if most == 0 { return none }
  if @rebook(season, group, contract, most) is some(whole) { return whole }

  var best = try @rebook(season, group, contract, 1), too_many = most
  while too_many - best.journey.hives > 1 {
    hives = (best.journey.hives + too_many) / 2
    if @rebook(season, group, contract, hives) is some(larger) {
      best = larger
    } else {
      too_many = hives
    }
  }

  best
}

fn Draft.rebook(
  self,
  season: Season,
  group: Group,
  contract: ContractId,
  hives: Int,
) -> Rebooking? {
  var fleet = @fleet_without(season, group, hives)
  journey = group.journey_with(season, contract, hives)
  hauls = try routes.find(season, fleet, @occupancy, journey)

  // Booking the last haul first shows how long each earlier one can be put off.
  var tickets = List<Ticket>(), last = far_future
  for _, routed in reverse hauls {
    haul = Haul { ..routed, nights: routed.nights.intersect(Span { first: far_past, last }) }
    offer = try preferred_offer(season, fleet, haul)
    tickets.push(fleet.book(season, haul, offer))
    last = offer.night - season.limits.rest_nights - 1
  }

  Rebooking { journey, fleet, tickets: tickets.reversed() }
}

// Hives join a run that's going anyway. Otherwise they spend as few idle days in orchards as they
// can.
fn preferred_offer(season: Season, fleet: Fleet, haul: Haul) -> Offer? {
  if fleet.shared_offer(season, haul) is some(offer) { return offer }
  if season.sites[haul.from].kind is :orchard or season.sites[haul.to].kind is :yard {
    return fleet.earliest_offer(season, haul)
  }

  for night in reverse haul.nights.first..haul.nights.last + 1 {
    offer = fleet.earliest_offer(season, Haul { ..haul, nights: Span.only(night) })
    if offer is not none { return offer }
  }

  none
}

// Numbers the hives, so that those that travel together tend to have consecutive numbers.
pub fn Draft.plan(self) -> Plan {
  var lots = List<Lot>(), next_hive = Map<SiteId, Int>()
  for group in @groups.sorted_by(group => (Int(group.yard), @departures(group))) {
    if group.hives == 0 { continue }
    edit first_hive = next_hive.get_or_insert(group.yard, 1)
    trips = group.tickets.map(ticket => @fleet.trip_of(ticket))
    lots.push(Lot {
      yard: group.yard,
      first_hive,
      count: group.hives,
      trips,
      contracts: group.contracts,
    })

    first_hive += group.hives
  }

  Plan { trips: @fleet.trips(), lots }
}

fn Draft.departures(self, group: Group) -> List<(Int, Int)> {
  group.tickets.map(ticket => @fleet.trip_of(ticket)).map(trip => (trip.start, Int(trip.truck)))
}
