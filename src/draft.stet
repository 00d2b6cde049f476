// A plan that's being made. Each step sends some of a group's hives to one more contract, or moves
// them out of where they stand sooner. They then become a new group, at the end of the list, so no
// step changes a group's position.
import ./booking { Booker, Booking }
import ./fleet { Fleet }
import ./groups { Group }
import ./occupancy { Occupancy }
import ./plan { Trip }
import ./routes { Journey }
import ./season { ContractId, Season }

pub type Draft {
  pub readonly groups: List<Group>,
  pub readonly fleet: Fleet,
  pub readonly occupancy: Occupancy,
  shortfalls: SideTable<ContractId, Int>,
}

// The groups have every hive between them, and no tickets.
pub fn Draft.new(season: Season, take groups: List<Group>) -> Draft {
  var draft = Draft {
    groups: [],
    fleet: Fleet(season),
    occupancy: Occupancy(season),
    shortfalls: SideTable<ContractId, Int>.filled_by(
      season.contracts,
      contract => Int(contract.hives),
    ),
  }

  for group in take groups { draft.add(season, group) }
  draft
}

pub fn Draft.spare_trucks(edit self) { @fleet.spare_trucks() }

// How many more hives the contract needs.
pub fn Draft.shortfall(self, contract: ContractId) -> Int { @shortfalls[contract] }

// All that decides a draft's later steps. It has trips in place of tickets, since a run that's
// canceled and booked again gets new tickets.
pub type Snapshot { groups: List<(Group, List<Trip>)> }

pub fn Draft.snapshot(self) -> Snapshot {
  groups = @groups.map(group => {
    (Group { ..group, tickets: [] }, group.tickets.map(ticket => @fleet.trip_of(ticket)))
  })

  Snapshot { groups }
}

// Sends as many of a group's hives as the contract needs and one truck can take, and returns
// whether any went. Their whole season is routed afresh, by way of some of `stopovers` if there's
// no other way.
pub fn Draft.send_load(
  edit self,
  season: Season,
  position: Size,
  contract: ContractId,
  stopovers: [ContractId] = [],
) -> Bool {
  group = @groups[position]
  hives = min(group.hives, @shortfall(contract))
  if hives == 0 or group.has_missed(season, contract) { return false }
  journey = group.journey_with(season, contract, hives)
  booker = @booker(season, position)
  booking = if group.stays_through(season, contract) {
    Booking { hives, contracts: journey.contracts, tickets: group.tickets, fleet: @fleet }
  } else {
    booker.largest(journey)
      else booker.by_way_of(journey, stopovers)
      else booker.with_reserved_delivery(journey)
      else return false
  }

  @reroute(season, position, booking)
  true
}

// Has as many of a group's hives as one truck can take leave where they stand by this night, and
// returns whether any could. They keep their contracts, and take on some of `stopovers` if there's
// no other way.
pub fn Draft.move_out(
  edit self,
  season: Season,
  position: Size,
  deadline: Int,
  stopovers: [ContractId] = [],
) -> Bool {
  @move_on(season, position, @groups[position].journey_by(deadline), stopovers)
}

// The same, but they give up every contract whose bloom isn't over.
pub fn Draft.evict(edit self, season: Season, position: Size, deadline: Int) -> Bool {
  group = @groups[position]
  contracts = group.contracts.filter(id => season.contracts[id].days.last <= season.from_night)
  journey = Journey { ..group.journey_by(deadline), contracts }
  @move_on(season, position, journey, season.contract_ids())
}

fn Draft.move_on(
  edit self,
  season: Season,
  position: Size,
  journey: Journey,
  stopovers: [ContractId],
) -> Bool {
  booker = @booker(season, position)
  booking = booker.largest(journey) else booker.by_way_of(journey, stopovers) else return false
  @reroute(season, position, booking)
  true
}

// For asking what a group's hives could do, without changing the draft.
pub fn Draft.booker(self, season: Season, position: Size) -> Booker {
  Booker {
    season,
    fleet: @fleet,
    occupancy: @occupancy,
    shortfalls: @shortfalls,
    group: @groups[position],
  }
}

fn Draft.reroute(edit self, season: Season, position: Size, take booking: Booking) {
  Booking { hives, contracts, tickets, fleet } = take booking
  group = @groups[position]
  @fleet = fleet
  @count(season, group, -hives)
  @groups[position].hives -= hives
  @add(season, Group { ..group, hives, contracts, tickets })
}

pub fn Draft.drop_empty_groups(edit self) { @groups.retain(group => group.hives > 0) }

fn Draft.add(edit self, season: Season, take group: Group) {
  @count(season, group, group.hives)
  @groups.push(group)
}

// Counts this many hives at the group's sites and toward its contracts, or discounts them.
fn Draft.count(edit self, season: Season, group: Group, hives: Int) {
  @occupancy.add(group.yard, group.stays(season), hives)
  for contract in group.contracts { @shortfalls[contract] -= hives }
}
