// While a plan is being made, hives have no numbers. Those that are alike are counted as a group.
import ./calendar { Span, far_future, last_writable_day }
import ./fleet { Ticket }
import ./plan { Stay }
import ./routes { Journey }
import ./season { CohortId, ContractId, Season, SiteId }

// Hives of one cohort with the same contracts and tickets, both in order of date.
//
// A replan decides who has to leave by supposing that they can't before `earliest_exit`. That's the
// `--from` night, unless src/first_draft.stet has tried and failed to get them out so soon.
pub data Group {
  cohort: CohortId,
  yard: SiteId,
  hives: Int,
  contracts: List<ContractId>,
  tickets: List<Ticket>,
  earliest_exit: Int,
}

// The hives of one cohort that a replan treats alike, when it decides who has to leave.
pub data Party { cohort: CohortId, earliest_exit: Int }

pub fn Group.party(self) -> Party { Party { cohort: @cohort, earliest_exit: @earliest_exit } }

// A group for each cohort, with no contracts or tickets.
pub fn whole_cohorts(season: Season) -> List<Group> {
  var groups = List<Group>()
  for cohort: CohortId, details in season.cohorts {
    groups.push(Group {
      cohort,
      yard: details.yard,
      hives: details.hives(),
      contracts: [],
      tickets: [],
      earliest_exit: season.from_night,
    })
  }

  groups
}

// The same hives, with one group for each set of groups that are alike.
pub fn merged(groups: [Group]) -> List<Group> {
  groups
    .group_by(group => Group { ..group, hives: 0 })
    .map((alike, members) => Group { ..alike, hives: members.sum(group => group.hives) })
}

// A contract of this group's that shares a day with `contract`.
pub fn Group.clash(self, season: Season, contract: ContractId) -> ContractId? {
  @contracts.first_where(
    own => season.contracts[own].days.overlaps(season.contracts[contract].days)
  )
}

pub fn Group.journey_with(self, season: Season, contract: ContractId, hives: Int) -> Journey {
  contracts = @contracts_with(season, contract)
  Journey { cohort: @cohort, hives, contracts, leaving: @leaving() }
}

pub fn Group.journey_by(self, night: Int) -> Journey {
  deadline = min(night, last_writable_day)
  Journey { cohort: @cohort, hives: @hives, contracts: @contracts, leaving: @leaving(), deadline }
}

pub fn Group.contracts_with(self, season: Season, contract: ContractId) -> List<ContractId> {
  by_date(season, @contracts + [contract])
}

pub fn by_date(season: Season, contracts: [ContractId]) -> List<ContractId> {
  contracts.sorted_by(id => season.contracts[id].days.first)
}

// Where moves.csv leaves the hives.
pub fn Group.site(self, season: Season) -> SiteId { season.cohorts[@cohort].site() }

pub fn Group.is_in_orchard(self, season: Season) -> Bool {
  season.sites[@site(season)].kind is :orchard
}

// The night on which the hives leave where they stand, which is `far_future` if they don't.
pub fn Group.leaving(self) -> Int { @tickets.first()?.night else far_future }

// Whether the hives are where the bloom is, and don't leave until it's over.
pub fn Group.stays_through(self, season: Season, contract: ContractId) -> Bool {
  wanted = season.contracts[contract]
  season.cohorts[@cohort].is_in_place_for(wanted) and wanted.days.last <= @leaving()
}

pub fn Group.has_missed(self, season: Season, contract: ContractId) -> Bool {
  wanted = season.contracts[contract]
  season.has_begun(wanted) and not season.cohorts[@cohort].is_in_place_for(wanted)
}

pub fn Group.stays(self, season: Season) -> List<Stay> {
  cohort = season.cohorts[@cohort]
  var stays = List<Stay>(), site = cohort.site(), first = cohort.since()
  for ticket in @tickets {
    stays.push(Stay { site, nights: Span { first, last: ticket.night } })
    site = ticket.to
    first = ticket.night
  }

  stays + [Stay { site, nights: Span { first, last: far_future } }]
}
