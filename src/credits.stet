// Decides which contracts the hives count toward by being where moves.csv put them.
//
// moves.csv doesn't say which contract a load was for, and an orchard may have several at once.
import ./calendar { Span, far_future, far_past }
import ./groups { Group, Party, merged }
import ./season { CohortId, ContractId, Season, SiteId }
import ./shares

// The groups that have been to one orchard. Those of `evicted` parties are about to leave it.
data Orchard { season: read Season, evicted: read Set<Party>, groups: List<Group> }

// Spreading the contracts gives the most hives a reason to be there. Packing them covers more.
type Choice = spread | packed

// A group that's free to count toward a contract.
data Candidate {
  position: Size,
  stay: Span,
  has_work: Bool,        // another of its contracts ends during that stay
  would_overstay: Bool,  // it would still be resting when this contract's welcome ends
  can_move: Bool,
}

// Finding the best count is a hard problem, so it's only tried for this many contracts that are
// linked by their overlaps. README.md gives the limit.
const most_linked = 30

// `idle` has every hive, with no contracts or tickets. `evicted` hives only count toward blooms
// that are over by their earliest exit.
pub fn in_place(season: Season, idle: [Group], evicted: Set<Party>) -> List<Group> {
  var groups = SideTable<CohortId, List<Group>>.filled(season.cohorts, [])
  for group in idle { groups[group.cohort].push(group) }

  var visitors = Map<SiteId, Set<CohortId>>()
  for id: CohortId, cohort in season.cohorts {
    for move in cohort.past { visitors.get_or_insert(move.to, Set()).add(id) }
  }

  for site, cohorts in visitors {
    contracts = season.contract_ids().filter(id => {
      season.contracts[id].orchard == site and season.is_at_hand(season.contracts[id])
    })

    var orchard = Orchard { season, evicted, groups: [] }
    for id in cohorts { orchard.groups += replace(edit groups[id], []) }
    orchard.share_out(contracts)
    for group in orchard.groups { groups[group.cohort].push(group) }
  }

  groups.items.flat_map(of_cohort => copy of_cohort)
}

// Blooms that have begun come first, since no other hives can join them. Of those, the ones that
// can be covered come before the short ones, and then it goes by priority.
//
// There are three ways to cover one, and each is only tried if those before it fail:
//
// 1. `cover_with_free_hives` changes nothing for the contracts that are covered already.
// 2. `cover_by_packing` counts them all again, greedily. It's quick, but can miss a way.
// 3. `recount` counts them all again, exactly.
//
// The third doesn't replace the second. It gives up on more than `most_linked` contracts, or when
// it takes too long, and packing may still cover those. Where both work they can choose different
// hives, so their order also decides which hives a replan keeps and which it sends home.
fn Orchard.share_out(edit self, contracts: [ContractId]) {
  unshared = copy self
  var covered = List<ContractId>(), short = List<ContractId>(), due = List<ContractId>()
  for id in contracts {
    if not @season.has_begun(@season.contracts[id]) {
      due.push(id)
      continue
    }

    is_covered = @cover_with_free_hives(id)
      or @cover_by_packing(unshared, covered, id)
      or @recount(id, @season.contracts[id].hives)
    if is_covered { covered.push(id) } else { short.push(id) }
  }

  for id in short + due {
    @credit(id, :spread)
    @top_up(id)
  }
}

fn Orchard.cover_with_free_hives(edit self, id: ContractId) -> Bool {
  if not @can_cover(id) { return false }
  @credit(id, :spread)
  true
}

// Starts again from `unshared`, and takes the covered contracts and one more in order of date.
fn Orchard.cover_by_packing(
  edit self,
  unshared: Orchard,
  covered: [ContractId],
  extra: ContractId,
) -> Bool {
  if not unshared.can_cover(extra) { return false }
  var trial = unshared
  for id in (covered + [extra]).sorted_by(each => @season.contracts[each].days.first) {
    if not trial.can_cover(id) { return false }
    trial.credit(id, :packed)
  }

  @groups = trial.groups
  true
}

// Gives the contract as many hives as it can have, if the others keep their numbers.
fn Orchard.top_up(edit self, id: ContractId) {
  var too_many = @season.contracts[id].hives + 1, hives = @hives_for(id) + 1
  while @hives_for(id) < hives < too_many {
    if not @recount(id, hives) { too_many = hives }
    hives = (@hives_for(id) + too_many) / 2
  }
}

fn Orchard.hives_for(self, id: ContractId) -> Int {
  @groups.sum(group => if group.contracts.has(id) { group.hives } else { 0 })
}

// Gives the contract this many hives, by changing which ones count toward the others but not how
// many. Returns whether any way of counting them could.
fn Orchard.recount(edit self, id: ContractId, hives: Int) -> Bool {
  linked = @linked_to(id)
  if not 2 <= linked.size <= most_linked { return false }
  needs = Map.of(linked, each => (each, if each == id { hives } else { @hives_for(each) }))
  freed = @groups.map(group => Group {
    ..group,
    contracts: group.contracts.filter(own => not needs.has(own)),
  })

  var trial = Orchard { ..self, groups: merged(freed) }
  found = shares.find(@season, needs, trial.supply(linked)) else return false

  // In order of date, it doesn't matter which of a kind's free hives a contract takes.
  for share in found {
    trial.credit_some(
      share.contract,
      share.hives,
      :spread,
      stay => spanned(@season, linked, stay) == share.kind,
    )
  }

  @groups = trial.groups
  true
}

// The contract, and those with hives that are linked to it by a chain of overlaps, in order of
// date.
fn Orchard.linked_to(self, id: ContractId) -> List<ContractId> {
  var counted = Set.of([id])
  for group in @groups { counted.extend(group.contracts) }
  here =
    counted.keys().filter(each => @season.contracts[each].orchard == @season.contracts[id].orchard)

  var linked = List<ContractId>(), last = far_past
  for each in here.sorted_by(each => (@season.contracts[each].days.first, Int(each))) {
    days = @season.contracts[each].days
    if last < days.first and linked.has(id) { break }
    if last < days.first { linked.clear() }
    linked.push(each)
    last = max(last, days.last)
  }

  linked
}

fn spanned(season: Season, contracts: [ContractId], stay: Span) -> List<ContractId> {
  contracts.filter(id => stay.covers(season.contracts[id].days.touching_nights()))
}

// How many hives stayed for each set of these blooms.
fn Orchard.supply(self, contracts: [ContractId]) -> Map<List<ContractId>, Int> {
  var supply = Map<List<ContractId>, Int>()
  for group in @groups {
    for stay in Set.of(contracts.filter_map(id => @free_stay(group, id))) {
      supply.get_or_insert(spanned(@season, contracts, stay), 0) += group.hives
    }
  }

  supply
}

fn Orchard.can_cover(self, id: ContractId) -> Bool {
  hives = @groups.sum(group => if @free_stay(group, id) is none { 0 } else { group.hives })
  hives >= @season.contracts[id].hives
}

// Counts free hives toward the contract, up to its need.
fn Orchard.credit(edit self, id: ContractId, choice: Choice) {
  @credit_some(id, @season.contracts[id].hives, choice, _ => true)
}

fn Orchard.credit_some(
  edit self,
  id: ContractId,
  hives: Int,
  choice: Choice,
  is_wanted: fn(Span) -> Bool,
) {
  var candidates = List<Candidate>()
  for position, group in @groups {
    stay = @free_stay(group, id) else continue
    if is_wanted(stay) { candidates.push(@candidate(position, id, stay)) }
  }

  // Spreading takes hives with no other work, and the longest stays. Packing takes the stays that
  // end soonest, which saves the longer ones for later blooms.
  match choice {
    :spread => candidates.sort_by(each => (each.has_work, -each.stay.last, each.tie_break()))
    :packed => candidates.sort_by(each => (each.stay.last, each.tie_break()))
  }

  var needed = hives
  for candidate in candidates {
    if needed == 0 { break }
    position = candidate.position
    group = @groups[position]
    credited = Group {
      ..group,
      hives: min(group.hives, needed),
      contracts: group.contracts_with(@season, id),
    }

    needed -= credited.hives
    @groups[position].hives -= credited.hives
    @groups.push(credited)
  }

  @groups.retain(group => group.hives > 0)
}

fn Orchard.candidate(self, position: Size, id: ContractId, stay: Span) -> Candidate {
  group = @groups[position]
  cohort = @season.cohorts[group.cohort]
  welcome = @season.welcome_nights(@season.contracts[id])
  Candidate {
    position,
    stay,
    has_work: group.contracts.any(own => stay.has(@season.contracts[own].days.last)),
    would_overstay: cohort.rested_on(@season.limits.rest_nights) > welcome.last,
    can_move: cohort.past.size < @season.limits.max_moves,
  }
}

// Hives that would overstay this welcome are kept for a longer one. Otherwise, since those that are
// left over have to leave, the ones that would find it hardest come first: those with no moves
// left, and then those that came last.
fn Candidate.tie_break(self) -> (Bool, Bool, Int) { (@would_overstay, @can_move, -@stay.first) }

// The nights of the group's stay that spans the bloom, if it has one and no other work then.
fn Orchard.free_stay(self, group: Group, id: ContractId) -> Span? {
  if group.clash(@season, id) is not none { return none }
  contract = @season.contracts[id]
  past = @season.cohorts[group.cohort].past
  at = try past.find_last_where(move => move.night < contract.days.first)
  until = if @evicted.has(group.party()) { group.earliest_exit } else { far_future }
  nights = Span { first: past[at].night, last: past.get(at + 1)?.night else until }
  if past[at].to == contract.orchard and contract.days.last <= nights.last { nights } else { none }
}
