// Gets hives out of where moves.csv put them, if they can't stay there for good.
import ./calendar { Span, far_future }
import ./credits
import ./draft { Draft }
import ./groups { Group, Party, merged, whole_cohorts }
import ./season { ContractId, Season, SiteId }

// The rule that hives would break by leaving when they do, the gravest first.
type Trouble = quarantine | overstay | no_trouble

// The gravest trouble that each party has been found in.
type Troubles { by_party: Map<Party, Trouble> = Map() }

fn Troubles.of(self, group: Group) -> Trouble { @by_party.get(group.party()) else :no_trouble }

fn Troubles.parties(self) -> Set<Party> { Set.of(@by_party.keys()) }

fn Troubles.evicted(self) -> Set<Party> {
  Set.of(@by_party.keys().filter(party => @by_party.get(party) == :quarantine))
}

// Returns whether any party is in graver trouble than was known.
fn Troubles.note(edit self, season: Season, draft: Draft) -> Bool {
  var has_changed = false
  for group in draft.groups {
    found = trouble(season, draft, group)
    if Int(found) >= Int(@of(group)) { continue }
    @by_party[group.party()] = found
    has_changed = true
  }

  has_changed
}

// A draft in which hives have the contracts that they're in place for, and their ways out.
//
// Evicted hives give up their blooms to leave at once. If it turns out that they don't, they may
// count toward some after all, so it starts afresh with that knowledge.
pub fn first_draft(season: Season) -> Draft {
  var idle = whole_cohorts(season)
  loop {
    (booked, troubles) = with_ways_out(season, idle)
    evicted = troubles.evicted()
    var draft = booked
    make_room(edit draft, season)
    if with_reprieves(season, draft, evicted) is some(groups) {
      idle = groups
      continue
    }

    restore_contracts(edit draft, season)
    if draft.fleet != booked.fleet { _ = hasten(edit draft, season) }
    idle = recounted(season, draft, evicted) else return draft
  }
}

// Who has to give up a bloom depends on when the others can leave. So it starts again whenever more
// hives turn out to be in trouble, and those then have the first pick of the trucks. In the same
// way, hives that are left with no way out then have the first pick of the stopovers.
fn with_ways_out(season: Season, idle: [Group]) -> (Draft, Troubles) {
  var troubles = Troubles {}, stranded = Set<Party>()
  loop {
    in_place = Draft(season, credits.in_place(season, idle, troubles.evicted()))
    var draft = in_place
    if not stranded.is_empty() {
      while hasten_in_order(edit draft, season, troubles, stranded) {}
    }

    while hasten_in_order(edit draft, season, troubles, troubles.parties()) {}
    if troubles.note(season, draft) { continue }

    left =
      draft.groups.filter(group => group.tickets.is_empty() and is_held_up(season, draft, group))
    parties = Set.of(left.map(group => group.party()))
    if stranded.has_all(parties) or not gives_more(season, draft, in_place) {
      return (draft, troubles)
    }

    stranded.add_all(parties)
  }
}

// Whether some contract has more hives in `draft` than in `rival`.
fn gives_more(season: Season, draft: Draft, rival: Draft) -> Bool {
  season.contract_ids().any(id => draft.shortfall(id) < rival.shortfall(id))
}

// The night when evicted hives leave their orchard, if that's later than was known.
fn delay(season: Season, evicted: Set<Party>, group: Group) -> Int? {
  if not evicted.has(group.party()) { return none }
  if season.sites[group.site(season)].kind is :yard { return none }
  if group.leaving() > max(season.from_night, group.stuck_until) { group.leaving() } else { none }
}

// If one of their quarantines is over by then, the night when it is.
fn reprieve(season: Season, evicted: Set<Party>, group: Group) -> Int? {
  cleared = season.sites[group.yard].cleared_by(try delay(season, evicted, group))
  if cleared > max(season.from_night, group.stuck_until) { cleared } else { none }
}

// The hives to start afresh with, if some are let off. Their trips may be all that holds up others
// whose quarantine ends later, so those get another try first.
fn with_reprieves(season: Season, draft: Draft, evicted: Set<Party>) -> List<Group>? {
  stuck = draft.groups.filter(group => reprieve(season, evicted, group) is not none)
  first_trip = try stuck.map(group => group.leaving()).min()
  unbooked(draft, group => {
    night = try reprieve(season, evicted, group)
    if night <= first_trip { night } else { none }
  })
}

// The hives to start afresh with, if counting on the draft's delays would give some contract more.
fn recounted(season: Season, draft: Draft, evicted: Set<Party>) -> List<Group>? {
  delayed = draft.groups.filter_map(group => {
    Party { cohort: group.cohort, stuck_until: try delay(season, evicted, group) }
  })

  if delayed.is_empty() { return none }
  idle = unbooked(draft, group => delay(season, evicted, group))
  trial = Draft(season, credits.in_place(season, idle, evicted.union(Set.of(delayed))))
  if gives_more(season, trial, draft) { idle } else { none }
}

// The draft's hives with no contracts or tickets, and with any news of how long they're stuck.
fn unbooked(draft: Draft, stuck_until: fn(Group) -> Int?) -> List<Group> {
  groups = draft.groups.map(group => {
    night = stuck_until(group) else group.stuck_until
    Group { ..group, contracts: [], tickets: [], stuck_until: night }
  })

  merged(groups).sorted_by(group => group.stuck_until)
}

// Moves hives out sooner if they're late and now can be. Returns whether any were.
pub fn hasten(edit draft: Draft, season: Season) -> Bool {
  var troubles = Troubles {}, has_changed = end_reprieves(edit draft, season)
  _ = troubles.note(season, draft)
  while hasten_in_order(edit draft, season, troubles, troubles.parties()) { has_changed = true }
  has_changed
}

// Rerouting others may free a truck for hives that were let off, while their quarantine binds.
// Returns whether it did.
fn end_reprieves(edit draft: Draft, season: Season) -> Bool {
  var has_changed = false
  for position in positions_where(draft, group => season.from_night < group.stuck_until) {
    group = draft.groups[position]
    site = group.site(season)
    breach = draft.occupancy.first_breach(season, group.yard, site) else continue
    deadline = season.sites[group.yard].cleared_by(min(group.stuck_until, group.leaving())) - 1
    while breach <= deadline and draft.evict(season, position, deadline) { has_changed = true }
  }

  draft.drop_empty_groups()
  has_changed
}

// An overstay isn't worth the first pick if no truck could shorten it.
fn trouble(season: Season, draft: Draft, group: Group) -> Trouble {
  site = group.site(season)
  breach = draft.occupancy.first_breach(season, group.yard, site, group.stuck_until)
  if breach is some(night) and night <= group.leaving() { return :quarantine }
  is_late = group.leaving() > last_welcome_night(season, group)
  if is_late and limits_allow_sooner(season, group) { :overstay } else { :no_trouble }
}

// Hives leave yards first, since that may open the yards to others. Only those that
// `may_stop_over` are given a way out through a contract.
fn hasten_in_order(
  edit draft: Draft,
  season: Season,
  troubles: Troubles,
  may_stop_over: Set<Party>,
) -> Bool {
  var late = List<((Int, Bool, Int), Size)>(), has_changed = false
  for position, group in draft.groups {
    due = due_out(season, draft, group)
    if group.leaving() <= due or not limits_allow_sooner(season, group) { continue }
    is_in_orchard = season.sites[group.site(season)].kind is :orchard
    late.push(((Int(troubles.of(group)), is_in_orchard, due), position))
  }

  contracts = season.contract_ids()
  for (_, position) in late.sorted() {
    stopovers = if may_stop_over.has(draft.groups[position].party()) { contracts[..] } else { [] }
    if hasten_group(edit draft, season, position, stopovers) { has_changed = true }
  }

  draft.drop_empty_groups()
  has_changed
}

// As many go in time as can, and the rest as soon as they can. Returns whether any did.
fn hasten_group(
  edit draft: Draft,
  season: Season,
  position: Size,
  stopovers: [ContractId],
) -> Bool {
  group = draft.groups[position]
  (ready, due) = (first_free_night(season, group), due_out(season, draft, group))
  if group.leaving() <= due { return false }
  if ready <= due {
    while draft.move_out(season, position, due, stopovers) {}
  }

  while draft.soonest_way_out(season, position, ready, stopovers) is some(night) {
    if not draft.move_out(season, position, night, stopovers) { break }
    while draft.move_out(season, position, night, stopovers) {}
  }

  draft.groups[position].hives < group.hives
}

// The last night on which the hives can leave in time. In an orchard, that's before a quarantine
// binds even if it's the others' quarantine, which may spare those their bloom.
fn due_out(season: Season, draft: Draft, group: Group) -> Int {
  site = group.site(season)
  var closed = draft.occupancy.first_breach(season, group.yard, site, group.stuck_until)
  if closed is none and season.sites[site].kind is :orchard {
    ready = max(first_free_night(season, group), group.stuck_until)
    closed = draft.occupancy.first_clash(season, group.yard, site, ready)
  }

  min(closed.map(night => night - 1) else far_future, last_welcome_night(season, group))
}

fn last_welcome_night(season: Season, group: Group) -> Int {
  site = group.site(season)
  if season.sites[site].kind is :yard { return far_future }
  var last = season.from_night
  for id in group.contracts {
    welcome = season.welcome_nights(season.contracts[id])
    if season.contracts[id].orchard == site and welcome.first <= last {
      last = max(last, welcome.last)
    }
  }

  last
}

// The first night on which the hives have rested, and have served the blooms that they stay for.
fn first_free_night(season: Season, group: Group) -> Int {
  rested = season.cohorts[group.cohort].rested_on(season.limits.rest_nights)
  var night = max(season.first_night(), rested)
  for id in group.contracts {
    if group.stays_through(season, id) { night = max(night, season.contracts[id].days.last) }
  }

  night
}

fn limits_allow_sooner(season: Season, group: Group) -> Bool {
  season.cohorts[group.cohort].past.size < season.limits.max_moves
    and first_free_night(season, group) < group.leaving()
}

// Quarantined hives may stand alone in another yard, unless its own hives need it as their way out.
fn make_room(edit draft: Draft, season: Season) {
  homes =
    Set.of(draft.groups.filter(group => is_held_up(season, draft, group)).map(group => group.yard))
  for home in homes {
    guests = positions_where(draft, group => is_quarantined_guest(season, group, home))
    if guests.is_empty() { continue }
    var trial = draft, has_helped = false
    for position in guests {
      while trial.move_out(season, position, far_future) {}
    }

    owners =
      positions_where(draft, group => group.yard == home and is_held_up(season, draft, group))
    for position in owners {
      if hasten_group(edit trial, season, position, season.contract_ids()) { has_helped = true }
    }

    trial.drop_empty_groups()
    if has_helped { draft = trial }
  }
}

fn is_held_up(season: Season, draft: Draft, group: Group) -> Bool {
  trouble(season, draft, group) is not :no_trouble and limits_allow_sooner(season, group)
}

fn is_quarantined_guest(season: Season, group: Group, home: SiteId) -> Bool {
  from_now_on = Span { first: season.from_night, last: far_future }
  group.site(season) == home
    and group.yard != home
    and group.tickets.is_empty()
    and season.sites[group.yard].is_quarantined_on(from_now_on)
}

fn positions_where(draft: Draft, is_wanted: fn(Group) -> Bool) -> List<Size> {
  var positions = List<Size>()
  for position, group in draft.groups {
    if is_wanted(group) { positions.push(position) }
  }

  positions
}

// Evicted hives keep their contract after all if they can't leave before its bloom is over, or if
// they're alone once the others have left.
fn restore_contracts(edit draft: Draft, season: Season) {
  at_hand = season.contract_ids().filter(id => season.is_at_hand(season.contracts[id]))
  for id in at_hand.sorted_by(each => not season.has_begun(season.contracts[each])) {
    for position in 0..draft.groups.size {
      if draft.shortfall(id) == 0 { break }
      if not is_free_in_place(season, draft.groups[position], id) { continue }
      while draft.send_load(season, position, id) {}
    }
  }

  draft.drop_empty_groups()
}

fn is_free_in_place(season: Season, group: Group, id: ContractId) -> Bool {
  season.cohorts[group.cohort].is_in_place_for(season.contracts[id])
    and group.clash(season, id) is none
}
