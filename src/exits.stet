// Books ways out for hives that can't stay for good where moves.csv put them.
import ./calendar { Span, far_future }
import ./draft { Draft }
import ./groups { Group, Party }
import ./season { ContractId, Season, SiteId }

// The rule that hives would break by leaving when they do, the gravest first.
pub type Trouble = quarantine | overstay | no_trouble

// The gravest trouble that each party has been found in.
pub data Troubles { by_party: Map<Party, Trouble> = Map() }

pub fn Troubles.of(self, group: Group) -> Trouble { @by_party.get(group.party()) else :no_trouble }

pub fn Troubles.parties(self) -> Set<Party> { Set.of(@by_party.keys()) }

// The parties that have to leave at once for a quarantine, even in mid-bloom.
pub fn Troubles.evicted(self) -> Set<Party> {
  Set.of(@by_party.keys().filter(party => @by_party.get(party) == :quarantine))
}

// Returns whether any party is in graver trouble than was known.
pub fn Troubles.note(edit self, season: Season, draft: Draft) -> Bool {
  var has_changed = false
  for group in draft.groups {
    found = trouble(season, draft, group)
    if Int(found) >= Int(@of(group)) { continue }
    @by_party[group.party()] = found
    has_changed = true
  }

  has_changed
}

// An overstay isn't worth the first pick if no truck could shorten it.
fn trouble(season: Season, draft: Draft, group: Group) -> Trouble {
  site = group.site(season)
  breach = draft.occupancy.first_breach(season, group.yard, site, group.earliest_exit)
  if breach is some(night) and night <= group.leaving() { return :quarantine }
  is_late = group.leaving() > last_welcome_night(season, group)
  if is_late and limits_allow_sooner(season, group) { :overstay } else { :no_trouble }
}

// Hives are "held up" if they're in trouble, though their rest, their moves and their blooms would
// let them leave sooner. What they lack is a truck or somewhere to go.
pub fn is_held_up(season: Season, draft: Draft, group: Group) -> Bool {
  trouble(season, draft, group) is not :no_trouble and limits_allow_sooner(season, group)
}

// Moves hives out sooner, if other changes to the draft now let them go. Returns whether any went.
pub fn hasten(edit draft: Draft, season: Season, may_evict: Bool = true) -> Bool {
  has_evicted = may_evict and evict_after_all(edit draft, season)
  var troubles = Troubles {}
  _ = troubles.note(season, draft)
  book_ways_out(edit draft, season, troubles, troubles.parties()) or has_evicted
}

// An earliest exit is only what an earlier draft could manage, and rerouting other hives may since
// have freed a truck. So hives that were excused a quarantine by their earliest exit give up their
// blooms if they can now leave while it binds. Returns whether any did.
fn evict_after_all(edit draft: Draft, season: Season) -> Bool {
  var has_changed = false
  for position in positions_where(draft, group => season.from_night < group.earliest_exit) {
    group = draft.groups[position]
    breach = draft.occupancy.first_breach(season, group.yard, group.site(season)) else continue
    deadline = season.sites[group.yard].cleared_by(min(group.earliest_exit, group.leaving())) - 1
    while breach <= deadline and draft.evict(season, position, deadline) { has_changed = true }
  }

  draft.drop_empty_groups()
  has_changed
}

// Gets late hives out as soon as can be, and returns whether any go sooner than they did. Only
// those that `may_stop_over` are given a way out through a contract.
//
// One group's leaving can open a way for another, so this goes round until none can go sooner. That
// ends, since no round makes any hive leave later.
pub fn book_ways_out(
  edit draft: Draft,
  season: Season,
  troubles: Troubles,
  may_stop_over: Set<Party>,
) -> Bool {
  var has_changed = false
  while hasten_in_order(edit draft, season, troubles, may_stop_over) { has_changed = true }
  has_changed
}

// The gravest trouble has the first pick of the trucks. Then hives leave yards before orchards,
// since that may open the yards to others.
fn hasten_in_order(
  edit draft: Draft,
  season: Season,
  troubles: Troubles,
  may_stop_over: Set<Party>,
) -> Bool {
  var late = List<((Int, Bool, Int), Size)>(), has_changed = false
  for position, group in draft.groups {
    due = due_out(season, draft, group)
    if group.leaving() <= due or not limits_allow_sooner(season, group) { continue }
    late.push(((Int(troubles.of(group)), group.is_in_orchard(season), due), position))
  }

  contracts = season.contract_ids()
  for (_, position) in late.sorted() {
    stopovers = if may_stop_over.has(draft.groups[position].party()) { contracts[..] } else { [] }
    if hasten_group(edit draft, season, position, stopovers) { has_changed = true }
  }

  draft.drop_empty_groups()
  has_changed
}

// As many go in time as can, and the rest as soon as they can. Returns whether any did.
fn hasten_group(
  edit draft: Draft,
  season: Season,
  position: Size,
  stopovers: [ContractId],
) -> Bool {
  group = draft.groups[position]
  (ready, due) = (first_free_night(season, group), due_out(season, draft, group))
  if group.leaving() <= due { return false }
  if ready <= due {
    while draft.move_out(season, position, due, stopovers) {}
  }

  while draft.booker(season, position).soonest_way_out(ready, stopovers) is some(night) {
    if not draft.move_out(season, position, night, stopovers) { break }
    while draft.move_out(season, position, night, stopovers) {}
  }

  draft.groups[position].hives < group.hives
}

// The last night on which the hives can leave in time. In an orchard, that's before a quarantine
// binds even if it's the others' quarantine, which may spare those their bloom.
fn due_out(season: Season, draft: Draft, group: Group) -> Int {
  site = group.site(season)
  var closed = draft.occupancy.first_breach(season, group.yard, site, group.earliest_exit)
  if closed is none and group.is_in_orchard(season) {
    ready = max(first_free_night(season, group), group.earliest_exit)
    closed = draft.occupancy.first_clash(season, group.yard, site, ready)
  }

  min(closed.map(night => night - 1) else far_future, last_welcome_night(season, group))
}

fn last_welcome_night(season: Season, group: Group) -> Int {
  if not group.is_in_orchard(season) { return far_future }
  site = group.site(season)
  var last = season.from_night
  for id in group.contracts {
    welcome = season.welcome_nights(season.contracts[id])
    if season.contracts[id].orchard == site and welcome.first <= last {
      last = max(last, welcome.last)
    }
  }

  last
}

// The first night on which the hives have rested, and have served the blooms that they stay for.
fn first_free_night(season: Season, group: Group) -> Int {
  rested = season.cohorts[group.cohort].rested_on(season.limits.rest_nights)
  var night = max(season.first_night(), rested)
  for id in group.contracts {
    if group.stays_through(season, id) { night = max(night, season.contracts[id].days.last) }
  }

  night
}

fn limits_allow_sooner(season: Season, group: Group) -> Bool {
  season.cohorts[group.cohort].past.size < season.limits.max_moves
    and first_free_night(season, group) < group.leaving()
}

// Quarantined hives may stand alone in another yard, unless its own hives need it as their way out.
pub fn make_room(edit draft: Draft, season: Season) {
  homes =
    Set.of(draft.groups.filter(group => is_held_up(season, draft, group)).map(group => group.yard))
  for home in homes {
    guests = positions_where(draft, group => is_quarantined_guest(season, group, home))
    if guests.is_empty() { continue }
    var trial = draft, has_helped = false
    for position in guests {
      while trial.move_out(season, position, far_future) {}
    }

    owners =
      positions_where(draft, group => group.yard == home and is_held_up(season, draft, group))
    for position in owners {
      if hasten_group(edit trial, season, position, season.contract_ids()) { has_helped = true }
    }

    trial.drop_empty_groups()
    if has_helped { draft = trial }
  }
}

fn is_quarantined_guest(season: Season, group: Group, home: SiteId) -> Bool {
  from_now_on = Span { first: season.from_night, last: far_future }
  group.site(season) == home
    and group.yard != home
    and group.tickets.is_empty()
    and season.sites[group.yard].is_quarantined_on(from_now_on)
}

fn positions_where(draft: Draft, is_wanted: fn(Group) -> Bool) -> List<Size> {
  var positions = List<Size>()
  for position, group in draft.groups {
    if is_wanted(group) { positions.push(position) }
  }

  positions
}
