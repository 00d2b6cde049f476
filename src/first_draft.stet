// Makes the draft that the search begins with. Hives count toward the contracts that moves.csv left
// them in place for, and those that can't stay for good have their ways out.
//
// Each half depends on the other. Hives that would break a quarantine by staying are "evicted":
// they give up their blooms to leave at once. But who would break one, and who can leave at once,
// only shows when the trucks are booked. So the first try supposes the best, and each later one is
// made afresh from what the earlier ones found.
import ./credits
import ./draft { Draft }
import ./exits { Troubles }
import ./groups { Group, Party, merged, whole_cohorts }
import ./season { ContractId, Season }

// What the tries so far have found.
data Findings {
  idle: List<Group>,  // every hive, with its earliest exit, and no contracts or tickets
  troubles: Troubles = Troubles {},
  with_no_way_out: Set<Party> = Set(),
}

// A try is dropped for any of four findings, and none of them is made twice, so the loop ends. The
// first two only make a party's trouble graver, or add it to a set. The other two forget those, but
// put off some hives' earliest exit, which never comes forward again.
pub fn make(season: Season) -> Draft {
  var findings = Findings { idle: whole_cohorts(season) }
  loop {
    in_place = Draft(season, credits.in_place(season, findings.idle, findings.troubles.evicted()))
    booked = with_ways_out(in_place, season, findings)
    if findings.troubles.note(season, booked) { continue }
    if findings.note_no_way_out(season, booked, in_place) { continue }

    var draft = booked
    exits.make_room(edit draft, season)
    if findings.let_off(season, draft) { continue }

    restore_contracts(edit draft, season)
    if draft.fleet != booked.fleet { _ = exits.hasten(edit draft, season) }
    if not findings.note_delays(season, draft) { return draft }
  }
}

// Only hives that are known to be in trouble may leave by way of a contract, and those with no
// other way out have the first pick of the contracts.
fn with_ways_out(take draft: Draft, season: Season, findings: Findings) -> Draft {
  Findings { troubles, with_no_way_out, .. } = findings
  if not with_no_way_out.is_empty() {
    _ = exits.book_ways_out(edit draft, season, troubles, with_no_way_out)
  }

  _ = exits.book_ways_out(edit draft, season, troubles, troubles.parties())
  draft
}

// Finds hives that were left with no way out while others took theirs through a contract, since
// the first pick might get them one. Returns whether any of them is news.
fn Findings.note_no_way_out(edit self, season: Season, booked: Draft, in_place: Draft) -> Bool {
  left = booked.groups.filter(group => {
    group.tickets.is_empty() and exits.is_held_up(season, booked, group)
  })

  parties = Set.of(left.map(group => group.party()))
  if @with_no_way_out.has_all(parties) or not gives_more(season, booked, in_place) { return false }
  @with_no_way_out.add_all(parties)
  true
}

// Evicted hives are "let off" a quarantine if they can't leave their orchard until it's over. Their
// earliest exit becomes the night after it, so that it no longer counts against them, though a
// later quarantine still may. Returns whether any were let off.
//
// Their trips may be all that delays others whose quarantine ends later, so those get another try
// before they're let off too.
fn Findings.let_off(edit self, season: Season, draft: Draft) -> Bool {
  waiting = draft.groups.filter(group => @cleared_before_leaving(season, group) is not none)
  first_trip = waiting.map(group => group.leaving()).min() else return false
  idle = with_later_exits(draft, group => {
    night = try @cleared_before_leaving(season, group)
    if night <= first_trip { night } else { none }
  })

  self = Findings { idle }
  true
}

// The night after the latest quarantine that ends while these hives are delayed, if one does.
fn Findings.cleared_before_leaving(self, season: Season, group: Group) -> Int? {
  cleared = season.sites[group.yard].cleared_by(try @delayed_until(season, group))
  if cleared > group.earliest_exit { cleared } else { none }
}

// Evicted hives that are delayed may stay through blooms that they weren't counted toward. If some
// contract would gain from counting all the hives again, their earliest exit becomes the night when
// they leave. Returns whether it does.
fn Findings.note_delays(edit self, season: Season, draft: Draft) -> Bool {
  delayed = draft.groups.filter_map(group => {
    Party { cohort: group.cohort, earliest_exit: try @delayed_until(season, group) }
  })

  if delayed.is_empty() { return false }
  idle = with_later_exits(draft, group => @delayed_until(season, group))
  recounted = credits.in_place(season, idle, @troubles.evicted().union(Set.of(delayed)))
  if not gives_more(season, Draft(season, recounted), draft) { return false }
  self = Findings { idle }
  true
}

// The night when evicted hives leave their orchard, if that's after their earliest exit.
fn Findings.delayed_until(self, season: Season, group: Group) -> Int? {
  if @troubles.of(group) is not :quarantine or not group.is_in_orchard(season) { return none }
  if group.leaving() > group.earliest_exit { group.leaving() } else { none }
}

// The draft's hives with no contracts or tickets. Nothing else changes an earliest exit.
fn with_later_exits(draft: Draft, later_exit: fn(Group) -> Int?) -> List<Group> {
  idle = draft.groups.map(group => {
    earliest_exit = later_exit(group) else group.earliest_exit
    Group { ..group, contracts: [], tickets: [], earliest_exit }
  })

  merged(idle).sorted_by(group => group.earliest_exit)
}

// Whether some contract has more hives in `draft` than in `rival`.
fn gives_more(season: Season, draft: Draft, rival: Draft) -> Bool {
  season.contract_ids().any(id => draft.shortfall(id) < rival.shortfall(id))
}

// Evicted hives keep their contract after all if they can't leave before its bloom is over, or if
// they're alone once the others have left. This only fills the places that are still empty, so it
// needs no new try.
fn restore_contracts(edit draft: Draft, season: Season) {
  at_hand = season.contract_ids().filter(id => season.is_at_hand(season.contracts[id]))
  for id in at_hand.sorted_by(each => not season.has_begun(season.contracts[each])) {
    for position in 0..draft.groups.size {
      if draft.shortfall(id) == 0 { break }
      if not is_free_in_place(season, draft.groups[position], id) { continue }
      while draft.send_load(season, position, id) {}
    }
  }

  draft.drop_empty_groups()
}

fn is_free_in_place(season: Season, group: Group, id: ContractId) -> Bool {
  season.cohorts[group.cohort].is_in_place_for(season.contracts[id])
    and group.clash(season, id) is none
}
