// Decides which hives serve which contracts.
import ./calendar { Span }
import ./draft { Draft, Group }
import ./exits
import ./season { ContractId, Pool, Season, SiteId }

// Choices that only matter in a season with quarantines.
data Tactics { prefers_quarantined: Bool = true, spares_trucks: Bool = false }

// A draft, and the contracts that it covers, in the order that they picked their hives.
data Attempt { order: List<ContractId>, tactics: Tactics, draft: Draft }

fn Attempt.new(take draft: Draft, tactics: Tactics) -> Attempt {
  if tactics.spares_trucks { draft.spare_trucks() }
  Attempt { order: [], tactics, draft }
}

// The retries of one run take up no more than this many contracts in all, and so do the rescues.
// It's a count and not a time, so that the same files always give the same plan. The more important
// contracts spend it first, and in a large season the lesser ones get none.
const effort = 3000

// Finishes with each contract before it looks at a lesser one, and never gives up one that it has
// covered. So lesser contracts have no say in whether a more important one is covered.
pub fn plan(season: Season) -> Draft {
  start = exits.first_draft(season)
  var best = Attempt(start, Tactics {})
  var short = List<ContractId>(), retry_budget = effort, rescue_budget = effort
  for contract: ContractId, details in season.contracts {
    if season.has_begun(details) or start.shortfall(season, contract) == 0 { continue }
    if not best.add(season, contract) {
      if retry(season, start, best, contract, edit retry_budget) is some(rival) {
        best = rival
      } else {
        short.push(contract)
      }
    }

    // Each short contract looks through hives that all the others have split into groups.
    rescue_budget -= short.size * (best.order.size + short.size)
    if rescue_budget >= 0 { best.rescue(season, edit short) }
  }

  finished(best.draft, season)
}

// Rerouting hives can open a way out for some that are late, and the other way around.
fn finished(take draft: Draft, season: Season) -> Draft {
  _ = exits.hasten(edit draft, season)
  loop {
    draft = with_leftovers(draft, season, season.contract_ids())
    if not exits.hasten(edit draft, season) { return draft }
  }
}

// Hives may only be able to serve one bloom on their way to another. If the leftovers would now
// cover a short contract, they're sent before a lesser one can take them.
fn Attempt.rescue(edit self, season: Season, edit short: List<ContractId>) {
  if short.is_empty() { return }
  trial = with_leftovers(@draft, season, short)
  rescued = short.filter(id => trial.shortfall(season, id) == 0)
  if rescued.is_empty() { return }
  short.retain(id => not rescued.has(id))
  @order += rescued
  @draft = trial
}

// Returns whether it could cover the contract.
fn Attempt.add(edit self, season: Season, contract: ContractId) -> Bool {
  is_covered = cover(edit @draft, season, contract, @tactics.prefers_quarantined)
  if is_covered { @order.push(contract) }
  is_covered
}

// Starts again in other orders, to cover this contract as well as all that `best` does.
fn retry(
  season: Season,
  start: Draft,
  best: Attempt,
  contract: ContractId,
  edit budget: Int,
) -> Attempt? {
  if is_outnumbered(season, best.order, contract) { return none }
  last_pick = best.order + [contract]
  by_date = last_pick.sorted_by(id => season.contracts[id].days.first)
  first_pick = [contract] + best.order
  var tried = Set.of([(last_pick, best.tactics)])
  for (order, tactics) in with_each_tactic(season, [last_pick, by_date, first_pick]) {
    if budget < order.size or not tried.add((order, tactics)) { continue }
    var rival = Attempt(start, tactics)
    for id in order {
      budget -= 1
      if not rival.add(season, id) { break }
    }

    if rival.order == order { return rival }
  }

  none
}

// Sparing trucks comes last, since it makes for more driving and longer nights.
fn with_each_tactic(
  season: Season,
  orders: [List<ContractId>],
) -> List<(List<ContractId>, Tactics)> {
  has_quarantines = season.sites.any(site => not site.quarantines.is_empty())
  preferences: List<Bool> = if has_quarantines { [true, false] } else { [true] }
  tries = orders.flat_map(order => {
    preferences.map(prefers_quarantined => (order, Tactics { prefers_quarantined }))
  })

  if not has_quarantines or season.trucks.size < 2 { return tries }
  tries + tries.map(((order, tactics)) => (order, Tactics { ..tactics, spares_trucks: true }))
}

// Whether on some day the covered contracts leave too few hives for this one.
fn is_outnumbered(season: Season, covered: [ContractId], contract: ContractId) -> Bool {
  wanted = season.contracts[contract]
  rivals = ([contract] + covered)
    .map(id => season.contracts[id])
    .filter(other => other.days.overlaps(wanted.days))
  rivals.any(starting => {
    in_bloom = rivals.filter(other => other.days.has(starting.days.first))
    in_bloom.sum(other => Int(other.hives)) > season.hive_count()
  })
}

// Returns whether it could. A contract that can't be covered takes no hives from one that can.
fn cover(
  edit draft: Draft,
  season: Season,
  contract: ContractId,
  prefers_quarantined: Bool,
) -> Bool {
  var choices = pools(season, contract)
  if not prefers_quarantined { choices.reverse() }
  for pool in choices {
    free = free_groups(draft, season, contract, pool)
    free_hives = free.sum(position => draft.groups[position].hives)
    if free_hives < draft.shortfall(season, contract) { continue }
    trial = best_filled(draft, season, contract, free)
    if trial.shortfall(season, contract) == 0 {
      draft = trial
      return true
    }
  }

  false
}

// Gives short contracts what's left. Rerouting hives can free a truck or a site for a contract
// that was passed over, so this goes on until no hive can be added anywhere.
fn with_leftovers(take draft: Draft, season: Season, short: [ContractId]) -> Draft {
  var has_changed = true
  while has_changed {
    has_changed = false
    for contract in short {
      shortfall = draft.shortfall(season, contract)
      if shortfall == 0 { continue }
      trials = pools(season, contract).map(
        pool => best_filled(draft, season, contract, free_groups(draft, season, contract, pool))
      )
      best = trials.min_by(trial => trial.shortfall(season, contract))
        else panic("there's always the healthy pool")
      if best.shortfall(season, contract) < shortfall {
        draft = best
        has_changed = true
      }
    }
  }

  draft
}

// Takes the groups in this order, or else the largest first, since small loads can use up the
// trucks' time.
fn best_filled(draft: Draft, season: Season, contract: ContractId, positions: [Size]) -> Draft {
  in_order = filled(draft, season, contract, positions)
  missing = in_order.shortfall(season, contract)
  if missing == 0 or missing == draft.shortfall(season, contract) { return in_order }
  largest_first = positions.sorted_by(position => -draft.groups[position].hives)
  if largest_first == positions { return in_order }
  by_size = filled(draft, season, contract, largest_first)
  if by_size.shortfall(season, contract) < missing { by_size } else { in_order }
}

// Sends hives from each of these groups in turn, until the contract has enough.
fn filled(take draft: Draft, season: Season, contract: ContractId, positions: [Size]) -> Draft {
  for position in positions {
    while draft.send_load(season, position, contract) {}
    if draft.shortfall(season, contract) == 0 { break }
  }

  draft.drop_empty_groups()
  draft
}

// Quarantined yards come first, since their hives can make up nobody else's numbers.
fn pools(season: Season, contract: ContractId) -> List<Pool> {
  var found = List<Pool>()
  for yard: SiteId, site in season.sites {
    pool = pool_of(season, yard, contract)
    if site.hives > 0 and pool is not :healthy { found.push(pool) }
  }

  found + [:healthy]
}

fn pool_of(season: Season, yard: SiteId, contract: ContractId) -> Pool {
  season.pool_of(yard, season.contracts[contract].days.touching_nights())
}

// The positions of the pool's groups that have no other work during the bloom, best first.
fn free_groups(draft: Draft, season: Season, contract: ContractId, pool: Pool) -> List<Size> {
  var ranked = List<((Int, Int, Int), Size)>()
  for position, group in draft.groups {
    if group.has_missed(season, contract) { continue }
    if group.clash(season, contract) is none and pool_of(season, group.yard, contract) == pool {
      ranked.push((rank(season, group, contract) else continue, position))
    }
  }

  ranked.sorted().map(((_, position)) => position)
}

// Hives that can come straight from another orchard, or go straight on to one, rank first, since
// that saves a trip. Then come the nearest, and the largest groups. It's none if there's no road.
fn rank(season: Season, group: Group, contract: ContractId) -> (Int, Int, Int)? {
  wanted = season.contracts[contract]
  neighbor = neighboring_orchard(season, group, season.welcome_nights(wanted))
  site = neighbor else resting_place(season, group)
  added_trips = if neighbor is none { 2 } else { 1 }
  (added_trips, try season.drive_minutes(site, wanted.orchard), -group.hives)
}

// An orchard where the hives are, or may be, on one of these nights.
fn neighboring_orchard(season: Season, group: Group, nights: Span) -> SiteId? {
  cohort = season.cohorts[group.cohort]
  for id in group.contracts {
    own = season.contracts[id]
    if own.days.last > cohort.since() and season.welcome_nights(own).overlaps(nights) {
      return own.orchard
    }
  }

  is_waiting = season.sites[cohort.site()].kind is :orchard and group.leaving() >= nights.first
  if is_waiting { cohort.site() } else { none }
}

// The yard that the hives stand in, or else where they go next.
fn resting_place(season: Season, group: Group) -> SiteId {
  site = season.cohorts[group.cohort].site()
  if season.sites[site].kind is :yard { site } else { group.tickets.first()?.to else site }
}
