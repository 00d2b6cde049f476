// Chooses which hives a contract gets, from those that the draft leaves free during its bloom.
import ./calendar { Span }
import ./draft { Draft }
import ./groups { Group }
import ./season { ContractId, Pool, Season, SiteId }

// Sends the contract all the hives that it needs, and returns whether it could. Otherwise it gets
// none, so a contract that can't be covered takes no hives from one that can.
pub fn cover(
  edit draft: Draft,
  season: Season,
  contract: ContractId,
  prefers_quarantined: Bool,
  stopovers: [ContractId],
) -> Bool {
  var choices = pools(season, contract)
  if not prefers_quarantined { choices.reverse() }
  for pool in choices {
    free = free_groups(draft, season, contract, pool)
    free_hives = free.sum(position => draft.groups[position].hives)
    if free_hives < draft.shortfall(contract) { continue }
    trial = best_filled(draft, season, contract, free, stopovers)
    if trial.shortfall(contract) == 0 {
      draft = trial
      return true
    }
  }

  false
}

// Gives short contracts what's left. Rerouting hives can free a truck or a site for a contract
// that was passed over, so this goes on until no hive can be added anywhere.
pub fn with_leftovers(take draft: Draft, season: Season, short: [ContractId]) -> Draft {
  var has_changed = true
  while has_changed {
    has_changed = false
    for contract in short {
      shortfall = draft.shortfall(contract)
      if shortfall == 0 { continue }
      trials = pools(season, contract).map(
        pool => best_filled(draft, season, contract, free_groups(draft, season, contract, pool))
      )
      best = trials.min_by(trial => trial.shortfall(contract))
        else panic("there's always the healthy pool")
      if best.shortfall(contract) < shortfall {
        draft = best
        has_changed = true
      }
    }
  }

  draft
}

// Takes the groups in this order, or else the largest first, since small loads can use up the
// trucks' time.
fn best_filled(
  draft: Draft,
  season: Season,
  contract: ContractId,
  positions: [Size],
  stopovers: [ContractId] = [],
) -> Draft {
  in_order = filled(draft, season, contract, positions, stopovers)
  missing = in_order.shortfall(contract)
  if missing == 0 or missing == draft.shortfall(contract) { return in_order }
  largest_first = positions.sorted_by(position => -draft.groups[position].hives)
  if largest_first == positions { return in_order }
  by_size = filled(draft, season, contract, largest_first, stopovers)
  if by_size.shortfall(contract) < missing { by_size } else { in_order }
}

// Sends hives from each of these groups in turn, until the contract has enough. Any that need no
// stopover go first.
fn filled(
  take draft: Draft,
  season: Season,
  contract: ContractId,
  positions: [Size],
  stopovers: [ContractId],
) -> Draft {
  for position in positions {
    while draft.send_load(season, position, contract) {}
    if draft.shortfall(contract) == 0 { break }
  }

  for position in positions {
    if stopovers.is_empty() or draft.shortfall(contract) == 0 { break }
    while draft.send_load(season, position, contract, stopovers) {}
  }

  draft.drop_empty_groups()
  draft
}

// Quarantined yards come first, since their hives can make up nobody else's numbers.
fn pools(season: Season, contract: ContractId) -> List<Pool> {
  var found = List<Pool>()
  for yard: SiteId, site in season.sites {
    pool = pool_of(season, yard, contract)
    if site.hives > 0 and pool is not :healthy { found.push(pool) }
  }

  found + [:healthy]
}

fn pool_of(season: Season, yard: SiteId, contract: ContractId) -> Pool {
  season.pool_of(yard, season.contracts[contract].days.touching_nights())
}

// The positions of the pool's groups that have no other work during the bloom, best first.
fn free_groups(draft: Draft, season: Season, contract: ContractId, pool: Pool) -> List<Size> {
  var ranked = List<((Int, Int, Int), Size)>()
  for position, group in draft.groups {
    if group.has_missed(season, contract) { continue }
    if group.clash(season, contract) is none and pool_of(season, group.yard, contract) == pool {
      ranked.push((rank(season, group, contract) else continue, position))
    }
  }

  ranked.sorted().map(((_, position)) => position)
}

// Hives that can come straight from another orchard, or go straight on to one, rank first, since
// that saves a trip. Then come the nearest, and the largest groups. It's none if there's no road.
fn rank(season: Season, group: Group, contract: ContractId) -> (Int, Int, Int)? {
  wanted = season.contracts[contract]
  neighbor = neighboring_orchard(season, group, season.welcome_nights(wanted))
  site = neighbor else resting_place(season, group)
  added_trips = if neighbor is none { 2 } else { 1 }
  (added_trips, try season.drive_minutes(site, wanted.orchard), -group.hives)
}

// An orchard where the hives are, or may be, on one of these nights.
fn neighboring_orchard(season: Season, group: Group, nights: Span) -> SiteId? {
  cohort = season.cohorts[group.cohort]
  for id in group.contracts {
    own = season.contracts[id]
    if own.days.last > cohort.since() and season.welcome_nights(own).overlaps(nights) {
      return own.orchard
    }
  }

  is_waiting = season.sites[cohort.site()].kind is :orchard and group.leaving() >= nights.first
  if is_waiting { cohort.site() } else { none }
}

// The yard that the hives stand in, or else where they go next.
fn resting_place(season: Season, group: Group) -> SiteId {
  site = group.site(season)
  if season.sites[site].kind is :yard { site } else { group.tickets.first()?.to else site }
}
