// Decides which hives serve which contracts.
import ./draft { Draft, Group }
import ./season { ContractId, Season, SiteId }

// Hives that may stand together through one bloom.
type Pool = quarantined(yard: SiteId) | healthy

pub fn plan(season: Season) -> Draft {
  var draft = Draft(season)
  for contract: ContractId, _ in season.contracts { cover_or_skip(edit draft, season, contract) }
  send_leftovers(edit draft, season)
  draft
}

// A contract that can't be covered takes no hives from one that can.
fn cover_or_skip(edit draft: Draft, season: Season, contract: ContractId) {
  for pool in pools(season, contract) {
    free = free_groups(draft, season, contract, pool)
    free_hives = free.sum(position => draft.groups[position].hives)
    if free_hives < season.contracts[contract].hives { continue }
    trial = filled(draft, season, contract, free)
    if trial.shortfall(season, contract) == 0 {
      draft = trial
      return
    }
  }
}

// Gives short contracts what's left. Rerouting hives can free a truck or a site for a contract
// that was passed over, so this goes on until no hive can be added anywhere.
fn send_leftovers(edit draft: Draft, season: Season) {
  var has_changed = true
  while has_changed {
    has_changed = false
    for contract: ContractId, _ in season.contracts {
      shortfall = draft.shortfall(season, contract)
      if shortfall == 0 { continue }
      trials = pools(season, contract)
        .map(pool => filled(draft, season, contract, free_groups(draft, season, contract, pool)))
      best = trials.min_by(trial => trial.shortfall(season, contract))
        else panic("there's always the healthy pool")
      if best.shortfall(season, contract) < shortfall {
        draft = best
        has_changed = true
      }
    }
  }
}

// Sends hives from each of these groups in turn, until the contract has enough.
fn filled(take draft: Draft, season: Season, contract: ContractId, positions: [Size]) -> Draft {
  for position in positions {
    while draft.send_load(season, position, contract) {}
    if draft.shortfall(season, contract) == 0 { break }
  }

  draft.drop_empty_groups()
  draft
}

// Quarantined yards come first, since their hives can make up nobody else's numbers.
fn pools(season: Season, contract: ContractId) -> List<Pool> {
  var found = List<Pool>()
  for yard: SiteId, site in season.sites {
    pool = pool_of(season, yard, contract)
    if site.hives > 0 and pool is not :healthy { found.push(pool) }
  }

  found + [:healthy]
}

fn pool_of(season: Season, yard: SiteId, contract: ContractId) -> Pool {
  bloom = season.contracts[contract].days.touching_nights()
  if season.sites[yard].is_quarantined_on(bloom) { :quarantined(yard) } else { :healthy }
}

// The positions of the pool's groups that have no other work during the bloom, best first.
fn free_groups(draft: Draft, season: Season, contract: ContractId, pool: Pool) -> List<Size> {
  var ranked = List<((Int, Int, Int), Size)>()
  for position, group in draft.groups {
    if group.clash(season, contract) is none and pool_of(season, group.yard, contract) == pool {
      ranked.push((rank(season, group, contract) else continue, position))
    }
  }

  ranked.sorted().map(((_, position)) => position)
}

// Hives that can come straight from another orchard, or go straight on to one, rank first, since
// that saves a trip. Then come the nearest, and the largest groups. It's none if there's no road.
fn rank(season: Season, group: Group, contract: ContractId) -> (Int, Int, Int)? {
  wanted = season.contracts[contract]
  neighbor = group.contracts.first_where(own => {
    season.welcome_nights(season.contracts[own]).overlaps(season.welcome_nights(wanted))
  })

  site = if neighbor is some(own) { season.contracts[own].orchard } else { group.yard }
  added_trips = if neighbor is none { 2 } else { 1 }
  (added_trips, try season.drive_minutes(site, wanted.orchard), -group.hives)
}
