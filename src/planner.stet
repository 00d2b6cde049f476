// Decides which hives serve which contracts.
import ./draft { Draft, Group }
import ./season { Contract, ContractId, Season, SiteId }

// Hives that may stand together through one bloom.
type Pool = quarantined(yard: SiteId) | healthy

// One greedy pass, which takes the contracts in this order.
data Strategy { order: List<ContractId>, prefers_quarantined: Bool }

// `covered` has a flag for each contract, the most important first. So of two such lists, the
// greater is the better: no number of lesser contracts makes up for a more important one.
data Attempt { strategy: Strategy, draft: Draft, covered: List<Bool> }

// The retries of one run take up no more than this many contracts in all, so a large season gets
// fewer of them. It's a count and not a time, so that the same files always give the same plan.
const retry_budget = 3000

pub fn plan(season: Season) -> Draft {
  var draft = best_attempt(season).draft
  send_leftovers(edit draft, season)
  draft
}

// Takes the contracts by priority. If some are left short, it tries them by date, and then tries
// giving each short one the first pick.
fn best_attempt(season: Season) -> Attempt {
  by_priority = List.filled_by(season.contracts.size, at => ContractId(at))
  var best = attempt(season, Strategy { order: by_priority, prefers_quarantined: true })
  var budget = retry_budget
  retry(edit best, edit budget, season, by_priority)
  by_date = by_priority.sorted_by(id => season.contracts[id].days.first)
  retry(edit best, edit budget, season, by_date)
  for contract in by_priority {
    if best.covered[Int(contract)] or is_outnumbered(season, best.covered, contract) { continue }
    order = [contract] + best.strategy.order.filter(other => other != contract)
    retry(edit best, edit budget, season, order)
  }

  best
}

fn retry(edit best: Attempt, edit budget: Int, season: Season, order: List<ContractId>) {
  for prefers_quarantined in [true, false] {
    if budget < order.size or not best.covered.has(false) { return }
    strategy = Strategy { order, prefers_quarantined }
    if strategy != best.strategy {
      budget -= order.size
      rival = attempt(season, strategy)
      if rival.covered > best.covered { best = rival }
    }

    if season.sites.all(site => site.quarantines.is_empty()) { return }
  }
}

// Whether on some day the covered contracts that matter more leave too few hives for this one.
fn is_outnumbered(season: Season, covered: [Bool], contract: ContractId) -> Bool {
  wanted = season.contracts[contract]
  var rivals: List<Contract> = [wanted]
  for at, other in season.contracts[..Int(contract)] {
    if covered[at] and other.days.overlaps(wanted.days) { rivals.push(other) }
  }

  rivals.any(starting => {
    in_bloom = rivals.filter(other => other.days.has(starting.days.first))
    in_bloom.sum(other => Int(other.hives)) > season.hive_count()
  })
}

fn attempt(season: Season, take strategy: Strategy) -> Attempt {
  var draft = Draft(season), covered = List.filled(season.contracts.size, false)
  for contract in strategy.order {
    covered[Int(contract)] = cover(edit draft, season, contract, strategy.prefers_quarantined)
  }

  Attempt { strategy, draft, covered }
}

// Returns whether it could. A contract that can't be covered takes no hives from one that can.
fn cover(
  edit draft: Draft,
  season: Season,
  contract: ContractId,
  prefers_quarantined: Bool,
) -> Bool {
  var choices = pools(season, contract)
  if not prefers_quarantined { choices.reverse() }
  for pool in choices {
    free = free_groups(draft, season, contract, pool)
    free_hives = free.sum(position => draft.groups[position].hives)
    if free_hives < season.contracts[contract].hives { continue }
    trial = filled(draft, season, contract, free)
    if trial.shortfall(season, contract) == 0 {
      draft = trial
      return true
    }
  }

  false
}

// Gives short contracts what's left. Rerouting hives can free a truck or a site for a contract
// that was passed over, so this goes on until no hive can be added anywhere.
fn send_leftovers(edit draft: Draft, season: Season) {
  var has_changed = true
  while has_changed {
    has_changed = false
    for contract: ContractId, _ in season.contracts {
      shortfall = draft.shortfall(season, contract)
      if shortfall == 0 { continue }
      trials = pools(season, contract)
        .map(pool => filled(draft, season, contract, free_groups(draft, season, contract, pool)))
      best = trials.min_by(trial => trial.shortfall(season, contract))
        else panic("there's always the healthy pool")
      if best.shortfall(season, contract) < shortfall {
        draft = best
        has_changed = true
      }
    }
  }
}

// Sends hives from each of these groups in turn, until the contract has enough.
fn filled(take draft: Draft, season: Season, contract: ContractId, positions: [Size]) -> Draft {
  for position in positions {
    while draft.send_load(season, position, contract) {}
    if draft.shortfall(season, contract) == 0 { break }
  }

  draft.drop_empty_groups()
  draft
}

// Quarantined yards come first, since their hives can make up nobody else's numbers.
fn pools(season: Season, contract: ContractId) -> List<Pool> {
  var found = List<Pool>()
  for yard: SiteId, site in season.sites {
    pool = pool_of(season, yard, contract)
    if site.hives > 0 and pool is not :healthy { found.push(pool) }
  }

  found + [:healthy]
}

fn pool_of(season: Season, yard: SiteId, contract: ContractId) -> Pool {
  bloom = season.contracts[contract].days.touching_nights()
  if season.sites[yard].is_quarantined_on(bloom) { :quarantined(yard) } else { :healthy }
}

// The positions of the pool's groups that have no other work during the bloom, best first.
fn free_groups(draft: Draft, season: Season, contract: ContractId, pool: Pool) -> List<Size> {
  var ranked = List<((Int, Int, Int), Size)>()
  for position, group in draft.groups {
    if group.clash(season, contract) is none and pool_of(season, group.yard, contract) == pool {
      ranked.push((rank(season, group, contract) else continue, position))
    }
  }

  ranked.sorted().map(((_, position)) => position)
}

// Hives that can come straight from another orchard, or go straight on to one, rank first, since
// that saves a trip. Then come the nearest, and the largest groups. It's none if there's no road.
fn rank(season: Season, group: Group, contract: ContractId) -> (Int, Int, Int)? {
  wanted = season.contracts[contract]
  neighbor = group.contracts.first_where(own => {
    season.welcome_nights(season.contracts[own]).overlaps(season.welcome_nights(wanted))
  })

  site = if neighbor is some(own) { season.contracts[own].orchard } else { group.yard }
  added_trips = if neighbor is none { 2 } else { 1 }
  (added_trips, try season.drive_minutes(site, wanted.orchard), -group.hives)
}
