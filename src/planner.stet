// Decides which hives serve which contracts.
import ./draft { Draft }
import ./exits
import ./first_draft
import ./picking
import ./season { ContractId, Season }

// Choices that only matter in a season with quarantines.
data Tactics { prefers_quarantined: Bool = true, spares_trucks: Bool = false }

// A draft, and the contracts that it covers, in the order that they picked their hives. Some could
// only be covered by way of others, and `stopovers` has those that they may use.
data Attempt {
  order: List<ContractId> = [],
  tactics: Tactics,
  draft: Draft,
  stopovers: Map<ContractId, List<ContractId>> = Map(),
}

fn Attempt.new(take draft: Draft, tactics: Tactics) -> Attempt {
  if tactics.spares_trucks { draft.spare_trucks() }
  Attempt { tactics, draft }
}

// The retries of one run take up no more than this many contracts in all, and so do the rescues.
// It's a count and not a time, so that the same files always give the same plan. The more important
// contracts spend it first, and in a large season the lesser ones get none.
const effort = 3000

// How often one run may go back to a short contract and plan the lesser ones again.
const most_returns = 20

// How things stand once some of the contracts have been taken up.
data Progress {
  best: Attempt,
  short: List<ContractId> = [],
  retry_budget: Int = effort,
  rescue_budget: Int = effort,
}

// `setbacks` has how things stood just after each contract that turned out short, in order.
data Planner {
  season: read Season,
  start: read Draft,
  now: Progress,
  setbacks: Map<ContractId, Progress> = Map(),
  returns_left: Int = most_returns,
}

// Finishes with each contract before it looks at a lesser one, and only gives up one that it has
// covered to cover a more important one. So lesser contracts have no say in whether that one is
// covered, unless it needs their help.
pub fn plan(season: Season) -> Draft {
  start = first_draft.make(season)
  var planner = Planner { season, start, now: Progress { best: Attempt(start, Tactics {}) } }
  for contract in season.contract_ids() { planner.take_up(contract) }
  finished(planner.now.best.draft, season)
}

fn Planner.take_up(edit self, contract: ContractId) {
  if @season.has_begun(@season.contracts[contract]) or @start.shortfall(contract) == 0 { return }

  edit now = @now
  if not now.best.add(@season, contract) {
    if retry(@season, @start, now.best, contract, edit now.retry_budget) is some(rival) {
      now.best = rival
    } else {
      now.short.push(contract)
    }
  }

  // Each short contract looks through hives that all the others have split into groups.
  now.rescue_budget -= now.short.size * (now.best.order.size + now.short.size)
  if now.rescue_budget < 0 { return }
  now.best.rescue(@season, edit now.short)
  if @now.short.has(contract) { @setbacks[contract] = @now }
  for short in copy @now.short {
    if @go_back_for(short, contract) { return }
  }
}

// The latest contract might help to cover a short one, if those between them hadn't taken the
// hives, the trucks or that contract's places. So this goes back to before they did, and then takes
// them up again. Returns whether that covered it.
fn Planner.go_back_for(edit self, short: ContractId, latest: ContractId) -> Bool {
  before = @setbacks.get(short) else return false
  if @returns_left == 0 or is_outnumbered(@season, before.best.order, short) { return false }

  // No hive can serve two blooms that overlap.
  days = @season.contracts[short].days
  if latest != short and @season.contracts[latest].days.overlaps(days) { return false }
  so_far = @season.contract_ids()[..Int(latest) + 1]
  best = before.best.by_way_of(@season, short, so_far)
    else before.best.helped_by(@season, short, latest)
    else return false
  var progress = Progress { ..before, best, short: before.short.filter(id => id != short) }
  progress.best.rescue(@season, edit progress.short)

  @returns_left -= 1
  var rival = Planner { ..self, now: progress }
  rival.setbacks.retain((id, _) => Int(id) < Int(short))
  for contract in so_far[Int(short) + 1..] { rival.take_up(contract) }
  @returns_left = rival.returns_left

  // One that's more important still may have been rescued since, and not this time.
  if so_far.map(id => rival.now.short.has(id)) >= so_far.map(id => @now.short.has(id)) {
    return false
  }

  @now = rival.now
  @setbacks = rival.setbacks
  true
}

// Covers the contract with hives that serve some of these others on their way there or home.
fn Attempt.by_way_of(self, season: Season, contract: ContractId, others: [ContractId]) -> Attempt? {
  var trial = copy self
  trial.stopovers[contract] = others
  if trial.add(season, contract) { trial } else { none }
}

// Covers the contract after a lesser one, whose trips may put a truck or hives where it needs them.
fn Attempt.helped_by(self, season: Season, contract: ContractId, lesser: ContractId) -> Attempt? {
  if lesser == contract { return none }
  var trial = copy self, short: List<ContractId> = [contract]
  if not trial.add(season, lesser) { short.push(lesser) }
  trial.rescue(season, edit short)
  if short.has(contract) { none } else { trial }
}

// Rerouting hives can open a way out for some that are late, and the other way around.
fn finished(take draft: Draft, season: Season) -> Draft {
  _ = exits.hasten(edit draft, season)
  loop {
    draft = picking.with_leftovers(draft, season, season.contract_ids())
    if not exits.hasten(edit draft, season) { return draft }
  }
}

// Hives may only be able to serve one bloom on their way to another. If the leftovers would now
// cover a short contract, they're sent before a lesser one can take them.
fn Attempt.rescue(edit self, season: Season, edit short: List<ContractId>) {
  if short.is_empty() { return }
  trial = picking.with_leftovers(@draft, season, short)
  rescued = short.filter(id => trial.shortfall(id) == 0)
  if rescued.is_empty() { return }
  short.retain(id => not rescued.has(id))
  @order += rescued
  @draft = trial
}

// Returns whether it could cover the contract.
fn Attempt.add(edit self, season: Season, contract: ContractId) -> Bool {
  stopovers = @stopovers.get(contract) else []
  is_covered = picking.cover(edit @draft, season, contract, @tactics.prefers_quarantined, stopovers)
  if is_covered { @order.push_unique(contract) }
  is_covered
}

// Starts again in other orders, to cover this contract as well as all that `best` does.
fn retry(
  season: Season,
  start: Draft,
  best: Attempt,
  contract: ContractId,
  edit budget: Int,
) -> Attempt? {
  if is_outnumbered(season, best.order, contract) { return none }
  last_pick = best.order + [contract]
  by_date = last_pick.sorted_by(id => season.contracts[id].days.first)
  first_pick = [contract] + best.order
  var tried = Set.of([(last_pick, best.tactics)])
  for (order, tactics) in with_each_tactic(season, [last_pick, by_date, first_pick]) {
    if budget < order.size or not tried.add((order, tactics)) { continue }
    var rival = Attempt(start, tactics)
    rival.stopovers = best.stopovers
    for id in order {
      budget -= 1
      if not rival.add(season, id) { break }
    }

    if rival.order == order { return rival }
  }

  none
}

// Sparing trucks comes last, since it makes for more driving and longer nights.
fn with_each_tactic(
  season: Season,
  orders: [List<ContractId>],
) -> List<(List<ContractId>, Tactics)> {
  has_quarantines = season.sites.any(site => not site.quarantines.is_empty())
  preferences: List<Bool> = if has_quarantines { [true, false] } else { [true] }
  tries = orders.flat_map(order => {
    preferences.map(prefers_quarantined => (order, Tactics { prefers_quarantined }))
  })

  if not has_quarantines or season.trucks.size < 2 { return tries }
  tries + tries.map(((order, tactics)) => (order, Tactics { ..tactics, spares_trucks: true }))
}

// Whether on some day the covered contracts leave too few hives for this one.
fn is_outnumbered(season: Season, covered: [ContractId], contract: ContractId) -> Bool {
  wanted = season.contracts[contract]
  rivals = ([contract] + covered)
    .map(id => season.contracts[id])
    .filter(other => other.days.overlaps(wanted.days))
  rivals.any(starting => {
    in_bloom = rivals.filter(other => other.days.has(starting.days.first))
    in_bloom.sum(other => Int(other.hives)) > season.hive_count()
  })
}
