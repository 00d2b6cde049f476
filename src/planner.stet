// Decides the order in which contracts pick their hives, and what to try when one is short.
//
// Contracts are taken up by priority, and each first picks from the hives that those before it
// left. If that doesn't cover it, these are tried in turn:
//
// 1. `retry` starts again in other orders. That helps if a more important contract took hives or
//    trucks that it could have done without.
// 2. `rescue` offers the leftover hives to all the short contracts at once. That helps if hives can
//    only serve one bloom on their way to another.
// 3. `go_back_for` returns to how things stood when the contract turned out short. That helps if it
//    needs a lesser one, and those between them have since taken the hives, the trucks or that
//    one's places. It tries the lesser ones as stopovers (`by_way_of`), and then lets the latest
//    pick first (`helped_by`).
//
// The first is only tried once. The others are tried again after each lesser contract.
import ./draft { Draft, Snapshot }
import ./exits
import ./first_draft
import ./picking
import ./season { ContractId, Season }

// The budgets are counts and not times, so that the same files always give the same plan. The more
// important contracts spend them first, and in a large season the lesser ones get none.

// A retry costs one for each contract that picks its hives again.
const retry_effort = 3000

// After each contract, a rescue costs the number of short contracts times the number taken up,
// since each short one looks through hives that all the others have split into groups. That lasts
// for about 20 contracts if they're all short. Once it's spent, the search doesn't go back either.
const rescue_effort = 3000

// Going back costs one whenever it covers the contract, and so has to plan the lesser ones again.
const most_returns = 20

// Choices that only matter in a season with quarantines.
data Tactics { prefers_quarantined: Bool = true, spares_trucks: Bool = false }

// A draft, and the contracts that it covers, in the order that they picked their hives. Some could
// only be covered by way of others, and `stopovers` has those that they may use.
data Attempt {
  order: List<ContractId> = [],
  tactics: Tactics,
  draft: Draft,
  stopovers: Map<ContractId, List<ContractId>> = Map(),
}

// How things stand once some of the contracts have been taken up. Going back to it also gives back
// what was spent of these two budgets since.
data Progress {
  best: Attempt,
  short: List<ContractId> = [],
  retry_budget: Int = retry_effort,
  rescue_budget: Int = rescue_effort,
}

// One line of the search. `setbacks` has how things stood just after each contract that turned out
// short.
data Line { now: Progress, setbacks: Map<ContractId, Progress> = Map() }

// What every line shares.
data Planner { season: read Season, start: read Draft, returns_left: Int = most_returns }

// Finishes with each contract before it looks at a lesser one, and only gives up one that it has
// covered to cover a more important one. So lesser contracts have no say in whether that one is
// covered, unless it needs their help.
pub fn plan(season: Season) -> Draft {
  start = first_draft.make(season)
  var planner = Planner { season, start }
  var line = Line { now: Progress { best: Attempt(start, Tactics {}) } }
  for contract in season.contract_ids() { planner.take_up(edit line, contract) }
  finished(line.now.best.draft, season)
}

fn Planner.take_up(edit self, edit line: Line, contract: ContractId) {
  if @season.has_begun(@season.contracts[contract]) or @start.shortfall(contract) == 0 { return }
  edit now = line.now
  if not now.best.add(@season, contract) and not now.retry(@season, @start, contract) {
    now.short.push(contract)
  }

  now.rescue_budget -= now.short.size * (now.best.order.size + now.short.size)
  if now.rescue_budget < 0 { return }
  now.best.rescue(@season, edit now.short)
  if line.now.short.has(contract) { line.setbacks[contract] = line.now }
  for short in copy line.now.short {
    if @go_back_for(edit line, short, contract) { return }
  }
}

// Starts again in other orders, to cover this contract as well as all that are covered now. Returns
// whether it could.
fn Progress.retry(edit self, season: Season, start: Draft, contract: ContractId) -> Bool {
  if is_outnumbered(season, @best.order, contract) { return false }
  last_pick = @best.order + [contract]
  by_date = last_pick.sorted_by(id => season.contracts[id].days.first)
  first_pick = [contract] + @best.order
  var tried = Set.of([(last_pick, @best.tactics)])
  for (order, tactics) in with_each_tactic(season, [last_pick, by_date, first_pick]) {
    if @retry_budget < order.size or not tried.add((order, tactics)) { continue }
    var rival = Attempt(start, tactics)
    rival.stopovers = @best.stopovers
    for id in order {
      @retry_budget -= 1
      if not rival.add(season, id) { break }
    }

    if rival.order == order {
      @best = rival
      return true
    }
  }

  false
}

// Sends the leftovers now if that covers a short contract, before a lesser one can take them.
fn Attempt.rescue(edit self, season: Season, edit short: List<ContractId>) {
  if short.is_empty() { return }
  trial = picking.with_leftovers(@draft, season, short)
  rescued = short.filter(id => trial.shortfall(id) == 0)
  if rescued.is_empty() { return }
  short.retain(id => not rescued.has(id))
  @order += rescued
  @draft = trial
}

// Covers `short` from its setback, with the help of contracts as far down as `latest`, and then
// takes those up again in a rival line. Returns whether the rival was better, and so was kept.
fn Planner.go_back_for(edit self, edit line: Line, short: ContractId, latest: ContractId) -> Bool {
  before = line.setbacks.get(short) else return false
  if @returns_left == 0 or is_outnumbered(@season, before.best.order, short) { return false }

  // No hive can serve two blooms that overlap.
  days = @season.contracts[short].days
  if latest != short and @season.contracts[latest].days.overlaps(days) { return false }
  so_far = @season.contract_ids()[..Int(latest) + 1]
  best = before.best.by_way_of(@season, short, so_far)
    else before.best.helped_by(@season, short, latest)
    else return false

  @returns_left -= 1
  now = Progress { ..before, best, short: before.short.filter(id => id != short) }
  var rival = Line { now, setbacks: line.setbacks }
  rival.setbacks.retain((id, _) => Int(id) < Int(short))
  rival.now.best.rescue(@season, edit rival.now.short)
  for contract in so_far[Int(short) + 1..] { @take_up(edit rival, contract) }

  // One that's more important still may have been rescued since the setback, and not in the rival.
  if not rival.now.is_better_than(line.now, so_far) { return false }
  line = rival
  true
}

// The most important contract that only one of the two covers decides between them.
fn Progress.is_better_than(self, other: Progress, by_priority: [ContractId]) -> Bool {
  deciding = by_priority.first_where(id => @short.has(id) != other.short.has(id)) else return false
  other.short.has(deciding)
}

// Covers the contract with hives that serve some of these others on their way there or home.
fn Attempt.by_way_of(self, season: Season, contract: ContractId, others: [ContractId]) -> Attempt? {
  var trial = copy self
  trial.stopovers[contract] = others
  if trial.add(season, contract) { trial } else { none }
}

// Covers the contract after a lesser one, whose trips may put a truck or hives where it needs them.
fn Attempt.helped_by(self, season: Season, contract: ContractId, lesser: ContractId) -> Attempt? {
  if lesser == contract { return none }
  var trial = copy self, short: List<ContractId> = [contract]
  if not trial.add(season, lesser) { short.push(lesser) }
  trial.rescue(season, edit short)
  if short.has(contract) { none } else { trial }
}

fn Attempt.new(take draft: Draft, tactics: Tactics) -> Attempt {
  if tactics.spares_trucks { draft.spare_trucks() }
  Attempt { tactics, draft }
}

// Returns whether it could cover the contract.
fn Attempt.add(edit self, season: Season, contract: ContractId) -> Bool {
  stopovers = @stopovers.get(contract) else []
  is_covered = picking.cover(edit @draft, season, contract, @tactics.prefers_quarantined, stopovers)
  if is_covered { @order.push_unique(contract) }
  is_covered
}

// Sparing trucks comes last, since it makes for more driving and longer nights.
fn with_each_tactic(
  season: Season,
  orders: [List<ContractId>],
) -> List<(List<ContractId>, Tactics)> {
  has_quarantines = season.sites.any(site => not site.quarantines.is_empty())
  preferences: List<Bool> = if has_quarantines { [true, false] } else { [true] }
  tries = orders.flat_map(order => {
    preferences.map(prefers_quarantined => (order, Tactics { prefers_quarantined }))
  })

  if not has_quarantines or season.trucks.size < 2 { return tries }
  tries + tries.map(((order, tactics)) => (order, Tactics { ..tactics, spares_trucks: true }))
}

// Whether on some day the covered contracts leave too few hives for this one.
fn is_outnumbered(season: Season, covered: [ContractId], contract: ContractId) -> Bool {
  wanted = season.contracts[contract]
  rivals = ([contract] + covered)
    .map(id => season.contracts[id])
    .filter(other => other.days.overlaps(wanted.days))
  rivals.any(starting => {
    in_bloom = rivals.filter(other => other.days.has(starting.days.first))
    in_bloom.sum(other => Int(other.hives)) > season.hive_count()
  })
}

// Sending the leftovers can open a way out for late hives, and the other way around, so the two
// take turns until no hives can leave sooner.
//
// They can also undo each other, if hives that are evicted after all can then be sent back to their
// bloom. A draft that's seen twice would come round for ever, so from then on none are evicted. The
// turns then end, since contracts only gain hives, and when they don't, hives only leave sooner.
fn finished(take draft: Draft, season: Season) -> Draft {
  _ = exits.hasten(edit draft, season)
  var seen = Set<Snapshot>(), may_evict = true
  loop {
    draft = picking.with_leftovers(draft, season, season.contract_ids())
    if not exits.hasten(edit draft, season, may_evict) { return draft }
    if not seen.add(draft.snapshot()) { may_evict = false }
  }
}
