// Takes a drawn season part of the way through its plan, and then upsets it.
import random
import ./printouts { Load }
import ./worlds { Closure, Driven, World, site_count, yard_count }

// A careless crew misses loads and makes up others, with no regard for any rule.
pub type Upset = nothing_new | news | careless_crew

pub fn after(take world: World, planned: [Load], upset: Upset, seed: u64) -> World {
  var rng = random.new(~seed)
  world.from = rng.between(1, (world.jobs.map(job => job.last).max() else 0) + 2)
  if upset is not :nothing_new { break_news(edit world, edit rng) }

  var sites = List.filled_by(world.hives.sum(), hive => world.yard_of(hive))
  for night in 0..world.from {
    var rows = planned.filter(load => load.night == night).map(load => {
      Driven { night, truck: load.truck, from: load.from, to: load.to, hives: load.hives }
    })

    if upset is :careless_crew {
      rows.retain(_ => rng.chance(0.8))
      if made_up(world, sites, night, edit rng) is some(row) { rows.push(row) }
    }

    var moved = Set<Int>()
    for edit row in rows {
      if not (is_named(world, row.from) and is_named(world, row.to)) { continue }
      row.hives.retain(hive => sites[hive] == row.from and moved.add(hive))
      for hive in row.hives { sites[hive] = row.to }
      if not row.hives.is_empty() { world.past.push(row) }
    }
  }

  world
}

// Quarantines are announced, and contracts fall through or change.
fn break_news(edit world: World, edit rng: random.Rng) {
  for _ in 0..rng.below(3) {
    first = max(world.from + rng.between(-3, 8), 0)
    last: Int? = if rng.chance(0.3) { none } else { min(first + rng.below(15), 55) }
    world.closures.push(Closure { yard: rng.below(yard_count), first, last })
  }

  world.jobs.retain(_ => rng.chance(0.85))
  for edit job in world.jobs {
    if rng.chance(0.1) { job.hives = rng.between(1, 12) }
    if rng.chance(0.1) {
      delay = rng.between(1, 5)
      job.first += delay
      job.last += delay
    }
  }
}

fn made_up(world: World, sites: [Int], night: Int, edit rng: random.Rng) -> Driven? {
  if world.vehicles.is_empty() or not rng.chance(0.25) { return none }
  (from, to) = (try rng.choice(sites), rng.below(site_count))
  hives = List.filled_by(sites.size, hive => hive).filter(_ => rng.chance(0.6))
  if from == to {
    none
  } else {
    Driven { night, truck: rng.below(world.vehicles.size), from, to, hives }
  }
}

fn is_named(world: World, site: Int) -> Bool {
  site < yard_count
    or world.jobs.any(job => job.orchard == site)
    or world.links.any((ends, _) => ends.0 == site or ends.1 == site)
}
