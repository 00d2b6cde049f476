// Holds the answers for thousands of random seasons to the replay.
import random
import ./lone_hive
import ./makers { crowded, replanned, with_downtime, with_much_downtime }
import ./printouts {
  Excuse, has_unbooked_hives, loads_for, output_for, printed_for, read_alerts, read_coverage,
  read_shortfalls,
}
import ./replay { expect_sound }
import ./upsets { Upset }
import ./worlds { Closure, Outage, Terrain, World, link_minutes, yard_count }

test "a printed schedule keeps every rule when it's replayed" (terrain: Terrain, seed: u64) {
  expect_sound(worlds.draw(terrain, seed))
}

// Trips that fit alone but not together are rare, and it takes two valleys to see them.
fn fixed_seasons(terrain: Terrain) -> Int {
  if terrain is :two_valleys { 2000 } else { 1000 }
}

test "the plans for the fixed seasons on each terrain keep every rule" {
  set_time_limit(120s)
  terrain = each(Terrain.all)
  for seed in 0..fixed_seasons(terrain) { expect_sound(worlds.draw(terrain, u64(seed))) }
}

test "a printed replan keeps every rule, apart from the breaches in its alerts" (
  terrain: Terrain,
  upset: Upset,
  seed: u64,
) {
  expect_sound(replanned(terrain, upset, seed))
}

const fixed_replans = 300

test "the fixed replans on each terrain keep every rule" {
  set_time_limit(120s)
  (terrain, upset) = (each(Terrain.all), each(Upset.all))
  for seed in 0..fixed_replans {
    expect_sound(replanned(terrain, upset, u64(seed)), is_strict: true)
  }
}

test "a plan or a replan with downtime keeps every rule" (
  terrain: Terrain,
  upset: Upset?,
  seed: u64,
) {
  expect_sound(with_downtime(terrain, upset, seed))
}

test "the fixed plans and replans with downtime keep every rule, and book all that fits" {
  set_time_limit(120s)
  upset: Upset? = each(none, :nothing_new, :news, :careless_crew)
  terrain = each(Terrain.all)
  for seed in 0..fixed_replans {
    world = with_downtime(terrain, upset, u64(seed))
    expect_sound(world, is_strict: true)
    expect lone_hive.may_fail_to_book(world) or not has_unbooked_hives(world)
  }
}

test "the fixed replans with much downtime keep every rule" {
  set_time_limit(120s)
  terrain: Terrain = each(:straight_road, :stepping_stones)
  upset = each(Upset.all)
  for seed in 0..fixed_replans { expect_sound(with_much_downtime(terrain, upset, u64(seed))) }
}

test "downtime that's over before the first night changes nothing" (terrain: Terrain, seed: u64) {
  var world = replanned(terrain, :news, seed)
  before = output_for(world)
  for truck, _ in copy world.vehicles {
    world.outages.push(Outage { truck, first: 0, last: world.from - 1 })
  }

  expect output_for(world) == before
}

test "a replan makes the most of the hives that stayed in a crowded orchard" {
  set_time_limit(120s)
  upset = each(Upset.all)
  for seed in 0..fixed_replans { expect_sound(crowded(upset, u64(seed))) }
}

// How many hives each bloom that has begun gets.
fn cover_so_far(world: World) -> List<Int> {
  read_coverage(world, printed_for(world))
    .filter(cover => world.jobs[cover.job].first <= world.from)
    .map(cover => cover.hives.size)
}

test "a quarantine that's over before any truck is back takes no hives from a bloom" {
  set_time_limit(120s)
  terrain = each(Terrain.all)
  for seed in 0..500 {
    var rng = random.new(u64(seed)), world = replanned(terrain, :careless_crew, u64(seed))
    (yard, last) = (rng.below(yard_count), world.from + rng.below(4))
    for truck, _ in copy world.vehicles { world.outages.push(Outage { truck, first: 0, last }) }
    with_closure = World { ..world, closures: [Closure { yard, first: 0, last }] }
    expect_sound(with_closure)
    expect cover_so_far(with_closure) == cover_so_far(World { ..world, closures: [] })
  }
}

// Otherwise a change to how seasons are drawn could leave the replay with nothing hard to check.
test "hives on the drawn networks meet every kind of road and quarantine" {
  var seen = Set<Text>()
  for seed in 0..100 {
    world = worlds.draw(:network, u64(seed))
    for load in loads_for(world) {
      minutes = world.driven(load.from, load.to)
      direct = link_minutes(world.links, load.from, load.to)
      if direct is none { seen.add("a junction") }
      if direct is some(slower) and slower > minutes { seen.add("a loop") }
      if world.driven(load.to, load.from) > minutes { seen.add("a slower way back") }
      if world.jobs.any(job => world.drive(load.from, job.orchard) is none) { seen.add("no road") }
      if world.closures.any(ban => ban.yard == load.from and ban.last is none) {
        seen.add("no last day")
      }
    }
  }

  expect seen.keys().sorted()
    == ["a junction", "a loop", "a slower way back", "no last day", "no road"]
}

test "the fixed seasons give every reason for a shortfall that a fresh plan can" {
  set_time_limit(120s)
  var given = Set<Excuse>()
  for terrain in Terrain.all {
    for seed in 0..fixed_seasons(terrain) {
      for shortfall in read_shortfalls(printed_for(worlds.draw(terrain, u64(seed)))) {
        for (excuse, _), _ in shortfall.idle { given.add(excuse) }
      }
    }
  }

  expect given == Set.of(Excuse.all.filter(excuse => excuse != :too_late))
}

test "the fixed replans give every kind of alert, and say that it's too late for a bloom" {
  var given = Set<Excuse>(), kinds = Set<(Text, Bool, Bool)>()
  for seed in 0..fixed_replans {
    world = replanned(:network, :careless_crew, u64(seed))
    (printed, lines) = output_for(world)
    for shortfall in read_shortfalls(printed) {
      for (excuse, _), _ in shortfall.idle { given.add(excuse) }
    }

    for _, alert in read_alerts(world, lines) {
      kinds.add((alert.kind, alert.site < yard_count, alert.leaving is none))
    }
  }

  // Each kind has both endings, and a quarantine is broken both in yards and in orchards.
  expect given.has(:too_late) and kinds.size == 6
}
