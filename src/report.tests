// Plans random seasons, and replays each printed schedule one hive and one night at a time. The
// replay is written from SPEC.md, reads only the text, and calls none of the program's code.
import ./lone_hive
import ./planner
import ./printouts { Cover, Excuse, Load, Shortfall, read_coverage, read_loads, read_shortfalls }
import ./worlds { Job, Terrain, World, last_night, link_minutes, site_count, yard_count }

data Hive { yard: Int, site: Int, moved_on: List<Int> = [] }

fn World.expect_no_mixing(self, together: [Hive], night: Int) {
  if together.first_where(hive => @is_quarantined(hive.yard, night)) is some(sick) {
    expect together.all(hive => hive.yard == sick.yard)
  }
}

fn World.driven(self, from: Int, to: Int) -> Int {
  @drive(from, to) else panic("a truck went where no road does")
}

// The time that it takes to follow the printed directions, road by road.
fn World.minutes_along(self, way: [Int]) -> Int? {
  var minutes = 0
  for at, place in way[1..] { minutes += try link_minutes(@links, way[at], place) }
  minutes
}

// The crew is told of each drive that the truck has to make, by a quickest way, and of no other.
fn World.expect_right_directions(self, parked_at: Int, load: Load) {
  expect @minutes_along(load.way) == @driven(load.from, load.to)
  expect (load.approach is none) == (parked_at == load.from)
  empty = load.approach else return
  expect empty.truck == load.truck and empty.due == load.start
  expect empty.way.first() == parked_at and empty.way.last() == load.from
  expect empty.minutes == @driven(parked_at, load.from)
  expect @minutes_along(empty.way) == empty.minutes
}

// Returns where each hive is on each day.
fn World.replay(self, loads: [Load]) -> List<List<Int>> {
  var hives = List<Hive>()
  for yard, count in @hives { hives.grow_by(count, Hive { yard, site: yard }) }
  var parked = @vehicles.map(truck => (truck.base, 20 * 60))
  var days: List<List<Int>> = [hives.map(hive => hive.site)]
  expect loads.all(load => 0 <= load.night <= last_night)
  for night in 0..=last_night {
    (dusk, dawn) = @dark(night)
    var carried = List.filled(@vehicles.size, List<Hive>())  // by each truck, all night long
    for load in loads.filter(each => each.night == night).sorted_by(each => each.start) {
      truck = @vehicles[load.truck]
      (parked_at, free_at) = parked[load.truck]
      expect load.hives.size <= truck.capacity
      expect dusk <= load.start and load.end <= dawn
      expect load.end - load.start == truck.loading + @driven(load.from, load.to) + truck.unloading
      expect free_at + @driven(parked_at, load.from) <= load.start
      @expect_right_directions(parked_at, load)
      expect load.is_marked == load.hives.any(at => @is_quarantined(hives[at].yard, night))
      parked[load.truck] = (load.to, load.end)
      carried[load.truck] += load.hives.map(at => hives[at])
      for at in load.hives {
        edit hive = hives[at]
        expect hive.site == load.from and hive.moved_on.size < @max_moves
        expect hive.moved_on.all(earlier => night - earlier > @rest)
        expect hive.yard == load.to or @takes_visitors(load.to, night)
        hive.site = load.to
        hive.moved_on.push(night)
      }

      @expect_no_mixing(hives.filter(hive => hive.site == load.to), night)
    }

    for cargo in carried { @expect_no_mixing(cargo, night) }
    for site in 0..site_count {
      @expect_no_mixing(hives.filter(hive => hive.site == site), night)
    }

    days.push(hives.map(hive => hive.site))
  }

  days
}

// The very hives that a row names stay for the whole bloom, and count toward nothing else then.
fn World.expect_true_coverage(self, coverage: [Cover], days: [List<Int>]) {
  var counted = Set<(Int, Int)>()
  for cover in coverage {
    job = @jobs[cover.job]
    for hive in cover.hives {
      for day in job.first..=job.last {
        expect days[day][hive] == job.orchard and not counted.has((day, hive))
        counted.add((day, hive))
      }
    }
  }
}

fn World.jobs_of(self, coverage: [Cover], hive: Int) -> List<Job> {
  coverage.filter(cover => cover.hives.has(hive)).map(cover => @jobs[cover.job])
}

fn World.expect_no_overstay(self, coverage: [Cover], days: [List<Int>]) {
  for hive in 0..@hives.sum() {
    jobs = @jobs_of(coverage, hive)
    for day, sites in days { expect @is_welcome(jobs, sites[hive], day) }
    expect days[days.size - 1][hive] < yard_count
  }
}

// Each hive serves the contract, or is working elsewhere, or is given a reason.
fn World.expect_every_hive_accounted_for(self, coverage: [Cover], short: Cover, said: Shortfall) {
  wanted = @jobs[short.job]
  owned = @hives.sum()
  expect said.job == short.job and said.missing == wanted.hives - short.hives.size
  expect said.owned == if owned < wanted.hives { owned } else { none }

  rivals = coverage
    .filter(cover => @jobs[cover.job].overlaps(wanted))
    .sorted_by(cover => @jobs[cover.job].first)
  var working = Map<Int, Int>(), unexplained = List.filled(yard_count, 0)
  for hive in 0..owned {
    if short.hives.has(hive) { continue }
    if rivals.first_where(cover => cover.hives.has(hive)) is some(rival) {
      working.increment(rival.job)
    } else {
      unexplained[@yard_of(hive)] += 1
    }
  }

  for (_, yard), hives in said.idle { unexplained[yard] -= hives }
  expect said.working == working and unexplained.all(hives => hives == 0)
}

fn World.expect_true_reasons(
  self,
  loads: [Load],
  days: [List<Int>],
  coverage: [Cover],
  said: Shortfall,
) {
  wanted = @jobs[said.job]
  var idle = Map<(Excuse, Int), Int>()
  for hive in 0..@hives.sum() {
    own = @jobs_of(coverage, hive)
    if own.any(job => job.overlaps(wanted)) { continue }
    excuse = lone_hive.obstacle(self, loads, days, hive, own, wanted)
    idle.increment((excuse, @yard_of(hive)))
  }

  expect said.idle == idle
}

fn World.expect_sound(self, printed: Str) {
  loads = read_loads(self, printed)
  coverage = read_coverage(self, printed)
  days = @replay(loads)
  @expect_true_coverage(coverage, days)
  @expect_no_overstay(coverage, days)

  by_priority = List.filled_by(@jobs.size, at => at).sorted_by(at => @jobs[at].priority)
  expect coverage.map(cover => cover.job) == by_priority
  short = coverage.filter(cover => cover.hives.size < @jobs[cover.job].hives)
  shortfalls = read_shortfalls(printed)
  expect shortfalls.size == short.size
  for at, said in shortfalls {
    @expect_every_hive_accounted_for(coverage, short[at], said)
    @expect_true_reasons(loads, days, coverage, said)
  }

  covered = @jobs.size - short.size
  contracts = @jobs.size.with_noun("contract", "contracts")
  trips = loads.size.with_noun("trip", "trips")
  expect printed.ends_with("\n{covered} of {contracts} covered, with {trips}.\n")
}

fn printed_for(world: World) -> Text {
  season = world.sample().season()
  draft = planner.plan(season)
  approved = rules.approve(season, draft.plan(season)) else panic("the planner broke a rule")
  var shortfalls = Map<ContractId, Blockers>()
  for id: ContractId, _ in season.contracts {
    if approved.shortfall(id) > 0 { shortfalls[id] = blockers.explain(season, draft, id) }
  }

  text(approved, shortfalls)
}

test "a printed schedule keeps every rule when it's replayed" (terrain: Terrain, seed: u64) {
  world = worlds.draw(terrain, seed)
  world.expect_sound(printed_for(world))
}

// Trips that fit alone but not together are rare, and it takes two valleys to see them.
fn fixed_seasons(terrain: Terrain) -> Int {
  if terrain is :two_valleys { 2000 } else { 1000 }
}

test "so do the schedules of the fixed seasons on each terrain" {
  set_time_limit(120s)
  terrain = each(Terrain.all)
  for seed in 0..fixed_seasons(terrain) {
    world = worlds.draw(terrain, u64(seed))
    world.expect_sound(printed_for(world))
  }
}

// Otherwise a change to how seasons are drawn could leave the replay with nothing hard to check.
test "hives on the drawn networks meet every kind of road and quarantine" {
  var seen = Set<Text>()
  for seed in 0..100 {
    world = worlds.draw(:network, u64(seed))
    for load in read_loads(world, printed_for(world)) {
      minutes = world.driven(load.from, load.to)
      direct = link_minutes(world.links, load.from, load.to)
      if direct is none { seen.add("a junction") }
      if direct is some(slower) and slower > minutes { seen.add("a loop") }
      if world.driven(load.to, load.from) > minutes { seen.add("a slower way back") }
      if world.jobs.any(job => world.drive(load.from, job.orchard) is none) { seen.add("no road") }
      if world.closures.any(ban => ban.yard == load.from and ban.last is none) {
        seen.add("no last day")
      }
    }
  }

  expect seen.keys().sorted()
    == ["a junction", "a loop", "a slower way back", "no last day", "no road"]
}

test "the fixed seasons give every reason for a shortfall" {
  set_time_limit(120s)
  var given = Set<Excuse>()
  for terrain in Terrain.all {
    for seed in 0..fixed_seasons(terrain) {
      for shortfall in read_shortfalls(printed_for(worlds.draw(terrain, u64(seed)))) {
        for (excuse, _), _ in shortfall.idle { given.add(excuse) }
      }
    }
  }

  expect given == Set.of(Excuse.all)
}
