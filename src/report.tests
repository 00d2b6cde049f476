// Plans random seasons, and replays each printed schedule one hive and one night at a time. The
// replay is written from SPEC.md, reads only the text, and calls none of the program's code.
import random
import time
import ./planner
import ./samples { Sample }

// Sites are S0, S1 and so on, with the yards first, along one straight road. Days count from
// 1970-01-01.
const yard_count = 3
const site_count = 7
const last_night = 60

data Closure { yard: Int, first: Int, last: Int }
data Job { orchard: Int, first: Int, last: Int, hives: Int, priority: Int }
data Vehicle { capacity: Int, base: Int, handling: Int }

data World {
  mileposts: List<Int>,  // in minutes
  hives: List<Int>,
  closures: List<Closure>,
  jobs: List<Job>,
  vehicles: List<Vehicle>,
  short_nights_from: Int,
  rest: Int,
  max_moves: Int,
  early: Int,
  late: Int,
}

fn random_world(seed: u64) -> World {
  var rng = random.new(seed)
  spread = 1 + rng.below(120)
  World {
    mileposts: List.filled_by(site_count, site => rng.below(spread) * site_count + site),
    hives: List.filled_by(yard_count, _ => rng.below(12)),
    closures: List.filled_by(rng.below(4), _ => {
      first = rng.below(35)
      Closure { yard: rng.below(yard_count), first, last: first + rng.below(20) }
    }),
    jobs: List.filled_by(1 + rng.below(8), _ => {
      first = rng.below(35)
      orchard = yard_count + rng.below(site_count - yard_count)
      Job {
        orchard,
        first,
        last: first + rng.below(9),
        hives: 1 + rng.below(12),
        priority: rng.below(3),
      }
    }),
    vehicles: List.filled_by(1 + rng.below(3), _ => {
      Vehicle { capacity: 1 + rng.below(8), base: rng.below(yard_count), handling: rng.below(90) }
    }),
    short_nights_from: 1 + rng.below(50),
    rest: rng.below(5),
    max_moves: 2 + rng.below(6),
    early: rng.below(4),
    late: rng.below(4),
  }
}

fn date(day: Int) -> time.Date { time.Date.from_day_number(day) }

fn rows<T>(items: [T], row: fn(Int, T) -> Text) -> Text {
  List.filled_by(items.size, at => row(at, items[at])).join(";")
}

fn World.drive(self, from: Int, to: Int) -> Int { (@mileposts[from] - @mileposts[to]).abs() }

fn World.sample(self) -> Sample {
  along = List.filled_by(site_count, site => site).sorted_by(site => @mileposts[site])
  Sample {
    yards: rows(@hives, (at, hives) => "S{at},{hives}"),
    quarantines: rows(@closures, (_, ban) => "S{ban.yard},{date(ban.first)},{date(ban.last)}"),
    contracts: rows(@jobs, (at, job) => {
      "C{at},S{job.orchard},{date(job.first)},{date(job.last)},{job.hives},{job.priority}"
    }),
    trucks: rows(
      @vehicles,
      (at, truck) => "T{at},{truck.capacity},S{truck.base},{truck.handling},5",
    ),
    travel: rows(along[1..], (at, site) => "S{along[at]},S{site},{@drive(along[at], site)}"),
    nights: "{date(0)},20:00,06:00;{date(@short_nights_from)},22:00,04:00",
    limits: "{@rest},{@max_moves},{@early},{@late}",
  }
}

data Hive { yard: Int, site: Int, moved_on: List<Int> = [] }
data Load { night: Int, truck: Int, start: Int, end: Int, from: Int, to: Int, hives: List<Int> }

fn number(text: Str) -> Int {
  text.trim_chars(ascii_set("STC,")).to_int() else panic("a number")
}

fn minute(night: Int, clock: Str) -> Int {
  hour = number(clock[..2])
  (night * 24 + if hour < 12 { hour + 24 } else { hour }) * 60 + number(clock[3..])
}

// Reads lines such as "T0  20:00-22:00  S0 -> S3 via S1  3 hives  S0 1-2, S1 7".
fn World.read_loads(self, printed: Str) -> List<Load> {
  var loads = List<Load>(), night = 0
  for line in printed.lines() {
    words = line.words().list()
    if line.starts_with("Night of") {
      night = (time.Date.parse(words[2][..10]) else panic("a date")).day_number()
    }

    if not line.contains(" -> ") or words.has("empty") { continue }
    noun = words.find_where(word => word.starts_with("hive")) else panic("a load")
    var hives = List<Int>()
    for at in noun + 1..words.size - 1 by 2 {
      yard = number(words[at])
      (first, last) = words[at + 1].cut('-')
      for hive in number(first)..=number(last else first) {
        expect 1 <= hive <= @hives[yard]
        hives.push(@hives[..yard].sum() + hive - 1)
      }
    }

    expect hives.size == number(words[noun - 1]) and hives.size > 0
    (start, end) = (minute(night, words[1][..5]), minute(night, words[1][6..]))
    (truck, from, to) = (number(words[0]), number(words[2]), number(words[4]))
    loads.push(Load { night, truck, start, end, from, to, hives })
  }

  loads
}

fn World.takes_visitors(self, site: Int, night: Int) -> Bool {
  not @closures.any(ban => ban.yard == site and night <= ban.last)
}

// A night runs into the next day.
fn World.expect_no_mixing(self, together: [Hive], night: Int) {
  for ban in @closures {
    if ban.first <= night + 1
        and night <= ban.last
        and together.any(hive => hive.yard == ban.yard) {
      expect together.all(hive => hive.yard == ban.yard)
    }
  }
}

// Returns where each hive is on each day.
fn World.replay(self, loads: [Load]) -> List<List<Int>> {
  var hives = List<Hive>()
  for yard, count in @hives { hives.grow_by(count, Hive { yard, site: yard }) }
  var parked = @vehicles.map(truck => (truck.base, 20 * 60))
  var days: List<List<Int>> = [hives.map(hive => hive.site)]
  expect loads.all(load => 0 <= load.night <= last_night)
  for night in 0..=last_night {
    (dusk, dawn) = if night < @short_nights_from { (20, 30) } else { (22, 28) }
    for load in loads.filter(each => each.night == night).sorted_by(each => each.start) {
      truck = @vehicles[load.truck]
      (parked_at, free_at) = parked[load.truck]
      expect load.hives.size <= truck.capacity
      expect (night * 24 + dusk) * 60 <= load.start and load.end <= (night * 24 + dawn) * 60
      expect load.end - load.start == truck.handling + @drive(load.from, load.to) + 5
      expect free_at + @drive(parked_at, load.from) <= load.start
      parked[load.truck] = (load.to, load.end)
      @expect_no_mixing(load.hives.map(at => hives[at]), night)
      for at in load.hives {
        edit hive = hives[at]
        expect hive.site == load.from and hive.moved_on.size < @max_moves
        expect hive.moved_on.all(earlier => night - earlier > @rest)
        expect hive.yard == load.to or @takes_visitors(load.to, night)
        hive.site = load.to
        hive.moved_on.push(night)
      }

      @expect_no_mixing(hives.filter(hive => hive.site == load.to), night)
    }

    for site in 0..site_count {
      @expect_no_mixing(hives.filter(hive => hive.site == site), night)
    }

    days.push(hives.map(hive => hive.site))
  }

  days
}

fn World.expect_sound(self, printed: Str) {
  days = @replay(@read_loads(printed))
  for day, sites in days {
    for site in sites {
      expect site < yard_count
        or @jobs.any(job => job.orchard == site and job.first - @early <= day <= job.last + @late)
    }
  }

  var covered = List<Job>()
  for at, job in @jobs {
    lines = printed.lines()
    line = lines.first_where(each => each.starts_with("C{at} ")) else panic("a row of coverage")
    gets = number(line.words().list()[6])
    stayed = List.filled_by(@hives.sum(), hive => {
      days[job.first..job.last + 1].all(sites => sites[hive] == job.orchard)
    })

    expect gets <= job.hives and gets <= stayed.count(did_stay => did_stay)
    expect line.contains("covered") == (gets == job.hives)
    expect printed.contains("C{at} is short by {job.hives - gets} ") == (gets < job.hives)
    if gets == job.hives { covered.push(job) }
  }

  // Contracts at one orchard don't count the same hives.
  for job in covered {
    running =
      covered.filter(each => each.orchard == job.orchard and each.first <= job.first <= each.last)
    expect running.sum(each => each.hives) <= days[job.first].count(site => site == job.orchard)
  }
}

fn printed_for(world: World) -> Text {
  season = world.sample().season()
  draft = planner.plan(season)
  approved = rules.approve(season, draft.plan()) else panic("the planner broke a rule")
  var shortfalls = Map<ContractId, Blockers>()
  for id: ContractId, _ in season.contracts {
    if approved.shortfall(id) > 0 { shortfalls[id] = blockers.explain(season, draft, id) }
  }

  text(approved, shortfalls)
}

test "a printed schedule keeps every rule when it's replayed" (seed: u64) {
  world = random_world(seed)
  world.expect_sound(printed_for(world))
}

test "so do the schedules of a thousand fixed seasons" {
  set_time_limit(120s)
  for seed in 0..1000 {
    world = random_world(u64(seed))
    world.expect_sound(printed_for(world))
  }
}
