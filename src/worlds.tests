// Random seasons for tests, as plain numbers that none of the program's code has touched.
//
// Places are S0, S1 and so on: the yards, then the orchards, then the junctions. Contracts are C0
// and so on, and trucks T0. Days count from 1970-01-01, whose night is the first.
import random
import time
import ./samples { Sample }

pub const yard_count = 3
pub const site_count = 7
const place_count = 10

// By then every bloom is long over, and no quarantine is still to begin or end.
pub const last_night = 60

pub data Closure { yard: Int, first: Int, last: Int? }
pub data Job { orchard: Int, first: Int, last: Int, hives: Int, priority: Int }
pub data Vehicle { capacity: Int, base: Int, loading: Int, unloading: Int = 5 }

// A row of downtime.csv.
pub data Outage { truck: Int, first: Int, last: Int? }

// A row of moves.csv.
pub data Driven { night: Int, truck: Int, from: Int, to: Int, hives: List<Int> }

pub data World {
  links: Map<(Int, Int), Int>,  // the rows of travel.csv
  drives: List<List<Int?>>,     // the quickest from each place to each
  hives: List<Int>,
  closures: List<Closure>,
  jobs: List<Job>,
  vehicles: List<Vehicle>,
  short_nights_from: Int,
  rest: Int,
  max_moves: Int,
  early: Int,
  late: Int,
  outages: List<Outage> = [],
  from: Int = 0,            // the night to replan from, unless it's 0
  past: List<Driven> = [],  // in order of night, and all before `from`
}

pub type Terrain = straight_road | network | two_valleys | stepping_stones

pub fn draw(terrain: Terrain, seed: u64) -> World {
  var rng = random.new(seed)
  world = along_one_road(edit rng)
  match terrain {
    :straight_road => world
    :network => on_a_network(world, edit rng)
    :two_valleys => in_two_valleys(world, edit rng)
    :stepping_stones => on_stepping_stones(world, edit rng)
  }
}

fn along_one_road(edit rng: random.Rng) -> World {
  spread = 1 + rng.below(120)
  mileposts = List.filled_by(site_count, site => rng.below(spread) * site_count + site)
  along = List.filled_by(site_count, site => site).sorted_by(site => mileposts[site])
  var links = Map<(Int, Int), Int>()
  for at, site in along[1..] {
    links[(along[at], site)] = mileposts[site] - mileposts[along[at]]
  }

  World {
    links,
    drives: quickest_drives(links),
    hives: List.filled_by(yard_count, _ => rng.below(12)),
    closures: List.filled_by(rng.below(4), _ => {
      first = rng.below(35)
      Closure { yard: rng.below(yard_count), first, last: first + rng.below(20) }
    }),
    jobs: List.filled_by(1 + rng.below(8), _ => {
      first = rng.below(35)
      orchard = yard_count + rng.below(site_count - yard_count)
      Job {
        orchard,
        first,
        last: first + rng.below(9),
        hives: 1 + rng.below(12),
        priority: rng.below(3),
      }
    }),
    vehicles: List.filled_by(1 + rng.below(3), _ => {
      Vehicle { capacity: 1 + rng.below(8), base: rng.below(yard_count), loading: rng.below(90) }
    }),
    short_nights_from: 1 + rng.below(50),
    rest: rng.below(5),
    max_moves: 2 + rng.below(6),
    early: rng.below(4),
    late: rng.below(4),
  }
}

// Roads join any two places, and the way back may take days. Some quarantines never end, and a few
// seasons have no truck, or too few moves to go anywhere.
fn on_a_network(take world: World, edit rng: random.Rng) -> World {
  longest = rng.between(1, 600)
  world.links = Map()
  for _ in 0..rng.between(6, 24) {
    (from, to) = (rng.below(place_count), rng.below(place_count))
    if from == to { continue }
    minutes = rng.between(1, longest)
    world.links[(from, to)] = minutes
    if rng.chance(0.3) { world.links[(to, from)] = minutes + rng.below(6 * longest) }
  }

  world.drives = quickest_drives(world.links)
  for edit ban in world.closures {
    if rng.chance(0.3) { ban.last = none }
  }

  for edit truck in world.vehicles { truck.unloading = rng.below(60) }
  if rng.chance(0.01) { world.vehicles.clear() }
  if rng.chance(0.01) { world.max_moves = rng.below(2) }
  world
}

// The odd and the even sites are about a day's drive apart, and one truck serves short blooms in
// both. So what it does on one night limits what it can do on the next.
fn in_two_valleys(take world: World, edit rng: random.Rng) -> World {
  world.links = Map.of_pairs([((0, 1), rng.between(600, 1300))])
  for site in 2..site_count { world.links[(site % 2, site)] = rng.between(1, 400) }
  world.drives = quickest_drives(world.links)
  world.vehicles.truncate(1)
  world.rest = rng.below(2)
  for edit job in world.jobs {
    job.first = rng.between(1, 10)
    job.last = job.first + rng.below(3)
  }

  world
}

// The orchards lie further and further from the yards, and bloom in waves as the nights shorten. So
// hives can often only reach one, or get home from it, by way of another.
fn on_stepping_stones(take world: World, edit rng: random.Rng) -> World {
  world.links = Map()
  for site in 1..site_count {
    world.links[(site - 1, site)] = rng.between(10, 60) + if site < yard_count { 0 } else { 100 }
  }

  world.drives = quickest_drives(world.links)
  world.short_nights_from = rng.between(4, 16)
  for edit job in world.jobs {
    job.first = 2 + 6 * rng.below(4) + rng.below(2)
    job.last = job.first + rng.between(2, 5)
    job.hives = rng.between(1, 6)
  }

  world
}

// Takes trucks off the road, mostly around the start or the end of a bloom, where it matters.
pub fn with_outages(take world: World, seed: u64) -> World {
  if world.vehicles.is_empty() { return world }
  var rng = random.new(seed ^ 1)
  for _ in 0..rng.between(1, 5) {
    job = rng.choice(world.jobs) else break
    end = max([job.first, job.last][rng.below(2)] + rng.between(-4, 2), 0)
    first = max(end - rng.below(8), 0)
    last: Int? = if rng.chance(0.1) { none } else { end }
    world.outages.push(Outage { truck: rng.below(world.vehicles.size), first, last })
  }

  world
}

// Reads a season that's written out. Each line names a file, and has some of its rows, with
// semicolons between them. Only the numbers in a row count, and they come in the order of the
// file's columns, with no names for contracts or trucks. A span with no end is written as `5-`.
//
// `yards` has each yard's hives, and `nights` the first of the short nights. A row of `moves` ends
// with its hives, which are numbered from 0 through all the yards.
pub fn parse(text: Str) -> World {
  links = Map.of(rows_of(text, "travel"), row => ((row[0], row[1]), row[2]))
  [rest, max_moves, early, late] = rows_of(text, "limits")[0] else panic("four limits")
  World {
    links,
    drives: quickest_drives(links),
    hives: rows_of(text, "yards")[0],
    closures: rows_of(text, "quarantines")
      .map(row => { Closure { yard: row[0], first: row[1], last: row.get(2) } }),
    jobs: rows_of(text, "contracts").map(row => {
      Job { orchard: row[0], first: row[1], last: row[2], hives: row[3], priority: row[4] }
    }),
    vehicles: rows_of(text, "trucks").map(row => {
      Vehicle { capacity: row[0], base: row[1], loading: row[2], unloading: row[3] }
    }),
    short_nights_from: rows_of(text, "nights")[0][0],
    rest,
    max_moves,
    early,
    late,
    outages: rows_of(text, "downtime")
      .map(row => { Outage { truck: row[0], first: row[1], last: row.get(2) } }),
    from: rows_of(text, "from").first().map(row => row[0]) else 0,
    past: rows_of(text, "moves").map(row => {
      Driven { night: row[0], truck: row[1], from: row[2], to: row[3], hives: row[4..] }
    }),
  }
}

fn rows_of(text: Str, file: Str) -> List<List<Int>> {
  cells = text.lines().filter_map(line => line.strip_prefix(file)).join(";")
  if cells.is_empty() { return [] }
  cells.split(';').map(row => row.split_in(ascii_set(" ST,-")).filter_map(cell => cell.to_int()))
}

// The time on the one road between two places.
pub fn link_minutes(links: Map<(Int, Int), Int>, from: Int, to: Int) -> Int? {
  if from == to { 0 } else { links.get((from, to)) else links.get((to, from)) }
}

// This is the Floyd-Warshall algorithm.
fn quickest_drives(links: Map<(Int, Int), Int>) -> List<List<Int?>> {
  var drives = List.filled_by(place_count, from => {
    List.filled_by(place_count, to => link_minutes(links, from, to))
  })

  for via in 0..place_count {
    for from in 0..place_count {
      for to in 0..place_count {
        minutes = (drives[from][via] else continue) + (drives[via][to] else continue)
        drives[from][to] = min(minutes, drives[from][to] else minutes)
      }
    }
  }

  drives
}

pub fn World.drive(self, from: Int, to: Int) -> Int? { @drives[from][to] }

pub fn World.driven(self, from: Int, to: Int) -> Int {
  @drive(from, to) else panic("a truck went where no road does")
}

// Hives are numbered from 0 through all the yards.
pub fn World.yard_of(self, hive: Int) -> Int {
  var yard = 0
  while @hives[..yard + 1].sum() <= hive { yard += 1 }
  yard
}

pub fn World.start_of(self, truck: Int) -> Int {
  @past.last_where(row => row.truck == truck)?.to else @vehicles[truck].base
}

pub fn World.is_off_the_road(self, truck: Int, night: Int) -> Bool {
  @outages.any(off => off.truck == truck and off.first <= night <= (off.last else night))
}

// The minute when a truck that's free at `free_at` can set out for a trip on this night.
pub fn World.sets_out(self, truck: Int, free_at: Int, night: Int) -> Int {
  var minute = free_at
  for off in @outages {
    if off.truck == truck and off.last is some(last) and last < night {
      minute = max(minute, @dark(last + 1).0)
    }
  }

  minute
}

// Dusk and dawn, in minutes from the start of day 0.
pub fn World.dark(self, night: Int) -> (Int, Int) {
  (dusk, dawn) = if night < @short_nights_from { (20, 30) } else { (22, 28) }
  ((night * 24 + dusk) * 60, (night * 24 + dawn) * 60)
}

pub fn Job.overlaps(self, other: Job) -> Bool { @first <= other.last and other.first <= @last }

fn Closure.is_over(self, night: Int) -> Bool { @last is some(last) and last < night }

// A night runs into the next day.
pub fn World.is_quarantined(self, yard: Int, night: Int) -> Bool {
  @closures.any(ban => ban.yard == yard and ban.first <= night + 1 and not ban.is_over(night))
}

pub fn World.takes_visitors(self, site: Int, night: Int) -> Bool {
  @closures.all(ban => ban.yard != site or ban.is_over(night))
}

// Whether a hive that serves these jobs may spend this day at this site.
pub fn World.is_welcome(self, jobs: [Job], site: Int, day: Int) -> Bool {
  site < yard_count
    or jobs.any(job => job.orchard == site and job.first - @early <= day <= job.last + @late)
}

fn date(day: Int) -> Text { "{time.Date.from_day_number(day)}" }

fn rows<T>(items: [T], row: fn(Int, T) -> Text) -> Text {
  List.filled_by(items.size, at => row(at, items[at])).join(";")
}

pub fn World.sample(self) -> Sample {
  Sample {
    yards: rows(@hives, (at, hives) => "S{at},{hives}"),
    quarantines: rows(@closures, (_, ban) => {
      "S{ban.yard},{date(ban.first)},{ban.last.map(day => date(day)) else ""}"
    }),
    contracts: rows(@jobs, (at, job) => {
      "C{at},S{job.orchard},{date(job.first)},{date(job.last)},{job.hives},{job.priority}"
    }),
    trucks: rows(@vehicles, (at, truck) => {
      "T{at},{truck.capacity},S{truck.base},{truck.loading},{truck.unloading}"
    }),
    downtime: rows(@outages, (_, off) => {
      "T{off.truck},{date(off.first)},{off.last.map(day => date(day)) else ""}"
    }),
    travel: @links.map((ends, minutes) => "S{ends.0},S{ends.1},{minutes}").join(";"),
    nights: "{date(0)},20:00,06:00;{date(@short_nights_from)},22:00,04:00",
    limits: "{@rest},{@max_moves},{@early},{@late}",
    moves: rows(@past, (_, row) => {
      hives = row.hives.map(hive => @hive_name(hive)).join(", ")
      "{date(row.night)},T{row.truck},S{row.from},S{row.to},\"{hives}\""
    }),
    from: if @from == 0 { none } else { date(@from) },
  }
}

fn World.hive_name(self, hive: Int) -> Text {
  yard = @yard_of(hive)
  "S{yard} {hive - @hives[..yard].sum() + 1}"
}
