// Runs the program on a drawn season, and reads back what it prints, as a crew would.
import time
import ./answers
import ./worlds { World }

// A `way` is every place from one end of a drive to the other.
pub data EmptyDrive { truck: Int, way: List<Int>, due: Int, minutes: Int }

// `approach` is the empty drive in the row above.
pub data Load {
  night: Int,
  truck: Int,
  start: Int,
  end: Int,
  from: Int,
  to: Int,
  way: List<Int>,
  hives: List<Int>,
  is_marked: Bool,
  approach: EmptyDrive?,
}

// A row under COVERAGE.
pub data Cover { job: Int, hives: List<Int> }

pub table Excuse | words: Str {
  no_road        | "No road in travel.csv leads to the orchard"
  too_soon       | "The bloom begins before the first night in nights.csv"
  too_late       | "It's too late for them to stay for the whole bloom"
  no_trucks      | "No truck is listed in trucks.csv"
  trucks_cut_off | "No road in travel.csv leads to them from any truck's base"
  night_length   | "A trip there or away again is longer than the night"
  rest           | "They would get fewer than rest_nights between moves"
  move_limit     | "They would move more than max_moves times"
  quarantine     | "A quarantine bars them from the orchard, or from a site on their way"
  trucks         | "No truck has the room or the time to take them there and away again"
  shared_truck   | "A quarantine bars them from every truck that has the room and the time"
  not_booked     | "A truck has time for each of their trips, but the search didn't fit them all in"
}

// A paragraph under SHORTFALLS.
pub data Shortfall {
  job: Int,
  missing: Int,
  owned: Int? = none,
  working: Map<Int, Int> = Map(),         // by job
  idle: Map<(Excuse, Int), Int> = Map(),  // by excuse and yard
}

// What an alert says of one hive. `leaving` is none if no way out was found.
pub data Alert { site: Int, kind: Text, leaving: Int? }

// The report, and the alerts.
pub fn output_for(world: World) -> (Text, List<Text>) {
  answer = answers.answer(world.sample().season(), :report)
  (answer.output, answer.alerts)
}

pub fn printed_for(world: World) -> Text { output_for(world).0 }

pub fn loads_for(world: World) -> List<Load> { read_loads(world, printed_for(world)) }

pub fn has_unbooked_hives(world: World) -> Bool {
  printed_for(world).contains(Excuse.not_booked.words)
}

fn number(text: Str) -> Int {
  text.trim_chars(ascii_set("STC,")).to_int() else panic("a number")
}

fn day(text: Str) -> Int { (time.Date.parse(text) else panic("a date")).day_number() }

fn minute(night: Int, clock: Str) -> Int {
  hour = number(clock[..2])
  (night * 24 + if hour < 12 { hour + 24 } else { hour }) * 60 + number(clock[3..])
}

fn cells(line: Str) -> List<Str> {
  line.split_text("  ").map(cell => cell.trim()).filter(cell => not cell.is_empty())
}

// The lines under a heading that aren't blank. The very last line is the summary.
fn section(printed: Str, heading: Str) -> List<Text> {
  var found = List<Text>(), is_inside = false
  lines = printed.lines()
  for line in lines[..lines.size - 1] {
    if line is "SCHEDULE" | "COVERAGE" | "SHORTFALLS" {
      is_inside = line == heading
    } else if is_inside and not line.is_empty() {
      found.push(line)
    }
  }

  found
}

// Reads "S0 -> S3 via S1, S8".
fn read_way(text: Str) -> List<Int> {
  (ends, via) = text.cut_text(" via ")
  (from, some(to)) = ends.cut_text(" -> ") else panic("two ends")
  [number(from)] + (via else "").words().map(place => number(place)) + [number(to)]
}

// Reads "S0 1-2, S1 7".
fn read_hives(world: World, text: Str) -> List<Int> {
  var hives = List<Int>()
  words = text.words().list()
  for run in words.chunks(2) {
    yard = number(run[0])
    (first, last) = run[1].cut('-')
    for hive in number(first)..=number(last else first) {
      expect 1 <= hive <= world.hives[yard]
      hives.push(world.hives[..yard].sum() + hive - 1)
    }
  }

  expect Set.of(hives).size == hives.size
  hives
}

pub fn read_loads(world: World, printed: Str) -> List<Load> {
  lines = section(printed, "SCHEDULE")
  if lines == ["No hives move."] { return [] }

  var loads = List<Load>(), night = -1, approach: EmptyDrive? = none
  for line in lines {
    words = line.words().list()
    if words is ["Night", "of", date, "dusk", dusk, "to", "dawn", dawn] {
      expect day(date[..10]) > night and approach is none
      night = day(date[..10])
      expect (minute(night, dusk), minute(night, dawn)) == world.dark(night)
      continue
    }

    row = cells(line)
    [name, times, places, cargo, details] = row else panic("a row of the schedule")
    (truck, way) = (number(name), read_way(places))
    if cargo == "empty" {
      expect approach is none
      (hours, some(minutes)) = details.trim_suffix(" drive").cut('h') else panic("a drive")
      due = minute(night, times.trim_prefix("by "))
      approach = EmptyDrive { truck, way, due, minutes: number(hours) * 60 + number(minutes) }
      continue
    }

    hives = read_hives(world, details.trim_suffix(" (quarantined)"))
    expect hives.size == number(cargo.cut(' ').0) and hives.size > 0
    loads.push(Load {
      night,
      truck,
      start: minute(night, times[..5]),
      end: minute(night, times[6..]),
      from: way[0],
      to: way[way.size - 1],
      way,
      hives,
      is_marked: details.ends_with(" (quarantined)"),
      approach: approach.take(),
    })
  }

  expect approach is none and not loads.is_empty()
  loads
}

pub fn read_coverage(world: World, printed: Str) -> List<Cover> {
  lines = section(printed, "COVERAGE")
  lines[1..].map(line => {
    row = cells(line)
    [name, orchard, bloom, needs, gets, status, ..] = row else panic("a row of coverage")
    job = world.jobs[number(name)]
    expect number(orchard) == job.orchard and number(needs) == job.hives
    expect (day(bloom[..10]), day(bloom[14..])) == (job.first, job.last)

    hives = read_hives(world, row.get(6) else "")
    missing = job.hives - hives.size
    expect number(gets) == hives.size and missing >= 0
    expect status == if missing == 0 { "covered" } else { "SHORT {missing}" }
    Cover { job: number(name), hives }
  })
}

// Reads " 3 on C1, 4 on C2" or " 3 of S0".
fn read_counts(text: Str) -> List<(Int, Int)> {
  words = text.words().list()
  words.chunks(3).map(count => (number(count[2]), number(count[0])))
}

pub fn read_shortfalls(printed: Str) -> List<Shortfall> {
  var shortfalls = List<Shortfall>()
  for line in section(printed, "SHORTFALLS") {
    words = line.words().list()
    if words is [name, "is", "short", "by", missing, _] {
      shortfalls.push(Shortfall { job: number(name), missing: number(missing) })
      continue
    }

    edit shortfall = shortfalls.last() else panic("a contract comes first")
    if words is ["Your", "yards", "have", "only", owned, _, "in", "all."] {
      shortfall.owned = number(owned)
      continue
    }

    (reason, some(counts)) = line.trim().cut(':') else panic("a reason")
    for (subject, hives) in read_counts(counts) {
      expect hives > 0
      if reason == "Working elsewhere during this bloom" {
        shortfall.working.get_or_insert(subject, 0) += hives
      } else {
        excuse = Excuse.all.first_where(each => each.words == reason) else panic("a known reason")
        shortfall.idle.get_or_insert((excuse, subject), 0) += hives
      }
    }
  }

  shortfalls
}

// By hive.
pub fn read_alerts(world: World, lines: [Text]) -> Map<Int, Alert> {
  var alerts = Map<Int, Alert>()
  for line in lines {
    parts = line.split_text(": ").list()
    [site, words, hives] = parts else panic("an alert")
    (kind, some(ending)) = words.cut_text(", ") else panic("an ending")
    leaving: Int? = if ending == "no way out found" {
      none
    } else {
      day(ending.trim_prefix("leaving "))
    }

    alert = Alert { site: number(site), kind, leaving }
    expect not alerts.values().has(alert)
    for hive in read_hives(world, hives) {
      expect not alerts.has(hive)
      alerts[hive] = alert
    }
  }

  alerts
}
