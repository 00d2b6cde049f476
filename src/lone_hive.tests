// A slow model of whether one hive could serve one more contract, if every other hive keeps its
// trips. It tries every move on every night, and calls none of the program's code.
import ./printouts { Excuse, Load }
import ./worlds { Job, World, last_night, site_count, yard_count }

// `riders` doesn't count the lone hive.
data Run { night: Int, from: Int, to: Int, riders: Int }

data Question {
  world: read World,
  yard: Int,
  jobs: List<Job>,            // in order of date
  runs: List<List<Run>>,      // for each truck, in order
  is_open: List<List<Bool>>,  // for each night, the sites that quarantines leave open to the hive
  barred: Set<(Int, Int)>,    // the trucks that quarantines keep it off, each with a night
}

// What stops the hive from serving `wanted` as well as `own`. `days` says where each hive is on
// each day.
pub fn obstacle(
  world: World,
  loads: [Load],
  days: [List<Int>],
  hive: Int,
  own: [Job],
  wanted: Job,
) -> Excuse {
  yard = world.yard_of(hive)
  if world.drive(yard, wanted.orchard) is none { return :no_road }
  if wanted.first == 0 { return :too_soon }
  if world.vehicles.is_empty() { return :no_trucks }
  if world.vehicles.all(truck => world.drive(truck.base, yard) is none) { return :trucks_cut_off }

  var runs = List.filled(world.vehicles.size, List<Run>())
  for load in loads {
    riders = load.hives.count(other => other != hive)
    if riders == 0 { continue }
    runs[load.truck].push(Run { night: load.night, from: load.from, to: load.to, riders })
  }

  jobs = (own + [wanted]).sorted_by(job => job.first)
  is_open = open_sites(world, days, yard)
  question = Question {
    world,
    yard,
    jobs,
    runs,
    is_open,
    barred: barred_trucks(world, loads, yard),
  }

  var limits = List<Excuse>()
  for limit in [Excuse.night_length, :rest, :move_limit, :quarantine, :trucks, :shared_truck] {
    limits.push(limit)
    if not question.has_route(limits) { return limit }
  }

  // Each trip fits alone. One night's can only spoil another's if some drive outlasts the daylight,
  // so on any other roads the planner should have sent this hive.
  expect world.drives.any(row => row.any(drive => drive is some(minutes) and minutes > 14 * 60))
  :not_booked
}

fn open_sites(world: World, days: [List<Int>], yard: Int) -> List<List<Bool>> {
  List.filled_by(last_night + 1, night => {
    var is_open =
      List.filled_by(site_count, site => site == yard or world.takes_visitors(site, night))
    for other, its_yard in days[0] {
      is_risky = world.is_quarantined(yard, night) or world.is_quarantined(its_yard, night)
      if its_yard != yard and is_risky {
        is_open[days[night][other]] = false
        is_open[days[night + 1][other]] = false
      }
    }

    is_open
  })
}

fn barred_trucks(world: World, loads: [Load], yard: Int) -> Set<(Int, Int)> {
  var barred = Set<(Int, Int)>()
  for load in loads {
    for other in load.hives {
      its_yard = world.yard_of(other)
      is_risky = [yard, its_yard].any(either => world.is_quarantined(either, load.night))
      if its_yard != yard and is_risky { barred.add((load.truck, load.night)) }
    }
  }

  barred
}

fn Question.has_route(self, limits: [Excuse]) -> Bool {
  rest = if limits.has(:rest) { @world.rest } else { 0 }
  max_moves = if limits.has(:move_limit) { @world.max_moves } else { last_night + 1 }

  // For each night and site, the fewest moves that leave the hive there and ready to move again.
  var fewest = List.filled(last_night + 2, List.filled(site_count, max_moves + 1))
  fewest[0][@yard] = 0
  for night in 0..=last_night {
    for from in 0..site_count {
      moves = fewest[night][from]
      if moves > max_moves or not @may_touch(from, night, limits) { continue }
      if @may_spend(from, night + 1) {
        fewest[night + 1][from] = min(fewest[night + 1][from], moves)
      }

      rested = min(night + rest, last_night) + 1
      for to in 0..site_count {
        run = Run { night, from, to, riders: 0 }
        if to == from or moves + 1 >= fewest[rested][to] or not @suits_the_blooms(run) { continue }
        may_rest = every later in night..rested {
          @may_touch(to, later, limits) and @may_spend(to, later + 1)
        }

        if may_rest and @can_ride(run, limits) { fewest[rested][to] = moves + 1 }
      }
    }
  }

  fewest[last_night + 1][..yard_count].any(moves => moves <= max_moves)
}

fn Question.may_touch(self, site: Int, night: Int, limits: [Excuse]) -> Bool {
  @is_open[night][site] or not limits.has(:quarantine)
}

fn Question.may_spend(self, site: Int, day: Int) -> Bool {
  if @jobs.first_where(job => job.first <= day <= job.last) is some(job) {
    return site == job.orchard
  }

  @world.is_welcome(@jobs, site, day)
}

// A hive only enters an orchard for its next bloom, and only leaves one after its latest.
fn Question.suits_the_blooms(self, run: Run) -> Bool {
  may_leave = run.from < yard_count
    or (@jobs.last_where(job => job.last <= run.night) is some(latest)
      and latest.orchard == run.from
      and run.night <= latest.last + @world.late)
  may_enter = run.to < yard_count
    or (@jobs.first_where(job => job.first > run.night) is some(next)
      and next.orchard == run.to
      and next.first - @world.early <= run.night + 1)
  may_leave and may_enter
}

fn Question.can_ride(self, run: Run, limits: [Excuse]) -> Bool {
  (dusk, dawn) = @world.dark(run.night)
  drive = @world.drive(run.from, run.to) else return false
  any truck, vehicle in @world.vehicles {
    vehicle.loading + drive + vehicle.unloading <= dawn - dusk
      and (not limits.has(:trucks) or @can_fit_in(truck, run))
      and (not limits.has(:shared_truck) or not @barred.has((truck, run.night)))
  }
}

fn Question.can_fit_in(self, truck: Int, wanted: Run) -> Bool {
  runs = @runs[truck]
  can_join = runs.any(
    run => Run { ..run, riders: 0 } == wanted and run.riders < @world.vehicles[truck].capacity
  )
  can_join or any at in 0..=runs.size { @can_make(truck, runs[..at] + [wanted] + runs[at..]) }
}

// Whether the truck can make these runs in this order, each on its night.
fn Question.can_make(self, truck: Int, runs: [Run]) -> Bool {
  vehicle = @world.vehicles[truck]
  var site = vehicle.base, minute = @world.dark(0).0
  for run in runs {
    (dusk, dawn) = @world.dark(run.night)
    empty = @world.drive(site, run.from) else return false
    loaded = @world.drive(run.from, run.to) else return false
    minute = max(minute + empty, dusk) + vehicle.loading + loaded + vehicle.unloading
    if minute > dawn { return false }
    site = run.to
  }

  true
}
