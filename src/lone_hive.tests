// A slow model of whether one hive could serve one more contract, if every other hive keeps its
// trips, or could leave sooner if it's late. It tries every move on every night, and calls none of
// the program's code.
import ./printouts { Alert, Excuse, Load }
import ./worlds { Driven, Job, World, site_count, yard_count }

// `riders` doesn't count the lone hive.
data Run { night: Int, from: Int, to: Int, riders: Int }

// A trip goes after `turn` of the truck's runs that night, or else joins one that has room.
data Place { wanted: Run, truck: Int, turn: Int? }

data Question {
  world: read World,
  hive: Int,
  yard: Int,
  site: Int,             // where the plan finds it
  leaving: Int?,         // the night on which the plan takes it from there
  is_ordered_out: Bool,  // by a quarantine that it breaks there, which isn't over in an orchard
  trips: Int,            // how many the plan gives it
  last_night: Int,
  jobs: List<Job>,            // in order of date
  runs: List<List<Run>>,      // for each truck, in order
  is_open: List<List<Bool>>,  // for each night, the sites that quarantines leave open to the hive
  may_remain: List<Bool>,     // for each night, whether they let it be at `site` if it's never left
  barred: Set<(Int, Int)>,    // the trucks that quarantines keep it off, each with a night
}

// What stops the hive from serving `wanted` as well as `own`. `days` says where each hive is on
// each day.
pub fn obstacle(
  world: World,
  loads: [Load],
  days: [List<Int>],
  hive: Int,
  alert: Alert?,
  own: [Job],
  wanted: Job,
) -> Excuse {
  site = days[world.from][hive]
  if world.drive(site, wanted.orchard) is none { return :no_road }
  if wanted.first == 0 { return :too_soon }
  if wanted.first <= world.from and not has_been_in_place(world, hive, wanted) { return :too_late }
  if world.vehicles.is_empty() { return :no_trucks }
  is_cut_off = every at, truck in world.vehicles {
    world.drive(truck.base, site) is none and world.drive(world.start_of(at), site) is none
  }

  if is_cut_off { return :trucks_cut_off }

  question = ask(world, loads, days, hive, alert, own + [wanted])
  var limits = List<Excuse>()
  for limit in every_limit {
    limits.push(limit)
    if question.has_route(limits) { continue }
    expect not question.has_round_trip()
    return limit
  }

  if question.would_strand_others() { return :trucks }

  // One trip can also spoil another by where it leaves a truck for its downtime.
  expect may_fail_to_book(world) or question.has_trips_that_spoil_each_other()
  :not_booked
}

const every_limit: List<Excuse> = [
  :night_length,
  :rest,
  :move_limit,
  :quarantine,
  :trucks,
  :shared_truck,
]

// Whether some drive outlasts the daylight. One night's trip can then spoil the next night's, so
// the planner may miss a route whose trips each fit alone. On other roads it may only miss one
// because of downtime, which `has_trips_that_spoil_each_other` looks for.
pub fn may_fail_to_book(world: World) -> Bool {
  world.drives.any(row => row.any(drive => drive is some(minutes) and minutes > 14 * 60))
}

// Whether moves.csv leaves the hive in the job's orchard, and had it there before the bloom.
pub fn has_been_in_place(world: World, hive: Int, job: Job) -> Bool {
  world.past.last_where(row => row.hives.has(hive)) is some(row)
    and row.to == job.orchard
    and row.night < job.first
}

// Whether the hive could keep its jobs, stay for the blooms that it does, and yet leave sooner.
pub fn could_leave_sooner(
  world: World,
  loads: [Load],
  days: [List<Int>],
  hive: Int,
  alert: Alert,
  own: [Job],
) -> Bool {
  question = ask(world, loads, days, hive, alert, own)
  leaving = alert.leaving else question.last_night

  // No bloom keeps it in an orchard if it could go while a quarantine that it breaks still binds.
  if end_of_broken_quarantine(world, days, hive) is some(end) and end < leaving {
    unemployed = Question { ..question, jobs: question.jobs.filter(job => job.last <= world.from) }
    if unemployed.can_leave(0, end) { return true }
    overstays = any day in world.from + 1..=leaving { not world.is_welcome(own, alert.site, day) }
    if not overstays { return false }
  }

  stayed_for = own.filter(job => has_been_in_place(world, hive, job) and job.last <= leaving)
  ready = stayed_for.map(job => job.last).max() else 0
  question.can_leave(ready, leaving - 1)
}

// Whether the hive has any way out, after these blooms where it stands.
pub fn could_leave(world: World, loads: [Load], days: [List<Int>], hive: Int, own: [Job]) -> Bool {
  question = ask(world, loads, days, hive, none, own)
  ready = own.map(job => job.last).max() else 0
  question.can_leave(ready, question.last_night)
}

// If the plan finds the hive in an orchard and it breaks a quarantine there, this is the last night
// on which the latest such quarantine binds.
fn end_of_broken_quarantine(world: World, days: [List<Int>], hive: Int) -> Int? {
  (yard, site) = (world.yard_of(hive), days[world.from][hive])
  if site < yard_count { return none }
  var end: Int? = none
  for night in world.from..days.size - 1 {
    is_there = days[world.from..night + 1].all(sites => sites[hive] == site)
    has_company = any other, its_yard in days[0] {
      its_yard != yard and (days[night][other] == site or days[night + 1][other] == site)
    }

    if world.is_quarantined(yard, night) and (end == night - 1 or (is_there and has_company)) {
      end = night
    }
  }

  end
}

fn ask(
  world: World,
  loads: [Load],
  days: [List<Int>],
  hive: Int,
  alert: Alert?,
  jobs: [Job],
) -> Question {
  (yard, site) = (world.yard_of(hive), days[world.from][hive])
  var runs = List.filled(world.vehicles.size, List<Run>())
  for load in loads {
    riders = load.hives.count(other => other != hive)
    if riders == 0 { continue }
    runs[load.truck].push(Run { night: load.night, from: load.from, to: load.to, riders })
  }

  is_clear = clear_sites(world, days, yard)
  leaving = loads.first_where(load => load.hives.has(hive))?.night
  is_over = end_of_broken_quarantine(world, days, hive) is some(end) and end < (leaving else end)
  Question {
    world,
    hive,
    yard,
    site,
    leaving,
    is_ordered_out: alert?.kind == "quarantine broken" and not is_over,
    trips: loads.count(load => load.hives.has(hive)),
    last_night: is_clear.size - 1,
    jobs: jobs.sorted_by(job => job.first),
    runs,
    is_open: List.filled_by(is_clear.size, night => {
      List.filled_by(site_count, at => {
        is_clear[night][at] and (at == yard or world.takes_visitors(at, night))
      })
    }),
    may_remain: List.filled_by(is_clear.size, night => {
      is_clear[night][site] and (site == yard or not world.is_quarantined(site, night))
    }),
    barred: barred_trucks(world, loads, yard),
  }
}

// For each night, the sites with no hives that a quarantine keeps apart from this yard's.
fn clear_sites(world: World, days: [List<Int>], yard: Int) -> List<List<Bool>> {
  List.filled_by(days.size - 1, night => {
    var is_clear = List.filled(site_count, true)
    for other, its_yard in days[0] {
      is_risky = world.is_quarantined(yard, night) or world.is_quarantined(its_yard, night)
      if its_yard != yard and is_risky {
        is_clear[days[night][other]] = false
        is_clear[days[night + 1][other]] = false
      }
    }

    is_clear
  })
}

fn barred_trucks(world: World, loads: [Load], yard: Int) -> Set<(Int, Int)> {
  var barred = Set<(Int, Int)>()
  for load in loads {
    for other in load.hives {
      its_yard = world.yard_of(other)
      is_risky = [yard, its_yard].any(either => world.is_quarantined(either, load.night))
      if its_yard != yard and is_risky { barred.add((load.truck, load.night)) }
    }
  }

  barred
}

// If other loads count on the hive's trips to bring their truck, its new ones have to do that too.
// It's given no extra trip for their sake, though it may keep one that it has.
fn Question.can_leave(self, soonest: Int, latest: Int) -> Bool {
  if not @would_strand_others() { return @has_route(every_limit, (soonest, latest)) }
  limits = every_limit.filter(limit => limit is not :trucks | :shared_truck)
  fewest = @fewest_trips(limits, (soonest, latest)) else return false
  @any_route(
    limits,
    if @trips > fewest { fewest + 1 } else { fewest },
    (soonest, latest),
    route => {
      @bookings(route.map(run => @places_for(run))).any(runs => not @has_late_runs(runs))
    },
  )
}

// Whether one of the hive's shortest routes has trips that can each be put where they fit alone,
// and then don't all fit together.
fn Question.has_trips_that_spoil_each_other(self) -> Bool {
  trips = @fewest_trips(every_limit, none) else return false
  @any_route(every_limit, trips, (0, @last_night), route => {
    alone = route.map(run => {
      @places_for(run).filter(place => not @has_late_runs(place.added_to(@runs)))
    })

    @bookings(alone).any(runs => @has_late_runs(runs))
  })
}

fn Question.has_route(self, limits: [Excuse], leaves_between: (Int, Int)? = none) -> Bool {
  @fewest_trips(limits, leaves_between) is not none
}

// Each trip is judged alone.
fn Question.fewest_trips(self, limits: [Excuse], leaves_between: (Int, Int)?) -> Int? {
  last_night = @last_night
  most = if limits.has(:move_limit) { @world.max_moves - @past().size } else { 2 * last_night }
  if @last_night_of_first_stay(limits) > last_night and leaves_between is none { return 0 }
  if most < 1 { return none }
  first_nights = @nights_to_set_out(limits, leaves_between else (0, last_night))

  // For each night and site, the fewest trips that bring the hive there, ready to move again.
  var fewest = List.filled(last_night + 2, List.filled(site_count, most + 1))
  for night in @world.from..=last_night {
    var departures = List<(Int, Int)>()
    if first_nights.has(night) { departures.push((@site, 0)) }
    for from, trips in copy fewest[night] {
      if trips > most or not @may_touch(from, night, limits) { continue }
      if @may_spend(from, night + 1) {
        fewest[night + 1][from] = min(fewest[night + 1][from], trips)
      }

      if @may_leave(from, night) { departures.push((from, trips)) }
    }

    rested = @rested_after(night, limits)
    for (from, trips) in departures {
      for to in 0..site_count {
        if trips + 1 < fewest[rested][to]
            and @may_make(Run { night, from, to, riders: 0 }, limits) {
          fewest[rested][to] = trips + 1
        }
      }
    }
  }

  fewest[last_night + 1][..yard_count].filter(trips => trips <= most).min()
}

// Tries every route with no more than this many trips, each of which is judged alone.
fn Question.any_route(
  self,
  limits: [Excuse],
  trips: Int,
  leaves_between: (Int, Int),
  is_wanted: fn([Run]) -> Bool,
) -> Bool {
  var partial = @nights_to_set_out(limits, leaves_between).map(night => (List<Run>(), night))
  while partial.pop() is some((so_far, night)) {
    for to in 0..site_count {
      run = Run { night, from: so_far.last()?.to else @site, to, riders: 0 }
      if so_far.size == trips or not @may_make(run, limits) { continue }
      route = so_far + [run]
      var later = @rested_after(night, limits)
      while later <= @last_night and @may_touch(to, later, limits) {
        if route.size < trips and @may_leave(to, later) { partial.push((route, later)) }
        if not @may_spend(to, later + 1) { break }
        later += 1
      }

      if later > @last_night and to < yard_count and is_wanted(route) { return true }
    }
  }

  false
}

// Each way to put the trip on a truck, whether or not there's time for it.
fn Question.places_for(self, wanted: Run) -> List<Place> {
  var places = List<Place>()
  for truck, runs in @runs {
    if @world.is_off_the_road(truck, wanted.night) or @barred.has((truck, wanted.night)) {
      continue
    }

    if @can_join(truck, wanted) { places.push(Place { wanted, truck, turn: none }) }
    for turn in 0..=runs.count(run => run.night == wanted.night) {
      places.push(Place { wanted, truck, turn })
    }
  }

  places
}

fn Place.added_to(self, take runs: List<List<Run>>) -> List<List<Run>> {
  turn = @turn else return runs
  edit own = runs[@truck]
  own.insert(own.count(run => run.night < @wanted.night) + turn, @wanted)
  runs
}

// The trucks' runs, for each way to choose one place from each list.
fn Question.bookings(self, choices: [List<Place>]) -> List<List<List<Run>>> {
  var found: List<List<List<Run>>> = [@runs]
  for places in choices {
    found = found.flat_map(runs => places.map(place => place.added_to(runs)))
  }

  found
}

fn Question.past(self) -> List<Driven> { @world.past.filter(row => row.hives.has(@hive)) }

fn Question.rest(self, limits: [Excuse]) -> Int {
  if limits.has(:rest) { @world.rest } else { 0 }
}

fn Question.rested_after(self, night: Int, limits: [Excuse]) -> Int {
  min(night + @rest(limits), @last_night) + 1
}

fn Question.nights_to_set_out(self, limits: [Excuse], between: (Int, Int)) -> List<Int> {
  rested = @past().last().map(row => row.night + @rest(limits) + 1) else 0
  first = max(max(between.0, @world.from), rested)
  last = min(between.1, @last_night_of_first_stay(limits))
  List
    .filled_by(@last_night + 1, night => night)
    .filter(night => first <= night <= last and @may_end_first_stay(night))
}

// Whether the hive can make this trip, and then rest where it ends.
fn Question.may_make(self, run: Run, limits: [Excuse]) -> Bool {
  run.to != run.from
    and @may_enter(run.to, run.night)
    and (every night in run.night..@rested_after(run.night, limits) {
      @may_touch(run.to, night, limits) and @may_spend(run.to, night + 1)
    })
    and @can_ride(run, limits)
}

// Whether some truck only has time for its runs after its downtime thanks to the lone hive's.
fn Question.would_strand_others(self) -> Bool { @has_late_runs(@runs) }

fn Question.has_late_runs(self, runs: [List<Run>]) -> Bool {
  any truck, own in runs {
    @minutes_to_spare(truck, own) is not some(spare) or spare.any(minutes => minutes < 0)
  }
}

// `has_route` judges each trip alone, but one may leave the truck well placed for its downtime. So
// for a hive with no other trips, this tries going there and straight back on one truck.
fn Question.has_round_trip(self) -> Bool {
  [job] = @jobs else return false
  if @world.outages.is_empty() or @leaving is not none or @world.max_moves < 2 { return false }
  if @world.past.any(row => row.hives.has(@hive)) { return false }
  for there in max(job.first - 1 - @world.early, @world.from)..job.first {
    for back in max(job.last, there + @world.rest + 1)..=job.last + @world.late {
      is_allowed = every night in @world.from..=@last_night {
        (there < night < back or @is_open[night][@site])
          and (night < there or back < night or @is_open[night][job.orchard])
      }

      out = Run { night: there, from: @site, to: job.orchard, riders: 0 }
      home = Run { night: back, from: job.orchard, to: @site, riders: 0 }
      if is_allowed and any truck in 0..@runs.size { @can_fit_both(truck, out, home) } {
        return true
      }
    }
  }

  false
}

fn Question.can_fit_both(self, truck: Int, out: Run, home: Run) -> Bool {
  for night in [out.night, home.night] {
    if @world.is_off_the_road(truck, night) or @barred.has((truck, night)) { return false }
  }

  runs = @runs[truck]
  any first in 0..=runs.size {
    any second in first..=runs.size {
      all = runs[..first] + [out] + runs[first..second] + [home] + runs[second..]
      @minutes_to_spare(truck, all) is some(spare) and spare.all(minutes => minutes >= 0)
    }
  }
}

// The hive may stay where it's found for as long as the plan has it there, and then for as long as
// that breaks no rule, unless it's ordered out. Past `last_night` means for good.
fn Question.last_night_of_first_stay(self, limits: [Excuse]) -> Int {
  for night in @world.from..=@last_night {
    day = night + 1
    if @jobs.any(job => job.first <= day <= job.last and job.orchard != @site) { return night }
    if @leaving is not some(leaving) or night < leaving { continue }
    is_barred = @is_ordered_out or not @may_remain[min(day, @last_night)]
    if (is_barred and limits.has(:quarantine)) or not @may_spend(@site, day) { return night }
  }

  @last_night + 1
}

fn Question.may_end_first_stay(self, night: Int) -> Bool {
  @site < yard_count
    or night <= (@leaving else night)
    or @jobs.any(job => job.orchard == @site and job.last <= night <= job.last + @world.late)
}

fn Question.may_touch(self, site: Int, night: Int, limits: [Excuse]) -> Bool {
  @is_open[night][site] or not limits.has(:quarantine)
}

fn Question.may_spend(self, site: Int, day: Int) -> Bool {
  if @jobs.first_where(job => job.first <= day <= job.last) is some(job) {
    return site == job.orchard
  }

  @world.is_welcome(@jobs, site, day)
}

// A hive only enters an orchard for its next bloom.
fn Question.may_enter(self, site: Int, night: Int) -> Bool {
  site < yard_count
    or (@jobs.first_where(job => job.first > night) is some(next)
      and next.orchard == site
      and next.first - @world.early <= night + 1)
}

// And it only leaves one after its latest.
fn Question.may_leave(self, site: Int, night: Int) -> Bool {
  site < yard_count
    or (@jobs.last_where(job => job.last <= night) is some(latest)
      and latest.orchard == site
      and night <= latest.last + @world.late)
}

fn Question.can_ride(self, run: Run, limits: [Excuse]) -> Bool {
  (dusk, dawn) = @world.dark(run.night)
  drive = @world.drive(run.from, run.to) else return false
  any truck, vehicle in @world.vehicles {
    vehicle.loading + drive + vehicle.unloading <= dawn - dusk
      and (not limits.has(:trucks) or @can_fit_in(truck, run))
      and (not limits.has(:shared_truck) or not @barred.has((truck, run.night)))
  }
}

fn Question.can_join(self, truck: Int, wanted: Run) -> Bool {
  @runs[truck].any(run => {
    Run { ..run, riders: 0 } == wanted and run.riders < @world.vehicles[truck].capacity
  })
}

// The truck may also have runs that end after dawn, for want of one that only the lone hive was on.
// Those are let off if a run between them and the new one is no later than it was.
fn Question.can_fit_in(self, truck: Int, wanted: Run) -> Bool {
  if @world.is_off_the_road(truck, wanted.night) { return false }
  if @can_join(truck, wanted) { return true }
  runs = @runs[truck]
  were = @minutes_to_spare(truck, runs) else panic("the plan's runs have roads")
  for at in 0..=runs.size {
    spare = @minutes_to_spare(truck, runs[..at] + [wanted] + runs[at..]) else continue
    fits = every later in at..spare.size {
      spare[later] >= 0 or (later > at + 1 and spare[later - 1] >= were[later - 2])
    }

    if fits { return true }
  }

  false
}

// How long before its night's dawn each run ends, if the truck makes them in this order.
fn Question.minutes_to_spare(self, truck: Int, runs: [Run]) -> List<Int>? {
  vehicle = @world.vehicles[truck]
  var site = @world.start_of(truck), minute = @world.dark(@world.from).0, spare = List<Int>()
  for run in runs {
    (dusk, dawn) = @world.dark(run.night)
    arrival = @world.sets_out(truck, minute, run.night) + (try @world.drive(site, run.from))
    loaded = try @world.drive(run.from, run.to)
    minute = max(arrival, dusk) + vehicle.loading + loaded + vehicle.unloading
    spare.push(dawn - minute)
    site = run.to
  }

  spare
}
