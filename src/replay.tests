// Replays what the program prints for a season, one hive and one night at a time. It's written from
// SPEC.md and NOTES.md, reads only the text, and calls none of the program's code to judge it.
import ./lone_hive
import ./printouts {
  Alert, Cover, Excuse, Load, Shortfall, output_for, read_alerts, read_coverage, read_loads,
  read_shortfalls,
}
import ./worlds { Job, World, last_night, link_minutes, site_count, yard_count }

data Hive { yard: Int, site: Int, moved_on: List<Int> = [], has_set_out: Bool = false }

// Plans the season, and expects all that's printed to be true and to keep every rule.
//
// Ways out are booked before any hives are sent, but later trips can open one that wasn't there, in
// about one replan in 200,000. So only fixed ones are strict about who has a contract's places.
pub fn expect_sound(world: World, is_strict: Bool = false) {
  (printed, lines) = output_for(world)
  alerts = read_alerts(world, lines)
  loads = read_loads(world, printed)
  coverage = read_coverage(world, printed)
  days = world.replay(loads)
  world.expect_true_coverage(coverage, days)
  world.expect_no_overstay(coverage, days)
  world.expect_true_alerts(loads, days, coverage, alerts, is_strict)

  by_priority = List.filled_by(world.jobs.size, at => at).sorted_by(at => world.jobs[at].priority)
  expect coverage.map(cover => cover.job) == by_priority
  short = coverage.filter(cover => cover.hives.size < world.jobs[cover.job].hives)
  shortfalls = read_shortfalls(printed)
  expect shortfalls.size == short.size
  for at, said in shortfalls {
    world.expect_every_hive_accounted_for(coverage, short[at], said)
    world.expect_true_reasons(loads, days, coverage, alerts, said)
    world.expect_hives_in_place_to_count(coverage, days, world.jobs[said.job])
    world.expect_no_better_share(coverage, days, short[at])
  }

  covered = world.jobs.size - short.size
  contracts = world.jobs.size.with_noun("contract", "contracts")
  trips = loads.size.with_noun("trip", "trips")
  expect printed.ends_with("\n{covered} of {contracts} covered, with {trips}.\n")
}

// Two hives that are both where moves.csv left them are a matter for an alert.
fn World.expect_no_mixing(self, together: [Hive], night: Int) {
  for sick in together {
    if not @is_quarantined(sick.yard, night) { continue }
    expect together.all(
      hive => hive.yard == sick.yard or not (hive.has_set_out or sick.has_set_out)
    )
  }
}

// The time that it takes to follow the printed directions, road by road.
fn World.minutes_along(self, way: [Int]) -> Int? {
  var minutes = 0
  for at, place in way[1..] { minutes += try link_minutes(@links, way[at], place) }
  minutes
}

// The crew is told of each drive that the truck has to make, by a quickest way, and of no other.
fn World.expect_right_directions(self, parked_at: Int, load: Load) {
  expect @minutes_along(load.way) == @driven(load.from, load.to)
  expect (load.approach is none) == (parked_at == load.from)
  empty = load.approach else return
  expect empty.truck == load.truck and empty.due == load.start
  expect empty.way.first() == parked_at and empty.way.last() == load.from
  expect empty.minutes == @driven(parked_at, load.from)
  expect @minutes_along(empty.way) == empty.minutes
}

// Returns where each hive is on each day.
fn World.replay(self, loads: [Load]) -> List<List<Int>> {
  var hives = List<Hive>()
  for yard, count in @hives { hives.grow_by(count, Hive { yard, site: yard }) }
  var parked = List.filled_by(@vehicles.size, truck => (@start_of(truck), @dark(@from).0))
  var days: List<List<Int>> = [hives.map(hive => hive.site)]
  for night in 0..@from {
    for row in @past.filter(each => each.night == night) {
      for at in row.hives {
        hives[at].site = row.to
        hives[at].moved_on.push(night)
      }
    }

    days.push(hives.map(hive => hive.site))
  }

  // Late hives may keep the trucks busy long after the last bloom.
  end = if @from == 0 { last_night } else { max(last_night, (loads.last()?.night else 0) + 20) }
  expect loads.all(load => @from <= load.night <= end)
  for night in @from..=end {
    (dusk, dawn) = @dark(night)
    var carried = List.filled(@vehicles.size, List<Hive>())  // by each truck, all night long
    for load in loads.filter(each => each.night == night).sorted_by(each => each.start) {
      truck = @vehicles[load.truck]
      (parked_at, free_at) = parked[load.truck]
      expect load.hives.size <= truck.capacity
      expect dusk <= load.start and load.end <= dawn
      expect load.end - load.start == truck.loading + @driven(load.from, load.to) + truck.unloading
      expect not @is_off_the_road(load.truck, night)
      expect @sets_out(load.truck, free_at, night) + @driven(parked_at, load.from) <= load.start
      @expect_right_directions(parked_at, load)
      expect load.is_marked == load.hives.any(at => @is_quarantined(hives[at].yard, night))
      parked[load.truck] = (load.to, load.end)
      for at in load.hives {
        edit hive = hives[at]
        expect hive.site == load.from and hive.moved_on.size < @max_moves
        expect hive.moved_on.all(earlier => night - earlier > @rest)
        expect hive.yard == load.to or @takes_visitors(load.to, night)
        hive.site = load.to
        hive.moved_on.push(night)
        hive.has_set_out = true
      }

      carried[load.truck] += load.hives.map(at => hives[at])
      @expect_no_mixing(hives.filter(hive => hive.site == load.to), night)
    }

    for cargo in carried { @expect_no_mixing(cargo, night) }
    for site in 0..site_count {
      @expect_no_mixing(hives.filter(hive => hive.site == site), night)
    }

    days.push(hives.map(hive => hive.site))
  }

  days
}

// The very hives that a row names stay for the whole bloom, and count toward nothing else then.
fn World.expect_true_coverage(self, coverage: [Cover], days: [List<Int>]) {
  var counted = Set<(Int, Int)>()
  for cover in coverage {
    job = @jobs[cover.job]
    for hive in cover.hives {
      for day in job.first..=job.last {
        expect days[day][hive] == job.orchard and not counted.has((day, hive))
        counted.add((day, hive))
      }
    }
  }
}

fn World.jobs_of(self, coverage: [Cover], hive: Int) -> List<Job> {
  coverage.filter(cover => cover.hives.has(hive)).map(cover => @jobs[cover.job])
}

// The night of the hive's first new trip.
fn World.leaving(self, days: [List<Int>], hive: Int) -> Int? {
  days[@from + 1..].find_where(sites => sites[hive] != days[@from][hive]).map(at => @from + at)
}

// Until a hive leaves, an overstay is a matter for an alert.
fn World.expect_no_overstay(self, coverage: [Cover], days: [List<Int>]) {
  for hive in 0..@hives.sum() {
    jobs = @jobs_of(coverage, hive)
    leaving = @leaving(days, hive) else continue
    for day in leaving + 1..days.size { expect @is_welcome(jobs, days[day][hive], day) }
    expect days[days.size - 1][hive] < yard_count
  }
}

fn World.alert_for(self, coverage: [Cover], days: [List<Int>], hive: Int) -> Alert? {
  (yard, site, leaving) = (@yard_of(hive), days[@from][hive], @leaving(days, hive))
  if site == yard { return none }
  last = leaving else days.size - 2
  for night in @from..=last {
    has_company = any other, its_yard in days[0] {
      its_yard != yard and (days[night][other] == site or days[night + 1][other] == site)
    }

    if @is_quarantined(site, night) or (@is_quarantined(yard, night) and has_company) {
      return Alert { site, kind: "quarantine broken", leaving }
    }
  }

  jobs = @jobs_of(coverage, hive)
  overstays = any day in @from + 1..=last { not @is_welcome(jobs, site, day) }
  if overstays { Alert { site, kind: "overstaying", leaving } } else { none }
}

// Just the hives that break a rule are named, and none of them could have left sooner.
fn World.expect_true_alerts(
  self,
  loads: [Load],
  days: [List<Int>],
  coverage: [Cover],
  alerts: Map<Int, Alert>,
  is_strict: Bool,
) {
  for hive in 0..@hives.sum() {
    expect alerts.get(hive) == @alert_for(coverage, days, hive)
    alert = alerts.get(hive) else continue
    if lone_hive.may_fail_to_book(self) { continue }
    own = @jobs_of(coverage, hive)
    expect not lone_hive.could_leave_sooner(self, loads, days, hive, alert, own)

    // Hives that overstay before a bloom, and then leave in time after it, have a way out.
    leaves_in_time = alert.leaving is some(night) and @is_welcome(own, alert.site, night)
    if leaves_in_time and alert.kind == "overstaying" { continue }
    for cover in coverage {
      job = @jobs[cover.job]
      if job.first <= @from or job.orchard == alert.site { continue }
      if own.any(other => other.overlaps(job)) { continue }
      if not lone_hive.could_leave_sooner(self, loads, days, hive, alert, own + [job]) { continue }
      expect cover.hives.size == job.hives
      expect not (is_strict and @should_give_way(loads, days, coverage, cover, alert))
    }
  }
}

// Whether the contract has a hive that ought to give way to one with this alert.
// That's one from its own yard, or any that was sent there and has another way out, if this one has
// none.
fn World.should_give_way(
  self,
  loads: [Load],
  days: [List<Int>],
  coverage: [Cover],
  cover: Cover,
  alert: Alert,
) -> Bool {
  job = @jobs[cover.job]
  cover.hives.any(hive => {
    if days[@from][hive] == @yard_of(hive) { return true }
    if alert.leaving is not none or lone_hive.has_been_in_place(self, hive, job) { return false }
    kept = @jobs_of(coverage, hive).filter(own => {
      own.last <= @from
        or (lone_hive.has_been_in_place(self, hive, own) and own.first - @early <= @from)
    })

    lone_hive.could_leave(self, loads, days, hive, kept)
  })
}

// If a bloom that's over, on or due is short, every hive that was there for it counts toward it or
// toward another in that orchard, unless it left for a quarantine of its yard's that wasn't over.
fn World.expect_hives_in_place_to_count(self, coverage: [Cover], days: [List<Int>], job: Job) {
  if job.first - @early > @from { return }
  for hive in 0..@hives.sum() {
    if @jobs_of(coverage, hive).any(own => own.orchard == job.orchard and own.overlaps(job)) {
      continue
    }

    expect any day in job.first..=job.last { days[day][hive] != job.orchard }
    if not lone_hive.has_been_in_place(self, hive, job) { continue }
    expect @leaving(days, hive) is some(leaving) and not @takes_visitors(@yard_of(hive), leaving)
  }
}

// No way of counting the hives that stayed gives a short bloom that has begun one more, and leaves
// the orchard's other contracts what they have. This tries them all, one hive at a time.
fn World.expect_no_better_share(self, coverage: [Cover], days: [List<Int>], short: Cover) {
  wanted = @jobs[short.job]
  if wanted.first > @from { return }
  covers = coverage.filter(cover => @jobs[cover.job].orchard == wanted.orchard)
  jobs = covers.map(cover => @jobs[cover.job])
  needs = covers.map(cover => cover.hives.size + if cover == short { 1 } else { 0 })
  var unmet = Set.of([needs])
  for hive in 0..@hives.sum() {
    stays_for =
      jobs.map(job => days[job.first..job.last + 1].all(sites => sites[hive] == job.orchard))
    choices = ways_to_serve(jobs, stays_for)
    unmet = Set.of(unmet.keys().flat_map(left => {
      choices.map(
        served => List.filled_by(left.size, at => max(left[at] - served.count(one => one == at), 0))
      )
    }))
  }

  expect not unmet.has(List.filled(jobs.size, 0))
}

// Each set of jobs that one hive could count toward, to which no other can be added.
fn ways_to_serve(jobs: [Job], stays_for: [Bool]) -> List<List<Int>> {
  var ways: List<List<Int>> = [[]]
  fits = List.filled_by(jobs.size, at => at).filter(at => stays_for[at])
  for at in fits {
    ways += ways
      .filter(way => way.all(own => not jobs[own].overlaps(jobs[at])))
      .map(way => way + [at])
  }

  ways.filter(way => fits.all(at => way.any(own => jobs[own].overlaps(jobs[at]))))
}

// Each hive serves the contract, or is working elsewhere, or is given a reason.
fn World.expect_every_hive_accounted_for(self, coverage: [Cover], short: Cover, said: Shortfall) {
  wanted = @jobs[short.job]
  owned = @hives.sum()
  expect said.job == short.job and said.missing == wanted.hives - short.hives.size
  expect said.owned == if owned < wanted.hives { owned } else { none }

  rivals = coverage
    .filter(cover => @jobs[cover.job].overlaps(wanted))
    .sorted_by(cover => @jobs[cover.job].first)
  var working = Map<Int, Int>(), unexplained = List.filled(yard_count, 0)
  for hive in 0..owned {
    if short.hives.has(hive) { continue }
    if rivals.first_where(cover => cover.hives.has(hive)) is some(rival) {
      working.increment(rival.job)
    } else {
      unexplained[@yard_of(hive)] += 1
    }
  }

  for (_, yard), hives in said.idle { unexplained[yard] -= hives }
  expect said.working == working and unexplained.all(hives => hives == 0)
}

fn World.expect_true_reasons(
  self,
  loads: [Load],
  days: [List<Int>],
  coverage: [Cover],
  alerts: Map<Int, Alert>,
  said: Shortfall,
) {
  wanted = @jobs[said.job]
  var idle = Map<(Excuse, Int), Int>()
  for hive in 0..@hives.sum() {
    own = @jobs_of(coverage, hive)
    if own.any(job => job.overlaps(wanted)) { continue }
    excuse = lone_hive.obstacle(self, loads, days, hive, alerts.get(hive), own, wanted)
    idle.increment((excuse, @yard_of(hive)))
  }

  expect said.idle == idle
}
