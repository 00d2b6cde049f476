// Plans random seasons, and replays each printed schedule one hive and one night at a time. The
// replay is written from SPEC.md and NOTES.md, reads only the text, and calls none of the program's
// code.
import random
import ./answers
import ./lone_hive
import ./upsets { Upset }
import ./printouts {
  Alert, Cover, Excuse, Load, Shortfall, read_alerts, read_coverage, read_loads, read_shortfalls,
}
import ./worlds {
  Closure, Job, Outage, Terrain, World, last_night, link_minutes, site_count, yard_count,
}

data Hive { yard: Int, site: Int, moved_on: List<Int> = [], has_set_out: Bool = false }

// Two hives that are both where moves.csv left them are a matter for an alert.
fn World.expect_no_mixing(self, together: [Hive], night: Int) {
  for sick in together {
    if not @is_quarantined(sick.yard, night) { continue }
    expect together.all(
      hive => hive.yard == sick.yard or not (hive.has_set_out or sick.has_set_out)
    )
  }
}

fn World.driven(self, from: Int, to: Int) -> Int {
  @drive(from, to) else panic("a truck went where no road does")
}

// The time that it takes to follow the printed directions, road by road.
fn World.minutes_along(self, way: [Int]) -> Int? {
  var minutes = 0
  for at, place in way[1..] { minutes += try link_minutes(@links, way[at], place) }
  minutes
}

// The crew is told of each drive that the truck has to make, by a quickest way, and of no other.
fn World.expect_right_directions(self, parked_at: Int, load: Load) {
  expect @minutes_along(load.way) == @driven(load.from, load.to)
  expect (load.approach is none) == (parked_at == load.from)
  empty = load.approach else return
  expect empty.truck == load.truck and empty.due == load.start
  expect empty.way.first() == parked_at and empty.way.last() == load.from
  expect empty.minutes == @driven(parked_at, load.from)
  expect @minutes_along(empty.way) == empty.minutes
}

// Returns where each hive is on each day.
fn World.replay(self, loads: [Load]) -> List<List<Int>> {
  var hives = List<Hive>()
  for yard, count in @hives { hives.grow_by(count, Hive { yard, site: yard }) }
  var parked = List.filled_by(@vehicles.size, truck => (@start_of(truck), @dark(@from).0))
  var days: List<List<Int>> = [hives.map(hive => hive.site)]
  for night in 0..@from {
    for row in @past.filter(each => each.night == night) {
      for at in row.hives {
        hives[at].site = row.to
        hives[at].moved_on.push(night)
      }
    }

    days.push(hives.map(hive => hive.site))
  }

  // Late hives may keep the trucks busy long after the last bloom.
  end = if @from == 0 { last_night } else { max(last_night, (loads.last()?.night else 0) + 20) }
  expect loads.all(load => @from <= load.night <= end)
  for night in @from..=end {
    (dusk, dawn) = @dark(night)
    var carried = List.filled(@vehicles.size, List<Hive>())  // by each truck, all night long
    for load in loads.filter(each => each.night == night).sorted_by(each => each.start) {
      truck = @vehicles[load.truck]
      (parked_at, free_at) = parked[load.truck]
      expect load.hives.size <= truck.capacity
      expect dusk <= load.start and load.end <= dawn
      expect load.end - load.start == truck.loading + @driven(load.from, load.to) + truck.unloading
      expect not @is_off_the_road(load.truck, night)
      expect @sets_out(load.truck, free_at, night) + @driven(parked_at, load.from) <= load.start
      @expect_right_directions(parked_at, load)
      expect load.is_marked == load.hives.any(at => @is_quarantined(hives[at].yard, night))
      parked[load.truck] = (load.to, load.end)
      for at in load.hives {
        edit hive = hives[at]
        expect hive.site == load.from and hive.moved_on.size < @max_moves
        expect hive.moved_on.all(earlier => night - earlier > @rest)
        expect hive.yard == load.to or @takes_visitors(load.to, night)
        hive.site = load.to
        hive.moved_on.push(night)
        hive.has_set_out = true
      }

      carried[load.truck] += load.hives.map(at => hives[at])
      @expect_no_mixing(hives.filter(hive => hive.site == load.to), night)
    }

    for cargo in carried { @expect_no_mixing(cargo, night) }
    for site in 0..site_count {
      @expect_no_mixing(hives.filter(hive => hive.site == site), night)
    }

    days.push(hives.map(hive => hive.site))
  }

  days
}

// The very hives that a row names stay for the whole bloom, and count toward nothing else then.
fn World.expect_true_coverage(self, coverage: [Cover], days: [List<Int>]) {
  var counted = Set<(Int, Int)>()
  for cover in coverage {
    job = @jobs[cover.job]
    for hive in cover.hives {
      for day in job.first..=job.last {
        expect days[day][hive] == job.orchard and not counted.has((day, hive))
        counted.add((day, hive))
      }
    }
  }
}

fn World.jobs_of(self, coverage: [Cover], hive: Int) -> List<Job> {
  coverage.filter(cover => cover.hives.has(hive)).map(cover => @jobs[cover.job])
}

// The night of the hive's first new trip.
fn World.leaving(self, days: [List<Int>], hive: Int) -> Int? {
  days[@from + 1..].find_where(sites => sites[hive] != days[@from][hive]).map(at => @from + at)
}

// Until a hive leaves, an overstay is a matter for an alert.
fn World.expect_no_overstay(self, coverage: [Cover], days: [List<Int>]) {
  for hive in 0..@hives.sum() {
    jobs = @jobs_of(coverage, hive)
    leaving = @leaving(days, hive) else continue
    for day in leaving + 1..days.size { expect @is_welcome(jobs, days[day][hive], day) }
    expect days[days.size - 1][hive] < yard_count
  }
}

fn World.alert_for(self, coverage: [Cover], days: [List<Int>], hive: Int) -> Alert? {
  (yard, site, leaving) = (@yard_of(hive), days[@from][hive], @leaving(days, hive))
  if site == yard { return none }
  last = leaving else days.size - 2
  for night in @from..=last {
    has_company = any other, its_yard in days[0] {
      its_yard != yard and (days[night][other] == site or days[night + 1][other] == site)
    }

    if @is_quarantined(site, night) or (@is_quarantined(yard, night) and has_company) {
      return Alert { site, kind: "quarantine broken", leaving }
    }
  }

  jobs = @jobs_of(coverage, hive)
  overstays = any day in @from + 1..=last { not @is_welcome(jobs, site, day) }
  if overstays { Alert { site, kind: "overstaying", leaving } } else { none }
}

// Just the hives that break a rule are named, and none of them could have left sooner.
fn World.expect_true_alerts(
  self,
  loads: [Load],
  days: [List<Int>],
  coverage: [Cover],
  alerts: Map<Int, Alert>,
  is_strict: Bool,
) {
  for hive in 0..@hives.sum() {
    expect alerts.get(hive) == @alert_for(coverage, days, hive)
    alert = alerts.get(hive) else continue
    if lone_hive.may_fail_to_book(self) { continue }
    own = @jobs_of(coverage, hive)
    expect not lone_hive.could_leave_sooner(self, loads, days, hive, alert, own)

    // Hives that overstay before a bloom, and then leave in time after it, have a way out.
    leaves_in_time = alert.leaving is some(night) and @is_welcome(own, alert.site, night)
    if leaves_in_time and alert.kind == "overstaying" { continue }
    for cover in coverage {
      job = @jobs[cover.job]
      if job.first <= @from or job.orchard == alert.site { continue }
      if own.any(other => other.overlaps(job)) { continue }
      if not lone_hive.could_leave_sooner(self, loads, days, hive, alert, own + [job]) { continue }
      expect cover.hives.size == job.hives
      expect not (is_strict and @should_give_way(loads, days, coverage, cover, alert))
    }
  }
}

// Whether the contract has a hive that ought to give way to one with this alert.
// That's one from its own yard, or any that was sent there and has another way out, if this one has
// none.
fn World.should_give_way(
  self,
  loads: [Load],
  days: [List<Int>],
  coverage: [Cover],
  cover: Cover,
  alert: Alert,
) -> Bool {
  job = @jobs[cover.job]
  cover.hives.any(hive => {
    if days[@from][hive] == @yard_of(hive) { return true }
    if alert.leaving is not none or lone_hive.has_been_in_place(self, hive, job) { return false }
    kept = @jobs_of(coverage, hive).filter(own => {
      own.last <= @from
        or (lone_hive.has_been_in_place(self, hive, own) and own.first - @early <= @from)
    })

    lone_hive.could_leave(self, loads, days, hive, kept)
  })
}

// If a bloom that's over, on or due is short, every hive that was there for it counts toward it or
// toward another in that orchard, unless it left for a quarantine of its yard's that wasn't over.
fn World.expect_hives_in_place_to_count(self, coverage: [Cover], days: [List<Int>], job: Job) {
  if job.first - @early > @from { return }
  for hive in 0..@hives.sum() {
    if @jobs_of(coverage, hive).any(own => own.orchard == job.orchard and own.overlaps(job)) {
      continue
    }

    expect any day in job.first..=job.last { days[day][hive] != job.orchard }
    if not lone_hive.has_been_in_place(self, hive, job) { continue }
    expect @leaving(days, hive) is some(leaving) and not @takes_visitors(@yard_of(hive), leaving)
  }
}

// No way of counting the hives that stayed gives a short bloom that has begun one more, and leaves
// the orchard's other contracts what they have. This tries them all, one hive at a time.
fn World.expect_no_better_share(self, coverage: [Cover], days: [List<Int>], short: Cover) {
  wanted = @jobs[short.job]
  if wanted.first > @from { return }
  covers = coverage.filter(cover => @jobs[cover.job].orchard == wanted.orchard)
  jobs = covers.map(cover => @jobs[cover.job])
  needs = covers.map(cover => cover.hives.size + if cover == short { 1 } else { 0 })
  var unmet = Set.of([needs])
  for hive in 0..@hives.sum() {
    stays_for =
      jobs.map(job => days[job.first..job.last + 1].all(sites => sites[hive] == job.orchard))
    choices = ways_to_serve(jobs, stays_for)
    unmet = Set.of(unmet.keys().flat_map(left => {
      choices.map(
        served => List.filled_by(left.size, at => max(left[at] - served.count(one => one == at), 0))
      )
    }))
  }

  expect not unmet.has(List.filled(jobs.size, 0))
}

// Each set of jobs that one hive could count toward, to which no other can be added.
fn ways_to_serve(jobs: [Job], stays_for: [Bool]) -> List<List<Int>> {
  var ways: List<List<Int>> = [[]]
  fits = List.filled_by(jobs.size, at => at).filter(at => stays_for[at])
  for at in fits {
    ways += ways
      .filter(way => way.all(own => not jobs[own].overlaps(jobs[at])))
      .map(way => way + [at])
  }

  ways.filter(way => fits.all(at => way.any(own => jobs[own].overlaps(jobs[at]))))
}

// Each hive serves the contract, or is working elsewhere, or is given a reason.
fn World.expect_every_hive_accounted_for(self, coverage: [Cover], short: Cover, said: Shortfall) {
  wanted = @jobs[short.job]
  owned = @hives.sum()
  expect said.job == short.job and said.missing == wanted.hives - short.hives.size
  expect said.owned == if owned < wanted.hives { owned } else { none }

  rivals = coverage
    .filter(cover => @jobs[cover.job].overlaps(wanted))
    .sorted_by(cover => @jobs[cover.job].first)
  var working = Map<Int, Int>(), unexplained = List.filled(yard_count, 0)
  for hive in 0..owned {
    if short.hives.has(hive) { continue }
    if rivals.first_where(cover => cover.hives.has(hive)) is some(rival) {
      working.increment(rival.job)
    } else {
      unexplained[@yard_of(hive)] += 1
    }
  }

  for (_, yard), hives in said.idle { unexplained[yard] -= hives }
  expect said.working == working and unexplained.all(hives => hives == 0)
}

fn World.expect_true_reasons(
  self,
  loads: [Load],
  days: [List<Int>],
  coverage: [Cover],
  alerts: Map<Int, Alert>,
  said: Shortfall,
) {
  wanted = @jobs[said.job]
  var idle = Map<(Excuse, Int), Int>()
  for hive in 0..@hives.sum() {
    own = @jobs_of(coverage, hive)
    if own.any(job => job.overlaps(wanted)) { continue }
    excuse = lone_hive.obstacle(self, loads, days, hive, alerts.get(hive), own, wanted)
    idle.increment((excuse, @yard_of(hive)))
  }

  expect said.idle == idle
}

// Ways out are booked before any hives are sent, but later trips can open one that wasn't there, in
// about one replan in 200,000. So only fixed ones are strict about who has a contract's places.
fn World.expect_sound(self, is_strict: Bool = false) {
  (printed, lines) = output_for(self)
  alerts = read_alerts(self, lines)
  loads = read_loads(self, printed)
  coverage = read_coverage(self, printed)
  days = @replay(loads)
  @expect_true_coverage(coverage, days)
  @expect_no_overstay(coverage, days)
  @expect_true_alerts(loads, days, coverage, alerts, is_strict)

  by_priority = List.filled_by(@jobs.size, at => at).sorted_by(at => @jobs[at].priority)
  expect coverage.map(cover => cover.job) == by_priority
  short = coverage.filter(cover => cover.hives.size < @jobs[cover.job].hives)
  shortfalls = read_shortfalls(printed)
  expect shortfalls.size == short.size
  for at, said in shortfalls {
    @expect_every_hive_accounted_for(coverage, short[at], said)
    @expect_true_reasons(loads, days, coverage, alerts, said)
    @expect_hives_in_place_to_count(coverage, days, @jobs[said.job])
    @expect_no_better_share(coverage, days, short[at])
  }

  covered = @jobs.size - short.size
  contracts = @jobs.size.with_noun("contract", "contracts")
  trips = loads.size.with_noun("trip", "trips")
  expect printed.ends_with("\n{covered} of {contracts} covered, with {trips}.\n")
}

// The report, and the alerts.
fn output_for(world: World) -> (Text, List<Text>) {
  answer = answers.answer(world.sample().season(), :report)
  (answer.output, answer.alerts)
}

fn printed_for(world: World) -> Text { output_for(world).0 }

fn replanned(terrain: Terrain, upset: Upset, seed: u64) -> World {
  world = worlds.draw(terrain, seed)
  upsets.after(world, read_loads(world, printed_for(world)), upset, seed)
}

test "a printed schedule keeps every rule when it's replayed" (terrain: Terrain, seed: u64) {
  worlds.draw(terrain, seed).expect_sound()
}

// Trips that fit alone but not together are rare, and it takes two valleys to see them.
fn fixed_seasons(terrain: Terrain) -> Int {
  if terrain is :two_valleys { 2000 } else { 1000 }
}

test "so do the schedules of the fixed seasons on each terrain" {
  set_time_limit(120s)
  terrain = each(Terrain.all)
  for seed in 0..fixed_seasons(terrain) { worlds.draw(terrain, u64(seed)).expect_sound() }
}

test "so does a replan, apart from its alerts" (terrain: Terrain, upset: Upset, seed: u64) {
  replanned(terrain, upset, seed).expect_sound()
}

const fixed_replans = 300

test "and so do the fixed replans on each terrain" {
  set_time_limit(120s)
  (terrain, upset) = (each(Terrain.all), each(Upset.all))
  for seed in 0..fixed_replans {
    replanned(terrain, upset, u64(seed)).expect_sound(is_strict: true)
  }
}

// With no upset it's a fresh plan. A replan has the outages that were planned for, and new ones.
fn with_downtime(terrain: Terrain, upset: Upset?, seed: u64) -> World {
  world = worlds.with_outages(worlds.draw(terrain, seed), seed)
  kind = upset else return world
  upsets.after(
    if kind is :nothing_new { world } else { worlds.with_outages(world, ~seed) },
    read_loads(world, printed_for(world)),
    kind,
    seed,
  )
}

test "so does a plan or a replan with downtime" (terrain: Terrain, upset: Upset?, seed: u64) {
  with_downtime(terrain, upset, seed).expect_sound()
}

test "and so do the fixed ones with downtime" {
  set_time_limit(120s)
  upset: Upset? = each(none, :nothing_new, :news, :careless_crew)
  terrain = each(Terrain.all)
  for seed in 0..fixed_replans {
    world = with_downtime(terrain, upset, u64(seed))
    world.expect_sound(is_strict: true)
    expect lone_hive.may_fail_to_book(world) or not has_unbooked_hives(world)
  }
}

fn has_unbooked_hives(world: World) -> Bool { printed_for(world).contains(Excuse.not_booked.words) }

// In the first, a move to a nearer yard leaves the truck too far off to fit in the delivery.
test "downtime can leave trips that fit alone but not together, though in few seasons" {
  world = with_downtime(:straight_road, none, each(5693, 13530))
  world.expect_sound()
  expect has_unbooked_hives(world)
}

test "and so do those that once showed a slip in planning around it" {
  with_downtime(:network, :news, 9572).expect_sound()
  with_downtime(:straight_road, none, each(5213, 9804)).expect_sound()
}

test "a late hive waits for its trip if other loads count on that to bring their truck" {
  with_downtime(:straight_road, :news, 24983).expect_sound()
  with_downtime(:network, :careless_crew, 22821).expect_sound()
}

// The drives are long, and the one or two trucks are often off the road. So it matters where each
// trip leaves them.
fn with_much_downtime(terrain: Terrain, upset: Upset?, seed: u64) -> World {
  var world = worlds.draw(terrain, seed)
  world.vehicles.truncate(1 + Int(seed % 2))
  planned = read_loads(world, printed_for(world))
  for salt in 1..=3 { world = worlds.with_outages(world, seed ^ (u64(salt) << 32)) }
  world.outages.retain(off => off.last is not none)
  upsets.after(world, planned, upset else return world, seed)
}

test "and so do replans with much downtime" {
  set_time_limit(120s)
  terrain: Terrain = each(:straight_road, :stepping_stones)
  upset = each(Upset.all)
  for seed in 0..fixed_replans { with_much_downtime(terrain, upset, u64(seed)).expect_sound() }
}

test "trips that spoil each other may do so only in some places in their nights" {
  (upset, seed): (Upset?, u64) = each((none, 23456), (none, 28668), (:news, 16155), (:news, 31353))
  world = with_much_downtime(:straight_road, upset, seed)
  world.expect_sound()
  expect has_unbooked_hives(world)
}

test "a delivery may be what gives a truck the time to collect, by speeding up another load" {
  with_downtime(:stepping_stones, :news, 25541).expect_sound()
}

test "or by leaving it there for downtime that ends just in time" {
  with_downtime(:network, :news, 48045).expect_sound()
  world = with_much_downtime(:straight_road, :nothing_new, 3886)
  world.expect_sound()
  expect not has_unbooked_hives(world)
}

test "a late hive doesn't wait for its trip if a sooner one would bring the truck too" {
  with_much_downtime(:straight_road, :nothing_new, 15690).expect_sound()
}

test "downtime that's over before the first night changes nothing" (terrain: Terrain, seed: u64) {
  var world = replanned(terrain, :news, seed)
  before = output_for(world)
  for truck, _ in copy world.vehicles {
    world.outages.push(Outage { truck, first: 0, last: world.from - 1 })
  }

  expect output_for(world) == before
}

test "hives go after all, if rerouting others frees a truck before their quarantine is over" {
  replanned(:straight_road, :news, 2143).expect_sound()
}

test "hives aren't let off for want of a truck that's only busy with others that are" {
  with_much_downtime(:stepping_stones, :careless_crew, 15957).expect_sound()
}

// Every bloom is in one orchard, so that several overlap there.
fn crowded(upset: Upset, seed: u64) -> World {
  var world = worlds.draw(:straight_road, seed)
  for edit job in world.jobs {
    job = Job {
      ..job,
      orchard: yard_count,
      first: job.first / 3 + 1,
      last: job.first / 3 + 1 + job.last - job.first,
    }
  }

  if seed % 2 == 0 { world = worlds.with_outages(world, seed) }
  upsets.after(world, read_loads(world, printed_for(world)), upset, seed)
}

test "a replan makes the most of the hives that stayed in a crowded orchard" {
  set_time_limit(120s)
  upset = each(Upset.all)
  for seed in 0..fixed_replans { crowded(upset, u64(seed)).expect_sound() }
}

test "even of those that stay for some blooms, and then leave before their quarantine" {
  crowded(:news, 100652).expect_sound()
}

test "a way out through a contract isn't asked of hives that a later plan left late" {
  with_downtime(:straight_road, :careless_crew, 123).expect_sound(is_strict: true)
  replanned(:straight_road, :careless_crew, 2750).expect_sound(is_strict: true)
}

// How many hives each bloom that has begun gets.
fn cover_so_far(world: World) -> List<Int> {
  read_coverage(world, printed_for(world))
    .filter(cover => world.jobs[cover.job].first <= world.from)
    .map(cover => cover.hives.size)
}

test "a quarantine that's over before any truck is back takes no hives from a bloom" {
  set_time_limit(120s)
  terrain = each(Terrain.all)
  for seed in 0..500 {
    var rng = random.new(u64(seed)), world = replanned(terrain, :careless_crew, u64(seed))
    (yard, last) = (rng.below(yard_count), world.from + rng.below(4))
    for truck, _ in copy world.vehicles { world.outages.push(Outage { truck, first: 0, last }) }
    with_closure = World { ..world, closures: [Closure { yard, first: 0, last }] }
    with_closure.expect_sound()
    expect cover_so_far(with_closure) == cover_so_far(World { ..world, closures: [] })
  }
}

// Otherwise a change to how seasons are drawn could leave the replay with nothing hard to check.
test "hives on the drawn networks meet every kind of road and quarantine" {
  var seen = Set<Text>()
  for seed in 0..100 {
    world = worlds.draw(:network, u64(seed))
    for load in read_loads(world, printed_for(world)) {
      minutes = world.driven(load.from, load.to)
      direct = link_minutes(world.links, load.from, load.to)
      if direct is none { seen.add("a junction") }
      if direct is some(slower) and slower > minutes { seen.add("a loop") }
      if world.driven(load.to, load.from) > minutes { seen.add("a slower way back") }
      if world.jobs.any(job => world.drive(load.from, job.orchard) is none) { seen.add("no road") }
      if world.closures.any(ban => ban.yard == load.from and ban.last is none) {
        seen.add("no last day")
      }
    }
  }

  expect seen.keys().sorted()
    == ["a junction", "a loop", "a slower way back", "no last day", "no road"]
}

test "the fixed seasons give every reason for a shortfall" {
  set_time_limit(120s)
  var given = Set<Excuse>()
  for terrain in Terrain.all {
    for seed in 0..fixed_seasons(terrain) {
      for shortfall in read_shortfalls(printed_for(worlds.draw(terrain, u64(seed)))) {
        for (excuse, _), _ in shortfall.idle { given.add(excuse) }
      }
    }
  }

  expect given == Set.of(Excuse.all.filter(excuse => excuse != :too_late))
}

test "the fixed replans give the one reason that's left, and every kind of alert" {
  var given = Set<Excuse>(), kinds = Set<(Text, Bool, Bool)>()
  for seed in 0..fixed_replans {
    world = replanned(:network, :careless_crew, u64(seed))
    (printed, lines) = output_for(world)
    for shortfall in read_shortfalls(printed) {
      for (excuse, _), _ in shortfall.idle { given.add(excuse) }
    }

    for _, alert in read_alerts(world, lines) {
      kinds.add((alert.kind, alert.site < yard_count, alert.leaving is none))
    }
  }

  // Each kind has both endings, and a quarantine is broken both in yards and in orchards.
  expect given.has(:too_late) and kinds.size == 6
}
