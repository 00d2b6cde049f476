// Each test breaks one rule in a good plan, by as little as it can.
import ./samples { Sample, march }

const home = SiteId(0)
const creek = SiteId(1)
const grove = SiteId(2)

// The good plan meets every one of these limits exactly.
fn tight() -> Sample {
  Sample {
    yards: "Home,60;Creek,40",
    trucks: "Flatbed,60,Home,30,30",
    travel: "Home,Grove,60;Creek,Grove,60",
    nights: "2027-03-09,20:00,01:00",
    limits: "10,2,0,0",
  }
}

fn trip(from: SiteId, to: SiteId, day: Int, hour: Int) -> Trip {
  start = march(day) * 1440 + hour * 60
  Trip { truck: TruckId(0), from, to, night: march(day), start, end: start + 120 }
}

fn good_plan() -> Plan {
  trips: List<Trip> = [
    trip(home, grove, 9, 20),
    trip(creek, grove, 9, 23),
    trip(grove, home, 20, 20),
    trip(grove, creek, 20, 23),
  ]
  contracts: List<ContractId> = [ContractId(0)]
  lots: List<Lot> = [
    Lot { yard: home, first_hive: 1, count: 60, trips: [trips[0], trips[2]], contracts },
    Lot { yard: creek, first_hive: 1, count: 40, trips: [trips[1], trips[3]], contracts },
  ]
  Plan { trips, lots }
}

fn passes(sample: Sample) -> Bool { approve(sample.season(), good_plan()) is not none }
fn is_refused(plan: Plan) -> Bool { approve(tight().season(), plan) is none }

test "a plan that's exactly at every limit is approved" { expect passes(tight()) }

test "a plan can't put one hive too many on a truck" {
  expect not passes(Sample { ..tight(), trucks: "Flatbed,59,Home,30,30" })
}

test "a plan can't have a trip in a minute of daylight, or before the first night" {
  nights = each("2027-03-09,20:01,01:00", "2027-03-09,20:00,00:59", "2027-03-10,20:00,01:00")
  expect not passes(Sample { ..tight(), nights })
}

test "a plan has to give a truck the time to load, and to come from its base" {
  trucks = each("Flatbed,60,Home,31,30", "Flatbed,60,Home,30,31", "Flatbed,60,Creek,30,30")
  expect not passes(Sample { ..tight(), trucks })
}

test "a plan has to give a truck the time to drive between two trips" {
  var plan = good_plan()
  plan.trips[1].start -= 1
  plan.lots[1].trips[0].start -= 1
  expect is_refused(plan)
}

test "a plan can't use a drive that's a minute too slow in one direction, or has no road" {
  travel = each(
    "Home,Grove,61;Grove,Home,60;Creek,Grove,60",
    "Home,Grove,60;Grove,Home,61;Creek,Grove,60",
    "Home,Grove,60",
  )
  expect not passes(Sample { ..tight(), travel })
}

test "a plan can't have a truck make two trips at once" {
  var plan = good_plan()
  plan.trips.insert(each(1, 4), plan.trips[0])
  expect is_refused(plan)
}

test "a plan can't use a truck on the first or the last night that it's off the road" {
  around = "Flatbed,2027-03-01,2027-03-08;Flatbed,2027-03-10,2027-03-19;Flatbed,2027-03-21,"
  expect passes(Sample { ..tight(), downtime: around })
  nights = each("2027-03-01,2027-03-09", "2027-03-09,2027-03-10", "2027-03-20,", "2027-03-15,")
  expect not passes(Sample { ..tight(), downtime: "Flatbed,{nights}" })
}

test "a plan can't have a truck leave its base before it's back on the road" {
  sample = Sample { ..tight(), trucks: "Flatbed,60,Creek,30,30", nights: "2027-03-01,20:00,01:00" }

  expect passes(Sample { ..sample, downtime: "Flatbed,2027-03-05,2027-03-07" })
  expect not passes(Sample { ..sample, downtime: "Flatbed,2027-03-05,2027-03-08" })
}

test "a plan can't have a truck leave where it last unloaded before it's back on the road" {
  var plan = good_plan()
  plan.trips.push(trip(home, creek, 25, 20))
  plan.lots[0].trips.push(plan.trips[4])
  (last_night, is_sound) = each(("2027-03-23", true), ("2027-03-24", false))
  sample = Sample { ..tight(), limits: "0,3,0,0", downtime: "Flatbed,2027-03-21,{last_night}" }
  plan.trips[4].end += 60
  plan.lots[0].trips[2].end += 60
  expect (approve(sample.season(), plan) is not none) == is_sound
}

test "a plan can't give a hive too little rest, or too many moves" {
  expect not passes(Sample { ..tight(), limits: each("11,2,0,0", "10,1,0,0") })
}

test "a plan can't use a hive that the yard doesn't have" {
  expect not passes(Sample { ..tight(), yards: "Home,59;Creek,40" })
}

test "a plan can't have a hive both travel and stay at home" {
  var plan = good_plan()
  plan.lots.push(Lot { yard: home, first_hive: 60, count: 1, trips: [], contracts: [] })
  expect is_refused(plan)
}

test "a plan can't leave a hive out, and so hide it from the other rules" {
  expect not passes(Sample { ..tight(), yards: "Home,61;Creek,40" })

  var without_creek = good_plan(), without_first_hive = good_plan()
  without_creek.lots.truncate(1)
  without_first_hive.lots[0] = Lot { ..good_plan().lots[0], first_hive: 2, count: 59 }
  expect is_refused(without_creek) and is_refused(without_first_hive)
}

test "a plan can't collect hives from where they aren't" {
  var plan = good_plan()
  plan.trips[1].from = home
  plan.lots[1].trips[0].from = home
  expect is_refused(plan)
}

test "a plan can't put hives on a trip that no truck is scheduled to make" {
  var plan = good_plan()
  plan.trips.truncate(3)
  expect is_refused(plan)
}

test "yards may not meet on any night that touches a quarantined day" {
  yard = each("Home", "Creek")
  expect passes(Sample {
    ..tight(),
    quarantines: "{yard},2027-03-01,2027-03-08;{yard},2027-03-22,",
  })

  expect not passes(Sample { ..tight(), quarantines: "{yard},2027-03-01,2027-03-09" })
  expect not passes(Sample { ..tight(), quarantines: "{yard},2027-03-21," })
}

// The good plan, but Creek's hives work at Hill, so the two yards only ever share the truck.
fn passes_with_one_truck_for_two_orchards(quarantines: Str) -> Bool {
  hill = SiteId(3)
  var plan = good_plan()
  plan.trips[1].to = hill
  plan.trips[3].from = hill
  plan.lots[1].trips = [plan.trips[1], plan.trips[3]]
  plan.lots[1].contracts = [ContractId(1)]
  sample = Sample {
    ..tight(),
    quarantines,
    contracts: "A,Grove,2027-03-10,2027-03-20,60,1;B,Hill,2027-03-10,2027-03-20,40,1",
    travel: "Home,Grove,60;Creek,Grove,60;Creek,Hill,60;Home,Hill,60",
  }

  approve(sample.season(), plan) is not none
}

test "yards may not take turns on a truck while either is quarantined, whichever goes first" {
  yard = each("Home", "Creek")
  expect passes_with_one_truck_for_two_orchards(
    each("{yard},2027-03-01,2027-03-08", "{yard},2027-03-12,2027-03-19", "{yard},2027-03-22,")
  )

  expect not passes_with_one_truck_for_two_orchards(
    each("{yard},2027-03-01,2027-03-09", "{yard},2027-03-21,", "Home,2027-03-01,;Creek,2027-03-01,")
  )
}

// Home's hives end the season at Creek, and Creek's at Ridge, so the two last meet on the 20th.
fn passes_with_visitors_at_creek(quarantines: Str) -> Bool {
  ridge = SiteId(2)
  orchard = SiteId(3)
  trips: List<Trip> = [
    trip(home, orchard, 9, 20),
    trip(creek, orchard, 9, 23),
    trip(orchard, home, 20, 20),
    trip(orchard, ridge, 20, 23),
    trip(home, creek, 25, 20),
  ]
  var plan = Plan { ..good_plan(), trips }
  plan.lots[0].trips = [trips[0], trips[2], trips[4]]
  plan.lots[1].trips = [trips[1], trips[3]]
  sample = Sample {
    ..tight(),
    yards: "Home,60;Creek,40;Ridge,0",
    quarantines,
    travel: "Home,Grove,60;Creek,Grove,60;Ridge,Grove,60;Home,Creek,60",
    limits: "0,3,0,0",
  }

  approve(sample.season(), plan) is not none
}

test "a plan can't bring visitors to an empty yard whose quarantine is running or still to come" {
  expect passes_with_visitors_at_creek("Creek,2027-03-22,2027-03-24;Home,2027-03-22,")
  expect not passes_with_visitors_at_creek(
    each(
      "Creek,2027-03-22,2027-03-25",
      "Creek,2027-03-22,",
      "Creek,2027-03-22,2027-03-24;Creek,9999-12-31,9999-12-31",
    )
  )
}

test "a plan can't count hives that miss a day of the bloom" {
  days = each("2027-03-09,2027-03-20", "2027-03-10,2027-03-21")
  expect not passes(Sample { ..tight(), contracts: "Almonds,Grove,{days},100,1" })
}

// Home's hives serve A and then B. Creek's have a contract that lasts for their whole stay.
fn passes_with_two_blooms(a_ends: Int, b_begins: Int, limits: Str = "10,2,0,0") -> Bool {
  contracts = [
    "A,Grove,2027-03-10,2027-03-{a_ends},60,1",
    "B,Grove,2027-03-{b_begins},2027-03-20,60,1",
    "C,Grove,2027-03-10,2027-03-20,40,1",
  ].join(";")

  var plan = good_plan()
  plan.lots[0].contracts = [ContractId(0), ContractId(1)]
  plan.lots[1].contracts = [ContractId(2)]
  approve(Sample { ..tight(), contracts, limits }.season(), plan) is not none
}

test "a plan can't count hives toward two contracts at once" {
  expect passes_with_two_blooms(14, 15) and not passes_with_two_blooms(15, 15)
}

test "a plan can't have hives wait a day too long between two blooms in one orchard" {
  expect passes_with_two_blooms(12, 16, "10,2,1,2")
  expect not passes_with_two_blooms(12, 17, "10,2,1,2")
}

test "a plan can't have hives come a day too early, or leave a day too late" {
  sample = Sample { ..tight(), contracts: "Almonds,Grove,2027-03-11,2027-03-18,100,1" }
  expect passes(Sample { ..sample, limits: each("10,2,1,2", "10,2,1000000000,1000000000") })
  expect not passes(Sample { ..sample, limits: each("10,2,0,2", "10,2,1,1") })
}

test "a plan can't put hives in an orchard where they have no contract" {
  var plan = good_plan()
  plan.lots[1].contracts = []
  expect is_refused(plan)
}

test "a plan can't leave hives in an orchard for good, however late they may stay" {
  var plan = good_plan()
  plan.trips.truncate(3)
  plan.lots[1].trips.truncate(1)
  expect approve(Sample { ..tight(), limits: "10,2,0,1000000000" }.season(), plan) is none
}

// The good plan's first two trips have been driven.
fn resumed() -> Sample {
  moves = "2027-03-09,Flatbed,Creek,Grove,Creek 1-40;2027-03-09,Flatbed,Home,Grove,Home 1-60"
  Sample { ..tight(), moves, from: "2027-03-20" }
}

fn good_replan() -> Plan {
  var plan = good_plan()
  plan.trips = plan.trips[2..]
  for edit lot in plan.lots {
    lot.trips = lot.trips[1..]
    lot.past = [Move { night: march(9), to: grove }]
  }

  plan
}

// Each lot's breach, or none if the plan is refused.
fn breaches(sample: Sample, plan: Plan = good_replan()) -> List<Breach?>? {
  approved = try approve(sample.season(), plan)
  plan.lots.map(lot => approved.breach(lot))
}

const no_breaches: List<Breach?> = [none, none]

test "a replan that's exactly at every limit is approved" {
  expect breaches(resumed()) == no_breaches
}

test "a replan can't forget a move, or make one up" {
  expect breaches(Sample { ..resumed(), from: "2027-03-09" }) is none
  expect breaches(resumed(), good_plan()) is none
  hives = each("Home 1-59", "Home 2-60")
  expect breaches(Sample { ..resumed(), moves: resumed().moves.replace("Home 1-60", hives) })
    is none
}

test "past moves count toward rest_nights and max_moves" {
  expect breaches(Sample { ..resumed(), limits: each("11,2,0,0", "10,1,0,0") }) is none
}

test "a replan can't have a trip before the --from night" {
  expect breaches(Sample { ..resumed(), from: "2027-03-21" }) is none
}

test "a replan has to give a truck the time to come from where it last unloaded" {
  var plan = good_replan()
  plan.trips.truncate(1)
  plan.lots[1].trips = []
  plan.lots[1].contracts = []
  plan.lots[1].past.push(Move { night: march(10), to: creek })
  moves = "{resumed().moves};2027-03-10,Flatbed,Grove,Creek,Creek 1-40"
  expect breaches(Sample { ..resumed(), moves }, plan) is none
  expect breaches(Sample { ..resumed(), moves, from: "2027-03-19" }, plan) == no_breaches

  // Nor does a finished stay count for a bloom that it cut short.
  plan.lots[1].contracts = [ContractId(0)]
  expect breaches(Sample { ..resumed(), moves, from: "2027-03-19" }, plan) is none
}

test "quarantined hives that are found with others are a breach, on a night that's still to come" {
  sample = Sample { ..resumed(), from: "2027-03-15" }
  expect breaches(Sample { ..sample, quarantines: "Creek,2027-03-10,2027-03-14" }) == no_breaches
  broken: List<Breach?> = [none, :quarantine]
  expect breaches(Sample { ..sample, quarantines: "Creek,2027-03-10,2027-03-15" }) == broken
}

test "hives that are left in an orchard are a breach, on a day that's still to come" {
  var plan = good_replan()
  plan.lots[1].contracts = []
  overstay: List<Breach?> = [none, :overstay]
  expect breaches(resumed(), plan) == no_breaches
  expect breaches(Sample { ..resumed(), from: "2027-03-19" }, plan) == overstay

  plan = good_replan()
  plan.trips.truncate(1)
  plan.lots[1].trips = []
  expect breaches(Sample { ..resumed(), limits: "10,2,0,1000000000" }, plan) == overstay
}

test "a new trip may not bring hives to quarantined ones that were left behind" {
  var plan = good_plan()
  plan.trips = plan.lots[0].trips
  plan.lots[1].trips = []
  plan.lots[1].past = [Move { night: march(1), to: grove }]
  moves = "2027-03-01,Flatbed,Creek,Grove,Creek 1-40"
  sample = Sample { ..tight(), nights: "2027-03-01,20:00,01:00", moves, from: "2027-03-02" }
  expect breaches(Sample { ..sample, quarantines: "Creek,2027-03-22," }, plan) is not none
  expect breaches(Sample { ..sample, quarantines: "Creek,2027-03-12,2027-03-12" }, plan) is none
}
