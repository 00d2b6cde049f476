import random
import ./numbering
import ./rules
import ./samples { Sample }
import ./worlds { Terrain, World }

// How many hives each contract gets, in order of priority.
fn placed(sample: Sample) -> List<Int> {
  season = sample.season()
  made = numbering.plan(season, plan(season))
  expect rules.approve(season, made) is not none
  List.filled_by(season.contracts.size, at => made.hives_for(ContractId(at)))
}

fn valley(yards: Str, contracts: Str, quarantines: Str = "") -> Sample {
  Sample { yards, contracts, quarantines, travel: "Home,Grove,60;Creek,Grove,30;Grove,Hill,30" }
}

test "the same hives serve one bloom after another, whichever matters more" {
  contracts = "A,Grove,2027-03-10,2027-03-20,100,2;B,Hill,2027-03-21,2027-03-28,100,{each(1, 3)}"
  expect placed(valley("Home,100", contracts)) == [100, 100]
}

test "blooms that share a day can't share hives, and the higher priority wins" {
  contracts = "A,Grove,2027-03-10,2027-03-20,70,2;B,Hill,2027-03-20,2027-03-28,80,1"
  expect placed(valley("Home,100", contracts)) == [80, 20]
}

test "a contract that can't be covered doesn't starve one that can" {
  contracts = "A,Grove,2027-03-10,2027-03-20,101,1;B,Hill,2027-03-10,2027-03-20,80,2"
  expect placed(valley("Home,100", contracts)) == [20, 80]
}

test "healthy yards make up a contract together, but not with a quarantined one" {
  contract = "A,Grove,2027-03-10,2027-03-20,100,1"
  yards = "Home,60;Creek,40"
  expect placed(valley(yards, contract)) == [100]
  expect placed(valley(yards, contract, "Creek,2027-02-01,2027-03-08")) == [100]
  expect placed(valley(yards, contract, "Creek,2027-03-15,2027-03-15")) == [60]
  expect placed(valley(yards, contract, "Home,2027-03-01,;Creek,2027-03-01,")) == [60]
}

test "a quarantined yard fills a contract by itself" {
  contracts = "A,Grove,2027-03-10,2027-03-20,40,1;B,Hill,2027-03-10,2027-03-20,60,2"
  expect placed(valley("Home,60;Creek,40", contracts, "Creek,2027-03-01,")) == [40, 60]
}

test "a drive that exactly fills the night is made" {
  expect placed(Sample { travel: "Home,Grove,540" }) == [100]
}

test "a small truck spreads a contract over several nights" {
  expect placed(Sample { trucks: "Pickup,9,Home,30,30" }) == [100]
  expect placed(Sample { trucks: "Pickup,8,Home,30,30" }) == [96]
}

test "dates and limits may be as large as the files allow" {
  most = 1_000_000_000
  expect placed(Sample {
    yards: "Home,{most}",
    contracts: "A,Grove,0001-01-02,0001-01-02,{most},1;B,Grove,9999-12-01,9999-12-31,{most},1",
    trucks: "T,{most},Home,0,0;Slow,1,Home,{most},{most}",
    nights: "0001-01-01,20:00,06:00",
    limits: "0,{most},{most},{most}",
  }) == [most, most]
}

test "quarantined hives aren't sent where they'd shut out another contract's" {
  contracts = "A,Grove,2027-03-10,2027-03-20,40,1;B,Grove,2027-03-15,2027-03-25,60,2"
  expect placed(valley("Home,100;Creek,40", contracts, "Creek,2027-03-01,")) == [40, 60]
}

test "a contract gives up its nearest hives to one that can reach no others" {
  expect placed(Sample {
    yards: "Home,50;Creek,50",
    contracts: "A,Grove,2027-03-10,2027-03-20,50,1;B,Hill,2027-03-11,2027-03-20,50,2",
    travel: "Hill,Home,500;Home,Grove,60;Grove,Creek,100",
    limits: "2,2,3,3",
  }) == [50, 50]
}

test "two lesser contracts don't displace a more important one" {
  dates = "2027-03-09,2027-03-20"
  contracts = "A,Grove,2027-03-10,2027-03-20,100,1;B,Hill,{dates},50,2;C,Hill,{dates},50,2"
  expect placed(valley("Home,100", contracts)) == [100, 0, 0]
}

// A's hives can't rest and leave in time, so they have to be the ones that stay on for B.
test "a lesser contract doesn't take the only hives that could serve a more important one" {
  both = "A,Grove,2027-03-02,2027-03-02,100,1;B,Grove,2027-03-07,2027-03-16,100,2"
  sample = Sample { ..valley("Home,100", both), limits: "4,6,3,3" }
  expect placed(sample) == [100, 100]
  expect placed(Sample { ..sample, contracts: "{both};C,Hill,2027-03-02,2027-03-04,100,3" })
    == [100, 100, 0]
}

// Whether each contract is covered, in order of priority.
fn covered(season: Season) -> List<Bool> {
  made = numbering.plan(season, plan(season))
  List.filled_by(season.contracts.size, at => {
    made.hives_for(ContractId(at)) == season.contracts[ContractId(at)].hives
  })
}

// Of two lists of flags, the greater is the one that covers the first contract where they differ.
fn expect_no_gain_from_dropping_lesser_contracts(world: World) {
  season = world.sample().season()
  with_all = covered(season)
  for kept in 1..season.contracts.size {
    expect with_all[..kept] >= covered(Season { ..season, contracts: season.contracts[..kept] })
  }
}

test "lesser contracts never cost a more important one its cover" (terrain: Terrain, seed: u64) {
  expect_no_gain_from_dropping_lesser_contracts(worlds.draw(terrain, seed))
}

test "lesser contracts cost no more important one its cover in the fixed seasons" {
  set_time_limit(120s)
  terrain = each(Terrain.all)
  for seed in 0..1000 {
    expect_no_gain_from_dropping_lesser_contracts(worlds.draw(terrain, u64(seed)))
  }
}

fn gains_from_dropping_one(world: World) -> Bool {
  season = world.sample().season()
  with_all = covered(season)
  for dropped in 1..season.contracts.size {
    if not with_all[..dropped].has(false) { continue }
    contracts = season.contracts[..dropped] + season.contracts[dropped + 1..]
    if with_all[..dropped] < covered(Season { ..season, contracts })[..dropped] { return true }
  }

  false
}

// One of these 4,000 seasons shows the exception that README.md gives.
test "no contract costs a more important one its cover by ranking above those that it needs" {
  set_time_limit(120s)
  terrain = each(Terrain.all)
  for seed in 0..1000 {
    is_exception = terrain is :stepping_stones and seed == 561
    expect gains_from_dropping_one(worlds.draw(terrain, u64(seed))) == is_exception
  }
}

// No night is long enough for the trip between Home and Far.
fn far_from_home(hives: Int, contracts: [Text]) -> Sample {
  Sample {
    yards: "Home,{hives}",
    contracts: (["Best,Far,2027-03-10,2027-03-14,60,1"] + contracts).join(";"),
    travel: "Home,Near,300;Near,Far,300",
  }
}

test "a contract keeps the lesser ones that its hives need on their way there and home" {
  contracts: List<Text> = [
    "Rival,Near,2027-03-08,2027-03-13,60,2",
    "There,Near,2027-03-02,2027-03-06,60,3",
    "Back,Near,2027-03-16,2027-03-20,{each(60, 500)},4",
  ]
  expect placed(far_from_home(60, contracts)) == [60, 0, 60, 60]
  expect placed(far_from_home(120, contracts))[..3] == [60, 60, 60]
}

test "a contract's hives may split up to get home by way of several lesser ones" {
  expect placed(far_from_home(120, [
    "Rival,Near,2027-03-08,2027-03-13,60,2",
    "There,Near,2027-03-02,2027-03-06,60,3",
    "Some,Near,2027-03-16,2027-03-20,25,4",
    "Others,Near,2027-03-17,2027-03-21,35,5",
  ])) == [60, 60, 60, 25, 35]
}

test "a few hives that are near don't take the one trip that could bring enough" {
  expect placed(Sample {
    yards: "Home,130;Creek,10",
    travel: "Home,Grove,300;Creek,Grove,280",
    limits: "2,6,0,0",
  }) == [100]
}

test "a lone contract gets at least the truckload that any one yard could send it" {
  set_time_limit(120s)
  terrain = each(Terrain.all)
  for seed in 0..1000 {
    drawn = worlds.draw(terrain, u64(seed))
    truck = drawn.vehicles.first() else continue
    world = World { ..drawn, jobs: drawn.jobs[..1], vehicles: [truck], closures: [] }
    got = placed(world.sample())[0]
    for yard, count in world.hives {
      hives = List.filled_by(world.hives.size, at => if at == yard { count } else { 0 })
      expect got >= min(placed(World { ..world, hives }.sample())[0], truck.capacity)
    }
  }
}

test "a contract doesn't spread over both trucks, when a quarantine leaves another needing one" {
  expect placed(Sample {
    yards: "Home,100;Creek,100",
    quarantines: "Creek,2027-03-01,",
    contracts: "A,Grove,2027-03-10,2027-03-20,100,1;B,Hill,2027-03-10,2027-03-20,100,2",
    trucks: "Ford,50,Home,30,30;Isuzu,50,Home,30,30",
    travel: "Home,Grove,60;Home,Creek,20;Creek,Hill,30",
    limits: "2,4,0,0",
  }) == [100, 100]
}

// Two yards, each with a contract for all of its hives on the same days, and two trucks alike.
test "yards that a quarantine keeps apart cover all that they could with a truck each" {
  var seasons_tried = 0
  for seed in 0..500 {
    var rng = random.new(u64(seed))
    (home, creek) = (rng.between(1, 200), rng.between(1, 200))
    (a, b) = ("A,Grove,2027-03-10,2027-03-20,{home},1", "B,Hill,2027-03-10,2027-03-20,{creek},2")
    truck = "{rng.between(30, 100)},{["Home", "Creek"][rng.below(2)]},30,30"
    roads = ["Home,Grove", "Home,Creek", "Creek,Hill"]
    one_truck = Sample {
      quarantines: ["Home,2027-03-01,", "Creek,2027-03-01,"][rng.below(2)],
      trucks: "Ford,{truck}",
      travel: roads.map(ends => "{ends},{rng.between(1, 120)}").join(";"),
      limits: "2,2,{rng.below(2)},{rng.below(2)}",
    }

    if placed(Sample { ..one_truck, yards: "Home,{home};Creek,0", contracts: a }) != [home]
        or placed(Sample { ..one_truck, yards: "Home,0;Creek,{creek}", contracts: b }) != [creek] {
      continue
    }

    seasons_tried += 1
    expect placed(Sample {
      ..one_truck,
      yards: "Home,{home};Creek,{creek}",
      contracts: "{a};{b}",
      trucks: "Ford,{truck};Isuzu,{truck}",
    }) == [home, creek]
  }

  expect seasons_tried > 250
}
