import ./numbering
import ./rules
import ./samples { Sample, march }
import ./calendar

// Every hive stays where it is, with no contract.
fn at_rest(season: Season) -> Draft { Draft(season, groups.whole_cohorts(season)) }

// Each trip as its day of March, its destination and its load.
fn Draft.outline(self, season: Season) -> List<Text> {
  plan = numbering.plan(season, self)
  expect rules.approve(season, plan) is not none
  plan.trips.map(
    trip => "{trip.night - march(0)} {season.sites[trip.to].name} {plan.hives_on(trip)}"
  )
}

test "a truckload arrives on the eve of the bloom, and leaves on its last night" {
  season = Sample { trucks: "Pickup,30,Home,30,30" }.season()
  var draft = at_rest(season)
  expect draft.send_load(season, 0, ContractId(0))
  expect draft.outline(season) == ["9 Grove 30", "20 Home 30"]
  expect draft.shortfall(ContractId(0)) == 70
}

test "hives that go on to a second contract give up their ride home" {
  season = Sample {
    contracts: "A,Grove,2027-03-10,2027-03-20,100,1;B,Hill,2027-03-22,2027-03-28,40,1",
    travel: "Home,Grove,60;Grove,Hill,30",
  }.season()

  var draft = at_rest(season)
  expect draft.send_load(season, 0, ContractId(0))
  expect draft.send_load(season, 1, ContractId(1))
  expect draft.outline(season) == ["9 Grove 100", "20 Home 60", "20 Hill 40", "28 Home 40"]
}

test "a smaller load goes if the large truck can't come" {
  season =
    Sample { yards: "Home,100;Island,0", trucks: "Big,100,Island,0,0;Small,37,Home,0,0" }.season()
  var draft = at_rest(season)
  expect draft.send_load(season, 0, ContractId(0))
  expect draft.outline(season) == ["9 Grove 37", "20 Home 37"]
}

test "a load that can't go changes nothing" {
  season = each(Sample { trucks: "" }, Sample { travel: "Home,Grove,541" }).season()
  var draft = at_rest(season)
  expect not draft.send_load(season, 0, ContractId(0))
  expect draft == at_rest(season)
}

test "hives keep their numbers, and the truck sets out from where it last unloaded" {
  season = Sample {
    contracts: "Almonds,Grove,2027-03-10,2027-03-20,50,1",
    yards: "Home,100;Ridge,0",
    travel: "Home,Grove,60;Home,Ridge,45",
    moves: "2027-03-02,Flatbed,Home,Ridge,Home 21-60",
    from: "2027-03-09",
  }.season()

  var draft = at_rest(season)
  expect draft.send_load(season, 0, ContractId(0))
  expect draft.outline(season) == ["9 Grove 50", "20 Home 50"]
  plan = numbering.plan(season, draft)
  expect plan.lots.map(lot => "{lot.first_hive}-{lot.last_hive()}: {lot.trips.size}")
    == ["1-10: 0", "11-20: 2", "21-60: 0", "61-100: 2"]
  expect calendar.clock_text(plan.trips[0].start) == "20:45"
}

// A trip takes six hours, so there's no time for it after the five-hour drive from the other end.
fn far_grove(downtime: Str) -> Sample {
  Sample { travel: "Home,Grove,300", downtime, limits: "2,6,0,0" }
}

test "a truck that's off the road during a bloom waits in the orchard, and collects on time" {
  season = Sample {
    ..far_grove("Flatbed,2027-03-10,2027-03-19;Isuzu,2027-03-01,2027-03-19"),
    trucks: each(
      "Flatbed,100,Home,30,30;Isuzu,100,Home,30,30",
      "Isuzu,100,Home,30,30;Flatbed,100,Home,30,30",
    ),
    limits: each("2,6,0,0", "2,6,3,3"),
  }.season()

  var draft = at_rest(season)
  expect draft.send_load(season, 0, ContractId(0))
  expect draft.outline(season) == ["9 Grove 100", "20 Home 100"]
}

test "a truck that didn't bring the hives has to drive to them after its downtime" {
  sample = Sample {
    ..far_grove("Flatbed,2027-03-01,2027-03-19;Isuzu,2027-03-10,"),
    trucks: "Flatbed,100,Home,30,30;Isuzu,100,Home,30,30",
  }

  var draft = at_rest(sample.season())
  expect not draft.send_load(sample.season(), 0, ContractId(0))
  season = Sample { ..sample, limits: "2,6,0,3" }.season()
  draft = at_rest(season)
  expect draft.send_load(season, 0, ContractId(0))
  expect draft.outline(season) == ["9 Grove 100", "21 Home 100"]
}

test "a truck can serve a bloom before its downtime, since that brings it home again" {
  season = Sample {
    ..far_grove("Flatbed,2027-03-07,2027-03-08"),
    yards: "Home,140",
    contracts: "A,Grove,2027-03-10,2027-03-20,100,1;B,Grove,2027-03-02,2027-03-05,40,2",
  }.season()

  var draft = at_rest(season)
  expect draft.send_load(season, 0, ContractId(0)) and draft.send_load(season, 0, ContractId(1))
  expect draft.outline(season) == ["1 Grove 40", "5 Home 40", "9 Grove 100", "20 Home 100"]
}

test "a truck that needs a trip home before its downtime gets it, even if another is nearer" {
  season = Sample {
    ..far_grove("Flatbed,2027-03-07,2027-03-08;Isuzu,2027-03-01,2027-03-03;Isuzu,2027-03-07,"),
    yards: "Home,140;Ridge,0",
    contracts: "A,Grove,2027-03-10,2027-03-20,100,1;B,Grove,2027-03-02,2027-03-05,40,2",
    trucks: "Isuzu,40,Ridge,30,30;Flatbed,100,Home,30,30",
    travel: "Home,Grove,300;Ridge,Grove,10",
  }.season()

  var draft = at_rest(season)
  expect draft.send_load(season, 0, ContractId(0)) and draft.send_load(season, 0, ContractId(1))
  expect draft.outline(season) == ["1 Grove 40", "5 Home 40", "9 Grove 100", "20 Home 100"]
}

test "rerouted hives keep the truck that another load counts on them to bring" {
  contracts = [
    "A,Grove,2027-03-10,2027-03-25,60,1",
    "B,Grove,2027-03-04,2027-03-20,40,2",
    "C,Grove,2027-03-26,2027-03-28,60,3",
  ].join(";")
  season = Sample {
    ..far_grove("Flatbed,2027-03-01,2027-03-05;Flatbed,2027-03-10,2027-03-19;Semi,2027-03-10,"),
    contracts,
    trucks: "Flatbed,100,Home,30,30;Semi,100,Home,30,30",
  }.season()

  // The Semi brings B's hives, and the Flatbed collects them after it has brought A's.
  var draft = at_rest(season)
  expect draft.send_load(season, 0, ContractId(0)) and draft.send_load(season, 0, ContractId(1))
  expect draft.send_load(season, 1, ContractId(2))
  draft.drop_empty_groups()
  expect draft.outline(season) == ["3 Grove 40", "9 Grove 60", "20 Home 40", "28 Home 60"]
}

// Only the longer nights from the 14th on fit the trip home, and A's hives need the truck near
// there.
test "late hives leave sooner for a yard that's as good for the load that counts on them" {
  season = Sample {
    yards: "Home,100;Ridge,0;Barn,0",
    contracts: "A,Hill,2027-03-21,2027-03-25,40,1",
    downtime: "Flatbed,2027-03-15,2027-03-19",
    travel: "Grove,Ridge,30;Grove,Barn,500;Barn,Home,50;Home,Hill,400",
    nights: "2027-03-01,20:00,06:00;2027-03-14,19:00,07:00",
    limits: "2,6,0,0",
    moves: "2027-03-02,Flatbed,Home,Grove,Home 1-60",
    from: "2027-03-12",
  }.season()

  var draft = at_rest(season)
  expect draft.move_out(season, 0, march(14)) and draft.send_load(season, 1, ContractId(0))
  expect draft.booker(season, 2).soonest_way_out(march(12), []) == march(12)
  expect draft.move_out(season, 2, march(12))
  draft.drop_empty_groups()
  expect draft.outline(season) == ["12 Barn 60", "20 Hill 40", "25 Home 40"]
}
