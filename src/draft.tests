import ./rules
import ./samples { Sample, march }

// Each trip as its day of March, its destination and its load.
fn Draft.outline(self, season: Season) -> List<Text> {
  plan = @plan(season)
  expect rules.approve(season, plan) is not none
  plan.trips.map(
    trip => "{trip.night - march(0)} {season.sites[trip.to].name} {plan.hives_on(trip)}"
  )
}

test "a truckload arrives on the eve of the bloom, and leaves on its last night" {
  season = Sample { trucks: "Pickup,30,Home,30,30" }.season()
  var draft = Draft(season)
  expect draft.send_load(season, 0, ContractId(0))
  expect draft.outline(season) == ["9 Grove 30", "20 Home 30"]
  expect draft.shortfall(season, ContractId(0)) == 70
}

test "hives that go on to a second contract give up their ride home" {
  season = Sample {
    contracts: "A,Grove,2027-03-10,2027-03-20,100,1;B,Hill,2027-03-22,2027-03-28,40,1",
    travel: "Home,Grove,60;Grove,Hill,30",
  }.season()

  var draft = Draft(season)
  expect draft.send_load(season, 0, ContractId(0))
  expect draft.send_load(season, 1, ContractId(1))
  expect draft.outline(season) == ["9 Grove 100", "20 Home 60", "20 Hill 40", "28 Home 40"]
}

test "a smaller load goes if the large truck can't come" {
  season =
    Sample { yards: "Home,100;Island,0", trucks: "Big,100,Island,0,0;Small,37,Home,0,0" }.season()
  var draft = Draft(season)
  expect draft.send_load(season, 0, ContractId(0))
  expect draft.outline(season) == ["9 Grove 37", "20 Home 37"]
}

test "a load that can't go changes nothing" {
  season = each(Sample { trucks: "" }, Sample { travel: "Home,Grove,541" }).season()
  var draft = Draft(season)
  expect not draft.send_load(season, 0, ContractId(0))
  expect draft == Draft(season)
}

test "hives keep their numbers, and the truck sets out from where it last unloaded" {
  season = Sample {
    contracts: "Almonds,Grove,2027-03-10,2027-03-20,50,1",
    yards: "Home,100;Ridge,0",
    travel: "Home,Grove,60;Home,Ridge,45",
    moves: "2027-03-02,Flatbed,Home,Ridge,Home 21-60",
    from: "2027-03-09",
  }.season()

  var draft = Draft(season)
  expect draft.send_load(season, 0, ContractId(0))
  expect draft.outline(season) == ["9 Grove 50", "20 Home 50"]
  plan = draft.plan(season)
  expect plan.lots.map(lot => "{lot.first_hive}-{lot.last_hive()}: {lot.trips.size}")
    == ["1-10: 0", "11-20: 2", "21-60: 0", "61-100: 2"]
  expect calendar.clock_text(plan.trips[0].start) == "20:45"
}
