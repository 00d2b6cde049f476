import ./planner
import ./samples { Sample }

fn blockers_of_last(sample: Sample) -> Blockers {
  season = sample.season()
  explain(season, planner.plan(season), ContractId(season.contracts.size - 1))
}

fn only_idle(reason: Reason, hives: Int, yard: Size = 0) -> Blockers {
  Blockers { idle: Map.of_pairs([(reason, Map.of_pairs([(SiteId(yard), hives)]))]) }
}

test "each limit is named when it's the one in the way" {
  cases: List<(Sample, Reason)> = [
    (Sample { travel: "" }, :no_road),
    (Sample { nights: "2027-03-10,20:00,06:00" }, :too_soon),
    (Sample { trucks: "" }, :no_trucks),
    (Sample { yards: "Home,100;Island,0", trucks: "Flatbed,100,Island,30,30" }, :trucks_cut_off),
    (Sample { travel: "Home,Grove,541" }, :breaks(:night_length)),
    (Sample { nights: "2027-03-01,20:00,06:00;2027-03-15,23:00,00:59" }, :breaks(:night_length)),
    (Sample { limits: "17,6,3,3" }, :breaks(:rest)),
    (Sample { limits: "2,1,3,3" }, :breaks(:move_limit)),
  ]
  for (sample, reason) in cases { expect blockers_of_last(sample) == only_idle(reason, 100) }
}

test "hives that the trucks can't fit in are blamed on the trucks" {
  expect blockers_of_last(Sample { trucks: "Pickup,8,Home,30,30" })
    == only_idle(:breaks(:trucks), 4)
}

// The truck could deliver on the 9th, serve A on the 10th and collect on the 12th. But the planner
// books the collection first, for the 11th, and then the delivery would make the truck late for it.
fn hard_to_book() -> Sample {
  Sample {
    yards: "Home,100;Far,100",
    contracts: "A,Hill,2027-03-11,2027-03-20,100,1;B,Grove,2027-03-10,2027-03-11,100,2",
    travel: "Home,Grove,480;Grove,Far,1200;Far,Hill,60",
    limits: "0,6,0,1",
  }
}

test "the trucks aren't blamed when it's the search that gave up" {
  expect blockers_of_last(hard_to_book()).idle == only_idle(:not_booked, 100).idle
}

test "the trucks aren't blamed for a ride home that the hive would no longer need" {
  sample = hard_to_book()
  expect blockers_of_last(Sample {
    ..sample,
    yards: "Home,1;Far,100",
    contracts: "{sample.contracts};Earlier,Vale,2027-03-05,2027-03-09,1,1",
    travel: "{sample.travel};Home,Vale,480;Vale,Grove,480;Home,Far,1200",
  }).idle == only_idle(:not_booked, 1).idle
}

test "hives that a quarantine keeps away are blamed on the quarantine" {
  expect blockers_of_last(Sample {
    yards: "Home,60;Creek,40",
    quarantines: "Creek,2027-03-15,2027-03-15",
    travel: "Home,Grove,60;Creek,Grove,30",
  }) == only_idle(:breaks(:quarantine), 40, yard: 1)
}

test "hives that are working elsewhere are listed under that contract" {
  contracts = "A,Grove,2027-03-10,2027-03-20,70,1;B,Grove,2027-03-20,2027-03-28,80,2"
  expect blockers_of_last(Sample { contracts })
    == Blockers { working: Map.of_pairs([(ContractId(0), 70)]) }
}
