import ./samples { Sample, march }

// The route of one of the first yard's hives through every contract, as sites and days of March.
// Their present route is `leaving` on that day.
fn route(sample: Sample, strictest: Constraint = :truck_quarantine, leaving: Int? = none) -> Text? {
  season = sample.season()
  contracts = List.filled_by(season.contracts.size, at => ContractId(at))
  journey = Journey {
    cohort: CohortId(0),
    hives: 1,
    contracts,
    leaving: leaving.map(day => march(day)) else far_future,
  }

  found = try find(season, Fleet(season), Occupancy(season), journey, strictest)
  found.hauls.map(haul => "{season.sites[haul.to].name} {haul.nights.first - march(0)}").join(", ")
}

// Grove blooms from the 10th to the 12th, and then this orchard until the 28th.
fn followed_by(orchard: Str, first_day: Int) -> Sample {
  Sample {
    yards: "Home,1;Creek,0",
    contracts: "A,Grove,2027-03-10,2027-03-12,1,1;B,{orchard},2027-03-{first_day},2027-03-28,1,1",
    travel: "Home,Grove,60;Grove,Creek,10;Creek,Hill,10",
  }
}

test "hives go out to a bloom and come home" { expect route(Sample {}) == "Grove 6, Home 20" }

test "hives go straight to the next orchard if it will have them, or else rest in a near yard" {
  expect route(followed_by("Hill", 19)) == "Grove 6, Hill 15, Home 28"
  expect route(followed_by("Hill", 20)) == "Grove 6, Creek 12, Hill 16, Home 28"
}

test "hives stay on for the same orchard's next contract, unless the wait is too long" {
  expect route(followed_by("Grove", 19)) == "Grove 6, Home 28"
  expect route(followed_by("Grove", 20)) == "Grove 6, Creek 12, Grove 16, Home 28"
}

test "hives don't rest in another yard that's to be quarantined" {
  sample = Sample { ..followed_by("Hill", 20), quarantines: "Creek,2027-04-10,2027-04-20" }
  expect route(sample) == "Grove 6, Home 12, Hill 16, Home 28"
}

test "a drive that's too long for one night is broken at a yard" {
  sample = Sample { yards: "Home,1;Halfway,0", travel: "Home,Halfway,500;Halfway,Grove,500" }
  expect route(sample) == "Halfway 1, Grove 6, Halfway 20"
  expect route(Sample { ..sample, yards: "Home,1" }) is none
}

test "a constraint only stops a search that respects it" {
  expect route(Sample { limits: "16,6,3,3" }) == "Grove 6, Home 23"
  expect route(Sample { limits: "17,6,3,3" }, :rest) is none
  expect route(Sample { limits: "17,6,3,3" }, :night_length) is not none
  expect route(Sample { limits: "2,1,3,3" }, :move_limit) is none
  expect route(Sample { limits: "2,1,3,3" }, :rest) is not none
}

test "hives have to arrive before the bloom begins" {
  expect route(Sample { nights: "2027-03-09,20:00,06:00" }) == "Grove 9, Home 20"
  expect route(Sample { nights: "2027-03-10,20:00,06:00" }) is none
}

// The hive came to Grove on the 9th, and this is the night of the 11th.
fn resumed(sample: Sample) -> Sample {
  Sample { ..sample, moves: "2027-03-09,Flatbed,Home,Grove,Home 1", from: "2027-03-11" }
}

test "hives go on from where they stand, with the rest and the moves that they have left" {
  sample = resumed(followed_by("Hill", 19))
  expect route(sample, leaving: 12) == "Hill 15, Home 28"
  expect route(Sample { ..sample, limits: "7,3,3,3" }, leaving: 17) == "Hill 17, Home 28"
  expect route(Sample { ..sample, limits: "2,2,3,3" }, leaving: 12) is none
}

test "hives in place stay on for their orchard's next contract, unless they'd overstay for longer" {
  expect route(resumed(followed_by("Grove", 19)), leaving: 12) == "Home 28"
  expect route(resumed(followed_by("Grove", 20)), leaving: 12) == "Creek 12, Grove 16, Home 28"
  expect route(resumed(followed_by("Grove", 20)), leaving: 16) == "Home 28"
}

test "hives that aren't leaving need no route to serve a bloom where they stand" {
  expect route(Sample { ..resumed(followed_by("Grove", 20)), limits: "2,0,3,3" }) == ""
}

test "hives that came back after their bloom are welcome for its days_late" {
  sample = Sample {
    ..followed_by("Grove", 19),
    limits: "0,6,3,3",
    moves: [
      "2027-03-09,Flatbed,Home,Grove,Home 1",
      "2027-03-12,Flatbed,Grove,Home,Home 1",
      "2027-03-13,Flatbed,Home,Grove,Home 1",
    ].join(";"),
    from: "2027-03-14",
  }

  expect route(sample, leaving: 14) == "Home 28"
}
