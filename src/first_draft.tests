import ./numbering
import ./rules
import ./samples { Sample, march }

// Both yards' hives came to Grove on the 9th, and this is the night of the 12th.
fn together() -> Sample {
  Sample {
    yards: "Home,60;Creek,40",
    travel: "Home,Grove,60;Creek,Grove,60;Home,Creek,30",
    limits: "2,6,0,0",
    moves: "2027-03-09,Flatbed,Home,Grove,Home 1-60;2027-03-09,Flatbed,Creek,Grove,Creek 1-40",
    from: "2027-03-12",
  }
}

// Each lot with its contracts, its trips by day of March, and any breach.
fn outline(sample: Sample) -> List<Text> {
  season = sample.season()
  plan = numbering.plan(season, make(season))
  approved = rules.approve(season, plan) else panic("the draft keeps the rules")
  plan.lots.map(lot => {
    var words: List<Text> = ["{lot.count} of {season.sites[lot.yard].name}"]
    words += lot.contracts.map(id => season.contracts[id].name)
    words += lot.trips.map(trip => "{season.sites[trip.to].name} {trip.night - march(0)}")
    if approved.breach(lot) is some(breach) { words.push(breach.name) }
    words.join(", ")
  })
}

test "hives that have a contract leave when it ends, and the rest at once" {
  expect outline(Sample { ..together(), contracts: "Almonds,Grove,2027-03-10,2027-03-20,60,1" })
    == ["60 of Home, Almonds, Home 20", "40 of Creek, Creek 12"]
}

test "hives that can't all go in time go as soon as the truck allows" {
  expect outline(Sample { ..together(), contracts: "", trucks: "Flatbed,30,Home,30,30" }) == [
    "30 of Home, Home 12",
    "30 of Home, Home 12",
    "30 of Creek, Creek 12",
    "10 of Creek, Creek 13, overstay",
  ]
}

test "quarantined hives leave in mid-bloom, even before the quarantine binds" {
  expect outline(Sample { ..together(), quarantines: "Creek,2027-03-21," })
    == ["60 of Home, Almonds, Home 20", "40 of Creek, Creek 12"]
}

test "quarantined hives stay if the others will have left before the quarantine binds" {
  contracts = "A,Grove,2027-03-10,2027-03-14,60,1;B,Grove,2027-03-10,2027-03-20,40,1"
  expect outline(Sample { ..together(), contracts, quarantines: "Creek,2027-03-16," })
    == ["60 of Home, A, Home 14", "40 of Creek, B, Creek 20"]
}

test "healthy hives that were to spare take over the contract of quarantined ones" {
  contracts = "A,Grove,2027-03-10,2027-03-20,40,1"
  expect outline(Sample { ..together(), contracts, quarantines: "Home,2027-03-01," })
    == ["60 of Home, Home 12, quarantine", "40 of Creek, A, Creek 20"]
}

test "of two yards that are to be quarantined, one stays" {
  expect outline(Sample { ..together(), quarantines: "Home,2027-03-18,;Creek,2027-03-18," })
    == ["60 of Home, Almonds, Home 20", "40 of Creek, Creek 12"]
}

test "quarantined hives have the truck before those that would only overstay" {
  expect outline(Sample { ..together(), contracts: "", quarantines: "Creek,2027-03-01," })
    == ["60 of Home, Home 13, overstay", "40 of Creek, Creek 12, quarantine"]
}

test "quarantined hives leave in mid-bloom even if the quarantine ends that night anyway" {
  expect outline(Sample {
    ..together(),
    contracts: "A,Grove,2027-03-10,2027-03-20,100,1",
    quarantines: "Creek,2027-03-01,2027-03-12",
  }) == ["60 of Home, A, Home 20", "40 of Creek, Creek 12, quarantine"]
}

test "healthy hives aren't taken from a site where quarantined ones are stuck" {
  expect outline(Sample {
    ..together(),
    limits: "2,2,0,0",
    moves: [
      "2027-03-02,Flatbed,Creek,Home,Creek 1-40",
      `2027-03-09,Flatbed,Home,Grove,"Home 1-60, Creek 1-40"`,
    ].join(";"),
    quarantines: "Creek,2027-03-15,",
  }) == ["60 of Home, Almonds, Home 20", "40 of Creek, Almonds, quarantine"]
}

test "hives with no way out stay, and still count" {
  limits = each("2,1,0,0", "1000000000,6,0,0")
  expect outline(Sample { ..together(), limits, quarantines: "Creek,2027-03-15," })
    == ["60 of Home, Almonds, overstay", "40 of Creek, Almonds, quarantine"]
}

test "visitors leave a quarantined yard, and then its own hives can come home" {
  expect outline(Sample {
    ..together(),
    contracts: "",
    quarantines: "Creek,2027-03-01,",
    moves: "2027-03-09,Flatbed,Home,Creek,Home 1-60;2027-03-09,Flatbed,Creek,Grove,Creek 1-40",
  }) == ["60 of Home, Home 12, quarantine", "40 of Creek, Creek 13, overstay"]
}

test "visitors that have time to spare don't take the truck from hives that haven't" {
  expect outline(Sample {
    ..together(),
    contracts: "",
    quarantines: "Creek,2027-03-25,",
    nights: "2027-03-01,20:00,22:00",
    moves: "2027-03-09,Flatbed,Home,Creek,Home 1-60;2027-03-09,Flatbed,Creek,Grove,Creek 1-40",
  }) == ["60 of Home, Home 13", "40 of Creek, Creek 12"]
}

test "quarantined hives make room in a yard whose own hives have nowhere else to go" {
  sample = Sample {
    ..together(),
    quarantines: "Creek,2027-03-01,",
    moves: "2027-03-09,Flatbed,Home,Grove,Home 1-60;2027-03-09,Flatbed,Creek,Home,Creek 1-40",
  }

  expect outline(sample) == ["60 of Home, Almonds, Home 20", "40 of Creek, Creek 12"]
  expect outline(Sample {
    ..sample,
    yards: "{sample.yards};Ridge,0",
    travel: "{sample.travel};Grove,Ridge,90",
  }) == ["60 of Home, Almonds, Ridge 20", "40 of Creek"]
}

// The truck is back on the 14th, which is the night after Creek's quarantine.
fn stuck() -> Sample {
  Sample {
    ..together(),
    quarantines: "Creek,2027-03-11,2027-03-13",
    downtime: "Flatbed,2027-03-12,2027-03-13",
  }
}

test "hives that can't leave until their quarantine is over stay, even with no way out later" {
  expect outline(stuck())
    == ["60 of Home, Almonds, Home 20", "40 of Creek, Almonds, Creek 20, quarantine"]
  expect outline(Sample { ..stuck(), downtime: "{stuck().downtime};Flatbed,2027-03-16," })
    == ["60 of Home, Almonds, overstay", "40 of Creek, Almonds, quarantine"]
}

test "hives that can leave while their quarantine binds go, and the rest of their load stays" {
  expect outline(Sample {
    ..stuck(),
    trucks: "Flatbed,100,Home,30,30;Pickup,15,Home,200,200",
    downtime: "{stuck().downtime};Pickup,2027-03-13,",
  })
    == [
      "60 of Home, Almonds, Home 20",
      "15 of Creek, Creek 12, quarantine",
      "25 of Creek, Almonds, Creek 20, quarantine",
    ]
}

test "a later quarantine sends stuck hives away, unless they'd be gone before it binds" {
  (first_day, creek) = each(
    ("14", "40 of Creek, Creek 14, quarantine"),
    ("21", "40 of Creek, Creek 14, quarantine"),
    ("22", "40 of Creek, Almonds, Creek 20, quarantine"),
  )
  quarantines = "{stuck().quarantines};Creek,2027-03-{first_day},2027-03-25"
  expect outline(Sample { ..stuck(), quarantines }) == ["60 of Home, Almonds, Home 20", creek]
}

test "visitors leave a yard even if they can't until its quarantine is over" {
  expect outline(Sample {
    ..stuck(),
    contracts: "",
    moves: "2027-03-09,Flatbed,Home,Creek,Home 1-60",
  }) == ["60 of Home, Home 14, quarantine", "40 of Creek"]
}

// Only Home 61-80 stayed for C, so they can't be the ones that count toward B.
test "quarantined hives with no way out are counted as well as any others" {
  expect outline(Sample {
    ..together(),
    yards: "Home,80;Creek,1",
    quarantines: "Home,2027-03-11,",
    contracts: [
      "A,Grove,2027-03-02,2027-03-05,40,1",
      "B,Grove,2027-03-02,2027-03-10,40,2",
      "C,Grove,2027-03-08,2027-03-20,20,3",
    ].join(";"),
    downtime: "Flatbed,2027-03-11,",
    moves: [
      "2027-03-01,Flatbed,Home,Grove,Home 1-80",
      "2027-03-05,Flatbed,Grove,Home,Home 1-20",
      "2027-03-10,Flatbed,Grove,Home,Home 21-60",
      "2027-03-10,Flatbed,Creek,Grove,Creek 1",
    ].join(";"),
  }) == ["20 of Home, A", "40 of Home, B", "20 of Home, A, C, quarantine", "1 of Creek, overstay"]
}

// Home 1-60 are in Far until the 20th, and no night is long enough for the trip home from there.
fn out_on_a_limb(contracts: Str, moves: Str = "") -> Sample {
  Sample {
    ..together(),
    yards: "Home,120",
    contracts: "A,Far,2027-03-10,2027-03-20,60,1;{contracts}",
    travel: "Home,Near,200;Near,Mid,360;Mid,Far,300;Near,Side,300;Side,Far,400;Side,Spur,400",
    limits: "2,6,0,3",
    moves: "2027-03-09,Flatbed,Home,Far,Home 1-60;{moves}",
  }
}

test "a way out may go through several contracts" {
  expect outline(
    out_on_a_limb("B,Mid,2027-03-21,2027-03-24,60,2;C,Near,2027-03-25,2027-03-28,60,3")
  ) == ["60 of Home, A, B, C, Mid 20, Near 24, Home 28", "60 of Home"]
}

test "a way out goes through the most important contract that will do" {
  (priority, way) = each((1, "B, Side 21, Home 26"), (3, "C, Side 20, Home 25"))
  contracts = "B,Side,2027-03-22,2027-03-26,60,{priority};C,Side,2027-03-21,2027-03-25,60,2"
  expect outline(out_on_a_limb(contracts))[0] == "60 of Home, A, {way}"
}

test "no contract gets more hives than it needs for being a way out" {
  contracts = [
    "B,Side,2027-03-22,2027-03-26,45,2",
    "C,Side,2027-03-21,2027-03-25,10,3",
    "D,Mid,2027-03-21,2027-03-28,60,0",
  ]
  expect outline(out_on_a_limb(contracts.join(";"))) == [
    "5 of Home, A, overstay",
    "10 of Home, A, C, Side 20, Home 26",
    "45 of Home, A, B, Side 21, Home 26",
    "60 of Home",
  ]
}

test "hives with two contracts to go by leave one to those that have no other" {
  contracts = [
    "B,Side,2027-03-23,2027-03-26,60,2",
    "C,Mid,2027-03-21,2027-03-24,60,3",
    "D,Near,2027-03-25,2027-03-28,60,4",
    "E,Spur,2027-03-10,2027-03-22,60,1",
  ]
  expect outline(out_on_a_limb(contracts.join(";"), "2027-03-09,Flatbed,Home,Spur,Home 61-120"))
    == ["60 of Home, A, C, D, Mid 20, Near 24, Home 28", "60 of Home, E, B, Side 22, Home 26"]
}

test "hives that would get home late go through a contract, unless others have no other way" {
  late = Sample {
    ..out_on_a_limb("B,Side,2027-03-23,2027-03-26,60,2"),
    nights: "2027-03-01,20:00,06:00;2027-04-05,15:00,07:00",
  }

  expect outline(late) == ["60 of Home, A, B, Side 22, Home 26", "60 of Home"]
  expect outline(Sample {
    ..late,
    contracts: "{late.contracts};E,Spur,2027-03-10,2027-03-22,60,1",
    travel: late.travel.replace("Spur,400", "Spur,450"),
    moves: "{late.moves}2027-03-09,Flatbed,Home,Spur,Home 61-120",
  }) == ["60 of Home, A, Home 36, overstay", "60 of Home, E, B, Side 22, Home 26"]
}

test "quarantined hives whose only way out is through a contract take it while it binds" {
  expect outline(Sample {
    ..out_on_a_limb("B,Side,2027-03-14,2027-03-26,60,2", "2027-03-09,Flatbed,Creek,Far,Creek 1"),
    yards: "Home,60;Creek,1",
    quarantines: "Home,2027-03-12,2027-03-13",
  })[0] == "60 of Home, B, Side 13, Home 26, quarantine"
}
