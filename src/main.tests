// These tests run the real main on a simulated machine.
import random
import server/scenarios { CommandResult, run_command, write_file }
import ./samples { Sample }

fn with_season(sample: Sample, scene: fn(), without: input.Sheet? = none) {
  texts = input.Sheet.all
    .filter(sheet => sheet != without)
    .map(sheet => ("season/{sheet.file_name()}", sample.text_of(sheet)))
  files = texts.map(((path, text)) => (path[..], text.bytes))
  scenarios.run(main, autostart: false, files: files, scene)
}

fn expect_prints(sample: Sample, expected: CommandResult, options: Str = "") {
  from = sample.from.map(night => " --from {night}") else ""
  with_season(sample, () => { expect run_command("season{from}{options}") == expected })
}

test "a covered season prints its schedule and exits with 0" with scenarios {
  stdout = """
    SCHEDULE

    Night of 2027-03-09, dusk 20:00 to dawn 06:00
      Flatbed  20:00-22:00  Home -> Grove via Fork  1 hive    Home 1
      Flatbed  by 23:00     Grove -> Home via Fork  empty     1h00 drive
      Flatbed  23:00-01:00  Home -> Grove via Fork  99 hives  Home 2-100

    Night of 2027-03-20, dusk 20:00 to dawn 06:00
      Flatbed  20:00-22:00  Grove -> Home via Fork  1 hive    Home 1 (quarantined)
      Flatbed  by 23:00     Home -> Grove via Fork  empty     1h00 drive
      Flatbed  23:00-01:00  Grove -> Home via Fork  99 hives  Home 2-100 (quarantined)

    COVERAGE

    Contract  Orchard  Bloom                     Needs  Gets  Status   Hives
    Almonds   Grove    2027-03-10 to 2027-03-20    100   100  covered  Home 1-100

    1 of 1 contract covered, with 4 trips.

    """
  sample = Sample {
    trucks: "Flatbed,99,Home,30,30",
    travel: "Home,Fork,20;Fork,Grove,40",
    quarantines: "Home,2027-03-21,",
  }

  with_season(sample, () => { expect run_command("season") == CommandResult { stdout } })
}

test "a shortfall is explained, and exits with 1" with scenarios {
  ending = """
    SHORTFALLS

    B is short by 120 hives.
      Your yards have only 100 hives in all.
      Working elsewhere during this bloom: 70 on A
      No road in travel.csv leads to the orchard: 30 of Home

    1 of 2 contracts covered, with 2 trips.

    """
  contracts = "A,Grove,2027-03-10,2027-03-20,70,1;B,Island,2027-03-20,2027-03-28,120,2"
  with_season(Sample { contracts }, () => {
    outcome = run_command("season")
    expect outcome.exit_code == 1 and outcome.stdout.contains("  SHORT 120\n")
    expect outcome.stdout.ends_with(ending)
  })
}

// One truck, and two blooms whose hives can only travel on the nights of the 10th and the 21st.
fn two_blooms() -> Sample {
  Sample {
    yards: "Home,100;Creek,40",
    quarantines: "Creek,2027-02-01,2027-03-03",
    contracts: "Almonds,Alvarez,2027-02-11,2027-02-21,100,1;Plums,Baker,2027-02-11,2027-02-21,40,2",
    travel: "Home,Alvarez,60;Home,Creek,20;Creek,Baker,30",
    nights: "2027-02-01,20:00,06:00",
    limits: "2,4,0,0",
  }
}

test "a truck doesn't carry quarantined and healthy hives in turn on one night" with scenarios {
  stdout = """
    SCHEDULE

    Night of 2027-02-10, dusk 20:00 to dawn 06:00
      Flatbed  20:00-22:00  Home -> Alvarez  100 hives  Home 1-100

    Night of 2027-02-21, dusk 20:00 to dawn 06:00
      Flatbed  20:00-22:00  Alvarez -> Home  100 hives  Home 1-100

    COVERAGE

    Contract  Orchard  Bloom                     Needs  Gets  Status    Hives
    Almonds   Alvarez  2027-02-11 to 2027-02-21    100   100  covered   Home 1-100
    Plums     Baker    2027-02-11 to 2027-02-21     40     0  SHORT 40

    SHORTFALLS

    Plums is short by 40 hives.
      Working elsewhere during this bloom: 100 on Almonds
      A quarantine bars them from every truck that has the room and the time: 40 of Creek

    1 of 2 contracts covered, with 2 trips.

    """

  // A quarantine still binds on the night after its last day.
  quarantines = "Creek,2027-02-01,{each("2027-03-03", "2027-02-10")}"
  expect_prints(Sample { ..two_blooms(), quarantines }, CommandResult { exit_code: 1, stdout })
}

test "it does once the quarantine is over" with scenarios {
  stdout = """
    SCHEDULE

    Night of 2027-02-10, dusk 20:00 to dawn 06:00
      Flatbed  by 20:00     Home -> Creek            empty      0h20 drive
      Flatbed  20:00-21:30  Creek -> Baker           40 hives   Creek 1-40
      Flatbed  by 22:20     Baker -> Home via Creek  empty      0h50 drive
      Flatbed  22:20-00:20  Home -> Alvarez          100 hives  Home 1-100

    Night of 2027-02-21, dusk 20:00 to dawn 06:00
      Flatbed  20:00-22:00  Alvarez -> Home          100 hives  Home 1-100
      Flatbed  by 22:50     Home -> Baker via Creek  empty      0h50 drive
      Flatbed  22:50-00:20  Baker -> Creek           40 hives   Creek 1-40

    COVERAGE

    Contract  Orchard  Bloom                     Needs  Gets  Status   Hives
    Almonds   Alvarez  2027-02-11 to 2027-02-21    100   100  covered  Home 1-100
    Plums     Baker    2027-02-11 to 2027-02-21     40    40  covered  Creek 1-40

    2 of 2 contracts covered, with 4 trips.

    """
  sample = Sample { ..two_blooms(), quarantines: "Creek,2027-02-01,2027-02-09" }
  expect_prints(sample, CommandResult { stdout })
}

test "healthy hives aren't sent if a quarantine would take their truck home" with scenarios {
  stdout = """
    SCHEDULE

    Night of 2027-02-10, dusk 20:00 to dawn 06:00
      Flatbed  by 20:00     Home -> Creek   empty     0h20 drive
      Flatbed  20:00-21:30  Creek -> Baker  40 hives  Creek 1-40

    Night of 2027-02-21, dusk 20:00 to dawn 06:00
      Flatbed  20:00-21:30  Baker -> Creek  40 hives  Creek 1-40 (quarantined)

    COVERAGE

    Contract  Orchard  Bloom                     Needs  Gets  Status    Hives
    Plums     Baker    2027-02-11 to 2027-02-21     40    40  covered   Creek 1-40
    Almonds   Alvarez  2027-02-11 to 2027-02-21     30     0  SHORT 30

    SHORTFALLS

    Almonds is short by 30 hives.
      Working elsewhere during this bloom: 40 on Plums
      A quarantine bars them from every truck that has the room and the time: 30 of Home

    1 of 2 contracts covered, with 2 trips.

    """
  sample = Sample {
    ..two_blooms(),
    yards: "Home,30;Creek,40",
    quarantines: "Creek,2027-02-22,",
    contracts: "Almonds,Alvarez,2027-02-11,2027-02-21,30,2;Plums,Baker,2027-02-11,2027-02-21,40,1",
  }

  expect_prints(sample, CommandResult { exit_code: 1, stdout })
}

test "quarantined hives wait for another night if they may" with scenarios {
  stdout = """
    SCHEDULE

    Night of 2027-02-10, dusk 20:00 to dawn 06:00
      Flatbed  20:00-01:00  Home -> Alvarez  100 hives  Home 1-100

    Night of 2027-02-13, dusk 20:00 to dawn 06:00
      Flatbed  by 20:00     Alvarez -> Creek via Home  empty     4h20 drive
      Flatbed  20:00-21:30  Creek -> Baker             40 hives  Creek 1-40 (quarantined)

    Night of 2027-02-21, dusk 20:00 to dawn 06:00
      Flatbed  by 20:00     Baker -> Alvarez via Creek, Home  empty      4h50 drive
      Flatbed  20:00-01:00  Alvarez -> Home                   100 hives  Home 1-100

    Night of 2027-02-22, dusk 22:30 to dawn 03:00
      Flatbed  by 22:30     Home -> Baker via Creek  empty     0h50 drive
      Flatbed  22:30-00:00  Baker -> Creek           40 hives  Creek 1-40 (quarantined)

    COVERAGE

    Contract  Orchard  Bloom                     Needs  Gets  Status   Hives
    Almonds   Alvarez  2027-02-11 to 2027-02-21    100   100  covered  Home 1-100
    Plums     Baker    2027-02-14 to 2027-02-21     40    40  covered  Creek 1-40

    2 of 2 contracts covered, with 4 trips.

    """
  sample = Sample {
    ..two_blooms(),
    contracts: "Almonds,Alvarez,2027-02-11,2027-02-21,100,1;Plums,Baker,2027-02-14,2027-02-21,40,2",
    travel: "Home,Alvarez,240;Home,Creek,20;Creek,Baker,30",
    nights: "2027-02-01,20:00,06:00;2027-02-22,22:30,03:00",
    limits: "2,4,0,1",
  }

  expect_prints(sample, CommandResult { stdout })
}

test "or they take another truck, however far it has to come" with scenarios {
  stdout = """
    SCHEDULE

    Night of 2027-02-10, dusk 20:00 to dawn 06:00
      Flatbed  20:00-22:00  Home -> Alvarez          100 hives  Home 1-100
      Isuzu    by 20:00     Ridge -> Creek via Home  empty      3h40 drive
      Isuzu    20:00-21:00  Creek -> Baker           40 hives   Creek 1-40 (quarantined)

    Night of 2027-02-21, dusk 20:00 to dawn 06:00
      Flatbed  20:00-22:00  Alvarez -> Home  100 hives  Home 1-100
      Isuzu    20:00-21:00  Baker -> Creek   40 hives   Creek 1-40 (quarantined)

    COVERAGE

    Contract  Orchard  Bloom                     Needs  Gets  Status   Hives
    Almonds   Alvarez  2027-02-11 to 2027-02-21    100   100  covered  Home 1-100
    Plums     Baker    2027-02-11 to 2027-02-21     40    40  covered  Creek 1-40

    2 of 2 contracts covered, with 4 trips.

    """
  sample = Sample {
    ..two_blooms(),
    yards: "Home,100;Creek,40;Ridge,0",
    trucks: "Flatbed,100,Home,30,30;Isuzu,40,Ridge,15,15",
    travel: "Home,Alvarez,60;Home,Creek,20;Creek,Baker,30;Ridge,Home,200",
  }

  expect_prints(sample, CommandResult { stdout })
}

test "an empty season has nothing to do" with scenarios {
  with_season(Sample { yards: "", contracts: "", trucks: "", travel: "" }, () => {
    outcome = run_command("season")
    expect outcome.exit_code == 0 and outcome.stdout.contains("No hives move.")
  })
}

test "no trip is planned after the last date that can be written" with scenarios {
  sample = Sample { contracts: "A,Grove,9999-12-20,9999-12-31,100,1", trucks: "T,10,Home,30,30" }
  with_season(sample, () => { expect run_command("season").stdout.contains("SHORT 70") })
}

fn almonds_by(travel: Str) -> Sample {
  contracts = "Almonds,Alvarez,2027-02-11,2027-02-21,100,1"
  Sample { ..two_blooms(), yards: "Home,100", quarantines: "", contracts, travel }
}

test "a misspelled name in travel.csv gets a warning, and the plan is still made" with scenarios {
  stdout = """
    SCHEDULE

    Night of 2027-02-10, dusk 20:00 to dawn 06:00
      Flatbed  20:00-03:40  Home -> Alvarez  100 hives  Home 1-100

    Night of 2027-02-21, dusk 20:00 to dawn 06:00
      Flatbed  20:00-03:40  Alvarez -> Home  100 hives  Home 1-100

    COVERAGE

    Contract  Orchard  Bloom                     Needs  Gets  Status   Hives
    Almonds   Alvarez  2027-02-11 to 2027-02-21    100   100  covered  Home 1-100

    1 of 1 contract covered, with 2 trips.

    """
  stderr =
    "hiveplan: travel.csv: line 3: warning: Hmoe is a dead end, and isn't a yard or an orchard\n"
  expect_prints(almonds_by("Home,Alvarez,400;Alvarez,Hmoe,600"), CommandResult { stdout, stderr })
}

test "a dead end may have a row each way, and a fork isn't one" with scenarios {
  stdout = """
    SCHEDULE

    No hives move.

    COVERAGE

    Contract  Orchard  Bloom                     Needs  Gets  Status     Hives
    Almonds   Alvarez  2027-02-11 to 2027-02-21    100     0  SHORT 100

    SHORTFALLS

    Almonds is short by 100 hives.
      No road in travel.csv leads to the orchard: 100 of Home

    0 of 1 contract covered, with 0 trips.

    """
  stderr =
    "hiveplan: travel.csv: line 4: warning: Alvares is a dead end, and isn't a yard or an orchard\n"
  sample = almonds_by("Home,Fork,20;Fork,Creek,15;Fork,Alvares,40;alvares,Fork,45")
  expect_prints(
    Sample { ..sample, yards: "Home,100;Creek,0" },
    CommandResult { exit_code: 1, stdout, stderr },
  )
}

// Two ways to write each place. The first two places are yards, and the third is an orchard.
const spellings: List<List<Text>> = [
  ["Home", "HOME"],
  ["Creek", "creek"],
  ["Grove", "gRoVe"],
  ["Fork", "fork"],
  ["Hmoe", "hmoe"],
  ["Old Mill", "OLD MILL"],
  ["École", "école"],
  ["Ecole", "ECOLE"],
]

test "every dead end gets one warning, and no other name does" (seed: u64) with scenarios {
  var rng = random.new(seed), lines = List<Text>(), roads = Set<(Int, Int)>()
  var first_seen = Map<Int, (Int, Text)>()  // the line number and the spelling, for each place
  for _ in 0..rng.below(12) {
    (from, to) = (rng.below(spellings.size), rng.below(spellings.size))
    if from == to or not roads.add((from, to)) {
      lines.push(["", ",,"][rng.below(2)])
      continue
    }

    names = [from, to].map(place => spellings[place][rng.below(2)])
    lines.push("{names[0]}, {names[1]} ,30")
    for at, place in [from, to] {
      _ = first_seen.get_or_insert(place, (lines.size + 1, names[at]))
    }
  }

  var expected = ""
  for place, (line, name) in first_seen {
    neighbors =
      first_seen.count((other, _) => roads.has((place, other)) or roads.has((other, place)))
    if place >= 3 and neighbors == 1 {
      expected.add("hiveplan: travel.csv: line {line}: warning: ")
      expected.add("{name} is a dead end, and isn't a yard or an orchard\n")
    }
  }

  with_season(Sample { yards: "Home,100;Creek,0", travel: lines.join(";") }, () => {
    expect run_command("season").stderr == expected
  })
}

test "input that's refused gets only its mistake, even after a dead end" with scenarios {
  travel = "Home,Grove,60;Grove,Hmoe,90"
  (sample, mistake) = each(
    (Sample { travel: "{travel};A,a,1" }, "travel.csv: line 4: from and to are the same place"),
    (Sample { travel, limits: "" }, "limits.csv: it needs exactly one row"),
  )
  expect_prints(sample, CommandResult { exit_code: 2, stderr: "hiveplan: {mistake}\n" })
}

test "a mistake in a file exits with 2" with scenarios {
  with_season(Sample {}, () => {
    write_file("season/yards.csv", "name,hives\nHome,100\n")
    stderr = "hiveplan: yards.csv: the first line needs a column named yard\n"
    expect run_command("season") == CommandResult { exit_code: 2, stderr }
  })
}

test "a missing file of quarantines isn't taken to mean that there are none" with scenarios {
  stderr = "hiveplan: \"season/quarantines.csv\": no such file or folder\n"
  with_season(Sample {}, () => {
    expect run_command("season") == CommandResult { exit_code: 2, stderr }
  }, without: :quarantines)
}

test "--csv prints the loads truck by truck, and exits as the report does" with scenarios {
  stdout = """
    night,truck,from,to,hives
    2027-03-09,Flatbed,"Home, east",Grove,"Home, east 1-40"
    2027-03-09,Flatbed,"Home, east",Grove,"Home, east 41-100"
    2027-03-09,Isuzu,Creek,Grove,Creek 1
    2027-03-20,Flatbed,Grove,"Home, east","Home, east 1-40"
    2027-03-20,Flatbed,Grove,"Home, east","Home, east 41-100"
    2027-03-20,Flatbed,Grove,Creek,Creek 1

    """
  (hives, exit_code) = each((101, 0), (102, 1))
  sample = Sample {
    yards: `"Home, east",100;Creek,1`,
    contracts: "Almonds,Grove,2027-03-10,2027-03-20,{hives},1",
    trucks: `Flatbed,60,"Home, east",30,30;Isuzu,1,Creek,30,30`,
    travel: `"Home, east",Grove,60;Creek,Grove,90`,
  }

  with_season(sample, () => {
    expect run_command("season --csv") == CommandResult { exit_code, stdout }
  })
}

fn mid_february() -> Sample {
  Sample {
    trucks: "Flatbed,120,Home,20,10",
    nights: "2027-02-01,20:00,06:00",
    limits: "2,4,0,0",
    from: "2027-02-15",
  }
}

fn three_blooms() -> Sample {
  Sample {
    ..mid_february(),
    contracts: [
      "Almonds,Grove,2027-02-11,2027-02-21,60,1",
      "Plums,Baker,2027-02-18,2027-02-26,40,2",
      "Cherries,Hill,2027-02-22,2027-03-03,60,3",
    ].join(";"),
    travel: [
      "Home,Grove,60",
      "Home,Hill,90",
      "Home,Baker,50",
      "Grove,Hill,40",
      "Grove,Baker,70",
      "Baker,Hill,80",
    ].join(";"),
    moves: `2027-02-10,Flatbed,Home,Grove,"Home 1-20, Home 61-100"`,
  }
}

test "a replan goes on from moves.csv, and shows only the new trips" with scenarios {
  stdout = """
    SCHEDULE

    Night of 2027-02-17, dusk 20:00 to dawn 06:00
      Flatbed  by 20:00     Grove -> Home  empty     1h00 drive
      Flatbed  20:00-21:20  Home -> Baker  40 hives  Home 21-60

    Night of 2027-02-21, dusk 20:00 to dawn 06:00
      Flatbed  by 20:00     Baker -> Grove  empty     1h10 drive
      Flatbed  20:00-21:10  Grove -> Hill   60 hives  Home 1-20, Home 61-100

    Night of 2027-02-26, dusk 20:00 to dawn 06:00
      Flatbed  by 20:00     Hill -> Baker  empty     1h20 drive
      Flatbed  20:00-21:20  Baker -> Home  40 hives  Home 21-60

    Night of 2027-03-03, dusk 20:00 to dawn 06:00
      Flatbed  by 20:00     Home -> Hill  empty     1h30 drive
      Flatbed  20:00-22:00  Hill -> Home  60 hives  Home 1-20, Home 61-100

    COVERAGE

    Contract  Orchard  Bloom                     Needs  Gets  Status   Hives
    Almonds   Grove    2027-02-11 to 2027-02-21     60    60  covered  Home 1-20, Home 61-100
    Plums     Baker    2027-02-18 to 2027-02-26     40    40  covered  Home 21-60
    Cherries  Hill     2027-02-22 to 2027-03-03     60    60  covered  Home 1-20, Home 61-100

    3 of 3 contracts covered, with 4 trips.

    """
  sample = three_blooms()

  expect_prints(sample, CommandResult { stdout })
}

test "with --csv it prints the rows that count, and then the new loads" with scenarios {
  stdout = """
    night,truck,from,to,hives
    2027-02-10,Flatbed,Home,Grove,"Home 1-20, Home 61-100"
    2027-02-17,Flatbed,Home,Baker,Home 21-60
    2027-02-21,Flatbed,Grove,Hill,"Home 1-20, Home 61-100"
    2027-02-26,Flatbed,Baker,Home,Home 21-60
    2027-03-03,Flatbed,Hill,Home,"Home 1-20, Home 61-100"

    """
  sample = Sample {
    ..three_blooms(),
    moves: [
      `2027-02-21,Flatbed,Grove,Home,"Home 1-20, Home 61-100"`,
      `2027-02-10,Flatbed,Home,Grove,"Home 1-20, Home 61-100"`,
      "2027-02-15,Flatbed,Home,Hill,Home 21-60",
    ].join(";"),
  }

  expect_prints(sample, CommandResult { stdout }, " --csv")
}

test "hives in place keep their contract from a more important one" with scenarios {
  stdout = """
    SCHEDULE

    Night of 2027-02-15, dusk 20:00 to dawn 06:00
      Flatbed  by 20:50     Baker -> Home  empty     0h50 drive
      Flatbed  20:50-22:20  Home -> Grove  40 hives  Home 1-40

    Night of 2027-02-21, dusk 20:00 to dawn 06:00
      Flatbed  by 20:00     Grove -> Baker  empty     1h10 drive
      Flatbed  20:00-21:20  Baker -> Home   60 hives  Home 41-100

    Night of 2027-02-26, dusk 20:00 to dawn 06:00
      Flatbed  by 20:00     Home -> Grove  empty     1h00 drive
      Flatbed  20:00-21:30  Grove -> Home  40 hives  Home 1-40

    COVERAGE

    Contract  Orchard  Bloom                     Needs  Gets  Status    Hives
    Almonds   Grove    2027-02-16 to 2027-02-26    100    40  SHORT 60  Home 1-40
    Plums     Baker    2027-02-11 to 2027-02-21     60    60  covered   Home 41-100

    SHORTFALLS

    Almonds is short by 60 hives.
      Working elsewhere during this bloom: 60 on Plums

    1 of 2 contracts covered, with 3 trips.

    """
  sample = Sample {
    ..mid_february(),
    contracts: "Almonds,Grove,2027-02-16,2027-02-26,100,1;Plums,Baker,2027-02-11,2027-02-21,60,2",
    travel: "Home,Grove,60;Home,Baker,50;Grove,Baker,70",
    moves: "2027-02-10,Flatbed,Home,Baker,Home 41-100",
  }

  expect_prints(sample, CommandResult { exit_code: 1, stdout })
}

test "a finished contract is listed, and past moves count toward max_moves" with scenarios {
  stdout = """
    SCHEDULE

    Night of 2027-02-28, dusk 20:00 to dawn 06:00
      Flatbed  20:00-21:20  Home -> Baker  40 hives  Home 61-100

    Night of 2027-03-10, dusk 20:00 to dawn 06:00
      Flatbed  20:00-21:20  Baker -> Home  40 hives  Home 61-100

    COVERAGE

    Contract  Orchard  Bloom                     Needs  Gets  Status    Hives
    Almonds   Grove    2027-02-11 to 2027-02-21     80    60  SHORT 20  Home 1-60
    Plums     Baker    2027-03-01 to 2027-03-10     50    40  SHORT 10  Home 61-100

    SHORTFALLS

    Almonds is short by 20 hives.
      It's too late for them to stay for the whole bloom: 40 of Home

    Plums is short by 10 hives.
      They would move more than max_moves times: 60 of Home

    0 of 2 contracts covered, with 2 trips.

    """
  sample = Sample {
    ..mid_february(),
    contracts: "Almonds,Grove,2027-02-11,2027-02-21,80,1;Plums,Baker,2027-03-01,2027-03-10,50,2",
    trucks: "Flatbed,50,Home,20,10",
    travel: "Home,Grove,60;Home,Baker,50;Grove,Baker,70",
    limits: "2,3,0,0",
    moves: "2027-02-21,Flatbed,Grove,Home,Home 1-60;2027-02-10,Flatbed,Home,Grove,Home 1-60",
    from: "2027-02-24",
  }

  expect_prints(sample, CommandResult { exit_code: 1, stdout })
}

test "hives leave an orchard whose contract fell through, and it's no dead end" with scenarios {
  stdout = """
    SCHEDULE

    Night of 2027-02-15, dusk 20:00 to dawn 06:00
      Flatbed  20:00-21:30  Grove -> Home  100 hives  Home 1-100

    Night of 2027-02-28, dusk 20:00 to dawn 06:00
      Flatbed  20:00-21:20  Home -> Baker  100 hives  Home 1-100

    Night of 2027-03-10, dusk 20:00 to dawn 06:00
      Flatbed  20:00-21:20  Baker -> Home  100 hives  Home 1-100

    COVERAGE

    Contract  Orchard  Bloom                     Needs  Gets  Status   Hives
    Plums     Baker    2027-03-01 to 2027-03-10    100   100  covered  Home 1-100

    1 of 1 contract covered, with 3 trips.

    """
  sample = Sample {
    ..mid_february(),
    contracts: "Plums,Baker,2027-03-01,2027-03-10,100,1",
    travel: "Home,Grove,60;Home,Baker,50",
    moves: "2027-02-10,Flatbed,Home,Grove,Home 1-100",
  }

  expect_prints(sample, CommandResult { stdout })
}

test "a load that collects a hive from where it isn't exits with 2" with scenarios {
  moves = "2027-02-10,Flatbed,Home,Grove,Home 1-60;2027-02-21,Flatbed,Grove,Hill,Home 1-61"
  stderr = "hiveplan: moves.csv: line 3: Home 61 is at Home, not at Grove\n"
  sample = Sample { ..three_blooms(), moves, from: "2027-02-24" }
  expect_prints(sample, CommandResult { exit_code: 2, stderr })
}

test "moves.csv is needed with --from, and isn't read without it" with scenarios {
  stderr = "hiveplan: \"season/moves.csv\": no such file or folder\n"
  with_season(Sample {}, () => {
    expect run_command("season --from 2027-03-05") == CommandResult { exit_code: 2, stderr }
    expect run_command("season --from 2027-02-30").exit_code == 2
    expect run_command("season").exit_code == 0 and run_command("season --csv").exit_code == 0
  }, without: :moves)
}

test "quarantined hives that have to rest first get an alert" with scenarios {
  stdout = """
    SCHEDULE

    Night of 2027-02-17, dusk 20:00 to dawn 06:00
      Flatbed  20:00-21:15  Grove -> Creek  40 hives  Creek 1-40 (quarantined)

    Night of 2027-02-26, dusk 20:00 to dawn 06:00
      Flatbed  by 20:00     Creek -> Grove  empty     0h45 drive
      Flatbed  20:00-21:30  Grove -> Home   60 hives  Home 1-60

    COVERAGE

    Contract  Orchard  Bloom                     Needs  Gets  Status    Hives
    Almonds   Grove    2027-02-11 to 2027-02-26    100    60  SHORT 40  Home 1-60

    SHORTFALLS

    Almonds is short by 40 hives.
      A quarantine bars them from the orchard, or from a site on their way: 40 of Creek

    0 of 1 contract covered, with 2 trips.

    """
  stderr = "hiveplan: alert: Grove: quarantine broken, leaving 2027-02-17: Creek 1-40\n"
  sample = Sample {
    ..mid_february(),
    yards: "Home,60;Creek,40",
    quarantines: "Creek,2027-02-15,",
    contracts: "Almonds,Grove,2027-02-11,2027-02-26,100,1",
    travel: "Home,Grove,60;Creek,Grove,45;Home,Creek,30",
    limits: "6,4,0,0",
    moves: [
      "2027-02-10,Flatbed,Home,Grove,Home 1-60",
      "2027-02-10,Flatbed,Creek,Grove,Creek 1-40",
    ].join(";"),
  }

  expect_prints(sample, CommandResult { exit_code: 1, stdout, stderr })
}

test "hives with no moves left get an alert, and the rest is still planned" with scenarios {
  stdout = """
    SCHEDULE

    Night of 2027-02-28, dusk 20:00 to dawn 06:00
      Flatbed  by 20:00     Hill -> Home   empty     1h30 drive
      Flatbed  20:00-21:20  Home -> Baker  40 hives  Home 61-100

    Night of 2027-03-10, dusk 20:00 to dawn 06:00
      Flatbed  20:00-21:20  Baker -> Home  40 hives  Home 61-100

    COVERAGE

    Contract  Orchard  Bloom                     Needs  Gets  Status   Hives
    Almonds   Grove    2027-02-11 to 2027-02-21     60    60  covered  Home 1-60
    Cherries  Hill     2027-02-22 to 2027-03-03     60    60  covered  Home 1-60
    Plums     Baker    2027-03-01 to 2027-03-10     40    40  covered  Home 61-100

    3 of 3 contracts covered, with 2 trips.

    """
  stderr = "hiveplan: alert: Hill: overstaying, no way out found: Home 1-60\n"
  sample = Sample {
    ..mid_february(),
    contracts: [
      "Almonds,Grove,2027-02-11,2027-02-21,60,1",
      "Cherries,Hill,2027-02-22,2027-03-03,60,2",
      "Plums,Baker,2027-03-01,2027-03-10,40,3",
    ].join(";"),
    travel: "Home,Grove,60;Home,Hill,90;Grove,Hill,40;Home,Baker,50",
    limits: "2,2,0,0",
    moves: "2027-02-10,Flatbed,Home,Grove,Home 1-60;2027-02-21,Flatbed,Grove,Hill,Home 1-60",
    from: "2027-02-24",
  }

  expect_prints(sample, CommandResult { exit_code: 1, stdout, stderr })
}

test "there's one alert for each site, kind and night of leaving, with --csv too" with scenarios {
  moves = [
    "2027-02-09,Flatbed,Home,Creek,Home 91-100",
    "2027-02-10,Flatbed,Creek,Home,Home 91-100",
    "2027-02-11,Flatbed,Home,Creek,Home 91-100",
    "2027-02-13,Flatbed,Home,Creek,Home 51",
    `2027-02-14,Flatbed,Home,Grove,"Home 1-20, Home 41-50"`,
    "2027-02-14,Flatbed,Home,Grove,Home 21-30",
  ]
  sample = Sample {
    ..mid_february(),
    yards: "Home,100;Creek,0",
    quarantines: "Creek,2027-02-12,",
    contracts: "",
    travel: "Home,Grove,60;Home,Creek,30",
    limits: "2,3,0,0",
    moves: moves.join(";"),
  }

  stderr = """
    hiveplan: alert: Creek: quarantine broken, leaving 2027-02-16: Home 51
    hiveplan: alert: Creek: quarantine broken, no way out found: Home 91-100
    hiveplan: alert: Grove: overstaying, leaving 2027-02-17: Home 1-30, Home 41-50

    """
  with_season(sample, () => {
    outcome = run_command("season --from 2027-02-15{each("", " --csv")}")
    expect outcome.exit_code == 1 and outcome.stderr == stderr
  })
}

fn flatbed_off(downtime: Str) -> Sample {
  Sample {
    yards: "Home,60",
    contracts: "Almonds,Grove,2027-02-11,2027-02-21,60,1",
    trucks: "Flatbed,120,Home,30,30",
    downtime,
    nights: "2027-02-01,20:00,06:00",
  }
}

// The report when one truck takes the hives there and back, on these two nights of February.
fn there_and_back(there: Str, back: Str, truck_and_hours: Str = "Flatbed  20:00-22:00") -> Text {
  """
    SCHEDULE

    Night of 2027-02-{there}, dusk 20:00 to dawn 06:00
      {truck_and_hours}  Home -> Grove  60 hives  Home 1-60

    Night of 2027-02-{back}, dusk 20:00 to dawn 06:00
      {truck_and_hours}  Grove -> Home  60 hives  Home 1-60

    COVERAGE

    Contract  Orchard  Bloom                     Needs  Gets  Status   Hives
    Almonds   Grove    2027-02-11 to 2027-02-21     60    60  covered  Home 1-60

    1 of 1 contract covered, with 2 trips.

    """
}

test "downtime.csv may be missing, or have only its first line" with scenarios {
  expected = CommandResult { stdout: there_and_back("10", "21") }
  expect_prints(flatbed_off(""), expected)
  with_season(flatbed_off(""), () => {
    expect run_command("season") == expected
  }, without: :downtime)
}

test "a downtime.csv that can't be read isn't taken to mean that there's none" with scenarios {
  with_season(Sample {}, () => {
    write_file("season/downtime.csv", each([u8(0xff)][..], "".bytes))
    outcome = run_command("season")
    expect outcome.exit_code == 2 and outcome.stderr.contains("downtime.csv")
  })
}

test "downtime for an unknown truck, or that ends before it begins, exits with 2" with scenarios {
  (downtime, mistake) = each(
    ("Semi,2027-02-09,2027-02-10", "line 2: Semi isn't in trucks.csv"),
    (
      "Flatbed,2027-02-03,2027-02-03;Flatbed,2027-02-10,2027-02-09",
      "line 3: last_night is before first_night",
    ),
  )
  stderr = "hiveplan: downtime.csv: {mistake}\n"
  expect_prints(flatbed_off(downtime), CommandResult { exit_code: 2, stderr })
}

test "hives go before their truck is off the road, or wait until it's back" with scenarios {
  (downtime, stdout) = each(
    ("Flatbed,2027-02-09,2027-02-10", there_and_back("08", "21")),
    ("flatbed,2027-02-21,2027-02-22;FLATBED,2027-02-18,2027-02-21", there_and_back("10", "23")),
    ("Flatbed,0001-01-01,2027-01-15;Flatbed,2027-02-22,9999-12-31", there_and_back("10", "21")),
  )
  expect_prints(flatbed_off(downtime), CommandResult { stdout })
}

fn isuzu_stands_in(downtime: Str) -> Sample {
  Sample { ..flatbed_off(downtime), trucks: "Flatbed,120,Home,30,30;Isuzu,60,Home,20,20" }
}

test "another truck takes over from one that's off for good" with scenarios {
  stdout = there_and_back("10", "21", "Isuzu  20:00-21:40")
  expect_prints(isuzu_stands_in("Flatbed,2027-02-01,"), CommandResult { stdout })
}

test "downtime that stops the hives is put down to the trucks' room and time" with scenarios {
  stdout = """
    SCHEDULE

    No hives move.

    COVERAGE

    Contract  Orchard  Bloom                     Needs  Gets  Status    Hives
    Almonds   Grove    2027-02-11 to 2027-02-21     60     0  SHORT 60

    SHORTFALLS

    Almonds is short by 60 hives.
      No truck has the room or the time to take them there and away again: 60 of Home

    0 of 1 contract covered, with 0 trips.

    """
  nights = each("2027-02-07,2027-02-10", "2027-02-21,2027-02-24", "2027-02-15,", "2027-01-01,")
  expect_prints(flatbed_off("Flatbed,{nights}"), CommandResult { exit_code: 1, stdout })
}

fn broken_down() -> Sample {
  Sample {
    ..isuzu_stands_in("Flatbed,2027-02-10,"),
    moves: "2027-02-10,Flatbed,Home,Grove,Home 1-60;2027-02-21,Flatbed,Grove,Home,Home 1-60",
    from: "2027-02-15",
  }
}

test "a load in moves.csv is fact, even if its truck was off that night" with scenarios {
  stdout = """
    SCHEDULE

    Night of 2027-02-21, dusk 20:00 to dawn 06:00
      Isuzu  by 20:00     Home -> Grove  empty     1h00 drive
      Isuzu  20:00-21:40  Grove -> Home  60 hives  Home 1-60

    COVERAGE

    Contract  Orchard  Bloom                     Needs  Gets  Status   Hives
    Almonds   Grove    2027-02-11 to 2027-02-21     60    60  covered  Home 1-60

    1 of 1 contract covered, with 1 trip.

    """
  expect_prints(broken_down(), CommandResult { stdout })
}

test "hives that a breakdown leaves in an orchard get an alert" with scenarios {
  (last_night, ending) = each(("2027-02-26", "leaving 2027-02-27"), ("", "no way out found"))
  downtime = "Flatbed,2027-02-10,;Isuzu,2027-02-12,{last_night}"
  with_season(Sample { ..broken_down(), downtime }, () => {
    outcome = run_command("season --from 2027-02-15")
    expect outcome.exit_code == 1
    expect outcome.stderr == "hiveplan: alert: Grove: overstaying, {ending}: Home 1-60\n"
  })
}

test "two ditto marks don't hide a quarantine" with scenarios {
  quarantines = [
    "yard,first_day,last_day,note",
    "Ridge,2027-01-04,2027-01-10,foulbrood",
    `Ridge,2027-02-01,,"`,
    `Creek,2027-02-01,,"`,
  ]
  sample = Sample {
    ..flatbed_off(""),
    yards: "Home,60;Creek,20;Ridge,0",
    contracts: "Almonds,Grove,2027-02-11,2027-02-21,80,1",
    travel: "Home,Grove,60;Creek,Grove,60;Ridge,Grove,60",
  }

  stderr =
    "hiveplan: quarantines.csv: line 3: a cell in quotes must end on the line where it begins\n"
  with_season(sample, () => {
    write_file("season/quarantines.csv", quarantines.join("\n") + "\n")
    expect run_command("season") == CommandResult { exit_code: 2, stderr }
  })
}

// Creek's quarantine binds until the night of the 16th, and its hives stand with Home's.
fn nearly_over(downtime: Str) -> Sample {
  Sample {
    ..flatbed_off(downtime),
    yards: "Home,60;Creek,20",
    quarantines: "Creek,2027-02-14,2027-02-16",
    contracts: [
      "Plums,Grove,2027-02-08,2027-02-23,60,1",
      "Almonds,Grove,2027-02-11,2027-02-21,20,2",
      "Cherries,Grove,2027-02-22,2027-03-04,20,3",
    ].join(";"),
    travel: "Home,Grove,60;Creek,Grove,60",
    moves: "2027-02-07,Flatbed,Home,Grove,Home 1-60;2027-02-10,Flatbed,Creek,Grove,Creek 1-20",
    from: "2027-02-15",
  }
}

test "hives that can't leave until their quarantine is over stay for their blooms" with scenarios {
  stdout = """
    SCHEDULE

    Night of 2027-02-23, dusk 20:00 to dawn 06:00
      Flatbed  20:00-22:00  Grove -> Home  60 hives  Home 1-60

    Night of 2027-03-04, dusk 20:00 to dawn 06:00
      Flatbed  by 20:00     Home -> Grove   empty     1h00 drive
      Flatbed  20:00-22:00  Grove -> Creek  20 hives  Creek 1-20

    COVERAGE

    Contract  Orchard  Bloom                     Needs  Gets  Status   Hives
    Plums     Grove    2027-02-08 to 2027-02-23     60    60  covered  Home 1-60
    Almonds   Grove    2027-02-11 to 2027-02-21     20    20  covered  Creek 1-20
    Cherries  Grove    2027-02-22 to 2027-03-04     20    20  covered  Creek 1-20

    3 of 3 contracts covered, with 2 trips.

    """
  stderr = "hiveplan: alert: Grove: quarantine broken, leaving 2027-03-04: Creek 1-20\n"
  sample = nearly_over("Flatbed,2027-02-15,2027-02-16")
  expect_prints(sample, CommandResult { exit_code: 1, stdout, stderr })
}

test "that quarantine isn't blamed when it's a truck that's lacking" with scenarios {
  stdout = """
    SCHEDULE

    Night of 2027-02-21, dusk 20:00 to dawn 06:00
      Flatbed  20:00-22:00  Grove -> Creek  20 hives  Creek 1-20

    Night of 2027-02-23, dusk 20:00 to dawn 06:00
      Flatbed  by 20:00     Creek -> Grove  empty     1h00 drive
      Flatbed  20:00-22:00  Grove -> Home   60 hives  Home 1-60

    COVERAGE

    Contract  Orchard  Bloom                     Needs  Gets  Status    Hives
    Plums     Grove    2027-02-08 to 2027-02-23     60    60  covered   Home 1-60
    Almonds   Grove    2027-02-11 to 2027-02-21     20    20  covered   Creek 1-20
    Cherries  Grove    2027-02-22 to 2027-03-04     20     0  SHORT 20

    SHORTFALLS

    Cherries is short by 20 hives.
      Working elsewhere during this bloom: 60 on Plums
      No truck has the room or the time to take them there and away again: 20 of Creek

    2 of 3 contracts covered, with 2 trips.

    """
  stderr = "hiveplan: alert: Grove: quarantine broken, leaving 2027-02-21: Creek 1-20\n"
  sample = nearly_over("Flatbed,2027-02-15,2027-02-20;Flatbed,2027-02-25,")
  expect_prints(sample, CommandResult { exit_code: 1, stdout, stderr })
}

test "hives that can leave on its last night do" with scenarios {
  stdout = """
    SCHEDULE

    Night of 2027-02-16, dusk 20:00 to dawn 06:00
      Flatbed  20:00-22:00  Grove -> Creek  20 hives  Creek 1-20 (quarantined)

    Night of 2027-02-23, dusk 20:00 to dawn 06:00
      Flatbed  by 20:00     Creek -> Grove  empty     1h00 drive
      Flatbed  20:00-22:00  Grove -> Home   60 hives  Home 1-60

    COVERAGE

    Contract  Orchard  Bloom                     Needs  Gets  Status    Hives
    Plums     Grove    2027-02-08 to 2027-02-23     60    60  covered   Home 1-60
    Almonds   Grove    2027-02-11 to 2027-02-21     20     0  SHORT 20

    SHORTFALLS

    Almonds is short by 20 hives.
      Working elsewhere during this bloom: 60 on Plums
      A quarantine bars them from the orchard, or from a site on their way: 20 of Creek

    1 of 2 contracts covered, with 2 trips.

    """
  stderr = "hiveplan: alert: Grove: quarantine broken, leaving 2027-02-16: Creek 1-20\n"
  sample = Sample {
    ..nearly_over("Flatbed,2027-02-15,2027-02-15"),
    contracts: "Plums,Grove,2027-02-08,2027-02-23,60,1;Almonds,Grove,2027-02-11,2027-02-21,20,2",
  }

  expect_prints(sample, CommandResult { exit_code: 1, stdout, stderr })
}

// The saved plan covers all three, and has been driven so far.
fn three_in_one_orchard(from: Text) -> Sample {
  Sample {
    ..flatbed_off(""),
    yards: "Home,80",
    contracts: [
      "Early,Grove,2027-02-10,2027-02-18,40,1",
      "Main,Grove,2027-02-10,2027-02-28,40,2",
      "Late,Grove,2027-02-25,2027-03-15,20,3",
    ].join(";"),
    moves: [
      "2027-02-09,Flatbed,Home,Grove,Home 1-80",
      "2027-02-18,Flatbed,Grove,Home,Home 1-20",
      "2027-02-28,Flatbed,Grove,Home,Home 21-60",
      "2027-03-15,Flatbed,Grove,Home,Home 61-80",
    ].join(";"),
    from,
  }
}

test "a replan keeps hives for the last of an orchard's overlapping contracts" with scenarios {
  stdout = """
    SCHEDULE

    Night of 2027-03-15, dusk 20:00 to dawn 06:00
      Flatbed  by 20:00     Home -> Grove  empty     1h00 drive
      Flatbed  20:00-22:00  Grove -> Home  20 hives  Home 61-80

    COVERAGE

    Contract  Orchard  Bloom                     Needs  Gets  Status   Hives
    Early     Grove    2027-02-10 to 2027-02-18     40    40  covered  Home 1-20, Home 61-80
    Main      Grove    2027-02-10 to 2027-02-28     40    40  covered  Home 21-60
    Late      Grove    2027-02-25 to 2027-03-15     20    20  covered  Home 61-80

    3 of 3 contracts covered, with 1 trip.

    """
  expect_prints(three_in_one_orchard("2027-03-01"), CommandResult { stdout })
}

test "and calls them all covered afterward" with scenarios {
  stdout = """
    SCHEDULE

    No hives move.

    COVERAGE

    Contract  Orchard  Bloom                     Needs  Gets  Status   Hives
    Early     Grove    2027-02-10 to 2027-02-18     40    40  covered  Home 1-20, Home 61-80
    Main      Grove    2027-02-10 to 2027-02-28     40    40  covered  Home 21-60
    Late      Grove    2027-02-25 to 2027-03-15     20    20  covered  Home 61-80

    3 of 3 contracts covered, with 0 trips.

    """
  expect_prints(three_in_one_orchard("2027-04-01"), CommandResult { stdout })
}

// A trip between Home and Far fits a February night, but not a March one. So hives can only get
// home from Almonds by way of Cherries.
fn long_way_home(plums_priority: Int) -> Sample {
  Sample {
    ..flatbed_off(""),
    yards: "Home,120",
    contracts: [
      "Almonds,Far,2027-02-11,2027-03-05,60,1",
      "Cherries,Mid,2027-03-07,2027-03-20,60,3",
      "Plums,Near,2027-02-20,2027-03-04,60,{plums_priority}",
    ].join(";"),
    travel: "Home,Near,200;Near,Mid,60;Mid,Far,300",
    nights: "2027-02-01,18:30,06:30;2027-03-01,20:00,06:00",
  }
}

test "a contract goes to the hives whose only way out it is" with scenarios {
  stdout = """
    SCHEDULE

    Night of 2027-03-04, dusk 20:00 to dawn 06:00
      Flatbed  20:00-00:20  Near -> Home  60 hives  Home 61-120

    Night of 2027-03-05, dusk 20:00 to dawn 06:00
      Flatbed  by 20:00     Home -> Far via Near, Mid  empty     9h20 drive
      Flatbed  20:00-02:00  Far -> Mid                 60 hives  Home 1-60

    Night of 2027-03-20, dusk 20:00 to dawn 06:00
      Flatbed  20:00-01:20  Mid -> Home via Near  60 hives  Home 1-60

    COVERAGE

    Contract  Orchard  Bloom                     Needs  Gets  Status   Hives
    Almonds   Far      2027-02-11 to 2027-03-05     60    60  covered  Home 1-60
    Cherries  Mid      2027-03-07 to 2027-03-20     60    60  covered  Home 1-60
    Plums     Near     2027-02-20 to 2027-03-04     60    60  covered  Home 61-120

    3 of 3 contracts covered, with 3 trips.

    """
  moves = [
    "2027-02-10,Flatbed,Home,Far,Home 1-60",
    "2027-02-19,Flatbed,Home,Near,Home 61-120",
    "2027-03-04,Flatbed,Near,Home,Home 61-120",
    "2027-03-05,Flatbed,Far,Mid,Home 1-60",
    "2027-03-20,Flatbed,Mid,Home,Home 1-60",
  ].join(";")
  expect_prints(Sample { ..long_way_home(4), moves, from: "2027-02-25" }, CommandResult { stdout })
}

test "a lesser contract doesn't take the way home that the best one needs" with scenarios {
  stdout = """
    SCHEDULE

    Night of 2027-02-10, dusk 18:30 to dawn 06:30
      Flatbed  18:30-04:50  Home -> Far via Near, Mid  60 hives  Home 1-60

    Night of 2027-02-19, dusk 18:30 to dawn 06:30
      Flatbed  by 18:30     Far -> Creek via Mid, Near  empty     11h10 drive
      Flatbed  18:30-00:40  Creek -> Near               60 hives  Creek 1-60

    Night of 2027-03-04, dusk 20:00 to dawn 06:00
      Flatbed  20:00-02:10  Near -> Creek  60 hives  Creek 1-60

    Night of 2027-03-05, dusk 20:00 to dawn 06:00
      Flatbed  by 20:00     Creek -> Far via Near, Mid  empty     11h10 drive
      Flatbed  20:00-02:00  Far -> Mid                  60 hives  Home 1-60

    Night of 2027-03-20, dusk 20:00 to dawn 06:00
      Flatbed  20:00-01:20  Mid -> Home via Near  60 hives  Home 1-60

    COVERAGE

    Contract  Orchard  Bloom                     Needs  Gets  Status   Hives
    Almonds   Far      2027-02-11 to 2027-03-05     60    60  covered  Home 1-60
    Plums     Near     2027-02-20 to 2027-03-04     60    60  covered  Creek 1-60
    Cherries  Mid      2027-03-07 to 2027-03-20     60    60  covered  Home 1-60

    3 of 3 contracts covered, with 5 trips.

    """
  sample = long_way_home(2)
  expect_prints(
    Sample { ..sample, yards: "Home,60;Creek,60", travel: "{sample.travel};Creek,Near,310" },
    CommandResult { stdout },
  )
}
