// Replans that find hives where they shouldn't be, and can't get them out in time.
import server/scenarios { CommandResult, run_command, write_file }
import /src/main { expect_prints, with_season }
import /src/samples { Sample, february, mid_february }

test "quarantined hives that have to rest first get an alert" with scenarios {
  stdout = """
    SCHEDULE

    Night of 2027-02-17, dusk 20:00 to dawn 06:00
      Flatbed  20:00-21:15  Grove -> Creek  40 hives  Creek 1-40 (quarantined)

    Night of 2027-02-26, dusk 20:00 to dawn 06:00
      Flatbed  by 20:00     Creek -> Grove  empty     0h45 drive
      Flatbed  20:00-21:30  Grove -> Home   60 hives  Home 1-60

    COVERAGE

    Contract  Orchard  Bloom                     Needs  Gets  Status    Hives
    Almonds   Grove    2027-02-11 to 2027-02-26    100    60  SHORT 40  Home 1-60

    SHORTFALLS

    Almonds is short by 40 hives.
      A quarantine bars them from the orchard, or from a site on their way: 40 of Creek

    0 of 1 contract covered, with 2 trips.

    """
  stderr = "hiveplan: alert: Grove: quarantine broken, leaving 2027-02-17: Creek 1-40\n"
  sample = Sample {
    ..mid_february(),
    yards: "Home,60;Creek,40",
    quarantines: "Creek,2027-02-15,",
    contracts: "Almonds,Grove,2027-02-11,2027-02-26,100,1",
    travel: "Home,Grove,60;Creek,Grove,45;Home,Creek,30",
    limits: "6,4,0,0",
    moves: [
      "2027-02-10,Flatbed,Home,Grove,Home 1-60",
      "2027-02-10,Flatbed,Creek,Grove,Creek 1-40",
    ].join(";"),
  }

  expect_prints(sample, CommandResult { exit_code: 1, stdout, stderr })
}

test "hives with no moves left get an alert, and the rest is still planned" with scenarios {
  stdout = """
    SCHEDULE

    Night of 2027-02-28, dusk 20:00 to dawn 06:00
      Flatbed  by 20:00     Hill -> Home   empty     1h30 drive
      Flatbed  20:00-21:20  Home -> Baker  40 hives  Home 61-100

    Night of 2027-03-10, dusk 20:00 to dawn 06:00
      Flatbed  20:00-21:20  Baker -> Home  40 hives  Home 61-100

    COVERAGE

    Contract  Orchard  Bloom                     Needs  Gets  Status   Hives
    Almonds   Grove    2027-02-11 to 2027-02-21     60    60  covered  Home 1-60
    Cherries  Hill     2027-02-22 to 2027-03-03     60    60  covered  Home 1-60
    Plums     Baker    2027-03-01 to 2027-03-10     40    40  covered  Home 61-100

    3 of 3 contracts covered, with 2 trips.

    """
  stderr = "hiveplan: alert: Hill: overstaying, no way out found: Home 1-60\n"
  sample = Sample {
    ..mid_february(),
    contracts: [
      "Almonds,Grove,2027-02-11,2027-02-21,60,1",
      "Cherries,Hill,2027-02-22,2027-03-03,60,2",
      "Plums,Baker,2027-03-01,2027-03-10,40,3",
    ].join(";"),
    travel: "Home,Grove,60;Home,Hill,90;Grove,Hill,40;Home,Baker,50",
    limits: "2,2,0,0",
    moves: "2027-02-10,Flatbed,Home,Grove,Home 1-60;2027-02-21,Flatbed,Grove,Hill,Home 1-60",
    from: "2027-02-24",
  }

  expect_prints(sample, CommandResult { exit_code: 1, stdout, stderr })
}

test "there's one alert for each site, kind and night of leaving, with --csv too" with scenarios {
  moves = [
    "2027-02-09,Flatbed,Home,Creek,Home 91-100",
    "2027-02-10,Flatbed,Creek,Home,Home 91-100",
    "2027-02-11,Flatbed,Home,Creek,Home 91-100",
    "2027-02-13,Flatbed,Home,Creek,Home 51",
    `2027-02-14,Flatbed,Home,Grove,"Home 1-20, Home 41-50"`,
    "2027-02-14,Flatbed,Home,Grove,Home 21-30",
  ]
  sample = Sample {
    ..mid_february(),
    yards: "Home,100;Creek,0",
    quarantines: "Creek,2027-02-12,",
    contracts: "",
    travel: "Home,Grove,60;Home,Creek,30",
    limits: "2,3,0,0",
    moves: moves.join(";"),
  }

  stderr = """
    hiveplan: alert: Creek: quarantine broken, leaving 2027-02-16: Home 51
    hiveplan: alert: Creek: quarantine broken, no way out found: Home 91-100
    hiveplan: alert: Grove: overstaying, leaving 2027-02-17: Home 1-30, Home 41-50

    """
  with_season(sample, () => {
    outcome = run_command("season --from 2027-02-15{each("", " --csv")}")
    expect outcome.exit_code == 1 and outcome.stderr == stderr
  })
}

// Creek's quarantine binds until the night of the 16th, and its hives stand with Home's.
fn nearly_over(downtime: Str) -> Sample {
  Sample {
    ..february(),
    downtime,
    yards: "Home,60;Creek,20",
    quarantines: "Creek,2027-02-14,2027-02-16",
    contracts: [
      "Plums,Grove,2027-02-08,2027-02-23,60,1",
      "Almonds,Grove,2027-02-11,2027-02-21,20,2",
      "Cherries,Grove,2027-02-22,2027-03-04,20,3",
    ].join(";"),
    travel: "Home,Grove,60;Creek,Grove,60",
    moves: "2027-02-07,Flatbed,Home,Grove,Home 1-60;2027-02-10,Flatbed,Creek,Grove,Creek 1-20",
    from: "2027-02-15",
  }
}

test "hives that can't leave until their quarantine is over stay for their blooms" with scenarios {
  stdout = """
    SCHEDULE

    Night of 2027-02-23, dusk 20:00 to dawn 06:00
      Flatbed  20:00-22:00  Grove -> Home  60 hives  Home 1-60

    Night of 2027-03-04, dusk 20:00 to dawn 06:00
      Flatbed  by 20:00     Home -> Grove   empty     1h00 drive
      Flatbed  20:00-22:00  Grove -> Creek  20 hives  Creek 1-20

    COVERAGE

    Contract  Orchard  Bloom                     Needs  Gets  Status   Hives
    Plums     Grove    2027-02-08 to 2027-02-23     60    60  covered  Home 1-60
    Almonds   Grove    2027-02-11 to 2027-02-21     20    20  covered  Creek 1-20
    Cherries  Grove    2027-02-22 to 2027-03-04     20    20  covered  Creek 1-20

    3 of 3 contracts covered, with 2 trips.

    """
  stderr = "hiveplan: alert: Grove: quarantine broken, leaving 2027-03-04: Creek 1-20\n"
  sample = nearly_over("Flatbed,2027-02-15,2027-02-16")
  expect_prints(sample, CommandResult { exit_code: 1, stdout, stderr })
}

test "a quarantine that's over isn't blamed when it's a truck that's lacking" with scenarios {
  stdout = """
    SCHEDULE

    Night of 2027-02-21, dusk 20:00 to dawn 06:00
      Flatbed  20:00-22:00  Grove -> Creek  20 hives  Creek 1-20

    Night of 2027-02-23, dusk 20:00 to dawn 06:00
      Flatbed  by 20:00     Creek -> Grove  empty     1h00 drive
      Flatbed  20:00-22:00  Grove -> Home   60 hives  Home 1-60

    COVERAGE

    Contract  Orchard  Bloom                     Needs  Gets  Status    Hives
    Plums     Grove    2027-02-08 to 2027-02-23     60    60  covered   Home 1-60
    Almonds   Grove    2027-02-11 to 2027-02-21     20    20  covered   Creek 1-20
    Cherries  Grove    2027-02-22 to 2027-03-04     20     0  SHORT 20

    SHORTFALLS

    Cherries is short by 20 hives.
      Working elsewhere during this bloom: 60 on Plums
      No truck has the room or the time to take them there and away again: 20 of Creek

    2 of 3 contracts covered, with 2 trips.

    """
  stderr = "hiveplan: alert: Grove: quarantine broken, leaving 2027-02-21: Creek 1-20\n"
  sample = nearly_over("Flatbed,2027-02-15,2027-02-20;Flatbed,2027-02-25,")
  expect_prints(sample, CommandResult { exit_code: 1, stdout, stderr })
}

test "hives that can leave on their quarantine's last night give up their bloom" with scenarios {
  stdout = """
    SCHEDULE

    Night of 2027-02-16, dusk 20:00 to dawn 06:00
      Flatbed  20:00-22:00  Grove -> Creek  20 hives  Creek 1-20 (quarantined)

    Night of 2027-02-23, dusk 20:00 to dawn 06:00
      Flatbed  by 20:00     Creek -> Grove  empty     1h00 drive
      Flatbed  20:00-22:00  Grove -> Home   60 hives  Home 1-60

    COVERAGE

    Contract  Orchard  Bloom                     Needs  Gets  Status    Hives
    Plums     Grove    2027-02-08 to 2027-02-23     60    60  covered   Home 1-60
    Almonds   Grove    2027-02-11 to 2027-02-21     20     0  SHORT 20

    SHORTFALLS

    Almonds is short by 20 hives.
      Working elsewhere during this bloom: 60 on Plums
      A quarantine bars them from the orchard, or from a site on their way: 20 of Creek

    1 of 2 contracts covered, with 2 trips.

    """
  stderr = "hiveplan: alert: Grove: quarantine broken, leaving 2027-02-16: Creek 1-20\n"
  sample = Sample {
    ..nearly_over("Flatbed,2027-02-15,2027-02-15"),
    contracts: "Plums,Grove,2027-02-08,2027-02-23,60,1;Almonds,Grove,2027-02-11,2027-02-21,20,2",
  }

  expect_prints(sample, CommandResult { exit_code: 1, stdout, stderr })
}

fn two_yards() -> Sample {
  Sample {
    ..february(),
    yards: "Home,60;Creek,40",
    travel: "Home,Grove,60;Creek,Grove,45;Home,Creek,30",
    limits: "2,6,0,0",
    from: "2027-02-15",
  }
}

test "visitors leave a quarantined yard before its own hives come home, though that's late"
    with scenarios {
  stdout = """
    SCHEDULE

    Night of 2027-02-15, dusk 20:00 to dawn 06:00
      Flatbed  by 20:45     Grove -> Creek  empty     0h45 drive
      Flatbed  20:45-22:15  Creek -> Home   60 hives  Home 1-60

    Night of 2027-02-16, dusk 20:00 to dawn 06:00
      Flatbed  by 20:00     Home -> Grove   empty     1h00 drive
      Flatbed  20:00-21:45  Grove -> Creek  40 hives  Creek 1-40 (quarantined)

    COVERAGE

    Contract  Orchard  Bloom                     Needs  Gets  Status   Hives
    Almonds   Grove    2027-02-10 to 2027-02-15     40    40  covered  Creek 1-40

    1 of 1 contract covered, with 2 trips.

    """
  stderr = """
    hiveplan: alert: Creek: quarantine broken, leaving 2027-02-15: Home 1-60
    hiveplan: alert: Grove: overstaying, leaving 2027-02-16: Creek 1-40

    """
  sample = Sample {
    ..two_yards(),
    quarantines: "Creek,2027-02-15,",
    contracts: "Almonds,Grove,2027-02-10,2027-02-15,40,1",
    moves: "2027-02-09,Flatbed,Home,Creek,Home 1-60;2027-02-09,Flatbed,Creek,Grove,Creek 1-40",
  }

  expect_prints(sample, CommandResult { exit_code: 1, stdout, stderr })
}

// Creek's hives stand with Home's, and the truck isn't back until their first quarantine is over.
fn quarantined_again_on(first_day: Str) -> Sample {
  Sample {
    ..two_yards(),
    quarantines: "Creek,2027-02-14,2027-02-16;Creek,{first_day},2027-02-26",
    contracts: "Almonds,Grove,2027-02-11,2027-02-21,100,1",
    downtime: "Flatbed,2027-02-15,2027-02-16",
    moves: "2027-02-10,Flatbed,Home,Grove,Home 1-60;2027-02-10,Flatbed,Creek,Grove,Creek 1-40",
  }
}

test "stuck hives give up their bloom if staying would break a later quarantine" with scenarios {
  stdout = """
    SCHEDULE

    Night of 2027-02-17, dusk 20:00 to dawn 06:00
      Flatbed  20:00-21:45  Grove -> Creek  40 hives  Creek 1-40

    Night of 2027-02-21, dusk 20:00 to dawn 06:00
      Flatbed  by 20:00     Creek -> Grove  empty     0h45 drive
      Flatbed  20:00-22:00  Grove -> Home   60 hives  Home 1-60

    COVERAGE

    Contract  Orchard  Bloom                     Needs  Gets  Status    Hives
    Almonds   Grove    2027-02-11 to 2027-02-21    100    60  SHORT 40  Home 1-60

    SHORTFALLS

    Almonds is short by 40 hives.
      A quarantine bars them from the orchard, or from a site on their way: 40 of Creek

    0 of 1 contract covered, with 2 trips.

    """
  stderr = "hiveplan: alert: Grove: quarantine broken, leaving 2027-02-17: Creek 1-40\n"
  expect_prints(quarantined_again_on("2027-02-22"), CommandResult { exit_code: 1, stdout, stderr })
}

test "stuck hives keep their bloom if it's over before a later quarantine binds" with scenarios {
  stdout = """
    SCHEDULE

    Night of 2027-02-21, dusk 20:00 to dawn 06:00
      Flatbed  20:00-21:45  Grove -> Creek  40 hives  Creek 1-40
      Flatbed  by 22:30     Creek -> Grove  empty     0h45 drive
      Flatbed  22:30-00:30  Grove -> Home   60 hives  Home 1-60

    COVERAGE

    Contract  Orchard  Bloom                     Needs  Gets  Status   Hives
    Almonds   Grove    2027-02-11 to 2027-02-21    100   100  covered  Home 1-60, Creek 1-40

    1 of 1 contract covered, with 2 trips.

    """
  stderr = "hiveplan: alert: Grove: quarantine broken, leaving 2027-02-21: Creek 1-40\n"
  expect_prints(quarantined_again_on("2027-02-23"), CommandResult { exit_code: 1, stdout, stderr })
}

test "hives that came late are taken away, and --csv tidies the rows that were driven"
    with scenarios {
  stdout = """
    night,truck,from,to,hives
    2027-02-10,Flatbed,Home,Grove,Home 1-40
    2027-02-11,Flatbed,Home,Grove,Home 41-60
    2027-02-14,Flatbed,Grove,Home,Home 41-60
    2027-02-21,Flatbed,Grove,Home,Home 1-40

    """
  stderr = "hiveplan: alert: Grove: overstaying, leaving 2027-02-14: Home 41-60\n"
  moves = [
    "night,truck,from,to,hives,note",
    "2027-02-11,flatbed,HOME,grove,home 41-60,a night late",
    `2027-02-10,Flatbed,Home,Grove,"Home 21-40, Home 1-20",`,
  ]
  with_season(Sample { ..february(), limits: "2,6,0,0" }, () => {
    write_file("season/moves.csv", moves.join("\n") + "\n")
    expect run_command("season --from 2027-02-13 --csv")
      == CommandResult { exit_code: 1, stdout, stderr }
  })
}
