// Going on from moves.csv with --from, when no hives are late.
import server/scenarios { CommandResult }
import /src/main { expect_prints }
import /src/samples { Sample, february, mid_february }

fn three_blooms() -> Sample {
  Sample {
    ..mid_february(),
    contracts: [
      "Almonds,Grove,2027-02-11,2027-02-21,60,1",
      "Plums,Baker,2027-02-18,2027-02-26,40,2",
      "Cherries,Hill,2027-02-22,2027-03-03,60,3",
    ].join(";"),
    travel: [
      "Home,Grove,60",
      "Home,Hill,90",
      "Home,Baker,50",
      "Grove,Hill,40",
      "Grove,Baker,70",
      "Baker,Hill,80",
    ].join(";"),
    moves: `2027-02-10,Flatbed,Home,Grove,"Home 1-20, Home 61-100"`,
  }
}

test "a replan goes on from moves.csv, and shows only the new trips" with scenarios {
  stdout = """
    SCHEDULE

    Night of 2027-02-17, dusk 20:00 to dawn 06:00
      Flatbed  by 20:00     Grove -> Home  empty     1h00 drive
      Flatbed  20:00-21:20  Home -> Baker  40 hives  Home 21-60

    Night of 2027-02-21, dusk 20:00 to dawn 06:00
      Flatbed  by 20:00     Baker -> Grove  empty     1h10 drive
      Flatbed  20:00-21:10  Grove -> Hill   60 hives  Home 1-20, Home 61-100

    Night of 2027-02-26, dusk 20:00 to dawn 06:00
      Flatbed  by 20:00     Hill -> Baker  empty     1h20 drive
      Flatbed  20:00-21:20  Baker -> Home  40 hives  Home 21-60

    Night of 2027-03-03, dusk 20:00 to dawn 06:00
      Flatbed  by 20:00     Home -> Hill  empty     1h30 drive
      Flatbed  20:00-22:00  Hill -> Home  60 hives  Home 1-20, Home 61-100

    COVERAGE

    Contract  Orchard  Bloom                     Needs  Gets  Status   Hives
    Almonds   Grove    2027-02-11 to 2027-02-21     60    60  covered  Home 1-20, Home 61-100
    Plums     Baker    2027-02-18 to 2027-02-26     40    40  covered  Home 21-60
    Cherries  Hill     2027-02-22 to 2027-03-03     60    60  covered  Home 1-20, Home 61-100

    3 of 3 contracts covered, with 4 trips.

    """
  sample = three_blooms()

  expect_prints(sample, CommandResult { stdout })
}

test "a replan with --csv prints the rows that count, and then the new loads" with scenarios {
  stdout = """
    night,truck,from,to,hives
    2027-02-10,Flatbed,Home,Grove,"Home 1-20, Home 61-100"
    2027-02-17,Flatbed,Home,Baker,Home 21-60
    2027-02-21,Flatbed,Grove,Hill,"Home 1-20, Home 61-100"
    2027-02-26,Flatbed,Baker,Home,Home 21-60
    2027-03-03,Flatbed,Hill,Home,"Home 1-20, Home 61-100"

    """
  sample = Sample {
    ..three_blooms(),
    moves: [
      `2027-02-21,Flatbed,Grove,Home,"Home 1-20, Home 61-100"`,
      `2027-02-10,Flatbed,Home,Grove,"Home 1-20, Home 61-100"`,
      "2027-02-15,Flatbed,Home,Hill,Home 21-60",
    ].join(";"),
  }

  expect_prints(sample, CommandResult { stdout }, " --csv")
}

test "hives in place keep their contract from a more important one" with scenarios {
  stdout = """
    SCHEDULE

    Night of 2027-02-15, dusk 20:00 to dawn 06:00
      Flatbed  by 20:50     Baker -> Home  empty     0h50 drive
      Flatbed  20:50-22:20  Home -> Grove  40 hives  Home 1-40

    Night of 2027-02-21, dusk 20:00 to dawn 06:00
      Flatbed  by 20:00     Grove -> Baker  empty     1h10 drive
      Flatbed  20:00-21:20  Baker -> Home   60 hives  Home 41-100

    Night of 2027-02-26, dusk 20:00 to dawn 06:00
      Flatbed  by 20:00     Home -> Grove  empty     1h00 drive
      Flatbed  20:00-21:30  Grove -> Home  40 hives  Home 1-40

    COVERAGE

    Contract  Orchard  Bloom                     Needs  Gets  Status    Hives
    Almonds   Grove    2027-02-16 to 2027-02-26    100    40  SHORT 60  Home 1-40
    Plums     Baker    2027-02-11 to 2027-02-21     60    60  covered   Home 41-100

    SHORTFALLS

    Almonds is short by 60 hives.
      Working elsewhere during this bloom: 60 on Plums

    1 of 2 contracts covered, with 3 trips.

    """
  sample = Sample {
    ..mid_february(),
    contracts: "Almonds,Grove,2027-02-16,2027-02-26,100,1;Plums,Baker,2027-02-11,2027-02-21,60,2",
    travel: "Home,Grove,60;Home,Baker,50;Grove,Baker,70",
    moves: "2027-02-10,Flatbed,Home,Baker,Home 41-100",
  }

  expect_prints(sample, CommandResult { exit_code: 1, stdout })
}

test "a finished contract is listed, and past moves count toward max_moves" with scenarios {
  stdout = """
    SCHEDULE

    Night of 2027-02-28, dusk 20:00 to dawn 06:00
      Flatbed  20:00-21:20  Home -> Baker  40 hives  Home 61-100

    Night of 2027-03-10, dusk 20:00 to dawn 06:00
      Flatbed  20:00-21:20  Baker -> Home  40 hives  Home 61-100

    COVERAGE

    Contract  Orchard  Bloom                     Needs  Gets  Status    Hives
    Almonds   Grove    2027-02-11 to 2027-02-21     80    60  SHORT 20  Home 1-60
    Plums     Baker    2027-03-01 to 2027-03-10     50    40  SHORT 10  Home 61-100

    SHORTFALLS

    Almonds is short by 20 hives.
      It's too late for them to stay for the whole bloom: 40 of Home

    Plums is short by 10 hives.
      They would move more than max_moves times: 60 of Home

    0 of 2 contracts covered, with 2 trips.

    """
  sample = Sample {
    ..mid_february(),
    contracts: "Almonds,Grove,2027-02-11,2027-02-21,80,1;Plums,Baker,2027-03-01,2027-03-10,50,2",
    trucks: "Flatbed,50,Home,20,10",
    travel: "Home,Grove,60;Home,Baker,50;Grove,Baker,70",
    limits: "2,3,0,0",
    moves: "2027-02-21,Flatbed,Grove,Home,Home 1-60;2027-02-10,Flatbed,Home,Grove,Home 1-60",
    from: "2027-02-24",
  }

  expect_prints(sample, CommandResult { exit_code: 1, stdout })
}

test "hives leave an orchard whose contract fell through, and it's no dead end" with scenarios {
  stdout = """
    SCHEDULE

    Night of 2027-02-15, dusk 20:00 to dawn 06:00
      Flatbed  20:00-21:30  Grove -> Home  100 hives  Home 1-100

    Night of 2027-02-28, dusk 20:00 to dawn 06:00
      Flatbed  20:00-21:20  Home -> Baker  100 hives  Home 1-100

    Night of 2027-03-10, dusk 20:00 to dawn 06:00
      Flatbed  20:00-21:20  Baker -> Home  100 hives  Home 1-100

    COVERAGE

    Contract  Orchard  Bloom                     Needs  Gets  Status   Hives
    Plums     Baker    2027-03-01 to 2027-03-10    100   100  covered  Home 1-100

    1 of 1 contract covered, with 3 trips.

    """
  sample = Sample {
    ..mid_february(),
    contracts: "Plums,Baker,2027-03-01,2027-03-10,100,1",
    travel: "Home,Grove,60;Home,Baker,50",
    moves: "2027-02-10,Flatbed,Home,Grove,Home 1-100",
  }

  expect_prints(sample, CommandResult { stdout })
}

test "a load that collects a hive from where it isn't exits with 2" with scenarios {
  moves = "2027-02-10,Flatbed,Home,Grove,Home 1-60;2027-02-21,Flatbed,Grove,Hill,Home 1-61"
  stderr = "hiveplan: moves.csv: line 3: Home 61 is at Home, not at Grove\n"
  sample = Sample { ..three_blooms(), moves, from: "2027-02-24" }
  expect_prints(sample, CommandResult { exit_code: 2, stderr })
}

// The saved plan covers all three, and has been driven so far.
fn three_in_one_orchard(from: Text) -> Sample {
  Sample {
    ..february(),
    yards: "Home,80",
    contracts: [
      "Early,Grove,2027-02-10,2027-02-18,40,1",
      "Main,Grove,2027-02-10,2027-02-28,40,2",
      "Late,Grove,2027-02-25,2027-03-15,20,3",
    ].join(";"),
    moves: [
      "2027-02-09,Flatbed,Home,Grove,Home 1-80",
      "2027-02-18,Flatbed,Grove,Home,Home 1-20",
      "2027-02-28,Flatbed,Grove,Home,Home 21-60",
      "2027-03-15,Flatbed,Grove,Home,Home 61-80",
    ].join(";"),
    from,
  }
}

test "a replan keeps hives for the last of an orchard's overlapping contracts" with scenarios {
  stdout = """
    SCHEDULE

    Night of 2027-03-15, dusk 20:00 to dawn 06:00
      Flatbed  by 20:00     Home -> Grove  empty     1h00 drive
      Flatbed  20:00-22:00  Grove -> Home  20 hives  Home 61-80

    COVERAGE

    Contract  Orchard  Bloom                     Needs  Gets  Status   Hives
    Early     Grove    2027-02-10 to 2027-02-18     40    40  covered  Home 1-20, Home 61-80
    Main      Grove    2027-02-10 to 2027-02-28     40    40  covered  Home 21-60
    Late      Grove    2027-02-25 to 2027-03-15     20    20  covered  Home 61-80

    3 of 3 contracts covered, with 1 trip.

    """
  expect_prints(three_in_one_orchard("2027-03-01"), CommandResult { stdout })
}

test "a replan after the season calls an orchard's overlapping contracts all covered"
    with scenarios {
  stdout = """
    SCHEDULE

    No hives move.

    COVERAGE

    Contract  Orchard  Bloom                     Needs  Gets  Status   Hives
    Early     Grove    2027-02-10 to 2027-02-18     40    40  covered  Home 1-20, Home 61-80
    Main      Grove    2027-02-10 to 2027-02-28     40    40  covered  Home 21-60
    Late      Grove    2027-02-25 to 2027-03-15     20    20  covered  Home 61-80

    3 of 3 contracts covered, with 0 trips.

    """
  expect_prints(three_in_one_orchard("2027-04-01"), CommandResult { stdout })
}
