// How a quarantine limits what one truck may carry in a night.
import server/scenarios { CommandResult }
import /src/main { expect_prints }
import /src/samples { Sample }

// One truck, and two blooms whose hives can only travel on the nights of the 10th and the 21st.
fn two_blooms() -> Sample {
  Sample {
    yards: "Home,100;Creek,40",
    quarantines: "Creek,2027-02-01,2027-03-03",
    contracts: "Almonds,Alvarez,2027-02-11,2027-02-21,100,1;Plums,Baker,2027-02-11,2027-02-21,40,2",
    travel: "Home,Alvarez,60;Home,Creek,20;Creek,Baker,30",
    nights: "2027-02-01,20:00,06:00",
    limits: "2,4,0,0",
  }
}

test "a truck doesn't carry quarantined and healthy hives in turn on one night" with scenarios {
  stdout = """
    SCHEDULE

    Night of 2027-02-10, dusk 20:00 to dawn 06:00
      Flatbed  20:00-22:00  Home -> Alvarez  100 hives  Home 1-100

    Night of 2027-02-21, dusk 20:00 to dawn 06:00
      Flatbed  20:00-22:00  Alvarez -> Home  100 hives  Home 1-100

    COVERAGE

    Contract  Orchard  Bloom                     Needs  Gets  Status    Hives
    Almonds   Alvarez  2027-02-11 to 2027-02-21    100   100  covered   Home 1-100
    Plums     Baker    2027-02-11 to 2027-02-21     40     0  SHORT 40

    SHORTFALLS

    Plums is short by 40 hives.
      Working elsewhere during this bloom: 100 on Almonds
      A quarantine bars them from every truck that has the room and the time: 40 of Creek

    1 of 2 contracts covered, with 2 trips.

    """

  // A quarantine still binds on the night after its last day.
  quarantines = "Creek,2027-02-01,{each("2027-03-03", "2027-02-10")}"
  expect_prints(Sample { ..two_blooms(), quarantines }, CommandResult { exit_code: 1, stdout })
}

test "a truck carries two yards' hives in turn once the quarantine is over" with scenarios {
  stdout = """
    SCHEDULE

    Night of 2027-02-10, dusk 20:00 to dawn 06:00
      Flatbed  by 20:00     Home -> Creek            empty      0h20 drive
      Flatbed  20:00-21:30  Creek -> Baker           40 hives   Creek 1-40
      Flatbed  by 22:20     Baker -> Home via Creek  empty      0h50 drive
      Flatbed  22:20-00:20  Home -> Alvarez          100 hives  Home 1-100

    Night of 2027-02-21, dusk 20:00 to dawn 06:00
      Flatbed  20:00-22:00  Alvarez -> Home          100 hives  Home 1-100
      Flatbed  by 22:50     Home -> Baker via Creek  empty      0h50 drive
      Flatbed  22:50-00:20  Baker -> Creek           40 hives   Creek 1-40

    COVERAGE

    Contract  Orchard  Bloom                     Needs  Gets  Status   Hives
    Almonds   Alvarez  2027-02-11 to 2027-02-21    100   100  covered  Home 1-100
    Plums     Baker    2027-02-11 to 2027-02-21     40    40  covered  Creek 1-40

    2 of 2 contracts covered, with 4 trips.

    """
  sample = Sample { ..two_blooms(), quarantines: "Creek,2027-02-01,2027-02-09" }
  expect_prints(sample, CommandResult { stdout })
}

test "healthy hives aren't sent if a quarantine would take their truck home" with scenarios {
  stdout = """
    SCHEDULE

    Night of 2027-02-10, dusk 20:00 to dawn 06:00
      Flatbed  by 20:00     Home -> Creek   empty     0h20 drive
      Flatbed  20:00-21:30  Creek -> Baker  40 hives  Creek 1-40

    Night of 2027-02-21, dusk 20:00 to dawn 06:00
      Flatbed  20:00-21:30  Baker -> Creek  40 hives  Creek 1-40 (quarantined)

    COVERAGE

    Contract  Orchard  Bloom                     Needs  Gets  Status    Hives
    Plums     Baker    2027-02-11 to 2027-02-21     40    40  covered   Creek 1-40
    Almonds   Alvarez  2027-02-11 to 2027-02-21     30     0  SHORT 30

    SHORTFALLS

    Almonds is short by 30 hives.
      Working elsewhere during this bloom: 40 on Plums
      A quarantine bars them from every truck that has the room and the time: 30 of Home

    1 of 2 contracts covered, with 2 trips.

    """
  sample = Sample {
    ..two_blooms(),
    yards: "Home,30;Creek,40",
    quarantines: "Creek,2027-02-22,",
    contracts: "Almonds,Alvarez,2027-02-11,2027-02-21,30,2;Plums,Baker,2027-02-11,2027-02-21,40,1",
  }

  expect_prints(sample, CommandResult { exit_code: 1, stdout })
}

test "quarantined hives wait for a night when the truck is free, if they may" with scenarios {
  stdout = """
    SCHEDULE

    Night of 2027-02-10, dusk 20:00 to dawn 06:00
      Flatbed  20:00-01:00  Home -> Alvarez  100 hives  Home 1-100

    Night of 2027-02-13, dusk 20:00 to dawn 06:00
      Flatbed  by 20:00     Alvarez -> Creek via Home  empty     4h20 drive
      Flatbed  20:00-21:30  Creek -> Baker             40 hives  Creek 1-40 (quarantined)

    Night of 2027-02-21, dusk 20:00 to dawn 06:00
      Flatbed  by 20:00     Baker -> Alvarez via Creek, Home  empty      4h50 drive
      Flatbed  20:00-01:00  Alvarez -> Home                   100 hives  Home 1-100

    Night of 2027-02-22, dusk 22:30 to dawn 03:00
      Flatbed  by 22:30     Home -> Baker via Creek  empty     0h50 drive
      Flatbed  22:30-00:00  Baker -> Creek           40 hives  Creek 1-40 (quarantined)

    COVERAGE

    Contract  Orchard  Bloom                     Needs  Gets  Status   Hives
    Almonds   Alvarez  2027-02-11 to 2027-02-21    100   100  covered  Home 1-100
    Plums     Baker    2027-02-14 to 2027-02-21     40    40  covered  Creek 1-40

    2 of 2 contracts covered, with 4 trips.

    """
  sample = Sample {
    ..two_blooms(),
    contracts: "Almonds,Alvarez,2027-02-11,2027-02-21,100,1;Plums,Baker,2027-02-14,2027-02-21,40,2",
    travel: "Home,Alvarez,240;Home,Creek,20;Creek,Baker,30",
    nights: "2027-02-01,20:00,06:00;2027-02-22,22:30,03:00",
    limits: "2,4,0,1",
  }

  expect_prints(sample, CommandResult { stdout })
}

test "quarantined hives that can't wait take another truck, however far it has to come"
    with scenarios {
  stdout = """
    SCHEDULE

    Night of 2027-02-10, dusk 20:00 to dawn 06:00
      Flatbed  20:00-22:00  Home -> Alvarez          100 hives  Home 1-100
      Isuzu    by 20:00     Ridge -> Creek via Home  empty      3h40 drive
      Isuzu    20:00-21:00  Creek -> Baker           40 hives   Creek 1-40 (quarantined)

    Night of 2027-02-21, dusk 20:00 to dawn 06:00
      Flatbed  20:00-22:00  Alvarez -> Home  100 hives  Home 1-100
      Isuzu    20:00-21:00  Baker -> Creek   40 hives   Creek 1-40 (quarantined)

    COVERAGE

    Contract  Orchard  Bloom                     Needs  Gets  Status   Hives
    Almonds   Alvarez  2027-02-11 to 2027-02-21    100   100  covered  Home 1-100
    Plums     Baker    2027-02-11 to 2027-02-21     40    40  covered  Creek 1-40

    2 of 2 contracts covered, with 4 trips.

    """
  sample = Sample {
    ..two_blooms(),
    yards: "Home,100;Creek,40;Ridge,0",
    trucks: "Flatbed,100,Home,30,30;Isuzu,40,Ridge,15,15",
    travel: "Home,Alvarez,60;Home,Creek,20;Creek,Baker,30;Ridge,Home,200",
  }

  expect_prints(sample, CommandResult { stdout })
}
