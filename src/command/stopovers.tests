// Hives that can only get somewhere by way of another place.
import server/scenarios { CommandResult }
import /src/main { expect_prints }
import /src/samples { Sample, february }

// A trip between Home and Far fits a February night, but not a March one. So hives can only get
// home from Almonds by way of Cherries.
fn long_way_home(plums_priority: Int) -> Sample {
  Sample {
    ..february(),
    yards: "Home,120",
    contracts: [
      "Almonds,Far,2027-02-11,2027-03-05,60,1",
      "Cherries,Mid,2027-03-07,2027-03-20,60,3",
      "Plums,Near,2027-02-20,2027-03-04,60,{plums_priority}",
    ].join(";"),
    travel: "Home,Near,200;Near,Mid,60;Mid,Far,300",
    nights: "2027-02-01,18:30,06:30;2027-03-01,20:00,06:00",
  }
}

test "a contract goes to the hives whose only way out it is" with scenarios {
  stdout = """
    SCHEDULE

    Night of 2027-03-04, dusk 20:00 to dawn 06:00
      Flatbed  20:00-00:20  Near -> Home  60 hives  Home 61-120

    Night of 2027-03-05, dusk 20:00 to dawn 06:00
      Flatbed  by 20:00     Home -> Far via Near, Mid  empty     9h20 drive
      Flatbed  20:00-02:00  Far -> Mid                 60 hives  Home 1-60

    Night of 2027-03-20, dusk 20:00 to dawn 06:00
      Flatbed  20:00-01:20  Mid -> Home via Near  60 hives  Home 1-60

    COVERAGE

    Contract  Orchard  Bloom                     Needs  Gets  Status   Hives
    Almonds   Far      2027-02-11 to 2027-03-05     60    60  covered  Home 1-60
    Cherries  Mid      2027-03-07 to 2027-03-20     60    60  covered  Home 1-60
    Plums     Near     2027-02-20 to 2027-03-04     60    60  covered  Home 61-120

    3 of 3 contracts covered, with 3 trips.

    """
  moves = [
    "2027-02-10,Flatbed,Home,Far,Home 1-60",
    "2027-02-19,Flatbed,Home,Near,Home 61-120",
    "2027-03-04,Flatbed,Near,Home,Home 61-120",
    "2027-03-05,Flatbed,Far,Mid,Home 1-60",
    "2027-03-20,Flatbed,Mid,Home,Home 1-60",
  ].join(";")
  expect_prints(Sample { ..long_way_home(4), moves, from: "2027-02-25" }, CommandResult { stdout })
}

test "a lesser contract doesn't take the way home that the best one needs" with scenarios {
  stdout = """
    SCHEDULE

    Night of 2027-02-10, dusk 18:30 to dawn 06:30
      Flatbed  18:30-04:50  Home -> Far via Near, Mid  60 hives  Home 1-60

    Night of 2027-02-19, dusk 18:30 to dawn 06:30
      Flatbed  by 18:30     Far -> Creek via Mid, Near  empty     11h10 drive
      Flatbed  18:30-00:40  Creek -> Near               60 hives  Creek 1-60

    Night of 2027-03-04, dusk 20:00 to dawn 06:00
      Flatbed  20:00-02:10  Near -> Creek  60 hives  Creek 1-60

    Night of 2027-03-05, dusk 20:00 to dawn 06:00
      Flatbed  by 20:00     Creek -> Far via Near, Mid  empty     11h10 drive
      Flatbed  20:00-02:00  Far -> Mid                  60 hives  Home 1-60

    Night of 2027-03-20, dusk 20:00 to dawn 06:00
      Flatbed  20:00-01:20  Mid -> Home via Near  60 hives  Home 1-60

    COVERAGE

    Contract  Orchard  Bloom                     Needs  Gets  Status   Hives
    Almonds   Far      2027-02-11 to 2027-03-05     60    60  covered  Home 1-60
    Plums     Near     2027-02-20 to 2027-03-04     60    60  covered  Creek 1-60
    Cherries  Mid      2027-03-07 to 2027-03-20     60    60  covered  Home 1-60

    3 of 3 contracts covered, with 5 trips.

    """
  sample = long_way_home(2)
  expect_prints(
    Sample { ..sample, yards: "Home,60;Creek,60", travel: "{sample.travel};Creek,Near,310" },
    CommandResult { stdout },
  )
}

test "a drive that's too long for one night is broken at a yard" with scenarios {
  stdout = """
    SCHEDULE

    Night of 2027-02-01, dusk 20:00 to dawn 06:00
      Flatbed  20:00-05:20  Home -> Halfway  60 hives  Home 1-60

    Night of 2027-02-10, dusk 20:00 to dawn 06:00
      Flatbed  20:00-03:40  Halfway -> Grove  60 hives  Home 1-60

    Night of 2027-02-21, dusk 20:00 to dawn 06:00
      Flatbed  20:00-04:30  Grove -> Halfway  60 hives  Home 1-60

    COVERAGE

    Contract  Orchard  Bloom                     Needs  Gets  Status   Hives
    Almonds   Grove    2027-02-11 to 2027-02-21     60    60  covered  Home 1-60

    1 of 1 contract covered, with 3 trips.

    """
  sample = Sample {
    ..february(),
    yards: "Home,60;Halfway,0",
    travel: "Home,Halfway,500;Halfway,Grove,400;Grove,Halfway,450",
    limits: "2,6,0,0",
  }

  expect_prints(sample, CommandResult { stdout })
}

test "a way out may go through two contracts in turn" with scenarios {
  stdout = """
    SCHEDULE

    Night of 2027-02-21, dusk 20:00 to dawn 06:00
      Flatbed  20:00-02:00  Far -> Mid  60 hives  Home 1-60

    Night of 2027-02-25, dusk 20:00 to dawn 06:00
      Flatbed  20:00-03:00  Mid -> Near  60 hives  Home 1-60

    Night of 2027-02-28, dusk 20:00 to dawn 06:00
      Flatbed  20:00-00:20  Near -> Home  60 hives  Home 1-60

    COVERAGE

    Contract  Orchard  Bloom                     Needs  Gets  Status   Hives
    Almonds   Far      2027-02-11 to 2027-02-21     60    60  covered  Home 1-60
    Plums     Mid      2027-02-22 to 2027-02-25     60    60  covered  Home 1-60
    Cherries  Near     2027-02-26 to 2027-02-28     60    60  covered  Home 1-60

    3 of 3 contracts covered, with 3 trips.

    """
  sample = Sample {
    ..february(),
    yards: "Home,120",
    contracts: [
      "Almonds,Far,2027-02-11,2027-02-21,60,1",
      "Plums,Mid,2027-02-22,2027-02-25,60,2",
      "Cherries,Near,2027-02-26,2027-02-28,60,3",
    ].join(";"),
    travel: "Home,Near,200;Near,Mid,360;Mid,Far,300",
    limits: "2,6,0,0",
    moves: "2027-02-10,Flatbed,Home,Far,Home 1-60",
    from: "2027-02-15",
  }

  expect_prints(sample, CommandResult { stdout })
}
