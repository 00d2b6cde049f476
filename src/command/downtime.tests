// Plans and replans with a truck off the road.
import server/scenarios { CommandResult, run_command }
import /src/main { expect_prints, with_season }
import /src/samples { Sample, february }

// The report when one truck takes the hives there and back, on these two nights of February.
fn there_and_back(there: Str, back: Str, truck_and_hours: Str = "Flatbed  20:00-22:00") -> Text {
  """
    SCHEDULE

    Night of 2027-02-{there}, dusk 20:00 to dawn 06:00
      {truck_and_hours}  Home -> Grove  60 hives  Home 1-60

    Night of 2027-02-{back}, dusk 20:00 to dawn 06:00
      {truck_and_hours}  Grove -> Home  60 hives  Home 1-60

    COVERAGE

    Contract  Orchard  Bloom                     Needs  Gets  Status   Hives
    Almonds   Grove    2027-02-11 to 2027-02-21     60    60  covered  Home 1-60

    1 of 1 contract covered, with 2 trips.

    """
}

test "downtime.csv may be missing, or have only its first line" with scenarios {
  expected = CommandResult { stdout: there_and_back("10", "21") }
  expect_prints(february(), expected)
  with_season(february(), () => { expect run_command("season") == expected }, without: :downtime)
}

test "hives go before their truck is off the road, or wait until it's back" with scenarios {
  (downtime, stdout) = each(
    ("Flatbed,2027-02-09,2027-02-10", there_and_back("08", "21")),
    ("flatbed,2027-02-21,2027-02-22;FLATBED,2027-02-18,2027-02-21", there_and_back("10", "23")),
    ("Flatbed,0001-01-01,2027-01-15;Flatbed,2027-02-22,9999-12-31", there_and_back("10", "21")),
  )
  expect_prints(Sample { ..february(), downtime }, CommandResult { stdout })
}

fn isuzu_stands_in(downtime: Str) -> Sample {
  Sample { ..february(), downtime, trucks: "Flatbed,120,Home,30,30;Isuzu,60,Home,20,20" }
}

test "another truck takes over from one that's off for good" with scenarios {
  stdout = there_and_back("10", "21", "Isuzu  20:00-21:40")
  expect_prints(isuzu_stands_in("Flatbed,2027-02-01,"), CommandResult { stdout })
}

test "downtime that stops the hives is put down to the trucks' room and time" with scenarios {
  stdout = """
    SCHEDULE

    No hives move.

    COVERAGE

    Contract  Orchard  Bloom                     Needs  Gets  Status    Hives
    Almonds   Grove    2027-02-11 to 2027-02-21     60     0  SHORT 60

    SHORTFALLS

    Almonds is short by 60 hives.
      No truck has the room or the time to take them there and away again: 60 of Home

    0 of 1 contract covered, with 0 trips.

    """
  nights = each("2027-02-07,2027-02-10", "2027-02-21,2027-02-24", "2027-02-15,", "2027-01-01,")
  expect_prints(
    Sample { ..february(), downtime: "Flatbed,{nights}" },
    CommandResult { exit_code: 1, stdout },
  )
}

fn broken_down() -> Sample {
  Sample {
    ..isuzu_stands_in("Flatbed,2027-02-10,"),
    moves: "2027-02-10,Flatbed,Home,Grove,Home 1-60;2027-02-21,Flatbed,Grove,Home,Home 1-60",
    from: "2027-02-15",
  }
}

test "a load in moves.csv is fact, even if its truck was off that night" with scenarios {
  stdout = """
    SCHEDULE

    Night of 2027-02-21, dusk 20:00 to dawn 06:00
      Isuzu  by 20:00     Home -> Grove  empty     1h00 drive
      Isuzu  20:00-21:40  Grove -> Home  60 hives  Home 1-60

    COVERAGE

    Contract  Orchard  Bloom                     Needs  Gets  Status   Hives
    Almonds   Grove    2027-02-11 to 2027-02-21     60    60  covered  Home 1-60

    1 of 1 contract covered, with 1 trip.

    """
  expect_prints(broken_down(), CommandResult { stdout })
}

test "hives that a breakdown leaves in an orchard get an alert" with scenarios {
  (last_night, ending) = each(("2027-02-26", "leaving 2027-02-27"), ("", "no way out found"))
  downtime = "Flatbed,2027-02-10,;Isuzu,2027-02-12,{last_night}"
  with_season(Sample { ..broken_down(), downtime }, () => {
    outcome = run_command("season --from 2027-02-15")
    expect outcome.exit_code == 1
    expect outcome.stderr == "hiveplan: alert: Grove: overstaying, {ending}: Home 1-60\n"
  })
}

test "a truck that's back on the road sets out at dusk, from where it last unloaded"
    with scenarios {
  stdout = """
    SCHEDULE

    Night of 2027-02-10, dusk 20:00 to dawn 06:00
      Flatbed  20:00-22:00  Home -> Grove  60 hives  Home 1-60

    Night of 2027-02-14, dusk 20:00 to dawn 06:00
      Flatbed  by 21:00     Grove -> Home  empty     1h00 drive
      Flatbed  21:00-23:30  Home -> Hill   60 hives  Home 61-120

    Night of 2027-02-21, dusk 20:00 to dawn 06:00
      Flatbed  by 20:00     Hill -> Grove via Home  empty     2h30 drive
      Flatbed  20:00-22:00  Grove -> Home           60 hives  Home 1-60

    Night of 2027-02-25, dusk 20:00 to dawn 06:00
      Flatbed  by 20:00     Home -> Hill  empty     1h30 drive
      Flatbed  20:00-22:30  Hill -> Home  60 hives  Home 61-120

    COVERAGE

    Contract  Orchard  Bloom                     Needs  Gets  Status   Hives
    Almonds   Grove    2027-02-11 to 2027-02-21     60    60  covered  Home 1-60
    Plums     Hill     2027-02-15 to 2027-02-25     60    60  covered  Home 61-120

    2 of 2 contracts covered, with 4 trips.

    """
  sample = Sample {
    ..february(),
    yards: "Home,120",
    contracts: "Almonds,Grove,2027-02-11,2027-02-21,60,1;Plums,Hill,2027-02-15,2027-02-25,60,2",
    downtime: "Flatbed,2027-02-11,2027-02-13",
    travel: "Home,Grove,60;Home,Hill,90",
    limits: "2,6,0,0",
  }

  expect_prints(sample, CommandResult { stdout })
}
