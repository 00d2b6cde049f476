// These tests run the real main on a simulated machine, and cover its files, options and exit
// codes. The ones in command/ do the same for each topic of planning.
import server/scenarios { CommandResult, run_command, write_file }
import ./samples { Sample, february }

pub fn with_season(sample: Sample, scene: fn(), without: input.Sheet? = none) {
  texts = input.Sheet.all
    .filter(sheet => sheet != without)
    .map(sheet => ("season/{sheet.file_name()}", sample.text_of(sheet)))
  files = texts.map(((path, text)) => (path[..], text.bytes))
  scenarios.run(main, autostart: false, files: files, scene)
}

pub fn expect_prints(sample: Sample, expected: CommandResult, options: Str = "") {
  from = sample.from.map(night => " --from {night}") else ""
  with_season(sample, () => { expect run_command("season{from}{options}") == expected })
}

test "a covered season prints its schedule and exits with 0" with scenarios {
  stdout = """
    SCHEDULE

    Night of 2027-03-09, dusk 20:00 to dawn 06:00
      Flatbed  20:00-22:00  Home -> Grove via Fork  1 hive    Home 1
      Flatbed  by 23:00     Grove -> Home via Fork  empty     1h00 drive
      Flatbed  23:00-01:00  Home -> Grove via Fork  99 hives  Home 2-100

    Night of 2027-03-20, dusk 20:00 to dawn 06:00
      Flatbed  20:00-22:00  Grove -> Home via Fork  1 hive    Home 1 (quarantined)
      Flatbed  by 23:00     Home -> Grove via Fork  empty     1h00 drive
      Flatbed  23:00-01:00  Grove -> Home via Fork  99 hives  Home 2-100 (quarantined)

    COVERAGE

    Contract  Orchard  Bloom                     Needs  Gets  Status   Hives
    Almonds   Grove    2027-03-10 to 2027-03-20    100   100  covered  Home 1-100

    1 of 1 contract covered, with 4 trips.

    """
  sample = Sample {
    trucks: "Flatbed,99,Home,30,30",
    travel: "Home,Fork,20;Fork,Grove,40",
    quarantines: "Home,2027-03-21,",
  }

  with_season(sample, () => { expect run_command("season") == CommandResult { stdout } })
}

test "a shortfall is explained, and exits with 1" with scenarios {
  ending = """
    SHORTFALLS

    B is short by 120 hives.
      Your yards have only 100 hives in all.
      Working elsewhere during this bloom: 70 on A
      No road in travel.csv leads to the orchard: 30 of Home

    1 of 2 contracts covered, with 2 trips.

    """
  contracts = "A,Grove,2027-03-10,2027-03-20,70,1;B,Island,2027-03-20,2027-03-28,120,2"
  with_season(Sample { contracts }, () => {
    outcome = run_command("season")
    expect outcome.exit_code == 1 and outcome.stdout.contains("  SHORT 120\n")
    expect outcome.stdout.ends_with(ending)
  })
}

test "each short contract gets its own reason" with scenarios {
  stdout = """
    SCHEDULE

    No hives move.

    COVERAGE

    Contract  Orchard  Bloom                     Needs  Gets  Status    Hives
    Almonds   Grove    2027-02-01 to 2027-02-06     20     0  SHORT 20
    Plums     Far      2027-02-11 to 2027-02-21     20     0  SHORT 20
    Cherries  Grove    2027-02-26 to 2027-02-27     80     0  SHORT 80

    SHORTFALLS

    Almonds is short by 20 hives.
      The bloom begins before the first night in nights.csv: 60 of Home

    Plums is short by 20 hives.
      A trip there or away again is longer than the night: 60 of Home

    Cherries is short by 80 hives.
      Your yards have only 60 hives in all.
      They would get fewer than rest_nights between moves: 60 of Home

    0 of 3 contracts covered, with 0 trips.

    """
  sample = Sample {
    ..february(),
    contracts: [
      "Almonds,Grove,2027-02-01,2027-02-06,20,1",
      "Plums,Far,2027-02-11,2027-02-21,20,2",
      "Cherries,Grove,2027-02-26,2027-02-27,80,3",
    ].join(";"),
    travel: "Home,Grove,60;Home,Far,541",
    limits: "2,6,0,0",
  }

  expect_prints(sample, CommandResult { exit_code: 1, stdout })
}

test "an empty season has nothing to do" with scenarios {
  with_season(Sample { yards: "", contracts: "", trucks: "", travel: "" }, () => {
    outcome = run_command("season")
    expect outcome.exit_code == 0 and outcome.stdout.contains("No hives move.")
  })
}

test "no trip is planned after the last date that can be written" with scenarios {
  sample = Sample { contracts: "A,Grove,9999-12-20,9999-12-31,100,1", trucks: "T,10,Home,30,30" }
  with_season(sample, () => { expect run_command("season").stdout.contains("SHORT 70") })
}

test "--csv prints the loads truck by truck, and exits as the report does" with scenarios {
  stdout = """
    night,truck,from,to,hives
    2027-03-09,Flatbed,"Home, east",Grove,"Home, east 1-40"
    2027-03-09,Flatbed,"Home, east",Grove,"Home, east 41-100"
    2027-03-09,Isuzu,Creek,Grove,Creek 1
    2027-03-20,Flatbed,Grove,"Home, east","Home, east 1-40"
    2027-03-20,Flatbed,Grove,"Home, east","Home, east 41-100"
    2027-03-20,Flatbed,Grove,Creek,Creek 1

    """
  (hives, exit_code) = each((101, 0), (102, 1))
  sample = Sample {
    yards: `"Home, east",100;Creek,1`,
    contracts: "Almonds,Grove,2027-03-10,2027-03-20,{hives},1",
    trucks: `Flatbed,60,"Home, east",30,30;Isuzu,1,Creek,30,30`,
    travel: `"Home, east",Grove,60;Creek,Grove,90`,
  }

  with_season(sample, () => {
    expect run_command("season --csv") == CommandResult { exit_code, stdout }
  })
}

test "a mistake in a file exits with 2" with scenarios {
  with_season(Sample {}, () => {
    write_file("season/yards.csv", "name,hives\nHome,100\n")
    stderr = "hiveplan: yards.csv: the first line needs a column named yard\n"
    expect run_command("season") == CommandResult { exit_code: 2, stderr }
  })
}

test "a missing file of quarantines isn't taken to mean that there are none" with scenarios {
  stderr = "hiveplan: \"season/quarantines.csv\": no such file or folder\n"
  with_season(Sample {}, () => {
    expect run_command("season") == CommandResult { exit_code: 2, stderr }
  }, without: :quarantines)
}

test "two ditto marks don't hide a quarantine" with scenarios {
  quarantines = [
    "yard,first_day,last_day,note",
    "Ridge,2027-01-04,2027-01-10,foulbrood",
    `Ridge,2027-02-01,,"`,
    `Creek,2027-02-01,,"`,
  ]
  sample = Sample {
    ..february(),
    yards: "Home,60;Creek,20;Ridge,0",
    contracts: "Almonds,Grove,2027-02-11,2027-02-21,80,1",
    travel: "Home,Grove,60;Creek,Grove,60;Ridge,Grove,60",
  }

  stderr =
    "hiveplan: quarantines.csv: line 3: a cell in quotes must end on the line where it begins\n"
  with_season(sample, () => {
    write_file("season/quarantines.csv", quarantines.join("\n") + "\n")
    expect run_command("season") == CommandResult { exit_code: 2, stderr }
  })
}

test "moves.csv is needed with --from, and isn't read without it" with scenarios {
  stderr = "hiveplan: \"season/moves.csv\": no such file or folder\n"
  with_season(Sample {}, () => {
    expect run_command("season --from 2027-03-05") == CommandResult { exit_code: 2, stderr }
    expect run_command("season --from 2027-02-30").exit_code == 2
    expect run_command("season").exit_code == 0 and run_command("season --csv").exit_code == 0
  }, without: :moves)
}

test "a downtime.csv that can't be read isn't taken to mean that there's none" with scenarios {
  with_season(Sample {}, () => {
    write_file("season/downtime.csv", each([u8(0xff)][..], "".bytes))
    outcome = run_command("season")
    expect outcome.exit_code == 2 and outcome.stderr.contains("downtime.csv")
  })
}

test "downtime for an unknown truck, or that ends before it begins, exits with 2" with scenarios {
  (downtime, mistake) = each(
    ("Semi,2027-02-09,2027-02-10", "line 2: Semi isn't in trucks.csv"),
    (
      "Flatbed,2027-02-03,2027-02-03;Flatbed,2027-02-10,2027-02-09",
      "line 3: last_night is before first_night",
    ),
  )
  stderr = "hiveplan: downtime.csv: {mistake}\n"
  expect_prints(Sample { ..february(), downtime }, CommandResult { exit_code: 2, stderr })
}
