import ./samples { Sample, march }

fn refusal(sample: Sample) -> Text {
  _ = sample.season() catch e { return "{e.sheet.file_name()}: {e.message}" }
  "accepted"
}

test "names match whatever their case and the spaces around them" {
  season = Sample { travel: " HOME , Fork,20;fork,grove,25;,," }.season()
  expect season.sites.map(site => site.name) == ["Home", "Grove"]
  expect season.junctions.map(junction => junction.name) == ["Fork"]
  expect season.drive_minutes(SiteId(1), SiteId(0)) == 45
}

test "contracts are ranked by priority, and then by their order in the file" {
  dates = "Grove,2027-03-10,2027-03-20"
  season = Sample { contracts: "A,{dates},1,2;B,{dates},1,1;C,{dates},1,2" }.season()
  expect season.contracts.map(contract => contract.name) == ["B", "A", "C"]
}

test "a quarantine may have no end" {
  season = Sample { quarantines: "Home,2027-03-05,2027-03-06;Home,2027-03-20," }.season()
  expect season.sites[0].quarantines
    == [Span { first: march(5), last: march(6) }, Span { first: march(20), last: far_future }]
}

test "each row of night hours lasts until the next" {
  expect Sample { nights: "2027-03-01,20:00,06:00;2027-03-15,00:30,05:00" }.season().hours == [
    Hours { nights: Span { first: march(1), last: march(14) }, dusk: 1200, dawn: 1800 },
    Hours {
      nights: Span { first: march(15), last: calendar.last_writable_day },
      dusk: 1470,
      dawn: 1740,
    },
  ]
}

test "a wrong name is refused" {
  expect refusal(Sample { yards: "Home,1;home,2" }) == "yards.csv: line 3: home is listed twice"
  expect refusal(Sample { yards: each(",1", "a\tb,1") })
    == "yards.csv: line 2: yard: must be a name, with no control characters"
  expect refusal(Sample { quarantines: "Hom,2027-03-01," })
    == "quarantines.csv: line 2: Hom isn't in yards.csv"
  expect refusal(Sample { trucks: "T,1,Grove,0,0" })
    == "trucks.csv: line 2: Grove isn't in yards.csv"
  expect refusal(Sample { contracts: "A,Home,2027-03-10,2027-03-20,1,1" })
    == "contracts.csv: line 2: Home is a yard, not an orchard"
  expect refusal(Sample { travel: "A,B,1;a,b,2" }) == "travel.csv: line 3: a to b is listed twice"
  expect refusal(Sample { travel: "A,a,1" }) == "travel.csv: line 2: from and to are the same place"
}

test "a number out of range is refused" {
  hives = each("-1", "1000000001", "99999999999999999999", "many", "")
  expect refusal(Sample { yards: "Home,{hives}" }).starts_with("yards.csv: line 2: hives: ")
  expect refusal(Sample { trucks: "T,0,Home,0,0" }).starts_with("trucks.csv: line 2: capacity: ")
}

test "wrong dates and hours are refused" {
  expect refusal(Sample { contracts: "A,Grove,2027-03-10,2027-03-09,1,1" })
    == "contracts.csv: line 2: last_day is before first_day"
  expect refusal(Sample { nights: "2027-03-01,06:00,20:00" })
    == "nights.csv: line 2: dusk must come before dawn, between one noon and the next"
  expect refusal(Sample { nights: "2027-03-01,8pm,06:00" })
    == "nights.csv: line 2: dusk: must be a 24-hour time, such as 20:30"
  expect refusal(Sample { nights: "2027-03-01,20:00,06:00;2027-03-01,21:00,06:00" })
    == "nights.csv: line 3: each date must be later than the one above it"
}

test "a file of the wrong shape is refused" {
  expect refusal(Sample { nights: "" }) == "nights.csv: it needs at least one row"
  expect refusal(Sample { limits: each("", "1,1,1,1;2,2,2,2") })
    == "limits.csv: it needs exactly one row"
  expect refusal(Sample { yards: "Home,1,000" }).starts_with("yards.csv: line 2: ")
}

test "a quarantine with no header above it isn't mistaken for the header" {
  expect read_season(sheet => {
    if sheet is :quarantines { "Home,2027-03-01,2027-03-09\n" } else { Sample {}.text_of(sheet) }
  }) fails InputError { sheet: :quarantines, .. }
}

test "a damaged file is read or refused, with no panic" (damaged: Sheet, position: u8, byte: u8) {
  sample = Sample { quarantines: "Home,2027-03-05,2027-03-06" }
  var bytes = sample.text_of(damaged).into_bytes()
  bytes[Int(position) % bytes.size] = byte
  _ = read_season(sheet => if sheet == damaged {
    bytes.utf8_lossy()
  } else {
    sample.text_of(sheet)
  }) catch e {
    expect not e.message.is_empty()
  }
}
