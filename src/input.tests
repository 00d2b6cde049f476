import random
import ./samples { Sample, march }

fn refusal(sample: Sample) -> Text {
  _ = sample.season() catch e { return "{e.sheet.file_name()}: {e.message}" }
  "accepted"
}

test "names match whatever their case and the spaces around them" {
  season = Sample { travel: " HOME , Fork,20;fork,grove,25;,," }.season()
  expect season.sites.map(site => site.name) == ["Home", "Grove"]
  expect season.junctions.map(junction => junction.name) == ["Fork"]
  expect season.drive_minutes(SiteId(1), SiteId(0)) == 45
}

test "contracts are ranked by priority, and then by their order in the file" {
  dates = "Grove,2027-03-10,2027-03-20"
  season = Sample { contracts: "A,{dates},1,2;B,{dates},1,1;C,{dates},1,2" }.season()
  expect season.contracts.map(contract => contract.name) == ["B", "A", "C"]
}

test "a quarantine may have no end" {
  season = Sample { quarantines: "Home,2027-03-05,2027-03-06;Home,2027-03-20," }.season()
  expect season.sites[0].quarantines
    == [Span { first: march(5), last: march(6) }, Span { first: march(20), last: far_future }]
}

test "a truck's rows of downtime may overlap, touch and come in any order" {
  downtime = [
    "Flatbed,2027-03-20,",
    "FLATBED,2027-03-03,2027-03-04",
    "flatbed,2027-03-02,2027-03-08",
    "Flatbed,2027-03-25,2027-03-26",
    "Flatbed,2027-03-09,2027-03-09",
    "Flatbed,2027-03-11,2027-03-11",
  ].join(";")
  season = Sample { trucks: "Isuzu,1,Home,0,0;Flatbed,1,Home,0,0", downtime }.season()
  expect season.trucks[0].downtime.is_empty()
  expect season.trucks[1].downtime == [
    Span { first: march(2), last: march(9) },
    Span.only(march(11)),
    Span { first: march(20), last: far_future },
  ]
}

test "a malformed row of downtime is refused, with its line" {
  downtime = each(
    ",2027-03-05,",
    "Flatbed,,2027-03-05",
    "Flatbed,2027-02-30,",
    "Flatbed,2027-03-05,soon",
    "Flatbed,2027-03-05",
    "Flatbed,2027-03-05,2027-03-06,brakes",
  )
  expect refusal(Sample { downtime }).starts_with("downtime.csv: line 2: ")
}

test "each row of night hours lasts until the next" {
  expect Sample { nights: "2027-03-01,20:00,06:00;2027-03-15,00:30,05:00" }.season().hours == [
    Hours { nights: Span { first: march(1), last: march(14) }, dusk: 1200, dawn: 1800 },
    Hours {
      nights: Span { first: march(15), last: calendar.last_writable_day },
      dusk: 1470,
      dawn: 1740,
    },
  ]
}

test "a wrong name is refused" {
  expect refusal(Sample { yards: "Home,1;home,2" }) == "yards.csv: line 3: home is listed twice"
  expect refusal(Sample { yards: each(",1", "a\tb,1") })
    == "yards.csv: line 2: yard: must be a name, with no control characters"
  expect refusal(Sample { quarantines: "Hom,2027-03-01," })
    == "quarantines.csv: line 2: Hom isn't in yards.csv"
  expect refusal(Sample { trucks: "T,1,Grove,0,0" })
    == "trucks.csv: line 2: Grove isn't in yards.csv"
  expect refusal(Sample { contracts: "A,Home,2027-03-10,2027-03-20,1,1" })
    == "contracts.csv: line 2: Home is a yard, not an orchard"
  expect refusal(Sample { travel: "A,B,1;a,b,2" }) == "travel.csv: line 3: a to b is listed twice"
  expect refusal(Sample { travel: "A,a,1" }) == "travel.csv: line 2: from and to are the same place"
}

test "a number out of range is refused" {
  hives = each("-1", "1000000001", "99999999999999999999", "many", "")
  expect refusal(Sample { yards: "Home,{hives}" }).starts_with("yards.csv: line 2: hives: ")
  expect refusal(Sample { trucks: "T,0,Home,0,0" }).starts_with("trucks.csv: line 2: capacity: ")
}

test "wrong dates and hours are refused" {
  expect refusal(Sample { contracts: "A,Grove,2027-03-10,2027-03-09,1,1" })
    == "contracts.csv: line 2: last_day is before first_day"
  expect refusal(Sample { nights: "2027-03-01,06:00,20:00" })
    == "nights.csv: line 2: dusk must come before dawn, between one noon and the next"
  expect refusal(Sample { nights: "2027-03-01,8pm,06:00" })
    == "nights.csv: line 2: dusk: must be a 24-hour time, such as 20:30"
  expect refusal(Sample { nights: "2027-03-01,20:00,06:00;2027-03-01,21:00,06:00" })
    == "nights.csv: line 3: each date must be later than the one above it"
}

test "a file of the wrong shape is refused" {
  expect refusal(Sample { nights: "" }) == "nights.csv: it needs at least one row"
  expect refusal(Sample { limits: each("", "1,1,1,1;2,2,2,2") })
    == "limits.csv: it needs exactly one row"
  expect refusal(Sample { yards: "Home,1,000" }).starts_with("yards.csv: line 2: ")
}

test "a quarantine with no header above it isn't mistaken for the header" {
  expect read_season(sheet => {
    if sheet is :quarantines { "Home,2027-03-01,2027-03-09\n" } else { Sample {}.text_of(sheet) }
  }) fails InputError { sheet: :quarantines, .. }
}

test "a damaged file is read or refused, with no panic" (damaged: Sheet, position: u8, byte: u8) {
  moves = `2027-03-09,Flatbed,Home,Grove,"Home 1-20, Home 70"`
  downtime = "Flatbed,2027-03-05,2027-03-06"
  sample = Sample { quarantines: "Home,2027-03-05,2027-03-06", downtime, moves }
  var bytes = sample.text_of(damaged).into_bytes()
  bytes[Int(position) % bytes.size] = byte
  _ = read_season(
    sheet => if sheet == damaged { bytes.utf8_lossy() } else { sample.text_of(sheet) },
    from: march(15),
  ) catch e {
    expect not e.message.is_empty()
  }
}

// Every file has rows, and moves.csv has one that's ignored.
fn full_sample() -> Sample {
  Sample {
    yards: "Home,100;Creek,40",
    quarantines: "Home,2027-03-05,2027-03-06;Creek,2027-03-05,",
    downtime: "Flatbed,2027-03-05,2027-03-06;Flatbed,2027-03-08,",
    moves: `2027-03-09,Flatbed,Home,Grove,"Home 1, Home 3";2027-03-20,Flatbed,Grove,Home,Home 1`,
    from: "2027-03-15",
  }
}

// Each of these leaves a quote open at the end of its line.
const open_notes: List<Text> = [`"`, `"""`, `"see below`, "\"\n\"", "\"a\r\nb\"", "\"a\rb\""]
const closed_notes: List<Text> = ["", "foulbrood", `""`, `""""`, `"6"" frames, new"`]
const blank_notes: List<Text> = ["", `""`, `" "`]

test "each line of a file is its own row, or else the first that isn't is refused" (seed: u64) {
  var rng = random.new(seed), text = "", first_open: Int? = none
  noted = each(Sheet.all)
  (ending, is_first_column) = (["\n", "\r\n"][rng.below(2)], rng.chance(0.5))
  sample = full_sample()
  plain = sample.text_of(noted)
  var lines = plain.lines().map(line => "{line}")
  blank_row = rng.between(1, lines.size)
  lines.insert(blank_row, ",".repeat(lines[0].count(",")))
  for at, line in lines {
    is_open = rng.chance(0.3)
    if is_open and first_open is none { first_open = at + 1 }
    notes = if is_open { open_notes } else if at == blank_row { blank_notes } else { closed_notes }
    note = rng.choice(notes) else panic("there are some")
    text.add(if is_first_column { "{note},{line}{ending}" } else { "{line},{note}{ending}" })
  }

  season = read_season(
    sheet => if sheet == noted { text } else { sample.text_of(sheet) },
    from: march(15),
  ) catch e {
    expect first_open is some(line) and e.sheet == noted and e.message.starts_with("line {line}: ")
    return
  }

  same = sample.season()
  expect first_open is none
  expect (season.sites, season.contracts, season.trucks, season.driven)
    == (same.sites, same.contracts, same.trucks, same.driven)
}

fn after(moves: Str) -> Sample {
  Sample {
    yards: "Home,100;Creek,40",
    travel: "Home,Grove,60;Grove,Hill,30;Hill,Fork,5",
    moves,
    from: "2027-03-15",
  }
}

// Each cohort as its numbers, and then its moves by day of March.
fn pasts(sample: Sample) -> List<Text> {
  season = sample.season()
  season.cohorts.map(cohort => {
    numbers = cohort.numbers.map(range => "{range.first}-{range.last}")
    moves = cohort.past.map(move => "{season.sites[move.to].name} {move.night - march(0)}")
    ([season.sites[cohort.yard].name] + numbers + moves).join(" ")
  })
}

test "moves count in order of night, and hives with the same past are kept together" {
  moves = [
    "2027-03-12,flatbed,grove,CREEK,home 7",
    `2027-03-09,Flatbed,Home,Grove," Home 61-100 ,Home  1-20"`,
  ].join(";")
  expect pasts(after(moves))
    == ["Home 1-6 8-20 61-100 Grove 9", "Home 7-7 Grove 9 Creek 12", "Home 21-60", "Creek 1-40"]
}

test "a row from the --from night on is ignored, whatever it names" {
  sample = after(each("2027-03-15,Flatbed,Home,Hill,Home 1", "2027-03-16,Sold,Gone,,many"))
  season = sample.season()
  expect season.driven.is_empty() and season.sites == after("").season().sites
}

test "a place that's known only from travel.csv is an orchard" {
  season = after("2027-03-09,Flatbed,Home,HILL,Home 1").season()
  expect season.sites[3] == Site { name: "Hill", kind: :orchard }
  expect season.junctions.map(junction => junction.name) == ["Fork"]
  expect season.drive_minutes(SiteId(3), SiteId(0)) == 90
}

test "a yard's name may have commas and numbers in it" {
  expect pasts(Sample {
    ..after(
      `2027-03-09,Flatbed,Home,Grove,Home 1;2027-03-09,Flatbed,"Home 2, east",Home,"Home 2, east 3-4, Home 2, east 6"`
    ),
    yards: `Home,2;"Home 2, east",6`,
  }) == ["Home 1-1 Grove 9", "Home 2-2", "Home 2, east 1-2 5-5", "Home 2, east 3-4 6-6 Home 9"]
}

test "a load that can't have been driven is refused, with its line" {
  malformed = "hives: must be yards and numbers, such as Home 1-20, Creek 7"
  cases: List<(Text, Text)> = [
    ("Ford,Home,Grove,Home 50", "Ford isn't in trucks.csv"),
    ("Flatbed,Home,Vale,Home 50", "Vale isn't in yards.csv, contracts.csv or travel.csv"),
    ("Flatbed,,Grove,Home 50", "from: must be a name, with no control characters"),
    ("Flatbed,Home,home,Home 50", "from and to are the same place"),
    ("Flatbed,Home,Grove,Grove 1", "Grove isn't in yards.csv"),
    ("Flatbed,Home,Grove,Hmoe 1", "Hmoe isn't in yards.csv"),
    ("Flatbed,Home,Grove,Home 0-50", "Home has no hive 0"),
    ("Flatbed,Home,Grove,Home 50-101", "Home has no hive 101"),
    ("Flatbed,Home,Grove,", malformed),
    ("Flatbed,Home,Grove,Home", malformed),
    ("Flatbed,Home,Grove,Home 60-50", malformed),
    ("Flatbed,Home,Grove,Home 50-99999999999999999999", malformed),
    (`Flatbed,Home,Grove,"Home 50,"`, malformed),
    (`Flatbed,Home,Grove,"Home 50-60, Home 60"`, "Home 60 moves twice in one night"),
    ("Flatbed,Grove,Hill,Home 20", "Home 20 moves twice in one night"),
    ("Flatbed,Grove,Hill,Home 21", "Home 21 is at Home, not at Grove"),
  ]
  for (row, mistake) in cases {
    expect refusal(after("2027-03-09,Flatbed,Home,Grove,Home 1-20;;2027-03-09,{row}"))
      == "moves.csv: line 4: {mistake}"
  }

  row = each("soon,Flatbed,Home,Grove,Home 1", "2027-03-09,Flatbed,Home,Grove,Home 1, Home 3")
  expect refusal(after(row)).starts_with("moves.csv: line 2: ")
}

test "a mistake in moves.csv is given the file's line, even if the rows are out of order" {
  moves = "2027-03-12,Flatbed,Home,Hill,Home 5;2027-03-09,Flatbed,Home,Grove,Home 1-20"
  expect refusal(after(moves)) == "moves.csv: line 2: Home 5 is at Grove, not at Home"
}
