// The warnings for names in travel.csv that may be misspelled.
import random
import server/scenarios { CommandResult, run_command }
import /src/main { expect_prints, with_season }
import /src/samples { Sample }

fn almonds_by(travel: Str) -> Sample {
  Sample {
    contracts: "Almonds,Alvarez,2027-02-11,2027-02-21,100,1",
    travel,
    nights: "2027-02-01,20:00,06:00",
    limits: "2,4,0,0",
  }
}

test "a misspelled name in travel.csv gets a warning, and the plan is still made" with scenarios {
  stdout = """
    SCHEDULE

    Night of 2027-02-10, dusk 20:00 to dawn 06:00
      Flatbed  20:00-03:40  Home -> Alvarez  100 hives  Home 1-100

    Night of 2027-02-21, dusk 20:00 to dawn 06:00
      Flatbed  20:00-03:40  Alvarez -> Home  100 hives  Home 1-100

    COVERAGE

    Contract  Orchard  Bloom                     Needs  Gets  Status   Hives
    Almonds   Alvarez  2027-02-11 to 2027-02-21    100   100  covered  Home 1-100

    1 of 1 contract covered, with 2 trips.

    """
  stderr =
    "hiveplan: travel.csv: line 3: warning: Hmoe is a dead end, and isn't a yard or an orchard\n"
  expect_prints(almonds_by("Home,Alvarez,400;Alvarez,Hmoe,600"), CommandResult { stdout, stderr })
}

test "a dead end may have a row each way, and a fork isn't one" with scenarios {
  stdout = """
    SCHEDULE

    No hives move.

    COVERAGE

    Contract  Orchard  Bloom                     Needs  Gets  Status     Hives
    Almonds   Alvarez  2027-02-11 to 2027-02-21    100     0  SHORT 100

    SHORTFALLS

    Almonds is short by 100 hives.
      No road in travel.csv leads to the orchard: 100 of Home

    0 of 1 contract covered, with 0 trips.

    """
  stderr =
    "hiveplan: travel.csv: line 4: warning: Alvares is a dead end, and isn't a yard or an orchard\n"
  sample = almonds_by("Home,Fork,20;Fork,Creek,15;Fork,Alvares,40;alvares,Fork,45")
  expect_prints(
    Sample { ..sample, yards: "Home,100;Creek,0" },
    CommandResult { exit_code: 1, stdout, stderr },
  )
}

// Two ways to write each place. The first two places are yards, and the third is an orchard.
const spellings: List<List<Text>> = [
  ["Home", "HOME"],
  ["Creek", "creek"],
  ["Grove", "gRoVe"],
  ["Fork", "fork"],
  ["Hmoe", "hmoe"],
  ["Old Mill", "OLD MILL"],
  ["École", "école"],
  ["Ecole", "ECOLE"],
]

test "every dead end gets one warning, and no other name does" (seed: u64) with scenarios {
  var rng = random.new(seed), lines = List<Text>(), roads = Set<(Int, Int)>()
  var first_seen = Map<Int, (Int, Text)>()  // the line number and the spelling, for each place
  for _ in 0..rng.below(12) {
    (from, to) = (rng.below(spellings.size), rng.below(spellings.size))
    if from == to or not roads.add((from, to)) {
      lines.push(["", ",,"][rng.below(2)])
      continue
    }

    names = [from, to].map(place => spellings[place][rng.below(2)])
    lines.push("{names[0]}, {names[1]} ,30")
    for at, place in [from, to] {
      _ = first_seen.get_or_insert(place, (lines.size + 1, names[at]))
    }
  }

  var expected = ""
  for place, (line, name) in first_seen {
    neighbors =
      first_seen.count((other, _) => roads.has((place, other)) or roads.has((other, place)))
    if place >= 3 and neighbors == 1 {
      expected.add("hiveplan: travel.csv: line {line}: warning: ")
      expected.add("{name} is a dead end, and isn't a yard or an orchard\n")
    }
  }

  with_season(Sample { yards: "Home,100;Creek,0", travel: lines.join(";") }, () => {
    expect run_command("season").stderr == expected
  })
}

test "input that's refused gets only its mistake, even after a dead end" with scenarios {
  travel = "Home,Grove,60;Grove,Hmoe,90"
  (sample, mistake) = each(
    (Sample { travel: "{travel};A,a,1" }, "travel.csv: line 4: from and to are the same place"),
    (Sample { travel, limits: "" }, "limits.csv: it needs exactly one row"),
  )
  expect_prints(sample, CommandResult { exit_code: 2, stderr: "hiveplan: {mistake}\n" })
}
