import random
import ./calendar { date_text }
import ./groups { whole_cohorts }
import ./samples { Sample, march }

// Each contract is its name, days of March and need, in order of priority. Each move is its day,
// whether it's "in" or "out" of Grove, and its hives. It's the night of the 15th.
fn credits(
  contracts: [Text],
  moves: [Text],
  is_evicted: Bool = false,
  limits: Str = "2,6,3,3",
) -> List<Text> {
  season = Sample {
    contracts: contracts
      .map(text => {
        words = text.words().list()
        "{words[0]},Grove,2027-03-{words[1]},2027-03-{words[2]},{words[3]},1"
      })
      .join(";"),
    moves: moves
      .map(text => {
        words = text.words().list()
        way = if words[1] == "in" { "Home,Grove" } else { "Grove,Home" }
        "2027-03-{words[0]},Flatbed,{way},Home {words[2]}"
      })
      .join(";"),
    limits,
    from: "2027-03-15",
  }.season()

  idle = whole_cohorts(season)
  groups = in_place(season, idle, if is_evicted { Set.of([idle[0].party()]) } else { Set() })
  expect groups.sum(group => group.hives) == 100
  groups
    .filter(group => not group.contracts.is_empty())
    .map(group => {
      names = group.contracts.map(id => season.contracts[id].name).join("")
      "{names}: {group.hives} from {season.cohorts[group.cohort].numbers[0].first}"
    })
    .sorted()
}

test "hives count if they stay for the whole bloom, up to its need" {
  expect credits(["A 10 12 50"], ["09 in 1-60", "12 out 1-60"]) == ["A: 50 from 1"]
  expect credits(["A 10 12 50"], ["09 in 1-60", "11 out 1-60"]).is_empty()
  expect credits(["A 10 20 50"], ["09 in 1-30", "10 in 31-60"]) == ["A: 30 from 1"]
}

test "a bloom is due if it begins within days_early" {
  expect credits(["A 18 20 50"], ["14 in 1-60"]) == ["A: 50 from 1"]
  expect credits(["A 19 20 50"], ["14 in 1-60"]).is_empty()
}

test "a bloom that has begun keeps its hives from a more important one that's due" {
  expect credits(["A 16 20 60", "B 15 20 60"], ["14 in 1-60"]) == ["B: 60 from 1"]
}

test "of two blooms that have begun, one that can be covered comes first" {
  expect credits(["A 10 20 61", "B 10 20 50"], ["09 in 1-60"]) == ["A: 10 from 1", "B: 50 from 1"]
}

test "a short bloom doesn't take the only hives that stayed for a long one" {
  expect credits(["A 06 10 40", "B 02 20 40"], ["01 in 1-40", "05 in 41-80", "10 out 41-80"])
    == ["A: 40 from 41", "B: 40 from 1"]
}

test "hives that came for the next bloom get it, though the last one's are still there" {
  expect credits(["A 06 15 40", "B 16 20 40"], ["05 in 1-40", "14 in 41-80"])
    == ["A: 40 from 1", "B: 40 from 41"]
  expect credits(["A 06 15 40", "B 16 20 40"], ["05 in 1-40"]) == ["AB: 40 from 1"]
}

test "evicted hives only count toward a bloom that's over" {
  expect credits(["A 06 15 40", "B 16 20 40"], ["05 in 1-40"], is_evicted: true) == ["A: 40 from 1"]
}

test "hives that have to rest for longer get the bloom that ends later" {
  expect credits(["A 13 13 40", "B 13 20 40"], ["05 in 1-40", "12 in 41-80"], limits: "5,6,3,3")
    == ["A: 40 from 1", "B: 40 from 41"]
}

// These have days of March, which may run over into the next months.
data Bloom { days: Span, hives: Int, priority: Int }
data Visit { nights: Span, hives: Int }

// Each visit to Grove is by other hives. It's the night of day 40, and a bloom that begins by day
// 43 is due.
fn visited(blooms: [Bloom], visits: [Visit]) -> Season {
  var contracts = List<Text>(), moves = List<Text>(), owned = 0
  for at, bloom in blooms {
    dates = "{date_text(march(bloom.days.first))},{date_text(march(bloom.days.last))}"
    contracts.push("C{at},Grove,{dates},{bloom.hives},{bloom.priority}")
  }

  for visit in visits {
    numbers = "Home {owned + 1}-{owned + visit.hives}"
    moves.push("{date_text(march(visit.nights.first))},Flatbed,Home,Grove,{numbers}")
    moves.push("{date_text(march(visit.nights.last))},Flatbed,Grove,Home,{numbers}")
    owned += visit.hives
  }

  Sample {
    yards: "Home,{owned}",
    contracts: contracts.join(";"),
    moves: moves.join(";"),
    from: date_text(march(40)),
  }.season()
}

// Each load stays for some blooms that don't overlap, and every contract needs just the hives that
// stayed for it.
fn driven_as_planned(seed: u64, bloom_count: Int, most_hives: Int) -> Season {
  var rng = random.new(seed), visits = List<Visit>()
  var blooms = List.filled_by(bloom_count, _ => {
    first = rng.between(2, 43)
    Bloom { days: Span { first, last: first + rng.below(20) }, hives: 0, priority: 0 }
  })

  blooms.sort_by(bloom => bloom.days.first)
  for _ in 0..rng.between(1, 4 * blooms.size) {
    var stay: Span? = none
    hives = rng.between(1, most_hives)
    for edit bloom in blooms {
      days = bloom.days
      if (stay is some(so_far) and so_far.last >= days.first) or rng.chance(0.5) { continue }
      stay = Span { first: stay?.first else min(days.first, 40) - 1, last: days.last }
      bloom.hives += hives
    }

    if stay is some(nights) { visits.push(Visit { nights, hives }) }
  }

  blooms.retain(bloom => bloom.hives > 0)
  for edit bloom in blooms { bloom.priority = rng.below(100) }
  visited(blooms, visits)
}

fn expect_all_covered(season: Season) {
  groups = in_place(season, whole_cohorts(season), Set())
  for id: ContractId, contract in season.contracts {
    expect groups.sum(group => if group.contracts.has(id) { group.hives } else { 0 })
      == contract.hives
  }
}

test "hives that can cover all of an orchard's contracts do" (seed: u64) {
  expect_all_covered(driven_as_planned(seed, each(3, 5, 8), each(1, 100, 10_000_000)))
}

test "hives that can cover as many contracts as README.md allows in one orchard do" {
  set_time_limit(120s)
  for seed in 0..10 { expect_all_covered(driven_as_planned(u64(seed), 30, 1000)) }
}

test "a bloom that's short anyway still gets every hive that it could" {
  contracts: List<Text> = ["A 02 05 40", "B 02 10 40", "C 08 20 30"]
  expect credits(contracts, ["01 in 1-80", "05 out 1-20", "10 out 21-60"])
    == ["A: 20 from 1", "AC: 20 from 61", "B: 40 from 21"]
}

// The long bloom links them all. Spreading gives the first of the others the only hives that stayed
// for the long one.
test "packing covers an orchard with too many linked contracts to count exactly" {
  var blooms: List<Bloom> = [Bloom { days: Span { first: 2, last: 39 }, hives: 10, priority: 2 }]
  for day in 4..4 + most_linked {
    blooms.push(Bloom { days: Span.only(day), hives: 10, priority: 1 })
  }

  visits: List<Visit> = [
    Visit { nights: Span { first: 1, last: 39 }, hives: 10 },
    Visit { nights: Span { first: 2, last: 38 }, hives: 10 },
  ]
  expect_all_covered(visited(blooms, visits))
}

fn rows_of_numbers(text: Str) -> List<List<Int>> {
  text.split_in(ascii_set(";\n")).map(row => row.words().filter_map(word => word.to_int()))
}

// This was one drawn orchard in 1,200. It's written out so that it outlasts changes to the drawing.
test "an orchard's contracts are all covered even if the count's first roundings lead nowhere" {
  days_hives_and_priority = """
    4 20 159574343 24; 5 5 142588482 88; 6 14 127053907 79; 8 21 49427187 76
    10 10 30844569 70; 11 22 31056246 57; 15 15 93516652 7; 17 26 53131987 85
    18 24 50557653 32; 19 35 25047222 28; 21 39 105273550 13; 23 23 81785101 79
    28 45 107489789 50; 28 28 108393896 11; 30 35 85339309 17; 31 50 31165810 16
    32 51 10214300 86; 35 41 12678363 96; 40 55 109488718 40; 41 48 65951122 95
    41 56 36540501 50; 42 61 10216062 67
    """
  blooms = rows_of_numbers(days_hives_and_priority).map(row => {
    Bloom { days: Span { first: row[0], last: row[1] }, hives: row[2], priority: row[3] }
  })

  nights_and_hives = """
    3 48 9600428; 3 35 9848078; 17 51 7459283; 10 55 3404099; 3 55 6889556
    5 55 7148795; 4 48 3551534; 4 61 6533907; 9 45 2578582; 4 56 7847921
    5 56 5952754; 4 55 4893563; 3 48 488240; 3 48 7335580; 5 50 3211347
    4 45 1147663; 3 55 9773218; 7 50 4158811; 3 55 6565235; 3 45 6446650
    3 48 7657245; 4 50 8271986; 4 55 5467181; 3 48 3497439; 3 51 2402143
    3 56 6082753; 4 55 5519427; 4 48 1279336; 5 48 8664161; 3 55 5868736
    3 55 5160524; 4 45 6295828; 4 45 3738194; 3 41 185252; 3 56 8060511
    9 45 9503261; 3 55 174993; 4 41 5959204; 3 55 7832526; 4 55 6331205
    5 45 6536522; 5 45 1390576; 4 45 2909671; 3 55 1305467; 7 45 1557506
    3 45 2742839; 5 45 2496901; 3 61 2565462; 5 55 3481237; 4 35 4883678
    5 45 9002677; 3 48 4381312; 4 45 5493416; 3 55 4389830; 3 50 5035589
    4 55 7560894; 3 55 2924057; 4 50 3064539; 7 55 1559909; 3 51 352874
    7 45 2559775; 4 55 4317572; 3 56 3932521; 3 48 7852715; 3 55 7439981
    3 50 2730943; 4 48 8244291; 7 45 9111497; 4 61 1116693; 4 48 3398841
    5 45 1996; 4 45 8875477; 4 56 4664041; 4 45 3217437; 3 55 916161
    4 45 7754216; 4 50 4692595; 4 45 5558172; 3 55 564552; 3 45 8570933
    """
  visits = rows_of_numbers(nights_and_hives).map(row => {
    Visit { nights: Span { first: row[0], last: row[1] }, hives: row[2] }
  })

  expect_all_covered(visited(blooms, visits))
}
