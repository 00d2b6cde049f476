import random
import ./calendar { date_text }
import ./samples { Sample, march }

// Each contract is its name, days of March and need, in order of priority. Each move is its day,
// whether it's "in" or "out" of Grove, and its hives. It's the night of the 15th.
fn credits(
  contracts: [Text],
  moves: [Text],
  is_evicted: Bool = false,
  limits: Str = "2,6,3,3",
) -> List<Text> {
  season = Sample {
    contracts: contracts
      .map(text => {
        words = text.words().list()
        "{words[0]},Grove,2027-03-{words[1]},2027-03-{words[2]},{words[3]},1"
      })
      .join(";"),
    moves: moves
      .map(text => {
        words = text.words().list()
        way = if words[1] == "in" { "Home,Grove" } else { "Grove,Home" }
        "2027-03-{words[0]},Flatbed,{way},Home {words[2]}"
      })
      .join(";"),
    limits,
    from: "2027-03-15",
  }.season()

  evicted = if is_evicted { Set.of([Party { cohort: CohortId(0) }]) } else { Set<Party>() }
  groups = in_place(season, draft.whole_cohorts(season), evicted)
  expect groups.sum(group => group.hives) == 100
  groups
    .filter(group => not group.contracts.is_empty())
    .map(group => {
      names = group.contracts.map(id => season.contracts[id].name).join("")
      "{names}: {group.hives} from {season.cohorts[group.cohort].numbers[0].first}"
    })
    .sorted()
}

test "hives count if they stay for the whole bloom, up to its need" {
  expect credits(["A 10 12 50"], ["09 in 1-60", "12 out 1-60"]) == ["A: 50 from 1"]
  expect credits(["A 10 12 50"], ["09 in 1-60", "11 out 1-60"]).is_empty()
  expect credits(["A 10 20 50"], ["09 in 1-30", "10 in 31-60"]) == ["A: 30 from 1"]
}

test "a bloom is due if it begins within days_early" {
  expect credits(["A 18 20 50"], ["14 in 1-60"]) == ["A: 50 from 1"]
  expect credits(["A 19 20 50"], ["14 in 1-60"]).is_empty()
}

test "a bloom that has begun keeps its hives from a more important one that's due" {
  expect credits(["A 16 20 60", "B 15 20 60"], ["14 in 1-60"]) == ["B: 60 from 1"]
}

test "of two that have begun, one that can be covered comes first" {
  expect credits(["A 10 20 61", "B 10 20 50"], ["09 in 1-60"]) == ["A: 10 from 1", "B: 50 from 1"]
}

test "a short bloom doesn't take the only hives that stayed for a long one" {
  expect credits(["A 06 10 40", "B 02 20 40"], ["01 in 1-40", "05 in 41-80", "10 out 41-80"])
    == ["A: 40 from 41", "B: 40 from 1"]
}

test "hives that came for the next bloom get it, though the last one's are still there" {
  expect credits(["A 06 15 40", "B 16 20 40"], ["05 in 1-40", "14 in 41-80"])
    == ["A: 40 from 1", "B: 40 from 41"]
  expect credits(["A 06 15 40", "B 16 20 40"], ["05 in 1-40"]) == ["AB: 40 from 1"]
}

test "evicted hives only count toward a bloom that's over" {
  expect credits(["A 06 15 40", "B 16 20 40"], ["05 in 1-40"], is_evicted: true) == ["A: 40 from 1"]
}

test "hives that have to rest for longer get the bloom that ends later" {
  expect credits(["A 13 13 40", "B 13 20 40"], ["05 in 1-40", "12 in 41-80"], limits: "5,6,3,3")
    == ["A: 40 from 1", "B: 40 from 41"]
}

// Each load stays for some blooms that don't overlap, and every contract needs just the hives that
// stayed for it. It's the night of day 40, and a bloom that begins by day 43 is due.
fn driven_as_planned(seed: u64, bloom_count: Int, most_hives: Int) -> Season {
  var rng = random.new(seed)
  blooms = List
    .filled_by(bloom_count, _ => {
      first = rng.between(2, 43)
      Span { first: march(first), last: march(first + rng.below(20)) }
    })
    .sorted_by(days => days.first)

  var needs = List.filled(blooms.size, 0), moves = List<Text>(), owned = 0
  for _ in 0..rng.between(1, 4 * blooms.size) {
    var stay: Span? = none
    hives = rng.between(1, most_hives)
    for at, days in blooms {
      if (stay is some(so_far) and so_far.last >= days.first) or rng.chance(0.5) { continue }
      stay = Span { first: stay?.first else min(days.first, march(40)) - 1, last: days.last }
      needs[at] += hives
    }

    nights = stay else continue
    numbers = "Home {owned + 1}-{owned + hives}"
    moves.push("{date_text(nights.first)},Flatbed,Home,Grove,{numbers}")
    moves.push("{date_text(nights.last)},Flatbed,Grove,Home,{numbers}")
    owned += hives
  }

  var contracts = List<Text>()
  for at, days in blooms {
    dates = "{date_text(days.first)},{date_text(days.last)}"
    if needs[at] > 0 {
      contracts.push("C{at},Grove,{dates},{needs[at]},{rng.below(100)}")
    }
  }

  Sample {
    yards: "Home,{owned}",
    contracts: contracts.join(";"),
    moves: moves.join(";"),
    from: date_text(march(40)),
  }.season()
}

fn expect_all_covered(season: Season) {
  groups = in_place(season, draft.whole_cohorts(season), Set())
  for id: ContractId, contract in season.contracts {
    expect groups.sum(group => if group.contracts.has(id) { group.hives } else { 0 })
      == contract.hives
  }
}

test "hives that can cover all of an orchard's contracts do" (seed: u64) {
  expect_all_covered(driven_as_planned(seed, each(3, 5, 8), each(1, 100, 10_000_000)))
}

test "so do those of an orchard with as many as README.md allows" {
  set_time_limit(120s)
  for seed in 0..10 { expect_all_covered(driven_as_planned(u64(seed), 30, 1000)) }
}

test "a bloom that's short anyway still gets every hive that it could" {
  contracts: List<Text> = ["A 02 05 40", "B 02 10 40", "C 08 20 30"]
  expect credits(contracts, ["01 in 1-80", "05 out 1-20", "10 out 21-60"])
    == ["A: 20 from 1", "AC: 20 from 61", "B: 40 from 21"]
}

test "and those of one where the first roundings lead nowhere" {
  expect_all_covered(driven_as_planned(156, 22, 10_000_000))
}
