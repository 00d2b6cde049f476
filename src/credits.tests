import ./samples { Sample }

// Each contract is its name, days of March and need, in order of priority. Each move is its day,
// whether it's "in" or "out" of Grove, and its hives. It's the night of the 15th.
fn credits(
  contracts: [Text],
  moves: [Text],
  is_evicted: Bool = false,
  limits: Str = "2,6,3,3",
) -> List<Text> {
  season = Sample {
    contracts: contracts
      .map(text => {
        words = text.words().list()
        "{words[0]},Grove,2027-03-{words[1]},2027-03-{words[2]},{words[3]},1"
      })
      .join(";"),
    moves: moves
      .map(text => {
        words = text.words().list()
        way = if words[1] == "in" { "Home,Grove" } else { "Grove,Home" }
        "2027-03-{words[0]},Flatbed,{way},Home {words[2]}"
      })
      .join(";"),
    limits,
    from: "2027-03-15",
  }.season()

  evicted = if is_evicted { Set.of([Party { cohort: CohortId(0) }]) } else { Set<Party>() }
  groups = in_place(season, draft.whole_cohorts(season), evicted)
  expect groups.sum(group => group.hives) == 100
  groups
    .filter(group => not group.contracts.is_empty())
    .map(group => {
      names = group.contracts.map(id => season.contracts[id].name).join("")
      "{names}: {group.hives} from {season.cohorts[group.cohort].numbers[0].first}"
    })
    .sorted()
}

test "hives count if they stay for the whole bloom, up to its need" {
  expect credits(["A 10 12 50"], ["09 in 1-60", "12 out 1-60"]) == ["A: 50 from 1"]
  expect credits(["A 10 12 50"], ["09 in 1-60", "11 out 1-60"]).is_empty()
  expect credits(["A 10 20 50"], ["09 in 1-30", "10 in 31-60"]) == ["A: 30 from 1"]
}

test "a bloom is due if it begins within days_early" {
  expect credits(["A 18 20 50"], ["14 in 1-60"]) == ["A: 50 from 1"]
  expect credits(["A 19 20 50"], ["14 in 1-60"]).is_empty()
}

test "a bloom that has begun keeps its hives from a more important one that's due" {
  expect credits(["A 16 20 60", "B 15 20 60"], ["14 in 1-60"]) == ["B: 60 from 1"]
}

test "of two that have begun, one that can be covered comes first" {
  expect credits(["A 10 20 61", "B 10 20 50"], ["09 in 1-60"]) == ["A: 10 from 1", "B: 50 from 1"]
}

test "a short bloom doesn't take the only hives that stayed for a long one" {
  expect credits(["A 06 10 40", "B 02 20 40"], ["01 in 1-40", "05 in 41-80", "10 out 41-80"])
    == ["A: 40 from 41", "B: 40 from 1"]
}

test "hives that came for the next bloom get it, though the last one's are still there" {
  expect credits(["A 06 15 40", "B 16 20 40"], ["05 in 1-40", "14 in 41-80"])
    == ["A: 40 from 1", "B: 40 from 41"]
  expect credits(["A 06 15 40", "B 16 20 40"], ["05 in 1-40"]) == ["AB: 40 from 1"]
}

test "evicted hives only count toward a bloom that's over" {
  expect credits(["A 06 15 40", "B 16 20 40"], ["05 in 1-40"], is_evicted: true) == ["A: 40 from 1"]
}

test "hives that have to rest for longer get the bloom that ends later" {
  expect credits(["A 13 13 40", "B 13 20 40"], ["05 in 1-40", "12 in 41-80"], limits: "5,6,3,3")
    == ["A: 40 from 1", "B: 40 from 41"]
}
