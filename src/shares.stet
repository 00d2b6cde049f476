// Works out which of an orchard's hives could count toward which of its contracts, all at once.
//
// Stays are of one kind if they span the same blooms. All that matters is how many hives of each
// kind each contract takes, and that no kind is overdrawn on any day.
import ./packing { Cap }
import ./season { ContractId, Season }

// `kind` lists the blooms that these hives stayed for.
pub data Share { contract: ContractId, kind: List<ContractId>, hives: Int }

// Shares that meet every need, given how many hives there are of each kind. The needs, each kind
// and the shares are in order of date.
pub fn find(
  season: Season,
  needs: Map<ContractId, Int>,
  supply: Map<List<ContractId>, Int>,
) -> List<Share>? {
  kinds = supply.keys()
  var positions = Map<(ContractId, Size), Size>(), caps = List<Cap>()
  for contract, need in needs {
    var own = List<Size>()
    for at, kind in kinds {
      if not kind.has(contract) { continue }
      own.push(positions.size)
      positions[(contract, at)] = positions.size
    }

    caps.push(Cap { positions: own, most: need })
  }

  for at, hives in supply.values() {
    for rivals in busiest_days(season, kinds[at]) {
      caps.push(Cap { positions: rivals.filter_map(id => positions.get((id, at))), most: hives })
    }
  }

  counts = try packing.fill(positions.size, caps, needs.values().sum())
  positions
    .map((key, position) => Share { contract: key.0, kind: kinds[key.1], hives: counts[position] })
    .filter(share => share.hives > 0)
}

// The blooms that are on together, just before one of them ends. `contracts` are in order of date.
fn busiest_days(season: Season, contracts: [ContractId]) -> List<List<ContractId>> {
  var found = List<List<ContractId>>(), in_bloom = List<ContractId>()
  for id in contracts {
    days = season.contracts[id].days
    still_on = in_bloom.filter(other => season.contracts[other].days.overlaps(days))
    if still_on.size < in_bloom.size { found.push(in_bloom) }
    in_bloom = still_on + [id]
  }

  found + [in_bloom]
}
