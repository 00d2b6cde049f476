// Follows each hive through the loads that were driven.
import ./season { Cohort, HiveRange, Move, Shipment, Site, SiteId }

// The load numbered `row` can't have been driven.
pub data ImpossibleLoad { row: Size, message: Text }

// Hives that no load splits, and their moves so far.
data Track { numbers: HiveRange, past: List<Move> = [] }

// Every hive is in one cohort. They're in order of yard, and then of their lowest number.
pub fn cohorts(sites: [Site], driven: [Shipment]) -> List<Cohort> {
  var tracks = tracks_by_yard(sites, driven)
  for row, load in driven {
    for range in load.hives {
      edit of_yard = tracks[range.yard]
      first = of_yard.partition_point(track => track.numbers.first < range.first)
      end = of_yard.partition_point(track => track.numbers.first <= range.last)
      for edit track in of_yard[first..end] {
        if track.objection(sites, load) is some(message) { fail ImpossibleLoad { row, message } }
        track.past.push(Move { night: load.night, to: load.to })
      }
    }
  }

  var alike = Map<(SiteId, List<Move>), List<HiveRange>>()
  for of_yard in tracks.items {
    for track in of_yard {
      alike.get_or_insert((track.numbers.yard, track.past), []).push(track.numbers)
    }
  }

  alike.map((key, numbers) => Cohort { yard: key.0, numbers, past: key.1 })
}

// Cuts each yard's numbers wherever a load's begin or end.
fn tracks_by_yard(sites: [Site], driven: [Shipment]) -> SideTable<SiteId, List<Track>> {
  var cuts = SideTable<SiteId, List<Int>>.filled_by(sites, site => [1, site.hives + 1])
  for load in driven {
    for range in load.hives { cuts[range.yard] += [range.first, range.last + 1] }
  }

  var tracks = SideTable<SiteId, List<Track>>.filled(sites, [])
  for at, numbers in cuts.items {
    yard = SiteId(at)
    var firsts = numbers.sorted()
    firsts.dedup()
    for before, next in firsts[1..] {
      tracks[yard].push(Track {
        numbers: HiveRange { yard, first: firsts[before], last: next - 1 },
      })
    }
  }

  tracks
}

// Why these hives can't have been on this load.
fn Track.objection(self, sites: [Site], load: Shipment) -> Text? {
  site = @past.last()?.to else @numbers.yard
  is_second_move = @past.last()?.night == load.night
  if site == load.from and not is_second_move { return none }
  hive = "{sites[Int(@numbers.yard)].name} {@numbers.first}"
  if is_second_move { return "{hive} moves twice in one night" }
  "{hive} is at {sites[Int(site)].name}, not at {sites[Int(load.from)].name}"
}
