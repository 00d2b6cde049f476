import ./planner
import ./samples { Sample, march }
import ./worlds { Terrain }

const home = SiteId(0)
const grove = SiteId(1)

// With the sample's truck, each of these takes two hours, and the drive back takes one.
fn outward(hives: Int, first_day: Int = 5, last_day: Int = 5) -> Haul {
  Haul {
    from: home,
    to: grove,
    nights: Span { first: march(first_day), last: march(last_day) },
    yard: home,
    hives,
  }
}

fn Fleet.book_earliest(edit self, season: Season, haul: Haul) -> Ticket {
  offer = @earliest_offer(season, haul) else panic("the test leaves room")
  @book(season, haul, offer)
}

fn Fleet.start_times(self) -> List<Text> { @trips().map(trip => calendar.clock_text(trip.start)) }

test "hives share a run until it's full" {
  season = Sample {}.season()
  var fleet = Fleet(season)
  for hives in [60, 40] { _ = fleet.book_earliest(season, outward(hives)) }
  expect fleet.start_times() == ["20:00"]
  _ = fleet.book_earliest(season, outward(1))
  expect fleet.start_times() == ["20:00", "23:00"]
}

test "a run that would end after dawn waits for the next night" {
  season = Sample {}.season()
  var fleet = Fleet(season)
  for _ in 0..3 { _ = fleet.book_earliest(season, outward(100)) }
  expect fleet.earliest_offer(season, outward(1)) is none
  expect fleet.book_earliest(season, outward(1, 5, 9)).night == march(6)
}

test "no offer is made without a road or a large enough truck" {
  (season, hives) = each((Sample { travel: "" }.season(), 1), (Sample {}.season(), 101))
  expect Fleet(season).earliest_offer(season, outward(hives)) is none
}

test "the nearest truck is chosen" {
  season = Sample {
    yards: "Home,1;Far,0",
    trucks: "A,9,Far,0,0;B,9,Home,0,0",
    travel: "Home,Grove,60;Far,Home,5",
  }.season()

  haul = Haul { ..outward(1), to: SiteId(2) }
  expect Fleet(season).earliest_offer(season, haul)?.truck == TruckId(1)
}

test "a run is dropped with its last hive, and the next one starts sooner" {
  season = Sample {}.season()
  var fleet = Fleet(season)
  out = fleet.book_earliest(season, outward(100))
  back = fleet.book_earliest(season, Haul { ..outward(100), from: grove, to: home })
  fleet.cancel(season, out, 99)
  expect fleet.start_times() == ["20:00", "22:00"]
  fleet.cancel(season, out, 1)
  expect fleet.start_times() == ["20:00"] and fleet.trips() == [fleet.trip_of(back)]
}

test "a truck that's been off the road sets out at dusk, from where it last unloaded" {
  season = Sample { downtime: "Flatbed,2027-03-06,2027-03-08" }.season()
  var fleet = Fleet(season)
  _ = fleet.book_earliest(season, outward(100))
  expect fleet.earliest_offer(season, outward(1, 6, 8)) is none
  expect fleet.book_earliest(season, outward(1, 6, 12)).night == march(9)
  expect fleet.start_times() == ["20:00", "21:00"]
}

// A trip takes six hours, so there's no time for it after the five-hour drive from the other end.
fn far_grove() -> Season {
  Sample { travel: "Home,Grove,300", downtime: "Flatbed,2027-03-06,2027-03-08" }.season()
}

test "no run is offered that would leave the truck too far from its next" {
  season = far_grove()
  var fleet = Fleet(season)
  _ = fleet.book_earliest(season, outward(100, 9, 9))
  expect fleet.earliest_offer(season, outward(1)) is none
}

test "a run is stranded without the one that brings its truck" {
  season = far_grove()
  var fleet = Fleet(season)
  out = fleet.book_earliest(season, outward(100))
  _ = fleet.book_earliest(season, Haul { ..outward(100, 9, 9), from: grove, to: home })
  fleet.cancel(season, out, 100)
  expect fleet.has_stranded_runs(season)

  [gap] = fleet.gaps_to_fill(season, []) else panic("one truck is stranded")
  expect fleet.offer_in(season, outward(100), [], gap)?.night == march(5)
  expect fleet.offer_in(season, outward(101), [], gap) is none
  _ = fleet.book_earliest(season, outward(100, 4, 4))
  expect not fleet.has_stranded_runs(season) and fleet.start_times() == ["20:00", "20:00"]
}

test "a truck can call at both ends of any haul that has an offer" (terrain: Terrain, seed: u64) {
  season = worlds.draw(terrain, seed).sample().season()
  fleet = planner.plan(season).fleet
  yard = SiteId(each(0..worlds.yard_count))
  for from: SiteId, _ in season.sites {
    for to: SiteId, _ in season.sites {
      for night in 0..worlds.last_night {
        haul = Haul { from, to, nights: Span.only(night), yard, hives: 1 + night % 3 }
        if from == to or fleet.earliest_offer(season, haul) is none { continue }
        expect [from, to].all(site => fleet.can_call(season, Haul { ..haul, from: site, to: site }))
      }
    }
  }
}
