import ./samples { Sample, march }

const home = SiteId(0)
const creek = SiteId(1)
const grove = SiteId(2)
const any_night = Span { first: far_past, last: far_future }

fn season_with(quarantines: Str) -> Season {
  Sample { yards: "Home,9;Creek,9", quarantines }.season()
}

test "a visit closes a site to other yards while either is quarantined" {
  season = season_with("{each("Home", "Creek")},2027-03-12,2027-03-25")
  stays = [Stay { site: grove, nights: Span { first: march(9), last: march(20) } }]
  var occupancy = Occupancy(season)
  occupancy.add(creek, stays, 9)
  occupancy.add(creek, stays, -8)
  expect occupancy.openings(season, creek, grove) == [any_night]
  expect occupancy.openings(season, home, grove)
    == [Span { ..any_night, last: march(10) }, Span { ..any_night, first: march(21) }]
  occupancy.add(creek, stays, -1)
  expect occupancy.openings(season, home, grove) == [any_night]
}

test "a yard takes no visitors until its last quarantine is over" {
  season = season_with("Creek,2027-03-12,2027-03-25;Creek,2027-03-02,2027-03-04")
  expect Occupancy(season).openings(season, home, creek) == [Span { ..any_night, first: march(26) }]
  expect Occupancy(season).openings(season, creek, creek) == [any_night]
}

test "a quarantine with no end closes its yard for good" {
  season = season_with("Creek,2027-03-12,")
  expect Occupancy(season).openings(season, home, creek).is_empty()
}

test "of two yards that meet, it's the quarantined one that ought to leave" {
  season = season_with("Creek,2027-03-12,2027-03-25")
  var occupancy = Occupancy(season)
  for yard in [home, creek] {
    occupancy.add(yard, [Stay { site: grove, nights: any_night }], 9)
  }

  expect occupancy.first_breach(season, creek, grove) == march(11)
  expect occupancy.first_breach(season, home, grove) is none
  expect occupancy.first_clash(season, home, grove, march(25)) == march(25)
  expect occupancy.first_clash(season, home, grove, march(26)) is none
  expect occupancy.first_breach(season, home, creek) == march(11)
}
