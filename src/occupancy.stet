// Whose hives stand where, while a plan is being made, and so where quarantines let others go.
import ./calendar { Span, far_future, far_past }
import ./plan { Stay }
import ./season { Season, SiteId }

data Visit { yard: SiteId, nights: Span }

// For each site, the number of hives on each visit.
pub type Occupancy { visits: SideTable<SiteId, Map<Visit, Int>> }

pub fn Occupancy.new(season: Season) -> Occupancy {
  Occupancy { visits: SideTable<SiteId, Map<Visit, Int>>.filled(season.sites, Map()) }
}

// A negative number of hives takes them away again.
pub fn Occupancy.add(edit self, yard: SiteId, stays: [Stay], hives: Int) {
  for stay in stays {
    visit = Visit { yard, nights: stay.nights }
    edit visits = @visits[stay.site]
    visits.get_or_insert(visit, 0) += hives
    if visits.get(visit) == 0 { _ = visits.swap_remove(visit) }
  }
}

// The runs of nights on which hives from `yard` may be at `site`, in order.
pub fn Occupancy.openings(self, season: Season, yard: SiteId, site: SiteId) -> List<Span> {
  var closed = List<Span>()
  if site != yard {
    // Visitors stay away before a quarantine too, since they'd then have come from that yard.
    for days in season.sites[site].quarantines { closed.push(Span { ..days, first: far_past }) }
  }

  for visit, _ in @visits[site] {
    if visit.yard == yard { continue }
    for owner in [yard, visit.yard] {
      for days in season.sites[owner].quarantines {
        nights = visit.nights.intersect(days.touching_nights())
        if not nights.is_empty() { closed.push(nights) }
      }
    }
  }

  gaps_between(closed)
}

fn gaps_between(take closed: List<Span>) -> List<Span> {
  closed.sort_by(nights => nights.first)
  var gaps = List<Span>(), first = far_past
  for nights in closed {
    if first < nights.first { gaps.push(Span { first, last: nights.first - 1 }) }
    first = max(first, nights.last + 1)
  }

  if first <= far_future { gaps.push(Span { first, last: far_future }) }
  gaps
}
