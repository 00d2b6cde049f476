// Whose hives stand where, while a plan is being made, and so where quarantines let others go.
import ./calendar { Span, far_future, far_past }
import ./plan { Stay }
import ./season { Season, SiteId }

data Visit { yard: SiteId, nights: Span }

// For each site, the number of hives on each visit.
pub type Occupancy { visits: SideTable<SiteId, Map<Visit, Int>> }

pub fn Occupancy.new(season: Season) -> Occupancy {
  Occupancy { visits: SideTable<SiteId, Map<Visit, Int>>.filled(season.sites, Map()) }
}

// A negative number of hives takes them away again.
pub fn Occupancy.add(edit self, yard: SiteId, stays: [Stay], hives: Int) {
  for stay in stays {
    visit = Visit { yard, nights: stay.nights }
    edit visits = @visits[stay.site]
    visits.get_or_insert(visit, 0) += hives
    if visits.get(visit) == 0 { _ = visits.swap_remove(visit) }
  }
}

// The runs of nights on which hives from `yard` may be at `site`, in order.
pub fn Occupancy.openings(self, season: Season, yard: SiteId, site: SiteId) -> List<Span> {
  var closed = @meetings(season, yard, site, heeds_others: true)
  if site != yard {
    // Visitors stay away before a quarantine too, since they'd then have come from that yard.
    for days in season.sites[site].quarantines { closed.push(Span { ..days, first: far_past }) }
  }

  gaps_between(closed)
}

// The first night since `from` on which hives that are already at `site` would break a quarantine
// by staying.
pub fn Occupancy.first_clash(self, season: Season, yard: SiteId, site: SiteId, from: Int) -> Int? {
  closed = @meetings(season, yard, site, heeds_others: true) + trespasses(season, yard, site)
  first_night_in(closed, from)
}

// The same, but from the plan's first night, and only if it's these hives that ought to leave. In
// an orchard, they needn't for a quarantine that has stopped binding by the night `over_by`.
pub fn Occupancy.first_breach(
  self,
  season: Season,
  yard: SiteId,
  site: SiteId,
  over_by: Int = far_past,
) -> Int? {
  if site == yard { return none }
  closed = @meetings(season, yard, site, heeds_others: false) + trespasses(season, yard, site)
  if closed.is_empty() or season.sites[site].kind is :yard {
    return first_night_in(closed, season.from_night)
  }

  first_night_in(closed, max(season.from_night, season.sites[yard].cleared_by(over_by)))
}

// The nights when another yard's hives are at the site, and `yard` is quarantined. With
// `heeds_others`, so are those when the other yard is.
fn Occupancy.meetings(
  self,
  season: Season,
  yard: SiteId,
  site: SiteId,
  heeds_others: Bool,
) -> List<Span> {
  var found = List<Span>()
  for visit, _ in @visits[site] {
    if visit.yard == yard { continue }
    for owner in [yard, visit.yard] {
      if owner != yard and not heeds_others { continue }
      for days in season.sites[owner].quarantines {
        nights = visit.nights.intersect(days.touching_nights())
        if not nights.is_empty() { found.push(nights) }
      }
    }
  }

  found
}

// The nights when the site is another yard, and is quarantined.
fn trespasses(season: Season, yard: SiteId, site: SiteId) -> List<Span> {
  if site == yard {
    []
  } else {
    season.sites[site].quarantines.map(days => days.touching_nights())
  }
}

fn first_night_in(closed: [Span], from: Int) -> Int? {
  closed.filter(nights => nights.last >= from).map(nights => max(nights.first, from)).min()
}

fn gaps_between(take closed: List<Span>) -> List<Span> {
  closed.sort_by(nights => nights.first)
  var gaps = List<Span>(), first = far_past
  for nights in closed {
    if first < nights.first { gaps.push(Span { first, last: nights.first - 1 }) }
    first = max(first, nights.last + 1)
  }

  if first <= far_future { gaps.push(Span { first, last: far_future }) }
  gaps
}
