// Everything that the beekeeper has said about one season.
import csv
import ./calendar { Hours, Span, far_past }
import ./roads { Roads }

// Any number in the input. The limit only keeps sums from overflowing.
pub type Count = Int where 0 <= it <= 1_000_000_000
pub type PositiveCount = Int where 1 <= it <= 1_000_000_000

pub type SiteId = index of Season.sites
pub type TruckId = index of Season.trucks
pub type ContractId = index of Season.contracts
pub type CohortId = index of Season.cohorts

pub type SiteKind = yard | orchard

pub data Site {
  name: Text,
  kind: SiteKind,
  hives: Count = 0,              // how many start the season here, and so are "from" this yard
  quarantines: List<Span> = [],  // the days of each
}

// A place in travel.csv that's neither a yard nor an orchard, as it first appears there.
// `neighbors` are the places that rows join it to, by their numbers in `Season.roads`.
pub data Junction { name: Text, line: Int, neighbors: Set<Int> = Set() }

// No trip can pass through a dead end, so its name may be a misspelling.
pub fn Junction.is_dead_end(self) -> Bool { @neighbors.size == 1 }

pub data Truck {
  name: Text,
  capacity: PositiveCount,
  base: SiteId,
  load_minutes: Count,
  unload_minutes: Count,
  downtime: List<Span> = [],  // its nights off the road, in order, with working nights between them
}

pub data Contract { name: Text, orchard: SiteId, days: Span, hives: PositiveCount }

pub data Limits {
  rest_nights: Count,  // whole nights that a hive stays put between two moves
  max_moves: Count,    // trips for one hive in the season
  days_early: Count,   // days that a hive may stand in an orchard before the bloom
  days_late: Count,    // and after it
}

pub Limits is csv.Csv

// Such as Home 1-20. A yard's hives are numbered from 1.
pub data HiveRange { yard: SiteId, first: Int, last: Int }

// A row of moves.csv. Its hives are in order of yard and number.
pub data Shipment { night: Int, truck: TruckId, from: SiteId, to: SiteId, hives: List<HiveRange> }

// One of a hive's moves in moves.csv.
pub data Move { night: Int, to: SiteId }

// Hives of one yard with the same past. No load that was driven splits any of the ranges.
pub data Cohort { yard: SiteId, numbers: List<HiveRange>, past: List<Move> }

pub fn Cohort.hives(self) -> Int { @numbers.sum(range => range.last - range.first + 1) }

// Where moves.csv leaves them, and the night on which they came there.
pub fn Cohort.site(self) -> SiteId { @past.last()?.to else @yard }
pub fn Cohort.since(self) -> Int { @past.last()?.night else far_past }

// The first night on which their past lets them move again.
pub fn Cohort.rested_on(self, rest_nights: Int) -> Int {
  if @past.last() is some(move) { move.night + rest_nights + 1 } else { far_past }
}

// Whether they stand in the contract's orchard, and came before its bloom.
pub fn Cohort.is_in_place_for(self, contract: Contract) -> Bool {
  @site() == contract.orchard and @since() < contract.days.first
}

pub data Season {
  sites: List<Site>,
  junctions: List<Junction>,  // `roads` numbers these after the sites
  roads: Roads,
  trucks: List<Truck>,
  contracts: List<Contract>,  // the most important first
  hours: List<Hours>,         // in order of date, with no gaps
  limits: Limits,
  from_night: Int,         // the `--from` night, or else `far_past`
  driven: List<Shipment>,  // the loads before that night, in the order that they count
  cohorts: List<Cohort>,   // what those loads did with each hive
}

pub fn Season.drive_minutes(self, from: SiteId, to: SiteId) -> Int? {
  @roads.minutes(Int(from), Int(to))
}

// The first night on which a trip can be planned.
pub fn Season.first_night(self) -> Int { max(@hours[0].nights.first, @from_night) }

// Dusk on that night, when the trucks may set out.
pub fn Season.first_minute(self) -> Int {
  night = @first_night()
  hours = @hours.first_where(each => each.nights.has(night)) else panic("the hours have no gaps")
  hours.dusk_on(night)
}

// Whether the bloom has begun, or is due within days_early.
pub fn Season.is_at_hand(self, contract: Contract) -> Bool {
  contract.days.first - @limits.days_early <= @from_night
}

// No new trip can bring hives in time for a bloom that has begun.
pub fn Season.has_begun(self, contract: Contract) -> Bool { contract.days.first <= @from_night }

// Where the truck sets out from.
pub fn Season.start_of(self, truck: TruckId) -> SiteId {
  @driven.last_where(load => load.truck == truck)?.to else @trucks[truck].base
}

// The time from the start of loading to the end of unloading.
pub fn Truck.trip_minutes(self, drive_minutes: Int) -> Int {
  @load_minutes + drive_minutes + @unload_minutes
}

// The nights on which this contract's hives may be in its orchard.
pub fn Season.welcome_nights(self, contract: Contract) -> Span {
  bloom = contract.days.touching_nights()
  Span { first: bloom.first - @limits.days_early, last: bloom.last + @limits.days_late }
}

pub fn Site.is_quarantined_on(self, nights: Span) -> Bool {
  @quarantines.any(days => days.touching_nights().overlaps(nights))
}

// The night after the latest quarantine that has stopped binding by this one, or else `far_past`.
// Quarantines with no night between them count as one.
pub fn Site.cleared_by(self, night: Int) -> Int {
  binding = calendar.merged(@quarantines.map(days => days.touching_nights()))
  binding.last_where(nights => nights.last < night).map(nights => nights.last + 1) else far_past
}

// Hives that may share a site or a truck.
pub type Pool = quarantined(yard: SiteId) | healthy

// The pool that this yard's hives keep to, if they're to be with others on all these nights.
pub fn Season.pool_of(self, yard: SiteId, nights: Span) -> Pool {
  if @sites[yard].is_quarantined_on(nights) { :quarantined(yard) } else { :healthy }
}

pub fn Season.contract_ids(self) -> List<ContractId> {
  List.filled_by(@contracts.size, at => ContractId(at))
}

pub fn Season.hive_count(self) -> Int { @sites.sum(site => Int(site.hives)) }

// The name of a site or a junction, by its number in `roads`.
pub fn Season.place_name(self, place: Int) -> Text {
  if place < @sites.size { @sites[place].name } else { @junctions[place - @sites.size].name }
}
