// What the trucks and the hives do in a season.
import ./calendar { Span, far_future, far_past }
import ./season { ContractId, HiveRange, Move, PositiveCount, SiteId, TruckId }

// One load. Loading begins at the minute `start`, and unloading is over at `end`.
pub data Trip { truck: TruckId, from: SiteId, to: SiteId, night: Int, start: Int, end: Int }

// Hives of one yard that stay together all season. A yard's hives are numbered from 1.
pub data Lot {
  yard: SiteId,
  first_hive: PositiveCount,
  count: PositiveCount,
  trips: List<Trip>,
  contracts: List<ContractId>,
  past: List<Move> = [],  // its moves in moves.csv, which come before its trips
}

// The trips are in the order that they start.
pub data Plan { trips: List<Trip>, lots: List<Lot> }

// `nights` includes the night of arrival and the night of departure.
pub data Stay { site: SiteId, nights: Span }

pub fn Lot.last_hive(self) -> Int { @first_hive + @count - 1 }

pub fn Lot.numbers(self) -> HiveRange {
  HiveRange { yard: @yard, first: @first_hive, last: @last_hive() }
}

// Where the lot stands after its past and this many of its trips.
pub fn Lot.stay(self, trips_done: Size) -> Stay {
  require trips_done <= @trips.size

  last = if trips_done == @trips.size { far_future } else { @trips[trips_done].night }
  if trips_done == 0 { return @stay_after_moves(@past.size, last) }
  arrival = @trips[trips_done - 1]
  Stay { site: arrival.to, nights: Span { first: arrival.night, last } }
}

// The stay that one of its past moves ended.
pub fn Lot.stay_before(self, move: Size) -> Stay {
  require move < @past.size

  @stay_after_moves(move, @past[move].night)
}

fn Lot.stay_after_moves(self, moves: Size, last: Int) -> Stay {
  require moves <= @past.size

  site = if moves == 0 { @yard } else { @past[moves - 1].to }
  first = if moves == 0 { far_past } else { @past[moves - 1].night }
  Stay { site, nights: Span { first, last } }
}

pub fn Plan.hives_on(self, trip: Trip) -> Int {
  @lots.sum(lot => if lot.trips.has(trip) { Int(lot.count) } else { 0 })
}

pub fn Plan.hives_for(self, contract: ContractId) -> Int {
  @lots.sum(lot => if lot.contracts.has(contract) { Int(lot.count) } else { 0 })
}
