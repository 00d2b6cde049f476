// Turns the text of a season's CSV files into a Season, or says what's wrong and where.
part moves

import csv
import time
import unicode
import ./calendar { Hours, NightTime, Span, far_future, far_past }
import ./history
import ./roads { Road, Roads }
import ./season {
  Contract, Count, HiveRange, Junction, Limits, PositiveCount, Season, Shipment, Site, SiteId,
  Truck, TruckId,
}

// Each of these is a file, such as yards.csv.
pub type Sheet =
  | yards
  | quarantines
  | contracts
  | trucks
  | downtime
  | travel
  | nights
  | limits
  | moves

pub fn Sheet.file_name(self) -> Text { "{@name}.csv" }

// downtime.csv is optional, and this stands in for it.
pub const no_downtime = "truck,first_night,last_night"

pub data InputError { sheet: Sheet, message: Text }

// A mistake in the row that's being read.
data RowError { message: Text }

type Name = Text where is_name(it), "must be a name, with no control characters"

fn is_name(text: Str) -> Bool {
  not unicode.trim(text).is_empty() and not text.char_list().any(char => char.is_unsafe_to_print())
}

data YardRow { yard: Name, hives: Count }
data QuarantineRow { yard: Name, first_day: time.Date, last_day: time.Date? }
data DowntimeRow { truck: Name, first_night: time.Date, last_night: time.Date? }
data TravelRow { from: Name, to: Name, minutes: PositiveCount }
data NightRow { from: time.Date, dusk: Text, dawn: Text }

data ContractRow {
  contract: Name,
  orchard: Name,
  first_day: time.Date,
  last_day: time.Date,
  hives: PositiveCount,
  priority: Count,
}

data TruckRow {
  truck: Name,
  capacity: PositiveCount,
  base: Name,
  load_minutes: Count,
  unload_minutes: Count,
}

YardRow is csv.Csv
QuarantineRow is csv.Csv
DowntimeRow is csv.Csv
TravelRow is csv.Csv
NightRow is csv.Csv
ContractRow is csv.Csv
TruckRow is csv.Csv

// moves.csv is only read if there's a night to replan from.
pub fn read_season<E>(text_of: fn(Sheet) -> Text fails E, from: Int? = none) -> Season {
  var sites = read_yards(text_of(:yards))
  read_quarantines(text_of(:quarantines), edit sites)
  contracts = read_contracts(text_of(:contracts), edit sites)
  var trucks = read_trucks(text_of(:trucks), sites)
  read_downtime(text_of(:downtime), edit trucks)
  travel = text_of(:travel)
  var network = read_travel(travel, sites)
  hours = read_nights(text_of(:nights))
  limits = read_limits(text_of(:limits))
  rows = if from is some(night) { read_move_rows(text_of(:moves), night) } else { [] }

  // Sites are numbered before junctions, so the roads change with them.
  if add_former_orchards(rows, network.1, edit sites) { network = read_travel(travel, sites) }
  (roads, junctions) = network
  driven = read_shipments(rows, sites, trucks)
  cohorts = history.cohorts(sites, driven) catch e { fail move_error(rows[e.row].line, e.message) }

  from_night = from else far_past
  Season { sites, junctions, roads, trucks, contracts, hours, limits, from_night, driven, cohorts }
}

fn each_row<Row: csv.Csv + Owned>(sheet: Sheet, text: Str, handle: fn(Row) fails RowError) {
  each_row_and_line<Row>(sheet, text, (row, _) => handle(row))
}

fn each_row_and_line<Row: csv.Csv + Owned>(
  sheet: Sheet,
  text: Str,
  handle: fn(Row, Int) fails RowError,
) {
  for at, line in text.lines() {
    mistake = why_not_a_row(line) else continue
    fail InputError { sheet, message: "line {at + 1}: {mistake}" }
  }

  {
    var reader = csv.named_reader(text, ',')
    reader.rename_columns(name => name.trim().lower_ascii())
    for column in csv.column_names<Row>() {
      if not reader.names.has(column) {
        fail InputError { sheet, message: "the first line needs a column named {column}" }
      }
    }

    while reader.next() {
      if reader.row.all(cell => cell.is_blank()) { continue }
      row = reader.decode<Row>(csv.RecordOptions { trim_cells: true }) catch e {
        fail InputError { sheet, message: "line {e.line}: {e.column}: {e.message}" }
      }

      handle(row, reader.line) catch e {
        fail InputError { sheet, message: "line {reader.line}: {e.message}" }
      }
    }
  } catch csv.ParseError(e) {
    fail InputError { sheet, message: "line {e.line}: {e.kind.message()}" }
  }
}

// CSV lets a cell in quotes span lines, but then two ditto marks would swallow the rows between
// them. A CR ends a line too, in some editors.
fn why_not_a_row(line: Str) -> Text? {
  spans_lines: Text = "a cell in quotes must end on the line where it begins"
  rows = csv.rows(line, ',') catch e {
    return if e.kind is :unclosed_quote { spans_lines } else { "{e.kind.message()}" }
  }

  if rows.any(row => row.any(cell => cell.has('\r'))) { spans_lines } else { none }
}

fn add_unique_name(edit taken: Set<Text>, name: Str) {
  if not taken.add(unicode.name_key(name)) { fail RowError { message: "{name} is listed twice" } }
}

fn find_site(sites: [Site], name: Str) -> Size? {
  key = unicode.name_key(name)
  sites.find_where(site => unicode.name_key(site.name) == key)
}

fn find_yard(sites: [Site], name: Str) -> Size {
  if find_site(sites, name) is some(at) and sites[at].kind is :yard { return at }
  fail RowError { message: "{name} isn't in yards.csv" }
}

// `unit` is "day" or "night", as in the names of the two columns.
fn span_of(unit: Str, first_date: time.Date, last_date: time.Date?) -> Span {
  last = if last_date is some(date) { Int(date.day_number()) } else { far_future }
  span = Span { first: first_date.day_number(), last }
  if span.is_empty() {
    fail RowError { message: "last_{unit} is before first_{unit}" }
  }

  span
}

fn read_yards(text: Str) -> List<Site> {
  var yards = List<Site>(), names = Set<Text>()
  each_row<YardRow>(:yards, text, row => {
    add_unique_name(edit names, row.yard)
    yards.push(Site { name: row.yard, kind: :yard, hives: row.hives })
  })

  yards
}

fn read_quarantines(text: Str, edit sites: List<Site>) {
  each_row<QuarantineRow>(:quarantines, text, row => {
    yard = find_yard(sites, row.yard)
    sites[yard].quarantines.push(span_of("day", row.first_day, row.last_day))
  })
}

// Adds each new orchard to `sites`.
fn read_contracts(text: Str, edit sites: List<Site>) -> List<Contract> {
  var ranked = List<(Int, Contract)>(), names = Set<Text>()
  each_row<ContractRow>(:contracts, text, row => {
    add_unique_name(edit names, row.contract)
    at = find_site(sites, row.orchard) else sites.size
    if at == sites.size { sites.push(Site { name: row.orchard, kind: :orchard }) }
    if sites[at].kind is :yard {
      fail RowError { message: "{row.orchard} is a yard, not an orchard" }
    }

    days = span_of("day", row.first_day, row.last_day)
    contract = Contract { name: row.contract, orchard: SiteId(at), days, hives: row.hives }
    ranked.push((row.priority, contract))
  })

  ranked.sort_by(((priority, _)) => priority)
  ranked.map(((_, contract)) => contract)
}

fn read_trucks(text: Str, sites: [Site]) -> List<Truck> {
  var trucks = List<Truck>(), names = Set<Text>()
  each_row<TruckRow>(:trucks, text, row => {
    add_unique_name(edit names, row.truck)
    trucks.push(Truck {
      name: row.truck,
      capacity: row.capacity,
      base: SiteId(find_yard(sites, row.base)),
      load_minutes: row.load_minutes,
      unload_minutes: row.unload_minutes,
    })
  })

  trucks
}

fn read_downtime(text: Str, edit trucks: List<Truck>) {
  keys = trucks.map(truck => unicode.name_key(truck.name))
  each_row<DowntimeRow>(:downtime, text, row => {
    truck = keys.find(unicode.name_key(row.truck))
      else fail RowError { message: "{row.truck} isn't in trucks.csv" }
    trucks[truck].downtime.push(span_of("night", row.first_night, row.last_night))
  })

  for edit truck in trucks { truck.downtime = calendar.merged(truck.downtime) }
}

// Also returns the names that are neither yards nor orchards, which are junctions.
fn read_travel(text: Str, sites: [Site]) -> (Roads, List<Junction>) {
  var places = Map<Text, Int>(), junctions = List<Junction>()
  for at, site in sites { places[unicode.name_key(site.name)] = at }

  var listed = List<Road>(), directions = Set<(Int, Int)>()
  each_row_and_line<TravelRow>(:travel, text, (row, line) => {
    from = number_place(row.from, line, edit places, edit junctions)
    to = number_place(row.to, line, edit places, edit junctions)
    if from == to { fail RowError { message: "from and to are the same place" } }
    if not directions.add((from, to)) {
      fail RowError { message: "{row.from} to {row.to} is listed twice" }
    }

    listed.push(Road { from, to, minutes: u32(row.minutes) })
    for (place, neighbor) in [(from, to), (to, from)] {
      if place >= sites.size { junctions[place - sites.size].neighbors.add(neighbor) }
    }
  })

  (Roads(sites.size, places.size, listed), junctions)
}

fn number_place(
  name: Str,
  line: Int,
  edit places: Map<Text, Int>,
  edit junctions: List<Junction>,
) -> Int {
  unused = places.size
  number = places.get_or_insert(unicode.name_key(name), unused)
  if number == unused { junctions.push(Junction { name, line }) }
  number
}

fn read_nights(text: Str) -> List<Hours> {
  var schedule = List<Hours>()
  each_row<NightRow>(:nights, text, row => {
    first = row.from.day_number()
    dusk = night_time("dusk", row.dusk)
    dawn = night_time("dawn", row.dawn)
    if dawn <= dusk {
      fail RowError { message: "dusk must come before dawn, between one noon and the next" }
    }

    if edit schedule.last() is some(earlier) {
      if first <= earlier.nights.first {
        fail RowError { message: "each date must be later than the one above it" }
      }

      earlier.nights.last = first - 1
    }

    schedule.push(Hours { nights: Span { first, last: calendar.last_writable_day }, dusk, dawn })
  })

  if schedule.is_empty() {
    fail InputError { sheet: :nights, message: "it needs at least one row" }
  }

  schedule
}

fn night_time(column: Str, text: Str) -> NightTime {
  calendar.parse_night_time(text)
    else fail RowError { message: "{column}: must be a 24-hour time, such as 20:30" }
}

fn read_limits(text: Str) -> Limits {
  var rows = List<Limits>()
  each_row<Limits>(:limits, text, row => rows.push(row))
  [limits] = rows else fail InputError { sheet: :limits, message: "it needs exactly one row" }
  limits
}
