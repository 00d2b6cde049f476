// Reads moves.csv, the loads that were driven.
part of input

// Only the night is looked at until the row is known to count.
data MoveRow { night: time.Date, truck: Text, from: Text, to: Text, hives: Text }

MoveRow is csv.Csv

data NumberedRow { line: Int, cells: MoveRow }

// The position of each name, by its key.
data Names { sites: Map<Text, Size>, trucks: Map<Text, Size>, most_commas: Size }

fn move_error(line: Int, message: Str) -> InputError {
  InputError { sheet: :moves, message: "line {line}: {message}" }
}

// The rows that count, in order of night and then of line.
fn read_move_rows(text: Str, from_night: Int) -> List<NumberedRow> {
  var rows = List<NumberedRow>()
  each_row_and_line<MoveRow>(:moves, text, (cells, line) => {
    if cells.night.day_number() < from_night { rows.push(NumberedRow { line, cells }) }
  })

  rows.sorted_by(row => row.cells.night)
}

// A junction where hives were loaded or unloaded is an orchard whose contract fell through. Returns
// whether there were any.
fn add_former_orchards(rows: [NumberedRow], junctions: [Junction], edit sites: List<Site>) -> Bool {
  var named = Set<Text>()
  for row in rows {
    named.add(unicode.name_key(row.cells.from))
    named.add(unicode.name_key(row.cells.to))
  }

  orchards = junctions.filter(junction => named.has(unicode.name_key(junction.name)))
  for orchard in orchards { sites.push(Site { name: orchard.name, kind: :orchard }) }
  not orchards.is_empty()
}

fn read_shipments(rows: [NumberedRow], sites: [Site], trucks: [Truck]) -> List<Shipment> {
  var names = Names { sites: Map(), trucks: Map(), most_commas: 0 }
  for at, truck in trucks { names.trucks[unicode.name_key(truck.name)] = at }
  for at, site in sites {
    names.sites[unicode.name_key(site.name)] = at
    names.most_commas = max(names.most_commas, site.name.count(","))
  }

  rows.map(row => names.shipment(sites, row.cells) catch e { fail move_error(row.line, e.message) })
}

fn Names.shipment(self, sites: [Site], row: MoveRow) -> Shipment {
  for (column, cell) in [("truck", row.truck[..]), ("from", row.from[..]), ("to", row.to[..])] {
    if not is_name(cell) {
      fail RowError { message: "{column}: must be a name, with no control characters" }
    }
  }

  truck = @trucks.get(unicode.name_key(row.truck))
    else fail RowError { message: "{row.truck} isn't in trucks.csv" }
  (from, to) = (@place(row.from), @place(row.to))
  if from == to { fail RowError { message: "from and to are the same place" } }
  hives = @hive_ranges(sites, row.hives).sorted_by(range => (Int(range.yard), range.first))
  Shipment { night: row.night.day_number(), truck: TruckId(truck), from, to, hives }
}

fn Names.place(self, name: Str) -> SiteId {
  at = @sites.get(unicode.name_key(name))
    else fail RowError { message: "{name} isn't in yards.csv, contracts.csv or travel.csv" }
  SiteId(at)
}

// Reads "Home 1-20, Creek 7". A yard's name may have commas too, so the longest that fits is taken.
fn Names.hive_ranges(self, sites: [Site], text: Str) -> List<HiveRange> {
  pieces = text.split(',').list()
  var ranges = List<HiveRange>(), done = 0
  while done < pieces.size {
    var end = min(done + 1 + @most_commas, pieces.size)
    while end > done + 1 and not @begins_with_a_site(pieces[done..end].join(",")) { end -= 1 }
    ranges.push(@hive_range(sites, pieces[done..end].join(",")))
    done = end
  }

  ranges
}

fn Names.begins_with_a_site(self, text: Str) -> Bool {
  @sites.has(unicode.name_key(text.trim().cut_last(' ').0))
}

fn Names.hive_range(self, sites: [Site], text: Str) -> HiveRange {
  (name, first, last) = split_range(text)
    else fail RowError { message: "hives: must be yards and numbers, such as Home 1-20, Creek 7" }
  yard = @sites.get(unicode.name_key(name)) else sites.size
  if sites.get(yard)?.kind != :yard { fail RowError { message: "{name} isn't in yards.csv" } }
  for hive in [first, last] {
    if not 1 <= hive <= sites[yard].hives { fail RowError { message: "{name} has no hive {hive}" } }
  }

  HiveRange { yard: SiteId(yard), first, last }
}

// Reads "Home 1-20" or "Creek 7".
fn split_range(text: Str) -> (Text, Int, Int)? {
  (name, some(numbers)) = text.trim().cut_last(' ') else return none
  (low, high) = numbers.cut('-')
  first = try Size.of(try low.parse_digits(10))
  last = try Size.of(try (high else low).parse_digits(10))
  if is_name(name) and first <= last { (name.trim(), first, last) } else { none }
}
