// Finds whole numbers that add up to a goal, when some sets of them have caps on their sums.
//
// It's a small integer program. The simplex method solves it in fractions, and where those aren't
// whole, it tries rounding one of them each way.
import random

// The numbers at these positions add up to no more than `most`.
pub data Cap { positions: List<Size>, most: Int }

// It gives up after going over this many entries of its tableaus. That's a count and not a time, so
// that the same files always give the same plan.
const effort = 2_000_000_000

// Anything smaller is a rounding error.
const noise = 1e-7

// `budget` is what's left of the effort, and `branches` how many more this try may look at.
data Search { size: Size, rng: random.Rng, budget: Int, branches: Int = 0 }

// Returns `size` numbers, none of them negative. Each has to be under some cap.
//
// A bad choice of rounding can lead to a search that only edges along by ones. So a try that takes
// too long is dropped for a longer one with other choices.
pub fn fill(size: Size, caps: [Cap], goal: Int) -> List<Int>? {
  var search = Search { size, rng: random.new(0), budget: effort }, branches = 16
  loop {
    search.branches = branches
    found = search.branch(caps, goal)
    if found is not none or search.branches >= 0 or search.budget < 0 { return found }
    branches += branches / 4
  }
}

fn Search.branch(edit self, caps: [Cap], goal: Int) -> List<Int>? {
  @branches -= 1
  if @branches < 0 or caps.any(cap => cap.most < 0) { return none }
  fractions = try @greatest_fractions(caps)
  if fractions.sum() < F64(goal) - 0.01 { return none }
  rounded = fractions.map(fraction => whole(fraction.round()))
  if is_answer(rounded, caps, goal) { return rounded }

  at = try fractions.find_max_by(fraction => (fraction - fraction.round()).abs())
  below = whole(fractions[at].floor())

  // To make a number at least `below + 1`, set that much aside and look for the rest.
  set_aside = caps.map(cap => {
    if cap.positions.has(at) { Cap { ..cap, most: cap.most - below - 1 } } else { cap }
  })

  if @branch(set_aside, goal - below - 1) is some(rest) {
    return List.filled_by(@size, other => rest[other] + if other == at { below + 1 } else { 0 })
  }

  @branch(caps + [Cap { positions: [at], most: below }], goal)
}

fn whole(number: F64) -> Int { number.to_int() else panic("every number is under a cap") }

// Floats only propose an answer, and this decides.
fn is_answer(numbers: [Int], caps: [Cap], goal: Int) -> Bool {
  numbers.sum() >= goal
    and numbers.all(number => number >= 0)
    and caps.all(cap => cap.positions.sum(at => numbers[at]) <= cap.most)
}

// The numbers are labeled by their positions, and each cap's slack by a label after those. A row
// gives one of them in terms of the columns' ones, which are all 0, and ends with its value. The
// last row is for the sum.
data Tableau { rows: List<List<F64>>, row_labels: List<Int>, column_labels: List<Int> }

// The numbers with the greatest sum, if they needn't be whole.
fn Search.greatest_fractions(edit self, caps: [Cap]) -> List<F64>? {
  size = @size
  var tableau = Tableau(size, caps, edit @rng)
  while tableau.next_pivot() is some((row, column)) {
    @budget -= size * caps.size
    if @budget < 0 { return none }
    tableau.pivot(row, column)
  }

  var numbers = List.filled(size, 0.0)
  for row, label in tableau.row_labels {
    if label < size { numbers[label] = tableau.rows[row][size] }
  }

  numbers
}

// Rows that tie can stall the method for thousands of pivots, so each cap is raised by a sliver.
// The slivers also decide which number is furthest from whole, so each try rounds different ones.
fn Tableau.new(size: Size, caps: [Cap], edit rng: random.Rng) -> Tableau {
  rows = caps.map(cap => {
    var row = List.filled(size, 0.0) + [F64(cap.most) + (1.0 + rng.float()) * 100.0 * noise]
    for at in cap.positions { row[at] = 1.0 }
    row
  })

  Tableau {
    rows: rows + [List.filled(size, -1.0) + [0.0]],
    row_labels: List.filled_by(caps.size, at => size + at),
    column_labels: List.filled_by(size, at => at),
  }
}

// The column that raises the sum fastest, and the row that stops it first.
fn Tableau.next_pivot(self) -> (Size, Size)? {
  (height, width) = (@row_labels.size, @column_labels.size)
  column = try @rows[height][..width].find_min_by(entry => entry)
  if @rows[height][column] > -noise { return none }
  limiting = positions(height).filter(at => @rows[at][column] > noise)
  row = limiting.min_by(at => @rows[at][width] / @rows[at][column])
    else panic("every number is under a cap")
  (row, column)
}

fn positions(size: Size) -> List<Size> { List.filled_by(size, at => Size(at)) }

// Raises the column's number until the row's is 0, and has them change places.
fn Tableau.pivot(edit self, row: Size, column: Size) {
  divisor = replace(edit @rows[row][column], 1.0)
  solved = @rows[row].map(entry => entry / divisor)
  changing = positions(solved.size).filter(at => solved[at] != 0.0)
  for edit other in @rows {
    factor = replace(edit other[column], 0.0)
    if factor == 0.0 { continue }
    for at in changing {
      entry = other[at] - factor * solved[at]
      other[at] = if entry.abs() < noise { 0.0 } else { entry }
    }
  }

  @rows[row] = solved
  swap(edit @row_labels[row], edit @column_labels[column])
}
