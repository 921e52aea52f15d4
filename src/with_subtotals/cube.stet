// The counts of a table with subtotals, which adds up across the reasons, the decisions and the
// regions. It's laid out as it's published. Each reason has four rows, of which the last is for all
// decisions. The last four rows are for all reasons, and the last column is for all regions.
import ../any_table/cell { Cell, has_shape }

// A layer has one row of each reason's four. Three are for a decision, and the last is their sum.
pub const layers = 4
pub const all_decisions = 3

// `reasons` and `regions` don't include the totals.
pub type Cube {
  pub readonly reasons: Size,
  pub readonly regions: Size,
  pub readonly counts: List<List<Size>>,
}
  claim has_shape(@counts, layers * (@reasons + 1), @regions + 1)
  claim decisions_add_up(@counts, @reasons, @regions)

// In the column of totals, each reason's fourth row is the sum of its other three.
pub spec fn decisions_add_up(counts: [List<Int>], reasons: Int, last: Int) -> Bool {
  opaque
  has_shape(counts, layers * (reasons + 1), last + 1)
    and last >= 0
    and every reason in 0..=reasons {
      top = layers * reason
      counts[top + all_decisions][last]
        == counts[top][last] + counts[top + 1][last] + counts[top + 2][last]
    }
}

// Counts the cases, given the plain cell of each.
pub fn Cube.of(reasons: Size, regions: Size, cases: [Cell]) -> Cube {
  claim result.reasons == reasons and result.regions == regions
  claim every row in 0..layers * (reasons + 1) {
    every column in 0..=regions {
      result.counts[row][column] == cases.count(case => result.includes(Cell { row, column }, case))
    }
  }

  height = layers * (reasons + 1)
  var counts = List.filled(height, List<Size>.filled(regions + 1, 0))
  empty = Cube { reasons, regions, counts }
  for case in cases {
    invariant decisions_add_up(counts, reasons, regions)

    add_one_to_each(empty.figures_with(case), edit counts)
  }

  Cube { reasons, regions, counts }
}

fn add_one_to_each(cells: [Cell], edit counts: [List<Size>]) {
  claim is_raised(counts, old counts, cells)

  for cell in cells { counts[cell.row][cell.column] += 1 }
}

spec fn is_raised(now: [List<Int>], before: [List<Int>], cells: [Cell]) -> Bool {
  now.size == before.size and every row in 0..before.size {
    now[row].size == before[row].size and every column in 0..before[row].size {
      now[row][column]
        == before[row][column] + cells.count(cell => cell.row == row and cell.column == column)
    }
  }
}

pub fn Cube.height(self) -> Size { @counts.size }

pub fn Cube.width(self) -> Size { @regions + 1 }

pub fn Cube.has(self, cell: Cell) -> Bool { cell.row < @height() and cell.column < @width() }

pub fn Cube.count(self, cell: Cell) -> Size { @counts[cell.row][cell.column] }

pub fn Cube.is_plain(self, cell: Cell) -> Bool {
  claim result == (@has(cell) and @rank(cell) == :plain)

  cell.row / layers < @reasons and cell.row % layers != all_decisions and cell.column < @regions
}

// True if a case in this plain cell is counted in this figure.
pub fn Cube.includes(self, figure: Cell, plain: Cell) -> Bool {
  (figure.row / layers == plain.row / layers or figure.row / layers == @reasons)
    and (figure.row % layers == plain.row % layers or figure.row % layers == all_decisions)
    and (figure.column == plain.column or figure.column == @regions)
}

// Returns a plain cell and its seven totals.
pub fn Cube.figures_with(self, plain: Cell) -> [Cell; 8] {
  require @is_plain(plain)
  claim every row in 0..@height() {
    every column in 0..@width() {
      result.count(cell => cell.row == row and cell.column == column)
        == if @includes(Cell { row, column }, plain) { 1 } else { 0 }
    }
  }

  (own, total) = (plain.row - plain.row % layers, layers * @reasons)
  (layer, column) = (plain.row % layers, plain.column)
  [
    Cell { row: own + layer, column },
    Cell { row: own + layer, column: @regions },
    Cell { row: own + all_decisions, column },
    Cell { row: own + all_decisions, column: @regions },
    Cell { row: total + layer, column },
    Cell { row: total + layer, column: @regions },
    Cell { row: total + all_decisions, column },
    Cell { row: total + all_decisions, column: @regions },
  ]
}

expect Cube.of(0, 0, []).counts == [[0], [0], [0], [0]]

// The kinds of figure, starting with the one that matters most to keep shown.
pub type Rank =
  | quarter_total
  | decision_total
  | reason_total
  | row_total
  | region_total
  | subtotal
  | plain

pub fn Cube.rank(self, cell: Cell) -> Rank {
  rank_of(
    cell.row / layers == @reasons,
    cell.row % layers == all_decisions,
    cell.column == @regions,
  )
}

table rank_of(has_all_reasons: Bool, has_all_decisions: Bool, has_all_regions: Bool) -> Rank {
  true  | true  | true  => :quarter_total
  true  | false | true  => :decision_total
  false | true  | true  => :reason_total
  false | false | true  => :row_total
  true  | true  | false => :region_total
  false | false | false => :plain
  _     | _     | false => :subtotal
}
