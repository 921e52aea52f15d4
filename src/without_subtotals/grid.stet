// The counts of a table without subtotals: a rectangle whose last row and last column are totals.
import ../any_table/cell { Cell, has_shape }

// The height and the width include the totals. `groups` has a number for each of the other rows.
// Rows with the same number are parts of one thing, whose count a reader may want too.
pub type Grid {
  pub readonly height: Size,
  pub readonly width: Size,
  pub readonly counts: List<List<Size>>,
  pub readonly groups: List<Size>,
}
  claim @height > 0 and @width > 0 and has_shape(@counts, @height, @width)
  claim adds_up(@counts, @height, @width)
  claim @groups.size == @height - 1

// The last cell of every row and every column is the sum of the others.
pub spec fn adds_up(counts: [List<Int>], height: Int, width: Int) -> Bool {
  height > 0
    and width > 0
    and has_shape(counts, height, width)
    and every row in 0..height { counts[row][width - 1] == row_sum(counts, row, width - 1) }
    and every column in 0..width {
      counts[height - 1][column] == column_sum(counts, column, height - 1)
    }
}

pub spec fn row_sum(counts: [List<Int>], row: Int, end: Int) -> Int {
  require 0 <= row < counts.size and 0 <= end <= counts[row].size

  counts[row][..end].sum()
}

pub spec fn column_sum(counts: [List<Int>], column: Int, end: Int) -> Int {
  require 0 <= end <= counts.size, every line in counts { 0 <= column < line.size }

  counts[..end].sum(line => line[column])
}

// The sum of a group's cells in one column, of this grid's counts or of a reader's guess at them.
pub spec fn Grid.group_sum(self, counts: [List<Int>], cell: Cell) -> Int {
  require has_shape(counts, @height, @width), @has(cell)

  @group_sum_above(@height, counts, cell)
}

pub spec fn Grid.group_sum_above(self, end: Int, counts: [List<Int>], cell: Cell) -> Int {
  require has_shape(counts, @height, @width), @has(cell), 0 <= end <= @height
  decreases end

  if end == 0 { return 0 }
  above = @group_sum_above(end - 1, counts, cell)
  if @are_grouped(end - 1, cell.row) { above + counts[end - 1][cell.column] } else { above }
}

// Counts the cases, given the group of each row and the cell of each case. `groups` and `columns`
// don't include the totals.
pub fn Grid.of(groups: [Size], columns: Size, cases: [Cell]) -> Grid {
  require every case in cases { case.row < groups.size and case.column < columns }
  claim result.height == groups.size + 1 and result.width == columns + 1 and result.groups == groups

  // Each case is counted once in its cell, in its row's total, in its column's and in the corner.
  claim every row in 0..=groups.size {
    every column in 0..=columns {
      result.counts[row][column] == cases.count(
        case => (row == case.row or row == groups.size)
          and (column == case.column or column == columns)
      )
    }
  }

  rows = groups.size
  var counts = List.filled(rows + 1, List<Size>.filled(columns + 1, 0))
  for done, case in cases {
    invariant adds_up(counts, rows + 1, columns + 1)
    invariant every row in 0..=rows {
      every column in 0..=columns {
        counts[row][column] == cases[..done].count(
          earlier => (row == earlier.row or row == rows)
            and (column == earlier.column or column == columns)
        )
      }
    }

    counts[case.row][case.column] += 1
    counts[case.row][columns] += 1
    counts[rows][case.column] += 1
    counts[rows][columns] += 1
  }

  Grid { height: rows + 1, width: columns + 1, counts, groups }
}

pub fn Grid.has(self, cell: Cell) -> Bool { cell.row < @height and cell.column < @width }

pub fn Grid.count(self, cell: Cell) -> Size { @counts[cell.row][cell.column] }

pub fn Grid.is_total(self, cell: Cell) -> Bool {
  cell.row == @height - 1 or cell.column == @width - 1
}

// The row of totals is a group by itself.
pub fn Grid.are_grouped(self, row: Int, other: Int) -> Bool {
  @groups.get(row) == @groups.get(other)
}

expect Grid.of([], 0, []).counts == [[0]]
