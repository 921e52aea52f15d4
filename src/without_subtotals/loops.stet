// Checks a loop, and proves that one which passes gives a reader a second table to choose from.
//
// A reader knows that zeros are never hidden. So a loop has no zero on it, and never lowers a 1.
import ../any_table/cell { Cell, has_shape }
import ../any_table/turn { Turn }
import ./grid { Grid, adds_up, column_sum, row_sum }

// True if the turns are one closed tour, in order, around which a case can be shifted.
pub fn is_loop(turns: [Turn], grid: Grid) -> Bool {
  every at, turn in turns {
    grid.has(turn.cell)
      and grid.count(turn.cell) > 0
      and grid.count(turn.cell) + turn.change > 0
      and (at == 0 or share_a_line(turns[at - 1].cell, turn.cell))
      and turns.count(other => other.cell == turn.cell) == 1
      and turns.count(other => other.cell.row == turn.cell.row) == 2
      and turns.count(other => other.cell.column == turn.cell.column) == 2
      and turns.sum(other => effect_on_row(other, turn.cell.row, grid.width)) == 0
      and turns.sum(other => effect_on_column(other, turn.cell.column, grid.height)) == 0
  }
}

fn share_a_line(one: Cell, other: Cell) -> Bool {
  one.row == other.row or one.column == other.column
}

// How much this turn adds to the row's sum, less what it adds to the row's total.
fn effect_on_row(turn: Turn, row: Int, width: Size) -> Int {
  if turn.cell.row != row { return 0 }
  if turn.cell.column == width - 1 { -turn.change } else { turn.change }
}

fn effect_on_column(turn: Turn, column: Int, height: Size) -> Int {
  if turn.cell.column != column { return 0 }
  if turn.cell.row == height - 1 { -turn.change } else { turn.change }
}

pub fn is_on(cell: Cell, turns: [Turn]) -> Bool { turns.any(turn => turn.cell == cell) }

// True if the loop has no other cell of this one's group in its column. The shift then changes the
// group's sum too.
pub fn leaves_group(cell: Cell, turns: [Turn], grid: Grid) -> Bool {
  turns.all(turn => {
    turn.cell == cell
      or turn.cell.column != cell.column
      or not grid.are_grouped(turn.cell.row, cell.row)
  })
}

// The counts after the shift.
pub spec fn shifted(grid: Grid, turns: [Turn]) -> [List<Int>] {
  require every turn in turns { grid.has(turn.cell) }

  claim has_shape(result, grid.height, grid.width)

  last = turns.last() else return grid.counts
  before = shifted(grid, turns[..turns.size - 1])
  line = before[last.cell.row]
  before.with_item_at(
    last.cell.row,
    line.with_item_at(last.cell.column, line[last.cell.column] + last.change),
  )
}

// The shifted table adds up. It differs from the true one in just the loop's cells, and none of
// those becomes a zero.
pub proof fn shift_gives_another_table(grid: Grid, turns: [Turn]) {
  require is_loop(turns, grid)
  claim adds_up(shifted(grid, turns), grid.height, grid.width)
  claim every row in 0..grid.height {
    every column in 0..grid.width {
      if is_on(Cell { row, column }, turns) {
        0 < shifted(grid, turns)[row][column]
          and shifted(grid, turns)[row][column] != grid.counts[row][column]
      } else {
        shifted(grid, turns)[row][column] == grid.counts[row][column]
      }
    }
  }

  spec other = shifted(grid, turns)
  prove every row in 0..grid.height {
    other[row][grid.width - 1] == row_sum(other, row, grid.width - 1)
  } by {
    row_after_shift(grid, turns, row)
    prove turns.sum(turn => effect_on_row(turn, row, grid.width)) == 0 by {
      cases turns.any(turn => turn.cell.row == row)
    }
  }

  prove every column in 0..grid.width {
    other[grid.height - 1][column] == column_sum(other, column, grid.height - 1)
  } by {
    column_after_shift(grid, turns, column)
    prove turns.sum(turn => effect_on_column(turn, column, grid.height)) == 0 by {
      cases turns.any(turn => turn.cell.column == column)
    }
  }

  prove every row in 0..grid.height {
    every column in 0..grid.width {
      if is_on(Cell { row, column }, turns) {
        0 < other[row][column] and other[row][column] != grid.counts[row][column]
      } else {
        other[row][column] == grid.counts[row][column]
      }
    }
  } by {
    cell_after_shift(grid, turns, Cell { row, column })
  }
}

proof fn row_after_shift(grid: Grid, turns: [Turn], row: Int) {
  require every turn in turns { grid.has(turn.cell) }

  require 0 <= row < grid.height
  claim row_sum(shifted(grid, turns), row, grid.width - 1)
      - shifted(grid, turns)[row][grid.width - 1]
    == turns.sum(turn => effect_on_row(turn, row, grid.width))

  if turns.size > 0 { row_after_shift(grid, turns[..turns.size - 1], row) }
}

proof fn column_after_shift(grid: Grid, turns: [Turn], column: Int) {
  require every turn in turns { grid.has(turn.cell) }

  require 0 <= column < grid.width
  claim column_sum(shifted(grid, turns), column, grid.height - 1)
      - shifted(grid, turns)[grid.height - 1][column]
    == turns.sum(turn => effect_on_column(turn, column, grid.height))

  if turns.size > 0 { column_after_shift(grid, turns[..turns.size - 1], column) }
}

proof fn cell_after_shift(grid: Grid, turns: [Turn], cell: Cell) {
  require every turn in turns { grid.has(turn.cell) }

  require grid.has(cell)
  claim if not is_on(cell, turns) {
    shifted(grid, turns)[cell.row][cell.column] == grid.count(cell)
  }

  claim if turns.count(turn => turn.cell == cell) == 1 {
    every turn in turns {
      if turn.cell == cell {
        shifted(grid, turns)[cell.row][cell.column] == grid.count(cell) + turn.change
      }
    }
  }

  if turns.size > 0 { cell_after_shift(grid, turns[..turns.size - 1], cell) }
}
