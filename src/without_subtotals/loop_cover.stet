// Puts every small cell on a loop, and gives every small sum of a group a loop that changes it.
import ../any_table/cell { Cell, has_shape }
import ../any_table/figure { Threshold, is_small }
import ../any_table/turn { Turn }
import ./grid { Grid }
import ./grid_search
import ./loops { is_loop, is_on, leaves_group }

// `loops` has each loop by the small cell that it was chosen for. For each cell that's on a loop,
// `protected` has the small cell that its first was chosen for.
pub data LoopCover { loops: Map<Cell, List<Turn>>, protected: List<List<Cell?>> }

// Each loop is a true one through a small cell, and the protected cells are just those on the
// loops.
pub spec fn LoopCover.is_sound(self, grid: Grid, threshold: Threshold) -> Bool {
  has_shape(@protected, grid.height, grid.width)
    and every small, turns in @loops {
      is_loop(turns, grid)
        and is_on(small, turns)
        and grid.has(small)
        and is_small(grid.count(small), threshold)
        and every turn in turns { @protected[turn.cell.row][turn.cell.column] is not none }
    }
    and every row in 0..grid.height {
      every column in 0..grid.width {
        if @protected[row][column] is some(small) {
          @loops.has(small) and is_on(Cell { row, column }, @loops[small])
        }
      }
    }
}

pub fn LoopCover.of(grid: Grid, threshold: Threshold) -> LoopCover {
  claim result.is_sound(grid, threshold)
  claim every row in 0..grid.height { result.has_small_cells(row, grid.width, grid, threshold) }

  plane = grid_search.plane_of(grid)
  var is_hidden = grid.counts.map(line => line.map(count => is_small(count, threshold)))
  var cover = LoopCover {
    loops: Map(),
    protected: List.filled(grid.height, List<Cell?>.filled(grid.width, none)),
  }

  for row, line in grid.counts {
    invariant cover.is_sound(grid, threshold)
    invariant every above in 0..row { cover.has_small_cells(above, grid.width, grid, threshold) }
    invariant every done, _ in cover.loops { done.row < row }

    for column, count in line {
      invariant cover.is_sound(grid, threshold)
      invariant every above in 0..row { cover.has_small_cells(above, grid.width, grid, threshold) }
      invariant cover.has_small_cells(row, column, grid, threshold)
      invariant every done, _ in cover.loops {
        done.row < row or (done.row == row and done.column < column)
      }

      if not is_small(count, threshold) { continue }
      small = Cell { row, column }
      hides_sum = starts_small_sum(small, grid, threshold)
      if cover.protected[row][column] is not none and not hides_sum { continue }
      turns = grid_search.cheapest_through(small, grid, plane, is_hidden, hides_sum)
      for turn in turns { is_hidden[turn.cell.row][turn.cell.column] = true }
      mark(turns, small, edit cover.protected)
      prove not cover.loops.has(small)
      cover.loops[small] = turns
    }
  }

  cover
}

// True if the sum of this cell's group is small in its column, and none of it is above the cell.
fn starts_small_sum(cell: Cell, grid: Grid, threshold: Threshold) -> Bool {
  proved require grid.has(cell)
  claim result == is_top_of_small_sum(cell, grid, threshold)

  var sum = 0
  for row in 0..grid.height {
    if not grid.are_grouped(row, cell.row) { continue }
    count = grid.counts[row][cell.column]
    if row < cell.row and count > 0 { return false }
    sum += count
  }

  sum < threshold
}

pub spec fn is_top_of_small_sum(cell: Cell, grid: Grid, threshold: Threshold) -> Bool {
  require grid.has(cell)

  grid.group_sum(grid.counts, cell) < threshold and every row in 0..cell.row {
    if grid.are_grouped(row, cell.row) { grid.counts[row][cell.column] == 0 }
  }
}

// The row's small cells are protected, as far as the column `end`, and so are the small sums that
// start at them.
pub spec fn LoopCover.has_small_cells(
  self,
  row: Int,
  end: Int,
  grid: Grid,
  threshold: Threshold,
) -> Bool {
  require has_shape(@protected, grid.height, grid.width), 0 <= row < grid.height, end <= grid.width

  every column in 0..end {
    if is_small(grid.counts[row][column], threshold) {
      @protected[row][column] is not none
        and if is_top_of_small_sum(Cell { row, column }, grid, threshold) {
          @loops.get(Cell { row, column }) is some(turns)
            and leaves_group(Cell { row, column }, turns, grid)
        }
    }
  }
}

fn mark(turns: [Turn], small: Cell, edit protected: [List<Cell?>]) {
  claim is_marked(protected, old protected, turns, small)

  for turn in turns {
    cell = turn.cell
    if protected[cell.row][cell.column] is none { protected[cell.row][cell.column] = small }
  }
}

spec fn is_marked(now: [List<Cell?>], before: [List<Cell?>], turns: [Turn], small: Cell) -> Bool {
  now.size == before.size and every row in 0..before.size {
    now[row].size == before[row].size and every column in 0..before[row].size {
      now[row][column]
        == if before[row][column] is none and is_on(Cell { row, column }, turns) {
          some(small)
        } else {
          before[row][column]
        }
    }
  }
}
