// Decides which cells to hide in a table without subtotals, and why.
part proofs/grid_hiding

import ../any_table/cell { Cell, has_shape }
import ../any_table/figure { Figure, Threshold, figure_for }
import ../any_table/turn { Turn }
import ./grid { Grid, adds_up }
import ./loop_cover { LoopCover, is_top_of_small_sum }
import ./loops { is_loop, is_on, leaves_group }

// Returns a figure for every cell of the grid, including the totals.
pub fn hide(grid: Grid, threshold: Threshold) -> List<List<Figure>> {
  claim has_shape(result, grid.height, grid.width)

  // What's shown is true, and is never a small count.
  claim every row in 0..grid.height {
    every column in 0..grid.width {
      if result[row][column] is :shown(count) {
        count == grid.counts[row][column] and not (0 < count < threshold)
      }
    }
  }

  // The true table is one of those that fit.
  claim fits(grid.counts, grid, result)

  // No row or column has exactly one hidden cell, even if its total is hidden.
  claim every line in result { line.count(figure => figure is :hidden(_)) != 1 }
  claim every column in 0..grid.width { result.count(line => line[column] is :hidden(_)) != 1 }

  // No hidden count follows from the sums, since another one would fit all that's published.
  claim every row in 0..grid.height {
    every column in 0..grid.width {
      if result[row][column] is :hidden(_) { could_differ(Cell { row, column }, grid, result) }
    }
  }

  // Nor does a small count that's split among a group's rows, though it has no cell of its own.
  claim every row in 0..grid.height {
    every column in 0..grid.width {
      if 0 < grid.group_sum(grid.counts, Cell { row, column }) < threshold {
        sum_could_differ(Cell { row, column }, grid, result)
      }
    }
  }

  // A zero is never hidden, and nor is anything else without a reason.
  claim has_true_reasons(result, grid, threshold)

  cover = LoopCover.of(grid, threshold)
  figures = List.filled_by(grid.height, row => List.filled_by(grid.width, column => {
    figure_for(grid.counts[row][column], threshold, cover.protected[row][column])
  }))

  proof cover_keeps_secrets(cover, grid, threshold, figures)
  if has_lone_hidden_cell(figures, grid.width) { panic("a loop hides two cells of each line") }
  figures
}

fn has_lone_hidden_cell(figures: [List<Figure>], width: Size) -> Bool {
  if figures.any(line => line.count(figure => figure is :hidden(_)) == 1) { return true }
  for column in 0..width {
    if figures.count(line => line[column] is :hidden(_)) == 1 { return true }
  }

  false
}

// ## What the claims mean

pub spec data Guess { counts: List<List<Int>> }

// True if a reader can't rule out these counts. The reader knows that every row and column adds up,
// that what's shown is true, and that no hidden count is zero. One who also knows how the hidden
// cells were chosen can rule out more.
pub spec fn fits(counts: [List<Int>], grid: Grid, figures: [List<Figure>]) -> Bool {
  require has_shape(figures, grid.height, grid.width)

  adds_up(counts, grid.height, grid.width) and every row in 0..grid.height {
    every column in 0..grid.width {
      match figures[row][column] {
        :shown(count) => counts[row][column] == count
        :hidden(_) => counts[row][column] > 0
      }
    }
  }
}

// True if a table with another count in this cell would fit.
pub spec fn could_differ(cell: Cell, grid: Grid, figures: [List<Figure>]) -> Bool {
  require grid.has(cell), has_shape(figures, grid.height, grid.width)

  any guess: Guess {
    fits(guess.counts, grid, figures) and guess.counts[cell.row][cell.column] != grid.count(cell)
  }
}

// True if a table with another sum for this cell's group, in its column, would fit.
pub spec fn sum_could_differ(cell: Cell, grid: Grid, figures: [List<Figure>]) -> Bool {
  require grid.has(cell), has_shape(figures, grid.height, grid.width)

  any guess: Guess {
    fits(guess.counts, grid, figures)
      and grid.group_sum(guess.counts, cell) != grid.group_sum(grid.counts, cell)
  }
}

// True if each hidden cell is either small, or on the loop of the small cell that it names.
pub spec fn has_true_reasons(figures: [List<Figure>], grid: Grid, threshold: Threshold) -> Bool {
  opaque

  require has_shape(figures, grid.height, grid.width)

  every row in 0..grid.height {
    every column in 0..grid.width {
      match figures[row][column] {
        :shown(_) => true
        :hidden(:small) => 0 < grid.counts[row][column] < threshold
        :hidden(:protects(small)) => grid.counts[row][column] >= threshold
          and grid.has(small)
          and 0 < grid.count(small) < threshold
          and is_one_hidden_loop(small, grid, figures)
      }
    }
  }
}

// True if all that's hidden for this small cell is on a single loop through it. So it costs no
// row or column more than two cells.
pub spec fn is_one_hidden_loop(small: Cell, grid: Grid, figures: [List<Figure>]) -> Bool {
  require has_shape(figures, grid.height, grid.width)

  any turns: List<Turn> {
    is_hidden_loop(turns, grid, figures) and is_on(small, turns) and every row in 0..grid.height {
      every column in 0..grid.width {
        if figures[row][column] == :hidden(:protects(small)) { is_on(Cell { row, column }, turns) }
      }
    }
  }
}

pub spec fn is_hidden_loop(turns: [Turn], grid: Grid, figures: [List<Figure>]) -> Bool {
  require has_shape(figures, grid.height, grid.width)

  is_loop(turns, grid)
    and every turn in turns { figures[turn.cell.row][turn.cell.column] is :hidden(_) }
}
