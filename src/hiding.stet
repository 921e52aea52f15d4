// Decides which cells to hide, and why.
import ./grid { Cell, Grid, has_shape }
import ./loops

// The smallest count, other than zero, that may be shown. With 2, every small count would be known
// to be a 1.
pub type Threshold = Int where it >= 3

pub type Why = small | protects(Cell)
pub type Figure = shown(Size) | hidden(Why)

// Returns a figure for every cell of the grid, including the totals.
pub fn hide(grid: Grid, threshold: Threshold) -> List<List<Figure>> {
  claim has_shape(result, grid.height, grid.width)

  // What's shown is true, and is never a small count.
  claim every row in 0..grid.height {
    every column in 0..grid.width {
      if result[row][column] is :shown(count) {
        count == grid.counts[row][column] and not (0 < count < threshold)
      }
    }
  }

  // No row or column has exactly one hidden cell, even if its total is hidden.
  claim every line in result { line.count(figure => figure is :hidden(_)) != 1 }
  claim every column in 0..grid.width { result.count(line => line[column] is :hidden(_)) != 1 }

  protected = protected_by_each(grid, threshold)
  figures = List.filled_by(grid.height, row => List.filled_by(grid.width, column => {
    figure_for(grid.counts[row][column], threshold, protected[row][column])
  }))

  if has_lone_hidden_cell(figures, grid.width) { panic("a loop hides two cells of each line") }
  figures
}

fn is_small(count: Size, threshold: Threshold) -> Bool { 0 < count < threshold }

fn figure_for(count: Size, threshold: Threshold, protected: Cell?) -> Figure {
  if is_small(count, threshold) { return :hidden(:small) }
  if protected is some(cell) { :hidden(:protects(cell)) } else { :shown(count) }
}

// Puts every small cell on a loop. For each cell that's on one, returns the small cell that its
// first loop was chosen for.
fn protected_by_each(grid: Grid, threshold: Threshold) -> List<List<Cell?>> {
  var is_hidden = grid.counts.map(line => line.map(count => is_small(count, threshold)))
  var protected = List.filled(grid.height, List<Cell?>.filled(grid.width, none))
  for row, line in grid.counts {
    for column, count in line {
      if not is_small(count, threshold) or protected[row][column] is not none { continue }
      small = Cell { row, column }
      for turn in loops.cheapest_through(small, grid, is_hidden) {
        cell = turn.cell
        is_hidden[cell.row][cell.column] = true
        if protected[cell.row][cell.column] is none { protected[cell.row][cell.column] = small }
      }
    }
  }

  protected
}

fn has_lone_hidden_cell(figures: [List<Figure>], width: Size) -> Bool {
  if figures.any(line => line.count(figure => figure is :hidden(_)) == 1) { return true }
  for column in 0..width {
    if figures.count(line => line[column] is :hidden(_)) == 1 { return true }
  }

  false
}
