// Finds the groups of a grid whose total a reader can work out. That's the sum of the group's rows'
// totals, which has no cell of its own.
//
// Two rows are linked if both have a hidden cell in one region, or both are linked to a third. Take
// a set of linked rows, and subtract the regions in which they have hidden cells. All those cells
// cancel out, and that leaves a sum of the rows' hidden totals.
part proofs/group_totals

import graph
import ../any_table/cell { Cell, has_shape }
import ../any_table/figure { Figure }
import ./grid { Grid, adds_up, column_sum, row_sum }
import ./grid_hiding { Guess, fits }

// For each row, says whether its group's total follows from the shown figures. It does if none of
// the group's hidden totals is linked to a hidden total of another group.
pub fn are_known(grid: Grid, figures: [List<Figure>]) -> List<Bool> {
  proved require has_shape(figures, grid.height, grid.width), fits(grid.counts, grid, figures)
  claim result.size == grid.height
  claim every row in 0..grid.height {
    if result[row] { is_fixed(row, grid, figures) }
  }

  claim every row in 0..grid.height {
    if has_shown_totals(row, grid, figures) { result[row] }
  }

  links = linked_rows(figures, grid.width - 1)
  hidden = List<Size>
    .filled_by(grid.height, row => row)
    .filter(row => figures[row][grid.width - 1] is :hidden(_))
  unknown = hidden.filter(row => {
    hidden.any(other => links[other] == links[row] and not grid.are_grouped(other, row))
  })

  known = List.filled_by(grid.height, row => not unknown.any(other => grid.are_grouped(other, row)))
  prove every row in 0..grid.height {
    if known[row] { is_fixed(row, grid, figures) }
  } by {
    if known[row] { unlinked_total_is_fixed(row, grid, figures, links) }
  }

  known
}

// Returns a number for each row, which is the same for rows that are linked.
fn linked_rows(figures: [List<Figure>], regions: Size) -> List<Size> {
  proved require every line in figures { regions <= line.size }
  claim result.size == figures.size
  claim every column in 0..regions { is_linked_in(column, figures, result) }

  var sets = graph.UnionFind.new()
  for column in 0..regions {
    first = figures.find_where(line => line[column] is :hidden(_)) else continue
    for row, line in figures {
      invariant every done in 0..column { is_joined_in(done, figures.size, figures, sets) }
      invariant every above in 0..row {
        if figures[above][column] is :hidden(_) {
          sets.smallest_in_set(above) == sets.smallest_in_set(first)
        }
      }

      if line[column] is :hidden(_) { _ = sets.union(first, row) }
    }
  }

  sets.labels(figures.size)
}

// ## What the claims mean

// True if this row's group has the same total in every table that fits what's published.
pub spec fn is_fixed(row: Size, grid: Grid, figures: [List<Figure>]) -> Bool {
  require row < grid.height, has_shape(figures, grid.height, grid.width)

  total = Cell { row, column: grid.width - 1 }
  every guess: Guess {
    if fits(guess.counts, grid, figures) {
      grid.group_sum(guess.counts, total) == grid.group_sum(grid.counts, total)
    }
  }
}

pub spec fn has_shown_totals(row: Int, grid: Grid, figures: [List<Figure>]) -> Bool {
  require has_shape(figures, grid.height, grid.width)

  every other in 0..grid.height {
    if grid.are_grouped(other, row) { figures[other][grid.width - 1] is :shown(_) }
  }
}
