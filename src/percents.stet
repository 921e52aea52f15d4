// Gives each row's total as a percentage of its reason's cases, or of the quarter's.
//
// A percentage and one of its two counts can give away the other. So one is only given if a reader
// could have worked it out from the shown figures. The choice doesn't look at a hidden count
// either.
part proofs/percents

import ./any_table/cell { Cell, has_shape }
import ./any_table/figure { Figure }
import ./with_subtotals/cube { Cube, all_decisions, layers }
import ./with_subtotals/cube_hiding { Move, guessed }
import ./without_subtotals/grid { Grid }
import ./without_subtotals/grid_hiding { Guess }
import ./without_subtotals/group_totals

pub type Percent = Decimal(1)

// Returns each row's percentage, or none if it can't be given.
pub fn in_grid(grid: Grid, figures: [List<Figure>]) -> List<Percent?> {
  proved require has_shape(figures, grid.height, grid.width),
    grid_hiding.fits(grid.counts, grid, figures)
  claim result.size == grid.height

  // Each is the true one for every table that fits the figures, so it rules none of them out.
  claim every row, given in result {
    if given is some(percent) { fits_every_grid(percent, row, grid, figures) }
  }

  // A row of a group that has cases only goes without one if the group has a hidden total.
  claim every row, given in result {
    if given is none {
      grid.group_sum(grid.counts, Cell { row, column: grid.width - 1 }) == 0
        or not group_totals.has_shown_totals(row, grid, figures)
    }
  }

  is_whole_known = group_totals.are_known(grid, figures)
  List.filled_by(grid.height, row => for_grid_row(row, grid, figures, is_whole_known[row]))
}

fn for_grid_row(row: Size, grid: Grid, figures: [List<Figure>], is_whole_known: Bool) -> Percent? {
  proved require has_shape(figures, grid.height, grid.width),
    grid_hiding.fits(grid.counts, grid, figures)
  proved require row < grid.height, if is_whole_known { group_totals.is_fixed(row, grid, figures) }
  claim if result is some(percent) { fits_every_grid(percent, row, grid, figures) }
  claim if result is none and is_whole_known and figures[row][grid.width - 1] is :shown(_) {
    grid.group_sum(grid.counts, Cell { row, column: grid.width - 1 }) == 0
  }

  total = Cell { row, column: grid.width - 1 }
  var whole = 0, is_alone = true
  for other in 0..grid.height {
    invariant whole == grid.group_sum_above(other, grid.counts, total) and whole >= 0
    invariant if is_alone { is_alone_above(other, row, grid, figures) }

    if not grid.are_grouped(other, row) { continue }
    whole += grid.counts[other][total.column]
    if other != row and figures[other][total.column] != :shown(0) { is_alone = false }
  }

  if not can_give(figures[row][total.column], is_alone, is_whole_known) { return none }
  percent = try share(grid.count(total), whole)
  proof grid_percent_is_known(percent, row, grid, figures)
  percent
}

pub fn in_cube(cube: Cube, figures: [List<Figure>]) -> List<Percent?> {
  proved require has_shape(figures, cube.height(), cube.width()),
    cube_hiding.fits([], cube, figures)
  claim result.size == cube.height()

  // Each is the true one for every table that fits the figures, so it rules none of them out.
  claim every row, given in result {
    if given is some(percent) { fits_every_cube(percent, row, cube, figures) }
  }

  // A row only goes without one if its whole is zero, or either count is hidden.
  claim every row, given in result {
    if given is none { has_excuse(row, cube, figures) }
  }

  List.filled_by(cube.height(), row => for_cube_row(row, cube, figures))
}

fn for_cube_row(row: Size, cube: Cube, figures: [List<Figure>]) -> Percent? {
  proved require has_shape(figures, cube.height(), cube.width()),
    cube_hiding.fits([], cube, figures)
  proved require row < cube.height()
  claim if result is some(percent) {
    fits_every_cube(percent, row, cube, figures)
  } else {
    has_excuse(row, cube, figures)
  }

  (top, last) = (row - row % layers, cube.regions)
  whole_row = top + all_decisions
  is_alone = row == whole_row
    or every other in top..whole_row { other == row or figures[other][last] == :shown(0) }

  if not can_give(figures[row][last], is_alone, figures[whole_row][last] is :shown(_)) {
    return none
  }

  percent = try share(cube.counts[row][last], cube.counts[whole_row][last])
  proof cube_percent_is_known(percent, row, cube, figures)
  percent
}

// A row is alone if a reader can see that it has all the cases of the whole.
table can_give(total: Figure, is_alone: Bool, is_whole_known: Bool) -> Bool {
  _         | true | _    => true
  :shown(0) | _    | _    => true
  :shown(_) | _    | true => true
  _         | _    | _    => false
}

fn share(part: Size, whole: Size) -> Percent? {
  claim if result is some(percent) { is_rounded(percent, part, whole) }
  claim if 0 < whole and part <= whole { result is not none }

  Percent(100).mul_div(part, whole, :half_up)
}

// ## What the claims mean

// True if 100 * part / whole is at most half a tenth below this, or less than half a tenth above.
pub spec fn is_rounded(percent: Percent, part: Int, whole: Int) -> Bool {
  whole > 0 and (2 * percent.units - 1) * whole <= 2000 * part < (2 * percent.units + 1) * whole
}

pub spec fn fits_every_grid(
  percent: Percent,
  row: Size,
  grid: Grid,
  figures: [List<Figure>],
) -> Bool {
  require row < grid.height, has_shape(figures, grid.height, grid.width)

  total = Cell { row, column: grid.width - 1 }
  every guess: Guess {
    if grid_hiding.fits(guess.counts, grid, figures) {
      is_rounded(percent, guess.counts[row][total.column], grid.group_sum(guess.counts, total))
    }
  }
}

pub spec fn fits_every_cube(
  percent: Percent,
  row: Size,
  cube: Cube,
  figures: [List<Figure>],
) -> Bool {
  require row < cube.height(), has_shape(figures, cube.height(), cube.width())

  every moves: List<Move> {
    if cube_hiding.fits(moves, cube, figures) {
      is_rounded(
        percent,
        guessed(moves, Cell { row, column: cube.regions }, cube),
        guessed(moves, Cell { row: whole_row_of(row), column: cube.regions }, cube),
      )
    }
  }
}

pub spec fn has_excuse(row: Size, cube: Cube, figures: [List<Figure>]) -> Bool {
  require row < cube.height(), has_shape(figures, cube.height(), cube.width())

  whole = figures[whole_row_of(row)][cube.regions]
  whole == :shown(0) or whole is :hidden(_) or figures[row][cube.regions] is :hidden(_)
}

// The row for all decisions, which is the last of each four.
pub spec fn whole_row_of(row: Int) -> Int { row / 4 * 4 + 3 }
