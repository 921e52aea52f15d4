// Gives each row's total as a percentage of its reason's cases, or of the quarter's.
//
// A percentage and one of its two counts can give away the other. So one is only given if a reader
// could have worked it out from the shown figures. The choice doesn't look at a hidden count
// either.
import ./cube { Cube, all_decisions, layers }
import ./grid { Grid }
import ./group_totals
import ./hiding { Figure }

pub type Percent = Decimal(1)

// Returns each row's percentage, or none if it can't be given.
pub fn in_grid(grid: Grid, figures: [List<Figure>]) -> List<Percent?> {
  last = grid.width - 1
  is_whole_known = group_totals.are_known(grid, figures)
  List.filled_by(grid.height, row => {
    var whole = 0, is_alone = true
    for other in 0..grid.height {
      if not grid.are_grouped(other, row) { continue }
      whole += grid.counts[other][last]
      if other != row and figures[other][last] != :shown(0) { is_alone = false }
    }

    if not can_give(figures[row][last], is_alone, is_whole_known[row]) { return none }
    share(grid.counts[row][last], whole)
  })
}

pub fn in_cube(cube: Cube, figures: [List<Figure>]) -> List<Percent?> {
  last = cube.regions
  List.filled_by(cube.height(), row => {
    top = row - row % layers
    whole_row = top + all_decisions
    is_alone = row == whole_row
      or every other in top..whole_row { other == row or figures[other][last] == :shown(0) }

    if not can_give(figures[row][last], is_alone, figures[whole_row][last] is :shown(_)) {
      return none
    }

    share(cube.counts[row][last], cube.counts[whole_row][last])
  })
}

// A row is alone if a reader can see that it has all the cases of the whole.
table can_give(total: Figure, is_alone: Bool, is_whole_known: Bool) -> Bool {
  _         | true | _    => true
  :shown(0) | _    | _    => true
  :shown(_) | _    | true => true
  _         | _    | _    => false
}

fn share(part: Size, whole: Size) -> Percent? { Percent(100).mul_div(part, whole, :half_up) }
