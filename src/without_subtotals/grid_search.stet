// Finds the cells that have to be hidden along with a small one. any_table/turn.stet says what a
// loop is, and why hiding one is enough.
import ../any_table/cell { Cell }
import ../any_table/plane { Plane, Price, Route }
import ../any_table/turn { Turn, can_shift }
import ./grid { Grid }
import ./loops { is_loop, is_on, leaves_group }

// What a loop would hide that isn't hidden already. Earlier fields matter more.
data Cost { totals: Int = 0, cells: Int = 0, cases: Int = 0 }
Cost is Ordered

Cost is Price {
  fn free() -> Cost { Cost {} }
  fn is_free(self) -> Bool { @cells == 0 }

  fn plus(self, other: Cost) -> Cost {
    Cost {
      totals: @totals + other.totals,
      cells: @cells + other.cells,
      cases: @cases + other.cases,
    }
  }
}

pub fn plane_of(grid: Grid) -> Plane {
  Plane.of(grid.height, grid.width, turn => can_shift(grid.count(turn.cell), turn.change))
}

// Returns the cheapest loop through a cell that isn't zero. There's always one, since a case could
// be added to a cell, to its two totals and to the grand total. With `hides_sum`, the loop has no
// other cell of the same group in that column.
pub fn cheapest_through(
  cell: Cell,
  grid: Grid,
  plane: Plane,
  is_hidden: [List<Bool>],
  hides_sum: Bool = false,
) -> List<Turn> {
  require grid.count(cell) > 0
  claim is_loop(result, grid) and is_on(cell, result)
  claim if hides_sum { leaves_group(cell, result, grid) }

  var best: Route<Cost>? = none
  for change in [1, -1] {
    if not can_shift(grid.count(cell), change) { continue }
    found = plane.cheapest_loop<Cost>(Turn { cell, change }, limit: best?.cost, extra: [], turn => {
      next = turn.cell
      if not can_shift(grid.count(next), turn.change) { return none }
      if next == cell { return Cost {} }  // It will be hidden anyway.
      if hides_sum and next.column == cell.column and grid.are_grouped(next.row, cell.row) {
        return none
      }

      if is_hidden[next.row][next.column] { Cost {} } else { cost_of_hiding(next, grid) }
    })

    if found is not none { best = found }
  }

  turns = best?.turns else panic("every cell that isn't zero is on a loop")

  // The search isn't proved, so its answer is checked.
  if not (is_loop(turns, grid) and is_on(cell, turns)) { panic("the search finds a true loop") }
  if hides_sum and not leaves_group(cell, turns, grid) {
    panic("the search keeps off barred cells")
  }

  turns
}

fn cost_of_hiding(cell: Cell, grid: Grid) -> Cost {
  Cost { totals: Int(grid.is_total(cell)), cells: 1, cases: grid.count(cell) }
}
