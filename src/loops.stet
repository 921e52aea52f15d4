// Finds the cells that have to be hidden along with a small one. shifts.stet says what a loop is,
// and why hiding one is enough.
import ./grid { Cell, Grid }
import ./shifts { Turn, is_loop, is_on, leaves_group }

// A row or a column. The rows are numbered first, and then the columns.
type Line = Size

// What a loop would hide that isn't hidden already. Earlier fields matter more.
data Cost { totals: Int = 0, cells: Int = 0, cases: Int = 0 }
Cost is Ordered

// Part or all of a loop, as the lines that it follows, last first.
data Route { lines: List<Line>, cost: Cost }

// Returns the cheapest loop through a cell that isn't zero. There's always one, since a case could
// be added to a cell, to its two totals and to the grand total. With `hides_sum`, the loop has no
// other cell of the same group in that column.
pub fn cheapest_through(
  cell: Cell,
  grid: Grid,
  is_hidden: [List<Bool>],
  hides_sum: Bool = false,
) -> List<Turn> {
  require grid.count(cell) > 0
  claim is_loop(result, grid) and is_on(cell, result)
  claim if hides_sum { leaves_group(cell, result, grid) }

  is_barred = List.filled_by(grid.height, row => {
    row == cell.row or (hides_sum and grid.are_grouped(row, cell.row))
  })

  (row, column) = (cell.row, grid.height + cell.column)
  var best: Route? = none
  for (from, to) in [(row, column), (column, row)] {
    if not can_turn(grid, from, to) { continue }
    if way_back(grid, is_hidden, is_barred, from, to, limit: best?.cost) is some(route) {
      best = route
    }
  }

  lines = best?.lines else panic("every cell that isn't zero is on a loop")
  turns = List.filled_by(lines.size, at => turn(grid, lines[(at + 1) % lines.size], lines[at]))

  // The search isn't proved, so its answer is checked.
  if not (is_loop(turns, grid) and is_on(cell, turns)) { panic("the search finds a true loop") }
  if hides_sum and not leaves_group(cell, turns, grid) {
    panic("the search keeps off barred cells")
  }

  turns
}

fn crossing(grid: Grid, one: Line, other: Line) -> Cell {
  Cell { row: min(one, other), column: max(one, other) - grid.height }
}

// Turning from a row into a column raises the cell where they cross, and the opposite turn lowers
// it. For the total of a row or a column it's the other way around, since that's on the other side
// of the sum. The grand total is on the other side twice.
fn turn(grid: Grid, from: Line, to: Line) -> Turn {
  cell = crossing(grid, from, to)
  is_margin = (cell.row == grid.height - 1) != (cell.column == grid.width - 1)
  is_raised = (from < grid.height) != is_margin
  Turn { cell, change: if is_raised { 1 } else { -1 } }
}

fn can_turn(grid: Grid, from: Line, to: Line) -> Bool {
  Turn { cell, change } = turn(grid, from, to)
  grid.count(cell) >= if change == 1 { 1 } else { 2 }
}

fn Cost.plus_hiding(self, cell: Cell, grid: Grid) -> Cost {
  Cost {
    totals: @totals + if grid.is_total(cell) { 1 } else { 0 },
    cells: @cells + 1,
    cases: @cases + grid.count(cell),
  }
}

data Visit { cost: Cost, previous: Line }

// Closes a loop whose first turn is from `home` into `start`, by Dijkstra's algorithm. Returns none
// if there's no way back that costs less than the limit. `is_barred` says which cells of the first
// turn's column it can't use.
fn way_back(
  grid: Grid,
  is_hidden: [List<Bool>],
  is_barred: [Bool],
  home: Line,
  start: Line,
  limit: Cost?,
) -> Route? {
  column = crossing(grid, home, start).column
  line_count = grid.height + grid.width
  var visits = List<Visit?>.filled(line_count, none), queue = Heap<(Cost, Bool, Line)>()
  visits[start] = Visit { cost: Cost {}, previous: home }
  queue.push((Cost {}, false, start), (a, b) => a < b)

  while queue.pop((a, b) => a < b) is some((cost, _, line)) {
    if limit is some(too_much) and cost >= too_much { return none }
    if visits[home]?.cost == cost { return Route { lines: retraced(visits, home), cost } }
    if visits[line]?.cost != cost { continue }  // A cheaper way to this line was found since.

    (first, end) = if line < grid.height { (grid.height, line_count) } else { (0, grid.height) }
    for next in first..end {
      cell = crossing(grid, line, next)
      if (cell.column == column and is_barred[cell.row]) or not can_turn(grid, line, next) {
        continue
      }

      new_cost = if is_hidden[cell.row][cell.column] { cost } else { cost.plus_hiding(cell, grid) }
      if visits[next] is some(known) and known.cost <= new_cost { continue }
      visits[next] = Visit { cost: new_cost, previous: line }

      // Most loops cost nothing, so ties are common. A line that crosses home could close the loop
      // at once, and if it waited for all that don't, each search would read the whole table.
      is_parallel_to_home = (next < grid.height) == (home < grid.height)
      queue.push((new_cost, is_parallel_to_home, next), (a, b) => a < b)
    }
  }

  none
}

fn retraced(visits: [Visit?], home: Line) -> List<Line> {
  var lines = List<Line>(), line = home
  loop {
    lines.push(line)
    line = visits[line]?.previous else panic("a route only has lines that were visited")
    if line == home { return lines }
  }
}
