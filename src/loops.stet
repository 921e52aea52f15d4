// Finds the cells that have to be hidden along with a small one. shifts.stet says what a loop is,
// and why hiding one is enough.
import ./grid { Cell, Grid }
import ./shifts { Change, Turn, is_loop, is_on, leaves_group }

// A row or a column. The rows are numbered first, and then the columns.
type Line = Size

// What a loop would hide that isn't hidden already. Earlier fields matter more.
data Cost { totals: Int = 0, cells: Int = 0, cases: Int = 0 }
Cost is Ordered

// The size of a table, with its totals.
pub data Plane { height: Size, width: Size }

// A loop, and what it costs.
pub data Route<C> { turns: List<Turn>, cost: C }

// Returns the cheapest loop through a cell that isn't zero. There's always one, since a case could
// be added to a cell, to its two totals and to the grand total. With `hides_sum`, the loop has no
// other cell of the same group in that column.
pub fn cheapest_through(
  cell: Cell,
  grid: Grid,
  is_hidden: [List<Bool>],
  hides_sum: Bool = false,
) -> List<Turn> {
  require grid.count(cell) > 0
  claim is_loop(result, grid) and is_on(cell, result)
  claim if hides_sum { leaves_group(cell, result, grid) }

  is_barred = List.filled_by(grid.height, row => hides_sum and grid.are_grouped(row, cell.row))
  plane = Plane { height: grid.height, width: grid.width }
  var best: Route<Cost>? = none
  for is_from_row in [true, false] {
    change = plane.change_at(cell, is_from_row)
    if not can_shift(grid.count(cell), change) { continue }
    found = plane.cheapest_loop(Turn { cell, change }, Cost {}, limit: best?.cost, (cost, turn) => {
      next = turn.cell
      if next.column == cell.column and is_barred[next.row] { return none }
      if not can_shift(grid.count(next), turn.change) { return none }
      if is_hidden[next.row][next.column] { cost } else { cost.plus_hiding(next, grid) }
    })

    if found is not none { best = found }
  }

  turns = best?.turns else panic("every cell that isn't zero is on a loop")

  // The search isn't proved, so its answer is checked.
  if not (is_loop(turns, grid) and is_on(cell, turns)) { panic("the search finds a true loop") }
  if hides_sum and not leaves_group(cell, turns, grid) {
    panic("the search keeps off barred cells")
  }

  turns
}

// A reader knows that a zero is never hidden, so a count can't be shifted from zero or to zero. The
// search is slower if this is two tests.
pub fn can_shift(count: Int, change: Int) -> Bool { min(count, count + change) > 0 }

fn Cost.plus_hiding(self, cell: Cell, grid: Grid) -> Cost {
  Cost {
    totals: @totals + if grid.is_total(cell) { 1 } else { 0 },
    cells: @cells + 1,
    cases: @cases + grid.count(cell),
  }
}

// Turning from a row into a column raises the cell where they cross, and the opposite turn lowers
// it. For the total of a row or a column it's the other way around, since that's on the other side
// of the sum. The grand total is on the other side twice.
fn Plane.change_at(self, cell: Cell, is_from_row: Bool) -> Change {
  is_margin = (cell.row == @height - 1) != (cell.column == @width - 1)
  if is_from_row != is_margin { 1 } else { -1 }
}

fn Plane.turn(self, from: Line, to: Line) -> Turn {
  cell = Cell { row: min(from, to), column: max(from, to) - @height }
  Turn { cell, change: @change_at(cell, from < @height) }
}

data Visit<C> { cost: C, previous: Line }

// Closes a loop whose first turn has cost `spent`, by Dijkstra's algorithm. Returns none if there's
// no way back that costs less than the limit. `add_turn` adds a turn to the cost so far, or returns
// none if that turn can't be made.
pub fn Plane.cheapest_loop<C: Ordered + Equal + Plain>(
  self,
  first: Turn,
  spent: C,
  limit: C?,
  add_turn: fn(C, Turn) -> C?,
) -> Route<C>? {
  (row, column) = (first.cell.row, @height + first.cell.column)
  (home, start) = if @turn(row, column) == first { (row, column) } else { (column, row) }
  line_count = @height + @width
  var visits = List<Visit<C>?>.filled(line_count, none), queue = Heap<(C, Bool, Line)>()
  var is_settled = List.filled(line_count, false)  // No cheaper way to these lines can be found.
  visits[start] = Visit { cost: spent, previous: home }
  queue.push((spent, false, start), (a, b) => a < b)

  while queue.pop((a, b) => a < b) is some((cost, _, line)) {
    if limit is some(too_much) and cost >= too_much { return none }
    if visits[home]?.cost == cost { return Route { turns: @retraced(visits, home), cost } }
    if visits[line]?.cost != cost { continue }  // A cheaper way to this line was found since.

    is_settled[line] = true
    (from, end) = if line < @height { (@height, line_count) } else { (0, @height) }
    for next in from..end {
      if is_settled[next] { continue }
      if line == start and next == home { continue }  // That would only undo the first turn.
      new_cost = add_turn(cost, @turn(line, next)) else continue
      if visits[next] is some(known) and known.cost <= new_cost { continue }
      visits[next] = Visit { cost: new_cost, previous: line }
      is_settled[next] = new_cost == cost

      // Most loops cost nothing, so ties are common. A line that crosses home could close the loop
      // at once, and if it waited for all that don't, each search would read the whole table.
      is_parallel_to_home = (next < @height) == (home < @height)
      queue.push((new_cost, is_parallel_to_home, next), (a, b) => a < b)
    }
  }

  none
}

// Returns the loop's turns, last first.
fn Plane.retraced<C>(self, visits: [Visit<C>?], home: Line) -> List<Turn> {
  var turns = List<Turn>(), line = home
  loop {
    previous = visits[line]?.previous else panic("a route only has lines that were visited")
    turns.push(@turn(previous, line))
    line = previous
    if line == home { return turns }
  }
}
