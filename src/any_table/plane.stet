// Searches the rows and columns of a table for the cheapest loop. It's run for nearly every small
// count, so it has to read as little of the table as it can.
import ./cell { Cell }
import ./turn { Change, Turn }

// A row or a column. The rows are numbered first, and then the columns.
type Line = Size

// The size of a table, with its totals. For each line, `exits` has those that a loop may turn into
// from it, and `entries` has those that it may have come from. Zeros and 1s allow few turns.
pub type Plane { height: Size, width: Size, exits: List<List<Line>>, entries: List<List<Line>> }

pub fn Plane.of(height: Size, width: Size, may_turn: fn(Turn) -> Bool) -> Plane {
  no_turns = List.filled(height + width, List<Line>())
  var plane = Plane { height, width, exits: no_turns, entries: no_turns }
  for row in 0..height {
    for column in height..height + width {
      for (from, to) in [(row, column), (column, row)] {
        if not may_turn(plane.turn(from, to)) { continue }
        plane.exits[from].push(to)
        plane.entries[to].push(from)
      }
    }
  }

  plane
}

// Turning from a row into a column raises the cell where they cross, and the opposite turn lowers
// it. For the total of a row or a column it's the other way around, since that's on the other side
// of the sum. The grand total is on the other side twice.
fn Plane.change_at(self, cell: Cell, is_from_row: Bool) -> Change {
  is_margin = (cell.row == @height - 1) != (cell.column == @width - 1)
  if is_from_row != is_margin { 1 } else { -1 }
}

fn Plane.turn(self, from: Line, to: Line) -> Turn {
  cell = Cell { row: min(from, to), column: max(from, to) - @height }
  Turn { cell, change: @change_at(cell, from < @height) }
}

// The cost of some turns. Nothing costs less than no turns.
pub trait Price: Ordered + Equal + Plain {
  free() -> Self
  is_free(self) -> Bool
  plus(self, other: Self) -> Self
}

// A loop, and what it costs.
pub data Route<C> { turns: List<Turn>, cost: C }

// Closes a loop that starts with this turn, or returns none if none costs less than the limit.
// `cost_of` returns none for a turn that can't be made. Any that it allows has to be one of the
// plane's, or be at one of the `extra` cells.
//
// This is Dijkstra's algorithm, from both ends at once. Where few counts can be lowered, one end
// soon runs out of lines to reach, and where many can, the two soon meet.
pub fn Plane.cheapest_loop<C: Price>(
  self,
  first: Turn,
  limit: C?,
  extra: [Cell],
  cost_of: fn(Turn) -> C?,
) -> Route<C>? {
  spent = try cost_of(first)
  (row, column) = (first.cell.row, @height + first.cell.column)
  (home, start) = if @turn(row, column) == first { (row, column) } else { (column, row) }
  var ahead = End.new(start, spent, @exits.size), behind = End.new(home, C.free(), @exits.size)
  var best = Meeting<C> { line: none, cost: limit }
  while ahead.nearest() is some(one) and behind.nearest() is some(other) {
    least = one.cost.plus(other.cost)  // No loop that's still to be found costs less.

    // A line of totals may have thousands of turns, and this often saves trying them all.
    if (one.line < @height) != (other.line < @height) {
      ahead.reach([other.line], one, behind, least, edit best, to => cost_of(@turn(one.line, to)))
    }

    if not best.is_beaten_by(least) { break }

    // Neither end does much more work than the other.
    if ahead.work + @exits[one.line].size <= behind.work + @entries[other.line].size {
      for lines in [@exits[one.line][..], @crossing(one.line, extra)[..]] {
        ahead.reach(lines, one, behind, least, edit best, to => cost_of(@turn(one.line, to)))
      }

      ahead.leave_nearest()
    } else {
      for lines in [@entries[other.line][..], @crossing(other.line, extra)[..]] {
        behind.reach(
          lines,
          other,
          ahead,
          least,
          edit best,
          from => cost_of(@turn(from, other.line)),
        )
      }

      behind.leave_nearest()
    }
  }

  middle = try best.line
  lines = ahead.way_back(middle).reversed() + behind.way_back(middle)[1..] + [start]
  Route {
    turns: List.filled_by(lines.size - 1, at => @turn(lines[at], lines[at + 1])),
    cost: try best.cost,
  }
}

// Returns the lines that cross this one at any of these cells.
fn Plane.crossing(self, line: Line, cells: [Cell]) -> List<Line> {
  cells.filter_map(cell => {
    column: Line = @height + cell.column
    if line == cell.row { column } else if line == column { cell.row } else { none }
  })
}

// Where the two ends meet on the cheapest loop so far. Until there is one, `cost` is the limit.
data Meeting<C> { line: Line?, cost: C? }

fn Meeting.is_beaten_by<C: Price>(self, cost: C) -> Bool { @cost is not some(most) or cost < most }

// A way to a line from one end of the search.
data Visit<C> { cost: C, line: Line, previous: Line }

// One end of the search. The lines that it has reached, and has yet to go on from, are in `ready`
// if they cost the same as the last that it took from `dearer`.
type End<C> {
  origin: Line,
  visits: List<Visit<C>>,
  places: List<u32>,       // for each line, 1 more than its place in `visits`, or 0
  is_settled: List<Bool>,  // No cheaper way to these lines can be found.
  ready: Deque<Line>,
  dearer: Heap<(C, Line)>,
  work: Int = 0,  // how many turns it has looked at
}

fn End.new<C: Price>(line: Line, cost: C, line_count: Size) -> End<C> {
  var end = End<C> {
    origin: line,
    visits: [],
    places: List.filled(line_count, u32(0)),
    is_settled: List.filled(line_count, false),
    ready: Deque(),
    dearer: Heap(),
  }

  end.record(Visit { cost, line, previous: line })
  end.settle(line)
  end
}

fn End.visit<C: Price>(self, line: Line) -> read Visit<C>? { @visits.get(Int(@places[line]) - 1) }

fn End.record<C: Price>(edit self, visit: Visit<C>) {
  if @places[visit.line] == 0 {
    @visits.push(visit)
    @places[visit.line] = u32(@visits.size)
  } else {
    @visits[@places[visit.line] - 1] = visit
  }
}

fn End.settle<C: Price>(edit self, line: Line) {
  @is_settled[line] = true
  @ready.push_back(line)
}

// Returns the cheapest line that this end has yet to go on from.
fn End.nearest<C: Price>(edit self) -> Visit<C>? {
  while @ready.is_empty() {
    (_, line) = try @dearer.pop((a, b) => a < b)
    if not @is_settled[line] { @settle(line) }
  }

  @visit(@ready[0])
}

fn End.leave_nearest<C: Price>(edit self) { _ = @ready.pop_front() }

// Tries the turns between a line and these others.
fn End.reach<C: Price>(
  edit self,
  lines: [Line],
  from: Visit<C>,
  other: End<C>,
  least: C,
  edit best: Meeting<C>,
  cost_of: fn(Line) -> C?,
) {
  @work += lines.size
  for line in lines {
    if @is_settled[line] { continue }
    if from.line == @origin and line == other.origin { continue }  // That undoes the first turn.
    step = cost_of(line) else continue
    cost = from.cost.plus(step)
    if not best.is_beaten_by(cost) { continue }
    if @visit(line) is some(known) and known.cost <= cost { continue }
    @record(Visit { cost, line, previous: from.line })
    if step.is_free() { @settle(line) } else { @dearer.push((cost, line), (a, b) => a < b) }

    rest = other.visit(line) else continue
    whole = cost.plus(rest.cost)

    // A tie isn't taken, since the two ways may cross at the line where they first met.
    if best.is_beaten_by(whole) { best = Meeting { line, cost: whole } }
    if whole == least { return }
  }
}

// Returns the lines from this one back to where the end began.
fn End.way_back<C: Price>(self, from: Line) -> List<Line> {
  var lines: List<Line> = [from], line = from
  while line != @origin {
    line = @visit(line)?.previous else panic("a way only has lines that were visited")
    lines.push(line)
  }

  lines
}
