// Finds a cheap way to shift cases in a cube, so that a small count changes. The figures that
// change with it are the ones to hide. None of this is proved, so the caller checks the answer.
//
// Each layer of the cube is a table of reasons and regions, so a case can be shifted around a loop
// in it, as any_table/turn.stet says. The layers still add up if a second one, its twin, has the
// same loop. That's either another decision's, which goes the opposite way, or their sum's, which
// goes the same way. Where zeros and 1s leave no cheap loop that suits two layers, several loops
// are added together.
import ../any_table/cell { Cell }
import ../any_table/plane { Plane, Price }
import ../any_table/turn { Change, Turn, can_shift }
import ./cube { Cube, Rank, all_decisions, layers }

// What a shift adds to each figure that it changes, including the totals.
pub type Shift = Map<Cell, Int>

// What a shift would hide that isn't hidden already: the figures of each rank, and then their
// cases. Earlier numbers matter more.
data Cost { figures: [Int; 7] = [0; 7], cases: Int = 0 }
Cost is Ordered

Cost is Price {
  fn free() -> Cost { Cost {} }
  fn is_free(self) -> Bool { @cases == 0 }  // A zero is never hidden.

  fn plus(self, other: Cost) -> Cost {
    var sum = self
    for rank, count in other.figures { sum.figures[rank] += count }
    sum.cases += other.cases
    sum
  }
}

// Hiding any figure costs more than this, so as a limit it only allows what's hidden already.
const next_to_nothing = Cost { cases: 1 }

// For a layer and its twin, the turns that the counts of both allow.
type Planes = Map<(Size, Size), Plane>

// How a shift begins: the two layers of its first loop, and what that adds to the small count.
data Opening { layer: Size, twin_layer: Size, change: Change }

// A first loop may change totals that should stay shown, and then more loops are added to undo
// those changes. Their sum is a repair. Small counts with the same opening often need the same
// repair, and it's slow to find, so `repairs` keeps the latest for each opening.
pub type Finder { planes: Planes, repairs: Map<Opening, Shift> }

pub fn Finder.of(cube: Cube) -> Finder {
  var planes: Planes = Map()
  for layer in 0..layers {
    for twin_layer in 0..layers {
      if twin_layer == layer { continue }
      planes[(layer, twin_layer)] = Plane.of(cube.reasons + 1, cube.width(), turn => {
        (own, twin) = in_layers(turn, layer, twin_layer)
        can_shift(cube.count(own.cell), own.change)
          and can_shift(cube.count(twin.cell), twin.change)
      })
    }
  }

  Finder { planes, repairs: Map() }
}

// `twin_layer` is that of the last loop that was added.
data Offer { shift: Shift, cost: Cost, twin_layer: Size }
data Search { small: Cell, cube: read Cube, planes: read Planes, is_hidden: [List<Bool>] }

// This spares the totals that NOTES.md promises. Take a plain cell in the small count and one
// outside it, of which either is above 1, and move a case from that one to the other. If they're in
// one row, that's a loop which keeps the total column, and if they have one decision, it's a loop
// which keeps the decisions' totals. Otherwise it's two loops, and the second undoes the first's
// change to the quarter's total. The search tries all of those, and so never settles for a dearer
// rank.
pub fn Finder.shift_for(edit self, small: Cell, cube: Cube, is_hidden: [List<Bool>]) -> Shift {
  require cube.count(small) > 0

  search = Search { small, cube, planes: @planes, is_hidden }
  if search.free_shift(@repairs) is some(free) { return free }

  var best: Offer? = none
  for change in [1, -1] {
    if best?.cost == Cost {} { break }
    first = search.with_loop(Map(), Turn { cell: small, change }, limit: none) else continue
    offer = search.improved(first)
    if best is some(known) and known.cost <= offer.cost { continue }
    opening = Opening { layer: small.row % layers, twin_layer: first.twin_layer, change }
    repair = difference(offer.shift, first.shift)
    if not repair.is_empty() { @repairs[opening] = repair }
    best = offer
  }

  best?.shift else panic("a case can be added to any figure that isn't zero")
}

fn difference(take shift: Shift, part: Shift) -> Shift {
  for cell, change in part { shift.get_or_insert(cell, 0) -= change }
  shift.retain((_, change) => change != 0)
  shift
}

// Most small counts have a shift that hides nothing more, and it's far quicker to look just for
// that. It may be one loop, with or without an earlier count's repair.
fn Search.free_shift(self, repairs: Map<Opening, Shift>) -> Shift? {
  for opening, repair in repairs {
    if opening.layer != @small.row % layers or repair.has(@small) { continue }
    first = Turn { cell: @small, change: opening.change }
    offer = @with_loop_in(opening.twin_layer, repair, first, limit: next_to_nothing) else continue

    // The repair may lower a 1 that only the earlier loop had raised.
    if offer.shift.all((cell, sum) => @cube.count(cell) + sum > 0) { return offer.shift }
  }

  for change in [1, -1] {
    first = Turn { cell: @small, change }
    if @with_loop(Map(), first, limit: next_to_nothing) is some(offer) { return offer.shift }
  }

  none
}

// For each figure that the offer would hide, dearest first, tries a loop that undoes its change.
fn Search.improved(self, take offer: Offer) -> Offer {
  for rank in Rank.all {
    for cell in offer.shift.keys() {
      if @cube.rank(cell) != rank or @is_hidden[cell.row][cell.column] { continue }
      change = offer.shift.get(cell) else continue
      undo = Turn { cell, change: if change > 0 { -1 } else { 1 } }
      if @with_loop(offer.shift, undo, limit: offer.cost) is some(better) { offer = better }
    }
  }

  offer
}

// Adds a loop in two layers to the shift, starting with this turn. Returns none if it finds no
// result that costs less than the limit.
fn Search.with_loop(self, shift: Shift, first: Turn, limit: Cost?) -> Offer? {
  var best: Offer? = none
  for twin_layer in 0..layers {
    if twin_layer == first.cell.row % layers { continue }
    if @with_loop_in(twin_layer, shift, first, best?.cost else limit) is some(better) {
      best = better
    }
  }

  best
}

fn Search.with_loop_in(self, twin_layer: Size, shift: Shift, first: Turn, limit: Cost?) -> Offer? {
  layer = first.cell.row % layers
  start = Turn { ..first, cell: Cell { ..first.cell, row: first.cell.row / layers } }

  // A 1 that the shift has raised can be lowered again, which the planes don't know.
  raised = shift.filter_map((cell, _) => {
    if @cube.count(cell) == 1 { Cell { ..cell, row: cell.row / layers } } else { none }
  })

  plane = @planes[(layer, twin_layer)]
  route = try plane.cheapest_loop<Cost>(start, limit, raised, turn => {
    @cost_of_pair(in_layers(turn, layer, twin_layer), shift)
  })

  var sum = copy shift
  for turn in route.turns {
    (own, twin) = in_layers(turn, layer, twin_layer)
    for each in [own, twin] { sum.get_or_insert(each.cell, 0) += each.change }
  }

  sum.retain((_, change) => change != 0)
  var cost = Cost {}
  for cell, _ in sum { cost = @plus_hiding(cost, cell) }
  if limit is not some(most) or cost < most { Offer { shift: sum, cost, twin_layer } } else { none }
}

// Returns the two turns in the cube that a turn among the reasons and the regions stands for.
fn in_layers(turn: Turn, layer: Size, twin_layer: Size) -> (Turn, Turn) {
  (top, column) = (turn.cell.row * layers, turn.cell.column)
  is_same_way = layer == all_decisions or twin_layer == all_decisions
  change = if is_same_way { turn.change } else { -turn.change }
  (
    Turn { cell: Cell { row: top + layer, column }, change: turn.change },
    Turn { cell: Cell { row: top + twin_layer, column }, change },
  )
}

// Returns the cost of adding a turn and its twin to the shift, or none if either can't be added.
inline fn Search.cost_of_pair(self, turns: (Turn, Turn), shift: Shift) -> Cost? {
  @plus_turn(try @plus_turn(Cost {}, turns.0, shift), turns.1, shift)
}

// Returns none if the turn can't be added to the shift. A figure that the shift changes has been
// paid for, and the small one's change mustn't be undone.
inline fn Search.plus_turn(self, cost: Cost, turn: Turn, shift: Shift) -> Cost? {
  so_far = shift.get(turn.cell) else 0
  if not can_shift(@cube.count(turn.cell) + so_far, turn.change) { return none }
  if so_far == 0 { return @plus_hiding(cost, turn.cell) }
  if turn.cell == @small { none } else { cost }
}

fn Search.plus_hiding(self, take cost: Cost, cell: Cell) -> Cost {
  if not @is_hidden[cell.row][cell.column] {
    cost.figures[Int(@cube.rank(cell))] += 1
    cost.cases += @cube.count(cell)
  }

  cost
}
