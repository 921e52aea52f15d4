// Finds a cheap way to shift cases in a cube, so that a small count changes. The figures that
// change with it are the ones to hide. None of this is proved, so the caller checks the answer.
//
// Each layer of the cube is a table of reasons and regions, so a case can be shifted around a loop
// in it, as shifts.stet says. The layers still add up if a second one has the same loop. That's
// either another decision's, which goes the opposite way, or their sum's, which goes the same way.
// Where zeros and 1s leave no cheap loop that suits two layers, several loops are added together.
import ./cube { Cube, Rank, all_decisions, layers }
import ./grid { Cell }
import ./loops { Plane, can_shift }
import ./shifts { Turn }

// What a shift adds to each figure that it changes, including the totals.
pub type Shift = Map<Cell, Int>

// What a shift would hide that isn't hidden already: the figures of each rank, and then their
// cases. Earlier numbers matter more.
data Cost { figures: [Int; 7] = [0; 7], cases: Int = 0 }
Cost is Ordered

data Offer { shift: Shift, cost: Cost }
data Search { small: Cell, cube: read Cube, is_hidden: [List<Bool>] }

// This spares the totals that NOTES.md promises. Take a plain cell in the small count and one
// outside it, of which either is above 1, and move a case from that one to the other. If they're in
// one row, that's a loop which keeps the total column, and if they have one decision, it's a loop
// which keeps the decisions' totals. Otherwise it's two loops, and the second undoes the first's
// change to the quarter's total. The search tries all of those, and so never settles for a dearer
// rank.
pub fn shift_for(small: Cell, cube: Cube, is_hidden: [List<Bool>]) -> Shift {
  require cube.count(small) > 0

  search = Search { small, cube, is_hidden }
  var best: Offer? = none
  for change in [1, -1] {
    if best?.cost == Cost {} { break }
    first = search.with_loop(Map(), Turn { cell: small, change }, limit: none) else continue
    offer = search.improved(first)
    if best is not some(known) or offer.cost < known.cost { best = offer }
  }

  best?.shift else panic("a case can be added to any figure that isn't zero")
}

// For each figure that the offer would hide, dearest first, tries a loop that undoes its change.
fn Search.improved(self, take offer: Offer) -> Offer {
  for rank in Rank.all {
    for cell in offer.shift.keys() {
      if @cube.rank(cell) != rank or @is_hidden[cell.row][cell.column] { continue }
      change = offer.shift.get(cell) else continue
      undo = Turn { cell, change: if change > 0 { -1 } else { 1 } }
      if @with_loop(offer.shift, undo, limit: offer.cost) is some(better) { offer = better }
    }
  }

  offer
}

// Adds a loop in two layers to the shift, starting with this turn. Returns none if it finds no
// result that costs less than the limit.
fn Search.with_loop(self, shift: Shift, first: Turn, limit: Cost?) -> Offer? {
  plane = Plane { height: @cube.reasons + 1, width: @cube.width() }
  layer = first.cell.row % layers
  start = Turn { ..first, cell: Cell { ..first.cell, row: first.cell.row / layers } }
  var best: Offer? = none
  for other in 0..layers {
    if other == layer { continue }
    too_much = best?.cost else limit
    spent = @plus_both(Cost {}, in_layers(start, layer, other), shift) else continue
    route = plane.cheapest_loop(start, spent, too_much, (cost, turn) => {
      @plus_both(cost, in_layers(turn, layer, other), shift)
    }) else continue

    var sum = copy shift
    for turn in route.turns {
      (one, twin) = in_layers(turn, layer, other)
      for each in [one, twin] { sum.get_or_insert(each.cell, 0) += each.change }
    }

    sum.retain((_, change) => change != 0)
    var cost = Cost {}
    for cell, _ in sum { cost = @plus_hiding(cost, cell) }
    if too_much is not some(most) or cost < most { best = Offer { shift: sum, cost } }
  }

  best
}

// Returns the two turns in the cube that a turn among the reasons and the regions stands for.
fn in_layers(turn: Turn, layer: Size, other: Size) -> (Turn, Turn) {
  (top, column) = (turn.cell.row * layers, turn.cell.column)
  is_same_way = layer == all_decisions or other == all_decisions
  change = if is_same_way { turn.change } else { -turn.change }
  (
    Turn { cell: Cell { row: top + layer, column }, change: turn.change },
    Turn { cell: Cell { row: top + other, column }, change },
  )
}

inline fn Search.plus_both(self, cost: Cost, turns: (Turn, Turn), shift: Shift) -> Cost? {
  @plus_turn(try @plus_turn(cost, turns.0, shift), turns.1, shift)
}

// Returns none if the turn can't be added to the shift. A figure that the shift changes has been
// paid for, and the small one's change mustn't be undone.
inline fn Search.plus_turn(self, cost: Cost, turn: Turn, shift: Shift) -> Cost? {
  so_far = shift.get(turn.cell) else 0
  if not can_shift(@cube.count(turn.cell) + so_far, turn.change) { return none }
  if so_far == 0 { return @plus_hiding(cost, turn.cell) }
  if turn.cell == @small { none } else { cost }
}

fn Search.plus_hiding(self, take cost: Cost, cell: Cell) -> Cost {
  if not @is_hidden[cell.row][cell.column] {
    cost.figures[Int(@cube.rank(cell))] += 1
    cost.cases += @cube.count(cell)
  }

  cost
}
