import random
import ../test_helpers/tables { cube_of, with_subtotals }

fn shift_of(cell: Cell, cube: Cube) -> Shift {
  var finder = Finder.of(cube)
  finder.shift_for(cell, cube, cube.counts.map(line => line.map(count => 0 < count < 5)))
}

// Draws the shift for the top left cell, with a bar between one reason and the next.
fn drawn(counts: [List<Int>]) -> Text {
  cube = cube_of(counts)
  var picture = List.filled(cube.height(), List<Str>.filled(cube.width(), "."))
  for cell, change in shift_of(Cell { row: 0, column: 0 }, cube) {
    picture[cell.row][cell.column] = if change > 0 { "+" } else { "-" }
  }

  picture.map(line => line.join("")).chunks(4).map(rows => rows.join(" ")).join(" | ")
}

test "of the blocks of eight plain cells, the one with the fewest cases is chosen" {
  expect drawn([[2, 50, 9], [50, 50, 50], [9, 50, 9], [9, 50, 9], [50, 50, 50], [9, 50, 9]])
    == "+.-. .... -.+. .... | -.+. .... +.-. .... | .... .... .... ...."
}

test "a 1 is never lowered" {
  expect drawn([[2, 1], [9, 9], [0, 0], [9, 9], [9, 9], [0, 0]])
    == "-+. +-. ... ... | +-. -+. ... ... | ... ... ... ..."
}

test "with one decision, the reasons' subtotals move along with it" {
  expect drawn([[2, 9], [0, 0], [0, 0], [9, 9], [0, 0], [0, 0]])
    == "+-. ... ... +-. | -+. ... ... -+. | ... ... ... ..."
}

test "loops are added together to spare the reasons' totals" {
  // The first reason's two rows have no region in common, so no one loop suits both layers.
  expect drawn([[2, 0], [0, 30], [0, 0], [20, 20], [20, 20], [0, 0]])
    == "+.+ .-- ... +-. | -.- .++ ... -+. | ... ... ... ..."
}

test "a case is moved between cells that have no label in common, to spare the quarter's total" {
  expect drawn([[1, 0], [0, 0], [0, 0], [0, 0], [0, 30], [0, 0]])
    == "+.+ ... ... +.+ | ... .-- ... .-- | +.+ .-- ... +-."
}

test "a later loop may lower a 1 that an earlier one raised" {
  // Otherwise nine figures that aren't small would be hidden.
  cube = cube_of([[1, 0, 0], [0, 0, 0], [0, 1, 9], [1, 9, 0], [0, 0, 0], [1, 1, 0]])
  expect shift_of(Cell { row: 0, column: 0 }, cube).count((cell, _) => cube.count(cell) >= 5) == 8
}

type Amount = Int where 0 <= it <= 3

test "any figure's shift changes it, adds up, and neither makes nor fills a zero" (
  amounts: [[Amount; 3]; 9],
) {
  counts = amounts.map(line => line.map(amount => Int(amount)))
  cube = cube_of(counts)
  truth = with_subtotals(counts)
  for row, line in truth {
    for column, count in line {
      expect cube.counts[row][column] == count
      if count == 0 { continue }
      var other = copy truth
      for cell, change in shift_of(Cell { row, column }, cube) {
        other[cell.row][cell.column] += change
        expect truth[cell.row][cell.column] > 0 and other[cell.row][cell.column] > 0
      }

      expect other[row][column] != count
      expect other == with_subtotals(List.filled_by(9, plain => copy other[plain + plain / 3][..3]))
    }
  }
}

type Side = Size where 1 <= it <= 6

test "what's kept from earlier counts only changes a shift to a true one that hides nothing more" (
  seed: Int,
  reasons: Side,
  regions: Side,
) {
  var rng = random.new(seed)
  (zeros, larger) = (rng.below(70), rng.below(20))
  cube = cube_of(List.filled_by(3 * reasons, _ => List.filled_by(regions, _ => {
    if rng.below(100) < zeros { 0 } else if rng.below(100) < larger { 2 + rng.below(5) } else { 1 }
  })))

  var finder = Finder.of(cube)
  var is_hidden = cube.counts.map(line => line.map(count => 0 < count < 5))
  for row, line in cube.counts {
    for column, count in line {
      if not (0 < count < 5) { continue }
      small = Cell { row, column }
      var fresh = Finder { ..finder, repairs: Map() }
      shift = finder.shift_for(small, cube, is_hidden)
      expect shift.has(small) and shift.all((cell, change) => cube.count(cell) + change > 0)
      expect shift == fresh.shift_for(small, cube, is_hidden)
        or shift.all((cell, _) => is_hidden[cell.row][cell.column])
      for cell, _ in shift { is_hidden[cell.row][cell.column] = true }
    }
  }
}
