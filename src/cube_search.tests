import ./cubes { cube_of, with_subtotals }

fn shift_of(cell: Cell, cube: Cube) -> Shift {
  shift_for(cell, cube, cube.counts.map(line => line.map(count => 0 < count < 5)))
}

// Draws the shift for the top left cell, with a bar between one reason and the next.
fn drawn(counts: [List<Int>]) -> Text {
  cube = cube_of(counts)
  var picture = List.filled(cube.height(), List<Str>.filled(cube.width(), "."))
  for cell, change in shift_of(Cell { row: 0, column: 0 }, cube) {
    picture[cell.row][cell.column] = if change > 0 { "+" } else { "-" }
  }

  picture.map(line => line.join("")).chunks(4).map(rows => rows.join(" ")).join(" | ")
}

test "of the blocks of eight plain cells, the one with the fewest cases is chosen" {
  expect drawn([[2, 50, 9], [50, 50, 50], [9, 50, 9], [9, 50, 9], [50, 50, 50], [9, 50, 9]])
    == "+.-. .... -.+. .... | -.+. .... +.-. .... | .... .... .... ...."
}

test "a 1 is never lowered" {
  expect drawn([[2, 1], [9, 9], [0, 0], [9, 9], [9, 9], [0, 0]])
    == "-+. +-. ... ... | +-. -+. ... ... | ... ... ... ..."
}

test "with one decision, the reasons' subtotals move along with it" {
  expect drawn([[2, 9], [0, 0], [0, 0], [9, 9], [0, 0], [0, 0]])
    == "+-. ... ... +-. | -+. ... ... -+. | ... ... ... ..."
}

test "loops are added together to spare the reasons' totals" {
  // The first reason's two rows have no region in common, so no one loop suits both layers.
  expect drawn([[2, 0], [0, 30], [0, 0], [20, 20], [20, 20], [0, 0]])
    == "+.+ .-- ... +-. | -.- .++ ... -+. | ... ... ... ..."
}

test "a case is moved between cells that have no label in common, to spare the quarter's total" {
  expect drawn([[1, 0], [0, 0], [0, 0], [0, 0], [0, 30], [0, 0]])
    == "+.+ ... ... +.+ | ... .-- ... .-- | +.+ .-- ... +-."
}

type Amount = Int where 0 <= it <= 3

test "any figure's shift changes it, adds up, and neither makes nor fills a zero" (
  amounts: [[Amount; 3]; 9],
) {
  counts = amounts.map(line => line.map(amount => Int(amount)))
  cube = cube_of(counts)
  truth = with_subtotals(counts)
  for row, line in truth {
    for column, count in line {
      expect cube.counts[row][column] == count
      if count == 0 { continue }
      var other = copy truth
      for cell, change in shift_of(Cell { row, column }, cube) {
        other[cell.row][cell.column] += change
        expect truth[cell.row][cell.column] > 0 and other[cell.row][cell.column] > 0
      }

      expect other[row][column] != count
      expect other == with_subtotals(List.filled_by(9, plain => copy other[plain + plain / 3][..3]))
    }
  }
}
