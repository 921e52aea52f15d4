// What a reader can tell from the published figures. This shares no code with the hiding.
import ../any_table/cell { Cell }
import ../any_table/figure { Figure }

pub fn hidden_cells(figures: [List<Figure>]) -> List<Cell> {
  var cells = List<Cell>()
  for row, line in figures {
    for column, figure in line {
      if figure is :hidden(_) { cells.push(Cell { row, column }) }
    }
  }

  cells
}

// The reader knows that what's shown is true, and that a hidden count isn't zero.
pub fn could_be(figure: Figure, count: Int) -> Bool {
  if figure is :shown(shown) { count == shown } else { count > 0 }
}

pub fn is_consistent(guess: [List<Int>], figures: [List<Figure>]) -> Bool {
  every row, line in figures {
    every column, figure in line { could_be(figure, guess[row][column]) }
  }
}

// ## A reader who adds and subtracts a grid's rows and columns

// Returns the hidden cells that follow from adding and subtracting rows and columns, by Gaussian
// elimination. It knows nothing of loops. With such sums, a pivot is always 1 or -1.
pub fn solved_by_subtraction(figures: [List<Figure>]) -> List<Cell> {
  (height, width) = (figures.size, figures[0].size)
  unknowns = hidden_cells(figures)
  var sums = List.filled(height + width, List.filled(unknowns.size, 0))
  for at, cell in unknowns {
    sums[cell.row][at] = if cell.column == width - 1 { -1 } else { 1 }
    sums[height + cell.column][at] = if cell.row == height - 1 { -1 } else { 1 }
  }

  for at in 0..sums.size {
    pivot = copy sums[at]
    lead = pivot.find_where(factor => factor != 0) else continue
    expect pivot[lead].abs() == 1
    for other, edit sum in sums {
      times = sum[lead] * pivot[lead]
      if other == at or times == 0 { continue }
      for unknown, factor in pivot { sum[unknown] -= times * factor }
    }
  }

  sums
    .filter(sum => sum.count(factor => factor != 0) == 1)
    .filter_map(sum => sum.find_where(factor => factor != 0).map(at => unknowns[at]))
}

// True if the sum of three rows in one column follows in that way, starting with the row `top`.
pub fn has_solved_sum(figures: [List<Figure>], top: Size, column: Size) -> Bool {
  // Moving the group's cells to a new column makes their sum a hidden cell, in a new row.
  // That changes some signs, which make no difference to which cells can be isolated.
  var wider = figures.map(line => [Figure.shown(0)] + line)
  for edit line in wider[top..top + 3] { line.swap(0, column + 1) }
  var sums = List.filled(wider[0].size, Figure.shown(0))
  sums[0] = :hidden(:small)
  sums[column + 1] = :hidden(:small)
  wider.insert(0, sums)
  solved_by_subtraction(wider).has(Cell { row: 0, column: 0 })
}
