// A rectangle of counts, whose last row and last column hold the totals.

pub data Cell { row: Size, column: Size }

// The height and the width include the totals.
pub type Grid {
  pub readonly height: Size,
  pub readonly width: Size,
  pub readonly counts: List<List<Size>>,
}
  claim @height > 0 and @width > 0 and has_shape(@counts, @height, @width)

pub spec fn has_shape<T: Exact>(rows: [List<T>], height: Int, width: Int) -> Bool {
  rows.size == height and every row in rows { row.size == width }
}

// Counts the cases, given the cell of each. `rows` and `columns` don't include the totals.
pub fn Grid.of(rows: Size, columns: Size, cases: [Cell]) -> Grid {
  require every case in cases { case.row < rows and case.column < columns }
  claim result.height == rows + 1 and result.width == columns + 1

  // Each case is counted once in its cell, in its row's total, in its column's and in the corner.
  claim every row in 0..=rows {
    every column in 0..=columns {
      result.counts[row][column] == cases.count(
        case => (row == case.row or row == rows) and (column == case.column or column == columns)
      )
    }
  }

  var counts = List.filled(rows + 1, List<Size>.filled(columns + 1, 0))
  for done, case in cases {
    invariant has_shape(counts, rows + 1, columns + 1)
    invariant every row in 0..=rows {
      every column in 0..=columns {
        counts[row][column] == cases[..done].count(
          earlier => (row == earlier.row or row == rows)
            and (column == earlier.column or column == columns)
        )
      }
    }

    counts[case.row][case.column] += 1
    counts[case.row][columns] += 1
    counts[rows][case.column] += 1
    counts[rows][columns] += 1
  }

  Grid { height: rows + 1, width: columns + 1, counts }
}

pub fn Grid.count(self, cell: Cell) -> Size { @counts[cell.row][cell.column] }

pub fn Grid.is_total(self, cell: Cell) -> Bool {
  cell.row == @height - 1 or cell.column == @width - 1
}

expect Grid.of(0, 0, []).counts == [[0]]
