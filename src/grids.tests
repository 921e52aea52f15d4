// A helper for tests that need a grid.
import ./any_table/cell { Cell }
import ./without_subtotals/grid { Grid }

// Returns the grid that has these counts, and their totals. Its rows are grouped in order.
pub fn grid_of(counts: [List<Int>], rows_per_group: Size = 1) -> Grid {
  var cases = List<Cell>()
  for row, line in counts {
    for column, count in line { cases.grow_by(count, Cell { row, column }) }
  }

  Grid.of(List.filled_by(counts.size, row => row / rows_per_group), counts[0].size, cases)
}
