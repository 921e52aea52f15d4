// A helper for tests that need a grid.
import ./grid { Cell, Grid }

// Returns the grid that has these counts, and their totals.
pub fn grid_of(counts: [List<Int>]) -> Grid {
  var cases = List<Cell>()
  for row, line in counts {
    for column, count in line { cases.grow_by(count, Cell { row, column }) }
  }

  Grid.of(counts.size, counts[0].size, cases)
}
