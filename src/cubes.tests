// Helpers for tests that need a cube.
import ./any_table/cell { Cell }
import ./with_subtotals/cube { Cube }

// Returns the cube that has these plain rows, three for each reason, and their totals.
pub fn cube_of(counts: [List<Int>]) -> Cube {
  var cases = List<Cell>()
  for row, line in counts {
    for column, count in line { cases.grow_by(count, Cell { row: row + row / 3, column }) }
  }

  Cube.of(counts.size / 3, counts[0].size, cases)
}

// Adds the totals to plain rows, by adding up lines. It shares no code with the cube.
pub fn with_subtotals(counts: [List<Int>]) -> List<List<Int>> {
  rows = counts.map(line => line + [line.sum()])
  by_decision = List.filled_by(3, decision => {
    added(List.filled_by(rows.size / 3, reason => rows[3 * reason + decision]))
  })

  (rows + by_decision).chunks(3).list().flat_map(three => three + [added(three)])
}

fn added(rows: [List<Int>]) -> List<Int> {
  List.filled_by(rows[0].size, column => rows.sum(line => line[column]))
}
