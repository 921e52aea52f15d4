// Builds the tables that the tests hide, and draws the answers.
import ../any_table/cell { Cell }
import ../any_table/figure { Figure }
import ../with_subtotals/cube { Cube }
import ../without_subtotals/grid { Grid }

// Returns the grid that has these counts, and their totals. Its rows are grouped in order.
pub fn grid_of(counts: [List<Int>], rows_per_group: Size = 1) -> Grid {
  var cases = List<Cell>()
  for row, line in counts {
    for column, count in line { cases.grow_by(count, Cell { row, column }) }
  }

  Grid.of(List.filled_by(counts.size, row => row / rows_per_group), counts[0].size, cases)
}

// Returns the cube that has these plain rows, three for each reason, and their totals.
pub fn cube_of(counts: [List<Int>]) -> Cube {
  var cases = List<Cell>()
  for row, line in counts {
    for column, count in line { cases.grow_by(count, Cell { row: row + row / 3, column }) }
  }

  Cube.of(counts.size / 3, counts[0].size, cases)
}

// Adds the totals of the rows and the columns. It shares no code with the grid.
pub fn with_totals(counts: [List<Int>]) -> List<List<Int>> {
  rows = counts.map(line => line + [line.sum()])
  rows + [List.filled_by(rows[0].size, column => rows.sum(line => line[column]))]
}

// Adds the totals to plain rows, by adding up lines. It shares no code with the cube.
pub fn with_subtotals(counts: [List<Int>]) -> List<List<Int>> {
  rows = counts.map(line => line + [line.sum()])
  by_decision = List.filled_by(3, decision => {
    added(List.filled_by(rows.size / 3, reason => rows[3 * reason + decision]))
  })

  (rows + by_decision).chunks(3).list().flat_map(three => three + [added(three)])
}

fn added(rows: [List<Int>]) -> List<Int> {
  List.filled_by(rows[0].size, column => rows.sum(line => line[column]))
}

// Draws a small figure as s, and one that's hidden to protect another as p.
pub fn picture_of(figures: [List<Figure>]) -> List<Text> {
  figures.map(line => line.map(figure => mark_for(figure)).join(" "))
}

fn mark_for(figure: Figure) -> Text {
  match figure {
    :shown(count) => "{count}"
    :hidden(:small) => "s"
    :hidden(:protects(_)) => "p"
  }
}
