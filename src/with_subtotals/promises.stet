// The three promises about the totals that stay shown in a table with subtotals.
import ../any_table/cell { Cell }
import ../any_table/figure { Figure }
import ./cube { Cube, all_decisions, layers }

pub fn are_kept(figures: [List<Figure>], cube: Cube, threshold: Int) -> Bool {
  rows = List.filled_by(cube.height(), row => Row {
    is_plain: row < layers * cube.reasons and row % layers != all_decisions,
    layer: row % layers,
    total: cube.count(Cell { row, column: cube.regions }),
    is_small: 0 < cube.count(Cell { row, column: cube.regions }) < threshold,
    is_shown: figures[row][cube.regions] is :shown(_),
    has_cell_above_one: cube.counts[row][..cube.regions].any(count => count > 1),
  })

  plain = rows.filter(row => row.is_plain)
  (decisions, quarter) = (rows[rows.size - layers..rows.size - 1], rows[rows.size - 1])

  owes_quarter = not quarter.is_small and plain.any(row => row.has_cell_above_one)
  owes_decisions = decisions.all(decision => {
    not decision.is_small
      and (decision.total == 0
        or plain.any(row => row.layer == decision.layer and row.has_cell_above_one))
  })

  owes_column =
    rows.all(row => not row.is_small) and plain.all(row => row.total == 0 or row.has_cell_above_one)

  (quarter.is_shown or not owes_quarter)
    and (decisions.all(row => row.is_shown) or not owes_decisions)
    and (rows.all(row => row.is_shown) or not owes_column)
}

// What the promises need to know of a row. `is_small` and `is_shown` are about its total.
data Row {
  is_plain: Bool,
  layer: Int,
  total: Int,
  is_small: Bool,
  is_shown: Bool,
  has_cell_above_one: Bool,
}
