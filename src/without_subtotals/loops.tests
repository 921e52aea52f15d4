import ../any_table/turn { Change }
import ../test_helpers/tables { grid_of }

// Each turn is a row, a column and a change.
fn passes(counts: [List<Int>], turns: [(Size, Size, Change)]) -> Bool {
  is_loop(
    turns.map(((row, column, change)) => Turn { cell: Cell { row, column }, change }),
    grid_of(counts),
  )
}

const rectangle: List<(Size, Size, Change)> = [(0, 0, 1), (0, 1, -1), (1, 1, 1), (1, 0, -1)]

test "a loop may raise a 1, but can't lower one or touch a zero" {
  expect passes([[1, 2], [2, 1]], rectangle)
  expect not passes([[2, 1], [2, 2]], rectangle)
  expect not passes([[0, 2], [2, 2]], rectangle)
}

test "a total moves with its cell, and not against it" {
  expect passes([[3]], [(0, 0, 1), (0, 1, 1), (1, 1, 1), (1, 0, 1)])
  expect not passes([[3]], rectangle)
}

test "a tour that's open, unbalanced, out of order or outside the grid isn't a loop" {
  counts: List<List<Int>> = [[5, 5], [5, 5]]
  expect not passes(counts, rectangle[..each(1, 2, 3)])
  expect not passes(counts, [(0, 0, 1), (0, 1, -1), (1, 1, -1), (1, 0, 1)])
  expect not passes(counts, [(0, 0, 1), (0, 1, 1), (1, 1, -1), (1, 0, -1)])
  expect not passes(counts, [(0, 0, 1), (1, 1, 1), (0, 1, -1), (1, 0, -1)])
  expect not passes(counts, [(0, 0, 1), (0, 3, -1), (1, 3, 1), (1, 0, -1)])
}

test "two loops that share a row or a column aren't one loop" {
  counts = List.filled(4, List.filled(4, 5))
  beside: List<(Size, Size, Change)> = [(1, 2, 1), (1, 3, -1), (2, 3, 1), (2, 2, -1)]
  below: List<(Size, Size, Change)> = [(2, 0, 1), (3, 0, -1), (3, 2, 1), (2, 2, -1)]
  second = each(beside, below)
  expect passes(counts, second) and not passes(counts, rectangle + second)
}

test "raising a cell and lowering it again isn't a loop" {
  expect not passes([[5]], [(0, 0, 1), (0, 0, -1)])
}
