import ./test_helpers/readers { is_consistent }
import ./test_helpers/tables { cube_of, grid_of, with_subtotals, with_totals }
import ./with_subtotals/cube_hiding

fn shown(percents: [Percent?]) -> Text {
  percents.map(percent => percent?.text() else "n/a").join(" ")
}

// Returns the percentages for these plain rows, which are three for each reason.
fn without_subtotals(counts: [List<Int>]) -> Text {
  grid = grid_of(counts, rows_per_group: 3)
  shown(in_grid(grid, grid_hiding.hide(grid, 5)))
}

fn subtotaled(counts: [List<Int>]) -> Text {
  cube = cube_of(counts)
  shown(in_cube(cube, cube_hiding.hide(cube, 5)))
}

test "a share is rounded to the nearest tenth, and a half goes up" {
  expect shown([share(5, 16), share(11, 16), share(1, 12), share(2, 3)]) == "31.3 68.8 8.3 66.7"
  expect shown([share(1, 2000), share(1, 2001), share(1999, 2000), share(1998, 1999)])
    == "0.1 0.0 100.0 99.9"

  // In floats, 23 / 80 * 100 falls just short of 28.75, and would be rounded down.
  expect shown([share(23, 80), share(23 << 48, 80 << 48), share(0, 0)]) == "28.8 28.8 n/a"
}

test "a hidden total has no percentage, but one beside it does if the reason's total is known" {
  expect without_subtotals([[40], [10], [2]]) == "76.9 n/a n/a 100.0"
  expect subtotaled([[40], [10], [2]]) == "76.9 n/a n/a 100.0 76.9 n/a n/a 100.0"
}

test "each reason's total may follow from a region of its own" {
  expect without_subtotals([[40, 0], [10, 0], [2, 0], [0, 9], [0, 20], [0, 1]])
    == "76.9 n/a n/a n/a 66.7 n/a 100.0"
}

test "a shown total has no percentage if that would give away a rare reason's cases" {
  // With 75.0 beside the 150, the first reason would have 200 of the quarter's 201 cases.
  counts: List<List<Int>> = [[50], [150], [0], [1], [0], [0]]
  expect without_subtotals(counts) == "n/a n/a 0.0 100.0 0.0 0.0 100.0"
  expect subtotaled(counts) == "n/a n/a 0.0 100.0 100.0 0.0 0.0 100.0 25.4 74.6 0.0 100.0"
}

test "it has one if the quarter's total was hidden in place of its reason's" {
  counts: List<List<Int>> = [[50, 50, 0], [50, 50, 0], [0, 0, 0], [0, 0, 1], [0, 0, 0], [0, 0, 0]]
  expect without_subtotals(counts) == "50.0 50.0 0.0 100.0 0.0 0.0 100.0"
}

test "a row with all the cases or none has its percentage, though every count is hidden" {
  expect without_subtotals([[0], [1], [0]]) == "0.0 100.0 0.0 100.0"
  expect subtotaled([[0], [1], [0]]) == "0.0 100.0 0.0 100.0 0.0 100.0 0.0 100.0"
  expect without_subtotals([[1], [1], [0]]) == "n/a n/a 0.0 100.0"
  expect subtotaled([[1], [1], [0]]) == "n/a n/a 0.0 100.0 n/a n/a 0.0 100.0"
}

// ## A reader who tries other tables

// Zero has two rows so that it's drawn twice as often. More totals are then small or hidden.
table Amount | count: Int {
  zero       | 0
  zero_again | 0
  one        | 1
  two        | 2
  several    | 6
  many       | 11
}

// Returns each table in which one case has been added or taken away, or moved to another row.
fn nearby(counts: [List<Int>]) -> List<List<List<Int>>> {
  var tables = List<List<List<Int>>>()
  for column in 0..counts[0].size {
    for from in 0..=counts.size {
      for to in 0..=counts.size {
        var other = copy counts
        if from < counts.size { other[from][column] -= 1 }
        if to < counts.size { other[to][column] += 1 }
        if other.all(line => line[column] >= 0) { tables.push(other) }
      }
    }
  }

  tables
}

test "a nearby table that fits the figures has the same column of percentages" (
  amounts: [[Amount; 2]; 6],
) {
  counts = amounts.map(line => line.map(amount => amount.count))
  (grid, cube) = (grid_of(counts, rows_per_group: 3), cube_of(counts))
  (plain, subtotals) = (grid_hiding.hide(grid, 5), cube_hiding.hide(cube, 5))
  for other in nearby(counts) {
    if is_consistent(with_totals(other), plain) {
      expect in_grid(grid_of(other, rows_per_group: 3), plain) == in_grid(grid, plain)
    }

    if is_consistent(with_subtotals(other), subtotals) {
      expect in_cube(cube_of(other), subtotals) == in_cube(cube, subtotals)
    }
  }
}
