import random
import ../test_helpers/tables { grid_of }

// Draws the loop through the top left cell, when the cells under 5 are hidden already.
fn drawn(counts: [List<Int>]) -> Text {
  grid = grid_of(counts)
  is_hidden = grid.counts.map(line => line.map(count => 0 < count < 5))
  var picture = List.filled(grid.height, List<Str>.filled(grid.width, "."))
  for step in cheapest_through(Cell { row: 0, column: 0 }, grid, plane_of(grid), is_hidden) {
    picture[step.cell.row][step.cell.column] = "x"
  }

  picture.map(line => line.join("")).join(" ")
}

test "of the rectangles, the one with the fewest cases is chosen" {
  expect drawn([[3, 50, 6], [40, 60, 70], [7, 80, 8]]) == "x.x. .... x.x. ...."
}

test "cells that are hidden already are used first" {
  expect drawn([[3, 50, 6], [40, 2, 70], [7, 80, 8]]) == "xx.. xx.. .... ...."
}

test "a loop goes the long way around zeros before it hides a total" {
  expect drawn([[3, 9, 0], [0, 9, 9], [9, 0, 9]]) == "xx.. .xx. x.x. ...."
}

test "totals are hidden when there's no other way" {
  expect drawn([[3, 9]]) == "xx. xx."
  expect drawn([[1]]) == "xx xx"
}

test "two 1s in a row don't protect each other, since their sum would give both away" {
  expect drawn([[1, 1, 9], [9, 9, 9]]) == "x.x. x.x. ...."
}

test "a loop that has to hide a group's sum leaves the group, though a cheaper one stays in it" {
  grid = grid_of([[1, 20], [2, 30], [50, 60], [7, 8]], rows_per_group: 2)
  is_hidden = grid.counts.map(line => line.map(count => count < 5))
  (hides_sum, rows) = each((false, [0, 0, 1, 1]), (true, [0, 0, 3, 3]))
  turns = cheapest_through(Cell { row: 0, column: 0 }, grid, plane_of(grid), is_hidden, hides_sum)
  expect turns.map(step => Int(step.cell.row)).sorted() == rows[..]
}

// ## A model, which tries every way to move each count by one

// How many totals, cells and cases would be hidden that aren't already.
fn price(cells: [Cell], grid: Grid, is_hidden: [List<Bool>]) -> (Int, Int, Int) {
  added = cells.filter(cell => not is_hidden[cell.row][cell.column])
  (
    added.count(cell => cell.row == grid.height - 1 or cell.column == grid.width - 1),
    added.size,
    added.sum(cell => grid.count(cell)),
  )
}

// Returns the cells that differ in the table with these changes, unless a reader could rule it out.
fn moved_cells(grid: Grid, changes: [Int]) -> List<Cell>? {
  var moves = [[0; 4]; 3], cells = List<Cell>()
  for at, change in changes {
    for row in [at / 3, 2] {
      for column in [at % 3, 3] { moves[row][column] += change }
    }
  }

  for row, line in grid.counts {
    for column, count in line {
      if moves[row][column] == 0 { continue }
      if count == 0 or count + moves[row][column] <= 0 { return none }
      cells.push(Cell { row, column })
    }
  }

  cells
}

type Amount = Int where 0 <= it <= 9

test "no other way to protect a cell costs less" (
  amounts: [[Amount; 3]; 2],
  hidden: [[Bool; 4]; 3],
) {
  grid = grid_of(amounts.map(line => line.map(amount => Int(amount))))
  ways = List
    .filled_by(3.pow(6), way => List.filled_by(6, at => way / 3.pow(at) % 3 - 1))
    .filter_map(changes => moved_cells(grid, changes))
  for row, line in grid.counts {
    for column, count in line {
      if count == 0 { continue }
      cell = Cell { row, column }
      var is_hidden = hidden.map(flags => copy flags[..])
      is_hidden[row][column] = true
      found = cheapest_through(cell, grid, plane_of(grid), is_hidden).map(step => step.cell)
      expect price(found, grid, is_hidden)
        == ways.filter(way => way.has(cell)).map(way => price(way, grid, is_hidden)).min()
    }
  }
}

// ## A model for larger tables, which tries every turn until no line can be reached more cheaply

// Returns the least price of a loop in which this cell has this change.
fn least_price(
  small: Cell,
  change: Int,
  grid: Grid,
  is_hidden: [List<Bool>],
  hides_sum: Bool,
) -> (Int, Int, Int)? {
  if grid.count(small) + change == 0 { return none }
  (first, last) = lines_of(small, change, grid)
  var prices = List<(Int, Int, Int)?>.filled(grid.height + grid.width, none)
  prices[last] = (0, 0, 0)
  loop {
    before = copy prices
    for row, line in grid.counts {
      for column, count in line {
        is_in_sum = column == small.column and grid.are_grouped(row, small.row)
        if is_in_sum and (hides_sum or row == small.row) { continue }
        for step in [1, -1] {
          if count == 0 or count + step == 0 { continue }
          (from, to) = lines_of(Cell { row, column }, step, grid)
          (totals, cells, cases) = prices[from] else continue
          (more_totals, more_cells, more_cases) = price([Cell { row, column }], grid, is_hidden)
          sum = (totals + more_totals, cells + more_cells, cases + more_cases)
          prices[to] = min(sum, prices[to] else sum)
        }
      }
    }

    if prices == before { return prices[first] }
  }
}

// Returns the line that a loop leaves to make this change, and the one that it goes on to.
fn lines_of(cell: Cell, change: Int, grid: Grid) -> (Size, Size) {
  (row, column) = (cell.row, grid.height + cell.column)
  sign = if (cell.row == grid.height - 1) == (cell.column == grid.width - 1) { 1 } else { -1 }
  if change == sign { (row, column) } else { (column, row) }
}

type Side = Size where 1 <= it <= 12

test "nor does any loop cost less in a larger table, however many of its counts are 1" (
  seed: Int,
  height: Side,
  width: Side,
  hides_sum: Bool,
) {
  var rng = random.new(seed)
  (zeros, ones, shown) = (rng.below(90), rng.below(101), rng.below(101))
  counts = List.filled_by(height, _ => List.filled_by(width, _ => {
    if rng.below(100) < zeros { 0 } else if rng.below(100) < ones { 1 } else { 2 + rng.below(8) }
  }))

  grid = grid_of(counts, rows_per_group: 3)
  is_hidden = grid.counts.map(line => line.map(count => count == 1 or rng.below(100) >= shown))
  for _ in 0..20 {
    cell = Cell { row: rng.below(grid.height), column: rng.below(grid.width) }
    if grid.count(cell) == 0 or not is_hidden[cell.row][cell.column] { continue }
    found =
      cheapest_through(cell, grid, plane_of(grid), is_hidden, hides_sum).map(step => step.cell)
    expect price(found, grid, is_hidden)
      == [1, -1].filter_map(change => least_price(cell, change, grid, is_hidden, hides_sum)).min()
  }
}
