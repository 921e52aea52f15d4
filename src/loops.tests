import ./grids { grid_of }

// Draws the loop through the top left cell, when the cells under 5 are hidden already.
fn drawn(counts: [List<Int>]) -> Text {
  grid = grid_of(counts)
  is_hidden = grid.counts.map(line => line.map(count => 0 < count < 5))
  var picture = List.filled(grid.height, List<Str>.filled(grid.width, "."))
  for step in cheapest_through(Cell { row: 0, column: 0 }, grid, is_hidden) {
    picture[step.cell.row][step.cell.column] = "x"
  }

  picture.map(line => line.join("")).join(" ")
}

test "of the rectangles, the one with the fewest cases is chosen" {
  expect drawn([[3, 50, 6], [40, 60, 70], [7, 80, 8]]) == "x.x. .... x.x. ...."
}

test "cells that are hidden already are used first" {
  expect drawn([[3, 50, 6], [40, 2, 70], [7, 80, 8]]) == "xx.. xx.. .... ...."
}

test "a loop goes the long way around zeros before it hides a total" {
  expect drawn([[3, 9, 0], [0, 9, 9], [9, 0, 9]]) == "xx.. .xx. x.x. ...."
}

test "totals are hidden when there's no other way" {
  expect drawn([[3, 9]]) == "xx. xx."
  expect drawn([[1]]) == "xx xx"
}

test "two 1s in a row don't protect each other, since their sum would give both away" {
  expect drawn([[1, 1, 9], [9, 9, 9]]) == "x.x. x.x. ...."
}
