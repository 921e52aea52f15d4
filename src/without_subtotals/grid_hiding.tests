import random
import ../test_helpers/readers {
  has_solved_sum, hidden_cells, is_consistent, solved_by_subtraction,
}
import ../test_helpers/tables { grid_of, picture_of, with_totals }

fn drawn(counts: [List<Int>], threshold: Threshold = 5) -> List<Text> {
  picture_of(hide(grid_of(counts), threshold))
}

test "zeros and counts at the threshold are shown" {
  expect drawn([[0, 5], [5, 9]]) == ["0 5 5", "5 9 14", "5 14 19"]
  expect drawn([[0, 5], [5, 9]], 6) == ["0 s s", "s p p", "s p 19"]
}

test "a small cell takes three neighbors with it" {
  expect drawn([[4, 6, 20], [7, 8, 30]]) == ["s p 20 30", "p p 30 45", "11 14 50 75"]
  expect hide(grid_of([[6, 4], [7, 8]]), 5)[1][0] == :hidden(:protects(Cell { row: 0, column: 1 }))
}

test "a cell between two hidden blocks isn't left to be worked out from their rows and columns" {
  // Hiding just the small cells would leave at least two in every line, but give away the 4.
  expect drawn([[2, 2, 4, 9], [2, 2, 9, 9], [9, 9, 2, 2], [9, 9, 2, 2]]).join(" ").count("p") == 1
}

test "a later loop uses the neighbors that an earlier one hid" {
  expect drawn([[1, 1, 9], [9, 20, 9], [20, 9, 10]])
    == ["s s p 11", "p p p 38", "20 9 10 39", "30 30 28 88"]
}

// ## A reader who tries to work out the hidden counts

// Tries every table that's within one of the truth in each hidden cell, and returns the hidden
// cells that are the same in all of those that fit what was published.
fn given_away(counts: [List<Int>], figures: [List<Figure>]) -> List<Cell> {
  var suspects = hidden_cells(figures)
  truth = with_totals(counts)
  unknowns = suspects.filter(cell => cell.row < counts.size and cell.column < counts[0].size)
  for attempt in 0..3.pow(unknowns.size) {
    var changed = copy counts
    for digit, cell in unknowns {
      changed[cell.row][cell.column] += attempt / 3.pow(digit) % 3 - 1
    }

    guess = with_totals(changed)
    if is_consistent(guess, figures) {
      suspects.retain(cell => guess[cell.row][cell.column] == truth[cell.row][cell.column])
    }

    if suspects.is_empty() { break }
  }

  suspects
}

test "the reader does see through two 1s in a row" {
  small = Figure.hidden(:small)
  figures: List<List<Figure>> = [
    [small, small, :shown(2)],
    [small, small, :shown(6)],
    [:shown(4), :shown(4), :shown(8)],
  ]
  expect given_away([[1, 1], [3, 3]], figures).size == 4
}

table Amount | count: Int {
  zero       | 0
  one        | 1
  two        | 2
  many       | 7
}

type Side = Size where 1 <= it <= 3

test "no hidden count can be worked out" (amounts: [[Amount; 3]; 3], height: Side, width: Side) {
  counts = amounts[..height].map(line => line[..width].map(amount => amount.count))
  expect given_away(counts, hide(grid_of(counts), 5)) == []
}

test "zeros are never hidden, and a neighbor is only hidden for a small cell" (
  amounts: [[Amount; 6]; 8],
) {
  grid = grid_of(amounts.map(line => line.map(amount => amount.count)))
  for row, line in hide(grid, 5) {
    for column, figure in line {
      match figure {
        :shown(_) => {}
        :hidden(:small) => expect 1 <= grid.counts[row][column] <= 4
        :hidden(:protects(cell)) =>
          expect grid.counts[row][column] >= 5 and 1 <= grid.count(cell) <= 4
      }
    }
  }
}

test "the last check finds a lone cell in a row or in a column" {
  (hidden, shown) = (Figure.hidden(:small), Figure.shown(9))
  expect has_lone_hidden_cell([[hidden, shown], [hidden, shown]], 2)
  expect has_lone_hidden_cell([[hidden, hidden], [shown, shown]], 2)
  expect not has_lone_hidden_cell([[hidden, hidden], [hidden, hidden]], 2)
}

// README.md admits this with the same table. If it stops being so, README.md can promise more.
test "a reader who knows how neighbors are chosen can rule out the other tables" {
  published: List<Text> = ["7 12 9 28", "9 x x 20", "6 x x 19", "22 28 17 67"]
  shifts_that_fit = [0, 1, 2, 3, 4, 5, 6].filter(shift => {
    drawn([[7, 12, 9], [9, 4 + shift, 7 - shift], [6, 12 - shift, 1 + shift]])
        .map(line => line.replace("s", "x").replace("p", "x"))
      == published
  })

  expect shifts_that_fit == [0]
}

// ## Tables of a real size

test "subtraction does find a cell between two hidden blocks" {
  grid = grid_of([[2, 2, 4, 9], [2, 2, 9, 9], [9, 9, 2, 2], [9, 9, 2, 2]])
  just_small = grid.counts.map(line => line.map(count => figure_for(count, 5, none)))
  expect solved_by_subtraction(just_small) == [Cell { row: 0, column: 2 }]
}

// The emptier a table is, the longer its loops are, and the more of its totals are hidden.
table Fullness | percent: Int {
  bare         | 3
  sparse       | 8
  patchy       | 30
  full         | 100
}

type RealThreshold = Int where 3 <= it <= 12

test "no hidden count of a 30 by 30 table follows by subtraction" (
  seed: Int,
  fullness: Fullness,
  threshold: RealThreshold,
) {
  var rng = random.new(seed)
  largest = 1 + rng.below(60)
  counts = List.filled_by(30, _ => List.filled_by(30, _ => {
    if rng.below(100) < fullness.percent { 1 + rng.below(largest) } else { 0 }
  }))

  expect solved_by_subtraction(hide(grid_of(counts), threshold)) == []
}

test "a loop may have to go through every row and column" {
  var counts = List.filled(30, List.filled(30, 0))
  for row in 0..30 {
    counts[row][row] = 20
    counts[row][(row + 1) % 30] = 20
  }

  counts[0][0] = 1
  figures = hide(grid_of(counts), 5)
  expect figures.map(line => line.count(figure => figure is :hidden(_))) == List.filled(30, 2) + [0]
  expect solved_by_subtraction(figures) == []
}

// ## Counts that are split among a group's rows

// Returns the small sums of three rows that follow by subtraction, each by its top cell.
fn sums_given_away(grid: Grid, figures: [List<Figure>]) -> List<Cell> {
  var found = List<Cell>()
  for top in 0..grid.height - 1 by 3 {
    for column in 0..grid.width {
      if not (0 < grid.counts[top..top + 3].sum(line => line[column]) < 5) { continue }
      if has_solved_sum(figures, top, column) { found.push(Cell { row: top, column }) }
    }
  }

  found
}

test "subtraction does find a sum whose cells only protect each other" {
  counts: List<List<Int>> = [[1, 20], [2, 30], [0, 0], [20, 40], [0, 0], [0, 0]]
  expect sums_given_away(grid_of(counts), hide(grid_of(counts), 5)) == [Cell { row: 0, column: 0 }]
}

test "no small sum of a group follows by subtraction" (amounts: [[Amount; 4]; 9]) {
  grid = grid_of(amounts.map(line => line.map(amount => amount.count)), rows_per_group: 3)
  expect sums_given_away(grid, hide(grid, 5)) == []
}
