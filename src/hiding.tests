import ./grids { grid_of }

// Draws a small cell as s, and one that's hidden to protect another as p.
fn drawn(counts: [List<Int>], threshold: Threshold = 5) -> List<Text> {
  hide(grid_of(counts), threshold).map(
    line => line
      .map(figure => match figure {
        :shown(count) => "{count}"
        :hidden(:small) => "s"
        :hidden(:protects(_)) => "p"
      })
      .join(" ")
  )
}

test "zeros and counts at the threshold are shown" {
  expect drawn([[0, 5], [5, 9]]) == ["0 5 5", "5 9 14", "5 14 19"]
  expect drawn([[0, 5], [5, 9]], 6) == ["0 s s", "s p p", "s p 19"]
}

test "a small cell takes three neighbors with it" {
  expect drawn([[4, 6, 20], [7, 8, 30]]) == ["s p 20 30", "p p 30 45", "11 14 50 75"]
  expect hide(grid_of([[6, 4], [7, 8]]), 5)[1][0] == :hidden(:protects(Cell { row: 0, column: 1 }))
}

test "a cell between two hidden blocks isn't left to be worked out from their rows and columns" {
  // Hiding just the small cells would leave at least two in every line, but give away the 4.
  expect drawn([[2, 2, 4, 9], [2, 2, 9, 9], [9, 9, 2, 2], [9, 9, 2, 2]]).join(" ").count("p") == 1
}

// ## A reader who tries to work out the hidden counts

fn with_totals(counts: [List<Int>]) -> List<List<Int>> {
  rows = counts.map(line => line + [line.sum()])
  rows + [List.filled_by(rows[0].size, column => rows.sum(line => line[column]))]
}

// The reader knows that a hidden count isn't zero.
fn is_consistent(guess: [List<Int>], figures: [List<Figure>]) -> Bool {
  for row, line in figures {
    for column, figure in line {
      count = guess[row][column]
      if figure is :shown(shown) {
        if count != shown { return false }
      } else if count < 1 {
        return false
      }
    }
  }

  true
}

// Tries every table that's within one of the truth in each hidden cell, and returns the hidden
// cells that are the same in all of those that fit what was published.
fn given_away(counts: [List<Int>], figures: [List<Figure>]) -> List<Cell> {
  var suspects = List<Cell>()
  for row, line in figures {
    for column, figure in line {
      if figure is :hidden(_) { suspects.push(Cell { row, column }) }
    }
  }

  truth = with_totals(counts)
  unknowns = suspects.filter(cell => cell.row < counts.size and cell.column < counts[0].size)
  for attempt in 0..3.pow(unknowns.size) {
    var changed = copy counts
    for digit, cell in unknowns {
      changed[cell.row][cell.column] += attempt / 3.pow(digit) % 3 - 1
    }

    guess = with_totals(changed)
    if is_consistent(guess, figures) {
      suspects.retain(cell => guess[cell.row][cell.column] == truth[cell.row][cell.column])
    }

    if suspects.is_empty() { break }
  }

  suspects
}

test "the reader does see through two 1s in a row" {
  small = Figure.hidden(:small)
  figures: List<List<Figure>> = [
    [small, small, :shown(2)],
    [small, small, :shown(6)],
    [:shown(4), :shown(4), :shown(8)],
  ]
  expect given_away([[1, 1], [3, 3]], figures).size == 4
}

table Amount | count: Int {
  zero       | 0
  one        | 1
  two        | 2
  many       | 7
}

type Side = Size where 1 <= it <= 3

test "no hidden count can be worked out" (amounts: [[Amount; 3]; 3], height: Side, width: Side) {
  counts = amounts[..height].map(line => line[..width].map(amount => amount.count))
  expect given_away(counts, hide(grid_of(counts), 5)) == []
}

test "zeros are never hidden, and a neighbor is only hidden for a small cell" (
  amounts: [[Amount; 6]; 8],
) {
  grid = grid_of(amounts.map(line => line.map(amount => amount.count)))
  for row, line in hide(grid, 5) {
    for column, figure in line {
      match figure {
        :shown(_) => {}
        :hidden(:small) => expect 1 <= grid.counts[row][column] <= 4
        :hidden(:protects(cell)) =>
          expect grid.counts[row][column] >= 5 and 1 <= grid.count(cell) <= 4
      }
    }
  }
}

test "the last check finds a lone cell in a row or in a column" {
  (hidden, shown) = (Figure.hidden(:small), Figure.shown(9))
  expect has_lone_hidden_cell([[hidden, shown], [hidden, shown]], 2)
  expect has_lone_hidden_cell([[hidden, hidden], [shown, shown]], 2)
  expect not has_lone_hidden_cell([[hidden, hidden], [hidden, hidden]], 2)
}
