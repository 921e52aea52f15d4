import ./cubes { cube_of, with_subtotals }

// Draws a small figure as s, and one that's hidden to protect another as p.
fn drawn(counts: [List<Int>]) -> List<Text> {
  hide(cube_of(counts), 5).map(
    line => line
      .map(figure => match figure {
        :shown(count) => "{count}"
        :hidden(:small) => "s"
        :hidden(:protects(_)) => "p"
      })
      .join(" ")
  )
}

test "zeros and counts at the threshold are shown" {
  expect drawn([[0, 5], [5, 9], [0, 0]])[..4] == ["0 5 5", "5 9 14", "0 0 0", "5 14 19"]
}

test "a later shift uses the neighbors that an earlier one hid" {
  // Two 1s can't protect each other, so each needs a block of eight. The two blocks share a half.
  lines =
    drawn([[1, 1, 9, 9], [9, 9, 9, 9], [0, 0, 0, 0], [9, 9, 9, 9], [9, 9, 9, 9], [0, 0, 0, 0]])
  expect lines[..2] == ["s s p 9 20", "p p p 9 36"] and lines.join(" ").count("p") == 10
}

// ## A reader who tries to work out the hidden counts

// Tries every table that's within one of the truth in each hidden plain cell, and returns the
// hidden figures that are the same in all of those that fit what was published.
fn given_away(counts: [List<Int>], figures: [List<Figure>]) -> List<Cell> {
  var suspects = List<Cell>()
  for row, line in figures {
    for column, figure in line {
      if figure is :hidden(_) { suspects.push(Cell { row, column }) }
    }
  }

  truth = with_subtotals(counts)
  unknowns = suspects.filter(cell => {
    cell.row < figures.size - 4 and cell.row % 4 < 3 and cell.column < counts[0].size
  })

  for attempt in 0..3.pow(unknowns.size) {
    var changed = copy counts
    for digit, cell in unknowns {
      changed[cell.row - cell.row / 4][cell.column] += [0, 1, -1][attempt / 3.pow(digit) % 3]
    }

    guess = with_subtotals(changed)
    is_consistent = every row, line in figures {
      every column, figure in line {
        if figure is :shown(count) { guess[row][column] == count } else { guess[row][column] > 0 }
      }
    }

    if is_consistent {
      suspects.retain(cell => guess[cell.row][cell.column] == truth[cell.row][cell.column])
    }

    if suspects.is_empty() { break }
  }

  suspects
}

// Hides just the figures for which the picture has an x.
fn hidden_as(picture: Str, cube: Cube) -> List<List<Figure>> {
  lines = picture.words().list()
  List.filled_by(cube.height(), row => List.filled_by(cube.width(), column => {
    if lines[row][column] == 'x' { :hidden(:small) } else { :shown(cube.counts[row][column]) }
  }))
}

const block = "xx. xx. ... ... xx. xx. ... ... ... ... ... ..."

test "the reader does see through 1s, though no sum has a lone hidden figure" {
  counts: List<List<Int>> = [[1, 1], [9, 9], [0, 0], [9, 9], [9, 9], [0, 0]]
  figures = hidden_as(block, cube_of(counts))
  expect has_no_lone_hidden_figure(figures, cube_of(counts))
  expect given_away(counts, figures).size == 8
}

table Amount | count: Int {
  zero       | 0
  empty      | 0
  one        | 1
  two        | 2
  many       | 7
}

test "no hidden count can be worked out" (amounts: [[Amount; 2]; 6]) {
  counts = amounts.map(line => line.map(amount => amount.count))
  expect given_away(counts, hide(cube_of(counts), 5)) == []
}

// ## The checks

test "the last check finds a lone figure across the regions, the decisions or the reasons" {
  cube = cube_of(List.filled(6, List.filled(2, 9)))
  picture = each(
    "x.. x.. ... ... x.. x.. ... ... ... ... ... ...",
    "xx. ... ... ... xx. ... ... ... ... ... ... ...",
    "xx. xx. ... ... ... ... ... ... ... ... ... ...",
  )
  expect not has_no_lone_hidden_figure(hidden_as(picture, cube), cube)
}

test "a shift is refused if it changes a shown total, empties a cell or moves a total by itself" {
  cube = cube_of([[1, 9], [9, 9], [0, 0], [9, 9], [9, 9], [0, 0]])
  figures = hidden_as(block, cube)
  moves = [0, 1, 4, 5].flat_map(row => [0, 1].map(column => Move {
    cell: Cell { row, column },
    change: if (row + row / 4 + column) % 2 == 0 { 1 } else { -1 },
  }))

  expect is_hidden_shift(moves, cube, figures)
  expect not is_hidden_shift(moves[..4], cube, figures)
  expect not is_hidden_shift(
    moves.map(move => Move { ..move, change: -move.change }),
    cube,
    figures,
  )
  expect not is_hidden_shift([Move { cell: Cell { row: 3, column: 0 }, change: 0 }], cube, figures)
}
