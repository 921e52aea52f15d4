import random
import ../test_helpers/readers { could_be, hidden_cells }
import ../test_helpers/tables { cube_of, picture_of, with_subtotals }

fn drawn(counts: [List<Int>]) -> List<Text> { picture_of(hide(cube_of(counts), 5)) }

test "zeros and counts at the threshold are shown" {
  expect drawn([[0, 5], [5, 9], [0, 0]])[..4] == ["0 5 5", "5 9 14", "0 0 0", "5 14 19"]
}

test "a later shift uses the neighbors that an earlier one hid" {
  // Two 1s can't protect each other, so each needs a block of eight. The two blocks share a half.
  lines =
    drawn([[1, 1, 9, 9], [9, 9, 9, 9], [0, 0, 0, 0], [9, 9, 9, 9], [9, 9, 9, 9], [0, 0, 0, 0]])
  expect lines[..2] == ["s s p 9 20", "p p p 9 36"] and lines.join(" ").count("p") == 10
}

// ## A reader who tries to work out the hidden counts

// Tries every table that's within three of the truth in each hidden plain cell, nearest first, and
// returns the hidden figures that are the same in all of those that fit what was published.
fn given_away(counts: [List<Int>], figures: [List<Figure>]) -> List<Cell> {
  var suspects = hidden_cells(figures)
  unknowns = suspects
    .filter(cell => cell.row < figures.size - 4 and cell.row % 4 < 3)
    .filter(cell => cell.column < counts[0].size)
    .map(cell => Cell { ..cell, row: cell.row - cell.row / 4 })
  truth = with_subtotals(counts)
  for reach in 1..=3 {
    clear_suspects(counts, unknowns, reach, figures, truth, edit suspects)
  }

  suspects
}

// Tries each count for the first unknown cell, and then for the rest.
fn clear_suspects(
  counts: [List<Int>],
  unknowns: [Cell],
  reach: Int,
  figures: [List<Figure>],
  truth: [List<Int>],
  edit suspects: List<Cell>,
) {
  if suspects.is_empty() { return }
  var still_open = counts.map(line => line.map(_ => 0))
  for cell in unknowns { still_open[cell.row][cell.column] = 1 }
  (guess, open_parts) = (with_subtotals(counts), with_subtotals(still_open))
  for row, line in figures {
    for column, figure in line {
      if open_parts[row][column] == 0 and not could_be(figure, guess[row][column]) { return }
    }
  }

  next = unknowns.first() else {
    suspects.retain(cell => guess[cell.row][cell.column] == truth[cell.row][cell.column])
    return
  }

  for change in -reach..=reach {
    var changed = copy counts
    changed[next.row][next.column] += change
    clear_suspects(changed, unknowns[1..], reach, figures, truth, edit suspects)
  }
}

// Hides just the figures for which the picture has an x.
fn hidden_as(picture: Str, cube: Cube) -> List<List<Figure>> {
  lines = picture.words().list()
  List.filled_by(cube.height(), row => List.filled_by(cube.width(), column => {
    if lines[row][column] == 'x' { :hidden(:small) } else { :shown(cube.counts[row][column]) }
  }))
}

const block = "xx. xx. ... ... xx. xx. ... ... ... ... ... ..."

test "the reader does see through 1s, though no sum has a lone hidden figure" {
  counts: List<List<Int>> = [[1, 1], [9, 9], [0, 0], [9, 9], [9, 9], [0, 0]]
  figures = hidden_as(block, cube_of(counts))
  expect has_no_lone_hidden_figure(figures, cube_of(counts))
  expect given_away(counts, figures).size == 8
}

// Zero has two rows so that it's drawn twice as often. Zeros leave fewer shifts to choose from.
table Amount | count: Int {
  zero       | 0
  zero_again | 0
  one        | 1
  two        | 2
  many       | 7
}

test "no hidden count can be worked out" (amounts: [[Amount; 2]; 6]) {
  counts = amounts.map(line => line.map(amount => amount.count))
  expect given_away(counts, hide(cube_of(counts), 5)) == []
}

test "a count may have to move by two, so that the totals can be shown" {
  counts: List<List<Int>> = [[0, 0], [0, 7], [7, 0], [0, 0], [1, 7], [0, 2]]
  other: List<List<Int>> = [[0, 0], [0, 8], [6, 0], [0, 0], [2, 5], [0, 3]]
  expect drawn(counts)[8..] == ["0 0 0", "s p 15", "p s 9", "8 16 24"]
  for row, line in hide(cube_of(counts), 5) {
    for column, figure in line {
      expect (figure is :hidden(_))
        == (with_subtotals(other)[row][column] != with_subtotals(counts)[row][column])
    }
  }

  expect given_away(counts, hide(cube_of(counts), 5)) == []
}

// ## The checks

test "the last check finds a lone figure across the regions, the decisions or the reasons" {
  cube = cube_of(List.filled(6, List.filled(2, 9)))
  picture = each(
    "x.. x.. ... ... x.. x.. ... ... ... ... ... ...",
    "xx. ... ... ... xx. ... ... ... ... ... ... ...",
    "xx. xx. ... ... ... ... ... ... ... ... ... ...",
  )
  expect not has_no_lone_hidden_figure(hidden_as(picture, cube), cube)
}

test "a shift is refused if it changes a shown total, empties a cell or moves a total by itself" {
  cube = cube_of([[1, 9], [9, 9], [0, 0], [9, 9], [9, 9], [0, 0]])
  figures = hidden_as(block, cube)
  moves = [0, 1, 4, 5].flat_map(row => [0, 1].map(column => Move {
    cell: Cell { row, column },
    change: if (row + row / 4 + column) % 2 == 0 { 1 } else { -1 },
  }))

  expect is_hidden_shift(moves, cube, figures)
  expect not is_hidden_shift(moves[..4], cube, figures)
  expect not is_hidden_shift(
    moves.map(move => Move { ..move, change: -move.change }),
    cube,
    figures,
  )
  expect not is_hidden_shift([Move { cell: Cell { row: 3, column: 0 }, change: 0 }], cube, figures)
}

// ## The totals that stay shown

test "a 2 among 1s is lowered, so that the quarter's total can be shown" {
  expect drawn([[2, 0, 0], [0, 1, 0], [0, 0, 1], [0, 0, 0], [0, 0, 0], [1, 0, 0]])[11] == "s s s 5"
}

// hide panics if it would break a promise, or if any of its other checks fails.
test "the search passes its checks on every table of two reasons and one region, up to 3" {
  for table_number in 0..4.pow(6) {
    counts = List.filled_by(6, row => List.filled(1, table_number / 4.pow(row) % 4))
    expect promises.are_kept(hide(cube_of(counts), 3), cube_of(counts), 3)
  }
}

// ## Larger tables

const prime = 1_000_003

// Takes multiples of the known sums away from this one, each so that its first unknown drops out.
fn reduced(take sum: List<Int>, known: [List<Int>]) -> List<Int> {
  for pivot in known {
    lead = pivot.find_where(factor => factor != 0) else continue
    times = sum[lead]
    if times == 0 { continue }
    for at, edit factor in sum { factor = (factor * pivot[lead] - times * pivot[at]) % prime }
  }

  sum
}

// Returns the hidden figures that follow from all the shown ones together, by Gaussian elimination.
// It knows nothing of shifts.
fn solved_by_subtraction(cube: Cube, figures: [List<Figure>]) -> List<Cell> {
  var hidden = List<Cell>(), shown = List<Cell>()
  for row, line in figures {
    for column, figure in line {
      edit cells = if figure is :hidden(_) { hidden } else { shown }
      cells.push(Cell { row, column })
    }
  }

  unknowns = hidden.filter(cell => cube.is_plain(cell))
  var known = List<List<Int>>()
  for cell in shown { known.push(reduced(factors(cell, unknowns, cube), known)) }
  hidden.filter(cell => reduced(factors(cell, unknowns, cube), known).all(factor => factor == 0))
}

fn factors(figure: Cell, unknowns: [Cell], cube: Cube) -> List<Int> {
  unknowns.map(plain => if cube.includes(figure, plain) { 1 } else { 0 })
}

test "subtraction does find a cell between two hidden blocks" {
  cube = cube_of(List.filled(12, List.filled(4, 9)))
  reasons = ["xxx..", "xx...", "..xx.", "..xx."].map(line => "{line} ..... ..... {line}")
  figures = hidden_as(reasons.join(" ") + " .....".repeat(4), cube)
  expect solved_by_subtraction(cube, figures)
    == [Cell { row: 0, column: 2 }, Cell { row: 3, column: 2 }]
}

type Side = Size where 1 <= it <= 7
type RealThreshold = Int where 3 <= it <= 12

// Each decision has its own mix of zeros, 1s and larger counts. Tables that are nearly all zeros
// and 1s have the fewest shifts, and come closest to breaking the promises.
test "the promises are kept, and no hidden count follows by subtraction" (
  seed: Int,
  reasons: Side,
  regions: Side,
  threshold: RealThreshold,
) {
  var rng = random.new(seed)
  mixes = List.filled_by(3, _ => ([0, 30, 70, 90][rng.below(4)], [0, 5, 30, 90][rng.below(4)]))
  largest = [2, 4, 40][rng.below(3)]
  cube = cube_of(List.filled_by(3 * reasons, row => List.filled_by(regions, _ => {
    (zeros, larger) = mixes[row % 3]
    if rng.below(100) < zeros { return 0 }
    if rng.below(100) < larger { 2 + rng.below(largest - 1) } else { 1 }
  })))

  figures = hide(cube, threshold)
  expect promises.are_kept(figures, cube, threshold)
  expect solved_by_subtraction(cube, figures) == []
}
