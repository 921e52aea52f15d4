// Decides which figures to hide in a table with subtotals, and why.
//
// Each small count gets a shift of cases that changes it, and all that the shift changes is hidden.
// A reader then can't tell the shifted table from the true one.
part proofs/cube_hiding

import ../any_table/cell { Cell, has_shape }
import ../any_table/figure { Figure, Threshold, Why, figure_for, is_small }
import ./cube { Cube, layers }
import ./cube_search { Finder }
import ./promises

// Returns a figure for every cell of the cube, including the totals.
pub fn hide(cube: Cube, threshold: Threshold) -> List<List<Figure>> {
  claim has_shape(result, cube.height(), cube.width())

  // What's shown is true, and is never a small count.
  claim every row in 0..cube.height() {
    every column in 0..cube.width() {
      if result[row][column] is :shown(count) {
        count == cube.counts[row][column] and not (0 < count < threshold)
      }
    }
  }

  // The true table is one of those that fit.
  claim fits([], cube, result)

  claim has_no_lone_hidden_figure(result, cube)
  claim promises.are_kept(result, cube, threshold)

  // No hidden count follows from all the published figures together, since another one would fit.
  // A zero is never hidden, and a count that isn't small only to protect the one that it names.
  claim every row in 0..cube.height() {
    every column in 0..cube.width() {
      if result[row][column] is :hidden(why) {
        is_secret_for(why, Cell { row, column }, cube, threshold, result)
      }
    }
  }

  cover = ShiftCover.of(cube, threshold)
  figures = List.filled_by(cube.height(), row => List.filled_by(cube.width(), column => {
    figure_for(cube.counts[row][column], threshold, cover.protected[row][column])
  }))

  // The search isn't proved, so its answer is checked.
  if not cover.is_sound(cube, threshold, figures) { panic("each hidden figure has a true shift") }
  if not has_no_lone_hidden_figure(figures, cube) { panic("no shift changes just one of a sum") }
  if not promises.are_kept(figures, cube, threshold) { panic("the search spares those totals") }
  proof cover_keeps_secrets(cover, cube, threshold, figures)
  figures
}

// What's added to a plain cell, and so to each of its totals.
pub data Move { cell: Cell, change: Int }

// `shifts` has each shift by the small count that it was chosen for. For each figure that a shift
// changes, `protected` has the small count that its first was chosen for.
data ShiftCover { shifts: Map<Cell, List<Move>>, protected: List<List<Cell?>> }

fn ShiftCover.of(cube: Cube, threshold: Threshold) -> ShiftCover {
  var finder = Finder.of(cube)
  var is_hidden = cube.counts.map(line => line.map(count => is_small(count, threshold)))
  var cover = ShiftCover {
    shifts: Map(),
    protected: List.filled(cube.height(), List<Cell?>.filled(cube.width(), none)),
  }

  for small in small_cells(cube, threshold) {
    if cover.protected[small.row][small.column] is not none { continue }
    var moves = List<Move>()
    for cell, change in finder.shift_for(small, cube, is_hidden) {
      if cube.is_plain(cell) { moves.push(Move { cell, change }) }
      is_hidden[cell.row][cell.column] = true
      edit protected = cover.protected[cell.row][cell.column]
      if protected is none { protected = small }
    }

    cover.shifts[small] = moves
  }

  cover
}

// Totals and 1s have the fewest shifts to choose from. They come first, so that the rest can use
// what they hide.
fn small_cells(cube: Cube, threshold: Threshold) -> List<Cell> {
  var cells = List<Cell>()
  for row, line in cube.counts {
    for column, count in line {
      if is_small(count, threshold) { cells.push(Cell { row, column }) }
    }
  }

  cells.sorted_by(cell => (Int(cube.rank(cell)), cube.count(cell)))
}

// ## The checks

// True if each shift is hidden whole, and each small or protected figure is changed by its shift.
fn ShiftCover.is_sound(self, cube: Cube, threshold: Threshold, figures: [List<Figure>]) -> Bool {
  (every _, moves in @shifts { is_hidden_shift(moves, cube, figures) })
    and every row in 0..cube.height() {
      every column in 0..cube.width() { @accounts_for(Cell { row, column }, cube, threshold) }
    }
}

fn ShiftCover.accounts_for(self, cell: Cell, cube: Cube, threshold: Threshold) -> Bool {
  small = @protected[cell.row][cell.column] else return not is_small(cube.count(cell), threshold)
  moves = @shifts.get(small) else return false
  cube.count(cell) > 0
    and cube.has(small)
    and is_small(cube.count(small), threshold)
    and effect(moves, cell, cube) != 0
    and effect(moves, small, cube) != 0
}

// True if the moves only change hidden figures, and leave none of them at zero.
fn is_hidden_shift(moves: [Move], cube: Cube, figures: [List<Figure>]) -> Bool {
  moves.all(move => {
    cube.is_plain(move.cell) and cube.figures_with(move.cell).all(cell => {
      effect(moves, cell, cube) == 0
        or (figures[cell.row][cell.column] is :hidden(_)
          and cube.count(cell) + effect(moves, cell, cube) > 0)
    })
  })
}

fn effect(moves: [Move], figure: Cell, cube: Cube) -> Int {
  moves.sum(move => if cube.includes(figure, move.cell) { move.change } else { 0 })
}

// True if no sum across the regions, the decisions or the reasons, counted with its total, has
// exactly one hidden figure.
pub fn has_no_lone_hidden_figure(figures: [List<Figure>], cube: Cube) -> Bool {
  (figures.all(line => not has_one_hidden(line))) and every column in 0..cube.width() {
    (every reason in 0..=cube.reasons {
      not has_one_hidden(List.filled_by(layers, layer => figures[layers * reason + layer][column]))
    })
      and every layer in 0..layers {
        not has_one_hidden(
          List.filled_by(cube.reasons + 1, reason => figures[layers * reason + layer][column])
        )
      }
  }
}

fn has_one_hidden(sum: [Figure]) -> Bool { sum.count(figure => figure is :hidden(_)) == 1 }

// ## What the claims mean

// A reader's guess is told by what it adds to the true plain cells. Every total is the sum of the
// plain cells in it, so any guess adds up all three ways.
pub spec fn guessed(moves: [Move], figure: Cell, cube: Cube) -> Int {
  require cube.has(figure)

  cube.counts[figure.row][figure.column]
    + moves.sum(move => if cube.includes(figure, move.cell) { move.change } else { 0 })
}

// True if a reader can't rule out this guess. The reader knows that what's shown is true, and that
// no hidden count is zero.
pub spec fn fits(moves: [Move], cube: Cube, figures: [List<Figure>]) -> Bool {
  require has_shape(figures, cube.height(), cube.width())

  (every move in moves { cube.is_plain(move.cell) }) and every row in 0..cube.height() {
    every column in 0..cube.width() {
      match figures[row][column] {
        :shown(count) => guessed(moves, Cell { row, column }, cube) == count
        :hidden(_) => guessed(moves, Cell { row, column }, cube) > 0
      }
    }
  }
}

// True if one table would fit that differs from the true one in both of these figures.
pub spec fn could_both_differ(one: Cell, other: Cell, cube: Cube, figures: [List<Figure>]) -> Bool {
  require cube.has(one), cube.has(other), has_shape(figures, cube.height(), cube.width())

  any moves: List<Move> {
    fits(moves, cube, figures)
      and guessed(moves, one, cube) != cube.count(one)
      and guessed(moves, other, cube) != cube.count(other)
  }
}

pub spec fn is_secret_for(
  why: Why,
  cell: Cell,
  cube: Cube,
  threshold: Int,
  figures: [List<Figure>],
) -> Bool {
  require cube.has(cell), has_shape(figures, cube.height(), cube.width())

  match why {
    :small => 0 < cube.count(cell) < threshold and could_both_differ(cell, cell, cube, figures)
    :protects(small) => cube.count(cell) >= threshold
      and cube.has(small)
      and 0 < cube.count(small) < threshold
      and could_both_differ(cell, small, cube, figures)
  }
}
