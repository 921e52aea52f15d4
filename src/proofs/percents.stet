part of percents

// True if the group's other rows above `end` are shown to have no cases.
spec fn is_alone_above(end: Int, row: Int, grid: Grid, figures: [List<Figure>]) -> Bool {
  require has_shape(figures, grid.height, grid.width), end <= grid.height

  every other in 0..end {
    if other != row and grid.are_grouped(other, row) { figures[other][grid.width - 1] == :shown(0) }
  }
}

proof fn grid_percent_is_known(percent: Percent, row: Size, grid: Grid, figures: [List<Figure>]) {
  require row < grid.height, has_shape(figures, grid.height, grid.width)
  require grid_hiding.fits(grid.counts, grid, figures)

  spec total = Cell { row, column: grid.width - 1 }

  require is_rounded(percent, grid.count(total), grid.group_sum(grid.counts, total))
  require is_alone_above(grid.height, row, grid, figures)
    or figures[row][total.column] == :shown(0)
    or (figures[row][total.column] is :shown(_) and group_totals.is_fixed(row, grid, figures))

  claim fits_every_grid(percent, row, grid, figures)

  prove every guess: Guess {
    if grid_hiding.fits(guess.counts, grid, figures) {
      is_rounded(percent, guess.counts[row][total.column], grid.group_sum(guess.counts, total))
    }
  } by {
    if grid_hiding.fits(guess.counts, grid, figures) {
      whole_of_guess(guess.counts, row, grid, figures, grid.height)
      whole_of_guess(grid.counts, row, grid, figures, grid.height)
      same_share(
        percent,
        grid.count(total),
        grid.group_sum(grid.counts, total),
        guess.counts[row][total.column],
        grid.group_sum(guess.counts, total),
      )
    }
  }
}

proof fn whole_of_guess(
  guess: [List<Int>],
  row: Size,
  grid: Grid,
  figures: [List<Figure>],
  end: Int,
) {
  require row < grid.height, has_shape(figures, grid.height, grid.width), 0 <= end <= grid.height
  require grid_hiding.fits(grid.counts, grid, figures), grid_hiding.fits(guess, grid, figures)

  spec total = Cell { row, column: grid.width - 1 }
  spec whole = grid.group_sum_above(end, guess, total)
  spec own = if row < end { guess[row][total.column] } else { 0 }
  claim whole >= own >= 0 and if grid.group_sum_above(end, grid.counts, total) > 0 { whole > 0 }
  claim if is_alone_above(grid.height, row, grid, figures) { whole == own }

  if end > 0 { whole_of_guess(guess, row, grid, figures, end - 1) }
}

proof fn same_share(percent: Percent, part: Int, whole: Int, other_part: Int, other_whole: Int) {
  require is_rounded(percent, part, whole), other_whole > 0
  require (part == other_part and (part == 0 or whole == other_whole))
    or (part == whole and other_part == other_whole)
  claim is_rounded(percent, other_part, other_whole)
}

proof fn cube_percent_is_known(percent: Percent, row: Size, cube: Cube, figures: [List<Figure>]) {
  require row < cube.height(), has_shape(figures, cube.height(), cube.width())
  require cube_hiding.fits([], cube, figures)

  spec last = cube.regions
  spec whole_row = whole_row_of(row)
  spec part = Cell { row, column: last }
  spec whole = Cell { row: whole_row, column: last }

  require is_rounded(percent, cube.count(part), cube.count(whole))
  require row == whole_row
    or (every other in whole_row - 3..whole_row {
      other == row or figures[other][last] == :shown(0)
    })
    or figures[row][last] == :shown(0)
    or (figures[row][last] is :shown(_) and figures[whole_row][last] is :shown(_))

  claim fits_every_cube(percent, row, cube, figures)

  prove every moves: List<Move> {
    if cube_hiding.fits(moves, cube, figures) {
      is_rounded(percent, guessed(moves, part, cube), guessed(moves, whole, cube))
    }
  } by {
    if cube_hiding.fits(moves, cube, figures) {
      guess_adds_up(moves, row / 4, cube)
      same_share(
        percent,
        cube.count(part),
        cube.count(whole),
        guessed(moves, part, cube),
        guessed(moves, whole, cube),
      )
    }
  }
}

proof fn guess_adds_up(moves: [Move], reason: Size, cube: Cube) {
  require reason <= cube.reasons, every move in moves { cube.is_plain(move.cell) }

  spec column = cube.regions
  claim guessed(moves, Cell { row: 4 * reason + 3, column }, cube)
    == guessed(moves, Cell { row: 4 * reason, column }, cube)
      + guessed(moves, Cell { row: 4 * reason + 1, column }, cube)
      + guessed(moves, Cell { row: 4 * reason + 2, column }, cube)

  if moves.size > 0 { guess_adds_up(moves[..moves.size - 1], reason, cube) }
}
