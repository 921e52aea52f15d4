part of cube_hiding

// Every hidden figure is changed by one of the cover's shifts, and each of those fits.
proof fn cover_keeps_secrets(
  cover: ShiftCover,
  cube: Cube,
  threshold: Threshold,
  figures: [List<Figure>],
) {
  require has_shape(figures, cube.height(), cube.width())
  require cover.is_sound(cube, threshold, figures)
  require every row in 0..cube.height() {
    every column in 0..cube.width() {
      figures[row][column]
        == figure_for(cube.counts[row][column], threshold, cover.protected[row][column])
    }
  }

  claim every row in 0..cube.height() {
    every column in 0..cube.width() {
      if figures[row][column] is :hidden(why) {
        is_secret_for(why, Cell { row, column }, cube, threshold, figures)
      }
    }
  } by {
    prove cover.accounts_for(Cell { row, column }, cube, threshold)
    if cover.protected[row][column] is some(small) {
      hidden_shift_fits(cover.shifts[small], cube, figures)
    }
  }
}

proof fn hidden_shift_fits(moves: [Move], cube: Cube, figures: [List<Figure>]) {
  require has_shape(figures, cube.height(), cube.width()), fits([], cube, figures)
  require is_hidden_shift(moves, cube, figures)
  claim fits(moves, cube, figures)

  // Without this step the proof takes a long search, which Stet has to save in proofs/found.
  prove every row in 0..cube.height() {
    every column in 0..cube.width() {
      is_kept_or_hidden(moves, Cell { row, column }, cube, figures)
    }
  } by {
    hidden_shift_suits_figure(moves, Cell { row, column }, cube, figures)
  }
}

spec fn is_kept_or_hidden(
  moves: [Move],
  figure: Cell,
  cube: Cube,
  figures: [List<Figure>],
) -> Bool {
  require cube.has(figure), has_shape(figures, cube.height(), cube.width())

  guessed(moves, figure, cube) == cube.count(figure)
    or (figures[figure.row][figure.column] is :hidden(_) and guessed(moves, figure, cube) > 0)
}

// A figure either includes no cell that's moved, or is one of those that is_hidden_shift checks.
proof fn hidden_shift_suits_figure(
  moves: [Move],
  figure: Cell,
  cube: Cube,
  figures: [List<Figure>],
) {
  require cube.has(figure), has_shape(figures, cube.height(), cube.width())
  require is_hidden_shift(moves, cube, figures)
  claim is_kept_or_hidden(moves, figure, cube, figures)

  if moves.find_where(move => cube.includes(figure, move.cell)) is some(at) {
    prove cube.figures_with(moves[at].cell).has(figure)
  }
}
