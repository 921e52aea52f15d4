part of cube_hiding

// Every hidden figure is changed by one of the cover's shifts, and each of those fits.
proof fn cover_keeps_secrets(
  cover: ShiftCover,
  cube: Cube,
  threshold: Threshold,
  figures: [List<Figure>],
) {
  require has_shape(figures, cube.height(), cube.width())
  require cover.is_sound(cube, threshold, figures)
  require every row in 0..cube.height() {
    every column in 0..cube.width() {
      figures[row][column]
        == figure_for(cube.counts[row][column], threshold, cover.protected[row][column])
    }
  }

  claim every row in 0..cube.height() {
    every column in 0..cube.width() {
      if figures[row][column] is :hidden(why) {
        is_secret_for(why, Cell { row, column }, cube, threshold, figures)
      }
    }
  } by {
    prove cover.accounts_for(Cell { row, column }, cube, threshold)
    if cover.protected[row][column] is some(small) {
      hidden_shift_fits(cover.shifts[small], cube, figures)
    }
  }
}

proof fn hidden_shift_fits(moves: [Move], cube: Cube, figures: [List<Figure>]) {
  require has_shape(figures, cube.height(), cube.width()), fits([], cube, figures)
  require is_hidden_shift(moves, cube, figures)
  claim fits(moves, cube, figures)
}
