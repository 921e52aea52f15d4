part of hiding

// Every hidden cell is on one of the cover's loops, and all of that loop is hidden.
proof fn cover_keeps_secrets(
  cover: Cover,
  grid: Grid,
  threshold: Threshold,
  figures: [List<Figure>],
) {
  require cover.is_sound(grid, threshold), has_shape(figures, grid.height, grid.width)
  require every row in 0..grid.height {
    every column in 0..grid.width {
      figures[row][column]
          == figure_for(grid.counts[row][column], threshold, cover.protected[row][column])
        and (cover.protected[row][column] is not none
          or not is_small(grid.counts[row][column], threshold))
    }
  }

  claim every row in 0..grid.height {
    every column in 0..grid.width {
      if figures[row][column] is :hidden(_) { could_differ(Cell { row, column }, grid, figures) }
    }
  } by {
    if cover.protected[row][column] is some(small) {
      hidden_loop_keeps_secret(Cell { row, column }, cover.loops[small], grid, figures)
    }
  }

  claim has_true_reasons(figures, grid, threshold) by {
    prove every small, _ in cover.loops { is_one_hidden_loop(small, grid, figures) } by {
      prove is_hidden_loop(cover.loops[small], grid, figures)
    }
  }

  prove every _, turns in cover.loops { is_hidden_loop(turns, grid, figures) }
  prove every row in 0..grid.height {
    every column in 0..grid.width {
      if cover.protected[row][column] is not none { grid.counts[row][column] > 0 }
    }
  }
}

proof fn hidden_loop_keeps_secret(cell: Cell, turns: [Turn], grid: Grid, figures: [List<Figure>]) {
  require grid.has(cell), has_shape(figures, grid.height, grid.width)
  require is_hidden_loop(turns, grid, figures), is_on(cell, turns)
  require every row in 0..grid.height {
    every column in 0..grid.width {
      match figures[row][column] {
        :shown(count) => grid.counts[row][column] == count
        :hidden(_) => grid.counts[row][column] > 0
      }
    }
  }

  claim could_differ(cell, grid, figures)

  shifts.shift_gives_another_table(grid, turns)
}
