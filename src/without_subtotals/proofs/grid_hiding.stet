part of grid_hiding

// Every hidden cell is on one of the cover's loops, and all of that loop is hidden.
proof fn cover_keeps_secrets(
  cover: LoopCover,
  grid: Grid,
  threshold: Threshold,
  figures: [List<Figure>],
) {
  require cover.is_sound(grid, threshold), has_shape(figures, grid.height, grid.width)
  require every row in 0..grid.height { cover.has_small_cells(row, grid.width, grid, threshold) }
  require every row in 0..grid.height {
    every column in 0..grid.width {
      figures[row][column]
        == figure_for(grid.counts[row][column], threshold, cover.protected[row][column])
    }
  }

  claim every row in 0..grid.height {
    every column in 0..grid.width {
      if figures[row][column] is :hidden(_) { could_differ(Cell { row, column }, grid, figures) }
    }
  } by {
    if cover.protected[row][column] is some(small) {
      hidden_loop_keeps_secret(Cell { row, column }, cover.loops[small], grid, figures)
    }
  }

  // The top cell of a small sum is small too, and its loop changes no other part of the sum.
  claim every row in 0..grid.height {
    every column in 0..grid.width {
      if 0 < grid.group_sum(grid.counts, Cell { row, column }) < threshold {
        sum_could_differ(Cell { row, column }, grid, figures)
      }
    }
  } by {
    cell = Cell { row, column }
    if 0 < grid.group_sum(grid.counts, cell) < threshold {
      top = Cell { row: top_row(grid, cell, grid.height), column }
      same_group_same_sum(grid, cell, top, grid.height)
      prove is_top_of_small_sum(top, grid, threshold)
      prove cover.has_small_cells(top.row, grid.width, grid, threshold)
      hidden_loop_keeps_sum(cell, top, cover.loops[top], grid, figures)
    }
  }

  claim has_true_reasons(figures, grid, threshold) by {
    prove every small, _ in cover.loops { is_one_hidden_loop(small, grid, figures) } by {
      prove is_hidden_loop(cover.loops[small], grid, figures)
    }
  }

  prove every _, turns in cover.loops { is_hidden_loop(turns, grid, figures) }
  prove every row in 0..grid.height {
    every column in 0..grid.width {
      if cover.protected[row][column] is not none { grid.counts[row][column] > 0 }
    }
  }
}

proof fn hidden_loop_keeps_secret(cell: Cell, turns: [Turn], grid: Grid, figures: [List<Figure>]) {
  require grid.has(cell), has_shape(figures, grid.height, grid.width)
  require is_hidden_loop(turns, grid, figures), is_on(cell, turns)
  require fits(grid.counts, grid, figures)
  claim could_differ(cell, grid, figures)

  loops.shift_gives_another_table(grid, turns)
}

// The first row above `end` in which the cell's group has a case.
spec fn top_row(grid: Grid, cell: Cell, end: Int) -> Int {
  require grid.has(cell), 0 <= end <= grid.height
  decreases end
  claim 0 <= result <= end and grid.group_sum_above(end, grid.counts, cell) >= 0
  claim (result < end) == (grid.group_sum_above(end, grid.counts, cell) > 0)
  claim every row in 0..result {
    if grid.are_grouped(row, cell.row) { grid.counts[row][cell.column] == 0 }
  }

  claim if result < end {
    grid.are_grouped(result, cell.row)
      and 0 < grid.counts[result][cell.column] <= grid.group_sum_above(end, grid.counts, cell)
  }

  if end == 0 { return 0 }
  above = top_row(grid, cell, end - 1)
  if above < end - 1 { return above }
  if grid.are_grouped(end - 1, cell.row) and grid.counts[end - 1][cell.column] > 0 {
    end - 1
  } else {
    end
  }
}

proof fn same_group_same_sum(grid: Grid, cell: Cell, other: Cell, end: Int) {
  require grid.has(cell), grid.has(other), 0 <= end <= grid.height
  require other.column == cell.column and grid.are_grouped(other.row, cell.row)
  claim grid.group_sum_above(end, grid.counts, cell)
    == grid.group_sum_above(end, grid.counts, other)

  if end > 0 { same_group_same_sum(grid, cell, other, end - 1) }
}

proof fn hidden_loop_keeps_sum(
  cell: Cell,
  top: Cell,
  turns: [Turn],
  grid: Grid,
  figures: [List<Figure>],
) {
  require grid.has(cell), grid.has(top), has_shape(figures, grid.height, grid.width)
  require top.column == cell.column and grid.are_grouped(top.row, cell.row)
  require is_hidden_loop(turns, grid, figures), is_on(top, turns), leaves_group(top, turns, grid)
  require fits(grid.counts, grid, figures)
  claim sum_could_differ(cell, grid, figures)

  loops.shift_gives_another_table(grid, turns)
  spec other = loops.shifted(grid, turns)
  one_change_changes_sum(grid, other, cell, top.row, grid.height)
}

proof fn one_change_changes_sum(
  grid: Grid,
  other: [List<Int>],
  cell: Cell,
  changed: Int,
  end: Int,
) {
  require has_shape(other, grid.height, grid.width), grid.has(cell), 0 <= end <= grid.height
  require 0 <= changed < grid.height and grid.are_grouped(changed, cell.row)
  require every row in 0..grid.height {
    if grid.are_grouped(row, cell.row) {
      (other[row][cell.column] != grid.counts[row][cell.column]) == (row == changed)
    }
  }

  claim (grid.group_sum_above(end, other, cell) != grid.group_sum_above(end, grid.counts, cell))
    == (changed < end)

  if end > 0 { one_change_changes_sum(grid, other, cell, changed, end - 1) }
}
