part of group_totals

spec fn is_hidden(figures: [List<Figure>], row: Int, column: Int) -> Bool {
  0 <= row < figures.size and 0 <= column < figures[row].size and figures[row][column] is :hidden(_)
}

// True if the rows with a hidden cell in this column all have the same mark.
spec fn is_linked_in<T: Exact + Equal>(column: Int, figures: [List<Figure>], marks: [T]) -> Bool {
  every row in 0..marks.size {
    every other in 0..marks.size {
      if is_hidden(figures, row, column) and is_hidden(figures, other, column) {
        marks[row] == marks[other]
      }
    }
  }
}

spec fn is_joined_in(
  column: Int,
  end: Int,
  figures: [List<Figure>],
  sets: graph.UnionFind,
) -> Bool {
  every row in 0..end {
    every other in 0..end {
      if is_hidden(figures, row, column) and is_hidden(figures, other, column) {
        sets.smallest_in_set(row) == sets.smallest_in_set(other)
      }
    }
  }
}

// The rows to add up are those that are linked to one of the group's hidden totals.
proof fn unlinked_total_is_fixed(row: Size, grid: Grid, figures: [List<Figure>], links: [Size]) {
  require row < grid.height, links.size == grid.height
  require has_shape(figures, grid.height, grid.width), fits(grid.counts, grid, figures)
  require every column in 0..grid.width - 1 { is_linked_in(column, figures, links) }
  require every own in 0..grid.height {
    every other in 0..grid.height {
      if is_hidden_total_of(row, own, grid, figures)
          and is_hidden(figures, other, grid.width - 1)
          and links[other] == links[own] {
        grid.are_grouped(other, row)
      }
    }
  }

  claim is_fixed(row, grid, figures)

  total = Cell { row, column: grid.width - 1 }
  is_taken = links.map(link => any own in 0..grid.height {
    is_hidden_total_of(row, own, grid, figures) and links.get(own) == link
  })

  prove every guess: Guess {
    if fits(guess.counts, grid, figures) {
      grid.group_sum(guess.counts, total) == grid.group_sum(grid.counts, total)
    }
  } by {
    if fits(guess.counts, grid, figures) {
      regions_cancel(grid, figures, guess.counts, is_taken, grid.width - 1)
      rows_add_up(grid, guess.counts, is_taken, grid.height)
      totals_are_the_groups(grid, guess.counts, is_taken, row, grid.height)
    }
  }
}

spec fn is_hidden_total_of(row: Int, own: Int, grid: Grid, figures: [List<Figure>]) -> Bool {
  grid.are_grouped(own, row) and is_hidden(figures, own, grid.width - 1)
}

// A row that's taken is added, unless it's the row of totals, which is subtracted.
spec fn signed(amount: Int, row: Int, grid: Grid, is_taken: [Bool]) -> Int {
  if is_taken.get(row) != true { 0 } else if row == grid.height - 1 { -amount } else { amount }
}

// What a guess adds to the taken rows above `end`, in one column.
spec fn change_in(column: Int, end: Int, grid: Grid, guess: [List<Int>], is_taken: [Bool]) -> Int {
  require has_shape(guess, grid.height, grid.width),
    0 <= end <= grid.height,
    0 <= column < grid.width
  decreases end

  if end == 0 { return 0 }
  change_in(column, end - 1, grid, guess, is_taken)
    + signed(guess[end - 1][column] - grid.counts[end - 1][column], end - 1, grid, is_taken)
}

// The same, in all the columns before this one.
spec fn change_before(
  column: Int,
  end: Int,
  grid: Grid,
  guess: [List<Int>],
  is_taken: [Bool],
) -> Int {
  require has_shape(guess, grid.height, grid.width),
    0 <= end <= grid.height,
    0 <= column < grid.width
  decreases end

  if end == 0 { return 0 }
  change_before(column, end - 1, grid, guess, is_taken) + signed(
    row_sum(guess, end - 1, column) - row_sum(grid.counts, end - 1, column),
    end - 1,
    grid,
    is_taken,
  )
}

proof fn regions_cancel(
  grid: Grid,
  figures: [List<Figure>],
  guess: [List<Int>],
  is_taken: [Bool],
  column: Int,
) {
  require has_shape(figures, grid.height, grid.width), is_taken.size == grid.height
  require fits(grid.counts, grid, figures), fits(guess, grid, figures), 0 <= column < grid.width
  require every region in 0..grid.width - 1 { is_linked_in(region, figures, is_taken) }
  claim change_before(column, grid.height, grid, guess, is_taken) == 0

  one_more_column(grid, guess, is_taken, column, grid.height)
  if column > 0 {
    regions_cancel(grid, figures, guess, is_taken, column - 1)
    region_cancels(grid, figures, guess, is_taken, column - 1)
  }
}

proof fn one_more_column(grid: Grid, guess: [List<Int>], is_taken: [Bool], column: Int, end: Int) {
  require has_shape(guess, grid.height, grid.width),
    0 <= end <= grid.height,
    0 <= column < grid.width
  claim change_before(column, end, grid, guess, is_taken)
    == if column == 0 {
      0
    } else {
      change_before(column - 1, end, grid, guess, is_taken)
        + change_in(column - 1, end, grid, guess, is_taken)
    }

  if end > 0 { one_more_column(grid, guess, is_taken, column, end - 1) }
}

// Either none of a region's hidden cells is taken, or all are, and then their changes cancel out.
proof fn region_cancels(
  grid: Grid,
  figures: [List<Figure>],
  guess: [List<Int>],
  is_taken: [Bool],
  column: Int,
) {
  require has_shape(figures, grid.height, grid.width), is_taken.size == grid.height
  require fits(grid.counts, grid, figures), fits(guess, grid, figures), 0 <= column < grid.width
  require is_linked_in(column, figures, is_taken)
  claim change_in(column, grid.height, grid, guess, is_taken) == 0

  has_all = any row in 0..grid.height { is_taken[row] and is_hidden(figures, row, column) }
  all_or_none(grid, guess, is_taken, column, has_all, grid.height - 1)
}

proof fn all_or_none(
  grid: Grid,
  guess: [List<Int>],
  is_taken: [Bool],
  column: Int,
  has_all: Bool,
  end: Int,
) {
  require has_shape(guess, grid.height, grid.width), is_taken.size == grid.height
  require 0 <= end < grid.height, 0 <= column < grid.width
  require every row in 0..grid.height {
    if guess[row][column] != grid.counts[row][column] { is_taken[row] == has_all }
  }

  claim change_in(column, end, grid, guess, is_taken)
    == if has_all {
      column_sum(guess, column, end) - column_sum(grid.counts, column, end)
    } else {
      0
    }

  if end > 0 { all_or_none(grid, guess, is_taken, column, has_all, end - 1) }
}

proof fn rows_add_up(grid: Grid, guess: [List<Int>], is_taken: [Bool], end: Int) {
  require adds_up(guess, grid.height, grid.width), 0 <= end <= grid.height
  claim change_before(grid.width - 1, end, grid, guess, is_taken)
    == change_in(grid.width - 1, end, grid, guess, is_taken)

  if end > 0 { rows_add_up(grid, guess, is_taken, end - 1) }
}

proof fn totals_are_the_groups(
  grid: Grid,
  guess: [List<Int>],
  is_taken: [Bool],
  row: Size,
  end: Int,
) {
  require has_shape(guess, grid.height, grid.width), is_taken.size == grid.height
  require row < grid.height, 0 <= end <= grid.height
  require every other in 0..grid.height {
    if guess[other][grid.width - 1] != grid.counts[other][grid.width - 1] {
      is_taken[other] == grid.are_grouped(other, row)
    }
  }

  spec total = Cell { row, column: grid.width - 1 }
  spec change =
    grid.group_sum_above(end, guess, total) - grid.group_sum_above(end, grid.counts, total)
  claim change_in(grid.width - 1, end, grid, guess, is_taken)
    == if row == grid.height - 1 { -change } else { change }

  if end > 0 { totals_are_the_groups(grid, guess, is_taken, row, end - 1) }
}
