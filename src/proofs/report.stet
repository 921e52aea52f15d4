part of report

// The true table is one of those that fit, and its counts are the cases'.
proof fn percents_are_true(
  column: [Percent?],
  counted: [Case],
  tally: Tally,
  figures: [List<Figure>],
) {
  require tally.is_of(counted), tally.has_layout(), tell_nothing_new(column, tally, figures)
  claim are_true_percents(column, counted, tally) by {
    prove every row, given in column {
      if given is some(percent) {
        is_rounded(
          percent,
          counted.count(case => tally.is_counted_at(case, row, tally.regions.size)),
          counted.count(case => has_reason_of(row, case, tally)),
        )
      }
    } by {
      if given is some(percent) { percent_is_true(percent, row, counted, tally, figures) }
    }
  }
}

proof fn percent_is_true(
  percent: Percent,
  row: Size,
  counted: [Case],
  tally: Tally,
  figures: [List<Figure>],
) {
  require tally.is_of(counted),
    tally.has_layout(),
    is_true_table(tally, figures),
    row < figures.size
  require match tally.counts {
    :without_subtotals(grid) => fits_every_grid(percent, row, grid, figures)
    :with_subtotals(cube) => fits_every_cube(percent, row, cube, figures)
  }

  spec last = tally.regions.size
  claim is_rounded(
    percent,
    tally.rows()[row][last],
    counted.count(case => has_reason_of(row, case, tally)),
  )

  match tally.counts {
    :without_subtotals(grid) => {
      group_counts_its_cases(grid, row, counted, tally, grid.height)
      prove every case in counted {
        is_in_group_above(grid.height, row, case, tally) == has_reason_of(row, case, tally)
      }
    }
    :with_subtotals(_) => {
      count_same(
        counted,
        case => tally.is_counted_at(case, percents.whole_row_of(row), last),
        case => has_reason_of(row, case, tally),
      )
    }
  }
}

spec fn is_in_group_above(end: Int, row: Int, case: Case, tally: Tally) -> Bool {
  any other in 0..end {
    tally.headings.get(other)?.reason == tally.headings.get(row)?.reason
      and tally.is_counted_at(case, other, tally.regions.size)
  }
}

// No case is counted in two rows of one group.
proof fn group_counts_its_cases(grid: Grid, row: Size, counted: [Case], tally: Tally, end: Int) {
  require tally.is_of(counted), tally.has_layout(), tally.counts == :without_subtotals(grid)
  require row < grid.height, 0 <= end <= grid.height
  claim grid.group_sum_above(end, grid.counts, Cell { row, column: grid.width - 1 })
    == counted.count(case => is_in_group_above(end, row, case, tally))

  if end > 0 {
    group_counts_its_cases(grid, row, counted, tally, end - 1)
    one_more_row(row, counted, tally, end)
  }
}

proof fn one_more_row(row: Int, counted: [Case], tally: Tally, end: Int) {
  require tally.headings.all_distinct(each => each), 0 < end <= tally.headings.size + 1
  require every heading in tally.headings {
    heading.reason is not none and heading.decision is not none
  }

  spec is_grouped = tally.headings.get(end - 1)?.reason == tally.headings.get(row)?.reason
  claim counted.count(case => is_in_group_above(end, row, case, tally))
    == counted.count(case => is_in_group_above(end - 1, row, case, tally))
      + if is_grouped {
        counted.count(case => tally.is_counted_at(case, end - 1, tally.regions.size))
      } else {
        0
      }

  if counted.size > 0 { one_more_row(row, counted[..counted.size - 1], tally, end) }
}
