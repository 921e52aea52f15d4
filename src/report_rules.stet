// What the claims of Report.of mean. None of this runs, and it shares no code with the report.
part of report

// The titles, and then each row's names followed by its figures and any percentage.
pub spec fn is_table(
  rows: [List<Text>],
  names: Names,
  figures: [List<Figure>],
  shares: [Percent?]?,
) -> Bool {
  rows.size == 1 + figures.size and rows[0] == names.titles and every row, line in figures {
    rows[1 + row].size == 4 + line.size + (if shares is none { 0 } else { 1 })
      and names_row(rows[1 + row], row, names)
      and (if shares is some(column) {
        row < column.size and rows[1 + row][4 + line.size] == percent_text(column[row])
      })
      and every column, figure in line {
        match figure {
          :shown(count) => rows[1 + row][4 + column] == signed_decimal(count)
          :hidden(_) => rows[1 + row][4 + column] == "hidden"
        }
      }
  }
}

pub spec fn percent_text(share: Percent?) -> [u8] {
  percent = share else return "n/a"
  fixed_point_text(percent.units, 1)
}

// Whatever was chosen, each figure is either the word "hidden", or the number of cases that have
// its labels, and then that number isn't small.
pub spec fn shows_only_safe_counts(
  rows: [List<Text>],
  counted: [Case],
  tally: Tally,
  threshold: Int,
) -> Bool {
  tally.is_of(counted)
    and rows.size == tally.headings.size + 2
    and rows[0].size >= tally.regions.size + 5
    and every row in 0..=tally.headings.size {
      rows[1 + row].size == rows[0].size and every column in 0..=tally.regions.size {
        is_safe(
          rows[1 + row][4 + column],
          counted.count(case => tally.is_counted_at(case, row, column)),
          threshold,
        )
      }
    }
}

pub spec fn is_safe(text: Str, count: Int, threshold: Int) -> Bool {
  text == "hidden" or (text == signed_decimal(count) and not (0 < count < threshold))
}

// Each percentage is of the cases in its row, among all those with its reason. In a row with no
// reason, it's among all the cases.
pub spec fn are_true_percents(column: [Percent?], counted: [Case], tally: Tally) -> Bool {
  every row, given in column {
    if given is some(percent) {
      is_rounded(
        percent,
        counted.count(case => tally.is_counted_at(case, row, tally.regions.size)),
        counted.count(case => has_reason_of(row, case, tally)),
      )
    }
  }
}

pub spec fn has_reason_of(row: Int, case: Case, tally: Tally) -> Bool {
  if tally.headings.get(row)?.reason is some(reason) { case.reason == reason }
}

// True if the percentages rule out none of the tables that fit the figures.
pub spec fn tell_nothing_new(column: [Percent?], tally: Tally, figures: [List<Figure>]) -> Bool {
  is_true_table(tally, figures) and column.size <= figures.size and every row, given in column {
    if given is some(percent) {
      match tally.counts {
        :without_subtotals(grid) => fits_every_grid(percent, row, grid, figures)
        :with_subtotals(cube) => fits_every_cube(percent, row, cube, figures)
      }
    }
  }
}

// True if the tally's own counts fit the figures.
pub spec fn is_true_table(tally: Tally, figures: [List<Figure>]) -> Bool {
  match tally.counts {
    :without_subtotals(grid) =>
      has_shape(figures, grid.height, grid.width) and grid_hiding.fits(grid.counts, grid, figures)
    :with_subtotals(cube) =>
      has_shape(figures, cube.height(), cube.width()) and cube_hiding.fits([], cube, figures)
  }
}

// True if these are the titles of just the regions whose total is small, in order.
pub spec fn are_tiny_regions(tiny: [Text], names: Names, tally: Tally, threshold: Int) -> Bool {
  require has_shape(tally.rows(), tally.headings.size + 1, tally.regions.size + 1)

  totals = tally.rows()[tally.headings.size][..tally.regions.size]
  tiny.size == totals.count(total => 0 < total < threshold) and every column in 0..totals.size {
    if 0 < totals[column] < threshold {
      earlier = totals[..column].count(total => 0 < total < threshold)
      earlier < tiny.size and names.regions.get(column) == tiny[earlier]
    }
  }
}

pub spec fn is_explanation(
  rows: [List<Text>],
  names: Names,
  tally: Tally,
  figures: [List<Figure>],
  threshold: Int,
) -> Bool {
  rows.size == 1 + count_hidden(figures)
    and rows[0] == explanation_titles()
    and every row, line in figures { explains_row(rows, row, line, names, tally, threshold) }
}

pub spec fn explanation_titles() -> [Text] {
  ["quarter", "cutoff", "reason", "decision", "region", "count", "why hidden"]
}

pub spec fn count_hidden(figures: [List<Figure>]) -> Int {
  figures.sum(line => line.count(figure => figure is :hidden(_)))
}

pub spec fn explains_row(
  rows: [List<Text>],
  row: Size,
  line: [Figure],
  names: Names,
  tally: Tally,
  threshold: Int,
) -> Bool {
  every column, figure in line {
    if figure is :hidden(why) {
      any entry in rows {
        explains(entry, Cell { row, column }, why, names, tally, threshold)
      }
    }
  }
}

// The entry names the cell, and has its true count and the reason that it's hidden.
pub spec fn explains(
  entry: [Text],
  cell: Cell,
  why: Why,
  names: Names,
  tally: Tally,
  threshold: Int,
) -> Bool {
  opaque
  entry.size == 7
    and names_row(entry, cell.row, names)
    and names.regions.get(cell.column) == entry[4]
    and cell.row < tally.rows().size
    and cell.column < tally.rows()[cell.row].size
    and entry[5] == signed_decimal(tally.rows()[cell.row][cell.column])
    and gives_reason(entry[6], why, names, threshold)
}

pub spec fn gives_reason(text: Str, why: Why, names: Names, threshold: Int) -> Bool {
  match why {
    :small => text == "fewer than " + signed_decimal(threshold) + " cases"
    :protects(small) => names.rows.get(small.row) is some(row)
      and names.regions.get(small.column) is some(region)
      and text
        == "protects the small count at " + row.reason + " / " + row.decision + " / " + region
  }
}

// True if a line of either file begins with the quarter, the cutoff and this row's names.
pub spec fn names_row(cells: [Text], row: Int, names: Names) -> Bool {
  cells.size >= 4
    and names.rows.get(row) is some(name)
    and cells[0] == names.quarter
    and cells[1] == names.cutoff
    and cells[2] == name.reason
    and cells[3] == name.decision
}
