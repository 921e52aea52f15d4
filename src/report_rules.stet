// What the claims of Report.of mean. None of this runs, and it shares no code with the report but
// needs_mark, which is only tested.
part of report

// The titles, and then each row's heading followed by its figures and any percentage.
pub spec fn is_table(
  rows: [List<Text>],
  covered: Period,
  headings: [Heading],
  regions: [Label],
  figures: [List<Figure>],
  shares: [Percent?]?,
) -> Bool {
  has_percent = shares is not none
  rows.size == 1 + figures.size
    and rows[0].size == regions.size + 5 + percent_columns(has_percent)
    and rows[0][..4] == ["quarter", "cutoff", "reason", "decision"]
    and every column in 0..=regions.size {
      rows[0][4 + column] == region_at(regions, column, has_percent)
    }
    and (if has_percent { rows[0][5 + regions.size] == "percent" })
    and every row, line in figures {
      rows[1 + row].size == 4 + line.size + percent_columns(has_percent)
        and has_heading(rows[1 + row], covered, headings, row)
        and (if shares is some(column) {
          row < column.size and rows[1 + row][4 + line.size] == percent_text(column[row])
        })
        and every column, figure in line {
          match figure {
            :shown(count) => rows[1 + row][4 + column] == signed_decimal(count)
            :hidden(_) => rows[1 + row][4 + column] == "hidden"
          }
        }
    }
}

pub spec fn percent_columns(has_percent: Bool) -> Int {
  if has_percent { 1 } else { 0 }
}

pub spec fn percent_text(share: Percent?) -> [u8] {
  percent = share else return "n/a"
  fixed_point_text(percent.units, 1)
}

// Whatever was chosen, each figure is either the word "hidden", or the number of cases that have
// its labels, and then that number isn't small.
pub spec fn shows_only_safe_counts(
  rows: [List<Text>],
  counted: [Case],
  tally: Tally,
  threshold: Int,
  has_percent: Bool,
) -> Bool {
  tally.is_of(counted)
    and rows.size == tally.headings.size + 2
    and every row in 0..=tally.headings.size {
      rows[1 + row].size == tally.regions.size + 5 + percent_columns(has_percent)
        and every column in 0..=tally.regions.size {
          is_safe(
            rows[1 + row][4 + column],
            counted.count(case => tally.is_counted_at(case, row, column)),
            threshold,
          )
        }
    }
}

pub spec fn is_safe(text: Str, count: Int, threshold: Int) -> Bool {
  text == "hidden" or (text == signed_decimal(count) and not (0 < count < threshold))
}

// Each percentage is of the cases in its row, among all those with its reason. In a row with no
// reason, it's among all the cases.
pub spec fn are_true_percents(column: [Percent?], counted: [Case], tally: Tally) -> Bool {
  every row, given in column {
    if given is some(percent) {
      is_rounded(
        percent,
        counted.count(case => tally.is_counted_at(case, row, tally.regions.size)),
        counted.count(case => has_reason_of(row, case, tally)),
      )
    }
  }
}

pub spec fn has_reason_of(row: Int, case: Case, tally: Tally) -> Bool {
  if tally.headings.get(row)?.reason is some(reason) { case.reason == reason }
}

// True if the percentages rule out none of the tables that fit the figures.
pub spec fn tell_nothing_new(column: [Percent?], tally: Tally, figures: [List<Figure>]) -> Bool {
  is_true_table(tally, figures) and column.size <= figures.size and every row, given in column {
    if given is some(percent) {
      match tally.counts {
        :without_subtotals(grid) => fits_every_grid(percent, row, grid, figures)
        :with_subtotals(cube) => fits_every_cube(percent, row, cube, figures)
      }
    }
  }
}

// True if the tally's own counts fit the figures.
pub spec fn is_true_table(tally: Tally, figures: [List<Figure>]) -> Bool {
  match tally.counts {
    :without_subtotals(grid) =>
      has_shape(figures, grid.height, grid.width) and hiding.fits(grid.counts, grid, figures)
    :with_subtotals(cube) =>
      has_shape(figures, cube.height(), cube.width()) and cube_hiding.fits([], cube, figures)
  }
}

// True if these are the titles of just the columns before `end` whose total is small, in order.
pub spec fn are_tiny_regions(
  names: [Text],
  end: Int,
  tally: Tally,
  threshold: Int,
  has_percent: Bool,
) -> Bool {
  require has_shape(tally.rows(), tally.headings.size + 1, tally.regions.size + 1)
  require 0 <= end <= tally.regions.size

  totals = tally.rows()[tally.headings.size]
  names.size == totals[..end].count(total => 0 < total < threshold) and every column in 0..end {
    if 0 < totals[column] < threshold {
      earlier = totals[..column].count(total => 0 < total < threshold)
      earlier < names.size and names[earlier] == region_at(tally.regions, column, has_percent)
    }
  }
}

pub spec fn is_explanation(
  rows: [List<Text>],
  covered: Period,
  tally: Tally,
  figures: [List<Figure>],
  threshold: Int,
  has_percent: Bool,
) -> Bool {
  rows.size == 1 + count_hidden(figures)
    and rows[0] == explanation_titles()
    and every row, line in figures {
      explains_row(rows, row, line, covered, tally, threshold, has_percent)
    }
}

pub spec fn explanation_titles() -> [Text] {
  ["quarter", "cutoff", "reason", "decision", "region", "count", "why hidden"]
}

pub spec fn count_hidden(figures: [List<Figure>]) -> Int {
  figures.sum(line => line.count(figure => figure is :hidden(_)))
}

pub spec fn explains_row(
  rows: [List<Text>],
  row: Int,
  line: [Figure],
  covered: Period,
  tally: Tally,
  threshold: Int,
  has_percent: Bool,
) -> Bool {
  every column, figure in line {
    if figure is :hidden(why) {
      any entry in rows {
        explains(entry, row, column, why, covered, tally, threshold, has_percent)
      }
    }
  }
}

// The entry names the cell, and has its true count and the reason that it's hidden.
pub spec fn explains(
  entry: [Text],
  row: Int,
  column: Int,
  why: Why,
  covered: Period,
  tally: Tally,
  threshold: Int,
  has_percent: Bool,
) -> Bool {
  opaque
  entry.size == 7
    and has_heading(entry, covered, tally.headings, row)
    and entry[4] == region_at(tally.regions, column, has_percent)
    and 0 <= row < tally.rows().size
    and 0 <= column < tally.rows()[row].size
    and entry[5] == signed_decimal(tally.rows()[row][column])
    and entry[6] == match why {
      :small => "fewer than " + signed_decimal(threshold) + " cases"
      :protects(small) => "protects the small count at "
        + reason_at(tally.headings, small.row)
        + " / "
        + decision_at(tally.headings, small.row)
        + " / "
        + region_at(tally.regions, small.column, has_percent)
    }
}

pub spec fn has_heading(cells: [Text], covered: Period, headings: [Heading], row: Int) -> Bool {
  cells.size >= 4
    and cells[0] == "{covered.quarter}"
    and cells[1] == "{time.Timestamp.of(covered.cutoff)}"
    and cells[2] == reason_at(headings, row)
    and cells[3] == decision_at(headings, row)
}

pub spec fn reason_at(headings: [Heading], row: Int) -> [u8] {
  // Only the quarter's own totals read as such.
  claim (result == "total") == (headings.get(row)?.reason is none)

  reason = headings.get(row)?.reason else return "total"
  is_marked = reason == "total" or reason.ends_with(" (reason)")
  if is_marked { reason + " (reason)" } else { reason }
}

pub spec fn decision_at(headings: [Heading], row: Int) -> [u8] {
  if headings.get(row)?.decision is some(decision) { decision.name } else { "all" }
}

pub spec fn region_at(regions: [Label], column: Int, has_percent: Bool) -> [u8] {
  region = regions.get(column) else return "total"
  if needs_mark(region, has_percent) { region + " (region)" } else { region }
}
