// Writes the public table and the private explanation, as CSV.
part report_rules, proofs/report

import time
import ./cases { Case }
import ./cube_hiding
import ./grid { Cell, Grid, has_shape }
import ./hiding { Figure, Threshold, Why }
import ./percents { Percent, fits_every_cube, fits_every_grid, is_rounded }
import ./period { Period }
import ./records { Label }
import ./sheet
import ./tally { Heading, Tally }

pub type Report {
  pub readonly public_table: Text,
  pub readonly explanation: Text,
  pub readonly tiny_regions: List<Text>,  // the titles of the columns whose total is small
}

pub fn Report.of(
  counted: [Case],
  covered: Period,
  threshold: Threshold,
  has_subtotals: Bool,
  has_percent: Bool,
) -> Report {
  spec counts = Tally.of(counted, has_subtotals)
  spec chosen = figures_of(counts, threshold)
  spec given = percents_of(counts, chosen, has_percent)

  // The table's text has just the labels, the figures and any percentages, each in its place. The
  // percentages are true of the cases, and of every other table that fits the figures.
  claim any rows: List<List<Text>> {
    sheet.reads_as(result.public_table, rows)
      and is_table(rows, covered, counts.headings, counts.regions, chosen, given)
      and shows_only_safe_counts(rows, counted, counts, threshold, has_percent)
      and (given is not none) == has_percent
      and if given is some(column) {
        are_true_percents(column, counted, counts) and tell_nothing_new(column, counts, chosen)
      }
  }

  // The explanation has a line for each hidden cell, and for no other.
  claim any rows: List<List<Text>> {
    sheet.reads_as(result.explanation, rows)
      and is_explanation(rows, covered, counts, chosen, threshold, has_percent)
  }

  claim counts.is_of(counted)
    and are_tiny_regions(result.tiny_regions, counts.regions.size, counts, threshold, has_percent)

  tally = Tally.of(counted, has_subtotals)
  figures = figures_of(tally, threshold)
  shares = percents_of(tally, figures, has_percent)
  proof percents_are_true(shares else [], counted, tally, figures)
  table_rows = public_table(covered, tally.headings, tally.regions, figures, shares)
  explanation_rows = explanation(covered, tally, figures, threshold, has_percent)
  prove shows_only_safe_counts(table_rows, counted, tally, threshold, has_percent)
  Report {
    public_table: sheet.text_of(table_rows),
    explanation: sheet.text_of(explanation_rows),
    tiny_regions: tiny_regions(tally, threshold, has_percent),
  }
}

fn tiny_regions(tally: Tally, threshold: Threshold, has_percent: Bool) -> List<Text> {
  proved require has_shape(tally.rows(), tally.headings.size + 1, tally.regions.size + 1)
  claim are_tiny_regions(result, tally.regions.size, tally, threshold, has_percent)

  var names = List<Text>()
  for column, region in tally.regions {
    // The names so far are right for the columns before this one.
    invariant are_tiny_regions(names, column, tally, threshold, has_percent)

    total = tally.rows()[tally.headings.size][column]
    if hiding.is_small(total, threshold) { names.push(region_title(region, has_percent)) }
  }

  names
}

fn figures_of(tally: Tally, threshold: Threshold) -> List<List<Figure>> {
  // Report.of's claims name this function, so this ties them to the rules for hiding.
  claim if tally.counts is :without_subtotals(grid) { result == hiding.hide(grid, threshold) }
  claim if tally.counts is :with_subtotals(cube) { result == cube_hiding.hide(cube, threshold) }

  match tally.counts {
    :without_subtotals(grid) => hiding.hide(grid, threshold)
    :with_subtotals(cube) => cube_hiding.hide(cube, threshold)
  }
}

// Returns none if the table has no column of percentages.
fn percents_of(tally: Tally, figures: [List<Figure>], has_percent: Bool) -> List<Percent?>? {
  proved require is_true_table(tally, figures)
  claim (result is not none) == has_percent
  claim if result is some(column) {
    column.size == figures.size and tell_nothing_new(column, tally, figures)
  }

  // This ties Report.of's claims to those that say when a row may go without a percentage.
  claim if has_percent and tally.counts is :without_subtotals(grid) {
    result == percents.in_grid(grid, figures)
  }

  claim if has_percent and tally.counts is :with_subtotals(cube) {
    result == percents.in_cube(cube, figures)
  }

  if not has_percent { return none }
  match tally.counts {
    :without_subtotals(grid) => percents.in_grid(grid, figures)
    :with_subtotals(cube) => percents.in_cube(cube, figures)
  }
}

// This isn't given the tally, so that it has no hidden count to leak.
fn public_table(
  covered: Period,
  headings: [Heading],
  regions: [Label],
  figures: [List<Figure>],
  shares: [Percent?]?,
) -> List<List<Text>> {
  claim is_table(result, covered, headings, regions, figures, shares)
  claim every row in result { row.size > 0 }

  has_percent = shares is not none
  var top = titles() + regions.map(region => region_title(region, has_percent)) + ["total"]
  if has_percent { top.push("percent") }
  var rows: List<List<Text>> = [top]
  for row, line in figures {
    invariant is_table(rows, covered, headings, regions, figures[..row], shares)
    invariant every each in rows { each.size > 0 }

    var cells = heading(covered, headings, row) + line.map(figure => public_text(figure))
    if shares is some(column) { cells.push(column[row]?.text() else "n/a") }
    rows.push(cells)
  }

  rows
}

fn public_text(figure: Figure) -> Text {
  // A reader can't tell a small cell from one that protects it.
  claim if figure is :hidden(_) { result == "hidden" }

  match figure {
    :shown(count) => "{count}"
    :hidden(_) => "hidden"
  }
}

fn explanation(
  covered: Period,
  tally: Tally,
  figures: [List<Figure>],
  threshold: Threshold,
  has_percent: Bool,
) -> List<List<Text>> {
  claim is_explanation(result, covered, tally, figures, threshold, has_percent)
  claim every row in result { row.size > 0 }

  var rows: List<List<Text>> = [titles() + ["region", "count", "why hidden"]]
  for row, line in figures {
    invariant rows.size == 1 + count_hidden(figures[..row]) and rows[0] == explanation_titles()
    invariant every each in rows { each.size > 0 }
    invariant every above in 0..row {
      explains_row(rows, above, figures[above], covered, tally, threshold, has_percent)
    }

    for column, figure in line {
      invariant rows.size
          == 1 + count_hidden(figures[..row]) + line[..column].count(each => each is :hidden(_))
        and rows[0] == explanation_titles()
      invariant every each in rows { each.size > 0 }
      invariant every above in 0..row {
        explains_row(rows, above, figures[above], covered, tally, threshold, has_percent)
      }

      invariant explains_row(rows, row, line[..column], covered, tally, threshold, has_percent)

      :hidden(why) = figure else continue
      entry = heading(covered, tally.headings, row) + [
        region_name(tally, column, has_percent),
        "{tally.rows()[row][column]}",
        explained(why, tally, threshold, has_percent),
      ]
      prove explains(entry, row, column, why, covered, tally, threshold, has_percent)
      rows.push(entry)
    }
  }

  rows
}

fn explained(why: Why, tally: Tally, threshold: Threshold, has_percent: Bool) -> Text {
  match why {
    :small => "fewer than {threshold} cases"
    :protects(cell) => {
      (reason, decision) = row_names(tally.headings, cell.row)
      region = region_name(tally, cell.column, has_percent)
      "protects the small count at {reason} / {decision} / {region}"
    }
  }
}

fn titles() -> List<Text> { ["quarter", "cutoff", "reason", "decision"] }

fn heading(covered: Period, headings: [Heading], row: Size) -> List<Text> {
  (reason, decision) = row_names(headings, row)
  ["{covered.quarter}", "{time.Timestamp.of(covered.cutoff)}", "{reason}", "{decision}"]
}

fn row_names(headings: [Heading], row: Size) -> (Text, Str) {
  if row == headings.size { return ("total", "all") }
  decision = headings[row].decision?.name else "all"
  reason = headings[row].reason else return ("total", decision)
  (reason_title(reason), decision)
}

// A reason named total would read like the quarter's totals, so it's marked as a region is.
fn reason_title(reason: Str) -> Text {
  if reason == "total" or reason.ends_with(" (reason)") { "{reason} (reason)" } else { "{reason}" }
}

fn region_name(tally: Tally, column: Size, has_percent: Bool) -> Text {
  if column == tally.regions.size {
    "total"
  } else {
    region_title(tally.regions[column], has_percent)
  }
}

// A region that's named like one of the table's own columns gets a mark. So does one that seems to
// have the mark already, which keeps those two apart.
fn region_title(region: Str, has_percent: Bool) -> Text {
  if needs_mark(region, has_percent) { "{region}{region_mark}" } else { "{region}" }
}

const region_mark = " (region)"

fn needs_mark(region: Str, has_percent: Bool) -> Bool {
  region is "quarter" | "cutoff" | "reason" | "decision" | "total"
    or (has_percent and region == "percent")
    or region.ends_with(region_mark)
}
