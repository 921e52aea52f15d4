// Writes the public table and the private explanation, as CSV.
part report_rules

import time
import ./cases { Case }
import ./cube_hiding
import ./hiding { Figure, Threshold, Why }
import ./period { Period }
import ./records { Label }
import ./sheet
import ./tally { Heading, Tally }

pub type Report { pub readonly public_table: Text, pub readonly explanation: Text }

pub fn Report.of(
  counted: [Case],
  covered: Period,
  threshold: Threshold,
  has_subtotals: Bool,
) -> Report {
  spec counts = Tally.of(counted, has_subtotals)
  spec chosen = figures_of(counts, threshold)

  // The table's text has just the labels and the figures, each in its place.
  claim any rows: List<List<Text>> {
    sheet.reads_as(result.public_table, rows)
      and is_table(rows, covered, counts.headings, counts.regions, chosen, has_subtotals)
      and shows_only_safe_counts(rows, counted, counts, threshold)
  }

  // The explanation has a line for each hidden cell, and for no other.
  claim any rows: List<List<Text>> {
    sheet.reads_as(result.explanation, rows)
      and is_explanation(rows, covered, counts, chosen, threshold)
  }

  tally = Tally.of(counted, has_subtotals)
  figures = figures_of(tally, threshold)
  table_rows = public_table(covered, tally.headings, tally.regions, figures, has_subtotals)
  explanation_rows = explanation(covered, tally, figures, threshold)
  prove shows_only_safe_counts(table_rows, counted, tally, threshold)
  Report { public_table: sheet.text_of(table_rows), explanation: sheet.text_of(explanation_rows) }
}

fn figures_of(tally: Tally, threshold: Threshold) -> List<List<Figure>> {
  // Report.of's claims name this function, so this ties them to the rules for hiding.
  claim if tally.counts is :without_subtotals(grid) { result == hiding.hide(grid, threshold) }
  claim if tally.counts is :with_subtotals(cube) { result == cube_hiding.hide(cube, threshold) }

  match tally.counts {
    :without_subtotals(grid) => hiding.hide(grid, threshold)
    :with_subtotals(cube) => cube_hiding.hide(cube, threshold)
  }
}

// This isn't given the tally, so that it has no hidden count to leak.
fn public_table(
  covered: Period,
  headings: [Heading],
  regions: [Label],
  figures: [List<Figure>],
  has_subtotals: Bool,
) -> List<List<Text>> {
  claim is_table(result, covered, headings, regions, figures, has_subtotals)
  claim every row in result { row.size > 0 }

  var rows: List<List<Text>> = [titles() + regions.map(region => region_title(region)) + ["total"]]
  for row, line in figures {
    invariant is_table(rows, covered, headings, regions, figures[..row], has_subtotals)
    invariant every each in rows { each.size > 0 }

    rows.push(
      heading(covered, headings, row, has_subtotals) + line.map(figure => public_text(figure))
    )
  }

  rows
}

fn public_text(figure: Figure) -> Text {
  // A reader can't tell a small cell from one that protects it.
  claim if figure is :hidden(_) { result == "hidden" }

  match figure {
    :shown(count) => "{count}"
    :hidden(_) => "hidden"
  }
}

fn explanation(
  covered: Period,
  tally: Tally,
  figures: [List<Figure>],
  threshold: Threshold,
) -> List<List<Text>> {
  claim is_explanation(result, covered, tally, figures, threshold)
  claim every row in result { row.size > 0 }

  var rows: List<List<Text>> = [titles() + ["region", "count", "why hidden"]]
  for row, line in figures {
    invariant rows.size == 1 + count_hidden(figures[..row]) and rows[0] == explanation_titles()
    invariant every each in rows { each.size > 0 }
    invariant every above in 0..row {
      explains_row(rows, above, figures[above], covered, tally, threshold)
    }

    for column, figure in line {
      invariant rows.size
          == 1 + count_hidden(figures[..row]) + line[..column].count(each => each is :hidden(_))
        and rows[0] == explanation_titles()
      invariant every each in rows { each.size > 0 }
      invariant every above in 0..row {
        explains_row(rows, above, figures[above], covered, tally, threshold)
      }

      invariant explains_row(rows, row, line[..column], covered, tally, threshold)

      :hidden(why) = figure else continue
      entry = heading(covered, tally.headings, row, tally.has_subtotals()) + [
        region_name(tally, column),
        "{tally.rows()[row][column]}",
        explained(why, tally, threshold),
      ]
      prove explains(entry, row, column, why, covered, tally, threshold)
      rows.push(entry)
    }
  }

  rows
}

fn explained(why: Why, tally: Tally, threshold: Threshold) -> Text {
  match why {
    :small => "fewer than {threshold} cases"
    :protects(cell) => {
      (reason, decision) = row_names(tally.headings, cell.row, tally.has_subtotals())
      "protects the small count at {reason} / {decision} / {region_name(tally, cell.column)}"
    }
  }
}

fn titles() -> List<Text> { ["quarter", "cutoff", "reason", "decision"] }

fn heading(covered: Period, headings: [Heading], row: Size, has_subtotals: Bool) -> List<Text> {
  (reason, decision) = row_names(headings, row, has_subtotals)
  ["{covered.quarter}", "{time.Timestamp.of(covered.cutoff)}", "{reason}", "{decision}"]
}

fn row_names(headings: [Heading], row: Size, has_subtotals: Bool) -> (Text, Str) {
  if row == headings.size { return ("total", "all") }
  decision = headings[row].decision?.name else "all"
  reason = headings[row].reason else return ("total", decision)
  (if has_subtotals { reason_title(reason) } else { "{reason}" }, decision)
}

// With subtotals, a reason named total would have the same rows as the totals, so it's marked as a
// region is.
fn reason_title(reason: Str) -> Text {
  if reason == "total" or reason.ends_with(" (reason)") { "{reason} (reason)" } else { "{reason}" }
}

fn region_name(tally: Tally, column: Size) -> Text {
  if column == tally.regions.size { "total" } else { region_title(tally.regions[column]) }
}

// A region that's named like one of the table's own columns gets a mark. So does one that seems to
// have the mark already, which keeps those two apart.
fn region_title(region: Str) -> Text {
  if needs_mark(region) { "{region}{region_mark}" } else { "{region}" }
}

const region_mark = " (region)"

fn needs_mark(region: Str) -> Bool {
  region is "quarter" | "cutoff" | "reason" | "decision" | "total" or region.ends_with(region_mark)
}
