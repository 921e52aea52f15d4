// Writes the public table and the private explanation, as CSV.
import csv
import time
import ./cases { Case }
import ./grid { Cell }
import ./hiding { Figure, Threshold, Why }
import ./period { Period }
import ./records { Label }
import ./tally { Heading, Tally }

pub type Report { pub readonly public_table: Text, pub readonly explanation: Text }

pub fn Report.of(counted: [Case], covered: Period, threshold: Threshold) -> Report {
  tally = Tally.of(counted)
  figures = hiding.hide(tally.grid, threshold)
  Report {
    public_table: public_table(covered, tally.headings, tally.regions, figures),
    explanation: explanation(covered, tally, figures, threshold),
  }
}

// This isn't given the tally, so that it has no hidden count to leak.
fn public_table(
  covered: Period,
  headings: [Heading],
  regions: [Label],
  figures: [List<Figure>],
) -> Text {
  var sheet = new_sheet()
  write_titles(edit sheet)
  for region in regions { sheet.write_cell(region) }
  sheet.write_cell("total")
  sheet.end_row()

  for row, line in figures {
    write_heading(edit sheet, covered, headings, row)
    for figure in line { sheet.write_cell(public_text(figure)) }
    sheet.end_row()
  }

  finished(sheet)
}

fn public_text(figure: Figure) -> Text {
  // A reader can't tell a small cell from one that protects it.
  claim if figure is :hidden(_) { result == "hidden" }

  match figure {
    :shown(count) => "{count}"
    :hidden(_) => "hidden"
  }
}

fn explanation(
  covered: Period,
  tally: Tally,
  figures: [List<Figure>],
  threshold: Threshold,
) -> Text {
  var sheet = new_sheet()
  write_titles(edit sheet)
  for title in ["region", "count", "why hidden"] { sheet.write_cell(title) }
  sheet.end_row()

  for row, line in figures {
    for column, figure in line {
      :hidden(why) = figure else continue
      write_heading(edit sheet, covered, tally.headings, row)
      sheet.write_cell(region_name(tally, column))
      sheet.write_cell("{tally.grid.count(Cell { row, column })}")
      sheet.write_cell(explained(why, tally, threshold))
      sheet.end_row()
    }
  }

  finished(sheet)
}

fn explained(why: Why, tally: Tally, threshold: Threshold) -> Text {
  match why {
    :small => "fewer than {threshold} cases"
    :protects(cell) => {
      (reason, decision) = row_names(tally.headings, cell.row)
      "protects the small count at {reason} / {decision} / {region_name(tally, cell.column)}"
    }
  }
}

fn write_titles(edit sheet: csv.Writer) {
  for title in ["quarter", "cutoff", "reason", "decision"] { sheet.write_cell(title) }
}

fn write_heading(edit sheet: csv.Writer, covered: Period, headings: [Heading], row: Size) {
  (reason, decision) = row_names(headings, row)
  sheet.write_cell("{covered.quarter}")
  sheet.write_cell("{time.Timestamp.of(covered.cutoff)}")
  sheet.write_cell(reason)
  sheet.write_cell(decision)
}

fn row_names(headings: [Heading], row: Size) -> (Str, Str) {
  if row == headings.size { return ("total", "all") }
  (headings[row].reason, headings[row].decision.name)
}

fn region_name(tally: Tally, column: Size) -> Str {
  if column == tally.regions.size { "total" } else { tally.regions[column] }
}

// Labels come from a server, so this keeps a spreadsheet from running one as a formula.
fn new_sheet() -> csv.Writer { csv.Writer.for_people(',', line_ending: :lf) }

// Excel needs the byte-order mark to show a region such as Québec.
fn finished(take sheet: csv.Writer) -> Text { "\u{feff}{sheet.take_text()}" }
