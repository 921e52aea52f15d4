// Writes the public table and the private explanation, as CSV.
part report_rules, proofs/report

import ./any_table/cell { Cell, has_shape }
import ./any_table/figure { Figure, Threshold, Why, is_small }
import ./cases { Case }
import ./names { Names, first_titles }
import ./percents { Percent, fits_every_cube, fits_every_grid, is_rounded }
import ./period { Period }
import ./sheet
import ./tally { Tally }
import ./with_subtotals/cube_hiding
import ./without_subtotals/grid { Grid }
import ./without_subtotals/grid_hiding

pub type Report {
  pub readonly public_table: Text,
  pub readonly explanation: Text,
  pub readonly tiny_regions: List<Text>,  // the titles of the columns whose total is small
}

// The rows and the column that a table may have besides its plain counts and their totals.
pub data Layout { has_subtotals: Bool = false, has_percent: Bool = false }

pub fn Report.of(counted: [Case], covered: Period, threshold: Threshold, layout: Layout) -> Report {
  spec counts = Tally.of(counted, layout.has_subtotals)
  spec chosen = figures_of(counts, threshold)
  spec given = if layout.has_percent { some(percents_of(counts, chosen)) } else { none }
  spec named = Names.of(covered, counts.headings, counts.regions, layout.has_percent)

  // The table's text has just the names, the figures and any percentages, each in its place. The
  // percentages are true of the cases, and of every other table that fits the figures.
  claim any rows: List<List<Text>> {
    sheet.reads_as(result.public_table, rows)
      and is_table(rows, named, chosen, given)
      and shows_only_safe_counts(rows, counted, counts, threshold)
      and if given is some(column) {
        are_true_percents(column, counted, counts) and tell_nothing_new(column, counts, chosen)
      }
  }

  // The explanation has a line for each hidden cell, and for no other.
  claim any rows: List<List<Text>> {
    sheet.reads_as(result.explanation, rows)
      and is_explanation(rows, named, counts, chosen, threshold)
  }

  claim counts.is_of(counted)
    and named.are_right(covered, counts.headings, counts.regions, layout.has_percent)
    and are_tiny_regions(result.tiny_regions, named, counts, threshold)

  tally = Tally.of(counted, layout.has_subtotals)
  figures = figures_of(tally, threshold)
  shares = if layout.has_percent { some(percents_of(tally, figures)) } else { none }
  proof percents_are_true(shares else [], counted, tally, figures)
  names = Names.of(covered, tally.headings, tally.regions, layout.has_percent)
  table_rows = public_table(names, figures, shares)
  explanation_rows = explanation(names, tally, figures, threshold)
  prove shows_only_safe_counts(table_rows, counted, tally, threshold)
  Report {
    public_table: sheet.text_of(table_rows),
    explanation: sheet.text_of(explanation_rows),
    tiny_regions: tiny_regions(names, tally, threshold),
  }
}

fn tiny_regions(names: Names, tally: Tally, threshold: Threshold) -> List<Text> {
  proved require has_shape(tally.rows(), tally.headings.size + 1, tally.regions.size + 1)
  claim are_tiny_regions(result, names, tally, threshold)

  var tiny = List<Text>()
  for column in 0..tally.regions.size {
    total = tally.rows()[tally.headings.size][column]
    if is_small(total, threshold) { tiny.push(names.regions[column]) }
  }

  tiny
}

fn figures_of(tally: Tally, threshold: Threshold) -> List<List<Figure>> {
  // Report.of's claims name this function, so this ties them to the rules for hiding.
  claim if tally.counts is :without_subtotals(grid) { result == grid_hiding.hide(grid, threshold) }
  claim if tally.counts is :with_subtotals(cube) { result == cube_hiding.hide(cube, threshold) }

  match tally.counts {
    :without_subtotals(grid) => grid_hiding.hide(grid, threshold)
    :with_subtotals(cube) => cube_hiding.hide(cube, threshold)
  }
}

fn percents_of(tally: Tally, figures: [List<Figure>]) -> List<Percent?> {
  proved require is_true_table(tally, figures)
  claim result.size == figures.size and tell_nothing_new(result, tally, figures)

  // This ties Report.of's claims to those that say when a row may go without a percentage.
  claim if tally.counts is :without_subtotals(grid) { result == percents.in_grid(grid, figures) }
  claim if tally.counts is :with_subtotals(cube) { result == percents.in_cube(cube, figures) }

  match tally.counts {
    :without_subtotals(grid) => percents.in_grid(grid, figures)
    :with_subtotals(cube) => percents.in_cube(cube, figures)
  }
}

// This isn't given the tally, so that it has no hidden count to leak.
fn public_table(names: Names, figures: [List<Figure>], shares: [Percent?]?) -> List<List<Text>> {
  proved require names.titles.size > 0
  claim is_table(result, names, figures, shares)
  claim every row in result { row.size > 0 }

  var rows: List<List<Text>> = [names.titles]
  for row, line in figures {
    invariant is_table(rows, names, figures[..row], shares)

    var cells = names.first_cells(row) + line.map(figure => public_text(figure))
    if shares is some(column) { cells.push(column[row]?.text() else "n/a") }
    rows.push(cells)
  }

  rows
}

fn public_text(figure: Figure) -> Text {
  // A reader can't tell a small cell from one that protects it.
  claim if figure is :hidden(_) { result == "hidden" }

  match figure {
    :shown(count) => "{count}"
    :hidden(_) => "hidden"
  }
}

fn explanation(
  names: Names,
  tally: Tally,
  figures: [List<Figure>],
  threshold: Threshold,
) -> List<List<Text>> {
  claim is_explanation(result, names, tally, figures, threshold)
  claim every row in result { row.size > 0 }

  var rows: List<List<Text>> = [first_titles + ["region", "count", "why hidden"]]
  for row, line in figures {
    for column, figure in line {
      invariant rows.size
          == 1 + count_hidden(figures[..row]) + line[..column].count(each => each is :hidden(_))
        and rows[0] == explanation_titles()

      invariant explains_row(rows, row, line[..column], names, tally, threshold)

      :hidden(why) = figure else continue
      entry = names.first_cells(row)
        + [names.regions[column], "{tally.rows()[row][column]}", explained(why, names, threshold)]
      rows.push(entry)
    }
  }

  rows
}

fn explained(why: Why, names: Names, threshold: Threshold) -> Text {
  match why {
    :small => "fewer than {threshold} cases"
    :protects(cell) => {
      row = names.rows[cell.row]
      "protects the small count at {row.reason} / {row.decision} / {names.regions[cell.column]}"
    }
  }
}
