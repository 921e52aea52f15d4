// Writes rows as a CSV file for a spreadsheet.
import csv

pub fn text_of(rows: [List<Text>]) -> Text {
  proved require every row in rows { row.size > 0 }
  claim reads_as(result, rows)

  // Labels come from a server, so this keeps a spreadsheet from running one as a formula.
  var writer = csv.Writer.for_people(',', line_ending: :lf)
  for done, row in rows {
    // What has been written so far reads back as the rows that are done.
    invariant csv.is_written_table(writer.pending_text(), rows[..done], ',', true)

    spec before = writer.pending_text()
    write_row(edit writer, row)
    proof csv.written_table_grows(writer.pending_text(), before, rows, done, writer)
  }

  proof csv.written_table_reads_back(writer.pending_text(), rows, ',', true)

  // Excel needs the byte-order mark to show a region such as Québec.
  "\u{feff}{writer.take_text()}"
}

fn write_row(edit writer: csv.Writer, row: [Text]) {
  proved require writer.is_between_rows() and row.size > 0
  claim writer.is_between_rows()
    and writer.escapes_formulas() == (old writer).escapes_formulas()
    and writer.separator_byte() == (old writer).separator_byte()
  claim csv.appends_row(writer.pending_text(), (old writer).pending_text(), row, writer)

  spec start = writer.pending_text()
  for done, cell in row {
    spec before = writer
    writer.write_cell(cell)
    proof csv.started_row_grows(writer, before, start, row, done)
  }

  proof csv.started_row_ends(writer, start, row)
  writer.end_row()
}

// True if a CSV reader finds just these cells, apart from any ' that disarms a formula.
pub spec fn reads_as(text: [u8], rows: [List<Text>]) -> Bool {
  opaque
  body = csv.without_bom(text, true)
  found = csv.table_of(body, ',')
  csv.is_table(body, ',', Size.largest())
    and found.size == rows.size
    and every row in 0..rows.size {
      found[row].size == rows[row].size and every column in 0..rows[row].size {
        csv.reads_back_as(found[row][column], rows[row][column], true)
      }
    }
}
