// Writes the rows of either table as CSV, for people to open in a spreadsheet.
import csv

// No cell will run as a formula in a spreadsheet.
pub fn as_csv(rows: [List<Text>]) -> Text {
  require every cells in rows { cells.size > 0 }
  claim csv.is_written_table(result.bytes, rows, ',', true)

  var writer = csv.Writer.for_people(',', line_ending: :lf)
  for done, cells in rows {
    // What's been written reads back as the rows so far.
    invariant csv.is_written_table(writer.pending_text(), rows[..done], ',', true)

    spec before = writer
    writer.write_row(cells)
    proof csv.written_table_grows(writer.pending_text(), before.pending_text(), rows, done, writer)
  }

  writer.take_text()
}
