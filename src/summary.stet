// The table of which groups each report mentions, as CSV.
import csv
import ./groups { Row, tally }
import ./search { Mention }
import ./settings
import ./spreadsheet { as_csv }

pub const header = "report,group,symbol,settings,mentions\n"

spec fn is_shown_by(row: Row, cells: [Text], report: Str) -> Bool {
  cells.size == 5
    and cells[0] == report
    and cells[1].bytes == signed_decimal(row.group)
    and cells[2] == settings.group_name(row.group)
    and cells[3] == row.settings_cell()
    and cells[4].bytes == signed_decimal(row.count)
}

fn cells_of(row: Row, report: Str) -> List<Text> {
  claim is_shown_by(row, result, report)

  [report, "{row.group}", settings.group_name(row.group), row.settings_cell(), "{row.count}"]
}

// Returns one report's rows of the table. A report with no mentions still gets one.
fn table_of(report: Str, mentions: [Mention]) -> List<List<Text>> {
  claim if mentions.is_empty() {
    result == [[report, "", "", "", "0"]]
  } else {
    result.size == tally(mentions).size
      and every i, row in tally(mentions) { is_shown_by(row, result[i], report) }
  }

  if mentions.is_empty() { return [[report, "", "", "", "0"]] }
  tally(mentions).map(row => cells_of(row, report))
}

pub fn lines(report: Str, mentions: [Mention]) -> Text {
  // A CSV reader gets those rows back, whatever is in the report's name.
  claim csv.is_written_table(result.bytes, table_of(report, mentions), ',', true)

  as_csv(table_of(report, mentions))
}
