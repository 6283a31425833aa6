// The table of which groups each report mentions, as CSV.
import csv
import ./catalog { Meaning }
import ./search { Mention }
import ./settings { Group }

pub const header = "report,group,symbol,settings,mentions\n"

pub data Row { group: Group, meanings: List<Meaning>, count: Int }

// The row counts its group's mentions, and has each of their meanings once, and no other.
spec fn Row.sums_up(self, mentions: [Mention]) -> Bool {
  @count > 0
    and @count == mentions.count(mention => mention.meaning.group == @group)
    and (every mention in mentions {
      if mention.meaning.group == @group { @meanings.has(mention.meaning) }
    })
    and (every meaning in @meanings {
      meaning.group == @group and any mention in mentions { mention.meaning == meaning }
    })
    and every j in 0..@meanings.size {
      every i in 0..j { @meanings[i] != @meanings[j] }
    }
}

// There's one row for each group that's mentioned, in order of number, and no other.
spec fn is_tally(rows: [Row], mentions: [Mention]) -> Bool {
  (every row in rows { row.sums_up(mentions) })
    and (every mention in mentions {
      any row in rows { row.group == mention.meaning.group }
    })
    and every i in 1..rows.size { rows[i - 1].group < rows[i].group }
}

pub fn tally(mentions: [Mention]) -> List<Row> {
  claim is_tally(result, mentions)

  var rows = Map<Group, Row>()
  for done, mention in mentions {
    invariant every group, row in rows { row.group == group and row.sums_up(mentions[..done]) }
    invariant every i in 0..done { rows.has(mentions[i].meaning.group) }

    group = mention.meaning.group
    edit row = rows.get_or_insert(group, Row { group, meanings: [], count: 0 })
    row.meanings.push_unique(mention.meaning)
    row.count += 1
  }

  rows.values().sorted_by(row => row.group)
}

pub fn Row.settings_cell(self) -> Text {
  claim any in_order: List<Meaning> {
    is_permutation(in_order, @meanings)
      and result.bytes == in_order.map(meaning => meaning.shown_setting()).join(" ")
  }

  in_order = @meanings.sorted_by(meaning => (meaning.setting, meaning.is_assumed))
  in_order.map(meaning => meaning.setting_label()).join(" ")
}

spec fn Row.is_shown_by(self, cells: [Text], report: Str) -> Bool {
  cells.size == 5
    and cells[0] == report
    and cells[1].bytes == signed_decimal(@group)
    and cells[2] == settings.group_name(@group)
    and cells[3] == @settings_cell()
    and cells[4].bytes == signed_decimal(@count)
}

fn Row.cells(self, report: Str) -> List<Text> {
  claim @is_shown_by(result, report)

  [report, "{@group}", settings.group_name(@group), @settings_cell(), "{@count}"]
}

// Returns one report's rows of the table. A report with no mentions still gets one.
fn table_of(report: Str, mentions: [Mention]) -> List<List<Text>> {
  claim if mentions.is_empty() {
    result == [[report, "", "", "", "0"]]
  } else {
    result.size == tally(mentions).size
      and every i, row in tally(mentions) { row.is_shown_by(result[i], report) }
  }

  if mentions.is_empty() { return [[report, "", "", "", "0"]] }
  tally(mentions).map(row => row.cells(report))
}

pub fn lines(report: Str, mentions: [Mention]) -> Text {
  // A CSV reader gets those rows back, whatever is in the report's name.
  claim csv.is_written_table(result.bytes, table_of(report, mentions), ',', true)

  as_csv(table_of(report, mentions))
}

// No cell will run as a formula in a spreadsheet.
pub fn as_csv(rows: [List<Text>]) -> Text {
  require every cells in rows { cells.size > 0 }
  claim csv.is_written_table(result.bytes, rows, ',', true)

  var writer = csv.Writer.for_people(',', line_ending: :lf)
  for done, cells in rows {
    // What's been written reads back as the rows so far.
    invariant csv.is_written_table(writer.pending_text(), rows[..done], ',', true)

    spec before = writer
    writer.write_row(cells)
    proof csv.written_table_grows(writer.pending_text(), before.pending_text(), rows, done, writer)
  }

  writer.take_text()
}
