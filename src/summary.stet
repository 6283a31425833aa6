// The table of which groups each report mentions, as CSV.
import csv
import ./catalog { Meaning }
import ./search { Mention }
import ./settings { Group }

pub const header = "report,group,symbol,settings,mentions\n"

data Row { group: Group, meanings: List<Meaning>, count: Int }

// Returns a row for each group that's mentioned, in order of number.
fn tally(mentions: [Mention]) -> List<Row> {
  var rows = Map<Group, Row>()
  for mention in mentions {
    group = mention.meaning.group
    edit row = rows.get_or_insert(group, Row { group, meanings: [], count: 0 })
    row.meanings.push_unique(mention.meaning)
    row.count += 1
  }

  rows.values().sorted_by(row => row.group)
}

fn Row.settings_cell(self) -> Text {
  in_order = @meanings.sorted_by(meaning => (meaning.setting, meaning.is_assumed))
  in_order.map(meaning => meaning.setting_label()).join(" ")
}

// Returns one report's lines of the table. A report with no mentions still gets one.
pub fn lines(report: Str, mentions: [Mention]) -> Text {
  var writer = csv.Writer.for_people(',', line_ending: :lf)
  if mentions.is_empty() { writer.write_row([report, "", "", "", "0"]) }
  for row in tally(mentions) {
    name = settings.group_name(row.group)
    writer.write_row([report, "{row.group}", name, row.settings_cell(), "{row.count}"])
  }

  writer.take_text()
}
