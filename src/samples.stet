// The table of which groups each sample was reported in, as CSV.
import ./cues { Cue }
import ./headings { Heading }
import ./prose
import ./search { Finder }
import ./settings
import ./statements { Statement }
import ./summary { Row }

pub const header = "report,sample,group,symbol,settings,lines,check\n"

pub type Wording { labels: List<Text>, cues: List<Cue> }

// Adds a user's labels and cues, which are normalized, to the built-in ones.
pub fn Wording.of(more_labels: [Text], more_cues: [Text]) -> Wording {
  var labels: List<Text> = [headings.built_in_label]
  labels.extend(more_labels)
  Wording { labels, cues: (cues.built_in + more_cues).map(cue => Cue.of(cue)) }
}

// Returns each sample's statements by its name, in order of first appearance.
fn share_out(stated: [Statement], found: [Heading]) -> Map<Text, List<Statement>> {
  var samples = Map<Text, List<Statement>>()
  if found.is_empty() or (stated.first() is some(first) and first.mention.start < found[0].start) {
    samples[""] = []
  }

  for heading in found { samples[heading.name] = [] }
  for statement in stated {
    samples[headings.over(found, statement.mention.start)?.name else ""].push(statement)
  }

  samples
}

fn lines_cell(stated: [Statement]) -> Text {
  var numbers = stated.map(statement => statement.line)
  numbers.dedup()
  numbers.map(number => "{number}").join(" ")
}

fn check_cell(stated: [Statement], has_other_rows: Bool) -> Text {
  var warnings = List<Text>()
  if stated.any(statement => statement.has_other_number) { warnings.push("number") }
  if stated.any(statement => statement.looks_short) { warnings.push("short") }
  if stated.any(statement => statement.is_wrapped) { warnings.push("wrapped") }
  if has_other_rows { warnings.push("several") }
  warnings.join(" ")
}

// A sample that states nothing still gets a row.
fn rows_of(report: Str, sample: Str, stated: [Statement]) -> List<List<Text>> {
  if stated.is_empty() { return [[report, sample, "", "", "", "", "none"]] }

  rows = summary.tally(stated.map(statement => statement.mention))
  by_group = stated.group_by(statement => statement.mention.meaning.group)
  rows.map(row => {
    own = by_group[row.group]
    symbol = settings.group_name(row.group)
    check = check_cell(own, rows.size > 1)
    [report, sample, "{row.group}", symbol, row.settings_cell(), lines_cell(own), check]
  })
}

fn table_of(report: Str, text: Str, finder: Finder, wording: Wording) -> List<List<Text>> {
  found = headings.find(text, wording.labels)
  stated = statements.find(text, finder.mentions_in_text(text), found, wording.cues)
  var rows = List<List<Text>>()
  for sample, own in share_out(stated, found) { rows.append(rows_of(report, sample, own)) }
  rows
}

// Returns one report's lines of the table.
pub fn lines(name: Str, report: [u8], finder: Finder, wording: Wording) -> Text {
  summary.as_csv(table_of(name, prose.plain_text(report), finder, wording))
}
