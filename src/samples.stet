// The table of which groups each sample was reported in, as CSV.
import csv
import ./cues { Cue }
import ./groups { Row, tally }
import ./headings { Heading, is_in_sample }
import ./prose
import ./search { Finder }
import ./settings
import ./spreadsheet { as_csv }
import ./statements { Statement }
import ./tags

pub const header = "report,sample,group,symbol,settings,lines,check\n"

pub type Wording { labels: List<Text>, cues: List<Cue> }

// Adds a user's labels and cues, which are normalized, to the built-in ones.
pub fn Wording.of(more_labels: [Text], more_cues: [Text]) -> Wording {
  var labels: List<Text> = [headings.built_in_label]
  labels.extend(more_labels)
  Wording { labels, cues: (cues.built_in + more_cues).map(cue => Cue.of(cue)) }
}

// Returns each sample's statements by its name, in order of first appearance.
fn share_out(stated: [Statement], all_headings: [Heading]) -> Map<Text, List<Statement>> {
  proved require headings.are_in_order(all_headings) and statements.are_in_order(stated)
  claim result.size > 0 and every heading in all_headings { result.has(heading.name) }
  claim every name, own in result {
    (any heading in all_headings { heading.name == name })
      or (name == "" and (all_headings.is_empty() or own.size > 0))
  }

  claim every name, own in result {
    own == stated.filter(statement => is_in_sample(all_headings, statement.mention.start, name))
  }

  claim every statement in stated {
    any name, own in result {
      own.has(statement)
        and every other, others in result { other == name or not others.has(statement) }
    }
  }

  var samples = Map<Text, List<Statement>>()
  if all_headings.is_empty()
      or (stated.first() is some(first) and first.mention.start < all_headings[0].start) {
    samples[""] = []
  }

  for heading in all_headings {
    invariant every name, _ in samples {
      name == "" or any other in all_headings { other.name == name }
    }

    samples[heading.name] = []
  }

  // The sample with an empty name needs no heading if it has the first statement.
  prove if samples.has("")
      and all_headings.size > 0
      and not all_headings.any(heading => heading.name == "") {
    stated.size > 0 and is_in_sample(all_headings, stated[0].mention.start, "")
  }

  spec headed = samples
  for done, statement in stated {
    invariant every name: Text { samples.has(name) == headed.has(name) }
    invariant every name, own in samples {
      own
        == stated[..done].filter(earlier => is_in_sample(all_headings, earlier.mention.start, name))
    }

    samples[headings.over(all_headings, statement.mention.start)?.name else ""].push(statement)
  }

  prove every statement in stated {
    name = headings.over(all_headings, statement.mention.start)?.name else ""
    samples.get(name) is some(own) and own.has(statement)
  }

  samples
}

fn lines_cell(stated: [Statement]) -> Text {
  claim any in_order: List<Int> {
    result.bytes == in_order.map(line => signed_decimal(line)).join(" ")
      and (every i in 1..in_order.size { in_order[i - 1] < in_order[i] })
      and (every statement in stated { in_order.has(statement.line) })
      and every line in in_order {
        any statement in stated { statement.line == line }
      }
  }

  var numbers = stated.map(statement => statement.line).sorted()
  numbers.dedup()
  numbers.map(number => "{number}").join(" ")
}

fn check_cell(stated: [Statement], has_other_rows: Bool) -> Text {
  var warnings = List<Text>()
  if stated.any(statement => statement.has_other_number) { warnings.push("number") }
  if stated.any(statement => statement.looks_short) { warnings.push("short") }
  if stated.any(statement => statement.is_wrapped) { warnings.push("wrapped") }
  if has_other_rows { warnings.push("several") }
  warnings.join(" ")
}

spec fn is_shown_by(row: Row, own: [Statement], has_others: Bool, cells: [Text]) -> Bool {
  cells.size == 7
    and cells[2].bytes == signed_decimal(row.group)
    and cells[3] == settings.group_name(row.group)
    and cells[4] == row.settings_cell()
    and cells[5] == lines_cell(own)
    and cells[6] == check_cell(own, has_others)
}

// A sample that states nothing still gets a row.
fn rows_of(report: Str, sample: Str, stated: [Statement]) -> List<List<Text>> {
  spec tallied = tally(stated.map(statement => statement.mention))
  claim result.size > 0 and every cells in result {
    cells.size == 7 and cells[0] == report and cells[1] == sample
  }

  claim if stated.is_empty() {
    result == [[report, sample, "", "", "", "", "none"]]
  } else {
    result.size == tallied.size and every i, row in tallied {
      is_shown_by(
        row,
        stated.filter(statement => statement.mention.meaning.group == row.group),
        result.size > 1,
        result[i],
      )
    }
  }

  if stated.is_empty() { return [[report, sample, "", "", "", "", "none"]] }

  rows = tally(stated.map(statement => statement.mention))
  by_group = stated.group_by(statement => statement.mention.meaning.group)
  rows.map(row => {
    own = by_group[row.group]
    symbol = settings.group_name(row.group)
    check = check_cell(own, rows.size > 1)
    [report, sample, "{row.group}", symbol, row.settings_cell(), lines_cell(own), check]
  })
}

fn table_of(report: Str, text: Str, finder: Finder, wording: Wording) -> List<List<Text>> {
  spec in_text = headings.find(text, wording.labels)
  spec samples =
    share_out(statements.find(text, finder.mentions_in_text(text), in_text, wording.cues), in_text)
  claim result == samples.entry_list().flat_map(sample => rows_of(report, sample.key, sample.value))

  all_headings = headings.find(text, wording.labels)
  stated = statements.find(text, finder.mentions_in_text(text), all_headings, wording.cues)
  share_out(stated, all_headings)
    .entry_list()
    .flat_map(sample => rows_of(report, sample.key, sample.value))
}

// Returns one report's lines of the table.
pub fn lines(name: Str, report: [u8], finder: Finder, wording: Wording) -> Text {
  // A CSV reader gets those rows back, whatever is in the names.
  claim csv.is_written_table(
    result.bytes,
    table_of(name, prose.plain_text(report), finder, wording),
    ',',
    true,
  )

  as_csv(table_of(name, prose.plain_text(report), finder, wording))
}

// The table is the same whether lines end in LF, CR LF or CR, and so is what's left out of it.
pub proof fn line_endings_change_nothing(
  name: Str,
  report: [u8],
  stored: [u8],
  ending: Str,
  finder: Finder,
  wording: Wording,
) {
  require not report.has('\r') and (ending == "\r\n" or ending == "\r")
  require stored == report.replace("\n", ending)
  claim if lines(name, report, finder, wording) returns written {
    if lines(name, stored, finder, wording) returns other { other == written }
  }

  claim tags.has_opening_tag(stored) == tags.has_opening_tag(report)

  prose.line_feeds_are_restored(report, ending)
  prose.phrases_are_kept(report, ending, `<sg group="`.bytes)
}

// If lines end in LF, the symbols that may be stated are those that `tag` tags, with their
// meanings.
pub proof fn symbols_are_those_tagged(report: [u8], finder: Finder) {
  require not report.has('\r')
  claim search.are_located(
    finder.mentions(report),
    finder.mentions_in_text(prose.plain_text(report)),
    report,
  )

  prose.line_feeds_are_restored(report, "\r")
}
