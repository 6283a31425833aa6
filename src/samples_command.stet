// The command `samples`, which prints the table of the groups that are stated for each sample.
import cli
import io
import system
import ./batch { LeftOut, Table, read_report, shown_name }
import ./encodings
import ./reports { Report }
import ./samples { Wording }
import ./search { Finder }
import ./tags
import ./user_spellings { load_catalog }

// Returns a label or a cue as it would be in a normalized report.
fn as_in_report(argument: Str) -> Text { encodings.normalize(system.raw_name_bytes(argument)) }

type Phrase = Text where not as_in_report(it).is_blank(), "can't be blank"

pub data SamplesOptions {
  spellings: List<cli.File>,  // more spellings, each on a line such as H3 = R3:H
  labels: List<Phrase>,       // what else starts a sample's heading, as Sample: does
  cues: List<Phrase>,         // what else comes before a stated symbol, as space group does
}

pub SamplesOptions is cli.Cli {
  spellings as "-s --spellings FILE", labels as "--label TEXT", cues as "--cue TEXT"
}

// Returns the exit code.
pub fn run(arguments: [cli.File], options: SamplesOptions) -> u8 {
  claim before reports.find(given, output) { given == arguments and output is none }
  claim before process_all(given, _) { last reports.find returned found and given == found.reports }
  claim if succeeds {
    batch.is_all_reported(result) and (result == 1 or process_all returned 0)
  }

  found = reports.find(arguments)
  max(batch.warn_of(found.problems), process_all(found.reports, options))
}

// Prints the table, and returns the exit code.
fn process_all(reports: [Report], options: SamplesOptions) -> u8 {
  claim never uses files except [files.read]

  // Reports are searched for the same spellings as by `tag`.
  claim before process_report(_, finder, _) {
    last load_catalog(options.spellings) returned known
      and identical(finder, Finder.of(known.meanings))
  }

  // Each report is tried in the order given, and the table has the lines of those that got any.
  claim before process_report(report, _, _) { reports.get(process_report.calls.size) == report }
  claim if succeeds { process_report.calls.size == reports.size }
  claim if succeeds { io.printed() == table_so_far() }
  claim if succeeds { (result == 0) == process_report never failed }

  // Each of the others is named in a message.
  claim after process_report(report) failed _ { batch.leave_out(report) called }
  claim if succeeds { result <= 1 }

  finder = Finder.of(load_catalog(options.spellings).meanings)
  wording = Wording.of(options.labels.map(as_in_report), options.cues.map(as_in_report))
  var csv_table = Table(samples.header)
  for report in reports {
    invariant csv_table.text.bytes == table_so_far()

    csv_table.add(report, () => process_report(report, finder, wording))
  }

  csv_table.print()
}

spec fn table_so_far() -> [u8] {
  samples.header.bytes + process_report.calls.flat_map(call => call.result?.bytes else [])
}

// Returns the report's lines of the table.
fn process_report(report: Report, finder: Finder, wording: Wording) -> Text {
  claim before io.reader(path) { path == report.path }
  claim succeeds == (last io.Reader.read_all returned text and not tags.has_opening_tag(text))
  claim if succeeds {
    last io.Reader.read_all returned text
      and result == samples.lines(shown_name(report), text, finder, wording)
  }

  text = read_report(report)

  // Its tags would be read as words, and its rows would repeat its report's.
  if tags.has_opening_tag(text) {
    fail LeftOut { reason: "it looks like a tagged copy, so give the original, or untag it first" }
  }

  samples.lines(shown_name(report), text, finder, wording)
}
