// The sgtag command. It exits with 1 if a report was left out or a file couldn't be read or
// written, and with 2 if the command line is wrong.
import cli
import io
import system
import ./catalog
import ./copies { Copies, WouldReplace }
import ./search { Finder }
import ./summary
import ./tags

// Tags the Hermann–Mauguin space group symbols in plain-text reports.
type Command =
  | tag(reports: Reports, TagOptions)  // write tagged copies, and print a table of their groups
  | untag(file: cli.FileOrDash)        // print a copy without its tags

type Reports = List<cli.File> where it.size > 0

data TagOptions {
  out: cli.File,  // the folder for the copies
}

Command is cli.Cli
TagOptions is cli.Cli { out as "-o --out FOLDER" }

// Saves the report's copy, and returns its lines of the table.
fn tag_report(report: cli.File, finder: Finder, edit output: Copies) -> Text {
  text = io.reader(report.path()).read_all()
  mentions = finder.mentions(text)
  output.save(report.text(), tags.add(text, mentions))
  summary.lines(report.text(), mentions)
}

// A report that fails doesn't stop the others.
fn tag(reports: [cli.File], options: TagOptions) -> u8 {
  finder = Finder.of(catalog.built_in().meanings) else panic("the built-in spellings don't fit")
  var output = Copies.open(options.out.path(), reports.map(report => report.path()))
  var exit_code: u8 = 0
  var csv_table: Text = summary.header
  for report in reports {
    lines = tag_report(report, finder, edit output) catch e {
      reason: LogLine = match e {
        io.Error(failure) => "{failure}"
        WouldReplace(:an_input) => "its copy would replace an input"
        WouldReplace(:another_copy) => "its copy would replace that of a report with the same name"
      }

      exit_code = io.report(1, "sgtag: left out {report}: {reason}")
      continue
    }

    csv_table.add(lines)
  }

  // The table comes last, so that a reader who stops early doesn't stop the copies.
  io.with_stdout(add => add(csv_table))
  exit_code
}

fn untag(file: Path?) {
  text = io.reader_or_stdin(file).read_all()
  io.with_stdout(add => add(tags.remove(text)))
}

fn run(command: Command) -> u8 {
  match command {
    :tag(reports, options) => return tag(reports, options)
    :untag(file) => untag(file.path())
  }

  0
}

fn main() -> u8 {
  command = cli.read<Command>("sgtag") catch e { return cli.report(e) }
  run(command) catch e { io.report(1, "sgtag: {e}") }
}
