// The sgtag command. It exits with 1 if a report was left out, a folder has none, or a file or a
// folder couldn't be read or written. It exits with 2 if the command line or a line of a spellings
// file is wrong.
import cli
import io
import system
import ./batch { LeftOut, Table, read_report, shown_name, warn_of }
import ./copies { Copies }
import ./encodings
import ./identity
import ./inputs { Inputs, look_up_input }
import ./protection { WouldReplace }
import ./reports { Report }
import ./samples { Wording }
import ./search { Finder }
import ./settings
import ./summary
import ./tags
import ./user_spellings { BadSpellings, load_catalog }

// Tags the Hermann–Mauguin space group symbols in plain-text reports.
// A folder stands for the .txt files in it, at any depth.
type Command =
  | tag(reports: Reports, TagOptions)  // write tagged copies, and print a table of their groups
  | samples(reports: Reports, SamplesOptions)  // print the groups that are stated for each sample
  | untag(file: cli.FileOrDash)  // print a copy without its tags
  | settings  // print the symbol that each setting number stands for

type Reports = List<cli.File> where it.size > 0

data TagOptions {
  out: cli.File,              // the folder for the copies
  spellings: List<cli.File>,  // more spellings, each on a line such as H3 = R3:H
  replace: Bool,              // replace files in the folder that aren't copies of the same report
}

// Returns a label or a cue as it would be in a normalized report.
fn as_in_report(argument: Str) -> Text { encodings.normalize(system.raw_name_bytes(argument)) }

type Phrase = Text where not as_in_report(it).is_blank(), "can't be blank"

data SamplesOptions {
  spellings: List<cli.File>,  // more spellings, each on a line such as H3 = R3:H
  labels: List<Phrase>,       // what else starts a sample's heading, as Sample: does
  cues: List<Phrase>,         // what else comes before a stated symbol, as space group does
}

Command is cli.Cli
TagOptions is cli.Cli { out as "-o --out FOLDER", spellings as "-s --spellings FILE" }

SamplesOptions is cli.Cli {
  spellings as "-s --spellings FILE", labels as "--label TEXT", cues as "--cue TEXT"
}

// Only `tag` changes files, and it runs once.
claim never uses files except [files.read, tag]
claim before tag(_, _) { tag never called }

// Saves the report's copy, and returns its lines of the table.
fn tag_report(report: Report, finder: Finder, edit output: Copies) -> Text {
  claim before io.reader(path) { path == report.path }

  // The copy and the lines are made from the same mentions, in the bytes that were read.
  claim before Copies.save(_, name, _, contents) {
    name == report.copy_name
      and last io.Reader.read_all returned text
      and contents == tags.add(text, finder.mentions(text))
  }

  claim if succeeds {
    last io.Reader.read_all returned text
      and result == summary.lines(shown_name(report), finder.mentions(text))
  }

  claim succeeds == Copies.save returned _
  claim output.stays_protected_since(old output)

  text = read_report(report)
  mentions = finder.mentions(text)
  proof tags.removing_undoes_adding(text, mentions)
  output.save(report.copy_name, text, tags.add(text, mentions)) catch WouldReplace(refusal) {
    fail LeftOut { reason: explain(refusal) }
  }

  summary.lines(shown_name(report), mentions)
}

fn explain(refusal: WouldReplace) -> LogLine {
  match refusal {
    :an_input => never_allowed("an input")
    :another_copy => never_allowed("that of a report with the same name")
    :an_unknown_file =>
      never_allowed("a file that may be an input or a new copy, since a look-up failed")
    :an_unlisted_file => never_allowed("a file in a folder of reports that can't be listed")
    :not_a_plain_file => "what has its copy's name is not a plain file"
    :another_text => needs_replace("a file that differs in more than its tags")
    :an_unreadable_file(failure) => needs_replace("a file that can't be read ({failure})")
  }
}

fn never_allowed(file: LogLine) -> LogLine {
  "its copy would replace {file}, which even --replace doesn't allow"
}

fn needs_replace(file: LogLine) -> LogLine {
  "its copy would replace {file}, which needs --replace"
}

spec fn table_so_far() -> [u8] {
  summary.header.bytes + tag_report.calls.flat_map(call => call.result?.bytes else [])
}

// A report that fails doesn't stop the others.
fn tag(inputs: Inputs, options: TagOptions) -> u8 {
  spec reports = inputs.found.reports
  claim never uses files except [files.read, io.make_folders, io.save, io.save_new]

  // No input is replaced, and nor is a copy that this run has saved.
  // - It believes the disk's answers, so another program could still move a file in between.
  claim before io.save(path, _, _) { copies.avoids_paths_and_inodes_in_use(path) }
  claim before io.save(path, _, _) { copies.avoids_moved_inputs(path, inputs) }
  claim before io.save(_, _, _) { inputs.are_looked_up() }
  claim before io.save(_, _, _) {
    after io.save(saved, _, _) returned _ { identity.look_up(saved) called }
  }

  claim before io.save(_, _, _) {
    after io.save_new(saved, _, _) returned _ { identity.look_up(saved) called }
  }

  // Without --replace, a file that's already there changes only in its tags.
  claim before io.save(path, contents, _) {
    options.replace or copies.changes_only_tags(path, contents)
  }

  // Reports are searched for the spellings that were loaded.
  claim before tag_report(_, finder, _) {
    last load_catalog(options.spellings) returned known
      and identical(finder, Finder.of(known.meanings))
  }

  // Each report is tried, and the table has the lines of just those whose copies were saved.
  claim if succeeds {
    tag_report.calls.size == reports.size and every report in reports { tag_report(report) called }
  }

  claim if succeeds { io.printed() == table_so_far() }
  claim if succeeds { (result == 0) == tag_report never failed }

  // Each of the others is named in a message.
  claim after tag_report(report) failed _ { batch.leave_out(report) called }
  claim if succeeds { result <= 1 }

  finder = Finder.of(load_catalog(options.spellings).meanings)
  var output = Copies.open(options.out.path(), inputs, options.replace)
  var csv_table = Table(summary.header)
  for report in inputs.found.reports {
    invariant output.protection.covers_each_look_up() and output.replaces_others == options.replace
    invariant inputs.are_looked_up() and output.protection.covers_first_sight(inputs)
    invariant csv_table.text.bytes == table_so_far()

    csv_table.add(report, () => tag_report(report, finder, edit output))
  }

  csv_table.print()
}

fn report_samples(report: Report, finder: Finder, wording: Wording) -> Text {
  claim before io.reader(path) { path == report.path }
  claim succeeds == (last io.Reader.read_all returned text and not tags.has_opening_tag(text))
  claim if succeeds {
    last io.Reader.read_all returned text
      and result == samples.lines(shown_name(report), text, finder, wording)
  }

  text = read_report(report)

  // Its tags would be read as words, and its rows would repeat its report's.
  if tags.has_opening_tag(text) {
    fail LeftOut { reason: "it looks like a tagged copy, so give the original, or untag it first" }
  }

  samples.lines(shown_name(report), text, finder, wording)
}

spec fn samples_so_far() -> [u8] {
  samples.header.bytes + report_samples.calls.flat_map(call => call.result?.bytes else [])
}

// A report that's left out doesn't stop the others.
fn list_samples(reports: [Report], options: SamplesOptions) -> u8 {
  claim never uses files except [files.read]

  // Reports are searched for the same spellings as by `tag`.
  claim before report_samples(_, finder, _) {
    last load_catalog(options.spellings) returned known
      and identical(finder, Finder.of(known.meanings))
  }

  // Each report is tried in the order given, and the table has the lines of those that got any.
  claim before report_samples(report, _, _) { reports.get(report_samples.calls.size) == report }
  claim if succeeds { report_samples.calls.size == reports.size }
  claim if succeeds { io.printed() == samples_so_far() }
  claim if succeeds { (result == 0) == report_samples never failed }

  // Each of the others is named in a message.
  claim after report_samples(report) failed _ { batch.leave_out(report) called }
  claim if succeeds { result <= 1 }

  finder = Finder.of(load_catalog(options.spellings).meanings)
  wording = Wording.of(options.labels.map(as_in_report), options.cues.map(as_in_report))
  var csv_table = Table(samples.header)
  for report in reports {
    invariant csv_table.text.bytes == samples_so_far()

    csv_table.add(report, () => report_samples(report, finder, wording))
  }

  csv_table.print()
}

fn untag(file: Path?) {
  claim if succeeds {
    last io.Reader.read_all returned text and io.printed() == tags.remove(text)
  }

  text = io.reader_or_stdin(file).read_all()
  io.with_stdout(add => add(tags.remove(text)))
}

// The reports and the problems are those of the arguments, and neither part's exit code is lost.
spec fn is_all_done(exit_code: u8) -> Bool {
  last reports.find returned found
    and warn_of(found.problems) called
    and (exit_code == 1 or exit_code == 0 and found.problems.is_empty())
    and (exit_code == 1 or tag returned 0 or list_samples returned 0)
}

fn run(command: Command) -> u8 {
  claim before reports.find(arguments, output) {
    (command is :tag(given, options) and arguments == given and output == options.out.path())
      or (command is :samples(given, _) and arguments == given and output is none)
  }

  // Each file on the command line is looked up before any folder is listed or any file is read.
  claim before reports.find(_, _) {
    tag never called
      and if command is :tag(given, options) {
        every file in given + options.spellings { look_up_input(file.path()) called }
      }
  }

  claim before tag(inputs, options) {
    inputs.has_each_looked_up()
      and inputs.spellings == options.spellings.map(file => file.path())
      and last reports.find returned found
      and inputs.found == found
  }

  claim before list_samples(given, _) {
    last reports.find returned found and given == found.reports
  }

  claim if succeeds and command is :tag(_, _) | :samples(_, _) { is_all_done(result) }

  match command {
    :tag(arguments, options) => {
      inputs = Inputs.find(arguments, options.spellings, options.out.path())
      return max(warn_of(inputs.found.problems), tag(inputs, options))
    }
    :samples(arguments, options) => {
      found = reports.find(arguments)
      return max(warn_of(found.problems), list_samples(found.reports, options))
    }
    :untag(file) => untag(file.path())
    :settings => io.with_stdout(add => add(settings.listing()))
  }

  0
}

fn main() -> u8 {
  command = cli.read<Command>("sgtag") catch e { return cli.report(e) }
  run(command) catch e {
    match e {
      io.Error(failure) => io.report(1, "sgtag: {failure}")
      BadSpellings(bad) =>
        io.report(2, "sgtag: {bad.file}, line {bad.line_number}: {bad.problem.message}")
    }
  }
}
