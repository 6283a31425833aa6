// The command `tag`, which saves a tagged copy of each report and prints the table of their groups.
import cli
import io
import ./batch { LeftOut, Table, read_report, shown_name }
import ./copies { Copies }
import ./identity
import ./inputs { Inputs, look_up_input }
import ./protection { WouldReplace }
import ./reports { Report }
import ./search { Finder }
import ./summary
import ./tags
import ./user_spellings { load_catalog }

pub data TagOptions {
  out: cli.File,              // the folder for the copies
  spellings: List<cli.File>,  // more spellings, each on a line such as H3 = R3:H
  replace: Bool,              // replace files in the folder that aren't copies of the same report
}

pub TagOptions is cli.Cli { out as "-o --out FOLDER", spellings as "-s --spellings FILE" }

// Returns the exit code.
pub fn run(arguments: [cli.File], options: TagOptions) -> u8 {
  claim before reports.find(given, output) { given == arguments and output == options.out.path() }

  // Each file on the command line is looked up before any folder is listed or any file is read.
  claim before reports.find(_, _) {
    process_all never called
      and every file in arguments + options.spellings { look_up_input(file.path()) called }
  }

  claim before process_all(inputs, used) {
    inputs.has_each_looked_up()
      and inputs.spellings == used.spellings.map(file => file.path())
      and last reports.find returned found
      and inputs.found == found
  }

  claim if succeeds {
    batch.is_all_reported(result) and (result == 1 or process_all returned 0)
  }

  inputs = Inputs.find(arguments, options.spellings, options.out.path())
  max(batch.warn_of(inputs.found.problems), process_all(inputs, options))
}

// Prints the table, and returns the exit code.
fn process_all(inputs: Inputs, options: TagOptions) -> u8 {
  spec reports = inputs.found.reports
  claim never uses files except [files.read, io.make_folders, io.save, io.save_new]

  // No input is replaced, and nor is a copy that this run has saved.
  // - It believes the disk's answers, so another program could still move a file in between.
  claim before io.save(path, _, _) { copies.avoids_paths_and_inodes_in_use(path) }
  claim before io.save(path, _, _) { copies.avoids_moved_inputs(path, inputs) }
  claim before io.save(_, _, _) { inputs.are_looked_up() }
  claim before io.save(_, _, _) {
    after io.save(saved, _, _) returned _ { identity.look_up(saved) called }
  }

  claim before io.save(_, _, _) {
    after io.save_new(saved, _, _) returned _ { identity.look_up(saved) called }
  }

  // Without --replace, a file that's already there changes only in its tags.
  claim before io.save(path, contents, _) {
    options.replace or copies.changes_only_tags(path, contents)
  }

  // Reports are searched for the spellings that were loaded.
  claim before process_report(_, finder, _) {
    last load_catalog(options.spellings) returned known
      and identical(finder, Finder.of(known.meanings))
  }

  // Each report is tried, and the table has the lines of just those whose copies were saved.
  claim if succeeds {
    process_report.calls.size == reports.size
      and every report in reports { process_report(report) called }
  }

  claim if succeeds { io.printed() == table_so_far() }
  claim if succeeds { (result == 0) == process_report never failed }

  // Each of the others is named in a message.
  claim after process_report(report) failed _ { batch.leave_out(report) called }
  claim if succeeds { result <= 1 }

  finder = Finder.of(load_catalog(options.spellings).meanings)
  var output = Copies.open(options.out.path(), inputs, options.replace)
  var csv_table = Table(summary.header)
  for report in inputs.found.reports {
    invariant output.protection.covers_each_look_up() and output.replaces_others == options.replace
    invariant inputs.are_looked_up() and output.protection.covers_first_sight(inputs)
    invariant csv_table.text.bytes == table_so_far()

    // Without this, the claim on the exit code is proved only by the longer search.
    invariant csv_table.exit_code == 1 or process_report never failed

    csv_table.add(report, () => process_report(report, finder, edit output))
  }

  csv_table.print()
}

spec fn table_so_far() -> [u8] {
  summary.header.bytes + process_report.calls.flat_map(call => call.result?.bytes else [])
}

// Saves the report's copy, and returns its lines of the table.
fn process_report(report: Report, finder: Finder, edit output: Copies) -> Text {
  claim before io.reader(path) { path == report.path }

  // The copy and the lines are made from the same mentions, in the bytes that were read.
  claim before Copies.save(_, name, _, contents) {
    name == report.copy_name
      and last io.Reader.read_all returned text
      and contents == tags.add(text, finder.mentions(text))
  }

  claim if succeeds {
    last io.Reader.read_all returned text
      and result == summary.lines(shown_name(report), finder.mentions(text))
  }

  claim succeeds == Copies.save returned _
  claim output.stays_protected_since(old output)

  text = read_report(report)
  mentions = finder.mentions(text)
  proof tags.removing_undoes_adding(text, mentions)
  output.save(report.copy_name, text, tags.add(text, mentions)) catch WouldReplace(refusal) {
    fail LeftOut { reason: explain(refusal) }
  }

  summary.lines(shown_name(report), mentions)
}

fn explain(refusal: WouldReplace) -> LogLine {
  match refusal {
    :an_input => never_allowed("an input")
    :another_copy => never_allowed("that of a report with the same name")
    :an_unknown_file =>
      never_allowed("a file that may be an input or a new copy, since a look-up failed")
    :an_unlisted_file => never_allowed("a file in a folder of reports that can't be listed")
    :not_a_plain_file => "what has its copy's name is not a plain file"
    :another_text => needs_replace("a file that differs in more than its tags")
    :an_unreadable_file(failure) => needs_replace("a file that can't be read ({failure})")
  }
}

fn never_allowed(file: LogLine) -> LogLine {
  "its copy would replace {file}, which even --replace doesn't allow"
}

fn needs_replace(file: LogLine) -> LogLine {
  "its copy would replace {file}, which needs --replace"
}
