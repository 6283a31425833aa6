// What `tag` and `samples` share. Each goes through a batch of reports, prints a table of those
// that it could do, and has a message for each of the others.
import io
import system
import ./encodings
import ./reports { FolderProblem, Report }

// A command's own reason to leave out a report.
pub data LeftOut { reason: LogLine }

// The table so far, as CSV. The exit code is 1 once a report has been left out.
pub type Table { pub readonly text: Text, pub readonly exit_code: u8 = 0 }
  claim @exit_code <= 1

pub fn Table.new(header: Str) -> Table { Table { text: header } }

// Adds the report's lines, or else says why it has none, so that it doesn't stop the others.
pub fn Table.add(edit self, report: Report, make_lines: fn() -> Text fails io.Error | LeftOut) {
  lines = make_lines() catch e {
    @exit_code = leave_out(report, match e {
      io.Error(failure) => "{failure}"
      LeftOut(left_out) => left_out.reason
    })

    return
  }

  @text.add(lines)
}

// Returns the exit code. The table is printed last, so that a reader who stops early doesn't stop
// the work.
pub fn Table.print(self) -> u8 {
  io.with_stdout(add => add(@text))
  @exit_code
}

// In a file's name, a byte that isn't UTF-8 comes as a private-use character, which nobody can
// read.
pub fn shown_name(report: Report) -> Text { encodings.decode(system.raw_name_bytes(report.name)) }

pub fn read_report(report: Report) -> List<u8> {
  text = io.reader(report.path).read_all()
  if encodings.looks_like_utf_16(text) {
    name = system.unquoted_line(report.name)
    Log.line("sgtag: {name} looks like UTF-16, so save it as UTF-8 to have its symbols found")
  }

  text
}

// Says why the report isn't in the table, and returns the exit code.
fn leave_out(report: Report, reason: LogLine) -> u8 {
  claim io.report called

  io.report(1, "sgtag: left out {system.unquoted_line(report.name)}: {reason}")
}

// Prints a message for each problem, and returns the exit code.
pub fn warn_of(problems: [FolderProblem]) -> u8 {
  claim io.report.calls.size == problems.size
  claim result == if problems.is_empty() { 0 } else { 1 }

  var exit_code: u8 = 0
  for problem in problems {
    exit_code = io.report(1, match problem {
      :unlisted(folder) => "sgtag: can't list {system.unquoted_line(folder.name)}: {folder.failure}"
      :no_reports(name) => "sgtag: found no reports in {system.unquoted_line(name)}"
    })
  }

  exit_code
}

// Each problem with the arguments' folders has had its message, and makes the exit code 1.
pub spec fn is_all_reported(exit_code: u8) -> Bool {
  last reports.find returned found
    and warn_of(found.problems) called
    and (exit_code == 1 or exit_code == 0 and found.problems.is_empty())
}
