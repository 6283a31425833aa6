// Finds the reports that the arguments stand for, which may be files or whole folders.
import cli
import io
import system

pub data Report {
  path: Path,
  name: Text,       // what the table and the messages call it
  copy_name: Text,  // its copy's path below the output folder
  // What its folder's listing said of it. Its path may be too long to look up.
  listed: io.Stat? = none,
}

// A folder that couldn't be listed. It's known by its stat, since its path may be too long to use.
pub data Unlisted { stat: io.Stat, name: Text, failure: io.Error }

pub type FolderProblem = unlisted(Unlisted) | no_reports(Text)
pub data Found { reports: List<Report> = [], problems: List<FolderProblem> = [] }

pub fn Found.unlisted(self) -> List<Unlisted> {
  @problems.filter_map(problem => if problem is :unlisted(folder) { folder } else { none })
}

// A report that's itself an argument keeps just its file name.
fn Report.given(argument: cli.File) -> Report {
  (before_slash, after_slash) = argument.text().cut_last('/')
  Report { path: argument.path(), name: argument.text(), copy_name: after_slash else before_slash }
}

// A folder that's an argument.
data Folder { path: Path, name: Text, stat: io.Stat }

// In what follows, `below` is a path below the given folder, and is empty for that folder itself.
fn path_of(folder: Folder, below: Str) -> Path {
  if below.is_empty() { return folder.path }
  folder.path.inside(below) else panic("a listing has only valid names")
}

fn joined(folder: Str, below: Str) -> Text {
  needs_slash = not folder.is_empty() and not folder.ends_with("/") and not below.is_empty()
  if needs_slash { "{folder}/{below}" } else { "{folder}{below}" }
}

fn Report.found(folder: Folder, subfolder: Str, entry: io.Entry) -> Report {
  below = joined(subfolder, entry.name)
  Report {
    path: path_of(folder, below),
    name: joined(folder.name, below),
    copy_name: below,
    listed: entry.stat,
  }
}

data Subfolder { below: Text, stat: io.Stat }

fn Subfolder.of(above: Str, entry: io.Entry) -> Subfolder {
  Subfolder { below: joined(above, entry.name), stat: entry.stat }
}

fn is_hidden(entry: io.Entry) -> Bool { entry.name.starts_with(".") }

// A listing doesn't follow links, so a link is neither a file nor a folder.
fn is_report(entry: io.Entry) -> Bool {
  entry.stat.kind == :file and not is_hidden(entry) and entry.name.lower_ascii().ends_with(".txt")
}

// The output folder is known by device and inode, since its path may be spelled in many ways.
fn is_searched(entry: io.Entry, output: io.Stat?) -> Bool {
  is_output = output is some(stat) and stat.is_same_file(entry.stat)
  entry.stat.kind == :folder and not is_hidden(entry) and not is_output
}

fn list(folder: Folder, below: Str) -> List<io.Entry> {
  claim before io.list(path) { path == path_of(folder, below) }
  claim if succeeds { last io.list returned entries and result == entries }

  io.list(path_of(folder, below))
}

spec fn has_listed(folder: Folder, report: Report) -> Bool {
  any list(_, below) returned entries {
    any entry in entries {
      is_report(entry) and report == Report.found(folder, below, entry)
    }
  }
}

// A folder that can't be listed doesn't stop the others.
fn search(folder: Folder, output: io.Stat?) -> Found {
  // It lists the given folder, and each one in a listing that isn't passed over, and no other.
  claim list(folder, "") called
  claim every list(_, below) returned entries {
    every entry in entries {
      if is_searched(entry, output) { list(folder, joined(below, entry.name)) called }
    }
  }

  claim before list(_, subfolder) {
    subfolder == "" or any list(_, below) returned entries {
      any entry in entries {
        is_searched(entry, output) and subfolder == joined(below, entry.name)
      }
    }
  }

  // It finds just the reports in those listings.
  claim every report in result.reports { has_listed(folder, report) }
  claim every list(_, below) returned entries {
    every entry in entries {
      if is_report(entry) { result.reports.has(Report.found(folder, below, entry)) }
    }
  }

  claim every list(_, below) failed _ {
    any problem in result.problems {
      problem is :unlisted(lost) and lost.name == joined(folder.name, below)
    }
  }

  claim if result.reports.is_empty() { not result.problems.is_empty() }

  var found = Found {}
  var subfolders: List<Subfolder> = [Subfolder { below: "", stat: folder.stat }]
  var done = 0
  while done < subfolders.size {
    invariant every i in 0..done { list(folder, subfolders[i].below) called }
    invariant every list(_, above) returned listed {
      every entry in listed {
        if is_searched(entry, output) { subfolders.has(Subfolder.of(above, entry)) }
      }
    }

    invariant subfolders[0].below == ""

    Subfolder { below, stat } = copy subfolders[done]
    done += 1
    entries = list(folder, below) catch failure {
      found.problems.push(:unlisted(Unlisted { stat, name: joined(folder.name, below), failure }))
      if done == 1 { return found }  // The given folder may well have reports.
      continue
    }

    for entry in entries {
      invariant every report in found.reports { has_listed(folder, report) }

      if is_report(entry) { found.reports.push(Report.found(folder, below, entry)) }

      if is_searched(entry, output) { subfolders.push(Subfolder.of(below, entry)) }
    }
  }

  if found.reports.is_empty() { found.problems.push(:no_reports(folder.name)) }

  // A name's text sorts differently from its bytes, if they aren't UTF-8.
  found.reports.sort_by(report => system.raw_name_bytes(report.copy_name))
  found
}

spec fn is_folder(argument: cli.File) -> Bool {
  any io.stat(path) returned some(stat) { path == argument.path() and stat.kind == :folder }
}

// An argument that can't be looked up is taken for a report, and reading it will say what's wrong.
fn find_one(argument: cli.File, output: Path?) -> Found {
  claim before search(folder, _) {
    folder.path == argument.path() and folder.name == argument.text()
  }

  claim if succeeds {
    (is_folder(argument) and last search returned found and result == found)
      or (not is_folder(argument)
        and result.problems.is_empty()
        and result.reports is [report]
        and report.path == argument.path()
        and report.name == argument.text())
  }

  looked_up = io.stat(argument.path()) catch _ { none }
  if looked_up is some(stat) and stat.kind == :folder {
    folder = Folder { path: argument.path(), name: argument.text(), stat }
    return search(folder, if output is some(path) { io.stat(path) } else { none })
  }

  Found { reports: [Report.given(argument)] }
}

// Fails only if the output folder, which is to be passed over, can't be looked up.
pub fn find(arguments: [cli.File], output: Path? = none) -> Found {
  // Each argument's reports stand at its place.
  claim before find_one(argument, _) { arguments.get(find_one.calls.size) == argument }
  claim if succeeds {
    find_one.calls.size == arguments.size
      and result.reports == find_one.calls.flat_map(call => call.result?.reports else [])
      and result.problems == find_one.calls.flat_map(call => call.result?.problems else [])
  }

  var all = Found {}
  for argument in arguments {
    Found { reports, problems } = find_one(argument, output)
    all.reports += reports
    all.problems += problems
  }

  all
}
