// Finds the reports that the arguments stand for, which may be files or whole folders.
import cli
import io
import system

pub data Report {
  path: Path,
  name: Text,       // what the table and the messages call it
  copy_name: Text,  // its copy's path below the output folder
}

// A folder that couldn't be listed. It's the given folder, or lies below that.
pub data Unlisted { given: Path, path: Path, name: Text, failure: io.Error }

pub type FolderProblem = unlisted(Unlisted) | no_reports(Text)
pub data Found { reports: List<Report> = [], problems: List<FolderProblem> = [] }

pub fn Found.unlisted(self) -> List<Unlisted> {
  @problems.filter_map(problem => if problem is :unlisted(folder) { folder } else { none })
}

// A report that's itself an argument keeps just its file name.
fn Report.given(argument: cli.File) -> Report {
  (before_slash, after_slash) = argument.text().cut_last('/')
  Report { path: argument.path(), name: argument.text(), copy_name: after_slash else before_slash }
}

// A folder that's an argument.
data Folder { path: Path, name: Text }

// In what follows, `below` is a path below the given folder, and is empty for that folder itself.
fn path_of(folder: Folder, below: Str) -> Path {
  if below.is_empty() { return folder.path }
  folder.path.inside(below) else panic("a listing has only valid names")
}

fn joined(folder: Str, below: Str) -> Text {
  needs_slash = not folder.is_empty() and not folder.ends_with("/") and not below.is_empty()
  if needs_slash { "{folder}/{below}" } else { "{folder}{below}" }
}

fn Report.found(folder: Folder, below: Str) -> Report {
  Report { path: path_of(folder, below), name: joined(folder.name, below), copy_name: below }
}

fn is_hidden(entry: io.Entry) -> Bool { entry.name.starts_with(".") }

// A listing doesn't follow links, so a link is neither a file nor a folder.
fn is_report(entry: io.Entry) -> Bool {
  entry.stat.kind == :file and not is_hidden(entry) and entry.name.lower_ascii().ends_with(".txt")
}

// The output folder is known by device and inode, since its path may be spelled in many ways.
fn is_searched(entry: io.Entry, output: io.Stat?) -> Bool {
  is_output = output is some(stat) and stat.is_same_file(entry.stat)
  entry.stat.kind == :folder and not is_hidden(entry) and not is_output
}

// A folder that can't be listed doesn't stop the others.
fn search(folder: Folder, output: io.Stat?) -> Found {
  var found = Found {}, subfolders: List<Text> = [""], done = 0
  while done < subfolders.size {
    below = subfolders[done]
    done += 1
    path = path_of(folder, below)
    entries = io.list(path) catch failure {
      name = joined(folder.name, below)
      found.problems.push(:unlisted(Unlisted { given: folder.path, path, name, failure }))
      if below.is_empty() { return found }
      continue
    }

    for entry in entries {
      if is_report(entry) {
        found.reports.push(Report.found(folder, joined(below, entry.name)))
      }

      if is_searched(entry, output) { subfolders.push(joined(below, entry.name)) }
    }
  }

  if found.reports.is_empty() { found.problems.push(:no_reports(folder.name)) }

  // A name's text sorts differently from its bytes, if they aren't UTF-8.
  found.reports.sort_by(report => system.raw_name_bytes(report.copy_name))
  found
}

// An argument that can't be looked up is taken for a report, and reading it will say what's wrong.
fn find_one(argument: cli.File, output: Path?) -> Found {
  stat = io.stat(argument.path()) catch _ { none }
  if stat?.kind != :folder { return Found { reports: [Report.given(argument)] } }
  folder = Folder { path: argument.path(), name: argument.text() }
  search(folder, if output is some(path) { io.stat(path) } else { none })
}

// Fails only if the output folder, which is to be passed over, can't be looked up.
pub fn find(arguments: [cli.File], output: Path? = none) -> Found {
  var all = Found {}
  for argument in arguments {
    Found { reports, problems } = find_one(argument, output)
    all.reports += reports
    all.problems += problems
  }

  all
}
