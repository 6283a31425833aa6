import file_details
import system { FakeDisk }

fn top(name: Str = "top") -> Folder {
  Folder { path: "top", name, stat: io.stat("top") else panic("each test makes this folder") }
}

// These sort on both sides of a slash. No file has a folder's name, so any of them can be combined.
const folder_names: List<Text> = ["a", "a-", "B", ".git", "d.txt", "out"]

const file_names: List<Text> = [
  "a.txt", "a0.txt", "B.Txt", "é.TXT", ".txt", "._a.txt", "a.txt.bak", "atxt", "txt",
]

data Planted { folders: List<u8>, file: u8 }

fn Planted.below(self) -> Text {
  folders = @folders.first_items(3).map(pick => "{folder_names[pick % folder_names.size]}/")
  folders.join("") + file_names[@file % file_names.size]
}

// Says whether a file is a report, from its path alone.
fn is_wanted(below: Str, skips_output: Bool) -> Bool {
  below.last_bytes(4).equals_no_case_ascii(".txt")
    and not "/{below}".contains("/.")
    and not (skips_output and below.starts_with("a/out/"))
}

test "a folder's reports agree with a plain list of its files" (planted: List<Planted>)
    with Fs, Disk, FileInfo, FileControl = FakeDisk.new() {
  io.make_folders("top/a/out")
  files = Set.of(planted.map(file => file.below())).keys()
  for below in files { Fs.files["top/{below}"] = copy below.bytes }

  skips_output = each(false, true)
  output = if skips_output { io.stat("top/a/out") } else { none }
  given = each("top", "top/")
  found = search(top(given), output)

  expected = files.filter(below => is_wanted(below, skips_output)).sorted()
  expect found.reports.map(report => report.copy_name) == expected
  for report in found.reports {
    expect report.name == "top/{report.copy_name}"
    expect io.read_text(report.path) == report.copy_name
  }

  if expected.is_empty() {
    expect found.problems is [:no_reports(name)] and name == given
  } else {
    expect found.problems.is_empty()
  }
}

test "whichever call fails, each report is found or is in a folder that's named"
    with Fs, Disk, FileInfo, FileControl = FakeDisk.new() {
  names: List<Text> = ["top/a.txt", "top/b/c/d.txt", "top/b/e.txt", "top/f/g.txt"]
  for name in names { Fs.files[name] = [] }
  folder = top()
  good_calls = each(0..=30)
  Fs.failing_calls = [good_calls]

  found = search(folder, none)
  var named = found.reports.map(report => report.name)
  for problem in found.problems {
    if problem is :unlisted(lost) { named.push(lost.name) }
  }

  for name in names { expect named.count(start => name.starts_with(start)) == 1 }

  // By the last run, every call has had its turn to fail.
  if good_calls == 30 { expect not Fs.failing_calls.is_empty() }
}

test "nothing is said of a folder that's passed over, even if it can't be listed"
    with Fs, Disk, FileInfo, FileControl = FakeDisk.new() {
  for name in ["top/a.txt", "top/.git/b.txt", "top/out/c.txt"] { Fs.files[name] = [] }
  file_details.chmod("top/.git", 0)
  file_details.chmod("top/out", 0)
  found = search(top(), io.stat("top/out"))
  expect found.reports.size == 1 and found.problems.is_empty()
}

test "a folder gets both messages if its only reports can't be listed"
    with Fs, Disk, FileInfo, FileControl = FakeDisk.new() {
  Fs.files["top/locked/a.txt"] = []
  file_details.chmod("top/locked", each(0, 0o400))
  expect search(top(), none).problems is [:unlisted(_), :no_reports("top")]
}
