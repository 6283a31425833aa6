// Saves the tagged copies in one folder, without replacing a file that the run still needs.
import io

pub type WouldReplace = an_input | another_copy

// Files are known by device and inode, since links and letter case give one file many names.
pub type Copies { folder: Path, protected: Map<(Int, Int), WouldReplace> }

pub fn Copies.open(folder: Path, inputs: [Path]) -> Copies {
  io.make_folders(folder)
  var copies = Copies { folder, protected: Map() }
  for input in inputs {
    // An input that can't be reached is reported when it's read.
    found = io.stat(input) catch _ { continue }
    if found is some(file) { copies.protected[(file.device, file.inode)] = :an_input }
  }

  copies
}

// Saves the copy of the report at `report_path`, under the last name in that path.
pub fn Copies.save(edit self, report_path: Str, contents: [u8]) {
  (before_slash, after_slash) = report_path.cut_last('/')
  path: Path = "{@folder}/{after_slash else before_slash}"
  if io.stat(path) is some(file) and @protected.get((file.device, file.inode)) is some(reason) {
    fail reason
  }

  io.save(path, contents)
  saved = io.stat(path) else fail io.error(path, :missing)
  @protected[(saved.device, saved.inode)] = :another_copy
}
