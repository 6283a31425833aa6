// Saves the tagged copies in one folder, without replacing a file that the run still needs.
import io

pub type WouldReplace = an_input | another_copy | an_unknown_file

// Files are known by device and inode, since links and letter case give one file many names.
type FileId = (Int, Int)

// Where a path leads. It's unknown if the disk failed, and then it might lead to any file.
type Target = file(FileId) | nothing | unknown

fn look_up(path: Path) -> Target {
  found = io.stat(path) catch e {
    return if e.reason is :denied | :invalid { :nothing } else { :unknown }
  }

  if found is some(file) { :file((file.device, file.inode)) } else { :nothing }
}

pub type Copies { folder: Path, protected: Map<FileId, WouldReplace>, protects_all: Bool }

fn Copies.protect(edit self, path: Path, reason: WouldReplace) {
  match look_up(path) {
    :file(id) => @protected[id] = reason
    :unknown => @protects_all = true
    :nothing => {}  // An input that can't be reached is reported when it's read.
  }
}

pub fn Copies.open(folder: Path, inputs: [Path]) -> Copies {
  io.make_folders(folder)
  var copies = Copies { folder, protected: Map(), protects_all: false }
  for input in inputs { copies.protect(input, :an_input) }
  copies
}

// Saves the copy of the report at `report_path`, under the last name in that path.
pub fn Copies.save(edit self, report_path: Str, contents: [u8]) {
  (before_slash, after_slash) = report_path.cut_last('/')
  path: Path = "{@folder}/{after_slash else before_slash}"
  if io.stat(path) is some(file) {
    if @protected.get((file.device, file.inode)) is some(reason) { fail reason }
    if @protects_all { fail WouldReplace.an_unknown_file }
  }

  io.save(path, contents)
  @protect(path, :another_copy)
}
