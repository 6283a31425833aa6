// How a run knows a file again, though it may have other names, or be moved or replaced.
import io

// Links and letter case give one file many names, but it has one device and inode. Once it's
// replaced, as by another run, the new file has another inode, and the disk reuses the old one.
pub type FileId = (Int, Int)

pub fn id_of(file: io.Stat) -> FileId { (file.device, file.inode) }

// A file that was seen at a path.
pub data Seen { path: Path, stat: io.Stat }

// `file` has the inode that was seen. It's the same file if the path still leads to it, or if it
// was moved from there, which keeps its size and time.
pub fn Seen.is_still(self, file: io.Stat) -> Bool {
  claim before io.stat(path) { path == @path }
  claim if succeeds {
    last io.stat returned found
      and result
        == if found is some(now) {
          (now.device, now.inode) == (file.device, file.inode)
        } else {
          @stat == file
        }
  }

  if io.stat(@path) is some(now) { id_of(now) == id_of(file) } else { @stat == file }
}

// What a path is called, whichever file is there. Its real path may be too long to be had.
pub fn places_of(path: Path) -> List<Text> {
  claim result.has(path.display())

  [path.display(), io.real_path(path) catch _ { return [path.display()] }]
}

// Where a path leads. It's unknown if the disk wouldn't say, and then it might lead to any file.
pub type Target = file(Seen) | nothing | unknown

// If the path can't be looked up, a listing may still have said which file it is.
pub fn look_up(path: Path, listed: io.Stat? = none) -> Target {
  claim io.stat(path) called
  claim every io.stat(_) returned found {
    result == if found is some(stat) { :file(Seen { path, stat }) } else { :nothing }
  }

  claim every io.stat(_) failed _ {
    result == if listed is some(stat) { :file(Seen { path, stat }) } else { :unknown }
  }

  found = io.stat(path) catch _ { listed else return :unknown }
  if found is some(stat) { :file(Seen { path, stat }) } else { :nothing }
}
