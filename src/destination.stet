// Where a copy goes.
import file_details
import io

// `name` leads from the output folder to `path`, as 1987/r.txt does.
pub type Destination { folder: Path, name: Text, pub readonly path: Path }

pub fn Destination.new(folder: Path, name: Str) -> Destination {
  Destination { folder, name, path: path_below(folder, name) }
}

pub fn path_below(folder: Path, name: Str) -> Path {
  folder.inside(name) else fail io.error(folder, :invalid)
}

// Returns the folders that really hold the file, from its own up to the output folder.
pub fn Destination.enclosing_folders(self) -> List<Path> {
  var folders = List<Path>(), below = @name_without_links()
  while below.cut_last('/') is (above, some(_)) {
    folders.push(path_below(@folder, above))
    below = above
  }

  folders.push(@folder)
  folders
}

// A real path may be too long, so it's used only from the root, where the other way is refused.
fn Destination.name_without_links(self) -> Text {
  file_details.resolve_inside_text(@folder, @name, :follow) catch failure {
    if io.real_path(@folder) != "/" { fail failure }
    io.real_path(@path).trim_prefix("/")
  }
}
