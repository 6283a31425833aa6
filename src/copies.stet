// Saves the tagged copies below one folder, without replacing a file that the run or its user
// needs. protection.stet decides which files the run needs.
import file_details
import io
import unix { Metadata }
import ./destination { Destination, path_below }
import ./identity { look_up }
import ./inputs { Inputs, look_up_input }
import ./protection { Protection, WouldReplace, is_apart_from }
import ./tags

pub type Copies {
  folder: Path,
  // A file needn't be a copy of the same report to be replaced.
  pub readonly replaces_others: Bool,
  pub readonly protection: Protection,
  subfolders: Set<Text> = Set(),  // those that have been made, since each try costs a sync
}

// The inputs are looked up once the folder is made, since a path to one may lead through it.
pub fn Copies.open(folder: Path, inputs: Inputs, replaces_others: Bool = false) -> Copies {
  claim if succeeds { result.replaces_others == replaces_others }
  claim if succeeds {
    inputs.are_looked_up()
      and result.protection.covers_each_look_up()
      and result.protection.covers_first_sight(inputs)
  }

  io.make_folders(folder)
  Copies { folder, replaces_others, protection: Protection.of(inputs) }
}

// Saves the copy of a report. Its name is a path below the folder, such as 1987/r.txt.
pub fn Copies.save(edit self, name: Str, report: [u8], contents: [u8]) {
  proved require tags.untagged(contents) == report
  claim before io.save(_, saved, _) { saved == contents }
  claim before io.save_new(_, saved, _) { saved == contents }
  claim succeeds == (io.save returned _ or io.save_new returned _)
  claim @stays_protected_since(old self)
  claim if succeeds {
    @protection.has_unknown_file or last look_up returned :file(_)
  }

  // It saves once, over no protected file, and then looks up the copy.
  claim before io.save(path, _, _) {
    last occupant(checked) returned found
      and checked == path
      and if found is some(file) { (old self).protection.has_no_record_of(path, file) }
  }

  claim before io.save(path, saved, _) {
    (old self).replaces_others or changes_only_tags(path, saved)
  }

  claim before io.save(_, _, _) {
    io.save never called and look_up never called and not io.save_new returned _
  }

  claim after io.save(saved, _, _) returned _ { look_up(saved) called }
  claim after io.save_new(saved, _, _) returned _ { look_up(saved) called }

  // A copy is refused only if it would replace a protected file, or one that may not be its own.
  claim if fails WouldReplace(_) {
    (last occupant returned some(file) and (old self).protection.found_reason_to_keep(file))
      or found_no_plain_file()
      or (not @replaces_others and found_no_copy_of(report))
  }

  // Whatever isn't a plain file is refused as such, with or without --replace.
  claim (fails WouldReplace(:not_a_plain_file)) == found_no_plain_file()

  // --replace is called for only by a plain file that has the name itself, and not through a link.
  claim if fails WouldReplace(:another_text | :an_unreadable_file(_)) {
    last file_details.metadata(_, follow) returned some(file) and not follow and file.kind == :file
  }

  destination = Destination(@folder, name)
  @make_folders_above(name)
  if @replaces_others or not save_if_free(destination.path, contents) {
    @check_occupant(destination, report)
    io.save(destination.path, contents)
  }

  @protection.add_copy(destination.path)
}

fn Copies.make_folders_above(edit self, name: Str) {
  (subfolder, some(_)) = name.cut_last('/') else return
  if @subfolders.has(subfolder) { return }

  io.make_folders(path_below(@folder, subfolder))
  @subfolders.add(subfolder)
}

// Returns false if the name is taken, even by a file that another run has just made.
fn save_if_free(path: Path, contents: [u8]) -> Bool {
  if occupant(path) is not none { return false }

  io.save_new(path, contents) catch io.Error { reason: :exists, .. } { return false }
  true
}

// Fails unless what's at the destination may be replaced by a copy of this report.
fn Copies.check_occupant(self, destination: Destination, report: [u8]) {
  path = destination.path
  if occupant(path) is some(file) {
    @protection.check(destination, file)
    if not @replaces_others and not has_copy_of(path, report) { fail WouldReplace.another_text }
  } else if not @replaces_others {
    fail io.error(path, :changed)  // The name was taken a moment ago.
  }
}

// Returns the plain file that a save would replace, and refuses anything else that has the name.
fn occupant(path: Path) -> io.Stat? {
  claim before file_details.metadata(checked, follow) { checked == path and not follow }
  claim if succeeds {
    last file_details.metadata returned found and result == found.map(stat_of)
  }

  claim (fails WouldReplace(:not_a_plain_file)) == found_no_plain_file()

  file = try file_details.metadata(path, follow: false)
  if file.kind != :file { fail WouldReplace.not_a_plain_file }
  stat_of(file)
}

fn stat_of(file: Metadata) -> io.Stat {
  Metadata { kind, size, modified, device, inode, .. } = file
  io.Stat { kind, size, modified, device, inode }
}

fn has_copy_of(path: Path, report: [u8]) -> Bool {
  existing = io.read(path) catch failure { fail WouldReplace.an_unreadable_file(failure) }
  tags.remove(existing) == report
}

// What was protected still is, and so is each file that has been looked up since.
pub spec fn Copies.stays_protected_since(self, earlier: Copies) -> Bool {
  @replaces_others == earlier.replaces_others
    and @protection.covers_as_much_as(earlier.protection)
    and @protection.covers_each_look_up()
}

// The disk has just said that the path is free, or is neither the path nor the inode of an input or
// a new copy. This holds for one that has been written to, but not for one that has been moved and
// had another file put in its place.
pub spec fn avoids_paths_and_inodes_in_use(path: Path) -> Bool {
  last occupant(checked) returned found
    and checked == path
    and if found is some(file) {
      every look_up(_) returned target { is_apart_from(target, path, file) }
    }
}

// The disk has just said that the path is free, or has no input as the run first saw it or later
// looked it up. This adds the inputs that have been moved, whatever is at their old paths.
pub spec fn avoids_moved_inputs(path: Path, inputs: Inputs) -> Bool {
  last occupant(checked) returned found
    and checked == path
    and if found is some(file) {
      not inputs.first_saw(file) and every look_up_input(_) returned target {
        if target is :file(input) { input.stat != file }
      }
    }
}

// The file that has just been read from this path differs from the new contents only in its tags.
pub spec fn changes_only_tags(path: Path, contents: [u8]) -> Bool {
  last io.read(read_path, _) returned existing
    and read_path == path
    and tags.untagged(existing) == tags.untagged(contents)
}

spec fn found_no_plain_file() -> Bool {
  last file_details.metadata returned some(file) and file.kind != :file
}

// The file that has the copy's name couldn't be read, or has another text.
spec fn found_no_copy_of(report: [u8]) -> Bool {
  io.read failed _ or (last io.read returned existing and tags.untagged(existing) != report)
}
