// Saves the tagged copies below one folder, without replacing a file that the run or its user
// needs.
import file_details
import io
import unix { Metadata }
import ./destination { Destination, path_below }
import ./identity { FileId, Seen, Target, id_of, look_up, places_of }
import ./inputs { Inputs, look_up_input }
import ./tags

pub type WouldReplace =
  | an_input
  | another_copy
  | an_unknown_file
  | an_unlisted_file
  | not_a_plain_file
  | another_text
  | an_unreadable_file(io.Error)

type Protected = WouldReplace where it is :an_input | :another_copy

fn stat_of(file: Metadata) -> io.Stat {
  Metadata { kind, size, modified, device, inode, .. } = file
  io.Stat { kind, size, modified, device, inode }
}

// Returns the plain file that a save would replace, and refuses anything else that has the name.
fn occupant(path: Path) -> io.Stat? {
  claim before file_details.metadata(checked, follow) { checked == path and not follow }
  claim if succeeds {
    last file_details.metadata returned found and result == found.map(stat_of)
  }

  claim (fails WouldReplace(:not_a_plain_file)) == found_no_plain_file()

  file = try file_details.metadata(path, follow: false)
  if file.kind != :file { fail WouldReplace.not_a_plain_file }
  stat_of(file)
}

spec fn found_no_plain_file() -> Bool {
  last file_details.metadata returned some(file) and file.kind != :file
}

// Each input and each saved copy is protected as a file, and so is its place.
// `protects_all` is set once one of them is unknown.
pub type Copies {
  folder: Path,
  // A file needn't be a copy of the same report to be replaced.
  pub readonly replaces_others: Bool,
  subfolders: Set<Text> = Set(),  // those that have been made, since each try costs a sync
  files: Map<FileId, List<(Seen, Protected)>> = Map(),
  places: Map<Text, Protected> = Map(),
  // An input keeps its size and time under any name. New copies can't be known that way, since
  // another run may give one's inode to a copy of the same size, within a tick of the disk's clock.
  pub readonly unchanged_inputs: Set<io.Stat> = Set(),
  protects_all: Bool = false,
  unlisted: Set<FileId> = Set(),  // folders whose files may be inputs
}

spec fn Copies.has_file(self, seen: Seen) -> Bool {
  @files.get((seen.stat.device, seen.stat.inode)) is some(known)
    and any entry in known { entry.0 == seen }
}

spec fn Copies.protects(self, target: Target) -> Bool {
  match target {
    :file(seen) => @has_file(seen) and @places.has(seen.path.display())
    :unknown => @protects_all
    :nothing => true
  }
}

// Each input and each saved copy is looked up once, and stays protected from then on.
pub spec fn Copies.protects_each_target(self) -> Bool {
  (every look_up(_) returned target { @protects(target) })
    and every look_up_input(_) returned target {
      if target is :file(input) { @unchanged_inputs.has(input.stat) }
    }
}

pub spec fn Copies.protects_as_much_as(self, earlier: Copies) -> Bool {
  @replaces_others == earlier.replaces_others
    and (every input in earlier.unchanged_inputs { @unchanged_inputs.has(input) })
    and every target: Target { @protects(target) or not earlier.protects(target) }
}

// The file at this path isn't at the target's, and is another file, or has only got its inode.
spec fn is_apart_from(target: Target, path: Path, file: io.Stat) -> Bool {
  match target {
    :file(seen) => seen.path != path
      and ((seen.stat.device, seen.stat.inode) != (file.device, file.inode)
        or Seen.is_still(seen, file) returned false)
    :unknown => false
    :nothing => true
  }
}

spec fn Copies.allows(self, path: Path, file: io.Stat) -> Bool {
  not @unchanged_inputs.has(file) and every target: Target {
    if @protects(target) { is_apart_from(target, path, file) }
  }
}

// The disk has just said that the path is free, or leads to none of the files that were looked up.
pub spec fn is_safe_to_save(path: Path) -> Bool {
  last occupant(checked) returned found
    and checked == path
    and if found is some(file) {
      every look_up(_) returned target { is_apart_from(target, path, file) }
    }
}

// The disk has just said that the path is free, or has no input as the run first saw it or later
// looked it up. That takes no account of the input's own path, or of what's there now.
pub spec fn replaces_no_unchanged_input(path: Path, inputs: Inputs) -> Bool {
  last occupant(checked) returned found
    and checked == path
    and if found is some(file) {
      not inputs.first_saw(file) and every look_up_input(_) returned target {
        if target is :file(input) { input.stat != file }
      }
    }
}

// The file that has just been read from this path differs from the new contents only in its tags.
pub spec fn changes_only_tags(path: Path, contents: [u8]) -> Bool {
  last io.read(read_path, _) returned existing
    and read_path == path
    and tags.untagged(existing) == tags.untagged(contents)
}

// The file that has the copy's name couldn't be read, or has another text.
spec fn found_no_copy_of(report: [u8]) -> Bool {
  io.read failed _ or (last io.read returned existing and tags.untagged(existing) != report)
}

// A folder on the way to the copy is one that couldn't be listed, or the disk wouldn't say.
spec fn Copies.found_unlisted_folder(self) -> Bool {
  Copies.is_in_unlisted_folder failed _
    or any io.stat(_) returned some(folder) { @unlisted.has((folder.device, folder.inode)) }
}

// The copy's place is protected, or the disk has just shown that its file is, or wouldn't say.
spec fn Copies.found_protected_file(self) -> Bool {
  @protects_all
    or (last occupant returned some(file) and @unchanged_inputs.has(file))
    or (last places_of returned places and any place in places { @places.has(place) })
    or Seen.is_still returned true
    or Seen.is_still failed _
}

fn Copies.protect(edit self, target: Target, reason: Protected) {
  claim @protects(target) and @protects_as_much_as(old self)

  match target {
    :file(seen) => {
      @files.get_or_insert(id_of(seen.stat), []).push((seen, reason))
      for place in places_of(seen.path) { @places[place] = reason }
    }
    :unknown => @protects_all = true
    :nothing => {}  // An input that's missing is reported when it's read.
  }
}

fn Copies.protect_input(edit self, path: Path, listed: io.Stat? = none) {
  target = look_up_input(path, listed)
  if target is :file(input) { @unchanged_inputs.add(input.stat) }
  @protect(target, :an_input)
}

// The inputs are looked up once the folder is made, since a path to one may lead through it.
pub fn Copies.open(folder: Path, inputs: Inputs, replaces_others: Bool = false) -> Copies {
  claim if succeeds {
    result.protects_each_target() and result.replaces_others == replaces_others
  }

  claim if succeeds { inputs.are_looked_up() }
  claim if succeeds {
    every file: io.Stat {
      if inputs.first_saw(file) { result.unchanged_inputs.has(file) }
    }
  }

  io.make_folders(folder)
  var copies = Copies { folder, replaces_others }
  for path in inputs.spellings { copies.protect_input(path) }
  for report in inputs.found.reports {
    invariant copies.protects_each_target()

    copies.protect_input(report.path, report.listed)
  }

  copies.unchanged_inputs.extend(inputs.at_start)
  copies.unchanged_inputs.extend(inputs.found.reports.filter_map(report => report.listed))
  copies.unlisted = Set.of(inputs.found.unlisted().map(unlisted => id_of(unlisted.stat)))
  copies
}

// A folder above the output folder doesn't count, since a search from there passes that over.
fn Copies.is_in_unlisted_folder(self, destination: Destination) -> Bool {
  if @unlisted.is_empty() { return false }

  for folder in destination.enclosing_folders() {
    if io.stat(folder) is some(stat) and @unlisted.has(id_of(stat)) { return true }
  }

  false
}

// Returns false if the name is taken, even by a file that another run has just made.
fn save_if_free(path: Path, contents: [u8]) -> Bool {
  if occupant(path) is not none { return false }

  io.save_new(path, contents) catch io.Error { reason: :exists, .. } { return false }
  true
}

fn Copies.check_place(self, path: Path) {
  claim if succeeds { not @places.has(path.display()) }

  for place in places_of(path) {
    if @places.get(place) is some(reason) { fail reason }
  }
}

fn Copies.check_file(self, file: io.Stat) {
  claim if succeeds {
    every seen: Seen {
      if @has_file(seen) and (seen.stat.device, seen.stat.inode) == (file.device, file.inode) {
        Seen.is_still(seen, file) returned false
      }
    }
  }

  known = @files.get(id_of(file)) else return
  for done, (seen, reason) in known {
    invariant every i in 0..done { Seen.is_still(known[i].0, file) returned false }

    is_same = seen.is_still(file) catch _ { fail WouldReplace.an_unknown_file }
    if is_same { fail reason }
  }
}

// Fails if the file that's at the destination is protected. The most exact reason comes first.
fn Copies.check(self, destination: Destination, file: io.Stat) {
  claim if succeeds { @allows(destination.path, file) }

  if @unchanged_inputs.has(file) { fail WouldReplace.an_input }
  @check_place(destination.path)
  @check_file(file)
  if @protects_all { fail WouldReplace.an_unknown_file }

  is_unlisted = @is_in_unlisted_folder(destination) catch _ { fail WouldReplace.an_unknown_file }
  if is_unlisted { fail WouldReplace.an_unlisted_file }
}

fn has_copy_of(path: Path, report: [u8]) -> Bool {
  existing = io.read(path) catch failure { fail WouldReplace.an_unreadable_file(failure) }
  tags.remove(existing) == report
}

// Fails unless what's at the destination may be replaced by a copy of this report.
fn Copies.check_occupant(self, destination: Destination, report: [u8]) {
  path = destination.path
  if occupant(path) is some(file) {
    @check(destination, file)
    if not @replaces_others and not has_copy_of(path, report) { fail WouldReplace.another_text }
  } else if not @replaces_others {
    fail io.error(path, :changed)  // The name was taken a moment ago.
  }
}

fn Copies.make_folders_above(edit self, name: Str) {
  (subfolder, some(_)) = name.cut_last('/') else return
  if @subfolders.has(subfolder) { return }

  io.make_folders(path_below(@folder, subfolder))
  @subfolders.add(subfolder)
}

// Saves the copy of a report. Its name is a path below the folder, such as 1987/r.txt.
pub fn Copies.save(edit self, name: Str, report: [u8], contents: [u8]) {
  proved require tags.untagged(contents) == report
  claim before io.save(_, saved, _) { saved == contents }
  claim before io.save_new(_, saved, _) { saved == contents }
  claim succeeds == (io.save returned _ or io.save_new returned _)
  claim @protects_each_target() and @protects_as_much_as(old self)
  claim if succeeds { @protects_all or last look_up returned :file(_) }

  // It saves once, over no protected file, and then looks up the copy.
  claim before io.save(path, _, _) {
    last occupant(checked) returned found
      and checked == path
      and if found is some(file) { (old self).allows(path, file) }
  }

  claim before io.save(path, saved, _) {
    (old self).replaces_others or changes_only_tags(path, saved)
  }

  claim before io.save(_, _, _) {
    io.save never called and look_up never called and not io.save_new returned _
  }

  claim after io.save(saved, _, _) returned _ { look_up(saved) called }
  claim after io.save_new(saved, _, _) returned _ { look_up(saved) called }

  // A copy is refused only if it would replace a protected file, or one that may not be its own.
  claim if fails WouldReplace(_) {
    (old self).found_protected_file()
      or (old self).found_unlisted_folder()
      or found_no_plain_file()
      or (not @replaces_others and found_no_copy_of(report))
  }

  // Whatever isn't a plain file is refused as such, with or without --replace.
  claim (fails WouldReplace(:not_a_plain_file)) == found_no_plain_file()

  // --replace is called for only by a plain file that has the name itself, and not through a link.
  claim if fails WouldReplace(:another_text | :an_unreadable_file(_)) {
    last file_details.metadata(_, follow) returned some(file) and not follow and file.kind == :file
  }

  destination = Destination(@folder, name)
  path = destination.path
  @make_folders_above(name)
  if @replaces_others or not save_if_free(path, contents) {
    @check_occupant(destination, report)
    io.save(path, contents)
  }

  // The copy is somewhere, even if the disk now says that it's missing.
  saved = look_up(path)
  @protect(if saved is :nothing { :unknown } else { saved }, :another_copy)
}
