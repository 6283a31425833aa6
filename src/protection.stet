// Decides which files a run has to keep: its inputs, and the copies that it has saved.
import io
import ./destination { Destination }
import ./identity { FileId, Seen, Target, id_of, look_up, places_of }
import ./inputs { Inputs, look_up_input }

// Why a copy is refused. Protection gives the first four reasons, and Copies the rest.
pub type WouldReplace =
  | an_input
  | another_copy
  | an_unknown_file
  | an_unlisted_file
  | not_a_plain_file
  | another_text
  | an_unreadable_file(io.Error)

type Protected = WouldReplace where it is :an_input | :another_copy

// Each field meets one danger, and `check` tries them in this order.
pub type Protection {
  // An input may be moved or linked, and another file put at its path. It keeps its inode, size and
  // time. New copies can't be known that way, since another run may give one's inode to a copy of
  // the same size, within a tick of the disk's clock.
  pub readonly unchanged_inputs: Set<io.Stat> = Set(),

  // Another program may replace an input or a new copy with a new file, at the same path.
  places: Map<Text, Protected> = Map(),

  // An input or a new copy may have a second name, even if it has been written to since.
  files: Map<FileId, List<(Seen, Protected)>> = Map(),

  // An input or a new copy couldn't be looked up, so it may be any file.
  pub readonly has_unknown_file: Bool = false,

  // A folder of reports couldn't be listed, so any file in it may be an input.
  unlisted_folders: Set<FileId> = Set(),
}

pub fn Protection.of(inputs: Inputs) -> Protection {
  claim inputs.are_looked_up()
    and result.covers_each_look_up()
    and result.covers_first_sight(inputs)

  unlisted_folders = Set.of(inputs.found.unlisted().map(folder => id_of(folder.stat)))
  var protection = Protection { unlisted_folders }
  for path in inputs.spellings { protection.add_input(path) }
  for report in inputs.found.reports {
    invariant protection.covers_each_look_up()

    protection.add_input(report.path, report.listed)
  }

  // By now, a path may lead to another file than the one that the run first saw there.
  protection.unchanged_inputs.extend(inputs.at_start)
  protection.unchanged_inputs.extend(inputs.found.reports.filter_map(report => report.listed))
  protection
}

fn Protection.add_input(edit self, path: Path, listed: io.Stat? = none) {
  target = look_up_input(path, listed)
  if target is :file(input) { @unchanged_inputs.add(input.stat) }
  @add(target, :an_input)
}

// The copy has just been saved, so it's somewhere, even if the disk now says that it's missing.
pub fn Protection.add_copy(edit self, path: Path) {
  saved = look_up(path)
  @add(if saved is :nothing { :unknown } else { saved }, :another_copy)
}

fn Protection.add(edit self, target: Target, reason: Protected) {
  claim @covers(target) and @covers_as_much_as(old self)

  match target {
    :file(seen) => {
      @files.get_or_insert(id_of(seen.stat), []).push((seen, reason))
      for place in places_of(seen.path) { @places[place] = reason }
    }
    :unknown => @has_unknown_file = true
    :nothing => {}  // An input that's missing is reported when it's read.
  }
}

// Fails if this file, which is at the destination, has to be kept. The surest reason comes first.
pub fn Protection.check(self, destination: Destination, file: io.Stat) {
  claim if succeeds { @has_no_record_of(destination.path, file) }

  if @unchanged_inputs.has(file) { fail WouldReplace.an_input }
  @check_place(destination.path)
  @check_inode(file)
  if @has_unknown_file { fail WouldReplace.an_unknown_file }

  is_unlisted = @is_in_unlisted_folder(destination) catch _ { fail WouldReplace.an_unknown_file }
  if is_unlisted { fail WouldReplace.an_unlisted_file }
}

fn Protection.check_place(self, path: Path) {
  claim if succeeds { not @places.has(path.display()) }

  for place in places_of(path) {
    if @places.get(place) is some(reason) { fail reason }
  }
}

fn Protection.check_inode(self, file: io.Stat) {
  claim if succeeds {
    every seen: Seen {
      if @has_file(seen) and (seen.stat.device, seen.stat.inode) == (file.device, file.inode) {
        Seen.is_still(seen, file) returned false
      }
    }
  }

  known = @files.get(id_of(file)) else return
  for done, (seen, reason) in known {
    invariant every i in 0..done { Seen.is_still(known[i].0, file) returned false }

    is_same = seen.is_still(file) catch _ { fail WouldReplace.an_unknown_file }
    if is_same { fail reason }
  }
}

// A folder above the output folder doesn't count, since a search from there passes that over.
fn Protection.is_in_unlisted_folder(self, destination: Destination) -> Bool {
  if @unlisted_folders.is_empty() { return false }

  for folder in destination.enclosing_folders() {
    if io.stat(folder) is some(stat) and @unlisted_folders.has(id_of(stat)) { return true }
  }

  false
}

spec fn Protection.has_file(self, seen: Seen) -> Bool {
  @files.get((seen.stat.device, seen.stat.inode)) is some(known)
    and any entry in known { entry.0 == seen }
}

spec fn Protection.covers(self, target: Target) -> Bool {
  match target {
    :file(seen) => @has_file(seen) and @places.has(seen.path.display())
    :unknown => @has_unknown_file
    :nothing => true
  }
}

// Each input and each saved copy is looked up once, and stays protected from then on.
pub spec fn Protection.covers_each_look_up(self) -> Bool {
  (every look_up(_) returned target { @covers(target) })
    and every look_up_input(_) returned target {
      if target is :file(input) { @unchanged_inputs.has(input.stat) }
    }
}

pub spec fn Protection.covers_first_sight(self, inputs: Inputs) -> Bool {
  every file: io.Stat {
    if inputs.first_saw(file) { @unchanged_inputs.has(file) }
  }
}

pub spec fn Protection.covers_as_much_as(self, earlier: Protection) -> Bool {
  (every input in earlier.unchanged_inputs { @unchanged_inputs.has(input) })
    and every target: Target { @covers(target) or not earlier.covers(target) }
}

// The file at this path isn't at the target's, and is another file, or has only got its inode.
pub spec fn is_apart_from(target: Target, path: Path, file: io.Stat) -> Bool {
  match target {
    :file(seen) => seen.path != path
      and ((seen.stat.device, seen.stat.inode) != (file.device, file.inode)
        or Seen.is_still(seen, file) returned false)
    :unknown => false
    :nothing => true
  }
}

// The file at this path is none of those that have been added. That says nothing of whether all
// that should be added were, which is left to the claims of the whole run.
pub spec fn Protection.has_no_record_of(self, path: Path, file: io.Stat) -> Bool {
  not @unchanged_inputs.has(file) and every target: Target {
    if @covers(target) { is_apart_from(target, path, file) }
  }
}

// One of the five dangers applies to the file, or the disk wouldn't say whether it does.
pub spec fn Protection.found_reason_to_keep(self, file: io.Stat) -> Bool {
  @unchanged_inputs.has(file)
    or (last places_of returned places and any place in places { @places.has(place) })
    or Seen.is_still returned true
    or Seen.is_still failed _
    or @has_unknown_file
    or Protection.is_in_unlisted_folder failed _
    or any io.stat(_) returned some(folder) { @unlisted_folders.has((folder.device, folder.inode)) }
}
