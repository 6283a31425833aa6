import system { FakeDisk }
import server/scenarios { check_all_or_nothing, check_concurrent }
import ./reports { Found, Unlisted }

// Opens the output folder of a run that has these inputs.
fn open_with(folder: Path, paths: [Path], replaces_others: Bool = false) -> Copies {
  Copies.open(folder, Inputs { spellings: paths }, replaces_others)
}

// Saves the copy of a report that has no symbols.
fn Copies.save_text(edit self, name: Str, text: Str) { @save(name, text, text) }

// This stands in for main, which would build its searcher again for every fault that's tried.
fn save_one_copy() -> u8 {
  [flag, report] = Env.args() else return 2
  var copies = open_with("out", ["a.txt"], flag == "--replace") catch _ { return 1 }
  copies.save("a.txt", report, "<sg new>{report}") catch _ { return 1 }
  0
}

test "whatever fails, a copy is the old one or the new one" with scenarios {
  (command, name) =
    each(("--replace Pnma", "out/a.txt"), ("--keep P1", "out/a.txt"), ("--keep P1", "out/b.txt"))
  files: List<(Str, [u8])> = [("a.txt", "the report"), (name, "<sg old>P1")]
  scenarios.run(save_one_copy, autostart: false, files: files, () => check_all_or_nothing(command))
}

test "of two runs at once, neither replaces the other's copy of another report" with scenarios {
  files: List<(Str, [u8])> = [("a.txt", "the report")]
  scenarios.run(save_one_copy, autostart: false, files: files, () => {
    check_concurrent("--keep P1", each("--keep Pnma", "--keep P1"))
  })
}

fn save_in_subfolder() -> u8 {
  [name] = Env.args() else return 2
  var copies = open_with("out", []) catch _ { return 1 }
  copies.save_text("1987/spring/{name}", name) catch _ { return 1 }
  0
}

test "two runs at once may make the same subfolder" with scenarios {
  scenarios.run(save_in_subfolder, autostart: false, () => check_concurrent("a.txt", "b.txt"))
}

table Piece    | text: Str {
  word         | "P1"
  space        | " "
  opening_tag  | "<sg a>"
  closing_tag  | "</sg>"
  unclosed_tag | "<sg"
}

fn text_of(pieces: [Piece]) -> Text { pieces.map(piece => piece.text).join("") }

test "a file is replaced just if it's the report with tags" (had: List<Piece>, other: List<Piece>)
    with Fs, Disk, FileInfo, FileControl = FakeDisk.new() {
  existing = concat([text_of(had)])
  untagged = tags.remove(existing)
  report = each(copy untagged, copy existing, concat([text_of(other)]), untagged + ['\n'])
  contents = tags.add(report, [])
  Fs.files["out/a.txt"] = existing
  var copies = open_with("out", [])
  if report == untagged {
    copies.save("a.txt", report, contents)
    expect Fs.files.get("out/a.txt") == contents
  } else {
    expect copies.save("a.txt", report, contents) fails WouldReplace.another_text
    expect Fs.files.get("out/a.txt") == existing
  }
}

// The second a.txt would replace the copy of the first, and the copy of out/b.txt would replace it.
test "whichever call fails, no input, saved copy or other text is replaced"
    with Fs, Disk, FileInfo, FileControl = FakeDisk.new() {
  for name in ["a.txt", "1987/a.txt", "out/b.txt", "out/c.txt"] {
    Fs.files[name] = copy "a report".bytes
  }

  good_calls = each(0..=100)
  Fs.failing_calls = [good_calls]

  replaces_others = each(false, true)
  var copies = open_with("out", ["a.txt", "1987/a.txt", "out/b.txt"], replaces_others) catch _ {
    return
  }

  is_saved = {
    copies.save_text("a.txt", "the first copy")
    true
  } catch _ {
    false
  }

  _ = copies.save_text("a.txt", "the second copy") catch _ {}
  _ = copies.save_text("b.txt", "the third copy") catch _ {}
  if not replaces_others {
    _ = copies.save_text("c.txt", "the fourth copy") catch _ {}
  }

  expect Fs.files.get("out/c.txt")?.utf8() == "a report"
  expect Fs.files.get("out/b.txt")?.utf8() == "a report"
  if is_saved { expect Fs.files.get("out/a.txt")?.utf8() == "the first copy" }

  // By the last run, every call has had its turn to fail.
  if good_calls == 100 { expect not Fs.failing_calls.is_empty() }
}

test "after an input's look-up fails, new copies are saved but no file is replaced"
    with Fs, Disk, FileInfo, FileControl = FakeDisk.new() {
  Fs.files["out/old.txt"] = copy "an old copy".bytes
  var copies = open_with("out", [], each(false, true))
  Fs.failing_calls = [0]
  copies.protection = Protection.of(Inputs { spellings: ["a.txt"] })

  expect copies.save_text("old.txt", "a new copy") fails WouldReplace.an_unknown_file
  expect copies.save_text("new.txt", "a new copy") succeeds
}

test "an input that's missing doesn't stop an old copy from being replaced"
    with Fs, Disk, FileInfo, FileControl = FakeDisk.new() {
  Fs.files["out/a.txt"] = copy "<sg old>a new copy".bytes
  var copies = open_with("out", ["gone.txt"], each(false, true))
  expect copies.save_text("a.txt", "a new copy") succeeds
}

test "an input that's out of reach could be any file, so none is replaced"
    with Fs, Disk, FileInfo, FileControl = FakeDisk.new() {
  for name in ["secret.txt", "out/a.txt"] { Fs.files[name] = [] }
  Fs.denied = ["secret.txt"]
  var copies = open_with("out", ["secret.txt"], each(false, true))
  expect copies.save_text("a.txt", "a new copy") fails WouldReplace.an_unknown_file
  expect copies.save_text("new.txt", "a new copy") succeeds
}

test "a file that can't be read stays, even if it's a copy of the report"
    with Fs, Disk, FileInfo, FileControl = FakeDisk.new() {
  Fs.files["out/a.txt"] = copy "<sg old>P1".bytes
  var copies = open_with("out", [])
  file_details.chmod("out/a.txt", 0o200)
  expect copies.save_text("a.txt", "P1") fails WouldReplace.an_unreadable_file(_)

  // If it can't even be looked up, --replace wouldn't help.
  Fs.denied = ["out/a.txt"]
  expect copies.save_text("a.txt", "P1") fails io.Error { reason: :denied, .. }
  expect Fs.files.get("out/a.txt")?.utf8() == "<sg old>P1"
}

test "on a disk that ignores case, a name in capitals is the same file"
    with Fs, Disk, FileInfo, FileControl = FakeDisk.new() {
  Fs.ignores_case = true
  Fs.files["out/b.txt"] = []
  var copies = open_with("out", ["out/b.txt"], each(false, true))
  copies.save_text("a.txt", "a copy")
  if each(false, true) { io.save("out/a.txt", "a copy") }  // Another run replaces it.
  expect copies.save_text("A.TXT", "a copy") fails WouldReplace.another_copy
  expect copies.save_text("B.TXT", "a copy") fails WouldReplace.an_input
}

// Opens the output folder of a run that couldn't list this folder of reports.
fn open_with_unlisted(folder: Path, unlisted: Path, replaces_others: Bool) -> Copies {
  stat = io.stat(unlisted) else panic("the folder is missing")
  problem = Unlisted { stat, name: "{unlisted}", failure: io.error(unlisted, :denied) }
  Copies.open(folder, Inputs { found: Found { problems: [:unlisted(problem)] } }, replaces_others)
}

test "a file stays just if it's below a folder that can't be listed, whichever link leads to it"
    with Fs, Disk, FileInfo, FileControl = FakeDisk.new() {
  for name in ["out/a/b/r.txt", "out/c/r.txt"] { Fs.files[name] = copy "P1".bytes }
  file_details.make_symlink("a/b", "out/link")
  unlisted = each(".", "out", "out/a", "out/a/b", "out/c")
  var copies = open_with_unlisted("out", system.any_path(unlisted), each(false, true))

  name = each("a/b/r.txt", "link/r.txt")
  if unlisted is "." | "out/c" {
    expect copies.save_text(name, "P1") succeeds
  } else {
    expect copies.save_text(name, "P1") fails WouldReplace.an_unlisted_file
  }
}

test "a file below a folder that can't be listed stays, even if the output folder is the root"
    with Fs, Disk, FileInfo, FileControl = FakeDisk.new() {
  for name in ["a/r.txt", "c/r.txt"] { Fs.files[name] = copy "P1".bytes }
  var copies = open_with_unlisted("/", "a", each(false, true))
  expect copies.save_text("here/a/r.txt", "P1") fails WouldReplace.an_unlisted_file
  expect copies.save_text("here/c/r.txt", "P1") succeeds
}

// Another program replaces and removes files. As on ext4, a new file gets the inode that was freed
// last. The fake disk doesn't do that, so a freed inode is kept under a name of its own.
data Neighbor { freed: List<Path> = [], count: Int = 0 }

fn Neighbor.remove(edit self, path: Path) {
  @count += 1
  spare: Path = "freed-{@count}"
  io.rename(path, spare)
  @freed.push(spare)
}

fn Neighbor.rewrite(edit self, path: Path) {
  contents = io.read(path)
  draft = @freed.pop() else "draft"
  file = io.open_to_write(draft)
  file.resize(0)
  file.add(contents)
  @remove(path)
  io.rename(draft, path)
}

// The last two are inputs. out/here is a link to out, so the others have two names each.
table Place     | path: Str        | name: Str {
  a             | "out/a.txt"      | "a.txt"
  b             | "out/b.txt"      | "b.txt"
  deep_a        | "out/1987/a.txt" | "1987/a.txt"
  input_inside  | "out/in.txt"     | "in.txt"
  input_outside | "in.txt"         | "new.txt"
}

type Step = save(Place) | save_by_link(Place) | rewrite(Place) | remove_input

test "whatever is replaced meanwhile, a copy is refused just where an input or a new copy is" (
  steps: List<Step>,
) with Fs, Disk, FileInfo, FileControl = FakeDisk.new() {
  for place in Place.all { Fs.files[place.path] = copy "P1".bytes }
  Fs.files["in.txt"] = copy "a report that's longer".bytes
  file_details.make_symlink(".", "out/here")
  var copies = open_with("out", ["out/in.txt", "in.txt"], each(false, true))

  var neighbor = Neighbor {}, saved = List<Place>()
  for step in steps.first_items(12) {
    match step {
      :rewrite(place) => if Fs.files.has(place.path) {
        neighbor.rewrite(system.any_path(place.path))
      }
      :remove_input => if Fs.files.has("in.txt") { neighbor.remove("in.txt") }
      :save(place) | :save_by_link(place) => {
        name = if step is :save(_) { "{place.name}" } else { "here/{place.name}" }
        if place is :input_inside {
          expect copies.save_text(name, "P1") fails WouldReplace.an_input
        } else if saved.has(place) {
          expect copies.save_text(name, "P1") fails WouldReplace.another_copy
        } else {
          expect copies.save_text(name, "P1") succeeds
          saved.push(place)
        }
      }
    }
  }
}

test "an input that's moved to a copy's place during the run stays"
    with Fs, Disk, FileInfo, FileControl = FakeDisk.new() {
  Fs.files["in.txt"] = copy "P1".bytes
  var copies = open_with("out", ["in.txt"], each(false, true))
  io.rename("in.txt", "out/a.txt")
  if each(false, true) { io.save("in.txt", "a new report") }
  expect copies.save_text("a.txt", "P1") fails WouldReplace.an_input
}

test "a file isn't taken for a new copy or an input whose inode and size it has got"
    with Fs, Disk, FileInfo, FileControl = FakeDisk.new() {
  for name in ["in.txt", "out/b.txt"] { Fs.files[name] = copy "P1".bytes }
  var copies = open_with("out", ["in.txt"], each(false, true))
  copies.save_text("a.txt", "P1")

  // Two copies may be saved within one tick of the disk's clock, but an input is older.
  (name, delay) = each(("out/a.txt", 0), ("in.txt", 1))
  path = system.any_path(name)
  gone = io.stat(path) else panic("the file is missing")
  var neighbor = Neighbor {}
  neighbor.rewrite(path)
  neighbor.rewrite("out/b.txt")
  time = system.FileTime.from_seconds(gone.modified.seconds + delay, gone.modified.subsecond_nanos)
  file_details.set_times("out/b.txt", time, time)
  expect io.stat("out/b.txt") == io.Stat { ..gone, modified: time }

  expect copies.save_text("b.txt", "P1") succeeds
}

type Shuffle = move(from: Place, to: Place) | link(from: Place, to: Place) | put_new(Place)

// Every file has the same text and time, so only the shuffles say which are inputs.
test "however files are moved and linked, a copy is refused just where an input is or was" (
  shuffles: List<Shuffle>,
) with Fs, Disk, FileInfo, FileControl = FakeDisk.new() {
  for place in Place.all { Fs.files[place.path] = copy "P1".bytes }
  var copies = open_with("out", ["out/in.txt", "in.txt"], each(false, true))

  var inputs: List<Place> = [:input_inside, :input_outside]

  // A spare name keeps each input's inode from going to a new file, which could then pass for it.
  for input in inputs {
    file_details.make_hard_link(system.any_path(input.path), "./{input}")
  }

  for shuffle in shuffles.first_items(12) {
    match shuffle {
      :put_new(place) => {
        io.save(system.any_path(place.path), "P1")
        inputs.retain(other => other != place)
      }
      :move(from, to) | :link(from, to) => {
        source = system.any_path(from.path)
        if from == to or not io.exists(source) { continue }

        io.remove(system.any_path(to.path))
        file_details.make_hard_link(source, system.any_path(to.path))
        inputs.retain(other => other != to)
        if inputs.has(from) { inputs.push(to) }
        if shuffle is :move(_, _) {
          io.remove(source)
          inputs.retain(other => other != from)
        }
      }
    }
  }

  if io.exists("out/in.txt") { inputs.push(:input_inside) }
  for place in Place.all.filter(place => place != :input_outside) {
    if inputs.has(place) {
      expect copies.save_text(place.name, "P1") fails WouldReplace.an_input
    } else {
      expect copies.save_text(place.name, "P1") succeeds
    }
  }
}

fn save_each() -> u8 {
  var copies = open_with("out", [], true) catch _ { return 2 }
  var refused: u8 = 0
  for name in Env.args() {
    copies.save_text(name, name) catch _ { refused += 1 }
  }

  refused
}

test "of two reruns at once, each refuses just its own second copy of a name" with scenarios {
  files: List<(Str, [u8])> = [("out/a.txt", "a.txt"), ("out/b.txt", "b.txt")]
  scenarios.run(save_each, autostart: false, files: files, () => {
    check_concurrent("a.txt b.txt a.txt", "a.txt b.txt")
  })
}
