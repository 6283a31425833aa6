import system { FakeDisk }
import server/scenarios { check_all_or_nothing }

// This stands in for main, which would build its searcher again for every fault that's tried.
fn save_one_copy() -> u8 {
  var copies = Copies.open("out", ["a.txt"]) catch _ { return 1 }
  copies.save("a.txt", "the new copy") catch _ { return 1 }
  0
}

test "whatever fails, a copy is the old one or the new one" with scenarios {
  files: List<(Str, [u8])> = [("a.txt", "the report"), ("out/a.txt", "the old copy")]
  scenarios.run(save_one_copy, autostart: false, files: files, () => check_all_or_nothing(""))
}

// The second a.txt would replace the copy of the first, and the copy of out/b.txt would replace it.
test "whichever call fails, no input or saved copy is replaced"
    with Fs, Disk, FileInfo, FileControl = FakeDisk.new() {
  for name in ["a.txt", "1987/a.txt", "out/b.txt"] { Fs.files[name] = copy "a report".bytes }
  good_calls = each(0..=100)
  Fs.failing_calls = [good_calls]

  var copies = Copies.open("out", ["a.txt", "1987/a.txt", "out/b.txt"]) catch _ { return }
  is_saved = {
    copies.save("a.txt", "the first copy")
    true
  } catch _ {
    false
  }

  _ = copies.save("1987/a.txt", "the second copy") catch _ {}
  _ = copies.save("out/b.txt", "the third copy") catch _ {}

  expect Fs.files.get("out/b.txt")?.utf8() == "a report"
  if is_saved { expect Fs.files.get("out/a.txt")?.utf8() == "the first copy" }

  // By the last run, every call has had its turn to fail.
  if good_calls == 100 { expect not Fs.failing_calls.is_empty() }
}

test "after an input's look-up fails, new copies are saved but no file is replaced"
    with Fs, Disk, FileInfo, FileControl = FakeDisk.new() {
  Fs.files["out/old.txt"] = copy "an old copy".bytes
  var copies = Copies.open("out", [])
  Fs.failing_calls = [0]
  copies.protect(look_up("a.txt"), :an_input)

  expect copies.save("old.txt", "a new copy") fails WouldReplace.an_unknown_file
  expect copies.save("new.txt", "a new copy") succeeds
}

test "an input that's missing doesn't stop an old copy from being replaced"
    with Fs, Disk, FileInfo, FileControl = FakeDisk.new() {
  Fs.files["out/a.txt"] = []
  var copies = Copies.open("out", ["gone.txt"])
  expect copies.save("a.txt", "a new copy") succeeds
}

test "an input that's out of reach could be any file, so none is replaced"
    with Fs, Disk, FileInfo, FileControl = FakeDisk.new() {
  for name in ["secret.txt", "out/a.txt"] { Fs.files[name] = [] }
  Fs.denied = ["secret.txt"]
  var copies = Copies.open("out", ["secret.txt"])
  expect copies.save("a.txt", "a new copy") fails WouldReplace.an_unknown_file
  expect copies.save("new.txt", "a new copy") succeeds
}

test "on a disk that ignores case, a name in capitals is the same file"
    with Fs, Disk, FileInfo, FileControl = FakeDisk.new() {
  Fs.ignores_case = true
  Fs.files["out/b.txt"] = []
  var copies = Copies.open("out", ["out/b.txt"])
  copies.save("a.txt", "a copy")
  expect copies.save("A.TXT", "a copy") fails WouldReplace.another_copy
  expect copies.save("B.TXT", "a copy") fails WouldReplace.an_input
}
