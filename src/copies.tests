import server/scenarios { check_all_or_nothing }

// This stands in for main, which would build its searcher again for every fault that's tried.
fn save_one_copy() -> u8 {
  var copies = Copies.open("out", ["a.txt"]) catch _ { return 1 }
  copies.save("a.txt", "the new copy") catch _ { return 1 }
  0
}

test "whatever fails, a copy is the old one or the new one" with scenarios {
  files: List<(Str, [u8])> = [("a.txt", "the report"), ("out/a.txt", "the old copy")]
  scenarios.run(save_one_copy, autostart: false, files: files, () => check_all_or_nothing(""))
}
