// Returns each spelling that the text starts with, and how much of the text it takes.
fn spellings_at_start(spellings: [Text], text: Str) -> List<Text> {
  trie = Trie.of(spellings.map(spelling => copy spelling.bytes))
  var found = List<Reading>()
  find(trie, text, 0, edit found)
  found.filter_map(reading => "{spellings[try trie.spelling_at(reading.node)]}={reading.end}")
}

test "a wrap stands for a space, or follows a slash" {
  spellings: List<Text> = ["P 21", "P 21/c", "P 21 / c", "P21"]
  expect spellings_at_start(spellings, "P 21/c") == ["P 21=4", "P 21/c=6"]
  expect spellings_at_start(spellings, "P\n21/\r\n  c") == ["P 21=4", "P 21/c=10"]
  expect spellings_at_start(spellings, "P 21\n/\nc") == ["P 21=4", "P 21 / c=8"]
  expect spellings_at_start(spellings, "P 21 /\n\nc") == ["P 21=4"]
  expect spellings_at_start(spellings, "P2\n1").is_empty()
}

test "a wrap that can be read in several ways is read in each" {
  expect spellings_at_start(["a/b", "a/ b", "a/  b"], "a/\nb") == ["a/ b=4", "a/  b=4", "a/b=4"]
}

test "no reading ends in a wrap" {
  expect spellings_at_start(["a/", "a/ "], "a/\nb") == ["a/=2"]
}
