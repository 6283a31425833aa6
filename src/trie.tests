fn Trie.look_up(self, word: Str) -> Int? {
  var node = root
  for byte in word.bytes { node = try @child(node, byte) }
  @spelling_at(node)
}

test "a spelling is found, whether or not it starts another, and a mere prefix isn't" {
  trie = Trie.of(["P 21/c", "P 2", "P 21/c 1 1", "P2₁"].map(word => copy word.bytes))
  expect ["P 21/c", "P 2", "P 21/c 1 1", "P2₁"].map(word => trie.look_up(word)) == [0, 1, 2, 3]
  expect trie.look_up(each("", "P", "P 21", "P 21/n", "P2₂", "C 2")) is none
}
