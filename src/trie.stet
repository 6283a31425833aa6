// A set of spellings that can be matched a byte at a time. Each node stands for a prefix of one.

pub const root = 0

data Edge { byte: u8, child: Int }
data Node { edges: List<Edge> = [], spelling: Int? = none }

pub type Trie { nodes: List<Node>, prefixes: ProofOnly<List<List<u8>>> }
  claim @prefixes.size == @nodes.size and @nodes.size > root and @prefixes[root].size == 0
  claim every parent in 0..@nodes.size {
    every edge in @nodes[parent].edges {
      root < edge.child < @nodes.size and @prefixes[edge.child] == @prefixes[parent] + [edge.byte]
    }
  }

pub spec fn Trie.has_node(self, node: Int) -> Bool { 0 <= node < @nodes.size }

pub spec fn Trie.prefix(self, node: Int) -> [u8] {
  if @has_node(node) { @prefixes[node] } else { [] }
}

// The node that these bytes lead to from the root.
pub spec fn Trie.node_of(self, bytes: [u8]) -> Int? {
  claim if result is some(node) { @has_node(node) and @prefix(node) == bytes }

  last = bytes.last() else return root
  @child(try @node_of(bytes[..bytes.size - 1]), last)
}

// Each of these spellings ends at a node, and no other does.
pub spec fn Trie.holds(self, spellings: [List<u8>]) -> Bool {
  (every spelling in spellings {
    @node_of(spelling) is some(node) and @spelling_at(node) is not none
  })
    and every node in 0..@nodes.size {
      if @spelling_at(node) is some(index) {
        0 <= index < spellings.size and spellings[index] == @prefix(node)
      }
    }
}

pub fn Trie.child(self, node: Int, byte: u8) -> Int? {
  proved require @has_node(node)
  claim if result is some(child) {
    @has_node(child) and @prefix(child) == @prefix(node) + [byte]
  }

  @nodes[node].edges.first_where(edge => edge.byte == byte)?.child
}

// Returns the index of the spelling that ends at this node.
pub fn Trie.spelling_at(self, node: Int) -> Int? {
  proved require @has_node(node)

  @nodes[node].spelling
}

pub fn Trie.of(spellings: [List<u8>]) -> Trie {
  claim result.holds(spellings)

  var trie = Trie { nodes: [Node {}], prefixes: proof_only([[]]) }
  for index, spelling in spellings {
    invariant trie.holds(spellings[..index])

    node = trie.add_path(spelling)
    spec between = trie
    trie.nodes[node].spelling = index
    proof paths_are_kept(between, trie, spelling)
  }

  trie
}

// Adds any nodes that the bytes need, and returns the last.
fn Trie.add_path(edit self, bytes: [u8]) -> Int {
  claim @node_of(bytes) == result
  claim @has_edges_of(old self) and @has_spellings_of(old self)

  var node = root
  for at, byte in bytes {
    invariant @node_of(bytes[..at]) == node

    spec before = self
    node = @child(node, byte) else @add_child(node, byte)
    proof paths_are_kept(before, self, bytes[..at])
  }

  node
}

fn Trie.add_child(edit self, parent: Int, byte: u8) -> Int {
  proved require @has_node(parent) and @child(parent, byte) is none
  claim @has_edges_of(old self) and @has_spellings_of(old self)
  claim @child(parent, byte) == result

  child = @nodes.size
  @nodes.push(Node {})
  @nodes[parent].edges.push(Edge { byte, child })
  @prefixes = proof_only(@prefixes + [@prefixes[parent] + [byte]])
  child
}

// Adding to a trie keeps its edges, and so the path of each spelling that it had.
spec fn Trie.has_edges_of(self, earlier: Trie) -> Bool {
  earlier.nodes.size <= @nodes.size and every node in 0..earlier.nodes.size {
    @prefix(node) == earlier.prefix(node) and every byte: u8 {
      if earlier.child(node, byte) is some(child) { @child(node, byte) == child }
    }
  }
}

spec fn Trie.has_spellings_of(self, earlier: Trie) -> Bool {
  every node in 0..@nodes.size {
    @spelling_at(node) == if earlier.has_node(node) { earlier.spelling_at(node) } else { none }
  }
}

proof fn paths_are_kept(earlier: Trie, later: Trie, bytes: [u8]) {
  require later.has_edges_of(earlier)
  claim if earlier.node_of(bytes) is some(node) { later.node_of(bytes) == node }
}
