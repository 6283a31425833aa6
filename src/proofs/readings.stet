// Why `find` lists every reading, and only true ones.
part of readings

spec fn after_spaces(trie: Trie, node: Int, count: Int) -> Int? {
  claim if result is some(later) {
    trie.has_node(later)
      and trie.prefix(later) == trie.prefix(node) + repeated_byte(' ', max(count, 0))
  }

  if not trie.has_node(node) { return none }
  if count <= 0 { return node }
  trie.child(try after_spaces(trie, node, count - 1), ' ')
}

// If the byte at `at` leads on from the node, that reading is listed.
spec fn has_step(readings: [Reading], trie: Trie, text: [u8], node: Int, at: Int) -> Bool {
  if trie.has_node(node) and 0 <= at < text.size and trie.child(node, text[at]) is some(child) {
    readings.has(Reading { node: child, end: at + 1 })
  }
}

// So is each reading of the wrap, as spaces or as nothing after a slash.
spec fn has_wrap_steps(
  readings: [Reading],
  trie: Trie,
  text: [u8],
  before: Reading,
  next: Int,
) -> Bool {
  every count: Size {
    if (count > 0 or text.get(before.end - 1) == '/')
        and after_spaces(trie, before.node, count) is some(node) {
      has_step(readings, trie, text, node, next)
    }
  }
}

spec fn has_steps(readings: [Reading], trie: Trie, text: [u8], before: Reading) -> Bool {
  has_step(readings, trie, text, before.node, before.end) and every next in 0..text.size {
    if is_wrap(text, before.end, next) { has_wrap_steps(readings, trie, text, before, next) }
  }
}

proof fn spaces_run_out(trie: Trie, node: Int, count: Int, more: Int) {
  require 0 <= count <= more and after_spaces(trie, node, count) is none
  claim after_spaces(trie, node, more) is none
}

proof fn wrap_is_written(
  trie: Trie,
  text: [u8],
  start: Int,
  before: Reading,
  next: Int,
  count: Int,
) {
  require are_true([before], trie, text, start) and is_wrap(text, before.end, next) and count >= 0
  claim if (count > 0 or text[before.end - 1] == '/')
      and after_spaces(trie, before.node, count) is some(node) {
    is_written(trie.prefix(node) + [text[next]], text, start, next + 1)
  }
}

proof fn spaces_lead_on(trie: Trie, bytes: [u8], from: Int, to: Int) {
  require 0 <= from <= to <= bytes.size
  require every i in from..to { bytes[i] == ' ' }
  claim if trie.node_of(bytes[..to]) is some(last) {
    trie.node_of(bytes[..from]) is some(first) and after_spaces(trie, first, to - from) == last
  }

  if from < to { spaces_lead_on(trie, bytes, from, to - 1) }
}

// A list that has every step from each of its readings has every reading.
proof fn none_is_missed(
  readings: [Reading],
  trie: Trie,
  text: [u8],
  start: Int,
  bytes: [u8],
  end: Int,
) {
  require bytes.size <= 1 << 48 and text.size <= 1 << 48
  require has_step(readings, trie, text, root, start)
  require every reading in readings { has_steps(readings, trie, text, reading) }
  decreases bytes.size
  claim if start < end
      and is_written(bytes, text, start, end)
      and trie.node_of(bytes) is some(node) {
    readings.has(Reading { node, end })
  }

  if not (start < end and is_written(bytes, text, start, end)) { return }
  last = bytes.size - 1
  none_is_missed(readings, trie, text, start, bytes[..last], end - 1)
  prove every gap in 1..last + 1 {
    every wrap in start..end {
      if is_gap(bytes, gap, last)
          and is_wrap(text, wrap, end - 1)
          and is_written(bytes[..gap], text, start, wrap)
          and trie.node_of(bytes) is some(node) {
        readings.has(Reading { node, end })
      }
    }
  } by {
    none_is_missed(readings, trie, text, start, bytes[..gap], wrap)
    spaces_lead_on(trie, bytes, gap, last)
  }
}
