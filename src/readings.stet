// Follows a text through the trie of spellings. A wrap can be read in several ways, since P 21/
// above c may be P 21/c or P 21/ c, so this follows them all.
part proofs/readings

import ./trie { Trie, root }
import ./wraps { is_gap, is_wrap, is_written, wrap_end }

// Up to `end`, the text can be read as this node's prefix.
pub data Reading { node: Int, end: Int }

// From `start` to each reading's end, the text really is its prefix.
pub spec fn are_true(readings: [Reading], trie: Trie, text: [u8], start: Int) -> Bool {
  every reading in readings {
    trie.has_node(reading.node)
      and 0 <= start < reading.end <= text.size
      and is_written(trie.prefix(reading.node), text, start, reading.end)
  }
}

// Lists every reading of the text from `start`. The caller lends the list, to save allocating one.
pub fn find(trie: Trie, text: [u8], start: Int, edit readings: List<Reading>) {
  require 0 <= start <= text.size
  claim are_true(readings, trie, text, start)
  claim every spelling: List<u8> {
    every end in start + 1..text.size + 1 {
      if is_written(spelling, text, start, end) and trie.node_of(spelling) is some(node) {
        readings.has(Reading { node, end })
      }
    }
  } by {
    none_is_missed(readings, trie, text, start, spelling, end)
  }

  readings.clear()
  read_byte(trie, text, root, start, edit readings)

  // Each reading is taken further in its turn, which adds more to the end of the list.
  var done = 0
  while done < readings.size {
    invariant are_true(readings, trie, text, start) and has_step(readings, trie, text, root, start)
    invariant every i in 0..done { has_steps(readings, trie, text, readings[i]) }

    reading = readings[done]
    read_byte(trie, text, reading.node, reading.end, edit readings)
    if wrap_end(text, reading.end) is some(next) {
      read_wrap(trie, text, proof_only(start), reading, next, edit readings)
    }

    done += 1
  }
}

fn read_byte(trie: Trie, text: [u8], node: Int, at: Int, edit readings: List<Reading>) {
  proved require trie.has_node(node) and 0 <= at <= text.size

  if at < text.size and trie.child(node, text[at]) is some(child) {
    readings.push(Reading { node: child, end: at + 1 })
  }
}

// Reads the wrap that follows `before`, and the byte at `next`, so that no reading ends in a wrap.
fn read_wrap(
  trie: Trie,
  text: [u8],
  start: ProofOnly<Int>,
  before: Reading,
  next: Int,
  edit readings: List<Reading>,
) {
  proved require are_true(readings, trie, text, start) and readings.has(before)
  proved require is_wrap(text, before.end, next)
  claim are_true(readings, trie, text, start) and (old readings).is_prefix_of(readings)
  claim has_wrap_steps(readings, trie, text, before, next)

  // A user's spelling may have several spaces in a row, and the wrap then stands for them all.
  var node = before.node
  spec var count = 0
  while trie.child(node, ' ') is some(spaced) {
    invariant count >= 0 and after_spaces(trie, before.node, count) == node
    invariant are_true(readings, trie, text, start) and (old readings).is_prefix_of(readings)
    invariant every fewer in 1..count + 1 {
      after_spaces(trie, before.node, fewer) is some(passed)
        and has_step(readings, trie, text, passed, next)
    }

    proof wrap_is_written(trie, text, start, before, next, count + 1)
    read_byte(trie, text, spaced, next, edit readings)
    node = spaced
    spec count += 1
  }

  prove every more: Size {
    if more > count { after_spaces(trie, before.node, more) is none }
  } by {
    spaces_run_out(trie, before.node, count + 1, more)
  }

  if text[before.end - 1] == '/' { read_byte(trie, text, before.node, next, edit readings) }
}
