// How a spelling may run on to the next line.
//
// A wrap is one line break, with all the spaces and tabs around it. It stands for a space inside a
// spelling, or comes directly after a slash.
import ./whitespace { blanks }

fn is_whitespace(byte: u8) -> Bool { byte is ' ' | '\t' | '\r' | '\n' }

// If a wrap starts at `from`, returns where it ends.
pub inline fn wrap_end(text: [u8], from: Int) -> Int? {
  require 0 <= from <= text.size
  claim if result is some(to) { is_wrap(text, from, to) }
  claim every to in from..text.size {
    if is_wrap(text, from, to) { result == to }
  }

  is_word_end =
    0 < from < text.size and is_whitespace(text[from]) and not is_whitespace(text[from - 1])
  if not is_word_end { return none }

  line_end = text.skip(from, blanks)
  if text.get(line_end) is not some('\r' | '\n') { return none }
  break_size = if text[line_end..].starts_with("\r\n") { 2 } else { 1 }
  to = text.skip(line_end + break_size, blanks)
  if to == text.size or is_whitespace(text[to]) { none } else { to }
}

spec fn are_blanks(text: [u8], from: Int, to: Int) -> Bool {
  0 <= from <= to <= text.size and every i in from..to { text[i] is ' ' | '\t' }
}

// text[from..to] is a wrap. It has text on both sides, so it's never part of a blank line.
pub spec fn is_wrap(text: [u8], from: Int, to: Int) -> Bool {
  0 < from < to < text.size
    and text[from - 1] is not ' ' | '\t' | '\r' | '\n'
    and text[to] is not ' ' | '\t' | '\r' | '\n'
    and any at in from..to {
      are_blanks(text, from, at)
        and ((text[at] is '\r' | '\n' and are_blanks(text, at + 1, to))
          or (text[at] == '\r' and text[at + 1] == '\n' and are_blanks(text, at + 2, to)))
    }
}

// A wrap may stand for spelling[from..to], which is spaces, or else nothing after a slash.
pub spec fn is_gap(spelling: [u8], from: Int, to: Int) -> Bool {
  0 < from <= to <= spelling.size
    and (from < to or spelling[from - 1] == '/')
    and every i in from..to { spelling[i] == ' ' }
}

// text[start..end] is the spelling, on one line or with wraps inside it.
pub spec fn is_written(spelling: [u8], text: [u8], start: Int, end: Int) -> Bool {
  decreases spelling.size

  if spelling.size == 0 { return 0 <= start <= text.size and end == start }
  last = spelling.size - 1
  0 <= start < end <= text.size
    and text[end - 1] == spelling[last]
    and (is_written(spelling[..last], text, start, end - 1) or any gap in 1..last + 1 {
      is_gap(spelling, gap, last) and any wrap in start..end {
        is_wrap(text, wrap, end - 1) and is_written(spelling[..gap], text, start, wrap)
      }
    })
}

// What's claimed of written spellings covers each one whose exact bytes are in the text.
pub proof fn exact_bytes_are_written(spelling: [u8], text: [u8], start: Int) {
  require appears_at(text, spelling, start)
  claim is_written(spelling, text, start, start + spelling.size)

  if spelling.size > 0 {
    exact_bytes_are_written(spelling[..spelling.size - 1], text, start)
  }
}

// On one line, a spelling is written only by its exact bytes. So no other spelling fits there.
pub proof fn one_line_is_exact(spelling: [u8], text: [u8], start: Int, end: Int) {
  require is_written(spelling, text, start, end)
  require every i in start..end { text[i] is not '\r' | '\n' }
  claim text[start..end] == spelling

  if spelling.size > 0 {
    one_line_is_exact(spelling[..spelling.size - 1], text, start, end - 1)
  }
}

spec fn without_whitespace(bytes: [u8]) -> [u8] {
  bytes.filter(byte => byte is not ' ' | '\t' | '\r' | '\n')
}

// However a spelling is wrapped, only its whitespace differs.
pub proof fn only_whitespace_differs(spelling: [u8], text: [u8], start: Int, end: Int) {
  decreases spelling.size
  claim if is_written(spelling, text, start, end) {
    without_whitespace(text[start..end]) == without_whitespace(spelling)
  }

  if spelling.size == 0 or not is_written(spelling, text, start, end) { return }
  last = spelling.size - 1
  only_whitespace_differs(spelling[..last], text, start, end - 1)
  prove every gap in 1..last + 1 {
    every wrap in start..end {
      if is_gap(spelling, gap, last)
          and is_wrap(text, wrap, end - 1)
          and is_written(spelling[..gap], text, start, wrap) {
        without_whitespace(text[start..end]) == without_whitespace(spelling)
      }
    }
  } by {
    only_whitespace_differs(spelling[..gap], text, start, wrap)
    whitespace_vanishes(spelling, 0, gap, last)
    whitespace_vanishes(text, start, wrap, end - 1)
  }
}

proof fn whitespace_vanishes(bytes: [u8], start: Int, from: Int, to: Int) {
  require 0 <= start <= from <= to < bytes.size
  require every i in from..to { bytes[i] is ' ' | '\t' | '\r' | '\n' }
  claim without_whitespace(bytes[start..to + 1])
    == without_whitespace(bytes[start..from]) + without_whitespace([bytes[to]])
}

pub proof fn first_byte_is_written(spelling: [u8], text: [u8], start: Int, end: Int) {
  decreases spelling.size
  claim if start < end and is_written(spelling, text, start, end) {
    spelling.size > 0 and text[start] == spelling[0]
  }

  if spelling.size > 0 {
    prove every size in 0..spelling.size {
      every at in start + 1..end {
        if is_written(spelling[..size], text, start, at) { text.get(start) == spelling[0] }
      }
    } by {
      first_byte_is_written(spelling[..size], text, start, at)
    }
  }
}

test "a wrap is one line break, with any spaces and tabs around it" {
  wrap = each("", " ", "\t  ") + each("\n", "\r\n", "\r") + each("", "\t", "  \t ")
  expect wrap_end("P{wrap}21", 1) == 1 + wrap.size
}

test "a gap within a line, a blank line or the end of the text isn't a wrap" {
  gap = each("", " ", "  ", "\t", "\n\n", "\n \n", "\r\r", "\n\r", "\r\n\t\r\n")
  expect wrap_end("P{gap}21", 1) is none
  expect wrap_end("P \n ", 1) is none
}
