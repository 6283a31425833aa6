// How a spelling may run on to the next line.
//
// A wrap is one line break, with all the spaces and tabs around it. It stands for a space inside a
// spelling, or comes directly after a slash.

spec fn are_blanks(text: [u8], from: Int, to: Int) -> Bool {
  0 <= from <= to <= text.size and every i in from..to { text[i] is ' ' | '\t' }
}

// text[from..to] is a wrap. It has text on both sides, so it's never part of a blank line.
pub spec fn is_wrap(text: [u8], from: Int, to: Int) -> Bool {
  0 < from < to < text.size
    and text[from - 1] is not ' ' | '\t' | '\r' | '\n'
    and text[to] is not ' ' | '\t' | '\r' | '\n'
    and any at in from..to {
      are_blanks(text, from, at)
        and ((text[at] is '\r' | '\n' and are_blanks(text, at + 1, to))
          or (text[at] == '\r' and text[at + 1] == '\n' and are_blanks(text, at + 2, to)))
    }
}

// A wrap may stand for spelling[from..to], which is spaces, or else nothing after a slash.
pub spec fn is_gap(spelling: [u8], from: Int, to: Int) -> Bool {
  0 < from <= to <= spelling.size
    and (from < to or spelling[from - 1] == '/')
    and every i in from..to { spelling[i] == ' ' }
}

// text[start..end] is the spelling, on one line or with wraps inside it.
pub spec fn is_written(spelling: [u8], text: [u8], start: Int, end: Int) -> Bool {
  decreases spelling.size

  if spelling.size == 0 { return 0 <= start <= text.size and end == start }
  last = spelling.size - 1
  0 <= start < end <= text.size
    and text[end - 1] == spelling[last]
    and (is_written(spelling[..last], text, start, end - 1) or any gap in 1..last + 1 {
      is_gap(spelling, gap, last) and any wrap in start..end {
        is_wrap(text, wrap, end - 1) and is_written(spelling[..gap], text, start, wrap)
      }
    })
}

// What's claimed of written spellings covers each one whose exact bytes are in the text.
pub proof fn exact_bytes_are_written(spelling: [u8], text: [u8], start: Int) {
  require appears_at(text, spelling, start)
  claim is_written(spelling, text, start, start + spelling.size)

  if spelling.size > 0 {
    exact_bytes_are_written(spelling[..spelling.size - 1], text, start)
  }
}
