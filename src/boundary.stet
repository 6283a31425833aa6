// Word boundaries. A report is read as UTF-8, and any byte that isn't UTF-8 is read as Latin-1.
import unicode

// Letters and digits of any script count, and so do subscripts and the marks that sit on a letter.
fn is_word_char(c: Char) -> Bool { unicode.category(c).label[0] is 'L' | 'M' | 'N' }

fn char_starting_at(text: [u8], start: Int) -> Char {
  require 0 <= start < text.size

  if text.decode_char(start) is some((c, _)) { c } else { Char(text[start]) }
}

fn char_ending_at(text: [u8], end: Int) -> Char {
  require 0 < end <= text.size

  for size in 1..=4 {
    if text.decode_char(end - size) is some((c, actual_size)) and actual_size == size { return c }
  }

  Char(text[end - 1])
}

// Returns true if no letter or digit comes just before `start`.
pub fn can_start_word(text: [u8], start: Int) -> Bool {
  require 0 <= start <= text.size
  claim if result and start > 0 { not is_ascii_letter_or_digit(text[start - 1]) }

  start == 0 or not is_word_char(char_ending_at(text, start))
}

// Returns true if no letter or digit comes at `end`.
pub fn can_end_word(text: [u8], end: Int) -> Bool {
  require 0 <= end <= text.size
  claim if result and end < text.size { not is_ascii_letter_or_digit(text[end]) }

  end == text.size or not is_word_char(char_starting_at(text, end))
}

pub spec fn is_ascii_letter_or_digit(byte: u8) -> Bool { byte is 'a'..='z' | 'A'..='Z' | '0'..='9' }

test "letters and digits of any script join a word" {
  text = each("a", "Z", "0", "é", "e\u{301}", "α", "結", "₁", "²", "٣", "𝑥")
  expect not can_start_word(text, text.size) and not can_end_word(text, 0)
}

test "a mark joins the word before it" { expect not can_end_word("1\u{304}", 1) }

test "spaces, punctuation and symbols don't join a word" {
  text = each("", " ", "\n", "_", "/", "-", "(", "\u{a0}", "°", "—", "“", "\u{feff}", "🧪")
  expect can_start_word(text, text.size) and can_end_word(text, 0)
}

test "a byte that isn't UTF-8 is Latin-1" {
  e_acute: [u8; 1] = [0xe9]
  degree: [u8; 1] = [0xb0]
  expect not can_start_word(e_acute, 1) and not can_end_word(e_acute, 0)
  expect can_start_word(degree, 1) and can_end_word(degree, 0)
}
