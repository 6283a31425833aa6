// Word boundaries. A report is read as UTF-8, and any byte that isn't UTF-8 is read as Latin-1.
part proofs/boundary

import unicode

// Letters and digits of any script count, and so do subscripts and the marks that sit on a letter.
pub spec fn joins_word(c: Char) -> Bool {
  unicode.category(c) is :uppercase_letter | :lowercase_letter | :titlecase_letter
    | :modifier_letter | :other_letter | :decimal_number | :letter_number | :other_number
    | :nonspacing_mark | :spacing_mark | :enclosing_mark
}

spec fn utf8_starts_at(text: [u8], c: Char, start: Int) -> Bool {
  appears_at(text, utf8_of(Int(c)), start)
}

spec fn utf8_ends_at(text: [u8], c: Char, end: Int) -> Bool {
  utf8_starts_at(text, c, end - utf8_of(Int(c)).size)
}

// A letter or digit comes just before `at`, in UTF-8, or else in Latin-1.
pub spec fn is_joined_before(text: [u8], at: Int) -> Bool {
  opaque

  0 < at <= text.size
    and if any c: Char { utf8_ends_at(text, c, at) } {
      any c: Char { utf8_ends_at(text, c, at) and joins_word(c) }
    } else {
      joins_word(Char(text[at - 1]))
    }
}

// A letter or digit comes at `at`, in UTF-8, or else in Latin-1.
pub spec fn is_joined_after(text: [u8], at: Int) -> Bool {
  opaque

  0 <= at < text.size
    and if any c: Char { utf8_starts_at(text, c, at) } {
      any c: Char { utf8_starts_at(text, c, at) and joins_word(c) }
    } else {
      joins_word(Char(text[at]))
    }
}

// `at` is between two bytes of one UTF-8 character.
pub spec fn is_inside_char(text: [u8], at: Int) -> Bool {
  opaque

  any start in at - 3..at {
    any c: Char {
      utf8_starts_at(text, c, start) and at < start + utf8_of(Int(c)).size
    }
  }
}

fn splits_char(text: [u8], at: Int) -> Bool {
  require 0 <= at <= text.size
  claim result == is_inside_char(text, at)
  claim if result {
    0 < at < text.size and text[at - 1] >= 128 and text[at] >= 128
  }

  if text.get(at) is not some(0x80..=0xbf) { return false }
  for start in at - 3..at {
    if text.decode_char(start) is some((c, size)) and at < start + size {
      prove utf8_starts_at(text, c, start) and size == utf8_of(Int(c)).size
      return true
    }
  }

  false
}

fn is_word_char(c: Char) -> Bool {
  claim result == joins_word(c)

  unicode.category(c).label[0] is 'L' | 'M' | 'N'
}

proof fn utf8_decodes(text: [u8], c: Char, start: Int) {
  claim if utf8_starts_at(text, c, start) {
    text.decode_char(start) is some((found, size)) and found == c and size == utf8_of(Int(c)).size
  }
}

fn char_starting_at(text: [u8], start: Int) -> Char {
  require 0 <= start < text.size
  claim every c: Char {
    if utf8_starts_at(text, c, start) { result == c }
  }

  claim utf8_starts_at(text, result, start) or result == Char(text[start])

  if text.decode_char(start) is some((c, _)) { c } else { Char(text[start]) }
}

pub fn char_ending_at(text: [u8], end: Int) -> Char {
  require 0 < end <= text.size
  claim every c: Char {
    if utf8_ends_at(text, c, end) { result == c }
  } by {
    // Without this, the proof takes a long search.
    utf8_decodes(text, c, end - utf8_of(Int(c)).size)
  }

  claim utf8_ends_at(text, result, end) or result == Char(text[end - 1])

  for size in 1..=4 {
    if text.decode_char(end - size) is some((c, actual_size)) and actual_size == size { return c }
  }

  Char(text[end - 1])
}

// Returns true if `start` is between characters, and no letter or digit comes just before it.
pub fn can_start_word(text: [u8], start: Int) -> Bool {
  require 0 <= start <= text.size
  claim result == not (is_joined_before(text, start) or is_inside_char(text, start))
  claim if start > 0 and text[start - 1] < 128 {
    result == not is_ascii_letter_or_digit(text[start - 1])
  }

  start == 0 or not (is_word_char(char_ending_at(text, start)) or splits_char(text, start))
}

// Returns true if `end` is between characters, and no letter or digit comes at it.
pub fn can_end_word(text: [u8], end: Int) -> Bool {
  require 0 <= end <= text.size
  claim result == not (is_joined_after(text, end) or is_inside_char(text, end))
  claim if end < text.size and text[end] < 128 { result == not is_ascii_letter_or_digit(text[end]) }

  end == text.size or not (is_word_char(char_starting_at(text, end)) or splits_char(text, end))
}

spec fn is_ascii_letter_or_digit(byte: u8) -> Bool { byte is 'a'..='z' | 'A'..='Z' | '0'..='9' }

test "letters and digits of any script join a word" {
  text = each("a", "Z", "0", "é", "e\u{301}", "α", "結", "₁", "²", "٣", "𝑥")
  expect not can_start_word(text, text.size) and not can_end_word(text, 0)
}

test "a mark joins the word before it" { expect not can_end_word("1\u{304}", 1) }

test "spaces, punctuation and symbols don't join a word" {
  text = each("", " ", "\n", "_", "/", "-", "(", "\u{a0}", "°", "—", "“", "\u{feff}", "🧪")
  expect can_start_word(text, text.size) and can_end_word(text, 0)
}

test "no word starts or ends inside a character" {
  text = each("°", "—", "↯", "🧪")
  for at in 1..text.size {
    expect not can_start_word(text, at) and not can_end_word(text, at)
  }
}

test "a byte that isn't UTF-8 is Latin-1" {
  e_acute: [u8; 1] = [0xe9]
  degree: [u8; 1] = [0xb0]
  expect not can_start_word(e_acute, 1) and not can_end_word(e_acute, 0)
  expect can_start_word(degree, 1) and can_end_word(degree, 0)
}

test "Latin-1's letters and digits join a word, and its other characters don't" {
  for number in 0x80..=0xff {
    joins = number is 0xaa | 0xb2 | 0xb3 | 0xb5 | 0xb9 | 0xba | 0xbc..=0xbe
      or (number >= 0xc0 and number is not 0xd7 | 0xf7)
    for text in [concat([[u8(number)]]), concat(["{Char(u8(number))}"])] {
      expect can_start_word(text, text.size) == not joins and can_end_word(text, 0) == not joins
    }
  }
}
