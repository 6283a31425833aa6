// The pieces of a report's prose that the rules on samples are made of. They all work on *plain
// text*, which is normalized, and has an LF for each line break.
part proofs/prose

import unicode
import ./boundary { can_end_word, can_start_word, char_ending_at }
import ./encodings
import ./whitespace { blanks, unify_line_breaks }

pub spec fn with_line_feeds(report: [u8]) -> [u8] {
  report.replace("\r\n", "\n").replace("\r", "\n")
}

pub fn plain_text(report: [u8]) -> Text {
  claim result.bytes == encodings.normalized(with_line_feeds(report))

  encodings.normalize(unify_line_breaks(report))
}

// `at` is inside a word or a character.
pub fn splits_word(text: [u8], at: Int) -> Bool {
  require 0 <= at <= text.size

  not can_start_word(text, at) and not can_end_word(text, at)
}

pub fn starts_word(text: [u8], at: Int) -> Bool {
  require 0 <= at <= text.size

  can_start_word(text, at) and not can_end_word(text, at)
}

// The phrase is at `start`, in either case of A to Z, and has no part of a longer word.
pub fn has_phrase_at(text: [u8], start: Int, phrase: [u8]) -> Bool {
  text.slice(start, start + phrase.size) is some(found)
    and found.equals_no_case_ascii(phrase)
    and not splits_word(text, start)
    and not splits_word(text, start + phrase.size)
}

// A *gap* is any spaces and tabs, or none, with at most one line break.
// Returns the end of the longest one that starts here.
pub fn gap_end(text: [u8], start: Int) -> Int {
  require 0 <= start <= text.size

  at = text.skip(start, blanks)
  if text.get(at) == '\n' { text.skip(at + 1, blanks) } else { at }
}

// Returns the start of the longest gap that ends here.
pub fn gap_start(text: [u8], end: Int) -> Int {
  require 0 <= end <= text.size

  at = blanks_start(text, end)
  if text.get(at - 1) == '\n' { blanks_start(text, at - 1) } else { at }
}

fn blanks_start(text: [u8], end: Int) -> Int {
  var at = end
  while at > 0 and blanks.has(text[at - 1]) { at -= 1 }
  at
}

// The byte at `at` is the line break above a blank line.
pub fn is_above_blank_line(text: [u8], at: Int) -> Bool {
  text.get(at) == '\n' and text.get(text.skip(at + 1, blanks)) == '\n'
}

// The byte at `at` is a full stop that ends a sentence.
pub fn ends_sentence(text: [u8], at: Int) -> Bool {
  text.get(at) == '.'
    and text.get(at + 1) is some(' ' | '\t' | '\n')
    and follows_letter(text, at)
    and not has_phrase_at(text, at - 2, "No.")
}

// A letter's combining marks are part of it.
fn follows_letter(text: [u8], end: Int) -> Bool {
  var at = end
  while at > 0 {
    c = char_ending_at(text, at)
    if unicode.category(c) is not :nonspacing_mark | :spacing_mark | :enclosing_mark {
      return unicode.is_letter(c)
    }

    at -= c.utf8_size()
  }

  false
}

expect plain_text("a\r\nb\rc\n\r\u{a0}d") == "a\nb\nc\n\n d"

test has_phrase_at {
  "a BAR.", 2, "bar" => true
  "barium", 0, "bar" => false
  "baré", 0, "bar"   => false
  "mbar", 1, "bar"   => false
  "_bar_", 1, "bar"  => true
  "no.14", 0, "No."  => true
  "É", 0, "é"        => false
  "ba", 0, "bar"     => false
}
