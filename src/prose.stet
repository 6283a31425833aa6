// The pieces of a report's prose that the rules on samples are made of. They all work on *plain
// text*, which is normalized, and has an LF for each line break.
import ./boundary { can_end_word, can_start_word }
import ./encodings

pub const blanks = ascii_set(" \t")

pub fn plain_text(report: [u8]) -> Text {
  encodings.normalize(report.replace("\r\n", "\n").replace("\r", "\n"))
}

// `at` is inside a word or a character.
pub fn splits_word(text: [u8], at: Int) -> Bool {
  require 0 <= at <= text.size

  not can_start_word(text, at) and not can_end_word(text, at)
}

// The phrase is at `start`, in either case of A to Z, and has no part of a longer word.
pub fn has_phrase_at(text: [u8], start: Int, phrase: [u8]) -> Bool {
  text.slice(start, start + phrase.size) is some(found)
    and found.equals_no_case_ascii(phrase)
    and not splits_word(text, start)
    and not splits_word(text, start + phrase.size)
}

expect plain_text("a\r\nb\rc\n\r\u{a0}d") == "a\nb\nc\n\n d"

test has_phrase_at {
  "a BAR.", 2, "bar" => true
  "barium", 0, "bar" => false
  "baré", 0, "bar"   => false
  "mbar", 1, "bar"   => false
  "_bar_", 1, "bar"  => true
  "no.14", 0, "No."  => true
  "É", 0, "é"        => false
  "ba", 0, "bar"     => false
}
