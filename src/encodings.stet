// A report and its name are read as UTF-8, and any byte that isn't UTF-8 is read as Latin-1.
//
// Symbols are looked for in *normalized* text, which is all UTF-8. It has a plain space for each
// no-break space, and a dash for each lone 0x96, which is how Windows writes one.
part proofs/encodings

import ./boundary { is_inside_char, is_joined_after, is_joined_before, joins_word }

const ascii = ascii_set_where(_ => true)

// Returns the character that starts at `at`, and how many bytes it takes.
fn char_at(bytes: [u8], at: Int) -> (Char, Size) {
  require 0 <= at < bytes.size

  bytes.decode_char(at) else (Char(bytes[at]), 1)
}

pub fn decode(bytes: [u8]) -> Text {
  var text = "", at = 0
  while at < bytes.size {
    (c, size) = char_at(bytes, at)
    text.push_char(c)
    at += size
  }

  text
}

// How many bytes the character at `at` takes.
spec fn stored_size(bytes: [u8], at: Int) -> Int {
  if 0 <= at < bytes.size and utf8_whole(bytes, at) { utf8_width(bytes[at]) } else { 1 }
}

// What the character at `at` counts as, in UTF-8.
spec fn normalized_char(bytes: [u8], at: Int) -> [u8] {
  opaque

  if not 0 <= at < bytes.size { return [] }
  if bytes[at] == 0xa0 or appears_at(bytes, "\u{a0}".bytes, at) { return " ".bytes }
  if bytes[at] == 0x96 { return "–".bytes }
  if utf8_whole(bytes, at) { bytes[at..at + utf8_width(bytes[at])] } else { utf8_of(bytes[at]) }
}

pub spec fn normalized(bytes: [u8]) -> [u8] {
  decreases bytes.size

  if bytes.size == 0 { return [] }
  normalized_char(bytes, 0) + normalized(bytes[stored_size(bytes, 0)..])
}

fn normalized_char_at(bytes: [u8], at: Int) -> (Char, Size) {
  require 0 <= at < bytes.size
  claim utf8_of(Int(result.0)) == normalized_char(bytes, at) and result.1 == stored_size(bytes, at)

  match char_at(bytes, at) {
    ('\u{a0}', size) => (' ', size)
    ('\u{96}', 1) => ('–', 1)
    (c, size) => (c, size)
  }
}

pub fn normalize(bytes: [u8]) -> Text {
  claim result.bytes == normalized(bytes)

  var text = "", at = 0
  while at < bytes.size {
    if bytes[at] < 128 {
      end = bytes.skip(at, ascii)  // Taking ASCII a run at a time is several times as fast.
      proof ascii_is_kept(bytes[at..], end - at)
      text.add(bytes[at..end].utf8() else panic("ASCII is UTF-8"))
      at = end
    } else {
      (c, size) = normalized_char_at(bytes, at)
      proof starts_with_its_char(bytes, at)
      text.push_char(c)
      at += size
    }
  }

  text
}

pub fn is_normalized(bytes: [u8]) -> Bool {
  claim if result { normalized(bytes) == bytes } by { plain_utf8_is_kept(bytes) }
  claim every at in 0..bytes.size + 1 {
    if result and not is_inside_char(bytes, at) { is_same_place(bytes, at, at) }
  } by {
    plain_places_are_kept(bytes, at)
  }

  bytes.utf8() is not none and not bytes.contains("\u{a0}")
}

// The bytes are UTF-8, apart from any no-break spaces and dashes of one byte.
pub spec fn is_nearly_utf8(bytes: [u8]) -> Bool {
  every at in 0..bytes.size {
    utf8_whole(bytes, at) or is_inside_char(bytes, at) or bytes[at] is 0x96 | 0xa0
  }
}

// Returns none if the bytes have any other Latin-1 character.
pub fn normalize_utf8(bytes: [u8]) -> Text? {
  claim (result is not none) == is_nearly_utf8(bytes)
  claim if result is some(text) { text.bytes == normalized(bytes) }

  var at = 0
  while at < bytes.size {
    // The bytes that have been passed are nearly UTF-8.
    invariant every i in 0..at {
      utf8_whole(bytes, i) or is_inside_char(bytes, i) or bytes[i] is 0x96 | 0xa0
    }

    proof char_is_passed(bytes, at)
    at += bytes.decode_char(at)?.1 else if bytes[at] is 0x96 | 0xa0 { 1 } else { return none }
  }

  normalize(bytes)
}

// A position in a report, and the same one in its normalized text.
pub data Place { in_report: Int = 0, in_text: Int = 0 }

pub spec fn is_same_place(report: [u8], in_report: Int, in_text: Int) -> Bool {
  0 <= in_report <= report.size
    and not is_inside_char(report, in_report)
    and normalized(report[..in_report]).size == in_text
}

// Moves on to this position in the normalized text, and returns where that is in the report.
pub fn Place.advance(edit self, report: [u8], to: Int) -> Int {
  proved require is_same_place(report, @in_report, @in_text)
  proved require @in_text <= to <= normalized(report).size
  proved require not is_inside_char(normalized(report), to)
  claim is_same_place(report, result, to) and result >= old @in_report
  claim @in_report == result and @in_text == to

  while @in_text < to {
    invariant is_same_place(report, @in_report, @in_text) and @in_text <= to

    if report[@in_report] < 128 {
      run = report[@in_report..].first_items(to - @in_text).skip(0, ascii)
      proof ascii_is_passed(report, @in_report, run)
      @in_report += run
      @in_text += run
    } else {
      (c, size) = normalized_char_at(report, @in_report)
      proof char_is_passed(report, @in_report)
      @in_report += size
      @in_text += c.utf8_size()
    }
  }

  @in_report
}

// A letter or digit touches a place in a report just if one does in its normalized text.
pub proof fn boundaries_are_kept(report: [u8], in_report: Int, in_text: Int) {
  require is_same_place(report, in_report, in_text) and report.size <= 1 << 48
  claim is_joined_before(report, in_report) == is_joined_before(normalized(report), in_text)
  claim is_joined_after(report, in_report) == is_joined_after(normalized(report), in_text)

  if in_report < report.size { char_is_passed(report, in_report) }
  if in_report > 0 {
    start = start_of_char(report, in_report - 1)
    char_is_passed(report, start)
  }
}

// UTF-16 may have no byte-order mark. But in either order, its ASCII has a NUL in every other byte.
pub fn looks_like_utf_16(report: [u8]) -> Bool {
  if report.be16(0) is some(0xfffe | 0xfeff) { return true }

  first_nul = report.find(0) else return false
  for at in first_nul..report.size - 2 {
    if report[at] == 0 and report[at + 1] != 0 and report[at + 2] == 0 { return true }
  }

  false
}
