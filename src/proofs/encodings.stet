// Why a place in a report can be followed into its normalized text, a character at a time.
part of encodings

proof fn starts_with_its_char(bytes: [u8], at: Int) {
  require 0 <= at < bytes.size
  claim normalized(bytes[at..])
    == normalized_char(bytes, at) + normalized(bytes[at + stored_size(bytes, at)..])
}

proof fn ascii_is_kept(bytes: [u8], count: Int) {
  require 0 <= count <= bytes.size and every i in 0..count { bytes[i] < 128 }
  decreases count
  claim normalized(bytes) == bytes[..count] + normalized(bytes[count..])

  if count > 0 { ascii_is_kept(bytes[1..], count - 1) }
}

proof fn splits_between_chars(bytes: [u8], at: Int) {
  require 0 <= at <= bytes.size and not is_inside_char(bytes, at)
  decreases at
  claim normalized(bytes) == normalized(bytes[..at]) + normalized(bytes[at..])

  if at > 0 {
    size = stored_size(bytes, 0)
    boundary.inside_by_bytes(bytes, at)
    splits_between_chars(bytes[size..], at - size)
  }
}

proof fn ascii_is_passed(bytes: [u8], at: Int, count: Int) {
  require 0 <= at <= at + count <= bytes.size and not is_inside_char(bytes, at)
  require every i in at..at + count { bytes[i] < 128 }
  claim is_same_place(bytes, at + count, normalized(bytes[..at]).size + count)

  splits_between_chars(bytes, at)
  ascii_is_kept(bytes[at..], count)
}

// Where the character starts that has the byte at `at`.
spec fn start_of_char(bytes: [u8], at: Int) -> Int {
  require 0 <= at < bytes.size
  claim 0 <= result <= at < result + stored_size(bytes, result)
  claim not is_inside_char(bytes, result) by { boundary.inside_by_bytes(bytes, result) }

  if at >= 3 and stored_size(bytes, at - 3) > 3 { return at - 3 }
  if at >= 2 and stored_size(bytes, at - 2) > 2 { return at - 2 }
  if at >= 1 and stored_size(bytes, at - 1) > 1 { at - 1 } else { at }
}

proof fn char_is_passed(report: [u8], at: Int) {
  require 0 <= at < report.size <= 1 << 48 and not is_inside_char(report, at)

  spec end = at + stored_size(report, at)
  spec text = normalized(report)
  spec text_at = normalized(report[..at]).size
  spec text_end = text_at + normalized_char(report, at).size
  claim is_same_place(report, end, text_end)
  claim every i in at + 1..end { is_inside_char(report, i) }
  claim every i in text_at + 1..text_end { is_inside_char(text, i) }
  claim is_joined_after(report, at) == is_joined_after(text, text_at)
  claim is_joined_before(report, end) == is_joined_before(text, text_end)

  (c, size) = char_at(report, at)
  (plain, _) = normalized_char_at(report, at)
  prove joins_word(c) == joins_word(plain)
  boundary.char_has_two_ends(report, at, c, size)
  splits_between_chars(report, at)
  splits_between_chars(report, end)
  starts_with_its_char(report, at)
  prove appears_at(text, utf8_of(Int(plain)), text_at)
  boundary.inside_by_bytes(text, text_at)
  boundary.char_has_two_ends(text, text_at, plain, text_end - text_at)
}

// It makes no difference whether a space is a no-break one, in either encoding.
pub proof fn no_break_space_is_a_space(before: [u8], space: [u8], after: [u8]) {
  require space == "\u{a0}".bytes or space == [0xa0]
  require not is_inside_char(before + space + after, before.size)
  claim normalized(before + space + after) == normalized(before + " ".bytes + after)

  splits_between_chars(before + space + after, before.size)
  splits_between_chars(before + " ".bytes + after, before.size)
  starts_with_its_char(before + space + after, before.size)
  starts_with_its_char(before + " ".bytes + after, before.size)
}

spec fn is_plain_utf8(bytes: [u8]) -> Bool {
  is_utf8(bytes) and every at in 0..bytes.size { not appears_at(bytes, "\u{a0}".bytes, at) }
}

proof fn plain_utf8_is_kept(bytes: [u8]) {
  require is_plain_utf8(bytes)
  decreases bytes.size
  claim normalized(bytes) == bytes

  if bytes.size > 0 { plain_utf8_is_kept(bytes[stored_size(bytes, 0)..]) }
}

proof fn plain_places_are_kept(bytes: [u8], at: Int) {
  require is_plain_utf8(bytes) and 0 <= at <= bytes.size and not is_inside_char(bytes, at)
  claim is_same_place(bytes, at, at)

  boundary.inside_by_bytes(bytes, at)
  plain_utf8_is_kept(bytes[..at])
}
