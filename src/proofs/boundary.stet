// How the word boundaries follow from a text's bytes, a character at a time.
part of boundary

pub proof fn inside_by_bytes(text: [u8], at: Int) {
  claim is_inside_char(text, at) == any start in at - 3..at {
    0 <= start < text.size and utf8_whole(text, start) and at < start + utf8_width(text[start])
  }

  prove every start in at - 3..at {
    if 0 <= start < text.size and utf8_whole(text, start) {
      any c: Char {
        utf8_starts_at(text, c, start) and utf8_of(Int(c)).size == utf8_width(text[start])
      }
    }
  } by {
    whole_char_is_one(text, start)
  }
}

proof fn whole_char_is_one(text: [u8], start: Int) {
  require 0 <= start < text.size and utf8_whole(text, start)
  claim any c: Char {
    utf8_starts_at(text, c, start) and utf8_of(Int(c)).size == utf8_width(text[start])
  }

  bytes = text[start..start + utf8_width(text[start])]
  prove bytes.decode_char(0) is some((c, _)) and utf8_starts_at(text, c, start)
}

// The character at `at` is `c`, in UTF-8, or else in Latin-1.
pub spec fn has_char(text: [u8], at: Int, c: Char, size: Int) -> Bool {
  0 <= at < text.size
    and if utf8_whole(text, at) {
      utf8_starts_at(text, c, at) and size == utf8_of(Int(c)).size
    } else {
      c == Char(text[at]) and size == 1
    }
}

pub proof fn char_has_two_ends(text: [u8], at: Int, c: Char, size: Int) {
  require has_char(text, at, c, size) and not is_inside_char(text, at)
  claim not is_inside_char(text, at + size)
  claim every i in at + 1..at + size { is_inside_char(text, i) }
  claim is_joined_after(text, at) == joins_word(c)
  claim is_joined_before(text, at + size) == joins_word(c)

  inside_by_bytes(text, at)
  inside_by_bytes(text, at + size)
}
