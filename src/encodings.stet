// A report is read as UTF-8, and any byte that isn't UTF-8 is read as Latin-1.

// The bytes are the text in UTF-8, or else they aren't UTF-8, and are the text in Latin-1.
pub spec fn encodes(bytes: [u8], text: Str) -> Bool {
  bytes == text.bytes or (not is_utf8(bytes) and bytes.map(byte => Char(byte)) == text.char_list())
}
