// A report and its name are read as UTF-8, and any byte that isn't UTF-8 is read as Latin-1.

pub fn decode(bytes: [u8]) -> Text {
  var text = "", at = 0
  while at < bytes.size {
    (c, size) = bytes.decode_char(at) else (Char(bytes[at]), 1)
    text.push_char(c)
    at += size
  }

  text
}

// The bytes are the text in UTF-8, or else they aren't UTF-8, and are the text in Latin-1.
pub spec fn encodes(bytes: [u8], text: Str) -> Bool {
  bytes == text.bytes or (not is_utf8(bytes) and bytes.map(byte => Char(byte)) == text.char_list())
}

// Returns each way in which a report may have this text.
pub fn of(text: Str) -> List<List<u8>> {
  claim every bytes: List<u8> { result.has(bytes) == encodes(bytes, text) }

  var forms: List<List<u8>> = [text.bytes]
  if to_latin_1(text) is some(bytes) and bytes.utf8() is none { forms.push(bytes) }
  forms
}

fn to_latin_1(text: Str) -> List<u8>? {
  claim every bytes: List<u8> {
    (result == bytes) == (bytes.map(byte => Char(byte)) == text.char_list())
  }

  chars = text.char_list()
  if chars.all(c => Int(c) < 256) { chars.map(c => u8(Int(c))) } else { none }
}

// UTF-16 may have no byte-order mark. But in either order, its ASCII has a NUL in every other byte.
pub fn looks_like_utf_16(report: [u8]) -> Bool {
  if report.be16(0) is some(0xfffe | 0xfeff) { return true }

  first_nul = report.find(0) else return false
  for at in first_nul..report.size - 2 {
    if report[at] == 0 and report[at + 1] != 0 and report[at + 2] == 0 { return true }
  }

  false
}
