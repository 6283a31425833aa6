// What counts as a blank and as a line break, in a report or a spellings file.
pub const blanks = ascii_set(" \t")

// Returns the text with an LF for each line break, which may be LF, CR LF or CR.
pub fn unify_line_breaks(text: [u8]) -> List<u8> { text.replace("\r\n", "\n").replace("\r", "\n") }

expect unify_line_breaks("a\r\nb\rc\n\r\r\n") == "a\nb\nc\n\n\n".bytes
