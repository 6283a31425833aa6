// Reads a user's file of spellings, whose lines are blank, # comments or SPELLING = SYMBOL.
import unicode
import ./encodings
import ./whitespace { unify_line_breaks }

// A ? after the symbol marks its setting as assumed.
pub data Entry { spelling: Text, symbol: Text, is_assumed: Bool }

pub type Line = entry(Entry) | skipped | malformed | not_utf8

pub fn parse(file: [u8]) -> List<Line> {
  claim result.size == lines_in(file).size
  claim every i, bytes in lines_in(file) { result[i].is_read_from(bytes) }

  text = unify_line_breaks(file.replace("\u{feff}", ""))
  text.split('\n').list().map(bytes => parse_line(bytes))
}

fn parse_line(bytes: [u8]) -> Line {
  claim result.is_read_from(bytes)

  text = encodings.normalize_utf8(bytes) else return :not_utf8
  line = unicode.trim(text)
  if line.is_empty() or line.starts_with("#") { return :skipped }

  (left, some(right)) = line.cut_last('=') else return :malformed
  spelling = unicode.trim(left)
  if spelling.is_empty() { return :malformed }

  symbol = unicode.trim(right)
  doubted =
    symbol.strip_suffix("?") else return :entry(Entry { spelling, symbol, is_assumed: false })
  :entry(Entry { spelling, symbol: unicode.trim(doubted), is_assumed: true })
}

// Given a line's number in all the files together, returns its file's index and its number there.
pub fn locate(files: [List<Line>], number: Int) -> (Int, Int) {
  require 1 <= number <= files.sum(lines => lines.size)
  claim 0 <= result.0 < files.size and 1 <= result.1 <= files[result.0].size
  claim files[..result.0].sum(lines => lines.size) + result.1 == number

  var index = 0, left = number
  while left > files[index].size {
    left -= files[index].size
    index += 1
  }

  (index, left)
}

// A line ends at LF, CR LF or CR. No byte-order mark is part of one, since files may be joined.
spec fn lines_in(file: [u8]) -> List<List<u8>> {
  file.replace("\u{feff}", "").replace("\r\n", "\n").replace("\r", "\n").parts('\n')
}

spec fn Line.is_read_from(self, bytes: [u8]) -> Bool {
  if not encodings.is_nearly_utf8(bytes) { return self is :not_utf8 }
  any text: Text {
    text.bytes == encodings.normalized(bytes) and @is_parsed_from(text)
  }
}

spec fn Line.is_parsed_from(self, text: Str) -> Bool {
  line = unicode.trim(text)
  if line.size == 0 or line[0] == '#' { return self is :skipped }

  // A spelling may have an = in it, so the last one counts.
  equals = line.find_last('=') else return self is :malformed
  left = unicode.trim(line[..equals])
  right = unicode.trim(line[equals + 1..])
  if left.size == 0 { return self is :malformed }
  self is :entry(entry)
    and entry.spelling == left
    and entry.is_assumed == right.ends_with("?")
    and entry.symbol == if entry.is_assumed { unicode.trim(right[..right.size - 1]) } else { right }
}
