// The phrases, such as "space group", after which a symbol is a sample's group.
import ./prose { ends_sentence, gap_start, is_above_blank_line, splits_word, starts_word }

pub const built_in: List<Text> = [
  "space group", "space groups", "space-group", "space_group_name_H-M",
]

const max_words_between = 5

// There's a gap between each two parts.
pub data Cue { parts: List<Text> }

pub fn Cue.of(normalized: Str) -> Cue { Cue { parts: normalized.words().map(part => "{part}") } }

// Returns where the cue starts, if it ends here.
fn Cue.start_before(self, text: [u8], end: Int) -> Int? {
  var at = end
  for index, part in reverse @parts {
    if not (try text.slice(at - part.size, at)).equals_no_case_ascii(part) { return none }
    at -= part.size
    if index > 0 { at = gap_start(text, at) }
  }

  at
}

fn Cue.ends_at(self, text: [u8], end: Int) -> Bool {
  @start_before(text, end) is some(start)
    and not splits_word(text, start)
    and not splits_word(text, end)
}

// Returns true if a cue that ends after `after` reaches as far as `start`.
pub fn reach(cues: [Cue], text: [u8], after: Int, start: Int) -> Bool {
  require 0 <= after <= start <= text.size

  // Going backward, only the few words before each symbol are read.
  var words = 0
  for at in reverse after..start {
    if cues.any(cue => cue.ends_at(text, at + 1)) { return true }
    if starts_word(text, at) { words += 1 }
    if words > max_words_between or is_above_blank_line(text, at) or ends_sentence(text, at) {
      return false
    }
  }

  false
}
