// The phrases, such as "space group", after which a symbol is a sample's group.
import ./prose { ends_sentence, gap_start, is_above_blank_line, splits_word, starts_word }

pub const built_in: List<Text> = [
  "space group", "space groups", "space-group", "space_group_name_H-M",
]

const max_words_between = 5

// There's a gap between each two parts.
pub data Cue { parts: List<Text> }

pub fn Cue.of(normalized: Str) -> Cue { Cue { parts: normalized.words().map(part => "{part}") } }

// Returns where the cue starts, if it ends here.
fn Cue.start_before(self, text: [u8], end: Int) -> Int? {
  var at = end
  for index, part in reverse @parts {
    if not (try text.slice(at - part.size, at)).equals_no_case_ascii(part) { return none }
    at -= part.size
    if index > 0 { at = gap_start(text, at) }
  }

  at
}

fn Cue.ends_at(self, text: [u8], end: Int) -> Bool {
  @start_before(text, end) is some(start)
    and not splits_word(text, start)
    and not splits_word(text, end)
}

// A cue ends at `end`, and at most five words lie from there to `start`, with no blank line or
// sentence end.
pub spec fn one_leads_to(cues: [Cue], text: [u8], end: Int, start: Int) -> Bool {
  0 <= end <= start <= text.size
    and cues.any(cue => cue.ends_at(text, end))
    and words_in(text, end, start) <= 5
    and every at in end..start {
      not is_above_blank_line(text, at) and not ends_sentence(text, at)
    }
}

spec fn words_in(text: [u8], from: Int, to: Int) -> Int {
  decreases to - from
  claim result >= 0

  if not 0 <= from < to <= text.size { return 0 }
  words_in(text, from + 1, to) + if starts_word(text, from) { 1 } else { 0 }
}

proof fn words_add_up(text: [u8], from: Int, at: Int, to: Int) {
  require 0 <= from <= at <= to <= text.size <= 1 << 48
  decreases at - from
  claim words_in(text, from, to) >= words_in(text, at, to)

  if from < at { words_add_up(text, from + 1, at, to) }
}

// Returns true if a cue that ends after `after` reaches as far as `start`.
pub fn reach(cues: [Cue], text: [u8], after: Int, start: Int) -> Bool {
  require 0 <= after <= start <= text.size
  claim result == any end in after + 1..start + 1 { one_leads_to(cues, text, end, start) }

  // Going backward, only the few words before each symbol are read.
  var words = 0
  for at in reverse after..start {
    invariant words == words_in(text, at, start) and words <= max_words_between
    invariant every i in at..start {
      not is_above_blank_line(text, i) and not ends_sentence(text, i)
    }

    invariant every end in at + 1..start + 1 { not one_leads_to(cues, text, end, start) }

    if cues.any(cue => cue.ends_at(text, at + 1)) { return true }
    if starts_word(text, at) { words += 1 }
    if words > max_words_between or is_above_blank_line(text, at) or ends_sentence(text, at) {
      prove every end in 0..at + 1 { words_in(text, end, start) >= words } by {
        words_add_up(text, end, at, start)
      }

      return false
    }
  }

  false
}
