// Finds the symbols that a report mentions.
import ./boundary {
  can_end_word, can_start_word, is_inside_char, is_joined_after, is_joined_before,
}
import ./catalog { Meaning }
import ./encodings { Place, is_same_place, normalized }
import ./readings { Reading }
import ./trie { Trie }
import ./wraps { is_wrap, is_written, wrap_end }

// A symbol at text[start..end].
pub data Mention { start: Int, end: Int, meaning: Meaning }

// The mentions lie in a text of this size, in order, and none overlaps another.
pub spec fn are_apart(mentions: [Mention], size: Int) -> Bool {
  (every mention in mentions { 0 <= mention.start <= mention.end <= size })
    and every i in 1..mentions.size { mentions[i - 1].end <= mentions[i].start }
}

// Each of `spellings` stands for the same item of `meanings`.
pub type Finder {
  spellings: List<List<u8>>,
  meanings: List<Meaning>,
  trie: Trie,
  is_first_byte: [Bool; 256],  // With this, most of a report is passed over without the trie.
}
  claim @trie.holds(@spellings) and @meanings.size == @spellings.size
  claim every spelling in @spellings {
    if spelling.size > 0 { @is_first_byte[spelling[0]] }
  }

pub fn Finder.of(known: Map<Text, Meaning>) -> Finder {
  // Each spelling is looked for, and nothing else is.
  claim every spelling, meaning in known {
    any i, listed in result.spellings { listed == spelling.bytes and result.meanings[i] == meaning }
  }

  claim every i, bytes in result.spellings {
    any spelling, meaning in known { bytes == spelling.bytes and result.meanings[i] == meaning }
  }

  var spellings = List<List<u8>>(), meanings = List<Meaning>()
  var is_first_byte = [false; 256]
  for spelling, meaning in known {
    if spelling.get(0) is some(byte) { is_first_byte[byte] = true }
    spellings.push(spelling.bytes)
    meanings.push(meaning)
  }

  Finder { spellings, meanings, trie: Trie.of(spellings), is_first_byte }
}

spec fn Finder.is_spelling(self, text: [u8], start: Int, end: Int) -> Bool {
  0 <= start < end <= text.size
    and any spelling in @spellings { is_written(spelling, text, start, end) }
}

// text[start..end] is a whole spelling, a wrap and one digit.
spec fn Finder.wraps_one_digit(self, text: [u8], start: Int, end: Int) -> Bool {
  text.get(end - 1) is some('0'..='9') and any wrap in start..end {
    @is_spelling(text, start, wrap) and is_wrap(text, wrap, end - 1)
  }
}

// text[start..end] may be tagged, if nothing longer starts there.
spec fn Finder.is_word(self, text: [u8], start: Int, end: Int) -> Bool {
  @is_spelling(text, start, end)
    and not is_joined_before(text, start)
    and not is_joined_after(text, end)
    and not is_inside_char(text, start)
    and not is_inside_char(text, end)
    and not @wraps_one_digit(text, start, end)
}

// The mention may be tagged, and has the meaning of a spelling that's written there.
spec fn Finder.is_known_word(self, text: [u8], mention: Mention) -> Bool {
  @is_word(text, mention.start, mention.end) and any i in 0..@spellings.size {
    is_written(@spellings[i], text, mention.start, mention.end)
      and @meanings.get(i) == mention.meaning
  }
}

spec fn Finder.is_longest_word(self, text: [u8], mention: Mention) -> Bool {
  @is_known_word(text, mention)
    and every end in mention.end + 1..text.size + 1 { not @is_word(text, mention.start, end) }
}

spec fn Finder.word_starts_at(self, text: [u8], start: Int) -> Bool {
  any end in start..text.size + 1 { @is_word(text, start, end) }
}

// The readings that are whole spellings end just where the spellings that start here do.
spec fn Finder.lists_every_spelling(self, candidates: [Reading], text: [u8], start: Int) -> Bool {
  readings.are_true(candidates, @trie, text, start) and every end in start..text.size + 1 {
    @is_spelling(text, start, end) == any reading in candidates {
      reading.end == end and @trie.spelling_at(reading.node) is not none
    }
  }
}

// A lone digit at the start of a line is more likely to number an item of a list.
fn Finder.is_lone_digit(self, text: [u8], candidates: [Reading], end: Int) -> Bool {
  proved require 0 < end <= text.size
  proved require every reading in candidates {
    @trie.has_node(reading.node) and 0 <= reading.end <= text.size
  }

  claim every start in 0..end {
    if @lists_every_spelling(candidates, text, start) {
      result == @wraps_one_digit(text, start, end)
    }
  }

  text[end - 1].is_digit() and candidates.any(shorter => {
    @trie.spelling_at(shorter.node) is not none and wrap_end(text, shorter.end) == end - 1
  })
}

// Of two readings with the same end, the earlier wins. `candidates` is only a list to work in.
fn Finder.mention_at(self, text: [u8], start: Int, edit candidates: List<Reading>) -> Mention? {
  require 0 <= start < text.size
  claim if result is some(mention) { mention.start == start and @is_longest_word(text, mention) }
  claim if result is none { not @word_starts_at(text, start) }

  if not can_start_word(text, start) { return none }
  readings.find(@trie, text, start, edit candidates)
  prove @lists_every_spelling(candidates, text, start)

  // The longer readings tend to come last, so going backward saves testing the shorter ones.
  var longest: Mention? = none
  for at, reading in reverse candidates {
    invariant if longest is some(mention) {
      mention.start == start and @is_known_word(text, mention)
    }

    invariant every i in at..candidates.size {
      if @trie.spelling_at(candidates[i].node) is not none
          and @is_word(text, start, candidates[i].end) {
        longest is some(mention) and candidates[i].end <= mention.end
      }
    }

    index = @trie.spelling_at(reading.node) else continue
    if reading.end >= (longest?.end else start)
        and can_end_word(text, reading.end)
        and not @is_lone_digit(text, candidates, reading.end) {
      longest = Mention { start, end: reading.end, meaning: @meanings[index] }
    }
  }

  longest
}

fn Finder.next_mention(self, text: [u8], from: Int, edit candidates: List<Reading>) -> Mention? {
  require 0 <= from <= text.size
  claim if result is some(mention) { from <= mention.start and @is_longest_word(text, mention) }
  claim every skipped in from..(result?.start else text.size) { not @word_starts_at(text, skipped) }

  for at in from..text.size {
    // A wrap never comes first, so any spelling that starts here has this first byte.
    prove every spelling in @spellings {
      every end in at + 1..text.size + 1 {
        if is_written(spelling, text, at, end) { @is_first_byte[text[at]] }
      }
    } by {
      wraps.first_byte_is_written(spelling, text, at, end)
    }

    if @is_first_byte[text[at]] and @mention_at(text, at, edit candidates) is some(mention) {
      return mention
    }
  }

  none
}

// The text is a report that has been normalized.
pub fn Finder.mentions_in_text(self, text: [u8]) -> List<Mention> {
  claim are_apart(result, text.size)
  claim every mention in result {
    not is_joined_before(text, mention.start) and not is_joined_after(text, mention.end)
  }

  claim every mention in result { @is_longest_word(text, mention) }

  // A spelling is passed over only if it starts inside an earlier mention.
  claim every start in 0..text.size {
    if @word_starts_at(text, start) {
      any mention in result { mention.start <= start < mention.end }
    }
  }

  var mentions = List<Mention>(), at = 0, scratch = List<Reading>()
  while @next_mention(text, at, edit scratch) is some(mention) {
    // Nothing that starts before `at` has been missed.
    invariant every start in 0..at {
      if @word_starts_at(text, start) {
        any earlier in mentions { earlier.start <= start < earlier.end }
      }
    }

    mentions.push(mention)
    at = mention.end
  }

  mentions
}

// The mentions are those that were found in the normalized text, at the same places in the report.
pub spec fn are_located(mentions: [Mention], in_text: [Mention], report: [u8]) -> Bool {
  mentions.size == in_text.size and every i in 0..in_text.size {
    mentions[i].meaning == in_text[i].meaning
      and is_same_place(report, mentions[i].start, in_text[i].start)
      and is_same_place(report, mentions[i].end, in_text[i].end)
  }
}

pub fn Finder.mentions(self, report: [u8]) -> List<Mention> {
  claim are_apart(result, report.size)
  claim every mention in result {
    not is_joined_before(report, mention.start) and not is_joined_after(report, mention.end)
  }

  claim any text: List<u8> {
    text == normalized(report) and are_located(result, @mentions_in_text(text), report)
  }

  // Most reports are searched as they are, which saves time and memory.
  if encodings.is_normalized(report) { return @mentions_in_text(report) }

  text = encodings.normalize(report)
  var mentions = @mentions_in_text(text), place = Place {}
  spec in_text = mentions
  for index in 0..mentions.size {
    // The earlier mentions have been moved to the report, and the rest are still in the text.
    invariant are_located(mentions[..index], in_text[..index], report)
    invariant are_apart(mentions[..index], place.in_report)

    edit mention = mentions[index]
    mention.start = place.advance(report, mention.start)
    mention.end = place.advance(report, mention.end)
  }

  prove every i, mention in mentions {
    not is_joined_before(report, mention.start) and not is_joined_after(report, mention.end)
  } by {
    encodings.boundaries_are_kept(report, mention.start, in_text[i].start)
    encodings.boundaries_are_kept(report, mention.end, in_text[i].end)
  }

  mentions
}

// A report's symbols get the same groups and settings if any of its spaces is a no-break one.
pub proof fn no_break_spaces_change_no_meaning(
  finder: Finder,
  report: [u8],
  plain: [u8],
  at: Int,
  space: [u8],
) {
  require space == "\u{a0}".bytes or (space == [0xa0] and not is_inside_char(report, at))
  require 0 <= at < plain.size and plain[at] == ' '
  require report == plain[..at] + space + plain[at + 1..]
  claim finder.mentions(report).map(mention => mention.meaning)
    == finder.mentions(plain).map(mention => mention.meaning)

  encodings.no_break_space_is_a_space(plain[..at], space, plain[at + 1..])
}
