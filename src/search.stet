// Finds the symbols that a report mentions.
import extra/multi_search { Match, Searcher }
import ./boundary { can_end_word, can_start_word }
import ./catalog { Meaning }
import ./wraps { is_wrap, is_written }

// A symbol at text[start..end].
pub data Mention { start: Int, end: Int, meaning: Meaning }

// The mentions lie in a text of this size, in order, and none overlaps another.
pub spec fn are_apart(mentions: [Mention], size: Int) -> Bool {
  (every mention in mentions { 0 <= mention.start <= mention.end <= size })
    and every i in 1..mentions.size { mentions[i - 1].end <= mentions[i].start }
}

spec fn occurs(text: [u8], spelling: Str, at: Int) -> Bool {
  0 <= at <= text.size - spelling.size
    and every k in 0..spelling.size { text[at + k] == spelling[k] }
}

spec fn is_match(spellings: [Text], text: [u8], found: Match) -> Bool {
  0 <= found.index < spellings.size
    and occurs(text, spellings[found.index], found.start)
    and found.end == found.start + spellings[found.index].size
}

// `found` is the leftmost match from `from` on, and the longest one there, ignoring boundaries.
spec fn is_first_and_longest(spellings: [Text], text: [u8], from: Int, found: Match?) -> Bool {
  (if found is some(first) { is_match(spellings, text, first) }) and every spelling in spellings {
    every at in from..text.size + 1 {
      if occurs(text, spelling, at) {
        found is some(first)
          and first.start <= at
          and if first.start == at { at + spelling.size <= first.end }
      }
    }
  }
}

// The searcher's needles are `spellings`, and each stands for the same item of `meanings`.
pub type Finder { searcher: Searcher, spellings: List<Text>, meanings: List<Meaning> }
  claim every text: [u8] {
    every from in 0..text.size + 1 {
      is_first_and_longest(@spellings, text, from, @searcher.find(text, from))
    }
  }

// Returns none if a spelling is empty, or if there are too many to hold.
pub fn Finder.of(meanings: Map<Text, Meaning>) -> Finder? {
  claim if result is some(finder) {
    finder.spellings == meanings.keys() and finder.meanings == meanings.values()
  }

  spellings = meanings.keys()
  var needles = List<[u8]>()
  for index, spelling in spellings {
    invariant needles.size == index and every i in 0..index { needles[i] == spellings[i].bytes }

    needles.push(spelling.bytes)
  }

  searcher = try multi_search.compile(needles, :longest, ignore_case: false)
  Finder { searcher, spellings, meanings: meanings.values() }
}

// Takes the longest match at some place, and returns the longest one there that ends a word.
fn Finder.shorten_to_word(self, text: [u8], longest: Match) -> Match? {
  require 0 <= longest.start <= longest.end <= text.size
  proved require is_first_and_longest(@spellings, text, longest.start, longest)
  claim if result is some(found) {
    found.start == longest.start
      and is_match(@spellings, text, found)
      and can_end_word(text, found.end)
  }

  claim every spelling in @spellings {
    if occurs(text, spelling, longest.start) and can_end_word(text, longest.start + spelling.size) {
      result is some(found) and longest.start + spelling.size <= found.end
    }
  }

  var found = longest
  while not can_end_word(text, found.end) {
    invariant found.start == longest.start and is_match(@spellings, text, found)
    invariant every spelling in @spellings {
      if occurs(text, spelling, longest.start)
          and can_end_word(text, longest.start + spelling.size) {
        longest.start + spelling.size <= found.end
      }
    }

    // Cutting off the match's last byte rules it out, and keeps every shorter one.
    shorter_text = text[..found.end - 1]
    prove every spelling in @spellings {
      if occurs(text, spelling, found.start) and found.start + spelling.size < found.end {
        occurs(shorter_text, spelling, found.start)
      }
    }

    found = try @searcher.find(shorter_text, found.start)
    if found.start != longest.start { return none }
  }

  found
}

spec fn Finder.is_spelling(self, text: [u8], start: Int, end: Int) -> Bool {
  0 <= start < end <= text.size
    and any spelling in @spellings { is_written(spelling.bytes, text, start, end) }
}

// text[start..end] is a whole spelling, a wrap and one digit.
spec fn Finder.wraps_one_digit(self, text: [u8], start: Int, end: Int) -> Bool {
  text.get(end - 1) is some('0'..='9') and any wrap in start..end {
    @is_spelling(text, start, wrap) and is_wrap(text, wrap, end - 1)
  }
}

// text[start..end] may be tagged, if nothing longer starts there.
spec fn Finder.is_word(self, text: [u8], start: Int, end: Int) -> Bool {
  @is_spelling(text, start, end)
    and can_start_word(text, start)
    and can_end_word(text, end)
    and not @wraps_one_digit(text, start, end)
}

// The mention is a spelling, with its meaning, and no longer one starts there and ends a word.
spec fn Finder.is_longest_word(self, text: [u8], mention: Mention) -> Bool {
  @is_word(text, mention.start, mention.end)
    and (any i in 0..@spellings.size {
      is_written(@spellings[i].bytes, text, mention.start, mention.end)
        and @meanings.get(i) == mention.meaning
    })
    and every end in mention.end + 1..text.size + 1 { not @is_word(text, mention.start, end) }
}

spec fn Finder.word_starts_at(self, text: [u8], start: Int) -> Bool {
  any end in start..text.size + 1 { @is_word(text, start, end) }
}

fn Finder.next_mention(self, text: [u8], from: Int) -> Mention? {
  require 0 <= from <= text.size
  claim if result is some(mention) {
    from <= mention.start <= mention.end <= text.size
      and can_start_word(text, mention.start)
      and can_end_word(text, mention.end)
  }

  claim if result is some(mention) { @is_longest_word(text, mention) }
  claim every skipped in from..(result?.start else text.size) { not @word_starts_at(text, skipped) }

  var at = from
  while @searcher.find(text, at) is some(longest) {
    invariant every skipped in from..at { not @word_starts_at(text, skipped) }

    if can_start_word(text, longest.start) and @shorten_to_word(text, longest) is some(found) {
      return Mention { start: found.start, end: found.end, meaning: @meanings[found.index] }
    }

    // Another spelling may start inside the one that was turned down.
    at = longest.start + 1
  }

  none
}

pub fn Finder.mentions(self, text: [u8]) -> List<Mention> {
  claim are_apart(result, text.size)
  claim every mention in result {
    can_start_word(text, mention.start) and can_end_word(text, mention.end)
  }

  claim every mention in result { @is_longest_word(text, mention) }

  // A spelling is passed over only if it starts inside an earlier mention.
  claim every start in 0..text.size {
    if @word_starts_at(text, start) {
      any mention in result { mention.start <= start < mention.end }
    }
  }

  var mentions = List<Mention>(), at = 0
  while @next_mention(text, at) is some(mention) {
    invariant every start in 0..at {
      if @word_starts_at(text, start) {
        any found in mentions { found.start <= start < found.end }
      }
    }

    mentions.push(mention)
    at = mention.end
  }

  mentions
}
