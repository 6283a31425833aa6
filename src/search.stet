// Finds the symbols that a report mentions.
import extra/multi_search { Match, Searcher }
import ./boundary { can_end_word, can_start_word }
import ./catalog { Meaning }

// A symbol at text[start..end].
pub data Mention { start: Int, end: Int, meaning: Meaning }

// The mentions lie in a text of this size, in order, and none overlaps another.
pub spec fn are_apart(mentions: [Mention], size: Int) -> Bool {
  (every mention in mentions { 0 <= mention.start <= mention.end <= size })
    and every i in 1..mentions.size { mentions[i - 1].end <= mentions[i].start }
}

// `meanings` has an item for each of the searcher's needles.
pub type Finder { searcher: Searcher, meanings: List<Meaning> }

// Returns none if a spelling is empty, or if there are too many to hold.
pub fn Finder.of(spellings: Map<Text, Meaning>) -> Finder? {
  var needles = List<[u8]>()
  for spelling, _ in spellings { needles.push(spelling.bytes) }

  searcher = try multi_search.compile(needles, :longest, ignore_case: false)
  Finder { searcher, meanings: spellings.values() }
}

// Takes the longest match at some place, and returns the longest one there that ends a word.
fn Finder.shorten_to_word(self, text: [u8], longest: Match) -> Match? {
  require 0 <= longest.start <= longest.end <= text.size
  claim if result is some(found) {
    found.start == longest.start <= found.end <= longest.end and can_end_word(text, found.end)
  }

  var found = longest
  while not can_end_word(text, found.end) {
    found = try @searcher.find(text[..found.end - 1], found.start)
    if found.start != longest.start { return none }
  }

  found
}

fn Finder.next_mention(self, text: [u8], from: Int) -> Mention? {
  require 0 <= from <= text.size
  claim if result is some(mention) {
    from <= mention.start <= mention.end <= text.size
      and can_start_word(text, mention.start)
      and can_end_word(text, mention.end)
  }

  var at = from
  while @searcher.find(text, at) is some(longest) {
    if can_start_word(text, longest.start) and @shorten_to_word(text, longest) is some(found) {
      return Mention { start: found.start, end: found.end, meaning: @meanings[found.index] }
    }

    // Another spelling may start inside the one that was turned down.
    at = longest.start + 1
  }

  none
}

pub fn Finder.mentions(self, text: [u8]) -> List<Mention> {
  claim are_apart(result, text.size)
  claim every mention in result {
    can_start_word(text, mention.start) and can_end_word(text, mention.end)
  }

  var mentions = List<Mention>(), at = 0
  while @next_mention(text, at) is some(mention) {
    mentions.push(mention)
    at = mention.end
  }

  mentions
}
