// Picks out the symbols that a report states as a sample's group, from all that it mentions.
import ./cues { Cue }
import ./headings { Heading }
import ./prose { gap_end, has_phrase_at }
import ./search { Mention }
import ./wraps { wrap_end }

// A stated symbol, the line that it starts on, and any reasons to doubt its group.
pub data Statement {
  mention: Mention,
  line: Int,
  has_other_number: Bool,
  looks_short: Bool,
  is_wrapped: Bool,
}

// The value is none if it's too large for an Int.
data Number { value: Int?, end: Int }

const digits = ascii_set("0123456789")

// Reads a number such as (No. 14) or #14, after a symbol that ends here.
fn number_after(text: [u8], symbol_end: Int) -> Number? {
  require 0 <= symbol_end <= text.size
  claim if result is some(number) { symbol_end < number.end <= text.size }

  var at = gap_end(text, symbol_end)
  if text.get(at) is some('(' | ',') { at = gap_end(text, at + 1) }

  sign = try ["No.", "#"].first_where(sign => has_phrase_at(text, at, sign))
  start = gap_end(text, at + sign.size)
  end = text.skip(start, digits)
  if end == start { return none }

  bracket = gap_end(text, end)
  Number {
    value: text[start..end].parse_digits(10),
    end: if text.get(bracket) == ')' { bracket + 1 } else { end },
  }
}

// The warning `short`, for a symbol that ends here. Its number may touch it, as in P21/c(No. 14).
fn looks_short(text: [u8], end: Int, number: Number?) -> Bool {
  is_before_symbol_part(text, end) or (number is none and touches_stray_character(text, end))
}

// What follows a symbol that ends here may be more of it, in a spelling that isn't listed.
fn is_before_symbol_part(text: [u8], end: Int) -> Bool {
  if text.get(end) == '/' { return true }

  next = wrap_end(text, end) else if text.get(end) == ' ' { end + 1 } else { return false }
  text.get(next) is some('0'..='9') or has_phrase_at(text, next, "bar")
}

const after_whole_symbol = ascii_set(" \t\n\u{c}.,;:?!)]'\"")

// A symbol that ends here touches a stray character, or its last digit may be that of a decimal.
fn touches_stray_character(text: [u8], end: Int) -> Bool {
  next = text.get(end) else return false
  not after_whole_symbol.has(next) or (next is '.' | ',' and text.get(end + 1) is some('0'..='9'))
}

const separators: List<List<Text>> = [[","], ["or"], [",", "or"], ["or", ","]]

// text[from..to] is one of the separators, with a gap on either side of each of its parts.
fn joins_list(text: [u8], from: Int, to: Int) -> Bool {
  require 0 <= from <= text.size

  separators.any(parts => {
    var at = gap_end(text, from)
    for part in parts {
      if not has_phrase_at(text, at, part) { return false }
      at = gap_end(text, at + part.size)
    }

    at == to
  })
}

fn Statement.of(text: [u8], mention: Mention, line: Int, number: Number?) -> Statement {
  claim result.mention == mention and result.line == line

  Statement {
    mention,
    line,
    has_other_number: number is some(given) and given.value != Int(mention.meaning.group),
    looks_short: looks_short(text, mention.end, number),
    is_wrapped: text[mention.start..mention.end].has('\n'),
  }
}

// The mention at `index` is the first that starts at `from` or later.
spec fn is_first_from(mentions: [Mention], index: Int, from: Int) -> Bool {
  0 <= index < mentions.size
    and from <= mentions[index].start
    and (index == 0 or mentions[index - 1].start < from)
}

// It's the first after a cue that reaches it, and no heading starts between the two.
spec fn follows_cue(
  text: [u8],
  mentions: [Mention],
  index: Int,
  all_headings: [Heading],
  all_cues: [Cue],
) -> Bool {
  opaque

  any end in 1..text.size + 1 {
    is_first_from(mentions, index, end)
      and cues.one_leads_to(all_cues, text, end, mentions[index].start)
      and every heading in all_headings { not (end <= heading.start <= mentions[index].start) }
  }
}

fn is_cued(
  text: [u8],
  mentions: [Mention],
  index: Int,
  all_headings: [Heading],
  all_cues: [Cue],
) -> Bool {
  proved require 0 <= index < mentions.size and search.are_apart(mentions, text.size)
  proved require headings.are_in_order(all_headings)
  claim result == follows_cue(text, mentions, index, all_headings, all_cues)

  start = mentions[index].start
  previous_start = mentions.get(index - 1)?.start else 0
  sample_start = headings.over(all_headings, start)?.start else 0
  cues.reach(all_cues, text, max(previous_start, sample_start), start)
}

// The mention, or its number, ends here.
spec fn ends_at(text: [u8], mention: Mention, end: Int) -> Bool {
  0 <= mention.end <= text.size
    and (end == mention.end or number_after(text, mention.end)?.end == end)
}

// It's the first after a stated symbol or its number, and just a separator lies between the two.
spec fn continues_list(text: [u8], mentions: [Mention], index: Int, stated: [Statement]) -> Bool {
  opaque

  any end in 0..text.size + 1 {
    is_first_from(mentions, index, end)
      and joins_list(text, end, mentions[index].start)
      and any earlier in stated { ends_at(text, earlier.mention, end) }
  }
}

pub spec fn are_in_order(stated: [Statement]) -> Bool {
  every j in 0..stated.size {
    every i in 0..j { stated[i].mention.start < stated[j].mention.start }
  }
}

// The mentions and the headings are those of this plain text.
pub fn find(
  text: [u8],
  mentions: [Mention],
  all_headings: [Heading],
  all_cues: [Cue],
) -> List<Statement> {
  proved require search.are_apart(mentions, text.size) and headings.are_in_order(all_headings)
  proved require every mention in mentions { mention.start < mention.end }
  claim are_in_order(result)
  claim every index, mention in mentions {
    (any statement in result { statement.mention == mention })
      == (follows_cue(text, mentions, index, all_headings, all_cues)
        or continues_list(text, mentions, index, result))
  }

  claim every statement in result {
    mentions.has(statement.mention)
      and statement.line == 1 + text[..statement.mention.start].count(byte => byte == '\n')
  }

  var stated = List<Statement>(), line = 1, counted_to = 0
  var open_ends = List<Int>()  // No symbol has yet followed these stated symbols and numbers.
  for done, mention in mentions {
    invariant 0 <= counted_to <= text.size
      and line == 1 + text[..counted_to].count(byte => byte == '\n')
    invariant every statement in stated {
      done > 0 and statement.mention.start <= mentions[done - 1].start
    }

    invariant every end: Int {
      open_ends.has(end)
        == (done > 0
          and end > mentions[done - 1].start
          and any earlier in stated { ends_at(text, earlier.mention, end) })
    }

    invariant every index in 0..done {
      (any statement in stated { statement.mention == mentions[index] })
        == (follows_cue(text, mentions, index, all_headings, all_cues)
          or continues_list(text, mentions, index, stated))
    }

    is_listed = open_ends.any(end => end <= mention.start and joins_list(text, end, mention.start))
    prove every index in 0..done { mentions[index].start < mention.start }
    open_ends.retain(end => end > mention.start)
    if not is_listed and not is_cued(text, mentions, done, all_headings, all_cues) { continue }

    open_ends.push(mention.end)
    number = number_after(text, mention.end)
    if number is some(given) { open_ends.push(given.end) }

    line += text[counted_to..mention.start].count(byte => byte == '\n')
    counted_to = mention.start
    stated.push(Statement.of(text, mention, line, number))
  }

  stated
}
