// Picks out the symbols that a report states as a sample's group, from all that it mentions.
import ./cues { Cue }
import ./headings { Heading }
import ./prose { gap_end, has_phrase_at }
import ./search { Mention }
import ./wraps { wrap_end }

// A stated symbol, the line that it starts on, and any reasons to doubt its group.
pub data Statement {
  mention: Mention,
  line: Int,
  has_other_number: Bool,
  looks_short: Bool,
  is_wrapped: Bool,
}

// The value is none if it's too large for an Int.
data Number { value: Int?, end: Int }

const digits = ascii_set("0123456789")

// Reads a number such as (No. 14) or #14, after a symbol that ends here.
fn number_after(text: [u8], symbol_end: Int) -> Number? {
  var at = gap_end(text, symbol_end)
  if text.get(at) is some('(' | ',') { at = gap_end(text, at + 1) }

  sign = try ["No.", "#"].first_where(sign => has_phrase_at(text, at, sign))
  start = gap_end(text, at + sign.size)
  end = text.skip(start, digits)
  if end == start { return none }

  bracket = gap_end(text, end)
  Number {
    value: text[start..end].parse_digits(10),
    end: if text.get(bracket) == ')' { bracket + 1 } else { end },
  }
}

// What follows a symbol that ends here may be more of it, in a spelling that isn't listed.
fn looks_short(text: [u8], end: Int) -> Bool {
  if text.get(end) == '/' { return true }

  next = wrap_end(text, end) else if text.get(end) == ' ' { end + 1 } else { return false }
  text.get(next) is some('0'..='9') or has_phrase_at(text, next, "bar")
}

const separators: List<List<Text>> = [[","], ["or"], [",", "or"], ["or", ","]]

// text[from..to] is one of the separators, with a gap on either side of each of its parts.
fn joins_list(text: [u8], from: Int, to: Int) -> Bool {
  separators.any(parts => {
    var at = gap_end(text, from)
    for part in parts {
      if not has_phrase_at(text, at, part) { return false }
      at = gap_end(text, at + part.size)
    }

    at == to
  })
}

pub spec fn are_in_order(stated: [Statement]) -> Bool {
  every j in 0..stated.size {
    every i in 0..j {
      stated[i].mention.end <= stated[j].mention.start
        and stated[i].mention.start <= stated[j].mention.start
    }
  }
}

// The mentions and the headings are those of this plain text.
pub fn find(
  text: [u8],
  mentions: [Mention],
  all_headings: [Heading],
  all_cues: [Cue],
) -> List<Statement> {
  proved require search.are_apart(mentions, text.size) and headings.are_in_order(all_headings)
  claim are_in_order(result)
  claim every statement in result {
    mentions.has(statement.mention)
      and statement.line == 1 + text[..statement.mention.start].count(byte => byte == '\n')
  }

  var statements = List<Statement>(), previous_start = 0
  var line = 1, counted_to = 0
  var open_ends = List<Int>()  // No symbol has yet followed these stated symbols and numbers.
  for done, mention in mentions {
    invariant 0 <= counted_to <= text.size
      and line == 1 + text[..counted_to].count(byte => byte == '\n')
    invariant are_in_order(statements)
    invariant every statement in statements {
      done > 0 and statement.mention.start <= statement.mention.end <= mentions[done - 1].end
    }

    is_listed = open_ends.any(end => joins_list(text, end, mention.start))
    open_ends.retain(end => end > mention.start)

    sample_start = headings.over(all_headings, mention.start)?.start else 0
    if is_listed or cues.reach(all_cues, text, max(previous_start, sample_start), mention.start) {
      open_ends.push(mention.end)
      number = number_after(text, mention.end)
      if number is some(given) { open_ends.push(given.end) }

      line += text[counted_to..mention.start].count(byte => byte == '\n')
      counted_to = mention.start
      statements.push(Statement {
        mention,
        line,
        has_other_number: number is some(given) and given.value != Int(mention.meaning.group),
        looks_short: looks_short(text, mention.end),
        is_wrapped: text[mention.start..mention.end].has('\n'),
      })
    }

    previous_start = mention.start
  }

  statements
}
