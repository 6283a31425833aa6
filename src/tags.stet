// Adds tags to a report, and removes them again.
//
// A tag is everything from <sg or </sg to the next >. Where the report itself has <sg or </sg, an
// empty tag goes in after the <, so that the report's own text is never taken for a tag.
import ./catalog { Meaning }
import ./search { Mention, are_apart }

const closing_tag = "</sg>"
const empty_tag = "<sg/>"

fn opening_tag(meaning: Meaning) -> Text {
  claim is_tag(result.bytes)
  claim never panics
  claim terminates

  "<sg group=\"{meaning.group}\" setting=\"{meaning.setting_label()}\">"
}

fn starts_tag(text: [u8]) -> Bool {
  claim result == begins_like_tag(text)

  text.starts_with("<sg") or text.starts_with("</sg")
}

fn add_escaped(edit out: List<u8>, text: [u8]) {
  claim out == old out + escaped(text)

  for at, byte in text {
    out.push(byte)
    if byte == '<' and starts_tag(text[at..]) { out.extend(empty_tag) }
  }
}

// Returns the report with a pair of tags around each mention.
pub fn add(report: [u8], mentions: [Mention]) -> List<u8> {
  proved require are_apart(mentions, report.size)
  claim result == tagged(report, mentions, 0)

  var out = List<u8>(), at = 0
  for index, mention in mentions {
    invariant out + tagged(report, mentions[index..], at) == tagged(report, mentions, 0)

    add_escaped(edit out, report[at..mention.start])
    out.extend(opening_tag(mention.meaning))
    add_escaped(edit out, report[mention.start..mention.end])
    out.extend(closing_tag)
    at = mention.end
  }

  add_escaped(edit out, report[at..])
  out
}

pub fn remove(text: [u8]) -> List<u8> {
  claim result == untagged(text)

  var out = List<u8>(), at = 0
  while at < text.size {
    if text[at] == '<' and starts_tag(text[at..]) {
      close = text[at..].find('>') else break
      at += close + 1
    } else {
      out.push(text[at])
      at += 1
    }
  }

  out.extend(text[at..])
  out
}

// Removing the tags gives back the report, byte for byte.
pub proof fn removing_undoes_adding(report: [u8], mentions: [Mention]) {
  require are_apart(mentions, report.size)
  claim remove(add(report, mentions)) == report

  tagged_reads_back(report, mentions, 0)
}

spec fn begins_like_tag(text: [u8]) -> Bool {
  text.size >= 3
    and text[0] == '<'
    and ((text[1] == 's' and text[2] == 'g')
      or (text.size >= 4 and text[1] == '/' and text[2] == 's' and text[3] == 'g'))
}

spec fn is_tag(text: [u8]) -> Bool {
  begins_like_tag(text)
    and text[text.size - 1] == '>'
    and every i in 0..text.size - 1 { text[i] != '>' }
}

spec fn escaped(text: [u8]) -> [u8] {
  if text.size == 0 { return [] }
  if begins_like_tag(text) { return [text[0]] + empty_tag.bytes + escaped(text[1..]) }
  [text[0]] + escaped(text[1..])
}

// The tagged copy of report[from..].
spec fn tagged(report: [u8], mentions: [Mention], from: Int) -> [u8] {
  if not 0 <= from <= report.size { return [] }
  first = mentions.first() else return escaped(report[from..])
  if not from <= first.start <= first.end <= report.size { return [] }
  escaped(report[from..first.start]) + (
    opening_tag(first.meaning).bytes + (
      escaped(report[first.start..first.end])
        + (closing_tag.bytes + tagged(report, mentions[1..], first.end))
    )
  )
}

spec fn untagged(text: [u8]) -> [u8] {
  if text.size == 0 { return [] }
  if not begins_like_tag(text) { return [text[0]] + untagged(text[1..]) }
  close = text.find('>') else return text
  untagged(text[close + 1..])
}

proof fn tag_vanishes(tag: [u8], rest: [u8]) {
  require is_tag(tag)
  claim untagged(tag + rest) == untagged(rest)
}

// What follows has to be a tag or nothing, or it could complete a <s at the end of the text.
proof fn escaped_reads_back(text: [u8], rest: [u8]) {
  require rest.size == 0 or rest[0] == '<'
  claim untagged(escaped(text) + rest) == text + untagged(rest)

  if text.size == 0 { return }
  escaped_reads_back(text[1..], rest)
  if not begins_like_tag(text) { prove not begins_like_tag(escaped(text) + rest) }
}

proof fn tagged_reads_back(report: [u8], mentions: [Mention], from: Int) {
  require are_apart(mentions, report.size)
  require 0 <= from <= (mentions.first()?.start else report.size)
  claim untagged(tagged(report, mentions, from)) == report[from..]

  if mentions.size == 0 {
    escaped_reads_back(report[from..], [])
    return
  }

  first = mentions[0]
  after = tagged(report, mentions[1..], first.end)
  closed = closing_tag.bytes + after
  inside = escaped(report[first.start..first.end]) + closed

  // The copy is read back a piece at a time, from its end.
  tagged_reads_back(report, mentions[1..], first.end)
  tag_vanishes(closing_tag.bytes, after)
  escaped_reads_back(report[first.start..first.end], closed)
  tag_vanishes(opening_tag(first.meaning).bytes, inside)  // As the closing tag did.
  escaped_reads_back(report[from..first.start], opening_tag(first.meaning).bytes + inside)
}
