// Adds tags to a report, and removes them again.
//
// A tag is everything from <sg or </sg to the next >. Where the report itself has <sg or </sg, an
// empty tag goes in after the <, so that the report's own text is never taken for a tag.
import ./catalog { Meaning }
import ./search { Mention, are_apart }

const closing_tag = "</sg>"
const empty_tag = "<sg/>"

fn opening_tag(meaning: Meaning) -> Text {
  claim result.bytes == tag_for(meaning)
  claim never panics
  claim terminates

  "<sg group=\"{meaning.group}\" setting=\"{meaning.setting_label()}\">"
}

fn starts_tag(text: [u8]) -> Bool {
  claim result == begins_like_tag(text)

  text.starts_with("<sg") or text.starts_with("</sg")
}

fn add_escaped(edit out: List<u8>, text: [u8]) {
  claim out == old out + escaped(text)

  for at, byte in text {
    out.push(byte)
    if byte == '<' and starts_tag(text[at..]) { out.extend(empty_tag) }
  }
}

// Returns the report with a pair of tags around each mention.
pub fn add(report: [u8], mentions: [Mention]) -> List<u8> {
  proved require are_apart(mentions, report.size)
  claim result == tagged(report, mentions, 0)

  var out = List<u8>(), at = 0
  for index, mention in mentions {
    invariant out + tagged(report, mentions[index..], at) == tagged(report, mentions, 0)

    add_escaped(edit out, report[at..mention.start])
    out.extend(opening_tag(mention.meaning))
    add_escaped(edit out, report[mention.start..mention.end])
    out.extend(closing_tag)
    at = mention.end
  }

  add_escaped(edit out, report[at..])
  out
}

pub fn remove(text: [u8]) -> List<u8> {
  claim result == untagged(text)

  var out = List<u8>(), at = 0
  while at < text.size {
    if text[at] == '<' and starts_tag(text[at..]) {
      close = text[at..].find('>') else break
      at += close + 1
    } else {
      out.push(text[at])
      at += 1
    }
  }

  out.extend(text[at..])
  out
}

// The text has the start of a symbol's tag, so it's taken for a tagged copy.
pub fn has_opening_tag(text: [u8]) -> Bool { text.contains(`<sg group="`) }

// Any copy in which a symbol is tagged can be told from a report.
pub proof fn a_tagged_copy_is_known(report: [u8], mentions: [Mention]) {
  require are_apart(mentions, report.size) and mentions.size > 0
  claim has_opening_tag(add(report, mentions))
}

// Removing the tags gives back the report, byte for byte.
pub proof fn removing_undoes_adding(report: [u8], mentions: [Mention]) {
  require are_apart(mentions, report.size)
  claim remove(add(report, mentions)) == report

  tagged_reads_back(report, mentions, 0)
}

// The tags that a reader finds in a copy are those of the mentions, whatever the report's own text
// has.
pub proof fn only_mentions_are_tagged(report: [u8], mentions: [Mention]) {
  require are_apart(mentions, report.size)
  claim tags_in(add(report, mentions)) == tags_for(mentions)

  tagged_reads_back(report, mentions, 0)
}

// A tag can't be taken for that of another group or setting, or hide that the setting is assumed.
pub proof fn a_tag_has_one_meaning(a: Meaning, b: Meaning) {
  claim if tag_for(a) == tag_for(b) { a == b }
}

spec fn begins_like_tag(text: [u8]) -> Bool {
  text.size >= 3
    and text[0] == '<'
    and ((text[1] == 's' and text[2] == 'g')
      or (text.size >= 4 and text[1] == '/' and text[2] == 's' and text[3] == 'g'))
}

spec fn is_tag(text: [u8]) -> Bool {
  begins_like_tag(text)
    and text[text.size - 1] == '>'
    and every i in 0..text.size - 1 { text[i] != '>' }
}

spec fn escaped(text: [u8]) -> [u8] {
  if text.size == 0 { return [] }
  if begins_like_tag(text) { return [text[0]] + empty_tag.bytes + escaped(text[1..]) }
  [text[0]] + escaped(text[1..])
}

spec fn tag_for(meaning: Meaning) -> [u8] {
  claim is_tag(result)

  `<sg group="`.bytes
    + signed_decimal(meaning.group)
    + `" setting="`.bytes
    + meaning.shown_setting()
    + `">`.bytes
}

// The tagged copy of report[from..].
spec fn tagged(report: [u8], mentions: [Mention], from: Int) -> [u8] {
  if not 0 <= from <= report.size { return [] }
  first = mentions.first() else return escaped(report[from..])
  if not from <= first.start <= first.end <= report.size { return [] }
  escaped(report[from..first.start]) + (
    tag_for(first.meaning) + (
      escaped(report[first.start..first.end])
        + (closing_tag.bytes + tagged(report, mentions[1..], first.end))
    )
  )
}

pub spec fn untagged(text: [u8]) -> [u8] {
  if text.size == 0 { return [] }
  if not begins_like_tag(text) { return [text[0]] + untagged(text[1..]) }
  close = text.find('>') else return text
  untagged(text[close + 1..])
}

// The text's tags in order, apart from the empty ones.
spec fn tags_in(text: [u8]) -> List<List<u8>> {
  if text.size == 0 { return [] }
  if not begins_like_tag(text) { return tags_in(text[1..]) }
  close = text.find('>') else return []
  if text[..close + 1] == empty_tag.bytes { return tags_in(text[close + 1..]) }
  [text[..close + 1]] + tags_in(text[close + 1..])
}

spec fn tags_for(mentions: [Mention]) -> List<List<u8>> {
  first = mentions.first() else return []
  [tag_for(first.meaning), closing_tag.bytes] + tags_for(mentions[1..])
}

proof fn tag_vanishes(tag: [u8], rest: [u8]) {
  require is_tag(tag)
  claim untagged(tag + rest) == untagged(rest)
  claim tags_in(tag + rest)
    == if tag == empty_tag.bytes { tags_in(rest) } else { [tag] + tags_in(rest) }
}

// What follows has to be a tag or nothing, or it could complete a <s at the end of the text.
proof fn escaped_reads_back(text: [u8], rest: [u8]) {
  require rest.size == 0 or rest[0] == '<'
  claim untagged(escaped(text) + rest) == text + untagged(rest)
  claim tags_in(escaped(text) + rest) == tags_in(rest)

  if text.size == 0 { return }
  escaped_reads_back(text[1..], rest)
  if not begins_like_tag(text) { prove not begins_like_tag(escaped(text) + rest) }
}

proof fn tagged_reads_back(report: [u8], mentions: [Mention], from: Int) {
  require are_apart(mentions, report.size)
  require 0 <= from <= (mentions.first()?.start else report.size)
  claim untagged(tagged(report, mentions, from)) == report[from..]
  claim tags_in(tagged(report, mentions, from)) == tags_for(mentions)

  if mentions.size == 0 {
    escaped_reads_back(report[from..], [])
    return
  }

  first = mentions[0]
  after = tagged(report, mentions[1..], first.end)
  closed = closing_tag.bytes + after
  inside = escaped(report[first.start..first.end]) + closed

  // The copy is read back a piece at a time, from its end.
  tagged_reads_back(report, mentions[1..], first.end)
  tag_vanishes(closing_tag.bytes, after)
  escaped_reads_back(report[first.start..first.end], closed)
  tag_vanishes(tag_for(first.meaning), inside)  // As the closing tag did.
  escaped_reads_back(report[from..first.start], tag_for(first.meaning) + inside)
}
