const p21_c = Meaning { group: 14, setting: 81 }

test "a mention is wrapped in its group and setting" {
  mentions = [
    Mention { start: 0, end: 5, meaning: p21_c },
    Mention { start: 7, end: 12, meaning: Meaning { group: 227, setting: 525, is_assumed: true } },
  ]
  expect add("P21/c, Fd-3m", mentions).utf8()
    == `<sg group="14" setting="81">P21/c</sg>, <sg group="227" setting="525?">Fd-3m</sg>`
}

test "only text that looks like a tag is broken up" {
  expect add("a < b > c <s> </s>", []).utf8() == "a < b > c <s> </s>"
  expect add("<sg>x</sg>", []).utf8() == "<<sg/>sg>x<<sg/>/sg>"
}

test "a tag that's never closed is left as it is" {
  expect remove("a</sg> <sg b").utf8() == "a <sg b"
}

table Piece | text: Str {
  open      | "<"
  slash     | "/"
  s         | "s"
  g         | "g"
  close     | ">"
  start     | "<sg"
  end       | "</sg>"
  line      | "\r\n"
}

test "removing the tags gives back any report" (pieces: List<(Piece, u8?, Bool)>) {
  var report = List<u8>(), mentions = List<Mention>()
  for (piece, extra_byte, is_mention) in pieces {
    start = report.size
    report.extend(piece.text)
    if is_mention {
      mentions.push(Mention { start, end: report.size, meaning: p21_c })
    }

    if extra_byte is some(byte) { report.push(byte) }
  }

  expect remove(add(report, mentions)) == report
}
