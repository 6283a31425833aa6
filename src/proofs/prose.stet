// Why a report's plain text doesn't depend on how its lines end.
part of prose

pub proof fn line_feeds_are_restored(report: [u8], ending: Str) {
  require not report.has('\r') and (ending == "\r\n" or ending == "\r")
  claim with_line_feeds(report) == report
  claim with_line_feeds(report.replace("\n", ending)) == report

  replacing_is_undone(report, ending)
  if ending == "\r" {
    nothing_is_replaced(report.replace("\n", ending), "\r\n", "\n", 1)
  }
}

// A phrase that has no line break is found however the lines end.
pub proof fn phrases_are_kept(report: [u8], ending: Str, phrase: [u8]) {
  require (ending == "\r\n" or ending == "\r") and not phrase.has('\r') and not phrase.has('\n')
  decreases report.size
  claim report.replace("\n", ending).contains(phrase) == report.contains(phrase)

  if report.find('\n') is some(at) {
    rest = report[at + 1..]
    phrases_are_kept(rest, ending, phrase)
    first_is_replaced(report[..at], "\n", rest, ending)
    is_on_one_side(report[..at], "\n", rest, phrase)
    is_on_one_side(report[..at], ending, rest.replace("\n", ending), phrase)
  }
}

proof fn is_on_one_side(before: [u8], gap: [u8], after: [u8], phrase: [u8]) {
  require gap.size > 0 and every byte in gap { not phrase.has(byte) }
  claim (before + gap + after).contains(phrase)
    == (before.contains(phrase) or after.contains(phrase))
}

proof fn replacing_is_undone(report: [u8], ending: Str) {
  require not report.has('\r') and (ending == "\r\n" or ending == "\r")
  decreases report.size
  claim report.replace("\n", ending).replace(ending, "\n") == report
  claim if ending == "\r" { not report.replace("\n", ending).has('\n') }

  if report.find('\n') is some(at) {
    rest = report[at + 1..]
    replacing_is_undone(rest, ending)
    first_is_replaced(report[..at], "\n", rest, ending)
    first_is_replaced(report[..at], ending, rest.replace("\n", ending), "\n")
  }
}

proof fn nothing_is_replaced(text: [u8], piece: [u8], other: [u8], missing: Int) {
  require 0 <= missing < piece.size and not text.has(piece[missing])
  claim text.replace(piece, other) == text
}

proof fn first_is_replaced(before: [u8], piece: [u8], rest: [u8], other: [u8]) {
  require piece.size > 0 and not before.has(piece[0])
  claim (before + piece + rest).replace(piece, other) == before + other + rest.replace(piece, other)

  prove appears_at(before + piece + rest, piece, before.size)
}
