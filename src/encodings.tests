test "UTF-8 decodes to itself" (text: Text) { expect decode(text) == text }

// A log may be begun in one encoding, and added to in another.
test "UTF-16 is noticed wherever it has a symbol" (plain: Text, before: Text, after: Text) {
  var units = List<u16>()
  units.extend_utf16(each("", "\u{feff}") + before + each("P1", "in P−1", "Fd-3m") + after)

  var report = copy each("", plain).bytes
  is_big_endian = each(false, true)
  for unit in units {
    if is_big_endian { report.put_be16(unit) } else { report.put_le16(unit) }
  }

  expect looks_like_utf_16(report)
}

test "a report that's padded with NULs isn't taken for UTF-16" (text: Text) {
  expect not looks_like_utf_16(text.replace("\u{0}", "") + "\u{0}".repeat(each(0..4)))
}
