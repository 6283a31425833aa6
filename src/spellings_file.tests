test "an entry reads back, whatever spaces are around its parts" {
  spelling = each("H3", "No. = 14", "a  b", "a#", "P2₁?")
  gap = each("", " ", "\t\u{a0}")
  is_assumed = each(false, true)
  mark = if is_assumed { "?" } else { "" }
  expect parse("{gap}{spelling}{gap}={gap}R 3 :H{gap}{mark}{gap}")
    == [Line.entry(Entry { spelling, symbol: "R 3 :H", is_assumed })]
}

test "one file may mix its line ends" {
  expect parse("\u{feff}#\ra\r\n\r=\n # b = c")
    == [Line.skipped, :malformed, :skipped, :malformed, :skipped]
}

table Fragment | text: Str {
  mark         | "\u{feff}"
  entry        | "H3 = R3:H\n"
  comment      | "# Ours\r\n"
  blank        | "\n"
  indent       | " "
}

test "byte-order marks change nothing, however files are joined" (fragments: List<Fragment>) {
  unmarked = fragments.filter(fragment => fragment != :mark)
  expect parse(fragments.map(fragment => fragment.text).join(""))
    == parse(unmarked.map(fragment => fragment.text).join(""))
}

table Token | text: Str {
  letter    | "à"
  equals    | "="
  doubt     | "?"
  comment   | "#"
  line_end  | "\n"
  dash      | "–"
  space     | " "
}

test "a file reads the same however each space and dash is stored" (tokens: List<(Token, u8)>) {
  stored = tokens.flat_map(((token, choice)) => match (token, choice % 3) {
    (:space, 1) => concat(["\u{a0}"])
    (:space, 2) => concat([[u8(0xa0)]])
    (:dash, 1) => concat([[u8(0x96)]])
    else => concat([token.text])
  })

  expect parse(stored) == parse(tokens.map(((token, _)) => token.text).join(""))
}
