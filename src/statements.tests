import ./catalog { Meaning }
import ./search { Finder }

// The last of these is also a number.
const spellings: List<Text> = ["P1", "Cc", "C2/c", "P 21 21 21", "#7"]

fn statements_in(text: Str) -> List<Statement> {
  finder = Finder.of(Map.of(spellings, spelling => (spelling, Meaning { group: 9, setting: 39 })))
  find(text, finder.mentions(text), [], [Cue.of("space group")])
}

fn stated_in(text: Str) -> List<Text> {
  statements_in(text).map(statement => text[statement.mention.start..statement.mention.end])
}

test "a list goes on past a comma, an or, or both" {
  separator = each(",", " or ", "\nOR\n", " , or\t", "\n,\nor\n", " or, ")
  number = each("", " (No. 9)", ",no.9", "#9", "\n(\n#\n9\n)", " No. 9)", " (No. 9")
  expect stated_in("space group Cc{number}{separator}C2/c{separator}P1") == ["Cc", "C2/c", "P1"]
}

test "nothing else continues a list" {
  separator = each(
    " ",
    "\n",
    " and ",
    "; ",
    ",, ",
    " or or ",
    ", or, ",
    ",\n\n",
    "\n\nor ",
    " nor ",
    " (9), ",
    " (No. ), ",
    ", (No. 9), ",
    " No. 9or ",
    " (No. 9) ",
    " (No.\n\n9), ",
    " #9 #9, ",
  )
  expect stated_in("space group Cc{separator}C2/c, P1") == ["Cc"]
}

test "a list goes on after a number, even if that's a user's spelling" {
  expect stated_in("space group Cc (#7) or C2/c") == ["Cc", "C2/c"]
}

test "a number is compared with the group by its value, however long it is" {
  zeros = "0".repeat(each(0, 1, 40))
  expect not statements_in("space group Cc #{zeros}9")[0].has_other_number
  other = each("0", "90", "265", "18446744073709551625", "9".repeat(100))
  expect statements_in("space group Cc #{zeros}{other}")[0].has_other_number
}

test "a symbol looks short before a slash, or before one space or a wrap and a digit or bar" {
  gap = each(" ", "\n", " \t\n  ")
  for rest in ["/", "{gap}0", "{gap}9th", "{gap}BAR."] {
    expect statements_in("space group P1{rest}")[0].looks_short
  }

  for rest in ["", "{gap}", " /", "  3", "\t3", "\n\n3", "{gap}barium", "{gap}²"] {
    expect not statements_in("space group P1{rest}")[0].looks_short
  }
}

test "with no number, a symbol looks short before all but a space or closing punctuation" {
  closers = " \u{a0}\t\r\n\u{c}.,;:?!)]'\""
  for code in 0..0x2100 {
    next = "{Char.of(u32(code)) else panic("these are all characters")}"
    stated = statements_in(prose.plain_text("space group P1{next}"))

    // A letter or a digit leaves no symbol.
    if stated is [statement] { expect statement.looks_short == not closers.contains(next) }
  }
}

test "with no number, a symbol looks short before a full stop or a comma and a digit" {
  (mark, digit) = (each(".", ","), each(0..=9))
  expect statements_in("space group P1{mark}{digit}")[0].looks_short
  for rest in ["{mark} {digit}", "{mark}\n{digit}", "{mark}²", "{mark}a", ":{digit}"] {
    expect not statements_in("space group P1{rest}")[0].looks_short
  }
}

test "a symbol doesn't look short before its number, even a wrong one" {
  sign = each("(No. ", "(#", "#", "(\nno.")
  expect not statements_in("space group Cc{sign}{each("9", "1", "9".repeat(100))})")[0].looks_short
  expect statements_in("space group Cc{sign})")[0].looks_short
}
