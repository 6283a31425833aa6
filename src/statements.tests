import ./catalog { Meaning }
import ./search { Finder }

// The last of these is also a number.
const spellings: List<Text> = ["P1", "Cc", "C2/c", "P 21 21 21", "#7"]

fn statements_in(text: Str) -> List<Statement> {
  finder = Finder.of(Map.of(spellings, spelling => (spelling, Meaning { group: 9, setting: 39 })))
  find(text, finder.mentions(text), [], [Cue.of("space group")])
}

fn stated_in(text: Str) -> List<Text> {
  statements_in(text).map(statement => text[statement.mention.start..statement.mention.end])
}

test "a list goes on past a comma, an or, or both" {
  separator = each(",", " or ", "\nOR\n", " , or\t", "\n,\nor\n", " or, ")
  number = each("", " (No. 9)", ",no.9", "#9", "\n(\n#\n9\n)", " No. 9)", " (No. 9")
  expect stated_in("space group Cc{number}{separator}C2/c{separator}P1") == ["Cc", "C2/c", "P1"]
}

test "nothing else continues a list" {
  separator = each(
    " ",
    "\n",
    " and ",
    "; ",
    ",, ",
    " or or ",
    ", or, ",
    ",\n\n",
    "\n\nor ",
    " nor ",
    " (9), ",
    " (No. ), ",
    ", (No. 9), ",
    " No. 9or ",
    " (No. 9) ",
    " (No.\n\n9), ",
    " #9 #9, ",
  )
  expect stated_in("space group Cc{separator}C2/c, P1") == ["Cc"]
}

test "a list goes on after a number, even if that's a user's spelling" {
  expect stated_in("space group Cc (#7) or C2/c") == ["Cc", "C2/c"]
}
