fn names_in(text: Str, labels: [Text] = [built_in_label]) -> List<Text> {
  find(text, labels).map(heading => heading.name)
}

test "a heading starts with its label, after any indent" {
  indent = each("", " \t", "\u{c}", "\u{feff}", " \u{feff}\u{c}\u{feff} ")
  expect find("x\n{indent}sAMPLE:B7\nSee Sample: Z\nSample B8", [built_in_label])
    == [Heading { start: 2, name: "B7" }]
}

test "a name ends at a tab, two spaces, a comma and a space, or the line's end" {
  ending = each("\tpage 2", " \tpage 2", "  C12 H14", ", second crop", " , x", ", ", " ", "\nx", "")
  expect names_in("Sample: \t 1,2-diol é{ending}") == ["1,2-diol é"]
}

expect names_in("Sample: A,  B") == ["A"]

test "a name may be empty, or end with a comma" {
  expect names_in("Sample:\nA\nSample: , B\nSample: C,\nSample: D,\tE") == ["", "", "C,", "D,"]
}

test "the longest label that fits wins, and none fits part of a word" {
  labels: List<Text> = each(["Probe", "Probe Nr"], ["Probe Nr", "Probe"])
  expect names_in("Probe Nr 7\nProbe Nr7\nProben 8\nProbe9\nprobe", labels) == ["7", "Nr7", ""]
}

test "a label's own indent is dropped, and its other spaces match only themselves" {
  expect names_in("Lot 1\nLot: 2\nLab  no 3\nLab no 4", [" Lot ", "Lab no"]) == ["1", "4"]
  expect names_in("Lab\nno 5", ["Lab\nno"]).is_empty()
}
