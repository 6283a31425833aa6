import ./catalog { Meaning }

fn mentions_of(meanings: [Meaning]) -> List<Mention> {
  meanings.map(meaning => Mention { start: 0, end: 0, meaning })
}

test "a report has a line for each group, with its settings and a count" {
  mentions = mentions_of([
    Meaning { group: 227, setting: 525, is_assumed: true },
    Meaning { group: 14, setting: 82 },
    Meaning { group: 227, setting: 525 },
    Meaning { group: 14, setting: 81 },
    Meaning { group: 14, setting: 82 },
  ])
  expect lines("a.txt", mentions) == "a.txt,14,P21/c,81 82,3\na.txt,227,Fd-3m,525 525?,2\n"
}

expect lines("blank.txt", []) == "blank.txt,,,,0\n"

test "a report's name can't break the table or run as a formula" {
  expect csv.rows(lines("a, \"b\"\n.txt", []), ',')[0][0] == "a, \"b\"\n.txt"
  expect csv.rows(lines("=1+1", []), ',')[0][0] == "'=1+1"
}

test "the table lists just the groups that are mentioned" (meanings: List<Meaning>) {
  var expected = List<(Text, Text)>()
  for group in 1..=230 {
    count = meanings.count(meaning => meaning.group == group)
    if count > 0 { expected.push(("{group}", "{count}")) }
  }

  if meanings.is_empty() { expected.push(("", "0")) }
  expect csv.rows(lines("a", mentions_of(meanings)), ',').map(row => (row[1], row[4])) == expected
}
