// The copies and the table that `tag` makes, and `untag`.
import csv
import server/scenarios { CommandResult, read_file, run_command, write_file }
import /src/main { quartz, tag_table, tagged_quartz, with_tool }
import /src/settings

// Returns the group and the setting in each opening tag.
fn tags_in(tagged: Str) -> List<(Text, Text)> {
  tagged.split_text(`<sg group="`).list()[1..].map(rest => {
    parts = rest.split('"').list()
    ("{parts[0]}", "{parts[2]}")
  })
}

test "the spec's spellings are tagged in a copy" with scenarios {
  with_tool(() => {
    write_file("a.txt", "P 21/c, P2_1/c, P121/c1 and P 1 21/c 1")
    expect run_command("tag a.txt quartz.txt --out out").exit_code == 0

    open = `<sg group="14" setting="81">`
    expect read_file("out/a.txt")
      == "{open}P 21/c</sg>, {open}P2_1/c</sg>, {open}P121/c1</sg> and {open}P 1 21/c 1</sg>"
    expect read_file("out/quartz.txt") == tagged_quartz
    expect read_file("quartz.txt") == quartz
  })
}

test "the table has the groups of each report" with scenarios {
  with_tool(() => {
    write_file("a.txt", "Pnma, once P21/n and then P 21/c")
    write_file("blank.txt", "")
    expected = tag_table([
      "a.txt,14,P21/c,81 82,2",
      "a.txt,62,Pnma,292,1",
      "blank.txt,,,,0",
      "1987/quartz.txt,152,P3121,441,1",
    ])
    expect run_command("tag a.txt blank.txt 1987/quartz.txt -o out")
      == CommandResult { stdout: expected }
    expect read_file("out/blank.txt") == ""
  })
}

test "the table lists just the tags in the copy, for every setting" with scenarios {
  with_tool(() => {
    symbols = settings.all.map(setting => setting.full_symbols[0].spaced())
    write_file("a.txt", symbols.reversed().join("; ") + ` <sg group="2" setting="1">`)
    rows = csv.rows(run_command("tag a.txt -o out").stdout, ',')[1..]
    found = tags_in(read_file("out/a.txt") else panic("the copy is missing"))
    expect found.size == 530 and rows.size == 230
    for index, row in rows {
      labels = found.filter(((group, _)) => group == row[1]).map(((_, setting)) => setting)
      expect row[1] == "{index + 1}" and row[4] == "{labels.size}"
      expect Set.of(row[3].words().map(word => "{word}")) == Set.of(labels)
    }
  })
}

test "tag takes no notice of samples, cues or numbers" with scenarios {
  with_tool(() => {
    write_file("r.txt", "Sample: AW-112\nSpace group P21/c (No. 15). Atom C2 is split.\n")
    expect run_command("tag r.txt --out out")
      == CommandResult { stdout: tag_table(["r.txt,5,C2,9,1", "r.txt,14,P21/c,81,1"]) }
  })
}

test "a report that can't be read doesn't stop the others" with scenarios {
  with_tool(() => {
    run = run_command("tag gone.txt quartz.txt -o out")
    expect run.exit_code == 1
    expect run.stderr == "sgtag: left out gone.txt: \"gone.txt\": no such file or folder\n"
    expect run.stdout == tag_table(["quartz.txt,154,P3221,443,1"])
    expect read_file("out/quartz.txt") == tagged_quartz
  })
}

test "untag gives back a report, even one that has tags of its own" with scenarios {
  with_tool(() => {
    expect run_command("untag -", input: tagged_quartz) == CommandResult { stdout: quartz }

    write_file("tagged.txt", tagged_quartz)
    expect run_command("tag tagged.txt -o out").exit_code == 0
    expect run_command("untag out/tagged.txt") == CommandResult { stdout: tagged_quartz }
  })
}

test "untag gives back text that only looks like a tag" with scenarios {
  with_tool(() => {
    report = "Density <sg 2> in P-1, </sg> and <sg/>, then <sg"
    write_file("own.txt", report)
    expect run_command("tag own.txt --out out")
      == CommandResult { stdout: tag_table(["own.txt,2,P-1,2,1"]) }
    expect run_command("untag out/own.txt") == CommandResult { stdout: report }
  })
}

test "untag keeps a wrap, a lone < and a <sg that isn't closed" with scenarios {
  with_tool(() => {
    input = "Solved in <sg group=\"14\" setting=\"81\">P 21/\r\n c</sg>, a < b, and <sg"
    expect run_command("untag -", input: input)
      == CommandResult { stdout: "Solved in P 21/\r\n c, a < b, and <sg" }
  })
}
