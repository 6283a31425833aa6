// These tests run the real main on a simulated machine.
import csv
import file_details
import system
import server/scenarios {
  CommandResult, main_host, read_file, read_file_bytes, run_command, write_file,
}

const quartz = "Quartz is P 32 2 1.\r\n"
const tagged_quartz = "Quartz is <sg group=\"154\" setting=\"443\">P 32 2 1</sg>.\r\n"

fn with_tool(scene: fn()) {
  files: List<(Str, [u8])> = [("quartz.txt", quartz), ("1987/quartz.txt", "Or P3121?")]
  scenarios.run(main, autostart: false, files: files, scene)
}

// Returns what `tag` prints, if its table has these rows.
fn tag_table(rows: [Str]) -> Text { table_of("report,group,symbol,settings,mentions", rows) }

fn samples_table(rows: [Str]) -> Text {
  table_of("report,sample,group,symbol,settings,lines,check", rows)
}

fn table_of(header: Str, rows: [Str]) -> Text { "{header}\n" + rows.map(row => "{row}\n").join("") }

test "the spec's spellings are tagged in a copy" with scenarios {
  with_tool(() => {
    write_file("a.txt", "P 21/c, P2_1/c, P121/c1 and P 1 21/c 1")
    expect run_command("tag a.txt quartz.txt --out out").exit_code == 0

    open = `<sg group="14" setting="81">`
    expect read_file("out/a.txt")
      == "{open}P 21/c</sg>, {open}P2_1/c</sg>, {open}P121/c1</sg> and {open}P 1 21/c 1</sg>"
    expect read_file("out/quartz.txt") == tagged_quartz
    expect read_file("quartz.txt") == quartz
  })
}

test "the table has the groups of each report" with scenarios {
  with_tool(() => {
    write_file("a.txt", "Pnma, once P21/n and then P 21/c")
    write_file("blank.txt", "")
    expected = tag_table([
      "a.txt,14,P21/c,81 82,2",
      "a.txt,62,Pnma,292,1",
      "blank.txt,,,,0",
      "1987/quartz.txt,152,P3121,441,1",
    ])
    expect run_command("tag a.txt blank.txt 1987/quartz.txt -o out")
      == CommandResult { stdout: expected }
    expect read_file("out/blank.txt") == ""
  })
}

// Returns the group and the setting in each opening tag.
fn tags_in(tagged: Str) -> List<(Text, Text)> {
  tagged.split_text(`<sg group="`).list()[1..].map(rest => {
    parts = rest.split('"').list()
    ("{parts[0]}", "{parts[2]}")
  })
}

test "the table lists just the tags in the copy, for every setting" with scenarios {
  with_tool(() => {
    symbols = settings.all.map(setting => setting.full_symbols[0].spaced())
    write_file("a.txt", symbols.reversed().join("; ") + ` <sg group="2" setting="1">`)
    rows = csv.rows(run_command("tag a.txt -o out").stdout, ',')[1..]
    found = tags_in(read_file("out/a.txt") else panic("the copy is missing"))
    expect found.size == 530 and rows.size == 230
    for index, row in rows {
      labels = found.filter(((group, _)) => group == row[1]).map(((_, setting)) => setting)
      expect row[1] == "{index + 1}" and row[4] == "{labels.size}"
      expect Set.of(row[3].words().map(word => "{word}")) == Set.of(labels)
    }
  })
}

test "ordinary words aren't tagged, though older forms and capitals are" with scenarios {
  with_tool(() => {
    words = "An A 2mm film of PCBM and PMMA, with Pb and Am, at 10 Pa by 3 PM. PM3 and PCNA too.\n"
    write_file("words.txt", words)
    write_file("old.txt", "PNMA, Cmca, Fm3m and P21/C, but not p21/c.\n")
    expected = tag_table([
      "words.txt,,,,0",
      "old.txt,14,P21/c,81,1",
      "old.txt,62,Pnma,292,1",
      "old.txt,64,Cmce,304,1",
      "old.txt,225,Fm-3m,523,1",
    ])
    expect run_command("tag words.txt old.txt --out out") == CommandResult { stdout: expected }
  })
}

test "a symbol with its first part set off is tagged whole" with scenarios {
  with_tool(() => {
    write_file("d.txt", "Space group P 32 21; also P 43 212, P 61 22, P63/m mc and F 41 32.\n")
    write_file("e.txt", "P4(3) 2(1)2, Fd 3m and F d -3m :2. In P1 21 reflections were lost.\n")
    expected = tag_table([
      "d.txt,96,P43212,373,1",
      "d.txt,154,P3221,443,1",
      "d.txt,178,P6122,472,1",
      "d.txt,194,P63/mmc,488,1",
      "d.txt,210,F4132,506,1",
      "e.txt,1,P1,1,1",
      "e.txt,96,P43212,373,1",
      "e.txt,227,Fd-3m,525? 526,2",
    ])
    expect run_command("tag d.txt e.txt --out out") == CommandResult { stdout: expected }
  })
}

test "a slash may have a space on one side, and a screw axis be in TeX or HTML" with scenarios {
  with_tool(() => {
    slashes = "Form one is P21/ c, form two is P 21 /n, and form three is P21\n/c. "
      + "The metal is P63/ mmc. The typo P21/ x stays.\n"
    write_file("slash.txt", slashes)
    screws = `Refined in P2$_1$/c and P2$_{1}$2$_{1}$2$_{1}$, then in P6<sub>3</sub>/ m.`
    write_file("screw.txt", screws)
    expected = tag_table([
      "slash.txt,4,P21,6,1",
      "slash.txt,14,P21/c,81 82,3",
      "slash.txt,194,P63/mmc,488,1",
      "screw.txt,14,P21/c,81,1",
      "screw.txt,19,P212121,115,1",
      "screw.txt,176,P63/m,470,1",
    ])
    expect run_command("tag slash.txt screw.txt --out out") == CommandResult { stdout: expected }
  })
}

test "a bar may be a macron on either side of its digit, or any hyphen" with scenarios {
  with_tool(() => {
    report = "P1¯, P ¯1, P4¯21c, R3¯c:H, Pm\u{2011}3m, Fm3¯m and Ia\u{2010}3d, all held at P 1 bar."
    write_file("bar.txt", report)
    expected = tag_table([
      "bar.txt,1,P1,1,1",
      "bar.txt,2,P-1,2,2",
      "bar.txt,114,P-421c,391,1",
      "bar.txt,167,R-3c,460,1",
      "bar.txt,221,Pm-3m,517,1",
      "bar.txt,225,Fm-3m,523,1",
      "bar.txt,230,Ia-3d,530,1",
    ])
    expect run_command("tag bar.txt --out out") == CommandResult { stdout: expected }
  })
}

test "a bar may be a word, after a hyphen, in brackets or in capitals" with scenarios {
  with_tool(() => {
    report = "P1-bar, P1(bar), P1BAR, P 1-BAR and P1(BAR).\n"
      + "R3BARM, P 21/A 3BAR, Fd3-barm:2 and P4(bar)2(1)c.\nNot P 1 bar, P1-barium or P1BARE.\n"
    write_file("bars.txt", report)
    expected = tag_table([
      "bars.txt,1,P1,1,2",
      "bars.txt,2,P-1,2,5",
      "bars.txt,114,P-421c,391,1",
      "bars.txt,166,R-3m,458?,1",
      "bars.txt,205,Pa-3,501,1",
      "bars.txt,227,Fd-3m,526,1",
    ])
    expect run_command("tag bars.txt --out out") == CommandResult { stdout: expected }
  })
}

test "samples reads a bar that's a word as part of its symbol" with scenarios {
  with_tool(() => {
    report = "Sample: A\nspace group P1(bar) (No. 2)\nSample: B\nspace group P1 or P1-bar.\n"
      + "Sample: C\nspace group P 21/A\n3BAR\n"
    write_file("r.txt", report)
    expected = samples_table([
      "r.txt,A,2,P-1,2,2,",
      "r.txt,B,1,P1,1,4,several",
      "r.txt,B,2,P-1,2,4,several",
      "r.txt,C,205,Pa-3,501,6,wrapped",
    ])
    expect run_command("samples r.txt") == CommandResult { stdout: expected }
  })
}

test "a symbol that runs on to the next line is one mention" with scenarios {
  with_tool(() => {
    write_file("a.txt", "The crystals are orthorhombic, space group P 21\n21 21, with Z = 4.\n")
    write_file("e.txt", "P4(3) 2(1)2 and P 31\n21.\n")
    expected = tag_table([
      "a.txt,19,P212121,115,1",
      "e.txt,96,P43212,373,1",
      "e.txt,152,P3121,441,1",
    ])
    expect run_command("tag a.txt e.txt -o out") == CommandResult { stdout: expected }
    expect read_file("out/a.txt")
      == "The crystals are orthorhombic, space group "
        + "<sg group=\"19\" setting=\"115\">P 21\n21 21</sg>, with Z = 4.\n"
  })
}

test "a wrap may have any line break and indent, and untag gives them back" with scenarios {
  with_tool(() => {
    report = "Form one is P 21/\r\n    c and form two is P \r\n\t21/n. The salt is F m -3\rm,\r\n"
      + "and the spinel is F d\r\n-3 m\r\n:2.\r\n"
    write_file("b.txt", report)
    expected =
      tag_table(["b.txt,14,P21/c,81 82,2", "b.txt,225,Fm-3m,523,1", "b.txt,227,Fd-3m,526,1"])
    expect run_command("tag b.txt -o out") == CommandResult { stdout: expected }
    expect run_command("untag out/b.txt") == CommandResult { stdout: report }
  })
}

test "a wrap doesn't add just one digit to a whole spelling" with scenarios {
  with_tool(() => {
    write_file("list.txt", "2. Space group: P21\n3. Cell: see below\n")
    write_file("end.txt", "Solved in P 21 21\n2. Also tried P 1 21/c\n1.\n")
    expected = tag_table([
      "list.txt,4,P21,6,1",
      "end.txt,14,P21/c,81,1",
      "end.txt,18,P21212,112,1",
    ])
    expect run_command("tag list.txt end.txt -o out") == CommandResult { stdout: expected }
  })
}

test "a blank line or a gap between columns ends a symbol" with scenarios {
  with_tool(() => {
    write_file("blank.txt", "Solved in P 21\n \n21 21 were measured.\n")
    write_file("columns.txt", "P 21   21 21\nP 21\t21 21\n")
    write_file("touch.txt", "Solved in P 21\n21 21st time lucky.\n")
    expected = tag_table([
      "blank.txt,4,P21,6,1",
      "columns.txt,4,P21,6,2",
      "touch.txt,4,P21,6,1",
    ])
    expect run_command("tag blank.txt columns.txt touch.txt -o out")
      == CommandResult { stdout: expected }
  })
}

test "a user's spellings may be wrapped" with scenarios {
  with_tool(() => {
    write_file("ours.txt", "H 3 2 = R32:H\nP 21 upon c = P21/c\n")
    write_file("c.txt", "Indexed in H\n  3 2, or in P 21 upon\nc.\n")
    expect run_command("tag c.txt -o out --spellings ours.txt")
      == CommandResult { stdout: tag_table(["c.txt,14,P21/c,81,1", "c.txt,155,R32,444,1"]) }
  })
}

test "untag gives back a report, even one that has tags of its own" with scenarios {
  with_tool(() => {
    expect run_command("untag -", input: tagged_quartz) == CommandResult { stdout: quartz }

    write_file("tagged.txt", tagged_quartz)
    expect run_command("tag tagged.txt -o out").exit_code == 0
    expect run_command("untag out/tagged.txt") == CommandResult { stdout: tagged_quartz }
  })
}

test "untag gives back text that only looks like a tag" with scenarios {
  with_tool(() => {
    report = "Density <sg 2> in P-1, </sg> and <sg/>, then <sg"
    write_file("own.txt", report)
    expect run_command("tag own.txt --out out")
      == CommandResult { stdout: tag_table(["own.txt,2,P-1,2,1"]) }
    expect run_command("untag out/own.txt") == CommandResult { stdout: report }
  })
}

test "untag keeps a wrap, a lone < and a <sg that isn't closed" with scenarios {
  with_tool(() => {
    input = "Solved in <sg group=\"14\" setting=\"81\">P 21/\r\n c</sg>, a < b, and <sg"
    expect run_command("untag -", input: input)
      == CommandResult { stdout: "Solved in P 21/\r\n c, a < b, and <sg" }
  })
}

test "bytes that aren't UTF-8 are kept" with scenarios {
  with_tool(() => {
    angstrom: [u8; 1] = [0xc5]
    write_file("old.txt", concat(["P1, 5 ", angstrom]))
    expect run_command("tag old.txt -o out").exit_code == 0
    expect read_file_bytes("out/old.txt")
      == concat([`<sg group="1" setting="1">P1</sg>, 5 `, angstrom])
  })
}

test "a user's spellings are found in a Latin-1 report" with scenarios {
  with_tool(() => {
    (macron, raised_one): ([u8; 1], [u8; 1]) = ([0xaf], [0xb9])
    write_file("ours.txt", "P1¯ = P-1\nP2¹/c = P21/c\n")
    write_file("old.txt", concat(["P1", macron, " or P2", raised_one, "/c"]))
    expect run_command("tag old.txt -o out -s ours.txt")
      == CommandResult { stdout: tag_table(["old.txt,2,P-1,2,1", "old.txt,14,P21/c,81,1"]) }
  })
}

test "a no-break space is a space, in a symbol, around a wrap and in the spellings" with scenarios {
  with_tool(() => {
    space = each(concat(["\u{a0}"]), concat([[u8(0xa0)]]))
    report =
      "P~21~21~21, P 21~21 21 and P 21~\n~~21 21; H~3~2 and hex 32; P 21~~21 21.\n".bytes.replace(
        "~",
        space,
      )
    write_file("gaps.txt", report)
    write_file("ours.txt", "H 3 2 = R32:H\nhex~32~=~H~3 2?\n".bytes.replace("~", space))
    expected =
      tag_table(["gaps.txt,4,P21,6,1", "gaps.txt,19,P212121,115,3", "gaps.txt,155,R32,444 444?,2"])
    expect run_command("tag gaps.txt -o out -s ours.txt") == CommandResult { stdout: expected }
    expect tags.remove(read_file_bytes("out/gaps.txt") else panic("the copy is missing")) == report
  })
}

test "the dash that Windows writes is a bar, and the copy keeps its byte" with scenarios {
  with_tool(() => {
    symbol = concat(["Pm", [u8(0x96)], "3m"])
    write_file("a.txt", symbol)
    expect run_command("tag a.txt -o out")
      == CommandResult { stdout: tag_table(["a.txt,221,Pm-3m,517,1"]) }
    expect read_file_bytes("out/a.txt")
      == concat([`<sg group="221" setting="517">`, symbol, "</sg>"])
  })
}

test "the table shows every character of a name, in UTF-8, Latin-1 or both" with scenarios {
  with_tool(() => {
    var names = List<Text>(), expected = List<Text>()
    for number in 0xa1..=0xff {
      byte = u8(number)
      names += ["Prüfung/a{Char(byte)}", system.decode_file_name(concat(["Prüfung/b", [byte]]))]
      expected += ["Prüfung/a{Char(byte)}", "Prüfung/b{Char(byte)}"]
    }

    for name in names { write_file(name, "") }
    run = run_command("tag {names.join(" ")} -o out")
    expect run.exit_code == 0
    expect csv.rows(run.stdout, ',')[1..].map(row => row[0]) == expected
  })
}

test "a UTF-16 report is copied, with a warning" with scenarios {
  with_tool(() => {
    utf_16: [u8; 6] = [0xff, 0xfe, 'P', 0, '1', 0]
    write_file("a.txt", utf_16)
    expect run_command("tag a.txt -o out") == CommandResult {
      stdout: tag_table(["a.txt,,,,0"]),
      stderr: "sgtag: a.txt looks like UTF-16, so save it as UTF-8 to have its symbols found\n",
    }

    expect read_file_bytes("out/a.txt") == concat([utf_16])
  })
}

test "a UTF-16 report with no byte-order mark gets the warning too" with scenarios {
  with_tool(() => {
    utf_16: [u8; 4] = each(['P', 0, '1', 0], [0, 'P', 0, '1'])
    write_file("a.txt", utf_16)
    expect run_command("tag a.txt -o out") == CommandResult {
      stdout: tag_table(["a.txt,,,,0"]),
      stderr: "sgtag: a.txt looks like UTF-16, so save it as UTF-8 to have its symbols found\n",
    }
  })
}

test "a report that can't be read doesn't stop the others" with scenarios {
  with_tool(() => {
    run = run_command("tag gone.txt quartz.txt -o out")
    expect run.exit_code == 1
    expect run.stderr == "sgtag: left out gone.txt: \"gone.txt\": no such file or folder\n"
    expect run.stdout == tag_table(["quartz.txt,154,P3221,443,1"])
    expect read_file("out/quartz.txt") == tagged_quartz
  })
}

test "a copy never replaces a report" with scenarios {
  with_tool(() => {
    run = run_command("tag quartz.txt 1987/quartz.txt -o 1987" + each("", " --replace"))
    expect run.exit_code == 1
    expect run.stderr.count("its copy would replace an input") == 2
    expect read_file("1987/quartz.txt") == "Or P3121?"
  })
}

test "a copy replaces an original report of its name only with --replace" with scenarios {
  with_tool(() => {
    write_file("1987/a.txt", "The 1987 sample is Pnma.\n")
    write_file("1988/a.txt", "The 1988 sample is P21/c.\n")
    write_file("1988/b.txt", "Its salt is C2/c.\n")
    run = run_command("tag 1988/a.txt 1988/b.txt --out 1987")
    expect read_file("1987/a.txt") == "The 1987 sample is Pnma.\n"
    expect run.exit_code == 1
    expect run.stdout == tag_table(["1988/b.txt,15,C2/c,90,1"])
    expect run.stderr.contains("left out 1988/a.txt") and run.stderr.contains("--replace")

    forced = run_command("tag 1988/a.txt 1987/b.txt --out 1987 --replace")
    expect forced.exit_code == 1 and forced.stderr.contains("input")
    expect forced.stdout == tag_table(["1988/a.txt,14,P21/c,81,1"])
    expect run_command("untag 1987/a.txt").stdout == "The 1988 sample is P21/c.\n"
  })
}

test "a rerun replaces a copy that differs only in its tags" with scenarios {
  with_tool(() => {
    write_file("a.txt", "Solved in P21/ c.\n")
    write_file("out/a.txt", "Solved in <sg group=\"4\" setting=\"6\">P21</sg>/ c.\n")
    expect run_command("tag a.txt --out out")
      == CommandResult { stdout: tag_table(["a.txt,14,P21/c,81,1"]) }
    expect read_file("out/a.txt") == "Solved in <sg group=\"14\" setting=\"81\">P21/ c</sg>.\n"
  })
}

test "with --replace, a copy replaces one from an earlier run, but not from this one"
    with scenarios {
  with_tool(() => {
    expect run_command("tag 1987/quartz.txt -o out").exit_code == 0

    run = run_command("tag quartz.txt 1987/quartz.txt -o out --replace")
    expect run.exit_code == 1
    expect run.stderr.contains("its copy would replace that of a report with the same name")
    expect not run.stdout.contains("1987")
    expect read_file("out/quartz.txt") == tagged_quartz
  })
}

test "a copy doesn't replace one from this run, even of the same text" with scenarios {
  with_tool(() => {
    write_file("1987/quartz.txt", quartz)
    run = run_command("tag quartz.txt 1987/quartz.txt -o out")
    expect run.exit_code == 1
    expect run.stderr.contains("its copy would replace that of a report with the same name")
    expect run.stdout == tag_table(["quartz.txt,154,P3221,443,1"])
  })
}

test "a user's spellings compete with the built-in ones by length" with scenarios {
  with_tool(() => {
    write_file("ours", "P 21 = P21\nP 21 upon c = P21/c\n")
    write_file("a.txt", "P 21 upon c, P 21/n")
    expect run_command("tag a.txt -o out --spellings ours").exit_code == 0
    expect read_file("out/a.txt")
      == `<sg group="14" setting="81">P 21 upon c</sg>, <sg group="14" setting="82">P 21/n</sg>`
  })
}

test "every spellings file is read, and may use an earlier one's spellings" with scenarios {
  with_tool(() => {
    write_file("one.txt", "H3 = R3:H\nH 3 2 = R32:H")
    write_file("two.txt", "hex\u{a0}32 = H 3 2?\nH32 = R32:H\n")
    write_file("a.txt", "H3, H32, H\u{a0}3\u{a0}2 and hex 32")
    expect run_command("tag a.txt --out out --spellings one.txt --spellings two.txt")
      == CommandResult { stdout: tag_table(["a.txt,146,R3,433,1", "a.txt,155,R32,444 444?,3"]) }
  })
}

test "a spellings file may have a byte-order mark, and mix its line ends" with scenarios {
  with_tool(() => {
    write_file("r.txt", "Fd3m, Fd-3m and C-1.\n")
    write_file("ours.txt", "\u{feff}# Ours\rFd3m = Fd-3m:2\r\nC-1 = P-1?\r")
    expected = tag_table(["r.txt,2,P-1,2?,1", "r.txt,227,Fd-3m,525? 526,2"])
    expect run_command("tag r.txt --out out --spellings ours.txt")
      == CommandResult { stdout: expected }
  })
}

test "samples names the line of a mistake in a spellings file whose lines end in CR"
    with scenarios {
  with_tool(() => {
    write_file("r.txt", "Sample: A\nspace group H3\n")
    write_file("ours.txt", "H3 = R3:H\rH32 = Q32\r")
    stderr = "sgtag: ours.txt, line 2: what follows the = isn't a known spelling\n"
    expect run_command("samples r.txt --spellings ours.txt")
      == CommandResult { exit_code: 2, stderr }
  })
}

test "a spellings file may not move a built-in spelling to another group" with scenarios {
  with_tool(() => {
    write_file("r.txt", "Solved in P1.\n")
    write_file("ours.txt", "# Our printer lost its bars\nP1 = P-1\n")
    stderr = "sgtag: ours.txt, line 2: that spelling already stands for another group\n"
    expect run_command("tag r.txt --out out --spellings ours.txt")
      == CommandResult { exit_code: 2, stderr }
  })
}

test "a spellings file may not contradict an earlier one" with scenarios {
  with_tool(() => {
    write_file("one.txt", "# Ours\nH32 = R32:H\nH3 = R3:H\n")
    write_file("two.txt", "H3 = R3:R\n")
    stderr = "sgtag: two.txt, line 1: an earlier line gave that spelling another setting\n"
    expect run_command("tag quartz.txt --out out --spellings one.txt --spellings two.txt")
      == CommandResult { exit_code: 2, stderr }
  })
}

test "lines mean the same however they're shared among three files" with scenarios {
  set_time_limit(120s)
  with_tool(() => {
    last_line = each("y = x?", "H3 = R3:R")
    lines: List<Text> = ["H3 = R3:H", "x = H3", last_line]
    first_cut = each(0..=lines.size)
    second_cut = each(first_cut..=lines.size)
    files = [lines[..first_cut], lines[first_cut..second_cut], lines[second_cut..]]
    for index, file in files { write_file("{index}.txt", file.join("\n")) }
    write_file("a.txt", "H3, x and y")

    run = run_command("tag a.txt -o out -s 0.txt -s 1.txt -s 2.txt")
    if last_line == "y = x?" {
      expect run == CommandResult { stdout: tag_table(["a.txt,146,R3,433 433?,3"]) }
    } else {
      index = files.find_last_where(file => file.size > 0) else panic("the lines are in no file")
      expect run.exit_code == 2
      expect run.stderr.starts_with("sgtag: {index}.txt, line {files[index].size}: ")
    }
  })
}

test "nothing is written if the spellings can't be used" with scenarios {
  with_tool(() => {
    write_file("ours", "H3 = R3:H\nPnma = P1\n")
    stderr = "sgtag: ours, line 2: that spelling already stands for another group\n"
    expect run_command("tag quartz.txt -o out -s ours") == CommandResult { exit_code: 2, stderr }
    expect run_command("tag quartz.txt -o out -s gone")
      == CommandResult { exit_code: 1, stderr: "sgtag: \"gone\": no such file or folder\n" }
    expect read_file("out/quartz.txt") is none
  })
}

test "a copy never replaces any of the spellings files" with scenarios {
  with_tool(() => {
    write_file("1987/quartz.txt", "H3 = R3:H")
    write_file("ours", "H32 = R32:H")
    options = each("-s 1987/quartz.txt", "-s ours -s 1987/quartz.txt", "-s 1987/quartz.txt -s ours")
    flag = each("", " --replace")
    expect run_command("tag quartz.txt -o 1987 {options}{flag}").exit_code == 1
    expect read_file("1987/quartz.txt") == "H3 = R3:H"
  })
}

test "a spellings file that has a copy's name is still used for the other reports" with scenarios {
  with_tool(() => {
    write_files([("b.txt", "Indexed in H3.\n"), ("c.txt", "Also H3.\n")])
    write_file("out/b.txt", "H3 = R3:H\n")
    run = run_command("tag b.txt c.txt --spellings out/b.txt --out out --replace")
    expect run.exit_code == 1 and run.stdout == tag_table(["c.txt,146,R3,433,1"])
    expect run.stderr.contains("an input")
    expect run_command("untag out/b.txt") == CommandResult { stdout: "H3 = R3:H\n" }
  })
}

test "settings says what each number stands for" with scenarios {
  with_tool(() => {
    lines = run_command("settings").stdout.lines().map(line => "{line}")
    expect lines.size == 531
    expect lines[0] == "setting,group,symbol"
    expect lines[81] == "81,14,P 1 21/c 1"
    expect lines[526] == "526,227,F 41/d -3 2/m :2"
  })
}

test "a wrong command line exits with 2" with scenarios {
  with_tool(() => {
    expect run_command(each("", "tag -o out", "tag quartz.txt", "untag", "samples")).exit_code == 2
  })
}

test "samples counts only the first symbol within reach of a cue" with scenarios {
  with_tool(() => {
    report = "Sample: five\nThe space group was later found to be Pnma.\nSample: six\n"
      + "The space group was much later found to be Pnma.\nSample: stop\n"
      + "The space group is unknown. Atom C2 is split.\nSample: blank\nSpace group\n \n"
      + "P1 0.12 0.34\nSample: last\nSpace group:\nSample: C2\n"
      + "Subspace group P2 and space grouping P2\nSample: dots\nSPACEGROUP....... P 21/n\n"
      + "Space group No. 14, P21/c\n_symmetry_space_group_name_H-M 'P 1 21/c 1'\n"
    write_file("reach.txt", report)
    expected = samples_table([
      "reach.txt,five,62,Pnma,292,2,",
      "reach.txt,six,,,,,none",
      "reach.txt,stop,,,,,none",
      "reach.txt,blank,,,,,none",
      "reach.txt,last,,,,,none",
      "reach.txt,C2,,,,,none",
      "reach.txt,dots,14,P21/c,81 82,16 17 18,",
    ])
    expect run_command("samples reach.txt") == CommandResult { stdout: expected }
  })
}

test "headings with the same name are one sample" with scenarios {
  with_tool(() => {
    report = "Standard: space group Fd3m\r  SAMPLE:\u{a0}1,2-diol \rSpace-group P-1\r"
      + "\u{c}sample:B7, space group Pnma\rSee Sample: Z for space group Pnma or P n m a.\r"
      + "Sample: 1,2-diol\tpage 2\rSpace\u{a0}group P-1 and C2\r"
    write_file("names.txt", report)
    expected = samples_table([
      "names.txt,,227,Fd-3m,525?,1,",
      "names.txt,\"1,2-diol\",2,P-1,2,3 7,",
      "names.txt,B7,62,Pnma,292,4 5,",
    ])
    expect run_command("samples names.txt") == CommandResult { stdout: expected }
  })
}

test "samples has a row for each report that can be read" with scenarios {
  with_tool(() => {
    write_file("1988/r.txt", "\u{feff}Sample: A\nSpace group P212121\n")
    write_file("1987/r.txt", "Refined in P21/c.\n")
    write_file("empty.txt", "")
    expected = samples_table([
      "1988/r.txt,A,19,P212121,115,2,",
      "1987/r.txt,,,,,,none",
      "empty.txt,,,,,,none",
    ])
    expect run_command("samples 1988/r.txt missing.txt 1987/r.txt empty.txt") == CommandResult {
      exit_code: 1,
      stdout: expected,
      stderr: "sgtag: left out missing.txt: \"missing.txt\": no such file or folder\n",
    }
  })
}

test "samples treats bad spellings and UTF-16 as tag does" with scenarios {
  with_tool(() => {
    write_file("ours", "H3 = R3:H\nPnma = P1\n")
    file = each("ours", "gone")
    expect run_command("samples quartz.txt -s {file}")
      == run_command("tag quartz.txt -o out -s {file}")

    utf_16: [u8; 6] = [0xff, 0xfe, 'P', 0, '1', 0]
    write_file("a.txt", utf_16)
    expect run_command("samples a.txt") == CommandResult {
      stdout: samples_table(["a.txt,,,,,,none"]),
      stderr: run_command("tag a.txt -o out").stderr,
    }
  })
}

test "a label, a cue and a name may be in UTF-8 or Latin-1" with scenarios {
  with_tool(() => {
    stored = each(concat(["ü\u{a0}"]), concat([[u8(0xfc), 0xa0]]))
    typed = system.decode_file_name(each(concat(["ü\u{a0}"]), concat([[u8(0xfc), 0xa0]])))
    write_file("a.txt", "Men~Nr M~1\nPer~Gruppe Pnma".bytes.replace("~", stored))
    expect run_command("samples a.txt --label 'Men{typed}Nr' --cue 'Per{typed}Gruppe'")
      == CommandResult { stdout: samples_table(["a.txt,Mü 1,62,Pnma,292,2,"]) }
  })
}

test "a blank label or cue is a mistake" with scenarios {
  with_tool(() => {
    blank = each("", " ", "\t\n", "\u{a0}", "\u{feff}", system.decode_file_name([0xa0]))
    run = run_command("samples quartz.txt {each("--label", "--cue")} '{blank}'")
    expect run.exit_code == 2 and run.stdout == "" and run.stderr.contains("can't be blank")
  })
}

test "tag takes no notice of samples, cues or numbers" with scenarios {
  with_tool(() => {
    write_file("r.txt", "Sample: AW-112\nSpace group P21/c (No. 15). Atom C2 is split.\n")
    expect run_command("tag r.txt --out out")
      == CommandResult { stdout: tag_table(["r.txt,5,C2,9,1", "r.txt,14,P21/c,81,1"]) }
  })
}

test "samples lists the groups that are stated for each sample" with scenarios {
  with_tool(() => {
    report = "To: X-ray service\nCc: Stores\n\nSample: AW-112   C12 H14 O2 P2\n"
      + "The absences give space group P21/c (No. 14), Z = 4.\n"
      + "The molecule has C2 symmetry, and P1-C2 is 1.812(4).\n\n"
      + "Sample: AW-113, second crop\n"
      + "The absences allow space groups Cc (No. 9) or C2/c (No. 15).\n"
      + "It was solved in the centrosymmetric space\ngroup C 2/c.\n\nSample: AW-114\n"
      + "Twinned. Atom I4 is disordered.\n"
    write_file("r.txt", report)
    expected = samples_table([
      "r.txt,AW-112,14,P21/c,81,5,",
      "r.txt,AW-113,9,Cc,39,9,several",
      "r.txt,AW-113,15,C2/c,90,9 11,several",
      "r.txt,AW-114,,,,,none",
    ])
    expect run_command("samples r.txt") == CommandResult { stdout: expected }
  })
}

test "labels, cues and spellings may be added" with scenarios {
  with_tool(() => {
    report = "Probe Nr. 7\nRaumgruppe H3\nProben: Raumgruppe R3:H\nprobe K2\nRefined\n"
      + "  in P2, Pm, or P2/m.\nSample: K3\nSpace group Pbca\n"
    write_file("own.txt", report)
    write_file("ours.txt", "H3 = R3:H\n")
    expected = samples_table([
      "own.txt,7,146,R3,433,2 3,",
      "own.txt,K2,3,P2,3,6,several",
      "own.txt,K2,6,Pm,18,6,several",
      "own.txt,K2,10,P2/m,57,6,several",
      "own.txt,K3,61,Pbca,290,8,",
    ])
    expect run_command(
      "samples own.txt --label Probe --label 'Probe Nr.' --cue Raumgruppe --cue 'refined in' --spellings ours.txt"
    ) == CommandResult { stdout: expected }
  })
}

test "samples warns of a symbol that may have been misread" with scenarios {
  with_tool(() => {
    report = "Sample: a\r\nSpace group P1 (No. 2)\r\nSample: b\r\nSpace group P21/x\r\n"
      + "Sample: c\r\nSpace group P 21\r\n3\r\nSample: d\r\nSpace group P 21\r\n"
      + "  21 21, no.\r\n18, or P 1 bar\r\nSample: e\r\nSpace group   Pbca (#61)   8\r\n"
    write_file("check.txt", report)
    expected = samples_table([
      "check.txt,a,1,P1,1,2,number",
      "check.txt,b,4,P21,6,4,short",
      "check.txt,c,4,P21,6,6,short",
      "check.txt,d,1,P1,1,11,short several",
      "check.txt,d,19,P212121,115,9,number wrapped several",
      "check.txt,e,61,Pbca,290,13,",
    ])
    expect run_command("samples check.txt") == CommandResult { stdout: expected }
  })
}

test "samples warns of a symbol that a stray character or a decimal may have changed"
    with scenarios {
  with_tool(() => {
    report = "Sample: A\nspace group P21 3.2 A data\nSample: B\nspace group R3 2,0 A\n"
      + "Sample: C\nspace group P2(1)n\nSample: D\nspace group R3-m\n"
      + "Sample: E\nspace group P2_1_/c\nSample: F\nspace group P21\u{2044}c\n"
      + "Sample: G\nspace group P21\u{202f}21\u{202f}21\nSample: H\nspace group P1\u{8}¯\n"
    write_file("near.txt", report)
    expected = samples_table([
      "near.txt,A,198,P213,492,2,short",
      "near.txt,B,155,R32,444?,4,short",
      "near.txt,C,3,P2,3,6,short",
      "near.txt,D,146,R3,433?,8,short",
      "near.txt,E,4,P21,6,10,short",
      "near.txt,F,4,P21,6,12,short",
      "near.txt,G,4,P21,6,14,short",
      "near.txt,H,1,P1,1,16,short",
    ])
    expect run_command("samples near.txt") == CommandResult { stdout: expected }
  })
}

test "a symbol doesn't look short before its number, punctuation or the report's end"
    with scenarios {
  with_tool(() => {
    report = "Sample: A\nspace group P21/c(No. 14)\r\nSample: B\nspace group Pnma#61\r\n"
      + "Sample: C\nspace group 'P 21 21 21'\r\nSample: D\nspace group [Pbca], Z = 8\r\n"
      + "Sample: E\nspace group C2/c\u{a0}at 100 K\r\n"
      + "Sample: F\nspace group P21/n. 25 reflections\r\n"
      + "Sample: G\nspace group Pm-3 m\r\nSample: H\nspace group P-1"
    write_file("whole.txt", report)
    expected = samples_table([
      "whole.txt,A,14,P21/c,81,2,",
      "whole.txt,B,62,Pnma,292,4,number",
      "whole.txt,C,19,P212121,115,6,",
      "whole.txt,D,61,Pbca,290,8,",
      "whole.txt,E,15,C2/c,90,10,",
      "whole.txt,F,14,P21/c,82,12,",
      "whole.txt,G,200,Pm-3,494,14,",
      "whole.txt,H,2,P-1,2,16,",
    ])
    expect run_command("samples whole.txt") == CommandResult { stdout: expected }
  })
}

const years: List<(Text, Text)> = [
  ("archive/1987/r.txt", "Sample: A1\nRefined in space group P 21/n.\n"),
  ("archive/1988/r.txt", "Sample: B7\nThe space group is Pnma.\n"),
  ("archive/1988/spring/R2.TXT", "Sample: B9\nTwinned.\n"),
]

fn write_files(files: [(Text, Text)]) {
  for (name, text) in files { write_file(name, text) }
}

test "samples takes folders, each at its place among the arguments" with scenarios {
  with_tool(() => {
    write_files(years)
    expected = samples_table([
      "archive/1988/r.txt,B7,62,Pnma,292,2,",
      "archive/1988/spring/R2.TXT,B9,,,,,none",
      "archive/1987/r.txt,A1,14,P21/c,82,2,",
    ])
    expect run_command("samples archive/1988/ archive/1987") == CommandResult { stdout: expected }
  })
}

test "samples leaves out the tagged copies in a folder" with scenarios {
  with_tool(() => {
    write_file(
      "a/r.txt",
      "Sample: A\nspace group Cc or C2/c\nSample: B\nThe space group is P21/c\n",
    )
    write_file("a/z.txt", "Sample: Z\nspace group Pnma\n")
    tagged = tag_table([
      "a/r.txt,9,Cc,39,1",
      "a/r.txt,14,P21/c,81,1",
      "a/r.txt,15,C2/c,90,1",
      "a/z.txt,62,Pnma,292,1",
    ])
    expect run_command("tag a --out a/tagged") == CommandResult { stdout: tagged }

    expected = samples_table([
      "a/r.txt,A,9,Cc,39,2,several",
      "a/r.txt,A,15,C2/c,90,2,several",
      "a/r.txt,B,14,P21/c,81,4,",
      "a/z.txt,Z,62,Pnma,292,2,",
    ])
    run = run_command("samples a")
    expect run.exit_code == 1 and run.stdout == expected
    expect run.stderr.lines().size == 2
    for name in ["r.txt", "z.txt"] { expect run.stderr.contains("left out a/tagged/{name}: ") }
    expect run.stderr.lines().all(line => line.contains("tagged copy") and line.contains("untag"))
  })
}

test "samples leaves out a tagged copy that's given, though tag takes it" with scenarios {
  with_tool(() => {
    write_file("copy.txt", "Sample: A\nspace group <sg group=\"2\" setting=\"2\">P-1</sg>\n")
    write_file("note.txt", "Density <sg of brine.\nspace group Pbca\n")
    run = run_command("samples copy.txt note.txt")
    expect run.exit_code == 1 and run.stdout == samples_table(["note.txt,,61,Pbca,290,2,"])
    expect run.stderr.contains("left out copy.txt: ")
    expect run_command("tag copy.txt --out again")
      == CommandResult { stdout: tag_table(["copy.txt,2,P-1,2,1"]) }
  })
}

test "a folder with no reports doesn't stop the others" with scenarios {
  with_tool(() => {
    for name in ["page1.tif", ".notes.txt"] { write_file("scans/{name}", "space group P1\n") }
    write_file("1991/t.txt", "Sample: C3\nspace group C2/c (No. 15)\n")
    expect run_command("samples scans 1991") == CommandResult {
      exit_code: 1,
      stdout: samples_table(["1991/t.txt,C3,15,C2/c,90,2,"]),
      stderr: "sgtag: found no reports in scans\n",
    }
  })
}

// The folder can still be entered, and written to.
fn make_unlistable(folder: Str) {
  main_host().edit_disk(disk => {
    with Fs, Disk, FileInfo, FileControl = edit disk {
      file_details.chmod(system.any_path(folder), 0o300) catch e { panic("{e}") }
    }
  })
}

test "a folder that can't be listed is named, and doesn't stop the others" with scenarios {
  with_tool(() => {
    write_files(years)
    make_unlistable("archive/1987")
    run = run_command("samples {each("archive", "archive/", "archive/1987 archive/1988")}")
    expected = samples_table([
      "archive/1988/r.txt,B7,62,Pnma,292,2,",
      "archive/1988/spring/R2.TXT,B9,,,,,none",
    ])
    stderr = "sgtag: can't list archive/1987: \"archive/1987\": access is denied\n"
    expect run == CommandResult { exit_code: 1, stdout: expected, stderr }
  })
}

test "each copy has its report's path below the folder" with scenarios {
  with_tool(() => {
    write_files(years)
    expected = tag_table([
      "archive/1987/r.txt,14,P21/c,82,1",
      "archive/1988/r.txt,62,Pnma,292,1",
      "archive/1988/spring/R2.TXT,,,,0",
    ])
    expect run_command("tag archive --out tagged") == CommandResult { stdout: expected }
    for (name, text) in years {
      expect run_command("untag {name.replace("archive", "tagged")}").stdout == text
    }
  })
}

test "a folder stands for its .txt files in byte order, and no argument is passed over"
    with scenarios {
  with_tool(() => {
    write_files([
      ("box/a0.txt", "P-1\n"),
      ("box/a/b.txt", "C2/c\n"),
      ("box/a.txt", "Pbca\n"),
      ("box/B.Txt", "Pnma\n"),
      ("box/d.txt/e.txt", "P212121\n"),
      ("box/z.cif", "P 1 21/c 1\n"),
      ("box/a.txt.bak", "P1\n"),
      ("box/._a.txt", "P1\n"),
      ("box/.old/k.txt", "Cc\n"),
    ])

    expected = tag_table([
      "box/z.cif,14,P21/c,81,1",
      "box/B.Txt,62,Pnma,292,1",
      "box/a.txt,61,Pbca,290,1",
      "box/a/b.txt,15,C2/c,90,1",
      "box/a0.txt,2,P-1,2,1",
      "box/d.txt/e.txt,19,P212121,115,1",
      "box/.old/k.txt,9,Cc,39,1",
    ])
    expect run_command("tag box/z.cif box box/.old --out out") == CommandResult { stdout: expected }
    expect run_command("untag out/z.cif") == CommandResult { stdout: "P 1 21/c 1\n" }
    expect run_command("untag out/k.txt") == CommandResult { stdout: "Cc\n" }
  })
}

test "the output folder is passed over, but not another of its name" with scenarios {
  with_tool(() => {
    write_file("lab/1990/s.txt", "The spinel is Fd3m.\n")
    write_file("lab/1990/done/u.txt", "Solved in Pbca.\n")
    write_file("lab/done/earlier.txt", "Solved in <sg group=\"62\" setting=\"292\">Pnma</sg>.\n")
    expected = tag_table([
      "lab/1990/done/u.txt,61,Pbca,290,1",
      "lab/1990/s.txt,227,Fd-3m,525?,1",
    ])
    for out in ["./lab/done", "lab/1990/../done/"] {
      expect run_command("tag lab --out {out}") == CommandResult { stdout: expected }
    }
  })
}

test "a copy replaces no report that's found later, and no copy from another folder"
    with scenarios {
  with_tool(() => {
    write_files(years)
    flag = each("", " --replace")
    run = run_command("tag archive/1987 archive/1988 --out archive/1988{flag}")
    expect run.exit_code == 1 and run.stdout == tag_table([])
    expect run.stderr.count("its copy would replace an input") == 3
    for (name, text) in years { expect read_file(name) == text }

    merged = run_command("tag archive/1987 archive/1988 --out out{flag}")
    expected = tag_table([
      "archive/1987/r.txt,14,P21/c,82,1",
      "archive/1988/spring/R2.TXT,,,,0",
    ])
    expect merged.exit_code == 1 and merged.stdout == expected
    expect merged.stderr.starts_with("sgtag: left out archive/1988/r.txt: its copy would replace")
    expect run_command("untag out/r.txt").stdout == years[0].1
  })
}

test "of two folders' reports with one name, the second is left out even with --replace"
    with scenarios {
  files: List<(Str, [u8])> = [
    ("1987/r.txt", "Pnma\n"),
    ("1988/r.txt", "C2/c\n"),
    ("1988/salt, dried.txt", "Pbca\n"),
  ]
  scenarios.run(main, autostart: false, files: files, () => {
    expected = tag_table(["1987/r.txt,62,Pnma,292,1", "\"1988/salt, dried.txt\",61,Pbca,290,1"])
    run = run_command("tag 1987 1988 --out out --replace")
    expect run.exit_code == 1 and run.stdout == expected
    expect run.stderr.contains("left out 1988/r.txt: ") and run.stderr.contains("same name")
  })
}

test "a file in the way of a copy's folder stays, and doesn't stop the others" with scenarios {
  with_tool(() => {
    write_files(years)
    write_file("out/1988", "a file")
    run = run_command("tag archive --out out" + each("", " --replace"))
    expect run.exit_code == 1 and run.stdout == tag_table(["archive/1987/r.txt,14,P21/c,82,1"])
    for (name, _) in years[1..] { expect run.stderr.contains("left out {name}: ") }
    expect read_file("out/1988") == "a file"
  })
}

test "a folder that has a copy's name stays, and isn't said to need --replace" with scenarios {
  with_tool(() => {
    write_files([("r.txt", "Solved in P21/c.\n"), ("s.txt", "Solved in Pbca.\n")])
    write_file("out/r.txt/notes.txt", "Notes on P1.\n")
    for flag in ["", " --replace"] {
      run = run_command("tag r.txt s.txt --out out" + flag)
      expect run.exit_code == 1 and run.stdout == tag_table(["s.txt,61,Pbca,290,1"])
      expect run.stderr.contains("left out r.txt: ") and run.stderr.contains("not a plain file")
      expect not run.stderr.contains("--replace")
    }

    expect run_command("untag out/r.txt/notes.txt") == CommandResult { stdout: "Notes on P1.\n" }
  })
}

test "the same goes for the copy of a report that's found" with scenarios {
  with_tool(() => {
    write_files([("archive/1987/r.txt", "P 21/n\n"), ("archive/1988/r.txt", "Pnma\n")])
    write_file("out/1987/r.txt/scan.tif", "a scan\n")
    run = run_command("tag archive --out out")
    expect run.exit_code == 1
    expect run.stdout == tag_table(["archive/1988/r.txt,62,Pnma,292,1"])
    expect run.stderr.contains("not a plain file")
  })
}

// What may be in the way of a copy, and what the message then says without --replace.
table Obstacle    | reason: Str {
  other_text      | "differs in more than its tags, which needs --replace"
  unreadable_file | "a file that can't be read"
  closed_folder   | "access is denied"
  folder          | "not a plain file"
  pipe            | "not a plain file"
  broken_link     | "not a plain file"
  link_to_itself  | "not a plain file"
  link_to_copy    | "not a plain file"
  link_to_other   | "not a plain file"
  link_to_folder  | "not a plain file"
  link_out        | "not a plain file"
}

// Each has a folder of its own, where `copy` has the report's text and `other` has another.
fn Obstacle.make(self) {
  folder: Path = "out/{@name}"
  path: Path = "{folder}/r.txt"
  match self {
    :other_text => file_details.make_hard_link("{folder}/other", path)
    :unreadable_file => {
      file_details.make_hard_link("{folder}/copy", path)
      file_details.chmod(path, 0o200)
    }
    :closed_folder => file_details.chmod(folder, 0o600)
    :folder => {}  // It's made by writing a file in it.
    :pipe => file_details.make_pipe(path, 0o600)
    :broken_link => file_details.make_symlink("gone", path)
    :link_to_itself => file_details.make_symlink("r.txt", path)
    :link_to_copy => file_details.make_symlink("copy", path)
    :link_to_other => file_details.make_symlink("other", path)
    :link_to_folder => file_details.make_symlink(".", path)
    :link_out => file_details.make_symlink("../../quartz.txt", path)
  }
}

test "whatever is in a copy's way, the message is true, and asks for --replace just if that helps"
    with scenarios {
  with_tool(() => {
    for obstacle in Obstacle.all {
      write_file("lab/{obstacle.name}/r.txt", "P1")
      write_files([("out/{obstacle.name}/copy", "P1"), ("out/{obstacle.name}/other", "P2")])
    }

    write_file("out/folder/r.txt/notes", "P1")
    main_host().edit_disk(disk => {
      with Fs, Disk, FileInfo, FileControl = edit disk {
        for obstacle in Obstacle.all {
          obstacle.make() catch e { panic("{e}") }
        }
      }
    })

    plain = run_command("tag lab --out out")
    forced = run_command("tag lab --out out --replace")
    expect plain.exit_code == 1 and plain.stdout == tag_table([]) and forced.exit_code == 1
    for obstacle in Obstacle.all {
      report = "lab/{obstacle.name}/r.txt"
      message = plain.stderr.lines().first_where(line => line.contains("left out {report}: "))
        else panic("{report} has no message")
      is_saved = forced.stdout.contains(report)
      expect message.contains(obstacle.reason)
      expect message.contains("--replace") == is_saved
      expect forced.stderr.lines().has(message) != is_saved
    }
  })
}

test "a copy replaces no report in a folder that can't be listed, but the rest is done"
    with scenarios {
  with_tool(() => {
    write_files([("new/1987/r.txt", "P1"), ("new/1988/r.txt", "P1")])
    write_files([("out/1987/r.txt", "P1"), ("out/1988/r.txt", "P1")])
    make_unlistable("out/1987")
    run = run_command("tag new out/1987 --out out" + each("", " --replace"))
    expect read_file("out/1987/r.txt") == "P1"
    expect run.exit_code == 1 and run.stdout == tag_table(["new/1988/r.txt,1,P1,1,1"])
    expect run.stderr.contains("left out new/1987/r.txt: its copy would replace a file in a folder")
  })
}

test "a rerun replaces its copies, even if they're below a folder that can't be listed"
    with scenarios {
  with_tool(() => {
    write_files([("lab/r.txt", "P1"), ("lab/locked/out/r.txt", "P1")])
    make_unlistable("lab/locked")
    run = run_command("tag lab --out lab/locked/out")
    expect run.exit_code == 1 and run.stdout == tag_table(["lab/r.txt,1,P1,1,1"])
  })
}

// A path may have 4,095 bytes. These folders are on both sides of that, and so are their reports.
test "however long a path is, a rerun does what the first run did" with scenarios {
  set_time_limit(120s)
  with_tool(() => {
    deep = "a/" + "{"x".repeat(200)}/".repeat(20) + "y".repeat(each(10, 60, 120))
    write_files([("a/1987/r.txt", "P1"), ("{deep}/{"r".repeat(30)}.txt", "P2")])
    command = "tag a --out {each(".", "out", "a/out")}"
    first = run_command(command)
    expect first.stdout.contains("\na/1987/r.txt,1,P1,1,1\n")
    expect first.exit_code == if deep.size < 4050 { 0 } else { 1 }
    for flag in ["", " --replace"] { expect run_command(command + flag) == first }
  })
}

test "a folder whose path is too long keeps its files, even if a copy's path to them is short"
    with scenarios {
  with_tool(() => {
    folder = "x".repeat(200)
    write_files([("new/a/{folder}/r.txt", "P1"), ("new/a/s.txt", "P1")])
    write_files([("a/{folder}/r.txt", "P1"), ("a/s.txt.bak", "P1")])
    run = run_command("tag new {"a/../".repeat(800)}a --out ." + each("", " --replace"))
    expect read_file("a/{folder}/r.txt") == "P1"
    expect run.exit_code == 1 and run.stdout == tag_table(["new/a/s.txt,1,P1,1,1"])
    expect run.stderr.contains("r.txt: its copy would replace a file in a folder")
  })
}
