// The built-in spellings that `tag` finds, on one line or wrapped.
import server/scenarios { CommandResult, read_file, run_command, write_file }
import /src/main { tag_table, with_tool }

test "ordinary words aren't tagged, though older forms and capitals are" with scenarios {
  with_tool(() => {
    words = "An A 2mm film of PCBM and PMMA, with Pb and Am, at 10 Pa by 3 PM. PM3 and PCNA too.\n"
    write_file("words.txt", words)
    write_file("old.txt", "PNMA, Cmca, Fm3m and P21/C, but not p21/c.\n")
    expected = tag_table([
      "words.txt,,,,0",
      "old.txt,14,P21/c,81,1",
      "old.txt,62,Pnma,292,1",
      "old.txt,64,Cmce,304,1",
      "old.txt,225,Fm-3m,523,1",
    ])
    expect run_command("tag words.txt old.txt --out out") == CommandResult { stdout: expected }
  })
}

test "a symbol with its first part set off is tagged whole" with scenarios {
  with_tool(() => {
    write_file("d.txt", "Space group P 32 21; also P 43 212, P 61 22, P63/m mc and F 41 32.\n")
    write_file("e.txt", "P4(3) 2(1)2, Fd 3m and F d -3m :2. In P1 21 reflections were lost.\n")
    expected = tag_table([
      "d.txt,96,P43212,373,1",
      "d.txt,154,P3221,443,1",
      "d.txt,178,P6122,472,1",
      "d.txt,194,P63/mmc,488,1",
      "d.txt,210,F4132,506,1",
      "e.txt,1,P1,1,1",
      "e.txt,96,P43212,373,1",
      "e.txt,227,Fd-3m,525? 526,2",
    ])
    expect run_command("tag d.txt e.txt --out out") == CommandResult { stdout: expected }
  })
}

test "a slash may have a space on one side, and a screw axis be in TeX or HTML" with scenarios {
  with_tool(() => {
    slashes = "Form one is P21/ c, form two is P 21 /n, and form three is P21\n/c. "
      + "The metal is P63/ mmc. The typo P21/ x stays.\n"
    write_file("slash.txt", slashes)
    screws = `Refined in P2$_1$/c and P2$_{1}$2$_{1}$2$_{1}$, then in P6<sub>3</sub>/ m.`
    write_file("screw.txt", screws)
    expected = tag_table([
      "slash.txt,4,P21,6,1",
      "slash.txt,14,P21/c,81 82,3",
      "slash.txt,194,P63/mmc,488,1",
      "screw.txt,14,P21/c,81,1",
      "screw.txt,19,P212121,115,1",
      "screw.txt,176,P63/m,470,1",
    ])
    expect run_command("tag slash.txt screw.txt --out out") == CommandResult { stdout: expected }
  })
}

test "a bar may be a macron on either side of its digit, or any hyphen" with scenarios {
  with_tool(() => {
    report = "P1¯, P ¯1, P4¯21c, R3¯c:H, Pm\u{2011}3m, Fm3¯m and Ia\u{2010}3d, all held at P 1 bar."
    write_file("bar.txt", report)
    expected = tag_table([
      "bar.txt,1,P1,1,1",
      "bar.txt,2,P-1,2,2",
      "bar.txt,114,P-421c,391,1",
      "bar.txt,167,R-3c,460,1",
      "bar.txt,221,Pm-3m,517,1",
      "bar.txt,225,Fm-3m,523,1",
      "bar.txt,230,Ia-3d,530,1",
    ])
    expect run_command("tag bar.txt --out out") == CommandResult { stdout: expected }
  })
}

test "a bar may be a word, after a hyphen, in brackets or in capitals" with scenarios {
  with_tool(() => {
    report = "P1-bar, P1(bar), P1BAR, P 1-BAR and P1(BAR).\n"
      + "R3BARM, P 21/A 3BAR, Fd3-barm:2 and P4(bar)2(1)c.\nNot P 1 bar, P1-barium or P1BARE.\n"
    write_file("bars.txt", report)
    expected = tag_table([
      "bars.txt,1,P1,1,2",
      "bars.txt,2,P-1,2,5",
      "bars.txt,114,P-421c,391,1",
      "bars.txt,166,R-3m,458?,1",
      "bars.txt,205,Pa-3,501,1",
      "bars.txt,227,Fd-3m,526,1",
    ])
    expect run_command("tag bars.txt --out out") == CommandResult { stdout: expected }
  })
}

test "a symbol that runs on to the next line is one mention" with scenarios {
  with_tool(() => {
    write_file("a.txt", "The crystals are orthorhombic, space group P 21\n21 21, with Z = 4.\n")
    write_file("e.txt", "P4(3) 2(1)2 and P 31\n21.\n")
    expected = tag_table([
      "a.txt,19,P212121,115,1",
      "e.txt,96,P43212,373,1",
      "e.txt,152,P3121,441,1",
    ])
    expect run_command("tag a.txt e.txt -o out") == CommandResult { stdout: expected }
    expect read_file("out/a.txt")
      == "The crystals are orthorhombic, space group "
        + "<sg group=\"19\" setting=\"115\">P 21\n21 21</sg>, with Z = 4.\n"
  })
}

test "a wrap may have any line break and indent, and untag gives them back" with scenarios {
  with_tool(() => {
    report = "Form one is P 21/\r\n    c and form two is P \r\n\t21/n. The salt is F m -3\rm,\r\n"
      + "and the spinel is F d\r\n-3 m\r\n:2.\r\n"
    write_file("b.txt", report)
    expected =
      tag_table(["b.txt,14,P21/c,81 82,2", "b.txt,225,Fm-3m,523,1", "b.txt,227,Fd-3m,526,1"])
    expect run_command("tag b.txt -o out") == CommandResult { stdout: expected }
    expect run_command("untag out/b.txt") == CommandResult { stdout: report }
  })
}

test "a wrap doesn't add just one digit to a whole spelling" with scenarios {
  with_tool(() => {
    write_file("list.txt", "2. Space group: P21\n3. Cell: see below\n")
    write_file("end.txt", "Solved in P 21 21\n2. Also tried P 1 21/c\n1.\n")
    expected = tag_table([
      "list.txt,4,P21,6,1",
      "end.txt,14,P21/c,81,1",
      "end.txt,18,P21212,112,1",
    ])
    expect run_command("tag list.txt end.txt -o out") == CommandResult { stdout: expected }
  })
}

test "a blank line or a gap between columns ends a symbol" with scenarios {
  with_tool(() => {
    write_file("blank.txt", "Solved in P 21\n \n21 21 were measured.\n")
    write_file("columns.txt", "P 21   21 21\nP 21\t21 21\n")
    write_file("touch.txt", "Solved in P 21\n21 21st time lucky.\n")
    expected = tag_table([
      "blank.txt,4,P21,6,1",
      "columns.txt,4,P21,6,2",
      "touch.txt,4,P21,6,1",
    ])
    expect run_command("tag blank.txt columns.txt touch.txt -o out")
      == CommandResult { stdout: expected }
  })
}
