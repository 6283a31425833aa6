// The table that `samples` prints.
import system
import server/scenarios { CommandResult, run_command, write_file }
import /src/main { samples_table, tag_table, with_tool }

test "samples lists the groups that are stated for each sample" with scenarios {
  with_tool(() => {
    report = "To: X-ray service\nCc: Stores\n\nSample: AW-112   C12 H14 O2 P2\n"
      + "The absences give space group P21/c (No. 14), Z = 4.\n"
      + "The molecule has C2 symmetry, and P1-C2 is 1.812(4).\n\n"
      + "Sample: AW-113, second crop\n"
      + "The absences allow space groups Cc (No. 9) or C2/c (No. 15).\n"
      + "It was solved in the centrosymmetric space\ngroup C 2/c.\n\nSample: AW-114\n"
      + "Twinned. Atom I4 is disordered.\n"
    write_file("r.txt", report)
    expected = samples_table([
      "r.txt,AW-112,14,P21/c,81,5,",
      "r.txt,AW-113,9,Cc,39,9,several",
      "r.txt,AW-113,15,C2/c,90,9 11,several",
      "r.txt,AW-114,,,,,none",
    ])
    expect run_command("samples r.txt") == CommandResult { stdout: expected }
  })
}

test "samples counts only the first symbol within reach of a cue" with scenarios {
  with_tool(() => {
    report = "Sample: five\nThe space group was later found to be Pnma.\nSample: six\n"
      + "The space group was much later found to be Pnma.\nSample: stop\n"
      + "The space group is unknown. Atom C2 is split.\nSample: blank\nSpace group\n \n"
      + "P1 0.12 0.34\nSample: last\nSpace group:\nSample: C2\n"
      + "Subspace group P2 and space grouping P2\nSample: dots\nSPACEGROUP....... P 21/n\n"
      + "Space group No. 14, P21/c\n_symmetry_space_group_name_H-M 'P 1 21/c 1'\n"
    write_file("reach.txt", report)
    expected = samples_table([
      "reach.txt,five,62,Pnma,292,2,",
      "reach.txt,six,,,,,none",
      "reach.txt,stop,,,,,none",
      "reach.txt,blank,,,,,none",
      "reach.txt,last,,,,,none",
      "reach.txt,C2,,,,,none",
      "reach.txt,dots,14,P21/c,81 82,16 17 18,",
    ])
    expect run_command("samples reach.txt") == CommandResult { stdout: expected }
  })
}

test "headings with the same name are one sample" with scenarios {
  with_tool(() => {
    report = "Standard: space group Fd3m\r  SAMPLE:\u{a0}1,2-diol \rSpace-group P-1\r"
      + "\u{c}sample:B7, space group Pnma\rSee Sample: Z for space group Pnma or P n m a.\r"
      + "Sample: 1,2-diol\tpage 2\rSpace\u{a0}group P-1 and C2\r"
    write_file("names.txt", report)
    expected = samples_table([
      "names.txt,,227,Fd-3m,525?,1,",
      "names.txt,\"1,2-diol\",2,P-1,2,3 7,",
      "names.txt,B7,62,Pnma,292,4 5,",
    ])
    expect run_command("samples names.txt") == CommandResult { stdout: expected }
  })
}

test "samples reads a bar that's a word as part of its symbol" with scenarios {
  with_tool(() => {
    report = "Sample: A\nspace group P1(bar) (No. 2)\nSample: B\nspace group P1 or P1-bar.\n"
      + "Sample: C\nspace group P 21/A\n3BAR\n"
    write_file("r.txt", report)
    expected = samples_table([
      "r.txt,A,2,P-1,2,2,",
      "r.txt,B,1,P1,1,4,several",
      "r.txt,B,2,P-1,2,4,several",
      "r.txt,C,205,Pa-3,501,6,wrapped",
    ])
    expect run_command("samples r.txt") == CommandResult { stdout: expected }
  })
}

test "labels, cues and spellings may be added" with scenarios {
  with_tool(() => {
    report = "Probe Nr. 7\nRaumgruppe H3\nProben: Raumgruppe R3:H\nprobe K2\nRefined\n"
      + "  in P2, Pm, or P2/m.\nSample: K3\nSpace group Pbca\n"
    write_file("own.txt", report)
    write_file("ours.txt", "H3 = R3:H\n")
    expected = samples_table([
      "own.txt,7,146,R3,433,2 3,",
      "own.txt,K2,3,P2,3,6,several",
      "own.txt,K2,6,Pm,18,6,several",
      "own.txt,K2,10,P2/m,57,6,several",
      "own.txt,K3,61,Pbca,290,8,",
    ])
    expect run_command(
      "samples own.txt --label Probe --label 'Probe Nr.' --cue Raumgruppe --cue 'refined in' --spellings ours.txt"
    ) == CommandResult { stdout: expected }
  })
}

test "a blank label or cue is a mistake" with scenarios {
  with_tool(() => {
    blank = each("", " ", "\t\n", "\u{a0}", "\u{feff}", system.decode_file_name([0xa0]))
    run = run_command("samples quartz.txt {each("--label", "--cue")} '{blank}'")
    expect run.exit_code == 2 and run.stdout == "" and run.stderr.contains("can't be blank")
  })
}

test "samples warns of a symbol that may have been misread" with scenarios {
  with_tool(() => {
    report = "Sample: a\r\nSpace group P1 (No. 2)\r\nSample: b\r\nSpace group P21/x\r\n"
      + "Sample: c\r\nSpace group P 21\r\n3\r\nSample: d\r\nSpace group P 21\r\n"
      + "  21 21, no.\r\n18, or P 1 bar\r\nSample: e\r\nSpace group   Pbca (#61)   8\r\n"
    write_file("check.txt", report)
    expected = samples_table([
      "check.txt,a,1,P1,1,2,number",
      "check.txt,b,4,P21,6,4,short",
      "check.txt,c,4,P21,6,6,short",
      "check.txt,d,1,P1,1,11,short several",
      "check.txt,d,19,P212121,115,9,number wrapped several",
      "check.txt,e,61,Pbca,290,13,",
    ])
    expect run_command("samples check.txt") == CommandResult { stdout: expected }
  })
}

test "samples warns of a symbol that a stray character or a decimal may have changed"
    with scenarios {
  with_tool(() => {
    report = "Sample: A\nspace group P21 3.2 A data\nSample: B\nspace group R3 2,0 A\n"
      + "Sample: C\nspace group P2(1)n\nSample: D\nspace group R3-m\n"
      + "Sample: E\nspace group P2_1_/c\nSample: F\nspace group P21\u{2044}c\n"
      + "Sample: G\nspace group P21\u{202f}21\u{202f}21\nSample: H\nspace group P1\u{8}¯\n"
    write_file("near.txt", report)
    expected = samples_table([
      "near.txt,A,198,P213,492,2,short",
      "near.txt,B,155,R32,444?,4,short",
      "near.txt,C,3,P2,3,6,short",
      "near.txt,D,146,R3,433?,8,short",
      "near.txt,E,4,P21,6,10,short",
      "near.txt,F,4,P21,6,12,short",
      "near.txt,G,4,P21,6,14,short",
      "near.txt,H,1,P1,1,16,short",
    ])
    expect run_command("samples near.txt") == CommandResult { stdout: expected }
  })
}

test "a symbol doesn't look short before its number, punctuation or the report's end"
    with scenarios {
  with_tool(() => {
    report = "Sample: A\nspace group P21/c(No. 14)\r\nSample: B\nspace group Pnma#61\r\n"
      + "Sample: C\nspace group 'P 21 21 21'\r\nSample: D\nspace group [Pbca], Z = 8\r\n"
      + "Sample: E\nspace group C2/c\u{a0}at 100 K\r\n"
      + "Sample: F\nspace group P21/n. 25 reflections\r\n"
      + "Sample: G\nspace group Pm-3 m\r\nSample: H\nspace group P-1"
    write_file("whole.txt", report)
    expected = samples_table([
      "whole.txt,A,14,P21/c,81,2,",
      "whole.txt,B,62,Pnma,292,4,number",
      "whole.txt,C,19,P212121,115,6,",
      "whole.txt,D,61,Pbca,290,8,",
      "whole.txt,E,15,C2/c,90,10,",
      "whole.txt,F,14,P21/c,82,12,",
      "whole.txt,G,200,Pm-3,494,14,",
      "whole.txt,H,2,P-1,2,16,",
    ])
    expect run_command("samples whole.txt") == CommandResult { stdout: expected }
  })
}

test "samples has a row for each report that can be read" with scenarios {
  with_tool(() => {
    write_file("1988/r.txt", "\u{feff}Sample: A\nSpace group P212121\n")
    write_file("1987/r.txt", "Refined in P21/c.\n")
    write_file("empty.txt", "")
    expected = samples_table([
      "1988/r.txt,A,19,P212121,115,2,",
      "1987/r.txt,,,,,,none",
      "empty.txt,,,,,,none",
    ])
    expect run_command("samples 1988/r.txt missing.txt 1987/r.txt empty.txt") == CommandResult {
      exit_code: 1,
      stdout: expected,
      stderr: "sgtag: left out missing.txt: \"missing.txt\": no such file or folder\n",
    }
  })
}

test "samples treats bad spellings and UTF-16 as tag does" with scenarios {
  with_tool(() => {
    write_file("ours", "H3 = R3:H\nPnma = P1\n")
    file = each("ours", "gone")
    expect run_command("samples quartz.txt -s {file}")
      == run_command("tag quartz.txt -o out -s {file}")

    utf_16: [u8; 6] = [0xff, 0xfe, 'P', 0, '1', 0]
    write_file("a.txt", utf_16)
    expect run_command("samples a.txt") == CommandResult {
      stdout: samples_table(["a.txt,,,,,,none"]),
      stderr: run_command("tag a.txt -o out").stderr,
    }
  })
}

test "samples leaves out a tagged copy that's given, though tag takes it" with scenarios {
  with_tool(() => {
    write_file("copy.txt", "Sample: A\nspace group <sg group=\"2\" setting=\"2\">P-1</sg>\n")
    write_file("note.txt", "Density <sg of brine.\nspace group Pbca\n")
    run = run_command("samples copy.txt note.txt")
    expect run.exit_code == 1 and run.stdout == samples_table(["note.txt,,61,Pbca,290,2,"])
    expect run.stderr.contains("left out copy.txt: ")
    expect run_command("tag copy.txt --out again")
      == CommandResult { stdout: tag_table(["copy.txt,2,P-1,2,1"]) }
  })
}

test "samples leaves out the tagged copies in a folder" with scenarios {
  with_tool(() => {
    write_file(
      "a/r.txt",
      "Sample: A\nspace group Cc or C2/c\nSample: B\nThe space group is P21/c\n",
    )
    write_file("a/z.txt", "Sample: Z\nspace group Pnma\n")
    tagged = tag_table([
      "a/r.txt,9,Cc,39,1",
      "a/r.txt,14,P21/c,81,1",
      "a/r.txt,15,C2/c,90,1",
      "a/z.txt,62,Pnma,292,1",
    ])
    expect run_command("tag a --out a/tagged") == CommandResult { stdout: tagged }

    expected = samples_table([
      "a/r.txt,A,9,Cc,39,2,several",
      "a/r.txt,A,15,C2/c,90,2,several",
      "a/r.txt,B,14,P21/c,81,4,",
      "a/z.txt,Z,62,Pnma,292,2,",
    ])
    run = run_command("samples a")
    expect run.exit_code == 1 and run.stdout == expected
    expect run.stderr.lines().size == 2
    for name in ["r.txt", "z.txt"] { expect run.stderr.contains("left out a/tagged/{name}: ") }
    expect run.stderr.lines().all(line => line.contains("tagged copy") and line.contains("untag"))
  })
}
