// Which reports a folder stands for, and where their copies go.
import server/scenarios { CommandResult, run_command, write_file }
import /src/main { make_unlistable, samples_table, tag_table, with_tool, write_files, years }

test "each copy has its report's path below the folder" with scenarios {
  with_tool(() => {
    write_files(years)
    expected = tag_table([
      "archive/1987/r.txt,14,P21/c,82,1",
      "archive/1988/r.txt,62,Pnma,292,1",
      "archive/1988/spring/R2.TXT,,,,0",
    ])
    expect run_command("tag archive --out tagged") == CommandResult { stdout: expected }
    for (name, text) in years {
      expect run_command("untag {name.replace("archive", "tagged")}").stdout == text
    }
  })
}

test "a folder stands for its .txt files in byte order, and no argument is passed over"
    with scenarios {
  with_tool(() => {
    write_files([
      ("box/a0.txt", "P-1\n"),
      ("box/a/b.txt", "C2/c\n"),
      ("box/a.txt", "Pbca\n"),
      ("box/B.Txt", "Pnma\n"),
      ("box/d.txt/e.txt", "P212121\n"),
      ("box/z.cif", "P 1 21/c 1\n"),
      ("box/a.txt.bak", "P1\n"),
      ("box/._a.txt", "P1\n"),
      ("box/.old/k.txt", "Cc\n"),
    ])

    expected = tag_table([
      "box/z.cif,14,P21/c,81,1",
      "box/B.Txt,62,Pnma,292,1",
      "box/a.txt,61,Pbca,290,1",
      "box/a/b.txt,15,C2/c,90,1",
      "box/a0.txt,2,P-1,2,1",
      "box/d.txt/e.txt,19,P212121,115,1",
      "box/.old/k.txt,9,Cc,39,1",
    ])
    expect run_command("tag box/z.cif box box/.old --out out") == CommandResult { stdout: expected }
    expect run_command("untag out/z.cif") == CommandResult { stdout: "P 1 21/c 1\n" }
    expect run_command("untag out/k.txt") == CommandResult { stdout: "Cc\n" }
  })
}

test "samples takes folders, each at its place among the arguments" with scenarios {
  with_tool(() => {
    write_files(years)
    expected = samples_table([
      "archive/1988/r.txt,B7,62,Pnma,292,2,",
      "archive/1988/spring/R2.TXT,B9,,,,,none",
      "archive/1987/r.txt,A1,14,P21/c,82,2,",
    ])
    expect run_command("samples archive/1988/ archive/1987") == CommandResult { stdout: expected }
  })
}

test "the output folder is passed over, but not another of its name" with scenarios {
  with_tool(() => {
    write_file("lab/1990/s.txt", "The spinel is Fd3m.\n")
    write_file("lab/1990/done/u.txt", "Solved in Pbca.\n")
    write_file("lab/done/earlier.txt", "Solved in <sg group=\"62\" setting=\"292\">Pnma</sg>.\n")
    expected = tag_table([
      "lab/1990/done/u.txt,61,Pbca,290,1",
      "lab/1990/s.txt,227,Fd-3m,525?,1",
    ])
    for out in ["./lab/done", "lab/1990/../done/"] {
      expect run_command("tag lab --out {out}") == CommandResult { stdout: expected }
    }
  })
}

test "a folder with no reports doesn't stop the others" with scenarios {
  with_tool(() => {
    for name in ["page1.tif", ".notes.txt"] { write_file("scans/{name}", "space group P1\n") }
    write_file("1991/t.txt", "Sample: C3\nspace group C2/c (No. 15)\n")
    expect run_command("samples scans 1991") == CommandResult {
      exit_code: 1,
      stdout: samples_table(["1991/t.txt,C3,15,C2/c,90,2,"]),
      stderr: "sgtag: found no reports in scans\n",
    }
  })
}

test "a folder that can't be listed is named, and doesn't stop the others" with scenarios {
  with_tool(() => {
    write_files(years)
    make_unlistable("archive/1987")
    run = run_command("samples {each("archive", "archive/", "archive/1987 archive/1988")}")
    expected = samples_table([
      "archive/1988/r.txt,B7,62,Pnma,292,2,",
      "archive/1988/spring/R2.TXT,B9,,,,,none",
    ])
    stderr = "sgtag: can't list archive/1987: \"archive/1987\": access is denied\n"
    expect run == CommandResult { exit_code: 1, stdout: expected, stderr }
  })
}

// A path may have 4,095 bytes. These folders are on both sides of that, and so are their reports.
test "however long a path is, a rerun does what the first run did" with scenarios {
  set_time_limit(120s)
  with_tool(() => {
    deep = "a/" + "{"x".repeat(200)}/".repeat(20) + "y".repeat(each(10, 60, 120))
    write_files([("a/1987/r.txt", "P1"), ("{deep}/{"r".repeat(30)}.txt", "P2")])
    command = "tag a --out {each(".", "out", "a/out")}"
    first = run_command(command)
    expect first.stdout.contains("\na/1987/r.txt,1,P1,1,1\n")
    expect first.exit_code == if deep.size < 4050 { 0 } else { 1 }
    for flag in ["", " --replace"] { expect run_command(command + flag) == first }
  })
}
