// Which files a copy may replace, and what's said of those that it may not.
import file_details
import server/scenarios { CommandResult, main_host, read_file, run_command, write_file }
import /src/main {
  make_unlistable, quartz, tag_table, tagged_quartz, with_files, with_tool, write_files, years,
}

// What may be in the way of a copy, and what the message then says without --replace.
table Obstacle    | reason: Str {
  other_text      | "differs in more than its tags, which needs --replace"
  unreadable_file | "a file that can't be read"
  closed_folder   | "access is denied"
  folder          | "not a plain file"
  pipe            | "not a plain file"
  broken_link     | "not a plain file"
  link_to_itself  | "not a plain file"
  link_to_copy    | "not a plain file"
  link_to_other   | "not a plain file"
  link_to_folder  | "not a plain file"
  link_out        | "not a plain file"
}

// Each has a folder of its own, where `copy` has the report's text and `other` has another.
fn Obstacle.make(self) {
  folder: Path = "out/{@name}"
  path: Path = "{folder}/r.txt"
  match self {
    :other_text => file_details.make_hard_link("{folder}/other", path)
    :unreadable_file => {
      file_details.make_hard_link("{folder}/copy", path)
      file_details.chmod(path, 0o200)
    }
    :closed_folder => file_details.chmod(folder, 0o600)
    :folder => {}  // It's made by writing a file in it.
    :pipe => file_details.make_pipe(path, 0o600)
    :broken_link => file_details.make_symlink("gone", path)
    :link_to_itself => file_details.make_symlink("r.txt", path)
    :link_to_copy => file_details.make_symlink("copy", path)
    :link_to_other => file_details.make_symlink("other", path)
    :link_to_folder => file_details.make_symlink(".", path)
    :link_out => file_details.make_symlink("../../quartz.txt", path)
  }
}

test "a rerun replaces a copy that differs only in its tags" with scenarios {
  with_tool(() => {
    write_file("a.txt", "Solved in P21/ c.\n")
    write_file("out/a.txt", "Solved in <sg group=\"4\" setting=\"6\">P21</sg>/ c.\n")
    expect run_command("tag a.txt --out out")
      == CommandResult { stdout: tag_table(["a.txt,14,P21/c,81,1"]) }
    expect read_file("out/a.txt") == "Solved in <sg group=\"14\" setting=\"81\">P21/ c</sg>.\n"
  })
}

test "a copy replaces an original report of its name only with --replace" with scenarios {
  with_tool(() => {
    write_file("1987/a.txt", "The 1987 sample is Pnma.\n")
    write_file("1988/a.txt", "The 1988 sample is P21/c.\n")
    write_file("1988/b.txt", "Its salt is C2/c.\n")
    run = run_command("tag 1988/a.txt 1988/b.txt --out 1987")
    expect read_file("1987/a.txt") == "The 1987 sample is Pnma.\n"
    expect run.exit_code == 1
    expect run.stdout == tag_table(["1988/b.txt,15,C2/c,90,1"])
    expect run.stderr.contains("left out 1988/a.txt") and run.stderr.contains("--replace")

    forced = run_command("tag 1988/a.txt 1987/b.txt --out 1987 --replace")
    expect forced.exit_code == 1 and forced.stderr.contains("input")
    expect forced.stdout == tag_table(["1988/a.txt,14,P21/c,81,1"])
    expect run_command("untag 1987/a.txt").stdout == "The 1988 sample is P21/c.\n"
  })
}

test "a copy never replaces a report" with scenarios {
  with_tool(() => {
    run = run_command("tag quartz.txt 1987/quartz.txt -o 1987" + each("", " --replace"))
    expect run.exit_code == 1
    expect run.stderr.count("its copy would replace an input") == 2
    expect read_file("1987/quartz.txt") == "Or P3121?"
  })
}

test "a copy never replaces any of the spellings files" with scenarios {
  with_tool(() => {
    write_file("1987/quartz.txt", "H3 = R3:H")
    write_file("ours", "H32 = R32:H")
    options = each("-s 1987/quartz.txt", "-s ours -s 1987/quartz.txt", "-s 1987/quartz.txt -s ours")
    flag = each("", " --replace")
    expect run_command("tag quartz.txt -o 1987 {options}{flag}").exit_code == 1
    expect read_file("1987/quartz.txt") == "H3 = R3:H"
  })
}

test "a spellings file that has a copy's name is still used for the other reports" with scenarios {
  with_tool(() => {
    write_files([("b.txt", "Indexed in H3.\n"), ("c.txt", "Also H3.\n")])
    write_file("out/b.txt", "H3 = R3:H\n")
    run = run_command("tag b.txt c.txt --spellings out/b.txt --out out --replace")
    expect run.exit_code == 1 and run.stdout == tag_table(["c.txt,146,R3,433,1"])
    expect run.stderr.contains("an input")
    expect run_command("untag out/b.txt") == CommandResult { stdout: "H3 = R3:H\n" }
  })
}

test "a copy replaces no report that's found later, and no copy from another folder"
    with scenarios {
  with_tool(() => {
    write_files(years)
    flag = each("", " --replace")
    run = run_command("tag archive/1987 archive/1988 --out archive/1988{flag}")
    expect run.exit_code == 1 and run.stdout == tag_table([])
    expect run.stderr.count("its copy would replace an input") == 3
    for (name, text) in years { expect read_file(name) == text }

    merged = run_command("tag archive/1987 archive/1988 --out out{flag}")
    expected = tag_table([
      "archive/1987/r.txt,14,P21/c,82,1",
      "archive/1988/spring/R2.TXT,,,,0",
    ])
    expect merged.exit_code == 1 and merged.stdout == expected
    expect merged.stderr.starts_with("sgtag: left out archive/1988/r.txt: its copy would replace")
    expect run_command("untag out/r.txt").stdout == years[0].1
  })
}

test "with --replace, a copy replaces one from an earlier run, but not from this one"
    with scenarios {
  with_tool(() => {
    expect run_command("tag 1987/quartz.txt -o out").exit_code == 0

    run = run_command("tag quartz.txt 1987/quartz.txt -o out --replace")
    expect run.exit_code == 1
    expect run.stderr.contains("its copy would replace that of a report with the same name")
    expect not run.stdout.contains("1987")
    expect read_file("out/quartz.txt") == tagged_quartz
  })
}

test "a copy doesn't replace one from this run, even of the same text" with scenarios {
  with_tool(() => {
    write_file("1987/quartz.txt", quartz)
    run = run_command("tag quartz.txt 1987/quartz.txt -o out")
    expect run.exit_code == 1
    expect run.stderr.contains("its copy would replace that of a report with the same name")
    expect run.stdout == tag_table(["quartz.txt,154,P3221,443,1"])
  })
}

test "of two folders' reports with one name, the second is left out even with --replace"
    with scenarios {
  files: List<(Str, [u8])> = [
    ("1987/r.txt", "Pnma\n"),
    ("1988/r.txt", "C2/c\n"),
    ("1988/salt, dried.txt", "Pbca\n"),
  ]
  with_files(files, () => {
    expected = tag_table(["1987/r.txt,62,Pnma,292,1", "\"1988/salt, dried.txt\",61,Pbca,290,1"])
    run = run_command("tag 1987 1988 --out out --replace")
    expect run.exit_code == 1 and run.stdout == expected
    expect run.stderr.contains("left out 1988/r.txt: ") and run.stderr.contains("same name")
  })
}

test "a copy replaces no report in a folder that can't be listed, but the rest is done"
    with scenarios {
  with_tool(() => {
    write_files([("new/1987/r.txt", "P1"), ("new/1988/r.txt", "P1")])
    write_files([("out/1987/r.txt", "P1"), ("out/1988/r.txt", "P1")])
    make_unlistable("out/1987")
    run = run_command("tag new out/1987 --out out" + each("", " --replace"))
    expect read_file("out/1987/r.txt") == "P1"
    expect run.exit_code == 1 and run.stdout == tag_table(["new/1988/r.txt,1,P1,1,1"])
    expect run.stderr.contains("left out new/1987/r.txt: its copy would replace a file in a folder")
  })
}

test "a folder whose path is too long keeps its files, even if a copy's path to them is short"
    with scenarios {
  with_tool(() => {
    folder = "x".repeat(200)
    write_files([("new/a/{folder}/r.txt", "P1"), ("new/a/s.txt", "P1")])
    write_files([("a/{folder}/r.txt", "P1"), ("a/s.txt.bak", "P1")])
    run = run_command("tag new {"a/../".repeat(800)}a --out ." + each("", " --replace"))
    expect read_file("a/{folder}/r.txt") == "P1"
    expect run.exit_code == 1 and run.stdout == tag_table(["new/a/s.txt,1,P1,1,1"])
    expect run.stderr.contains("r.txt: its copy would replace a file in a folder")
  })
}

test "a rerun replaces its copies, even if they're below a folder that can't be listed"
    with scenarios {
  with_tool(() => {
    write_files([("lab/r.txt", "P1"), ("lab/locked/out/r.txt", "P1")])
    make_unlistable("lab/locked")
    run = run_command("tag lab --out lab/locked/out")
    expect run.exit_code == 1 and run.stdout == tag_table(["lab/r.txt,1,P1,1,1"])
  })
}

test "a file in the way of a copy's folder stays, and doesn't stop the others" with scenarios {
  with_tool(() => {
    write_files(years)
    write_file("out/1988", "a file")
    run = run_command("tag archive --out out" + each("", " --replace"))
    expect run.exit_code == 1 and run.stdout == tag_table(["archive/1987/r.txt,14,P21/c,82,1"])
    for (name, _) in years[1..] { expect run.stderr.contains("left out {name}: ") }
    expect read_file("out/1988") == "a file"
  })
}

test "a folder that has a copy's name stays, and isn't said to need --replace" with scenarios {
  with_tool(() => {
    write_files([("r.txt", "Solved in P21/c.\n"), ("s.txt", "Solved in Pbca.\n")])
    write_file("out/r.txt/notes.txt", "Notes on P1.\n")
    for flag in ["", " --replace"] {
      run = run_command("tag r.txt s.txt --out out" + flag)
      expect run.exit_code == 1 and run.stdout == tag_table(["s.txt,61,Pbca,290,1"])
      expect run.stderr.contains("left out r.txt: ") and run.stderr.contains("not a plain file")
      expect not run.stderr.contains("--replace")
    }

    expect run_command("untag out/r.txt/notes.txt") == CommandResult { stdout: "Notes on P1.\n" }
  })
}

test "a folder that has the name of a found report's copy is said not to be a plain file"
    with scenarios {
  with_tool(() => {
    write_files([("archive/1987/r.txt", "P 21/n\n"), ("archive/1988/r.txt", "Pnma\n")])
    write_file("out/1987/r.txt/scan.tif", "a scan\n")
    run = run_command("tag archive --out out")
    expect run.exit_code == 1
    expect run.stdout == tag_table(["archive/1988/r.txt,62,Pnma,292,1"])
    expect run.stderr.contains("not a plain file")
  })
}

test "whatever is in a copy's way, the message is true, and asks for --replace just if that helps"
    with scenarios {
  with_tool(() => {
    for obstacle in Obstacle.all {
      write_file("lab/{obstacle.name}/r.txt", "P1")
      write_files([("out/{obstacle.name}/copy", "P1"), ("out/{obstacle.name}/other", "P2")])
    }

    write_file("out/folder/r.txt/notes", "P1")
    main_host().edit_disk(disk => {
      with Fs, Disk, FileInfo, FileControl = edit disk {
        for obstacle in Obstacle.all {
          obstacle.make() catch e { panic("{e}") }
        }
      }
    })

    plain = run_command("tag lab --out out")
    forced = run_command("tag lab --out out --replace")
    expect plain.exit_code == 1 and plain.stdout == tag_table([]) and forced.exit_code == 1
    for obstacle in Obstacle.all {
      report = "lab/{obstacle.name}/r.txt"
      message = plain.stderr.lines().first_where(line => line.contains("left out {report}: "))
        else panic("{report} has no message")
      is_saved = forced.stdout.contains(report)
      expect message.contains(obstacle.reason)
      expect message.contains("--replace") == is_saved
      expect forced.stderr.lines().has(message) != is_saved
    }
  })
}
