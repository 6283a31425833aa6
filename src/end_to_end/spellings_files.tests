// The spellings that a user adds with --spellings.
import server/scenarios { CommandResult, read_file, run_command, write_file }
import /src/main { tag_table, with_tool }

test "a user's spellings compete with the built-in ones by length" with scenarios {
  with_tool(() => {
    write_file("ours", "P 21 = P21\nP 21 upon c = P21/c\n")
    write_file("a.txt", "P 21 upon c, P 21/n")
    expect run_command("tag a.txt -o out --spellings ours").exit_code == 0
    expect read_file("out/a.txt")
      == `<sg group="14" setting="81">P 21 upon c</sg>, <sg group="14" setting="82">P 21/n</sg>`
  })
}

test "a user's spellings may be wrapped" with scenarios {
  with_tool(() => {
    write_file("ours.txt", "H 3 2 = R32:H\nP 21 upon c = P21/c\n")
    write_file("c.txt", "Indexed in H\n  3 2, or in P 21 upon\nc.\n")
    expect run_command("tag c.txt -o out --spellings ours.txt")
      == CommandResult { stdout: tag_table(["c.txt,14,P21/c,81,1", "c.txt,155,R32,444,1"]) }
  })
}

test "a spellings file may have a byte-order mark, and mix its line ends" with scenarios {
  with_tool(() => {
    write_file("r.txt", "Fd3m, Fd-3m and C-1.\n")
    write_file("ours.txt", "\u{feff}# Ours\rFd3m = Fd-3m:2\r\nC-1 = P-1?\r")
    expected = tag_table(["r.txt,2,P-1,2?,1", "r.txt,227,Fd-3m,525? 526,2"])
    expect run_command("tag r.txt --out out --spellings ours.txt")
      == CommandResult { stdout: expected }
  })
}

test "every spellings file is read, and may use an earlier one's spellings" with scenarios {
  with_tool(() => {
    write_file("one.txt", "H3 = R3:H\nH 3 2 = R32:H")
    write_file("two.txt", "hex\u{a0}32 = H 3 2?\nH32 = R32:H\n")
    write_file("a.txt", "H3, H32, H\u{a0}3\u{a0}2 and hex 32")
    expect run_command("tag a.txt --out out --spellings one.txt --spellings two.txt")
      == CommandResult { stdout: tag_table(["a.txt,146,R3,433,1", "a.txt,155,R32,444 444?,3"]) }
  })
}

test "lines mean the same however they're shared among three files" with scenarios {
  set_time_limit(120s)
  with_tool(() => {
    last_line = each("y = x?", "H3 = R3:R")
    lines: List<Text> = ["H3 = R3:H", "x = H3", last_line]
    first_cut = each(0..=lines.size)
    second_cut = each(first_cut..=lines.size)
    files = [lines[..first_cut], lines[first_cut..second_cut], lines[second_cut..]]
    for index, file in files { write_file("{index}.txt", file.join("\n")) }
    write_file("a.txt", "H3, x and y")

    run = run_command("tag a.txt -o out -s 0.txt -s 1.txt -s 2.txt")
    if last_line == "y = x?" {
      expect run == CommandResult { stdout: tag_table(["a.txt,146,R3,433 433?,3"]) }
    } else {
      index = files.find_last_where(file => file.size > 0) else panic("the lines are in no file")
      expect run.exit_code == 2
      expect run.stderr.starts_with("sgtag: {index}.txt, line {files[index].size}: ")
    }
  })
}

test "a spellings file may not contradict an earlier one" with scenarios {
  with_tool(() => {
    write_file("one.txt", "# Ours\nH32 = R32:H\nH3 = R3:H\n")
    write_file("two.txt", "H3 = R3:R\n")
    stderr = "sgtag: two.txt, line 1: an earlier line gave that spelling another setting\n"
    expect run_command("tag quartz.txt --out out --spellings one.txt --spellings two.txt")
      == CommandResult { exit_code: 2, stderr }
  })
}

test "a spellings file may not move a built-in spelling to another group" with scenarios {
  with_tool(() => {
    write_file("r.txt", "Solved in P1.\n")
    write_file("ours.txt", "# Our printer lost its bars\nP1 = P-1\n")
    stderr = "sgtag: ours.txt, line 2: that spelling already stands for another group\n"
    expect run_command("tag r.txt --out out --spellings ours.txt")
      == CommandResult { exit_code: 2, stderr }
  })
}

test "nothing is written if the spellings can't be used" with scenarios {
  with_tool(() => {
    write_file("ours", "H3 = R3:H\nPnma = P1\n")
    stderr = "sgtag: ours, line 2: that spelling already stands for another group\n"
    expect run_command("tag quartz.txt -o out -s ours") == CommandResult { exit_code: 2, stderr }
    expect run_command("tag quartz.txt -o out -s gone")
      == CommandResult { exit_code: 1, stderr: "sgtag: \"gone\": no such file or folder\n" }
    expect read_file("out/quartz.txt") is none
  })
}

test "samples names the line of a mistake in a spellings file whose lines end in CR"
    with scenarios {
  with_tool(() => {
    write_file("r.txt", "Sample: A\nspace group H3\n")
    write_file("ours.txt", "H3 = R3:H\rH32 = Q32\r")
    stderr = "sgtag: ours.txt, line 2: what follows the = isn't a known spelling\n"
    expect run_command("samples r.txt --spellings ours.txt")
      == CommandResult { exit_code: 2, stderr }
  })
}
