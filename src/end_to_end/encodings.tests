// Reports and names that aren't plain ASCII.
import csv
import system
import server/scenarios { CommandResult, read_file_bytes, run_command, write_file }
import /src/main { samples_table, tag_table, with_tool }
import /src/tags

test "bytes that aren't UTF-8 are kept" with scenarios {
  with_tool(() => {
    angstrom: [u8; 1] = [0xc5]
    write_file("old.txt", concat(["P1, 5 ", angstrom]))
    expect run_command("tag old.txt -o out").exit_code == 0
    expect read_file_bytes("out/old.txt")
      == concat([`<sg group="1" setting="1">P1</sg>, 5 `, angstrom])
  })
}

test "a user's spellings are found in a Latin-1 report" with scenarios {
  with_tool(() => {
    (macron, raised_one): ([u8; 1], [u8; 1]) = ([0xaf], [0xb9])
    write_file("ours.txt", "P1¯ = P-1\nP2¹/c = P21/c\n")
    write_file("old.txt", concat(["P1", macron, " or P2", raised_one, "/c"]))
    expect run_command("tag old.txt -o out -s ours.txt")
      == CommandResult { stdout: tag_table(["old.txt,2,P-1,2,1", "old.txt,14,P21/c,81,1"]) }
  })
}

test "a no-break space is a space, in a symbol, around a wrap and in the spellings" with scenarios {
  with_tool(() => {
    space = each(concat(["\u{a0}"]), concat([[u8(0xa0)]]))
    report =
      "P~21~21~21, P 21~21 21 and P 21~\n~~21 21; H~3~2 and hex 32; P 21~~21 21.\n".bytes.replace(
        "~",
        space,
      )
    write_file("gaps.txt", report)
    write_file("ours.txt", "H 3 2 = R32:H\nhex~32~=~H~3 2?\n".bytes.replace("~", space))
    expected =
      tag_table(["gaps.txt,4,P21,6,1", "gaps.txt,19,P212121,115,3", "gaps.txt,155,R32,444 444?,2"])
    expect run_command("tag gaps.txt -o out -s ours.txt") == CommandResult { stdout: expected }
    expect tags.remove(read_file_bytes("out/gaps.txt") else panic("the copy is missing")) == report
  })
}

test "the dash that Windows writes is a bar, and the copy keeps its byte" with scenarios {
  with_tool(() => {
    symbol = concat(["Pm", [u8(0x96)], "3m"])
    write_file("a.txt", symbol)
    expect run_command("tag a.txt -o out")
      == CommandResult { stdout: tag_table(["a.txt,221,Pm-3m,517,1"]) }
    expect read_file_bytes("out/a.txt")
      == concat([`<sg group="221" setting="517">`, symbol, "</sg>"])
  })
}

test "the table shows every character of a name, in UTF-8, Latin-1 or both" with scenarios {
  with_tool(() => {
    var names = List<Text>(), expected = List<Text>()
    for number in 0xa1..=0xff {
      byte = u8(number)
      names += ["Prüfung/a{Char(byte)}", system.decode_file_name(concat(["Prüfung/b", [byte]]))]
      expected += ["Prüfung/a{Char(byte)}", "Prüfung/b{Char(byte)}"]
    }

    for name in names { write_file(name, "") }
    run = run_command("tag {names.join(" ")} -o out")
    expect run.exit_code == 0
    expect csv.rows(run.stdout, ',')[1..].map(row => row[0]) == expected
  })
}

test "a label, a cue and a name may be in UTF-8 or Latin-1" with scenarios {
  with_tool(() => {
    stored = each(concat(["ü\u{a0}"]), concat([[u8(0xfc), 0xa0]]))
    typed = system.decode_file_name(each(concat(["ü\u{a0}"]), concat([[u8(0xfc), 0xa0]])))
    write_file("a.txt", "Men~Nr M~1\nPer~Gruppe Pnma".bytes.replace("~", stored))
    expect run_command("samples a.txt --label 'Men{typed}Nr' --cue 'Per{typed}Gruppe'")
      == CommandResult { stdout: samples_table(["a.txt,Mü 1,62,Pnma,292,2,"]) }
  })
}

test "a UTF-16 report is copied, with a warning" with scenarios {
  with_tool(() => {
    utf_16: [u8; 6] = [0xff, 0xfe, 'P', 0, '1', 0]
    write_file("a.txt", utf_16)
    expect run_command("tag a.txt -o out") == CommandResult {
      stdout: tag_table(["a.txt,,,,0"]),
      stderr: "sgtag: a.txt looks like UTF-16, so save it as UTF-8 to have its symbols found\n",
    }

    expect read_file_bytes("out/a.txt") == concat([utf_16])
  })
}

test "a UTF-16 report with no byte-order mark gets the warning too" with scenarios {
  with_tool(() => {
    utf_16: [u8; 4] = each(['P', 0, '1', 0], [0, 'P', 0, '1'])
    write_file("a.txt", utf_16)
    expect run_command("tag a.txt -o out") == CommandResult {
      stdout: tag_table(["a.txt,,,,0"]),
      stderr: "sgtag: a.txt looks like UTF-16, so save it as UTF-8 to have its symbols found\n",
    }
  })
}
