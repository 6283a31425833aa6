// These helpers run the real main on a simulated machine. The tests that use them are in
// end_to_end/, a file for each subject, but for those of the command line itself, which are here.
import file_details
import system
import server/scenarios { main_host, run_command, write_file }

pub const quartz = "Quartz is P 32 2 1.\r\n"
pub const tagged_quartz = "Quartz is <sg group=\"154\" setting=\"443\">P 32 2 1</sg>.\r\n"

pub const years: List<(Text, Text)> = [
  ("archive/1987/r.txt", "Sample: A1\nRefined in space group P 21/n.\n"),
  ("archive/1988/r.txt", "Sample: B7\nThe space group is Pnma.\n"),
  ("archive/1988/spring/R2.TXT", "Sample: B9\nTwinned.\n"),
]

// Runs the scene on a machine that has the tool and these files.
pub fn with_files(files: [(Str, [u8])], scene: fn()) {
  scenarios.run(main, autostart: false, files: files, scene)
}

// Most tests start with these two reports, which have the same file name.
pub fn with_tool(scene: fn()) {
  files: List<(Str, [u8])> = [("quartz.txt", quartz), ("1987/quartz.txt", "Or P3121?")]
  with_files(files, scene)
}

pub fn write_files(files: [(Text, Text)]) {
  for (name, text) in files { write_file(name, text) }
}

// The folder can still be entered, and written to.
pub fn make_unlistable(folder: Str) {
  main_host().edit_disk(disk => {
    with Fs, Disk, FileInfo, FileControl = edit disk {
      file_details.chmod(system.any_path(folder), 0o300) catch e { panic("{e}") }
    }
  })
}

// Returns what `tag` prints, if its table has these rows.
pub fn tag_table(rows: [Str]) -> Text { table_of("report,group,symbol,settings,mentions", rows) }

pub fn samples_table(rows: [Str]) -> Text {
  table_of("report,sample,group,symbol,settings,lines,check", rows)
}

fn table_of(header: Str, rows: [Str]) -> Text { "{header}\n" + rows.map(row => "{row}\n").join("") }

test "a wrong command line exits with 2" with scenarios {
  with_tool(() => {
    expect run_command(each("", "tag -o out", "tag quartz.txt", "untag", "samples")).exit_code == 2
  })
}

test "settings says what each number stands for" with scenarios {
  with_tool(() => {
    lines = run_command("settings").stdout.lines().map(line => "{line}")
    expect lines.size == 531
    expect lines[0] == "setting,group,symbol"
    expect lines[81] == "81,14,P 1 21/c 1"
    expect lines[526] == "526,227,F 41/d -3 2/m :2"
  })
}
