# Notes

## Rules that must always hold
1. Removing the tags from a copy gives back the report, byte for byte, whatever was in it.
2. Tags never overlap, and no letter or digit touches a tagged span on either side.
3. No symbol is missed, and when several spellings start at the same place, the longest wins.
4. A tag names the group and the setting that the symbol stands for. They're the same with no-break
   spaces as with plain ones, and wrapped as on one line, but for README.md's rules on a wrap before
   one digit and on a wrap that fits two spellings.
5. The table of `tag` lists just the groups that are tagged in each copy.
6. A run never overwrites one of its inputs, even one that has been moved, unchanged, since the run
   began. Nor does it overwrite one report's copy with another's.
7. Without `--replace`, a run never changes a file that was already there, except in its tags.
   `samples` writes no files at all.
8. In the table of `samples`, every sample has a row, and each stated symbol counts in exactly one:
   under the sample it starts in, with the group and setting that `tag` gives it. The table is the
   same whether lines end in LF, CR LF or CR.
9. A report found in a folder gets the same tags, and the same rows but for its name, as it would
   if given alone.
10. Each report found is in the table, or is named in a message with exit code 1. It's never left
    out for a reason that isn't true of it, and reruns that overlap still list all their reports.

## Other rules
These are the ones that neither SPEC.md nor README.md gives.

### Symbols and spellings
- Spellings are matched exactly, so `p21/c` isn't a symbol. A user's spelling gets no other styles,
  but it's found however a report encodes each of its characters. It may be one of the ordinary
  words that aren't built in, such as `Pa`.
- Letters and digits of every script join a word, and so do subscripts, superscripts and combining
  marks. An underscore doesn't.
- The rule on one digit is about a symbol's last wrap, and the digits 0 to 9. So `R 3` above `2:H`
  is R32:H, and `P 3` above `2` above `1` is P321.
- A run of spaces or a tab in a user's spelling matches itself. A wrap may stand for the whole run
  of spaces, but not for a gap that has a tab.
- A line of a spellings file ends at LF, CR LF or CR. Its symbol means what it does after the
  lines above it, so a later line that changes that symbol's setting doesn't change this one's.
  A byte-order mark is ignored wherever it is, so that files can be joined. A lone 0xA0 or 0x96 is
  a space or a dash there too, but any other byte that isn't UTF-8 is a mistake.
- A mistake in a spellings file, such as two lines that disagree, stops the run before anything is
  written. All the files are read first, so one that can't be read is reported before any mistake.
- A UTF-16 report is copied with a warning, and its symbols aren't found. It's known by its
  byte-order mark, or by one other byte between two NULs anywhere in it.

### Files and folders
- **Inputs.** A file on the command line is an input from the run's first moment, and a report
  that's found is one once its folder is listed. The place of an input or a new copy stays protected
  for the whole run, even if another program puts a new file there. A file that gets a removed
  input's inode, size and time, as after `cp -p`, is taken for that input. Once an input or a new
  copy can't be looked up, the run replaces no file, even with `--replace`, and leaves out the
  reports that would. That doesn't apply to an input that's missing or was found in a folder.
- **Folders that can't be listed.** A folder can't be listed if its path is too long, or if anything
  in it can't be looked up. A file in it may be an input, so no copy replaces that file, even with
  `--replace`. A given folder that can't be listed isn't also said to have no reports. One with no
  reports but for a folder below it that can't be listed gets both messages.
- **What has a copy's name.** For a link, a pipe or a folder, the message says `not a plain file`,
  even if it's an input or leads to one. A name that can't be looked up, as in a folder that can't
  be entered, gets just the disk's reason.
- **The output folder.** It's passed over however its path is spelled, even through a link. If it's
  the given folder itself, its reports are found, and left out since their copies would replace
  them. No copy is saved through a link that leads out of it. Runs into one output folder may
  overlap, and don't wait for each other.
- Every folder is listed before any spellings are read or any copy is saved. So a run doesn't find
  its own copies, and the messages about folders come first.

### Tables and `untag`
- The table of `tag` has the reports in the order given, and each one's groups by number.
- A table is UTF-8. A byte of a name that isn't UTF-8 is shown as its Latin-1 character, though
  the copy's name keeps the byte.
- `untag -` reads standard input. `untag` keeps a `<sg` that no `>` follows.

### Samples
- A heading with no name is the same sample as the text before the first heading. A lone 0x96 in a
  name is shown as `–`.
- A label's spaces match only themselves, except that any indent at its start is dropped. A label
  with a line break fits no line. In a cue, any run of spaces, tabs and line breaks is one gap, and
  those around it are dropped. Both are found however a report encodes their characters.
- Between two stated symbols, the comma and the `or` may come in either order. A gap alone isn't
  enough.
- A letter keeps its combining marks, so a full stop after `é` ends a sentence however it's composed.
- A blank line has only spaces and tabs. A page break isn't one, so a cue reaches past a form feed.
- A symbol's number is compared by its value, so `No. 014` is 14. A letter after it isn't looked at.
  It doesn't end at a heading, so with a label such as `#`, a heading may be a symbol's number too.
- A tagged copy is known by the exact bytes `<sg group="`, so not in capitals, in UTF-16, or with a
  no-break space or a wrap for the space.
- `samples` lists a report each time that it's given, even if two have the same file name.
