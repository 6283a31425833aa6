# Notes

## Open questions
- Should a copy's name that can't even be looked up, as in a folder that can't be entered, get the
  message for a plain file that can't be read? For now it gets just the disk's reason, since there
  may be no file there (rule 16), and `--replace` wouldn't help.

## Rules that must always hold
1. Removing the tags from a copy gives back the report, byte for byte, whatever was in it, with
   every line break and indent.
2. Tags never overlap.
3. No letter or digit touches a tagged span on either side.
4. No symbol is missed, and when several spellings start at the same place, the longest wins.
5. A tag names the group and the setting that the symbol stands for.
6. The table lists just the groups that are tagged in each copy.
7. A run never overwrites one of its inputs, even one that has been moved, unchanged, since the run
   began. Nor does it overwrite one report's copy with another's.
8. A symbol gets the same group and setting wrapped as on one line, but for the rule on one digit.
   A wrap that fits two spellings is read as one space, then as several, and last as nothing after
   a slash.
9. A symbol gets the same group and setting with no-break spaces as with plain ones.
10. Without `--replace`, a run never changes a file that was already there, except in its tags.
11. In the table of `samples`, every sample has a row, and each stated symbol counts in exactly one:
    under the sample it starts in, with the group and setting that `tag` gives it.
12. That table is the same whether lines end in LF, CR LF or CR.
13. `samples` writes no files.
14. A report found in a folder gets the same tags, and the same rows but for its name, as it would
    if given alone.
15. Each report found is in the table, or is named in a message with exit code 1.
16. A report is never left out for a reason that isn't true of it, and reruns that overlap still
    list all their reports.

## Other rules
- A setting's number is its Hall number: its position in the list in International Tables Vol. B.
- Ordinary words such as An, Pa and Pb aren't symbols, unless a user adds them. Other ordinary text,
  such as `Cc:`, is tagged, and a spellings file can't remove a spelling.
- The longest spelling that ends at a word boundary wins. So `P 21 3rd run` is P 21, and the typo
  `P21/x` is tagged as P21.
- The rule on one digit is about a symbol's last wrap, and the digits 0 to 9. So `R 3` above `2:H`
  is R32:H, and `P 3` above `2` above `1` is P321.
- A run of spaces or a tab in a user's spelling matches itself. A wrap may stand for the whole run
  of spaces, but not for a gap that has a tab.
- Letters and digits of every script join a word, and so do subscripts, superscripts and combining
  marks. An underscore doesn't.
- Spellings are matched exactly, so `p21/c` isn't a symbol. A user's spelling gets no other styles,
  but it's found however a report encodes each of its characters.
- A report is left out, with a message, if it can't be read or its copy can't be saved. That includes
  a copy that would replace an input, or an earlier report's copy at the same path. The other
  reports are still done, and the table lists only those.
- Runs into one output folder may overlap, and don't wait for each other. The place of an input or a
  new copy stays protected for the whole run, even if another program puts a new file there.
- A file that gets the inode of an input that was removed, and has the same size and time, as after
  `cp -p`, is taken for that input.
- A file on the command line is an input from the run's first moment, and a report that's found is
  one once its folder is listed. Every folder is listed before any spellings are read or any copy is
  saved. So a run doesn't find its own copies, and the messages about folders come first.
- The output folder is passed over however its path is spelled, even through a link. If it's the
  given folder itself, its reports are found, and left out since their copies would replace them.
- A folder can't be listed if its path is too long, or if anything in it can't be looked up. A file
  in such a folder may be an input, so no copy replaces it, even with `--replace`. Files elsewhere
  are still replaced.
- A given folder that can't be listed isn't also said to have no reports. One with no reports but
  for a folder below it that can't be listed gets both messages.
- The output folder is made if need be. A link, a pipe or a folder that has a copy's name is never
  replaced, even with `--replace`. The message says `not a plain file`, even if it's an input or
  leads to one. No copy is saved through a link that leads out of that folder.
- Once an input or a new copy can't be looked up, as in a folder that can't be entered, that run
  replaces no file, even with `--replace`, and leaves out the reports that would. An input that's
  missing doesn't count, and nor does one that was found in a folder, even if its path is too long.
- A UTF-16 report is copied with a warning, and its symbols aren't found. It's known by its
  byte-order mark, or by one other byte between two NULs anywhere in it.
- The table has the reports in the order given, and each one's groups by number. A report with no
  symbols gets one row, with 0 mentions. A name that a spreadsheet would run gets a `'` before it.
- The table is UTF-8. A byte of a name that isn't UTF-8 is shown as its Latin-1 character, though
  the copy's name keeps the byte.
- A line of a spellings file ends at LF, CR LF or CR. Its symbol means what it does after the
  lines above it, so a later line that changes that symbol's setting doesn't change this one's.
  A byte-order mark is ignored wherever it is, so that files can be joined. A lone 0xA0 or 0x96 is
  a space or a dash there too, but any other byte that isn't UTF-8 is a mistake.
- A mistake in a spellings file, such as two lines that disagree, stops the run before anything is
  written. All the files are read first, so one that can't be read is reported before any mistake.
- `untag -` reads standard input. `untag` keeps a `<sg` that no `>` follows.
- Samples' names are compared exactly, so `a1` and `A1` are two samples. A heading with no name is
  the same sample as the text before the first heading. A lone 0x96 in a name is shown as `–`.
- A label's spaces match only themselves, except that any indent at its start is dropped. A label
  with a line break fits no line. In a cue, any run of spaces, tabs and line breaks is one gap, and
  those around it are dropped. Both are found however a report encodes their characters.
- Between two stated symbols, the comma and the `or` may come in either order. A gap alone isn't
  enough, and nor is `and`.
- A letter keeps its combining marks, so a full stop after `é` ends a sentence however it's composed.
- A blank line has only spaces and tabs. A page break isn't one, so a cue reaches past a form feed.
- A symbol's number is compared by its value, so `No. 014` is 14. A letter after it isn't looked at.
  It doesn't end at a heading, so with a label such as `#`, a heading may be a symbol's number too.
- A tagged copy is known by the exact bytes `<sg group="`, so not in capitals, in UTF-16, or with a
  no-break space or a wrap for the space.
- `samples` lists a report each time that it's given, even if two have the same file name.
