# Notes

## Open questions
- **What is a setting number?** SPEC.md doesn't say. It's the setting's position, from 1 to 530, in
  the list in International Tables Vol. B, which spglib calls the Hall number.
- **What if the longest spelling runs into a letter or a digit?** The longest one that does end at
  a word boundary wins. That's right for `P 21 3rd run`, which is P 21. But it also finds P21 in
  the typo `P21/x`, since a slash is a boundary.
- **Should a symbol match across a line break, or a run of spaces?** It doesn't, since that would
  also join a symbol to a number in the next line or column. So `P 21 21 21`, wrapped before its
  last 21, is tagged as P 21.
- **Does "every spelling" include ordinary words, such as An, Pa and Pb?** No. README.md lists those
  that are left out, and a user can add them.

## Rules that must always hold
1. Removing the tags from a copy gives back the report, byte for byte, whatever was in it.
2. Tags never overlap.
3. No letter or digit touches a tagged span on either side.
4. No symbol is missed, and when several spellings start at the same place, the longest wins.
5. A tag names the group and the setting that the symbol stands for.
6. The table lists just the groups that are tagged in each copy.
7. A run never overwrites one of its inputs, or one report's copy with another's.

## Other rules
- Letters and digits of every script join a word, and so do subscripts, superscripts and combining
  marks. An underscore doesn't. A byte that isn't UTF-8 counts as its Latin-1 character.
- Spellings are matched exactly, so `p21/c` isn't a symbol. A user's spelling gets no other styles.
- A report is left out, with a message, if it can't be read or its copy can't be saved. That includes
  a copy that would replace an input, or the copy of an earlier report with the same file name. The
  other reports are still done, and the table lists only those.
- Any other file with a copy's name in the output folder is replaced. The folder is made if need be.
- A UTF-16 report is copied with a warning, and its symbols aren't found.
- The table has the reports in the order given, and each one's groups by number. A report with no
  symbols gets one row, with 0 mentions. A name that a spreadsheet would run gets a `'` before it.
- A mistake in the spellings file, such as two lines that disagree, stops the run before anything is
  written.
- `untag -` reads standard input. `untag` keeps a `<sg` that no `>` follows.
