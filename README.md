# sgtag

Finds the Hermann–Mauguin space group symbols in plain-text lab reports, however they're spelled.
It writes a copy of each report with the symbols tagged, and prints a CSV table of the groups that
each report mentions. It can also list the group that each sample was reported in (see Samples).

Build it with `stet build -o tmp/sgtag`, and put tmp/sgtag on your PATH.

    $ echo 'Refined in P2_1/c, not P 1 21/n 1. The spinel is Fd3m.' > report.txt
    $ sgtag tag report.txt --out tagged
    report,group,symbol,settings,mentions
    report.txt,14,P21/c,81 82,2
    report.txt,227,Fd-3m,525?,1
    $ cat tagged/report.txt
    Refined in <sg group="14" setting="81">P2_1/c</sg>, not <sg group="14" setting="82">P 1 21/n 1</sg>. The spinel is <sg group="227" setting="525?">Fd3m</sg>.
    $ sgtag untag tagged/report.txt | cmp - report.txt
    $ sgtag settings | grep '^82,'
    82,14,P 1 21/n 1

The output folder is made if need be. A report with no symbols gets one row, with 0 mentions.

`tag` takes any number of reports, in UTF-8 or Latin-1, or folders of them (see Folders). The copy
of a report that's itself an argument has its file name. If the output folder already has a file
with a copy's name, it's replaced only if removing its tags gives exactly the report, as on a rerun
with new spellings. Otherwise, or if that file can't be read, it stays as it is, and the report is
left out. After correcting a report, give `--replace` to replace the file anyway. Even that never
replaces an input, a copy from this run, or anything that's not a plain file, such as a folder, a
pipe or a symbolic link. A new copy or folder has the default permissions, so others may be able to
read the copy of a private report.

A file that was an input when the run began stays protected under any name, whatever is put at its
old path, so long as nobody has written to it since. But two kinds of file may be impossible to tell
from another, so they can be overwritten if they're moved onto a copy's name during the run:
- An input that's both moved and written to. Changing its time, as `touch` does, counts as writing,
  and so does moving it from another disk, which makes a new file.
- A new copy that's moved. It's protected only while it's unchanged and nothing is at its old path.

The exit code is 1 if a report was left out, a given folder has no reports, or a file or a folder
couldn't be read or written. It's 2 for a mistake in the command line or a spellings file.

## Folders
`tag` and `samples` take a folder wherever they take a report. It stands for each plain file in it,
at any depth, whose name ends in `.txt` in any case. They come in the byte order of their paths, so
`B.txt` is before `a.txt`. Each copy has its report's path below the folder.

    $ mkdir -p archive/1987 archive/1988
    $ echo P21/n > archive/1987/r.txt
    $ echo Pnma > archive/1988/r.txt
    $ sgtag tag archive --out tagged
    report,group,symbol,settings,mentions
    archive/1987/r.txt,14,P21/c,82,1
    archive/1988/r.txt,62,Pnma,292,1
    $ cat tagged/1988/r.txt
    <sg group="62" setting="292">Pnma</sg>

These are passed over, with no message:
- Files whose names don't end in `.txt`, and anything that isn't a plain file, such as a pipe.
- Symbolic links, whether to files or to folders.
- Files and folders whose names start with `.`, and all that's in such a folder.
- This run's output folder, if it lies below the given one.

A file or a folder that's itself an argument is never passed over. Nor is another run's output
folder, and `samples` has none of its own. So keep the copies outside the archive, or `tag` will
tag them again, and `samples` will print a message for each. A spellings file there is read as a
report, if its name ends in `.txt`.

If a folder at any depth can't be listed, or a given one has no reports, a message names it, and the
rest is still done. Two given folders share the output folder, so `sgtag tag archive/1987
archive/1988` would leave out the second `r.txt`. Give the folder above them instead.

## Tags
The group is its number from 1 to 230. The setting is its Hall number from 1 to 530, which is its
position in the list in International Tables Vol. B, and which `sgtag settings` lists.
A `?` means that the spelling fits several settings, and the first was
assumed: `Fd-3m` doesn't say which origin it has, but `Fd-3m:2` does. A short monoclinic symbol such
as `P21/c` means unique axis b where it can, with no `?`.

A tag runs from `<sg` or `</sg` to the next `>`. If a report has that text itself, an empty tag,
`<sg/>`, is put after the `<`, so that removing every tag still gives back the report.

## Spellings
The full and short symbols of all 530 settings are built in, in these styles:

| | |
|-|-|
| Spaces | `P 1 21/c 1`, `P121/c1`, `P 212121`, `P21 21 21` |
| Slashes | `P21/c`, `P21 / c`, `P21/ c`, `P21 /c` |
| Spaces, for three parts in groups 75 to 230 | `P 32 21`, `P63/m mc`, `Fd 3m` |
| Screw axes | `P21`, `P2_1`, `P2(1)`, `P2₁`, `P2_{1}`, `P2$_1$`, `P2$_{1}$`, `P2<sub>1</sub>`, `P2~1~` |
| Bars | `P-1`, `P−1`, `P–1`, `P1̄`, `P1̅`, `P1¯`, `P¯1`, `P\bar{1}`, and the hyphens U+2010 and U+2011 |
| Bars as a word | `P1bar`, `P1-bar`, `P1(bar)`, `P1BAR`, `P1-BAR`, `P1(BAR)` |
| Older forms | `Fm3m` for `Fm-3m`, `Cmca` for `Cmce`, and capitals, as in `P21/C` and `PNMA` |
| Origin or axes | `Fd-3m:2`, `R -3 m :H` |

A no-break space counts as a space: in any spelling, around a wrap and in a spellings file. The byte
0x96 counts as `–`, as Windows writes it, unless it's part of a UTF-8 character. A report may mix
encodings, since each character is tried as UTF-8 first, and else as Latin-1. But in Latin-1, a
letter such as `ß` and a no-break space happen to be one UTF-8 letter, so a symbol directly after
them is missed.

These are left out, since they usually mean something else: `A 2`, `A 2mm`, `Am`, `An`, `Pa`, `Pb`,
`PCNA`, `PM3`, `PMMA`, and two letters that are both capitals, such as `PM`. `tag` doesn't
read the context, so an atom that's labelled `C2` is tagged as group 5, a letter's `Cc:` as
group 9, and `P3 21 reflections` as P321. Groups below 75 don't have that spacing, so
`P1 21 reflections` is P1.

A spelling that isn't listed may start with one that is, and then gets that one's group. So
`P 1 bar` is tagged as P1, and `P 21 212` and the typo `P21/x` as P21, with no warning from `tag`.
These give a wrong group with no warning from `samples` either:
- A Hall symbol, as in a CIF, is read as a Hermann–Mauguin one. `-P 1` gives group 1, and `-R 3 2"`
  group 155. The spelling `-P 1 = P-1` mends the commonest.
- A bar that's typed on the line above isn't seen, so P-1 gives group 1.

To add spellings, write each on a line of a UTF-8 file, with a known spelling that means the same.
End the line with `?` to mark the setting as assumed. A line may change a built-in spelling's
setting, but not its group. `--spellings` may be repeated. The files are read in the order given, as
if their lines were in one file, so a later one may use an earlier one's spellings, but may not
contradict its lines.

    $ cat > ours.txt <<'END'
    # Our lab's habits
    H3 = R3:H
    C-1 = P-1?
    Fd3m = Fd-3m:2
    END
    $ sgtag tag report.txt --out tagged --spellings ours.txt
    report,group,symbol,settings,mentions
    report.txt,14,P21/c,81 82,2
    report.txt,227,Fd-3m,526,1

## Wrapped symbols
A *wrap* is one line break (LF, CR LF or CR), with any spaces or tabs around it. It may stand for a
space inside any spelling, including yours, or come directly after a slash inside one. So `P 21`
above `21 21` is group 19, and `P 21/` above `c` is group 14, as is `P21` above `/c`. A wrapped
symbol is one mention, and its tags go around the wrap, which is unchanged. A blank line ends a
symbol, and so does a tab or a run of spaces within a line.

A wrap that fits two spellings is read as one space, then as several, and last as nothing after a
slash. So if your file changes the setting of `P21/a`, change that of `P21/ a` too, since that's how
`P21/` above `a` is read.

A wrap never adds just one digit to what's already a whole spelling. So `P21` above `3. Cell` is
P21, while `P 21 21` above `2` is group 18.

The text can't always tell which was meant, so check symbols at the ends of lines for these:
- A symbol that really is wrapped before such a digit is cut short. `P 21` above `3` gets group 4,
  though P 21 3 is group 198.
- A line that only happens to continue a symbol is joined to it. `P 32` above `21 reflections` gets
  group 154, and `vitamin C` above `2. Results` gets group 5.
- A break anywhere else isn't a wrap. `P21` above `2121` gets group 4, and so does a symbol like
  `P 21 21 21` with a blank line or a page break after its first `21`.

## Samples
`samples` writes no files. It prints a row for each group that's *stated* for each sample, so an
atom `C2` isn't counted. It finds symbols as `tag` does, and treats folders, `--spellings`,
unreadable reports, encodings and exit codes in the same way. But it leaves out a *tagged copy*,
which is any report that has `<sg group="` in it, with a message and exit code 1. Give it the
original, or what `untag` prints. The copy of a report with no symbols has no such tag, so it's
read like any other.

    $ cat > batch.txt <<'END'
    Sample: AW-112   C12 H14 O2 P2
    The absences give space group P21/c (No. 14). Atom C2 is split.
    Sample: AW-113, second crop
    The absences allow space groups Cc (No. 9) or C2/c (No. 15).
    Sample: AW-114
    Twinned.
    END
    $ sgtag samples batch.txt
    report,sample,group,symbol,settings,lines,check
    batch.txt,AW-112,14,P21/c,81,2,
    batch.txt,AW-113,9,Cc,39,4,several
    batch.txt,AW-113,15,C2/c,90,4,several
    batch.txt,AW-114,,,,,none

A *heading* is a line that starts with the label `Sample:`, after any spaces, tabs, form feeds or
byte-order mark. The name follows, and ends at a tab, two spaces, a comma and a space, or the line's
end. A sample runs to the next heading, and headings with the same name in one report are one
sample. Text before the first heading is a sample with an empty name, if it states a symbol or
there's no heading.

A *gap* is any spaces and tabs, or none, with at most one line break. The *cues* are `space group`,
`space groups`, `space-group` and `space_group_name_H-M`, where a space stands for any gap.
- The first symbol after a cue is stated if at most five words lie between them, and no blank line,
  heading or sentence end. That's a full stop between a letter and a space, tab or line break,
  except in `No.`
- A symbol's *number* follows it: an optional `(` or comma, `No.` or `#`, digits, and an optional
  `)`, with any gap before each.
- The symbol after a stated one, or after its number, is stated too if only gaps and a comma, `or`,
  or both lie between.

`--label TEXT` and `--cue TEXT` add labels and cues, as in `--label 'Probe Nr.' --cue Raumgruppe`.
They may be repeated, but can't be blank. The longest label that fits wins. Labels, cues, `No.`,
`or` and `bar` ignore the case of A to Z, and never match part of a word.

Reports come in the order given, samples by first appearance, and groups by number. `lines` has the
lines on which the row's symbols start, and `check` says why to read them:

| | |
|-|-|
| `number` | A symbol's number isn't its group, as in `P1 (No. 2)`. The row keeps the symbol's group. |
| `short` | What follows a symbol suggests that it was misread, as in `P21/x` (see below). |
| `wrapped` | A symbol runs on to the next line. |
| `several` | The sample has other rows. |
| `none` | The sample states nothing. |

A symbol is `short` if it's followed by `/`, or by one space or a wrap and then a digit or `bar`.
If it has no number, it's also `short` if it's followed directly by either of these:
- A full stop or a comma, and then a digit 0 to 9. So `P21 3.2 A data` is group 198, with a warning.
- Any character but a space, a tab, a line break, a form feed, or one of `. , ; : ? ! ) ] ' "`, as
  in `P2(1)n` and `R3-m`. A no-break space counts as a space, and the report's end isn't a
  character.

These rules can't understand prose, so an empty `check` doesn't mean that a row is right.
- A symbol that's cut short at a space gets no warning unless a digit or `bar` follows. `Pm-3 m`
  gives group 200, though Pm-3m is group 221.
- A number that's written another way, as in `P1 (No 2)`, `P1 [No. 2]` or `P1 (2)`, isn't compared
  with the group, and ends a list.
- A choice in brackets isn't a list. `P41 (or P43)` gives just P41, with no `several`.
- A group that's denied, guessed or another compound's still counts. `The space group is not Pnma`
  gives Pnma, and `space group P21/c, C2 is split` gives C2 too.
- A group is missed without a cue before it, as in `Refined in P21/c` or `the P21/c space group`, or
  too far from one, as in `The space group was much later found to be Pnma`. An abbreviation ends a
  sentence, so it's also missed in `space group, i.e. Pnma`.
- Only the first symbol counts in `space groups P-1 and C2`, in `space group Pnma, later P21/c`, and
  in a column under `Space group`. So the row may have the group that was rejected.
- If the symbol after a cue isn't a known spelling, the next one within reach is taken for it, even
  an atom. A number alone, as in `space group No. 14`, states nothing.
- A symbol belongs to the heading above it, whichever sample its sentence is about. If a heading's
  label isn't known, its symbols go to the sample before. Names that differ at all, as `AW-1` and
  `aw-1` do, are two samples, and names that differ only after a comma and a space are one.

## How sure it is
Proved, for every report and every list of spellings. A report is compared with the spellings by its
characters, with a space for each no-break space (U+00A0 only) and `–` for each lone 0x96.
- Removing the tags from a copy gives back the report, byte for byte.
- Tagged spans never overlap.
- Each span is a listed spelling, on one line or wrapped, that lies at word boundaries and keeps the
  rule on one digit. It's the longest such one that starts there.
- Such a spelling is passed over only if it starts inside a tagged span.
- Making any space in a report a no-break one changes no symbol's group or setting. In Latin-1, that
  leaves out one that forms a UTF-8 character with the bytes before it.
- A word boundary is just where no letter, digit or combining mark touches the span, in UTF-8 or
  else in Latin-1, and never inside a UTF-8 character. Outside ASCII, this takes each character's
  category from Stet's Unicode table.
- A tag shows the group and the setting that the list gives the span's spelling, with a `?` just if
  that's assumed. On one line, the span is exactly that spelling. Wrapped, it differs only in its
  whitespace. A copy has no other tags but empty ones, whatever the report has in it.
- `tag`'s table has the lines of just the reports whose copies were saved. A report's lines have each
  group that's tagged in its copy, once and in order, with its settings and its count, and no other
  group.
- Both tables are valid CSV, whatever the names are. But a name may gain a `'`, so that a
  spreadsheet won't run it: `-78C` is shown as `'-78C`, and `a,-b.txt` as `a,'-b.txt`.
- Each line of each spellings file takes effect, in the order given, and no later line undoes it. A
  spelling that the files don't name stays as it was, and none is removed or moved to another group.
  Files that could be read are refused only for a mistake in a line, and the first is the one found.
  Naming its file and line in the message is only tested.
- A run changes the disk only by making folders and saving copies.
- A copy never replaces an input, or another copy from the same run, even under another name. The
  inputs are the spellings files and the reports that were given or found. A file that's passed over
  isn't one, so `--replace` can overwrite an original that's kept in the output folder. This doesn't
  cover an input that was missing when the run began, or a save that failed.
- That holds for an input that's moved or linked meanwhile, whatever is put at its old path, if it
  keeps its inode, size and time. For any other input or new copy that another program moves or
  replaces, it's proved only that no copy replaces what's at the same path, spelled the same way.
  Other spellings of that path are only tested. A file that's moved onto a copy's name just as that
  copy is being saved isn't covered.
- If a folder, a pipe or a symbolic link is found to have a copy's name, the copy is refused as not
  a plain file, and nothing else is refused for that reason. Only a plain file is refused as one
  that differs or can't be read. The wording, and that only those two call for `--replace`, are only
  tested.
- Without `--replace`, a file is replaced only if it has just been read, and differs from the new
  copy in nothing but tags. So a tag that you corrected by hand isn't kept. This doesn't cover
  another program that writes the file just after it's read.

Proved of `samples`. Finding the headings, and recognizing a cue, a word, a blank line, a sentence
end, a number or a list's comma and `or`, are only tested.
- It changes no file. Its table has the lines of just the reports that could be read and aren't
  tagged copies, in the order given. Any copy in which `tag` tagged a symbol counts as one.
- A symbol is stated just if it's the first after a cue, with at most five words and no blank line,
  heading or sentence end between, or if it continues a list.
- Every sample has a row. Each stated symbol counts in exactly one, which is that of its group,
  under the sample that it starts in. A row has the settings and the lines of just its own symbols,
  each once, with the lines ascending.
- Where lines end in LF, each stated symbol is one that `tag` tags, with the same group and setting.
- The table is the same whether a report's lines all end in LF, all in CR LF or all in CR. That
  `tag` finds the same symbols in all three is only tested.

Proved of folders. Telling that an argument is a folder, choosing what to pass over (including the
output folder), and putting together a report's path and name are only tested.
- A folder is searched at every depth. Each file that's listed there and isn't passed over is found
  as a report, and nothing else is.
- Each report found is tried, and its tags and rows depend only on its bytes, its name and the
  options, as for one that's given alone.
- Unless the whole run stops, each report found is in the table, or gets a message and makes the
  exit code 1. A folder that can't be listed, or a given one with no reports, gets a message and
  that exit code too.

These cover the calls that finish, and don't rule out a panic or running out of memory. They take
Stet's own libraries as correct.

Only tested:
- Which spellings are built in, and their numbers. Each is compared with a second list, made from
  the styles above. The list of settings was written without a copy of International Tables to hand.
  It's tested against separately written lists of the 230 names and their Hall numbers, and each
  group's other settings against its first, but it hasn't been compared with a published table.
- That built-in spellings which differ only in their spaces have the same numbers, so that no wrap
  changes them. Which spelling wins, if one of yours lets a wrap fit two.
- The warnings in `check`, the order of a report's samples, and that `--label` and `--cue` take
  effect. The whole table of `samples` is compared with a slow model, on generated reports.
- Each table's header, how it shows a report's name, the name of each group, and the order of the
  settings in a cell.
- The command line, what the messages say, and where each copy goes.
- That `tag` leaves out a report only if it can't be read, or its copy can't be saved or would
  replace a file that has to stay, even while another run replaces files in the same output folder.
- That a whole run stops only for its spellings, its output folder or a table that can't be printed.
- The order of the reports in `tag`'s table, and of a folder's reports in either table.
- That no report in a folder is found twice, and that no copy replaces a file in a folder that can't
  be listed. The reports found are compared with a plain list, on generated trees.
- That after a crash or a failing disk, a copy is the old one or the new one.

A report is held in memory. One of 1 GB, with 23 million symbols, took 7 seconds and 3.6 GB.
Without `--replace`, so is a file that has its copy's name, and a rerun took 11 seconds and 6.2 GB.
`samples` took 41 seconds and 6.8 GB for a 1 GB report with 5.7 million samples.
A folder of 100,000 small reports took `samples` 5 seconds and 141 MB. `tag` took 220 MB and one to
three minutes, since it waits for each copy to reach the disk.
