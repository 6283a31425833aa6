# sgtag

sgtag is for crystallographers who are digitizing old lab reports, and need to know which space
group each sample was reported in. It finds the Hermann–Mauguin symbols in plain-text reports,
whether they're spelled `P 21/c`, `P2_1/c` or `P121/c1`. It writes a copy of each report with the
symbols tagged, and it lists each sample's group.

## A first run
Build the program from this folder, and go to an empty one to try it.

    $ stet build -o tmp/sgtag
    $ PATH="$PWD/tmp:$PATH"
    $ cd "$(mktemp -d)"

Make a folder that has two reports.

    $ mkdir -p archive/1987 archive/1988
    $ cat > archive/1987/r.txt <<'END'
    Sample: AW-112
    The absences give space group P2_1/c (No. 14). Atom C2 is split.
    END
    $ cat > archive/1988/r.txt <<'END'
    Sample: AW-113, second crop
    The absences allow space groups Cc or C2/c.
    Sample: AW-114
    This spinel has space group Fd3m.
    Sample: AW-115
    Twinned.
    END

`tag` saves a tagged copy of each report, and prints a CSV table of the groups that each mentions.

    $ sgtag tag archive --out tagged
    report,group,symbol,settings,mentions
    archive/1987/r.txt,5,C2,9,1
    archive/1987/r.txt,14,P21/c,81,1
    archive/1988/r.txt,9,Cc,39,1
    archive/1988/r.txt,15,C2/c,90,1
    archive/1988/r.txt,227,Fd-3m,525?,1
    $ cat tagged/1987/r.txt
    Sample: AW-112
    The absences give space group <sg group="14" setting="81">P2_1/c</sg> (No. 14). Atom <sg group="5" setting="9">C2</sg> is split.

`samples` prints the group that's stated for each sample, and writes no files. Unlike `tag`, it
looks at the words before a symbol, so it doesn't count the atom C2.

    $ sgtag samples archive
    report,sample,group,symbol,settings,lines,check
    archive/1987/r.txt,AW-112,14,P21/c,81,2,
    archive/1988/r.txt,AW-113,9,Cc,39,2,several
    archive/1988/r.txt,AW-113,15,C2/c,90,2,several
    archive/1988/r.txt,AW-114,227,Fd-3m,525?,4,
    archive/1988/r.txt,AW-115,,,,,none

`untag` prints a copy without its tags, which gives back the report byte for byte.

    $ sgtag untag tagged/1987/r.txt | cmp - archive/1987/r.txt

## What the results mean
The *group* is the space group's number, from 1 to 230. The *setting* says which axes and origin the
symbol uses. It's the Hall number, from 1 to 530, which is the setting's position in the list in
International Tables Vol. B. `sgtag settings` prints each setting with its group and full symbol.

    $ sgtag settings | grep '^81,'
    81,14,P 1 21/c 1

**The program's list of settings hasn't been compared with a published table.** It was written
without a copy of International Tables to hand, so check the numbers that you rely on.

A `?` means that the spelling fits several settings, and the first was assumed. For example, `Fd-3m`
doesn't say which origin it has, but `Fd-3m:2` does. A short monoclinic symbol such as `P21/c` means
unique axis b where it can, and gets no `?`.

In the table of `tag`, `mentions` counts a group's symbols in a report. A report with no symbols
gets one row, with 0 mentions. In the table of `samples`, the reports come in the order given, their
samples by first appearance, and each sample's groups by number. `lines` has the lines on which the
row's symbols start, and `check` says why you should read them.

| `check` | Meaning |
|-|-|
| `number` | A symbol's number isn't its group, as in `P1 (No. 2)`. The row keeps the symbol's group. |
| `short` | What follows a symbol suggests that it was misread, as in `P21/x`. |
| `wrapped` | A symbol runs on to the next line. |
| `several` | The sample has other rows. |
| `none` | The sample states nothing. |

The program can't understand prose, so an empty `check` doesn't mean that a row is right. "Limits",
at the end, lists the ways in which it can be misled.

## Everyday use
**Give any number of reports or folders,** in UTF-8 or Latin-1. A folder stands for the `.txt` files
in it, at any depth, and each copy has its report's path below that folder. The copy of a report
that's itself an argument has just its file name. The output folder is made if need be. Keep it
outside the archive, or a later run may take the copies for reports.

**You can run `tag` again** into the same output folder. A file that has a copy's name is replaced
if removing its tags gives exactly the report. Otherwise, or if that file can't be read, it stays as
it is, and the report is left out with a message. After correcting a report, give `--replace` to
replace the file anyway. Even that never replaces an input, a copy from the same run, or anything
that isn't a plain file, such as a folder, a pipe or a symbolic link.

**To add spellings,** write each on a line of a UTF-8 file, with a known spelling that means the
same. End the line with `?` to mark the setting as assumed. A line may change a built-in spelling's
setting, but not its group. Both `tag` and `samples` take the file.

    $ cat > ours.txt <<'END'
    # Our lab's habits
    H3 = R3:H
    C-1 = P-1?
    Fd3m = Fd-3m:2
    END
    $ sgtag samples archive --spellings ours.txt | grep AW-114
    archive/1988/r.txt,AW-114,227,Fd-3m,526,4,

You may repeat `--spellings`. The files are read in the order given, as if their lines were in one
file. So a later one may use an earlier one's spellings, but may not contradict its lines.

**If your reports use other words,** tell `samples`. It starts a sample at the *label* `Sample:`,
and looks for a symbol after a *cue* such as `space group`. You can add more of each, as in
`--label 'Probe Nr.' --cue Raumgruppe`. These options may be repeated, but can't be blank.

**The exit code** is 1 if a report was left out, a given folder has no reports, or a file or a
folder couldn't be read or written. A report that's left out doesn't stop the others. The code is
2 for a mistake in the command line or a spellings file.

## What is proved, and what is only tested
The proofs hold for every report and every list of spellings. They cover the calls that finish, and
don't rule out a panic or running out of memory. They take Stet's own libraries as correct. Terms
such as *wrap* and *stated* are explained under "The rules in full".

### Proved of the tags
A report is compared with the spellings by its characters, with a space for each no-break space
(U+00A0 only) and `–` for each lone 0x96.
- Removing the tags from a copy gives back the report, byte for byte.
- Tagged spans never overlap.
- Each span is a listed spelling, on one line or wrapped, that lies at word boundaries and keeps the
  rule on one digit. It's the longest such spelling that starts there. One is passed over only if it
  starts inside a tagged span.
- A word boundary is just where no letter, digit or combining mark touches the span, in UTF-8 or
  else in Latin-1, and never inside a UTF-8 character. Outside ASCII, this takes each character's
  category from Stet's Unicode table.
- A tag shows the group and the setting that the list gives the span's spelling, with a `?` just if
  that's assumed. On one line, the span is exactly that spelling. Wrapped, it differs only in its
  whitespace. A copy has no other tags but empty ones, whatever the report has in it.
- Making any space in a report a no-break one changes no symbol's group or setting. In Latin-1, that
  leaves out one that forms a UTF-8 character with the bytes before it.
- Each line of each spellings file takes effect, in the order given, and no later line undoes it. A
  spelling that the files don't name stays as it was, and none is removed or moved to another group.
  Files that could be read are refused only for a mistake in a line, and the first is the one found.

### Proved of the tables
- Both tables are valid CSV, whatever the names are.
- The table of `tag` has the lines of just the reports whose copies were saved. A report's lines
  have each group that's tagged in its copy, once and in order, with its settings and its count, and
  no other group.
- The table of `samples` has the lines of just the reports that could be read and aren't tagged
  copies, in the order given. Any copy in which `tag` tagged a symbol counts as a tagged copy.
- A symbol is stated just if it's the first after a cue, with at most five words and no blank line,
  heading or sentence end between, or if it continues a list. Recognizing each of those things is
  only tested.
- Every sample has a row. Each stated symbol counts in exactly one, which is that of its group,
  under the sample that it starts in. A row has the settings and the lines of just its own symbols,
  each once, with the lines ascending.
- Where lines end in LF, each stated symbol is one that `tag` tags, with the same group and setting.
- The table of `samples` is the same whether a report's lines all end in LF, all in CR LF or all
  in CR.

### Proved of files and folders
- A folder is searched at every depth. Each file that's listed there and isn't passed over is found
  as a report, and nothing else is.
- Each report found is tried, and its tags and rows depend only on its bytes, its name and the
  options, as for one that's given alone.
- Unless the whole run stops, each report found is in the table, or gets a message and makes the
  exit code 1. A folder that can't be listed, or a given one with no reports, gets a message and
  that exit code too.
- `tag` changes the disk only by making folders and saving copies. No other command changes it.
- A copy never replaces an input, or another copy from the same run, even under another name. The
  inputs are the spellings files and the reports that were given or found. This doesn't cover an
  input that was missing when the run began, or a save that failed. "Files that change during a run"
  says how far it covers files that another program moves.
- Without `--replace`, a file is replaced only if it has just been read, and differs from the new
  copy in nothing but tags.
- If a folder, a pipe or a symbolic link is found to have a copy's name, the copy is refused as not
  a plain file, and nothing else is refused for that reason. Only a plain file is refused as one
  that differs or can't be read.

### Only tested
- **The list of settings** is tested against separately written lists of the 230 names and their
  Hall numbers, and each group's other settings against its first. It hasn't been compared with a
  published table.
- **The built-in spellings** and their numbers are compared with a second list, made from the styles
  below. Tests also show that those which differ only in their spaces have the same numbers, so that
  no wrap changes them, and which spelling wins if one of yours lets a wrap fit two. That `tag`
  finds the same symbols with LF, CR LF and CR is only tested too.
- **The reading of prose** is tested by comparing the whole table of `samples` with a slow model, on
  generated reports. That covers finding the headings, and recognizing a cue, a word, a blank line,
  a sentence end, a number and a list's comma and `or`. It also covers the warnings in `check`, the
  order of a report's samples, and the effect of `--label` and `--cue`.
- **The search of folders** is compared with a plain list, on generated trees. Only tests cover
  telling that an argument is a folder, choosing what to pass over (including the output folder),
  putting together a report's path and name, and finding no report in a folder twice.
- **The look of the tables** is only tested. That means their headers, how they show a report's
  name, each group's name, and the order of the settings in a cell. So is the order of the reports
  in the table of `tag`, and of a folder's reports in either table.
- **The command line and the messages** are only tested. That includes naming the file and the line
  of a bad spelling, and asking for `--replace` only for a file that differs or can't be read.
- **Saving** is partly just tested. Tests show where each copy goes, that no copy replaces a file in
  a folder that can't be listed, and that a copy is the old one or the new one after a crash or a
  failing disk.
- **The reasons for giving up** are only tested. `tag` leaves out a report only if it can't be read,
  or its copy can't be saved or would replace a file that has to stay, even while another run
  replaces files in the same output folder. A whole run stops only for its spellings, its output
  folder or a table that can't be printed.

## The rules in full
### Built-in spellings
The full and short symbols of all 530 settings are built in, in these styles.

| Style | Examples |
|-|-|
| Spaces | `P 1 21/c 1`, `P121/c1`, `P 212121`, `P21 21 21` |
| Slashes | `P21/c`, `P21 / c`, `P21/ c`, `P21 /c` |
| Spaces, for three parts in groups 75 to 230 | `P 32 21`, `P63/m mc`, `Fd 3m` |
| Screw axes | `P21`, `P2_1`, `P2(1)`, `P2₁`, `P2_{1}`, `P2$_1$`, `P2$_{1}$`, `P2<sub>1</sub>`, `P2~1~` |
| Bars | `P-1`, `P−1`, `P–1`, `P1̄`, `P1̅`, `P1¯`, `P¯1`, `P\bar{1}`, and the hyphens U+2010 and U+2011 |
| Bars as a word | `P1bar`, `P1-bar`, `P1(bar)`, `P1BAR`, `P1-BAR`, `P1(BAR)` |
| Older forms | `Fm3m` for `Fm-3m`, `Cmca` for `Cmce`, and capitals, as in `P21/C` and `PNMA` |
| Origin or axes | `Fd-3m:2`, `R -3 m :H` |

Some spellings are left out, since they usually mean something else. They are `A 2`, `A 2mm`, `Am`,
`An`, `Pa`, `Pb`, `PCNA`, `PM3`, `PMMA`, and two letters that are both capitals, such as `PM`.

A no-break space counts as a space in any spelling, around a wrap and in a spellings file. The byte
0x96 counts as `–`, as Windows writes it, unless it's part of a UTF-8 character. A report may mix
encodings, since each character is tried as UTF-8 first, and else as Latin-1.

A tag runs from `<sg` or `</sg` to the next `>`. If a report has that text itself, an empty tag,
`<sg/>`, is put after the `<`, so that removing every tag still gives back the report.

### Wrapped symbols
A *wrap* is one line break (LF, CR LF or CR), with any spaces or tabs around it. It may stand for a
space inside any spelling, including yours, or come directly after a slash inside one. So `P 21`
above `21 21` is group 19, and `P 21/` above `c` is group 14, as is `P21` above `/c`. A wrapped
symbol is one mention, and its tags go around the wrap, which is unchanged. A blank line ends a
symbol, and so does a tab or a run of spaces within a line.

By the *rule on one digit*, a wrap never adds just one digit to what's already a whole spelling. So
`P21` above `3. Cell` is P21, while `P 21 21` above `2` is group 18.

A wrap that fits two spellings is read as one space, then as several, and last as nothing after a
slash. So if your file changes the setting of `P21/a`, change that of `P21/ a` too, since that's how
`P21/` above `a` is read.

### Samples
`samples` finds symbols as `tag` does, and treats folders, unreadable reports and encodings in the
same way. But it leaves out a *tagged copy*, which is any report that has `<sg group="` in it, with
a message and exit code 1. Give it the original, or what `untag` prints. The copy of a report with
no symbols has no such tag, so it's read like any other.

A *heading* is a line that starts with the label `Sample:`, after any spaces, tabs, form feeds or
byte-order mark. The name follows, and ends at a tab, two spaces, a comma and a space, or the line's
end. A sample runs to the next heading, and headings with the same name in one report are one
sample. Text before the first heading is a sample with an empty name, if it states a symbol or
there's no heading.

A *gap* is any spaces and tabs, or none, with at most one line break. The *cues* are `space group`,
`space groups`, `space-group` and `space_group_name_H-M`, where a space stands for any gap.
- The first symbol after a cue is stated if at most five words lie between them, and no blank line,
  heading or sentence end. That's a full stop between a letter and a space, tab or line break,
  except in `No.`
- A symbol's *number* follows it: an optional `(` or comma, `No.` or `#`, digits, and an optional
  `)`, with any gap before each.
- The symbol after a stated one, or after its number, is stated too if only gaps and a comma, `or`,
  or both lie between.

The longest label that fits wins. Labels, cues, `No.`, `or` and `bar` ignore the case of A to Z, and
never match part of a word.

A symbol is `short` if it's followed by `/`, or by one space or a wrap and then a digit or `bar`.
If it has no number, it's also `short` if it's followed directly by either of these:
- A full stop or a comma, and then a digit 0 to 9. So `P21 3.2 A data` is group 198, with a warning.
- Any character but a space, a tab, a line break, a form feed, or one of `. , ; : ? ! ) ] ' "`, as
  in `P2(1)n` and `R3-m`. A no-break space counts as a space, and the report's end isn't a
  character.

### Folders
A folder stands for each plain file in it, at any depth, whose name ends in `.txt` in any case. They
come in the byte order of their paths, so `B.txt` is before `a.txt`.

With no message, the search passes over any other file, anything that isn't a plain file (such as a
pipe), and symbolic links to files or folders. It passes over files and folders whose names start
with `.`, with all that's in them. It also passes over this run's output folder, if that lies below
the given one. A file or a folder that's itself an argument is never passed over.

If a folder at any depth can't be listed, or a given one has no reports, a message names it, and the
rest is still done.

## Limits
### Symbols that are misread
- `tag` doesn't read the context. An atom that's labelled `C2` is tagged as group 5, a letter's
  `Cc:` as group 9, and `P3 21 reflections` as P321. Groups below 75 don't have that spacing, so
  `P1 21 reflections` is P1.
- A spelling that isn't listed may start with one that is, and then gets that one's group. So
  `P 1 bar` is tagged as P1, and `P 21 212` and the typo `P21/x` as P21, with no warning from `tag`.
- A Hall symbol, as in a CIF, is read as a Hermann–Mauguin one, and neither command warns of it.
  `-P 1` gives group 1, and `-R 3 2"` group 155. The spelling `-P 1 = P-1` mends the commonest.
- A bar that's typed on the line above isn't seen, so P-1 gives group 1, also with no warning.
- In Latin-1, a letter such as `ß` and a no-break space happen to be one UTF-8 letter, so a symbol
  directly after them is missed.

### Symbols at the ends of lines
The text can't always tell which was meant, so check these.
- A symbol that really is wrapped before its last digit may be cut short. `P 21` above `3` gets
  group 4, though P 21 3 is group 198.
- A line that only happens to continue a symbol is joined to it. `P 32` above `21 reflections` gets
  group 154, and `vitamin C` above `2. Results` gets group 5.
- A break anywhere else isn't a wrap. `P21` above `2121` gets group 4, and so does a symbol like
  `P 21 21 21` with a blank line or a page break after its first `21`.

### Samples that get the wrong group
- A symbol that's cut short at a space gets no warning unless a digit or `bar` follows. `Pm-3 m`
  gives group 200, though Pm-3m is group 221.
- A number that's written another way, as in `P1 (No 2)`, `P1 [No. 2]` or `P1 (2)`, isn't compared
  with the group, and ends a list.
- A choice in brackets isn't a list. `P41 (or P43)` gives just P41, with no `several`.
- A group that's denied, guessed or another compound's still counts. `The space group is not Pnma`
  gives Pnma, and `space group P21/c, C2 is split` gives C2 too.
- A group is missed without a cue before it, as in `Refined in P21/c` or `the P21/c space group`, or
  too far from one, as in `The space group was much later found to be Pnma`. An abbreviation ends a
  sentence, so it's also missed in `space group, i.e. Pnma`.
- Only the first symbol counts in `space groups P-1 and C2`, in `space group Pnma, later P21/c`, and
  in a column under `Space group`. So the row may have the group that was rejected.
- If the symbol after a cue isn't a known spelling, the next one within reach is taken for it, even
  an atom. A number alone, as in `space group No. 14`, states nothing.
- A symbol belongs to the heading above it, whichever sample its sentence is about. If a heading's
  label isn't known, its symbols go to the sample before. Names that differ at all, as `AW-1` and
  `aw-1` do, are two samples, and names that differ only after a comma and a space are one.

### Copies and tables
- A rerun replaces a copy that differs only in its tags, so a tag that you corrected by hand isn't
  kept.
- A new copy or folder has the default permissions, so others may be able to read the copy of a
  private report.
- Two given folders share the output folder, so `sgtag tag archive/1987 archive/1988 --out tagged`
  would leave out the second `r.txt`. Give the folder above them instead.
- Another run's output folder isn't passed over, and `samples` has none of its own. If the copies
  are in the archive, `tag` will tag them again, and `samples` will print a message for each. A
  spellings file there is read as a report, if its name ends in `.txt`.
- A file that's passed over isn't an input, so `--replace` can overwrite an original that's kept in
  the output folder.
- In a table, a name may gain a `'`, so that a spreadsheet won't run it. `-78C` is shown as `'-78C`,
  and `a,-b.txt` as `a,'-b.txt`.

### Files that change during a run
A file that was an input when the run began stays protected under any name, whatever is put at its
old path, so long as nobody has written to it since. That's proved for an input that keeps its
inode, size and time. For any other input or new copy that another program moves or replaces, it's
proved only that no copy replaces what's at the same path, spelled the same way. Other spellings of
that path are only tested. These files can still be overwritten:
- An input can be, if it's both written to and moved onto a copy's name. Changing its time, as
  `touch` does, counts as writing, and so does moving it from another disk, which makes a new file.
- A new copy can be, if it's moved onto another copy's name. There it's protected only while it's
  unchanged and nothing is at its old path.
- Any file can be, if it's moved onto a copy's name just as that copy is being saved. Even without
  `--replace`, so can one that another program writes just after it has been read.

### Time and memory
A report is held in memory. `tag` took 7 seconds and 3.6 GB for one of 1 GB, with 23 million
symbols. Without `--replace`, a file that has its copy's name is held too, and a rerun took 11
seconds and 6.2 GB. `samples` took 41 seconds and 6.8 GB for a 1 GB report with 5.7 million samples.

A folder of 100,000 small reports took `samples` 5 seconds and 141 MB. `tag` took 220 MB and one to
three minutes, since it waits for each copy to reach the disk.
