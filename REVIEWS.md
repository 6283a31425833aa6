# Reviews
The three bugs below have since been fixed. The owner has settled the questions.

## 2027-01-07, at da34af9
A second look, where the review below didn't go. Two small bugs, which lose no data. Both need a
rerun, a folder that can't be listed, and an output folder above the archive, as with `--out .`.
All of this was run on the built program. The code hasn't changed since the review below, so its bug
is still open.

### Bug: a rerun takes minutes if many folders can't be read
One year has a folder for each sample, and the user may not read them. Run this without root's
right to read every folder:

    mkdir -p a/1987 a/1988
    for i in $(seq 20000); do echo "P21/c $i" > a/1987/$i.txt; done
    for i in $(seq 1000); do mkdir -m 000 a/1988/$i; done
    sgtag tag a --out .
    sgtag tag a --out .

The rerun should take about as long as the first run, which took 12 seconds. So did a rerun with
`--out o`, which has the same reports to tag and the same folders to name.

It took 5 minutes and 26 seconds. With 5,000 reports, a rerun took 3 seconds with no such folders,
and 18 with 200 of them. Each table had a row for every report.

### Bug: one folder with too long a path stops a rerun from replacing copies elsewhere

    mkdir -p a/1987 "a/$(printf "$(printf 'x%.0s' $(seq 200))/%.0s" $(seq 25))"
    echo P1 > a/1987/r.txt
    sgtag tag a --out .
    sgtag tag a --out .

The rerun should do as the first run did: name the long folder, save `1987/r.txt` and print its row.
NOTES.md says, of a folder whose path is too long, that "files elsewhere are still replaced", and
the ticket that "everything else is still done". `1987/r.txt` isn't in that folder, or even in `a`.

The table had no rows, even with `--replace`, and the reason that was given is false:

    sgtag: left out a/1987/r.txt: its copy would replace a file in a folder of reports that can't be listed, which even --replace doesn't allow

It didn't happen with `--out o`, or for a folder with mode 000, 111 or 444.

### For the owner to decide
These follow the rules as written, but could hurt. Each exits with 0 and prints no message.

Wrong groups:
- **A Hall symbol is tagged as another group.** CIF files and checkCIF reports give one beside the
  Hermann–Mauguin symbol. For P-1 it's `-P 1`, so `tag` lists group 1 as well as group 2, and
  `-R 3 2"` adds group 155 to R-3m. `samples` gives group 1 for `Space group (Hall) -P 1`.
- **A typewriter's bar is lost.** With `_` on the line above the `1`, or `¯` struck over it after a
  backspace, `space group P1` gives group 1, with an empty `check`. Old reports may well have P-1
  that way, and README.md doesn't warn of it.
- **`check` misses most ways to write a number.** `P1 (No. 2)` gets `number`, but `P1 (No 2)`,
  `P1 [No. 2]`, `P1 (2)`, `P1 (Nr. 2)`, `'P 1' (No. 2)` and `No. 2, P1` don't.
- **An open choice can look settled.** After a cue, `P41 (or P43)`, `Cc (9) or C2/c (15)` and
  `'Cc' or 'C2/c'` give just the first group, with no `several`.
- **More near misses with an empty `check`.** `Pm-3 m` gives group 200, `P4(1)212` 75, `P2(1)n` 3,
  and `R3-m` 146. `P21/c` with a fraction slash (U+2044) or thin spaces gives group 4. So does `P 21`
  above `21 21` if lines end in CR CR LF, as after being converted twice.

Files:
- **A plain backup in the output folder gets tagged.** After `cp -r archive backup`,
  `tag archive --out backup` rewrites it without `--replace`. `untag` gets each file back.
- **The table can be lost.** With `tag a --out o --replace > o/groups.txt`, the copy of a report
  `a/groups.txt` replaces the table.
- **A renamed report's old copy stays,** so the output folder then has it twice.

### Tried, with nothing wrong
- Settings: each orthorhombic one is its group's first with the axes permuted, and none is missing.
  In groups 47 to 74, each P symbol's screw axes follow from its planes. There was still no published
  table to compare with.
- The command line: about 25 forms of options and operands, 9 odd spaces as labels and cues, and
  standard output or error that's closed or full.
- Paths: `..` after a link, `/./`, a working folder that's a link or deleted, and about 2,200 names
  that between them have every allowed byte, surrogates and private-use characters.
- A folder whose hidden files come and go while it's listed, and a limit of 16 open files.
- 5,000 random reports with random spellings, labels and cues, each in LF, CR LF and CR. The tags
  and the rows of `samples` agreed in all three, the counts matched the copies, and removing the
  tags gave back each report.
- About 130 more phrases, and a report of 4.4 GB through `tag`, a rerun, `untag` and `samples`.

## 2027-01-07, at 70dc14f
One small bug, which loses no data. All of this was run on the built program, on ext4.

### Bug: a rerun that overlaps another leaves out reports, for a false reason
Two reruns into one output folder, as when two people retag a shared archive:

    mkdir a; for i in $(seq 1000); do echo "P21/c $i" > a/$i.txt; done
    sgtag tag a --out o > t0
    sgtag tag a --out o > t1 & sgtag tag a --out o > t2; wait

Both tables should have all 1,000 reports, with exit code 0. No two reports have the same name, and
each file in `o` is at all times a copy of its own report. README.md says that such a file is
replaced, and NOTES.md refuses a copy only for an input or an earlier report's copy *at the same
path*.

In 5 tries of 10, one to four reports were missing from the tables, with exit code 1 and a
message like this:

    sgtag: left out a/176.txt: its copy would replace that of a report with the same name, which even --replace doesn't allow

The copies were all right afterward. One run alone didn't do it, nor two first runs at once. This
smaller case left out `b.txt` in 4 tries of 5. The pipe only holds up the first run:

    echo P1 > a.txt; echo P2 > b.txt; mkfifo slow
    sgtag tag a.txt b.txt --out out
    sgtag tag a.txt slow b.txt --out out & sleep 1
    sgtag tag a.txt b.txt --out out; echo P3 > slow; wait

### For the owner to decide
These follow the rules as written, but could hurt. Each exits with 0 and prints no message.

Lost work:
- **An output folder that holds originals.** `tag archive --out archive/1987` passes over 1987's
  reports, so they're missing from the table and aren't inputs. With `--replace`, the copy of
  `archive/t.txt` then overwrites the original `archive/1987/t.txt`.
- **A tag corrected by hand is undone by a rerun,** even without `--replace`. README.md asks users
  to check symbols at the ends of lines, so they may well correct them in the copies.
- **The copy of a private report isn't private.** A report with mode 600 got a copy with mode 644.

Wrong rows from `samples`:
- **Copies kept in the archive are read as reports.** After `tag a --out a/tagged`, `samples a` has
  each report twice, and may misread the copy. There `space group Cc or C2/c` gives just Cc, with no
  `several`, and `The space group is P21/c` gives `none`.
- **A number after a symbol can change its group.** `space group P21 3.2 A data` gives group 198,
  with an empty `check`.
- **A spelling that isn't listed can give another group, with an empty `check`.** `P1-bar` and
  `P1(bar)` give group 1. These give group 4: `P2_1_/c`, `P 21  21  21` with double spaces,
  `P21 21 21` with narrow no-break spaces (U+202F), and `P 21` above a page break and `21 21`. After
  `space group p21/c, atom C2`, the row is group 5.
- **Capitals don't extend to `bar`.** `P1bar` and `PNMA` are known, but a line printer's `P1BAR` and
  `R3BARM` aren't. `P 21/A 3BAR` gives group 14, marked `short`, while `P 21/A 3bar` gives 205.
- **A heading with an unknown label gives its group to the sample above.** `Sample: C`, `Twinned`,
  `Sample ID: D`, `space group Pbca` gives C group 61, with an empty `check`, and D has no row.
- **A denied or rejected group counts,** with an empty `check`. `The space group is not Pnma` and
  `space group Pnma, later P21/c` both give just Pnma.

Also, the `'` that keeps a spreadsheet from running a name may go inside it. The report `a,-b.txt`
is shown as `a,'-b.txt`, and the sample `-78C` as `'-78C`, so a script won't match them by name.

### Tried, with nothing wrong
- Folders: 25 awkward names, names of 255 bytes, and 40 ways to spell a folder or the output folder.
  A folder given twice or inside another, and the output folder above, below or equal to it. Links
  and hard links, a file where a folder is needed, and folders that can't be read, entered or written.
- Interruptions: a kill and a rerun, a save that fails partway, a copy cut short, and reports that
  are deleted, moved or swapped for a link during a run.
- Text: about 80 odd spellings and phrases, 27 sample names, UTF-16, bad spellings files, blank cues,
  pipes as reports, and tagging a copy again and untagging it twice.
- Size: 18 reports of up to 40 MB made to be slow, of which the worst took 5 seconds. 60,000 reports
  in one folder or as arguments, 20,000 folders, and 200,000 added spellings.

The 530 settings were read through, but still haven't been compared with a published table.
