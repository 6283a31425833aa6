# Reviews

## 2027-01-07, at 70dc14f
One small bug, which loses no data. All of this was run on the built program, on ext4.

### Bug: a rerun that overlaps another leaves out reports, for a false reason
Two reruns into one output folder, as when two people retag a shared archive:

    mkdir a; for i in $(seq 1000); do echo "P21/c $i" > a/$i.txt; done
    sgtag tag a --out o > t0
    sgtag tag a --out o > t1 & sgtag tag a --out o > t2; wait

Both tables should have all 1,000 reports, with exit code 0. No two reports have the same name, and
each file in `o` is at all times a copy of its own report. README.md says that such a file is
replaced, and NOTES.md refuses a copy only for an input or an earlier report's copy *at the same
path*.

In 5 tries of 10, one to four reports were missing from the tables, with exit code 1 and a
message like this:

    sgtag: left out a/176.txt: its copy would replace that of a report with the same name, which even --replace doesn't allow

The copies were all right afterward. One run alone didn't do it, nor two first runs at once. This
smaller case left out `b.txt` in 4 tries of 5. The pipe only holds up the first run:

    echo P1 > a.txt; echo P2 > b.txt; mkfifo slow
    sgtag tag a.txt b.txt --out out
    sgtag tag a.txt slow b.txt --out out & sleep 1
    sgtag tag a.txt b.txt --out out; echo P3 > slow; wait

### For the owner to decide
These follow the rules as written, but could hurt. Each exits with 0 and prints no message.

Lost work:
- **An output folder that holds originals.** `tag archive --out archive/1987` passes over 1987's
  reports, so they're missing from the table and aren't inputs. With `--replace`, the copy of
  `archive/t.txt` then overwrites the original `archive/1987/t.txt`.
- **A tag corrected by hand is undone by a rerun,** even without `--replace`. README.md asks users
  to check symbols at the ends of lines, so they may well correct them in the copies.
- **The copy of a private report isn't private.** A report with mode 600 got a copy with mode 644.

Wrong rows from `samples`:
- **Copies kept in the archive are read as reports.** After `tag a --out a/tagged`, `samples a` has
  each report twice, and may misread the copy. There `space group Cc or C2/c` gives just Cc, with no
  `several`, and `The space group is P21/c` gives `none`.
- **A number after a symbol can change its group.** `space group P21 3.2 A data` gives group 198,
  with an empty `check`.
- **A spelling that isn't listed can give another group, with an empty `check`.** `P1-bar` and
  `P1(bar)` give group 1. These give group 4: `P2_1_/c`, `P 21  21  21` with double spaces,
  `P21 21 21` with narrow no-break spaces (U+202F), and `P 21` above a page break and `21 21`. After
  `space group p21/c, atom C2`, the row is group 5.
- **Capitals don't extend to `bar`.** `P1bar` and `PNMA` are known, but a line printer's `P1BAR` and
  `R3BARM` aren't. `P 21/A 3BAR` gives group 14, marked `short`, while `P 21/A 3bar` gives 205.
- **A heading with an unknown label gives its group to the sample above.** `Sample: C`, `Twinned`,
  `Sample ID: D`, `space group Pbca` gives C group 61, with an empty `check`, and D has no row.
- **A denied or rejected group counts,** with an empty `check`. `The space group is not Pnma` and
  `space group Pnma, later P21/c` both give just Pnma.

Also, the `'` that keeps a spreadsheet from running a name may go inside it. The report `a,-b.txt`
is shown as `a,'-b.txt`, and the sample `-78C` as `'-78C`, so a script won't match them by name.

### Tried, with nothing wrong
- Folders: 25 awkward names, names of 255 bytes, and 40 ways to spell a folder or the output folder.
  A folder given twice or inside another, and the output folder above, below or equal to it. Links
  and hard links, a file where a folder is needed, and folders that can't be read, entered or written.
- Interruptions: a kill and a rerun, a save that fails partway, a copy cut short, and reports that
  are deleted, moved or swapped for a link during a run.
- Text: about 80 odd spellings and phrases, 27 sample names, UTF-16, bad spellings files, blank cues,
  pipes as reports, and tagging a copy again and untagging it twice.
- Size: 18 reports of up to 40 MB made to be slow, of which the worst took 5 seconds. 60,000 reports
  in one folder or as arguments, 20,000 folders, and 200,000 added spellings.

The 530 settings were read through, but still haven't been compared with a published table.
