# Reviews

## 2027-01-09, at 4ab3d8b
**No bug was found.**

### What was tried, on the built program
- 600 drawn histories of corrections, cut uploads and withdrawals, against a separate count. Each
  round asked `figures` and `why` with drawn periods, revisions and merges. The names had accents,
  commas, quotes and odd spaces, and the paths had formula signs, line ends and invalid UTF-8.
- Malformed merges, months and reports, folders that aren't books, and the keeper's own sheets as
  reports.
- A kill, a SIGTERM, a disk error and a full disk at each of 463 system calls of a sync, and 110
  kills of a first sync that makes a checkpoint. The next sync always gave the right figures.
- A journal that was cut short or had a bit flipped, in 304 ways. It was refused, or gave the same
  figures. A watch whose books were replaced or overwritten stopped with exit 2 at the next change.
- Eight writers overwriting reports under a watch for 30 s, beside `audit`, `figures` and `why`.
- Books from two earlier releases, with merges before and after their spaces were counted again.
- 30,000 reports, one of 3 million rows, and 20,000 merges. The slowest run was the first sync of the
  30,000, at 23 s, and the largest took about 4 GB.

Not tried: real power cuts, network disks, another user's files, and books too large for memory.

### For the owner to decide
Each of these was seen, and is deliberate or a known limit. Those that could hurt most come first.

1. **After a sync that fails early, `figures` gives stale figures with exit 0.** Sync one report of
   50, send a second, and have the next sync fail on a full disk or a missing inbox. That sync exits
   with 2, but `figures` then prints 50 with no warning. Someone who doesn't see the sync's exit code
   can't tell. Should an answer say when the last sync finished?
2. **Restoring an older backup gives a revision's number to other figures.** Back up the books at
   revision 2, correct a report, and note that `--at 3` gives 550. Correct it again, restore the
   backup and sync. Now `--at 3` gives 1050, with exit 0. README.md recommends backups and says that
   `--at` always gives the same figures, but not that a restore ends this. Likewise, a longer journal
   from other books is accepted, and the next sync publishes its history over revisions.csv. That
   sync does report the other books' files as missing.
3. **A path that only looks dated leaves a report out of a period, with exit 0.** The report
   `grant-4711-02/january.csv` belongs to February 4711, and `2027-01_to_03.csv` to January alone.
   `figures --from 2027-02 --to 2027-12` names neither. Should a far-off year be a warning?
4. **Books from before 7d051fe can still count a household twice.** With the build of 4bbb5ce, sync a
   report with the codes `H1` and `H1` followed by U+200D. Today's `sync` and `figures` exit with 0
   and show two households, though `check` calls the file invalid. Only `audit` objects: it leaves
   the report out of its count, and says that the totals differ. That commit meant this, but
   NOTES.md gives rule 1 no such exception. Should sync report it?
5. **A lost contribution blocks its report, even though the kept copy is sound.** Delete the file in
   contributions/. Sending the same report again gives exit 0 and restores nothing. A withdrawal is
   then put off, and `figures` exits with 2 for any period that has the report. The only remedy
   that's offered is a backup.
6. **An option that's given twice takes its last value, in silence.** `why --district Bamako
   --district Segou` explains Segou alone, and its rows don't name the district. Since `--merge` can
   be repeated, someone may expect both.
7. **Deleting a problem's row from reports.csv can silence `figures`.** With the row of a new, invalid
   report taken out, `figures` exits with 0 until the next sync.
8. **A merged row counts a shared household once.** With H1 under both Segou and Ségou, it has one
   household and not two. That agrees with SPEC.md, and is the open question in NOTES.md.

The owner has already accepted these, which still give wrong figures or show a code, with exit 0:
- `2027-01 - Copy.csv`, `2027-01(1).csv` and `north (1)/2027-01.csv` each count again beside the
  original.
- An upload that stops while writing over the old bytes is accepted as a mix of the two versions, if
  the old END row still fits.
- A code that's typed in the district's column is published.
- İzmir and Izmir are two districts. `--merge` can now join them.
