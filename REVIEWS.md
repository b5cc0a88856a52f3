# Reviews

## 2027-01-09, at 4864187
**Two bugs were found.** This review looked where the one below didn't.

### Bugs, worst first
1. **A running watch publishes over books that have taken the place of its own.** The review below
   saw it stop at the next changed report. If none changes, it doesn't stop.

       mkdir in
       printf 'district,activity,household,amount\nN,food,H1,50\nEND,,1,50\n' > in/a.csv
       printf 'district,activity,household,amount\nN,food,H2,500\nEND,,1,500\n' > in/b.csv
       timeout 70 keeper watch --inbox in --books b &
       sleep 4; rm in/b.csv; sleep 1
       rm -r b; keeper sync --inbox in --books b  # Start afresh, forgetting the watch.
       cat b/published/figures.csv                # 50 and one household, and an audit passes
       sleep 62
       cat b/published/figures.csv                # 550 and two households
       keeper sync --inbox in --books b           # exit 2

   - **The right answer:** figures.csv stays at 50, and the watch leaves the new books alone. They
     never accepted b.csv (rule 1), and NOTES.md lets only one sync or watch use the books at a time.
   - **What it did:** within a minute, the watch wrote the deleted books' sheets and last-revision
     into the new ones, said nothing of it, and ran on. reports.csv has b.csv in force, with a copy
     that isn't there. `sync`, `audit` and `figures` then exit with 2, saying that the journal "has
     only 1 of its 2 revisions, so restore it", though it has lost none.
   - **It can also take back published revisions** (rule 6). Under a watch at revision 1, move its
     books aside, and move in others that have three revisions. A minute later, revisions.csv has
     only the watch's one, last-revision says 1, and figures.csv has 50 in place of 300. The journal
     is unharmed, and `audit` objects.
2. **Overlapping questions keep a sync waiting for as long as they go on.** Take books of 2,400
   reports of 1,000 rows. Run four loops that each ask `why` about a quarter, one district after
   another, as a batch of donors' sheets would. Then correct one report, and sync.
   - **The right answer:** the sync finishes in seconds, as it takes 0.8 s alone. NOTES.md says that
     `why` can run beside a sync and waits for its changes, and not that it can shut one out.
   - **What it did:** it was still waiting after 150 s, and finished only when the loops were
     stopped. Meanwhile about 750 runs of `why` exited with 0, with no word of the waiting sync. The
     sync logged once that it was waiting for the lock. It depends on timing: four loops did this in
     one try of two, and eight in the only try.

### What else was tried, on the built program
- Nine kinds of error at each system call of `figures`, `why` and `audit`, apart from those for
  memory and signals, and four kinds at each of a sync. None gave a wrong answer in silence, except
  that a new file or folder which the kernel calls missing waits for the next sync.
- Each character of Unicode 14 in a name, in each case and in decomposed form. 111,150 short paths
  and 22,620 districts made of quotes, separators and formula signs. The months of 2,000 odd paths,
  against a separate rule.
- Output that's closed, full or slowly read. File times from before 1970 to the largest there is, and
  a path of 6,000 bytes.
- Folders that can't be read, read-only books, links into and out of the books, and half a journal.
- A watch through 600 corrections, beside folders that come and go, and with the inbox's path
  written in six ways. It leaked no descriptor, and used no CPU while idle.
- A report of 5 million rows and 368 MB, near the limit for 24 GB. Correcting it took 60 s and 11 GB.

Not tried: real power cuts, network disks, another user's files, and running out of inotify watches.

### For the owner to decide
Each of these was seen. The eight in the review below are still open.

1. **Two paths that look the same count twice, with exit 0.** Send `Ségou/2027-01.csv` with 50. Then
   send its correction with 60, where the é is an e and a separate accent, as a Mac may write it. The
   total is 110, and the two names in reports.csv can't be told apart by eye. NOTES.md knows a report
   by its path, though a district that's typed both ways is one. Should such a pair be a problem?
2. **A few characters that may show as nothing still split a household, with exit 0.** `H1` followed
   by U+FFFC, which pasting can leave, or by U+FFF9 or U+2800, is a second household beside `H1`.
   NOTES.md refuses an "invisible" character, and doesn't say which those are. `HH-1` with a
   non-breaking hyphen, an en dash, an Arabic digit or full-width letters is another household too.
3. **Some names are published misspelled.** Λέσβος becomes λέσβοσ, and Gießen becomes giessen, where
   NOTES.md promises only lower case. ΛΕΣΒΟΣ, without the accent as Greek capitals are usually
   written, is a second district.
4. **Two usual ways to back up the books don't give a usable copy.** With `cp -al`, the next sync
   changes the backup's journal too, and the backup then fails its audit. With `cp -a books/*`, the
   hidden marker is left behind, and sync says only that the folder "has other files in it".
5. **A correction that's written through `mmap` to an inbox on tmpfs can go unseen.** Changing 50 to
   70 in place left the total at 50, and sync and `audit` exited with 0. On ext4 it was taken in.
   README.md names this gap, and asks that an upload empty or replace the file.

## 2027-01-09, at 4ab3d8b
**No bug was found.**

### What was tried, on the built program
- 600 drawn histories of corrections, cut uploads and withdrawals, against a separate count. Each
  round asked `figures` and `why` with drawn periods, revisions and merges. The names had accents,
  commas, quotes and odd spaces, and the paths had formula signs, line ends and invalid UTF-8.
- Malformed merges, months and reports, folders that aren't books, and the keeper's own sheets as
  reports.
- A kill, a SIGTERM, a disk error and a full disk at each of 463 system calls of a sync, and 110
  kills of a first sync that makes a checkpoint. The next sync always gave the right figures.
- A journal that was cut short or had a bit flipped, in 304 ways. It was refused, or gave the same
  figures. A watch whose books were replaced or overwritten stopped with exit 2 at the next change.
- Eight writers overwriting reports under a watch for 30 s, beside `audit`, `figures` and `why`.
- Books from two earlier releases, with merges before and after their spaces were counted again.
- 30,000 reports, one of 3 million rows, and 20,000 merges. The slowest run was the first sync of the
  30,000, at 23 s, and the largest took about 4 GB.

Not tried: real power cuts, network disks, another user's files, and books too large for memory.

### For the owner to decide
Each of these was seen, and is deliberate or a known limit. Those that could hurt most come first.

1. **After a sync that fails early, `figures` gives stale figures with exit 0.** Sync one report of
   50, send a second, and have the next sync fail on a full disk or a missing inbox. That sync exits
   with 2, but `figures` then prints 50 with no warning. Someone who doesn't see the sync's exit code
   can't tell. Should an answer say when the last sync finished?
2. **Restoring an older backup gives a revision's number to other figures.** Back up the books at
   revision 2, correct a report, and note that `--at 3` gives 550. Correct it again, restore the
   backup and sync. Now `--at 3` gives 1050, with exit 0. README.md recommends backups and says that
   `--at` always gives the same figures, but not that a restore ends this. Likewise, a longer journal
   from other books is accepted, and the next sync publishes its history over revisions.csv. That
   sync does report the other books' files as missing.
3. **A path that only looks dated leaves a report out of a period, with exit 0.** The report
   `grant-4711-02/january.csv` belongs to February 4711, and `2027-01_to_03.csv` to January alone.
   `figures --from 2027-02 --to 2027-12` names neither. Should a far-off year be a warning?
4. **Books from before 7d051fe can still count a household twice.** With the build of 4bbb5ce, sync a
   report with the codes `H1` and `H1` followed by U+200D. Today's `sync` and `figures` exit with 0
   and show two households, though `check` calls the file invalid. Only `audit` objects: it leaves
   the report out of its count, and says that the totals differ. That commit meant this, but
   NOTES.md gives rule 1 no such exception. Should sync report it?
5. **A lost contribution blocks its report, even though the kept copy is sound.** Delete the file in
   contributions/. Sending the same report again gives exit 0 and restores nothing. A withdrawal is
   then put off, and `figures` exits with 2 for any period that has the report. The only remedy
   that's offered is a backup.
6. **An option that's given twice takes its last value, in silence.** `why --district Bamako
   --district Segou` explains Segou alone, and its rows don't name the district. Since `--merge` can
   be repeated, someone may expect both.
7. **Deleting a problem's row from reports.csv can silence `figures`.** With the row of a new, invalid
   report taken out, `figures` exits with 0 until the next sync.
8. **A merged row counts a shared household once.** With H1 under both Segou and Ségou, it has one
   household and not two. That agrees with SPEC.md, and is the open question in NOTES.md.

The owner has already accepted these, which still give wrong figures or show a code, with exit 0:
- `2027-01 - Copy.csv`, `2027-01(1).csv` and `north (1)/2027-01.csv` each count again beside the
  original.
- An upload that stops while writing over the old bytes is accepted as a mix of the two versions, if
  the old END row still fits.
- A code that's typed in the district's column is published.
- İzmir and Izmir are two districts. `--merge` can now join them.
