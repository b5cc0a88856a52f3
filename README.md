# keeper
The keeper adds up the monthly aid reports that field offices send to headquarters. For each
district and activity, it publishes the amount given and the number of distinct households reached.
When an office corrects a report, the keeper takes back what the old one added and adds the new one,
without reading any other report. It lists every change to a figure, with the report that caused it.
It runs on Linux.

Offices put their reports in a folder, the *inbox*, and the keeper has a folder of its own, the
*books*. The version of a report that counts is *in force*, and each accepted change is a numbered
*revision*.

## Try it
Run `stet build`, and put tmp/main on your PATH as `keeper`. Then, in an empty folder, send two
reports that share a household.

```sh
mkdir -p inbox/north
cat > inbox/north/2027-01.csv <<EOF
district,activity,household,amount
North,food,HH-1,30
North,food,HH-2,20
North,food,HH-3,5
END,,3,55
EOF
cat > inbox/north/2027-02.csv <<EOF
district,activity,household,amount
North,food,HH-1,10
END,,1,10
EOF
keeper sync --inbox inbox --books books
cat books/published/figures.csv
```

The keeper starts new books, takes in both reports, and counts HH-1 once.

```text
journal: ledger wasn't in books/journal, so a new empty one was created there
revision 1: added north/2027-01.csv
revision 2: added north/2027-02.csv
total,district,activity,amount,households
overall,,,65,3
activity,,food,65,3
district,north,,65,3
district and activity,north,food,65,3
```

Now correct January, and ask why the quarter's total has moved since revision 2.

```sh
cat > inbox/north/2027-01.csv <<EOF
district,activity,household,amount
North,food,HH-2,25
END,,1,25
EOF
keeper sync --inbox inbox --books books
keeper why --books books --since 2 --from 2027-01 --to 2027-03
```

January dropped two households, but the quarter loses only one, since February still has HH-1.

```text
revision 3: corrected north/2027-01.csv
revision,report,action,amount_before,amount_after,households_before,households_after
3,north/2027-01.csv,corrected,65,35,3,2
```

## Commands
| Command | What it does |
|-|-|
| `sync --inbox FOLDER --books FOLDER` | It takes in what has changed, and publishes. |
| `watch --inbox FOLDER --books FOLDER` | It syncs at each change and once a minute, until it's killed. |
| `figures --books FOLDER [--at REVISION]` | It prints the figures, as they are now or were just after a revision. |
| `why --books FOLDER --since REVISION` | It lists the later revisions that changed the overall total, or that of a `--district`, an `--activity` or both. |
| `audit --books FOLDER` | It prints a fresh count of the reports in force, and checks the totals, figures.csv and revisions.csv. |
| `check FILE` | It says whether a report is valid, before an office sends it. |

The exit code is 0 if all is well, and 2 if the keeper couldn't do what was asked, as on a full
disk. It's 1 if a report or the audit needs attention, or if an answer may be incomplete. Standard
error says why. After a crash, just run the command again.

A sync publishes three sheets in books/published. figures.csv has the totals, revisions.csv has
every change to them, and reports.csv says whether each report is in force and what's wrong with it.

## Sending reports
A report is a UTF-8 file at any depth in the inbox, whose name ends in .csv. Its amounts are whole
numbers. Its last row has END, an empty cell, the number of rows and the sum of their amounts. Case
and extra spaces don't matter in a district, an activity or a household code. Names are published
case-folded, which is more than lower case, so Gießen becomes giessen.

- **To correct a report,** overwrite it. If the new file is cut short or invalid, the earlier one
  stays in force. An upload has to empty or replace the file, and not write over its old bytes. The
  keeper reads a file once it has been unchanged for two seconds, or as long as `--settle` says.
- **To withdraw a report,** overwrite it with the word WITHDRAWN, and delete it after the next sync
  if you like. A report that's only deleted or renamed stays in force, and is reported as missing.

The keeper doesn't take in a link, a numbered copy such as `jan (1).csv`, or a *twin* of a report in
force, whose path differs from it only in case or in how accents are encoded. Each of these is a
problem, as is WITHDRAWN under a name that was never in force. Every sync reports a problem until
its cause is gone, and goes on with the other reports. A copy under another name, such as
`jan - Copy.csv`, isn't noticed, and counts again.

## Asking about a period
`figures` and `why` take `--from MONTH`, `--to MONTH` or both, and the period includes those months.
A report's month is in its path, as in `north/2027-01.csv`. Anything that looks like a month counts,
so `grant-4711-02/january.csv` is for February 4711, and `2027-01_to_03.csv` for January alone. A
report with no month, or two different ones, is left out of any period, with a warning. With no
period, every report counts.

Keep the revision along with any figures that you pass on, since `--at` gives them again. That ends
if an older backup is restored, because the later revision numbers then go to other figures.

If offices spell a district in several ways, give either command `--merge Nord=North` to count Nord
as part of North. A household that's under both names counts once. The option may be repeated. It
isn't remembered, and the published sheets are never merged.

## Looking after the books
Apart from published/, the books' folders hold household codes, so they're private to the keeper's
user. Stop the keeper before you back up or restore the books, and make a real copy of the whole
folder, as `cp -a books backup` does. `cp -al` only links to files that the keeper goes on changing,
and `cp -a books/*` leaves out the hidden ones, so neither gives a backup.

NOTES.md has the finer rules, and says what happens with lost files and with books from earlier
releases.

## What's proved
The proofs cover one run, and assume that the totals were right when it began, as they are in new
books. They also assume that what a report added reads back as it was saved, which is checked by its
SHA-256 at each read. Reading and writing text is only tested, which includes the command line, a
report's CSV and its names, and every row and message.

- **The totals stay equal to a fresh count** of the reports in force, even if a sync fails. A
  household counts once in a total if any of those reports includes it there, and otherwise not at
  all. A sync that finishes makes figures.csv from those totals.
- **A correction takes back the version in force,** and adds exactly the rows that were read from
  the new file, whose END row has to match them. It's written to the books' journal as one record
  before it counts, and can't be applied twice in a row.
- **A refused file changes no total.** A file is only refused if it's invalid, or isn't in force and
  is a numbered copy or has a twin in force. No sync brings such a copy or twin into force.
  Recognizing them is only tested, and so is that a valid report isn't put off.
- **A file is used only if no writer was seen,** and its inode, size and times after the read are
  those from before the `--settle` pause. That a write always shows in those is only tested.
- **No total changes without a new revision,** which names its report and has the old and new
  figures of just the totals that changed. The list is only added to. Its rows in revisions.csv are
  only tested.
- **No report that a sync finds is left out in silence.** When the sync finishes, each has been
  accepted or is among the problems, as is each report in force whose file is gone. Finding the
  files, and that a problem is published and makes sync exit with 1, are only tested.
- **A period's figures equal a fresh count** of its reports that were in force at that revision. Any
  other report then in force has a month outside the period, or gets a warning and exit 1. Spotting
  a month in a path, and which months a period covers, are only tested.
- **The rows of `why` lead without a gap** from a fresh count at `--since` to one at the latest
  revision. The figures in between, that no change is missing, and that it explains the total that
  you named are only tested.
- **A merged total has the amounts of all its names,** and counts each household once. A merge
  doesn't change the overall total, an activity's total or a district that it doesn't name. Matching
  the names is only tested.

The compiler also checks that reading the inbox changes no file, and that `figures` and `why` only
read, take locks and flush the journal to disk.

## What's only tested
- The books read back as they were saved, after restarts, real kills, and simulated power cuts and
  disk errors. A journal that's lost or damaged doesn't take back a published revision.
- A report that's cut short is refused, and one that's overwritten during a sync isn't mixed up.
- The sheets and the answers match a plain model, and their figures match a separate count of years
  of reports.
- No household code is published, even in a refusal.
- Watching, the audit, commands that run at once, reports that are too large, lost files and old
  books work as they're described here and in NOTES.md.
- The keeper stops if its books overlap the inbox or have been replaced, which it checks as it runs.

`stet prove --thorough` runs the proofs, and `stet test --thorough --scripts` runs the tests.
