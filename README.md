# keeper
Keeps running totals of field offices' aid reports, by district and activity, with the number of
distinct households in each. When an office overwrites a report, the keeper subtracts what the old
one contributed and adds the new one, in one step that survives a crash, and reads no other report.
It runs on Linux.

## Try it
`stet build` writes the program to tmp/main. Put that on your PATH as `keeper`.

    mkdir -p inbox/north
    cat > inbox/north/2027-01.csv <<EOF
    district,activity,household,amount
    North,food,HH-1,30
    North,water,HH-1,5
    North,food,HH-2,20
    END,,3,55
    EOF
    keeper sync --inbox inbox --books books
    cat books/published/figures.csv

    echo WITHDRAWN > inbox/north/2027-01.csv
    keeper sync --inbox inbox --books books
    cat books/published/revisions.csv
    keeper audit --books books

| Command | What it does |
|-|-|
| `sync --inbox FOLDER --books FOLDER` | Recovers if need be, takes in what has changed, and publishes |
| `watch --inbox FOLDER --books FOLDER` | The same at each change and once a minute, until it's killed |
| `audit --books FOLDER` | Prints a fresh count of the copies in force, and checks the totals, figures.csv and revisions.csv |
| `figures --books FOLDER [period] [--at REVISION] [--merge FROM=TO]...` | Prints a period's figures, now or just after a revision |
| `why --books FOLDER --since REVISION [period] [--district NAME] [--activity NAME] [--merge FROM=TO]...` | Lists each later revision that changed one of a period's totals |
| `check FILE` | Says whether a report is valid, so that an office can ask before it sends one |

The exit code is 0 if all is well, 1 if a report or the audit needs attention, and 2 if the keeper
couldn't work, as on a full disk. After that or a crash, just run it again. A sync whose own output
can't be written ends with 101, or 141 for a closed pipe. Every command refuses an option that's
given twice, except `--merge`, and exits with 2.

If the inbox is missing or unreadable, sync exits with 2, and so does watch at its start. A watch
that's running logs it once, leaves the sheets alone, and carries on within a minute of its return.

`audit`, `figures` and `why` can run at any time. A sync or a watch that's ready to make changes
waits only for those already running, and later ones wait for it. Killing one leaves nobody stuck.

If the books are deleted, moved or replaced under a sync or a watch, as by restoring a backup, it
changes nothing at their path, and exits with 2. A watch does so within about a minute, even if it's
idle. Still, stop the keeper first. It may write to books that arrive just as it's opening them at
its start, or that are copied into the same folder just as it's saving.

## A quarter's figures, and why they've moved
Start with a new inbox and new books, and two months that share a household.

    mkdir -p field/north
    cat > field/north/2027-01.csv <<EOF
    district,activity,household,amount
    North,food,HH-1,30
    North,food,HH-2,20
    North,food,HH-3,5
    END,,3,55
    EOF
    cat > field/north/2027-02.csv <<EOF
    district,activity,household,amount
    North,food,HH-1,10
    END,,1,10
    EOF
    keeper sync --inbox field --books aid
    keeper figures --books aid --from 2027-01 --to 2027-03

The quarter reached three households. Keep the revision along with the figures, since `--at 2` will
always give these again.

    total,district,activity,amount,households,revision
    overall,,,65,3,2
    activity,,food,65,3,2
    district,north,,65,3,2
    district and activity,north,food,65,3,2

Then a correction drops two households from January.

    cat > field/north/2027-01.csv <<EOF
    district,activity,household,amount
    North,food,HH-2,25
    END,,1,25
    EOF
    keeper sync --inbox field --books aid
    keeper why --books aid --since 2 --from 2027-01 --to 2027-03

The quarter loses only one, since February still has HH-1.

    revision,report,action,amount_before,amount_after,households_before,households_after
    3,north/2027-01.csv,corrected,65,35,3,2

- **A report's month** is in its path: four digits, a hyphen and 01 to 12, with no digit directly
  before or after, as in `2027-01-31/north.csv`. With none, or two different ones, it's undated.
- **A period** includes both its months, and either may be left out. With neither, every report
  counts, even an undated one. Revision 0 is before any report.
- **`why` explains** the overall total, unless a district, an activity or both are given.
- **Exit 1** means that the answer may be incomplete, and standard error says why. If there's a
  period, it names each undated report in force. Unless `--at` is given, it names each problem that
  the last sync left, except one with a month outside the period, and says if the books show that
  a sync was stopped partway.
- **Exit 2** means that nothing was printed. The month or the period is malformed, the books haven't
  reached the revision, no accepted report has ever had the name, a merge is refused, or the journal
  or a file that's needed is lost or damaged.

## One district under several spellings
Going on from there, March's report calls the district Nord.

    cat > field/north/2027-03.csv <<EOF
    district,activity,household,amount
    Nord,food,HH-2,10
    Nord,water,HH-4,5
    END,,2,15
    EOF
    keeper sync --inbox field --books aid
    keeper figures --books aid --from 2027-01 --to 2027-03 --merge Nord=North

Nord's rows are left out, and count in North's. HH-2 is under both names, and counts once, so a
merged row can have fewer households than the two rows added up by hand.

    total,district,activity,amount,households,revision
    overall,,,50,3,4
    activity,,food,45,2,4
    activity,,water,5,1,4
    district,north,,50,3,4
    district and activity,north,food,45,2,4
    district and activity,north,water,5,1,4

- **`--merge FROM=TO` may be repeated,** and several names may go to the same one. Names match as
  they do in reports. It works with any period, and with `--at`.
- **`why` takes it too.** Its `--district` may then give either name, and explains the merged total.
- **Nothing is remembered,** so give the option each time. The published sheets are never merged.
- **A merge is refused** unless it has exactly one `=`, with a name on each side, so a name with `=`
  in it can't be merged. It's also refused if no accepted report has ever had one of the names as a
  district, or if a name is a FROM twice, or is both a FROM and a TO.

## Reports
A report is a UTF-8 file at any depth in the inbox, whose name ends in .csv. Its last row is END, an
empty cell, the number of rows and the sum of their amounts, which are whole numbers. Case and
surrounding spaces don't matter in a district, an activity or a household code, except that Turkish
ı and İ don't pair with I and i. Inside one, any run of Unicode's space separators counts, and is
published, as one ordinary space. `HH 1` and `HH1` are different, and a tab makes a report invalid.

- **To correct a report,** overwrite it. If the new file is cut short or invalid, the earlier one
  stays in force.
- **To withdraw it,** overwrite it with the word WITHDRAWN. After the next sync the file may be
  deleted. A report that's only deleted or renamed stays in force, and is reported as missing.

These are problems too. Like any other, each is in reports.csv and gives exit 1 at every sync until
its cause is gone, and holds up no other report.
- **A numbered copy,** whose name ends in a space and one or two digits in round brackets, such as
  `jan (1).csv`, isn't taken in. One that's already in force stays so, and can be corrected, but is
  a problem until it's withdrawn. Copies under other names, such as `jan - Copy.csv`, aren't
  noticed, and count as reports of their own.
- **A twin** of a report that's in force isn't taken in. Two paths are twins if they differ only in
  case or in how accents are encoded, as districts are compared. So `North/jan.csv` and
  `north/jan.CSV` are, and so is Ségou with its é as one character or two. Other similar paths, such
  as Segou and Ségou, or two that differ in spaces, count separately.
  - If it's a correction, move it over its twin. Or else withdraw the twin, under that exact path,
    and the same sync takes in the report that was waiting.
  - Of twins that arrive together, the first valid one by path is taken in.
  - Twins that are already in force stay so, and can be corrected, but each is a problem until only
    one is in force.
- **WITHDRAWN under a name that has never been in force,** which is probably mistyped. Under a name
  that once was, it's no problem, however often it's sent.
- **A link** in the inbox that isn't hidden, whatever it points at. None is followed. If one has
  replaced a report or a folder, those reports stay in force.

A file is read once it has been unchanged for two seconds (`--settle`), and nobody has it open for
writing. The keeper can only see an open writer on a local disk, and if it runs as the file's owner
or as root. Elsewhere, it's the END row that shows an upload to be incomplete. So an upload has to
empty the file first or replace it, since one that stops while writing over the old bytes leaves the
old END row in place.

## The books
| In the books | What it has |
|-|-|
| published/figures.csv | The amount and the households of each total: overall, by district, by activity and by both |
| published/revisions.csv | Every change to a figure, with the time, the report, and its copies before and after |
| published/reports.csv | Whether each report is in force, and what's wrong with its latest file |
| copies/, contributions/ | Each version that was ever accepted, and what it added, named by SHA-256 |
| journal/ | The totals, the revisions and which versions are in force |
| last-revision | How many revisions have been published, so that a journal that lacks some is refused |

Each sheet is replaced whole. The folders other than published/ hold household codes, so they're
private to the keeper's user. Back up the whole folder, while no keeper is running.

If a contribution is missing or damaged, it's counted again from the kept copy, and the report can be
corrected, withdrawn or asked about as usual. `audit` names the loss while that version is in force.
Sending the same report again restores the file, with no revision. If the copy is damaged too, or
would now count differently, corrections wait, and `figures` and `why` exit with 2.

In books from a release that counted spaces as they were typed, the next sync counts each report
with such a name again. Until then, an audit says that the totals differ.

If the journal lacks some revisions and no backup has them, move published/ out of the books and
delete last-revision. The keeper then goes on from what's left and what's in the inbox now. The old
sheets show which reports have to be sent or withdrawn again.

With 4,800 reports of 1,000 rows, the first sync took 11 s. A later one with a correction took under
a second and about 500 MB, mostly to load the totals and write the sheets. A quarter's `figures` or
`why` takes about as long as that sync. Over all the years, `figures` took twice as long and `why`
five times, with half as much memory again. Merging districts makes little difference.

## What's proved
These limits apply to all the points below, and each point ends with any of its own.
- **The proofs cover one run.** That the books read back as they were saved, after a restart or a
  crash, is only tested. So the totals are proved right only if they were right when the run began.
- **A contribution is assumed to come back as it was saved,** whether it's read or is counted again
  from its copy. That's checked at run time.
- **Reading and writing text is only tested.** That covers the command line, a report's CSV, names
  and numbers, the text of every row and message, and printing or saving them.

### Keeping the totals
- **What a file adds.** A correction takes back the version in force. It adds to each total exactly
  the amounts and the households of the rows that were read from the new file. A withdrawal adds
  nothing. Rows are accepted only if the END row's two numbers match them, and only the word
  WITHDRAWN withdraws. Recognizing that word is only tested.
- **The totals.** New books equal a fresh count of the reports in force, and a sync keeps them so,
  even if it fails. A household counts once in a total if any of those reports includes it there,
  and otherwise not at all.
- **Counting spaces again.** This takes back the version in force, and adds the rows of that same
  copy. The same copies stay in force, and a refused file stays refused. Which reports need it is
  only tested.
- **Refusals.** A file is refused only if it can't be read as a report or a withdrawal, or isn't
  in force and is a numbered copy or has a twin in force. That changes no total, and leaves the same
  version in force. That a valid report is accepted, and isn't put off, is only tested.
- **Copies and withdrawals of nothing.** A numbered copy never comes into force. One that's already
  in force is among a sync's problems, and so is WITHDRAWN under a name that never was. Telling a
  copy by its name is only tested.
- **Twins.** No sync brings a report into force beside its twin. Twins that are both in force are
  both among its problems. Telling twins by their paths, which of them goes first, and that a
  withdrawal lets in the one that waited are only tested.
- **No report that's found is left out in silence.** When a sync finishes, each one has been
  accepted as it was then, or is among the problems. The problems also have each folder or file that
  it found and couldn't read, and each report in force whose file is gone. Finding the reports and
  the links, and that a problem makes sync exit with 1, are only tested.
- **A stable copy.** A file is used only if no writer was seen, and its inode, size and times after
  the read are those from before the `--settle` pause. The length of the pause, and that a write
  always shows in those, are only tested.
- **Revisions.** No total changes without a new revision, and the list is only added to. A revision
  names its report and both versions, and has the old and new figures of every total that changed,
  and of no other. The same correction can't be applied twice in a row.
- **The journal.** A correction is written as one record, and counts only after the journal has
  confirmed it. Replaying that record keeps the totals equal to a fresh count. The snapshots that
  replace old records are only tested.
- **The sheets.** A sync that finishes makes them from its final totals, revisions and problems.
  figures.csv gets a row for every total that isn't zero, made from that total's figures. Which rows
  the other two sheets get is only tested.

### Asking about a period
- **Months.** A path is dated just if it has one month, however often. Splitting a period that has a
  `--from` in two loses none of its reports, and counts none twice. Spotting a month in a path, and
  that a period covers just the months from `--from` to `--to`, are only tested.
- **A period's figures.** The totals that `figures` works out equal a fresh count of the period's
  reports, in the versions that were in force at the revision that it names, with any merges made.
  That count reads no other version's contribution, and reads a copy only if it couldn't read that.
- **Explanations.** The rows that `why` works out lead without a gap from a fresh count at `--since`
  to one at the latest revision. They're in order, and each is a change, under a later revision of
  one of the period's reports. The figures between the two ends, that no change is missing, and that
  it explains the total that you named are only tested.
- **Merges.** A merged total has the amounts of all its names, and counts each of their households
  once. A merge doesn't change the overall total, an activity's total, a district that it doesn't
  name, or what a report's districts add up to. Matching the names, which merges are refused, and
  that the printed districts add up to the overall amount are only tested.
- **No report is left out of a period in silence.** Each one in force is counted, has a month
  outside the period, or gets a warning. Unless `--at` is given, each of the last sync's problems
  gets a warning too, unless it has such a month. Any warning gives exit 1. Finding out what the
  last sync's problems were is only tested.

The compiler checks that looking through the inbox and reading a report change no file. Nor do
`figures` and `why`, apart from taking locks and flushing the journal to disk. It also checks that,
once the books are open, a sync changes files only through a folder or a journal that it holds open.

## What's checked at run time
- The keeper writes only in the books, and won't start if they overlap the inbox.
- Before each step and each publication, the books' path still leads to the folder and the journal
  that were opened, and the journal's files have the size and the time that the keeper left.
- The journal has as many revisions as were published, whenever it's opened.
- A stored contribution or copy matches its SHA-256 whenever it's read. A contribution that's
  counted again from its copy is used only if it has the SHA-256 of the one that was lost.
- A step takes back the version that's in force, both when it's made and when it's replayed.
- Before its problems are used, reports.csv has the form that a sync gives it, and the copies that
  were in force at some revision. NOTES.md says what that can't show.

## What's only tested
- That a report which is cut short anywhere before the last digit of its END row is refused.
- Capturing a stable copy, with an overwrite at each of a sync's file operations.
- Recovery, with simulated kills, power cuts and disk errors, and with real kills.
- That a journal which is lost, damaged, cut short or out of date never takes back a published
  revision. It's judged by the number of its revisions, so one from other books might pass.
- The text of all three sheets and the copies that they name, against a plain model. The figures and
  the revisions are also compared with a separate count of years of reports.
- That every command works without the contributions, and that sending a report again restores them.
- That a report which is too large is put off. The memory that reports need was measured by hand.
- That spaces change no figure, in new books and in old ones.
- That a keeper stops, and leaves the path alone, if its books go at any point of a round.
- That questions can't shut out a sync or a watch, and wait for one that's ready.
- Watching, even where no event comes or the inbox goes away, two commands at once, and the audit.
- All that `figures` and `why` print, against the plain model, with and without merges, and beside a
  sync. A quarter and some merged districts are also compared with a separate count of years of
  reports.
- That figures which are given after a kill or a disk error outlast a power cut. They may not if the
  disk failed to save a step, and the keeper then couldn't take it out of the journal.
- That no household code is published, even in a refusal of any kind.
