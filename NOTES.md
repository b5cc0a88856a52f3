# Notes

## Open questions about the spec
None.

## Rules that must always hold
1. Every total equals a fresh count of the accepted reports, even after a crash or a power cut. The
   one exception is a stray joiner in the earliest books, below.
2. A household counts once in a total, even a merged one, and stays counted while any accepted
   report includes it.
3. Only one whole, valid version of a report is counted. A file that's cut short, invalid, still
   being written or a mix of two versions leaves the earlier report in force, provided that the
   upload empties or replaces the file. There's no checksum.
4. A correction takes back exactly what was counted for its report. It counts completely or not at
   all, and never twice.
5. Every change to a published figure is in the list of revisions, with the report that caused it. A
   revision that has been published stays there, unless the books are put back to an earlier state.
6. The keeper never changes a field office's files, and never publishes a household's code. A code
   that's typed as a district, an activity or a file name is outside this rule.
7. Nothing is left out in silence. A sync reports each link, numbered copy, twin and withdrawal of
   nothing, and an answer about a period names each report that it may be missing.
8. A numbered copy never comes into force, and nor does a report beside its twin.
9. How spaces were typed never changes a figure, except at a revision before they were counted
   again.
10. A period's figures at a revision equal a fresh count of its reports then in force. Once given,
    they never change, whatever corrections or crashes follow. They may if the books are put back to
    an earlier state, as by restoring a backup, or if the disk failed to save a step, and the keeper
    then couldn't take it out of the journal.
11. The rows of `why` lead without a gap from the total at that revision to the total now.
12. `figures` and `why` only read the books, and need nothing kept of a report outside the period.
13. A merge never changes the overall total, an activity's total, or a district that it doesn't
    name, and the districts' amounts still add up to the overall amount.
14. A keeper never changes books other than those that it opened. It may write to ones that arrive
    just as it's opening them at its start, or are copied into the same folder just as it's saving.

## Other rules
### Reports
- A report is known by its path in the inbox. A file under a new name is a new report, so the old
  name has to be withdrawn.
- A name that begins with a dot is ignored, along with all that's below it. So is a file whose name
  doesn't end in .csv, in either case, unless it's a link.
- A pipe or a device that's named like a report is a problem, and so is a folder that can't be read.
  The reports in such a folder stay in force, as do those that a link has replaced.
- A file isn't read while it's open for writing, but the keeper only sees that on a local disk, and
  if it runs as the file's owner or as root.
- An amount, and the sum of one report's amounts, is from 0 to 2^63 - 1, and totals can be larger. A
  no-break space beside an amount makes its report invalid. Amounts are added across activities, so
  they need one unit.
- A report may have no rows. A household may be on several, and counts even if their amounts are 0.
- Files that changed together are taken in by the order of their paths, except that a report comes
  after the twin that it waits for. A version that's overwritten before it's read is never counted.
- A report that could use up the machine's memory is put off, as a problem. It's reckoned to need 50
  times its size, 1 KB for each row and 2.5 KB for each total, so each GB allows about 500,000
  ordinary rows. The books as a whole have to fit too, with every revision, and that isn't checked.

### Names
- A household code is the same in every district, so a household that moves counts once overall.
  Offices that number their households separately need a prefix.
- Inside a name, any run of Unicode's space separators is one ordinary space. `HH 1` isn't `HH1`.
- Turkish ı and İ don't pair with I and i, so ŞANLIURFA and Şanlıurfa are two names.
- A control character, such as a tab, makes a report invalid, and so do most invisible ones. The
  zero-width joiner and non-joiner are allowed, and tell names apart, beside a mark or a letter of a
  script with no capitals, since Persian and the Indic scripts need them.
- Some characters that show as nothing or look alike still split a household in two, such as U+FFFC,
  U+2800 or another kind of hyphen.

### Copies and twins
- A numbered copy's own name ends in an ordinary space, and one or two of the digits 0 to 9 in round
  brackets. Twins are told by their whole paths, in which spaces and accents always count.
- An invalid file that isn't in force is called a copy if it's named like one, or else a twin if it
  has one in force.
- Once a twin is withdrawn, under its exact path, the same sync takes in the report that waited. Of
  twins that arrive together, the first by path that's valid and can be read is taken in.

### The sheets
- Each sheet is replaced whole. figures.csv leaves out a total that no report adds to, except the
  overall one.
- A name that a spreadsheet would run as a formula gets a ' before it.
- Sending the same bytes again makes no revision. A correction that changes no figure gets one row
  in revisions.csv, with no total.
- The sheets name each kept copy by its SHA-256, from which the codes in a very short report can be
  guessed, so they're only for headquarters.

### Questions
- A month is four of the digits 0 to 9, a hyphen and 01 to 12, with no digit directly before or
  after. A path may have the same month twice. Revision 0 is before any report.
- Unless `--at` is given, an answer warns of each problem that the last sync left, except one whose
  path has a single month, outside the period.
- Those problems are read from reports.csv, which has to be as a sync wrote it. The journal can't
  show that somebody took out one that only the inbox shows, such as a link or a new, invalid file.
- After a sync that didn't finish, an answer has all that's in the journal, and a warning unless
  `--at` is given. A sync that stopped before it made a revision or refused a correction counts as
  not run.
- A question gets exit 2 and no answer if its period is malformed, its revision hasn't been reached,
  or a file that it needs is lost. So it does if no accepted report, of any period or revision, has
  had a district or an activity that it names. Two that were never on one row have a total of 0.
- A merge needs exactly one `=`, between names that match as they do in reports. Several may go to
  one, but none can be a FROM twice, or both a FROM and a TO. `why --district` takes either name.

### Running
- The books have to start as an empty or missing folder. Neither they nor the inbox can be inside
  the other.
- Every option but `--merge` is refused if it's given twice. A sync whose own output can't be
  written ends with 101, or 141 for a closed pipe.
- Only one sync or watch can use the books at a time. `audit`, `figures` and `why` can run beside
  it. It waits for those that are running, and later ones wait for it, though not during its
  `--settle` pause, or between recovering the journal and its other changes. Killing a command
  leaves nobody stuck.
- watch logs a problem when it appears or changes.
- Without a readable inbox, sync exits with 2, and so does watch at its start. A watch that's
  running logs it once, leaves the sheets alone, and carries on within a minute of its return.

### Lost and replaced files
- The books keep each accepted version in copies/, and what it added in contributions/. A
  contribution that's missing or damaged is counted from its copy each time that it's needed, and
  `audit` names the loss while that version is in force. Only sending the version in force again
  restores either file.
- If that copy is damaged or too large, or now counts differently, corrections to the report wait,
  and questions that need it are refused. So they are while a contribution is there but unreadable.
- Books are refused if their journal is lost or damaged, or has fewer revisions than the file
  last-revision says. Only the number is compared, so a journal from other books might pass.
- If no backup has those revisions, move published/ out of the books and delete last-revision. The
  keeper goes on from what's left, and the old sheets show what has to be sent or withdrawn again.
- A keeper exits with 2 if its books' path comes to lead to another folder, or anything else
  replaces, removes, writes to or touches the journal's two files. A watch notices within about a
  minute, or once a question that it's waiting for ends. Copying the books, changing their
  permissions or losing another file doesn't stop it.

### Books from earlier releases
- A numbered copy or a pair of twins that's already in force stays so, and can be corrected. It's a
  problem until the copy, or one of the twins, is withdrawn.
- If spaces were counted as they were typed, `audit` objects until the next sync. That first counts
  each such report again from its copy, as a correction whose two copies are the same. One whose
  copy is damaged, too large or now invalid stays as it was, and is a problem until that's mended or
  the report is replaced.
- In such books, `why` explains the total with plain spaces, or with odd ones if it was only ever
  counted so. A merge takes in every spacing of its two names, and shows them as TO with plain
  spaces.
- The earliest books can hold a code with a stray joiner, which counts a household twice until its
  report is corrected. Only `audit` objects.
