# Notes

## Open questions about the spec
None.

## Rules that must always hold
1. Every total equals a fresh count of the accepted reports, even after a crash or a power cut.
2. A household counts once in a total, even a merged one, and stays counted while any accepted
   report includes it.
3. Only one whole, valid version of a report is counted. A file that's cut short, invalid, still
   being written or a mix of two versions leaves the earlier report in force, provided that the
   upload empties or replaces the file. There's no checksum.
4. A correction takes back exactly what was counted for its report. It counts completely or not at
   all, and never twice.
5. Every change to a published figure is in the list of revisions, with the report that caused it.
   A revision that has been published stays there.
6. The keeper never changes a field office's files, and never publishes a household's code. A code
   that's typed as a district, an activity or a file name is outside this rule.
7. Nothing is left out in silence. A sync reports each link, numbered copy, twin and withdrawal of
   nothing, and an answer about a period names each report that it may be missing.
8. A numbered copy never comes into force, and nor does a report beside its twin.
9. How spaces were typed never changes a figure, except at a revision before they were counted
   again.
10. A period's figures at a revision equal a fresh count of its reports then in force. Once given,
    they never change, whatever corrections or crashes follow.
11. The rows of `why` lead without a gap from the total at that revision to the total now.
12. `figures` and `why` only read the books, and need nothing kept of a report outside the period.
13. A merge never changes the overall total, an activity's total, or a district that it doesn't
    name, and the districts' amounts still add up to the overall amount.
14. A keeper never changes books other than those that it opened.

## Other rules
- A report is known by its path in the inbox. A file under a new name is a new report, so the old
  name has to be withdrawn.
- Twins are judged by their whole paths, in which spaces always count. An invalid file whose twin is
  in force is called a twin, and a numbered copy is still called a copy. A twin that's renamed or
  deleted stays in force like any report, so the other goes on waiting.
- Of twins that arrive together, one that can't be read yet doesn't hold up a later one.
- A household code is the same in every district, so a household that moves counts once overall.
  Offices that number their households separately need a prefix.
- A name that begins with a dot is ignored, along with all that's below it. So is a file whose name
  doesn't end in .csv, in either case, unless it's a link.
- A numbered copy has an ordinary space and the digits 0 to 9, in the file's own name and not its
  folder's. One that isn't in force is called a copy even if it's invalid. WITHDRAWN under such a
  name is judged as under any other. `check` doesn't look at names.
- A numbered copy that's in force stays a problem until it's withdrawn, even if it's a real report.
- A pipe or a device that's named like a report is reported as a problem.
- A folder that can't be read is reported as a problem. The reports in it stay in force, and are
  reported as unreadable meanwhile.
- Districts and activities are published in lower case. One that a spreadsheet would run as a
  formula gets a ' before it.
- A name with a control character or an invisible one makes its report invalid. The zero-width
  joiner and non-joiner are allowed beside a letter of a script with no capitals, or a vowel sign or
  other mark, since Persian and the Indic scripts need them.
- Books from a release that counted spaces as they were typed are mended by the next sync, before it
  takes in any file. Each report in force with such a name is counted again from its kept copy, as a
  correction whose two copies are the same. One whose copy is damaged, too large or no longer valid
  stays counted as it was, and is a problem until that's mended or the report is replaced.
- An amount, and the sum of one report's amounts, is from 0 to 2^63 - 1. Totals can be larger. A
  no-break space beside an amount makes its report invalid.
- A household may be on several rows. Their amounts add up, and it counts even if they're 0.
- A report with no rows is valid, and is in force.
- Sending the same bytes again makes no revision. A correction that changes no figure gets one row
  in revisions.csv, with no total.
- Files that changed together are taken in by the order of their paths, except that a report comes
  after the twin that it waits for. A version that's overwritten before the keeper has read it is
  never counted.
- A total that no report adds to any more is left out of figures.csv, except the overall one.
- A report that could use up the machine's memory isn't taken in, and is reported as a problem. It's
  reckoned to need 50 times its size, 1 KB for each row and 2.5 KB for each total that it adds to,
  so each GB allows about 500,000 ordinary rows. The books as a whole have to fit too, and that
  isn't checked.
- A stored contribution that's there but can't be read, as when access is denied, isn't taken for
  lost. Corrections to its report wait, and `figures` and `why` refuse, until it can be. So they do
  if a lost one's copy is too large for this machine's memory.
- Sending the version in force again restores its copy too, if that's missing or damaged. Nothing
  else restores a file, so a lost contribution is counted from its copy each time it's needed.
- If the journal is lost or damaged, or lacks a revision that was published, every command that uses
  the books refuses to start.
- Only one sync or watch can use the books at a time. audit, `figures` and `why` can run beside
  either. They wait while it's making changes or is waiting to, but not during its `--settle` pause.
  Recovering the journal at its start is a turn of its own, so a question may be answered between
  that and the sync's other changes.
- The books count as replaced if their path leads to another folder, or if anything but the keeper
  has replaced, removed, written to or touched the journal's two files. Losing another file doesn't
  stop a watch, and nor does copying the books or changing their permissions. A keeper that's
  waiting for a question to finish only sees that they've gone once it has its turn.
- The books have to start as an empty or missing folder, apart from the inbox.
- watch logs a problem when it appears or changes, and sync logs every problem that's outstanding.
- The sheets' totals run over all the reports. Amounts are added across activities, so they need one
  unit.
- A month's digits are 0 to 9. A path may have the same month twice. A folder or a link that's a
  problem is dated by its path too, and one with two different months is a problem in every period.
- `figures` and `why` need the stored contribution of each version that they count, and its kept
  copy only if that's lost. Unless `--at` is given, they also need reports.csv as a sync wrote it.
- A sync that's seen not to have finished is a problem in itself. Until one finishes, `figures` and
  `why` answer from all that the journal has, with exit 1 unless `--at` is given. One that stopped
  before it made a revision or refused a correction doesn't show, and counts as not run.
- sync keeps no private list of its problems, so they're read from reports.csv, which is checked
  against the journal. That can't show that somebody took out a problem which only the inbox shows,
  such as a link, or a new file that's invalid.
- A district or an activity is known to `why` if any accepted report has had it, in any period. Two
  that were never on one row have a total of 0.
- In books that counted spaces as they were typed, `why` explains the total with plain spaces, so a
  recount is one of its rows. If the name was only ever counted with odd spaces, it explains that.
- A district can be merged if any accepted report has had it, even outside the period or after the
  revision that's asked for. The same merge given twice is refused, and so is a name with itself.
- In books that counted spaces as they were typed, a merge takes in every spacing of its two names,
  and shows them as TO with plain spaces. Activities and households stay as they were counted.
- ŞANLIURFA and Şanlıurfa are two names, since Turkish pairs its i's differently. So are two that
  differ by a joiner beside a Persian letter.
- The sheets name each copy by its SHA-256, from which the codes in a very short report can be
  guessed. Only headquarters reads them.
- What's been published stays in revisions.csv, even a code that was typed as a district, and every
  later sync holds those rows in memory.
