# Notes

## Open questions about the spec
- **What does a report look like?** The spec gives no format. A report is CSV with one whole-number
  amount on each row, and a closing row with control totals, since without one a file that was cut
  between two rows can't be told from a shorter correction.
- **How is a report withdrawn?** By overwriting it with the word WITHDRAWN. Deleting the file
  doesn't withdraw it, because an upload that deletes first and then fails, or a disk that isn't
  mounted, would look the same.
- **What makes two files the same report?** Their path in the inbox. A file under a new name is a
  new report, so the old name has to be withdrawn. A copy such as "jan (1).csv" is counted again
  with no warning, and WITHDRAWN under a mistyped name does nothing, also with no warning. Either
  could be reported as a problem instead.
- **May an office overwrite a file in place, without emptying it first?** It's taken that none does.
  If such an upload stops partway, the file is a mix of two versions that still has the old END row.
  It's accepted if the amounts still add up, which breaks rules 3 and 4. To rule that out, the END
  row needs a checksum, or uploads have to go by a temporary name.
- **Should a link to a folder be a problem?** It's ignored, as a file with another ending is. So an
  office whose folder is a link isn't counted, and sync exits with 0. If every link were reported, a
  harmless one such as "latest" would always need attention.
- **Which spellings are one name?** Those that differ only in case, in the spaces around them, or in
  how an accent is encoded. ŞANLIURFA and Şanlıurfa are two names, since Turkish pairs its i's
  differently. So are two that differ in the kind or number of spaces inside them, or by a joiner
  beside a Persian letter. A list of the allowed districts and a pattern for codes would settle it.
- **Is a household code the same in every district?** It's taken to be, so a household that moves
  counts once overall. If offices number their households separately, their codes need a prefix.
- **Are totals kept by month?** No. The spec names only district, activity and household, so each
  total runs over all the reports. Amounts are added across activities, so they need one unit.
- **Can household codes be guessed?** The sheets name each copy by its SHA-256. For a report of very
  few rows, someone who reads them could try likely codes until the digest matches. For one row with
  a five-digit code, that takes under a second. It's taken that readers of the sheets won't. If they
  might, the copies need names that say nothing of their text.
- **What if a code is typed in the wrong place?** Districts, activities and file names are
  published, and the keeper can't tell that one is a household's code. Rule 7 covers the household
  column, and all that's in a refused file. What's been published stays in revisions.csv, even after
  a correction, and every later sync has to hold those rows in memory.

## Rules that must always hold
1. Every total equals a fresh count of the accepted reports, even after a crash or a power cut.
2. A household counts once in a total, and stays counted while any accepted report includes it.
3. A correction that's cut short or invalid leaves the earlier report in force.
4. A report is never counted from a mix of two versions, or while it's being written.
5. A correction counts completely or not at all, and never twice.
6. Every change to a published figure is in the list of revisions, with the report that caused it.
   A revision that has been published stays there.
7. The keeper never changes a field office's files, and never publishes a household's code.
8. A link, a numbered copy or a withdrawal of nothing is never passed over in silence.

## Other rules
- A name that begins with a dot is ignored, along with all that's below it. So is a file whose name
  doesn't end in .csv, in either case.
- A pipe or a device that's named like a report is reported as a problem.
- A folder that can't be read is reported as a problem. The reports in it stay in force, and are
  reported as unreadable meanwhile.
- Districts and activities are published in lower case. One that a spreadsheet would run as a
  formula gets a ' before it.
- A name with a control character or an invisible one makes its report invalid. The zero-width
  joiner and non-joiner are allowed beside a letter of a script with no capitals, or a vowel sign or
  other mark, since Persian and the Indic scripts need them.
- Books from a release that counted spaces as they were typed are mended by the next sync, before it
  takes in any file. Each report in force with such a name is counted again from its kept copy, as a
  correction whose two copies are the same. One whose copy is damaged, too large or no longer valid
  stays counted as it was, and is a problem until that's mended or the report is replaced.
- An amount, and the sum of one report's amounts, is from 0 to 2^63 - 1. Totals can be larger.
- A household may be on several rows. Their amounts add up, and it counts even if they're 0.
- A report with no rows is valid, and is in force.
- Sending the same bytes again makes no revision. A correction that changes no figure gets one row
  in revisions.csv, with no total.
- Files that changed together are taken in by the order of their paths. A version that's overwritten
  before the keeper has read it is never counted.
- A total that no report adds to any more is left out of figures.csv, except the overall one.
- A report that could use up the machine's memory isn't taken in, and is reported as a problem. It's
  reckoned to need 50 times its size, 1 KB for each row and 2.5 KB for each total that it adds to,
  so each GB allows about 500,000 ordinary rows. The books as a whole have to fit too, and that
  isn't checked.
- If the stored contribution of a report is damaged or can't be read, corrections to that report
  wait until it's restored.
- If the journal is lost or damaged, or lacks a revision that was published, sync, watch and audit
  all refuse to start.
- Only one sync or watch can use the books at a time. An audit can run beside either.
- The books have to start as an empty or missing folder, apart from the inbox.
- watch logs a problem when it appears or changes, and sync logs every problem that's outstanding.
