# Notes

## Open questions about the spec
- **What does a report look like?** The spec gives no format. A report is CSV with one whole-number
  amount on each row, and a closing row with control totals, since without one a file that was cut
  between two rows can't be told from a shorter correction.
- **How is a report withdrawn?** By overwriting it with the word WITHDRAWN. Deleting the file doesn't
  withdraw it, because an upload that deletes first and then fails, or a disk that isn't mounted,
  would look the same.
- **What makes two files the same report?** Their path in the inbox. A file under a new name is a
  new report, so the old name has to be withdrawn.
- **Is a household code the same in every district?** It's taken to be, so a household that moves
  counts once overall. If offices number their households separately, their codes need a prefix.
- **Are totals kept by month?** No. The spec names only district, activity and household, so each
  total runs over all the reports. Amounts are added across activities, so they need one unit.

## Rules that must always hold
1. Every total equals a fresh count of the accepted reports, even after a crash or a power cut.
2. A household counts once in a total, and stays counted while any accepted report includes it.
3. A correction that's cut short or invalid leaves the earlier report in force.
4. A report is never counted from a mix of two versions, or while it's being written.
5. A correction counts completely or not at all, and never twice.
6. Every change to a published figure is in the list of revisions, with the report that caused it.
7. The keeper never changes a field office's files, and never publishes a household's code.

## Other rules
