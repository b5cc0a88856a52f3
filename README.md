# keeper
Keeps running totals of field offices' aid reports, by district and activity, with the number of
distinct households in each. When an office overwrites a report, the keeper subtracts what the old
one contributed and adds the new one, in one step that survives a crash, and reads no other report.
It runs on Linux.

## Try it
`stet build` writes the program to tmp/main. Put that on your PATH as `keeper`.

    mkdir -p inbox/north
    cat > inbox/north/2027-01.csv <<EOF
    district,activity,household,amount
    North,food,HH-1,30
    North,water,HH-1,5
    North,food,HH-2,20
    END,,3,55
    EOF
    keeper sync --inbox inbox --books books
    cat books/published/figures.csv

    echo WITHDRAWN > inbox/north/2027-01.csv
    keeper sync --inbox inbox --books books
    cat books/published/revisions.csv
    keeper audit --books books

| Command | What it does |
|-|-|
| `sync --inbox FOLDER --books FOLDER` | Recovers if need be, takes in what has changed, and publishes |
| `watch --inbox FOLDER --books FOLDER` | The same at each change and once a minute, until it's killed |
| `audit --books FOLDER` | Prints a fresh count of the accepted copies, and compares the books with it |
| `check FILE` | Says whether a report is valid, so that an office can ask before it sends one |

The exit code is 0 if all is well, 1 if a report or the audit needs attention, and 2 if the keeper
couldn't work, as on a full disk. After that or a crash, just run it again.

## Reports
A report is a UTF-8 file at any depth in the inbox, whose name ends in .csv. Its last row is END, an
empty cell, the number of rows and the sum of their amounts, which are whole numbers. Case and
surrounding spaces don't matter in a district, an activity or a household code.

- **To correct a report,** overwrite it. If the new file is cut short or invalid, the earlier one
  stays in force.
- **To withdraw it,** overwrite it with the word WITHDRAWN. After the next sync the file may be
  deleted. A report that's only deleted or renamed stays in force, and is reported as missing.

A file is read once it has been unchanged for two seconds (`--settle`), and nobody has it open for
writing. The keeper can only see an open writer on a local disk, and if it runs as the file's owner
or as root. Elsewhere, it's the END row that shows an upload to be incomplete.

## The books
| In the books | What it has |
|-|-|
| published/figures.csv | The amount and the households of each total: overall, by district, by activity and by both |
| published/revisions.csv | Every change to a figure, with the time, the report, and its copies before and after |
| published/reports.csv | Whether each report is in force, and what's wrong with its latest file |
| copies/, contributions/ | Each version that was ever accepted, and what it added, named by SHA-256 |
| journal/ | The totals, the revisions and which versions are in force |

Each sheet is replaced whole. The last three folders hold household codes, so they're private to the
keeper's user. Back up the whole folder, while no keeper is running.

With 4,800 reports of 1,000 rows, the first sync took 11 s. A later one with a correction took under
a second and about 500 MB, mostly to load the totals and write the sheets.

## What's proved
- A report's contribution has, for each total, exactly the amounts and the households of its rows.
- If the totals equal a fresh count of some reports, they still do after one report's contribution
  is replaced. A household is then counted in a total once if any of the reports includes it there,
  and otherwise not at all. That the contribution which is taken back is the one in force is
  checked at run time, by its SHA-256.
- A step that refuses a file changes no total, and leaves the same version in force. A step replaces
  a report only if the parser accepted the file. What the parser accepts is only tested.
- A replacement adds one revision, which names its report and has the old and new figures of every
  total that changed, and of no other. The same step can't be applied twice in a row.
- A new step is counted only after the journal has confirmed it.

## What's only tested
- That a report which is cut short at any byte is refused.
- Capturing a stable copy, with an overwrite at each of a sync's file operations.
- Recovery, with simulated kills, power cuts and disk errors, and with real kills.
- The text of the sheets, against a plain model and against a separate count of years of reports.
- Watching, two commands at once, and that no household code is published.

The runtime checks that the keeper writes only in the books.
