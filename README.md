# resurvey

Compares an old and a new species list through renamings, splits, mergers and incomplete
identifications, and gives firm limits on how many species were lost and gained. It lists the certain
survivors, the records with no possible counterpart, and the apparent changes that naming alone could
explain.

    stet build -o tmp/resurvey
    tmp/resurvey example/1976.csv example/2026.csv example/names.csv

The report begins like this, and [example/report.txt](example/report.txt) has the rest.

    Species lost               2 to 4
    Species gained             3 to 5
    Species that survived      5 to 7

Add `--csv` for a row about each record, with no list cut short. The exit code is 1 if a file has to
be mended (each problem is printed with its line), 2 if a file can't be read or the command line is
wrong, and 3 if the output couldn't be written.

## The files
All three are UTF-8 CSV with a header row, separated by commas, semicolons or tabs. Other columns are
ignored, and so are case and extra spaces in names.

**A list** has a `name` column, and every row means that it was found. Write a broad identification as
`Carex sp.`, `Poaceae indet.` or just `Carex`. If a voucher or a note narrows a record, put the modern
names that are left in a `could be` column, with `;` between them.

**The table** has the columns `name`, `relation` and `target`, and has to explain every name.

| Row | Meaning |
|-|-|
| `Briza media,species,Poaceae` | A modern species, with a group that it's in, if you like |
| `Festuca,group,Poaceae` | A modern group of any rank, likewise. Repeat either row for more groups |
| `Orchis morio,synonym,Anacamptis morio` | Another name for the same species or group |
| `Rhinanthus stenophyllus,merged,Rhinanthus minor` | It's now part of the target |
| `Festuca ovina,split,Festuca filiformis` | One row for each part. A name that's still modern is one of its own parts |
| `Festuca ovina,absent,` | This species was at the site in neither survey, which may settle a split |
| `Briza,complete,` | The table has every direct member of this group that could be at the site |

A species is in the group that its first word names, if there is one, and so are its former names. So
an old *Orchis* sp. could be *Anacamptis morio*.

## How records are counted
- A split name stands for one or more of its parts. If the name is still in use, the old list means
  it in the wide sense and the new list in the narrow one.
- A broad record adds nothing if its own list has a member of the group. Otherwise it stands for one
  species, which may be one that the table doesn't list.
- The limits are the least and the most over every way of reading the two lists. Each apparent change
  could be due to naming, but perhaps not all at once, and the limits allow for that.

[NOTES.md](NOTES.md) has the finer points.

## What's proved, and what's tested
Proved, given the species that each record could mean:
- The limits are firm. However the two lists are read, each count is within its limits.
- A record that's judged a certain survivor is in both surveys however they're read. One that's judged
  to have no possible counterpart shares no species with any reading of the other survey.
- Adding a broad record to a list changes none of its readings, if another record there can only mean
  members of that group.
- In a list with no broad records, a split name can be read as any one or more of its parts.

Only tested:
- That the limits are tight, against a model that tries every reading.
- Working out what a name could mean. So it's tests that show that a renaming is never a loss or a
  gain, and that only the supplied data settles a split.
- The other verdicts, reading the files and printing.
