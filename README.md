# totals

A storage engine for confidential business returns, and a command that drives it. It releases the
totals that researchers ask for, remembers each one, and refuses any that could be combined with
the earlier ones to work out a single firm's amount.

## Running it
`stet build -o tmp/totals` builds it. The firms in this example are invented.

    $ tmp/totals init tmp/office examples/returns.csv --amount turnover
    stored 12 records
    public columns: firm, region, sector, staff
    $ tmp/totals sum tmp/office 'sector = mining'
    71274500.00
    $ tmp/totals sum tmp/office 'sector = mining and region = south'
    totals: refused: that total would reveal a single record's amount
    $ printf '%s\n' 'staff >= 50' 'staff >= 60' 'region in (north, west)' | tmp/totals batch tmp/office
    153243900.20
    refused
    120861501.35
    $ tmp/totals history tmp/office
    1. 3 records: sector = mining
    2. 5 records: staff >= 50
    3. 8 records: region in (north, west)

The south's two mines are refused because subtracting them would leave the one in the north.

- `init` reads CSV with a header row. The `--amount` column is confidential, and has at most two
  decimal places. **Every other column is public,** so leave out any that isn't.
- A query is `all`, or conditions joined by `not`, `and`, `or` and parentheses. `=`, `!=` and
  `in (a, b)` compare text exactly, and `<`, `<=`, `>` and `>=` compare whole numbers. Put double
  quotes around a name or a value that has spaces or symbols, as in `firm != "Ivy Salt"`.
- `batch` prints one line for each line that it reads: a total, `refused` or `invalid query: …`.
- The exit code is 0 for success, 1 if `sum` is refused, 2 for a mistake in a query, the CSV or the
  command line, and 3 if the store or the output failed.

Several commands may use a store at once. Its files hold the amounts unencrypted, and only their
owner can read them, so give researchers the answers and not the folder.

## How it works
Each released sum is an equation. Records that all releases have treated alike share a group
(src/groups.stet), and elimination in integers of any size (src/elimination.stet) then finds one of
two things: a combination of the sums that isolates a record, or a way to change every lone record's
amount that no sum would notice. The gate checks that evidence (src/evidence.stet) before it decides.

| The store's file | Holds |
|-|-|
| `returns` | The records, which never change |
| `log` | Each release's query and records, with a running checksum |
| `head` | Where the log ends, so that a lost release can't pass for one that a crash cut short |
| `checkpoint` | The elimination so far. It only saves time, and is safe to delete |

Times on one core:

| Records | Queries | Each, in a batch | One more `sum` afterward |
|-:|-|-:|-:|
| 1,000,000 | 3,000 cells of overlapping tables | 7 ms | 0.4 s, 190 MB |
| 100,000 | 500 broad, overlapping selections | 23 ms | 0.3 s, 120 MB |
| 400 | 410 random halves | 70 ms | 0.5 s, 80 MB |

The last kind is the worst. Its numbers grow long, so a query's time and the checkpoint's size grow
at least with the cube of the number of releases.

## What's proved, and what's tested
**Checked on every query, by checks that are proved right.** The elimination itself is only tested.
If its evidence failed a check, the program would stop with no answer.
- A new sum is allowed only if no linear combination of it and the sums that the gate knows of
  gives one record's amount.
- It's refused only if some combination does.

**Proved.**
- Grouping records changes no equation, and a query only counts as a repeat if exactly its records
  have been summed before.
- A query is refused exactly when the gate refuses its records, and then nothing is added up. The
  gate is given no amounts, and can't read a file.
- Amounts are only added up after the gate has passed those records, and the release has been added
  to the log, the log synced and the head saved. For a repeat, the head is saved again.
- Adding up the selected amounts is exact, and can't overflow.

**Only tested.**
- That what's written reads back, so that the gate knows of every earlier release. The tests
  simulate kills, power cuts, failing disks, damaged files and commands that run at once.
- Reading CSV, finding the records that a query selects, and printing a total.
- The whole program, against two plain models, and on a million records.
