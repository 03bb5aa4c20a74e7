# totals

This program is for a statistics office that holds confidential business returns, and gives totals
of them to researchers. Two harmless totals can expose one firm when they're subtracted. So it keeps
the returns in a folder, called a store, and remembers each total that it has released. It refuses
any new one that could be combined with the earlier ones to work out a single firm's amount.

## Running it
Run `stet build -o tmp/totals` in this folder to build it. These commands then make a store of twelve
invented firms, and ask for some totals of their turnover.

    $ tmp/totals init tmp/office examples/returns.csv --amount turnover
    stored 12 records
    public columns: firm, region, sector, staff
    $ tmp/totals sum tmp/office 'sector = mining'
    71274500.00
    $ tmp/totals sum tmp/office 'sector = mining and region = south'
    totals: refused: that total would reveal a single record's amount
    $ printf '%s\n' 'staff >= 50' 'staff >= 60' 'region in (north, west)' | tmp/totals batch tmp/office
    153243900.20
    refused
    120861501.35
    $ tmp/totals history tmp/office
    1. 3 records: sector = mining
    2. 5 records: staff >= 50
    3. 8 records: region in (north, west)

The south's two mines are refused because subtracting them would leave the one in the north.

- `init` reads CSV with a header row. The `--amount` column is confidential, and has at most two
  decimal places. **Every other column is public,** so leave out any that isn't. It's each row
  that's protected, so give a firm one row.
- **No name or value in the CSV may have a line break** (CR or LF), even in quotes, since two stray
  quotes would put the amounts between them into a public column. `init` gives the line on which
  that row begins, and makes no store. A store that already has such values still works.
- A query is `all`, or conditions joined by `not`, `and`, `or` and parentheses. `=`, `!=` and
  `in (a, b)` compare text exactly, and `<`, `<=`, `>` and `>=` compare whole numbers. Put double
  quotes around a name or a value that has spaces or symbols, as in `firm != "Ivy Salt"`.
- `batch` prints one line for each line that it reads: a total, `refused` or `invalid query: …`.
- Giving `--amount`, `--where` or `--least` twice is a mistake, even with the same value. Repeating
  `--preview` or `--rest` is harmless.
- The exit code is 0 for success, 1 if `sum` is refused, 2 for a mistake in a query, a table, the
  CSV or the command line, and 3 if the store or the output failed.

Several commands may use a store at once. If its folder is moved, or another takes its name, a
running command carries on with the one that it opened. If it's deleted, the command stops with 3
when it next needs a file.

## Before you use real returns
- **Never restore a store from a backup,** or even its `head` file alone. It could forget every
  release since then, and be made to reveal a record. The program can't tell that this has happened.
- **Keep just one store of the same returns.** A second store, or a copy, knows nothing of what the
  first goes on to release, so their answers together can reveal a record.
- **Give researchers the answers, and not the folder.** Only its owner can read its files, but they
  hold the amounts unencrypted.
- **Check that the CSV is whole.** One that's cut short in its last amount is stored as it is, so
  1530000.00 may become 1530.
- **Check a query's spelling,** since a release can't be taken back. A value that no record has is
  accepted in silence, so `region in (north, suoth)` releases the north alone.
- **Single quotes aren't quotes in a query.** They're part of the value, so `region = 'north'`
  selects nobody, and `region != 'north'` selects everybody.

## Publishing a table
`table STORE COLUMN... [--where QUERY] [--least N] [--preview] [--rest]` releases a whole table, by
one to three public columns, and prints it as CSV.

    $ tmp/totals init tmp/press examples/returns.csv --amount turnover
    stored 12 records
    public columns: firm, region, sector, staff
    $ tmp/totals table tmp/press region --least 4
    region,records,total
    north,5,52623051.25
    south,4,withheld
    west,3,withheld
    (all),12,163064901.55

The west has fewer than four records. The south is withheld too, or subtracting would give the west.

- There's a line for each combination of values among the records that `--where` selects, or among
  all of them, and for every margin. `(all)` marks a margin, so no record there may have that value.
- Margins are decided first, and then larger lines before smaller ones, with nobody else's query
  between them. A line that `sum` would refuse is withheld, and the exit code is still 0.
- A line with fewer than `--least` records is small, and is always withheld. So is any line that
  would let a small one be worked out, unless that was possible before the table began.
  **This protects only this table's lines, and only from this table.** A later query or table may
  still release one, as `sum tmp/press 'region = west'` would here. `--least` isn't remembered,
  so asking for the same table without it may too.
- `--preview` releases nothing, and prints the same table with `shown` in place of each total.
- Nothing is printed until every release is on disk. A crash may leave some lines released, and
  asking again gives the same table if nothing else was released meanwhile.

`--rest` adds a footer after the grand total, to say how much the table leaves out.

    $ tmp/totals table tmp/press region --least 4 --rest | tail -2
    (all),12,163064901.55
    (rest),7,110441850.30

- It has the number of records in the withheld cells, and their total, or `0,0.00` if there are none.
  A cell is a line with no `(all)`, so no record counts twice. A preview has `shown` for the total.
- It isn't one of the table's lines, changes none of them, and gets no entry in the history.
- **Its total is `withheld` if the grand total is,** since adding the shown cells would give that
  away, and with it a record or a small line. It's also withheld if its records are just those of
  one small line. Its count is always printed, and a preview says `withheld` too.
- With `--rest`, no covered record may have the value `(rest)` in one of the table's columns.

## What's proved, and what's only tested
Here, to *give away* an amount or a total is to let it be worked out by adding, subtracting and
scaling released totals. An office can rely on the following.

**The released totals give away no record's amount, and no sum is refused needlessly.** This is
checked for every new sum and every table, even one that fails partway, by checks that are proved
right. The search for their evidence is only tested, but there's no answer until the evidence passes.
A repeat isn't checked again, and it's proved that only a sum of the very same records counts as one.

**A table doesn't give away its own small lines,** though a later query may. It's proved never to
show one. The same checks make sure that it gives away none that wasn't given away before, and that
it withholds another line only if that's a single record, or would give away a record or such a line.
A footer's total is proved to follow from the shown lines, so it gives nothing more away. That it's
withheld in just the right cases is only tested.

**A refusal says nothing about the amounts.** It's proved that sums and tables are decided without
the amounts, and that a sum's refusal depends only on which records are selected, now and earlier.
It's only tested that the amounts stay out of the public columns, the messages, the exit codes and
the history. Nothing checks whether the time that an answer takes depends on them.

**Totals are exact.** It's proved that each is the sum of its records, with no rounding or overflow,
that a table's cells add up to its grand total, and that a footer's total is the sum of the withheld
cells. Reading the CSV and the options, finding the records of a query or a line, and printing the
right digits on the right row are only tested.

**A release is on disk before its total is shown.** It's proved that a command decides nothing until
it has waited for its turn, and read every release that the store's `head` file says is safely on
disk. It then syncs its own releases before it adds up any amount, and nobody else's query comes
between a table's lines. Finding the releases that a crash left beyond the `head` is only tested.

**A preview releases nothing.** It's proved to add up no amount, to add nothing to the history, and
to be decided just as the real table is. That it prints what the real table then does is only tested,
and so is getting the same table by asking again.

**A command keeps to its own store.** It's proved that `init` never replaces a folder, and that any
other command reaches files only through the one folder that it opened. That this stays the same
folder when it's moved or replaced is only tested.

There are three limits to all of this:
- **It's only tested that no release is lost from one run to the next.** Each proof is about one run
  of one command, and trusts that locks, syncs and renames do what they promise. The tests put `sum`,
  `batch` and `table` through kills, power cuts, failing disks and races.
- **It's only tested that a damaged store answers nothing, and damage beyond the `head` isn't
  noticed.** That's taken for a crash, and the releases from there on are forgotten.
- **Nothing covers what a reader knows already.** A total of two firms is released, though either can
  subtract its own amount. So is a total of 0, which shows every amount in it if none is negative.

The whole program is also tested against two plain models, and on a million records. To check it all,
run `stet prove --thorough` and then `stet test --thorough --scripts`.

## How it works
Each released sum is an equation. Records that all releases have treated alike share a group
(src/groups.stet), and elimination (src/elimination.stet) then finds one of two things: a combination
of the sums that isolates a record, or a way to change every lone record's amount that no sum would
notice. It works modulo a prime (src/modular.stet), and turns only that evidence into integers of any
size (src/lifting.stet). The gate checks the evidence exactly (src/evidence.stet) before it decides.
If a check fails, it tries again with another prime, so luck can only affect how long it takes.

A table (src/tables.stet) is first decided on a copy of the gate (src/plan.stet), with the same two
kinds of evidence for each small line's total. A quick guess (src/forecast.stet) picks out the lines
to find evidence against, and all the others are then checked together. A preview stops there. A
footer's total is the grand total less the shown cells (src/footer.stet), so it needs no release of
its own. src/printing.stet writes the result as CSV.

An audit can start at `Store.open`, `Store.ask` and `Store.publish` in src/store.stet, which decide,
record and then add up. The tests of the whole command are in src/scenes/, by subject.

| The store's file | Holds |
|-|-|
| `returns` | The records, which never change (src/returns.stet) |
| `log` | Each release's query and records, with a running checksum (src/releases.stet, src/journal.stet) |
| `head` | How far the log was synced, so that a lost release can't pass for one that a crash cut short |
| `checkpoint` | The elimination so far. It only saves time, and is safe to delete (src/checkpoint.stet) |

## How long it takes
These times are on one core.

| Records | Queries | Each, in a batch | One more `sum` afterward |
|-:|-|-:|-:|
| 1,000,000 | 2,500 cells of overlapping tables | 6 ms | 0.2 s, 100 MB |
| 100,000 | 500 broad, overlapping selections | 20 ms | 0.3 s, 120 MB |
| 400 | 410 random halves | 7 ms | 0.03 s, 11 MB |

| Records | Table | Lines | Time |
|-:|-|-:|-:|
| 5,000 | Each of a yearbook's six by two columns, in turn | up to 800 | up to 0.3 s |
| 5,000 | Then its seventh, by three columns | 818 | 1.3 s |
| 200,000 | By 30,000 postcodes, with or without `--least 5` | 30,000 | 1 s |
| 100,000 | By three columns, with or without `--least 5` | 9,471 | 1 to 3 s |
| 1,000,000 | By two columns, even if hundreds of lines are small | 800 | 0.3 s |
| 1,000,000 | Then by three others | 800 | 4.5 s |

The yearbook's firms are spread at random over 12 regions, 60 industries, 8 sizes, 6 legal forms and
10 ages. With `--least 3`, it crosses industry with each of the others, region with size and with
age, and lastly region, size and form. test/speed.py makes it. Afterward, the checkpoint has 18 MB
and one more sum takes 0.2 s.

These cases can be slow:
- **A history with nearly as many independent sums as records slows every table.** After the
  yearbook, three more tables by three columns take 3 s, 11 s and 25 s, and then one of 4,900 lines
  was stopped after 10 minutes. By then, the exact evidence against one line can take seconds.
- **Tens of thousands of lines take a while,** since each one looks at every group. A second table
  by postcode, over half of the records, takes 21 s. A first one by 150,000 postcodes takes 17 s.
- **`in` is much faster than a long chain of `or`.** On a million records, 5,000 firms take 0.1 s in
  `in (…)`, and about 15 s when they're joined by `or`.
- **Commands wait for each other.** A query waits for a whole table to finish, and a busy batch can
  keep a sum waiting for hundreds of its queries. After 10 s the sum says that it's waiting for the
  lock, though nothing is wrong.
