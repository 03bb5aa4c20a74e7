# totals

A storage engine for confidential business returns, and a command that drives it. It releases the
totals that researchers ask for, remembers each one, and refuses any that could be combined with
the earlier ones to work out a single firm's amount.

## Running it
`stet build -o tmp/totals` builds it. The firms in this example are invented.

    $ tmp/totals init tmp/office examples/returns.csv --amount turnover
    stored 12 records
    public columns: firm, region, sector, staff
    $ tmp/totals sum tmp/office 'sector = mining'
    71274500.00
    $ tmp/totals sum tmp/office 'sector = mining and region = south'
    totals: refused: that total would reveal a single record's amount
    $ printf '%s\n' 'staff >= 50' 'staff >= 60' 'region in (north, west)' | tmp/totals batch tmp/office
    153243900.20
    refused
    120861501.35
    $ tmp/totals history tmp/office
    1. 3 records: sector = mining
    2. 5 records: staff >= 50
    3. 8 records: region in (north, west)

The south's two mines are refused because subtracting them would leave the one in the north.

- `init` reads CSV with a header row. The `--amount` column is confidential, and has at most two
  decimal places. **Every other column is public,** so leave out any that isn't. It's each row
  that's protected, so give a firm one row.
- **No name or value in the CSV may have a line break** (CR or LF), even in quotes, since two stray
  quotes would put the amounts between them into a public column. `init` gives the line on which
  that row begins, and makes no store. A store that already has such values still works.
- A query is `all`, or conditions joined by `not`, `and`, `or` and parentheses. `=`, `!=` and
  `in (a, b)` compare text exactly, and `<`, `<=`, `>` and `>=` compare whole numbers. Put double
  quotes around a name or a value that has spaces or symbols, as in `firm != "Ivy Salt"`.
- `batch` prints one line for each line that it reads: a total, `refused` or `invalid query: …`.
- Giving `--amount`, `--where` or `--least` twice is a mistake, even with the same value. Repeating
  `--preview` or `--rest` is harmless.
- The exit code is 0 for success, 1 if `sum` is refused, 2 for a mistake in a query, a table, the
  CSV or the command line, and 3 if the store or the output failed.

Several commands may use a store at once. If its folder is moved, or another takes its name, a
running command carries on with the one that it opened. If it's deleted, the command stops with 3
when it next needs a file.

## Before you use real returns
- **Never restore a store from a backup,** or even its `head` file alone. It could forget every
  release since then, and be made to reveal a record. The program can't tell that this has happened.
- **Keep just one store of the same returns.** A second store, or a copy, knows nothing of what the
  first goes on to release, so their answers together can reveal a record.
- **Give researchers the answers, and not the folder.** Only its owner can read its files, but they
  hold the amounts unencrypted.
- **Check that the CSV is whole.** One that's cut short in its last amount is stored as it is, so
  1530000.00 may become 1530.
- **Check a query's spelling,** since a release can't be taken back. A value that no record has is
  accepted in silence, so `region in (north, suoth)` releases the north alone.
- **Single quotes aren't quotes in a query.** They're part of the value, so `region = 'north'`
  selects nobody, and `region != 'north'` selects everybody.

## Publishing a table
`table STORE COLUMN... [--where QUERY] [--least N] [--preview] [--rest]` releases a whole table, by
one to three public columns, and prints it as CSV.

    $ tmp/totals init tmp/press examples/returns.csv --amount turnover
    stored 12 records
    public columns: firm, region, sector, staff
    $ tmp/totals table tmp/press region --least 4
    region,records,total
    north,5,52623051.25
    south,4,withheld
    west,3,withheld
    (all),12,163064901.55

The west has fewer than four records. The south is withheld too, or subtracting would give the west.

- There's a line for each combination of values among the records that `--where` selects, or among
  all of them, and for every margin. `(all)` marks a margin, so no record there may have that value.
- Margins are decided first, and then larger lines before smaller ones, with nobody else's query
  between them. A line that `sum` would refuse is withheld, and the exit code is still 0.
- A line with fewer than `--least` records is small, and is always withheld. So is any line that
  would let a small one be worked out, unless that was possible before the table began.
  **This protects only this table's lines, and only from this table.** A later query or table may
  still release one, as `sum tmp/press 'region = west'` would here.
- `--preview` releases nothing, and prints the same table with `shown` in place of each total.
- Nothing is printed until every release is on disk. A crash may leave some lines released, and
  asking again gives the same table if nothing else was released meanwhile.

`--rest` adds a footer after the grand total, to say how much the table leaves out.

    $ tmp/totals table tmp/press region --least 4 --rest | tail -2
    (all),12,163064901.55
    (rest),7,110441850.30

- It has the number of records in the withheld cells, and their total, or `0,0.00` if there are none.
  A cell is a line with no `(all)`, so no record counts twice. A preview has `shown` for the total.
- It isn't one of the table's lines, changes none of them, and gets no entry in the history.
- **Its total is `withheld` if the grand total is,** since adding the shown cells would give that
  away, and with it a record or a small line. It's also withheld if its records are just those of
  one small line. Its count is always printed, and a preview says `withheld` too.
- With `--rest`, no covered record may have the value `(rest)` in one of the table's columns.

## How it works
Each released sum is an equation. Records that all releases have treated alike share a group
(src/groups.stet), and elimination (src/elimination.stet) then finds one of two things: a combination
of the sums that isolates a record, or a way to change every lone record's amount that no sum would
notice. It works modulo a prime (src/modular.stet), and turns only that evidence into integers of any
size (src/lifting.stet). The gate checks the evidence exactly (src/evidence.stet) before it decides.
If a check fails, it tries again with another prime, so luck can only affect how long it takes.

A table (src/tables.stet) is first decided on a copy of the gate (src/plan.stet), with the same two
kinds of evidence for each small line's total. A quick guess (src/forecast.stet) picks out the lines
to find evidence against, and all the others are then checked together. A preview stops there. A
footer's total is the grand total less the shown cells (src/footer.stet), so it needs no release of
its own.

| The store's file | Holds |
|-|-|
| `returns` | The records, which never change |
| `log` | Each release's query and records, with a running checksum |
| `head` | How far the log was synced, so that a lost release can't pass for one that a crash cut short |
| `checkpoint` | The elimination so far. It only saves time, and is safe to delete |

## How long it takes
These times are on one core.

| Records | Queries | Each, in a batch | One more `sum` afterward |
|-:|-|-:|-:|
| 1,000,000 | 2,500 cells of overlapping tables | 6 ms | 0.2 s, 100 MB |
| 100,000 | 500 broad, overlapping selections | 20 ms | 0.3 s, 120 MB |
| 400 | 410 random halves | 7 ms | 0.03 s, 11 MB |

| Records | Table | Lines | Time |
|-:|-|-:|-:|
| 5,000 | Each of a yearbook's six by two columns, in turn | up to 800 | up to 0.3 s |
| 5,000 | Then its seventh, by three columns | 818 | 1.3 s |
| 200,000 | By 30,000 postcodes, with or without `--least 5` | 30,000 | 1 s |
| 100,000 | By three columns, with or without `--least 5` | 9,471 | 1 to 3 s |
| 1,000,000 | By two columns, even if hundreds of lines are small | 800 | 0.3 s |
| 1,000,000 | Then by three others | 800 | 4.5 s |

The yearbook's firms are spread at random over 12 regions, 60 industries, 8 sizes, 6 legal forms and
10 ages. With `--least 3`, it crosses industry with each of the others, region with size and with
age, and lastly region, size and form. test/speed.py makes it. Afterward, the checkpoint has 18 MB
and one more sum takes 0.2 s.

These cases can be slow:
- **A history with nearly as many independent sums as records slows every table.** After the
  yearbook, three more tables by three columns take 3 s, 11 s and 25 s, and then one of 4,900 lines
  was stopped after 10 minutes. By then, the exact evidence against one line can take seconds.
- **Tens of thousands of lines take a while,** since each one looks at every group. A second table
  by postcode, over half of the records, takes 21 s. A first one by 150,000 postcodes takes 17 s.
- **`in` is much faster than a long chain of `or`.** On a million records, 5,000 firms take 0.1 s in
  `in (…)`, and about 15 s when they're joined by `or`.
- **Commands wait for each other.** A query waits for a whole table to finish, and a busy batch can
  keep a sum waiting for hundreds of its queries. After 10 s the sum says that it's waiting for the
  lock, though nothing is wrong.

## What's proved, and what's tested
Here, to *give away* an amount or a total is to let it be worked out by adding, subtracting and
scaling released totals. **Nothing below covers what a reader knows already.** A firm can subtract
its own amount from a total of two, and a total of 0 shows every amount in it if none is negative.

**Each proof is about one run of one command,** and about the history that it has read. It trusts
that locks, syncs and renames do what they promise. That no release is lost from one run to the next
is only tested.

**Checked on every query, by checks that are proved right.** The elimination itself is only tested.
The program gives no answer until its evidence passes.
- A new sum is released only if it and the earlier ones together give away no record. A repeat isn't
  checked again.
- A sum is refused only if it would give one away.
- A table gives away no record, and no small line's total that wasn't given away before. That holds
  even if it fails partway.
- A table withholds a line only if it's small or is one record, or if releasing it would have given
  away a record or such a total.

**Proved about answers.**
- Whether a sum is refused depends only on which records are selected, now and in earlier releases,
  and they're selected by the public columns alone. A checkpoint can't change it.
- A refused query adds up no amounts, and adds nothing to the log.
- A query counts as a repeat if and only if exactly its records have been summed before.
- A total is the exact sum of the selected records, and can't overflow. It's only added up once
  those records have been allowed, and their release is on disk.
- `sum` prints no total but the store's answer to its query, and a batch's reply to a valid line is
  the store's answer to that line.
- No public column has the confidential one's name.

**Proved about tables.** These rules, and the two checked above, are about how the store answers for
a given set of lines and a given `--least`. Getting those from the command line, and printing each
answer on the right row, are only tested.
- A table is decided without the amounts. It's decided and recorded with nobody else's query between
  its lines, and nothing is printed until all of its releases are on disk.
- It shows no small line's total. Each total that it shows is the exact sum of its line's records.
- A preview adds up no amounts, and adds nothing to the log. It's decided just as the real table is.
- A table's cells add up to its grand total.
- If a footer has a total, it's the exact sum of the withheld cells. It follows from the totals that
  the table shows, so it gives nothing more away.
- A footer's count is right, if it's told correctly which lines were withheld. That's only tested.

**Proved about the files.**
- Before it decides anything, a run waits for the others to finish writing, and reads every release
  in the log as far as the `head` says. Finding any beyond the `head` is only tested.
- A run's decisions take account of exactly the releases that it has read or written, even after a
  failure. Grouping records changes none of them.
- A release's entry in the log gives back exactly the records that were summed.
- Adding entries keeps all those that the run has read. The `head` moves to just after them only once
  the log is synced, and is then synced itself. For a repeat, the same `head` is saved again.
- No command writes a file except to make a store, to keep its `log` and `head`, or to save the
  checkpoint. Making a store never replaces a folder.
- Every command but `init` opens one folder, once, and reaches files only through it.

**Only tested.**
- That no release is lost from one run to the next. The tests put `sum`, `batch` and `table` through
  kills, power cuts, failing disks and races, and give stores an older copy of each file.
- That an open folder stays the same one when it's moved or replaced. The tests replace a store
  before each of a command's file operations.
- That an option's second value is rejected, and so is a line break in a CSV's name or value.
- That the checksums notice damage, that a sound log passes them, and that an older `head` is moved
  past every whole entry. **Damage beyond the `head` isn't noticed.** It's taken for a crash, and
  the releases from there on are forgotten, so don't restore even the `head` alone.
- That messages, exit codes and the history say nothing about the amounts. The tests compare stores
  that differ only in those. Nothing checks whether the time that an answer takes depends on them.
- Reading CSV and keeping its amounts out of the public columns, finding the records that a query
  selects, writing a total in digits, and printing a batch's replies in order.
- Finding a table's lines and their records, the order in which they're decided, their queries in
  the history, and printing them as CSV.
- That a footer's total is withheld just when it would give away a record or a small line, or show
  a small line's total. Printing the footer, and that it changes neither the lines nor the history.
- That a preview prints what the real table then does, and that asking again gives the same table.
- The whole program, against two plain models, and on a million records.
