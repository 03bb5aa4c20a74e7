# Reviews

## 2027-01-08, of bad2a00
One bug, about speed. No wrong total, wrong refusal or panic was found.

### What I tried
- 1,511 tables with `--where`, `--least`, `--rest` and `--preview`, mixed with 989 sums, against a
  new model in exact fractions. Names and values had quotes, commas, line breaks and keywords, and
  amounts were at their limits. Every answer agreed.
- Odd CSV, amounts, queries, options and batch lines, a query of 40 MB, and ten million records.
- Each of a store's files cut short at every byte, and with a bit flipped in every byte. A store
  replaced under an open batch, reached through links, and made inside another. The program piped
  into itself, and with full or closed outputs. 60 races of three sums, and 80 killed tables.
- Large tables, and several ordinary ones on one store.

### Bug: after a few ordinary tables on 5,000 firms, each new one takes minutes
Input, of the size that TICKET.md gives for the office:

    python3 -c "
    import random; random.seed(1); print('region,industry,size,form,age,turnover')
    for i in range(5000): print(*map(random.randrange, (12, 60, 8, 6, 10)), i, sep=',')" > u.csv
    tmp/main init u u.csv --amount turnover

Then run `tmp/main table u COLUMNS --least 3` for each row, in order:

| Columns | Lines | Time | Peak memory | `checkpoint` afterward | For comparison |
|-|-:|-:|-:|-:|-:|
| `region industry` | 793 | 0.4 s | 13 MB | 36 KB | 0.1 s |
| `industry size` | 549 | 1 s | 13 MB | 74 KB | under 0.1 s |
| `region size` | 117 | 0.3 s | 24 MB | 0.7 MB | under 0.1 s |
| `industry form` | 427 | 8 s | 123 MB | 4 MB | 0.4 s |
| `industry age` | 669 | **107 s** | 337 MB | 100 MB | 1.7 s |
| `region age` | 143 | **124 s** | 949 MB | 513 MB | 0.7 s |
| `region size form` | 818 | **stopped at 15 minutes** | 2.5 GB | | 8.5 s |

The right answer is each table in seconds. The last column is a throwaway C program that applies the
same rules modulo a prime, and withheld the same number of lines in the six tables that finished. It
has no exact evidence, so it only shows the size of the job. README.md warns of slowing, but its
slowest table is 40 s on a million records, and it blames random halves for the worst growth.

The last table printed and released nothing. Other queries wait for a table, and a history can't be
cleared, so the store stays this slow. After the sixth table, even a repeat of `sum u all` takes 1 GB,
and a new sum takes 4.6 s. Another random file behaved alike (136 s and 117 s).

A fresh store can be slow too. With 100,000 records spread at random over columns of 20, 40 and 10
values, the table by all three (9,471 lines) took 595 s with `--least 5`, and 319 s without it.

### For the owner to decide
Each of these was seen, and could hurt someone. Most look deliberate.
1. **An older `head`, together with damage in the log beyond it, forgets releases with no warning.**
   Take nine records, with `id` from 0 to 8 and `g` = `id` / 3. Sum `g = 0`, copy `head`, and sum
   `g = 1` and `g = 2`. Put that `head` back, and flip a bit in the middle of `log`. Now
   `id in (6, 7)` is answered, which gives away record 8, and the two releases are erased. NOTES.md's
   rule 5 says that a damaged store answers nothing. I don't count it as a bug, since it takes two
   faults and one is a restore, which README.md forbids. Either fault alone is handled.
2. **`--least` isn't remembered.** On examples/returns.csv, `table s region --least 4` withholds the
   south and the west, and then `table s region` prints both. Forgetting the option once is enough.
3. **A repeated `--where` or `--least` silently replaces the first.** `--where 'sector = mining'
   --where 'staff >= 50'` releases a table of all sectors, and that can't be taken back. Nothing in
   the table shows which query it covers. `--least 30 --least 1` protects no small line.
4. **A firm's amount can be learned without isolating a row.** `firm = Elm` is released if Elm has two
   rows. So is a total of two firms, and a total of 0.00 for firms that can't be negative.
5. **A footer can print the total of fewer than `--least` records.** With cells of 1, 1 and 3 records
   and `--least 3`, it's `(rest),2,3.00`. Subtracting gives that anyway, but either of the two firms
   can now read the other's amount from one row.
6. **A second store of the same returns knows nothing of the first.** That includes a copy made by
   `cp -al`, whose two sides together gave away a record.

## 2027-01-08, second review, of b39bcea
Two more bugs: one ruins a sound store, and one is about speed. No wrong total, wrong refusal or
panic was found. The code is the same as in the first review, so its bug and gaps still stand.

### What I tried
- Moving a store, or a link to it, in the middle of a table or a batch's query.
- 150 races of four batches and two tables, with two of each six killed by signals. All 13,722
  answers agreed with the final history in exact fractions, and no history gave away a record.
- Killed and racing `init`s, a limit on file size in the middle of a table, and sums beside a batch.
- Other large shapes: a column with 30,000 values, 16,000 columns, 2,000 nested ranges, 1,900 sliding
  ones, and a batch of 100,000 lines.
- Arguments that aren't UTF-8, mistyped queries, and CSV that's cut short, doubled or has ditto marks.

### Bug 1: a store that takes another's name while that one is in use is ruined
The office points `current` at another store while someone prints an earlier table again. `u.csv` is
the first review's file.

    tmp/main init a u.csv --amount turnover
    tmp/main table a region industry age --least 2 > /dev/null     # 33 s, and 1.7 s when repeated
    tmp/main init b examples/returns.csv --amount turnover
    tmp/main sum b 'sector = mining'
    ln -s a current
    tmp/main table current region industry age --least 2 > /dev/null &
    sleep 0.7; ln -sfn b current; wait
    tmp/main sum b all

The right answer is 163064901.55. The table may finish or fail, but it's about `a` and should leave
`b` alone. Nothing was restored from a backup, and nobody else touched either store's files.

The table exits with 0 and no warning, and **`b/head` is overwritten with `a`'s.** From then on `sum`
and `history` on `b` say `the store is damaged: its file log doesn't check out`, though its log is
sound. Deleting `checkpoint` or `head` doesn't help. README.md forbids a restore, and a new store
would forget `b`'s releases, so the office has no safe way back.

That happened in 5 tries of 5. It also happened with no link, by `mv a old; mv b a` during a repeated
table. Moving the link under a busy `batch` ruined `b` in 4 tries of 20 with repeated queries, and in
2 of 60 with new ones. A table with new lines to release failed, and left `b` sound, in my one try.

### Bug 2: a table by one column of many values takes minutes, even on a fresh store
    python3 -c "
    import random; random.seed(1); print('postcode,staff,turnover')
    for i in range(200000): print(random.randrange(30000), random.randrange(2000), i, sep=',')" > p.csv
    tmp/main init p p.csv --amount turnover
    tmp/main table p postcode

The right answer is the table's 29,961 lines in seconds. Unlike the first review's slow tables, this
has no history and no crossing margins: it's a grand total, and cells that share no record.

It took **149 s,** of which 144 s was on the processor, and 162 s with `--least 5`. Other queries have
to wait for a table. The same number of records takes 12 s with 7,500 postcodes and 40 s with 15,000,
so twice the lines take nearly four times as long. Printing the table again takes 2 s.

### For the owner to decide
Each of these was seen. They're numbered on from the first review's.

7. **A busy batch can keep a `sum` waiting for hundreds of its queries.** Beside a batch of 1,000
   random halves of 400 records, a `sum` that needs 0.5 s once waited 91 s, while 328 queries went
   ahead of it. After 10 s it prints `waiting for the lock on h/: end the run that has it`, though
   nothing is wrong. README.md only says that queries wait for a table.
8. **A value that no record has is accepted in silence,** and so are single quotes, as part of the
   value. On examples/returns.csv, `region = 'north'` gives 0.00, `region != 'north'` gives the grand
   total, and `region in (north, suoth)` gives the north alone. `--where 'region != North'` releases a
   table that includes the north, for good.
9. **Two ditto marks in the CSV can make an amount public.** The rows `Birch,",777.77` and
   `Cedar,",30` are valid CSV for one record, whose region has Birch's amount in it. `table` by region
   then prints 777.77, even in a preview. The only sign is that `init` counts one record too few.
10. **A CSV that's cut short in its last amount is stored as it is.** Without its last 7 bytes,
    examples/returns.csv still has 12 records, but the last has 1530 in place of 1530000.00.
11. **A long chain of `or` is slow.** On a million records, 5,000 firms joined by `or` take 22 s, and
    the same firms in `in (…)` take 0.1 s.
