# Reviews

## 2027-01-08, of bad2a00
One bug, about speed. No wrong total, wrong refusal or panic was found.

### What I tried
- 1,511 tables with `--where`, `--least`, `--rest` and `--preview`, mixed with 989 sums, against a
  new model in exact fractions. Names and values had quotes, commas, line breaks and keywords, and
  amounts were at their limits. Every answer agreed.
- Odd CSV, amounts, queries, options and batch lines, a query of 40 MB, and ten million records.
- Each of a store's files cut short at every byte, and with a bit flipped in every byte. A store
  replaced under an open batch, reached through links, and made inside another. The program piped
  into itself, and with full or closed outputs. 60 races of three sums, and 80 killed tables.
- Large tables, and several ordinary ones on one store.

### Bug: after a few ordinary tables on 5,000 firms, each new one takes minutes
Input, of the size that TICKET.md gives for the office:

    python3 -c "
    import random; random.seed(1); print('region,industry,size,form,age,turnover')
    for i in range(5000): print(*map(random.randrange, (12, 60, 8, 6, 10)), i, sep=',')" > u.csv
    tmp/main init u u.csv --amount turnover

Then run `tmp/main table u COLUMNS --least 3` for each row, in order:

| Columns | Lines | Time | Peak memory | `checkpoint` afterward | For comparison |
|-|-:|-:|-:|-:|-:|
| `region industry` | 793 | 0.4 s | 13 MB | 36 KB | 0.1 s |
| `industry size` | 549 | 1 s | 13 MB | 74 KB | under 0.1 s |
| `region size` | 117 | 0.3 s | 24 MB | 0.7 MB | under 0.1 s |
| `industry form` | 427 | 8 s | 123 MB | 4 MB | 0.4 s |
| `industry age` | 669 | **107 s** | 337 MB | 100 MB | 1.7 s |
| `region age` | 143 | **124 s** | 949 MB | 513 MB | 0.7 s |
| `region size form` | 818 | **stopped at 15 minutes** | 2.5 GB | | 8.5 s |

The right answer is each table in seconds. The last column is a throwaway C program that applies the
same rules modulo a prime, and withheld the same number of lines in the six tables that finished. It
has no exact evidence, so it only shows the size of the job. README.md warns of slowing, but its
slowest table is 40 s on a million records, and it blames random halves for the worst growth.

The last table printed and released nothing. Other queries wait for a table, and a history can't be
cleared, so the store stays this slow. After the sixth table, even a repeat of `sum u all` takes 1 GB,
and a new sum takes 4.6 s. Another random file behaved alike (136 s and 117 s).

A fresh store can be slow too. With 100,000 records spread at random over columns of 20, 40 and 10
values, the table by all three (9,471 lines) took 595 s with `--least 5`, and 319 s without it.

### For the owner to decide
Each of these was seen, and could hurt someone. Most look deliberate.
1. **An older `head`, together with damage in the log beyond it, forgets releases with no warning.**
   Take nine records, with `id` from 0 to 8 and `g` = `id` / 3. Sum `g = 0`, copy `head`, and sum
   `g = 1` and `g = 2`. Put that `head` back, and flip a bit in the middle of `log`. Now
   `id in (6, 7)` is answered, which gives away record 8, and the two releases are erased. NOTES.md's
   rule 5 says that a damaged store answers nothing. I don't count it as a bug, since it takes two
   faults and one is a restore, which README.md forbids. Either fault alone is handled.
2. **`--least` isn't remembered.** On examples/returns.csv, `table s region --least 4` withholds the
   south and the west, and then `table s region` prints both. Forgetting the option once is enough.
3. **A repeated `--where` or `--least` silently replaces the first.** `--where 'sector = mining'
   --where 'staff >= 50'` releases a table of all sectors, and that can't be taken back. Nothing in
   the table shows which query it covers. `--least 30 --least 1` protects no small line.
4. **A firm's amount can be learned without isolating a row.** `firm = Elm` is released if Elm has two
   rows. So is a total of two firms, and a total of 0.00 for firms that can't be negative.
5. **A footer can print the total of fewer than `--least` records.** With cells of 1, 1 and 3 records
   and `--least 3`, it's `(rest),2,3.00`. Subtracting gives that anyway, but either of the two firms
   can now read the other's amount from one row.
6. **A second store of the same returns knows nothing of the first.** That includes a copy made by
   `cp -al`, whose two sides together gave away a record.
