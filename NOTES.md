# Notes

## Rules that must always hold
1. Nobody can work out one record's amount by adding, subtracting and scaling the totals that have
   been released or shown. A footer isn't recorded, so its total is shown only if the table's shown
   lines give it.
2. A total is refused only if releasing it would break rule 1. A table's line or its footer's total
   is withheld only if showing it would break rule 1 or 7.
3. What's released, refused or withheld says nothing about the amounts. It depends only on which
   records were selected, and on a table's `--least`. It's decided exactly, never by chance or
   rounding.
4. A total is shown only after its release is safely on disk, and a table only after all of its are.
5. No release is forgotten, whatever crashes and whoever asks at the same time. A store whose
   history is damaged answers nothing, except that damage beyond the `head` isn't noticed. That's
   taken for a crash, and the releases from there on are forgotten.
6. A total is the exact sum of its records, each counted once. They're those that the query or the
   line selects, or for a footer, those in the withheld cells.
7. A table, with its footer, never shows the total of one of its small lines, or makes it possible
   to work one out.
8. A preview releases nothing, shows no amount, and withholds exactly what the real table and its
   footer would at that moment.
9. Asking for a table again, after a crash or a success, gives the same table and footer if nothing
   else was released meanwhile.
10. A table has the same lines, and leaves the same history, with its footer as without it.
11. No option's value is silently ignored.
12. No command changes any store but the one that it opened.

## Other rules
### Returns
- `init` needs at least one record, and refuses a folder that exists. It rejects an amount that's
  blank, would need rounding, or is beyond 92 quadrillion. Amounts may be negative, or have an
  exponent, as in `1.2E+6`.
- Only a blank name may be shared by several columns, and then neither `--amount` nor a query can
  use it.

### Queries
- `<`, `<=`, `>` and `>=` never select a blank cell, and are a mistake on a column that holds
  anything but whole numbers and blanks.
- In a query, `""` inside quotes is one quote, and a column called `all` or `not` needs quotes.
  Parentheses and `not` nest about 200 deep.
- A query that selects no records is released, as 0.00.
- A query that selects the same records as an earlier release is answered again, and adds nothing
  to the history. Refusals aren't recorded.
- A refusal doesn't change a batch's exit code. A batch goes on after an invalid or blank line, and
  then exits with 2.

### Tables
- Lines with the most `(all)` are decided first, then those with the most records, and then they go
  in the printed order. The history lists them as they were decided.
- A footer isn't a line, so it may show the total of fewer than `--least` records, such as two cells
  of one record each.
- A table prints names and values exactly as they're stored, even with control characters.
- `history` doesn't wait for a table, so it may list just the lines that have been recorded so far.

### The store
- All researchers share one history, since they may share their answers.
- A release counts once it's whole in the log, even if a crash, a failing disk or a closed pipe keeps
  its total from anyone. `history` may list one that isn't synced yet and is then lost, but no total
  or refusal rests on such a release.
- An open batch stops at its next query if the log or the head has been damaged. If part of the log
  that it has read decays with no change to the file's size or times, only later runs notice.
- If the `head` is behind the log, as after a crash, the next query, table or preview brings it up
  to date. That needs room on the disk for a copy of the log.
- A checkpoint that can't be read, or is in an earlier format, is made again. If it can't be saved,
  that's only a warning.
- A store's folder may be reached through a link, but its files can't be links.
- Putting back an older `log` and `head` together, or another store's files, counts as a restore,
  which the program can't notice.
