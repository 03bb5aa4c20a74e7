# Notes

## Open questions
None.

## Rules that must always hold
1. Nobody can work out one record's amount by adding, subtracting and scaling the released totals.
2. A total is refused only if releasing it would break rule 1. A table's line is withheld only for
   that reason, or because it's small, or because releasing it would break rule 7.
3. A refusal or a withheld line says nothing about the amounts. It depends only on which records
   were selected, and on a table's `--least`.
4. A total is shown only after its release is safely on disk, and a table only after all of its are.
5. No release is forgotten, whatever crashes and whoever asks at the same time. A store whose
   history is damaged answers nothing.
6. A released total is the exact sum of the records that the query selects.
7. A table never shows the total of one of its small lines, or makes it possible to work one out.
8. A preview releases nothing, shows no amount, and withholds exactly the lines that the real table
   would at that moment.
9. Asking for a table again, after a crash or a success, gives the same table if nothing else was
   released meanwhile.
10. A total in a footer is the exact sum of the records in the withheld cells, each counted once.
11. A table has the same lines, and leaves the same history, with its footer as without it.
12. Rules 1, 3, 7, 8 and 9 cover the footer too. It isn't recorded, so its total is shown only if the
    table's shown lines give it. It's withheld only if showing it would break rule 1 or 7.
13. No option's value is silently ignored.
14. No command changes any store but the one that it opened.
15. Every release, refusal and withheld line is decided exactly, never by chance or rounding.

## Other rules
- A near miss isn't a disclosure. A total of two firms is released, though either could subtract its
  own amount, and so is a total of 0.
- Returns are fixed once they're stored. A second store of the same returns knows nothing of the
  first one's releases.
- A row is what's protected. If Ash has two rows, `firm = Ash` is released.
- All researchers share one history, since they may share their answers.
- A query that selects the same records as an earlier release is answered again, and adds nothing
  to the history. Refusals aren't recorded.
- A query that selects no records is released, as 0.00.
- A release counts once it's whole in the log, even if a crash, a failing disk or a closed pipe keeps
  its total from anyone. `history` may list one that isn't synced yet and is then lost, but no total
  or refusal rests on such a release.
- `init` needs at least one record, and refuses a folder that exists. It rejects an amount that's
  blank, would need rounding, or is beyond 92 quadrillion. Amounts may be negative, or have an
  exponent, as in `1.2E+6`.
- If a row isn't valid CSV at all, `init` names the line of the fault, and not where the row begins.
- Only a blank name may be shared by several columns, and then neither `--amount` nor a query can
  use it.
- `<`, `<=`, `>` and `>=` never select a blank cell, and are a mistake on a column that holds
  anything but whole numbers and blanks.
- In a query, `""` inside quotes is one quote, and a column called `all` or `not` needs quotes.
  Parentheses and `not` nest about 200 deep.
- A table's lines are decided in one turn: those with the most `(all)` first, then those with the
  most records, and then in the printed order. The history lists them in that order.
- `history` doesn't wait for a table, so it may list just the lines that have been recorded so far.
- A small line is withheld even if its total was released earlier. One that could be worked out
  before the table began causes no others to be withheld.
- A footer isn't a line, so it may show the total of fewer than `--least` records, such as two cells
  of one record each.
- A table prints names and values exactly as they're stored, even with control characters. Only CR
  and LF count as line breaks.
- A refusal doesn't change a batch's exit code. A batch goes on after an invalid or blank line, and
  then exits with 2.
- An open batch stops at its next query if the log or the head has been damaged. If part of the log
  that it has read decays with no change to the file's size or times, only later runs notice.
- A checkpoint that can't be read is made again. If it can't be saved, that's only a warning.
- If the `head` is behind the log, as after a crash, the next query, table or preview brings it up
  to date. That needs room on the disk for a copy of the log.
- A store is its folder. The folder may be reached through a link, but its files can't be links, and
  putting another store's files into it counts as a restore.
- The program can't tell that a whole store, or its `log` and `head` together, was put back from an
  older copy. That forgets the later releases, so a store must never be restored from a backup.
