# Notes

## Open questions
- **Is a near miss a disclosure?** SPEC.md only rules out solving for a value linearly. So a total
  of two firms is released, though either could subtract its own amount, and so is a total of 0,
  though it gives away every amount in it to someone who knows that none is negative. Refusing the
  second would make a refusal depend on the amounts.
- **May returns be added or corrected later?** SPEC.md doesn't say, so a store's returns are fixed
  when it's made. A second store of the same returns knows nothing of the first one's releases.
- **Can one firm have several rows?** SPEC.md protects records, so it's each row that's protected.
  If Ash has two rows, `firm = Ash` is released and gives that firm's total. The alternative is for
  `init` to be told which column names the firm.
- **Will stores be restored from backups?** A restored store forgets its later releases, and can then
  be made to reveal a record. Preventing that takes a copy of the log that's kept somewhere else.

## Rules that must always hold
1. Nobody can work out one record's amount by adding, subtracting and scaling the released totals.
2. A total is refused only if releasing it would break rule 1.
3. A refusal says nothing about the amounts. It depends only on which records were selected.
4. A total is shown only after its release is safely on disk.
5. No release is forgotten, whatever crashes and whoever asks at the same time. A store whose
   history is damaged answers nothing.
6. A released total is the exact sum of the records that the query selects.

## Other rules
- All researchers share one history, since they may share their answers.
- A query that selects the same records as an earlier release is answered again, and adds nothing
  to the history. Refusals aren't recorded.
- A query that selects no records is released, as 0.00.
- A release counts once it's whole in the log, even if a crash, a failing disk or a closed pipe keeps
  its total from anyone. `history` may list one that isn't synced yet and is then lost, but no total
  or refusal rests on such a release.
- `init` needs at least one record, and refuses a folder that exists. It rejects an amount that's
  blank, would need rounding, or is beyond 92 quadrillion. Amounts may be negative, or have an
  exponent, as in `1.2E+6`.
- Only a blank name may be shared by several columns, and then neither `--amount` nor a query can
  use it.
- `<`, `<=`, `>` and `>=` never select a blank cell, and are a mistake on a column that holds
  anything but whole numbers and blanks.
- In a query, `""` inside quotes is one quote, and a column called `all` or `not` needs quotes.
  Parentheses and `not` nest about 200 deep.
- A refusal doesn't change a batch's exit code. A batch goes on after an invalid or blank line, and
  then exits with 2.
- An open batch stops at its next query if the log or the head has been damaged. If part of the log
  that it has read decays with no change to the file's size or times, only later runs notice.
- A checkpoint that can't be read is made again. If it can't be saved, that's only a warning.
- If the `head` is behind the log, as after a crash, the next query brings it up to date. That needs
  room on the disk for a copy of the log.
- The program can't tell that a whole store, or its `log` and `head` together, was put back from an
  older copy. That forgets the later releases, so never do it.
