# Notes

## Open questions
- **Is a near miss a disclosure?** SPEC.md only rules out solving for a value linearly. So a total
  of two firms is released, though either could subtract its own amount, and so is a total of 0,
  though it gives away every amount in it to someone who knows that none is negative. Refusing the
  second would make a refusal depend on the amounts.
- **May returns be added or corrected later?** SPEC.md doesn't say, so a store's returns are fixed
  when it's made. A second store of the same returns knows nothing of the first one's releases.

## Rules that must always hold
1. Nobody can work out one firm's amount by adding, subtracting and scaling the released totals.
2. A total is refused only if releasing it would break rule 1.
3. A refusal says nothing about the amounts. It depends only on which records were selected.
4. A total is shown only after its release is safely on disk.
5. No release is forgotten, whatever crashes and whoever asks at the same time. A store whose
   history is damaged answers nothing.
6. A released total is the exact sum of the records that the query selects.
