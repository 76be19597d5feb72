# Notes

## Open questions about the spec
- **Does a run start in its fresh folder?** The spec doesn't say. It does by default. Test runners
  that need the project's folder get `--in .`, and then find the fresh one in `TMPDIR`.
- **How sure is a verdict?** The spec gives no error rates, so each is 5% unless the user sets it.
  The boundaries are the likelihood ratios `1/alpha` and `beta`. Wald's `(1-beta)/alpha` and
  `beta/(1-alpha)` would save a few runs, but can be wrong more often than the user allowed.
- **When are two failures the same?** When they ended the same way and printed the same complaints,
  apart from numbers and temporary names. That's a guess from text, and it never affects the verdict.
- **Do streaks change the verdict?** No. The report warns that the verdict is less sure.

## Rules that must always hold
1. It stops at the first run that crosses a decision boundary, and never goes over my budget. It
   says undecided only if the budget ended first.
2. A verdict is wrong no more often than I allowed. A test that never failed is never called
   unacceptable, and a failure never earns it the verdict acceptable.
3. A run that hangs counts as a failure.
4. A run that I interrupt doesn't count at all.
5. The passes and the failure groups add up to the counted runs, and each failure's seed is in its
   group.
6. Every run gets an empty folder and a seed that no other run had, and none of its files or
   processes are left for the next.
