# Notes

## Open questions
- **Does `Disallow` in robots.txt bind a rescue?** SPEC.md speaks only of pauses. Such addresses are
  skipped unless `--ignore-disallow` is given. No option shortens the site's pauses.
- **Is a page in another order a copy?** It's taken to be one, since that's what a sort button makes.
- **How many comparisons are "several"?** Three.

## Rules that must always hold
1. The site never gets more requests than the budget.
2. The site's requested pauses are always honored.
3. An address part is ignored only after several comparisons agree.
4. A later counterexample puts the skipped addresses back in line.
5. Every discovered address is recorded once, as saved, aliased, failed or skipped.
6. A page that's recorded as saved is on the disk, whole, and an alias leads to such a page.
7. A pattern is abandoned only after a long run of pages with nothing new, and each is accounted for.
