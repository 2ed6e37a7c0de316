# Reviews

## 2027-01-09, at 91fa277
**No bug was found.**

### What was tried
Everything went through a built program that imports the package. The models were written afresh.
- 28,000 drawn jobs with uneven margins and gaps, free, guillotine and in two stages. Counts below the bound, and a sample of the rest, were compared with trying every split, pinwheel or mix of strips. All matched.
- 6,000 jobs at several budgets, each with its three mirror images, centered and not. Every position and cut matched the rules in README.md.
- 600 jobs at 60 rising budgets, of which none lost a copy. 1,500 jobs in a finer unit, with some slack and the item's sides swapped, kept their counts and bounds. On 1,600 boards, rolls and strips, a free job never got fewer copies than a guillotine job.
- 12,000 jobs with lengths from 1 to 1,000,000,000, with no panic. No call in the review took over 0.5 s at the default budget, and 400 jobs that ran out stayed under 200 MB. The cuts for 300,000 copies took 0.16 s.
- README.md's three programs, the demo, and lengths, budgets and indexes that are out of range. All did what it says.

### For the owner to decide
README.md or NOTES.md allows each of these, so they aren't bugs, but they could hurt a user. The worst is first.
1. **A slightly larger board can get 23% fewer strips.** 1350 by 1 gives 5,000 copies in 2600 by 2600, but 3,852 in 2601 by 2601, where four bundles of 1,251 make 5,004. That bound is just over the limit for corner patterns, and 20 times the default budget still gives 3,852. `ran_out` and `shortfall()` do show it. Should thin strips get corner patterns at any bound?
2. **A centered sheet's back can miss its front, with no sign that a margin stopped it.** Take 90 by 50 in 320 by 450, with margins of 30 at the left and 5 elsewhere, gaps of 4 and no turning. The centered pattern and its centered left-to-right mirror image both start at x = 30, where the middle is 21, so they're 18 apart once the sheet is turned over. Should the caller be told?
3. **Mirroring a centered pattern can move it off center.** With a left margin of 12, that job is centered at x = 21, and `centered().mirrored(:left_right)` starts at 28, so a back that's made that way is 7 off. Mirroring first gives 21.
4. **`ran_out` can be false when more copies would fit.** A free 7 by 3 in 43 by 26 gives 52, where README.md says that 53 fit. It isn't called optimal.

The gaps that the owner has already settled are as described: 1296 by 8 in 2440 by 2440 drops from 572 to 448 at one step below the default budget, tilted copies aren't covered, and memory grows with the budget (about 640 MB for 41 by 29 in 120,000 by 100,000, with 4,000,000,000 steps).
