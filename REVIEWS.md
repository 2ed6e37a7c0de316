# Reviews

## 2027-01-09, at 91fa277
**No bug was found.**

### What was tried
Everything went through a built program that imports the package. The models were written afresh.
- 28,000 drawn jobs with uneven margins and gaps, free, guillotine and in two stages. Counts below the bound, and a sample of the rest, were compared with trying every split, pinwheel or mix of strips. All matched.
- 6,000 jobs at several budgets, each with its three mirror images, centered and not. Every position and cut matched the rules in README.md.
- 600 jobs at 60 rising budgets, of which none lost a copy. 1,500 jobs in a finer unit, with some slack and the item's sides swapped, kept their counts and bounds. On 1,600 boards, rolls and strips, a free job never got fewer copies than a guillotine job.
- 12,000 jobs with lengths from 1 to 1,000,000,000, with no panic. No call in the review took over 0.5 s at the default budget, and 400 jobs that ran out stayed under 200 MB. The cuts for 300,000 copies took 0.16 s.
- README.md's three programs, the demo, and lengths, budgets and indexes that are out of range. All did what it says.

### For the owner to decide
README.md or NOTES.md allows each of these, so they aren't bugs, but they could hurt a user. The worst is first.
1. **A slightly larger board can get 23% fewer strips.** 1350 by 1 gives 5,000 copies in 2600 by 2600, but 3,852 in 2601 by 2601, where four bundles of 1,251 make 5,004. That bound is just over the limit for corner patterns, and 20 times the default budget still gives 3,852. `ran_out` and `shortfall()` do show it. Should thin strips get corner patterns at any bound?
2. **A centered sheet's back can miss its front, with no sign that a margin stopped it.** Take 90 by 50 in 320 by 450, with margins of 30 at the left and 5 elsewhere, gaps of 4 and no turning. The centered pattern and its centered left-to-right mirror image both start at x = 30, where the middle is 21, so they're 18 apart once the sheet is turned over. Should the caller be told?
3. **Mirroring a centered pattern can move it off center.** With a left margin of 12, that job is centered at x = 21, and `centered().mirrored(:left_right)` starts at 28, so a back that's made that way is 7 off. Mirroring first gives 21.
4. **`ran_out` can be false when more copies would fit.** A free 7 by 3 in 43 by 26 gives 52, where README.md says that 53 fit. It isn't called optimal.

The gaps that the owner has already settled are as described: 1296 by 8 in 2440 by 2440 drops from 572 to 448 at one step below the default budget, tilted copies aren't covered, and memory grows with the budget (about 640 MB for 41 by 29 in 120,000 by 100,000, with 4,000,000,000 steps).

## 2027-01-09, at 0563fb3
This looked where the review above didn't. **It found one bug, which costs time. No answer was wrong.**

### Bug: a generous budget takes minutes over a job that the default proves optimal at once
Each job is free, allows turning, and has no margins or gaps. The times are from a release build.

| Job | Default budget | `budget: Int.max_value()` |
|-|-|-|
| 1600 by 3 in 3000 by 3000 | 1,864 copies, optimal, in 0.3 s | The same count, in 110 s |
| 1300 by 2 in 2440 by 2440 | 2,280, optimal, in 0.3 s | The same count, in 195 s |
| 700 by 1 in 2440 by 1220 | 4,160, optimal, in 0.02 s | No answer when I stopped it at 400 s |
| 1350 by 1 in 2600 by 2600 | 5,000, optimal, in 0.03 s | No answer when I stopped it at 420 s |

It doesn't take an unlimited budget. With 100 times the default, the last job takes 90 s and all of its steps, and gives the same count.

**The right answer** is that count in about the default's time. It already equals the upper bound, so no further work can add a copy. A caller who wants the best pattern will pass a large budget for every job, and the tests offer the largest as "as good as no limit". README.md does say that corner patterns are tried after the search, and the budget is never exceeded. But I count it as minutes of work where seconds would do. Such jobs aren't rare: of 1,000 drawn jobs with long, thin items, 164 spent 99% or more of the default budget and came back optimal.

### What else was tried
Everything went through a separate project that got the package by `stet add`. The model was written afresh, and tries every split and both windings of every pinwheel, at every sum of sides.
- 1,447,452 pallets, with item sides up to 20 and the area for up to 100 copies. None ran out or was more than one below its bound, and turning the sheet never changed a count or a bound. Of the 13,606 different ones below their bound, the 8,774 that were small enough for the model all matched it.
- 60,000 jobs with large, uneven gaps. Of the 1,542 below their bound, 1,112 were compared with the model, and all matched.
- 19,814 guillotine jobs on common sheets and boards. All matched the model, and none took more than three stages. On 15,864 of them, a free job never lacked a list of cuts when a guillotine got as many copies.
- 338 corner patterns with uneven margins and gaps. Every grid was in a corner.
- 2,700 jobs in a hunt for the slowest at the default budget. That was about 1.2 s, for 223,741 by 3,227 in 4,201,746 by 579,916 with a vertical gap of 1.
- 3,000 jobs gave the same answers in development, plain and release builds, and the same pattern with a budget of just their `steps`. 200 calls in concurrent tasks matched the same calls in turn. A task's limits on time and memory stopped a long search and a huge list of cuts.
- Ten ways to forge or edit a pattern or an answer from outside, such as `..`, `swap`, `take` and importing a private module. None compiled.

### For the owner to decide
README.md allows this, since `ran_out` is true.
1. **The same sheet, given on its side, can get a different count.** 516 by 35 in 4500 by 1220 gives 299, but 35 by 516 in 1220 by 4500 gives 300, which is optimal. That happened in 74 of 2,200 large jobs and rolls, and the difference was always under 0.4%. Should the answer be the same both ways?
