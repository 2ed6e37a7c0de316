# Notes

## Open questions about the spec
None.

## Rules that must always hold
1. Every copy is the item's size, stays inside the margins, and is turned only if I allowed that.
2. No two copies overlap or come closer than my gaps.
3. I get as many copies as the count says, and never fewer than a plain grid in either allowed orientation, however small my budget.
4. Nobody can fit more copies than the upper bound, by any arrangement that doesn't tilt them.
5. A pattern is called optimal only when its count equals the upper bound.
6. A mirror image is the reflection of its pattern, has the same count, and keeps rules 1 and 2.
7. The search never does more work than my budget.
8. Any job and budget in range get an answer, with no panic and no endless loop, if there's memory for it.
9. A larger budget never gives me fewer copies.
10. With the default budget or more and a bound of up to 5,000, no corner pattern that my job allows beats the answer.
11. Every copy that I can get from a pattern keeps that pattern's margins and gaps. I can't pair its blocks with another job.

## Other rules
- There are two gaps, between columns and between rows. They belong to the sheet, so they don't turn with a copy. Two copies are far enough apart if they keep either one.
- The budget is in steps and not time, and covers only the search.
- Mirror images are taken inside the margins, which stay where they are.
- Copies are never tilted, and the bound doesn't cover tilted ones.
- Memory has no limit of its own, beyond what the budget pays for.
- If nothing fits, even because the margins cross, the answer is an empty pattern that's optimal, and not a failure.
- A gap is only kept between copies. A copy may touch a margin.
- A plain grid is returned unless another pattern has more copies, and the upright grid wins a tie with the turned one.
- Copies are pushed toward the top left of their pieces. They aren't centered or spread out. A corner pattern's grids are pushed into their corners.
- Among splits with the same count, the search prefers fewer blocks, but it doesn't promise the fewest.
- There are always three mirror images, even if some of them look alike.
- The search may stop with budget left over, if that can't pay for its next table. `ran_out` is then true, unless the answer is optimal.
- A corner pattern is returned only if it has more copies than the search found. It takes no steps, so a budget of just that answer's `steps` can give fewer copies.
