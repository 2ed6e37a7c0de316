# Notes

## Open questions about the spec
None.

## Rules that must always hold
1. Every copy is the item's size, stays inside the margins, and is turned only if I allowed that.
2. No two copies overlap or come closer than my gaps.
3. I get as many copies as the count says, and never fewer than a plain grid in either allowed orientation, however small my budget.
4. Nobody can fit more copies than the upper bound, by any arrangement that doesn't tilt them.
5. A pattern is called optimal only when its count equals the upper bound.
6. A mirror image is the reflection of its pattern, has the same count, and keeps rules 1 and 2.
7. The search never does more work than my budget.
8. Any job and budget in range get an answer, with no panic and no endless loop, if there's memory for it.
9. A larger budget never gives me fewer copies.
10. With the default budget or more, no corner pattern that my free job allows beats the answer, if a plain grid holds at most 5,000 squares of the item's longer side.
11. Every copy that I can get from a pattern keeps that pattern's margins and gaps. I can't pair its blocks with another job.
12. If I make a pattern's cuts in order, each runs right across one piece, none passes through a copy, and I'm left with every copy at exactly its size.
13. A pattern has a list of cuts exactly if lanes divide it, piece by piece, down to single copies. A lane is at least as wide as my gap.
14. A guillotine or two-stage job always has a list of cuts, for its pattern and each mirror image, centered or not, however small my budget.
15. Unless the search ran out, no pattern that can be guillotined beats a guillotine job's. That takes more than two stages only if no two-stage pattern has as many copies.
16. A two-stage job's cuts take two stages at most, and no such pattern has more copies. That's so with any budget and at any size, and it never runs out.
17. Centering moves every copy the same distance the same way. None is added, lost or turned.
18. Centering a centered pattern changes nothing.
19. If a corner pattern meets the bound of a job that rule 10 covers, a budget above the default changes nothing in the pattern, and costs me no more steps.

## Other rules
- There are two gaps, between columns and between rows. They belong to the sheet, so they don't turn with a copy. Two copies are far enough apart if they keep either one.
- The budget is in steps and not time, and covers only the search.
- Mirror images are taken inside the margins, which stay where they are.
- Copies are never tilted, and the bound doesn't cover tilted ones.
- Memory has no limit of its own, beyond what the budget pays for.
- If nothing fits, even because the margins cross, the answer is an empty pattern that's optimal, and not a failure.
- A gap is only kept between copies. A copy may touch a margin.
- A plain grid is returned unless another pattern has more copies, and the upright grid wins a tie with the turned one.
- Copies are pushed toward the top left of their pieces. They aren't spread out, and a pattern is only centered if I ask. A corner pattern's grids are pushed into their corners.
- Among splits with the same count, the search prefers fewer blocks, but it doesn't promise the fewest.
- There are always three mirror images, even if some of them look alike.
- The search may stop with budget left over, if that can't pay for its next table. `ran_out` is then true, unless the answer is optimal.
- A corner pattern is returned only if it has more copies than the search found. It takes no steps, so a budget of just that answer's `steps` can give fewer copies.
- Trimming counts as a stage. So in two stages, every copy in a strip is as wide as the strip.
- A two-stage job takes no steps.
- A guillotine job with more than two stages has the most copies that were found, and not the fewest stages or cuts for that count.
- A mirror image's cuts are worked out afresh, so with uneven margins they may start the other way, or differ in number.
- Centering aims for the middle of the sheet, and not of the space inside the margins. But rule 1 comes first, so where uneven margins are in the way, the outline stops at the margin. Across and down are settled separately.
- A centered pattern's mirror images are taken inside the margins like any others, so with uneven margins or an odd unit of space they may be off center.
