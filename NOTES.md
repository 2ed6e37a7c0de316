# Notes

## Open questions about the spec
- **Is there one gap or two?** The spec says "gaps". There are two, between columns and between rows. They belong to the sheet, so they don't turn with a copy. Two copies are far enough apart if they keep either one.
- **What is a unit of the work budget?** The spec doesn't say. It's a step of the search and not a time, so that the same call always gives the same answer.
- **Does the budget cover all of a call's work?** Only the search's. The upper bound, the split into two grids and laying out the pattern that was found aren't charged, so that any budget gets an answer.
- **What is a mirror image when the margins are uneven?** The pattern is mirrored inside the margins, which stay where they are. Mirroring the whole sheet, as for the back of a page, could put a copy in a margin.
- **May a copy be tilted?** The spec only says "orientations". Copies are upright or turned by a right angle, and the bound covers just those. A bound that allowed tilting would be little more than the area, so far fewer patterns would be called optimal.
- **Should the default budget do better on long, thin items?** It can run out 15% or more below the bound, where a pinwheel of four plain grids would reach it. Trying those pinwheels before the search would help, at the cost of another stage.
- **Should memory have a limit of its own?** A step pays for either time or a byte, so someone who'll wait a minute also allows tens of GB. Running out ends the program, as `copies()` does on a huge pattern. The alternative is a second limit, past which `ran_out` is true.
- **Should `copy_at` take the job?** A block doesn't know its job, so another job gives wrong positions with no warning. A method on the pattern would rule that out, but would change what callers write.

## Rules that must always hold
1. Every copy is the item's size, stays inside the margins, and is turned only if I allowed that.
2. No two copies overlap or come closer than my gaps.
3. I get as many copies as the count says, and never fewer than a plain grid in either allowed orientation, however small my budget.
4. Nobody can fit more copies than the upper bound, by any arrangement that doesn't tilt them.
5. A pattern is called optimal only when its count equals the upper bound.
6. A mirror image is the reflection of its pattern, has the same count, and keeps rules 1 and 2.
7. The search never does more work than my budget.
8. Any job and budget in range get an answer, with no panic and no endless loop, if there's memory for it.
9. A larger budget never gives me fewer copies.

## Other rules
- If nothing fits, even because the margins cross, the answer is an empty pattern that's optimal, and not a failure.
- A gap is only kept between copies. A copy may touch a margin.
- A plain grid is returned unless another pattern has more copies, and the upright grid wins a tie with the turned one.
- Copies are pushed toward the top left of their pieces. They aren't centered or spread out.
- Among splits with the same count, the search prefers fewer blocks, but it doesn't promise the fewest.
- There are always three mirror images, even if some of them look alike.
- The search may stop with budget left over, if that can't pay for its next table. `ran_out` is then true.
