# Notes

## Open questions about the spec
None.

## Rules that must always hold
Comments in the code cite these by name.

- **Valid copies.** Every copy that I can get from a pattern is the item's size, stays inside the margins, and is turned only if I allowed that. No two overlap or come closer than my gaps. That holds for a mirror image too, which is the reflection of its pattern and has the same count. I can't pair a pattern's blocks with another job.
- **Count.** I get as many copies as the count says, and never fewer than a plain grid in either allowed orientation, however small my budget.
- **Upper bound.** Nobody can fit more copies than the upper bound, by any arrangement that doesn't tilt them. A pattern is called optimal only when its count equals that bound.
- **Budget.** The search never does more work than my budget, and a larger budget never gives me fewer copies.
- **Always an answer.** Any job and budget in range get an answer, with no panic and no endless loop, if there's memory for it.
- **Corner patterns.** With the default budget or more, no corner pattern that my free job allows beats the answer, if a plain grid holds at most 5,000 squares of the item's longer side. If one of those patterns meets the bound, a budget above the default changes nothing in the pattern, and costs me no more steps.
- **Cuts.** A pattern has a list of cuts exactly if lanes divide it, piece by piece, down to single copies. A lane is at least as wide as my gap. If I make the cuts in order, each runs right across one piece, none passes through a copy, and I'm left with every copy at exactly its size.
- **Guillotine jobs.** A guillotine or two-stage job always has a list of cuts, for its pattern and each mirror image, centered or not, however small my budget. Unless the search ran out, no pattern that can be guillotined beats a guillotine job's, which takes more than two stages only if no two-stage pattern has as many copies.
- **Two stages.** A two-stage job's cuts take two stages at most, and no such pattern has more copies. That's so with any budget and at any size, and it never runs out.
- **Centering.** Centering moves every copy the same distance the same way, and none is added, lost or turned. Centering a centered pattern changes nothing.

## Other rules
- The two gaps belong to the sheet, so they don't turn with a copy. Two copies are far enough apart if they keep either one. A gap is only kept between copies, so a copy may touch a margin.
- If nothing fits, even because the margins cross, the answer is an empty pattern that's optimal, and not a failure.
- Copies are pushed toward the top left of their pieces, and aren't spread out. A corner pattern's grids are pushed into their corners.
- Among splits with the same count, the search prefers fewer blocks, but it doesn't promise the fewest.
- There are always three mirror images, even if some of them look alike.
- The search may stop with budget left over, if that can't pay for its next table. `ran_out` is then true, unless the answer is optimal.
- A corner pattern is returned only if it has more copies than the search found. It takes no steps, so a budget of just that answer's `steps` can give fewer copies.
- Trimming counts as a stage. So in two stages, every copy in a strip is as wide as the strip.
- A guillotine job with more than two stages has the most copies that were found, and not the fewest stages or cuts for that count.
- A mirror image's cuts are worked out afresh, so with uneven margins they may start the other way, or differ in number.
