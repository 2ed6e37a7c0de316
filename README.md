# sheetfit
Fits as many copies of one rectangle as it can into a larger one, such as labels on a sheet or cartons on a pallet. It mixes upright and turned copies in blocks and pinwheels, and says how far the result could be from the maximum. It can also center a pattern on its sheet, keep to patterns that a guillotine can cut, and list the cuts.

Add it to a program with `stet add PATH/TO/THIS/FOLDER local/sheetfit`.

```stet
import local/sheetfit { Dimensions, Gaps, Job, Margins, fit }

fn main() {
  // Labels of 44 by 27 mm on an A4 sheet, where a plain grid holds 36.
  answer = fit(Job {
    sheet: Dimensions { width: 210, height: 297 },
    item: Dimensions { width: 44, height: 27 },
    margins: Margins.all(5),
    gaps: Gaps.both(2),
  })

  Console.print("{answer.pattern.count()} labels, and no more than {answer.upper_bound} can fit")
  for label in answer.pattern.copies() {
    Console.print("{label.width} by {label.height} at ({label.x}, {label.y})")
  }
}
```

This prints `41 labels, and no more than 41 can fit`, and then where each one goes. [demo/main.stet](demo/main.stet) draws that sheet and its mirror images. Build and run it with `stet build demo/main.stet -o tmp/demo && tmp/demo > tmp/labels.svg`.

## The job
Lengths are whole numbers up to 1,000,000,000, all in one unit. For fractions, pick a smaller unit. A length that's out of range panics, so check outside input with `Side.of(n)`, or with `Length.of(n)` for a margin or a gap, which may be 0.

| Field of `Job` | Meaning | Default |
|-|-|-|
| `sheet`, `item` | Each one's `width` and `height` | |
| `margins` | Empty strips at the `left`, `right`, `top` and `bottom` | 0 |
| `gaps` | The least `horizontal` space between copies side by side, and `vertical` space between one and another below it | 0 |
| `may_turn` | Whether a copy may be turned by a right angle | `true` |
| `cutting` | How the sheet will be cut: `:free`, `:guillotine` or `:two_stages`. See [Cutting](#cutting) | `:free` |

## The answer
| | |
|-|-|
| `answer.pattern` | The best pattern that was found |
| `answer.mirror_images()` | That pattern mirrored left to right, top to bottom, and both ways |
| `answer.upper_bound` | A count that no arrangement can exceed, unless it tilts copies |
| `answer.shortfall()` | The bound minus the count: the most copies that could have been missed |
| `answer.is_optimal()` | Whether the count equals the bound |
| `answer.steps`, `answer.ran_out` | How much budget was used, and whether more might find more copies |
| `pattern.count()` | The number of copies |
| `pattern.copies()` | Each copy's `x`, `y`, `width`, `height` and `is_turned`. x and y are from the sheet's top left corner to the copy's |
| `pattern.blocks` | The same copies as plain grids, each with its `columns` and `rows`, for when there are too many to list |
| `pattern.copy_at(block, column, row)` | One copy. `block` is an index into `pattern.blocks`, and all three count from 0. One that's out of range panics |
| `pattern.mirrored(:left_right)` | One mirror image. The others are `:top_bottom` and `:both` |
| `pattern.centered()` | The same copies, moved to the middle of the sheet. See [Centering](#centering) |
| `pattern.cuts()` | Each cut's `stage`, `direction`, `position`, `start` and `end`, or none if a guillotine can't cut the pattern |

A pattern that isn't called optimal may still be the best there is. But a few sheets do have a better arrangement than any that's made of splits and pinwheels. For 7 by 3 in 43 by 26 it finds 52 copies, and its bound of 53 can be reached.

The bound, and so "optimal", is for copies whose sides are parallel to the sheet's. Four squares of 100 are optimal on a square sheet of 271, though five fit if one is tilted.

## Centering
Patterns are pushed to the top left. To put one in the middle of the sheet, call `centered()` on it, or on any mirror image.

```stet
import local/sheetfit { Dimensions, Job, fit }

fn main() {
  answer = fit(Job {
    sheet: Dimensions { width: 1200, height: 800 },
    item: Dimensions { width: 350, height: 250 },
    may_turn: false,
  })

  load = answer.pattern.centered()
  first = load.copy_at(0, 0, 0)
  Console.print("{load.count()} cartons, and the first is at ({first.x}, {first.y})")
}
```

This prints `9 cartons, and the first is at (75, 25)`.
- The copies move as a whole, until their *outline*, the smallest rectangle around them all, is as far from each edge of the sheet as from the opposite one. An odd unit of space goes to the right, or below.
- **The margins still hold.** If uneven margins are in the way, the outline stops at the margin, short of the middle. Across and down are settled separately.
- The result is a pattern like any other, with the same job, and with its blocks and copies in the same order. An empty pattern stays empty.
- Mirror images are taken inside the margins, which stay where they are. So with uneven margins or an odd unit of space they can move off center. To get a centered one, mirror first, as in `pattern.mirrored(:left_right).centered()`.

Centering isn't charged to the budget. It only looks at the blocks, so it's quick however many copies they hold.

## Cutting
A guillotine, like a panel saw, only cuts right across a piece. A *lane* is an empty strip that runs straight across a piece, with copies on both sides, and is at least as wide as the gap. A pattern can be guillotined if lanes divide it, piece by piece, down to single copies.

| `cutting` | The pattern | It's the best of its kind | The labels above |
|-|-|-|-|
| `:free` | May be any shape, so it may have no list of cuts | If `is_optimal()` | 41 |
| `:guillotine` | Can be guillotined. It takes more than two stages only if that gives more copies | If `ran_out` is false | 40 |
| `:two_stages` | Is cut into strips, which are then crosscut, with nothing left to trim | Always, with any budget and at any size | 39 |

The upper bound is the same all three ways, and covers every arrangement. So the best guillotine pattern may not be called optimal. **To tell that it's the best, look at `ran_out`: if that's false for a `:guillotine` job, no pattern that can be guillotined has more copies.**

```stet
import local/sheetfit { Dimensions, Job, fit }

fn main() {
  answer = fit(Job {
    sheet: Dimensions { width: 5, height: 5 },
    item: Dimensions { width: 3, height: 2 },
    cutting: :guillotine,
  })

  verdict = if answer.ran_out { "more may fit" } else { "the best for a guillotine" }
  Console.print("{answer.pattern.count()} copies, {verdict}")
  cuts = answer.pattern.cuts() else panic("a guillotine job always has its cuts")
  for cut in cuts {
    Console.print("stage {cut.stage}: {cut.direction} at {cut.position}, {cut.start} to {cut.end}")
  }
}
```
```text
3 copies, the best for a guillotine
stage 1: vertical at 3, 0 to 5
stage 2: horizontal at 2, 0 to 3
stage 2: horizontal at 3, 3 to 5
stage 2: horizontal at 4, 0 to 3
```

Any pattern or mirror image gives its cuts, whatever its job. One that can't be guillotined gives none, and an empty one gives an empty list.
- Cutting starts from the whole sheet, margins included. It goes in stages from 1, vertical and horizontal by turns, until each copy is a piece of exactly its own size.
- In a stage, each piece that holds a copy is cut along both sides of every lane that runs that way, and along the outer edges of its outermost copies. Every cut touches a copy, has no width, and runs right across its piece.
- The first stage goes whichever way takes fewer stages, then fewer cuts, and then vertically.
- A vertical cut is at x = `position`, from y = `start` to y = `end`, and a horizontal one is the other way round. All are measured from the sheet's top left corner.
- The list is sorted by stage, then position, then start, so cuts that can be made in one stroke come together.

Listing the cuts isn't charged to the budget. It needs memory for every copy, and 100,000 take about 30 ms, well inside the limit of a second.

## The budget
`fit(job, budget: 1_000_000)` limits the search to that many steps, and the same call always gives the same answer. A step takes a nanosecond or two, and pays for about one byte of memory. So the default of 200,000,000 takes about half a second if it's all used, or nearer a second on the worst jobs, and up to 200 MB. A larger budget never gives fewer copies, but nothing else limits memory, so a huge budget on a large sheet can use it all.

Jobs of up to a hundred copies mostly take a millisecond or less, and nearly all are proven optimal. With thousands of copies the default often runs out, typically within 0.1% of the bound. When the search runs out, the same sheet given on its side may get a slightly different count. On long, thin items the search can fall much further short, so for a free job `fit` also tries corner patterns.

A *corner pattern* is four plain grids, one in each corner inside the margins, upright and turned by turns as you go round. Any of them may be empty. **With the default budget or more, a free job that allows turning gets at least as many copies as its best corner pattern, if a plain grid would hold at most 5,000 squares of the item's longer side.** Those squares keep the job's margins and gaps, and it doesn't matter how many copies of the item fit. For 1350 by 1 in 2601 by 2601, which holds one square, that's all 5,004, where the search alone finds 3,852.

This work isn't charged to the budget. It's only done if the search falls short of the bound or needs more than the default budget, and takes under a second on any job: microseconds for a few squares, and up to about 0.2 s for 5,000 in one row. With a smaller budget or more squares it's left out, so look at `shortfall()` when `ran_out` is true.

**Where that promise holds and a corner pattern meets the upper bound, any larger budget gives the same pattern as the default, in no more steps and in about the same time.** So 1300 by 2 in 2440 by 2440 takes a fraction of a second even with `budget: Int.max_value()`. On other jobs the search goes on until it meets the bound, finishes or runs out.

The upper bound, and the best split into two plain grids, are worked out even with a budget of 0. They take microseconds, or about 10 ms at the largest sizes. Nor is the budget charged for turning what the search found into a pattern, so that's kept even if the budget runs out.

## What's proved
These are proved for every job and budget.

**The copies**
- Each copy has the item's size, is inside the margins, is turned only if that's allowed, and keeps the gaps from every other.
- `copies()` and `copy_at` give the same copies, and there are as many as `count()` says.
- Each mirror image has the reflection of every copy and no others, and keeps the same margins and gaps. `mirror_images()` has them in the order above.

**The count**
- It's at least that of a plain grid in each allowed orientation, and of any two such grids side by side or one below the other.
- No corner pattern has more copies, if the job is free and allows turning, the budget is at least the default and a plain grid holds at most 5,000 squares of the item's longer side.
- If a plain grid holds as many copies, the pattern is a plain grid. It's the upright one if that holds as many.
- No arrangement of untilted copies at whole-number positions has more than `upper_bound`, even one that the search never tries.
- `is_optimal()` is true exactly when the count equals the bound. `shortfall()` is their difference, and is never negative.

**Centering**
- It moves every copy the same distance the same way. None is added, lost or turned, and they keep their order, margins and gaps.
- No other whole-number move inside the margins brings the outline nearer to the middle of the sheet, across or down. An odd unit of space goes to the right, or below.
- Centering a centered pattern changes nothing.

**Cutting**
- `cuts()` gives a list exactly when the pattern can be guillotined, meaning that any two or more of its copies, taken on their own, are divided by a lane.
- If the cuts are made in order, each runs right across one piece, none passes through a copy, and every copy ends up as a piece of exactly its size. The list is sorted as above, and has no cut twice.
- A guillotine or two-stage job's pattern always has a list of cuts, and so does each mirror image. A centered pattern has one exactly if the original does.

**The budget**
- `steps` is never more than the budget. The search has one allowance for the whole call, and pays from it before it tries a split or a pinwheel. That the search does no more work than your budget is only partly proved, as the next section says.
- Where corner patterns are promised and one meets the bound, the answer is optimal and `steps` is at most the default budget, however large yours is.
- A two-stage job takes no steps, and never runs out.

**No crashes**
- `fit` and the methods of its answer and patterns always end, and never panic. That leaves out running out of memory, as `copies()` and `cuts()` can on a huge pattern. It also leaves out your own mistakes: a length or a budget that's out of range, or a block, a column or a row that isn't in the pattern.

A program that imports the package can't build on that last proof. `stet add` reports loops that may not terminate, and your own `must not panic` or `must terminate` won't accept calls to the package. `must only panic explicitly` will. Many of the package's indexes and sums are also still checked at run time.

## What's only tested
**How good the pattern is.** The proofs would allow a search that never improved on the two grids and the corner patterns. So unless `is_optimal()` is true, every promise that a pattern is the best of its kind rests on these tests:
- If a free job doesn't run out, no mix of splits and pinwheels has more copies. Well-known pallets get their well-known counts.
- If a guillotine job doesn't run out, no pattern that can be guillotined has more copies. It takes more than two stages only if that beats every two-stage pattern.
- No two-stage pattern has more copies than a two-stage job's.
- `ran_out` says whether the budget cut the search short.
- A larger budget never gives fewer copies, and a budget above the default is really used.
- Where corner patterns are promised and one meets the bound, a larger budget gives the default's own pattern, in no more steps than the default took.
- The bound is tight for nearly all small jobs, and never looser than the area.

**Stages and layout**
- A two-stage job's cuts take two stages at most, centered or not.
- The list has just the cuts that are described under "Cutting", each in its stage, and starts the better way.
- A plain grid starts at the top left margins.
- Centering keeps each block's columns and rows, and the order of the blocks.
- A program that imports the package can't pair a block with another job, as that doesn't compile.

**Work, time and memory**
- `steps` is all that the search was charged. Setting up the search, and working out bounds for parts of the sheet, are charged too. (The proof of the other charges only covers loops that call `count_try`, so a new loop has to call it.)
- The search stops soon after its count meets the bound.
- A small job that the search solves doesn't wait for the corner patterns, whatever its budget.
- A call allocates at most 1.25 bytes for each step, and a few KB more, on jobs of each shape with budgets of up to a few million.
- The largest jobs finish in time with the default budget, all three ways, including the work that isn't charged. Centering them takes under a second, and so do trying the corner patterns and listing the cuts for 100,000 copies. The figures for time and memory under "The budget" were measured by hand.

## How it works
A copy and its gaps make a tile (src/tiles.stet). The search cuts only at positions that sums of the tiles' sides can reach (src/axis.stet), and fills a table with the best split or five-block pinwheel for each size of piece (src/search.stet). For a guillotine it leaves out the pinwheels, and for two stages it only needs the best two grids (src/two_grids.stet). The cuts come from sorting each piece's copies and looking for lanes between them (src/cuts.stet). The best corner pattern comes from trying each length for its four grids, and working out their thickness (src/corners.stet). It's only worked out when the search ends short of the bound, or is about to go past the default budget (src/fallback.stet, src/budget.stet). The bound rescales the item to remove slack (src/bound.stet), and then counts marked diagonals (src/stripes.stet). The rules that the proofs refer to are in src/rules/, and the longer proofs are in src/proofs/.
