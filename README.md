# sheetfit
This package fits as many copies of one rectangle as it can into a larger one, such as labels on a sheet or cartons on a pallet. A plain grid often loses several copies, so it mixes upright and turned ones. It tells you where each copy goes, and gives an upper bound, so you know how many it could have missed. It can also mirror a pattern, center it, and list the cuts for a guillotine.

To use it, run `stet add PATH/TO/THIS/FOLDER local/sheetfit` in your project. Put this program in src/main.stet, and run it with `stet run`.

```stet
import local/sheetfit { Dimensions, Gaps, Job, Margins, fit }

fn main() {
  // Labels of 44 by 27 mm on an A4 sheet, where a plain grid holds 36.
  answer = fit(Job {
    sheet: Dimensions { width: 210, height: 297 },
    item: Dimensions { width: 44, height: 27 },
    margins: Margins.all(5),
    gaps: Gaps.both(2),
  })

  Console.print("{answer.pattern.count()} labels, and no more than {answer.upper_bound} can fit")
  for label in answer.pattern.copies() {
    Console.print("{label.width} by {label.height} at ({label.x}, {label.y})")
  }
}
```

It prints `41 labels, and no more than 41 can fit`, and then where each one goes. To draw that sheet and its mirror images, run `stet build demo/main.stet -o tmp/demo && tmp/demo > tmp/labels.svg` in this folder.

## What's proved
These hold for every job and budget. The later sections explain their terms.
- **The copies are valid.** Each has the item's size, is inside the margins, is turned only if that's allowed, and keeps the gaps from every other. `copies()` and `copy_at` give the same ones, and `count()` is their number.
- **Simple patterns never do better.** The count is at least that of any allowed plain grid, and of any two side by side or one below the other. A plain grid wins a tie, and the upright one comes first. Where [corner patterns](#corner-patterns) are promised, none has more copies.
- **The bound is true.** No arrangement of untilted copies at whole-number positions has more than `upper_bound`. `shortfall()` is the bound minus the count, and `is_optimal()` is true exactly when that's 0.
- **Mirror images are exact.** Each has the reflection of every copy and no others, and keeps the margins and gaps. `mirror_images()` has them in its stated order.
- **Centering is exact.** Every copy moves the same distance the same way, and they keep their order, margins and gaps. None is added, lost or turned. No other whole-number move inside the margins is nearer to the middle, across or down, and an odd unit goes to the right or below. Centering again changes nothing.
- **The cuts work.** There's a list exactly when the pattern can be guillotined. That's always so for a guillotine or two-stage job and its mirror images, and centering doesn't change it. Made in order, each cut runs right across one piece, none passes through a copy, and every copy ends up at exactly its size. The list is sorted, and has no cut twice.
- **`steps` stays within the budget.** The search has one allowance for the whole call, and pays before it tries a split or a pinwheel. A two-stage job takes no steps, and never runs out. Where corner patterns are promised and one meets the bound, the answer is optimal and `steps` is at most the default budget.
- **Every call ends, and none panics.** That leaves out running out of memory, as `copies()` and `cuts()` can on a huge pattern, and passing a length, a budget, a block, a column or a row that's out of range.

Your own proofs can't build on that last one. `stet add` reports loops that may not terminate, and your `must not panic` or `must terminate` won't accept calls to the package, though `must only panic explicitly` will. Many of its indexes and sums are also still checked at run time.

## What's only tested
- **The pattern is the best of its kind.** The proofs would allow a search that never improved on the simple patterns, so this rests on tests unless `is_optimal()` is true. It covers what [Cutting](#cutting) says of the best pattern for each kind of job, and the well-known counts for well-known pallets.
- **The bound is tight** for nearly all small jobs, and never looser than the area.
- **More budget helps.** It never gives fewer copies, a budget above the default is really used, and `ran_out` says whether the search was cut short. Where corner patterns are promised and one meets the bound, a larger budget gives the default's own pattern in no more steps.
- **The search does no more work than your budget.** This is only partly proved. Tests check that setting up and working out bounds for parts of the sheet are charged too, and that `steps` is all that was charged. The search stops soon after it meets the bound, and a small job that it solves doesn't wait for the corner patterns.
- **The stages are as described.** The list has just the cuts under [The list of cuts](#the-list-of-cuts), each in its stage, and starts the better way. A two-stage job takes two stages at most, centered or not. A guillotine job takes more only if that gives more copies.
- **The blocks are as described.** A plain grid starts at the top left margins, and centering keeps the blocks' order, columns and rows. A program that pairs a block with another job doesn't compile.
- **Time and memory are limited.** A call allocates at most 1.25 bytes a step and a few KB more, on jobs of each shape with budgets of up to a few million. The largest jobs finish in time with the default budget, however they're cut, uncharged work included. Centering them, trying the corner patterns and listing the cuts for 100,000 copies each take under a second. The other figures for time and memory below were measured by hand.

## The job
Lengths are whole numbers up to 1,000,000,000, all in one unit. For fractions, pick a smaller unit. A length that's out of range panics, so check outside input with `Side.of(n)`, or with `Length.of(n)` for a margin or a gap, which may be 0.

| Field of `Job` | Meaning | Default |
|-|-|-|
| `sheet`, `item` | Each one's `width` and `height` | |
| `margins` | Empty strips at the `left`, `right`, `top` and `bottom` | 0 |
| `gaps` | The least `horizontal` space between copies side by side, and `vertical` space between one and another below it | 0 |
| `may_turn` | Whether a copy may be turned by a right angle | `true` |
| `cutting` | How the sheet will be [cut](#cutting): `:free`, `:guillotine` or `:two_stages` | `:free` |

## The answer
| | |
|-|-|
| `answer.pattern` | The best pattern that was found |
| `answer.mirror_images()` | That pattern mirrored left to right, top to bottom, and both ways. It's mirrored inside the margins, which stay where they are |
| `answer.upper_bound` | A count that no arrangement can exceed, unless it tilts copies |
| `answer.shortfall()` | The most copies that could have been missed, which is never negative |
| `answer.is_optimal()` | Whether the count equals the bound |
| `answer.steps`, `answer.ran_out` | How much budget was used, and whether more might find more copies |
| `pattern.count()` | The number of copies |
| `pattern.copies()` | Each copy's `x`, `y`, `width`, `height` and `is_turned`. x and y are from the sheet's top left corner to the copy's |
| `pattern.blocks` | The same copies as plain grids, each with its `columns` and `rows`, for when there are too many to list |
| `pattern.copy_at(block, column, row)` | One copy. `block` is an index into `pattern.blocks`, and all three count from 0. One that's out of range panics |
| `pattern.mirrored(:left_right)` | One mirror image. The others are `:top_bottom` and `:both` |
| `pattern.centered()` | The same copies, [moved to the middle](#centering) of the sheet |
| `pattern.cuts()` | Each [cut](#the-list-of-cuts)'s `stage`, `direction`, `position`, `start` and `end`, or none if a guillotine can't cut the pattern |

The search combines straight *splits* with *pinwheels*, which are four blocks wound around a fifth. A pattern that isn't called optimal may still be the best there is, but a few sheets have a better arrangement than those can make. For 7 by 3 in 43 by 26 it finds 52 copies, and its bound of 53 can be reached.

Copies are never tilted, and the bound doesn't cover tilted ones. Four squares of 100 are optimal on a square sheet of 271, though five fit if one is tilted.

## Centering
Patterns are pushed to the top left. To put one in the middle of the sheet, call `centered()` on it. That takes no steps, and is quick however many copies there are.

```stet
import local/sheetfit { Dimensions, Job, fit }

fn main() {
  answer = fit(Job {
    sheet: Dimensions { width: 1200, height: 800 },
    item: Dimensions { width: 350, height: 250 },
    may_turn: false,
  })

  load = answer.pattern.centered()
  first = load.copy_at(0, 0, 0)
  Console.print("{load.count()} cartons, and the first is at ({first.x}, {first.y})")
}
```

This prints `9 cartons, and the first is at (75, 25)`.
- The copies move as a whole, until their *outline*, the smallest rectangle around them all, is as far from each edge of the sheet as from the opposite one.
- If uneven margins are in the way, the outline stops at the margin, short of the middle. Across and down are settled separately.
- The result is a pattern like any other, with the same job. An empty pattern stays empty.
- With uneven margins or an odd unit of space, a centered pattern's mirror image can be off center. So mirror first, as in `pattern.mirrored(:left_right).centered()`.

## Cutting
A guillotine, like a panel saw, only cuts right across a piece. A *lane* is an empty strip that runs straight across a piece, with copies on both sides, and is at least as wide as the gap. A pattern can be guillotined if lanes divide it, piece by piece, down to single copies. Put another way, any two or more of its copies, taken on their own, are divided by a lane.

| `cutting` | The pattern | No pattern has more copies | The A4 labels |
|-|-|-|-|
| `:free` | May be any shape, so it may have no list of cuts | Among splits and pinwheels, if `ran_out` is false | 41 |
| `:guillotine` | Can be guillotined | Among those that can be guillotined, if `ran_out` is false | 40 |
| `:two_stages` | Is cut into strips, which are then crosscut, with nothing left to trim | Among two-stage patterns, with any budget and at any size | 39 |

The upper bound is the same all three ways, and covers every arrangement. So the best guillotine pattern may not be called optimal. **To tell that it's the best, look at `ran_out`.**

```stet
import local/sheetfit { Dimensions, Job, fit }

fn main() {
  answer = fit(Job {
    sheet: Dimensions { width: 5, height: 5 },
    item: Dimensions { width: 3, height: 2 },
    cutting: :guillotine,
  })

  verdict = if answer.ran_out { "more may fit" } else { "the best for a guillotine" }
  Console.print("{answer.pattern.count()} copies, {verdict}")
  cuts = answer.pattern.cuts() else panic("a guillotine job always has its cuts")
  for cut in cuts {
    Console.print("stage {cut.stage}: {cut.direction} at {cut.position}, {cut.start} to {cut.end}")
  }
}
```
```text
3 copies, the best for a guillotine
stage 1: vertical at 3, 0 to 5
stage 2: horizontal at 2, 0 to 3
stage 2: horizontal at 3, 3 to 5
stage 2: horizontal at 4, 0 to 3
```

### The list of cuts
Any pattern that can be guillotined gives its cuts, whatever its job, and an empty one gives an empty list. That takes no steps, but needs memory for every copy. 100,000 copies take about 30 ms.
- Cutting starts from the whole sheet, margins included. It goes in stages from 1, vertical and horizontal by turns, until each copy is a piece of exactly its own size.
- In a stage, each piece that holds a copy is cut along both sides of every lane that runs that way, and along the outer edges of its outermost copies. Every cut touches a copy, has no width, and runs right across its piece.
- The first stage goes whichever way takes fewer stages, then fewer cuts, and then vertically.
- A vertical cut is at x = `position`, from y = `start` to y = `end`, and a horizontal one is the other way round. All are measured from the sheet's top left corner.
- The list is sorted by stage, then position, then start, so cuts that can be made in one stroke come together.

## The budget
`fit(job, budget: 1_000_000)` limits the search to that many steps, and the same call always gives the same answer. The search goes on until it meets the bound, finishes or runs out.

A step takes a nanosecond or two, and pays for about one byte of memory. So the default of 200,000,000 takes up to 200 MB, and about half a second if it's all used, or nearer a second on the worst jobs. Nothing else limits memory, so a huge budget on a large sheet can use it all.

Jobs of up to a hundred copies mostly take a millisecond or less, and nearly all are proven optimal. With thousands of copies the default often runs out, typically within 0.1% of the bound, so look at `shortfall()` when `ran_out` is true. The same sheet given on its side may then get a slightly different count.

The upper bound and the best split into two plain grids are worked out even with a budget of 0. They take microseconds, or about 10 ms at the largest sizes. Turning what the search found into a pattern takes no steps either, so that's kept even if the budget runs out.

## Corner patterns
On long, thin items the search can fall far short, so `fit` also tries corner patterns. A *corner pattern* is four plain grids, one in each corner inside the margins, upright and turned by turns as you go round. Any of them may be empty. For 1350 by 1 in 2601 by 2601, one holds 5,004 copies, where the search alone finds 3,852.

You're promised at least as many copies as the best corner pattern if all of these hold. Otherwise they aren't tried.
- The job is free, and allows turning.
- The budget is the default or more.
- A plain grid would hold at most 5,000 squares of the item's longer side, with the job's margins and gaps. It doesn't matter how many copies of the item fit.

They're only tried if the search falls short of the bound, or needs more than the default budget. That takes no steps, and under a second on any job: microseconds for a few squares, and about 0.2 s for 5,000 in one row.

If one meets the upper bound, any larger budget gives the same pattern as the default, in no more steps and about the same time. So 1300 by 2 in 2440 by 2440 takes a fraction of a second even with `budget: Int.max_value()`.

## How it works
`fit` works out the bound, and then keeps the best of a plain grid, two grids, the search and the corner patterns. To read the code, start at `solve` in src/answer.stet.

| In src/ | What's there |
|-|-|
| job.stet, results.stet, answer.stet | What a caller asks for, and what comes back |
| rules/ | The rules in NOTES.md, in the words that the claims use |
| tiles.stet | A job restated without margins or gaps, where a copy and its gaps make a tile |
| bound.stet, stripes.stet | The bound, which rescales the item to remove slack and then counts marked diagonals |
| two_grids.stet, mix.stet | The best single split, which is all that two stages need |
| axis.stet, search.stet, division.stet | The search. It splits only where sums of the tiles' sides can reach, and fills a table with the best split or pinwheel for each size of piece. For a guillotine it leaves out the pinwheels |
| budget.stet | The count of the search's steps. Its proof only covers loops that call `count_try`, so a new loop has to call it |
| corner_rule.stet, corners.stet | When corner patterns are tried, and how the best is found |
| pattern.stet, pattern/ | Filling, listing, mirroring and centering a pattern, each with its proofs |
| cuts.stet | The cuts, which come from sorting each piece's copies and looking for lanes |
| proofs/ | The longer proofs for the other modules |
