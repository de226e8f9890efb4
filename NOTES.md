# Notes

## Open questions about the spec

- **Can too few finds be an oddity?** The spec is about finds in the wrong place, so an entry's
  rarity is the share of trials that put *at least* as many there. A shortfall shows in the table,
  but is never flagged.
- **Is a catalog entry a row or a total?** Rows with the same interval, kind and size are added up
  and judged together. Otherwise, splitting a bag in two would make its finds look less odd.
- **Must a step be a whole century?** It's taken as the longest step. Whole centuries would let a
  plow that stopped in 1240 move a sherd that was dropped in 1260.

## Rules that must always hold

1. Every object is buried, on the surface or eroded away. None is lost or counted twice.
2. No object exists before its period begins.
3. Plowing moves only objects within its depth, and never takes one below that depth.
4. A catalog entry is flagged only when it's rarer in the trials than my threshold.
5. A find is bagged with the interval that holds its depth, and with no other.
6. The same files, seed and options give me the same report.

## Other rules

- A step ends wherever an event starts or ends. It's also cut to ten years under the plow, and to
  about a centimeter of deposit or erosion, but never to less than a year.
- A span stops as its second year begins, so a single year is `1348 to 1349`. There's no year 0.
  `AD`, `CE` and `BCE` are understood too.
- Depths are whole millimeters. An object at depth 0 is on the surface, and is bagged with an
  interval that starts at 0. One that lies exactly on a boundary goes with the deeper interval.
- The dig recovers everything in its intervals, so an occupation's count should leave out what the
  excavators would have overlooked.
- Deposit and erosion in the same years offset each other. Of several plows, the deepest counts. A
  size is left behind only while every erosion in those years leaves it.
- Burrowing can move an object out of its band, but not above the surface. There's no bedrock.
- An interval that overlaps any part of a kind's unmixed layer counts as its own layer.
- A catalog row with an unknown interval, kind or size is refused, and so is a burrowing or erosion
  line with a size that no occupation has.
- A # starts a comment only at the start of a line or as a word by itself, so `Spit #3` is a name.
- Percentages are rounded down to four decimals.
- To keep sums from overflowing, years go up to ten million either way, lengths to a kilometer,
  rates to a million, and counts to a billion.
- Every trial's counts are kept in memory, so trials stop at ten million, which is enough for the
  finest threshold.
