# Notes

## Open questions about the spec

- **Can too few finds be an oddity?** The spec is about finds in the wrong place, so an entry's
  rarity is the share of trials that put *at least* as many there. A shortfall shows in the table,
  but is never flagged.
- **Is a catalog entry a row or a total?** Rows with the same interval, kind and size are added up
  and judged together. Otherwise, splitting a bag in two would make its finds look less odd.
- **Must a step be a whole century?** It's taken as the longest step. Whole centuries would let a
  plow that stopped in 1240 move a sherd that was dropped in 1260.

## Rules that must always hold

1. Every object is buried, on the surface or eroded away. None is lost or counted twice.
2. No object exists before its period begins.
3. Plowing moves only objects within its depth, and never takes one below that depth.
4. A catalog entry is flagged only when it's rarer in the trials than my threshold.
5. A find is bagged with the interval that holds its depth, and with no other.
6. The same files, seed and options give me the same report.
