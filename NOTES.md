# Notes

## Open questions about the spec

- Should ditto marks in several columns be refused as they are now? With `""",""","""` ending two
  rows, the cell that spans lines holds too few separators to be refused by itself, but a whole row
  is lost (rule 12). So a row that spans lines is refused too if its quoted cells together hold a
  whole row's separators, and an interval's name and a kind. The ticket left such cells unchanged.

## Rules that must always hold

1. Every object that a trial drops is counted once, as buried, on the surface or eroded away.
2. No object exists before its period begins.
3. Plowing moves only objects within its depth, and never takes one below that depth.
4. A catalog entry is flagged only when it's rarer in the trials than my threshold.
5. A find is bagged with the interval that holds its depth, and with no other.
6. The same files, seed and options give me the same report.
7. A line that does nothing to a kind, such as another kind's occupation or a deposit of 0 cm,
   doesn't change the odds of where that kind ends up by more than 1%.
8. Nothing is eroded away in years when deposit keeps up with erosion.
9. Apart from chance, each mean is within 1% of the number dropped of what README.md's rule for the
   ground gives.
10. With no trampling, burrowing, plowing or erosion, a find dropped while a deposit builds up lies
    within that deposit, never under it.
11. An interval that only touches a layer's top or bottom isn't the own layer of finds dropped as it
    built up.
12. Quotes, such as ditto marks, never make a whole catalog row go uncounted in a report.
13. A site file means the same whichever of the three line endings it uses.
14. No object is ever below the bedrock.
15. No trial bags more of a matched kind than the catalog has, and it bags fewer only after dropping
    100 for each find.
16. Only the catalog's totals affect the trials, never which intervals its finds are in.
17. Trampling never takes an object deeper than its line says.
18. Each occupation drops its objects in its own years, however its kind is spelled.
19. A site with no plowing gives the same report as in earlier versions, unless they misread it.

## Other rules

- Too few finds are never flagged. A shortfall only shows in the table.
- Case doesn't tell kinds apart, so `Fabric a` and `Fabric A` are one.
- A Greek letter's accents include its breathing and diaeresis, but an iota under it is read as one
  after it, as in capitals. The zero-width spaces are U+200B, U+2060 and U+FEFF.
- Catalog rows with the same interval, kind and size are added up and judged together.
- A step is at most a century, and may be as short as it needs to be.
- The plow passes as each plowed year begins and ends. It turns in a new object at once, after any
  trampling, if that leaves it within the plow's depth.
- Just as a year begins, a fall comes first, then that moment's plowing, then a rise, and then
  anything that's dropped in the new year.
- A span stops as its second year begins, so a single year is `1348 to 1349`. There's no year 0.
  `AD`, `CE` and `BCE` are understood too.
- Depths are whole millimeters. An object at depth 0 is on the surface, and is bagged with an
  interval that starts at 0. One that lies exactly where two intervals meet goes with the deeper.
- The dig recovers everything in its intervals, so an occupation's count should leave out what the
  excavators would have overlooked.
- Deposit and erosion in the same years offset each other. Of several plows, the deepest counts.
- Burrowing can move an object out of its band, but not above the surface.
- The ground that's compared with the bedrock is the rounded one, from before the first event on. A
  plow has to fit at each of its passes, so also as its last year ends.
- An interval that overlaps any part of a kind's unmixed layer counts as its own layer. An
  occupation of 0 objects has no layer, and if a kind has no others, the report says that none was
  dropped.
- A trial that bags a matched kind's last find with its last allowed drop hasn't given up.
- A matched kind with several own layers is cautioned only if none of them was dug.
- A share is one word, as in `75%`. In `75 %`, 75 is a count and `%` is a size, which then needs a
  catalog row. A size is all digits only if they're from 0 to 9.
- A catalog row with an unknown interval, kind or size is refused, and so is a burrowing, trampling
  or erosion line with a size that no occupation has.
- A catalog's cells may be parted by commas, semicolons, tabs or bars. Other columns may share a
  name, but a catalog that repeats one of the four that it needs is refused.
- A ditto mark is called one even if no later quote closes its cell, or a lone CR ends its line.
- Quotes that may hide a row are reported only if the catalog has no mistake that stops it being
  read. A kind and size that needs a row and has none is reported last, and only the first of them.
- A no-break space, or any other of Unicode's spaces, is read as an ordinary one in both files.
- Percentages are rounded down to four decimals.
- To keep sums from overflowing, years go up to ten million either way, lengths to a kilometer,
  rates to a million, and counts to a billion.
- Every trial's counts are kept in memory, so trials stop at ten million, which is enough for the
  finest threshold.
