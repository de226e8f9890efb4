# Notes

## Rules that must always hold

1. Every object that a trial drops is counted once, as buried, on the surface or eroded away.
2. Each occupation drops its objects in its own years, however its kind is spelled, so no object
   exists before its period begins.
3. Plowing moves only objects within its depth, and never takes one below that depth.
4. A catalog entry is flagged only when it's rarer in the trials than the user's threshold.
5. A find is bagged with the interval that holds its depth, and with no other.
6. The same files, seed and options give the same report.
7. Apart from chance, each mean is within 1% of the number dropped of what README.md's rule for the
   ground gives. A line that does nothing to a kind, such as another kind's occupation or a deposit
   of 0 cm, doesn't change the odds of where that kind ends up by more than 1%.
8. Nothing is eroded away in years when deposit keeps up with erosion.
9. With no trampling, burrowing, plowing or erosion, a find dropped while a deposit builds up lies
   within that deposit, never under it. An interval that only touches the deposit's top or bottom
   is never that find's own layer.
10. Quotes, such as ditto marks, never make a whole catalog row go uncounted in a report.
11. A site file means the same whichever of the three line endings it uses.
12. No object is ever below the bedrock.
13. No trial bags more of a matched kind than the catalog has, and it bags fewer only after dropping
    100 for each find.
14. Only the catalog's totals affect the trials, never which intervals its finds are in.
15. Trampling never takes an object deeper than its line says.

## Other rules

### The site file

- A span stops as its second year begins, so a single year is `1348 to 1349`. There's no year 0.
  `AD`, `CE` and `BCE` are understood too.
- To keep sums from overflowing, years go up to ten million either way, lengths to a kilometer,
  rates to a million, and counts to a billion.
- A burrowing, trampling or erosion line is refused if it has a size that no occupation has.
- A refusal of such a line spells a size as the first of them to name it does, in small letters.

### The catalog

- Rows with the same interval, kind and size are added up and judged together.
- Cells may be parted by commas, semicolons, tabs or bars. Other columns may share a name, but a
  catalog that repeats one of the four that it needs is refused.
- A ditto mark is called one even if no later quote closes its cell, or a lone CR ends its line.
- Quotes that may hide a row are reported only if the catalog has no mistake that stops it being
  read. A kind and size that needs a row and has none is reported last, and only the first of them.

### Names

- A no-break space, or any other of Unicode's spaces, is read as an ordinary one in both files.
- A Greek letter's accents include its breathing and diaeresis, but an iota under it is read as one
  after it, as in capitals. The zero-width spaces are U+200B, U+2060 and U+FEFF.
- A size is all digits only if they're from 0 to 9.

### The trials

- The plow passes as each plowed year begins and ends, and doesn't wait for a pass to turn in a new
  object. Of several plows, the deepest counts.
- Just as a year begins, a fall comes first, then that moment's plowing, then a rise, and then
  anything that's dropped in the new year.
- Burrowing can move an object out of its band, but not above the surface.
- The ground that's compared with the bedrock is the rounded one, from before the first event on. A
  plow has to fit at each of its passes, so also as its last year ends.
- Depths are whole millimeters. An object at depth 0 is on the surface, and is bagged with an
  interval that starts at 0.
- The dig recovers everything in its intervals, so an occupation's count should leave out what the
  excavators would have overlooked.
- A trial that bags a matched kind's last find with its last allowed drop hasn't given up.
- Every trial's counts are kept in memory, so trials stop at ten million, which is enough for the
  finest threshold.

### The report

- Too few finds are never flagged. A shortfall only shows in the table.
- An occupation of 0 objects has no layer, and if a kind has no others, the report says that none
  was dropped.
- Percentages are rounded down to four decimals.
