# Reviews

## 2027-01-08, after trampling was added

Two bugs were found. Neither is in the odds.

### What was tried

- 2,500 random sites that mix every kind of line, counted and matched, against a separate simulator
  written from README.md and NOTES.md. Every own layer agreed, and the odds differed only by chance.
  The eight widest gaps (up to 1.3%) fell below 0.2% with a million objects each.
- Catalogs with 16 forms of ditto mark, stray quotes, lone CRs, a byte-order mark, UTF-16 or no
  rows. Files that were doubled, cut short, swapped, linked or piped, and a full disk.
- Odd numbers, names and options, the edges of trampling, one core against four, and long histories.
- Three slips, planted in a scratch copy, to see where the proofs stop.

### Bugs

**1. Ditto marks can still make a row go uncounted, with no warning.** The site:

    occupation 100 to 200 100 small pots
    deposit 100 to 200 10 cm
    interval 0 to 10 cm A
    interval 10 to 20 cm B

The catalog, typed by hand, with a ditto mark for each word of the note:

    interval,kind,size,count,notes
    A,pots,small,50,burnt rim sherds
    A,pots,small,50,"""
    B,pots,small,7,"""

- Right: refuse the catalog, or count all three rows and flag the 7 in B. Rule 12 in NOTES.md says
  that ditto marks alone never make a row go uncounted. With one mark in each row it's refused, and
  with two or four the 7 are FLAGGED.
- Seen: it exits with 0, shows 0 in B, gives no caution, and says "No find lies outside its own
  layer, and no entry is flagged." Five marks do the same.

**2. An old deposit that no find ever meets turns a second into minutes.** The site:

    deposit 2000000 BC to 10000 BC 300 cm
    occupation 1200 to 1400 20000 small pots
    deposit 1200 to 1400 20 cm
    interval 0 to 20 cm A

The catalog has the one row `A,pots,small,20000`, and the options are the defaults.

- Right: about as fast as without the first line, which takes 0.7 s on four cores. That line is the
  natural gravel under a medieval site, and it ends long before the first object exists.
- Seen: 334 s, for a report that's the same byte for byte. With worms added and a gravel of
  `450000 BC to 400000 BC`, 8 s became 50 s. The first line takes the example from 1.6 s to 12 s.

### For the owner to decide

README.md or NOTES.md names each of these, but each could hurt a user. All were tried.

- **A stray quote before text loses rows.** If one row's note is `"rim` and a later one's is
  `about 2"`, the rows after the first, up to and including that one, aren't counted. Eight finds
  that would be flagged vanished, with no caution.
- **A comment that starts with a digit makes another kind.** Add
  `occupation 1 to 100 30 small pots #2nd phase` to the first site above, and 30 ordinary pots in B
  are FLAGGED at 0%. The only signs are an extra table and cautions about the totals. `pots# guess`
  does the same. So does a pasted soft hyphen or zero-width space, which isn't documented, and then
  the two tables' titles look alike.
- **Trampling piles finds on shallow rock** (the open question in NOTES.md). With
  `trampling small 0 to 4 cm` and `bedrock 2 cm`, half of them lie on the rock. So 50 finds in each
  centimeter get the upper 50 FLAGGED, beside a mean of 25, and nothing points to the rock.
- **The slightest erosion takes every find on the surface.** After 100 pots are dropped on still
  ground, `erosion 200 to 1200 0.1 cm` takes them all, and a single survivor is FLAGGED at 0%.
- **Old sites are slow.** 5,000 flints of 400,000 BC, under 5 m of slow deposit with shallow
  burrowers, take 312 s. Cutting that history short once they're out of reach gives the same means
  in 19 s.

### A gap in the checks

Nothing checks that each of a counted kind's occupations drops its objects in its own years. A copy
that dropped them all in the first occupation's years passed every proof, test and script, though it
flagged 50 ordinary finds. The program as it's committed gets this right.
