# Reviews

Bugs 1 to 4 below have since been mended, and the gap in the checks is closed. So are stray quotes,
comments that start with a digit, counts such as `1 000`, and pasted characters in a name. The owner
has settled that trampling stops on the rock. The other questions for the owner still stand.

## 2027-01-08, after trampling was added

Two bugs were found. Neither is in the odds.

### What was tried

- 2,500 random sites that mix every kind of line, counted and matched, against a separate simulator
  written from README.md and NOTES.md. Every own layer agreed, and the odds differed only by chance.
  The eight widest gaps (up to 1.3%) fell below 0.2% with a million objects each.
- Catalogs with 16 forms of ditto mark, stray quotes, lone CRs, a byte-order mark, UTF-16 or no
  rows. Files that were doubled, cut short, swapped, linked or piped, and a full disk.
- Odd numbers, names and options, the edges of trampling, one core against four, and long histories.
- Three slips, planted in a scratch copy, to see where the proofs stop.

### Bugs

**1. Ditto marks can still make a row go uncounted, with no warning.** The site:

    occupation 100 to 200 100 small pots
    deposit 100 to 200 10 cm
    interval 0 to 10 cm A
    interval 10 to 20 cm B

The catalog, typed by hand, with a ditto mark for each word of the note:

    interval,kind,size,count,notes
    A,pots,small,50,burnt rim sherds
    A,pots,small,50,"""
    B,pots,small,7,"""

- Right: refuse the catalog, or count all three rows and flag the 7 in B. Rule 12 in NOTES.md says
  that ditto marks alone never make a row go uncounted. With one mark in each row it's refused, and
  with two or four the 7 are FLAGGED.
- Seen: it exits with 0, shows 0 in B, gives no caution, and says "No find lies outside its own
  layer, and no entry is flagged." Five marks do the same.

**2. An old deposit that no find ever meets turns a second into minutes.** The site:

    deposit 2000000 BC to 10000 BC 300 cm
    occupation 1200 to 1400 20000 small pots
    deposit 1200 to 1400 20 cm
    interval 0 to 20 cm A

The catalog has the one row `A,pots,small,20000`, and the options are the defaults.

- Right: about as fast as without the first line, which takes 0.7 s on four cores. That line is the
  natural gravel under a medieval site, and it ends long before the first object exists.
- Seen: 334 s, for a report that's the same byte for byte. With worms added and a gravel of
  `450000 BC to 400000 BC`, 8 s became 50 s. The first line takes the example from 1.6 s to 12 s.

### For the owner to decide

README.md or NOTES.md names each of these, but each could hurt a user. All were tried.

- **A stray quote before text loses rows.** If one row's note is `"rim` and a later one's is
  `about 2"`, the rows after the first, up to and including that one, aren't counted. Eight finds
  that would be flagged vanished, with no caution.
- **A comment that starts with a digit makes another kind.** Add
  `occupation 1 to 100 30 small pots #2nd phase` to the first site above, and 30 ordinary pots in B
  are FLAGGED at 0%. The only signs are an extra table and cautions about the totals. `pots# guess`
  does the same. So does a pasted soft hyphen or zero-width space, which isn't documented, and then
  the two tables' titles look alike.
- **Trampling piles finds on shallow rock** (the open question in NOTES.md). With
  `trampling small 0 to 4 cm` and `bedrock 2 cm`, half of them lie on the rock. So 50 finds in each
  centimeter get the upper 50 FLAGGED, beside a mean of 25, and nothing points to the rock.
- **The slightest erosion takes every find on the surface.** After 100 pots are dropped on still
  ground, `erosion 200 to 1200 0.1 cm` takes them all, and a single survivor is FLAGGED at 0%.
- **Old sites are slow.** 5,000 flints of 400,000 BC, under 5 m of slow deposit with shallow
  burrowers, take 312 s. Cutting that history short once they're out of reach gives the same means
  in 19 s.

### A gap in the checks

Nothing checks that each of a counted kind's occupations drops its objects in its own years. A copy
that dropped them all in the first occupation's years passed every proof, test and script, though it
flagged 50 ordinary finds. The program as it's committed gets this right.

## 2027-01-08, a second look at the same code

Two more bugs were found, and again neither is in the odds. The two above haven't been fixed.

### What was tried

- Rare outcomes, since a flag can turn on odds far below 1%. 1,500 random sites with deposit,
  erosion, trampling and bedrock were dug a millimeter at a time, and set against exact odds and own
  layers. 150 with plows and burrowers were set against exact odds, with five million objects each.
  No object was at an impossible depth, every own layer agreed, and the rest differed by chance.
- The report's other numbers against exact sums: `as many`, the 95% ranges, flags by chance, the
  caution about totals, and trials that give up. All agreed, and 400 neighboring seeds varied as
  independent runs should.
- Ten million trials of one kind (7 s, 1.4 GB), 6,000 kinds and sizes (14 to 29 s for one trial),
  and long plowing.
- Names in other alphabets, sizes such as `<2cm` and `¼"`, terminal escapes in a name, numbers with
  separators, inch marks before ditto marks, and Unicode's other line breaks.

### Bugs

**3. A rare burrower in a long-plowed field turns seconds into minutes.** The site:

    occupation 100 to 400 20000 small pots
    plowing 400 to 1974 20 cm
    burrowing 400 to 1974 all 0 to 50 cm 0.02 per century up 20 cm down 35 cm
    interval 0 to 20 cm A
    interval 20 to 60 cm B

The catalog has `A,pots,small,18000` and `B,pots,small,2000`, and the options are the defaults.

- Right: about half a minute. On four cores the site takes 20 s with just the plow, and 5 s with
  just the burrower. That's the example's mole, and it never moves most of these sherds. Plowing one
  year in each century gives both intervals' means to within 4 sherds, in 12 s.
- Seen: 334 s. With the burrower at `25 to 50 cm`, where it can't reach any sherd, it still takes
  336 s. README.md warns that plowed years are slow, but here the plowed years are the same, and a
  line that moves nothing makes the run 17 times as long.

**4. Capitals split a kind that has a Turkish name.** This is a small one. The site:

    occupation 100 to 200 100 small seramik
    occupation 1 to 100 30 small SERAMİK
    deposit 100 to 200 10 cm
    interval 0 to 10 cm A
    interval 10 to 20 cm B

The catalog has `A,seramik,small,100` and `B,seramik,small,30`.

- Right: one kind and no flag, as with `pots` and `POTS`. NOTES.md says that case doesn't tell kinds
  apart, and README.md that a name's case can differ in the catalog. Neither makes an exception.
- Seen: two tables, cautions about both totals, and the 30 in B FLAGGED at 0%. `Kırmızı` and
  `KIRMIZI` do the same, and so do the Greek `αμφορέας` and `ΑΜΦΟΡΕΑΣ`. Where only the catalog has
  the capitals, it's refused.

### For the owner to decide

Each of these follows README.md or NOTES.md, but could hurt a user. All were tried.

- **A small share silences the caution about an undug layer.** In the site below, with the one row
  `A,pots,small,5`, the 5 strays are ordinary at 30.7%, with no caution. The trials drop 86 pots to
  get them, and the dig misses 81. Without the `1%` line, the report warns that the layer wasn't dug.

      occupation 1200 to 1400 some small pots
      occupation 100 to 200 1% small pots
      deposit 100 to 400 30 cm
      deposit 400 to 1400 30 cm
      burrowing 100 to 1974 all 0 to 50 cm 0.05 per century up 20 cm down 35 cm
      interval 30 to 45 cm A
      interval 45 to 60 cm B

- **Long burrowing moves unmix an even spread.** A move that would pass the surface or the rock stops
  there. Spread 1,000 pots through 30 cm of soil on rock, and add
  `burrowing 200 to 1974 all 0 to 30 cm 1 per century up 20 cm down 20 cm`. Then 197 end on the very
  surface, and a catalog that's even over six spits has the middle four FLAGGED.
- **A plow that just reaches the rock never turns in what was dropped on it.** Drop 100 pots on bare
  rock, add 20 cm of soil, and plow all 20 cm for 974 years. All stay on the rock, and 50 in the top
  half of the plowsoil are FLAGGED at 0%.
- **A soft line break hides an event in a comment.** If U+2028, U+0085, a vertical tab or a form feed
  parts `# Hillwash` from the deposit after it, the deposit is lost with no warning. 100 ordinary
  finds were FLAGGED at 0%. Some editors show these as line breaks.
- **A count written `1 000` is one object, of size `000`.** If the kind has another occupation, the
  catalog is accepted, and the thousand finds are FLAGGED. The signs are an extra table and cautions
  about the totals. A curly apostrophe in one `potter’s waste` splits a kind in the same way.
