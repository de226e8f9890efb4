# drift

A late potsherd turns up in a much older layer. Does that need a special explanation, or could worms
and plows have put it there? `drift` is a command that helps curators decide.

You give it two files. The *site file* has a soil column's history of deposits, occupations,
trampling, burrowing, plowing and erosion, and the depth intervals that it was dug in. The *catalog*
says how many finds of each kind and size came from each interval. `drift` runs that history many
times, and each run is a *trial*. It digs each trial's column in the same intervals, and shows how
often mixing alone puts as many finds in an interval as the catalog has.

To build it and run the example, type this in the project's folder:

    stet build -o tmp/drift
    tmp/drift examples/mill-field.site examples/mill-field.csv

| Option | Default | What it does |
|-|-|-|
| `--threshold 1%` | 5% | Flag a count that's rarer than this in the trials. The % is required. |
| `--trials 10000` | 2000 | Run the history this many times. |
| `--seed 7` | 1 | The same seed gives the same report. |

It exits with 0 after a report, flags or not, with 2 for a mistake in an option or a file, and with
3 if the report couldn't be written.

## Reading the report

The report has a table for each kind and size. This is the example's last:

    Medieval pottery, large
    30 dropped. On average 29.9 buried, 0.1 on the surface, 0.0 eroded away. The dig misses 0.0.
    interval     cm  catalog   mean  95% range  as many
    Plowsoil   0-20       28  28.60      26-30   83.35%
    Spit 1    20-32        1   0.81        0-3   55.55%
    Spit 2    32-45        0   0.51        0-2
    Spit 3    45-60        0   0.07        0-1
    Spit 4    60-75        0   0.01          0
    Spit 5    75-90        1   0.00          0    0.05%  FLAGGED

Each row is an *entry*. It sets the catalog's count beside the trials' mean, and the range that
holds 95% of them. `as many` is the share of trials that put at least the cataloged count in that
interval. If that's below the threshold, the entry is flagged, as the one sherd in Spit 5 is.

A find's *own layer* is where objects of its kind and size would lie if nothing had mixed them, so
that only deposit and erosion had changed their depth. A kind has one such layer for each occupation
that drops any of it. An interval that overlaps any part of one counts as its own layer.

After the tables come the *oddities*, rarest first. They're the entries that are flagged, or that
have finds outside their own layer. Here are three of the example's:

    FLAGGED   Medieval pottery, large: 1 in Spit 5, below its own layer
              Mixing alone put at least that many there in 1 of 2,000 trials (0.05%).
    ordinary  Medieval pottery, small: 1 in Spit 3, below its own layer
              Mixing alone put at least that many there in 1,012 of 2,000 trials (50.6%).
    ordinary  Iron Age pottery, small: 67 in Spit 5, below its own layer
              Mixing alone put at least that many there in 1,435 of 2,000 trials (71.75%).

A flag means that the history and rates you gave seldom produce the entry, so try other plausible
rates too. The report ends with cautions if flags could come by chance, if there are too few trials
for the threshold, or if the catalog's totals don't fit the counts that you gave. A matched kind has
cautions of its own, which are described below.

## The site file

Write one event or interval on each line, in any order. Events may overlap. A line ends at LF, CR LF
or a lone CR. A word that begins with `#` starts a comment, as in `pots #guess`, unless a digit from
0 to 9 comes next. So `Spit #3` is a name. A line that begins with `#` is always a comment.

    occupation  800 BC to 50 BC  300 small Iron Age pottery
    occupation  1200 to 1400     some small Medieval pottery
    occupation  1200 to 1400     30 large Medieval pottery
    deposit     800 BC to 1400   80 cm
    plowing     1600 to 1974     20 cm
    erosion     1850 to 1974     5 cm  leaving large
    burrowing   800 BC to 1974   small  0 to 25 cm  1.5 per century  up 3 cm  down 4 cm
    trampling   small  0 to 4 cm
    interval    0 to 20 cm       Plowsoil
    bedrock     90 cm

- **occupation** drops that many objects on the ground, at random times in its years. The size is
  one word of your choice, and the rest of the line is the kind. If you don't know the count, write
  `some` or a share (see "Matching the catalog").
- **deposit** and **erosion** add or remove that much soil, evenly over their years. Erosion carries
  off the objects in it, except that sizes listed after `leaving` settle on the new surface.
  In each year, a size is left if the erosions that leave it together remove more soil per year than
  those that don't. On a tie it's taken.
- **plowing** spreads the objects within its depth evenly through that depth, each year.
- **burrowing** moves each object of that size, or of `all` sizes, while it lies at those depths
  below the ground of the day. The rate is its average number of moves, and each move is to anywhere
  from `up` above to `down` below. Use a line for each depth, size or animal. They add up.
- **trampling** treads each object of that size, or of `all` sizes, straight to a depth in that
  range as it's dropped, below the ground of the day. Each whole millimeter is equally likely, with
  the top but not the bottom, so `0 to 0.1 cm` leaves it on the surface. The line has no years: it
  acts once on each object, in every occupation, and never on one that comes to the surface later.
  A plow then turns the object in only if it's within the plow's depth. Trampling is mixing, so it
  doesn't change a find's own layer. No two lines may cover the same size, even by way of `all`.
- **interval** names a dug range of depths below the final ground. It includes its top but not its
  bottom. Intervals may leave gaps, but can't overlap.
- **bedrock** is the rock's depth below the final ground. A site may have one such line, and without
  it has no floor. The rock stays put while the ground rises and falls. An object that would be
  burrowed or trodden below it stops on it, and an interval whose bottom is the rock holds that
  depth too. A site is refused if an interval, the ground or a plow ever goes below the rock, though
  each may reach it.

An object on the rock can be moved again by a burrower whose depths include the rock's, or end just
at it, at that moment. So worms at `0 to 30 cm` work all of 30 cm of soil.

The ground's height is all deposit so far less all erosion so far, rounded up to a whole millimeter.
So it rises as a millimeter begins to build up, and falls once that millimeter is all gone. A fall
takes the objects on the surface, unless the erosion leaves their size. Burrowers work on between
those moments, and a find's own layer follows the same ground.

Unmixed finds of a 10 cm layer thus lie 0 to 9.9 cm below its top, and 10 cm of erosion takes them
all. Finds dropped on still ground before it lie at 10 cm, and go with the deeper interval.

The column is dug when the last event ends.

## Matching the catalog

In place of its count, an occupation may have `some`, or a whole share from `1%` to `100%`. That
kind and size is then *matched*. Others, even another size of that kind, may keep their counts.

    occupation  100 to 200    60% small pots
    occupation  200 to 500    some small pots   # 30%
    occupation  900 to 1000   some small pots   # 10%

A share is of the objects dropped, not of those dug. The `some` occupations divide the rest of 100%
in proportion to their years. So the shares must make just 100% with no `some`, or less with one. A
matched kind and size can't also have a count, even 0.

Each trial drops its objects one at a time, from occupations drawn by those shares, until the dig
has bagged the catalog's total over all intervals. Objects that are eroded away or missed count as
dropped, but not as bagged. With none cataloged, none is dropped. The report says how many it took:

    Dropped to match the catalog's 129: mean 159.1, 95% range 148-172.

A trial that's still short after 100 drops for each find gives up, and is judged as it stands. The
report cautions you if any did, and if the kind has finds but no interval is its own layer.

**Matching judges only how finds are spread among the dug intervals, never their total.** With just
one interval, it can flag nothing unless trials give up. So check that the number dropped is
plausible.

## The catalog

It's a CSV file in UTF-8 with these columns, in any order. Other columns are ignored. Names have to
be in the site file, though their spelling can differ a little (see "Names").

    interval,kind,size,count
    Plowsoil,Medieval pottery,large,28

If an occupation's kind or size holds `#` or `%`, or its size is all digits, some row must name that
kind and size, even with a count of 0. That catches slips such as `pots #2nd phase`, `pots# guess`,
and an amount of `1 000` or `75 %`. **A misspelled kind in an occupation is still another kind,**
with a table of its own, and the finds that it should explain may be flagged.

A cell in quotes may span lines. But if its opening quote is followed, spaces aside, by the
separator or the line's end, it looks like a ditto mark (`"`), and the catalog is refused.

Stray quotes, as in `"rim` and a later `about 2"`, would join rows into one cell. So the catalog is
also refused if a quoted cell spans lines and holds at least as many separators as a whole row has,
which is 4 with five columns. The same goes for a row that spans lines, if its quoted cells hold
that many together, and also hold an interval's name and a kind. **A real note can be refused for
either.** Put it on one line, or take out some separators.

## Names

Wherever kinds, sizes or intervals' names are compared, in either file:

- Case and spacing don't count.
- `i`, `ı`, `I` and `İ` are one letter.
- Greek letters match with or without accents, so `αμφορέας` is `ΑΜΦΟΡΕΑΣ`. Other alphabets'
  accents still count.
- `’` is `'`.
- Soft hyphens and zero-width spaces are ignored.

The report spells a kind and size as its first occupation does, with the size in small letters.

## Known limits

- Trampling and long burrowing moves pile finds on the rock, and long moves pile them on the surface
  too.
- The slightest erosion takes every surface find that it doesn't leave.
- A plow that just reaches the rock leaves what's on it.
- One dug layer, even with a 1% share, silences a matched kind's caution about an undug layer.
- U+2028, U+0085, a vertical tab or a form feed doesn't end a line of the site file, so a comment
  runs on past it.
- A catalog row that's short of cells, or has a misspelled name, can still hide among quotes in
  several columns.
- Very old finds are slow to simulate.

## Time and memory

Time grows with objects, trials and the years after each drop, above all plowed years in which the
ground moves. On four cores the example takes under a second, and with 150,000 trials about 40
seconds and 60 MB. A matched kind's time grows with its total in the catalog, and is up to 100 times
as long if few of its objects are dug.

Memory grows with trials, kinds and intervals: 20,000 trials of 50 kinds in 100 intervals take about
1 GB.

## What's proved, and what's only tested

The compiler proves the rules below for every run that finishes, and under each is where its proof
stops. A *step* is one of the stretches, of at most a century, that the history is cut into.

All of the rules rest on two things that are only tested. One is that the site file and the catalog
are read correctly. The other is that an object goes through each step after its drop, once and in
order, and is dug at the depth that it reached.

- **No object is lost.** Every trial counts each dropped object once, as buried, on the surface or
  eroded away. An object is bagged at most once, only with an interval that holds its depth, and
  always if there is one. A site file that's accepted has no overlapping intervals.
- **No trial bags more of a matched kind than the catalog has,** and it bags fewer only after
  dropping 100 for each find. It never drops more than that, and stops once it has the total. A
  kind's amounts are refused exactly when a count is mixed in, or the shares don't fit 100%.
  - That occupations are drawn by their shares is only tested. So is what a refusal says.
- **Only the catalog's totals affect the trials.** They're given nothing else but the site, the
  number of trials and the seed.
- **No event is left out.** From a kind's first occupation on, the steps cover every event without
  a gap, and no event starts or ends inside one. Each step has the deepest plow of its years, and
  the burrowers and trampling for the kind's size. It follows the rule for which sizes erosion
  leaves.
- **The ground follows its rule.** Over each step, and each plowed year, it moves by just the change
  in all deposit less all erosion, rounded up.
  - The moments of its moves within those years are only tested.
- **No object exists before its period begins,** and nothing that happened before then can move it.
  Each occupation drops its objects in its own years.
  - Which kind an occupation belongs to, the moment of the drop within its years, and that the
    object misses what came before that moment, are only tested.
- **Trampling never takes an object deeper than its line says.** An object is trodden at most once,
  before anything else moves it. With no line for its size, it starts on the surface. A site file
  that's accepted has at most one line for a size.
  - That only the rock stops an object short, and that each depth is equally likely, are only
    tested.
- **The plow moves only objects within its depth,** and leaves them within it, whatever burrows.
  In a step, after any trampling, only the plow, burrowers and the ground's rise or fall change an
  object's depth. A burrower's move is within the `up` and `down` of a line that's then at work.
  Where nothing burrows, an object that stays below the plow keeps its place in the soil.
  - That the plow spreads objects evenly, and that burrowers keep to their depths and rates, are
    only tested.
- **No object is ever below the bedrock,** when it's trodden, after any move or when it's dug. A
  site's bedrock is refused as too shallow exactly when an interval, the ground or a plow would go
  below it.
  - That a move that's cut short ends on the rock itself, and which burrowers move the object
    again, are only tested. So is what a refusal says.
- **Nothing is eroded away in a step when deposit keeps up with erosion,** or when the erosions
  that leave its size remove more soil than the others. If that holds from a kind's first occupation
  on, no trial loses any of it.
  - How many are eroded away in other years is only tested.
- **An entry is flagged exactly when** the share of trials with at least its count is below the
  threshold. One with no finds, or that every trial matches, is never flagged. Just the flagged
  entries have a table row that ends in FLAGGED, and an oddity that starts with it. A run that
  succeeds prints them all, and uses the threshold, trials and seed that you gave.
  - The rest of the report is only tested: the names and numbers beside a flag, which ordinary
    oddities are listed, their order, the line that counts them, the number dropped and the
    cautions. So is reading the threshold's digits.
- **Only the seed is left to chance.** The program uses no clock, and no other random numbers.
  - That a seed repeats on any number of cores is tested too, since the proof takes that as given.

These rules are only tested:

- The odds of where an object ends up are within 1% of answers worked by hand. On small generated
  histories, the share in every range of depths is within 0.5% of a year-by-year model's, with and
  without trampling or lines that do nothing.
- An unmixed find lies within the deposit that it was dropped in.
- A find's own layer is found correctly, so an interval that only touches it doesn't count.
- Ditto marks and other quotes never make a whole row go uncounted (but see "Known limits").
- Years before a drop add next to no time. Where the ground is still or moves slowly, a plow and
  burrowers together take at most about twice as long as they do apart.
- The spellings under "Names" are one name, and give the same report.
- A kind or size that may be a slip is refused unless the catalog names it.
- A site file means the same with any comments, and any mix of line endings.

As it runs, the program checks the indexes, sums and ranges that the compiler couldn't prove safe,
and that every object has been dropped by the time of the dig. If one of those checks failed, it
would stop with no report.

To check the proofs, run `stet prove --thorough`. To run all the tests, run
`stet test --thorough --scripts`.
