import ./samples { site_of }
import ./tally { Tally }

// Returns this many trials in which a site's one group ends up at these depths.
fn trials_with(count: Size, depths: [Int], site: Site) -> List<Trial> {
  var tally = Tally(site.intervals.size)
  for depth in depths { tally.add(:buried(depth), site.intervals, site.bedrock) }
  List.filled(count, Trial { tallies: [tally] })
}

test "a report on trials that differ is as it's worked out by hand" {
  // Unmixed, the pots would lie in B and D.
  site = site_of("""
    occupation 1 to 2 2 small pots
    deposit 2 to 101 20 cm
    occupation 101 to 102 2 small pots
    deposit 102 to 201 10 cm
    interval 40 to 50 cm E
    """)
  all_trials = trials_with(18, [100, 100, 300, 300], site)
    + trials_with(10, [50, 100, 300, 300], site)
    + trials_with(8, [100, 200, 300, 600], site)
    + trials_with(4, [100, 100, 300, 450], site)
  found = Catalog { counts: [[1, 1, 1, 0, 1]] }

  expected = """
    40 trials with seed 7. An entry is flagged if under 12% of them put as many finds there.

    pots, small
    4 dropped. On average 4.0 buried, 0.0 on the surface, 0.0 eroded away. The dig misses 0.2.
    interval     cm  catalog  mean  95% range  as many
    A          0-10        1  0.25        0-1      25%
    B         10-20        1  1.55        1-2     100%
    C         20-30        1  0.20        0-1      20%
    D         30-40        0  1.70        1-2
    E         40-50        1  0.10        0-1      10%  FLAGGED

    3 oddities, 1 flagged
    FLAGGED   pots, small: 1 in E, below its own layer
              Mixing alone put at least that many there in 4 of 40 trials (10%).
    ordinary  pots, small: 1 in C, between its own layers
              Mixing alone put at least that many there in 8 of 40 trials (20%).
    ordinary  pots, small: 1 in A, above its own layer
              Mixing alone put at least that many there in 10 of 40 trials (25%).

    Cautions
    - Flags can come by chance: judged like the catalog, 4 of 40 trials (10%) get one.
    - A threshold of 12% needs at least 84 trials to be reliable.

    """
  expect draft(site, found, all_trials, 7, Threshold { millionths: 120_000 }).text(site) == expected
}

test "a matched kind's report counts just the trials that fell short as giving up" {
  site = site_of("occupation 1 to 2 some small pots\ndeposit 2 to 3 5 cm")
  missed = List.filled(198, 600)
  all_trials = trials_with(190, [50, 50], site)
    + trials_with(9, missed + [50, 50], site)
    + trials_with(1, missed + [50, 600], site)
  found = Catalog { counts: [[2, 0, 0, 0]] }

  expected = """
    200 trials with seed 7. An entry is flagged if under 5% of them put as many finds there.

    pots, small
    Dropped to match the catalog's 2: mean 11.9, 95% range 2-200.
    On average 11.9 buried, 0.0 on the surface, 0.0 eroded away. The dig misses 9.9.
    interval     cm  catalog  mean  95% range  as many
    A          0-10        2  2.00          2    99.5%
    B         10-20        0  0.00          0
    C         20-30        0  0.00          0
    D         30-40        0  0.00          0

    No find lies outside its own layer, and no entry is flagged.

    Cautions
    - pots, small: 1 of 200 trials (0.5%) gave up before digging the catalog's 2. Check the history and the intervals.

    """
  expect draft(site, found, all_trials, 7, Threshold { millionths: 50_000 }).text(site) == expected
}

test "one dug layer of several is enough to spare a matched kind the caution" {
  site = site_of("""
    occupation 1 to 2 99% small pots
    {each("deposit 2 to 3 50 cm", "erosion 2 to 3 1 cm")}
    occupation 3 to 4 1% small pots
    """)
  found = Catalog { counts: [[5, 0, 0, 0]] }
  all_trials = trials_with(200, [50; 5], site)
  expect draft(site, found, all_trials, 7, Threshold { millionths: 50_000 }).cautions.is_empty()
}
