// Kinds whose number is matched to the catalog's.
import server/scenarios
import ./command { expect_refusal, expect_report, run_drift, with_header }
import ./sites { Bag, plowed_site }

with scenarios

// Returns what the two tables say of the trials: the captions, and each row's mean and range.
fn simulated_figures(site: Str, rows: Str, seed: Int) -> List<Text> {
  report = run_drift(site, with_header(rows), "--trials 20 --seed {seed}").stdout
  var figures = List<Text>()
  for table in report.split_text("\n\n").list()[1..3] {
    for at, line in table.lines() {
      figures.push(if at < 4 { line } else { line.words().list()[3..5].join(" ") })
    }
  }

  figures
}

test "one size of a kind is matched while another keeps its count" {
  site = """
    occupation 100 to 200 8 large pots
    occupation 200 to 290 some small pots
    deposit 100 to 300 20 cm
    interval 0 to 10 cm A
    interval 10 to 20 cm B
    """
  expected = """
    pots, large
    8 dropped. On average 8.0 buried, 0.0 on the surface, 0.0 eroded away. The dig misses 0.0.
    interval     cm  catalog  mean  95% range  as many
    A          0-10        0  0.00          0
    B         10-20        7  8.00          8     100%

    pots, small
    Dropped to match the catalog's 6: mean 6.0, 95% range 6.
    On average 6.0 buried, 0.0 on the surface, 0.0 eroded away. The dig misses 0.0.
    interval     cm  catalog  mean  95% range  as many
    A          0-10        5  6.00          6     100%
    B         10-20        1  0.00          0       0%  FLAGGED

    1 oddity, 1 flagged
    FLAGGED   pots, small: 1 in B, below its own layer
              Mixing alone put at least that many there in 0 of 2,000 trials (0%).

    Cautions
    - pots, large: the catalog has 7 in all, but trials dig 8. Check the number dropped.
    - Flags can come by chance: judged like the catalog, 0 of 2,000 trials (0%) get one.
    """
  expect_report(site, with_header("B,pots,large,7\nA,pots,small,5\nB,pots,small,1"), expected)
}

test "shares and `some` are matched together, and with none cataloged none is dropped" {
  site = """
    occupation 100 to 120 75% small pots
    occupation 120 to 150 some small pots
    occupation 150 to 200 some small pots
    occupation 200 to 290 100% large flint
    deposit 100 to 300 20 cm
    interval 10 to 20 cm B
    """
  expected = """
    pots, small
    Dropped to match the catalog's 12: mean 12.0, 95% range 12.
    On average 12.0 buried, 0.0 on the surface, 0.0 eroded away. The dig misses 0.0.
    interval     cm  catalog   mean  95% range  as many
    B         10-20       12  12.00         12     100%

    flint, large
    Dropped to match the catalog's 0: mean 0.0, 95% range 0.
    On average 0.0 buried, 0.0 on the surface, 0.0 eroded away. The dig misses 0.0.
    interval     cm  catalog  mean  95% range  as many
    B         10-20        0  0.00          0

    No find lies outside its own layer, and no entry is flagged.
    """
  expect_report(site, with_header("B,pots,small,12"), expected)
}

test "trials that give up are judged as they stand, with both cautions" {
  site = """
    occupation 200 to 300 some small pots
    deposit 100 to 300 20 cm
    erosion 400 to 500 10 cm
    interval 0 to 10 cm A
    interval 10 to 20 cm B
    """
  expected = """
    pots, small
    Dropped to match the catalog's 3: mean 300.0, 95% range 300.
    On average 0.0 buried, 0.0 on the surface, 300.0 eroded away. The dig misses 0.0.
    interval     cm  catalog  mean  95% range  as many
    A          0-10        3  0.00          0       0%  FLAGGED
    B         10-20        0  0.00          0

    1 oddity, 1 flagged
    FLAGGED   pots, small: 3 in A, though its own layer was eroded away
              Mixing alone put at least that many there in 0 of 2,000 trials (0%).

    Cautions
    - pots, small: 2,000 of 2,000 trials (100%) gave up before digging the catalog's 3. Check the history and the intervals.
    - pots, small: its own layer wasn't dug, so check that the number dropped is plausible.
    - Flags can come by chance: judged like the catalog, 0 of 2,000 trials (0%) get one.
    """
  expect_report(site, with_header("A,pots,small,3"), expected)
}

test "a matched kind is cautioned if only its strays were dug" {
  site = """
    occupation 100 to 200 some small pots
    deposit 100 to 200 10 cm
    burrowing 200 to 700 all 0 to 50 cm 50 per century up 0 cm down 5 cm
    interval 10 to 20 cm B
    bedrock 20 cm
    """
  expected = """
    pots, small
    Dropped to match the catalog's 4: mean 4.0, 95% range 4.
    On average 4.0 buried, 0.0 on the surface, 0.0 eroded away. The dig misses 0.0.
    interval     cm  catalog  mean  95% range  as many
    B         10-20        4  4.00          4     100%

    1 oddity, 0 flagged
    ordinary  pots, small: 4 in B, below its own layer
              Mixing alone put at least that many there in 2,000 of 2,000 trials (100%).

    Cautions
    - pots, small: its own layer wasn't dug, so check that the number dropped is plausible.
    """
  expect_report(site, with_header("B,pots,small,4"), expected)
}

test "the trials are the same whichever intervals the catalog's finds are in" (
  bags: [Bag; 4],
  seed: u8,
) {
  site = plowed_site.replace("8 small", "some small").replace("3 small", "some small")
    + "\nerosion 1400 to 1500 9 cm"
  rows = bags.map(bag => bag.row()).join("\n")
  expect simulated_figures(site, rows, seed)
    == simulated_figures(site, rows.replace("top,", "base,"), seed)
}

test "a matched kind is refused if it has a count, or its shares don't fit 100%" {
  (occupations, message) = each(
    (
      "occupation 100 to 200 some small pots\noccupation 200 to 300 0 small pots",
      `it can't have a count beside "some" or shares, which must make 100%`,
    ),
    (
      "occupation 100 to 200 60% small pots\noccupation 200 to 300 39% small pots",
      "its shares make 99%, but must make 100%",
    ),
    (
      """
        occupation 100 to 150 60% small pots
        occupation 150 to 200 40% small pots
        occupation 200 to 300 some small pots
        """,
      `its shares make 100%, but must be under 100% beside "some"`,
    ),
  )
  expect_refusal(
    "{occupations}\ndeposit 100 to 300 10 cm\ninterval 0 to 10 cm A",
    with_header("A,pots,small,4"),
    "site: pots, small: {message}",
  )
}
