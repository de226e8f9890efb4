// Sites with a bedrock line.
import server/scenarios { CommandResult }
import ./command { expect_refusal, expect_report, run_drift, with_header }

with scenarios

test "worms sink finds to the bedrock, and the lowest interval holds them" {
  site = """
    occupation 900 to 1000 3 large flint
    occupation 1000 to 1100 10 small pots
    deposit 1000 to 1100 10 cm
    deposit 1600 to 1700 5 cm
    burrowing 1100 to 1600 small 0 to 50 cm 50 per century up 0 cm down 5 cm
    interval 0 to 10 cm A
    interval 10 to 15 cm B
    bedrock 15 cm
    """
  expected = """
    flint, large
    3 dropped. On average 3.0 buried, 0.0 on the surface, 0.0 eroded away. The dig misses 0.0.
    interval     cm  catalog  mean  95% range  as many
    A          0-10        0  0.00          0
    B         10-15        3  3.00          3     100%

    pots, small
    10 dropped. On average 10.0 buried, 0.0 on the surface, 0.0 eroded away. The dig misses 0.0.
    interval     cm  catalog   mean  95% range  as many
    A          0-10        0   0.00          0
    B         10-15       10  10.00         10     100%

    No find lies outside its own layer, and no entry is flagged.
    """
  expect_report(site, with_header("B,flint,large,3\nB,pots,small,10"), expected)
}

test "worms that end just at the rock lift its finds, and those that end above it don't" {
  site = """
    occupation 50 to 100 6 small pots
    occupation 50 to 100 3 large flint
    deposit 100 to 200 20 cm
    burrowing 200 to 700 small 0 to 20 cm 50 per century up 5 cm down 0 cm
    burrowing 200 to 700 large 0 to 19.9 cm 50 per century up 5 cm down 0 cm
    interval 0 to 10 cm A
    interval 10 to 20 cm B
    bedrock 20 cm
    """
  expected = """
    pots, small
    6 dropped. On average 0.0 buried, 6.0 on the surface, 0.0 eroded away. The dig misses 0.0.
    interval     cm  catalog  mean  95% range  as many
    A          0-10        6  6.00          6     100%
    B         10-20        0  0.00          0

    flint, large
    3 dropped. On average 3.0 buried, 0.0 on the surface, 0.0 eroded away. The dig misses 0.0.
    interval     cm  catalog  mean  95% range  as many
    A          0-10        0  0.00          0
    B         10-20        3  3.00          3     100%

    1 oddity, 0 flagged
    ordinary  pots, small: 6 in A, above its own layer
              Mixing alone put at least that many there in 2,000 of 2,000 trials (100%).
    """
  expect_report(site, with_header("A,pots,small,6\nB,flint,large,3"), expected)
}

test "worms that end at the rock give the same report as worms that could go deeper" {
  site = """
    occupation 1 to 101 20 small pots
    deposit 1 to 301 30 cm
    burrowing 1 to 1001 small 0 to 30 cm 5 per century up 8 cm down 9 cm
    interval 0 to 20 cm A
    bedrock 30 cm
    """
  finds = with_header("A,pots,small,7")
  to_the_rock = run_drift(site, finds, "--trials 200").stdout
  expect run_drift(site.replace("0 to 30 cm", "0 to 50 cm"), finds, "--trials 200")
    == CommandResult { stdout: to_the_rock }
}

test "a plow that's deeper than the soil of its day is refused" {
  site = """
    occupation 100 to 200 10 small pots
    deposit 100 to 200 10 cm
    plowing 300 to 400 20 cm
    deposit 500 to 900 20 cm
    interval 0 to 30 cm A
    bedrock 30 cm
    """
  expect_refusal(
    site,
    with_header("A,pots,small,10"),
    "site: the plow is deeper than the soil over the bedrock in AD 300",
  )
}

test "a plow that just reaches the rock leaves what's on it" {
  site = """
    occupation 100 to 200 6 small pots
    deposit 200 to 300 20 cm
    plowing 300 to 400 20 cm
    interval 0 to 10 cm A
    interval 10 to 20 cm B
    bedrock 20 cm
    """
  expected = """
    pots, small
    6 dropped. On average 6.0 buried, 0.0 on the surface, 0.0 eroded away. The dig misses 0.0.
    interval     cm  catalog  mean  95% range  as many
    A          0-10        0  0.00          0
    B         10-20        6  6.00          6     100%

    No find lies outside its own layer, and no entry is flagged.
    """
  expect_report(site, with_header("B,pots,small,6"), expected)
}
