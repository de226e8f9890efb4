// Where unmixed finds lie, and which intervals are their own layer.
import server/scenarios
import ./command { expect_report, run_drift, with_header }
import ./sites { still_finds, still_site }

with scenarios

test "unmixed finds don't spill into the older layer, so sherds there are flagged" {
  site = """
    occupation 100 to 400 300 small Roman pottery
    occupation 1200 to 1400 200 small Medieval pottery
    deposit 100 to 400 20 cm
    deposit 1200 to 1400 10 cm
    deposit 1400 to 1900 15 cm
    interval 0 to 15 cm Topsoil
    interval 15 to 25 cm Medieval layer
    interval 25 to 45 cm Roman layer
    """
  rows = """
    Medieval layer,Medieval pottery,small,198
    Roman layer,Medieval pottery,small,2
    Roman layer,Roman pottery,small,300
    """
  expected = """
    Roman pottery, small
    300 dropped. On average 300.0 buried, 0.0 on the surface, 0.0 eroded away. The dig misses 0.0.
    interval           cm  catalog    mean  95% range  as many
    Topsoil          0-15        0    0.00          0
    Medieval layer  15-25        0    0.00          0
    Roman layer     25-45      300  300.00        300     100%

    Medieval pottery, small
    200 dropped. On average 200.0 buried, 0.0 on the surface, 0.0 eroded away. The dig misses 0.0.
    interval           cm  catalog    mean  95% range  as many
    Topsoil          0-15        0    0.00          0
    Medieval layer  15-25      198  200.00        200     100%
    Roman layer     25-45        2    0.00          0       0%  FLAGGED

    1 oddity, 1 flagged
    FLAGGED   Medieval pottery, small: 2 in Roman layer, below its own layer
              Mixing alone put at least that many there in 0 of 2,000 trials (0%).

    Cautions
    - Flags can come by chance: judged like the catalog, 0 of 2,000 trials (0%) get one.
    """
  expect_report(site, with_header(rows), expected)
}

test "sherds in the older layer are flagged where the newer one reaches the surface" {
  site = """
    occupation 1200 to 1400 200 small Medieval pottery
    deposit 100 to 400 20 cm
    deposit 1200 to 1400 10 cm
    interval 0 to 10 cm Medieval layer
    interval 10 to 30 cm Roman layer
    """
  report = run_drift(site, with_header("Roman layer,Medieval pottery,small,2")).stdout
  expect report.contains("FLAGGED   Medieval pottery, small: 2 in Roman layer, below its own layer")
  expect report.contains("put at least that many there in 0 of 2,000 trials (0%)")
}

test "finds from the middle years of a deposit fill just its middle" {
  site = """
    occupation 1100 to 1200 50 small pottery
    deposit 1000 to 1300 6 cm
    interval 0 to 2 cm A
    interval 2 to 4 cm B
    interval 4 to 6 cm C
    """
  expected = """
    pottery, small
    50 dropped. On average 50.0 buried, 0.0 on the surface, 0.0 eroded away. The dig misses 0.0.
    interval   cm  catalog   mean  95% range  as many
    A         0-2        0   0.00          0
    B         2-4       50  50.00         50     100%
    C         4-6        0   0.00          0

    No find lies outside its own layer, and no entry is flagged.
    """
  expect_report(site, with_header("B,pottery,small,50"), expected)
}

test "an erosion as thick as a layer takes all of its finds" {
  site = """
    occupation 100 to 200 40 small pottery
    deposit 100 to 200 5 cm
    erosion 300 to 400 5 cm
    interval 0 to 10 cm A
    """
  expected = """
    pottery, small
    40 dropped. On average 0.0 buried, 0.0 on the surface, 40.0 eroded away. The dig misses 0.0.
    interval    cm  catalog  mean  95% range  as many
    A         0-10        1  0.00          0       0%  FLAGGED

    1 oddity, 1 flagged
    FLAGGED   pottery, small: 1 in A, though its own layer was eroded away
              Mixing alone put at least that many there in 0 of 2,000 trials (0%).

    Cautions
    - pottery, small: the catalog has 1 in all, but trials dig 0. Check the number dropped.
    - Flags can come by chance: judged like the catalog, 0 of 2,000 trials (0%) get one.
    """
  expect_report(site, with_header("A,pottery,small,1"), expected)
}

test "the interval under a layer isn't its own, though worms fill it" {
  site = """
    occupation 1000 to 1100 10 small pottery
    deposit 1000 to 1100 10 cm
    burrowing 1100 to 1600 small 0 to 10 cm 50 per century up 0 cm down 5 cm
    interval 0 to 10 cm A
    interval 10 to 20 cm B
    """
  expected = """
    pottery, small
    10 dropped. On average 10.0 buried, 0.0 on the surface, 0.0 eroded away. The dig misses 0.0.
    interval     cm  catalog   mean  95% range  as many
    A          0-10        0   0.00          0
    B         10-20       10  10.00         10     100%

    1 oddity, 0 flagged
    ordinary  pottery, small: 10 in B, below its own layer
              Mixing alone put at least that many there in 2,000 of 2,000 trials (100%).
    """
  expect_report(site, with_header("B,pottery,small,10"), expected)
}

test "an occupation that drops nothing doesn't hide an oddity" {
  site = """
    occupation 900 to 1000 0 small pottery
    occupation 1000 to 1100 10 small pottery
    deposit 900 to 1100 20 cm
    burrowing 1100 to 1600 small 0 to 10 cm 50 per century up 0 cm down 5 cm
    interval 0 to 10 cm A
    interval 10 to 20 cm B
    """
  expected = """
    pottery, small
    10 dropped. On average 10.0 buried, 0.0 on the surface, 0.0 eroded away. The dig misses 0.0.
    interval     cm  catalog   mean  95% range  as many
    A          0-10        0   0.00          0
    B         10-20       10  10.00         10     100%

    1 oddity, 0 flagged
    ordinary  pottery, small: 10 in B, below its own layer
              Mixing alone put at least that many there in 2,000 of 2,000 trials (100%).
    """
  expect_report(site, with_header("B,pottery,small,10"), expected)
}

test "a kind that's never dropped has no layer of its own" {
  expect run_drift(still_site.replace("3 small Glazed", "0 small Glazed"), still_finds).stdout
    .contains("FLAGGED   Glazed pots, small: 2 in Top, though none was dropped\n")
}

test "a layer of one millimeter holds its own finds, and covers earlier ones" {
  site = """
    occupation 900 to 1000 5 small flint
    occupation 1000 to 1100 8 small pottery
    deposit 1000 to 1100 0.1 cm
    interval 0 to 0.1 cm A
    interval 0.1 to 10 cm B
    """
  expected = """
    flint, small
    5 dropped. On average 5.0 buried, 0.0 on the surface, 0.0 eroded away. The dig misses 0.0.
    interval      cm  catalog  mean  95% range  as many
    A          0-0.1        0  0.00          0
    B         0.1-10        5  5.00          5     100%

    pottery, small
    8 dropped. On average 0.0 buried, 8.0 on the surface, 0.0 eroded away. The dig misses 0.0.
    interval      cm  catalog  mean  95% range  as many
    A          0-0.1        8  8.00          8     100%
    B         0.1-10        0  0.00          0

    No find lies outside its own layer, and no entry is flagged.
    """
  expect_report(site, with_header("B,flint,small,5\nA,pottery,small,8"), expected)
}

test "a layer that's thinned as it builds up keeps its finds, under the plow" {
  site = """
    occupation 100 to 200 60 small pottery
    deposit 100 to 200 8 cm
    deposit 200 to 1000 20 cm
    erosion 100 to 200 3 cm
    plowing 1600 to 1900 20 cm
    interval 0 to 20 cm Plowsoil
    interval 20 to 25 cm Layer
    interval 25 to 40 cm Natural
    """
  expected = """
    pottery, small
    60 dropped. On average 60.0 buried, 0.0 on the surface, 0.0 eroded away. The dig misses 0.0.
    interval     cm  catalog   mean  95% range  as many
    Plowsoil   0-20        0   0.00          0
    Layer     20-25       59  60.00         60     100%
    Natural   25-40        1   0.00          0       0%  FLAGGED

    1 oddity, 1 flagged
    FLAGGED   pottery, small: 1 in Natural, below its own layer
              Mixing alone put at least that many there in 0 of 2,000 trials (0%).

    Cautions
    - Flags can come by chance: judged like the catalog, 0 of 2,000 trials (0%) get one.
    """
  expect_report(site, with_header("Layer,pottery,small,59\nNatural,pottery,small,1"), expected)
}
