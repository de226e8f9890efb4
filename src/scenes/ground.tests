// Finds under deposit and erosion.
import server/scenarios
import ./command { expect_report, with_header }

with scenarios

test "nothing is eroded away while deposit keeps up with erosion" {
  site = """
    occupation 100 to 200 10 small pottery
    deposit 1 to 301 {each(10, 13)} cm
    erosion 51 to 201 5 cm
    interval 0 to 10 cm A
    """
  expected = """
    pottery, small
    10 dropped. On average 10.0 buried, 0.0 on the surface, 0.0 eroded away. The dig misses 0.0.
    interval    cm  catalog   mean  95% range  as many
    A         0-10       10  10.00         10     100%

    No find lies outside its own layer, and no entry is flagged.
    """
  expect_report(site, with_header("A,pottery,small,10"), expected)
}

test "worms bury finds before slow erosion can take them" {
  site = """
    occupation 990 to 1000 10 small pottery
    erosion 1000 to 1400 2 cm
    burrowing 1000 to 1400 small 0 to 10 cm 1000 per century up 0 cm down 5 cm
    interval 0 to 5 cm A
    interval 5 to 20 cm B
    """
  expected = """
    pottery, small
    10 dropped. On average 10.0 buried, 0.0 on the surface, 0.0 eroded away. The dig misses 0.0.
    interval    cm  catalog   mean  95% range  as many
    A          0-5        0   0.00          0
    B         5-20       10  10.00         10     100%

    1 oddity, 0 flagged
    ordinary  pottery, small: 10 in B, though its own layer was eroded away
              Mixing alone put at least that many there in 2,000 of 2,000 trials (100%).
    """
  expect_report(site, with_header("B,pottery,small,10"), expected)
}

test "worms sink finds before slow deposit puts them out of reach" {
  site = """
    occupation 990 to 1000 10 small pottery
    deposit 1000 to 1100 1 cm
    burrowing 1000 to 1100 small 0 to 0.5 cm 1000 per century up 0 cm down 0.1 cm
    interval 0 to 1.3 cm A
    interval 1.3 to 5 cm B
    """
  expected = """
    pottery, small
    10 dropped. On average 10.0 buried, 0.0 on the surface, 0.0 eroded away. The dig misses 0.0.
    interval     cm  catalog   mean  95% range  as many
    A         0-1.3        0   0.00          0
    B         1.3-5       10  10.00         10     100%

    1 oddity, 0 flagged
    ordinary  pottery, small: 10 in B, below its own layer
              Mixing alone put at least that many there in 2,000 of 2,000 trials (100%).
    """
  expect_report(site, with_header("B,pottery,small,10"), expected)
}

test "slow erosion takes what lies on the surface, except the sizes that it leaves" {
  site = """
    occupation 1000 to 1300 10 small pottery
    occupation 1000 to 1300 3 large quern
    erosion 1000 to 1400 2 cm leaving large
    interval 0 to 10 cm A
    """
  expected = """
    pottery, small
    10 dropped. On average 0.0 buried, 0.0 on the surface, 10.0 eroded away. The dig misses 0.0.
    interval    cm  catalog  mean  95% range  as many
    A         0-10        0  0.00          0

    quern, large
    3 dropped. On average 0.0 buried, 3.0 on the surface, 0.0 eroded away. The dig misses 0.0.
    interval    cm  catalog  mean  95% range  as many
    A         0-10        3  3.00          3     100%

    No find lies outside its own layer, and no entry is flagged.
    """
  expect_report(site, with_header("A,quern,large,3"), expected)
}

test "a slight erosion doesn't take what a strong one leaves" {
  site = """
    occupation 1200 to 1400 30 large pots
    occupation 1200 to 1400 20 small pots
    deposit 1200 to 1400 4 cm
    erosion 1850 to 1974 5 cm leaving large
    erosion 1 to 1974 0.1 cm
    interval 0 to 10 cm A
    """
  expected = """
    pots, large
    30 dropped. On average 0.0 buried, 30.0 on the surface, 0.0 eroded away. The dig misses 0.0.
    interval    cm  catalog   mean  95% range  as many
    A         0-10       30  30.00         30     100%

    pots, small
    20 dropped. On average 0.0 buried, 0.0 on the surface, 20.0 eroded away. The dig misses 0.0.
    interval    cm  catalog  mean  95% range  as many
    A         0-10        0  0.00          0

    No find lies outside its own layer, and no entry is flagged.
    """
  expect_report(site, with_header("A,pots,large,30"), expected)
}

test "the erosions that leave a size add up, and on a tie it's taken" {
  site = """
    occupation 900 to 1000 4 large pots
    occupation 900 to 1000 6 medium pots
    erosion 1000 to 1100 3 cm leaving large medium
    erosion 1000 to 1100 1 cm leaving large
    erosion 1000 to 1100 2 cm
    interval 0 to 10 cm A
    """
  expected = """
    pots, large
    4 dropped. On average 0.0 buried, 4.0 on the surface, 0.0 eroded away. The dig misses 0.0.
    interval    cm  catalog  mean  95% range  as many
    A         0-10        4  4.00          4     100%

    pots, medium
    6 dropped. On average 0.0 buried, 0.0 on the surface, 6.0 eroded away. The dig misses 0.0.
    interval    cm  catalog  mean  95% range  as many
    A         0-10        0  0.00          0

    No find lies outside its own layer, and no entry is flagged.
    """
  expect_report(site, with_header("A,pots,large,4"), expected)
}
