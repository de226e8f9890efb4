// Sites with trampling lines.
import server/scenarios
import ./command { expect_refusal, expect_report, run_drift, with_header }

with scenarios

test "trodden finds are ordinary below their own layer, but no deeper" {
  site = """
    occupation 1200 to 1400 5 small pots
    occupation 1200 to 1400 3 large pots
    deposit 1400 to 1500 10 cm
    trampling small 2 to 4 cm
    interval 0 to 10 cm Cover
    interval 10 to 12 cm Floor
    interval 12 to 14 cm Sand
    interval 14 to 20 cm Clay
    """
  expected = """
    pots, small
    5 dropped. On average 5.0 buried, 0.0 on the surface, 0.0 eroded away. The dig misses 0.0.
    interval     cm  catalog  mean  95% range  as many
    Cover      0-10        0  0.00          0
    Floor     10-12        0  0.00          0
    Sand      12-14        4  5.00          5     100%
    Clay      14-20        1  0.00          0       0%  FLAGGED

    pots, large
    3 dropped. On average 3.0 buried, 0.0 on the surface, 0.0 eroded away. The dig misses 0.0.
    interval     cm  catalog  mean  95% range  as many
    Cover      0-10        0  0.00          0
    Floor     10-12        3  3.00          3     100%
    Sand      12-14        0  0.00          0
    Clay      14-20        0  0.00          0

    2 oddities, 1 flagged
    FLAGGED   pots, small: 1 in Clay, below its own layer
              Mixing alone put at least that many there in 0 of 2,000 trials (0%).
    ordinary  pots, small: 4 in Sand, below its own layer
              Mixing alone put at least that many there in 2,000 of 2,000 trials (100%).

    Cautions
    - Flags can come by chance: judged like the catalog, 0 of 2,000 trials (0%) get one.
    """
  expect_report(
    site,
    with_header("Sand,pots,small,4\nClay,pots,small,1\nFloor,pots,large,3"),
    expected,
  )
}

test "`all` treads every size, whether it's counted or matched" {
  site = """
    occupation 1200 to 1400 some small pots
    occupation 1200 to 1400 2 large pots
    deposit 1200 to 1400 2 cm
    trampling all 2 to 3 cm
    interval 0 to 2 cm Floor
    interval 2 to 4.9 cm Sand
    """
  expected = """
    pots, small
    Dropped to match the catalog's 6: mean 6.0, 95% range 6.
    On average 6.0 buried, 0.0 on the surface, 0.0 eroded away. The dig misses 0.0.
    interval     cm  catalog  mean  95% range  as many
    Floor       0-2        0  0.00          0
    Sand      2-4.9        6  6.00          6     100%

    pots, large
    2 dropped. On average 2.0 buried, 0.0 on the surface, 0.0 eroded away. The dig misses 0.0.
    interval     cm  catalog  mean  95% range  as many
    Floor       0-2        0  0.00          0
    Sand      2-4.9        2  2.00          2     100%

    2 oddities, 0 flagged
    ordinary  pots, small: 6 in Sand, below its own layer
              Mixing alone put at least that many there in 2,000 of 2,000 trials (100%).
    ordinary  pots, large: 2 in Sand, below its own layer
              Mixing alone put at least that many there in 2,000 of 2,000 trials (100%).
    """
  expect_report(site, with_header("Sand,pots,small,6\nSand,pots,large,2"), expected)
}

test "the plow leaves finds that were trodden below it" {
  site = """
    occupation 1200 to 1400 4 small pots
    occupation 1200 to 1400 7 large pots
    deposit 1600 to 1700 2 cm
    plowing 1200 to 1500 8 cm
    trampling small 8 to 9 cm
    trampling large 0 to 8 cm
    interval 0 to 2 cm Turf
    interval 2 to 10 cm Plowsoil
    interval 10 to 11 cm Subsoil
    """
  expected = """
    pots, small
    4 dropped. On average 4.0 buried, 0.0 on the surface, 0.0 eroded away. The dig misses 0.0.
    interval     cm  catalog  mean  95% range  as many
    Turf        0-2        0  0.00          0
    Plowsoil   2-10        0  0.00          0
    Subsoil   10-11        4  4.00          4     100%

    pots, large
    7 dropped. On average 7.0 buried, 0.0 on the surface, 0.0 eroded away. The dig misses 0.0.
    interval     cm  catalog  mean  95% range  as many
    Turf        0-2        0  0.00          0
    Plowsoil   2-10        7  7.00          7     100%
    Subsoil   10-11        0  0.00          0

    1 oddity, 0 flagged
    ordinary  pots, small: 4 in Subsoil, below its own layer
              Mixing alone put at least that many there in 2,000 of 2,000 trials (100%).
    """
  expect_report(site, with_header("Subsoil,pots,small,4\nPlowsoil,pots,large,7"), expected)
}

test "erosion takes trodden finds, or brings them to the surface" {
  site = """
    occupation 1200 to 1400 5 small pots
    occupation 1200 to 1400 3 large pots
    erosion 1400 to 1500 2 cm
    trampling small 2 to 2.1 cm
    trampling large 1 to 2 cm
    interval 0 to 0.1 cm Surface
    interval 0.1 to 10 cm Spit 1
    """
  expected = """
    pots, small
    5 dropped. On average 0.0 buried, 5.0 on the surface, 0.0 eroded away. The dig misses 0.0.
    interval      cm  catalog  mean  95% range  as many
    Surface    0-0.1        5  5.00          5     100%
    Spit 1    0.1-10        0  0.00          0

    pots, large
    3 dropped. On average 0.0 buried, 0.0 on the surface, 3.0 eroded away. The dig misses 0.0.
    interval      cm  catalog  mean  95% range  as many
    Surface    0-0.1        0  0.00          0
    Spit 1    0.1-10        0  0.00          0

    1 oddity, 0 flagged
    ordinary  pots, small: 5 in Surface, though its own layer was eroded away
              Mixing alone put at least that many there in 2,000 of 2,000 trials (100%).
    """
  expect_report(site, with_header("Surface,pots,small,5"), expected)
}

test "trampling of 0 to 0.1 cm leaves finds on the surface" {
  site = """
    occupation 1200 to 1400 5 small pots
    trampling small 0 to 0.1 cm
    interval 0 to 0.1 cm Surface
    interval 0.1 to 10 cm Spit 1
    """
  expected = """
    pots, small
    5 dropped. On average 0.0 buried, 5.0 on the surface, 0.0 eroded away. The dig misses 0.0.
    interval      cm  catalog  mean  95% range  as many
    Surface    0-0.1        5  5.00          5     100%
    Spit 1    0.1-10        0  0.00          0

    No find lies outside its own layer, and no entry is flagged.
    """
  expect_report(site, with_header("Surface,pots,small,5"), expected)
}

test "a few centimeters of trampling explain 18 of 100 sherds under their floor" {
  site = """
    occupation 1200 to 1400 {each("100", "some")} small pots
    deposit 1200 to 1400 10 cm
    interval 0 to 10 cm Floor
    interval 10 to 20 cm Sand
    """
  oddity = "pots, small: 18 in Sand, below its own layer"
  finds = with_header("Floor,pots,small,82\nSand,pots,small,18")
  expect run_drift(site, finds).stdout.contains("FLAGGED   {oddity}")

  report = run_drift("{site}\ntrampling small 0 to 4 cm", finds).stdout
  expect report.contains("ordinary  {oddity}")

  // The mean's standard error is 0.09.
  row = report.lines().first_where(line => line.starts_with("Sand")) else panic("it has a row")
  expect row.words().get(3)?.to_float() is some(mean) and (mean - 19.5).abs() < 0.3
}

test "a trampling line is refused for a repeated or unknown size, or no depths" {
  (added, message) = each(
    (
      "trampling small 0 to 4 cm\ntrampling all 0 to 2 cm",
      `site:4: there's already a trampling line for "small"`,
    ),
    ("trampling tiny 0 to 4 cm", `site:3: no occupation has objects of size "tiny"`),
    ("trampling small 4 to 4 cm", "site:3: the second depth must be deeper than the first"),
  )
  expect_refusal(
    "occupation 1200 to 1400 5 small pots\ninterval 0 to 10 cm Floor\n{added}",
    with_header("Floor,pots,small,5"),
    message,
  )
}
