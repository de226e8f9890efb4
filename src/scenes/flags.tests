// Which entries are flagged, and which cautions follow.
import server/scenarios { CommandResult }
import /src/site_file
import /src/trials
import ./command { run_drift, with_header }
import ./sites { Bag, plowed_site, still_finds, still_site }

with scenarios

// With 20 trials, each of these twentieths can tie with an entry.
type Twentieths = Int where 1 <= it <= 20

test "a late sherd in an old layer is flagged where nothing mixes" {
  expected = """
    100 trials with seed 1. An entry is flagged if under 5% of them put as many finds there.

    Roman pots, small
    8 dropped. On average 8.0 buried, 0.0 on the surface, 0.0 eroded away. The dig misses 0.0.
    interval       cm  catalog  mean  95% range  as many
    Top          0-20        0  0.00          0
    Base      20-32.5        8  8.00          8     100%

    Glazed pots, small
    3 dropped. On average 0.0 buried, 3.0 on the surface, 0.0 eroded away. The dig misses 0.0.
    interval       cm  catalog  mean  95% range  as many
    Top          0-20        2  3.00          3     100%
    Base      20-32.5        1  0.00          0       0%  FLAGGED

    1 oddity, 1 flagged
    FLAGGED   Glazed pots, small: 1 in Base, below its own layer
              Mixing alone put at least that many there in 0 of 100 trials (0%).

    Cautions
    - Flags can come by chance: judged like the catalog, 0 of 100 trials (0%) get one.
    - A threshold of 5% needs at least 200 trials to be reliable.

    """
  expect run_drift(still_site, still_finds, "--trials 100") == CommandResult { stdout: expected }
}

test "the same sherd under a plow is flagged only by a threshold above its chance" {
  finds = with_header("Base,Glazed pots,small,1")
  report = run_drift(plowed_site, finds, "--threshold 44%").stdout
  expect not report.contains("FLAGGED")
  expect report.contains("ordinary  Glazed pots, small: 1 in Base, below its own layer")
  expect run_drift(plowed_site, finds, "--threshold 54%").stdout.contains("FLAGGED")
}

test "for any catalog, FLAGGED is printed for just the entries below the threshold" (
  bags: List<Bag>,
  threshold: Twentieths,
  seed: u8,
) {
  rows = bags.map(bag => bag.row())
  all_trials = trials.run(site_file.parse(plowed_site), [0, 0], 20, seed)
  options = "--trials 20 --seed {seed} --threshold {threshold * 5}%"
  report = run_drift(plowed_site, with_header(rows.join("\n")), options).stdout
  tables = report.split_text("\n\n").list()[1..]

  var flags = 0
  for group, kind in ["Roman", "Glazed"] {
    expect tables[group].starts_with("{kind} pots, small\n")
    for at, interval in ["Top", "Base"] {
      found = bags.sum(bag => if Int(bag.kind) == group and Int(bag.interval) == at {
        bag.count
      } else {
        0
      })

      hits = all_trials.count(trial => trial.tallies[group].dug[at] >= found)
      is_rare = hits < threshold
      if is_rare { flags += 1 }

      cells = tables[group].lines()[3 + at].words().list()
      expect cells[0] == interval and cells[2] == "{found}"
      expect found == 0 or cells[5] == "{hits * 5}%"
      expect cells.has("FLAGGED") == is_rare
      expect report.contains("\nFLAGGED   {kind} pots, small: {found} in {interval}, ") == is_rare
    }
  }

  expect report.count("FLAGGED") == 2 * flags
}

test "finds in their own layer are an oddity only if there are too many" {
  expect run_drift(still_site, with_header("Base,Roman pots,small,8")).stdout
    .contains("No find lies outside its own layer")
  expect run_drift(still_site, with_header("Base,Roman pots,small,9")).stdout
    .contains("FLAGGED   Roman pots, small: 9 in Base, within")
}

test "a total that the trials don't match gets a caution" {
  expect run_drift(still_site, "{still_finds}\nTop,Glazed pots,small,30").stdout
    .contains("- Glazed pots, small: the catalog has 33 in all, but trials dig 3.")
}

test "a catalog that the trials match gets no caution" {
  finds = still_finds.replace("Base,Glazed", "Top,Glazed")
  expect run_drift(still_site, finds, "--trials 200").stdout.ends_with("and no entry is flagged.\n")
}

test "a find between two layers is flagged, with a caution that the trials are too few" {
  site = """
    occupation 200 BCE to 100 BC 4 small pots
    occupation 100 CE to 200 2 small pots
    deposit 100 BC to AD 100 20 cm
    interval 0 to 10 cm A
    interval 10 to 20 cm B
    interval 20 to 30 cm C
    """
  expected = """
    50 trials with seed 7. An entry is flagged if under 0.1% of them put as many finds there.

    pots, small
    6 dropped. On average 4.0 buried, 2.0 on the surface, 0.0 eroded away. The dig misses 0.0.
    interval     cm  catalog  mean  95% range  as many
    A          0-10        2  2.00          2     100%
    B         10-20        1  0.00          0       0%  FLAGGED
    C         20-30        3  4.00          4     100%

    1 oddity, 1 flagged
    FLAGGED   pots, small: 1 in B, between its own layers
              Mixing alone put at least that many there in 0 of 50 trials (0%).

    Cautions
    - Flags can come by chance: judged like the catalog, 0 of 50 trials (0%) get one.
    - A threshold of 0.1% needs at least 10,000 trials to be reliable.

    """
  finds = with_header("A,pots,small,2\nB,pots,small,1\nC,pots,small,3")
  expect run_drift(site, finds, "--trials 50 --threshold 0.1% --seed 7")
    == CommandResult { stdout: expected }
}
