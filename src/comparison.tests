import ./samples { site_of }

const five_percent = Threshold { millionths: 50_000 }

// Each of five pots has one chance in four of landing in each interval.
fn plowed_trials(count: Size) -> List<Trial> {
  trials.run(site_of("occupation 1 to 2 5 small pots\nplowing 2 to 3 40 cm"), [0], count, 1)
}

test "frequencies follow the binomial distribution" {
  all_trials = plowed_trials(10_000)
  found = Catalog { counts: [[0, 1, 3, 4]] }
  for interval, chance in [1.0, 781.0 / 1024.0, 106.0 / 1024.0, 16.0 / 1024.0] {
    judged = entry(found, all_trials, 0, interval, five_percent)
    expect (F64(judged.as_many.hits) / 10_000.0 - chance).abs() < 0.015
    expect judged.is_flagged == (interval == 3)
  }
}

test "the chance of a flag is what judging each trial as a catalog gives" (threshold: Threshold) {
  all_trials = plowed_trials(30)
  flagged = all_trials.count(trial => {
    found = Catalog { counts: [trial.tallies[0].dug.map(count => Int(count))] }
    [0, 1, 2, 3].any(interval => entry(found, all_trials, 0, interval, threshold).is_flagged)
  })

  expect flagged_by_chance(all_trials, threshold) == Frequency { hits: flagged, trials: 30 }
}
