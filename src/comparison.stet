// Sets the catalog beside the trials.
import ./catalog { Catalog }
import ./rarity { Frequency, Spread, Threshold }
import ./trials { Trial }

// One group's finds in one interval.
pub data Entry {
  cataloged: Int,
  simulated: Spread,
  as_many: Frequency,  // How often the trials put at least as many here.
  is_flagged: Bool,
}

// Whether the share of trials that put at least the cataloged count here is below the threshold.
pub spec fn is_rare(
  catalog: Catalog,
  all_trials: [Trial],
  group: Int,
  interval: Int,
  threshold: Threshold,
) -> Bool {
  found = catalog.counts.get(group)?.get(interval) else return false
  hits = all_trials.count(
    trial => trial.tallies.get(group)?.dug.get(interval) is some(dug) and dug >= found
  )
  hits * 1_000_000 < threshold.millionths * all_trials.size
}

pub fn entry(
  catalog: Catalog,
  all_trials: [Trial],
  group: Int,
  interval: Int,
  threshold: Threshold,
) -> Entry {
  require all_trials.size > 0

  // An entry is flagged exactly when it's rarer in the trials than the threshold.
  spec found = catalog.counts[group][interval]
  spec hits = all_trials.count(trial => trial.tallies[group].dug[interval] >= found)
  claim result.is_flagged == (hits * 1_000_000 < threshold.millionths * all_trials.size)
  claim result.is_flagged == is_rare(catalog, all_trials, group, interval, threshold)
  claim result.cataloged == found
  claim result.as_many.hits == hits and result.as_many.trials == all_trials.size

  // Nobody is sent to explain finds that aren't there, or that every trial produced.
  claim if result.is_flagged { found > 0 and hits < all_trials.size }

  cataloged = catalog.counts[group][interval]
  simulated = counts_dug(all_trials, group, interval)
  as_many = rarity.frequency(cataloged, simulated)
  Entry {
    cataloged,
    simulated: rarity.spread(simulated),
    as_many,
    is_flagged: as_many.is_below(threshold),
  }
}

fn counts_dug(all_trials: [Trial], group: Int, interval: Int) -> List<Int> {
  all_trials.map(trial => Int(trial.tallies[group].dug[interval]))
}

// Summarizes how many of a group's objects a trial digs from all the intervals together.
pub fn total_dug(all_trials: [Trial], group: Int) -> Spread {
  rarity.spread(all_trials.map(trial => trial.tallies[group].dug.sum()))
}

// Returns how often a trial stopped short of a matched group's finds.
pub fn gave_up(all_trials: [Trial], group: Int, finds: Int) -> Frequency {
  hits = all_trials.count(trial => trial.tallies[group].bagged() < finds)
  Frequency { hits, trials: all_trials.size }
}

// Returns how often a trial would have an entry flagged if it were the catalog. With many entries,
// that's far more often than the threshold.
pub fn flagged_by_chance(all_trials: [Trial], threshold: Threshold) -> Frequency {
  require all_trials.size > 0

  var has_flag = List.filled(all_trials.size, false)
  for group, tally in all_trials[0].tallies {
    for interval in 0..tally.dug.size {
      simulated = counts_dug(all_trials, group, interval)
      highest = rarity.highest_ordinary(simulated, threshold)
      for at, count in simulated {
        if count > highest { has_flag[at] = true }
      }
    }
  }

  Frequency { hits: has_flag.count(is_flagged => is_flagged), trials: all_trials.size }
}
