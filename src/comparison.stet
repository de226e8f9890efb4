// Sets the catalog beside the trials.
import ./catalog { Catalog }
import ./layer { Position }
import ./rarity { Frequency, Spread, Threshold }
import ./site { Site }
import ./tally { Tally }
import ./trials { Trial }

// How one group's finds compare with the trials.
pub data Comparison {
  finds: Int,  // In the catalog, over all the intervals.
  total: Total,
  fates: Fates,
  entries: List<Entry>,       // For each interval.
  positions: List<Position>,  // For each interval, or empty if there are no finds to place.
}

// How many of a group's objects the trials drop, and how near they come to the catalog's total.
pub type Total = counted(dropped: Int, dug: Spread) | matched(dropped: Spread, gave_up: Frequency)

// Where a group's objects end up, as means over the trials.
pub data Fates { buried: F64, on_surface: F64, eroded: F64, missed: F64 }

// One group's finds in one interval.
pub data Entry {
  cataloged: Int,
  simulated: Spread,
  as_many: Frequency,  // How often the trials put at least as many here.
  is_flagged: Bool,
}

// Whether the share of trials that put at least the cataloged count here is below the threshold.
pub spec fn is_rare(
  catalog: Catalog,
  all_trials: [Trial],
  group_index: Int,
  interval_index: Int,
  threshold: Threshold,
) -> Bool {
  found = catalog.counts.get(group_index)?.get(interval_index) else return false
  hits = all_trials.count(
    trial => trial.tallies.get(group_index)?.dug.get(interval_index) is some(dug) and dug >= found
  )
  hits * 1_000_000 < threshold.millionths * all_trials.size
}

pub fn compare(
  site: Site,
  catalog: Catalog,
  all_trials: [Trial],
  group_index: Int,
  threshold: Threshold,
) -> Comparison {
  group = site.groups[group_index]
  finds = catalog.counts[group_index].sum()
  Comparison {
    finds,
    total: if group.is_matched() {
      matched_total(all_trials, group_index, finds)
    } else {
      counted_total(all_trials, group_index)
    },
    fates: Fates {
      buried: mean(all_trials, group_index, tally => tally.buried),
      on_surface: mean(all_trials, group_index, tally => tally.on_surface),
      eroded: mean(all_trials, group_index, tally => tally.eroded),
      missed: mean(all_trials, group_index, tally => tally.missed),
    },
    entries: List.filled_by(site.intervals.size, at => {
      entry(catalog, all_trials, group_index, at, threshold)
    }),
    positions: if finds > 0 { layer.positions(site, group) } else { [] },
  }
}

fn entry(
  catalog: Catalog,
  all_trials: [Trial],
  group_index: Int,
  interval_index: Int,
  threshold: Threshold,
) -> Entry {
  require all_trials.size > 0

  // An entry is flagged exactly when it's rarer in the trials than the threshold.
  spec found = catalog.counts[group_index][interval_index]
  spec hits = all_trials.count(trial => trial.tallies[group_index].dug[interval_index] >= found)
  claim result.is_flagged == (hits * 1_000_000 < threshold.millionths * all_trials.size)
  claim result.is_flagged == is_rare(catalog, all_trials, group_index, interval_index, threshold)
  claim result.cataloged == found
  claim result.as_many.hits == hits and result.as_many.trials == all_trials.size

  // Nobody is sent to explain finds that aren't there, or that every trial produced.
  claim if result.is_flagged { found > 0 and hits < all_trials.size }

  cataloged = catalog.counts[group_index][interval_index]
  simulated = counts_dug(all_trials, group_index, interval_index)
  as_many = rarity.frequency(cataloged, simulated)
  Entry {
    cataloged,
    simulated: rarity.spread(simulated),
    as_many,
    is_flagged: as_many.is_below(threshold),
  }
}

fn counts_dug(all_trials: [Trial], group_index: Int, interval_index: Int) -> List<Int> {
  all_trials.map(trial => Int(trial.tallies[group_index].dug[interval_index]))
}

fn counted_total(all_trials: [Trial], group_index: Int) -> Total {
  dug = rarity.spread(all_trials.map(trial => trial.tallies[group_index].dug.sum()))
  :counted(all_trials[0].tallies[group_index].objects, dug)
}

fn matched_total(all_trials: [Trial], group_index: Int, finds: Int) -> Total {
  dropped = rarity.spread(all_trials.map(trial => Int(trial.tallies[group_index].objects)))
  fell_short = all_trials.count(trial => trial.tallies[group_index].bagged() < finds)
  :matched(dropped, Frequency { hits: fell_short, trials: all_trials.size })
}

fn mean(all_trials: [Trial], group_index: Int, count: fn(Tally) -> Int) -> F64 {
  F64(all_trials.sum(trial => count(trial.tallies[group_index]))) / F64(all_trials.size)
}

// Returns how often a trial would have an entry flagged if it were the catalog. With many entries,
// that's far more often than the threshold.
pub fn flagged_by_chance(all_trials: [Trial], threshold: Threshold) -> Frequency {
  require all_trials.size > 0

  var has_flag = List.filled(all_trials.size, false)
  for group_index, tally in all_trials[0].tallies {
    for interval_index in 0..tally.dug.size {
      simulated = counts_dug(all_trials, group_index, interval_index)
      highest = rarity.highest_ordinary(simulated, threshold)
      for at, count in simulated {
        if count > highest { has_flag[at] = true }
      }
    }
  }

  Frequency { hits: has_flag.count(is_flagged => is_flagged), trials: all_trials.size }
}
