// Runs a site's history many times, and digs the column after each.
import parallel
import random { Rng }
import ./drift
import ./site { Group, Interval, Site }
import ./tally { Tally }
import ./timeline { Step }

// One tally for each of the site's groups.
pub data Trial { tallies: List<Tally> }

// Each trial has its own stream of random numbers, so the results don't depend on how many cores
// share the work, and asking for more trials leaves the earlier ones as they were.
pub fn run(site: Site, count: Size, seed: Int) -> List<Trial> uses nothing {
  claim result.size == count

  timelines = site.groups.map(group => timeline.steps(site, group.size))
  parallel.filled_by(count, number => {
    var rng = random.stream(seed, number), tallies = List<Tally>()
    for at, group in site.groups {
      tallies.push(dig(group, timelines[at], site.intervals, edit rng))
    }

    Trial { tallies }
  })
}

fn dig(group: Group, steps: [Step], intervals: [Interval], edit rng: Rng) -> Tally {
  // Each object that was dropped is counted, once.
  claim result.objects == group.occupations.sum(occupation => occupation.objects)

  var tally = Tally(intervals.size)
  for at, occupation in group.occupations {
    for done in 0..occupation.objects {
      invariant tally.objects == group.occupations[..at].sum(each => each.objects) + done

      place = drift.follow(occupation.years, steps, edit rng)
        else panic("the steps run to the end of every occupation")
      tally.add(place, intervals)
    }
  }

  tally
}
