// Runs a site's history many times, and digs the column after each.
import parallel
import random { Rng }
import ./drift
import ./site { Group, Site }
import ./tally { Tally }
import ./timeline { Step }

// One tally for each of the site's groups.
pub data Trial { tallies: List<Tally> }

// Each trial has its own stream of random numbers, so the results don't depend on how many cores
// share the work, and asking for more trials leaves the earlier ones as they were.
pub fn run(site: Site, count: Size, seed: Int) -> List<Trial> uses nothing {
  claim result.size == count

  // Every trial counts each object of each group, once.
  claim every trial in result {
    trial.tallies.size == site.groups.size and every at, group in site.groups {
      trial.tallies[at].objects == dropped(group)
        and trial.tallies[at].dug.size == site.intervals.size
    }
  }

  timelines = site.groups.map(group => timeline.steps(site, group.size))
  parallel.filled_by(count, number => {
    var rng = random.stream(seed, number), tallies = List<Tally>()
    for at, group in site.groups {
      invariant tallies.size == at and every done, tally in tallies {
        tally.objects == dropped(site.groups[done]) and tally.dug.size == site.intervals.size
      }

      tallies.push(dig(site, group, timelines[at], edit rng))
    }

    Trial { tallies }
  })
}

spec fn dropped(group: Group) -> Int { group.occupations.sum(occupation => occupation.objects) }

fn dig(site: Site, group: Group, steps: [Step], edit rng: Rng) -> Tally {
  proved require any each in site.groups { identical(each, group) }
  proved require timeline.is_history(steps, site, group.size)
  claim result.objects == dropped(group) and result.dug.size == site.intervals.size

  var tally = Tally(site.intervals.size)
  for at, occupation in group.occupations {
    prove site.turns_in(occupation.years.start)
    for done in 0..occupation.objects {
      invariant tally.objects == group.occupations[..at].sum(each => each.objects) + done

      place = drift.follow(occupation.years, steps, edit rng)
        else panic("the steps run to the end of every occupation")
      tally.add(place, site.intervals)
    }
  }

  tally
}
