// Runs a site's history many times, and digs the column after each.
import parallel
import random { Rng }
import ./bedrock
import ./drift
import ./height
import ./lag
import ./matching
import ./site { Group, Occupation, Site, SizeName, Year }
import ./tally { Tally }
import ./timeline { Step }

// One tally for each of the site's groups.
pub data Trial { tallies: List<Tally> }

// `totals` has the catalog's finds for each group, and is all that the trials know of it.
//
// Each trial has its own stream of random numbers, so the results don't depend on how many cores
// share the work, and asking for more trials leaves the earlier ones as they were.
pub fn run(site: Site, totals: [Size], count: Size, seed: Int) -> List<Trial> uses nothing {
  require totals.size == site.groups.size
  proved require bedrock.fits(site)
  claim result.size == count

  // Every trial counts each object of each group, once.
  claim every trial in result {
    trial.tallies.size == site.groups.size and every at, group in site.groups {
      is_complete(trial.tallies[at], group, totals[at])
        and trial.tallies[at].dug.size == site.intervals.size
    }
  }

  // No object is eroded away if none is ever at risk.
  claim every trial in result {
    every at, group in site.groups {
      if is_safe(group, site) { trial.tallies[at].eroded == 0 }
    }
  }

  timelines = site.groups.map(group => timeline.steps(site, group))
  parallel.filled_by(count, number => {
    var rng = random.stream(seed, number), tallies = List<Tally>()
    for at, group in site.groups {
      invariant tallies.size == at and every done, tally in tallies {
        is_complete(tally, site.groups[done], totals[done])
          and tally.dug.size == site.intervals.size
      }

      invariant every done, tally in tallies {
        if is_safe(site.groups[done], site) { tally.eroded == 0 }
      }

      tallies.push(
        if group.is_matched() {
          dig_to_match(site, group, totals[at], timelines[at], edit rng)
        } else {
          dig(site, group, timelines[at], edit rng)
        }
      )
    }

    Trial { tallies }
  })
}

// Whether a trial dropped as many objects as it should.
spec fn is_complete(tally: Tally, group: Group, finds: Int) -> Bool {
  if group.is_matched() {
    meets_total(tally, finds)
  } else {
    tally.objects == dropped(group.occupations)
  }
}

// No trial bags more than the catalog has, and it bags fewer only after dropping 100 for each find.
spec fn meets_total(tally: Tally, finds: Int) -> Bool {
  tally.dug.sum() <= finds
    and tally.objects <= 100 * finds
    and (tally.dug.sum() == finds or tally.objects == 100 * finds)
}

spec fn dropped(occupations: [Occupation]) -> Int {
  occupations.sum(occupation => if occupation.amount is :count(objects) { objects } else { 0 })
}

// Whether erosion can take an object of this size from the surface in this year.
spec fn is_risky(year: Int, site: Site, size: SizeName) -> Bool {
  not height.deposit_keeps_up(site, year)
    and not lag.is_left(site, size, year)
    and site.erosions.any(erosion => { erosion.years.has(year) and not erosion.leaves(size) })
}

spec fn is_safe(group: Group, site: Site) -> Bool {
  every occupation in group.occupations {
    every year: Year {
      if year >= occupation.years.start { not is_risky(year, site, group.size) }
    }
  }
}

// Nothing is eroded away in years when deposit keeps up with erosion, or when that leaves its size.
pub proof fn safe_years_spare(step: Step, site: Site, size: SizeName) {
  require site.is_steady(step.years),
    step.has_lag_of(site, size, step.years.start),
    step.has_ground_of(site)
  require every year in step.years.start..step.years.end { not is_risky(year, site, size) }
  claim drift.spares(step)

  if not step.is_too_heavy {
    prove every year in step.years.start..step.years.end {
      height.deposit_keeps_up(site, year)
    } by {
      lag.lasts(site, size, step.years, year)
      if site.erosions.all(each => not each.years.has(year) or each.leaves(size)) {
        lag.is_left_if_unopposed(site, size, year)
      }
    }

    height.never_falls_between(site, step.years.start, step.years.end)
    prove every at in 0..step.between_passes.size { step.between_passes[at].rise >= 0 } by {
      height.never_falls(site, step.years.start + at)
    }
  }
}

// A group's steps are fit to follow an object of any of its occupations.
proof fn steps_suit(occupation: Occupation, group: Group, steps: [Step], site: Site) {
  require any each in site.groups { identical(each, group) }
  require group.occupations.has(occupation)
  require timeline.is_history(steps, site, group), bedrock.fits(site)
  claim drift.can_drop_in(occupation.years, steps) and timeline.rest_on_rock(steps)
  claim steps.size > 0 and steps[0].years.start <= occupation.years.start
  claim steps[steps.size - 1].shift.rock == site.bedrock
  claim if is_safe(group, site) {
    steps.all(step => step.years.start < occupation.years.start or drift.spares(step))
  }

  prove site.turns_in(occupation.years.start) and site.turns_in(occupation.years.end)

  bedrock.history_rests(steps, site, group)
  prove every step in steps {
    if is_safe(group, site) and step.years.start >= occupation.years.start { drift.spares(step) }
  } by {
    safe_years_spare(step, site, group.size)
  }
}

fn dig(site: Site, group: Group, steps: [Step], edit rng: Rng) -> Tally {
  proved require any each in site.groups { identical(each, group) }
  proved require timeline.is_history(steps, site, group), bedrock.fits(site)
  claim result.objects == dropped(group.occupations) and result.dug.size == site.intervals.size
  claim if is_safe(group, site) { result.eroded == 0 }

  // Nothing is dug from below the bedrock.
  claim before Tally.add(_, place, _, rock) { rock == site.bedrock and not place.is_below(rock) }

  // The occupations take turns, and each drops all its objects in its own years.
  claim result.objects == drift.follow.calls.size
  claim before drift.follow(period, _, _) {
    any at, occupation in group.occupations {
      period == occupation.years
        and dropped(group.occupations[..at])
          <= drift.follow.calls.size
          < dropped(group.occupations[..at + 1])
    }
  }

  var tally = Tally(site.intervals.size)
  for at, occupation in group.occupations {
    proof steps_suit(occupation, group, steps, site)
    :count(objects) = occupation.amount else panic("the group isn't matched")
    for done in 0..objects {
      invariant tally.objects == dropped(group.occupations[..at]) + done
      invariant tally.objects == drift.follow.calls.size

      place = drift.follow(occupation.years, steps, edit rng)
        else panic("the steps run to the end of every occupation")
      tally.add(place, site.intervals, site.bedrock)
    }
  }

  tally
}

fn dig_to_match(site: Site, group: Group, finds: Size, steps: [Step], edit rng: Rng) -> Tally {
  proved require any each in site.groups { identical(each, group) }
  proved require timeline.is_history(steps, site, group), bedrock.fits(site)
  claim meets_total(result, finds) and result.dug.size == site.intervals.size
  claim if is_safe(group, site) { result.eroded == 0 }

  // Nothing is dug from below the bedrock.
  claim before Tally.add(_, place, _, rock) { rock == site.bedrock and not place.is_below(rock) }

  // Each object that's dropped is counted, and none is dropped once the total has been bagged.
  claim result.objects == drift.follow.calls.size
  claim before Tally.add(so_far, _, _, _) { so_far.dug.sum() < finds }

  // Each object is dropped in the years of the occupation that was just drawn.
  claim before drift.follow(period, _, _) {
    last Rng.weighted returned some(drawn) and period == group.occupations[drawn].years
  }

  shares = matching.shares(group)
  var tally = Tally(site.intervals.size)
  while matching.needs_more(tally, finds) {
    at = rng.weighted(shares) else panic("the shares make 100%")
    proof steps_suit(group.occupations[at], group, steps, site)
    place = drift.follow(group.occupations[at].years, steps, edit rng)
      else panic("the steps run to the end of every occupation")
    tally.add(place, site.intervals, site.bedrock)
  }

  tally
}
