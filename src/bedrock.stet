// Checks that a site's history has room above its bedrock.
import ./ground { Ground }
import ./height { changes, is_even }
import ./site { Group, Site, Span, Year }
import ./timeline { Step }

// What would go below the rock, and when.
pub type Clash = ground(Year) | plow(Year)

// Whether the ground is never below the rock, and no plow is ever deeper than the soil.
pub spec fn fits(site: Site) -> Bool {
  every year: Int { fits_in(site, year) }
}

// The plow passes at both ends of a year.
spec fn fits_in(site: Site, year: Int) -> Bool {
  first = height.rock(site, year) else return true
  last = height.rock(site, year + 1) else return true
  min(first, last) >= 0
    and site.plowings.all(each => not each.years.has(year) or each.reach <= min(first, last))
}

pub fn find_clash(site: Site) -> Clash? {
  claim (result is none) == fits(site)

  if site.bedrock is none { return none }

  turns = timeline.turning_years(site)
  var ground = Ground(site)
  prove every change in changes(site) { site.turns_in(change.years.start) }
  prove every year in turns { turns[0] <= year <= turns[turns.size - 1] }
  for at in 1..turns.size {
    invariant if turns.size > 0 { ground.is_at(site, turns[at - 1]) }
    invariant if turns.size > 0 {
      every year in turns[0]..turns[at - 1] { fits_in(site, year) }
    }

    stretch = Span { start: turns[at - 1], end: turns[at] }
    prove site.is_steady(stretch)
    proof steady_is_even(site, stretch)
    shift = ground.advance(stretch)
    last = shift.rock else panic("the site has bedrock")

    // The ground moves only one way in a stretch, so the soil is thinnest at one of its ends.
    (year, thinnest) = if shift.rise < 0 {
      (stretch.end, last)
    } else {
      (stretch.start, last - shift.rise)
    }

    reach = timeline.deepest_plow(site, stretch.start)
    proof ends_decide(site, stretch, thinnest, reach)
    if thinnest < 0 { return :ground(year) }
    if thinnest < reach { return :plow(year) }
  }

  prove every year: Int { fits_in(site, year) } by {
    if turns.size == 0 or year >= turns[turns.size - 1] {
      fits_after(site, year)
    } else if year < turns[0] {
      fits_before(site, year, turns[0])
    }
  }

  none
}

proof fn steady_is_even(site: Site, years: Span) {
  require site.is_steady(years)
  claim is_even(changes(site), years)

  prove every change in changes(site) {
    site.turns_in(change.years.start) and site.turns_in(change.years.end)
  }
}

proof fn ends_decide(site: Site, years: Span, thinnest: Int, reach: Int) {
  require site.is_steady(years), reach >= 0
  require height.rock(site, years.start) is some(first)
    and height.rock(site, years.end) is some(last)
    and thinnest == min(first, last)
  require site.plowings.all(each => not each.years.has(years.start) or each.reach <= reach)
  require reach == 0
    or site.plowings.any(each => each.years.has(years.start) and each.reach == reach)
  claim if thinnest >= reach {
    every year in years.start..years.end { fits_in(site, year) }
  } else {
    not (fits_in(site, years.start) and fits_in(site, years.end - 1))
  }

  steady_is_even(site, years)
  prove every each in site.plowings {
    site.turns_in(each.years.start) and site.turns_in(each.years.end)
  }

  prove every year in years.start..years.end { thinnest < reach or fits_in(site, year) } by {
    height.lowest_at_an_end(site, years, year)
  }
}

proof fn fits_before(site: Site, year: Int, first: Int) {
  require year < first,
    fits_in(site, first),
    every turn: Int {
      if site.turns_in(turn) { first <= turn }
    }

  claim fits_in(site, year)

  prove every change in changes(site) { site.turns_in(change.years.start) }
  prove every each in site.plowings { site.turns_in(each.years.start) }

  height.nothing_before(site, 1, year)
  height.nothing_before(site, 1, year + 1)
  height.nothing_before(site, 1, first)
}

proof fn fits_after(site: Site, year: Int) {
  require every turn: Int {
    if site.turns_in(turn) { turn <= year }
  }

  claim fits_in(site, year)

  prove every change in changes(site) { site.turns_in(change.years.end) }
  prove every each in site.plowings { site.turns_in(each.years.end) }

  height.nothing_after(site, year)
}

// The steps of a site that fits leave its rock at the depth that the site gives.
pub proof fn history_rests(steps: [Step], site: Site, group: Group) {
  require fits(site), timeline.is_history(steps, site, group), steps.size > 0
  claim timeline.rest_on_rock(steps) and steps[steps.size - 1].shift.rock == site.bedrock

  prove every step in steps { step.rests_on_rock() } by { step_rests(step, site) }
  prove every change in changes(site) { site.turns_in(change.years.end) }

  height.nothing_after(site, steps[steps.size - 1].years.end)
}

proof fn step_rests(step: Step, site: Site) {
  require fits(site),
    site.is_steady(step.years),
    step.has_ground_of(site),
    step.has_plow_of(site, step.years.start)
  claim step.rests_on_rock()

  prove every each in site.plowings { site.turns_in(each.years.end) }
  prove fits_in(site, step.years.start) and fits_in(site, step.years.end - 1)
  prove every at, shift in step.between_passes { shift.has_soil(step.plow_reach) } by {
    prove fits_in(site, step.years.start + at)
  }
}
