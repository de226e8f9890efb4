// Cuts a site's history into the steps that a trial takes. Nothing here is left to chance.
import ./ground { Ground, Shift }
import ./height { changes, is_even }
import ./lag { Lag, is_left }
import ./site { Band, Burrower, Group, Site, SizeName, Span, Year }
import ./soil { Length }

const century = 100

// Only for speed. An object skips a step's passes if nothing else can disturb it in that step,
// which is likelier in a short one.
const longest_plowed_step = 10

// What happens to objects of one size during some years. No event starts or ends inside a step.
pub data Step {
  years: Span,
  shift: Shift,
  is_too_heavy: Bool,  // Whether erosion leaves the objects behind.
  plow_reach: Length,
  between_passes: List<Shift>,  // The shift, cut at the plow's passes, which are a year apart.
  burrowers: List<Burrower>,
  trampling: Band?,  // Where the objects that are dropped in these years are trodden to.
}

// Returns which of `between_passes` is under way this long before the end, and what's left of it.
pub fn Step.shift_under_way(self, years_left: F64) -> (Size, F64) {
  proved require @between_passes.size > 0
  claim result.0 < @between_passes.size

  if years_left >= @shift.duration { return (0, @between_passes[0].duration) }
  last = @between_passes.size - 1
  var years_after = @shift.duration
  for at, shift in @between_passes[..last] {
    years_after -= shift.duration
    if years_left > years_after { return (at, min(years_left - years_after, shift.duration)) }
  }

  (last, years_left)
}

// Returns the depth of any bedrock this long before the end. An object goes through a step either
// at once or year by year, and rounding can make the two differ on whether a move has come yet. The
// shallower rock is safe for both.
pub fn Step.rock_at(self, years_left: F64) -> Int? {
  proved require @between_passes.size > 0

  (at, part) = @shift_under_way(years_left)
  min(try @shift.rock_at(years_left), try @between_passes[at].rock_at(part))
}

// Whether the steps go through each year from `start` to `end` once, in order.
spec fn covers(steps: [Step], start: Int, end: Int) -> Bool {
  if steps.size == 0 { return start == end }
  steps[0].years.start == start
    and steps[steps.size - 1].years.end == end
    and every at in 1..steps.size { steps[at].years.start == steps[at - 1].years.end }
}

// Whether the step has the mixing and the lag that the site gives this size that year.
pub spec fn Step.has_events_of(self, site: Site, size: SizeName, year: Int) -> Bool {
  @has_plow_of(site, year)
    and @has_burrowers_of(site, size, year)
    and @has_lag_of(site, size, year)
    and @has_trampling_of(site, size)
}

pub spec fn Step.has_plow_of(self, site: Site, year: Int) -> Bool {
  site.plowings.all(each => not each.years.has(year) or each.reach <= @plow_reach)
    and (@plow_reach == 0
      or site.plowings.any(each => each.years.has(year) and each.reach == @plow_reach))
}

pub spec fn Step.has_burrowers_of(self, site: Site, size: SizeName, year: Int) -> Bool {
  at_work = site.burrowings.filter(
    each => each.years.has(year) and (each.size is none or each.size?.key == size.key)
  )
  identical(@burrowers, at_work.map(each => each.burrower))
}

spec fn Step.has_trampling_of(self, site: Site, size: SizeName) -> Bool {
  band = @trampling else return site.tramplings.all(each => not each.covers(size))
  site.tramplings.any(each => each.covers(size) and each.band == band)
}

pub spec fn Step.has_lag_of(self, site: Site, size: SizeName, year: Int) -> Bool {
  @is_too_heavy == is_left(site, size, year)
}

// Whether the ground moves as its height says, over the step and between any two passes of the
// plow.
pub spec fn Step.has_ground_of(self, site: Site) -> Bool {
  @shift.rise == height.at(site, @years.end) - height.at(site, @years.start)
    and @shift.rise == @between_passes.sum(shift => shift.rise)
    and @shift.rock == height.rock(site, @years.end)
    and follow_ground(@between_passes, site, @years, @plow_reach > 0)
}

spec fn follow_ground(shifts: [Shift], site: Site, years: Span, is_yearly: Bool) -> Bool {
  if not is_yearly {
    return shifts.size == 1
      and shifts[0].rise == height.at(site, years.end) - height.at(site, years.start)
      and shifts[0].rock == height.rock(site, years.end)
  }

  shifts.size == years.end - years.start and every at in 0..shifts.size {
    shifts[at].rise == height.at(site, years.start + at + 1) - height.at(site, years.start + at)
      and shifts[at].rock == height.rock(site, years.start + at + 1)
  }
}

// Whether any bedrock stays put between the passes, and neither the ground nor the plow goes below
// it.
pub spec fn Step.rests_on_rock(self) -> Bool {
  passes = @between_passes
  passes.size > 0
    and passes[0].first_rock() == @shift.first_rock()
    and passes[passes.size - 1].rock == @shift.rock
    and @shift.has_soil(@plow_reach)
    and passes.all(shift => shift.has_soil(@plow_reach))
    and every at in 1..passes.size { passes[at].first_rock() == passes[at - 1].rock }
}

pub spec fn rest_on_rock(steps: [Step]) -> Bool {
  steps.all(step => step.rests_on_rock())
    and every at in 1..steps.size { steps[at].shift.first_rock() == steps[at - 1].shift.rock }
}

// Whether these steps are all of the site's history from a group's first year on, as its objects
// meet it.
pub spec fn is_history(steps: [Step], site: Site, group: Group) -> Bool {
  from = group.first_year()
  has_no_gap = every at in 1..steps.size { steps[at].years.start == steps[at - 1].years.end }
  has_every_event = every year: Int {
    if site.turns_in(year) {
      if steps.size == 0 {
        year <= from
      } else {
        steps[0].years.start <= max(year, from) and year <= steps[steps.size - 1].years.end
      }
    }
  }

  has_no_gap and has_every_event and every step in steps {
    site.is_steady(step.years)
      and step.has_events_of(site, group.size, step.years.start)
      and step.has_ground_of(site)
  }
}

// The years before the group's first occupation get no steps, however many they are.
pub fn steps(site: Site, group: Group) -> List<Step> {
  claim is_history(result, site, group)
  claim every step in result { step.years.length() <= 100 }

  size = group.size
  from = group.first_year()
  turns = turning_years(site)
  var ground = Ground(site), lag = Lag(site, size), all = List<Step>()
  prove every change in changes(site) { site.turns_in(change.years.start) }
  prove every year in turns { turns[0] <= year }
  for at in 1..turns.size {
    // The ground and the lag go through every stretch, even one that gets no steps.
    invariant if turns.size > 0 { ground.is_at(site, turns[at - 1]) }
    invariant if turns.size > 0 { lag.is_at(site, size, turns[at - 1]) }
    invariant if all.size > 0 { from < turns[at - 1] }
    invariant if turns.size > 0 {
      start = all.first()?.years.start else turns[at - 1]
      start <= max(turns[0], from) and covers(all, start, turns[at - 1])
    }

    stretch = Span { start: turns[at - 1], end: turns[at] }
    is_too_heavy = lag.advance(stretch)
    if stretch.end <= from {
      _ = shifts(stretch, is_yearly: false, edit ground, proof_only(site))
      continue
    }

    next = steps_between(site, size, stretch, is_too_heavy, edit ground)
    prove every step in next { step.has_events_of(site, size, step.years.start) } by {
      events_last(step, site, size, stretch, step.years.start)
    }

    all.append(next)
  }

  all
}

// The events of a stretch's first year are those of all its years.
proof fn events_last(step: Step, site: Site, size: SizeName, stretch: Span, year: Int) {
  require site.is_steady(stretch), stretch.has(year), step.has_events_of(site, size, stretch.start)
  claim step.has_events_of(site, size, year)

  prove every each in site.plowings { each.years.has(year) == each.years.has(stretch.start) } by {
    prove site.turns_in(each.years.start) and site.turns_in(each.years.end)
  }

  lag.lasts(site, size, stretch, year)
  prove every each in site.burrowings { each.years.has(year) == each.years.has(stretch.start) } by {
    prove site.turns_in(each.years.start) and site.turns_in(each.years.end)
  }
}

// Returns the years in which anything starts or ends, in order.
pub fn turning_years(site: Site) -> List<Year> {
  claim every year: Int {
    if site.turns_in(year) { result.has(year) }
  }

  claim every at in 1..result.size { result[at - 1] < result[at] }
  claim result.size != 1

  spans = event_spans(site)
  var years = Set<Year>()
  for at, span in spans {
    invariant every done in spans[..at] { years.has(done.start) and years.has(done.end) }

    years.extend([span.start, span.end])
  }

  years.keys().sorted()
}

fn event_spans(site: Site) -> List<Span> {
  claim every deposit in site.deposits { result.has(deposit.years) }
  claim every erosion in site.erosions { result.has(erosion.years) }
  claim every plowing in site.plowings { result.has(plowing.years) }
  claim every burrowing in site.burrowings { result.has(burrowing.years) }
  claim every group in site.groups {
    every occupation in group.occupations { result.has(occupation.years) }
  }

  site.deposits.map(deposit => deposit.years)
    + site.erosions.map(erosion => erosion.years)
    + site.plowings.map(plowing => plowing.years)
    + site.burrowings.map(burrowing => burrowing.years)
    + site.groups.flat_map(group => group.occupations.map(occupation => occupation.years))
}

// Divides a stretch in which nothing starts or ends into steps of nearly equal length.
fn steps_between(
  site: Site,
  size: SizeName,
  stretch: Span,
  is_too_heavy: Bool,
  edit ground: Ground,
) -> List<Step> {
  proved require site.is_steady(stretch), ground.is_at(site, stretch.start)
  proved require is_too_heavy == is_left(site, size, stretch.start)
  claim ground.is_at(site, stretch.end)
  claim every step in result { step.has_ground_of(site) }
  claim covers(result, stretch.start, stretch.end)
  claim every step in result { step.has_events_of(site, size, stretch.start) }
  claim every step in result {
    stretch.start <= step.years.start
      and step.years.end <= stretch.end
      and step.years.length() <= 100
  }

  plow_reach = deepest_plow(site, stretch.start)
  burrowers = site.burrowings.filter_map(burrowing => {
    moves_this_size = burrowing.size is none or burrowing.size?.key == size.key
    if moves_this_size and burrowing.years.has(stretch.start) { burrowing.burrower } else { none }
  })

  trampling = site.trampling_of(size)
  length = stretch.length()
  longest = if plow_reach > 0 { longest_plowed_step } else { century }
  count = length.ceil_div(longest)
  var all = List<Step>()
  all.reserve(count)
  for at in 0..count {
    invariant ground.is_at(site, stretch.start + length * at / count)
    invariant every step in all { step.has_ground_of(site) }
    invariant covers(all, stretch.start, stretch.start + length * at / count)
    invariant every step in all {
      stretch.start <= step.years.start
        and step.years.end <= stretch.end
        and step.years.length() <= 100
    }

    invariant every step in all { step.has_events_of(site, size, stretch.start) }

    start = stretch.start + length * at / count
    end = stretch.start + length * (at + 1) / count
    years = Span { start, end }
    between_passes = shifts(years, plow_reach > 0, edit ground, proof_only(site))
    all.push(Step {
      years,
      shift: Shift.joined(between_passes),
      is_too_heavy,
      plow_reach,
      between_passes,
      burrowers,
      trampling,
    })
  }

  all
}

// Moves the ground through some years, either all at once or one at a time.
fn shifts(years: Span, is_yearly: Bool, edit ground: Ground, site: ProofOnly<Site>) -> List<Shift> {
  proved require site.is_steady(years), ground.is_at(site, years.start)
  claim ground.is_at(site, years.end) and follow_ground(result, site, years, is_yearly)
  claim result.sum(shift => shift.rise) == height.at(site, years.end) - height.at(site, years.start)

  prove every change in changes(site) {
    site.turns_in(change.years.start) and site.turns_in(change.years.end)
  }

  prove is_even(changes(site), years)
  if not is_yearly { return [ground.advance(years)] }
  var all = List<Shift>()
  all.reserve(years.length())
  for year in years.start..years.end {
    invariant ground.is_at(site, year) and all.size == year - years.start
    invariant every at in 0..all.size {
      all[at].rise == height.at(site, years.start + at + 1) - height.at(site, years.start + at)
        and all[at].rock == height.rock(site, years.start + at + 1)
    }

    invariant all.sum(shift => shift.rise) == height.at(site, year) - height.at(site, years.start)

    all.push(ground.advance(Span { start: year, end: year + 1 }))
  }

  all
}

// Returns 0 if nobody plows that year.
pub fn deepest_plow(site: Site, year: Int) -> Length {
  claim every plowing in site.plowings {
    if plowing.years.has(year) { plowing.reach <= result }
  }

  claim result == 0
    or any plowing in site.plowings { plowing.years.has(year) and plowing.reach == result }

  deepest =
    site.plowings.filter(plowing => plowing.years.has(year)).max_by(plowing => plowing.reach)
  deepest?.reach else 0
}
