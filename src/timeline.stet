// Cuts a site's history into the steps that a trial takes. Nothing here is left to chance.
import ./site { Burrower, Site, Span }
import ./soil { Length }

const century = 100

// A step takes its processes in turn, though they really act together. These limits keep the order
// from mattering much where the soil changes quickly.
const longest_plowed_step = 10     // years
const ground_change_per_step = 10  // millimeters

// What happens to objects of one size during some years. No event starts or ends inside a step.
pub data Step {
  years: Span,
  rise: Int,           // How far the ground rises, which is negative when it erodes.
  is_too_heavy: Bool,  // Whether erosion leaves the objects behind.
  plow_reach: Length,
  burrowers: List<Burrower>,
}

pub fn steps(site: Site, size: Str) -> List<Step> {
  turns = turning_years(site)
  var all = List<Step>()
  for at in 1..turns.size {
    all.append(steps_between(site, size, Span { start: turns[at - 1], end: turns[at] }))
  }

  all
}

// Returns the years in which anything starts or ends, in order.
fn turning_years(site: Site) -> List<Int> {
  var spans = List<Span>()
  for deposit in site.deposits { spans.push(deposit.years) }
  for erosion in site.erosions { spans.push(erosion.years) }
  for plowing in site.plowings { spans.push(plowing.years) }
  for burrowing in site.burrowings { spans.push(burrowing.years) }
  for group in site.groups {
    spans.append(group.occupations.map(occupation => occupation.years))
  }

  var years = Set<Int>()
  for span in spans { years.extend([span.start, span.end]) }
  years.keys().sorted()
}

// Divides a stretch in which nothing starts or ends into steps of nearly equal length.
fn steps_between(site: Site, size: Str, stretch: Span) -> List<Step> {
  rise = ground(site, stretch.end) - ground(site, stretch.start)
  plow_reach = deepest_plow(site, stretch.start)
  is_too_heavy = site.erosions.all(erosion => {
    not erosion.years.has(stretch.start) or erosion.sizes_left.has(size)
  })

  burrowers = site.burrowings.filter_map(burrowing => {
    moves_this_size = burrowing.size is none or burrowing.size == size
    if moves_this_size and burrowing.years.has(stretch.start) { burrowing.burrower } else { none }
  })

  length = stretch.end - stretch.start
  longest = if plow_reach > 0 { longest_plowed_step } else { century }
  count = min(max(length.ceil_div(longest), rise.abs().ceil_div(ground_change_per_step)), length)
  List.filled_by(count, at => {
    start = stretch.start + length * at / count
    end = stretch.start + length * (at + 1) / count
    Step {
      years: Span { start, end },
      rise: share_by(end, rise, stretch) - share_by(start, rise, stretch),
      is_too_heavy,
      plow_reach,
      burrowers,
    }
  })
}

// Returns 0 if nobody plows that year.
fn deepest_plow(site: Site, year: Int) -> Length {
  claim every plowing in site.plowings {
    if plowing.years.has(year) { plowing.reach <= result }
  }

  claim result == 0
    or any plowing in site.plowings { plowing.years.has(year) and plowing.reach == result }

  deepest =
    site.plowings.filter(plowing => plowing.years.has(year)).max_by(plowing => plowing.reach)
  deepest?.reach else 0
}

// Returns the height of the ground as a year begins, above where it was before any event.
fn ground(site: Site, year: Int) -> Int {
  site.deposits.sum(deposit => share_by(year, deposit.thickness, deposit.years))
    - site.erosions.sum(erosion => share_by(year, erosion.thickness, erosion.years))
}

// Returns how much of an amount that builds up evenly over `years` is there as `year` begins.
fn share_by(year: Int, amount: Int, years: Span) -> Int {
  amount * (year.clamp(years.start, years.end) - years.start) / (years.end - years.start)
}
