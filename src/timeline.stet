// Cuts a site's history into the steps that a trial takes. Nothing here is left to chance.
import ./ground { Ground, Shift }
import ./site { Burrower, Site, Span }
import ./soil { Length }

const century = 100

// Only for speed. An object below the plow skips a step's passes if nothing can disturb it in that
// step, which is likelier in a short one.
const longest_plowed_step = 10

// What happens to objects of one size during some years. No event starts or ends inside a step.
pub data Step {
  years: Span,
  shift: Shift,
  is_too_heavy: Bool,  // Whether erosion leaves the objects behind.
  plow_reach: Length,
  between_passes: List<Shift>,  // The shift, cut at the plow's passes, which are a year apart.
  burrowers: List<Burrower>,
}

pub fn steps(site: Site, size: Str) -> List<Step> {
  turns = turning_years(site)
  var ground = Ground(site), all = List<Step>()
  for at in 1..turns.size {
    stretch = Span { start: turns[at - 1], end: turns[at] }
    all.append(steps_between(site, size, stretch, edit ground))
  }

  all
}

// Returns the years in which anything starts or ends, in order.
fn turning_years(site: Site) -> List<Int> {
  var spans = List<Span>()
  for deposit in site.deposits { spans.push(deposit.years) }
  for erosion in site.erosions { spans.push(erosion.years) }
  for plowing in site.plowings { spans.push(plowing.years) }
  for burrowing in site.burrowings { spans.push(burrowing.years) }
  for group in site.groups {
    spans.append(group.occupations.map(occupation => occupation.years))
  }

  var years = Set<Int>()
  for span in spans { years.extend([span.start, span.end]) }
  years.keys().sorted()
}

// Divides a stretch in which nothing starts or ends into steps of nearly equal length.
fn steps_between(site: Site, size: Str, stretch: Span, edit ground: Ground) -> List<Step> {
  plow_reach = deepest_plow(site, stretch.start)
  is_too_heavy = site.erosions.all(erosion => {
    not erosion.years.has(stretch.start) or erosion.thickness == 0 or erosion.sizes_left.has(size)
  })

  burrowers = site.burrowings.filter_map(burrowing => {
    moves_this_size = burrowing.size is none or burrowing.size == size
    if moves_this_size and burrowing.years.has(stretch.start) { burrowing.burrower } else { none }
  })

  length = stretch.length()
  longest = if plow_reach > 0 { longest_plowed_step } else { century }
  count = length.ceil_div(longest)
  List.filled_by(count, at => {
    start = stretch.start + length * at / count
    end = stretch.start + length * (at + 1) / count
    years = Span { start, end }
    parts: List<Span> = if plow_reach > 0 { each_year(years) } else { [years] }
    between_passes = parts.map(part => ground.advance(part))
    Step {
      years,
      shift: Shift.joined(between_passes),
      is_too_heavy,
      plow_reach,
      between_passes,
      burrowers,
    }
  })
}

fn each_year(years: Span) -> List<Span> {
  List.filled_by(years.length(), at => Span { start: years.start + at, end: years.start + at + 1 })
}

// Returns 0 if nobody plows that year.
fn deepest_plow(site: Site, year: Int) -> Length {
  claim every plowing in site.plowings {
    if plowing.years.has(year) { plowing.reach <= result }
  }

  claim result == 0
    or any plowing in site.plowings { plowing.years.has(year) and plowing.reach == result }

  deepest =
    site.plowings.filter(plowing => plowing.years.has(year)).max_by(plowing => plowing.reach)
  deepest?.reach else 0
}
