// A slow model with no steps and no chance. It goes a year at a time, moves the ground a millimeter
// at a time, and keeps the odds that an object is at each depth.
import ./site { Band, Burrower, Site, Span }

// Returns the odds that an object of the site's first occupation ends up at each depth. What they
// lack of 1 is the odds that it's eroded away.
pub fn modeled_odds(site: Site) -> List<F64> {
  size = site.groups[0].size.key
  period = site.groups[0].occupations[0].years
  changes = site.deposits.map(each => (each.years, Int(each.thickness)))
    + site.erosions.map(each => (each.years, -each.thickness))
  history = all_years(site)

  // Soil is counted in units so small that each event moves a whole number of them in a year.
  var millimeter = 1
  for (years, _) in changes { millimeter *= length(years) / millimeter.gcd(length(years)) }

  rock = site.bedrock.map(depth => depth - height_in(history.end, site))

  var trodden = Band { top: 0, bottom: 1 }
  for trampling in site.tramplings {
    if trampling.size is none or trampling.size?.key == size { trodden = trampling.band }
  }

  // `soil` is all deposit so far less all erosion, and the ground's `height` is that rounded up.
  var column = Column { odds: [0.0], rock }, soil = 0, height = 0
  for year in history.start..history.end {
    gain = changes.sum(((years, thickness)) => {
      if is_during(years, year) { thickness * millimeter / length(years) } else { 0 }
    })

    var leaving = 0, taking = 0
    for erosion in site.erosions.filter(each => is_during(each.years, year)) {
      removed = erosion.thickness * millimeter / length(erosion.years)
      if erosion.sizes_left.any(left => left.key == size) {
        leaving += removed
      } else {
        taking += removed
      }
    }

    reaches = site.plowings.filter(each => is_during(each.years, year)).map(each => each.reach)
    work = Work {
      drop_rate: if is_during(period, year) { 1.0 / F64(length(period)) } else { 0.0 },
      trodden,
      reach: reaches.max() else 0,
      burrowers: site.burrowings
        .filter(
          each => is_during(each.years, year) and (each.size is none or each.size?.key == size)
        )
        .map(each => each.burrower),
    }

    column.plow(work.reach)
    var now = 0.0
    while height != (soil + gain).ceil_div(millimeter) {
      // It rises as a millimeter begins to build up, and falls once one is all gone.
      level = if gain > 0 { height } else { height - 1 }
      moment = F64(level * millimeter - soil) / F64(gain)
      column.wait(moment - now, work)
      now = moment
      height += gain.sign()
      column.rock = rock.map(depth => depth + height)
      if gain > 0 { column.odds.insert(0, 0.0) } else { column.fall(is_taken: taking >= leaving) }
    }

    soil += gain
    column.wait(1.0 - now, work)
    column.plow(work.reach)
  }

  column.odds
}

// Returns all deposit less all erosion as this year begins, rounded up to a millimeter.
pub fn height_in(year: Int, site: Site) -> Int {
  changes = site.deposits.map(each => (each.years, Int(each.thickness)))
    + site.erosions.map(each => (each.years, -each.thickness))

  var millimeter = 1
  for (years, _) in changes {
    millimeter *= years.length() / millimeter.gcd(years.length())
  }

  soil = changes.sum(((years, thickness)) => {
    thickness * (millimeter / years.length()) * (year - years.start).clamp(0, years.length())
  })

  soil.ceil_div(millimeter)
}

// Returns the least depth of bedrock that the ground and the plows keep above in every year.
pub fn shallowest_bedrock(site: Site) -> Int {
  history = all_years(site)
  var lowest = 0
  for year in history.start..history.end {
    reaches = site.plowings.filter(each => is_during(each.years, year)).map(each => each.reach)
    lower = min(height_in(year, site), height_in(year + 1, site))
    lowest = min(lowest, lower - (reaches.max() else 0))
  }

  height_in(history.end, site) - lowest
}

// Returns the years of the first occupation and of all that could move its objects.
fn all_years(site: Site) -> Span {
  spans = site.deposits.map(each => each.years)
    + site.erosions.map(each => each.years)
    + site.plowings.map(each => each.years)
    + site.burrowings.map(each => each.years)
    + [site.groups[0].occupations[0].years]
  Span {
    start: spans.map(span => span.start).min() else panic("there's a period"),
    end: spans.map(span => span.end).max() else panic("there's a period"),
  }
}

fn is_during(years: Span, year: Int) -> Bool { years.start <= year and year < years.end }

fn length(years: Span) -> Int { years.end - years.start }

data Column { odds: List<F64>, rock: Int? }

// What goes on all through one year.
data Work { drop_rate: F64, trodden: Band, reach: Int, burrowers: List<Burrower> }

fn Column.add(edit self, depth: Int, odds: F64) {
  while @odds.size <= depth { @odds.push(0.0) }
  @odds[max(depth, 0)] += odds
}

fn Column.fall(edit self, is_taken: Bool) {
  exposed = @odds.remove(0)
  @add(0, if is_taken { 0.0 } else { exposed })
}

fn Column.plow(edit self, reach: Int) {
  while @odds.size < reach { @odds.push(0.0) }
  turned = @odds[..reach].sum()
  for depth in 0..reach { @odds[depth] = turned / F64(reach) }
}

// New objects are trodden in, and then the plow turns in those that lie within its depth.
fn Column.drop_in(edit self, odds: F64, work: Work) {
  share = odds / F64(work.trodden.bottom - work.trodden.top)
  var turned = 0.0
  for end in work.trodden.top..work.trodden.bottom {
    depth = if @rock is some(rock) and end > rock { rock } else { end }
    if depth < work.reach { turned += share } else { @add(depth, share) }
  }

  for depth in 0..work.reach { @add(depth, turned / F64(work.reach)) }
}

// Lets time pass on still ground, in slices so short that two moves seldom fall in one.
fn Column.wait(edit self, years: F64, work: Work) {
  moves = work.burrowers.sum(burrower => burrower.rate) * years / 100.0
  slices = 1 + ((moves / 0.005).to_int() else panic("rates are finite"))
  slice = years / F64(slices)
  for _ in 0..slices {
    @drop_in(work.drop_rate * slice, work)
    for burrower in work.burrowers { @burrow(burrower, burrower.rate * slice / 100.0) }
  }
}

fn Column.burrow(edit self, burrower: Burrower, chance: F64) {
  // The odds that leave each depth are spread over `width` depths, so a running sum lands them.
  width = burrower.up + burrower.down + 1
  var leaving = List.filled(burrower.band.bottom + width, 0.0)
  for depth in burrower.band.top..min(burrower.band.bottom + 1, @odds.size) {
    if depth == burrower.band.bottom and @rock != depth { continue }
    leaving[depth] = @odds[depth] * chance
    @odds[depth] -= leaving[depth]
  }

  var landing = 0.0
  for depth, odds in leaving {
    landing += odds - if depth >= width { leaving[depth - width] } else { 0.0 }
    end = depth - burrower.up
    @add(if @rock is some(rock) and end > rock { rock } else { end }, landing / F64(width))
  }
}
