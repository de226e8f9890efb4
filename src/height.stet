// README.md's rule for the ground, for claims to compare the code with. Fractions of a millimeter
// are exact, since they're counted in a unit that every event's years divide.
import ./site { Site, Span }

// The ground's height as a year begins: all deposit so far less all erosion, rounded up.
pub spec fn at(site: Site, year: Int) -> Int {
  unit = product_of_lengths(changes(site))
  soil(changes(site), unit, year).ceil_div(unit)
}

// The depth of any bedrock as a year begins. It stays put while the ground moves.
pub spec fn rock(site: Site, year: Int) -> Int? {
  depth = try site.bedrock
  depth + at(site, year) - at_dig(site)
}

pub spec fn at_dig(site: Site) -> Int { changes(site).sum(change => change.thickness) }

// Whether at least as much is deposited in this year as is eroded.
pub spec fn deposit_keeps_up(site: Site, year: Int) -> Bool {
  gain(changes(site), product_of_lengths(changes(site)), year) >= 0
}

// Soil that's added evenly over some years. An erosion's thickness is negative.
pub data Change { years: Span, thickness: Int }

pub spec fn changes(site: Site) -> [Change] {
  site.deposits.map(each => Change { years: each.years, thickness: each.thickness })
    + site.erosions.map(each => Change { years: each.years, thickness: -each.thickness })
}

pub spec fn Change.length(self) -> Int { @years.end - @years.start }

pub spec fn Change.per_year(self, unit: Int) -> Int { @thickness * (unit / @length()) }

pub spec fn Change.during(self, unit: Int, year: Int) -> Int {
  if @years.start <= year < @years.end { @per_year(unit) } else { 0 }
}

pub spec fn Change.before(self, unit: Int, year: Int) -> Int {
  @per_year(unit) * min(max(year - @years.start, 0), @length())
}

// What's gained in one year, where `unit` makes a millimeter.
pub spec fn gain(all: [Change], unit: Int, year: Int) -> Int {
  all.sum(change => change.during(unit, year))
}

// What has been gained as a year begins.
pub spec fn soil(all: [Change], unit: Int, year: Int) -> Int {
  all.sum(change => change.before(unit, year))
}

pub spec fn is_exact(all: [Change], unit: Int) -> Bool {
  unit >= 1 and every change in all { unit % change.length() == 0 }
}

pub spec fn product_of_lengths(all: [Change]) -> Int {
  claim result >= 1

  last = all.last() else return 1
  product_of_lengths(all[..all.size - 1]) * last.length()
}

// Whether none starts or ends inside these years.
pub spec fn is_even(all: [Change], years: Span) -> Bool {
  every change in all {
    not (years.start < change.years.start < years.end)
      and not (years.start < change.years.end < years.end)
  }
}

pub proof fn product_is_exact(all: [Change]) {
  claim is_exact(all, product_of_lengths(all))

  if all.size > 0 { product_is_exact(all[..all.size - 1]) }
}

proof fn pace_in_any_unit(change: Change, a: Int, b: Int) {
  require a >= 1, b >= 1, a % change.length() == 0, b % change.length() == 0
  claim change.per_year(a) * b == change.per_year(b) * a
}

proof fn soil_in_any_unit(all: [Change], a: Int, b: Int, year: Int) {
  require is_exact(all, a), is_exact(all, b)
  claim soil(all, a, year) * b == soil(all, b, year) * a

  if all.last() is some(last) {
    soil_in_any_unit(all[..all.size - 1], a, b, year)
    pace_in_any_unit(last, a, b)
    prove last.before(a, year) * b == last.before(b, year) * a
  }
}

proof fn gain_in_any_unit(all: [Change], a: Int, b: Int, year: Int) {
  require is_exact(all, a), is_exact(all, b)
  claim gain(all, a, year) * b == gain(all, b, year) * a

  if all.last() is some(last) {
    gain_in_any_unit(all[..all.size - 1], a, b, year)
    pace_in_any_unit(last, a, b)
  }
}

pub proof fn sign_in_any_unit(all: [Change], unit: Int, year: Int) {
  require is_exact(all, unit)
  claim (gain(all, unit, year) > 0) == (gain(all, product_of_lengths(all), year) > 0)

  product_is_exact(all)
  gain_in_any_unit(all, unit, product_of_lengths(all), year)
}

// The height doesn't depend on the unit, so the code is free to use a smaller number.
pub proof fn in_any_unit(site: Site, unit: Int, year: Int, rounded: Int) {
  require is_exact(changes(site), unit)
  require 0 <= rounded * unit - soil(changes(site), unit, year) < unit
  claim at(site, year) == rounded

  product = product_of_lengths(changes(site))
  product_is_exact(changes(site))
  soil_in_any_unit(changes(site), unit, product, year)
  same_ceiling(
    soil(changes(site), unit, year),
    unit,
    soil(changes(site), product, year),
    product,
    rounded,
  )
}

proof fn same_ceiling(x: Int, a: Int, y: Int, b: Int, rounded: Int) {
  require a >= 1, b >= 1, x * b == y * a, 0 <= rounded * a - x < a
  claim y.ceil_div(b) == rounded

  prove 0 <= rounded * b - y < b
}

pub proof fn soil_builds_evenly(all: [Change], unit: Int, years: Span) {
  require is_even(all, years)
  claim soil(all, unit, years.end)
    == soil(all, unit, years.start) + gain(all, unit, years.start) * (years.end - years.start)
  claim gain(all, unit, years.end - 1) == gain(all, unit, years.start)

  if all.last() is some(last) {
    soil_builds_evenly(all[..all.size - 1], unit, years)
    prove last.before(unit, years.end)
      == last.before(unit, years.start) + last.during(unit, years.start) * (years.end - years.start)
  }
}

// The ground never falls in a year when deposit keeps up with erosion.
pub proof fn never_falls(site: Site, year: Int) {
  require deposit_keeps_up(site, year)
  claim at(site, year + 1) >= at(site, year)

  unit = product_of_lengths(changes(site))
  prove every change in changes(site) {
    change.before(unit, year + 1) == change.before(unit, year) + change.during(unit, year)
  }

  prove soil(changes(site), unit, year + 1)
    == soil(changes(site), unit, year) + gain(changes(site), unit, year)
}

pub proof fn nothing_before(site: Site, unit: Int, year: Int) {
  require every change in changes(site) { year <= change.years.start }
  claim gain(changes(site), unit, year - 1) == 0 and soil(changes(site), unit, year) == 0
  claim at(site, year) == 0

  prove soil(changes(site), product_of_lengths(changes(site)), year) == 0
}

pub proof fn nothing_after(site: Site, year: Int) {
  require every change in changes(site) { year >= change.years.end }
  claim at(site, year) == at_dig(site)

  product_is_exact(changes(site))
  all_soil(changes(site), product_of_lengths(changes(site)), year)
}

proof fn all_soil(all: [Change], unit: Int, year: Int) {
  require is_exact(all, unit), every change in all { year >= change.years.end }
  claim soil(all, unit, year) == all.sum(change => change.thickness) * unit

  if all.last() is some(last) {
    all_soil(all[..all.size - 1], unit, year)
    prove last.before(unit, year) == last.thickness * unit
  }
}

// The ground moves only one way while no deposit or erosion starts or ends.
pub proof fn lowest_at_an_end(site: Site, years: Span, year: Int) {
  require is_even(changes(site), years), years.start <= year <= years.end
  claim at(site, year) >= min(at(site, years.start), at(site, years.end))

  all = changes(site)
  unit = product_of_lengths(all)
  soil_builds_evenly(all, unit, years)
  if year > years.start {
    soil_builds_evenly(all, unit, Span { start: years.start, end: year })
  }
}

pub proof fn never_falls_between(site: Site, start: Int, end: Int) {
  require start <= end, every year in start..end { deposit_keeps_up(site, year) }
  claim at(site, end) >= at(site, start)
  decreases end - start

  if start < end {
    never_falls_between(site, start, end - 1)
    never_falls(site, end - 1)
  }
}
