// Works out when the ground moves. Its height is all deposit so far less all erosion, rounded up to
// a millimeter. So it rises as a millimeter begins to build up, and falls once that's all gone.
import big { Integer }
import ./height { Change, changes, gain, is_even, is_exact, soil }
import ./site { Site, Span, Year }

// How the ground moves during years in which soil builds up at one pace. They include a rise just
// as they begin, and a fall just as they end.
pub data Shift {
  duration: F64,   // In years.
  rise: Int,       // In all, which is negative when it erodes.
  pace: F64,       // Millimeters a year, whichever way.
  left_over: F64,  // How much of a millimeter builds up or erodes after the last move.
  starts_with_rise: Bool,
  rock: Int?,  // The depth of any bedrock, after the last move.
} where duration > 0.0 and -(1 << 56) <= rise <= 1 << 56 and (rise > 0 or not starts_with_rise)

// Returns how many of the moves are still to come, this long before the end.
pub fn Shift.moves_left(self, years_left: F64) -> Size {
  claim result <= @rise.abs() and if years_left >= @duration { result == @rise.abs() }

  if years_left >= @duration { return @rise.abs() }

  // The limits only correct a float's rounding.
  (years_left * @pace - @left_over).ceil().to_int_clamped(0, @moves_after_start())
}

pub fn Shift.moves_after_start(self) -> Size {
  if @starts_with_rise { @rise - 1 } else { @rise.abs() }
}

// Returns how long before the end the ground next moves, when this many moves are still to come.
pub fn Shift.next_move(self, moves_left: Int) -> F64 { (F64(moves_left - 1) + @left_over) / @pace }

// How far the ground rises in this many of the moves.
pub spec fn Shift.rise_in(self, moves: Int) -> Int {
  if @rise >= 0 { moves } else { -moves }
}

// Returns the depth of any bedrock, when this many moves are still to come.
pub fn Shift.rock_before(self, moves_left: Size) -> Int? {
  proved require moves_left <= @rise.abs()
  claim result == before_rise(@rock, @rise_in(moves_left))

  @rock.map(depth => depth - @rise.sign() * moves_left)
}

pub fn Shift.rock_at(self, years_left: F64) -> Int? { @rock_before(@moves_left(years_left)) }

// The depth of any bedrock before the first move.
pub spec fn Shift.first_rock(self) -> Int? { before_rise(@rock, @rise) }

// Whether the soil is always at least this deep.
pub spec fn Shift.has_soil(self, depth: Int) -> Bool {
  rock = @rock else return true
  depth <= min(rock, rock - @rise)
}

// The depth that a rock had before the ground rose by this much.
pub spec fn before_rise(rock: Int?, rise: Int) -> Int? { (try rock) - rise }

pub fn Shift.ends_with_fall(self) -> Bool { @rise < 0 and @left_over == 0.0 }

// Joins shifts that follow one another at the same pace.
pub fn Shift.joined(shifts: [Shift]) -> Shift {
  require shifts.size > 0

  Shift {
    ..shifts[shifts.size - 1],
    duration: shifts.sum(shift => shift.duration),
    rise: shifts.sum(shift => shift.rise),
    starts_with_rise: shifts[0].starts_with_rise,
  }
}

// Soil is counted in units so small that each event moves a whole number of them in a year. With
// any rounding, equal rates might not cancel, and a move could slip past the end of its event.
pub type Ground {
  millimeter: Integer,
  gain_changes: Map<Int, Integer>,  // By the year in which they take effect.
  yearly_gain: Integer,
  unfilled: Integer,  // What the soil lacks of the ground's height, which is under a millimeter.
  rock: Int?,         // The depth of any bedrock.
}

// Whether this is the site's ground as the year begins.
pub spec fn Ground.is_at(self, site: Site, year: Int) -> Bool {
  unit = @millimeter.value()
  all = changes(site)
  is_exact(all, unit)
    and lists_changes(@gain_changes, all, unit)
    and @yearly_gain.value() == gain(all, unit, year - 1)
    and 0 <= @unfilled.value() < unit
    and soil(all, unit, year) + @unfilled.value() == height.at(site, year) * unit
    and @rock == height.rock(site, year)
}

spec fn listed(gain_changes: Map<Int, Integer>, year: Year) -> Int {
  if gain_changes.get(year) is some(change) { change.value() } else { 0 }
}

pub spec fn lists_changes(gain_changes: Map<Int, Integer>, all: [Change], unit: Int) -> Bool {
  every year: Year {
    listed(gain_changes, year) == gain(all, unit, year) - gain(all, unit, year - 1)
  }
}

// Returns the ground before any event.
pub fn Ground.new(site: Site) -> Ground {
  claim every year: Year {
    if changes(site).all(change => year <= change.years.start) { result.is_at(site, year) }
  }

  events = site.deposits.map(each => Change { years: each.years, thickness: each.thickness })
    + site.erosions.map(each => Change { years: each.years, thickness: -each.thickness })

  millimeter = common_multiple(events)
  zero = Integer.from_int(0)
  prove every year: Year {
    if events.all(change => year <= change.years.start) {
      gain(events, millimeter.value(), year - 1) == 0
        and soil(events, millimeter.value(), year) == 0
        and height.at(site, year) == 0
    }
  } by {
    height.nothing_before(site, millimeter.value(), year)
  }

  Ground {
    millimeter,
    gain_changes: gain_changes(events, millimeter),
    yearly_gain: zero,
    unfilled: zero,
    rock: site.bedrock.map(depth => depth - events.sum(event => event.thickness)),
  }
}

// Returns the least number that the length of every event divides.
pub fn common_multiple(events: [Change]) -> Integer {
  claim is_exact(events, result.value())

  var multiple = Integer.from_int(1)
  for at, event in events {
    invariant is_exact(events[..at], multiple.value())

    length = event.years.length()
    rest = divide(multiple, Integer.from_int(length)).remainder.to_int()
      else panic("it's below the length")
    multiple = multiple.mul_int(length / length.gcd(rest))
  }

  multiple
}

// Returns how much the yearly gain changes, in each year that an event starts or ends.
pub fn gain_changes(events: [Change], millimeter: Integer) -> Map<Int, Integer> {
  proved require is_exact(events, millimeter.value())
  claim lists_changes(result, events, millimeter.value())

  zero = Integer.from_int(0)
  var by_year = Map<Int, Integer>()
  for at, event in events {
    invariant lists_changes(by_year, events[..at], millimeter.value())

    years = event.years
    yearly = divide(millimeter, Integer.from_int(years.length())).quotient.mul_int(event.thickness)
    prove yearly.value() == event.per_year(millimeter.value())
    by_year[years.start] = by_year.get_or_insert(years.start, zero).add(yearly)
    by_year[years.end] = by_year.get_or_insert(years.end, zero).sub(yearly)
  }

  by_year
}

// Goes through the next years of the history. No deposit or erosion may start or end inside them.
pub fn Ground.advance(edit self, years: Span) -> Shift {
  claim every site: Site {
    if (old self).is_at(site, years.start) and is_even(changes(site), years) {
      @is_at(site, years.end)
        and result.rise == height.at(site, years.end) - height.at(site, years.start)
        and result.rock == height.rock(site, years.end)
    }
  }

  if @gain_changes.get(years.start) is some(change) { @yearly_gain = @yearly_gain.add(change) }
  is_building = @yearly_gain.sign() > 0
  starts_with_rise = is_building and @unfilled.is_zero()
  lost = divide(@unfilled.sub(@yearly_gain.mul_int(years.length())), @millimeter)
  rise = lost.quotient.neg().to_int() else panic("the events' thicknesses add up to an Int")
  @unfilled = lost.remainder
  @rock = @rock.map(depth => depth + rise)
  prove every site: Site {
    if (old self).is_at(site, years.start) and is_even(changes(site), years) {
      @is_at(site, years.end) and rise == height.at(site, years.end) - height.at(site, years.start)
    }
  } by {
    prove @yearly_gain.value() == gain(changes(site), @millimeter.value(), years.start)
    height.soil_builds_evenly(changes(site), @millimeter.value(), years)
    height.in_any_unit(site, @millimeter.value(), years.end, height.at(site, years.start) + rise)
  }

  Shift {
    duration: F64(years.length()),
    rise,
    pace: @in_millimeters(@yearly_gain).abs(),
    left_over: @in_millimeters(if is_building { @millimeter.sub(@unfilled) } else { @unfilled }),
    starts_with_rise,
    rock: @rock,
  }
}

fn Ground.in_millimeters(self, units: Integer) -> F64 {
  units.divide_to_float(@millimeter) else panic("a millimeter is at least one unit")
}

// Rounds down, so the remainder is never negative.
fn divide(number: Integer, divisor: Integer) -> big.Division {
  number.div_rem_floor(divisor) else panic("every divisor is at least 1")
}
