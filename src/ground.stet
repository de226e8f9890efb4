// Works out when the ground moves. Its height is all deposit so far less all erosion, rounded up to
// a millimeter. So it rises as a millimeter begins to build up, and falls once that's all gone.
import big { Integer }
import ./site { Site, Span }

// How the ground moves during years in which soil builds up at one pace. They include a rise just
// as they begin, and a fall just as they end.
pub data Shift {
  duration: F64,   // In years.
  rise: Int,       // In all, which is negative when it erodes.
  pace: F64,       // Millimeters a year, whichever way.
  left_over: F64,  // How much of a millimeter builds up or erodes after the last move.
  starts_with_rise: Bool,
}

// Returns how many of the moves are still to come, this long before the end.
pub fn Shift.moves_left(self, years_left: F64) -> Size {
  if years_left >= @duration { return @rise.abs() }

  // The limits only correct a float's rounding.
  (years_left * @pace - @left_over).ceil().to_int_clamped(0, @moves_after_start())
}

pub fn Shift.moves_after_start(self) -> Size {
  if @starts_with_rise { @rise - 1 } else { @rise.abs() }
}

// Returns how long before the end the ground next moves, when this many moves are still to come.
pub fn Shift.next_move(self, moves_left: Int) -> F64 { (F64(moves_left - 1) + @left_over) / @pace }

pub fn Shift.ends_with_fall(self) -> Bool { @rise < 0 and @left_over == 0.0 }

// Joins shifts that follow one another at the same pace.
pub fn Shift.joined(shifts: [Shift]) -> Shift {
  require shifts.size > 0

  Shift {
    ..shifts[shifts.size - 1],
    duration: shifts.sum(shift => shift.duration),
    rise: shifts.sum(shift => shift.rise),
    starts_with_rise: shifts[0].starts_with_rise,
  }
}

// Soil is counted in units so small that each event moves a whole number of them in a year. With
// any rounding, equal rates might not cancel, and a move could slip past the end of its event.
pub type Ground {
  millimeter: Integer,
  gain_changes: Map<Int, Integer>,  // By the year in which they take effect.
  yearly_gain: Integer,
  unfilled: Integer,  // What the soil lacks of the ground's height, which is under a millimeter.
}

// Returns the ground before any event.
pub fn Ground.new(site: Site) -> Ground {
  events = site.deposits.map(deposit => (deposit.years, Int(deposit.thickness)))
    + site.erosions.map(erosion => (erosion.years, -erosion.thickness))

  var millimeter = Integer.from_int(1)
  for (years, _) in events {
    length = Integer.from_int(years.length())
    common = millimeter.magnitude.gcd(length.magnitude).to_integer()
    millimeter = millimeter.mul(divide(length, common).quotient)
  }

  zero = Integer.from_int(0)
  var gain_changes = Map<Int, Integer>()
  for (years, thickness) in events {
    gain = divide(millimeter.mul_int(thickness), Integer.from_int(years.length())).quotient
    gain_changes[years.start] = gain_changes.get_or_insert(years.start, zero).add(gain)
    gain_changes[years.end] = gain_changes.get_or_insert(years.end, zero).sub(gain)
  }

  Ground { millimeter, gain_changes, yearly_gain: zero, unfilled: zero }
}

// Goes through the next years of the history. No deposit or erosion may start or end inside them.
pub fn Ground.advance(edit self, years: Span) -> Shift {
  if @gain_changes.get(years.start) is some(change) { @yearly_gain = @yearly_gain.add(change) }
  is_building = @yearly_gain.sign() > 0
  starts_with_rise = is_building and @unfilled.is_zero()
  lost = divide(@unfilled.sub(@yearly_gain.mul_int(years.length())), @millimeter)
  @unfilled = lost.remainder
  Shift {
    duration: F64(years.length()),
    rise: lost.quotient.neg().to_int() else panic("the events' thicknesses add up to an Int"),
    pace: @in_millimeters(@yearly_gain).abs(),
    left_over: @in_millimeters(if is_building { @millimeter.sub(@unfilled) } else { @unfilled }),
    starts_with_rise,
  }
}

fn Ground.in_millimeters(self, units: Integer) -> F64 {
  units.divide_to_float(@millimeter) else panic("a millimeter is at least one unit")
}

// Rounds down, so the remainder is never negative.
fn divide(number: Integer, divisor: Integer) -> big.Division {
  number.div_rem_floor(divisor) else panic("every divisor is at least 1")
}
