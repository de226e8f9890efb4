// Works out when the ground moves. Deposit less erosion builds up evenly, and the ground rises or
// falls a millimeter whenever a whole one has built up since it last moved.
import big { Integer }
import ./site { Site, Span }

// How the ground moves during years in which soil builds up at one pace.
pub data Shift {
  duration: F64,   // In years.
  rise: Int,       // In all, which is negative when it erodes. It counts a move as the years end.
  pace: F64,       // Millimeters a year, whichever way.
  left_over: F64,  // The part of a millimeter that builds up after the last move.
}

// Returns how many of the moves are still to come, this long before the end.
pub fn Shift.moves_left(self, years_left: F64) -> Size {
  if years_left >= @duration { return @rise.abs() }

  // The limits only correct a float's rounding.
  (years_left * @pace - @left_over).ceil().to_int_clamped(0, @rise.abs())
}

// Returns how long before the end the ground next moves, when this many moves are still to come.
pub fn Shift.next_move(self, moves_left: Int) -> F64 { (F64(moves_left - 1) + @left_over) / @pace }

pub fn Shift.ends_with_move(self) -> Bool { @rise != 0 and @left_over == 0.0 }

// Joins shifts that follow one another at the same pace.
pub fn Shift.joined(shifts: [Shift]) -> Shift {
  require shifts.size > 0

  Shift {
    ..shifts[shifts.size - 1],
    duration: shifts.sum(shift => shift.duration),
    rise: shifts.sum(shift => shift.rise),
  }
}

// Soil is counted in units so small that each event moves a whole number of them in a year. With
// any rounding, equal rates might not cancel, and a move could slip past the end of its event.
pub type Ground {
  millimeter: Integer,
  gain_changes: Map<Int, Integer>,  // By the year in which they take effect.
  yearly_gain: Integer,
  built_up: Integer,  // Since the ground last moved.
}

// Returns the ground before any event.
pub fn Ground.new(site: Site) -> Ground {
  events = site.deposits.map(deposit => (deposit.years, Int(deposit.thickness)))
    + site.erosions.map(erosion => (erosion.years, -erosion.thickness))

  var millimeter = Integer.from_int(1)
  for (years, _) in events {
    length = Integer.from_int(years.length())
    common = millimeter.magnitude.gcd(length.magnitude).to_integer()
    millimeter = millimeter.mul(divide(length, common).quotient)
  }

  zero = Integer.from_int(0)
  var gain_changes = Map<Int, Integer>()
  for (years, thickness) in events {
    gain = divide(millimeter.mul_int(thickness), Integer.from_int(years.length())).quotient
    gain_changes[years.start] = gain_changes.get_or_insert(years.start, zero).add(gain)
    gain_changes[years.end] = gain_changes.get_or_insert(years.end, zero).sub(gain)
  }

  Ground { millimeter, gain_changes, yearly_gain: zero, built_up: zero }
}

// Goes through the next years of the history. No deposit or erosion may start or end inside them.
pub fn Ground.advance(edit self, years: Span) -> Shift {
  if @gain_changes.get(years.start) is some(change) { @yearly_gain = @yearly_gain.add(change) }
  whole = divide(@built_up.add(@yearly_gain.mul_int(years.length())), @millimeter)
  @built_up = whole.remainder
  Shift {
    duration: F64(years.length()),
    rise: whole.quotient.to_int() else panic("the events' thicknesses add up to an Int"),
    pace: @in_millimeters(@yearly_gain).abs(),
    left_over: @in_millimeters(@built_up).abs(),
  }
}

fn Ground.in_millimeters(self, units: Integer) -> F64 {
  units.divide_to_float(@millimeter) else panic("a millimeter is at least one unit")
}

// Rounds toward 0, so that less than a millimeter either way leaves the ground where it is.
fn divide(number: Integer, divisor: Integer) -> big.Division {
  number.div_rem_truncated(divisor) else panic("every divisor is at least 1")
}
