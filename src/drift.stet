// Follows one object through a site's history. Objects don't affect one another.
import random { Rng }
import ./site { Burrower, Span }
import ./soil { Place }
import ./timeline { Step }

type Object {
  place: Place,
  // Burrowers strike at random moments. Rate times time runs this down, and at 0 the object is
  // moved. It carries over between steps, so their length doesn't change how often that happens.
  exposure_left: F64,
}

// The part of a step that's still to come, and how many times the ground moves in it.
data Rest { years: F64, moves: Size }

// Drops an object at a random moment of its period, and returns where it is after these steps. That
// is none if they end before it's dropped.
pub fn follow(period: Span, steps: [Step], edit rng: Rng) -> Place? {
  // No object exists before its period begins, and each one does by the time that it ends.
  claim if steps.all(step => step.years.end <= period.start) { result is none }
  claim if steps.any(step => step.years.end >= period.end) { result is not none }

  // Nothing is eroded away unless the ground falls, under an erosion that takes its size.
  claim if steps.all(step => spares(step)) { result != some(Place.eroded) }

  year = rng.between(period.start, period.end - 1)
  first = try steps.find_where(step => year < step.years.end)
  var object = Object { place: :surface, exposure_left: draw_exposure(edit rng) }

  // It meets only the part of that step that's still to come, so the finds in a growing layer are
  // spread evenly through it.
  years = F64(steps[first].years.length()) * (1.0 - rng.float())
  object.undergo(
    steps[first],
    Rest { years, moves: steps[first].shift.moves_left(years) },
    edit rng,
  )

  for step in steps[first + 1..] {
    if object.place == :eroded { break }
    object.undergo(step, all_of(step), edit rng)
  }

  object.place
}

fn all_of(step: Step) -> Rest {
  Rest { years: F64(step.years.length()), moves: step.shift.rise.abs() }
}

fn Object.undergo(edit self, step: Step, rest: Rest, edit rng: Rng) {
  claim if old @place == :eroded { @place == :eroded }
  claim if old @place != :eroded and spares(step) { @place != :eroded }

  // Where nothing burrows, an object that stays below the plow keeps its place in the soil.
  spec rise = if step.shift.rise < 0 { -rest.moves } else { rest.moves }
  claim if step.burrowers.is_empty() and (old @place).depth() is some(before) {
    if min(before, before + rise) >= step.plow_reach { @place.depth() == before + rise }
  }

  // The plow passes at both ends of the step. It turns in a new object before the rain can take it,
  // and it cuts as deep as it ever does, whether the ground is rising or falling.
  @place = soil.plow(@place, step.plow_reach, edit rng)
  if step.burrowers.is_empty() {
    @move_ground(step, rest.moves)
  } else {
    @wander(step, rest, edit rng)
  }

  @place = soil.plow(@place, step.plow_reach, edit rng)
}

spec fn spares(step: Step) -> Bool { step.shift.rise >= 0 or step.is_too_heavy }

fn Object.move_ground(edit self, step: Step, moves: Size) {
  @place = if step.shift.rise >= 0 {
    soil.bury(@place, moves)
  } else {
    soil.erode(@place, moves, step.is_too_heavy)
  }
}

// Makes the burrowers' moves and the ground's, in the order that they happen. Those of the ground's
// that leave the object in the same bands don't change its rate, so they're made together.
fn Object.wander(edit self, step: Step, from: Rest, edit rng: Rng) {
  claim if old @place == :eroded { @place == :eroded }
  claim if old @place != :eroded and spares(step) { @place != :eroded }

  var rest = from
  while @place.depth() is some(depth) {
    rate = step.burrowers.sum(burrower => yearly_rate(burrower, depth))
    crossing = moves_to_cross(step, depth, rest.moves)
    until = if crossing is some(moves) { step.shift.next_move(rest.moves - moves + 1) } else { 0.0 }
    exposure = rate * (rest.years - until)
    if exposure <= @exposure_left {
      @exposure_left -= exposure
      @move_ground(step, crossing else rest.moves)
      moves = crossing else return
      rest = Rest { years: until, moves: rest.moves - moves }
    } else {
      // A burrower strikes before the crossing, and the limits keep rounding from saying otherwise.
      years = rest.years - @exposure_left / rate
      most = if crossing is some(moves) { moves - 1 } else { rest.moves }
      moves = (rest.moves - step.shift.moves_left(years)).clamp(0, most)
      @move_ground(step, moves)
      rest = Rest { years, moves: rest.moves - moves }

      @exposure_left = draw_exposure(edit rng)
      at = rng.weighted(step.burrowers.map(burrower => yearly_rate(burrower, depth)))
        else panic("some burrower's rate is above 0")
      @place = soil.burrow(@place, step.burrowers[at].up, step.burrowers[at].down, edit rng)
    }
  }
}

// Returns how many of the ground's moves carry an object into or out of a burrower's band, or none
// if that takes more than are left.
fn moves_to_cross(step: Step, depth: Int, moves_left: Size) -> Int? {
  if moves_left == 0 { return none }
  var fewest = moves_left + 1
  for burrower in step.burrowers {
    for edge in [burrower.band.top, burrower.band.bottom] {
      moves = if step.shift.rise >= 0 { edge - depth } else { depth - edge + 1 }

      // Nothing crosses the surface: an object there is either eroded away or stays.
      if edge > 0 and moves > 0 { fewest = min(fewest, moves) }
    }
  }

  if fewest <= moves_left { fewest } else { none }
}

fn yearly_rate(burrower: Burrower, depth: Int) -> F64 {
  if burrower.band.has(depth) { burrower.rate * 0.01 } else { 0.0 }
}

// An exponential draw with a mean of 1.
fn draw_exposure(edit rng: Rng) -> F64 { -(1.0 - rng.float()).ln() }
