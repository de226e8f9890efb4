// Follows one object through a site's history. Objects don't affect one another.
import random { Rng }
import ./site { Burrower, Span }
import ./soil { Place }
import ./timeline { Step }

type Object {
  place: Place,
  // Burrowers strike at random moments. Rate times time runs this down, and at 0 the object is
  // moved. It carries over between steps, so their length doesn't change how often that happens.
  exposure_left: F64,
}

// Drops an object at a random moment of its period, and returns where it is after these steps. That
// is none if they end before it's dropped.
pub fn follow(period: Span, steps: [Step], edit rng: Rng) -> Place? {
  // No object exists before its period begins, and each one does by the time that it ends.
  claim if steps.all(step => step.years.end <= period.start) { result is none }
  claim if steps.any(step => step.years.end >= period.end) { result is not none }

  year = rng.between(period.start, period.end - 1)
  first = try steps.find_where(step => year < step.years.end)
  var object = Object { place: :surface, exposure_left: draw_exposure(edit rng) }

  // It meets only the part of that step that's still to come, so the finds in a growing layer are
  // spread evenly through it.
  part = rng.float()
  rise = (F64(steps[first].rise) * part).floor().to_int() else panic("it's part of an Int")
  object.undergo(steps[first], rise, centuries(steps[first]) * part, edit rng)

  for step in steps[first + 1..] {
    if object.place == :eroded { break }
    object.undergo(step, step.rise, centuries(step), edit rng)
  }

  object.place
}

fn centuries(step: Step) -> F64 { F64(step.years.end - step.years.start) / 100.0 }

fn Object.undergo(edit self, step: Step, rise: Int, duration: F64, edit rng: Rng) {
  claim if old @place == :eroded { @place == :eroded }

  // Where nothing burrows, an object that stays below the plow keeps its place in the soil.
  claim if step.burrowers.is_empty() and (old @place).depth() is some(before) {
    if min(before, before + rise) >= step.plow_reach { @place.depth() == before + rise }
  }

  // The plow passes at both ends of the step. It turns in a new object before the rain can take it,
  // and it cuts as deep as it ever does, whether the ground is rising or falling.
  @place = soil.plow(@place, step.plow_reach, edit rng)
  @place = if rise >= 0 {
    soil.bury(@place, rise)
  } else {
    soil.erode(@place, -rise, step.is_too_heavy)
  }

  if not step.burrowers.is_empty() { @wander(step.burrowers, duration, edit rng) }
  @place = soil.plow(@place, step.plow_reach, edit rng)
}

// Makes each move that burrowers make in this many centuries, at the rate of the depth reached.
fn Object.wander(edit self, burrowers: [Burrower], duration: F64, edit rng: Rng) {
  claim if old @place == :eroded { @place == :eroded }

  var time_left = duration
  while @place.depth() is some(depth) {
    rate = burrowers.sum(burrower => rate_at(burrower, depth))
    if rate * time_left <= @exposure_left {
      @exposure_left -= rate * time_left
      return
    }

    time_left -= @exposure_left / rate
    @exposure_left = draw_exposure(edit rng)
    at = rng.weighted(burrowers.map(burrower => rate_at(burrower, depth)))
      else panic("some burrower's rate is above 0")
    @place = soil.burrow(@place, burrowers[at].up, burrowers[at].down, edit rng)
  }
}

fn rate_at(burrower: Burrower, depth: Int) -> F64 {
  if burrower.band.has(depth) { burrower.rate } else { 0.0 }
}

// An exponential draw with a mean of 1.
fn draw_exposure(edit rng: Rng) -> F64 { -(1.0 - rng.float()).ln() }
