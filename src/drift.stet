// Follows one object through a site's history. Objects don't affect one another.
import random { Rng }
import ./ground { Shift, before_rise }
import ./site { Burrower, Span }
import ./soil { Place }
import ./timeline { Step, rest_on_rock }
import ./trail { Trail }

const centuries_per_year = 0.01

// Burrowers *strike* an object at random moments, and each strike moves it.
//
// On still ground, an object that's just been plowed stays evenly spread through the plowsoil until
// a strike, so more passes change no odds, and are skipped. Its depth meanwhile isn't known. So
// burrowers make *attempts* on it at a rate that no depth exceeds, and each strikes with the odds
// that bring that down to the rate at its depth of the moment.
type Object {
  place: Place,
  // Rate times time runs this down. At 0 comes an attempt if the ground is still and plowed, and
  // otherwise a strike. It carries over between steps, so their length changes no odds.
  exposure_left: F64,
  trail: ProofOnly<Trail>,  // Through the latest step.
}

// What decides which burrowers reach an object.
data Spot { depth: Int, is_on_rock: Bool }

// The moment of a drop is drawn within a step, so one that straddled the period's start or end
// could drop an object outside it.
pub spec fn can_drop_in(period: Span, steps: [Step]) -> Bool {
  in_order = every at in 1..steps.size { steps[at].years.start == steps[at - 1].years.end }
  in_order and every step in steps {
    not (step.years.start < period.start < step.years.end)
      and not (step.years.start < period.end < step.years.end)
  }
}

// Drops an object at a random moment of its period, and returns where it is after these steps. That
// is none if they end before it's dropped.
pub fn follow(period: Span, steps: [Step], edit rng: Rng) -> Place? {
  proved require can_drop_in(period, steps), rest_on_rock(steps)

  // No object exists before its period begins, and each one does by the time that it ends.
  claim if steps.all(step => step.years.end <= period.start) { result is none }
  claim if steps.any(step => step.years.end >= period.end) { result is not none }

  // Nothing is eroded away unless the ground falls once its period has begun, under an erosion that
  // takes its size.
  claim if steps.all(step => step.years.start < period.start or spares(step)) {
    result != some(Place.eroded)
  }

  claim if result is some(place) { not place.is_below(steps[steps.size - 1].shift.rock) }

  year = rng.between(period.start, period.end - 1)
  first = try find_step(year, steps)
  prove every at in first..steps.size { steps[at].years.start >= period.start }
  follow_from_drop(steps[first..], edit rng)
}

// Returns the first step that ends after this year begins. Millions of years may come before it.
fn find_step(year: Int, steps: [Step]) -> Int? {
  proved require every at in 1..steps.size { steps[at].years.start == steps[at - 1].years.end }
  claim result == steps.find_where(step => year < step.years.end)

  first = steps.partition_point(step => step.years.end <= year)
  if first < steps.size { first } else { none }
}

// Drops an object during the first of these steps, and returns where it is after the last.
fn follow_from_drop(steps: [Step], edit rng: Rng) -> Place {
  require steps.size > 0
  proved require rest_on_rock(steps)
  claim not result.is_below(steps[steps.size - 1].shift.rock)
  claim if steps.all(step => spares(step)) { result != :eroded }

  // It's trodden at most once, and meets the history from where that left it.
  claim soil.trample.calls.size <= 1
  claim before Object.undergo(met, _, _, _) {
    Object.undergo returned _ or any land(_, _, _) returned place { met.place == place }
  }

  // If nothing else disturbs it, it never gets deeper than that, however long people live there.
  spec is_undisturbed =
    steps.all(step => step.shift.rise == 0 and step.plow_reach == 0 and step.burrowers.is_empty())
  spec too_deep = steps[0].trampling?.bottom else 1
  claim if is_undisturbed { result.depth() is some(depth) and depth < too_deep }

  var object = Object {
    place: :surface,
    exposure_left: draw_exposure(edit rng),
    trail: proof_only(Trail { start: :surface, moves: [] }),
  }

  // It meets only the part of that step that's still to come, so the finds in a growing layer are
  // spread evenly through it. That's never the whole step, since a rise as it begins comes first.
  years = (steps[0].shift.duration * (1.0 - rng.float())).nextafter(0.0)
  object.place = land(steps[0], years, edit rng)
  object.undergo(steps[0], years, edit rng)

  for at, step in steps[1..] {
    invariant not object.place.is_below(steps[at].shift.rock)
    invariant if is_undisturbed { object.place.depth() is some(depth) and depth < too_deep }

    if object.place == :eroded { break }
    object.undergo(step, step.shift.duration, edit rng)
  }

  object.place
}

// Returns where an object lies just as it's dropped, this many years before the step ends.
fn land(step: Step, years: F64, edit rng: Rng) -> Place {
  proved require step.rests_on_rock()
  claim has_room(result, step, years)

  // Trampling never takes an object deeper than its line says, and only the rock stops it short.
  claim if step.trampling is some(trodden) {
    result.depth() is some(depth)
      and depth < trodden.bottom
      and (depth >= trodden.top or step.rock_at(years) == depth)
  }

  // With no line, it takes no luck from what follows.
  claim if step.trampling is none { result == :surface and identical(rng, old rng) }

  band = step.trampling else return :surface
  soil.trample(band.top, band.bottom, step.rock_at(years), edit rng)
}

// Nothing that happened before an object's period can move it. With the same luck, it ends up in
// the same place whether or not the steps that began earlier are there at all.
pub proof fn earlier_steps_are_ignored(period: Span, steps: [Step], earlier: Size, luck: Rng) {
  require can_drop_in(period, steps), rest_on_rock(steps)
  require earlier <= steps.size, steps[..earlier].all(step => step.years.start < period.start)
  claim fate(period, steps, luck) == fate(period, steps[earlier..], luck)
}

// For claims, which can't make a call that edits its argument.
fn fate(period: Span, steps: [Step], luck: Rng) -> Place? {
  proved require can_drop_in(period, steps), rest_on_rock(steps)

  var rng = copy luck
  follow(period, steps, edit rng)
}

pub spec fn spares(step: Step) -> Bool {
  step.is_too_heavy or (step.shift.rise >= 0 and step.between_passes.all(shift => shift.rise >= 0))
}

// Whether it's been below the rock at no time in the latest step, where the rock is now at this
// depth.
spec fn Object.clears(self, rock: Int?) -> Bool {
  not @place.is_below(rock) and @trail.clears(rock)
}

// Whether a place is no deeper than the rock this long before a step ends, both by the whole step's
// moves and by that year's.
spec fn has_room(place: Place, step: Step, years: F64) -> Bool {
  if step.between_passes.is_empty() { return false }
  (at, part) = step.shift_under_way(years)
  has_room_in(place, step.shift, years) and has_room_in(place, step.between_passes[at], part)
}

spec fn has_room_in(place: Place, shift: Shift, years: F64) -> Bool {
  not place.is_below(before_rise(shift.rock, shift.rise_in(shift.moves_left(years))))
}

// Takes an object through the last `years` of a step.
fn Object.undergo(edit self, step: Step, years: F64, edit rng: Rng) {
  proved require step.rests_on_rock(), has_room(@place, step, years)

  // No object is ever below the bedrock.
  claim @clears(step.shift.rock)

  claim if old @place == :eroded { @place == :eroded }
  claim if old @place != :eroded and spares(step) { @place != :eroded }

  // Where nothing burrows, an object that stays below the plow keeps its place in the soil.
  spec rise = step.shift.rise.sign() * step.shift.moves_left(years)
  claim if step.burrowers.is_empty() and (old @place).depth() is some(before) {
    if min(before, before + rise) >= step.plow_reach { @place.depth() == before + rise }
  }

  // Whatever burrows, the plow moves it only from within its depth to within it. Nothing else moves
  // it but the step's burrowers and the ground, which makes each of its moves once.
  claim @trail.start == old @place and @trail.leads_to(@place, step)
  claim if years >= step.shift.duration
      and @place != :eroded
      and step.between_passes.sum(shift => shift.rise) == step.shift.rise {
    @trail.rise() == step.shift.rise
  }

  @trail = proof_only(Trail { start: @place, moves: [] })

  // The plow passes at both ends of each year. It turns in a new object before the rain can take
  // it, and it cuts as deep as it ever does, whether the ground is rising or falling.
  @plow(step, edit rng)
  spec turned_in = self
  if step.plow_reach > 0 and @exposure_if_undisturbed(step, step.shift, years) is some(exposure) {
    @exposure_left -= exposure
    return
  }

  if @can_skip_passes(step, years) { return @wander(step, step.shift, years, edit rng) }

  // Only the year in which it's dropped can be met in part.
  (first, part) = step.shift_under_way(years)
  for at in first..step.between_passes.size {
    invariant if at > first { @clears(step.between_passes[at - 1].rock) }
    invariant at > first or identical(self, turned_in)
    invariant if years >= step.shift.duration and @place != :eroded {
      @trail.rise() == step.between_passes[..at].sum(each => each.rise)
    }

    shift = step.between_passes[at]
    var years_left = if at == first { part } else { shift.duration }
    if @exposure_if_undisturbed(step, shift, years_left) is some(exposure) {
      @exposure_left -= exposure
      continue
    }

    if shift.rise == 0 {
      years_left = @meet_attempt(step, shift, years_left, edit rng)
    }

    @wander(step, shift, years_left, edit rng)
    @plow(step, edit rng)
  }
}

inline fn Object.plow(edit self, step: Step, edit rng: Rng) {
  spec from = @place
  @place = soil.plow(@place, step.plow_reach, edit rng)
  @trail = proof_only(@trail.then(:plow, from, @place))
}

// Returns the exposure that a plowed object gets in the last `years` of a shift, or none if the
// ground moves or an attempt comes in them.
inline fn Object.exposure_if_undisturbed(self, step: Step, shift: Shift, years: F64) -> F64? {
  if shift.rise != 0 { return none }
  exposure = attempt_rate(step, spot_at(try @place.depth(), shift.rock)) * years
  if exposure > @exposure_left { none } else { exposure }
}

// Goes through an attempt that's due in the last `years` of a still shift, and returns the years
// that are left after it.
inline fn Object.meet_attempt(
  edit self,
  step: Step,
  shift: Shift,
  years: F64,
  edit rng: Rng,
) -> F64 {
  proved require not @place.is_below(shift.rock)

  depth = @place.depth() else return years
  spot = spot_at(depth, shift.rock)
  (attempts, strikes) = (attempt_rate(step, spot), strike_rate(step.burrowers, spot))
  years_left = years - @exposure_left / attempts
  if not rng.chance(strikes / attempts) {
    @exposure_left = draw_exposure(edit rng)
  } else if strikes * years_left > 0.0 {
    @strike(step.burrowers, spot, shift.rock, edit rng)
  } else {
    // Rounding has put the attempt at the shift's very end, so it's still due.
    @exposure_left = 0.0
  }

  years_left
}

// In attempts a year. In the plowsoil, it counts each burrower that works in any part of it.
inline fn attempt_rate(step: Step, spot: Spot) -> F64 {
  if spot.depth >= step.plow_reach { return strike_rate(step.burrowers, spot) }
  per_century =
    step.burrowers.sum(each => if each.band.top < step.plow_reach { each.rate } else { 0.0 })
  per_century * centuries_per_year
}

// More passes change no odds if they can't reach the object.
fn Object.can_skip_passes(self, step: Step, years: F64) -> Bool {
  if step.plow_reach == 0 { return true }
  depth = @place.depth() else return true
  moves = step.shift.moves_left(years)
  if min(depth, depth + step.shift.rise.sign() * moves) < step.plow_reach { return false }
  if step.burrowers.is_empty() { return true }
  spot = spot_at(depth, step.shift.rock_before(moves))
  steady_moves(step.burrowers, step.shift, spot, moves) == moves
    and strike_rate(step.burrowers, spot) * years <= @exposure_left
}

// Makes the burrowers' moves and the ground's in the last `years` of a shift, in the order that
// they happen. It goes straight to the next moment when a burrower strikes or the object changes
// bands. It's inline because a call for each plowed year would take a third of the time.
inline fn Object.wander(edit self, step: Step, shift: Shift, years: F64, edit rng: Rng) {
  proved require shift.has_soil(0),
    @clears(before_rise(shift.rock, shift.rise_in(shift.moves_left(years))))
  claim @clears(shift.rock)

  claim if old @place == :eroded { @place == :eroded }
  claim if old @place != :eroded and (shift.rise >= 0 or step.is_too_heavy) { @place != :eroded }

  spec rise = shift.rise_in(shift.moves_left(years))
  claim if step.burrowers.is_empty() and (old @place).depth() is some(before) {
    if before + rise >= 0 { @place.depth() == before + rise }
  }

  claim @trail.start == old @trail.start
  claim if (old @trail).leads_to(old @place, step) { @trail.leads_to(@place, step) }
  claim if @place != :eroded { @trail.rise() == (old @trail).rise() + rise }

  var years_left = years, moves_left = shift.moves_left(years)
  if step.burrowers.is_empty() { return @move_ground(shift, moves_left, step.is_too_heavy) }

  while @place.depth() is some(depth) {
    invariant @clears(before_rise(shift.rock, shift.rise_in(moves_left)))
    invariant @trail.rise()
      == (old @trail).rise() + shift.rise_in(shift.moves_left(years) - moves_left)

    // What lies on the rock stays on it while the ground moves, so this holds until a strike.
    spot = spot_at(depth, shift.rock_before(moves_left))
    rate = strike_rate(step.burrowers, spot)
    steady = steady_moves(step.burrowers, shift, spot, moves_left)
    until = if steady < moves_left { shift.next_move(moves_left - steady) } else { 0.0 }
    exposure = rate * (years_left - until)
    if exposure <= @exposure_left {
      @exposure_left -= exposure
      if steady == moves_left { return @move_ground(shift, steady, step.is_too_heavy) }
      @move_ground(shift, steady + 1, step.is_too_heavy)
      moves_left -= steady + 1
      years_left = until
    } else {
      // The strike comes before the change of bands, even if rounding says otherwise.
      years_left -= @exposure_left / rate
      moves = (moves_left - shift.moves_left(years_left)).clamp(0, steady)
      @move_ground(shift, moves, step.is_too_heavy)
      moves_left -= moves
      @strike(step.burrowers, spot, shift.rock_before(moves_left), edit rng)
    }
  }

  // The ground makes the rest of its moves without an object that's been eroded away.
  @trail = proof_only(@trail.then(:ground(shift.rise_in(moves_left)), :eroded, :eroded))
}

// Has one of the burrowers that reach this spot move the object, and starts the wait for the next.
inline fn Object.strike(edit self, burrowers: [Burrower], spot: Spot, rock: Int?, edit rng: Rng) {
  proved require not @place.is_below(rock)

  @exposure_left = draw_exposure(edit rng)
  at = rng.weighted(burrowers.map(burrower => rate_at(burrower, spot)))
    else panic("some burrower's rate is above 0")
  spec from = @place
  @place = soil.burrow(@place, burrowers[at].up, burrowers[at].down, rock, edit rng)
  @trail = proof_only(@trail.then(:burrower, from, @place))
}

fn Object.move_ground(edit self, shift: Shift, moves: Size, is_too_heavy: Bool) {
  if moves == 0 { return }  // Only for speed, since the ground is still in most plowed years.
  spec from = @place
  @place = if shift.rise >= 0 {
    soil.bury(@place, moves)
  } else {
    soil.erode(@place, moves, is_too_heavy)
  }

  @trail = proof_only(@trail.then(:ground(shift.rise_in(moves)), from, @place))
}

// Returns how many of the ground's remaining moves it can make before one carries an object into or
// out of a burrower's band.
fn steady_moves(burrowers: [Burrower], shift: Shift, spot: Spot, moves_left: Size) -> Size {
  claim result <= moves_left

  if moves_left == 0 { return 0 }
  var steady = moves_left
  for burrower in burrowers {
    out_of_reach = if spot.is_on_rock { burrower.band.bottom + 1 } else { burrower.band.bottom }
    for edge in [burrower.band.top, out_of_reach] {
      room = if shift.rise >= 0 { edge - 1 - spot.depth } else { spot.depth - edge }

      // Nothing crosses the surface: an object there is either eroded away or stays.
      if edge > 0 and room >= 0 { steady = min(steady, room) }
    }
  }

  steady
}

fn spot_at(depth: Int, rock: Int?) -> Spot { Spot { depth, is_on_rock: rock == depth } }

// In strikes a year.
fn strike_rate(burrowers: [Burrower], spot: Spot) -> F64 {
  burrowers.sum(burrower => rate_at(burrower, spot)) * centuries_per_year
}

// A burrower whose depths end just at the rock moves what lies on it too.
fn rate_at(burrower: Burrower, spot: Spot) -> F64 {
  if spot.is_on_rock and spot.depth == burrower.band.bottom { return burrower.rate }
  if burrower.band.has(spot.depth) { burrower.rate } else { 0.0 }
}

// An exponential draw with a mean of 1.
fn draw_exposure(edit rng: Rng) -> F64 { -(1.0 - rng.float()).ln() }
