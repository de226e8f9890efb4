// Where an object can be, and what each process does to it. Lengths are in millimeters, and a depth
// is measured down from the ground of the day.
import random { Rng }

pub type Length = Int where 0 <= it <= 1_000_000  // Up to a kilometer, so that sums can't overflow.
pub type Depth = Int where it >= 1

pub type Place = surface | buried(Depth) | eroded

// Returns 0 for the surface, and none for an object that has left the column.
pub fn Place.depth(self) -> Int? {
  claim (result is none) == (self == :eroded) and (result == 0) == (self == :surface)
  claim if self is :buried(depth) { result == depth }

  match self {
    :surface => 0
    :buried(depth) => depth
    :eroded => none
  }
}

pub spec fn Place.is_below(self, rock: Int?) -> Bool {
  @depth() is some(depth) and rock is some(floor) and depth > floor
}

// Nothing rises above the ground, so a negative depth is the surface too.
fn at_depth(depth: Int) -> Place {
  if depth <= 0 { :surface } else { :buried(depth) }
}

// A move that would end below the rock ends on it.
fn stop_at_rock(end: Int, rock: Int?) -> Place {
  at_depth(if rock is some(floor) { min(end, floor) } else { end })
}

// Treads a new object into the ground. As with an interval, `bottom` itself is left out.
pub fn trample(top: Length, bottom: Length, rock: Int?, edit rng: Rng) -> Place {
  require top < bottom
  proved require not Place.surface.is_below(rock)
  claim not result.is_below(rock)

  // It's never deeper than the range, and only the rock can stop it short.
  claim result.depth() is some(depth) and depth < bottom and (depth >= top or rock == depth)

  stop_at_rock(rng.between(top, bottom - 1), rock)
}

// Lays new soil over an object.
pub fn bury(place: Place, thickness: Size) -> Place {
  claim result.depth() == place.depth().map(depth => depth + thickness)

  depth = place.depth() else return :eroded
  at_depth(depth + thickness)
}

// Strips soil from the top, along with the objects in it. One that's too heavy to be carried off
// settles on the new surface.
pub fn erode(place: Place, thickness: Size, is_too_heavy: Bool) -> Place {
  claim match place.depth() {
    none => result == :eroded
    some(depth) if depth >= thickness => result.depth() == depth - thickness
    some(_) => result == if is_too_heavy { Place.surface } else { Place.eroded }
  }

  depth = place.depth() else return :eroded
  if depth < thickness and not is_too_heavy { :eroded } else { at_depth(depth - thickness) }
}

// Turns the soil over, so that an object in it is as likely to land at one depth as at another.
// `reach` itself is the first untouched depth, just as an interval excludes its bottom. Otherwise a
// 25 cm plow would leak finds into an interval that starts at 25 cm.
pub fn plow(place: Place, reach: Length, edit rng: Rng) -> Place {
  // Plowing moves only objects within its depth, and they stay within it.
  claim if place.depth() is some(before) and before < reach {
    result.depth() is some(after) and 0 <= after < reach
  } else {
    result == place
  }

  depth = place.depth() else return :eroded
  if depth < reach { at_depth(rng.below(reach)) } else { place }
}

// Moves an object once, to anywhere from `up` above where it was to `down` below.
pub fn burrow(place: Place, up: Length, down: Length, rock: Int?, edit rng: Rng) -> Place {
  proved require not place.is_below(rock)
  claim not result.is_below(rock)
  claim if place.depth() is some(before) {
    result.depth() is some(after) and before - up <= after <= before + down
  } else {
    result == :eroded
  }

  depth = place.depth() else return :eroded
  stop_at_rock(depth + rng.between(-up, down), rock)
}
