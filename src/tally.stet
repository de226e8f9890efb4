// Counts where one group's objects ended up in one trial.
import ./site { Interval }
import ./soil { Length, Place }

pub type Tally {
  pub readonly objects: Size,
  pub readonly buried: Size,
  pub readonly on_surface: Size,
  pub readonly eroded: Size,
  pub readonly dug: List<Size>,  // For each interval.
  pub readonly missed: Size,     // Still in the column, but in no interval.
}
  // Every object is buried, on the surface or eroded away.
  claim @objects == @buried + @on_surface + @eroded

  // The dig bags no object twice, and none that was eroded away.
  claim @dug.sum() + @missed == @buried + @on_surface

pub fn Tally.new(intervals: Size) -> Tally {
  claim result.objects == 0 and result.dug.size == intervals

  Tally {
    objects: 0,
    buried: 0,
    on_surface: 0,
    eroded: 0,
    dug: List.filled(intervals, 0),
    missed: 0,
  }
}

// How many were dug from all the intervals together.
pub fn Tally.bagged(self) -> Int {
  claim result == @dug.sum()

  @buried + @on_surface - @missed
}

// An object on the surface is bagged with the interval that starts there.
pub fn Tally.add(edit self, place: Place, intervals: [Interval], bedrock: Length?) {
  require intervals.size == @dug.size
  claim @objects == old @objects + 1 and @dug.size == old @dug.size
  claim @eroded == old @eroded + if place == :eroded { 1 } else { 0 }
  claim @on_surface == old @on_surface + if place == :surface { 1 } else { 0 }

  // Only an interval that holds the object gains it, and it's missed only if there's none.
  claim every at in 0..intervals.size {
    @dug[at] == (old @dug)[at]
      or (@dug[at] == (old @dug)[at] + 1 and lies_in(place, intervals[at], bedrock))
  }

  claim if intervals.any(interval => lies_in(place, interval, bedrock)) { @missed == old @missed }

  @objects += 1
  match place {
    :surface => @on_surface += 1
    :buried(_) => @buried += 1
    :eroded => @eroded += 1
  }

  depth = place.depth() else return
  if intervals.find_where(
    interval => interval.band.top <= depth <= interval.band.deepest_dug(bedrock)
  ) is some(at) {
    @dug[at] += 1
  } else {
    @missed += 1
  }
}

spec fn lies_in(place: Place, interval: Interval, bedrock: Length?) -> Bool {
  match place {
    :surface => interval.band.top == 0
    :buried(depth) => interval.band.top <= depth < interval.band.bottom
      or (depth == interval.band.bottom and bedrock == depth)
    :eroded => false
  }
}
