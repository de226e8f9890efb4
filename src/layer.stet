// Works out where finds would lie if nothing mixed them, which is what makes a find look odd.
import ./site { Band, Group, Site, Span }
import ./soil { Length }
import ./timeline { Step }

// How an interval lies to a group's own layers. Each occupation has one, unless its count is 0.
pub type Position = inside | below | above | between | layers_eroded | none_dropped

// Includes both ends.
data Layer { shallowest: Int, deepest: Int }

// Returns the position of each of the site's intervals.
pub fn positions(site: Site, group: Group) -> List<Position> {
  occupations = group.occupations.filter(occupation => occupation.amount != :count(0))
  if occupations.is_empty() {
    return List.filled(site.intervals.size, Position.none_dropped)
  }

  steps = timeline.steps(site, group)
  layers = occupations.filter_map(occupation => own_layer(occupation.years, steps))
  site.intervals.map(interval => position(interval.band, site.bedrock, layers))
}

fn position(band: Band, bedrock: Length?, layers: [Layer]) -> Position {
  over = layers.count(layer => layer.deepest < band.top)
  under = layers.count(layer => layer.shallowest > band.deepest_dug(bedrock))
  if layers.is_empty() { return :layers_eroded }
  if over + under < layers.size { return :inside }
  if under == 0 { :below } else if over == 0 { :above } else { :between }
}

// Returns none if erosion takes all of it.
fn own_layer(period: Span, steps: [Step]) -> Layer? {
  var layer: Layer? = none
  for step in steps {
    layer = if layer is some(before) { carried_through(before, step) } else { none }
    if period.has(step.years.start) and dropped_during(step) is some(latest) {
      layer = Layer { ..latest, deepest: layer?.deepest else latest.deepest }
    }
  }

  layer
}

// The first object to be dropped meets all of the step's moves, except a rise just as it begins.
// The last meets only a fall just as it ends.
fn dropped_during(step: Step) -> Layer? {
  shift = step.shift
  if shift.rise > 0 {
    return Layer { shallowest: 0, deepest: shift.moves_after_start() }
  }

  if shift.ends_with_fall() and not step.is_too_heavy { return none }
  Layer { shallowest: 0, deepest: 0 }
}

fn carried_through(layer: Layer, step: Step) -> Layer? {
  deepest = layer.deepest + step.shift.rise
  if deepest < 0 and not step.is_too_heavy { return none }
  Layer { shallowest: max(layer.shallowest + step.shift.rise, 0), deepest: max(deepest, 0) }
}
