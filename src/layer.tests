import random
import ./drift
import ./model { modeled_odds }
import ./samples {
  Event, Few, FineEvent, Tempo, fine_site, generated_site, occupied_throughout, site_of,
}
import ./site { Interval, Occupation, Site }
import ./site_file
import ./timeline

const example_site: Str = embed "../examples/mill-field.site"

// Returns the position of each of the intervals A to D.
fn positions_in(events: Str) -> List<Position> {
  site = site_of(events)
  positions(site, site.groups[0])
}

// Returns the positions of these bands, if a site's first group had just these occupations.
fn positions_of(bands: [Band], occupations: [Occupation], history: Site) -> List<Position> {
  var site = Site { ..history, intervals: bands.map(band => Interval { name: "", band }) }
  site.groups[0].occupations = occupations
  positions(site, site.groups[0])
}

test "a layer that exactly fills an interval isn't in its neighbors, whatever mixes it" {
  history = """
    occupation 1 to 101 9 small pots
    deposit 1 to 201 20 cm
    plowing 1 to 201 40 cm
    """
  expect positions_in(history) == [:above, :inside, :below, :below]
}

test "a layer includes the old ground if finds lay on it before the deposit began" {
  history = "occupation 1 to 102 9 small pots\ndeposit 2 to 202 20 cm"
  expect positions_in(history) == [:above, :inside, :inside, :below]
  expect positions_in("{history}\nerosion 202 to 302 20 cm") == [:inside, :below, :below, :below]
}

test "an interval can lie between two occupations" {
  history = """
    occupation 1 to 2 9 small pots
    deposit 2 to 201 20 cm
    occupation 201 to 202 9 small pots
    """
  expect positions_in(history) == [:inside, :between, :inside, :below]
}

test "every matched occupation has its own layer" {
  history = """
    occupation 1 to 2 some small pots
    deposit 2 to 201 20 cm
    occupation 201 to 9999 some small pots
    """
  expect positions_in(history) == [:inside, :between, :inside, :below]
}

test "erosion can take a whole layer, or leave its finds on the surface" {
  history = "occupation 1 to 101 9 small pots\ndeposit 1 to 101 5 cm\nerosion 101 to 201 5 cm"
  expect positions_in(history).all(each => each == :layers_eroded)
  expect positions_in("{history} leaving small") == [:inside, :below, :below, :below]
}

test "finds that were dropped on bare rock belong to the interval that ends on it" {
  history = "occupation 1 to 2 9 small pots\ndeposit 2 to 202 40 cm"
  expect positions_in("{history}\nbedrock 40 cm") == [:above, :above, :above, :inside]
  expect positions_in("{history}\n{each("", "bedrock 40.1 cm")}").all(each => each == :above)
}

test "the example's Iron Age layer ends where Spit 5 begins" {
  site = site_file.parse(example_site)
  expect positions(site, site.groups[0]) == [:above, :above, :above, :inside, :inside, :below]
}

test "without mixing, every object stays in its own layer" (events: List<Event>, seed: u8) {
  site = generated_site(events.filter(event => event.process is not :plowing | :burrowing))
  steps = timeline.steps(site, site.groups[0])
  var rng = random.new(seed)
  for occupation in site.groups[0].occupations {
    layer = own_layer(occupation.years, steps)
    for _ in 0..20 {
      place = drift.follow(occupation.years, steps, edit rng) else panic("it exists")
      depth = place.depth() else continue
      expect layer is some(own) and own.shallowest <= depth <= own.deepest
    }
  }
}

test "a layer spans just the depths of the model's unmixed finds" (
  events: List<FineEvent>,
  tempo: Tempo,
) {
  site = fine_site(events.filter(event => event.process is not :plowing | :burrowing), tempo)
  layer = own_layer(site.groups[0].occupations[0].years, timeline.steps(site, site.groups[0]))
  odds = modeled_odds(site)
  expect layer?.shallowest == odds.find_where(each => each > 0.0)
  expect layer?.deepest == odds.find_last_where(each => each > 0.0)
}

type ObjectCount = Int where 0 <= it <= 2
data FineOccupation { start: Few, length: Few, objects: ObjectCount }

fn FineOccupation.at_tempo(self, tempo: Tempo) -> Occupation {
  start = 1 + @start * tempo.years
  Occupation {
    years: Span { start, end: start + (1 + @length) * tempo.years },
    amount: :count(@objects),
  }
}

// Returns each depth at which the model expects any of these occupations' objects.
fn modeled_depths(occupations: [Occupation], site: Site) -> List<Int> {
  var depths = List<Int>()
  for occupation in occupations {
    alone = Site { ..site, groups: [Group { ..site.groups[0], occupations: [occupation] }] }
    for depth, odds in modeled_odds(alone) {
      if occupation.amount is :count(objects) and odds * F64(objects) > 0.0 { depths.push(depth) }
    }
  }

  depths
}

test "for any occupations, an interval's position goes by where their unmixed finds lie" (
  events: List<FineEvent>,
  generated: List<FineOccupation>,
  tempo: Tempo,
) {
  history = fine_site(events.filter(event => event.process is not :plowing | :burrowing), tempo)
  occupations = generated.map(each => each.at_tempo(tempo))
  depths = modeled_depths(occupations, history)
  is_dropped = generated.any(each => each.objects > 0)

  bands = List.filled_by((depths.max() else 0) + 2, top => Band { top, bottom: top + 1 + top % 3 })
  for at, found in positions_of(bands, occupations, history) {
    Band { top, bottom } = bands[at]
    has_own = depths.any(depth => top <= depth < bottom)
    has_higher = depths.any(depth => depth < top)
    has_deeper = depths.any(depth => depth >= bottom)

    expect (found == :inside) == has_own
    expect (found == :layers_eroded) == (is_dropped and depths.is_empty())
    if has_own { continue }
    expect (found == :below) == (has_higher and not has_deeper)
    expect (found == :above) == (has_deeper and not has_higher)
    expect (found == :between) == (has_higher and has_deeper)
  }
}

// Returns the whole millimeters of depth that hold any of the soil laid down in these years. It
// goes by the thickness of what's laid on top, so it owes nothing to the rule for the ground.
fn soil_of(years: Span, site: Site) -> Band {
  var millimeter = 1, top = 0, bottom = 0
  for deposit in site.deposits {
    millimeter *= deposit.years.length() / millimeter.gcd(deposit.years.length())
  }

  for deposit in site.deposits {
    length = deposit.years.length()
    yearly = deposit.thickness * millimeter / length
    top += yearly * (deposit.years.end - years.end).clamp(0, length)
    bottom += yearly * (deposit.years.end - years.start).clamp(0, length)
  }

  Band { top: top / millimeter, bottom: bottom.ceil_div(millimeter) }
}

test "an unmixed find lies within the deposit that was building up when it was dropped" (
  events: List<FineEvent>,
  tempo: Tempo,
  seed: u8,
) {
  history = fine_site(events.filter(event => event.process is :deposit | :occupation), tempo)
  site = occupied_throughout(history)
  steps = timeline.steps(site, site.groups[0])
  var rng = random.new(seed)
  for deposit in site.deposits.filter(each => each.thickness > 0) {
    soil = soil_of(deposit.years, site)
    for _ in 0..100 {
      place = drift.follow(deposit.years, steps, edit rng) else panic("it exists")
      expect place.depth() is some(depth) and soil.has(depth)
    }
  }
}

test "the own layer of a deposit's finds is all of that deposit, and nothing that it touches" (
  events: List<FineEvent>,
  tempo: Tempo,
) {
  site = fine_site(events.filter(event => event.process is not :erosion | :erosion_with_lag), tempo)
  for deposit in site.deposits.filter(each => each.thickness > 0) {
    soil = soil_of(deposit.years, site)
    occupation = Occupation { years: deposit.years, amount: :count(1) }
    bands = List.filled_by(soil.bottom + 1, depth => Band { top: depth, bottom: depth + 1 })
    for depth, found in positions_of(bands, [occupation], site) {
      expected: Position = if depth < soil.top {
        :above
      } else if depth < soil.bottom {
        :inside
      } else {
        :below
      }

      expect found == expected
    }
  }
}
