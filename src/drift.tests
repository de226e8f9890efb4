// Most of these compare 50,000 objects with an answer that's worked out by hand. A share's standard
// error is then at most 0.0023.
import random
import ./model { modeled_odds, shallowest_bedrock }
import ./samples {
  Event, Few, FineEvent, FineTrampling, IdleLine, Tempo, fine_site, generated_site,
  occupied_throughout, site_of,
}
import ./site { Site }
import ./timeline

// Follows the objects of the first occupation in the text.
fn places(events: Str) -> List<Place> { places_in(site_of(events), seed: 7) }

fn places_in(site: Site, seed: Int) -> List<Place> {
  steps = timeline.steps(site, site.groups[0])
  var rng = random.new(seed), all = List<Place>()
  for _ in 0..50_000 {
    all.push(follow(site.groups[0].occupations[0].years, steps, edit rng) else panic("it exists"))
  }

  all
}

fn share(all: [Place], top: Int, bottom: Int) -> F64 {
  F64(all.count(place => place.depth() is some(depth) and top <= depth < bottom)) / F64(all.size)
}

fn is_near(found: F64, expected: F64) -> Bool { (found - expected).abs() < 0.01 }

test "unmixed finds fill their own layer evenly" {
  all = places("occupation 1 to 8 1 small pots\ndeposit 1 to 8 14 cm\ndeposit 8 to 500 20 cm")
  expect share(all, 200, 340) == 1.0
  for top in 200..340 by 28 { expect is_near(share(all, top, top + 28), 0.2) }
}

test "earlier plowing and burrowing don't touch a later object" {
  all = places("""
    occupation 1260 to 1300 1 small pots
    plowing 1200 to 1260 30 cm
    burrowing 1 to 1260 all 0 to 90 cm 50 per century up 1 cm down 9 cm
    {each("", "occupation 1 to 1200 1 small pots")}
    """)
  expect all.all(place => place == :surface)
}

test "a plow reaches the upper part of a buried layer" {
  all = places("""
    occupation 1 to 101 1 small pots
    deposit 1 to 101 20 cm
    deposit 101 to 201 10 cm
    plowing 201 to 301 20 cm
    """)
  expect is_near(share(all, 0, 100), 0.25)
  expect is_near(share(all, 200, 300), 0.5)
}

test "among burrowers, the plow still stops exactly at its depth" {
  history = """
    occupation 1 to 2 1 small pots
    plowing 3 to 23 2 cm
    burrowing 3 to 23 all 0 to 9 cm 20 per century up 0 cm down 0 cm
    """
  expect share(places("{history}\ndeposit 2 to 3 2 cm"), 20, 21) == 1.0
  expect share(places("{history}\ndeposit 2 to 3 2 cm\ndeposit 3 to 23 0.7 cm"), 27, 28) == 1.0
  expect share(places("{history}\ndeposit 2 to 3 2.7 cm\nerosion 3 to 23 0.7 cm"), 20, 21) == 1.0

  turned = places("{history}\ndeposit 2 to 3 1.9 cm")
  expect share(turned, 0, 20) == 1.0
  expect is_near(share(turned, 0, 10), 0.5)
}

test "a burrower in a part of the plowsoil gets each object for that part of the years" {
  (rate, years) = each((0.4, 1000), (2000.0, 4))
  all = places("""
    occupation 1 to 2 1 small pots
    plowing 2 to {2 + years} 20 cm
    burrowing 2 to {2 + years} all {each("0 to 5", "15 to 20")} cm {rate} per century up 0 cm down 90000 cm
    """)
  spared_in_a_year = 0.75 + 0.25 * (-rate / 100.0).exp()
  expect is_near(share(all, 0, 200), spared_in_a_year.powi(years))
}

test "a rise as a year begins comes after that moment's plowing" {
  all = places("occupation 1 to 2 1 small pots\nplowing 2 to 4 0.2 cm\ndeposit 2 to 4 0.2 cm")

  // The passes as years 2 and 3 begin each put half of what they turn out of the next one's reach.
  for depth, odds in [0.125, 0.125, 0.25, 0.5] {
    expect is_near(share(all, depth, depth + 1), odds)
  }
}

test "erosion takes the top of a layer, or leaves it on the surface" {
  history = "occupation 1 to 101 1 large pots\ndeposit 1 to 101 20 cm\nerosion 101 to 901 5 cm"
  expect is_near(share(places(history), 0, 150), 0.75)
  lag = places("{history} leaving large")
  expect share(lag, 0, 150) == 1.0
  expect is_near(share(lag, 0, 1), 0.255)
}

test "plowsoil that erodes by its own depth keeps about 1/e of its finds" {
  all = places("occupation 1 to 2 1 small pots\nplowing 1 to 1001 20 cm\nerosion 1 to 1001 20 cm")
  expect is_near(share(all, 0, 200), (-1.0).exp())
}

test "the chance of lying unmoved falls with the rate and the time" {
  all = places("""
    occupation 1 to 2 1 small pots
    deposit 2 to 3 10 cm
    burrowing 3 to 403 small 10 to 10.1 cm 0.25 per century up 0 cm down 900 cm
    """)
  expect is_near(share(all, 100, 101), (-1.0).exp())
}

test "an object is burrowed only from the moment that it's dropped" {
  all = places("""
    occupation 1 to 101 1 small pots
    burrowing 1 to 101 small 0 to 0.1 cm 2 per century up 0 cm down 900 cm
    """)
  expect is_near(share(all, 0, 1), (1.0 - (-2.0).exp()) / 2.0)
}

test "two burrowers add their moves together" {
  all = places("""
    occupation 1 to 2 1 small pots
    deposit 2 to 3 100 cm
    burrowing 3 to 1003 all 0 to 900 cm 3 per century up 1 cm down 1 cm
    burrowing 3 to 1003 all 0 to 900 cm 1 per century up 0 cm down 2 cm
    """)

  // The second makes 10 moves, of 10 mm on average.
  mean = F64(all.sum(place => place.depth() else panic("nothing erodes"))) / F64(all.size)
  expect (mean - 1100.0).abs() < 1.5
}

test "worms save some finds from slow erosion, whatever else is dropped" {
  all = places("""
    occupation 1000 to 1400 200 small pottery
    erosion 1000 to 1400 2 cm
    burrowing 1000 to 1400 small 0 to 25 cm 5 per century up 1 cm down 4 cm
    {each("", "occupation 1200 to 1219 1 large coin")}
    """)
  expect is_near(share(all, 0, 100), 20.0 / 200.0)
  expect is_near(share(all, 100, 300), 39.0 / 200.0)
}

// Returns a deposit of 0 cm for every other span of this length.
fn empty_deposits(start: Int, length: Int, count: Size) -> Text {
  List
    .filled_by(count, at => start + 2 * length * at)
    .map(year => "deposit {year} to {year + length} 0 cm")
    .join("\n")
}

test "worms work between the rises of a slow deposit, however its years are divided" {
  all = places("""
    occupation 1000 to 1200 1000 small pottery
    deposit 1200 to 1900 7 cm
    burrowing 1000 to 1900 small 0 to 20 cm 5 per century up 1 cm down 4 cm
    {empty_deposits(1200, length: 10, count: each(0, 35))}
    """)
  expect is_near(share(all, 0, 250), 0.126)
  expect is_near(share(all, 250, 400), 0.874)
}

test "deposits of 0 cm don't make the plow pass more often" {
  history = """
    occupation 1 to 2 1 small pots
    plowing 2 to 22 10 cm
    burrowing 2 to 22 small 0 to 10 cm 25 per century up 0 cm down 4 cm
    """
  divided = places("{history}\n{empty_deposits(2, length: 1, count: 10)}")
  expect is_near(share(divided, 0, 100), share(places(history), 0, 100))
}

test "an erosion of 0 cm doesn't take what another leaves" {
  all = places("""
    occupation 1 to 2 1 large querns
    erosion 2 to 102 1 cm leaving large
    erosion 2 to 102 0 cm
    """)
  expect share(all, 0, 1) == 1.0
}

test "trampling fills its range evenly, with its top and without its bottom" {
  all = places("occupation 1 to 301 1 small pots\ntrampling {each("small", "all")} 2 to 2.4 cm")
  expect share(all, 20, 24) == 1.0
  for depth in 20..24 { expect is_near(share(all, depth, depth + 1), 0.25) }
}

test "trampling leaves another size just where it would have been" {
  history = "occupation 1 to 9 1 small pots\noccupation 1 to 9 1 large pots\ndeposit 1 to 9 5 cm"
  expect places("{history}\ntrampling large 2 to 4 cm") == places(history)
}

test "an object that comes to the surface isn't trodden again, though people still live there" {
  all = places("""
    occupation 1 to 2 1 small pots
    occupation 2 to 502 1 small pots
    trampling small 1 to 2 cm
    erosion 2 to 102 5 cm leaving small
    """)
  expect all.all(place => place == :surface)
}

test "a plow turns in only the trodden objects that lie within its depth" {
  all = places("occupation 1 to 9 1 small pots\nplowing 1 to 9 2 cm\ntrampling small 1.9 to 2.1 cm")
  expect is_near(share(all, 20, 21), 0.5)
  for top in [0, 10] { expect is_near(share(all, top, top + 10), 0.25) }
}

test "an object that's trodden below the plow meets just the deposit that follows its drop" {
  all = places("""
    occupation 1 to 9 1 small pots
    deposit 1 to 9 10 cm
    plowing 1 to 9 2 cm
    trampling small 2 to 2.1 cm
    """)
  expect share(all, 20, 120) == 1.0
  for top in 20..120 by 10 { expect is_near(share(all, top, top + 10), 0.1) }
}

const sunk_to_the_rock = """
  occupation 1 to 2 1 small pots
  burrowing 2 to 102 all 0 to 90 cm 30 per century up 0 cm down 90 cm
  bedrock 40 cm
  """

test "the rock stays put while the ground rises and falls" {
  ground = each("", "deposit 2 to 202 25 cm", "erosion 90 to 202 25 cm")
  expect share(places("{sunk_to_the_rock}\n{ground}"), 400, 401) == 1.0
}

test "an object on the rock is moved again by a burrower whose depths include it" {
  all = places("""
    {sunk_to_the_rock}
    burrowing 102 to 202 all 40 to 40.1 cm 1 per century up 900 cm down 0 cm
    """)
  expect is_near(share(all, 400, 401), (-1.0).exp())
}

test "a burrower whose depths end just at the rock moves what lies on it, under a plow too" {
  all = places("""
    {sunk_to_the_rock}
    burrowing 102 to 202 all 39.9 to 40 cm 1 per century up 900 cm down 0 cm
    {each("", "plowing 102 to 202 10 cm", "plowing 102 to 202 40 cm")}
    """)
  expect is_near(share(all, 400, 401), (-1.0).exp())
}

test "a burrower reaches the rock for just the years when the soil is no deeper than it goes" {
  // In each history, that's 50 of the 100 years.
  (ground, bottom) = each(("deposit", "39.8"), ("erosion", "40.2"))
  all = places("""
    {sunk_to_the_rock}
    {ground} 102 to 202 0.4 cm
    burrowing 102 to 202 all 0 to {bottom} cm 2 per century up 900 cm down 0 cm
    {each("", "plowing 102 to 202 10 cm")}
    """)
  expect is_near(share(all, 400, 401), (-1.0).exp())
}

test "a plow that ends at the rock, or a burrower that ends above it, leaves what lies on it" {
  later = each(
    "plowing 102 to 112 40 cm",
    "burrowing 102 to 202 all 0 to 39.9 cm 9 per century up 9 cm down 0 cm",
  )
  expect share(places("{sunk_to_the_rock}\n{later}"), 400, 401) == 1.0
}

test "an object that would be trodden below the rock stops on it" {
  history = "occupation 1 to 9 1 small pots\nbedrock 40 cm"
  all = places("{history}\ntrampling small 39 to 43 cm")
  expect share(all, 390, 401) == 1.0
  expect is_near(share(all, 400, 401), 0.75)
  expect share(places("{history}\ntrampling small 50 to 60 cm"), 400, 401) == 1.0
}

test "trampling stops at the rock of the moment, while the ground rises or falls" {
  all = places("""
    occupation 1 to 201 1 small pots
    {each("deposit", "erosion")} 1 to 201 {each("0.7", "30")} cm
    {each("", "plowing 1 to 201 10 cm")}
    trampling small 90 to 99 cm
    bedrock 40 cm
    """)
  expect share(all, 400, 401) == 1.0
}

test "nothing is trodden into bare rock" {
  history = "occupation 1 to 9 1 small pots\ndeposit 9 to 99 40 cm\nbedrock 40 cm"
  expect share(places("{history}\ntrampling small 0 to 4 cm"), 400, 401) == 1.0
}

test "in any history, an object appears during its period" (events: List<Event>, seed: u8) {
  site = occupied_throughout(generated_site(events))
  steps = timeline.steps(site, site.groups[0])
  var rng = random.new(seed)
  for occupation in site.groups[0].occupations {
    before = steps.filter(step => step.years.start < occupation.years.start)
    expect follow(occupation.years, before, edit rng) is none
    through = steps.filter(step => step.years.start < occupation.years.end)
    expect follow(occupation.years, through, edit rng) is not none
  }
}

// Returns the most by which the share of objects in any range of depths differs from its odds. That
// covers the share that's eroded away too, which is what all the depths together lack.
fn widest_gap(counts: [Int], objects: Int, odds: [F64]) -> F64 {
  var gap = 0.0, lowest = 0.0, highest = 0.0
  for depth in 0..max(counts.size, odds.size) {
    gap += F64(counts.get(depth) else 0) / F64(objects) - (odds.get(depth) else 0.0)
    (lowest, highest) = (min(lowest, gap), max(highest, gap))
  }

  highest - lowest
}

// Follows more and more objects, until no share is 0.5% from its odds. That's half of what the
// rules allow, so that chance seldom hides an error of 1%, and so that two sites that meet the same
// odds are within 1% of each other. Chance alone fails it in under one history in a million.
fn expect_odds(site: Site, odds: [F64]) {
  var counts = List<Int>(), objects = 0
  for seed in 0..10 {
    for place in places_in(site, seed) {
      objects += 1
      depth = place.depth() else continue
      if counts.size <= depth { counts.grow_to(depth + 1, 0) }
      counts[depth] += 1
    }

    if widest_gap(counts, objects, odds) < 0.005 { break }
  }

  expect widest_gap(counts, objects, odds) < 0.005
}

test "in any history, objects end up as the model says" (events: List<FineEvent>, tempo: Tempo) {
  set_time_limit(480s)
  site = fine_site(events, tempo)
  expect_odds(site, modeled_odds(site))
}

test "in any history, lines that do nothing leave the odds as they were" (
  events: List<FineEvent>,
  tempo: Tempo,
  idle_lines: List<IdleLine>,
) {
  set_time_limit(480s)
  expect_odds(fine_site(events, tempo, idle_lines), modeled_odds(fine_site(events, tempo)))
}

test "in a plowed field, with burrowers at any depths, objects end up as the model says" (
  reach: Few,
  burrowers: [(Few, Few); 2],
  other: FineEvent,
  tempo: Tempo,
) {
  set_time_limit(480s)
  plow = FineEvent { process: :plowing, start: 0, length: 11, amount: reach, depth: 0 }
  burrowings = burrowers.map(((depth, down)) => {
    FineEvent { process: :burrowing, start: 0, length: 11, amount: down, depth }
  })

  site = fine_site(burrowings + [plow, other], tempo)
  expect_odds(site, modeled_odds(site))
}

test "in any history on shallow bedrock, objects end up as the model says" (
  events: [FineEvent; 4],
  tempo: Tempo,
  down: Few,
) {
  set_time_limit(120s)
  worms = FineEvent { process: :burrowing, start: 0, length: 11, amount: down, depth: 9 }
  history = fine_site(events + [worms], tempo)
  rock = shallowest_bedrock(history)
  site = Site { ..history, bedrock: rock }
  expect_odds(site, modeled_odds(site))
  expect not places_in(site, seed: 0).any(place => place.depth() is some(depth) and depth > rock)
}

test "in any history, trodden objects end up as the model says" (
  events: [FineEvent; 4],
  tempo: Tempo,
  trampling: FineTrampling,
) {
  set_time_limit(480s)
  site = trampling.added_to(fine_site(events, tempo))
  expect_odds(site, modeled_odds(site))
}

test "in any history on shallow bedrock, trodden objects end up as the model says" (
  events: [FineEvent; 4],
  tempo: Tempo,
  trampling: FineTrampling,
  more_soil: Few,
) {
  set_time_limit(480s)
  history = trampling.added_to(fine_site(events, tempo))
  rock = shallowest_bedrock(history) + more_soil
  site = Site { ..history, bedrock: rock }
  expect_odds(site, modeled_odds(site))
  expect not places_in(site, seed: 0).any(place => place.depth() is some(depth) and depth > rock)
}
