import ./samples { Event, generated_site, site_of }
import ./site { Span }

test "an unmixed column is dug as it was laid down" {
  site = site_of("""
    occupation 1 to 2 3 small flints
    deposit 2 to 101 10 cm
    occupation 101 to 201 5 small pots
    deposit 101 to 201 10 cm
    occupation 201 to 301 7 small pots
    deposit 301 to 401 20 cm
    occupation 401 to 402 2 small pipes
    """)
  for trial in run(site, 20, 1) {
    [flints, pots, pipes] = trial.tallies else panic("there are three groups")
    expect flints.dug == [0, 0, 0, 0] and flints.missed == 3 and flints.buried == 3
    expect pots.dug == [0, 0, 12, 0]
    expect pipes.dug == [2, 0, 0, 0] and pipes.on_surface == 2
  }
}

test "eroded objects are counted, but not dug" {
  tally = run(site_of("occupation 1 to 2 9 small pots\nerosion 2 to 3 1 cm"), 1, 1)[0].tallies[0]
  expect tally.eroded == 9 and tally.dug == [0, 0, 0, 0] and tally.missed == 0
}

test "a seed repeats its trials, and they differ from each other and from another seed's" {
  site = site_of("occupation 1 to 2 900 small pots\nplowing 1 to 9 40 cm")
  trials = run(site, 4, 1)
  expect run(site, 9, 1)[..4] == trials
  expect trials[0] != trials[1]
  expect run(site, 4, 2).all(trial => not trials.has(trial))
}

test "any history can be run to its end" (events: List<Event>, seed: Int) {
  site = generated_site(events)
  tally = run(site, 1, seed)[0].tallies[0]
  expect tally.buried + tally.on_surface + tally.eroded
    == site.groups[0].occupations.sum(occupation => occupation.objects)
  if site.erosions.is_empty() { expect tally.eroded == 0 }
}

// A slow model with no steps. It goes a year at a time, and keeps heights above a fixed datum.
// Returns the object's depth at the end, or none if it was eroded away.
fn modeled_depth(site: Site, last_year: Int, edit rng: Rng) -> F64? {
  period = site.groups[0].occupations[0].years
  dropped = rng.between(period.start, period.end - 1)
  var ground = 0.0, height = 0.0
  for year in dropped..last_year {
    for deposit in site.deposits { ground += yearly(deposit.thickness, deposit.years, year) }
    for burrowing in site.burrowings {
      burrower = burrowing.burrower
      is_there = F64(burrower.band.top) <= ground - height < F64(burrower.band.bottom)
      if is_there and rng.chance(burrower.rate / 100.0) and is_during(burrowing.years, year) {
        height =
          min(ground, height + F64(burrower.up) - rng.float() * F64(burrower.up + burrower.down))
      }
    }

    for plowing in site.plowings {
      if is_during(plowing.years, year) and ground - height < F64(plowing.reach) {
        height = ground - rng.float() * F64(plowing.reach)
      }
    }

    for erosion in site.erosions { ground -= yearly(erosion.thickness, erosion.years, year) }
    if height > ground { return none }
  }

  ground - height
}

fn is_during(years: Span, year: Int) -> Bool { years.start <= year and year < years.end }

fn yearly(thickness: Int, years: Span, year: Int) -> F64 {
  if is_during(years, year) { F64(thickness) / F64(years.end - years.start) } else { 0.0 }
}

test "when processes act together, steps agree with a model that goes year by year" {
  set_time_limit(120s)
  site = site_of("""
    occupation 1 to 301 20000 small pots
    burrowing 1 to 501 all 0 to 15 cm 2 per century up 3 cm down 6 cm
    burrowing 101 to 501 all 10 to 40 cm 0.3 per century up 15 cm down 20 cm
    {each("", "deposit 1 to 401 25 cm", "deposit 1 to 201 9 cm\nerosion 351 to 501 6 cm")}
    {each("", "plowing 151 to 451 12 cm")}
    """)

  var rng = random.new(2), depths = List<F64>()
  for _ in 0..20_000 {
    if modeled_depth(site, 501, edit rng) is some(depth) { depths.push(depth) }
  }

  // Two counts out of 20,000 differ by a standard error of at most 100.
  tally = run(site, 1, 1)[0].tallies[0]
  expect (tally.eroded - (20_000 - depths.size)).abs() < 350
  for at, interval in site.intervals {
    modeled = depths.count(depth => F64(interval.band.top) <= depth < F64(interval.band.bottom))
    expect (tally.dug[at] - modeled).abs() < 350
  }
}
