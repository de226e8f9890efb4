import ./model { modeled_odds }
import ./samples { Event, Few, generated_site, site_of }

test "an unmixed column is dug as it was laid down" {
  site = site_of("""
    occupation 1 to 2 3 small flints
    deposit 2 to 101 10 cm
    occupation 101 to 201 5 small pots
    deposit 101 to 201 10 cm
    occupation 201 to 301 7 small pots
    deposit 301 to 401 20 cm
    occupation 401 to 402 2 small pipes
    """)
  for trial in run(site, [0, 0, 0], 20, 1) {
    [flints, pots, pipes] = trial.tallies else panic("there are three groups")
    expect flints.dug == [0, 0, 0, 0] and flints.missed == 3 and flints.buried == 3
    expect pots.dug == [0, 0, 12, 0]
    expect pipes.dug == [2, 0, 0, 0] and pipes.on_surface == 2
  }
}

data SpelledOccupation { century: u8, objects: Few, spelling: u8 }

test "each occupation drops its objects in its own years, however its kind is spelled" (
  occupations: [SpelledOccupation; 5],
) {
  spellings = ["iri seramik", "İRİ SERAMİK", "ırı sera\u{ad}mık"]
  var events = "deposit 1 to 401 40 cm", expected = [0, 0, 0, 0]
  for occupation in occupations {
    century = Int(occupation.century) % 4
    years = "{1 + 100 * century} to {101 + 100 * century}"
    events += "\noccupation {years} {occupation.objects} {spellings[Int(occupation.spelling) % 3]}"
    expected[3 - century] += occupation.objects
  }

  expect run(site_of(events), [0], 1, 1)[0].tallies[0].dug == expected
}

test "eroded objects are counted, but not dug" {
  tally =
    run(site_of("occupation 1 to 2 9 small pots\nerosion 2 to 3 1 cm"), [0], 1, 1)[0].tallies[0]
  expect tally.eroded == 9 and tally.dug == [0, 0, 0, 0] and tally.missed == 0
}

test "an interval holds its bottom only if that's the rock" {
  (floor, bagged) = each(("bedrock 40 cm", 9), ("bedrock 40.1 cm", 0), ("", 0))
  site = site_of("occupation 1 to 2 9 small pots\ndeposit 2 to 3 40 cm\n{floor}")
  tally = run(site, [0], 1, 1)[0].tallies[0]
  expect tally.dug == [0, 0, 0, bagged] and tally.missed == 9 - bagged
}

test "a seed repeats its trials, and they differ from each other and from another seed's" {
  site = site_of("occupation 1 to 2 900 small pots\nplowing 1 to 9 40 cm")
  trials = run(site, [0], 4, 1)
  expect run(site, [0], 9, 1)[..4] == trials
  expect trials[0] != trials[1]
  expect run(site, [0], 4, 2).all(trial => not trials.has(trial))
}

test "any history can be run to its end" (events: List<Event>, seed: Int) {
  site = generated_site(events)
  tally = run(site, [0], 1, seed)[0].tallies[0]
  expect tally.buried + tally.on_surface + tally.eroded
    == site.groups[0].occupations.sum(occupation => {
      :count(objects) = occupation.amount else panic("every occupation has a count")
      objects
    })

  if site.erosions.is_empty() { expect tally.eroded == 0 }
}

test "when processes act together, steps agree with a model that goes year by year" {
  set_time_limit(120s)
  site = site_of("""
    occupation 1 to 301 20000 small pots
    burrowing 1 to 501 all 0 to 15 cm 2 per century up 3 cm down 6 cm
    burrowing 101 to 501 all 10 to 40 cm 0.3 per century up 15 cm down 20 cm
    {each("", "deposit 1 to 401 25 cm", "deposit 1 to 201 9 cm\nerosion 351 to 501 6 cm")}
    {each("", "plowing 151 to 451 12 cm")}
    """)

  // A count out of 20,000 has a standard error of at most 71.
  odds = modeled_odds(site)
  tally = run(site, [0], 1, 1)[0].tallies[0]
  expect (F64(tally.eroded) - 20_000.0 * (1.0 - odds.sum())).abs() < 200.0
  for at, interval in site.intervals {
    modeled = 20_000.0 * odds[interval.band.top..interval.band.bottom].sum()
    expect (F64(tally.dug[at]) - modeled).abs() < 200.0
  }
}

// Returns what becomes of the first group's objects in one trial.
fn matched_tally(events: Str, finds: Size) -> Tally {
  run(site_of(events), [finds], 1, 1)[0].tallies[0]
}

test "occupations with `some` share the drops by their years" {
  history = """
    occupation 1 to 301 some small pots
    deposit 301 to 302 10 cm
    occupation 302 to 402 some small pots
    """
  tally = matched_tally(history, 20_000)
  expect tally.objects == 20_000 and tally.dug[0] + tally.dug[1] == 20_000
  expect (tally.dug[0] - 5000).abs() < 200
}

test "`some` divides what the shares leave, however long their occupations are" {
  history = """
    occupation 1 to 2 60% small pots
    deposit 2 to 3 10 cm
    occupation 3 to 33 some small pots
    deposit 33 to 34 10 cm
    occupation 34 to 900 20% small pots
    deposit 900 to 901 10 cm
    occupation 901 to 911 some small pots
    """
  tally = matched_tally(history, 20_000)
  for at, expected in [1000, 4000, 3000, 12_000] { expect (tally.dug[at] - expected).abs() < 200 }
}

test "shares are of those dropped, so 10 finds take 40 drops if 75% are lost" {
  site = site_of("""
    occupation 1 to 2 75% small pots
    {each("erosion 2 to 3 1 cm", "deposit 2 to 3 50 cm")}
    occupation 3 to 4 {each("some", "25%")} small pots
    """)
  tallies = run(site, [10], 2000, 1).map(trial => trial.tallies[0])
  expect tallies.all(tally => tally.dug == [10, 0, 0, 0])

  // The mean's standard error is 0.25.
  expect (F64(tallies.sum(tally => tally.objects)) / 2000.0 - 40.0).abs() < 0.75
}

test "a trial gives up after 100 drops for each find, whether they're eroded away or missed" {
  loss = each("erosion 2 to 3 1 cm", "deposit 2 to 3 50 cm")
  finds = each(0, 1, 7)
  tally = matched_tally("occupation 1 to 2 some small pots\n{loss}", finds)
  expect tally.objects == 100 * finds and tally.dug == [0, 0, 0, 0]
}

test "in any history, a trial bags the catalog's total or gives up" (
  events: List<Event>,
  finds: Few,
  seed: Int,
) {
  var site = generated_site(events)
  for edit occupation in site.groups[0].occupations { occupation.amount = :unknown }
  tally = run(site, [finds], 1, seed)[0].tallies[0]
  bagged = tally.dug.sum()
  expect bagged == finds or (bagged < finds and tally.objects == 100 * finds)
  expect tally.objects == bagged + tally.missed + tally.eroded
}
