import ./model { height_in }
import ./samples {
  Event, FineEvent, Tempo, fine_site, generated_site, occupied_throughout, site_of,
}
import ./site { Deposit }

// Returns the steps of a site's first group, had it been there all along.
fn all_steps(history: Site) -> List<Step> {
  site = occupied_throughout(history)
  steps(site, site.groups[0])
}

fn ends(all: [Step]) -> List<Int> { all.map(step => step.years.end) }

test "a quiet site is stepped in centuries" {
  expect ends(all_steps(site_of("occupation 1 to 301 5 small pots"))) == [101, 201, 301]
}

test "a step ends where an event starts or ends, and plowed years go by decades" {
  all = all_steps(site_of("occupation 1260 to 1300 5 small pots\nplowing 1220 to 1240 20 cm"))
  expect ends(all) == [1230, 1240, 1260, 1300]
  expect all.map(step => step.plow_reach) == [200, 200, 0, 0]
  expect all.map(step => step.between_passes.size) == [10, 10, 1, 1]
}

test "in any history, starting at a kind's first year leaves the later steps as they were" (
  events: List<Event>,
) {
  site = generated_site(events)
  from = site.groups[0].first_year()
  expect steps(site, site.groups[0]) == all_steps(site).filter(step => step.years.start >= from)
}

test "the ground rises a millimeter at a time within a step, even in a flood" {
  site = site_of("occupation 1 to 31 5 small pots\ndeposit 1 to 31 3 cm\ndeposit 31 to 33 50 cm")
  shifts = all_steps(site).map(step => step.shift)
  expect shifts.map(shift => shift.rise) == [30, 500]
  expect shifts.map(shift => shift.moves_left(0.005)) == [0, 1]
  expect shifts.map(shift => shift.next_move(25)) == [25.0, 0.1]
}

test "a size meets its own burrowers and those for all sizes, in their years" {
  site = site_of("""
    occupation 1 to 101 5 small pots
    occupation 1 to 101 5 large pots
    burrowing 1 to 101 small 0 to 9 cm 1 per century up 1 cm down 1 cm
    burrowing 51 to 101 all 0 to 9 cm 2 per century up 1 cm down 1 cm
    """)
  [small, large] = site.groups else panic("there are two groups")
  rates = steps(site, small).map(step => step.burrowers.map(burrower => burrower.rate))
  expect "{rates}" == "[[1], [1, 2]]"
  expect steps(site, large).map(step => step.burrowers.size) == [0, 1]
}

test "a size is left behind only while the erosions that leave it are the faster" {
  site = site_of("""
    occupation 1 to 3 5 small pots
    occupation 1 to 3 5 large pots
    erosion 1 to 3 1 cm leaving large
    erosion 2 to 3 1 cm
    """)
  [small, large] = site.groups else panic("there are two groups")
  expect steps(site, large).map(step => step.is_too_heavy) == [true, false]
  expect steps(site, small).map(step => step.is_too_heavy) == [false, false]
}

fn is_left_in_year_1(erosions: Str) -> Bool {
  all_steps(site_of("occupation 1 to 2 5 large pots\n{erosions}"))[0].is_too_heavy
}

test "erosions are compared by their exact rates, and not their thicknesses" {
  expect is_left_in_year_1("erosion 1 to 11 1 cm leaving large\nerosion 1 to 102 10 cm")

  // In floats, 0.1 + 0.2 is more than 0.3.
  tie = """
    erosion 1 to 11 0.1 cm leaving large
    erosion 1 to 6 0.1 cm leaving large
    erosion 1 to 11 0.3 cm
    """
  expect not is_left_in_year_1(tie)

  floods = "erosion 1 to 2 100000 cm leaving large\nerosion 1 to 2 100000 cm"
  trickles = "erosion 1 to 500000 0.1 cm leaving large\nerosion 1 to 500001 0.1 cm"
  expect is_left_in_year_1("{floods}\n{trickles}")
}

test "the steps cover every year once, and add up to the whole history" (events: List<Event>) {
  site = generated_site(events)
  all = all_steps(site)
  for at in 1..all.size { expect all[at].years.start == all[at - 1].years.end }
  expect all.all(step => step.years.end - step.years.start <= 100)
  expect all.sum(step => step.shift.rise)
    == site.deposits.sum(each => each.thickness) - site.erosions.sum(each => each.thickness)

  for occupation in site.groups[0].occupations {
    expect all.any(step => step.years.start == occupation.years.start)
    expect all.any(step => step.years.end == occupation.years.end)
  }
}

test "in each year of a step, its plow is the deepest that's in use" (events: List<Event>) {
  site = generated_site(events)
  for step in all_steps(site) {
    for year in step.years.start..step.years.end {
      var reach = 0
      for plowing in site.plowings {
        if plowing.years.start <= year < plowing.years.end { reach = max(reach, plowing.reach) }
      }

      expect step.plow_reach == reach
    }
  }
}

test "the ground never falls while deposit keeps up with erosion" (events: List<Event>) {
  // Each erosion gets a deposit of the same rate, over more years than its own.
  var site = generated_site(events)
  for erosion in site.erosions {
    start = erosion.years.start - 7
    years = Span { start, end: start + 8 * (erosion.years.end - erosion.years.start) }
    site.deposits.push(Deposit { years, thickness: 8 * erosion.thickness })
  }

  for step in all_steps(site) {
    expect step.shift.rise >= 0
    expect step.between_passes.all(shift => shift.rise >= 0)
  }
}

test "between any two passes of the plow, the ground moves as its height says" (
  events: List<FineEvent>,
  tempo: Tempo,
) {
  site = fine_site(events, tempo)
  for step in all_steps(site) {
    years = if step.plow_reach > 0 { 1 } else { step.years.length() }
    expect step.between_passes.size * years == step.years.length()
    for at, shift in step.between_passes {
      start = step.years.start + at * years
      expect shift.duration == F64(years)
      expect shift.rise == height_in(start + years, site) - height_in(start, site)
    }
  }
}

test "a plowed year is under way from the moment that it begins" {
  step = all_steps(site_of("occupation 1 to 5 1 small pots\nplowing 1 to 5 9 cm"))[0]
  expect [4.0, 3.25, 3.0, 0.5].map(years_left => step.shift_under_way(years_left))
    == [(0, 1.0), (0, 0.25), (1, 1.0), (3, 0.5)]
}
