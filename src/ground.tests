import ./samples { site_of }

// Returns when the ground moves, and how far. A rise is dated by the start of its year, and a fall
// by the end.
fn moves(events: Str) -> List<(Int, Int)> {
  var ground = Ground(site_of("occupation 1 to 2 1 small pots\n{events}")), all = List<(Int, Int)>()
  for year in 1..2000 {
    rise = ground.advance(Span { start: year, end: year + 1 }).rise
    if rise != 0 {
      all.push((if rise > 0 { year } else { year + 1 }, rise))
    }
  }

  all
}

test "the ground falls as each whole millimeter is lost" {
  expect moves("erosion 1000 to 1400 2 cm") == List.filled_by(20, at => (1020 + 20 * at, -1))
}

test "the ground rises as each millimeter begins to build up" {
  expect moves("deposit 1000 to 1400 2 cm") == List.filled_by(20, at => (1000 + 20 * at, 1))
}

test "parts of a millimeter add up across events" {
  expect moves("deposit 100 to 200 0.1 cm\ndeposit 150 to 250 0.1 cm") == [(100, 1), (175, 1)]
}

test "a millimeter that has begun to build up stands until it's all gone" {
  expect moves("deposit 100 to 200 0.1 cm\nerosion 150 to 160 0.1 cm") == [(100, 1), (156, -1)]
  expect moves("deposit 100 to 200 0.1 cm\nerosion 150 to 200 0.2 cm")
    == [(100, 1), (167, -1), (200, -1)]
  expect moves("deposit 100 to 200 0.2 cm\nerosion 140 to 180 0.1 cm") == [(100, 1)]
}

test "a move comes on time, however many rates it's made of" {
  var events = ""
  for end in 1002..1040 {
    events += "\ndeposit 1 to {end} 0.7 cm\nerosion 1 to {end} 0.7 cm"
  }

  expect moves("{events}\ndeposit 1 to 2001 0.2 cm") == [(1, 1), (1001, 1)]
  expect moves("{events}\nerosion 1 to 1001 0.1 cm") == [(1001, -1)]
}

test "a rise as the years begin is over an instant later, however floats round" {
  years = Span { start: 1, end: each(2..40) }
  events = "occupation 1 to 2 1 small pots\ndeposit 1 to {years.end} {each(1..20)} cm"
  var ground = Ground(site_of(events))
  shift = ground.advance(years)
  expect shift.moves_left(shift.duration) == shift.rise
  expect shift.moves_left(shift.duration.nextafter(0.0)) == shift.rise - 1
}
