import ./samples { site_of }

// Returns each year that begins with the ground higher or lower than the year before, and by how
// much.
fn moves(events: Str) -> List<(Int, Int)> {
  var ground = Ground(site_of("occupation 1 to 2 1 small pots\n{events}")), all = List<(Int, Int)>()
  for year in 1..2000 {
    rise = ground.advance(Span { start: year, end: year + 1 }).rise
    if rise != 0 { all.push((year + 1, rise)) }
  }

  all
}

test "the ground falls as each whole millimeter is lost" {
  expect moves("erosion 1000 to 1400 2 cm") == List.filled_by(20, at => (1020 + 20 * at, -1))
}

test "parts of a millimeter add up across events" {
  expect moves("deposit 100 to 200 0.1 cm\ndeposit 150 to 250 0.1 cm") == [(175, 1), (250, 1)]
}

test "what's left over has to be undone before the ground moves the other way" {
  expect moves("deposit 100 to 200 0.1 cm\nerosion 150 to 160 0.1 cm").is_empty()
  expect moves("deposit 100 to 200 0.1 cm\nerosion 150 to 200 0.2 cm") == [(200, -1)]
}

test "a move comes on time, however many rates it's made of" {
  var events = "deposit 1 to 1001 0.1 cm"
  for end in 1002..1040 {
    events += "\ndeposit 1 to {end} 0.7 cm\nerosion 1 to {end} 0.7 cm"
  }

  expect moves(events) == [(1001, 1)]
}
