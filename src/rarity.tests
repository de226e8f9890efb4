const five_percent = Threshold { millionths: 50_000 }

expect Threshold.read("5%") == five_percent
expect Threshold.read("0.0001%") == Threshold { millionths: 1 }
expect "{Threshold { millionths: 1_000_000 }}" == "100%"

test "a threshold is a percentage in range" {
  expect Threshold.read(each("0.05", "5", "0%", "-1%", "100.1%", "0.00001%", "%", "")) is none
}

test "a threshold is read to its last decimal, and printed as it was read" (threshold: Threshold) {
  typed = "{threshold.millionths / 10_000}.{(threshold.millionths % 10_000).zero_pad(4)}%"
  expect Threshold.read(typed) == threshold
  expect Threshold.read("{threshold}") == threshold
}

test "a tie with the threshold isn't below it" {
  expect not Frequency { hits: 5, trials: 100 }.is_below(five_percent)
  expect Frequency { hits: 5, trials: 101 }.is_below(five_percent)
}

test "a percentage isn't rounded up to the threshold" {
  expect Frequency { hits: 499_999, trials: 10_000_000 }.percent() == "4.9999%"
  expect Frequency { hits: 0, trials: 7 }.percent() == "0%"
}

expect frequency(2, [3, 0, 2, 1]) == Frequency { hits: 2, trials: 4 }

test "every count above the highest ordinary one is rare, and no other" (
  first: u8,
  rest: List<u8>,
  threshold: Threshold,
) {
  simulated = ([first] + rest).map(count => Int(count) % 8)
  highest = highest_ordinary(simulated, threshold)
  for count in 0..9 {
    expect frequency(count, simulated).is_below(threshold) == (count > highest)
  }
}

expect spread([4]) == Spread { mean: 4.0, low: 4, high: 4 }
expect spread(List.filled_by(200, at => 200 - at)) == Spread { mean: 100.5, low: 6, high: 195 }
