import random

expect bury(:surface, 0) == :surface
expect bury(:surface, 30) == :buried(30)
expect bury(:eroded, 30) == :eroded

expect erode(:buried(31), 30, is_too_heavy: false) == :buried(1)
expect erode(:buried(30), 30, is_too_heavy: false) == :surface
expect erode(:buried(29), 30, is_too_heavy: false) == :eroded
expect erode(:buried(29), 30, is_too_heavy: true) == :surface

// Tries a move 4,000 times, and counts how often it ends at each depth.
fn landings(move: fn(edit Rng) -> Place) -> Map<Int, Int> {
  var rng = random.new(1), counts = Map<Int, Int>()
  for _ in 0..4000 {
    counts.increment(move(edit rng).depth() else panic("a move erodes nothing"))
  }

  counts
}

test "the plow spreads objects evenly through its depth" {
  counts = landings((edit rng) => plow(:buried(3), 4, edit rng))
  expect counts.keys().sorted() == [0, 1, 2, 3]
  expect counts.all((_, count) => 900 < count < 1100)
}

test "the plow misses an object at exactly its depth" {
  expect landings((edit rng) => plow(:buried(4), 4, edit rng)).keys() == [4]
}

test "burrowing reaches both of its limits" {
  counts = landings((edit rng) => burrow(:buried(10), 1, 2, none, edit rng))
  expect counts.keys().sorted() == [9, 10, 11, 12]
  expect counts.all((_, count) => 900 < count < 1100)
}

test "burrowing stops at the surface" {
  expect landings((edit rng) => burrow(:buried(1), 50, 0, none, edit rng)).keys().sorted() == [0, 1]
}

test "every move that would end below the rock ends on it" {
  counts = landings((edit rng) => burrow(:buried(10), 1, 2, 10, edit rng))
  expect counts.keys().sorted() == [9, 10]
  expect counts.get(10) is some(count) and 2900 < count < 3100
}
