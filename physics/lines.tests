import random
import ./exact { comes_within, size_of }
import ./samples { xy }
import /tests/draws { normal_vector }

fn within_5(offset: Vector, velocity: Vector) -> Interval? {
  Approach.new(offset, velocity).within(5.0)
}

test "bodies are in range during a pass, a graze or a rest, but never in the past" {
  expect within_5(xy(10.0, 3.0), xy(-2.0, 0.0)) == Interval { start: 3.0, end: 7.0 }
  expect within_5(xy(10.0, 5.0), xy(-2.0, 0.0)) == Interval { start: 5.0, end: 5.0 }
  expect within_5(xy(10.0, 5.001), xy(-2.0, 0.0)) is none
  expect within_5(xy(10.0, 3.0), xy(2.0, 0.0)) is none
  expect within_5(xy(2.0, 3.0), xy(2.0, 0.0)) == Interval { start: 0.0, end: 1.0 }
  expect within_5(xy(4.0, 3.0), xy(0.0, 0.0)) == Interval { start: 0.0, end: F64.infinity() }
  expect within_5(xy(6.0, 0.0), xy(0.0, 0.0)) is none
}

test "a hit is told from a near miss at a trillion radii" {
  expect within_5(xy(5e12, 4.999), xy(-1e13, 0.0)) is not none
  expect within_5(xy(5e12, 5.001), xy(-1e13, 0.0)) is none
}

test "a speed too small to square doesn't bring a touch forward" {
  crawl = each(1e-155, 1e-162, 1e-300)
  touching = Approach.new(xy(1.9, 1.9), xy(-crawl, -crawl)).within(2.0) else panic("it's head on")
  expect (touching.start * crawl).is_near(1.9 - F64(2).sqrt(), 1e-15)
}

test "the first touch is that of exact arithmetic, at any size and speed" (seed: u32) {
  var rng = random.new(seed)
  for _ in 0..10 {
    offset = normal_vector(edit rng) * F64(10).powi(rng.between(-300, 100))
    distance = size_of(offset) * F64(10).pow(0.2 - [1.0, 12.0][rng.below(2)] * rng.float())

    // It's aimed at a graze or thereabouts, at about the speed to get there or at any speed at all.
    aim = (normal_vector(edit rng) * distance - offset) / size_of(offset)
    velocity = aim * [3.0 * size_of(offset), F64(10).powi(rng.between(-320, 100))][rng.below(2)]

    // The second term is for a touch that's too soon for an F64 to say when.
    rounding = 2e-15 * size_of(offset) + 1e-307 * size_of(velocity)
    start = Approach.new(offset, velocity).within(distance)?.start else 2.0
    if start <= 1.0 {
      expect comes_within(offset, velocity, start, distance + rounding)
    }

    if start > 0.0 {
      expect not comes_within(offset, velocity, min(start, 1.0), distance - rounding)
    }
  }
}

test "an approach that's safe to square has the same times in its own units, to the bit" (
  seed: u32,
) {
  var rng = random.new(seed)
  offset = normal_vector(edit rng) * F64(10).powi(rng.between(-29, 29))
  distance = size_of(offset) * F64(10).pow(1.0 - 6.0 * rng.float())
  aim = (normal_vector(edit rng) * distance - offset) / size_of(offset)
  velocity = aim * F64(10).powi(rng.between(-29, 28))
  expect Approach.new(offset, velocity).within(distance)
    == Approach.in_own_units(offset, velocity).within(distance)
}
