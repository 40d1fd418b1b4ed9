import ./samples { xy }

fn within_5(offset: Vector, velocity: Vector) -> Interval? {
  Approach.new(offset, velocity).within(5.0)
}

test "bodies are in range during a pass, a graze or a rest, but never in the past" {
  expect within_5(xy(10.0, 3.0), xy(-2.0, 0.0)) == Interval { start: 3.0, end: 7.0 }
  expect within_5(xy(10.0, 5.0), xy(-2.0, 0.0)) == Interval { start: 5.0, end: 5.0 }
  expect within_5(xy(10.0, 5.001), xy(-2.0, 0.0)) is none
  expect within_5(xy(10.0, 3.0), xy(2.0, 0.0)) is none
  expect within_5(xy(2.0, 3.0), xy(2.0, 0.0)) == Interval { start: 0.0, end: 1.0 }
  expect within_5(xy(4.0, 3.0), xy(0.0, 0.0)) == Interval { start: 0.0, end: F64.infinity() }
  expect within_5(xy(6.0, 0.0), xy(0.0, 0.0)) is none
}

test "a hit is told from a near miss at a trillion radii" {
  expect within_5(xy(5e12, 4.999), xy(-1e13, 0.0)) is not none
  expect within_5(xy(5e12, 5.001), xy(-1e13, 0.0)) is none
}
