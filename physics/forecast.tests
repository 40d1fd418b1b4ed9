import random
import vectors { vec3 }
import ./lines { Approach }
import ./matter { Body }
import ./samples { ball, coasting, xy }
import /tests/draws { uniform_vector }

// Forecasts from one set of bodies. Returns its pairs, or none if it doesn't hold for another.
fn pairs_if_it_holds(guessed: [Body], actual: [Body]) -> List<(Slot, Slot)>? {
  pulls = List.filled(guessed.size, [0.0; 4])
  order = List<Size>.filled_by(guessed.size, index => index)
  (before, after) = (Population.new(guessed, coasting()), Population.new(actual, coasting()))
  forecast = Forecast.of(Launch.new(before, pulls, order, coasting()))
  if forecast.holds_for(Launch.new(after, pulls, order, coasting())) {
    forecast.pairs
  } else {
    none
  }
}

fn will_touch(a: Body, b: Body) -> Bool {
  approach = Approach.new(b.position - a.position, b.velocity - a.velocity)
  approach.within(a.radius + b.radius) is some(touching) and touching.start <= 1.0
}

test "a forecast that holds has every pair that will touch" (seed: u32) {
  var rng = random.new(seed)
  actual = List.filled_by(
    40,
    id => ball(id, uniform_vector(edit rng) * 6.0, uniform_vector(edit rng) * 3.0),
  )
  guessed =
    actual.map(body => Body { ..body, velocity: body.velocity + uniform_vector(edit rng) / 129.0 })
  pairs = pairs_if_it_holds(guessed, actual) else panic("the guesses were within their slack")
  for b in 0..actual.size {
    for a in 0..b {
      if will_touch(actual[a], actual[b]) { expect pairs.has((Slot(a), Slot(b))) }
    }
  }
}

test "however wrong the guess was, a forecast that missed a touch doesn't hold" {
  toward = each(vec3(1.0, 0.0, 0.0), vec3(0.0, -1.0, 0.0), vec3(0.0, 0.0, 1.0))
  gap = each(0.001, 0.005, 0.02, 0.04, 0.1, 5.0)
  guessed = [ball(0, xy(0.0, 0.0)), ball(1, toward * (2.0 + gap), toward * 0.05)]
  actual = [Body { ..guessed[0], velocity: toward * (0.051 + gap) }, guessed[1]]
  expect will_touch(actual[0], actual[1])
  expect pairs_if_it_holds(guessed, actual) is none
}

test "a guess that just misses is covered by its slack" {
  guessed = [ball(0, xy(0.0, 0.0)), ball(1, xy(3.005, 0.0), xy(-1.0, 0.0))]
  actual = [ball(0, xy(0.0, 0.0), xy(0.007, 0.0)), guessed[1]]
  expect will_touch(actual[0], actual[1]) and not will_touch(guessed[0], guessed[1])
  expect pairs_if_it_holds(guessed, actual)?.size == 1
}

test "no two errors that a forecast lets pass can hide a touch, even on all axes at once" {
  toward = each(vec3(1.0, 0.0, 0.0), vec3(0.0, -1.0, 0.0), vec3(1.0, 1.0, -1.0))
  error = toward * 0.0005 * F64(each(1..=60))

  // The guess has them stop short by almost the two errors together.
  place = toward * (2.0 / toward.length() + 1.0) + error * 1.99
  guessed = [ball(0, xy(0.0, 0.0)), ball(1, place, -toward)]
  actual = [ball(0, xy(0.0, 0.0), error), ball(1, place, -toward - error)]
  expect will_touch(actual[0], actual[1]) and not will_touch(guessed[0], guessed[1])
  if pairs_if_it_holds(guessed, actual) is some(pairs) { expect pairs.size == 1 }
}

test "nor can a large body's error, when the other has almost no slack" {
  toward = each(xy(1.0, 0.0), xy(-1.0, 0.0))
  speck = Body { ..ball(1, toward * 2.006, -toward), radius: 0.001 }
  guessed = [ball(0, xy(0.0, 0.0)), speck]
  actual = [ball(0, xy(0.0, 0.0), toward * 0.007), speck]
  expect will_touch(actual[0], actual[1]) and not will_touch(guessed[0], guessed[1])
  expect pairs_if_it_holds(guessed, actual)?.size == 1
}
