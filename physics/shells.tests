import ./samples { xy }

type Thousandths = Int where 20 <= it <= 1500

test "the kicks of a step give a resting pair all of its pull" (distance: Thousandths) {
  ratio = F64(distance) / 1000.0
  approach = Approach.new(xy(ratio, 0.0), xy(0.0, 0.0))
  var total = outer_share(ratio * ratio), now = 0.0
  while next_kick(approach, 1.0, now) is some(kick) {
    expect now < kick.at < 1.0
    total += kick.weight(ratio * ratio)
    now = kick.at
  }

  expect total.is_near(1.0, 1e-12)
}

test "a pair is only kicked while it's inside the first shell" {
  expect next_kick(Approach.new(xy(-2.0, 1.01), xy(4.0, 0.0)), 1.0, 0.0) is none
  expect next_kick(Approach.new(xy(-2.0, 0.6), xy(4.0, 0.0)), 1.0, 0.0)?.at == 0.375
  expect next_kick(Approach.new(xy(0.5, 0.6), xy(4.0, 0.0)), 1.0, 0.625) is none
}

test "steps get shorter down to 1/65,536 of the first shell, and then the pull fades out" {
  depth = each(0..=20)
  distance = 0.7 / F64(2).powi(depth)
  kick =
    next_kick(Approach.new(xy(distance, 0.0), xy(0.0, 0.0)), 1.0, 0.0) else panic("it's inside")
  expect kick.steps == F64(4).powi(min(depth + 1, 16))
  expect (kick.weight(distance * distance) > 0.0) == (depth <= 16)
}
