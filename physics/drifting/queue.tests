import ../tracks { TrackId }

test "a kick comes before a touch at the same moment, which would otherwise cancel it for good" {
  (a, b, c) = (TrackId(0), TrackId(1), TrackId(2))
  touch = Event { at: 0.375, action: :touch, pair: (a, b), versions: (0, 0) }
  kick = Event { ..touch, action: :kick(Kick { at: 0.375, steps: 4.0 }), pair: (a, c) }
  expect is_sooner(kick, touch) and not is_sooner(touch, kick)
  expect is_sooner(Event { ..touch, at: 0.374 }, kick)
}
