import random
import ./exact { size_of }
import ./samples { ball, bouncy, xy }
import /tests/draws { normal_vector }

// Returns a ball that's touching another at rest, to its right.
fn moving_at(x: F64, y: F64) -> Pair {
  Pair { a: ball(1, xy(0.0, 0.0), xy(x, y)), b: ball(2, xy(2.0, 0.0)) }
}

test "at the surface, the limit is the sticking speed or grip times the escape speed" {
  // The rebound is (3, 4) whether they're closing or parting, and the escape speed is 2.
  (pair, gravity) = (moving_at(each(6.0, -3.0), 4.0), 2.0)
  (sticking_speed, grip) = each((5.0, 2.0), (4.0, 2.5))
  expect pair.judge(Bouncing { ..bouncy, sticking_speed, grip }, gravity, :overlapped) is :merge
  under = Bouncing { ..bouncy, sticking_speed: 4.999, grip: 2.499 }
  expect pair.judge(under, gravity, :overlapped) is not :merge
}

test "the limit's third speed is the one to escape from where they are, without grip" {
  // They need 4 to escape from here, and grip times their escape speed is 3.
  (bouncing, gravity) = (Bouncing { ..bouncy, grip: 1.5 }, 2.0)
  (speed, merges) = each((4.0, true), (4.001, false))
  pair = Pair { ..moving_at(-speed, 0.0), b: ball(2, xy(0.5, 0.0)) }
  expect (pair.judge(bouncing, gravity, :overlapped) is :merge) == merges
}

test "a swallower, a shared center or a lack of radii makes a merger at any speed" {
  Pair { a, b } = moving_at(each(1e9, -1e9), 0.0)
  bouncing = Bouncing { ..bouncy, swallowing_mass: 2.0 }
  pair = each(
    Pair { a: Body { ..a, mass: 2.0 }, b },
    Pair { a, b: Body { ..b, mass: 2.0 } },
    Pair { a, b: Body { ..b, position: a.position } },
    Pair { a: Body { ..a, radius: 0.0 }, b: Body { ..b, radius: 0.0, position: xy(1e-9, 0.0) } },
  )

  expect pair.judge(bouncing, 0.0, :overlapped) is :merge
  one_point = Pair { a: Body { ..a, radius: 0.0 }, b: Body { ..b, radius: 2.0 } }
  expect one_point.judge(bouncing, 0.0, :overlapped) is not :merge
}

test "a pair that's barely closing bounces, and one that's sliding past goes on" {
  expect moving_at(1e-12, 10.0).judge(bouncy, 0.0, :overlapped) is :bounce(_)
  expect moving_at(0.0, 10.0).judge(bouncy, 0.0, each(Onset.all)) is :go_on
}

test "a pair that rounding has taken past each other's centers merges" {
  expect moving_at(-1e20, 0.0).judge(bouncy, 0.0, :met) is :merge
}

test "a pair that's closing by the last bit of their speeds merges" {
  Pair { a, b } = moving_at(1.0 + F64.epsilon(), 0.0)
  expect Pair { a, b: Body { ..b, velocity: xy(1.0, 0.0) } }.judge(bouncy, 0.0, :overlapped)
    is :merge
}

// These two take a unit of speed, so that nothing underflows.
fn Pair.momentum(self, unit: F64) -> Vector {
  @a.velocity / unit * @a.mass + @b.velocity / unit * @b.mass
}

fn Pair.energy(self, unit: F64) -> F64 {
  [@a, @b].sum(body => body.mass * (body.velocity / unit).length_squared() / 2.0)
}

test "a bounce of any size keeps momentum, adds no kinetic energy and is over at once" (seed: u32) {
  var rng = random.new(seed)
  for _ in 0..50 {
    size = [1e-322, 1e-200, 1.0, 1e48][rng.below(4)]
    speed = [1e-200, 1.0, 1e48][rng.below(3)]
    masses = List.filled_by(2, _ => [1e-50, 1.0, 3.0, 1e49][rng.below(4)])

    // A hit that's almost head on leaves far less speed than it took, and all of the rounding.
    offset = normal_vector(edit rng).normalize_or_zero() * size
    aside = (offset / size).cross(normal_vector(edit rng)).normalize_or_zero()
    velocity = (offset / size + aside * [1e-12, 1e-6, 1.0, 1e6][rng.below(4)]) * speed
    pair = Pair {
      a: Body { id: 1, mass: masses[0], radius: size, position: Vector.zero(), velocity },
      b: Body { ..ball(2, offset, velocity * -F64(rng.below(2))), mass: masses[1], radius: 0.0 },
    }

    bouncing = Bouncing { ..bouncy, restitution: [0.0, 1.0, rng.float()][rng.below(3)] }
    :bounce(after) = pair.judge(bouncing, 0.0, :met) else panic("they didn't bounce")
    scale = [pair.a, pair.b].sum(body => body.mass * size_of(body.velocity / speed))
    expect size_of(after.momentum(speed) - pair.momentum(speed)) <= 2e-15 * scale
    expect after.energy(speed) <= pair.energy(speed) * (1.0 + 1e-14)
    expect after.judge(bouncing, 0.0, :overlapped) is :go_on
  }
}
