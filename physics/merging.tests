import random
import vectors { vec3 }
import ./samples { ball, momentum, xy }
import /tests/draws { normal_vector }

test "three bodies become one at their center of mass, with their volume" {
  child = merge([
    Body { id: 5, mass: 1.0, radius: 3.0, position: xy(8.0, 0.0), velocity: xy(-8.0, 0.0) },
    Body { id: 9, mass: 5.0, radius: 4.0, position: xy(0.0, 0.0), velocity: vec3(0.0, 0.0, 8.0) },
    Body { id: 2, mass: 2.0, radius: 5.0, position: xy(0.0, 8.0), velocity: xy(0.0, -4.0) },
  ])

  expect child.id == 9 and child.mass == 8.0 and child.radius.is_near(6.0, 1e-14)
  expect child.position == xy(1.0, 2.0)
  expect child.velocity == vec3(-1.0, -1.0, 5.0)
}

test "among equal masses, the lowest id lives on" {
  expect merge([ball(4, xy(0.0, 0.0)), ball(3, xy(1.0, 0.0)), ball(8, xy(2.0, 0.0))]).id == 3
}

test "momentum is kept however unequal the bodies are" (seed: u32, others: u8) {
  var rng = random.new(seed)
  parents = List.filled_by(Int(others % 5) + 2, id => Body {
    ..ball(id, xy(0.0, 0.0)),
    mass: F64(10).powi(rng.between(-50, 50)),
    velocity: normal_vector(edit rng) * F64(10).powi(rng.between(-50, 49)),
  })

  before = momentum(parents)
  expect (momentum([merge(parents)]) - before).length() <= 1e-15 * before.length()
}
