// Works out how hard the bodies pull on each other.

import ./matter { Body, Vector }

// Returns each body's acceleration for a gravitational constant of 1, by adding up every pair.
pub fn direct_pulls(bodies: [Body]) -> List<Vector> {
  bodies.map(target => {
    var pull = Vector.zero()
    for source in bodies {
      offset = source.position - target.position
      squared = offset.length_squared()
      if squared > 0.0 { pull += offset * (source.mass / (squared * squared.sqrt())) }
    }

    pull
  })
}
