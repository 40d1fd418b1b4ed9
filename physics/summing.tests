import random
import vectors { vec3 }

fn plain_pull(target: Source, sources: [Source]) -> Vector {
  var pull = Vector.zero()
  for source in sources {
    offset = source.position - target.position
    squared = offset.length_squared()
    inverse = min(target.inverse_shell_squared, source.inverse_shell_squared)
    share = shells.outer_share(squared * inverse)
    if share > 0.0 {
      pull += offset * (share * source.mass / (squared * squared.sqrt()))
    }
  }

  pull
}

fn expect_plain_pulls(targets: [Source], sources: [Source]) {
  var view = View { sources, nearby: sources }, pulls = List<Quad>()
  sum_pulls(targets, edit view, edit pulls)
  expect pulls.map(population.vector_of) == targets.map(target => plain_pull(target, sources))
}

type Few = Int where 0 <= it <= 20

test "the pulls are those of a plain loop, to the bit" (seed: u32, targets: Few, others: Few) {
  var rng = random.new(seed)
  inverse_shell_squared = each(1e6, 5.0)
  sources = List.filled_by(targets + others, _ => {
    position = vec3(rng.normal(), rng.normal(), rng.normal())
    Source { position, mass: rng.float(), inverse_shell_squared }
  })

  expect_plain_pulls(sources[others / 2..others / 2 + targets], sources)
}

test "so they are when a root is in doubt" {
  // The squares of these distances are just off 1 and 4, and their roots almost halfway.
  offset =
    each(vec3(1.0, 1.5e-8, 0.0), vec3(1.0, 2.6e-8, 0.0), vec3(2.0 - F64.epsilon(), 2e-8, 0.0))
  sources = [Vector.zero(), offset].map(position => Source {
    position,
    mass: 3.0,
    inverse_shell_squared: 1e6,
  })

  expect_plain_pulls(sources, sources)
}

// A pair that's outside its shell is summed with no share at all.
expect shells.outer_share(1.0) == 1.0
