import random
import vectors { vec3 }
import ./matter { Vector }
import ./quads { quad, vector_of }
import /tests/draws { normal_vector }

fn plain_pull(target: Source, sources: [Source]) -> Vector {
  var pull = Vector.zero()
  for source in sources {
    offset = vector_of(source.point) - vector_of(target.point)
    squared = offset.length_squared()
    inverse = min(target.inverse_shell_squared, source.inverse_shell_squared)
    share = shells.outer_share(squared * inverse)
    if share > 0.0 {
      pull += offset * (share * source.mass() / (squared * squared.sqrt()))
    }
  }

  pull
}

fn expect_plain_pulls(targets: [Source], sources: [Source]) {
  var view = View.new(), pulls = [[0.0; 4]; widest_row]
  view.nearby.push((0, sources.size))
  view.finish(0, sources.size, sources.size)
  sum_pulls(targets, sources + [views.blank], view, edit pulls)
  expect pulls[..targets.size].map(vector_of) == targets.map(target => plain_pull(target, sources))
}

type RowSize = Int where 1 <= it <= widest_row
type Few = Int where 0 <= it <= 20

test "the pulls are those of a plain loop, to the bit" (seed: u32, targets: RowSize, others: Few) {
  var rng = random.new(seed)
  inverse_shell_squared = each(1e6, 5.0)
  sources = List.filled_by(targets + others, _ => {
    position = normal_vector(edit rng)
    Source { point: quad(position, rng.float()), inverse_shell_squared }
  })

  expect_plain_pulls(sources[others / 2..others / 2 + targets], sources)
}

test "so they are when a root is in doubt" {
  // The squares of these distances are just off 1 and 4, and their roots almost halfway.
  offset =
    each(vec3(1.0, 1.5e-8, 0.0), vec3(1.0, 2.6e-8, 0.0), vec3(2.0 - F64.epsilon(), 2e-8, 0.0))
  sources = [Vector.zero(), offset].map(position => Source {
    point: quad(position, 3.0),
    inverse_shell_squared: 1e6,
  })

  expect_plain_pulls(sources + [sources[0]], sources)  // Two targets would use only the divider.
}

// A pair that's outside its shell is summed with no share at all.
expect shells.outer_share(1.0) == 1.0
