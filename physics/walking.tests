import ./matter { Body }
import ./samples { ball, xy }
import ./setup { Settings }

// Whether a row of bodies, which are this far apart, may take the quick sum.
fn allows_quick_sum(start: F64, spacing: F64) -> Bool {
  bodies = List.filled_by(40, id => Body { ..ball(id, xy(start, F64(id) * spacing)), mass: 0.1 })
  members = Population.new(bodies, Settings { gravity: 1.0, step: 0.01 })
  var tree = Octree.new(), scene = Scene.new(), view = View.new()
  tree.rebuild(members.points)
  scene.rebuild(tree, members)
  scene.look_from(tree.leaves[0], 0.7, edit view)
  view.allows_quick_sum
}

test "the quick sum is ruled out if rounding moves a center of mass, or a cube could overflow" {
  expect allows_quick_sum(0.7, 1.0) and allows_quick_sum(0.0, 1e50)
  expect not allows_quick_sum(0.7e17, 1.0)
  expect not allows_quick_sum(0.0, each(1e60, -1e60))
}
