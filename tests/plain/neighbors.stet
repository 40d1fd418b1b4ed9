// The plain version of physics/neighbors.stet.

import /physics/boxes { Bounds }
import ./bounds { union }
import ./octree { Octree }

// A box around each body's path, arranged by the tree that gravity built. A body is known here by
// its slot, which is its place in the tree's `order`.
pub type Paths {
  tree: read Octree,
  boxes: List<Bounds>,
  // For each cell, a box around the paths of all its bodies.
  covers: List<Bounds>,
}

pub fn Paths.new(tree: Octree, take boxes: List<Bounds>) -> Paths {
  require boxes.size == tree.order.size

  covers = tree.cells.map(cell => {
    var cover = boxes[cell.start]
    for box in boxes[cell.start..cell.end] { cover = union(cover, box) }
    cover
  })

  Paths { tree, boxes, covers }
}

// Gives a body a new path, which may leave its cell far behind.
pub fn Paths.reroute(edit self, slot: Size, box: Bounds) {
  @boxes[slot] = box
  var at: Size = 0
  while at < @tree.cells.size and @tree.cells[at].start <= slot {
    if slot < @tree.cells[at].end {
      @covers[at] = union(@covers[at], box)
      at += 1
    } else {
      at = @tree.cells[at].after
    }
  }
}

// Visits each other slot, from `first` on, whose box overlaps this slot's.
pub fn Paths.each_neighbor(self, slot: Size, first: Size, visit: fn(Size)) {
  box = @boxes[slot]
  var at: Size = 0
  while at < @tree.cells.size {
    cell = @tree.cells[at]
    if cell.end <= first or not @covers[at].overlaps(box) {
      at = cell.after
      continue
    }

    if @tree.is_leaf(at) {
      for other in max(cell.start, first)..cell.end {
        if @boxes[other].overlaps(box) and other != slot { visit(other) }
      }
    }

    at += 1
  }
}
