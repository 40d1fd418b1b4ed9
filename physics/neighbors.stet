// Finds the boxes that overlap, and a few that almost do, without trying every pair.

import cpu/simd512
import ./boxes { Bounds, greater, lesser }
import ./lists { each_bit }
import ./quads { Quad, quad, vector_of }

// Where a body is in the octree's order, and not in the population. Boxes are kept in this order,
// so those with nearby slots are near each other.
pub type Slot = distinct Int where 0 <= it <= 1 << 56

const lanes = 16

// A box's corners, rounded to F32 so that a vector holds twice as many. Rounding never puts two
// numbers the other way round, so boxes that overlap still do.
data Rough { low: [F32; 4], high: [F32; 4] }

// Boxes side by side. A spare lane's box is inside out, and overlaps nothing.
data Block {
  low_x: [F32; lanes] = [F32.infinity(); lanes],
  low_y: [F32; lanes] = [F32.infinity(); lanes],
  low_z: [F32; lanes] = [F32.infinity(); lanes],
  high_x: [F32; lanes] = [-F32.infinity(); lanes],
  high_y: [F32; lanes] = [-F32.infinity(); lanes],
  high_z: [F32; lanes] = [-F32.infinity(); lanes],
}

// Coordinates are measured from a typical box and in its size, so that F32's range and digits
// serve in any units.
data Frame { origin: Quad = [0.0; 4], scale: F64 = 1.0 }

inline fn Frame.round(self, corners: (Quad, Quad)) -> Rough {
  var low = [F32(0); 4], high = [F32(0); 4]
  for k in 0..4 {
    low[k] = F32(lesser(greater((corners.0[k] - @origin[k]) * @scale, -1e38), 1e38))
    high[k] = F32(lesser(greater((corners.1[k] - @origin[k]) * @scale, -1e38), 1e38))
  }

  Rough { low, high }
}

// The lanes of a block whose boxes overlap one slot's.
data Hit { slot: Size, block: Size, bits: u32 }

pub type Paths {
  // The first level has the boxes. Each later one has a cover for each block of the one before, and
  // the last is a single block.
  levels: List<List<Block>> = [],
  size: Size = 0,
  frame: Frame = Frame {},
  // Room for searches.
  others: List<Size> = [],
  hits: List<Hit> = [],
  kept: List<(Slot, Slot)> = [],
}

pub fn Paths.new() -> Paths { Paths {} }

// `corners_of` returns a slot's low and high corners.
pub inline fn Paths.rebuild(edit self, size: Size, corners_of: fn(Size) -> (Quad, Quad)) {
  if size != @size or @levels.is_empty() { @lay_out(size) }
  if size == 0 { return }

  (low, high) = corners_of(size / 2)
  side = Bounds { low: vector_of(low), high: vector_of(high) }.longest_side()
  frame = Frame { origin: low, scale: if side > 1e-100 { 1.0 / side } else { 1.0 } }
  @frame = frame
  for at, edit block in @levels[0] {
    for k in 0..min(lanes, size - at * lanes) {
      block.set(k, frame.round(corners_of(at * lanes + k)))
    }
  }

  @cover()
}

fn Paths.lay_out(edit self, size: Size) {
  @size = size
  var count = size, depth: Size = 0
  while depth == 0 or count > 1 {
    count = max(count.ceil_div(lanes), 1)
    @levels.grow_to(depth + 1, [])
    @levels[depth].truncate(count - 1)
    @levels[depth].grow_to(count, Block {})
    depth += 1
  }

  @levels.truncate(depth)
}

simd fn Paths.cover(edit self) {
  simd512.enable()
  for level in 1..@levels.size {
    for at in 0..@levels[level - 1].size {
      cover = @levels[level - 1][at].cover()
      @levels[level][at / lanes].set(at % lanes, cover)
    }
  }
}

// Gives a body a new path, which may leave its neighbors far behind.
pub fn Paths.reroute(edit self, slot: Slot, path: Bounds) {
  box = @frame.round((quad(path.low, 0.0), quad(path.high, 0.0)))
  var at = Int(slot) / lanes
  @levels[0][at].set(Int(slot) % lanes, box)
  for edit blocks in @levels[1..] {
    edit block = blocks[at / lanes]
    block.set(at % lanes, block.get(at % lanes).union(box))
    at /= lanes
  }
}

// Sets `found` to each other slot whose box overlaps this slot's, in order.
pub simd fn Paths.find_neighbors(edit self, slot: Slot, edit found: List<Slot>) {
  simd512.enable()
  find(@levels, @levels[0][Int(slot) / lanes].get(Int(slot) % lanes), 0, 0, edit @others)
  found.clear()
  for other in @others {
    if Slot(other) != slot { found.push(Slot(other)) }
  }
}

// Sets `pairs` to each two slots whose boxes overlap, and that `keep` accepts. They're in order,
// and each has its lower slot first.
pub inline fn Paths.find_pairs(
  edit self,
  edit pairs: List<(Slot, Slot)>,
  keep: fn(Slot, Slot) -> Bool,
) {
  pairs.clear()
  for at in 0..@levels[0].size {
    count = @find_hits(at)
    var kept_lanes: u64 = 0
    @kept.clear()
    for hit in @hits[..count] {
      each_bit(hit.bits, k => {
        (slot, other) = (Slot(hit.slot), Slot(hit.block * lanes + k))
        if keep(slot, other) {
          @kept.push((slot, other))
          kept_lanes |= u64(1) << (hit.slot % lanes)
        }
      })
    }

    // This does what `sort` would. That allocates, which keeps a short parallel loop on one thread.
    each_bit(kept_lanes, k => {
      for pair in @kept {
        if Int(pair.0) % lanes == k { pairs.push(pair) }
      }
    })
  }
}

// Finds what one block's boxes overlap in later slots. Returns how many of `hits` it set.
simd fn Paths.find_hits(edit self, at: Size) -> Size {
  simd512.enable()
  blocks = @levels[0][..]
  @others.clear()
  if at + 1 < blocks.size {
    find(@levels, @levels[1][at / lanes].get(at % lanes), 1, at + 1, edit @others)
  }

  // Every try is written down, and counted only if it's a hit, since a branch couldn't be
  // predicted.
  @hits.grow_to((@others.size + 1) * lanes, Hit { slot: 0, block: 0, bits: 0 })
  edit hits = @hits[..]
  var count: Size = 0
  block = blocks[at]
  for k in 0..min(lanes, @size - at * lanes) - 1 {
    bits = block.overlaps(block.get(k)) >> (k + 1) << (k + 1)
    hits[count] = Hit { slot: at * lanes + k, block: at, bits }
    count += Int(bits != 0)
  }

  for other in @others {
    each_bit(block.overlaps(@levels[1][other / lanes].get(other % lanes)), k => {
      bits = blocks[other].overlaps(block.get(k))
      hits[count] = Hit { slot: at * lanes + k, block: other, bits }
      count += Int(bits != 0)
    })
  }

  count
}

// Sets `found` to the places in a level, from `first` on, whose boxes overlap this one.
inline fn find(
  levels: [List<Block>],
  box: Rough,
  lowest: Size,
  first: Size,
  edit found: List<Size>,
) {
  found.clear()
  found.push(0)
  var start: Size = 0
  for level in reverse lowest..levels.size {
    (least, end) = (first >> (4 * (level - lowest)), found.size)
    for i in start..end {
      at = found[i]
      skipped = (least - at * lanes).clamp(0, lanes)
      each_bit(
        levels[level][at].overlaps(box) >> skipped << skipped,
        k => found.push(at * lanes + k),
      )
    }

    start = end
  }

  found.remove_range(0, start)
}

inline fn Rough.union(self, other: Rough) -> Rough {
  var low = @low, high = @high
  for k in 0..4 {
    (low[k], high[k]) = (lower(low[k], other.low[k]), higher(high[k], other.high[k]))
  }

  Rough { low, high }
}

inline fn lower(a: F32, b: F32) -> F32 {
  if a < b { a } else { b }
}

inline fn higher(a: F32, b: F32) -> F32 {
  if a > b { a } else { b }
}

inline fn Block.get(self, k: Int) -> Rough {
  Rough {
    low: [@low_x[k], @low_y[k], @low_z[k], 0.0],
    high: [@high_x[k], @high_y[k], @high_z[k], 0.0],
  }
}

inline fn Block.set(edit self, k: Int, box: Rough) {
  (@low_x[k], @low_y[k], @low_z[k]) = (box.low[0], box.low[1], box.low[2])
  (@high_x[k], @high_y[k], @high_z[k]) = (box.high[0], box.high[1], box.high[2])
}

// Returns a bit for each lane whose box overlaps this one.
inline fn Block.overlaps(self, box: Rough) -> u32 {
  var bits: u32 = 0
  for k in 0..lanes {
    overlaps = (@low_x[k] <= box.high[0])
      & (box.low[0] <= @high_x[k])
      & (@low_y[k] <= box.high[1])
      & (box.low[1] <= @high_y[k])
      & (@low_z[k] <= box.high[2])
      & (box.low[2] <= @high_z[k])
    bits |= if overlaps { u32(1) << k } else { 0 }
  }

  bits
}

inline fn Block.cover(self) -> Rough {
  Rough {
    low: [pick(@low_x, lower), pick(@low_y, lower), pick(@low_z, lower), 0.0],
    high: [pick(@high_x, higher), pick(@high_y, higher), pick(@high_z, higher), 0.0],
  }
}

// Picks one of the values, by halving them until it's left.
inline fn pick(values: [F32; lanes], choose: fn(F32, F32) -> F32) -> F32 {
  var eight = [F32(0); 8], four = [F32(0); 4]
  for k in 0..8 { eight[k] = choose(values[k], values[k + 8]) }
  for k in 0..4 { four[k] = choose(eight[k], eight[k + 4]) }
  choose(choose(four[0], four[2]), choose(four[1], four[3]))
}
