// A brick is a block of 4 by 4 by 4 cells in one word, so that a few shifts and masks answer a
// question about all 64 of them.

// The cell at x, y and z is bit x + 4 * y + 16 * z.
pub type Brick = u64
pub type Bit = Int where 0 <= it < 64

// 0 is x, 1 is y and 2 is z.
pub type Axis = Int where 0 <= it < 3

// A cell's position along one axis of a brick.
pub type Layer = Int where 0 <= it < 4

// How far apart the bits of two neighbors are, on each axis.
pub const strides: [Int; 3] = [1, 4, 16]

// first_layers[axis][n] has the cells in the first n layers along that axis.
pub const first_layers: [[Brick; 5]; 3] = [
  [0, 0x1111_1111_1111_1111, 0x3333_3333_3333_3333, 0x7777_7777_7777_7777, 0xffff_ffff_ffff_ffff],
  [0, 0x000f_000f_000f_000f, 0x00ff_00ff_00ff_00ff, 0x0fff_0fff_0fff_0fff, 0xffff_ffff_ffff_ffff],
  [0, 0x0000_0000_0000_ffff, 0x0000_0000_ffff_ffff, 0x0000_ffff_ffff_ffff, 0xffff_ffff_ffff_ffff],
]

// A cell is exposed on an axis if it lacks a neighbor on either side along that axis. A corner is
// exposed on three axes, an edge on two, a face on one and an interior cell on none.
pub type Class = interior | face | edge | corner

// The two binary digits of the number of axes on which each cell is exposed. So `sharp` has the
// corners and edges, and `odd` has the corners and faces.
pub data Classes { sharp: Brick = 0, odd: Brick = 0 }

// The six bricks around a brick: the one before it and the one after it on each axis.
pub data Surroundings { before: [Brick; 3], after: [Brick; 3] }

pub inline fn has(brick: Brick, bit: Bit) -> Bool { (brick >> bit) & 1 == 1 }

pub inline fn cell_of(bit: Bit) -> [Int; 3] { [bit & 3, (bit >> 2) & 3, bit >> 4] }

pub inline fn each_cell(brick: Brick, visit: fn([Int; 3])) {
  var left = brick
  while left != 0 {
    visit(cell_of(left.trailing_zeros()))
    left &= left - 1
  }
}

// The cells in layers `first` to `last` of an axis, including both.
pub inline fn layers(axis: Axis, first: Layer, last: Layer) -> Brick {
  first_layers[axis][last + 1] & ~first_layers[axis][first]
}

// Takes two bricks that are side by side on an axis, and returns the brick's worth of cells that
// begins at the given layer of the first.
pub inline fn slide(first: Brick, second: Brick, axis: Axis, layer: Layer) -> Brick {
  stride = strides[axis]
  from_first = first_layers[axis][4 - layer]

  // The second is shifted in two steps, since the whole shift can be 64.
  arriving = (second <<% stride) <<% (stride * (3 - layer))
  ((first >> (stride * layer)) & from_first) | (arriving & ~from_first)
}

pub inline fn classify(filled: Brick, around: Surroundings) -> Classes {
  claim every bit: Bit {
    if has(filled, bit) {
      2 * Int(has(result.sharp, bit)) + Int(has(result.odd, bit))
        == exposed_axes(filled, around, bit)
    } else {
      not has(result.sharp, bit) and not has(result.odd, bit)
    }
  }

  add_up(
    exposed(around.before[0], filled, around.after[0], 0),
    exposed(around.before[1], filled, around.after[1], 1),
    exposed(around.before[2], filled, around.after[2], 2),
  )
}

// The class of a filled cell.
pub fn Classes.at(self, bit: Bit) -> Class { class_from(has(@sharp, bit), has(@odd, bit)) }

table class_from(is_sharp: Bool, is_odd: Bool) -> Class {
  false | false => :interior
  false | true  => :face
  true  | false => :edge
  true  | true  => :corner
}

inline fn exposed(before: Brick, filled: Brick, after: Brick, axis: Axis) -> Brick {
  claim every bit in 0..64 {
    has(result, bit) == (has(filled, bit) and not is_between(before, filled, after, bit, axis))
  } by {
    cases axis
  }

  filled & ~(slide(before, filled, axis, 3) & slide(filled, after, axis, 1))
}

// Adds three bits for each of the 64 cells.
inline fn add_up(x: Brick, y: Brick, z: Brick) -> Classes {
  claim every bit in 0..64 {
    2 * Int(has(result.sharp, bit)) + Int(has(result.odd, bit))
      == Int(has(x, bit)) + Int(has(y, bit)) + Int(has(z, bit))
  } by bits

  Classes { sharp: (x & y) | (x & z) | (y & z), odd: x ^ y ^ z }
}

// The rule that classify has to follow, a cell at a time.
spec fn exposed_axes(filled: Brick, around: Surroundings, bit: Int) -> Int {
  Int(not is_between(around.before[0], filled, around.after[0], bit, 0))
    + Int(not is_between(around.before[1], filled, around.after[1], bit, 1))
    + Int(not is_between(around.before[2], filled, around.after[2], bit, 2))
}

// Whether a cell has both of its neighbors on an axis.
spec fn is_between(before: Brick, filled: Brick, after: Brick, bit: Int, axis: Int) -> Bool {
  step = if axis == 0 { 1 } else if axis == 1 { 4 } else { 16 }
  layer = bit / step % 4
  (if layer == 0 { is_set(before, bit + 3 * step) } else { is_set(filled, bit - step) })
    and (if layer == 3 { is_set(after, bit - 3 * step) } else { is_set(filled, bit + step) })
}

spec fn is_set(brick: Brick, bit: Int) -> Bool { 0 <= bit < 64 and (brick >> bit) & 1 == 1 }
