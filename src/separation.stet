// Finds the shortest push that parts a block of one body from a block of another.
//
// For two boxes, that's always along the normal of a face or across an edge of each. There are 15
// such lines, and they're the same for all blocks of the same two bodies. Each has a lane: first
// the first body's axes, then the second's, and then the line across each two of those.

import masks
import ./fixed { Direction, fine_one, half, round_fine }
import ./frame { Fine, Frame }
import ./span { Block, Length }

// Two edges whose angle has a smaller sine than this count as parallel. The line across them would
// be mostly rounding error, and the faces' normals do as well.
const least_sine = fine_one >> 14

// One of the two ways along one of the lines: twice the line's number, plus 1 for backward.
pub const way_count = 32
pub type Way = Int where 0 <= it < way_count

// A move of the second body.
pub data Push { way: Way, distance: Int }

// A distance for each line, forward and then backward.
pub type Distances = [[i32; 16]; 2]

// The lines' directions in each body's grid, an axis at a time, and the second body's frame.
pub type Separator { in_first: [[Part; 16]; 3], in_second: [[Projected; 16]; 3], second: Frame }

type Part = Int where -fine_one - 64 <= it <= fine_one + 64

// It's really no greater than a Part, but this much is plain from the sum that makes it.
type Projected = Int where -4 * fine_one < it < 4 * fine_one

// Two blocks, as their sizes and the vector from the first one's center to the second one's.
data Layout { offset: [i32; 3], first_size: [Length; 3], second_size: [Length; 3] }

pub simd fn Separator.new(second: Frame) -> Separator {
  var parts = [Fine(0); 16]
  for k in 0..16 { parts[k] = second.axes[min(k / 4, 2)][k % 4] }

  // The line across the first body's axis i and the second's axis j has no part on i. Its parts on
  // the next two axes are those of j on the same two, swapped and with one negated.
  var next = [Fine(0); 16], last = [Fine(0); 16]
  for k in 0..16 { next[k] = -parts[4 * (k % 3) + k / 3 % 3] }
  for k in 0..16 { last[k] = parts[4 * (k % 3) + (k / 3 + 2) % 3] }

  // A pair of parallel edges gets a copy of the first line, which never wins a tie. So does
  // lane 15.
  var spare = [Fine(0); 16]
  for k in 0..16 {
    sine = floor_root(Int(next[k]) * Int(next[k]) + Int(last[k]) * Int(last[k]))
    scale = F64(fine_one) / F64(max(sine, 1))
    is_parallel = sine < least_sine
    (scaled_next, scaled_last) = (divided(next[k], sine, scale), divided(last[k], sine, scale))
    next[k] = if is_parallel { 0 } else { scaled_next }
    last[k] = if is_parallel { 0 } else { scaled_last }
    spare[k] = if is_parallel { fine_one } else { 0 }
  }

  var in_first = [[Fine(0); 16]; 3]
  var in_second = [[Projected(0); 16]; 3]
  var widened = [[Part(0); 16]; 3]
  for axis in 0..3 {
    for k in 0..16 {
      across = if roles[axis][k] == 1 { next[k] } else if roles[axis][k] == 2 { last[k] } else { 0 }
      in_first[axis][k] = if k < 3 or k == 15 {
        grid_axes[axis][k]
      } else if k < 6 {
        parts[4 * (k % 3) + axis]
      } else if axis == 0 and spare[k] != 0 {
        fine_one
      } else {
        across
      }
    }
  }

  for axis in 0..3 {
    [x, y, z, _] = second.axes[axis]
    for k in 0..16 {
      projected = round_fine(
        Int(x) * Int(in_first[0][k]) + Int(y) * Int(in_first[1][k]) + Int(z) * Int(in_first[2][k])
      )
      in_second[axis][k] = if is_second_axis[k] != 0 { Int(grid_axes[axis][k]) } else { projected }
      widened[axis][k] = in_first[axis][k]
    }
  }

  Separator { in_first: widened, in_second, second }
}

const is_second_axis = [0, 0, 0, 1, 1, 1, 0, 0, 0, 0, 0, 0, 0, 0, 0, 0]

// For each axis, how many axes after a lane's i it comes.
const roles: [[i32; 16]; 3] = [
  [0, 0, 0, 0, 0, 0, 0, 0, 0, 2, 2, 2, 1, 1, 1, 0],
  [0, 0, 0, 0, 0, 0, 1, 1, 1, 0, 0, 0, 2, 2, 2, 0],
  [0, 0, 0, 0, 0, 0, 2, 2, 2, 1, 1, 1, 0, 0, 0, 0],
]

const grid_axes: [[Fine; 16]; 3] = [
  [fine_one, 0, 0, fine_one, 0, 0, 0, 0, 0, 0, 0, 0, 0, 0, 0, fine_one],
  [0, fine_one, 0, 0, fine_one, 0, 0, 0, 0, 0, 0, 0, 0, 0, 0, 0],
  [0, 0, fine_one, 0, 0, fine_one, 0, 0, 0, 0, 0, 0, 0, 0, 0, 0],
]

// In these two, the nearest integer to a float's answer is right or one too great, and integers say
// which.
inline fn floor_root(square: Int) -> i32 {
  nearest = i32((F64(square).sqrt() + 0.5).to_int_clamped(0, i32.max_value()))
  if Int(nearest) * Int(nearest) > square { nearest - 1 } else { nearest }
}

// Returns part * fine_one / sine, given that `scale` is fine_one / sine.
inline fn divided(part: Fine, sine: i32, scale: F64) -> Fine {
  size = max(part, -part)
  nearest = i32((F64(size) * scale + 0.5).to_int_clamped(0, fine_one))
  quotient = if Int(nearest) * Int(sine) > Int(size) * fine_one { nearest - 1 } else { nearest }
  if part < 0 { -quotient } else { quotient }
}

// The distance is negative if the blocks are apart.
pub inline fn Separator.shortest_push(self, first: Block, second: Block) -> Push {
  layout = @layout(first, second)
  var best = Int.max_value()
  for k in 0..16 {
    (reach, offset) = @measure(layout, k)

    // The way goes in the bits that rounding clears, so the first line wins a tie.
    rounded = (reach - offset.abs() + fine_one / 2) & -fine_one
    best = min(best, rounded | forward_ways[k] | ((offset >> 63) & 1))
  }

  Push { way: best & (way_count - 1), distance: best >> 30 }
}

const forward_ways = [0, 2, 4, 6, 8, 10, 12, 14, 16, 18, 20, 22, 24, 26, 28, 30]

// Whether a push of less than half of `depth` parts two blocks, in any way whose distance is under
// `bound`.
pub inline fn Separator.any_parts(
  self,
  first: Block,
  second: Block,
  depth: i32,
  distances: Distances,
  bound: i32,
) -> Bool {
  layout = @layout(first, second)
  var forward = [0; 16], backward = [0; 16]
  for k in 0..16 {
    (reach, offset) = @measure(layout, k)
    (forward[k], backward[k]) = (2 * round_fine(reach - offset), 2 * round_fine(reach + offset))
  }

  (masks.bitmask_x16(k => distances[0][k] < bound) & masks.bitmask_x16(k => forward[k] < depth))
      | (masks.bitmask_x16(k => distances[1][k] < bound)
        & masks.bitmask_x16(k => backward[k] < depth))
    != 0
}

// The direction in which a push moves the second body, in the first body's grid.
pub inline fn Separator.way_in_first(self, way: Way) -> Direction {
  (line, sign) = (way >> 1, 1 - 2 * (way & 1))
  [@in_first[0][line] * sign, @in_first[1][line] * sign, @in_first[2][line] * sign]
}

pub inline fn Separator.way_in_second(self, way: Way) -> Direction {
  (line, sign) = (way >> 1, 1 - 2 * (way & 1))
  [@in_second[0][line] * sign, @in_second[1][line] * sign, @in_second[2][line] * sign]
}

inline fn Separator.layout(self, first: Block, second: Block) -> Layout {
  [x, y, z] = fixed.minus(@second.place(center(second)), center(first))
  Layout { offset: [i32(x), i32(y), i32(z)], first_size: first.size, second_size: second.size }
}

// How far apart the centers would be along a line if the blocks just touched, and how far apart
// they are. Both are scaled by fine_one.
inline fn Separator.measure(self, layout: Layout, line: Int) -> (Int, Int) {
  (x, y, z) = (@in_first[0][line], @in_first[1][line], @in_first[2][line])
  widths = width(layout.first_size, x, y, z)
    + width(layout.second_size, @in_second[0][line], @in_second[1][line], @in_second[2][line])

  [a, b, c] = layout.offset
  (widths * half, Int(a) * Int(x) + Int(b) * Int(y) + Int(c) * Int(z))
}

inline fn width(size: [Length; 3], x: Int, y: Int, z: Int) -> Int {
  size[0] * x.abs() + size[1] * y.abs() + size[2] * z.abs()
}

inline fn center(block: Block) -> [Int; 3] {
  Block { low, size } = block
  [(2 * low[0] + size[0]) * half, (2 * low[1] + size[1]) * half, (2 * low[2] + size[2]) * half]
}
