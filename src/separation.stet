// Finds the shortest push that parts a block of one body from a block of another.
//
// For two boxes, that's always along the normal of a face or across an edge of each. There are 15
// such lines, and they're the same for all blocks of the same two bodies. Each has a lane: first
// the first body's axes, then the second's, and then the line across each two of those.

import masks
import ./brick
import ./fixed { Direction, fine_one, half, inner, round_fine }
import ./grid { max_side }
import ./pair { Role }
import ./span { Block, Length }
import ./transform { Fine, Transform }

// Two edges whose angle has a smaller sine than this count as parallel. The line across them would
// be mostly rounding error, and the faces' normals do as well.
const least_sine = fine_one >> 14

type Line = Int where 0 <= it < 16

// One of the two ways along one of the lines: twice the line's number, plus 1 for backward.
pub const way_count = 32
pub type Way = Int where 0 <= it < way_count

// A move of the second body.
pub data Push { way: Way, distance: Int }

// A distance for each line, forward and then backward.
pub type Distances = [[i32; 16]; 2]

// `lines` are the lines' directions in the first body's grid, an axis at a time. `widths` are the
// sizes of their parts on the first body's axes and then on the second's, and `negatives` has a bit
// for each that's negative. `second` is the second body's transform.
pub type Separator {
  lines: [[Fine; 16]; 3],
  widths: [[[u32; 16]; 3]; 2],
  second: Transform,
  negatives: [[u16; 3]; 2],
}
  claim every k in 0..16 { is_short([@lines[0][k], @lines[1][k], @lines[2][k]]) }
  claim every body in 0..2, axis in 0..3, k in 0..16 { @widths[body][axis][k] <= max_width }

// A line across two edges that are all but parallel can be a little longer than fine_one.
pub spec fn is_short(line: Direction) -> Bool { inner(line, line) <= (1 << 60) + (1 << 46) }

pub const max_width = fine_one + (1 << 16)

// The centers of two blocks that touch are no further apart than a grid's diagonal, which is less
// than this.
const max_offset = 1 << 29

type Offset = i32 where -max_offset <= it <= max_offset

// Two blocks, as their sizes and the vector from the first one's center to the second one's.
data Layout { offset: [Offset; 3], first_size: [Length; 3], second_size: [Length; 3] }

pub simd fn Separator.new(second: Transform) -> Separator {
  var parts = [Fine(0); 16]
  for k in 0..16 { parts[k] = second.axes[min(k / 4, 2)][k % 4] }

  // The line across the first body's axis i and the second's axis j has no part on i. Its parts on
  // the next two axes are those of j on the same two, swapped and with one negated.
  var next = [Fine(0); 16], last = [Fine(0); 16]
  for k in 0..16 { next[k] = -parts[4 * (k % 3) + k / 3 % 3] }
  for k in 0..16 { last[k] = parts[4 * (k % 3) + (k / 3 + 2) % 3] }

  // A pair of parallel edges gets a copy of the first line, which never wins a tie. So does
  // lane 15.
  var spare = [Fine(0); 16]
  for k in 0..16 { (next[k], last[k], spare[k]) = normalized(next[k], last[k]) }

  var in_first = [[Fine(0); 16]; 3]
  var widths = [[[u32(0); 16]; 3]; 2], negatives = [[u16(0); 3]; 2]
  for axis in 0..3 {
    for k in 0..16 {
      across = if roles[axis][k] == 1 { next[k] } else if roles[axis][k] == 2 { last[k] } else { 0 }
      in_first[axis][k] = if k < 3 or k == 15 {
        grid_axes[axis][k]
      } else if k < 6 {
        parts[4 * (k % 3) + axis]
      } else if axis == 0 and spare[k] != 0 {
        fine_one
      } else {
        across
      }
    }
  }

  prove every k in 0..16 { is_short([in_first[0][k], in_first[1][k], in_first[2][k]]) } by {
    cases k
  }

  for axis in 0..3 {
    [x, y, z, _] = second.axes[axis]
    prove every k in 0..16 {
      inner([x, y, z], [in_first[0][k], in_first[1][k], in_first[2][k]]).abs()
        <= (1 << 60) + (1 << 45) + (1 << 36)
    } by {
      fixed.inner_is_small([x, y, z], [in_first[0][k], in_first[1][k], in_first[2][k]])
    }

    var projected = [0; 16]
    for k in 0..16 {
      invariant every done in projected { done.abs() <= max_width }

      part = round_fine(
        Int(x) * Int(in_first[0][k]) + Int(y) * Int(in_first[1][k]) + Int(z) * Int(in_first[2][k])
      )
      projected[k] = if is_second_axis[k] != 0 { Int(grid_axes[axis][k]) } else { part }
    }

    for k in 0..16 {
      (widths[0][axis][k], widths[1][axis][k]) = (in_first[axis][k].abs(), u32(projected[k].abs()))
    }

    negatives[0][axis] = masks.bitmask_x16(k => in_first[axis][k] < 0)
    negatives[1][axis] = masks.bitmask_x16(k => projected[k] < 0)
  }

  Separator { lines: in_first, widths, second, negatives }
}

const is_second_axis = [0, 0, 0, 1, 1, 1, 0, 0, 0, 0, 0, 0, 0, 0, 0, 0]

// For each axis, how many axes after a lane's i it comes.
const roles: [[i32; 16]; 3] = [
  [0, 0, 0, 0, 0, 0, 0, 0, 0, 2, 2, 2, 1, 1, 1, 0],
  [0, 0, 0, 0, 0, 0, 1, 1, 1, 0, 0, 0, 2, 2, 2, 0],
  [0, 0, 0, 0, 0, 0, 2, 2, 2, 1, 1, 1, 0, 0, 0, 0],
]

const grid_axes: [[Fine; 16]; 3] = [
  [fine_one, 0, 0, fine_one, 0, 0, 0, 0, 0, 0, 0, 0, 0, 0, 0, fine_one],
  [0, fine_one, 0, 0, fine_one, 0, 0, 0, 0, 0, 0, 0, 0, 0, 0, 0],
  [0, 0, fine_one, 0, 0, fine_one, 0, 0, 0, 0, 0, 0, 0, 0, 0, 0],
]

// Scales a line's two parts to a length of fine_one. If it's too short for that, they're 0 and the
// third number isn't.
inline fn normalized(next: Fine, last: Fine) -> (Fine, Fine, Fine) {
  claim is_short([result.0, result.1, 0]) and (result.2 == 0 or (result.0 == 0 and result.1 == 0))

  sine = floor_root(Int(next) * Int(next) + Int(last) * Int(last))
  (scaled_next, scaled_last) = (divided(next, sine), divided(last, sine))
  is_parallel = sine < least_sine
  proof if not is_parallel {
    scaled_line_is_short(next.abs(), last.abs(), sine, scaled_next.abs(), scaled_last.abs())
  }

  (
    if is_parallel { 0 } else { scaled_next },
    if is_parallel { 0 } else { scaled_last },
    if is_parallel { fine_one } else { 0 },
  )
}

proof fn scaled_line_is_short(a: Int, b: Int, sine: Int, x: Int, y: Int) {
  require sine >= least_sine, a * a + b * b < (sine + 1) * (sine + 1)
  require 0 <= x, 0 <= y, x * sine <= a * fine_one, y * sine <= b * fine_one
  claim x * x + y * y <= (1 << 60) + (1 << 46)

  fixed.product_is_small(x * sine, a * fine_one, x * sine, a * fine_one)
  fixed.product_is_small(y * sine, b * fine_one, y * sine, b * fine_one)
}

// In these two, the nearest integer to a float's answer is right or one too great, and integers say
// which.
inline fn floor_root(square: Int) -> i32 {
  proved require 0 <= square <= 3 << 60
  claim 0 <= result and result * result <= square < (result + 1) * (result + 1)

  root = F64(square).sqrt()
  nearest = i32((root + 0.5).to_int_clamped(0, i32.max_value()))
  proof if square > 0 { root_is_near(square, root, nearest) }
  if Int(nearest) * Int(nearest) > square { nearest - 1 } else { nearest }
}

proof fn root_is_near(square: Int, root: F64, nearest: Int) {
  require 1 <= square <= 3 << 60,
    identical(root, F64(square).sqrt()),
    nearest == (root + 0.5).to_int_clamped(0, i32.max_value())
  claim (nearest - 1) * (nearest - 1) <= square < (nearest + 1) * (nearest + 1)

  prove (F64(nearest) - root).abs() <= 0.51
}

// Returns part * fine_one / sine, rounded toward 0.
inline fn divided(part: Fine, sine: i32) -> Fine {
  proved require part.abs() <= sine
  claim if sine >= least_sine {
    result.abs() * sine <= part.abs() * fine_one < (result.abs() + 1) * sine and result * part >= 0
  }

  size = max(part, -part)
  scale = F64(fine_one) / F64(max(sine, 1))
  nearest = i32((F64(size) * scale + 0.5).to_int_clamped(0, fine_one))
  quotient = if Int(nearest) * Int(sine) > Int(size) * fine_one { nearest - 1 } else { nearest }
  proof if sine >= least_sine { quotient_is_near(size, sine) }
  if part < 0 { -quotient } else { quotient }
}

proof fn quotient_is_near(size: Fine, sine: i32) {
  require least_sine <= sine, 0 <= size <= sine

  spec nearest = (F64(size) * (F64(fine_one) / F64(sine)) + 0.5).to_int_clamped(0, fine_one)
  claim (nearest - 1) * sine <= size * fine_one < (nearest + 1) * sine
}

// The distance is negative if the blocks are apart.
pub inline fn Separator.shortest_push(self, first: Block, second: Block) -> Push {
  claim i32.min_value() <= result.distance <= i32.max_value()

  layout = @layout(first, second)
  var keys = [0; 16], best = Int.max_value()
  for k in 0..16 {
    invariant every key in keys { -(1 << 46) <= key < 1 << 46 }

    // The way goes in the bits that rounding clears, so the first line wins a tie.
    (widths, offset) = @measure(layout, k)
    keys[k] = (fine_overlap(widths, offset.abs()) & -half) | forward_ways[k] | ((offset >> 63) & 1)
  }

  for k in 0..16 { best = min(best, keys[k]) }
  Push { way: best & (way_count - 1), distance: best >> 15 }
}

// Whether it takes a push of at least `least` to part some block of one list from one of the other.
pub simd fn Separator.any_overlap(self, first: [Block], second: [Block], least: Int) -> Bool {
  for a in first {
    for b in second {
      if @shortest_push(a, b).distance >= least { return true }
    }
  }

  false
}

// How far a push has to go, with 15 more fractional bits, which are to be dropped.
inline fn fine_overlap(widths: Int, offset: Int) -> Int { widths + ((fine_one / 2 - offset) >> 15) }

const forward_ways = [0, 2, 4, 6, 8, 10, 12, 14, 16, 18, 20, 22, 24, 26, 28, 30]

// Whether a push of less than `short_push` parts two blocks, in any way whose distance is under
// `bound`.
pub inline fn Separator.any_parts(
  self,
  first: Block,
  second: Block,
  short_push: i32,
  distances: Distances,
  bound: i32,
) -> Bool {
  layout = @layout(first, second)
  var forward = [0; 16], backward = [0; 16]
  for k in 0..16 {
    (widths, offset) = @measure(layout, k)
    (forward[k], backward[k]) =
      (fine_overlap(widths, offset) >> 15, fine_overlap(widths, -offset) >> 15)
  }

  (masks.bitmask_x16(k => distances[0][k] < bound)
        & masks.bitmask_x16(k => forward[k] < short_push))
      | (masks.bitmask_x16(k => distances[1][k] < bound)
        & masks.bitmask_x16(k => backward[k] < short_push))
    != 0
}

// The direction in which a push moves the second body, in the first body's grid.
pub inline fn Separator.direction(self, way: Way) -> Direction {
  claim is_short(result) and every part in result { part.abs() <= fine_one + 64 }

  (line, sign) = (way >> 1, 1 - 2 * (way & 1))
  [@lines[0][line] * sign, @lines[1][line] * sign, @lines[2][line] * sign]
}

// The axis of a body's grid that's nearest to a push's line, and the part on it of the direction
// from that body toward the other.
pub inline fn Separator.outward(self, way: Way, body: Role) -> (brick.Axis, Int) {
  claim result.1.abs() <= max_width

  line = way >> 1
  (x, y, z) = (@widths[body][0][line], @widths[body][1][line], @widths[body][2][line])
  axis = Int((x < y) | (x < z)) << Int(y < z)
  is_negative = (Int(@negatives[body][axis] >> line) ^ way ^ body) & 1
  (axis, Int(max(x, max(y, z))) * (1 - 2 * is_negative))
}

inline fn Separator.layout(self, first: Block, second: Block) -> Layout {
  Layout {
    offset: [
      @offset_on(first, second, 0),
      @offset_on(first, second, 1),
      @offset_on(first, second, 2),
    ],
    first_size: first.size,
    second_size: second.size,
  }
}

// The two blocks' widths along a line in cells, and how far apart their centers are along it in
// fixed point. Both are scaled by fine_one.
inline fn Separator.measure(self, layout: Layout, line: Line) -> (Int, Int) {
  claim 0 <= result.0 <= 6 * max_side * max_width
    and result.1.abs() <= 3 * max_offset * (fine_one + 64)

  widths = @width(layout.first_size, 0, line) + @width(layout.second_size, 1, line)
  [a, b, c] = layout.offset
  (
    widths,
    Int(a) * Int(@lines[0][line]) + Int(b) * Int(@lines[1][line]) + Int(c) * Int(@lines[2][line]),
  )
}

inline fn Separator.width(self, size: [Length; 3], body: Role, line: Line) -> Int {
  (x, y, z) = (@widths[body][0][line], @widths[body][1][line], @widths[body][2][line])
  Int(u64(size[0]) * u64(x) + u64(size[1]) * u64(y) + u64(size[2]) * u64(z))
}

inline fn Separator.offset_on(self, first: Block, second: Block, axis: brick.Axis) -> Offset {
  [x, y, z] = @second.axes
  turned = center(second, 0) * x[axis] + center(second, 1) * y[axis] + center(second, 2) * z[axis]
  offset = @second.origin[axis] + ((turned + half / 2) >> 15) - center(first, axis) * half
  if not -max_offset <= offset <= max_offset { panic("blocks that touch are near each other") }
  i32(offset)
}

// In half cells.
inline fn center(block: Block, axis: Int) -> Int { 2 * Int(block.low[axis]) + block.size[axis] }
