// Finds the shortest push that parts two blocks, a line at a time.

import ../fixed {
  Direction, Vector, cross, dot, fine_one, half, minus, plus, project, round_fine, times,
}

import ./plain_cells { Block }
import ./plain_pose { Pose, unsigned }

const line_count = 15

// Two edges whose angle has a smaller sine than this count as parallel. The line across them would
// be mostly rounding error, and the faces' normals do as well.
const least_sine = fine_one >> 14

const grid_axes: [Direction; 3] = [[fine_one, 0, 0], [0, fine_one, 0], [0, 0, fine_one]]

// One of the two ways along one of the lines: twice the line's number, plus 1 for backward.
pub const way_count = 2 * line_count
pub type Way = Int where 0 <= it < way_count

// A move of the second body.
pub data Push { way: Way, distance: Int }

// The same direction in each body's grid.
pub data Line { in_first: Direction, in_second: Direction }

// `second` is the second body's pose in the first one's grid.
pub type Separator { second: Pose, lines: [Line; line_count] }

// Two blocks, as their sizes and the vector from the first one's center to the second one's.
pub type Layout { offset: Vector, first_size: [Int; 3], second_size: [Int; 3] }

pub fn Separator.new(second: Pose) -> Separator {
  // A pair of parallel edges leaves its line as a copy of the first, which never wins a tie.
  var lines = [line_along(grid_axes[0], second); line_count]
  for i in 0..3 {
    lines[i] = line_along(grid_axes[i], second)
    lines[3 + i] = Line { in_first: second.axes[i], in_second: grid_axes[i] }
    for j in 0..3 {
      across = cross([Int(i == 0), Int(i == 1), Int(i == 2)], second.axes[j])
      sine = dot(across, across).isqrt()
      if sine < least_sine { continue }
      [x, y, z] = times(across, fine_one)
      lines[6 + 3 * i + j] = line_along([x / sine, y / sine, z / sine], second)
    }
  }

  Separator { second, lines }
}

// The distance is negative if the blocks are apart.
pub fn Separator.shortest_push(self, first: Block, second: Block) -> Push {
  layout = @layout(first, second)
  var best = Push { way: 0, distance: Int.max_value() }
  for number, line in @lines {
    (reach, offset) = measure(layout, line)
    distance = round_fine(reach - offset.abs())
    if distance < best.distance { best = Push { way: 2 * number + Int(offset < 0), distance } }
  }

  best
}

// How far a push one way has to go to part two blocks.
pub inline fn Separator.overlap(self, layout: Layout, way: Way) -> Int {
  (reach, offset) = measure(layout, @line(way))
  round_fine(reach - offset)
}

// The direction in which a push moves the second body.
pub inline fn Separator.line(self, way: Way) -> Line {
  line = @lines[way / 2]
  sign = 1 - 2 * (way % 2)
  Line { in_first: times(line.in_first, sign), in_second: times(line.in_second, sign) }
}

pub inline fn Separator.layout(self, first: Block, second: Block) -> Layout {
  Layout {
    offset: minus(@second.to_world(center(second)), center(first)),
    first_size: minus(first.high, first.low),
    second_size: minus(second.high, second.low),
  }
}

// How far apart the centers would be along a line if the blocks just touched, and how far apart
// they are. Both are scaled by fine_one.
inline fn measure(layout: Layout, line: Line) -> (Int, Int) {
  widths = dot(layout.first_size, unsigned(line.in_first))
    + dot(layout.second_size, unsigned(line.in_second))

  (widths * half, dot(layout.offset, line.in_first))
}

inline fn line_along(in_first: Direction, second: Pose) -> Line {
  Line { in_first, in_second: project(second.axes, in_first) }
}

inline fn center(block: Block) -> Vector { times(plus(block.low, block.high), half) }
