// Says when, in a stretch of the frame, the cells of two regions may overlap by some depth.
//
// Two cubes overlap by the least that their shadows do on any line, and 15 lines are enough to find
// that. Each line here is fixed in one body's grid. The other body's shadow is taken to slide
// steadily along it, and is widened by the most that turning could bend its path.

import ./fixed
import ./grid { max_side }
import ./motion { Instant, Motion, last_moment }
import ./pair { Role }
import ./pose { Pose }
import ./region { Region }
import ./space { Real, cross, dot, scaled, unit_of }

// The motions of a pair, with bounds on them. Their units are cells, radians and frames. `speeds`
// are how fast each body's cells can move, as seen from the other's pivot.
pub type Course {
  pub readonly motions: [Motion; 2],
  rates: [F64; 2],
  radii: [F64; 2],
  speeds: [F64; 2],
}

pub fn Course.new(motions: [Motion; 2], sizes: [[Int; 3]; 2]) -> Course {
  closing = space.length(space.difference(motions[1].travel(), motions[0].travel()))
  rates = [motions[0].top_rate(), motions[1].top_rate()]

  // These take in any cell of the other body that touches this one.
  radii = [motions[0].radius(sizes[0]) + 2.0, motions[1].radius(sizes[1]) + 2.0]
  speeds = [closing + rates[0] * radii[0], closing + rates[1] * radii[1]]
  Course { motions, rates, radii, speeds }
}

// The first and last moments between which the balls that the two grids can turn in may overlap.
pub fn Course.while_near(self) -> (Instant, Instant)? {
  [a, b] = @motions
  offset = space.in_cells(fixed.minus(b.start.position, a.start.position))
  travel = space.difference(b.travel(), a.travel())
  squared_speed = dot(travel, travel)
  nearest = if squared_speed > 0.0 { -dot(offset, travel) / squared_speed } else { 0.0 }
  (gap, reach) = (space.sum(offset, scaled(travel, nearest)), @radii[0] + @radii[1])
  room = reach * reach - dot(gap, gap)
  if room <= 0.0 { return none }

  // If the pivots keep their distance, this is infinite.
  half = (room / squared_speed).sqrt()
  (moment_at(nearest - half), moment_at(nearest + half))
}

inline fn moment_at(frames: F64) -> Instant {
  (frames * F64(last_moment)).to_int_clamped(0, last_moment)
}

// For this many moments, no cell moves further than a distance toward one of the other body.
pub fn Course.time_to_move(self, distance: F64) -> Instant {
  moment_at(distance / (@speeds[0] + @rates[1] * @radii[1]))
}

// How far a cell can stray from a straight and steady path through one body's grid, in a stretch
// during which it touches that body. Its acceleration there comes from the grid's turning, from
// moving across a grid that turns, and from its own body's turning.
inline fn Course.sag(self, role: Role, duration: F64) -> F64 {
  (rate, other_rate, speed) = (@rates[role], @rates[1 - role], @speeds[1 - role])
  acceleration = rate * rate * (@radii[role] + speed * duration)
    + 2.0 * rate * speed
    + other_rate * other_rate * @radii[1 - role]
  acceleration * duration * duration / 8.0
}

// The sag in the grid where it's less.
pub fn Course.least_sag(self, moments: Instant) -> F64 {
  min(@sag(0, in_frames(moments)), @sag(1, in_frames(moments)))
}

// About the most by which a stretch of this many moments overstates the overlap of two cells. That
// comes from the sag, and from the lines' not turning with both bodies.
pub fn Course.looseness(self, moments: Instant) -> F64 {
  duration = in_frames(moments)
  2.0 * (max(@sag(0, duration), @sag(1, duration)) + (@rates[0] + @rates[1]) * duration)
}

inline fn in_frames(moments: Int) -> F64 { F64(moments) / F64(last_moment) }

// A number for each line. The first body's axes come first, then the second's, and then the lines
// across an edge of each. The last lane is spare.
type Lines = [F64; 16]

// Where a grid's first corner is along each line, and how far each of its axes goes along it.
data Projection { origin: Lines = [0.0; 16], axes: [Lines; 3] = [[0.0; 16]; 3] }

// `ends` have each body's projection at the start and at the end. `margins` are the sag less the
// depth.
pub type Stretch { ends: [[Projection; 2]; 2], margins: Lines }

// A part of a stretch, as fractions of it.
pub data Period { from: F64 = 0.0, to: F64 = 1.0 }

// Edges whose angle has a smaller sine than this are parallel, and need no line across them.
const least_sine = 1e-6

const grid_axes: [Real; 3] = [[1.0, 0.0, 0.0], [0.0, 1.0, 0.0], [0.0, 0.0, 1.0]]

pub simd fn Stretch.new(course: Course, from: Instant, to: Instant, depth: F64) -> Stretch {
  (start, end) = (View.new(course, from), View.new(course, to))
  sags = [course.sag(0, in_frames(to - from)), course.sag(1, in_frames(to - from))]
  var lines = [grid_axes[0]; 16], is_in_second = [sags[1] < sags[0]; 16]
  for i in 0..3 {
    (lines[i], lines[3 + i]) = (grid_axes[i], start.axes[i])
    (is_in_second[i], is_in_second[3 + i]) = (false, true)
    for j in 0..3 {
      across = cross(grid_axes[i], start.axes[j])
      sine = space.length(across)
      if sine > least_sine { lines[6 + 3 * i + j] = scaled(across, 1.0 / sine) }
    }
  }

  var stretch = Stretch { ends: [[Projection {}; 2]; 2], margins: [0.0; 16] }
  for k, line in lines {
    carried = if is_in_second[k] { end.to_first(start.to_second(line)) } else { line }
    start.project(edit stretch.ends[0], k, line)
    end.project(edit stretch.ends[1], k, carried)
    stretch.margins[k] = sags[Int(is_in_second[k])] - depth
  }

  stretch
}

// The second body's grid at one moment, as seen in the first one's.
data View { origin: Real, axes: [Real; 3] }

inline fn View.new(course: Course, moment: Instant) -> View {
  (first, second) = (course.motions[0].pose_at(moment), course.motions[1].pose_at(moment))
  [x, y, z] = second.axes
  View {
    origin: seen_from(first, space.in_cells(fixed.minus(second.origin, first.origin))),
    axes: [
      seen_from(first, unit_of(x)),
      seen_from(first, unit_of(y)),
      seen_from(first, unit_of(z)),
    ],
  }
}

inline fn seen_from(pose: Pose, v: Real) -> Real {
  [x, y, z] = pose.axes
  [dot(unit_of(x), v), dot(unit_of(y), v), dot(unit_of(z), v)]
}

// These two take a direction from one body's grid to the other's.
inline fn View.to_second(self, v: Real) -> Real {
  [dot(@axes[0], v), dot(@axes[1], v), dot(@axes[2], v)]
}

inline fn View.to_first(self, v: Real) -> Real {
  space.sum(space.sum(scaled(@axes[0], v[0]), scaled(@axes[1], v[1])), scaled(@axes[2], v[2]))
}

inline fn View.project(self, edit bodies: [Projection; 2], lane: Int, line: Real) {
  proved require 0 <= lane < 16

  in_second = @to_second(line)
  bodies[1].origin[lane] = dot(@origin, line)
  for axis in 0..3 {
    (bodies[0].axes[axis][lane], bodies[1].axes[axis][lane]) = (line[axis], in_second[axis])
  }
}

// A region as its middle, and half its length on each axis.
data Cuboid { middle: Real, halves: Real }

inline fn cuboid_of(region: Region) -> Cuboid {
  var cuboid = Cuboid { middle: [0.0; 3], halves: [0.0; 3] }
  for axis in 0..3 {
    (low, high) = (F64(region.first[axis]), F64(region.last[axis]) + 1.0)
    (cuboid.middle[axis], cuboid.halves[axis]) = ((low + high) * 0.5, (high - low) * 0.5)
  }

  cuboid
}

// The low and high ends of a cuboid's shadow on one line.
inline fn Projection.shadow(self, cuboid: Cuboid, lane: Int) -> (F64, F64) {
  proved require 0 <= lane < 16

  [x, y, z] = [@axes[0][lane], @axes[1][lane], @axes[2][lane]]
  middle = @origin[lane] + dot(cuboid.middle, [x, y, z])
  half = dot(cuboid.halves, [x.abs(), y.abs(), z.abs()])
  (middle - half, middle + half)
}

// The part of a period in which a cell of each region may overlap by the depth, if there is any.
pub simd fn Stretch.narrow(self, regions: [Region; 2], period: Period) -> Period? {
  (a, b) = (cuboid_of(regions[0]), cuboid_of(regions[1]))

  // How far the shadows are past the depth at each end, measured forward and backward.
  var forward = [[0.0; 16]; 2], backward = [[0.0; 16]; 2]
  for end in 0..2 {
    for k in 0..16 {
      (of_a, of_b) = (@ends[end][0].shadow(a, k), @ends[end][1].shadow(b, k))
      forward[end][k] = of_a.1 - of_b.0 + @margins[k]
      backward[end][k] = of_b.1 - of_a.0 + @margins[k]
    }
  }

  var froms = [0.0; 16], tos = [0.0; 16]
  for k in 0..16 {
    ahead = while_positive(forward[0][k], forward[1][k])
    both = ahead.within(while_positive(backward[0][k], backward[1][k]))
    (froms[k], tos[k]) = (both.from, both.to)
  }

  var left = period
  for k in 0..16 { left = left.within(Period { from: froms[k], to: tos[k] }) }
  if left.from <= left.to { left } else { none }
}

// When a number that changes steadily is above 0. If it never is, this begins after the stretch.
inline fn while_positive(start: F64, end: F64) -> Period {
  crossing = start / (start - end)
  Period {
    from: if start > 0.0 { 0.0 } else if end > 0.0 { crossing } else { 2.0 },
    to: if start > 0.0 and end <= 0.0 { crossing } else { 1.0 },
  }
}

inline fn Period.within(self, other: Period) -> Period {
  Period {
    from: if @from > other.from { @from } else { other.from },
    to: if @to < other.to { @to } else { other.to },
  }
}

// The part of one body's region that the other's may overlap by the depth during a period.
pub inline fn Stretch.clip(self, regions: [Region; 2], role: Role, period: Period) -> Region? {
  claim if result is some(left) { left.is_part_of(regions[role]) }

  var left = regions[role]
  other = cuboid_of(regions[1 - role])
  for axis in 0..3 {
    lane = 3 * role + axis
    (start, end) = (@shadow_in(role, other, 0, lane), @shadow_in(role, other, 1, lane))
    low = start.0 + (end.0 - start.0) * if end.0 > start.0 { period.from } else { period.to }
    high = start.1 + (end.1 - start.1) * if end.1 > start.1 { period.to } else { period.from }
    first = max(left.first[axis], cell_at(low - @margins[lane]))
    last = min(left.last[axis], cell_at(high + @margins[lane]))
    if first > last { return none }
    (left.first[axis], left.last[axis]) = (first, last)
  }

  left
}

// A shadow of the other body, measured from this one's first corner.
inline fn Stretch.shadow_in(self, role: Role, other: Cuboid, end: Int, lane: Int) -> (F64, F64) {
  proved require 0 <= end < 2, 0 <= lane < 16

  (low, high) = @ends[end][1 - role].shadow(other, lane)
  origin = @ends[end][role].origin[lane]
  (low - origin, high - origin)
}

// All that's outside the largest grid counts as being just outside it.
inline fn cell_at(place: F64) -> i32 { i32(place.floor().to_int_clamped(-1, max_side)) }
