// Gives each point where two bodies touch a direction and a depth.
//
// A cell alone can't tell which way is out, since its shortest way may lead into its neighbor. So
// each of the two cells stands for its span, and the direction is the one that parts the spans.

import ./body
import ./brick
import ./contact { Reach, Spot, Unit, max_reach }
import ./cube { tolerance }
import ./fixed { Direction, Vector, combine, half, minus, one, plus, round_fine }
import ./grid { max_side }
import ./pair { Pair }
import ./pose { Pose }
import ./separation { Distances, Separator, Way, max_width }
import ./span { Block }
import ./touch { Meeting, Place, Touch, Touches, are_filled, cell_of }

// Measures the touches of one pair.
pub data Gauge { pair: read Pair, separator: Separator }

// The way out of a meeting, which all of its touches share. It's the shortest push that parts the
// two cells' spans. `face` is on the target's span.
pub data Exit { normal: [Unit; 3], distance: i32, face: Face, way: Way }

// The face of a block that most nearly faces some direction. `outward` is that direction's part on
// `axis`.
pub data Face { axis: brick.Axis, level: Level, outward: Outward }

type Level = i32 where 0 <= it <= 2 * max_side * one
type Outward = i32 where -max_width <= it <= max_width

// The shortest of a pair's exits in each way, and the shortest of all.
data Shortest { by_way: Distances = [[i32.max_value(); 16]; 2], of_all: i32 = i32.max_value() }

// It stands for the depth of a hidden touch, which is dropped like any that's negative.
const hidden: i32 = -1

pub inline fn Gauge.new(pair: Pair) -> Gauge {
  claim identical(result.pair, pair)

  Gauge { pair, separator: Separator.new(pair.transforms.second_in_first) }
}

pub simd fn Gauge.exits_of(self, meetings: [Meeting]) -> List<Exit> {
  proved require every meeting in meetings { are_filled(meeting.cells, @pair) }
  claim result.size == meetings.size

  var exits = List<Exit>()
  exits.reserve_exact(meetings.size)
  for Meeting { cells, target, .. } in meetings {
    spans = [@pair.first.span(cell_of(cells[0])), @pair.second.span(cell_of(cells[1]))]
    push = @separator.shortest_push(spans[0], spans[1])
    exits.push(Exit {
      normal: normal_along(@separator.direction(push.way), @pair.first_pose),
      distance: i32(push.distance),
      face: face_toward(spans[target], @separator.outward(push.way, target)),
      way: push.way,
    })
  }

  exits
}

// Turns a direction in a body's grid into a normal in the world.
inline fn normal_along(direction: Direction, pose: Pose) -> [Unit; 3] {
  proved require separation.is_short(direction),
    every part in direction { part.abs() <= fixed.fine_one + 64 }
  claim never panics

  spec axes = pose.axes
  proof {
    fixed.inner_is_small([axes[0][0], axes[1][0], axes[2][0]], direction)
    fixed.inner_is_small([axes[0][1], axes[1][1], axes[2][1]], direction)
    fixed.inner_is_small([axes[0][2], axes[1][2], axes[2][2]], direction)
    prove every own in 0..3, k in 0..3 { (axes[own][k] * direction[own]).abs() <= 1 << 61 } by {
      fixed.product_is_small(axes[own][k], fixed.fine_one, direction[own], fixed.fine_one + 64)
    }
  }

  [x, y, z] = fixed.to_unit(combine(pose.axes, direction))
  [i32(x), i32(y), i32(z)]
}

inline fn face_toward(block: Block, way_out: (brick.Axis, Int)) -> Face {
  (axis, outward) = way_out
  Face {
    axis,
    level: i32((block.low[axis] + block.size[axis] * Int(outward > 0)) * one),
    outward: i32(outward),
  }
}

// How deep a point is under the face, along its direction. Where two edges cross, the point is on
// the block's other face, which makes this their overlap.
inline fn Face.depth_of(self, touch: Touch) -> Int {
  round_fine((Int(@level) - Int(touch.point[@axis])) * Int(@outward))
}

// Gives each touch its depth, and leaves out those that are hidden or add nothing.
pub simd fn Gauge.spots_of(self, found: Touches, exits: [Exit]) -> List<Spot> {
  proved require found.are_in(@pair, found.meetings.size), exits.size == found.meetings.size
  claim every spot in result { are_filled(spot.cells, @pair) }

  (touches, meetings) = (found.touches[..], found.meetings[..])
  var shortest = Shortest {}
  for Exit { way, distance, .. } in exits {
    shortest.by_way[way & 1][way >> 1] = min(shortest.by_way[way & 1][way >> 1], distance)
    shortest.of_all = min(shortest.of_all, distance)
  }

  // All the depths are found first, since the deep touches decide which of the others are kept.
  var depths = List<i32>(), sunken_ways: u64 = 0
  depths.reserve_exact(touches.size)
  for touch in touches {
    (meeting, exit) = (meetings[touch.meeting], exits[touch.meeting])
    depth = i32(exit.face.depth_of(touch))
    short_push = short_push_for(meeting, exit, depth)
    if @is_cleared(meeting, exit, short_push, shortest)
        and not @is_borne_out(touch, meeting, short_push) {
      depths.push(hidden)
    } else {
      depths.push(depth)
      sunken_ways |= u64(depth > 2 * tolerance) << exit.way
    }
  }

  var spots = List<Spot>()
  spots.reserve_exact(touches.size)
  for i, touch in touches {
    exit = exits[touch.meeting]

    // An edge that has sunk into a surface also crosses it, at a depth of 0. Such a point adds
    // nothing to the deeper end of its edge, and trimming might choose it instead.
    least_depth = Int((sunken_ways >> exit.way) & u64(not touch.is_vertex))
    if depths[i] < least_depth { continue }
    spots.push(@spot_at(touch, meetings[touch.meeting], exit, u32(depths[i])))
  }

  spots
}

pub inline fn Gauge.spot_at(self, touch: Touch, meeting: Meeting, exit: Exit, depth: u32) -> Spot {
  proved require are_filled(meeting.cells, @pair), meeting.holds(@pair, touch.point)
  claim are_filled(result.cells, @pair)

  (first_pose, second_pose) = (@pair.first_pose, @pair.second_pose)
  local: Vector = [touch.point[0], touch.point[1], touch.point[2]]
  [x, y, z] = if meeting.target == 0 {
    combine(first_pose.axes, local)
  } else {
    plus(minus(second_pose.origin, first_pose.origin), combine(second_pose.axes, local))
  }

  var cells = meeting.cells
  cells[meeting.target] = touch.holding_cell(cells[meeting.target])
  Spot {
    point: [to_reach(x), to_reach(y), to_reach(z)],
    normal: exit.normal,
    depth,
    way: u8(exit.way),
    cells,
  }
}

inline fn to_reach(n: Int) -> Reach {
  if not -max_reach <= n <= max_reach { panic("a contact is in or on the first body") }
  i32(n)
}

// A push that's less than this is much shorter than a touch's own way out. A buried one goes by its
// whole push, since its point may be nearly through a thin wall.
inline fn short_push_for(meeting: Meeting, exit: Exit, depth: i32) -> i32 {
  i32((Int(if meeting.is_buried { exit.distance } else { depth }) + 1) >> 1)
}

// A body that presses into a hollow also grazes the cells that are hidden behind its walls. Their
// spans run on past the hollow, so their way out looks long, though the walls' own short pushes
// clear them too. So a touch may be hidden if less than `short_push` parts its two cells. Nothing
// clears the shortest push of all, so bodies that touch always keep a contact.
inline fn Gauge.is_cleared(
  self,
  meeting: Meeting,
  exit: Exit,
  short_push: i32,
  shortest: Shortest,
) -> Bool {
  ([a, b], bound) = (meeting.cells, min(Int(exit.distance), Int(short_push) - tolerance))
  shortest.of_all < bound
    and @separator.any_parts(block_of(a), block_of(b), short_push, shortest.by_way, i32(bound))
}

// A push that parts two cells may only move one into the other's neighbor. So a touch isn't hidden
// if it's buried in solid ground, or if filled blocks through its cells overlap by `short_push`.
simd fn Gauge.is_borne_out(self, touch: Touch, meeting: Meeting, short_push: i32) -> Bool {
  proved require are_filled(meeting.cells, @pair)
  proved require every n in touch.point { 0 <= n <= max_side * one }

  Meeting { cells: [a, b], target, is_buried, .. } = meeting
  if is_buried {
    radius = ((Int(short_push) + half) / one).clamp(0, body.max_radius)
    if @pair.body(target).is_span_solid_near(cell_of(meeting.cells[target]), radius) { return true }
  }

  first_rows = @pair.first.span(cell_of(a)).rows_through(block_of(a).low)
  second_rows = @pair.second.span(cell_of(b)).rows_through(block_of(b).low)
  if target == 0 {
    @separator.any_overlap(with_reach(first_rows, a, touch), second_rows, short_push)
  } else {
    @separator.any_overlap(first_rows, with_reach(second_rows, b, touch), short_push)
  }
}

// Adds the block from the target's cell to the point, which is part of the one that was touched.
inline fn with_reach(rows: [Block; 3], target: Place, touch: Touch) -> [Block; 4] {
  proved require every n in touch.point { 0 <= n <= max_side * one }

  var reach = block_of(target)
  for axis, cell in cell_of(target) {
    point = Int(touch.point[axis])
    (low, high) = (min(cell, point / one), max(cell + 1, (point + one - 1) / one))
    (reach.low[axis], reach.size[axis]) = (u16(low), u16(high - low))
  }

  [reach, rows[0], rows[1], rows[2]]
}

// How far a meeting's cell of the probe overlaps its block. Both are solid, so no shorter move can
// part the bodies.
pub simd fn Gauge.overlap_of(self, meeting: Meeting) -> i32 {
  var blocks = [block_of(meeting.cells[0]), block_of(meeting.cells[1])]
  blocks[meeting.target] = meeting.block
  i32(@separator.shortest_push(blocks[0], blocks[1]).distance)
}

inline fn block_of(place: Place) -> Block {
  [x, y, z] = cell_of(place)
  Block { low: [u16(x), u16(y), u16(z)], size: [1; 3] }
}
