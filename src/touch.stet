// Finds the points where one body's corner and edge cells touch another body.
//
// The body whose cells are tested is the probe, and the other is the target. Points are in the
// target's grid. If two bodies overlap, then a vertex of one is inside the other, or an edge of one
// passes through the other's surface. So it's enough to find those, with each body as the probe.

import ./brick { Bit }
import ./clip { Segments, batch_size }
import ./cover { Solid, middle }
import ./cube { Cube, Placement, TipSet, tips }
import ./fixed { one }
import ./frame { Frame, Frames, Role }
import ./grid
import ./search { Hit }
import ./window { neighborhood }

// A cell's x, y and z, in 12 bits each.
pub type Place = Int

inline fn place_of(x: Int, y: Int, z: Int) -> Place { x + grid.max_side * (y + grid.max_side * z) }

pub inline fn cell_of(place: Place) -> [Int; 3] {
  [place & 0xfff, (place >> 12) & 0xfff, (place >> 24) & 0xfff]
}

// A cell of the probe that touches a solid block of the target. `cells` are the first body's and
// the second's. The target's is in that block, as near to the probe's as any. `is_buried` means
// that the center of the probe's cell is inside it.
pub data Meeting { cells: [Place; 2], target: Role, is_buried: Bool }

// The point is either a vertex of the probe, or a place where one of its edges leaves the block.
// `meeting` is a position in the list of those.
pub data Touch { point: [clip.Position; 3], is_vertex: Bool, meeting: Size }

// A block can be three cells long, so a meeting's cell of the target may be two from the point.
// This then returns the cell between them, which is in the block too.
pub inline fn Touch.cell_beside(self, target: Place) -> Place {
  [x, y, z] = cell_of(target)
  target + place_of(step_toward(x, @point[0]), step_toward(y, @point[1]), step_toward(z, @point[2]))
}

inline fn step_toward(cell: Int, point: Int) -> Int {
  Int(point > (cell + 2) * one) - Int(point < (cell - 1) * one)
}

pub data Touches { meetings: List<Meeting> = [], touches: List<Touch> = [] }

// The edges that are waiting to be clipped, with a meeting for each, and whether it begins in the
// block.
//
// A meeting is listed before it's known to have a touch. The first `confirmed` in the list do, and
// the last of those was moved there from `latest`. `seen` has a bit for each of its points, by a
// hash.
data Queue {
  segments: Segments = Segments {},
  meetings: [Size; batch_size] = [0; batch_size],
  is_vertex: [Bool; batch_size] = [false; batch_size],
  size: Lane = 0,
  confirmed: Size = 0,
  latest: Int = -1,
  seen: u64 = 0,
}

type Lane = Int where 0 <= it < batch_size

// Returns the touches of the corners and edges that the search left. The first `of_second` hits are
// the second body's.
pub simd fn find(hits: [Hit], of_second: Size, frames: Frames) -> Touches {
  var found = Touches {}, queue = Queue {}
  found.meetings.reserve_exact(min(4 * hits.size + 4, 1024))
  found.touches.reserve_exact(min(10 * hits.size + 10, 1024))
  if of_second > 0 {
    found.add_hits(edit queue, hits[..of_second], frames.second_in_first, 0)
  }

  if of_second < hits.size {
    found.add_hits(edit queue, hits[of_second..], frames.first_in_second, 1)
  }

  if queue.size > 0 { found.flush(edit queue, queue.size) }
  found.meetings.truncate(queue.confirmed)
  found
}

simd fn Touches.add_hits(edit self, edit queue: Queue, hits: [Hit], frame: Frame, target: Role) {
  placement = Placement.new(frame)
  for hit in hits {
    var cells = hit.cells
    while cells != 0 {
      @add_cell(edit queue, hit, cells.trailing_zeros(), placement, target)
      cells &= cells - 1
    }
  }
}

inline fn Touches.add_cell(
  edit self,
  edit queue: Queue,
  hit: Hit,
  bit: Bit,
  placement: Placement,
  target: Role,
) {
  [x, y, z] = fixed.plus(search.first_cell(hit.key), brick.cell_of(bit))
  placed = placement.cube([x, y, z])
  exposure = cube.exposure_at(hit.probe, x & 3, y & 3, z & 3)
  (first, start) = (placed.first, hit.target_start)
  nearby = neighborhood(hit.target, first[0] - start[0], first[1] - start[1], first[2] - start[2])
    & placed.reached

  var uncovered = nearby
  while uncovered != 0 {
    seed = cover.next_seed(uncovered)
    block = cover.grow(seed, nearby)
    uncovered &= ~block.cells

    // An edge that carries on into the next cell has nothing to report where it does.
    (outside, missing) = placed.tips_outside(block)
    wanted = exposure.edges & ~missing & (outside | exposure.vertices)
    if wanted == 0 { continue }

    [i, j, k] = brick.cell_of(seed)
    (own, other) = (place_of(x, y, z), place_of(first[0] + i, first[1] + j, first[2] + k))
    cells = [if target == 0 { other } else { own }, if target == 0 { own } else { other }]
    @meetings.push(Meeting { cells, target, is_buried: seed == middle })
    @add_edges(edit queue, placed, block, wanted, outside)
  }
}

// Queues the last meeting's edges, from each of the tips that are wanted.
inline fn Touches.add_edges(
  edit self,
  edit queue: Queue,
  placed: Cube,
  block: Solid,
  wanted: TipSet,
  outside: TipSet,
) {
  var left = wanted
  while left != 0 {
    (tip, lane) = (left.trailing_zeros(), queue.size)
    left &= left - 1
    for axis in 0..3 {
      corner = placed.first[axis] * one
      queue.segments.from[axis][lane] = corner + placed.vertices[axis][tips[tip]]
      queue.segments.to[axis][lane] = corner + placed.vertices[axis][tips[tip ^ 1]]
      queue.segments.low[axis][lane] = corner + block.low(axis)
      queue.segments.high[axis][lane] = corner + block.high(axis)
    }

    queue.meetings[lane] = @meetings.size - 1
    queue.is_vertex[lane] = (outside >> tip) & 1 == 0
    queue.size = (lane + 1) % batch_size
    if queue.size == 0 { @flush(edit queue, batch_size) }
  }
}

// Clips the first `count` edges of the queue, and adds each of their points once.
simd fn Touches.flush(edit self, edit queue: Queue, count: Int) {
  require 0 < count <= batch_size

  var left = u32(queue.segments.clip()) & ((u32(1) << count) - 1)
  var confirmed = queue.confirmed, latest = queue.latest, seen = queue.seen
  while left != 0 {
    lane = left.trailing_zeros()
    left &= left - 1
    is_new = queue.meetings[lane] != latest
    latest = queue.meetings[lane]
    confirmed += Int(is_new)
    seen *= u64(not is_new)
    if latest >= confirmed { @meetings[confirmed - 1] = @meetings[latest] }

    // Points seldom repeat, so the list is searched only if one like this has been seen.
    (x, y, z) =
      (queue.segments.from[0][lane], queue.segments.from[1][lane], queue.segments.from[2][lane])
    mark = u64(1) << ((x ^ (y >> 1) ^ (z >> 2)) & 63)
    @touches.push(Touch {
      point: [x, y, z],
      is_vertex: queue.is_vertex[lane],
      meeting: confirmed - 1,
    })

    if seen & mark != 0 and ends_in_repeat(@touches) { @touches.pop() }
    seen |= mark
  }

  (queue.confirmed, queue.latest, queue.seen) = (confirmed, latest, seen)
}

fn ends_in_repeat(touches: [Touch]) -> Bool {
  last = touches[touches.size - 1]
  for earlier in reverse touches[..touches.size - 1] {
    if earlier.meeting != last.meeting { break }
    if earlier == last { return true }
  }

  false
}
