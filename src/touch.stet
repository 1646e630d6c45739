// Finds the points where one body's corner and edge cells touch another body.
//
// The body whose cells are tested is the probe, and the other is the target. Points are in the
// target's grid. If two bodies overlap, then a vertex of one is inside the other, or an edge of one
// passes through the other's surface. So it's enough to find those, with each body as the probe.

import ./body { Body, Cell }
import ./brick { Bit, Brick, cube_of }
import ./clip { Segments, batch_size }
import ./cover { Solid, middle }
import ./cube { Cube, Placer, TipSet, Tips, tips }
import ./fixed { one }
import ./grid { Coordinate }
import ./pair { Pair, Role }
import ./search { Prospect, Prospects }
import ./span { Block }
import ./window { neighborhood }

// A cell's x, y and z, in 12 bits each.
pub type Place = Int

inline fn place_of(x: Int, y: Int, z: Int) -> Place { x + grid.max_side * (y + grid.max_side * z) }

pub inline fn cell_of(place: Place) -> [Int; 3] {
  [place & 0xfff, (place >> 12) & 0xfff, (place >> 24) & 0xfff]
}

pub spec fn is_place(place: Place) -> Bool { 0 <= place < 1 << 36 }

// Whether these are a filled cell of the first body and one of the second.
pub spec fn are_filled(cells: [Place; 2], pair: Pair) -> Bool {
  is_place(cells[0])
    and is_place(cells[1])
    and pair.first.has(cell_of(cells[0]))
    and pair.second.has(cell_of(cells[1]))
}

// A cell of the probe that touches a solid block of the target. `cells` are the first body's and
// the second's. The target's is in that block, as near to the probe's as any. `is_buried` means
// that the center of the probe's cell is inside the target.
pub data Meeting { cells: [Place; 2], target: Role, block: Block, is_buried: Bool }

// The point is either a vertex of the probe, or a place where one of its edges leaves the block.
// `meeting` is a position in the list of those.
pub data Touch { point: [clip.Position; 3], is_vertex: Bool, meeting: Size }

// The point may be anywhere in its meeting's block. Of the cells that hold it, this returns the
// nearest to the meeting's cell of the target, which is in the block too.
pub inline fn Touch.holding_cell(self, target: Place) -> Place {
  proved require @stays_in_grid(target)
  claim is_place(result) and cell_of(result) == moved_toward(cell_of(target), @point)

  [x, y, z] = cell_of(target)
  place_of(layer_at(@point[0], x), layer_at(@point[1], y), layer_at(@point[2], z))
}

// Whether a cell is in the largest grid, and still is once it's moved to the point.
pub spec fn Touch.stays_in_grid(self, cell: Place) -> Bool {
  is_place(cell) and every n in moved_toward(cell_of(cell), @point) { 0 <= n < grid.max_side }
}

// If the point is on the seam between two layers of cells, it's the one that's nearer to `near`.
inline fn layer_at(point: clip.Position, near: Int) -> Int {
  min(max(near, (Int(point) - 1) >> 16), Int(point) >> 16)
}

spec fn moved_toward(cell: Cell, point: [clip.Position; 3]) -> Cell {
  [layer_at(point[0], cell[0]), layer_at(point[1], cell[1]), layer_at(point[2], cell[2])]
}

// Whether the target's cell, once it's moved toward a point, is filled and holds it. The point
// isn't outside the largest grid.
pub spec fn Meeting.holds(self, pair: Pair, point: [clip.Position; 3]) -> Bool {
  moved = moved_toward(cell_of(@cells[@target]), point)
  pair.body(@target).has(moved) and every axis in 0..3 {
    moved[axis] * one <= point[axis] <= (moved[axis] + 1) * one
      and 0 <= point[axis] <= grid.max_side * one
  }
}

// Whether that's so for every point from `low` to `high`.
spec fn Meeting.holds_all(self, pair: Pair, low: [Int; 3], high: [Int; 3]) -> Bool {
  opaque
  (every axis in 0..3 { low[axis] <= high[axis] }) and every point: [clip.Position; 3] {
    if every axis in 0..3 { low[axis] <= point[axis] <= high[axis] } { @holds(pair, point) }
  }
}

// A cell is sunken if it has a whole edge in a block. It may have no touch there, and so no
// meeting. No sunken cell overlaps its block by more than `sunken_overlap`, but for rounding.
pub data Touches {
  meetings: List<Meeting> = [],
  touches: List<Touch> = [],
  sunken_overlap: i32 = 0,
}

// Whether the meetings' cells are filled, and each touch is held by one of the first `count`.
pub spec fn Touches.are_in(self, pair: Pair, count: Int) -> Bool {
  count <= @meetings.size
    and (every meeting in @meetings { are_filled(meeting.cells, pair) })
    and every touch in @touches {
      touch.meeting < count and @meetings[touch.meeting].holds(pair, touch.point)
    }
}

// How the probe's edges are taken. A whole edge ends only at the body's vertices. If it's cut at
// cells, both ends of each cell's piece count as vertices.
pub type Edges = whole | cut_at_cells

// The edges that are waiting to be clipped, with a meeting for each, and whether it begins in the
// block.
//
// A meeting is listed before it's known to have a touch. The first `confirmed` in the list do, and
// the last of those was moved there from `latest`. `seen` has a bit for each of its points, by a
// hash.
data Queue {
  segments: Segments = Segments {},
  meetings: [Size; batch_size] = [0; batch_size],
  is_vertex: [Bool; batch_size] = [false; batch_size],
  size: Lane = 0,
  confirmed: Size = 0,
  latest: Int = -1,
  seen: u64 = 0,
  edges: Edges,
}

type Lane = Int where 0 <= it < batch_size

// Whether the touches so far are right, and so are the blocks of the first `count` edges.
spec fn Touches.are_queued(self, queue: Queue, count: Int, pair: Pair) -> Bool {
  require 0 <= count <= batch_size

  @are_in(pair, queue.confirmed)
    and @has_moved(queue.confirmed, queue.latest)
    and every lane in 0..count {
      queue.latest <= queue.meetings[lane] < @meetings.size
        and (every earlier in 0..lane { queue.meetings[earlier] <= queue.meetings[lane] })
        and @meetings[queue.meetings[lane]].holds_all(
          pair,
          column(queue.segments.low, lane),
          column(queue.segments.high, lane),
        )
    }
}

spec fn Touches.has_moved(self, confirmed: Int, latest: Int) -> Bool {
  (confirmed == 0 and latest == -1)
    or (0 < confirmed <= latest + 1 <= @meetings.size
      and @meetings[confirmed - 1] == @meetings[latest])
}

spec fn column(points: clip.Points, lane: Lane) -> [Int; 3] {
  [points[0][lane], points[1][lane], points[2][lane]]
}

// Returns the touches of the corners and edges that the search left.
pub simd fn find(pair: Pair, prospects: Prospects, edges: Edges) -> Touches {
  proved require prospects.are_of(pair)
  claim result.are_in(pair, result.meetings.size)

  Prospects { all, of_second } = prospects
  var found = Touches {}, queue = Queue { edges }
  found.meetings.reserve_exact(min(4 * all.size + 4, 1024))
  found.touches.reserve_exact(min(10 * all.size + 10, 1024))
  if of_second > 0 { found.add_prospects(edit queue, all[..of_second], 0, pair) }
  if of_second < all.size { found.add_prospects(edit queue, all[of_second..], 1, pair) }
  if queue.size > 0 { found.flush(edit queue, queue.size, proof_only(pair)) }
  found.meetings.truncate(queue.confirmed)
  found
}

simd fn Touches.add_prospects(
  edit self,
  edit queue: Queue,
  prospects: [Prospect],
  target: Role,
  pair: Pair,
) {
  proved require @are_queued(queue, queue.size, pair), search.are_judged(prospects, pair, target)
  claim @are_queued(queue, queue.size, pair)

  placer = Placer.new(pair.seen_from(target))
  for prospect in prospects {
    var cells = prospect.cells
    while cells != 0 {
      invariant every bit in 0..64 {
        if has_bit(cells, bit) { has_bit(prospect.cells, bit) }
      }

      @add_cell(
        edit queue,
        prospect,
        brick.take_first(edit cells),
        placer,
        target,
        proof_only(pair),
      )
    }
  }
}

inline fn Touches.add_cell(
  edit self,
  edit queue: Queue,
  prospect: Prospect,
  bit: Bit,
  placer: Placer,
  target: Role,
  pair: ProofOnly<Pair>,
) {
  proved require @are_queued(queue, queue.size, pair)
  proved require prospect.is_judged(pair.body(1 - target), pair.body(target), placer.transform),
    has_bit(prospect.cells, bit)
  claim @are_queued(queue, queue.size, pair)

  [x, y, z] = fixed.plus(search.first_cell(prospect.key), brick.cell_of(bit))
  prove [x, y, z] == cube_of(search.first_cell(prospect.key), 1, bit)
    and pair.body(1 - target).has([x, y, z])
  (placed, nearby) = place_cell(
    prospect,
    [x, y, z],
    proof_only(bit),
    placer,
    proof_only(pair.body(1 - target)),
    proof_only(pair.body(target)),
  )
  exposure = cube.exposure_at(prospect.probe, x & 3, y & 3, z & 3)
  vertices = if queue.edges is :whole { exposure.vertices } else { exposure.edges }
  first = placed.first

  var uncovered = nearby
  while uncovered != 0 {
    invariant @are_queued(queue, queue.size, pair)
    invariant uncovered & ~nearby == 0
    decreases uncovered

    seed = cover.next_seed(uncovered)
    block = cover.grow(seed, nearby)

    // The block has its seed, but taking that out too lets `stet add` see that the loop ends.
    uncovered = (uncovered - (Brick(1) << seed)) & ~block.cells

    // An edge that carries on into the next cell has nothing to report where it does.
    (outside, missing) = placed.tips_outside(block)
    wanted = exposure.edges & ~missing & (outside | vertices)
    if cube.has_whole_edge(exposure.edges & ~outside) {
      @sunken_overlap = max(@sunken_overlap, placer.axis_overlap(placed, block))
    }

    if wanted == 0 { continue }

    [i, j, k] = brick.cell_of(seed)
    prove pair.body(target).has(placed.cell_at(seed))
    (own, other) = (place_of(x, y, z), place_of(first[0] + i, first[1] + j, first[2] + k))
    prove is_place(own) and cell_of(own) == [x, y, z]
    prove is_place(other) and cell_of(other) == placed.cell_at(seed)
    prove block.has(block.first) and pair.body(target).has(placed.cell_at(block.first))
    cells = [if target == 0 { other } else { own }, if target == 0 { own } else { other }]
    meeting = Meeting {
      cells,
      target,
      block: in_grid(placed, block),
      is_buried: brick.has(nearby, middle),
    }

    proof block_holds_its_points(meeting, pair, placed, block, seed)
    @meetings.push(meeting)
    @add_edges(edit queue, placed, block, wanted, outside, pair)
  }
}

// Returns a cell's cube, and exactly those of the cells that it reaches which are filled.
inline fn place_cell(
  prospect: Prospect,
  cell: [Coordinate; 3],
  bit: ProofOnly<Bit>,
  placer: Placer,
  probe: ProofOnly<Body>,
  target: ProofOnly<Body>,
) -> (Cube, Brick) {
  proved require prospect.is_placed(probe, target, placer.transform),
    cell == cube_of(search.first_cell(prospect.key), 1, bit)
  claim cover.is_in_reach(result.1)
  claim every near: Bit {
    has_bit(result.1, near)
      == (has_bit(result.0.reached, near) and target.has(result.0.cell_at(near)))
  }

  proof unfold prospect.is_placed(probe, target, placer.transform)
  placed = placer.cube(cell)
  (first, start) = (placed.first, prospect.target_start)
  prove every axis in 0..3 { 0 <= placed.cell_at(middle)[axis] - start[axis] < 8 }
  proof cover.three_layers_are_in_reach(placed.reached)
  around =
    neighborhood(prospect.target, first[0] - start[0], first[1] - start[1], first[2] - start[2])

  (placed, around & placed.reached)
}

inline fn in_grid(placed: Cube, block: Solid) -> Block {
  proved require block.has(block.first),
    every n in placed.cell_at(block.first) { 0 <= n < grid.max_side }

  ([i, j, k], [x, y, z]) = (brick.cell_of(block.first), brick.cell_of(block.last))
  Block {
    low: [u16(placed.first[0] + i), u16(placed.first[1] + j), u16(placed.first[2] + k)],
    size: [u16(x - i + 1), u16(y - j + 1), u16(z - k + 1)],
  }
}

spec fn low_of(placed: Cube, block: Solid) -> [Int; 3] {
  [
    placed.first[0] * one + block.low(0),
    placed.first[1] * one + block.low(1),
    placed.first[2] * one + block.low(2),
  ]
}

spec fn high_of(placed: Cube, block: Solid) -> [Int; 3] {
  [
    placed.first[0] * one + block.high(0),
    placed.first[1] * one + block.high(1),
    placed.first[2] * one + block.high(2),
  ]
}

// A cell of a solid block stays in the block when it's moved to any point of it.
proof fn block_holds_its_points(
  meeting: Meeting,
  pair: Pair,
  placed: Cube,
  block: Solid,
  seed: Bit,
) {
  require block.has(seed), cell_of(meeting.cells[meeting.target]) == placed.cell_at(seed)
  require every n in brick.cell_of(block.last) { n < 3 }
  require every bit: Bit {
    if block.has(bit) { pair.body(meeting.target).has(placed.cell_at(bit)) }
  }

  claim meeting.holds_all(pair, low_of(placed, block), high_of(placed, block))

  (low, high) = (low_of(placed, block), high_of(placed, block))
  prove every point: [clip.Position; 3] {
    if every axis in 0..3 { low[axis] <= point[axis] <= high[axis] } { meeting.holds(pair, point) }
  } by {
    moved = moved_toward(placed.cell_at(seed), point)
    (i, j, k) = (moved[0] - placed.first[0], moved[1] - placed.first[1], moved[2] - placed.first[2])
    prove block.first & 3 <= i <= block.last & 3
      and (block.first >> 2) & 3 <= j <= (block.last >> 2) & 3
      and block.first >> 4 <= k <= block.last >> 4
    prove block.has(i + 4 * j + 16 * k) and placed.cell_at(i + 4 * j + 16 * k) == moved
  }
}

// Queues the last meeting's edges, from each of the tips that are wanted.
inline fn Touches.add_edges(
  edit self,
  edit queue: Queue,
  placed: Cube,
  block: Solid,
  wanted: Tips,
  outside: TipSet,
  pair: ProofOnly<Pair>,
) {
  spec last = old @meetings.size - 1
  proved require @are_queued(queue, queue.size, pair), last >= 0
  proved require @meetings[last].holds_all(pair, low_of(placed, block), high_of(placed, block))
  claim @are_queued(queue, queue.size, pair)

  var left = wanted
  while left != 0 {
    invariant @are_queued(queue, queue.size, pair)
    invariant @meetings.size == last + 1 and @meetings[last] == (old @meetings)[last]

    (tip, lane) = (left.trailing_zeros(), queue.size)
    left &= left - 1
    set_edge(edit queue.segments, lane, placed, block, tip)
    queue.meetings[lane] = @meetings.size - 1
    queue.is_vertex[lane] = (outside >> tip) & 1 == 0
    queue.size = (lane + 1) % batch_size
    if queue.size == 0 { @flush(edit queue, batch_size, pair) }
  }
}

inline fn set_edge(edit segments: Segments, lane: Lane, placed: Cube, block: Solid, tip: Int) {
  proved require 0 <= tip < 24
  claim column(segments.low, lane) == low_of(placed, block)
    and column(segments.high, lane) == high_of(placed, block)
  claim every other: Lane {
    other == lane
      or (column(segments.low, other) == column(old segments.low, other)
        and column(segments.high, other) == column(old segments.high, other))
  }

  for axis in 0..3 {
    corner = placed.first[axis] * one
    segments.from[axis][lane] = corner + placed.vertices[axis][tips[tip]]
    segments.to[axis][lane] = corner + placed.vertices[axis][tips[tip ^ 1]]
    segments.low[axis][lane] = corner + block.low(axis)
    segments.high[axis][lane] = corner + block.high(axis)
  }
}

// Clips the first `count` edges of the queue, and adds each of their points once.
simd fn Touches.flush(edit self, edit queue: Queue, count: Int, pair: ProofOnly<Pair>) {
  require 0 < count <= batch_size
  proved require @are_queued(queue, count, pair)
  claim @are_queued(queue, 0, pair) and queue.size == old queue.size
  claim @meetings.size == old @meetings.size and @meetings.last() == (old @meetings).last()

  var left = u64(queue.segments.clip()) & ((u64(1) << count) - 1)
  var confirmed = queue.confirmed, latest = queue.latest, seen = queue.seen
  while left != 0 {
    invariant @meetings.size == old @meetings.size
      and every i in max(latest, 0)..@meetings.size { @meetings[i] == (old @meetings)[i] }
    invariant every k in 0..64 {
      if has_bit(left, k) { k < count and latest <= queue.meetings[k] }
    }

    lane = brick.take_first(edit left)
    is_new = queue.meetings[lane] != latest
    latest = queue.meetings[lane]
    confirmed += Int(is_new)
    seen *= u64(not is_new)
    if latest >= confirmed { @meetings[confirmed - 1] = @meetings[latest] }

    // Points seldom repeat, so the list is searched only if one like this has been seen.
    (x, y, z) =
      (queue.segments.from[0][lane], queue.segments.from[1][lane], queue.segments.from[2][lane])
    prove @meetings[latest].holds(pair, [x, y, z]) by {
      unfold @meetings[latest].holds_all(
        pair,
        column(queue.segments.low, lane),
        column(queue.segments.high, lane),
      )
    }

    mark = u64(1) << ((x ^ (y >> 1) ^ (z >> 2)) & 63)
    @touches.push(Touch {
      point: [x, y, z],
      is_vertex: queue.is_vertex[lane],
      meeting: confirmed - 1,
    })

    if seen & mark != 0 and ends_in_repeat(@touches) { @touches.pop() }
    seen |= mark
  }

  (queue.confirmed, queue.latest, queue.seen) = (confirmed, latest, seen)
}

fn ends_in_repeat(touches: [Touch]) -> Bool {
  require not touches.is_empty()

  last = touches[touches.size - 1]
  for earlier in reverse touches[..touches.size - 1] {
    if earlier.meeting != last.meeting { break }
    if earlier == last { return true }
  }

  false
}
