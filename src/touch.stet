// Finds the points where one body's corner and edge cells touch another body.
//
// The body whose cells are tested is the probe, and the other is the target. Points are in the
// target's grid. If two bodies overlap, then a vertex of one is inside the other, or an edge of one
// passes through the other's surface. So it's enough to find those, with each body as the probe.

import ./brick { Bit, Brick }
import ./cover { Solid, middle }
import ./cube { Cube, EdgeSet, Entries, Placement, Points, edge_ends }
import ./fixed { one }
import ./frame { Frame }
import ./search { Hit }
import ./window { brick_at }
import ./grid

// A cell's x, y and z, and an unused number that fills out a word.
pub type Place = [Coordinate; 4]
pub type Coordinate = u16 where it < grid.max_side

// A cell of the probe that touches a solid block of the target. `target_cell` is in that block, as
// near to the probe's cell as any. `is_buried` means that the center of the probe's cell is inside
// it.
pub data Meeting { probe_cell: Place, target_cell: Place, is_buried: Bool }

// The point is either a vertex of the probe, or a place where one of its edges leaves the block.
// `meeting` is a position in the list of those.
pub data Touch { point: [i32; 3], is_vertex: Bool, meeting: Size }

pub data Touches { meetings: List<Meeting> = [], touches: List<Touch> = [] }

// A cell's exposed edges, and the edges along x that have an exposed vertex at each end.
data Exposure { edges: EdgeSet = 0, vertices: [EdgeSet; 2] = [0; 2] }

// The middle cell's neighbors: the one before it and the one after it, on each axis.
const neighbor_bits = [
  [middle - 1, middle + 1],
  [middle - 4, middle + 4],
  [middle - 16, middle + 16],
]

const exposures = list_exposures()

fn list_exposures() -> [Exposure; 64] {
  var all = [Exposure {}; 64]
  for choice in 0..64 {
    var neighbors: Brick = 0
    for i in 0..6 {
      neighbors |= Brick((choice >> i) & 1) << neighbor_bits[i / 2][i % 2]
    }

    edit exposure = all[exposure_index(neighbors)]
    for edge in 0..12 {
      if 3.all_below(axis => axis == edge / 4 or is_open(neighbors, edge_ends[0][edge], axis)) {
        exposure.edges |= EdgeSet(1) << edge
        for end in 0..2 {
          if edge < 4 and is_open(neighbors, edge_ends[end][edge], 0) {
            exposure.vertices[end] |= EdgeSet(1) << edge
          }
        }
      }
    }
  }

  all
}

// Whether the middle cell lacks its neighbor on the same side as one of its vertices.
fn is_open(neighbors: Brick, vertex: Int, axis: Int) -> Bool {
  not brick.has(neighbors, neighbor_bits[axis][(vertex >> axis) & 1])
}

// The product gathers the six neighbors' bits at the top of the word.
inline fn exposure_index(neighbors: Brick) -> Int {
  Int(((neighbors & 0x0020_0252_0020) *% 0x0100_0860_0400_0000) >> 58)
}

// Most hits have fewer touches than this leaves room for.
pub inline fn Touches.with_room(hit_count: Size) -> Touches {
  var found = Touches {}
  found.meetings.reserve_exact(min(4 * hit_count + 4, 1024))
  found.touches.reserve_exact(min(10 * hit_count + 10, 1024))
  found
}

// Adds the touches of the probe's corners and edges that the search left. The frame is the probe's.
pub simd fn Touches.add(edit self, hits: [Hit], frame: Frame) {
  if hits.is_empty() { return }
  placement = Placement.new(frame)
  for hit in hits {
    window = [Int(hit.target_start[0]), Int(hit.target_start[1]), Int(hit.target_start[2])]
    corner = cube.corner_in_window(frame, search.first_cell(hit.key), window)
    var cells = hit.cells
    while cells != 0 {
      @add_cell(hit, cells.trailing_zeros(), placement.cube(corner, cells.trailing_zeros()))
      cells &= cells - 1
    }
  }
}

inline fn Touches.add_cell(edit self, hit: Hit, bit: Bit, placed: Cube) {
  [x, y, z] = brick.cell_of(bit)
  exposure = exposures[exposure_index(brick_at(hit.probe, x, y, z))]
  nearby = brick_at(hit.target, placed.first[0], placed.first[1], placed.first[2]) & placed.reached
  edges = placed.edges()
  var uncovered = nearby
  while uncovered != 0 {
    seed = cover.next_seed(uncovered)
    block = cover.grow(seed, nearby)
    uncovered &= ~block.cells

    // An edge that carries on into the next cell has nothing to report where it does.
    clipped = edges.clip(block)
    may_meet = exposure.edges & clipped.may_meet
    starts = may_meet & (clipped.is_outside[0] | exposure.vertices[0])
    ends = may_meet & (clipped.is_outside[1] | exposure.vertices[1])
    if starts | ends == 0 { continue }

    entries = edges.entries(clipped, block)
    found = [starts & entries.does_meet[0], ends & entries.does_meet[1]]
    if found[0] | found[1] == 0 { continue }

    start = hit.target_start
    first = [start[0] + placed.first[0], start[1] + placed.first[1], start[2] + placed.first[2]]
    @add_points(first, found, clipped.is_outside, entries)

    [i, j, l] = brick.cell_of(seed)
    [a, b, c] = search.first_cell(hit.key)
    @meetings.push(Meeting {
      probe_cell: [u16(a + x), u16(b + y), u16(c + z), 0],
      target_cell: [u16(first[0] + i), u16(first[1] + j), u16(first[2] + l), 0],
      is_buried: seed == middle,
    })
  }
}

// Adds the next meeting's points, in order of their edges and then their ends, and each only once.
inline fn Touches.add_points(
  edit self,
  first: [i32; 3],
  found: [EdgeSet; 2],
  is_outside: [EdgeSet; 2],
  entries: Entries,
) {
  start = @touches.size
  outside = u32(is_outside[0]) | (u32(is_outside[1]) << 16)
  var left = u32(found[0]) | (u32(found[1]) << 16), seen: u64 = 0
  while left != 0 {
    edge = (left | (left >> 16)).trailing_zeros() & 15
    slot = edge + 16 * Int((~left >> edge) & 1)
    left ^= u32(1) << slot

    [x, y, z] = entries.points
    point = [first[0] * one + x[slot], first[1] * one + y[slot], first[2] * one + z[slot]]
    touch = Touch { point, meeting: @meetings.size, is_vertex: (outside >> slot) & 1 == 0 }

    // Points seldom repeat, so the list is searched only if one like this has been seen.
    mark = u64(1) << ((point[0] ^ (point[1] >> 1) ^ (point[2] >> 2)) & 63)
    if seen & mark != 0 and @touches[start..].has(touch) { continue }
    seen |= mark
    @touches.push(touch)
  }
}
