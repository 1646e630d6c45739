// Chooses which of a body's cells to test against another body. A sector's 64 bricks are ruled out
// together, and then the 64 cells of each brick that's left.
//
// The body whose cells are tested is the probe, and the other is the target.

import ./body { Body, Cell }
import ./brick { Brick }
import ./fixed { fine_one, one }
import ./frame { Frame, Frames }
import ./grid
import ./overlap { Extent, Overlap, Region }
import ./stencil { Position, Stencil }
import ./window { Window }

// A body that's wider than this is only as high as its part that's under the other body.
const wide = 64

// Fewer bricks than this are quicker to test a cell at a time than to rule out first.
const few_bricks = 6

// Once this many bricks have been stored, they're judged before the next row of sectors is
// searched.
const max_unjudged = 256

pub type Start = i32 where -8 <= it < grid.max_side

// A brick of the probe, and those of its corners and edges that come near the target's cells.
// `probe` is the window in which the brick begins at 1, 1, 1, and `target` has all that the brick
// can reach. `key` is the brick's x, y and z in 10 bits each.
pub data Hit { probe: Window, target: Window, cells: Brick, key: u32, target_start: [Start; 4] }

pub inline fn first_cell(key: u32) -> Cell {
  [4 * (key & 1023), 4 * ((key >> 10) & 1023), 4 * ((key >> 20) & 1023)]
}

// The part of each body's grid in which they may touch, if there is any.
pub simd fn find_overlap(first: Body, second: Body, frames: Frames) -> Overlap? {
  overlap.find(
    extent_under(first, second, frames.second_in_first),
    extent_under(second, first, frames.first_in_second),
    frames,
  )
}

inline fn extent_under(body: Body, other: Body, frame: Frame) -> Extent {
  [width, height, depth] = body.size
  if min(width, depth) <= wide { return [width, height, depth] }
  (x, z) = (cells_reached(other, frame, 0), cells_reached(other, frame, 2))
  [width, body.height_within(x.0, x.1, z.0, z.1), depth]
}

// The first and last cells that a body's grid reaches on an axis of the other's, and one more each
// way.
inline fn cells_reached(body: Body, frame: Frame, axis: Int) -> (Int, Int) {
  var low = 0, high = 0
  for own in 0..3 {
    reach = body.size[own] * frame.axes[own][axis]
    (low, high) = (low + min(reach, 0), high + max(reach, 0))
  }

  origin = Int(frame.origin[axis]) * (fine_one / one)
  (((origin + low) >> 30) - 1, ((origin + high) >> 30) + 1)
}

// Adds the bricks that may touch, in order of z, y and x. The frame is the probe's.
//
// Whether a brick is kept is hard to predict, and depends on tiles that may not be in the cache. So
// many are stored before any is judged, and the processor can fetch the tiles of several at once.
pub simd fn add_hits(
  edit hits: List<Hit>,
  probe: Body,
  target: Body,
  frame: Frame,
  in_probe: Region,
  in_target: Region,
) {
  first = [Int(in_probe.first[0]) >> 2, Int(in_probe.first[1]) >> 2, Int(in_probe.first[2]) >> 2]
  last = [
    last_brick(probe, in_probe, 0),
    last_brick(probe, in_probe, 1),
    last_brick(probe, in_probe, 2),
  ]
  if (first[0] > last[0]) | (first[1] > last[1]) | (first[2] > last[2]) { return }

  stencil = Stencil.new(frame, in_target)
  start = hits.size
  var judged = start
  for z in (first[2] & ~3)..=last[2] by 4 {
    for y in (first[1] & ~3)..=last[1] by 4 {
      in_row =
        layers_between(2, first[2] - z, last[2] - z) & layers_between(1, first[1] - y, last[1] - y)
      for x in (first[0] & ~3)..=last[0] by 4 {
        sharp = probe.sharp_bricks([x >> 2, y >> 2, z >> 2])
          & in_row
          & layers_between(0, first[0] - x, last[0] - x)
        if sharp == 0 { continue }
        search_sector(edit hits, target, stencil, key_of(x, y, z), sharp)
      }

      if hits.size - judged >= max_unjudged {
        keep_sharp(edit hits, judged, probe)
        judged = hits.size
      }
    }
  }

  keep_sharp(edit hits, judged, probe)
  if not hits[start..].is_sorted_by(hit => hit.key) { hits[start..].sort_by_int(hit => hit.key) }
}

// Narrows the hits from `start` on to their corners and edges, and drops those that have none.
simd fn keep_sharp(edit hits: List<Hit>, start: Size, probe: Body) {
  var end = start
  for i in start..hits.size {
    Hit { target, cells, key, target_start, .. } = hits[i]
    if cells == 0 { continue }
    (around, in_brick) = probe.fetch_brick(first_cell(key))
    sharp = cells & in_brick
    hits[end] = Hit { probe: around, target, cells: sharp, key, target_start }
    end += Int(sharp != 0)
  }

  hits.truncate(end)
}

inline fn last_brick(body: Body, region: Region, axis: Int) -> Int {
  min(Int(region.last[axis]), body.size[axis] - 1) >> 2
}

inline fn layers_between(axis: Int, first: Int, last: Int) -> Brick {
  brick.layers(axis, max(first, 0), min(last, 3))
}

// Adds the hits among some bricks of a sector, given the key of its first.
simd fn search_sector(
  edit hits: List<Hit>,
  target: Body,
  stencil: Stencil,
  first: u32,
  sharp: Brick,
) {
  low = stencil.sector_low(first_cell(first))
  var bricks = sharp & stencil.within_region(low)
  if bricks.count_ones() >= few_bricks { bricks &= near_bricks(target, stencil, low) }

  while bricks != 0 {
    add_hit(edit hits, target, stencil, first, low, bricks.trailing_zeros())
    bricks &= bricks - 1
  }
}

inline fn near_bricks(target: Body, stencil: Stencil, low: [Position; 4]) -> Brick {
  steps = [Int(low[0]) >> 7, Int(low[1]) >> 7, Int(low[2]) >> 7]
  start = whole(steps)
  if not 3.all_below(axis => -8 <= start[axis] and 4 * start[axis] < target.size[axis]) { return 0 }
  stencil.near_filled(steps, target.brick_window(start))
}

inline fn add_hit(
  edit hits: List<Hit>,
  target: Body,
  stencil: Stencil,
  first: u32,
  low: [Position; 4],
  bit: brick.Bit,
) {
  steps = stencil.brick_low(low, bit)
  start = whole(steps)
  if not (-8 <= start[0] < target.size[0]
      and -8 <= start[1] < target.size[1]
      and -8 <= start[2] < target.size[2]) {
    return
  }

  reached = target.cell_window(start)
  cells = stencil.near_filled(steps, reached)
  hits.push(Hit {
    probe: [0; 8],
    target: reached,
    cells,
    key: first | keys_in_sector[bit],
    target_start: [i32(start[0]), i32(start[1]), i32(start[2]), 0],
  })
}

const keys_in_sector = list_keys()

fn list_keys() -> [u32; 64] {
  var keys = [u32(0); 64]
  for bit in 0..64 {
    [x, y, z] = brick.cell_of(bit)
    keys[bit] = key_of(x, y, z)
  }

  keys
}

inline fn key_of(x: Int, y: Int, z: Int) -> u32 { u32(x + (y << 10) + (z << 20)) }

inline fn whole(steps: [Int; 3]) -> [Int; 3] { [steps[0] >> 5, steps[1] >> 5, steps[2] >> 5] }
