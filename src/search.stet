// Chooses which of a body's cells to test against another body. A sector's 64 bricks are ruled out
// together, and then the 64 cells of each brick that's left.
//
// The body whose cells are tested is the probe, and the other is the target.

import ./body { Body, Cell }
import ./brick { Axis, Bit, Brick, cube_of }
import ./fixed { fine_one, one }
import ./grid { Coordinate }
import ./pair { Pair, Role }
import ./region { Region }
import ./shared_space { Extent, SharedRegions }
import ./stencil { Position, Stencil, brick_has_cell }
import ./transform { Transform, Transforms }
import ./window { Window }

// A body that's wider than this is only as high as its part that's under the other body.
const wide = 64

// Most pairs have no more prospects than this.
const usual_prospects = 12

// Fewer bricks than this are quicker to test a cell at a time than to rule out first.
const few_bricks = 6

// Once this many bricks have been stored, they're judged before the next row of sectors is
// searched.
const max_unjudged = 256

pub type Start = i32 where -8 <= it < grid.max_side

// A brick of the probe that's worth testing, and those of its corners and edges that come near the
// target's cells. `probe` is the window in which the brick begins at 1, 1, 1, and `target` has all
// that the brick can reach. `key` is the brick's x, y and z in 10 bits each.
pub data Prospect {
  probe: Window,
  target: Window,
  cells: Brick,
  key: u32,
  target_start: [Start; 4],
}

// Whether a prospect's target window is right, and has all that its brick's cells can reach.
pub spec fn Prospect.is_placed(self, probe: Body, target: Body, transform: Transform) -> Bool {
  opaque
  first = first_cell(@key)
  probe.has_window(first)
    and target.has_window([@target_start[0], @target_start[1], @target_start[2]])
    and target.shows(@target, @target_start[0], @target_start[1], @target_start[2])
    and every bit: Bit, axis: Axis, layer: Int {
      if transform.reaches_layer(cube_of(first, 1, bit), 1, axis, layer) {
        0 <= layer - @target_start[axis] < 8
      }
    }
}

// Whether its probe window is right too, and all of its cells are corners or edges.
pub spec fn Prospect.is_judged(self, probe: Body, target: Body, transform: Transform) -> Bool {
  first = first_cell(@key)
  @is_placed(probe, target, transform)
    and probe.shows(@probe, first[0] - 1, first[1] - 1, first[2] - 1)
    and every bit: Bit {
      if has_bit(@cells, bit) { is_sharp(probe, cube_of(first, 1, bit)) }
    }
}

spec fn is_sharp(body: Body, cell: Cell) -> Bool { body.is_sharp(cell[0], cell[1], cell[2]) }

// Whether a cell of the probe comes within the leeway of a filled cell in the target's region.
pub spec fn is_near(target: Body, transform: Transform, region: Region, cell: Cell) -> Bool {
  opaque
  any other: Cell {
    region.has(other) and target.has(other) and transform.reaches(cell, 1, other)
  }
}

// Whether one of the prospects from `start` on has a cell.
pub spec fn is_prospect(prospects: [Prospect], start: Int, cell: Cell) -> Bool {
  any i in 0..prospects.size { i >= start and prospects[i].has(cell) }
}

spec fn Prospect.has(self, cell: Cell) -> Bool {
  is_in_block(cell, first_cell(@key), 4) and has_bit(@cells, bit_in_block(cell, 0))
}

spec fn is_in_block(cell: Cell, first: Cell, side: Int) -> Bool {
  0 <= cell[0] - first[0] < side
    and 0 <= cell[1] - first[1] < side
    and 0 <= cell[2] - first[2] < side
}

// A cell's bit in its brick, or with a shift of 2, its brick's bit in their sector.
spec fn bit_in_block(cell: Cell, shift: Int) -> Bit {
  require shift == 0 or shift == 2

  if shift == 0 {
    (cell[0] & 3) + 4 * (cell[1] & 3) + 16 * (cell[2] & 3)
  } else {
    ((cell[0] >> 2) & 3) + 4 * ((cell[1] >> 2) & 3) + 16 * ((cell[2] >> 2) & 3)
  }
}

pub inline fn first_cell(key: u32) -> Cell {
  [4 * (key & 1023), 4 * ((key >> 10) & 1023), 4 * ((key >> 20) & 1023)]
}

// The prospects of both bodies of a pair. The first `of_second` have the second body as the probe.
pub data Prospects { all: List<Prospect> = [], of_second: Size = 0 }

pub spec fn Prospects.are_of(self, pair: Pair) -> Bool {
  @of_second <= @all.size
    and are_judged(@all[..@of_second], pair, 0)
    and are_judged(@all[@of_second..], pair, 1)
}

pub spec fn are_judged(prospects: [Prospect], pair: Pair, target: Role) -> Bool {
  every prospect in prospects {
    prospect.is_judged(pair.body(1 - target), pair.body(target), pair.seen_from(target))
  }
}

// Searches the space that two bodies share, with each of them as the probe.
pub inline fn find_prospects(pair: Pair) -> Prospects {
  claim result.are_of(pair)

  (first, second) = (pair.first, pair.second)
  SharedRegions { in_first, in_second } = find_shared_regions(first, second, pair.transforms)
    else return Prospects {}
  first.prefetch_around(in_first)
  second.prefetch_around(in_second)
  var all = List<Prospect>()
  all.reserve_exact(usual_prospects)
  add_prospects(edit all, second, first, pair.transforms.second_in_first, in_second, in_first)
  of_second = all.size
  add_prospects(edit all, first, second, pair.transforms.first_in_second, in_first, in_second)
  Prospects { all, of_second }
}

// The part of each body's grid in which they may touch, if there is any.
simd fn find_shared_regions(first: Body, second: Body, transforms: Transforms) -> SharedRegions? {
  shared_space.find(
    extent_under(first, second, transforms.second_in_first),
    extent_under(second, first, transforms.first_in_second),
    transforms,
  )
}

inline fn extent_under(body: Body, other: Body, transform: Transform) -> Extent {
  claim result[0] == body.size[0] and result[2] == body.size[2]
  claim every cell: Cell, near: Cell {
    if body.has(cell) and other.has(near) and transform.reaches(near, 1, cell) {
      cell[1] < result[1]
    }
  }

  [width, height, depth] = body.size
  if min(width, depth) <= wide { return [width, height, depth] }
  (x, z) = (cells_reached(other, transform, 0), cells_reached(other, transform, 2))
  [width, body.height_within(x.0, x.1, z.0, z.1), depth]
}

// The first and last cells that a body's grid reaches on an axis of the other's, and one more each
// way.
inline fn cells_reached(body: Body, transform: Transform, axis: Axis) -> (Int, Int) {
  claim every cell: Cell, layer: Int {
    if body.has(cell) and transform.reaches_layer(cell, 1, axis, layer) {
      result.0 <= layer <= result.1
    }
  } by {
    // Each of the cell's coordinates adds no more than the grid's side does.
    cell_is_in_grid(cell[0], body.size[0], transform.axes[0][axis])
    cell_is_in_grid(cell[1], body.size[1], transform.axes[1][axis])
    cell_is_in_grid(cell[2], body.size[2], transform.axes[2][axis])
  }

  var low = 0, high = 0
  for own in 0..3 {
    reach = body.size[own] * transform.axes[own][axis]
    (low, high) = (low + min(reach, 0), high + max(reach, 0))
  }

  origin = Int(transform.origin[axis]) * (fine_one / one)
  (((origin + low) >> 30) - 1, ((origin + high) >> 30) + 1)
}

proof fn cell_is_in_grid(cell: Int, side: Int, slope: Int) {
  require 0 <= cell < side
  claim min(side * slope, 0) <= cell * slope + min(slope, 0)
  claim cell * slope + max(slope, 0) <= max(side * slope, 0)
}

// Adds the bricks that may touch, in order of z, y and x. The transform is the probe's.
//
// Whether a brick is kept is hard to predict, and depends on tiles that may not be in the cache. So
// many are stored before any is judged, and the processor can fetch the tiles of several at once.
simd fn add_prospects(
  edit prospects: List<Prospect>,
  probe: Body,
  target: Body,
  transform: Transform,
  in_probe: Region,
  in_target: Region,
) {
  claim prospects.size >= old prospects.size
    and every i in 0..old prospects.size { identical(prospects[i], (old prospects)[i]) }
  claim every i in old prospects.size..prospects.size {
    prospects[i].is_judged(probe, target, transform)
  }

  // No corner or edge in the probe's region is skipped, if it's near a cell in the target's.
  claim every cell: Cell {
    if in_probe.has(cell)
        and is_sharp(probe, cell)
        and is_near(target, transform, in_target, cell) {
      is_prospect(prospects, old prospects.size, cell)
    }
  }

  first = [Int(in_probe.first[0]) >> 2, Int(in_probe.first[1]) >> 2, Int(in_probe.first[2]) >> 2]
  last = [
    last_brick(probe, in_probe, 0),
    last_brick(probe, in_probe, 1),
    last_brick(probe, in_probe, 2),
  ]
  if (first[0] > last[0]) | (first[1] > last[1]) | (first[2] > last[2]) { return }

  stencil = Stencil.new(transform, in_target)
  start = prospects.size
  var judged = start
  for z in first[2] >> 2..(last[2] >> 2) + 1 {
    invariant start <= judged <= prospects.size
      and every i in 0..start { identical(prospects[i], (old prospects)[i]) }
    invariant every i in start..judged { prospects[i].is_judged(probe, target, transform) }
    invariant every i in judged..prospects.size { prospects[i].is_placed(probe, target, transform) }
    invariant every cell: Cell {
      if is_wanted(probe, target, stencil, in_probe, cell) and cell[2] >> 4 < z {
        is_prospect(prospects, start, cell)
      }
    }

    for y in first[1] >> 2..(last[1] >> 2) + 1 {
      invariant start <= judged <= prospects.size
        and every i in 0..start { identical(prospects[i], (old prospects)[i]) }
      invariant every i in start..judged { prospects[i].is_judged(probe, target, transform) }
      invariant every i in judged..prospects.size {
        prospects[i].is_placed(probe, target, transform)
      }

      invariant every cell: Cell {
        if is_wanted(probe, target, stencil, in_probe, cell)
            and (cell[2] >> 4 < z or (cell[2] >> 4 == z and cell[1] >> 4 < y)) {
          is_prospect(prospects, start, cell)
        }
      }

      search_row(edit prospects, probe, target, stencil, in_probe, y, z)
      if prospects.size - judged >= max_unjudged {
        keep_sharp(edit prospects, judged, probe, proof_only(target), proof_only(transform))
        judged = prospects.size
      }
    }
  }

  keep_sharp(edit prospects, judged, probe, proof_only(target), proof_only(transform))
  put_in_order(edit prospects, start)
}

inline fn put_in_order(edit prospects: [Prospect], start: Size) {
  proved require start <= prospects.size
  claim every i in 0..start { identical(prospects[i], (old prospects)[i]) }
  claim every i in start..prospects.size {
    any j in start..prospects.size { identical(prospects[i], (old prospects)[j]) }
  }

  claim every i in start..prospects.size {
    any j in start..prospects.size { identical(prospects[j], (old prospects)[i]) }
  }

  if not prospects[start..].is_sorted_by(prospect => prospect.key) {
    prospects[start..].sort_by_int(prospect => prospect.key)
  }
}

spec fn is_wanted(
  probe: Body,
  target: Body,
  stencil: Stencil,
  in_probe: Region,
  cell: Cell,
) -> Bool {
  in_probe.has(cell)
    and is_sharp(probe, cell)
    and is_near(target, stencil.transform, stencil.region, cell)
}

// Whether some prospects were added to a list, which are placed but not yet judged.
spec fn has_grown(
  prospects: [Prospect],
  before: [Prospect],
  probe: Body,
  target: Body,
  transform: Transform,
) -> Bool {
  prospects.size >= before.size
    and (every i in 0..before.size { identical(prospects[i], before[i]) })
    and every i in before.size..prospects.size { prospects[i].is_placed(probe, target, transform) }
}

// Adds the prospects in one row of sectors along x.
inline fn search_row(
  edit prospects: List<Prospect>,
  probe: Body,
  target: Body,
  stencil: Stencil,
  in_probe: Region,
  y: Sector,
  z: Sector,
) {
  proved require in_probe.first[1] >> 4 <= y <= last_brick(probe, in_probe, 1) >> 2,
    in_probe.first[2] >> 4 <= z <= last_brick(probe, in_probe, 2) >> 2
  claim has_grown(prospects, old prospects, probe, target, stencil.transform)
  claim every cell: Cell {
    if is_wanted(probe, target, stencil, in_probe, cell)
        and cell[2] >> 4 == z
        and cell[1] >> 4 == y {
      is_prospect(prospects, old prospects.size, cell)
    }
  }

  in_row = layers_in(probe, in_probe, 2, z) & layers_in(probe, in_probe, 1, y)
  prove every bit in 0..64 {
    has_bit(in_row, bit)
      == (is_in_layers(probe, in_probe, 1, 4 * y + ((bit >> 2) & 3))
        and is_in_layers(probe, in_probe, 2, 4 * z + (bit >> 4)))
  }

  for x in Int(in_probe.first[0]) >> 4..(last_brick(probe, in_probe, 0) >> 2) + 1 {
    invariant every cell: Cell {
      if is_wanted(probe, target, stencil, in_probe, cell)
          and cell[2] >> 4 == z
          and cell[1] >> 4 == y
          and cell[0] >> 4 < x {
        is_prospect(prospects, old prospects.size, cell)
      }
    }

    (marked, in_region) = (probe.sharp_bricks([x, y, z]), layers_in(probe, in_probe, 0, x))
    sharp = marked & in_row & in_region
    prove every bit in 0..64 {
      has_bit(sharp, bit)
        == (has_bit(marked, bit) and has_bit(in_row, bit) and has_bit(in_region, bit))
    }

    prove every cell: Cell {
      if is_wanted(probe, target, stencil, in_probe, cell)
          and is_in_block(cell, [16 * x, 16 * y, 16 * z], 16) {
        has_bit(sharp, bit_in_block(cell, 2))
      }
    } by {
      bit = bit_in_block(cell, 2)
      prove cell[0] >> 2 == 4 * x + (bit & 3)
        and cell[1] >> 2 == 4 * y + ((bit >> 2) & 3)
        and cell[2] >> 2 == 4 * z + (bit >> 4)
      prove probe.has(cell)
      prove has_bit(in_row, bit)
    }

    if sharp == 0 { continue }
    search_sector(edit prospects, proof_only(probe), target, stencil, [x, y, z], sharp)
  }
}

type Sector = Int where 0 <= it < grid.max_side / 16

// Narrows the prospects from `start` on to their corners and edges, and drops those that have none.
simd fn keep_sharp(
  edit prospects: List<Prospect>,
  start: Size,
  probe: Body,
  other: ProofOnly<Body>,
  transform: ProofOnly<Transform>,
) {
  proved require start <= prospects.size,
    every i in start..prospects.size { prospects[i].is_placed(probe, other, transform) }
  claim start <= prospects.size
    and every i in 0..start { identical(prospects[i], (old prospects)[i]) }
  claim every i in start..prospects.size { prospects[i].is_judged(probe, other, transform) }
  claim every cell: Cell {
    if is_prospect(old prospects, start, cell) and is_sharp(probe, cell) {
      is_prospect(prospects, start, cell)
    }
  }

  var end = start
  for i in start..prospects.size {
    invariant start <= end <= i and prospects.size == old prospects.size
    invariant every j in 0..prospects.size {
      if j < start or j >= i { identical(prospects[j], (old prospects)[j]) }
    }

    invariant every j in start..i, cell: Cell {
      if (old prospects)[j].has(cell) and is_sharp(probe, cell) {
        any k in start..end { prospects[k].has(cell) }
      }
    }

    if prospects[i].cells == 0 { continue }
    prospect = judged(prospects[i], probe, other, transform)
    prospects[end] = prospect
    end += Int(prospect.cells != 0)
  }

  prospects.truncate(end)
}

inline fn judged(
  prospect: Prospect,
  probe: Body,
  target: ProofOnly<Body>,
  transform: ProofOnly<Transform>,
) -> Prospect {
  proved require prospect.is_placed(probe, target, transform)
  claim result.is_judged(probe, target, transform)
  claim every cell: Cell {
    if prospect.has(cell) and is_sharp(probe, cell) { result.has(cell) and result.cells != 0 }
  }

  proof unfold prospect.is_placed(probe, target, transform)
  (around, in_brick) = probe.fetch_brick(first_cell(prospect.key))
  narrowed = Prospect { ..prospect, probe: around, cells: prospect.cells & in_brick }
  prove every bit in 0..64 {
    has_bit(narrowed.cells, bit) == (has_bit(prospect.cells, bit) and has_bit(in_brick, bit))
  }

  narrowed
}

inline fn last_brick(body: Body, region: Region, axis: Axis) -> Int {
  min(Int(region.last[axis]), body.size[axis] - 1) >> 2
}

spec fn is_in_layers(body: Body, region: Region, axis: Axis, layer: Int) -> Bool {
  region.first[axis] >> 2 <= layer <= last_brick(body, region, axis)
}

// The bricks of a sector that are in a region, as far as one axis says.
inline fn layers_in(body: Body, region: Region, axis: Axis, sector: Sector) -> Brick {
  proved require region.first[axis] >> 4 <= sector <= last_brick(body, region, axis) >> 2
  claim every bit in 0..64 {
    has_bit(result, bit) == is_in_layers(body, region, axis, 4 * sector + ((bit >> (2 * axis)) & 3))
  }

  (first, last) = (Int(region.first[axis]) >> 2, last_brick(body, region, axis))
  brick.layers(axis, max(first - 4 * sector, 0), min(last - 4 * sector, 3))
}

// Adds the prospects among some bricks of a sector.
simd fn search_sector(
  edit prospects: List<Prospect>,
  probe: ProofOnly<Body>,
  target: Body,
  stencil: Stencil,
  sector: [Sector; 3],
  sharp: Brick,
) {
  spec corner = [16 * sector[0], 16 * sector[1], 16 * sector[2]]
  proved require every bit: Bit {
    if has_bit(sharp, bit) { probe.has_window(cube_of(corner, 4, bit)) }
  }

  claim has_grown(prospects, old prospects, probe, target, stencil.transform)
  claim every cell: Cell {
    if is_in_block(cell, corner, 16)
        and has_bit(sharp, bit_in_block(cell, 2))
        and is_near(target, stencil.transform, stencil.region, cell) {
      is_prospect(prospects, old prospects.size, cell)
    }
  }

  first: [Coordinate; 3] = [16 * sector[0], 16 * sector[1], 16 * sector[2]]
  low = stencil.sector_low(first)
  var bricks = near_bricks(target, stencil, first, low, sharp)
  while bricks != 0 {
    invariant every bit in 0..64 {
      if has_bit(bricks, bit) { has_bit(sharp, bit) }
    }

    invariant every cell: Cell {
      if is_in_block(cell, corner, 16)
          and has_bit(sharp, bit_in_block(cell, 2))
          and is_near(target, stencil.transform, stencil.region, cell) {
        has_bit(bricks, bit_in_block(cell, 2)) or is_prospect(prospects, old prospects.size, cell)
      }
    }

    add_prospect(edit prospects, probe, target, stencil, first, low, brick.take_first(edit bricks))
  }
}

// Those of some bricks of a sector that may be near the target's cells.
inline fn near_bricks(
  target: Body,
  stencil: Stencil,
  first: [Coordinate; 3],
  low: [Position; 4],
  sharp: Brick,
) -> Brick {
  proved require stencil.is_sector_low(low, first),
    first[0] % 16 == 0,
    first[1] % 16 == 0,
    first[2] % 16 == 0
  claim every bit in 0..64 {
    if has_bit(result, bit) { has_bit(sharp, bit) }
  }

  claim every cell: Cell {
    if is_in_block(cell, first, 16)
        and has_bit(sharp, bit_in_block(cell, 2))
        and is_near(target, stencil.transform, stencil.region, cell) {
      has_bit(result, bit_in_block(cell, 2))
    }
  }

  prove every cell: Cell, other: Cell {
    if is_in_block(cell, first, 16) and stencil.transform.reaches(cell, 1, other) {
      stencil.transform.reaches(cube_of(first, 4, bit_in_block(cell, 2)), 4, other)
    }
  } by {
    prove cell == cube_of(cube_of(first, 4, bit_in_block(cell, 2)), 1, bit_in_block(cell, 0))
    brick_has_cell(
      stencil.transform,
      cube_of(first, 4, bit_in_block(cell, 2)),
      bit_in_block(cell, 0),
      other,
    )
  }

  in_region = stencil.within_region(low, proof_only(first))
  bricks = sharp & in_region
  prove every cell: Cell {
    if is_in_block(cell, first, 16) and is_near(target, stencil.transform, stencil.region, cell) {
      has_bit(in_region, bit_in_block(cell, 2))
    }
  } by {
    unfold is_near(target, stencil.transform, stencil.region, cell)
  }

  if bricks.count_ones() < few_bricks { return bricks }
  bricks & near_filled_bricks(target, stencil, first, low)
}

inline fn near_filled_bricks(
  target: Body,
  stencil: Stencil,
  first: [Coordinate; 3],
  low: [Position; 4],
) -> Brick {
  proved require stencil.is_sector_low(low, first)
  claim every bit: Bit, other: Cell {
    if target.has(other) and stencil.transform.reaches(cube_of(first, 4, bit), 4, other) {
      has_bit(result, bit)
    }
  }

  steps = stencil.coarse_low(low, proof_only(first))
  start = whole(steps)
  prove every bit: Bit, other: Cell {
    if stencil.transform.reaches(cube_of(first, 4, bit), 4, other) {
      every axis in 0..3 {
        stencil.spans(steps, bit, axis, other[axis] >> 2)
          and 0 <= (other[axis] >> 2) - start[axis] < 8
      }
    }
  } by {
    stencil.box_has_cube(steps, first, 4, bit, 0, other[0])
    stencil.box_has_cube(steps, first, 4, bit, 1, other[1])
    stencil.box_has_cube(steps, first, 4, bit, 2, other[2])
  }

  if not 3.all_below(axis => -8 <= start[axis] and 4 * start[axis] < target.size[axis]) { return 0 }
  stencil.near_filled(steps, target.brick_window(start))
}

inline fn add_prospect(
  edit prospects: List<Prospect>,
  probe: ProofOnly<Body>,
  target: Body,
  stencil: Stencil,
  sector: [Coordinate; 3],
  low: [Position; 4],
  bit: Bit,
) {
  spec first = cube_of(sector, 4, bit)
  proved require stencil.is_sector_low(low, sector),
    probe.has_window(first),
    sector[0] % 16 == 0,
    sector[1] % 16 == 0,
    sector[2] % 16 == 0
  claim has_grown(prospects, old prospects, probe, target, stencil.transform)
  claim every cell: Cell {
    if is_in_block(cell, first, 4) and is_near(target, stencil.transform, stencil.region, cell) {
      is_prospect(prospects, old prospects.size, cell)
    }
  }

  steps = stencil.brick_low(low, proof_only(sector), bit)
  start = whole(steps)
  prove every k: Bit, axis: Axis, layer: Int {
    if stencil.transform.reaches_layer(cube_of(first, 1, k), 1, axis, layer) {
      stencil.spans(steps, k, axis, layer) and 0 <= layer - start[axis] < 8
    }
  } by {
    stencil.box_has_cube(steps, first, 1, k, axis, layer)
  }

  prove every cell: Cell, other: Cell {
    if is_in_block(cell, first, 4) and stencil.transform.reaches(cell, 1, other) {
      every axis in 0..3 {
        stencil.spans(steps, bit_in_block(cell, 0), axis, other[axis])
          and 0 <= other[axis] - start[axis] < 8
      }
    }
  } by {
    prove cell == cube_of(first, 1, bit_in_block(cell, 0))
  }

  if not (-8 <= start[0] < target.size[0]
      and -8 <= start[1] < target.size[1]
      and -8 <= start[2] < target.size[2]) {
    return
  }

  reached = target.cell_window(start)
  prospect = Prospect {
    probe: [0; 8],
    target: reached,
    cells: stencil.near_filled(steps, reached),
    key: key_of(sector[0] >> 2, sector[1] >> 2, sector[2] >> 2) + keys_in_sector[bit],
    target_start: [i32(start[0]), i32(start[1]), i32(start[2]), 0],
  }

  prove keys_in_sector[bit] == (bit & 3) + (((bit >> 2) & 3) << 10) + ((bit >> 4) << 20)

  prove first_cell(prospect.key) == first

  prove every cell: Cell, other: Cell {
    if is_in_block(cell, first, 4)
        and target.has(other)
        and stencil.transform.reaches(cell, 1, other) {
      prospect.has(cell)
    }
  } by {
    prove window.is_set(reached, other[0] - start[0], other[1] - start[1], other[2] - start[2])
  }

  prospects.push(prospect)
}

const keys_in_sector = list_keys()

fn list_keys() -> [u32; 64] {
  var keys = [u32(0); 64]
  for bit in 0..64 {
    [x, y, z] = brick.cell_of(bit)
    keys[bit] = key_of(x, y, z)
  }

  keys
}

inline fn key_of(x: Int, y: Int, z: Int) -> u32 { u32(x + (y << 10) + (z << 20)) }

inline fn whole(steps: [Int; 3]) -> [Int; 3] { [steps[0] >> 5, steps[1] >> 5, steps[2] >> 5] }
