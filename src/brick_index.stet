// Two bits for each brick of a grid, by which the search skips it: whether it has any cells, and
// whether it has corners or edges. Which of its cells those are is quicker to work out than to
// fetch from memory.

import ./bounds
import ./brick { Bit, Brick }
import ./classes { is_sharp }
import ./grid { Grid, Side, WindowStart, max_side }
import ./region { Region }
import ./window { Window, inner_brick }

// A brick's position along one axis of a grid.
pub type BrickNumber = Int where 0 <= it < max_bricks

const max_bricks = max_side / 4

type SectorCount = u16 where 1 <= it <= max_bricks / 4

// A sector is 4 by 4 by 4 bricks, so it's to a brick what a brick is to a cell. `filled` has a bit
// for each brick with any cells. `sectors` has a word for each sector, in rows along x, with a bit
// for each brick that has corners or edges. `counts` are the sectors along each axis.
pub type BrickIndex { counts: [SectorCount; 3], sectors: List<Brick>, filled: Grid }
  claim @sectors.size == @counts[0] * @counts[2] * @counts[1]

// Whether every brick's two bits say what its cells are now.
pub spec fn BrickIndex.is_fresh(self, cells: Grid) -> Bool {
  every x in 0..max_bricks, y in 0..max_bricks, z in 0..max_bricks { @is_fresh_at(cells, x, y, z) }
}

pub spec fn BrickIndex.is_fresh_at(self, cells: Grid, x: Int, y: Int, z: Int) -> Bool {
  @marks_filled(x, y, z) == has_cells(cells, x, y, z)
    and @marks_sharp(x, y, z) == has_sharp_cells(cells, x, y, z)
}

pub spec fn has_cells(cells: Grid, x: Int, y: Int, z: Int) -> Bool {
  opaque
  any bit in 0..64 {
    cells.holds(4 * x + (bit & 3), 4 * y + ((bit >> 2) & 3), 4 * z + (bit >> 4))
  }
}

pub spec fn has_sharp_cells(cells: Grid, x: Int, y: Int, z: Int) -> Bool {
  opaque
  any bit in 0..64 {
    is_sharp(cells, 4 * x + (bit & 3), 4 * y + ((bit >> 2) & 3), 4 * z + (bit >> 4))
  }
}

pub spec fn BrickIndex.marks_filled(self, x: Int, y: Int, z: Int) -> Bool { @filled.holds(x, y, z) }

pub spec fn BrickIndex.marks_sharp(self, x: Int, y: Int, z: Int) -> Bool {
  has_bit(@sector_at(x >> 2, y >> 2, z >> 2), (x & 3) + 4 * (y & 3) + 16 * (z & 3))
}

pub spec fn BrickIndex.sector_at(self, x: Int, y: Int, z: Int) -> Brick {
  if has_sector(@counts, x, y, z) { @sectors.get(slot(@counts, x, y, z)) else 0 } else { 0 }
}

spec fn has_sector(counts: [SectorCount; 3], x: Int, y: Int, z: Int) -> Bool {
  0 <= x < counts[0] and 0 <= y < counts[1] and 0 <= z < counts[2]
}

spec fn slot(counts: [SectorCount; 3], x: Int, y: Int, z: Int) -> Int {
  x + counts[0] * (z + counts[2] * y)
}

proof fn slot_is_in_range(counts: [SectorCount; 3], x: Int, y: Int, z: Int) {
  require has_sector(counts, x, y, z)
  claim 0 <= slot(counts, x, y, z) < counts[0] * counts[2] * counts[1]
}

proof fn slot_is_unique(counts: [SectorCount; 3], x: Int, y: Int, z: Int) {
  require has_sector(counts, x, y, z)
  claim every i in 0..counts[0], j in 0..counts[1], k in 0..counts[2] {
    if slot(counts, i, j, k) == slot(counts, x, y, z) { i == x and j == y and k == z }
  }
}

// Whether the index was made for a grid of this size.
pub spec fn BrickIndex.is_sized(self, size: [Int; 3]) -> Bool {
  @counts[0] == (size[0] + 15) >> 4
    and @counts[1] == (size[1] + 15) >> 4
    and @counts[2] == (size[2] + 15) >> 4
    and @filled.is_sized((size[0] + 3) >> 2, (size[1] + 3) >> 2, (size[2] + 3) >> 2)
}

spec fn has_brick(size: [Side; 3], x: Int, y: Int, z: Int) -> Bool {
  0 <= 4 * x < size[0] and 0 <= 4 * y < size[1] and 0 <= 4 * z < size[2]
}

pub fn BrickIndex.new(cells: Grid, size: [Side; 3]) -> BrickIndex {
  proved require cells.fits(size)
  claim result.is_sized(size) and result.is_fresh(cells)

  [width, height, depth] = [size[0].ceil_div(16), size[1].ceil_div(16), size[2].ceil_div(16)]
  var index = BrickIndex {
    counts: [u16(width), u16(height), u16(depth)],
    sectors: List.filled(width * depth * height, Brick(0)),
    filled: cells.blank_quarter(),
  }

  prove every i in 0..max_bricks, j in 0..max_bricks, k in 0..max_bricks {
    if not has_cells(cells, i, j, k) { index.is_fresh_at(cells, i, j, k) }
  } by {
    sharp_cells_are_cells(cells, i, j, k)
  }

  prove every i in 0..max_bricks, j in 0..max_bricks, k in 0..max_bricks {
    if has_cells(cells, i, j, k) { has_brick(size, i, j, k) }
  }

  for z in 0..size[2].ceil_div(4) {
    for x in 0..size[0].ceil_div(4) {
      top = cells.height(x >> 1, z >> 1).ceil_div(4)
      prove every j in top..max_bricks { not has_cells(cells, x, j, z) }

      for y in 0..top {
        invariant every i in 0..max_bricks, j in 0..max_bricks, k in 0..max_bricks {
          if k < z or (k == z and (i < x or (i == x and j < y))) or not has_cells(cells, i, j, k) {
            index.is_fresh_at(cells, i, j, k)
          }
        }

        index.reclassify(cells, size, x, y, z)
      }
    }
  }

  index
}

// A fresh index marks the brick of every cell, and of every corner or edge.
pub proof fn BrickIndex.marks_each_cell(self, cells: Grid, x: Int, y: Int, z: Int) {
  require @is_fresh(cells)
  claim if cells.holds(x, y, z) { @marks_filled(x >> 2, y >> 2, z >> 2) }
  claim if is_sharp(cells, x, y, z) { @marks_sharp(x >> 2, y >> 2, z >> 2) }

  if cells.holds(x, y, z) {
    bit = (x & 3) + 4 * (y & 3) + 16 * (z & 3)
    prove 4 * (x >> 2) + (bit & 3) == x
      and 4 * (y >> 2) + ((bit >> 2) & 3) == y
      and 4 * (z >> 2) + (bit >> 4) == z
    prove @is_fresh_at(cells, x >> 2, y >> 2, z >> 2)
  }
}

proof fn sharp_cells_are_cells(cells: Grid, x: Int, y: Int, z: Int) {
  claim if has_sharp_cells(cells, x, y, z) { has_cells(cells, x, y, z) }
}

// Whether a cell is in a brick, or next to one of its cells.
spec fn is_near(cell: [Int; 3], x: Int, y: Int, z: Int) -> Bool {
  (in_x, in_y, in_z) = (cell[0] >> 2 == x, cell[1] >> 2 == y, cell[2] >> 2 == z)
  (4 * x - 1 <= cell[0] <= 4 * x + 4 and in_y and in_z)
    or (in_x and 4 * y - 1 <= cell[1] <= 4 * y + 4 and in_z)
    or (in_x and in_y and 4 * z - 1 <= cell[2] <= 4 * z + 4)
}

// An edit changes neither bit of a brick that's not near any of its cells.
proof fn far_bricks_stay(
  before: Grid,
  after: Grid,
  edited: [[Int; 3]],
  x: BrickNumber,
  y: BrickNumber,
  z: BrickNumber,
) {
  require every i: Int, j: Int, k: Int {
    edited.has([i, j, k]) or after.holds(i, j, k) == before.holds(i, j, k)
  }

  require every cell in edited { not is_near(cell, x, y, z) }
  claim has_cells(after, x, y, z) == has_cells(before, x, y, z)
  claim has_sharp_cells(after, x, y, z) == has_sharp_cells(before, x, y, z)

  prove every i: Int, j: Int, k: Int {
    if is_near([i, j, k], x, y, z) { after.holds(i, j, k) == before.holds(i, j, k) }
  }

  prove every i in 4 * x..4 * x + 4, j in 4 * y..4 * y + 4, k in 4 * z..4 * z + 4 {
    after.holds(i, j, k) == before.holds(i, j, k)
      and is_sharp(after, i, j, k) == is_sharp(before, i, j, k)
  }
}

// Brings the index up to date with an edit. A cell changes the classes of its six neighbors alone,
// and they're in at most four bricks.
pub inline fn BrickIndex.update(
  edit self,
  before: ProofOnly<Grid>,
  cells: Grid,
  size: [Side; 3],
  edited: [[Int; 3]],
) {
  proved require @is_sized(size), @is_fresh(before), before.fits(size), cells.fits(size)
  proved require every cell in edited {
    0 <= cell[0] < size[0] and 0 <= cell[1] < size[1] and 0 <= cell[2] < size[2]
  }

  proved require every i: Int, j: Int, k: Int {
    edited.has([i, j, k]) or cells.holds(i, j, k) == before.holds(i, j, k)
  }

  claim @is_sized(size) and @is_fresh(cells)

  prove every i in 0..max_bricks, j in 0..max_bricks, k in 0..max_bricks {
    if every cell in edited { not is_near(cell, i, j, k) } { @is_fresh_at(cells, i, j, k) }
  } by {
    far_bricks_stay(before, cells, edited, i, j, k)
  }

  prove every i in 0..max_bricks, j in 0..max_bricks, k in 0..max_bricks {
    if not has_brick(size, i, j, k) { @is_fresh_at(cells, i, j, k) }
  } by {
    prove not has_cells(before, i, j, k) by { unfold has_cells(before, i, j, k) }
    prove not has_cells(cells, i, j, k) by { unfold has_cells(cells, i, j, k) }

    // A brick outside the grid is empty, and so not sharp, both before and after.
    sharp_cells_are_cells(before, i, j, k)
    sharp_cells_are_cells(cells, i, j, k)
  }

  // The cells of a clump share their bricks, so the latest few aren't reclassified again.
  var done = [-1; 8]
  for at, cell in edited {
    invariant every i in 0..max_bricks, j in 0..max_bricks, k in 0..max_bricks {
      @is_fresh_at(cells, i, j, k)
        or (has_brick(size, i, j, k)
          and any later in at..edited.size { is_near(edited[later], i, j, k) })
    }

    @reclassify_near(cells, size, cell, edit done)
  }
}

inline fn BrickIndex.reclassify_near(
  edit self,
  cells: Grid,
  size: [Side; 3],
  cell: [Int; 3],
  edit done: [Int; 8],
) {
  proved require @is_sized(size), cells.fits(size), @are_fresh(cells, done)
  proved require 0 <= cell[0] < size[0] and 0 <= cell[1] < size[1] and 0 <= cell[2] < size[2]
  claim @is_sized(size) and @are_fresh(cells, done)
  claim every i in 0..max_bricks, j in 0..max_bricks, k in 0..max_bricks {
    if (old self).is_fresh_at(cells, i, j, k)
        or (has_brick(size, i, j, k) and is_near(cell, i, j, k)) {
      @is_fresh_at(cells, i, j, k)
    }
  }

  (x, y, z) = (cell[0] >> 2, cell[1] >> 2, cell[2] >> 2)
  @reclassify_once(cells, size, x, y, z, edit done)
  @reclassify_once(cells, size, neighbor_brick(cell[0], size[0]), y, z, edit done)
  @reclassify_once(cells, size, x, neighbor_brick(cell[1], size[1]), z, edit done)
  @reclassify_once(cells, size, x, y, neighbor_brick(cell[2], size[2]), edit done)
}

// On one axis, the brick of a cell's outer neighbor, which is often its own.
inline fn neighbor_brick(cell: Int, side: Side) -> BrickNumber {
  proved require 0 <= cell < side
  claim 4 * result < side
  claim every near in 0..max_bricks {
    if 4 * near < side and 4 * near - 1 <= cell <= 4 * near + 4 {
      near == result or near == cell >> 2
    }
  }

  (cell + (cell & 2) - 1).clamp(0, side - 1) >> 2
}

// Whether the bricks that have these keys are up to date.
spec fn BrickIndex.are_fresh(self, cells: Grid, keys: [Int; 8]) -> Bool {
  every key in keys {
    key < 0
      or @is_fresh_at(
        cells,
        key % max_bricks,
        key / max_bricks % max_bricks,
        key / max_bricks / max_bricks % max_bricks,
      )
  }
}

inline fn BrickIndex.reclassify_once(
  edit self,
  cells: Grid,
  size: [Side; 3],
  x: BrickNumber,
  y: BrickNumber,
  z: BrickNumber,
  edit done: [Int; 8],
) {
  proved require @is_sized(size),
    cells.fits(size),
    @are_fresh(cells, done),
    has_brick(size, x, y, z)
  claim @is_sized(size) and @are_fresh(cells, done) and @is_fresh_at(cells, x, y, z)
  claim @is_as_fresh_as(old self, cells)

  key = x + max_bricks * (y + max_bricks * z)
  if replace(edit done[(x & 1) + 2 * (y & 1) + 4 * (z & 1)], key) != key {
    @reclassify(cells, size, x, y, z)
  }
}

spec fn BrickIndex.is_as_fresh_as(self, before: BrickIndex, cells: Grid) -> Bool {
  every i in 0..max_bricks, j in 0..max_bricks, k in 0..max_bricks {
    if before.is_fresh_at(cells, i, j, k) { @is_fresh_at(cells, i, j, k) }
  }
}

// Brings a brick's two bits up to date.
simd fn BrickIndex.reclassify(
  edit self,
  cells: Grid,
  size: [Side; 3],
  x: BrickNumber,
  y: BrickNumber,
  z: BrickNumber,
) {
  proved require @is_sized(size), cells.fits(size), has_brick(size, x, y, z)
  claim @is_sized(size) and @is_fresh_at(cells, x, y, z) and @is_as_fresh_as(old self, cells)

  around = cells.window(4 * x - 1, 4 * y - 1, 4 * z - 1)
  (filled, sharp) = (inner_brick(around), classes.sharp_in_brick(around))
  prove (filled != 0) == has_cells(cells, x, y, z) by {
    prove every bit in 0..64 {
      has_bit(filled, bit)
        == cells.holds(4 * x + (bit & 3), 4 * y + ((bit >> 2) & 3), 4 * z + (bit >> 4))
    }

    brick.is_empty_without_bits(filled)
  }

  prove (sharp != 0) == has_sharp_cells(cells, x, y, z) by {
    prove every bit in 0..64 {
      has_bit(sharp, bit)
        == is_sharp(cells, 4 * x + (bit & 3), 4 * y + ((bit >> 2) & 3), 4 * z + (bit >> 4))
    }

    brick.is_empty_without_bits(sharp)
    unfold has_sharp_cells(cells, x, y, z)
  }

  @filled.put(x, y, z, filled != 0)
  @mark_sharp(x, y, z, sharp != 0)
}

inline fn BrickIndex.mark_sharp(
  edit self,
  x: BrickNumber,
  y: BrickNumber,
  z: BrickNumber,
  is_marked: Bool,
) {
  proved require has_sector(@counts, x >> 2, y >> 2, z >> 2)
  claim @counts == old @counts and identical(@filled, old @filled)
  claim every i in 0..max_bricks, j in 0..max_bricks, k in 0..max_bricks {
    @marks_sharp(i, j, k)
      == if i == x and j == y and k == z { is_marked } else { (old self).marks_sharp(i, j, k) }
  }

  proof slot_is_in_range(@counts, x >> 2, y >> 2, z >> 2)
  proof slot_is_unique(@counts, x >> 2, y >> 2, z >> 2)
  edit sector = @sectors[@index_of(x >> 2, y >> 2, z >> 2)]
  sector = brick.with_bit(sector, (x & 3) + 4 * (y & 3) + 16 * (z & 3), is_marked)
}

// The bricks of a sector that have corners or edges.
pub inline fn BrickIndex.sharp_bricks(
  self,
  x: BrickNumber,
  y: BrickNumber,
  z: BrickNumber,
) -> Brick {
  proved require has_sector(@counts, x, y, z)
  claim result == @sector_at(x, y, z)

  @sectors[@index_of(x, y, z)]
}

// Which of the 8 by 8 by 8 bricks that begin at one have any cells.
pub inline fn BrickIndex.filled_bricks(
  self,
  x: WindowStart,
  y: WindowStart,
  z: WindowStart,
) -> Window {
  proved require @filled.has_window(x, z)
  claim every i in 0..8, j in 0..8, k in 0..8 {
    window.is_set(result, i, j, k) == @marks_filled(x + i, y + j, z + k)
  }

  @filled.window(x, y, z)
}

// Shrinks a region of bricks to those that have any cells.
pub inline fn BrickIndex.shrink(self, bricks: Region) -> Region? {
  proved require @filled.has_column(bricks.last[0] >> 3, bricks.last[2] >> 3)
  proved require bricks.is_in_order()
  claim bounds.keeps_cells(@filled, bricks, result)

  bounds.shrink(@filled, bricks)
}

// Starts to bring into the cache what any search of a small body reads first.
pub inline fn BrickIndex.prefetch(self) {
  @sectors.prefetch(0)
  @filled.prefetch_first_column()
}

inline fn BrickIndex.index_of(self, x: BrickNumber, y: BrickNumber, z: BrickNumber) -> Int {
  x + Int(@counts[0]) * (z + Int(@counts[2]) * y)
}
