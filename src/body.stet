// A body's cells, and which of its bricks have any cells, or any corners or edges.

import ./bounds
import ./brick { Brick }
import ./brick_index { BrickIndex }
import ./classes { Class }
import ./full_tiles { FullTiles }
import ./grid { Grid, Side, max_side }
import ./region { Region }
import ./scan
import ./span { Block }
import ./window { Offset, Tile, Window }

// A cell's x, y and z. The cell is the cube that reaches from there to one more on each axis.
pub type Cell = [Int; 3]

pub type BodyError = invalid_size([Int; 3]) | cell_outside(Cell)

pub BodyError is Shown {
  fn text(self) -> Text {
    match self {
      :invalid_size([x, y, z]) => "each side has to be 1 to {max_side} cells, not {x} by {y} by {z}"
      :cell_outside([x, y, z]) => "the cell at {x}, {y}, {z} is outside the body's grid"
    }
  }
}

// The index and the full tiles are worked out from the cells, to make the search quick.
pub type Body { pub readonly size: [Int; 3], index: BrickIndex, cells: Grid, full_tiles: FullTiles }
  where is_valid(size)
  claim @cells.fits(@size) and @index.is_sized(@size)

  // After any edit, they're what a full rebuild would give.
  claim @index.is_fresh(@cells)
  claim @full_tiles.is_fresh(@cells, [@size[0], @size[1], @size[2]])

// Makes a body from its cells, in a grid of the given size. The cells can be in any order, and can
// repeat.
pub fn Body.new(size: [Int; 3], cells: [Cell]) -> Body fails BodyError {
  claim terminates
  claim never panics except [grid.start_at]
  claim succeeds == (is_valid(size) and cells.all(cell => is_inside(size, cell)))
  claim if succeeds {
    result.size == size and every cell: Cell { result.has(cell) == cells.has(cell) }
  }

  if not is_valid(size) { fail :invalid_size(size) }
  check_inside(size, cells)
  rebuild(size, Grid.of([size[0], size[1], size[2]], cells))
}

// Makes a body from the cells of a grid for which `is_filled` returns true.
pub simd fn Body.filled_by(size: [Int; 3], is_filled: fn(Cell) -> Bool) -> Body fails BodyError {
  claim succeeds == is_valid(size)
  claim if succeeds {
    result.size == size and every cell: Cell {
      result.has(cell) == (is_inside(size, cell) and is_filled(cell))
    }
  }

  if not is_valid(size) { fail :invalid_size(size) }
  rebuild(size, scan.scan([size[0], size[1], size[2]], is_filled))
}

// Whether a cell is filled. One outside the grid never is.
pub inline fn Body.has(self, cell: Cell) -> Bool {
  claim result == @cells.holds(cell[0], cell[1], cell[2])

  is_inside(@size, cell) and @cells.has(cell[0], cell[1], cell[2])
}

// Returns none for an empty cell.
pub fn Body.class_of(self, cell: Cell) -> Class? {
  claim (result is none) == not @has(cell)
  claim (result is some(:corner | :edge)) == @is_sharp(cell[0], cell[1], cell[2])
  claim if result is some(class) {
    class == [Class.interior, :face, :edge, :corner][@exposed_axes(cell[0], cell[1], cell[2])]
  }

  if not @has(cell) { return none }
  [x, y, z] = cell

  // The cell and its neighbors are put in tiles of their own, at an x and z of 1.
  beside = (@bit([x - 1, y, z]) << 8)
    | (1 << 9)
    | (@bit([x + 1, y, z]) << 10)
    | (@bit([x, y, z - 1]) << 1)
    | (@bit([x, y, z + 1]) << 17)
  classes.classify(@bit([x, y - 1, z]) << 9, beside, @bit([x, y + 1, z]) << 9).at(9)
}

// On how many axes a cell lacks a neighbor.
spec fn Body.exposed_axes(self, x: Int, y: Int, z: Int) -> Int {
  Int(not (@has([x - 1, y, z]) and @has([x + 1, y, z])))
    + Int(not (@has([x, y - 1, z]) and @has([x, y + 1, z])))
    + Int(not (@has([x, y, z - 1]) and @has([x, y, z + 1])))
}

inline fn Body.bit(self, cell: Cell) -> Tile { Tile(@has(cell)) }

// Breaks cells off. Those that are already empty stay so. If any is outside the grid, it fails and
// changes nothing.
pub fn Body.remove(edit self, cells: [Cell]) fails BodyError {
  claim terminates
  claim never panics except [grid.start_at]
  claim succeeds == cells.all(cell => is_inside(@size, cell))
  claim if fails { identical(self, old self) }
  claim @size == old @size
  claim if succeeds {
    every cell: Cell { @has(cell) == ((old self).has(cell) and not cells.has(cell)) }
  }

  check_inside(@size, cells)
  @put(cells, false)
}

// Fills cells. If any is outside the grid, it fails and changes nothing.
pub fn Body.add(edit self, cells: [Cell]) fails BodyError {
  claim terminates
  claim never panics except [grid.start_at]
  claim succeeds == cells.all(cell => is_inside(@size, cell))
  claim if fails { identical(self, old self) }
  claim @size == old @size
  claim if succeeds {
    every cell: Cell { @has(cell) == ((old self).has(cell) or cells.has(cell)) }
  }

  check_inside(@size, cells)
  @put(cells, true)
}

// The bricks of a sector that have corners or edges.
internal inline fn Body.sharp_bricks(self, sector: [Int; 3]) -> Brick {
  proved require every axis in 0..3 { 0 <= 16 * sector[axis] < @size[axis] }
  claim every cell: Cell {
    if @is_sharp(cell[0], cell[1], cell[2])
        and cell[0] >> 4 == sector[0]
        and cell[1] >> 4 == sector[1]
        and cell[2] >> 4 == sector[2] {
      has_bit(result, ((cell[0] >> 2) & 3) + 4 * ((cell[1] >> 2) & 3) + 16 * ((cell[2] >> 2) & 3))
    }
  } by {
    @index.marks_each_cell(@cells, cell[0], cell[1], cell[2])
  }

  @index.sharp_bricks(sector[0], sector[1], sector[2])
}

// No cell is this high from the first x and z to the last. They may be outside the grid.
internal inline fn Body.height_within(
  self,
  first_x: Int,
  last_x: Int,
  first_z: Int,
  last_z: Int,
) -> Int {
  claim every cell: Cell {
    if @has(cell) and first_x <= cell[0] <= last_x and first_z <= cell[2] <= last_z {
      cell[1] < result
    }
  }

  @cells.greatest_height(
    max(first_x, 0) >> 3,
    min(last_x, @size[0] - 1) >> 3,
    max(first_z, 0) >> 3,
    min(last_z, @size[2] - 1) >> 3,
  )
}

internal inline fn Body.whole(self) -> Region {
  Region { first: [0; 3], last: [i32(@size[0] - 1), i32(@size[1] - 1), i32(@size[2] - 1)] }
}

// Shrinks a region toward its cells, as far as a few reads can. A small one shrinks to fit them.
// Returns none if it's found to be empty.
internal fn Body.shrink(self, region: Region) -> Region? {
  proved require region.is_part_of(@whole())
  claim bounds.keeps_cells(@cells, region, result)

  if bounds.tile_count(region) <= few_tiles { return bounds.shrink(@cells, region) }
  rough = try @shrink_by_bricks(region)
  if bounds.tile_count(rough) <= few_tiles { bounds.shrink(@cells, rough) } else { rough }
}

// With more tiles than this, it's quicker to split a region, since half may need no reads at all.
const few_tiles = 256

inline fn Body.shrink_by_bricks(self, region: Region) -> Region? {
  proved require region.is_part_of(@whole())
  claim bounds.keeps_cells(@cells, region, result)

  Region { first, last } = region
  bricks = Region {
    first: [first[0] >> 2, first[1] >> 2, first[2] >> 2],
    last: [last[0] >> 2, last[1] >> 2, last[2] >> 2],
  }

  if bounds.tile_count(bricks) > few_tiles { return region }
  prove every x: Int, y: Int, z: Int {
    if @cells.holds(x, y, z) { @index.marks_filled(x >> 2, y >> 2, z >> 2) }
  } by {
    @index.marks_each_cell(@cells, x, y, z)
  }

  filled = try @index.shrink(bricks)
  var left = region
  for axis in 0..3 {
    left.first[axis] = max(first[axis], 4 * filled.first[axis])
    left.last[axis] = min(last[axis], 4 * filled.last[axis] + 3)
  }

  left
}

// Starts to bring into the cache what any search of a small body reads first.
internal inline fn Body.prefetch_index(self) {
  @index.prefetch()
  @cells.prefetch_columns()
}

internal inline fn Body.prefetch_around(self, region: Region) {
  Region { first: [x, y, z], last } = region
  @cells.prefetch_tiles(
    [min(x, @size[0]) - 4, y - 4, z - 4],
    [min(last[0] + 4, @size[0] - 1), last[1], min(last[2] + 4, @size[2] - 1)],
  )
}

// Which of the 8 by 8 by 8 bricks that begin at one have any cells.
internal inline fn Body.brick_window(self, first: [Int; 3]) -> Window {
  proved require every n in first { n >= -8 },
    @has_window([max(4 * first[0], 0), max(4 * first[1], 0), max(4 * first[2], 0)])
  claim every cell: Cell {
    (x, y, z) = ((cell[0] >> 2) - first[0], (cell[1] >> 2) - first[1], (cell[2] >> 2) - first[2])
    if @has(cell) and 0 <= x < 8 and 0 <= y < 8 and 0 <= z < 8 { window.is_set(result, x, y, z) }
  } by {
    @index.marks_each_cell(@cells, cell[0], cell[1], cell[2])
  }

  @index.filled_bricks(first[0], first[1], first[2])
}

internal inline fn Body.cell_window(self, first: Cell) -> Window {
  proved require @has_window(first)
  claim @shows(result, first[0], first[1], first[2])

  @cells.window(first[0], first[1], first[2])
}

internal spec fn Body.has_window(self, first: Cell) -> Bool {
  -8 <= first[0] < @size[0] and -8 <= first[1] < @size[1] and -8 <= first[2] < @size[2]
}

// Whether a window has exactly the body's cells from x, y and z on.
internal spec fn Body.shows(self, seen: Window, x: Int, y: Int, z: Int) -> Bool {
  @cells.is_seen_in(seen, x, y, z)
}

// The window around the brick that begins at a cell, and that brick's corners and edges.
internal inline fn Body.fetch_brick(self, first: Cell) -> (Window, Brick) {
  proved require is_inside(@size, first)
  claim @shows(result.0, first[0] - 1, first[1] - 1, first[2] - 1)
  claim every bit in 0..64 {
    has_bit(result.1, bit)
      == @is_sharp(first[0] + (bit & 3), first[1] + ((bit >> 2) & 3), first[2] + (bit >> 4))
  }

  around = @cell_window([first[0] - 1, first[1] - 1, first[2] - 1])
  (around, classes.sharp_in_brick(around))
}

internal spec fn Body.is_sharp(self, x: Int, y: Int, z: Int) -> Bool {
  classes.is_sharp(@cells, x, y, z)
}

// The block that reaches as far as the unbroken rows of cells through a filled cell do.
internal simd fn Body.span(self, cell: Cell) -> Block {
  proved require @has(cell)
  claim every axis in 0..3 {
    span.is_run(
      @cells,
      [cell[0], cell[1], cell[2]],
      axis,
      result.low[axis],
      result.low[axis] + result.size[axis],
    )
  }

  span.span(@cells, @full_tiles, @sides(), [cell[0], cell[1], cell[2]])
}

// Whether a filled cell's span is all filled, as far as `radius` cells from it on each axis.
internal simd fn Body.is_span_solid_near(self, cell: Cell, radius: Radius) -> Bool {
  proved require @has(cell)

  Block { low, size } = @span(cell)
  start = [cell[0] - max_radius, cell[1] - max_radius, cell[2] - max_radius]
  var first = [Offset(0); 3], last = [Offset(0); 3]
  for axis in 0..3 {
    first[axis] = max(cell[axis] - radius, low[axis]) - start[axis]
    last[axis] = min(cell[axis] + radius, Int(low[axis]) + size[axis] - 1) - start[axis]
  }

  window.is_solid(@cell_window(start), first, last)
}

// The cells within this many of one fit in a window.
internal const max_radius = 3

internal type Radius = Int where 0 <= it <= max_radius

inline fn Body.sides(self) -> [Side; 3] { [@size[0], @size[1], @size[2]] }

simd fn Body.put(edit self, cells: [Cell], is_filled: Bool) {
  proved require every cell in cells { is_inside(@size, cell) }
  claim @size == old @size
  claim every x: Int, y: Int, z: Int {
    @cells.holds(x, y, z)
      == if cells.has([x, y, z]) { is_filled } else { (old @cells).holds(x, y, z) }
  }

  sides = @sides()
  before: ProofOnly<Grid> = proof_only(@cells)
  for at, [x, y, z] in cells {
    invariant @cells.is_shaped_like(old @cells) and @full_tiles.is_fresh(@cells, sides)
    invariant every i: Int, j: Int, k: Int {
      @cells.holds(i, j, k)
        == if cells[..at].has([i, j, k]) { is_filled } else { (old @cells).holds(i, j, k) }
    }

    @cells.put(x, y, z, is_filled)
    @full_tiles.update(@cells, sides, x >> 3, y, z >> 3)
  }

  @index.update(before, @cells, sides, cells)
}

fn rebuild(size: [Int; 3], take cells: Grid) -> Body {
  proved require is_valid(size) and cells.fits(size)
  claim result.size == size and identical(result.cells, cells)

  sides: [Side; 3] = [size[0], size[1], size[2]]
  (index, full_tiles) = (BrickIndex.new(cells, sides), FullTiles.new(cells, sides))
  Body { size, index, cells, full_tiles }
}

inline fn is_valid(size: [Int; 3]) -> Bool {
  1 <= size[0] <= max_side and 1 <= size[1] <= max_side and 1 <= size[2] <= max_side
}

fn check_inside(size: [Int; 3], cells: [Cell]) fails BodyError {
  for cell in cells {
    if not is_inside(size, cell) { fail :cell_outside(cell) }
  }
}

inline fn is_inside(size: [Int; 3], cell: Cell) -> Bool {
  0 <= cell[0] < size[0] and 0 <= cell[1] < size[1] and 0 <= cell[2] < size[2]
}
