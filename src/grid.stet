// A bit for each cell of a grid, packed so that any window can be read with four vector loads.
//
// The tiles are stacked in columns along y. A column is only as high as its cells have needed, so
// the air above a piece of ground takes no memory.

import masks
import ./window { Tile, Window, slide }

// The contact search multiplies distances across two bodies by a rotation's 30 fractional bits, and
// this limit keeps those products within 64 bits.
pub const max_side = 4096

pub type Side = Int where 1 <= it <= max_side
pub type Coordinate = Int where 0 <= it < max_side

// A window can begin before the grid does.
pub type WindowStart = Int where -8 <= it < max_side

// A column's position along x or z. The first and last are in the border.
pub type ColumnNumber = Int where -1 <= it <= max_side / 8

// Each column has an empty tile on top, which stands for all the air above it.
data Column { start: u32 = lead_in, height: u32 = 0 }

// The list of tiles has this many more at its ends, so that a load can overhang any column.
const lead_in = 8
const lead_out = 7

// The columns are in rows along x, inside a border of empty ones. The one that ends a row also
// begins the next.
pub type Grid { row_length: u16, max_height: u16, columns: List<Column>, tiles: List<Tile> }

// Makes a grid a row of columns at a time. `fill` is given the row's number along z, and its empty
// tiles, which are in order of x and then y.
pub inline fn Grid.by_rows(size: [Side; 3], fill: fn(Int, edit [Tile])) -> Grid {
  var grid = Grid.without_tiles(size)

  // Room that's never used takes no memory, while a list that grows leaves holes behind it.
  most = size[0].ceil_div(8) * size[2].ceil_div(8) * (size[1] + 1) + lead_in + 1 + lead_out
  grid.tiles.reserve_exact(min(most, 1 << 20))
  grid.tiles.grow_by(lead_in + 1, 0)
  var row = List.filled(size[0].ceil_div(8) * size[1], Tile(0))
  for z in 0..size[2].ceil_div(8) {
    fill(z, edit row)
    grid.add_row(z, row)
    row.fill(0)
  }

  grid.tiles.grow_by(lead_out, 0)
  grid.tiles.shrink_to_fit()
  grid
}

// Makes a grid from a list of its filled cells, which have to be inside it.
pub fn Grid.of(size: [Side; 3], cells: [[Int; 3]]) -> Grid {
  var grid = Grid.without_tiles(size)
  for [x, y, z] in cells { grid.plan_height(x >> 3, z >> 3, y + 1) }
  grid.lay_out_tiles()
  for [x, y, z] in cells { grid.put(x, y, z, true) }
  grid
}

// An empty grid that's a quarter as long on each side, and has room wherever this one does.
pub fn Grid.blank_quarter(self) -> Grid {
  (width, depth) = (@row_length - 1, @columns.size / @row_length - 2)
  var grid = Grid.without_tiles([2 * width, Int(@max_height).ceil_div(4), 2 * depth])
  for z in 0..depth {
    for x in 0..width { grid.plan_height(x >> 2, z >> 2, @height(x, z).ceil_div(4)) }
  }

  grid.lay_out_tiles()
  grid
}

inline fn Grid.plan_height(edit self, x: ColumnNumber, z: ColumnNumber, needed: Int) {
  edit column = @columns[@index_of(x, z)]
  column.height = max(column.height, u32(needed))
}

fn Grid.lay_out_tiles(edit self) {
  var end: u32 = lead_in + 1
  for edit column in @columns {
    if column.height > 0 { (column.start, end) = (end, end + column.height + 1) }
  }

  @tiles = List.filled(end + lead_out, Tile(0))
}

fn Grid.without_tiles(size: [Side; 3]) -> Grid {
  row_length = u16(size[0].ceil_div(8) + 1)
  Grid {
    row_length,
    max_height: u16(size[1]),
    columns: List.filled(row_length * (size[2].ceil_div(8) + 2) + 1, Column {}),
    tiles: [],
  }
}

fn Grid.add_row(edit self, z: ColumnNumber, row: [Tile]) {
  for x in 0..@row_length - 1 {
    column = row.chunk(x, @max_height)
    top = column.find_last_where(tile => tile != 0) else continue
    @columns[@index_of(x, z)] = Column { start: u32(@tiles.size), height: u32(top + 1) }
    @tiles.extend(column[..top + 1])
    @tiles.push(0)
  }
}

pub inline fn Grid.has(self, x: Coordinate, y: Coordinate, z: Coordinate) -> Bool {
  @tile(x >> 3, y, z >> 3) & bit_of(x, z) != 0
}

pub inline fn Grid.put(edit self, x: Coordinate, y: Coordinate, z: Coordinate, is_filled: Bool) {
  index = @index_of(x >> 3, z >> 3)
  if y >= @columns[index].height {
    if not is_filled { return }
    @heighten(index, y + 1)
  }

  edit tile = @tiles[@columns[index].start + y]
  tile = if is_filled { tile | bit_of(x, z) } else { tile & ~bit_of(x, z) }
}

// Moves a column to the end of the list, with more room. That room doubles each time, so all that a
// column ever leaves behind is less than twice its height.
fn Grid.heighten(edit self, index: Int, needed: Int) {
  Column { start, height } = @columns[index]
  moved = Column {
    start: u32(@tiles.size - lead_out),
    height: u32((2 * Int(height)).clamp(needed, @max_height)),
  }

  @tiles.grow_by(moved.height + 1, 0)
  @tiles.copy_items(start, moved.start, height)
  @columns[index] = moved
}

// These three start to bring memory into the cache, and change no answer. This one fetches the
// tiles from one cell to another, or as many as the processor can wait for at once. A small grid's
// are all fetched, since spans read them.
pub inline fn Grid.prefetch_tiles(self, first: [Int; 3], last: [Int; 3]) {
  if @tiles.size <= small_grid {
    for i in lead_in..@tiles.size by 32 {
      for j in 0..4 { @tiles.prefetch(i + 8 * j) }
    }

    return
  }

  (x, z) = (first[0] >> 3, first[2] >> 3)
  for row in z..=min(last[2] >> 3, z + 3) {
    for column in @columns[@index_of(x, row)..=@index_of(min(last[0] >> 3, x + 3), row)] {
      @tiles.prefetch(column.start + first[1])
      @tiles.prefetch(column.start + first[1] + 8)
    }
  }
}

// In tiles. That's a cube of about 32 cells a side.
const small_grid = 700

// The first 32 columns are all that most bodies have.
pub inline fn Grid.prefetch_columns(self) {
  for i in 0..4 { @columns.prefetch(8 * i) }
}

pub inline fn Grid.prefetch_first_column(self) {
  @columns.prefetch(@index_of(0, 0))
  @tiles.prefetch(lead_in + 1)
}

// No cell of the column is this high.
pub inline fn Grid.height(self, x: ColumnNumber, z: ColumnNumber) -> Int {
  @columns[@index_of(x, z)].height
}

// The greatest height of the columns from the first x and z to the last.
pub inline fn Grid.greatest_height(
  self,
  first_x: Int,
  last_x: Int,
  first_z: Int,
  last_z: Int,
) -> Int {
  if first_x > last_x { return 0 }
  var greatest: u32 = 0
  for z in first_z..=last_z {
    for column in @columns[@index_of(first_x, z)..=@index_of(last_x, z)] {
      greatest = max(greatest, column.height)
    }
  }

  greatest
}

pub inline fn Grid.tile(self, x: ColumnNumber, y: Coordinate, z: ColumnNumber) -> Tile {
  @tile_of(@columns[@index_of(x, z)], y)
}

inline fn Grid.tile_of(self, column: Column, y: Coordinate) -> Tile {
  @tiles[column.start + min(y, column.height)]
}

// These three return the 32 cells of a row from a cell on. For x and z, that cell is the first of a
// tile, and what comes after the border means nothing.
pub inline fn Grid.row_along_x(self, x: Coordinate, y: Coordinate, z: Coordinate) -> u32 {
  at = @index_of(x >> 3, z >> 3)
  columns = @columns[at..at + 4]
  var row: u64 = 0
  for i in 0..4 {
    row |= ((@tile_of(columns[i], y) >> (8 * (z & 7))) & 0xff) << (8 * i)
  }

  u32(row)
}

pub inline fn Grid.row_along_y(self, x: Coordinate, y: Coordinate, z: Coordinate) -> u32 {
  Column { start, height } = @columns[@index_of(x >> 3, z >> 3)]
  bit = bit_of(x, z)
  in_column = u32((u64(1) << (height - y).clamp(0, 32)) - 1)
  var row: u32 = 0
  for part in 0..4 {
    at = start + min(y + 8 * part, height)
    tiles = @tiles[at..at + 8]
    var eight = [Tile(0); 8], found: u8 = 0
    for k in 0..8 { eight[k] = tiles[k] & bit }
    for k in 0..8 {
      found |= if eight[k] != 0 { u8(1) << k } else { 0 }
    }

    row |= u32(found) << (8 * part)
  }

  row & in_column
}

pub inline fn Grid.row_along_z(self, x: Coordinate, y: Coordinate, z: Coordinate) -> u32 {
  (at, step, last) = (@index_of(x >> 3, z >> 3), Int(@row_length), @columns.size - 1)
  tiles = [
    @tile_of(@columns[at], y),
    @tile_of(@columns[at + step], y),
    @tile_of(@columns[min(at + 2 * step, last)], y),
    @tile_of(@columns[min(at + 3 * step, last)], y),
  ]

  var bytes = [u8(0); 32]
  for k in 0..32 { bytes[k] = u8.wrap(tiles[k / 8] >> (8 * (k % 8))) }
  bit = u8(1) << (x & 7)
  masks.bitmask_x32(k => bytes[k] & bit != 0)
}

// The window that begins at a cell, which has to be before the grid's end.
pub inline fn Grid.window(self, x: WindowStart, y: WindowStart, z: WindowStart) -> Window {
  near = @index_of(x >> 3, z >> 3)
  far = near + @row_length
  (d, c) = (@stack(@columns[far + 1], y), @stack(@columns[far], y))
  (b, a) = (@stack(@columns[near + 1], y), @stack(@columns[near], y))
  var found = [Tile(0); 8]
  for k in 0..8 { found[k] = slide([a[k], b[k], c[k], d[k]], x & 7, z & 7) }

  found
}

// Eight tiles of a column, from a level that may be below or above it.
inline fn Grid.stack(self, column: Column, y: Int) -> [Tile; 8] {
  at = column.start + min(y, column.height)
  loaded = @tiles[at..at + 8]
  var found = [Tile(0); 8]
  for k in 0..8 {
    // A level below 0 wraps to a great one, so one comparison tests both ends.
    found[k] = if u64.wrap(y + k) < u64(column.height) { loaded[k] } else { 0 }
  }

  found
}

inline fn Grid.index_of(self, x: ColumnNumber, z: ColumnNumber) -> Int {
  x + 1 + (z + 1) * @row_length
}

inline fn bit_of(x: Int, z: Int) -> Tile { Tile(1) << ((x & 7) + 8 * (z & 7)) }
