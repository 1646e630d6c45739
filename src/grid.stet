// A bit for each cell of a grid, packed so that any window can be read with four vector loads.
//
// The tiles are stacked in columns along y. A column is only as high as its cells have needed, so
// the air above a piece of ground takes no memory.

import ./brick
import ./window { Tile, Window, slide }

// The contact search multiplies distances across two bodies by a rotation's 30 fractional bits, and
// this limit keeps those products within 64 bits.
pub const max_side = 4096

pub type Side = Int where 1 <= it <= max_side
pub type Coordinate = Int where 0 <= it < max_side

// A window can begin before the grid does.
pub type WindowStart = Int where -8 <= it < max_side

// A column's position along x or z. The first and last are in the border.
pub type ColumnNumber = Int where -1 <= it <= max_side / 8

// Each column has an empty tile on top, which stands for all the air above it.
data Column { start: u32 = lead_in, height: u32 = 0 }

// The list of tiles has this many more at its ends, so that a load can overhang any column.
const lead_in = 8
const lead_out = 7

// The columns are in rows along x, inside a border of empty ones. The one that ends a row also
// begins the next.
pub type Grid {
  row_length: RowLength,
  row_count: RowCount,
  max_height: Height,
  columns: List<Column>,
  tiles: List<Tile>,
}
  claim has_border(@columns, @row_length, @row_count)
  claim every column in @columns { column.height <= @max_height }
  claim is_laid_out(@columns, @tiles)

type RowLength = u16 where 2 <= it <= max_side / 8 + 1
type RowCount = u16 where 1 <= it <= max_side / 8
type Height = u16 where 1 <= it <= max_side

spec fn has_border(columns: [Column], row_length: Int, row_count: Int) -> Bool {
  columns.size == row_length * (row_count + 2) + 1 and every x in -1..row_length {
    every z in -1..=row_count {
      (0 <= x < row_length - 1 and 0 <= z < row_count)
        or column_at(columns, row_length, x, z).height == 0
    }
  }
}

// Each column has room for its tiles and an empty one on top, and no other column is in that room.
spec fn is_laid_out(columns: [Column], tiles: [Tile]) -> Bool {
  tiles.size > lead_in + lead_out
    and tiles[lead_in] == 0
    and (every at in tiles.size - lead_out..tiles.size { tiles[at] == 0 })
    and (every column in columns {
      lead_in + Int(column.height > 0) <= column.start
        and column.start + column.height + lead_out < tiles.size
        and tiles[column.start + column.height] == 0
    })
    and are_apart(columns)
}

spec fn are_apart(columns: [Column]) -> Bool {
  every i, a in columns {
    every j, b in columns {
      i == j or a.height == 0 or a.start + a.height <= b.start or b.start + b.height < a.start
    }
  }
}

spec fn slot(row_length: Int, x: Int, z: Int) -> Int { x + 1 + (z + 1) * row_length }

spec fn column_at(columns: [Column], row_length: Int, x: Int, z: Int) -> Column {
  columns.get(slot(row_length, x, z)) else Column {}
}

spec fn tile_in(tiles: [Tile], column: Column, y: Int) -> Tile {
  if 0 <= y < column.height { tiles.get(column.start + y) else 0 } else { 0 }
}

// The tile at one level of a column. All around the grid, they're empty.
pub spec fn Grid.level(self, x: Int, y: Int, z: Int) -> Tile {
  if @has_column(x, z) { tile_in(@tiles, column_at(@columns, @row_length, x, z), y) } else { 0 }
}

// Whether a cell is filled. The claims about a grid's contents are in terms of this.
pub spec fn Grid.holds(self, x: Int, y: Int, z: Int) -> Bool {
  has_bit(@level(x >> 3, y, z >> 3), (x & 7) + 8 * (z & 7))
}

pub spec fn Grid.has_column(self, x: Int, z: Int) -> Bool {
  0 <= x < @row_length - 1 and 0 <= z < @row_count
}

// Whether a column is in the grid or its border.
pub spec fn Grid.reaches(self, x: Int, z: Int) -> Bool {
  -1 <= x < @row_length and -1 <= z <= @row_count
}

pub spec fn Grid.has_room_for(self, x: Int, y: Int, z: Int) -> Bool {
  @has_column(x >> 3, z >> 3) and 0 <= y < @max_height
}

// Whether the grid was made for this many cells along each side.
pub spec fn Grid.is_sized(self, width: Int, height: Int, depth: Int) -> Bool {
  @row_length == ((width + 7) >> 3) + 1 and @max_height == height and @row_count == (depth + 7) >> 3
}

// Whether the grid is of this size, and has no cell past its ends.
pub spec fn Grid.fits(self, size: [Int; 3]) -> Bool {
  @is_sized(size[0], size[1], size[2]) and every x: Int, y: Int, z: Int {
    if @holds(x, y, z) { x < size[0] and z < size[2] }
  }
}

pub spec fn Grid.is_shaped_like(self, other: Grid) -> Bool {
  @row_length == other.row_length
    and @row_count == other.row_count
    and @max_height == other.max_height
}

pub spec fn Grid.is_blank(self) -> Bool {
  every x: Int, y: Int, z: Int { @level(x, y, z) == 0 }
}

proof fn slot_is_in_range(row_length: Int, row_count: Int, x: Int, z: Int) {
  require -1 <= x < row_length, -1 <= z <= row_count
  claim 0 <= slot(row_length, x, z) <= row_length * (row_count + 2)
}

// A column of the grid shares its slot with no other, even in the border.
proof fn slot_is_unique(row_length: Int, x: Int, z: Int) {
  require 0 <= x < row_length - 1
  claim every i in -1..row_length {
    every k: Int {
      if slot(row_length, i, k) == slot(row_length, x, z) { i == x and k == z }
    }
  }
}

// An empty grid, to which `add_row` adds its rows.
pub fn Grid.for_rows(size: [Side; 3]) -> Grid {
  claim result.is_sized(size[0], size[1], size[2]) and result.is_blank()

  var grid = Grid.blank(size, Plan.new(size))

  // Room that's never used takes no memory, while a list that grows leaves holes behind it.
  most = size[0].ceil_div(8) * size[2].ceil_div(8) * (size[1] + 1)
  grid.tiles.reserve_exact(min(most, 1 << 20))
  grid
}

pub fn Grid.shrink_to_fit(edit self) {
  claim identical(self, old self)

  @tiles.shrink_to_fit()
}

// Makes a grid from a list of its filled cells, which have to be inside it.
pub fn Grid.of(size: [Side; 3], cells: [[Int; 3]]) -> Grid {
  proved require every cell in cells {
    0 <= cell[0] < size[0] and 0 <= cell[1] < size[1] and 0 <= cell[2] < size[2]
  }

  claim result.is_sized(size[0], size[1], size[2])
  claim every x: Int, y: Int, z: Int { result.holds(x, y, z) == cells.has([x, y, z]) }

  var plan = Plan.new(size)
  for [x, y, z] in cells { plan.raise(x >> 3, z >> 3, y + 1) }

  var grid = Grid.blank(size, plan)
  for at, [x, y, z] in cells {
    invariant every i: Int, j: Int, k: Int { grid.holds(i, j, k) == cells[..at].has([i, j, k]) }

    grid.put(x, y, z, true)
  }

  grid
}

// An empty grid that's a quarter as long on each side, and has room wherever this one does.
pub fn Grid.blank_quarter(self) -> Grid {
  claim result.is_quarter_of(self) and result.is_blank()

  (width, depth) = (Int(@row_length) - 1, Int(@row_count))
  size: [Side; 3] = [2 * width, Int(@max_height).ceil_div(4), 2 * depth]
  var plan = Plan.new(size)
  for z in 0..depth {
    for x in 0..width { plan.raise(x >> 2, z >> 2, @height(x, z).ceil_div(4)) }
  }

  Grid.blank(size, plan)
}

pub spec fn Grid.is_quarter_of(self, other: Grid) -> Bool {
  @is_sized(2 * (other.row_length - 1), (other.max_height + 3) >> 2, 2 * other.row_count)
}

// How high a grid's columns are to be, before they're given their tiles.
type Plan { row_length: RowLength, row_count: RowCount, max_height: Height, columns: List<Column> }
  claim has_border(@columns, @row_length, @row_count)
  claim every column in @columns { column.height <= @max_height and column.start == lead_in }

spec fn Plan.is_sized(self, size: [Side; 3]) -> Bool {
  @row_length == ((size[0] + 7) >> 3) + 1
    and @max_height == size[1]
    and @row_count == (size[2] + 7) >> 3
}

fn Plan.new(size: [Side; 3]) -> Plan {
  claim result.is_sized(size)

  (row_length, row_count) = (size[0].ceil_div(8) + 1, size[2].ceil_div(8))
  Plan {
    row_length: u16(row_length),
    row_count: u16(row_count),
    max_height: u16(size[1]),
    columns: List.filled(row_length * (row_count + 2) + 1, Column {}),
  }
}

inline fn Plan.raise(edit self, x: ColumnNumber, z: ColumnNumber, needed: Int) {
  proved require 0 <= x < @row_length - 1, 0 <= z < @row_count, 0 <= needed <= @max_height
  claim @row_length == old @row_length
    and @row_count == old @row_count
    and @max_height == old @max_height

  edit column = @columns[x + 1 + (z + 1) * @row_length]
  column.height = max(column.height, u32(needed))
}

fn Grid.blank(size: [Side; 3], take plan: Plan) -> Grid {
  proved require plan.is_sized(size)
  claim result.is_sized(size[0], size[1], size[2]) and result.is_blank()

  Plan { row_length, row_count, max_height, columns: planned } = take plan
  var columns = planned, end: u32 = lead_in + 1
  for at in 0..columns.size {
    invariant lead_in < end <= lead_in + 1 + (max_side + 1) * at

    // The columns so far lie in order, with an empty tile between each and the next.
    invariant every j in 0..at {
      every i in 0..j {
        columns[i].height == 0
          or columns[j].height == 0
          or columns[i].start + columns[i].height < columns[j].start
      }
    }

    edit column = columns[at]
    if column.height > 0 { (column.start, end) = (end, end + column.height + 1) }
  }

  Grid { row_length, row_count, max_height, columns, tiles: List.filled(end + lead_out, Tile(0)) }
}

// Sets a row of columns that are empty so far. Its tiles are in order of x and then y.
pub fn Grid.add_row(edit self, z: ColumnNumber, row: [Tile]) {
  proved require 0 <= z < @row_count, row.size == (@row_length - 1) * @max_height
  proved require every i: Int, j: Int { @level(i, j, z) == 0 }
  claim @is_shaped_like(old self)
  claim every i: Int, j: Int, k: Int {
    @level(i, j, k)
      == if k == z { tile_in_row(row, @max_height, i, j) } else { (old self).level(i, j, k) }
  }

  for x in 0..Int(@row_length) - 1 {
    invariant every i: Int, j: Int, k: Int {
      @level(i, j, k)
        == if k == z and i < x {
          tile_in_row(row, @max_height, i, j)
        } else {
          (old self).level(i, j, k)
        }
    }

    column = row.chunk(x, @max_height)

    top = column.find_last_where(tile => tile != 0) else continue
    @set_column(x, z, column[..top + 1])
  }
}

pub spec fn tile_in_row(row: [Tile], height: Int, x: Int, y: Int) -> Tile {
  if 0 <= y < height { row.get(x * height + y) else 0 } else { 0 }
}

inline fn Grid.set_column(edit self, x: ColumnNumber, z: ColumnNumber, column: [Tile]) {
  proved require @has_column(x, z), 0 < column.size <= @max_height
  claim @is_shaped_like(old self)
  claim every i: Int, j: Int, k: Int {
    @level(i, j, k)
      == if i == x and k == z { column.get(j) else 0 } else { (old self).level(i, j, k) }
  }

  (index, start) = (@index_of(x, z), @tiles.size - lead_out)
  @columns[index] = Column { start: start_at(start), height: u32(column.size) }
  @tiles.truncate(start)
  @tiles.extend(column)
  @tiles.grow_by(1 + lead_out, 0)
}

pub inline fn Grid.has(self, x: Coordinate, y: Coordinate, z: Coordinate) -> Bool {
  proved require @reaches(x >> 3, z >> 3)
  claim result == @holds(x, y, z)

  @tile(x >> 3, y, z >> 3) & bit_of(x, z) != 0
}

pub inline fn Grid.put(edit self, x: Coordinate, y: Coordinate, z: Coordinate, is_filled: Bool) {
  proved require @has_room_for(x, y, z)
  claim @is_shaped_like(old self)
  claim every i: Int, j: Int, k: Int {
    (i == x >> 3 and j == y and k == z >> 3) or @level(i, j, k) == (old self).level(i, j, k)
  }

  claim every i: Int, j: Int, k: Int {
    @holds(i, j, k)
      == if i == x and j == y and k == z { is_filled } else { (old self).holds(i, j, k) }
  }

  proof slot_is_unique(@row_length, x >> 3, z >> 3)
  index = @index_of(x >> 3, z >> 3)
  if y >= @columns[index].height {
    if not is_filled { return }
    @heighten(x >> 3, z >> 3, y + 1)
  }

  edit tile = @tiles[@columns[index].start + y]
  tile = brick.with_bit(tile, (x & 7) + 8 * (z & 7), is_filled)
}

// The largest grid has 2^18 columns. Each takes at most 4,097 tiles, and leaves behind less than
// twice that.
inline fn start_at(tile: Int) -> u32 { u32.of(tile) else panic("a grid has fewer than 2^32 tiles") }

// Moves a column to the end of the list, with more room. That room doubles each time, so all that a
// column ever leaves behind is less than twice its height.
fn Grid.heighten(edit self, x: ColumnNumber, z: ColumnNumber, needed: Int) {
  proved require @has_column(x, z),
    column_at(@columns, @row_length, x, z).height < needed <= @max_height
  claim @is_shaped_like(old self)
  claim column_at(@columns, @row_length, x, z).height >= needed
  claim every i: Int, j: Int, k: Int { @level(i, j, k) == (old self).level(i, j, k) }

  index = @index_of(x, z)
  Column { start, height } = @columns[index]
  moved = Column {
    start: start_at(@tiles.size - lead_out),
    height: u32((2 * Int(height)).clamp(needed, @max_height)),
  }

  @tiles.grow_by(moved.height + 1, 0)
  @tiles.copy_items(start, moved.start, height)
  @columns[index] = moved
}

// These three start to bring memory into the cache, and change no answer. This one fetches the
// tiles from one cell to another, or as many as the processor can wait for at once. A small grid's
// are all fetched, since spans read them.
pub inline fn Grid.prefetch_tiles(self, first: [WindowStart; 3], last: [Coordinate; 3]) {
  proved require @has_window(last[0], last[2])

  if @tiles.size <= small_grid {
    for i in lead_in..@tiles.size by 32 {
      for j in 0..4 { @tiles.prefetch(i + 8 * j) }
    }

    return
  }

  (x, z) = (first[0] >> 3, first[2] >> 3)
  for row in z..=min(last[2] >> 3, z + 3) {
    for along in x..=min(last[0] >> 3, x + 3) {
      column = @columns[@index_of(along, row)]
      @tiles.prefetch(column.start + first[1])
      @tiles.prefetch(column.start + first[1] + 8)
    }
  }
}

// In tiles. That's a cube of about 32 cells a side.
const small_grid = 700

// The first 32 columns are all that most bodies have.
pub inline fn Grid.prefetch_columns(self) {
  for i in 0..4 { @columns.prefetch(8 * i) }
}

pub inline fn Grid.prefetch_first_column(self) {
  @columns.prefetch(@index_of(0, 0))
  @tiles.prefetch(lead_in + 1)
}

// No cell of the column is this high.
pub inline fn Grid.height(self, x: ColumnNumber, z: ColumnNumber) -> Int {
  proved require @reaches(x, z)
  claim 0 <= result <= @max_height
  claim every y: Int { y < result or @level(x, y, z) == 0 }

  @columns[@index_of(x, z)].height
}

// The greatest height of the columns from the first x and z to the last.
pub inline fn Grid.greatest_height(
  self,
  first_x: Int,
  last_x: Int,
  first_z: Int,
  last_z: Int,
) -> Int {
  proved require 0 <= first_x, last_x < @row_length, 0 <= first_z, last_z <= @row_count
  claim 0 <= result <= @max_height
  claim every x in first_x..=last_x, z in first_z..=last_z {
    every y: Int { y < result or @level(x, y, z) == 0 }
  }

  var greatest = 0
  for z in first_z..last_z + 1 {
    for x in first_x..last_x + 1 { greatest = max(greatest, @height(x, z)) }
  }

  greatest
}

pub inline fn Grid.tile(self, x: ColumnNumber, y: Coordinate, z: ColumnNumber) -> Tile {
  proved require @reaches(x, z)
  claim result == @level(x, y, z)

  @tile_of(@columns[@index_of(x, z)], y)
}

inline fn Grid.tile_of(self, column: Column, y: Coordinate) -> Tile {
  proved require @columns.has(column)
  claim result == tile_in(@tiles, column, y)

  @tiles[column.start + min(y, column.height)]
}

// These three return the 32 cells of a row from a cell on. For x and z, that cell is the first of a
// tile, and what comes after the border means nothing.
pub inline fn Grid.row_along_x(self, x: Coordinate, y: Coordinate, z: Coordinate) -> u32 {
  proved require @has_column(x >> 3, z >> 3), x & 7 == 0
  claim every k in 0..32 {
    if @reaches((x + k) >> 3, z >> 3) { has_bit(result, k) == @holds(x + k, y, z) }
  }

  at = @index_of(x >> 3, z >> 3)
  columns = @columns[at..at + 4]
  (a, b) = (@tile_of(columns[0], y), @tile_of(columns[1], y))
  (c, d) = (@tile_of(columns[2], y), @tile_of(columns[3], y))
  prove every i in 0..4 {
    if @reaches((x >> 3) + i, z >> 3) { [a, b, c, d][i] == @level((x >> 3) + i, y, z >> 3) }
  }

  window.line_along_x([a, b, c, d], z & 7)
}

pub inline fn Grid.row_along_y(self, x: Coordinate, y: Coordinate, z: Coordinate) -> u32 {
  proved require @has_column(x >> 3, z >> 3)
  claim every k in 0..32 { has_bit(result, k) == @holds(x, y + k, z) }

  Column { start, height } = @columns[@index_of(x >> 3, z >> 3)]
  in_column = u32((u64(1) << (height - y).clamp(0, 32)) - 1)
  var row: u32 = 0
  for part in 0..4 {
    invariant every k in 8 * part..32 { not has_bit(row, k) }
    invariant every k in 0..8 * part {
      if y + k < height { has_bit(row, k) == @holds(x, y + k, z) }
    }

    at = start + min(y + 8 * part, height)
    found = window.line_along_y(@tiles[at..at + 8], x & 7, z & 7)
    row |= u32(found) << (8 * part)
  }

  row & in_column
}

pub inline fn Grid.row_along_z(self, x: Coordinate, y: Coordinate, z: Coordinate) -> u32 {
  proved require @has_column(x >> 3, z >> 3), z & 7 == 0
  claim every k in 0..32 {
    if @reaches(x >> 3, (z + k) >> 3) { has_bit(result, k) == @holds(x, y, z + k) }
  }

  (at, step, last) = (@index_of(x >> 3, z >> 3), Int(@row_length), @columns.size - 1)
  proof slot_is_in_range(@row_length, @row_count, x >> 3, (z >> 3) + 1)
  proof if @reaches(x >> 3, (z >> 3) + 2) {
    slot_is_in_range(@row_length, @row_count, x >> 3, (z >> 3) + 2)
  }

  tiles = [
    @tile_of(@columns[at], y),
    @tile_of(@columns[at + step], y),
    @tile_of(@columns[min(at + 2 * step, last)], y),
    @tile_of(@columns[min(at + 3 * step, last)], y),
  ]

  window.line_along_z(tiles, x & 7)
}

pub spec fn Grid.has_window(self, x: Int, z: Int) -> Bool {
  x >> 3 < @row_length - 1 and z >> 3 < @row_count
}

// Whether a window has exactly the grid's cells from x, y and z on.
pub spec fn Grid.is_seen_in(self, seen: Window, x: Int, y: Int, z: Int) -> Bool {
  every i in 0..8, j in 0..8, k in 0..8 {
    window.is_set(seen, i, j, k) == @holds(x + i, y + j, z + k)
  }
}

// The window that begins at a cell, which has to be before the grid's end.
pub inline fn Grid.window(self, x: WindowStart, y: WindowStart, z: WindowStart) -> Window {
  proved require @has_window(x, z)
  claim @is_seen_in(result, x, y, z)

  (left, near) = (x >> 3, z >> 3)
  (d, c) = (@stack(left + 1, y, near + 1), @stack(left, y, near + 1))
  (b, a) = (@stack(left + 1, y, near), @stack(left, y, near))
  var found = [Tile(0); 8]
  for k in 0..8 { found[k] = slide([a[k], b[k], c[k], d[k]], x & 7, z & 7) }

  found
}

// Eight tiles of a column, from a level that may be below or above it.
inline fn Grid.stack(self, x: ColumnNumber, y: WindowStart, z: ColumnNumber) -> [Tile; 8] {
  proved require @reaches(x, z)
  claim every k in 0..8 { result[k] == @level(x, y + k, z) }

  column = @columns[@index_of(x, z)]
  at = column.start + min(y, column.height)
  loaded = @tiles[at..at + 8]
  var found = [Tile(0); 8]
  for k in 0..8 {
    // A level below 0 wraps to a great one, so one comparison tests both ends.
    found[k] = if u64.wrap(y + k) < u64(column.height) { loaded[k] } else { 0 }
  }

  found
}

inline fn Grid.index_of(self, x: ColumnNumber, z: ColumnNumber) -> Int {
  proved require @reaches(x, z)
  claim result == slot(@row_length, x, z) and 0 <= result < @columns.size

  x + 1 + (z + 1) * @row_length
}

inline fn bit_of(x: Int, z: Int) -> Tile { Tile(1) << ((x & 7) + 8 * (z & 7)) }
