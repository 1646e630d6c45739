// A body's cells, packed into bricks, with the class of each.

import ./brick { Axis, Bit, Brick, Class, Classes, Surroundings, slide }

// The contact search multiplies distances across two bodies by a rotation's 30 fractional bits, and
// this limit keeps those products within 64 bits.
pub const max_side = 4096

// A cell's x, y and z. The cell is the cube that reaches from there to one more on each axis.
pub type Cell = [Int; 3]

// The cells from `low` up to but not including `high`.
pub data Block { low: Cell, high: Cell }

pub type BodyError = invalid_size([Int; 3]) | cell_outside(Cell)

pub BodyError is Shown {
  fn text(self) -> Text {
    match self {
      :invalid_size([x, y, z]) => "each side has to be 1 to {max_side} cells, not {x} by {y} by {z}"
      :cell_outside([x, y, z]) => "the cell at {x}, {y}, {z} is outside the body's grid"
    }
  }
}

// The bricks are stored in rows along x. A border of empty ones surrounds the grid, so that a brick
// with cells in it always has all of its neighbors.
pub type Body {
  pub readonly size: [Int; 3],
  strides: [Int; 3],
  filled: List<Brick>,
  classes: List<Classes>,
}
  // The stored classes are always those that a full rebuild would give.
  claim @classes.size == @filled.size
  claim every index in 0..@filled.size {
    @classes[index] == fresh_classes(@filled, @strides, index)
  }

// Makes a body from its cells, in a grid of the given size. The cells can be in any order, and can
// repeat.
pub fn Body.new(size: [Int; 3], cells: [Cell]) -> Body fails BodyError {
  (strides, brick_count) = layout(size)
  check_inside(size, cells)
  var filled = List.filled(brick_count, Brick(0))
  for cell in cells { filled[index_of(strides, cell)] |= Brick(1) << bit_of(cell) }
  rebuild(size, strides, filled)
}

// Makes a body from the cells of a grid for which `is_filled` returns true.
pub fn Body.filled_by(size: [Int; 3], is_filled: fn(Cell) -> Bool) -> Body fails BodyError {
  (strides, brick_count) = layout(size)
  var filled = List.filled(brick_count, Brick(0))
  for z in 0..size[2] {
    for y in 0..size[1] {
      for x in 0..size[0] {
        cell = [x, y, z]
        if is_filled(cell) { filled[index_of(strides, cell)] |= Brick(1) << bit_of(cell) }
      }
    }
  }

  rebuild(size, strides, filled)
}

// Whether a cell is filled. One outside the grid never is.
pub fn Body.has(self, cell: Cell) -> Bool {
  is_inside(@size, cell) and brick.has(@filled[index_of(@strides, cell)], bit_of(cell))
}

// Returns none for an empty cell.
pub fn Body.class_of(self, cell: Cell) -> Class? {
  if not @has(cell) { return none }
  @classes[index_of(@strides, cell)].at(bit_of(cell))
}

// Breaks cells off. Those that are already empty stay so. If any is outside the grid, it fails and
// changes nothing.
pub fn Body.remove(edit self, cells: [Cell]) fails BodyError {
  claim if fails { identical(self, old self) }

  check_inside(@size, cells)
  for cell in cells {
    index = index_of(@strides, cell)
    @set_brick(index, @filled[index] & ~(Brick(1) << bit_of(cell)))
  }
}

// Fills cells. If any is outside the grid, it fails and changes nothing.
pub fn Body.add(edit self, cells: [Cell]) fails BodyError {
  claim if fails { identical(self, old self) }

  check_inside(@size, cells)
  for cell in cells {
    index = index_of(@strides, cell)
    @set_brick(index, @filled[index] | (Brick(1) << bit_of(cell)))
  }
}

// Visits the corner and edge cells of each brick that has any and that reaches into a block of the
// grid, along with the brick's first cell.
internal inline fn Body.each_sharp_brick(self, block: Block, visit: fn(Cell, Brick)) {
  for z in (block.low[2] & ~3)..block.high[2] by 4 {
    for y in (block.low[1] & ~3)..block.high[1] by 4 {
      row = index_of(@strides, [0, y, z])
      for x in (block.low[0] & ~3)..block.high[0] by 4 {
        sharp = @classes[row + (x >> 2)].sharp
        if sharp != 0 { visit([x, y, z], sharp) }
      }
    }
  }
}

// Whether every brick that reaches into a block of the grid is empty.
internal inline fn Body.has_only_empty_bricks(self, block: Block) -> Bool {
  for z in (block.low[2] & ~3)..block.high[2] by 4 {
    for y in (block.low[1] & ~3)..block.high[1] by 4 {
      row = index_of(@strides, [0, y, z])
      for x in (block.low[0] & ~3)..block.high[0] by 4 {
        if @filled[row + (x >> 2)] != 0 { return false }
      }
    }
  }

  true
}

// The 4 by 4 by 4 cells that begin at a cell of the grid, or at one up to 4 before it.
internal inline fn Body.window(self, first: Cell) -> Brick {
  index = index_of(@strides, first)
  near = @window_layer(index, first)
  far = @window_layer(index + @strides[2], first)
  slide(near, far, 2, first[2] & 3)
}

inline fn Body.window_layer(self, index: Int, first: Cell) -> Brick {
  above = index + @strides[1]
  lower = slide(@filled[index], @filled[index + 1], 0, first[0] & 3)
  upper = slide(@filled[above], @filled[above + 1], 0, first[0] & 3)
  slide(lower, upper, 1, first[1] & 3)
}

// The block that reaches as far as the unbroken rows of cells through a filled cell do, along each
// axis. For a body that's a box, that's the whole body.
internal fn Body.span(self, cell: Cell) -> Block {
  (x, y, z) = (@row_ends(cell, 0), @row_ends(cell, 1), @row_ends(cell, 2))
  Block { low: [x.0, y.0, z.0], high: [x.1, y.1, z.1] }
}

// Looks for the first gap on each side, a brick at a time. The border ensures that there is one.
inline fn Body.row_ends(self, cell: Cell, axis: Axis) -> (Int, Int) {
  layer = cell[axis] & 3
  step = brick.strides[axis]
  row = (1 | (Brick(1) << step) | (Brick(1) << (2 * step)) | (Brick(1) << (3 * step)))
    << (bit_of(cell) - layer * step)

  home = index_of(@strides, cell)
  home_gaps = row & ~@filled[home]
  before = brick.first_layers[axis][layer]

  var low = cell[axis] - layer, index = home, gaps = home_gaps & before
  while gaps == 0 {
    (low, index) = (low - 4, index - @strides[axis])
    gaps = row & ~@filled[index]
  }

  low += brick.cell_of(gaps.bit_width() - 1)[axis] + 1

  var high = cell[axis] - layer
  (index, gaps) = (home, home_gaps & ~before)
  while gaps == 0 {
    (high, index) = (high + 4, index + @strides[axis])
    gaps = row & ~@filled[index]
  }

  (low, high + brick.cell_of(gaps.trailing_zeros())[axis])
}

// Only this brick and the six around it can have cells whose class changes.
fn Body.set_brick(edit self, index: Int, cells: Brick) {
  @filled[index] = cells
  [x, y, z] = @strides
  stale = [index, index - x, index + x, index - y, index + y, index - z, index + z]
  for done, near in stale {
    invariant every other in 0..@filled.size {
      @classes[other] == fresh_classes(@filled, @strides, other) or stale[done..].has(other)
    }

    @classes[near] = classify_at(@filled, @strides, near)
  }
}

fn rebuild(size: [Int; 3], strides: [Int; 3], take filled: List<Brick>) -> Body {
  classes = List.filled_by(filled.size, index => classify_at(filled, strides, index))
  Body { size, strides, filled, classes }
}

inline fn classify_at(filled: [Brick], strides: [Int; 3], index: Int) -> Classes {
  claim result == fresh_classes(filled, strides, index)

  if filled[index] == 0 { return Classes {} }
  [x, y, z] = strides
  brick.classify(filled[index], Surroundings {
    before: [filled[index - x], filled[index - y], filled[index - z]],
    after: [filled[index + x], filled[index + y], filled[index + z]],
  })
}

// Returns how far apart neighboring bricks are on each axis, and how many bricks there are.
fn layout(size: [Int; 3]) -> ([Int; 3], Size) fails BodyError {
  if not size.all(side => 1 <= side <= max_side) { fail :invalid_size(size) }
  [x, y, z] = [size[0].ceil_div(4) + 2, size[1].ceil_div(4) + 2, size[2].ceil_div(4) + 2]
  ([1, x, x * y], x * y * z)
}

fn check_inside(size: [Int; 3], cells: [Cell]) fails BodyError {
  for cell in cells {
    if not is_inside(size, cell) { fail :cell_outside(cell) }
  }
}

inline fn is_inside(size: [Int; 3], cell: Cell) -> Bool {
  0 <= cell[0] < size[0] and 0 <= cell[1] < size[1] and 0 <= cell[2] < size[2]
}

// The position of a cell's brick. The cell may be in the border.
inline fn index_of(strides: [Int; 3], cell: Cell) -> Int {
  (cell[0] >> 2) + 1 + ((cell[1] >> 2) + 1) * strides[1] + ((cell[2] >> 2) + 1) * strides[2]
}

inline fn bit_of(cell: Cell) -> Bit { (cell[0] & 3) + 4 * (cell[1] & 3) + 16 * (cell[2] & 3) }

// The classes of a brick's cells, worked out from nothing but the cells that are filled now.
spec fn fresh_classes(filled: [Brick], strides: [Int; 3], index: Int) -> Classes {
  [x, y, z] = strides
  if brick_at(filled, index) == 0 { return Classes {} }
  brick.classify(brick_at(filled, index), Surroundings {
    before: [brick_at(filled, index - x), brick_at(filled, index - y), brick_at(filled, index - z)],
    after: [brick_at(filled, index + x), brick_at(filled, index + y), brick_at(filled, index + z)],
  })
}

spec fn brick_at(filled: [Brick], index: Int) -> Brick { filled.get(index) else 0 }
