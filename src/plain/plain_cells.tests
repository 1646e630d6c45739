// What the plain version asks of a body, worked out from nothing but `has`.

import ../body { Body, Cell }
import ../brick { Brick }
import ../fixed { minus, plus }
import ../samples { all_cells }

// The cells from `low` up to but not including `high`.
pub data Block { low: Cell, high: Cell }

const steps: [Cell; 3] = [[1, 0, 0], [0, 1, 0], [0, 0, 1]]

// The corners and edges, in the order of their bricks and then of the cells within each.
pub fn sharp_cells(body: Body) -> List<Cell> {
  cells = all_cells(body.size).filter(cell => {
    body.has(cell)
      and steps.count(step => body.has(minus(cell, step)) and body.has(plus(cell, step))) <= 1
  })

  cells.sorted_by(([x, y, z]) => (z / 4, y / 4, x / 4))
}

// The 3 by 3 by 3 cells that begin at one, in the first three layers of a brick.
pub fn window(body: Body, first: Cell) -> Brick {
  var cells: Brick = 0
  for i in 0..27 {
    [x, y, z] = [i % 3, i / 3 % 3, i / 9]
    if body.has(plus(first, [x, y, z])) { cells |= Brick(1) << (x + 4 * y + 16 * z) }
  }

  cells
}

// The block that reaches as far as the unbroken rows of cells through a filled cell do.
pub fn span_of(body: Body, cell: Cell) -> Block {
  var span = Block { low: cell, high: cell }
  for axis in 0..3 {
    var low = copy cell, high = copy cell
    while body.has(low) { low[axis] -= 1 }
    while body.has(high) { high[axis] += 1 }
    (span.low[axis], span.high[axis]) = (low[axis] + 1, high[axis])
  }

  span
}

// Whether a filled cell's span is all filled, as far as `radius` cells from it on each axis.
pub fn is_span_solid_near(body: Body, cell: Cell, radius: Int) -> Bool {
  span = span_of(body, cell)
  all_cells([2 * radius + 1; 3]).all(step => {
    near = plus(minus(cell, [radius; 3]), step)
    body.has(near) or not 3.all_below(axis => span.low[axis] <= near[axis] < span.high[axis])
  })
}

// The three unbroken rows through a filled cell.
pub fn rows_through(body: Body, cell: Cell) -> List<Block> {
  span = span_of(body, cell)
  List.filled_by(3, axis => {
    var row = Block { low: cell, high: plus(cell, [1; 3]) }
    (row.low[axis], row.high[axis]) = (span.low[axis], span.high[axis])
    row
  })
}
