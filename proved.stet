// Laws about several calls, which `stet prove` proves for all of their arguments.

import ./voxeltouch { Body, BodyError, Cell }

// However two bodies came by the same cells, each cell has the same class in both.
pub proof fn history_changes_no_class(edited: Body, rebuilt: Body, cell: Cell) {
  require every other: Cell { edited.has(other) == rebuilt.has(other) }
  claim edited.class_of(cell) == rebuilt.class_of(cell)
}

// The claims of `filled_by` are proved for the closures that it's given, and this gives it one that
// can pick any cells.
pub fn filled_by_stores_what_it_is_told(size: [Int; 3], cells: Set<Cell>, cell: Cell) -> Bool
    fails BodyError {
  claim if succeeds { result }

  is_inside = 3.all_below(axis => 0 <= cell[axis] < size[axis])
  Body.filled_by(size, other => cells.has(other)).has(cell) == (is_inside and cells.has(cell))
}
