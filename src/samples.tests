// Shapes and directions that several tests share.

import random { Rng }
import ./body { Body, Cell }
import ./fixed { one }
import ./region { Bound, Region }

pub const up = [0, one, 0]

pub fn all_cells(size: [Int; 3]) -> List<Cell> {
  List.filled_by(size[0] * size[1] * size[2], i => {
    [i % size[0], i / size[0] % size[1], i / (size[0] * size[1])]
  })
}

pub fn random_size(edit rng: Rng, longest: Int) -> [Int; 3] {
  [1 + rng.below(longest), 1 + rng.below(longest), 1 + rng.below(longest)]
}

pub fn random_cell(edit rng: Rng, size: [Int; 3]) -> Cell {
  [rng.below(size[0]), rng.below(size[1]), rng.below(size[2])]
}

// The cells of a scatter, a ball, or a few boxes that make steps, hooks, plates and rods.
pub fn random_cells(edit rng: Rng, size: [Int; 3]) -> List<Cell> {
  cells = all_cells(size)
  match rng.below(4) {
    0 => {
      density = rng.float()
      cells.filter(_ => rng.chance(density))
    }
    1 => cells.filter(cell => is_in_ball(size, cell))
    else => {
      boxes = List.filled_by(1 + rng.below(6), _ => {
        (random_cell(edit rng, size), random_cell(edit rng, size))
      })

      cells.filter(cell => boxes.any(((a, b)) => {
        3.all_below(axis => min(a[axis], b[axis]) <= cell[axis] <= max(a[axis], b[axis]))
      }))
    }
  }
}

fn is_in_ball(size: [Int; 3], cell: Cell) -> Bool {
  [0, 1, 2].sum(axis => (100 * (2 * cell[axis] + 1 - size[axis]) / size[axis]).pow(2)) <= 10_000
}

pub fn solid(size: [Int; 3]) -> Body { Body.filled_by(size, _ => true) }
pub fn crate() -> Body { solid([4; 3]) }

// The region that has just one cell.
pub fn region_of(cell: Cell) -> Region {
  corner: [Bound; 3] = [i32(cell[0]), i32(cell[1]), i32(cell[2])]
  Region { first: corner, last: corner }
}
