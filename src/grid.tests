import random
import ./brick
import ./samples { all_cells, random_cell, random_cells, random_size }
import ./scan

test "a grid holds what was put in it, as its columns grow" (seed: u32) {
  var rng = random.new(seed)
  size = random_size(edit rng, 19)
  var model = Set.of(List.filled_by(rng.below(9), _ => random_cell(edit rng, size)))
  var grid = Grid.of([size[0], size[1], size[2]], model.keys())
  for _ in 0..100 {
    (cell, is_filled) = (random_cell(edit rng, size), rng.chance(0.6))
    grid.put(cell[0], cell[1], cell[2], is_filled)
    if is_filled { model.add(cell) } else { model.swap_remove(cell) }
  }

  expect all_cells(size).all(([x, y, z]) => grid.has(x, y, z) == model.has([x, y, z]))
}

test "a window has the grid's cells, and nothing where it overhangs" (seed: u32) {
  var rng = random.new(seed)
  size = random_size(edit rng, 19)
  cells = random_cells(edit rng, size)
  (grid, model) = (Grid.of([size[0], size[1], size[2]], cells), Set.of(cells))
  for _ in 0..8 {
    [x, y, z] = random_cell(edit rng, [size[0] + 8, size[1] + 8, size[2] + 8])
    found = grid.window(x - 8, y - 8, z - 8)
    for [i, j, k] in all_cells([8; 3]) {
      expect brick.has(found[j], i + 8 * k) == model.has([x - 8 + i, y - 8 + j, z - 8 + k])
    }
  }
}

test "the air above the cells takes no tiles" {
  grid = scan.scan([8, 64, 16], ([x, y, z]) => x == 0 and y == 2 and z % 8 == 0)
  expect grid.tiles.size == lead_in + 1 + 2 * 4 + lead_out
  expect grid.has(0, 2, 8) and grid.row_along_y(0, 1, 0) == 0b10
}
