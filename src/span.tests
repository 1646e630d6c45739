import random
import ./samples { all_cells, random_cell }

test "a long row ends at its first gap, as cells come and go" (seed: u32) {
  var rng = random.new(seed)
  var size = [[600, 9, 1], [136, 16, 2], [40, 33, 3]][rng.below(3)]
  rng.shuffle(edit size)
  sides: [Side; 3] = [size[0], size[1], size[2]]
  var cells = Grid.of(sides, all_cells(size))
  var full = FullTiles.new(cells, sides)
  var holes = List<[Int; 3]>()
  for _ in 0..12 {
    is_refilled = not holes.is_empty() and rng.chance(0.3)
    [x, y, z] = if is_refilled { holes.remove(0) } else { random_cell(edit rng, size) }
    holes.push([x, y, z])
    cells.put(x, y, z, is_refilled)
    full.update(cells, sides, x >> 3, y, z >> 3)
    expect full == FullTiles.new(cells, sides)

    for axis in 0..3 {
      var low = [x, y, z]
      low[axis] = rng.below(size[axis])
      if not cells.has(low[0], low[1], low[2]) { continue }
      found = span(cells, full, sides, [low[0], low[1], low[2]])
      var high = copy low
      while low[axis] >= 0 and cells.has(low[0], low[1], low[2]) { low[axis] -= 1 }
      while high[axis] < size[axis] and cells.has(high[0], high[1], high[2]) { high[axis] += 1 }
      expect (found.low[axis], found.low[axis] + found.size[axis]) == (low[axis] + 1, high[axis])
    }
  }
}
