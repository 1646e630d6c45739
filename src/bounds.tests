import random { Rng }
import ./body { Body, Cell }
import ./samples { random_cell, random_cells, random_size, region_of }

fn around(cells: [Cell]) -> Region? {
  first = try cells.first()
  var region = region_of(first)
  for cell in cells { region = joined(region, region_of(cell)) }
  region
}

fn is_in(region: Region, cell: Cell) -> Bool {
  3.all_below(axis => region.first[axis] <= cell[axis] <= region.last[axis])
}

fn random_region(edit rng: Rng, size: [Int; 3]) -> Region {
  joined(region_of(random_cell(edit rng, size)), region_of(random_cell(edit rng, size)))
}

test "a small region shrinks to exactly its cells" (seed: u32) {
  var rng = random.new(seed)
  size = random_size(edit rng, 19)
  cells = random_cells(edit rng, size)
  body = Body.new(size, cells)
  for _ in 0..8 {
    region = random_region(edit rng, size)
    expect body.shrink(region) == around(cells.filter(cell => is_in(region, cell)))
  }
}

test "a large region loses none of its cells, and doesn't grow" (seed: u32) {
  var rng = random.new(seed)
  size = random_size(edit rng, [60, 200, 600][rng.below(3)])
  cells = List.filled_by(rng.below(40), _ => random_cell(edit rng, size))
  body = Body.new(size, cells)
  for _ in 0..8 {
    region = random_region(edit rng, size)
    left = body.shrink(region)
    expect cells.all(cell => not is_in(region, cell) or (left is some(kept) and is_in(kept, cell)))
    if left is some(kept) { expect joined(kept, region) == region }
  }
}

test "a large region is shrunk by its bricks" {
  body = Body.new([70; 3], [[50, 61, 7]])
  expect body.shrink(body.whole()) == region_of([50, 61, 7])
}
