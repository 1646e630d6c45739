import random
import ./samples { all_cells, random_cell, random_cells, random_size, solid }

// The class of a cell, from its six neighbors in a plain set.
fn plain_class(cells: Set<Cell>, cell: Cell) -> Class? {
  if not cells.has(cell) { return none }
  [x, y, z] = cell
  covered = [
    cells.has([x - 1, y, z]) and cells.has([x + 1, y, z]),
    cells.has([x, y - 1, z]) and cells.has([x, y + 1, z]),
    cells.has([x, y, z - 1]) and cells.has([x, y, z + 1]),
  ]

  [Class.corner, :edge, :face, :interior][covered.count(is_covered => is_covered)]
}

fn all_bricks(body: Body) -> List<Cell> {
  all_cells([body.size[0].ceil_div(4), body.size[1].ceil_div(4), body.size[2].ceil_div(4)])
}

fn all_sectors(body: Body) -> List<Cell> {
  all_cells([body.size[0].ceil_div(16), body.size[1].ceil_div(16), body.size[2].ceil_div(16)])
}

fn is_marked_filled(body: Body, place: Cell) -> Bool { brick.has(body.brick_window(place)[0], 0) }

// All that a body stores, apart from where in memory its columns are.
fn contents(body: Body) -> (List<Cell>, List<Cell>, List<Brick>, FullTiles) {
  (
    all_cells(body.size).filter(cell => body.has(cell)),
    all_bricks(body).filter(place => is_marked_filled(body, place)),
    all_sectors(body).map(sector => body.sharp_bricks(sector)),
    body.full_tiles,
  )
}

fn class_counts(body: Body) -> List<Int> {
  cells = all_cells(body.size)
  [Class.corner, :edge, :face, :interior].map(class => cells.count(c => body.class_of(c) == class))
}

test "boxes, plates, rods and lone cells have the expected classes" {
  expect class_counts(solid([5, 6, 7])) == [8, 48, 94, 60]
  expect class_counts(solid([6, 1, 6])) == [4, 16, 16, 0]
  expect class_counts(solid([1, 1, 9])) == [2, 7, 0, 0]
  expect class_counts(solid([1, 1, 1])) == [1, 0, 0, 0]
}

test "each cell has the class that its neighbors give it" (seed: u32) {
  var rng = random.new(seed)
  size = random_size(edit rng, 10)
  cells = random_cells(edit rng, size)
  body = Body.new(size, cells)
  model = Set.of(cells)
  expect all_cells(size).all(cell => body.class_of(cell) == plain_class(model, cell))
  expect Body.filled_by(size, cell => model.has(cell)) == body
}

test "a bad size or a cell outside the grid is refused" {
  side = each(Int.min_value(), 0, max_side + 1, Int.max_value())
  expect Body.new([1, side, 1], []) fails :invalid_size(_)
  expect Body.filled_by([1, 1, side], _ => true) fails :invalid_size(_)
  expect Body.new([2, 2, 2], [[0, 0, 0], [0, 2, 0]]) fails :cell_outside([0, 2, 0])
  expect Body.new([2, 2, 2], [[-1, 0, 0]]) fails :cell_outside([-1, 0, 0])
}

test "any cell can be asked about" (cell: Cell) {
  expect solid([2, 2, 2]).has(cell) == cell.all(n => 0 <= n < 2)
}

test "breaking off a corner makes corners of the cells beside it" {
  var cube = solid([5, 5, 5])
  cube.remove([[4, 4, 4]])
  expect cube.class_of([4, 4, 4]) is none
  expect cube.class_of(each([3, 4, 4], [4, 3, 4], [4, 4, 3])) == :corner
}

test "after any edits, a body is the same as one that's built from its cells" (seed: u32) {
  var rng = random.new(seed)
  size = random_size(edit rng, 9)
  var model = Set.of(random_cells(edit rng, size))
  var body = Body.new(size, model.keys())
  for _ in 0..12 {
    cells = List.filled_by(rng.below(8), _ => random_cell(edit rng, size))
    if rng.chance(0.5) {
      body.add(cells)
      model.extend(cells)
    } else {
      body.remove(cells)
      model.retain(cell => not cells.has(cell))
    }

    expect contents(body) == contents(Body.new(size, model.keys()))
  }

  expect all_cells(size).all(cell => body.class_of(cell) == plain_class(model, cell))
}

test "after any edits, a brick's two bits say what its cells are" (seed: u32) {
  var rng = random.new(seed)
  var size = [[19, 9, 5], [136, 8, 2]][rng.below(2)]
  rng.shuffle(edit size)
  var model = Set.of(if rng.chance(0.5) { all_cells(size) } else { random_cells(edit rng, size) })
  var body = Body.filled_by(size, cell => model.has(cell))
  for _ in 0..6 {
    cells = List.filled_by(rng.below(30), _ => random_cell(edit rng, size))
    body.remove(cells)
    for cell in cells { model.swap_remove(cell) }
    refilled = cells[..rng.below(cells.size + 1)]
    body.add(refilled)
    model.extend(refilled)
  }

  expect contents(body) == contents(Body.new(size, model.keys()))
  var filled = Set<Cell>(), sharp = Set<Cell>()
  for [x, y, z] in model {
    filled.add([x / 4, y / 4, z / 4])
    if plain_class(model, [x, y, z]) is some(:corner | :edge) { sharp.add([x / 4, y / 4, z / 4]) }
  }

  for [x, y, z] in all_bricks(body) {
    expect is_marked_filled(body, [x, y, z]) == filled.has([x, y, z])
    expect brick.has(body.sharp_bricks([x / 4, y / 4, z / 4]), x % 4 + 4 * (y % 4) + 16 * (z % 4))
      == sharp.has([x, y, z])
  }
}

test "filled_by asks about each cell once, along x, then y and then z" {
  size = [each(3, 32, 75), 2, 10]
  var asked = List<Cell>()
  _ = Body.filled_by(size, cell => {
    asked.push(cell)
    true
  })

  expect asked == all_cells(size)
}

test "an edit with a cell outside the grid changes nothing" {
  var body = Body.new([2, 1, 1], [[0, 0, 0]])
  expect body.remove([[0, 0, 0], [2, 0, 0]]) fails :cell_outside([2, 0, 0])
  expect body.add([[1, 0, 0], [0, 0, -1]]) fails :cell_outside([0, 0, -1])
  expect body == Body.new([2, 1, 1], [[0, 0, 0]])
}

test "a span ends at the first gap in each direction" (seed: u32) {
  var rng = random.new(seed)
  size = random_size(edit rng, 14)
  cells = random_cells(edit rng, size)
  body = Body.new(size, cells)
  for cell in rng.sample(cells, min(cells.size, 20)) {
    span = body.span(cell)
    for axis in 0..3 {
      var low = copy cell, high = copy cell
      while body.has(low) { low[axis] -= 1 }
      while body.has(high) { high[axis] += 1 }
      expect (span.low[axis], span.low[axis] + span.size[axis]) == (low[axis] + 1, high[axis])
    }
  }
}

test "an error says what was wrong" {
  expect "{BodyError.invalid_size([1, 0, 2])}"
    == "each side has to be 1 to 4096 cells, not 1 by 0 by 2"
  expect "{BodyError.cell_outside([1, -2, 3])}" == "the cell at 1, -2, 3 is outside the body's grid"
}
