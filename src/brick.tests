const full: Brick = 0xffff_ffff_ffff_ffff

test "a full brick on its own is a cube with 8 corners, 24 edges, 24 faces and 8 interior cells" {
  classes = classify(full, Surroundings { before: [0; 3], after: [0; 3] })
  var counts = [0; 4]
  for bit in 0..64 { counts[Int(classes.at(bit))] += 1 }
  expect counts == [8, 24, 24, 8]
}

test "a full brick among full ones is all interior" {
  expect classify(full, Surroundings { before: [full; 3], after: [full; 3] }) == Classes {}
}

test "sliding takes each cell from the right brick" (first: Brick, second: Brick) {
  for axis in 0..3 {
    for layer in 0..4 {
      slid = slide(first, second, axis, layer)
      for bit in 0..64 {
        var cell = [bit % 4, bit / 4 % 4, bit / 16]
        source = if cell[axis] + layer < 4 { first } else { second }
        cell[axis] = (cell[axis] + layer) % 4
        expect has(slid, bit) == has(source, cell[0] + 4 * cell[1] + 16 * cell[2])
      }
    }
  }
}
