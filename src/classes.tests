import ./samples { all_cells }

const full: Tile = 0xffff_ffff_ffff_ffff

fn counts_in_brick(filled: Window) -> [Int; 4] {
  var counts = [0; 4]
  for [x, y, z] in all_cells([4; 3]) {
    counts[Int(classify(filled[y], filled[y + 1], filled[y + 2]).at(x + 1 + 8 * (z + 1)))] += 1
  }

  counts
}

test "a full brick on its own is a cube with 8 corners, 24 edges, 24 faces and 8 interior cells" {
  square: Tile = 0x1e_1e1e_1e00
  expect counts_in_brick([0, square, square, square, square, 0, 0, 0]) == [8, 24, 24, 8]
}

test "a full brick among full ones is all interior" {
  expect counts_in_brick([full; 8]) == [64, 0, 0, 0]
}
