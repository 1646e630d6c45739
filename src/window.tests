import ./brick { has }
import ./samples { all_cells }

test "sliding takes each cell from the right tile" (square: [Tile; 4]) {
  for [x, _, z] in all_cells([8, 1, 8]) {
    slid = slide(square, x, z)
    for bit in 0..64 {
      (i, k) = (x + bit % 8, z + bit / 8)
      expect has(slid, bit) == has(square[i / 8 + 2 * (k / 8)], i % 8 + 8 * (k % 8))
    }
  }
}

test "a brick or a neighborhood has the window's cells" (window: Window, x: u8, y: u8, z: u8) {
  first = [Int(x % 8) - 1, Int(y % 8) - 1, Int(z % 8) - 1]
  around = neighborhood(window, first[0], first[1], first[2])
  for bit, [i, j, k] in all_cells([4; 3]) {
    expect has(inner_brick(window), bit) == has(window[j + 1], i + 1 + 8 * (k + 1))
    [a, b, c] = [first[0] + i, first[1] + j, first[2] + k]
    if [i, j, k].has(3) {
      expect not has(around, bit)
    } else if [a, b, c].all(n => 0 <= n < 8) {
      expect has(around, bit) == has(window[b], a + 8 * c)
    }
  }
}
