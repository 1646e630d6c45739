import ./brick { has }

test "sliding takes each cell from the right tile" (first: Tile, second: Tile) {
  for shift in 0..8 {
    for bit in 0..64 {
      (x, z) = (bit % 8, bit / 8)
      expect has(slide_x(first, second, shift), bit)
        == has([first, second][(x + shift) / 8], (x + shift) % 8 + 8 * z)
      expect has(slide_z(first, second, shift), bit)
        == has([first, second][(z + shift) / 8], x + 8 * ((z + shift) % 8))
    }
  }
}
