// A brick is a block of 4 by 4 by 4 cells in one word, so that a few shifts and masks answer a
// question about all 64 of them.

// The cell at x, y and z is bit x + 4 * y + 16 * z.
pub type Brick = u64
pub type Bit = Int where 0 <= it < 64

// 0 is x, 1 is y and 2 is z.
pub type Axis = Int where 0 <= it < 3

// A cell's position along one axis of a brick.
pub type Layer = Int where 0 <= it < 4

// first_layers[axis][n] has the cells in the first n layers along that axis.
pub const first_layers: [[Brick; 5]; 3] = [
  [0, 0x1111_1111_1111_1111, 0x3333_3333_3333_3333, 0x7777_7777_7777_7777, 0xffff_ffff_ffff_ffff],
  [0, 0x000f_000f_000f_000f, 0x00ff_00ff_00ff_00ff, 0x0fff_0fff_0fff_0fff, 0xffff_ffff_ffff_ffff],
  [0, 0x0000_0000_0000_ffff, 0x0000_0000_ffff_ffff, 0x0000_ffff_ffff_ffff, 0xffff_ffff_ffff_ffff],
]

pub inline fn has(brick: Brick, bit: Bit) -> Bool { (brick >> bit) & 1 == 1 }

pub inline fn with_bit(word: u64, bit: Bit, is_set: Bool) -> u64 {
  claim every other in 0..64 {
    has_bit(result, other) == if other == bit { is_set } else { has_bit(word, other) }
  }

  (word & ~(u64(1) << bit)) | (u64(is_set) << bit)
}

// Clears a word's lowest bit, and returns which it was.
pub inline fn take_first(edit word: u64) -> Bit {
  proved require word != 0
  claim word < old word
    and has_bit(old word, result)
    and every bit in 0..result { not has_bit(old word, bit) }
  claim every bit in 0..64 {
    has_bit(word, bit) == (bit != result and has_bit(old word, bit))
  }

  first = word.trailing_zeros()
  word &= word - 1
  first
}

// These two count the bits that are set in a row, from one down or from one up.
pub inline fn ones_down_from(word: u64, bit: Bit) -> Int {
  claim 0 <= result <= bit + 1 and not has_bit(word, bit - result)
  claim every k in 0..64 {
    if bit - result < k <= bit { has_bit(word, k) }
  } by bits

  (~(word <<% (63 - bit))).leading_zeros()
}

pub inline fn ones_up_from(word: u64, bit: Bit) -> Int {
  claim 0 <= result <= 64 - bit and not has_bit(word, bit + result)
  claim every k in 0..64 {
    if bit <= k < bit + result { has_bit(word, k) }
  } by bits

  (~(word >> bit)).trailing_zeros()
}

pub proof fn is_empty_without_bits(word: u64) {
  claim (word != 0) == any bit in 0..64 { has_bit(word, bit) }
}

pub inline fn cell_of(bit: Bit) -> [Int; 3] { [bit & 3, (bit >> 2) & 3, bit >> 4] }

// Where one of a block's 64 cubes begins, if they have this many cells on a side.
pub spec fn cube_of(first: [Int; 3], side: Int, bit: Bit) -> [Int; 3] {
  require is_small(first), 0 <= side <= 4

  [first[0] + side * (bit & 3), first[1] + side * ((bit >> 2) & 3), first[2] + side * (bit >> 4)]
}

pub spec fn is_small(cell: [Int; 3]) -> Bool {
  0 <= cell[0] < 1 << 20 and 0 <= cell[1] < 1 << 20 and 0 <= cell[2] < 1 << 20
}

// The cells in layers `first` to `last` of an axis, including both.
pub inline fn layers(axis: Axis, first: Layer, last: Layer) -> Brick {
  claim every bit in 0..64 {
    has_bit(result, bit) == (first <= (bit >> (2 * axis)) & 3 <= last)
  }

  first_layers[axis][last + 1] & ~first_layers[axis][first]
}
