// Fixed-point vectors. Every answer is defined by integer arithmetic on these, so it's the same on
// every machine. Where floats are faster, they give a safe bound or are corrected to that answer.

const fraction_bits = 16
const fine_bits = 30

// The side of a cell, in positions and depths.
pub const one = 1 << fraction_bits
pub const half = one / 2

// The length of a Direction. It has more bits than a position, because its error is multiplied by
// the length of a body.
pub const fine_one = 1 << fine_bits

pub type Vector = [Int; 3]

// A vector whose length is fine_one.
pub type Direction = [Int; 3]

// Whether an exact number fits in 64 bits. Each caller proves that of these functions' arithmetic.
spec fn fits(n: Int) -> Bool { Int.min_value() <= n <= Int.max_value() }

pub inline fn plus(a: Vector, b: Vector) -> Vector {
  proved require every k in 0..3 { fits(a[k] + b[k]) }

  [a[0] + b[0], a[1] + b[1], a[2] + b[2]]
}

pub inline fn minus(a: Vector, b: Vector) -> Vector {
  proved require every k in 0..3 { fits(a[k] - b[k]) }

  [a[0] - b[0], a[1] - b[1], a[2] - b[2]]
}

pub inline fn times(a: Vector, n: Int) -> Vector {
  proved require every k in 0..3 { fits(a[k] * n) }

  [a[0] * n, a[1] * n, a[2] * n]
}

// Whether two vectors' parts are so small that three of their products can be added up.
spec fn are_small(a: Vector, b: Vector) -> Bool {
  every k in 0..3 { (a[k] * b[k]).abs() <= 1 << 61 }
}

pub inline fn dot(a: Vector, b: Vector) -> Int {
  proved require are_small(a, b)

  a[0] * b[0] + a[1] * b[1] + a[2] * b[2]
}

pub inline fn cross(a: Vector, b: Vector) -> Vector {
  proved require are_small(a, [b[1], b[2], b[0]]), are_small(a, [b[2], b[0], b[1]])

  [a[1] * b[2] - a[2] * b[1], a[2] * b[0] - a[0] * b[2], a[0] * b[1] - a[1] * b[0]]
}

// The sum of a vector's parts, without their signs.
pub inline fn taxicab_length(v: Vector) -> Int {
  proved require fits(v[0].abs() + v[1].abs() + v[2].abs())

  v[0].abs() + v[1].abs() + v[2].abs()
}

// Divides by fine_one, to the nearest integer.
pub inline fn round_fine(n: Int) -> Int {
  proved require fits(n + fine_one / 2)

  (n + fine_one / 2) >> fine_bits
}

// How far a vector reaches along each of three directions.
pub inline fn project(axes: [Direction; 3], v: Vector) -> Vector {
  proved require are_small(axes[0], v), are_small(axes[1], v), are_small(axes[2], v)

  [round_fine(dot(axes[0], v)), round_fine(dot(axes[1], v)), round_fine(dot(axes[2], v))]
}

// The vector that goes the given amounts along three directions, which undoes `project`.
pub inline fn combine(axes: [Direction; 3], amounts: Vector) -> Vector {
  proved require every own in 0..3, k in 0..3 { (axes[own][k] * amounts[own]).abs() <= 1 << 61 }

  [x, y, z] = axes
  project([[x[0], y[0], z[0]], [x[1], y[1], z[1]], [x[2], y[2], z[2]]], amounts)
}

// Returns the vector that goes the same way and has a length of `one`.
pub inline fn to_unit(direction: Direction) -> Vector {
  proved require every part in direction { part.abs() <= 1 << 40 }

  [x, y, z] = times(direction, one)
  [round_fine(x), round_fine(y), round_fine(z)]
}

// A dot product that can't overflow.
pub spec fn inner(a: Vector, b: Vector) -> Int { a[0] * b[0] + a[1] * b[1] + a[2] * b[2] }

// Whether a direction's squared length is within some slack of fine_one's square.
pub spec fn is_unit(v: Direction, slack: Int) -> Bool {
  (inner(v, v) - fine_one * fine_one).abs() <= slack
}

// The square root of 3 in a Direction's scale, with a little to spare.
pub const diagonal = 1_859_780_000

// A unit vector's parts add up to at least 1, and at most the square root of 3.
pub proof fn unit_has_a_taxicab_length(v: Direction) {
  require is_unit(v, 1 << 40)
  claim fine_one - 1024 <= v[0].abs() + v[1].abs() + v[2].abs() <= diagonal

  (x, y, z) = (v[0].abs(), v[1].abs(), v[2].abs())
  prove x * x == v[0] * v[0] and y * y == v[1] * v[1] and z * z == v[2] * v[2]
  prove (x - y) * (x - y) >= 0 and (x - z) * (x - z) >= 0 and (y - z) * (y - z) >= 0
}

pub proof fn inner_is_small(a: Vector, b: Vector) {
  claim 2 * inner(a, b).abs() <= inner(a, a) + inner(b, b)
}

pub proof fn product_is_small(a: Int, a_bound: Int, b: Int, b_bound: Int) {
  require a.abs() <= a_bound, b.abs() <= b_bound
  claim (a * b).abs() <= a_bound * b_bound
}
