// Fixed-point vectors. Every answer is defined by integer arithmetic on these, so it's the same on
// every machine. Where floats are faster, they give a safe bound or are corrected to that answer.

const fraction_bits = 16
const fine_bits = 30

// The side of a cell, in positions and depths.
pub const one = 1 << fraction_bits
pub const half = one / 2

// The length of a Direction. It has more bits than a position, because its error is multiplied by
// the length of a body.
pub const fine_one = 1 << fine_bits

pub type Vector = [Int; 3]

// A vector whose length is fine_one.
pub type Direction = [Int; 3]

pub inline fn plus(a: Vector, b: Vector) -> Vector { [a[0] + b[0], a[1] + b[1], a[2] + b[2]] }
pub inline fn minus(a: Vector, b: Vector) -> Vector { [a[0] - b[0], a[1] - b[1], a[2] - b[2]] }
pub inline fn times(a: Vector, n: Int) -> Vector { [a[0] * n, a[1] * n, a[2] * n] }
pub inline fn dot(a: Vector, b: Vector) -> Int { a[0] * b[0] + a[1] * b[1] + a[2] * b[2] }

pub inline fn cross(a: Vector, b: Vector) -> Vector {
  [a[1] * b[2] - a[2] * b[1], a[2] * b[0] - a[0] * b[2], a[0] * b[1] - a[1] * b[0]]
}

// The sum of a vector's parts, without their signs.
pub inline fn taxicab_length(v: Vector) -> Int { v[0].abs() + v[1].abs() + v[2].abs() }

// Divides by fine_one, to the nearest integer.
pub inline fn round_fine(n: Int) -> Int { (n + fine_one / 2) >> fine_bits }

// How far a vector reaches along each of three directions.
pub inline fn project(axes: [Direction; 3], v: Vector) -> Vector {
  [round_fine(dot(axes[0], v)), round_fine(dot(axes[1], v)), round_fine(dot(axes[2], v))]
}

// The vector that goes the given amounts along three directions, which undoes `project`.
pub inline fn combine(axes: [Direction; 3], amounts: Vector) -> Vector {
  [x, y, z] = axes
  project([[x[0], y[0], z[0]], [x[1], y[1], z[1]], [x[2], y[2], z[2]]], amounts)
}

// Returns the vector that goes the same way and has a length of `one`.
pub inline fn to_unit(direction: Direction) -> Vector {
  [x, y, z] = times(direction, one)
  [round_fine(x), round_fine(y), round_fine(z)]
}
