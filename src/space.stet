// Vectors in floats, by which a sweep bounds a motion. They're only added, multiplied, divided and
// given square roots. Stet rounds each of those as IEEE 754 says, and never fuses two, so they're
// the same on every machine.

import ./fixed { Direction, Vector, fine_one, one }

// It's in cells, if it's a place or a move.
pub type Real = [F64; 3]

pub inline fn in_cells(v: Vector) -> Real { scaled(floats_of(v), 1.0 / F64(one)) }
pub inline fn unit_of(v: Direction) -> Real { scaled(floats_of(v), 1.0 / F64(fine_one)) }

pub inline fn floats_of(v: Vector) -> Real { [F64(v[0]), F64(v[1]), F64(v[2])] }

pub inline fn sum(a: Real, b: Real) -> Real { [a[0] + b[0], a[1] + b[1], a[2] + b[2]] }
pub inline fn difference(a: Real, b: Real) -> Real { [a[0] - b[0], a[1] - b[1], a[2] - b[2]] }
pub inline fn scaled(v: Real, n: F64) -> Real { [v[0] * n, v[1] * n, v[2] * n] }
pub inline fn dot(a: Real, b: Real) -> F64 { a[0] * b[0] + a[1] * b[1] + a[2] * b[2] }
pub inline fn length(v: Real) -> F64 { dot(v, v).sqrt() }

pub inline fn cross(a: Real, b: Real) -> Real {
  [a[1] * b[2] - a[2] * b[1], a[2] * b[0] - a[0] * b[2], a[0] * b[1] - a[1] * b[0]]
}
