// What the benchmarks share.

import random { Rng }
import voxeltouch { Body, Quaternion, Vector, one }

pub fn ball(side: Int) -> Body {
  Body.filled_by([side; 3], cell => cell.sum(n => (2 * n + 1 - side).pow(2)) <= side * side)
}

pub fn middle(body: Body) -> Vector {
  [x, y, z] = body.size
  [x * one / 2, y * one / 2, z * one / 2]
}

pub fn random_rotation(edit rng: Rng) -> Quaternion {
  parts = List.filled_by(4, _ => i32((rng.normal() * 1e6).to_int_clamped(-(1 << 30), 1 << 30)))
  Quaternion { w: parts[0], x: parts[1], y: parts[2], z: parts[3] }
}
