// Turns a quaternion into three axes, which are proved to be the integers nearest to the true ones.

import ./fixed { Direction, fine_one, inner, is_unit }

// Only the ratios of the parts matter, so they can be in any fixed-point scale, and a quaternion
// that has drifted from unit length is as good as any. The default is no rotation.
pub data Quaternion { w: i32 = 1, x: i32 = 0, y: i32 = 0, z: i32 = 0 }

spec fn Quaternion.norm(self) -> Int { @w * @w + @x * @x + @y * @y + @z * @z }

// A part of the usual rotation matrix, times the norm.
spec fn Quaternion.part(self, axis: Int, k: Int) -> Int {
  opaque
  Quaternion { w, x, y, z } = self
  match 3 * axis + k {
    0 => w * w + x * x - y * y - z * z
    1 => 2 * (x * y + w * z)
    2 => 2 * (x * z - w * y)
    3 => 2 * (x * y - w * z)
    4 => w * w - x * x + y * y - z * z
    5 => 2 * (y * z + w * x)
    6 => 2 * (x * z + w * y)
    7 => 2 * (y * z - w * x)
    else => w * w - x * x - y * y + z * z
  }
}

// Whether a number is part / norm in a Direction's scale, with a half rounded up. Only one is.
spec fn is_rounded(rounded: Int, part: Int, norm: Int) -> Bool {
  -norm <= 2 * (part * fine_one - rounded * norm) < norm
}

pub spec fn Quaternion.has_axes(self, axes: [Direction; 3]) -> Bool {
  every axis in 0..3, k in 0..3 { is_rounded(axes[axis][k], @part(axis, k), @norm()) }
}

// Dividing by the quaternion's squared length normalizes it without a square root, and makes
// quarter turns exact.
pub inline fn axes_of(rotation: Quaternion) -> [Direction; 3] {
  proved require rotation != Quaternion { w: 0 }
  claim rotation.has_axes(result)
  claim every axis in 0..3, k in 0..3 { -fine_one <= result[axis][k] <= fine_one }

  // Only a part that's all but halfway between two integers could round wrongly.
  estimates = estimate_axes(rotation)
  var rounded = [[Part(0); 4]; 3], close_calls = 0
  for axis in 0..3 {
    invariant close_calls >= 0
    invariant close_calls != 0
      or every i in 0..axis, k in 0..3 { is_clearly(estimates[i][k], rounded[i][k]) }

    for k in 0..4 {
      nearest = i32(estimates[axis][k].round_half_even().to_int_clamped(-fine_one, fine_one))
      close_calls |= Int(not is_clearly(estimates[axis][k], nearest))
      rounded[axis][k] = nearest
    }
  }

  if close_calls != 0 { return exact_axes_of(rotation) }
  [x, y, z] = rounded
  [[x[0], x[1], x[2]], [y[0], y[1], y[2]], [z[0], z[1], z[2]]]
}

type Part = i32 where -fine_one <= it <= fine_one

inline fn is_clearly(estimate: F64, nearest: Part) -> Bool {
  (estimate - F64(nearest)).abs() <= 0.4999
}

// Whether an estimate is so near to part / norm that any integer which is clearly nearest is right.
spec fn is_estimate(estimate: F64, part: Int, norm: Int) -> Bool {
  every nearest: Part {
    if is_clearly(estimate, nearest) { is_rounded(nearest, part, norm) }
  }
}

inline fn estimate_axes(rotation: Quaternion) -> [[F64; 4]; 3] {
  proved require rotation != Quaternion { w: 0 }
  claim every axis in 0..3, k in 0..3 {
    is_estimate(result[axis][k], rotation.part(axis, k), rotation.norm())
  }

  (w, x, y, z) = (Int(rotation.w), Int(rotation.x), Int(rotation.y), Int(rotation.z))
  (ww, xx, yy, zz) = (F64(w * w), F64(x * x), F64(y * y), F64(z * z))
  scale = F64(fine_one) / (ww + xx + yy + zz)
  twice = F64(2 * fine_one) / (ww + xx + yy + zz)
  (xy, xz, yz) = (F64(x * y), F64(x * z), F64(y * z))
  proof {
    diagonal_is_estimated(w * w, x * x, y * y, z * z)
    pair_is_estimated(w * w, x * x, y * y, z * z, x * y, w * z)
    pair_is_estimated(w * w, x * x, y * y, z * z, x * y, -w * z)
    pair_is_estimated(w * w, x * x, y * y, z * z, x * z, w * y)
    pair_is_estimated(w * w, x * x, y * y, z * z, x * z, -w * y)
    pair_is_estimated(w * w, x * x, y * y, z * z, y * z, w * x)
    pair_is_estimated(w * w, x * x, y * y, z * z, y * z, -w * x)
  }

  [
    [(ww + xx - yy - zz) * scale, (xy + F64(w * z)) * twice, (xz + F64(-w * y)) * twice, 0.0],
    [(xy + F64(-w * z)) * twice, (ww - xx + yy - zz) * scale, (yz + F64(w * x)) * twice, 0.0],
    [(xz + F64(w * y)) * twice, (yz + F64(-w * x)) * twice, (ww - xx - yy + zz) * scale, 0.0],
  ]
}

fn exact_axes_of(rotation: Quaternion) -> [Direction; 3] {
  proved require rotation != Quaternion { w: 0 }
  claim rotation.has_axes(result)
  claim every axis in 0..3, k in 0..3 { -fine_one <= result[axis][k] <= fine_one }

  (w, x, y, z) = (i128(rotation.w), i128(rotation.x), i128(rotation.y), i128(rotation.z))
  norm = w * w + x * x + y * y + z * z
  parts = [
    [w * w + x * x - y * y - z * z, 2 * (x * y + w * z), 2 * (x * z - w * y)],
    [2 * (x * y - w * z), w * w - x * x + y * y - z * z, 2 * (y * z + w * x)],
    [2 * (x * z + w * y), 2 * (y * z - w * x), w * w - x * x - y * y + z * z],
  ]

  [scaled(parts[0], norm), scaled(parts[1], norm), scaled(parts[2], norm)]
}

fn scaled(parts: [i128; 3], norm: i128) -> Direction {
  proved require 1 <= norm <= 1 << 64, every part in parts { -norm <= part <= norm }
  claim every k in 0..3 {
    is_rounded(result[k], parts[k], norm) and -fine_one <= result[k] <= fine_one
  }

  [divide(parts[0], norm), divide(parts[1], norm), divide(parts[2], norm)]
}

fn divide(part: i128, norm: i128) -> Part {
  proved require 1 <= norm <= 1 << 64, -norm <= part <= norm
  claim is_rounded(result, part, norm)

  i32((2 * part * fine_one + norm).floor_div(2 * norm))
}

type Square = Int where 0 <= it <= 1 << 62
type Product = Int where -(1 << 62) <= it <= 1 << 62

// These two bound the floats' errors, given the squares of a quaternion's parts.
proof fn diagonal_is_estimated(a: Square, b: Square, c: Square, d: Square) {
  require a + b + c + d >= 1

  spec scale = F64(fine_one) / (F64(a) + F64(b) + F64(c) + F64(d))
  claim is_estimate((F64(a) + F64(b) - F64(c) - F64(d)) * scale, a + b - c - d, a + b + c + d)
  claim is_estimate((F64(a) - F64(b) + F64(c) - F64(d)) * scale, a - b + c - d, a + b + c + d)
  claim is_estimate((F64(a) - F64(b) - F64(c) + F64(d)) * scale, a - b - c + d, a + b + c + d)
}

proof fn pair_is_estimated(a: Square, b: Square, c: Square, d: Square, u: Product, v: Product) {
  require a + b + c + d >= 1, 2 * (u.abs() + v.abs()) <= a + b + c + d
  claim is_estimate(pair_estimate(a, b, c, d, u, v), 2 * (u + v), a + b + c + d)

  prove every r: Part {
    if is_clearly(pair_estimate(a, b, c, d, u, v), r) { is_rounded(r, 2 * (u + v), a + b + c + d) }
  } by {
    if u >= 0 and v < 0 { second_negative(a, b, c, d, u, -v, r) }
    if u < 0 and v >= 0 { second_negative(a, b, c, d, v, -u, r) }
    if u < 0 and v < 0 { both_negative(a, b, c, d, -u, -v, r) }
  }
}

spec fn pair_estimate(a: Square, b: Square, c: Square, d: Square, u: Product, v: Product) -> F64 {
  (F64(u) + F64(v)) * (F64(2 * fine_one) / (F64(a) + F64(b) + F64(c) + F64(d)))
}

// The prover follows the rounding only if it's given the products' signs.
proof fn second_negative(
  a: Square,
  b: Square,
  c: Square,
  d: Square,
  u: Square,
  v: Square,
  r: Part,
) {
  require a + b + c + d >= 1, 2 * u + 2 * v <= a + b + c + d
  require is_clearly(pair_estimate(a, b, c, d, u, -v), r)
  claim is_rounded(r, 2 * (u - v), a + b + c + d)
}

proof fn both_negative(a: Square, b: Square, c: Square, d: Square, u: Square, v: Square, r: Part) {
  require a + b + c + d >= 1, 2 * u + 2 * v <= a + b + c + d
  require is_clearly(pair_estimate(a, b, c, d, -u, -v), r)
  claim is_rounded(r, 2 * (-u - v), a + b + c + d)
}

// A rotation's rows and columns have a length of 1, and are at right angles.
proof fn matrix_is_orthogonal(q: Quaternion, i: Int, j: Int) {
  require 0 <= i < 3, 0 <= j < 3
  claim q.part(i, 0) * q.part(j, 0) + q.part(i, 1) * q.part(j, 1) + q.part(i, 2) * q.part(j, 2)
      == if i == j { q.norm() * q.norm() } else { 0 } by {
    cases i, j
  }

  claim q.part(0, i) * q.part(0, j) + q.part(1, i) * q.part(1, j) + q.part(2, i) * q.part(2, j)
    == if i == j { q.norm() * q.norm() } else { 0 }
}

proof fn rounded_is_small(rounded: Int, part: Int, norm: Int) {
  require 1 <= norm, -norm <= part <= norm, is_rounded(rounded, part, norm)
  claim -fine_one <= rounded <= fine_one
}

// Rounding two parts moves their product by little.
proof fn product_is_close(r: Int, p: Int, s: Int, q: Int, norm: Int) {
  require 1 <= norm,
    -norm <= p <= norm,
    -norm <= q <= norm,
    is_rounded(r, p, norm),
    is_rounded(s, q, norm)
  claim (r * s * (norm * norm) - p * q * fine_one * fine_one).abs() <= fine_one * (norm * norm)

  rounded_is_small(s, q, norm)
  (e, f) = (r * norm - p * fine_one, s * norm - q * fine_one)
  fixed.product_is_small(2 * e, norm, s * norm, fine_one * norm)
  fixed.product_is_small(2 * f, norm, p, norm)
}

// The most that rounding moves the dot product of two axes.
pub const drift = 3 * fine_one

// Whether three axes are those of a rotation, but for rounding.
pub spec fn is_rotation(axes: [Direction; 3]) -> Bool {
  (every i in 0..3, k in 0..3 { -fine_one <= axes[i][k] <= fine_one })
    and (every i in 0..3 { is_unit(axes[i], drift) })
    and every i in 0..3, j in 0..3 {
      (
        axes[0][i] * axes[0][j]
          + axes[1][i] * axes[1][j]
          + axes[2][i] * axes[2][j]
          - if i == j { fine_one * fine_one } else { 0 }
      ).abs() <= drift
    }
}

pub proof fn axes_are_a_rotation(q: Quaternion, axes: [Direction; 3]) {
  require q != Quaternion { w: 0 }, q.has_axes(axes)
  claim is_rotation(axes)

  norm = q.norm()
  prove every i in 0..3, k in 0..3 {
    -norm <= q.part(i, k) <= norm and -fine_one <= axes[i][k] <= fine_one
  }

  prove every i in 0..3 { is_unit(axes[i], drift) } by {
    matrix_is_orthogonal(q, i, i)
    product_is_close(axes[i][0], q.part(i, 0), axes[i][0], q.part(i, 0), norm)
    product_is_close(axes[i][1], q.part(i, 1), axes[i][1], q.part(i, 1), norm)
    product_is_close(axes[i][2], q.part(i, 2), axes[i][2], q.part(i, 2), norm)
    factor_cancels(inner(axes[i], axes[i]) - fine_one * fine_one, drift, norm * norm)
  }

  prove every i in 0..3, j in 0..3 {
    (
      axes[0][i] * axes[0][j]
        + axes[1][i] * axes[1][j]
        + axes[2][i] * axes[2][j]
        - if i == j { fine_one * fine_one } else { 0 }
    ).abs() <= drift
  } by {
    matrix_is_orthogonal(q, i, j)
    product_is_close(axes[0][i], q.part(0, i), axes[0][j], q.part(0, j), norm)
    product_is_close(axes[1][i], q.part(1, i), axes[1][j], q.part(1, j), norm)
    product_is_close(axes[2][i], q.part(2, i), axes[2][j], q.part(2, j), norm)
    sum = axes[0][i] * axes[0][j] + axes[1][i] * axes[1][j] + axes[2][i] * axes[2][j]
    if i == j {
      factor_cancels(sum - fine_one * fine_one, drift, norm * norm)
    } else {
      factor_cancels(sum, drift, norm * norm)
    }
  }
}

proof fn factor_cancels(n: Int, bound: Int, factor: Int) {
  require factor > 0, (n * factor).abs() <= bound * factor
  claim n.abs() <= bound
}
