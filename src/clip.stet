// Finds where line segments first meet blocks, 16 at a time.
//
// The floats here hold integers, so each sum is exact. Where a quotient or a product isn't, a fused
// multiply-add gives the sign of its error. So the answers are those of integer arithmetic, which
// checks/clip.stet confirms for every input.

import masks
import ./cube { tolerance }
import ./fixed { one }
import ./lanes { greater, lesser }

pub const batch_size = 16

// A coordinate in or near a grid, in fixed point.
pub type Position = i32 where -(1 << 29) < it < 1 << 29

// A point in each lane, an axis at a time.
pub type Points = [[Position; batch_size]; 3]

// Each segment is an edge of a cube, and its block is from `low` to `high`. No segment is wholly
// beyond one side of its block.
pub data Segments {
  from: Points = [[0; batch_size]; 3],
  to: Points = [[0; batch_size]; 3],
  low: Points = [[0; batch_size]; 3],
  high: Points = [[0; batch_size]; 3],
}

const side = F32(one)

// Returns a bit for each segment that meets its block, and moves its `from` to where it first does.
// A point that's only within the tolerance of the block is moved onto it.
pub simd fn Segments.clip(edit self) -> u16 {
  claim @low == old @low and @high == old @high
  claim every axis in 0..3, k in 0..batch_size {
    min(@low[axis][k], @high[axis][k]) <= @from[axis][k] <= @high[axis][k]
  }

  // These are the shares of each segment that are outside the block at each end, in fixed point.
  var before = [F32(0); batch_size]
  var after = [F32(0); batch_size]
  var lengths = [[F32(0); batch_size]; 3]
  for axis in 0..3 {
    for k in 0..batch_size {
      (from, to) = (@from[axis][k], @to[axis][k])
      (low, high) = (@low[axis][k] - tolerance, @high[axis][k] + tolerance)
      lengths[axis][k] = F32(to - from).abs() * (1.0 / side)
      length = greater(lengths[axis][k], 1.0 / side)
      inverse = 1.0 / length
      before[k] = greater(before[k], quotient(F32(max(low - from, from - high)), length, inverse))
      after[k] = greater(after[k], quotient(F32(max(low - to, to - high)), length, inverse))
    }
  }

  for k in 0..batch_size { before[k] = before[k].floor() }
  for axis in 0..3 {
    for k in 0..batch_size {
      invariant every done in 0..=axis, j in 0..batch_size {
        (done == axis and j >= k)
          or min(@low[done][j], @high[done][j]) <= @from[done][j] <= @high[done][j]
      }

      (from, step) = (@from[axis][k], product(lengths[axis][k], before[k]))
      reached = if @to[axis][k] < from { from - step } else { from + step }
      @from[axis][k] = min(max(reached, @low[axis][k]), @high[axis][k])
    }
  }

  masks.bitmask_x16(k => before[k] + after[k] <= side)
}

// The exact quotient if it's an integer, and otherwise halfway between the two integers around it.
// If the dividend is negative, so is the answer, but it may be rough.
pub inline fn quotient(dividend: F32, divisor: F32, inverse: F32) -> F32 {
  claim if -300_000.0 <= dividend <= -1.0 and 1e-5 <= divisor <= 1.01 and 0.99 <= inverse <= 1e5 {
    result < 0.0
  }

  nearest = (dividend * inverse).round_half_even()
  remainder = (-nearest).mul_add(divisor, dividend) * side
  nearest + lesser(greater(remainder, -0.5), 0.5)
}

// The exact product, rounded down.
pub inline fn product(a: F32, b: F32) -> i32 {
  nearest = i32((a * b).to_int_clamped(0, 2 * one))
  if a.mul_add(b, -F32(nearest)) < 0.0 { nearest - 1 } else { nearest }
}
