// Tries the clipping's two float kernels on every input that an edge can give them, against integer
// arithmetic. They rely on some roundings being exact, which the prover can't follow. That's six
// billion cases, so test/clip.sh builds this with optimizing, and runs it.

import masks
import ../src/clip { product, quotient }
import ../src/fixed { one }

// An edge's length on one axis, in fixed point. Rounding its ends can take it 1 past `one`.
const longest = one + 1

type Length = i32 where 0 <= it <= longest

const lanes: [Length; 16] = [0, 1, 2, 3, 4, 5, 6, 7, 8, 9, 10, 11, 12, 13, 14, 15]
const side = F32(one)

// An edge that's outside a block for some distance is outside for this share of its length.
simd fn count_wrong_quotients(length: Length) -> Int {
  divisor = F32(length) * (1.0 / side)
  var wrong = 0
  for first in 0..length + 1 by 16 {
    var distances = [Length(0); 16], found = [F32(0); 16], halves = [i32(0); 16], errors = [0; 16]
    for k in 0..16 { distances[k] = min(first + lanes[k], length) }
    for k in 0..16 {
      found[k] = 2.0 * quotient(F32(distances[k]), divisor, 1.0 / divisor)
    }

    for k in 0..16 { halves[k] = i32(found[k].to_int_clamped(-1, 4 * one)) }
    for k in 0..16 {
      errors[k] = (Int(halves[k]) * Int(length) - Int(distances[k]) * (2 * one)).abs()
    }

    // A whole number has to be exact, and a half has to be out by less than a half.
    is_right = masks.bitmask_x16(k => F32(halves[k]) == found[k])
      & masks.bitmask_x16(k => (errors[k] == 0) | ((halves[k] & 1 == 1) & (errors[k] < length)))
    wrong += (~is_right).count_ones()
  }

  wrong
}

simd fn count_wrong_products(length: Length) -> Int {
  var wrong = 0
  for first in i32(0)..one + 1 by 16 {
    var shares = [Length(0); 16], found = [i32(0); 16]
    for k in 0..16 { shares[k] = min(first + lanes[k], one) }
    for k in 0..16 {
      found[k] = product(F32(length) * (1.0 / side), F32(shares[k]))
    }

    wrong += masks.bitmask_x16(k => found[k] != (Int(length) * Int(shares[k])) >> 16).count_ones()
  }

  wrong
}

fn main() {
  var wrong = count_wrong_products(0)
  for length in 1..=longest {
    wrong += count_wrong_quotients(i32(length)) + count_wrong_products(i32(length))
  }

  Console.print("{wrong} wrong")
}
