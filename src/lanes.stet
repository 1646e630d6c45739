// Floats in vectors.

pub type Lanes = [F32; 16]

// These take one instruction, where `min` and `max` take three to handle a NaN.
pub inline fn greater(a: F32, b: F32) -> F32 {
  if a > b { a } else { b }
}

pub inline fn lesser(a: F32, b: F32) -> F32 {
  if a < b { a } else { b }
}
