// Bounds the errors of the floats that clip one edge, on one of the other grid's axes. The true
// values are worked out in F64, whose own rounding the proofs allow for.

part of shared_space

// An origin that's further off than this is in a body that can't touch the other.
const max_origin = 3 * max_side * one

spec fn true_slope(part: i32) -> F64 { F64(part) / F64(fine_one) }

spec fn true_place(origin: i32, point: [F32; 3], slopes: [transform.Fine; 3]) -> F64 {
  F64(origin) / F64(one)
    + F64(point[0]) * true_slope(slopes[0])
    + F64(point[1]) * true_slope(slopes[1])
    + F64(point[2]) * true_slope(slopes[2])
}

// Take a point that's some distance along an edge, and is truly within the margin of the other box.
// Clipping keeps it, and any part of the edge that has it is found to reach all but as far as it
// does. What that falls short by still leaves a quarter of the margin.
pub proof fn margin_covers_the_floats(
  origin: i32,
  start: [F32; 3],
  slopes: [transform.Fine; 3],
  along: transform.Fine,
  side: Int,
  distance: F32,
  enters: F32,
  leaves: F32,
) {
  require -max_origin <= origin <= max_origin, 0 <= side <= max_side
  require start[0].abs() <= 4097.0, start[1].abs() <= 4097.0, start[2].abs() <= 4097.0
  require 0.0 <= enters <= distance <= leaves <= 4097.0

  spec truly = true_place(origin, start, slopes) + F64(distance) * true_slope(along)

  require -F64(margin) <= truly <= F64(side) + F64(margin)

  spec slope = in_cells(along, scales[0])
  spec rounded = [
    in_cells(slopes[0], scales[0]),
    in_cells(slopes[1], scales[0]),
    in_cells(slopes[2], scales[0]),
  ]
  spec at = place(in_cells(origin, scales[12]), start, rounded)
  claim crossing(at, 1.0 / slope, side).0 <= distance <= crossing(at, 1.0 / slope, side).1
  claim F64(reach(at, slope, enters, leaves).0) >= -truly - 0.75 * F64(margin)
  claim F64(reach(at, slope, enters, leaves).1) >= truly - 0.75 * F64(margin)

  slope_is_close(along)
  slope_is_close(slopes[0])
  slope_is_close(slopes[1])
  slope_is_close(slopes[2])
  origin_is_close(origin)
  place_is_close(in_cells(origin, scales[12]), start, rounded)
  prove (F64(at) - true_place(origin, start, slopes)).abs() <= 0.012
  prove (F64(at) + F64(distance) * F64(slope) - truly).abs() <= 0.014
  prove at.abs() <= 8300.0
  if slope > 0.0 {
    rising_edge_is_kept(at, slope, side, distance)
  } else {
    falling_edge_is_kept(at, slope, side, distance)
  }

  reach_is_close(at, slope, enters, leaves, distance)
  (back, forward) = reach(at, slope, enters, leaves)
  errors_add_up(F64(back), F64(forward), F64(at) + F64(distance) * F64(slope), truly)
}

proof fn errors_add_up(back: F64, forward: F64, estimate: F64, truly: F64) {
  require truly.abs() <= 4100.0,
    (estimate - truly).abs() <= 0.014,
    back.abs() <= 1e5,
    forward.abs() <= 1e5
  require back >= -estimate - 0.006, forward >= estimate - 0.006
  claim back >= -truly - 0.75 * F64(margin) and forward >= truly - 0.75 * F64(margin)
}

proof fn slope_is_close(part: transform.Fine) {
  claim (F64(in_cells(part, scales[0])) - true_slope(part)).abs() <= 3e-7
  claim 1e-13 <= in_cells(part, scales[0]).abs() <= 1.001
}

proof fn origin_is_close(origin: i32) {
  require -max_origin <= origin <= max_origin
  claim (F64(in_cells(origin, scales[12])) - F64(origin) / F64(one)).abs() <= 0.0035
  claim in_cells(origin, scales[12]).abs() <= 12_300.0
}

proof fn place_is_close(origin: F32, point: [F32; 3], slopes: [F32; 3]) {
  require origin.abs() <= 12_300.0
  require point[0].abs() <= 4097.0, point[1].abs() <= 4097.0, point[2].abs() <= 4097.0
  require slopes[0].abs() <= 1.001, slopes[1].abs() <= 1.001, slopes[2].abs() <= 1.001

  spec exact = F64(origin)
    + F64(point[0]) * F64(slopes[0])
    + F64(point[1]) * F64(slopes[1])
    + F64(point[2]) * F64(slopes[2])
  claim (F64(place(origin, point, slopes)) - exact).abs() <= 0.004
}

spec fn is_well_inside(at: F32, slope: F32, side: Int, distance: F32) -> Bool {
  at.abs() <= 8300.0
    and 0 <= side <= max_side
    and 0.0 <= distance <= 4097.0
    and 0.006 - 2.0 * F64(margin)
      <= F64(at) + F64(distance) * F64(slope)
      <= F64(side) + 2.0 * F64(margin) - 0.006
}

proof fn rising_edge_is_kept(at: F32, slope: F32, side: Int, distance: F32) {
  require 1e-13 <= slope <= 1.001, is_well_inside(at, slope, side, distance)
  claim crossing(at, 1.0 / slope, side).0 <= distance <= crossing(at, 1.0 / slope, side).1
}

proof fn falling_edge_is_kept(at: F32, slope: F32, side: Int, distance: F32) {
  require -1.001 <= slope <= -1e-13, is_well_inside(at, slope, side, distance)
  claim crossing(at, 1.0 / slope, side).0 <= distance <= crossing(at, 1.0 / slope, side).1
}

proof fn reach_is_close(at: F32, slope: F32, enters: F32, leaves: F32, distance: F32) {
  require at.abs() <= 8300.0, slope.abs() <= 1.001, 0.0 <= enters <= distance <= leaves <= 4097.0

  spec truly = F64(at) + F64(distance) * F64(slope)
  claim F64(reach(at, slope, enters, leaves).0).abs() <= 1e5
    and F64(reach(at, slope, enters, leaves).1).abs() <= 1e5
  claim F64(reach(at, slope, enters, leaves).0) >= -truly - 0.006
  claim F64(reach(at, slope, enters, leaves).1) >= truly - 0.006
}
