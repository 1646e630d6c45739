// Bounds the space that two turned boxes share, in each one's own grid. Two bodies that have just
// met share only a few cells, so this rules out nearly all of their bricks at once.
//
// Every vertex of that space is on an edge of one box and inside the other. So each box's 12 edges
// are clipped to the other box, one in each lane, and the bounds are those of what's left of them.

part proofs/shared_space

import ./brick { Axis }
import ./fixed { fine_one, one }
import ./grid { max_side }
import ./lanes { Lanes, greater, lesser }
import ./region { Bound, Region }
import ./transform { Transform, Transforms }

// A body's box reaches from its grid's first corner to here.
pub type Extent = [Int; 3]

pub data SharedRegions { in_first: Region, in_second: Region }

// In cells. A box is widened by this for its edges, and by twice as much for clipping, so no vertex
// is lost. `margin_covers_the_floats` proves that it's enough, even for the longest bodies.
const margin: F32 = 0.03125

// Four edges run along x, four along y and four along z. The last four lanes repeat those before.
const runs_along: [Lanes; 3] = [
  [1, 1, 1, 1, 0, 0, 0, 0, 0, 0, 0, 0, 0, 0, 0, 0],
  [0, 0, 0, 0, 1, 1, 1, 1, 0, 0, 0, 0, 0, 0, 0, 0],
  [0, 0, 0, 0, 0, 0, 0, 0, 1, 1, 1, 1, 1, 1, 1, 1],
]

const starts_high: [Lanes; 3] = [
  [0, 0, 0, 0, 0, 1, 0, 1, 0, 0, 1, 1, 0, 0, 1, 1],
  [0, 0, 1, 1, 0, 0, 0, 0, 0, 1, 0, 1, 0, 1, 0, 1],
  [0, 1, 0, 1, 0, 0, 1, 1, 0, 0, 0, 0, 0, 0, 0, 0],
]

// It's added to a slope so that none is 0, and is far smaller than any other.
const tiny: F32 = 1e-12

// How far an edge reaches if none of it is left.
const nowhere: F32 = -1e9

// Returns none if the boxes are apart.
pub inline fn find(first: Extent, second: Extent, transforms: Transforms) -> SharedRegions? {
  (a, b) = clip_edges(first, second, transforms.first_in_second)
  (c, d) = clip_edges(second, first, transforms.second_in_first)
  var in_first = [F32(0); 16], in_second = [F32(0); 16], ends = [Bound(0); 16]
  for k in 0..16 {
    (in_first[k], in_second[k]) = (greater(a[k], d[k]), greater(b[k], c[k]))
  }

  reaches = fold(in_first, in_second)
  if reaches[0] < nowhere / 2.0 { return none }
  for k in 0..16 {
    ends[k] = i32((reaches[k] * signs[k]).to_int_clamped(0, max_side - 1))
  }

  SharedRegions {
    in_first: Region { first: [ends[0], ends[2], ends[4]], last: [ends[1], ends[3], ends[5]] },
    in_second: Region { first: [ends[8], ends[10], ends[12]], last: [ends[9], ends[11], ends[13]] },
  }
}

const signs: Lanes = [-1, 1, -1, 1, -1, 1, -1, 1, -1, 1, -1, 1, -1, 1, -1, 1]

// Returns how far the clipped edges reach in their own grid, and in the other. Each has two lanes
// for going back along x, two for going forward, and then the same for y and z.
inline fn clip_edges(own: Extent, other: Extent, transform: Transform) -> (Lanes, Lanes) {
  var parts = [F32(0); 16], sides = [F32(0); 3], starts = [[F32(0); 16]; 3]
  for k in 0..16 {
    parts[k] = in_cells(
      if k < 12 { transform.axes[k / 4][k % 4] } else { transform.origin[k % 4] },
      scales[k],
    )
  }

  for axis in 0..3 {
    sides[axis] = F32(own[axis]) + 2.0 * margin
    for k in 0..16 {
      starts[axis][k] = starts_high[axis][k] * sides[axis] - margin
    }
  }

  // `enters` and `leaves` are distances along each edge.
  var enters = [F32(0); 16], leaves = [F32(0); 16]
  var placed = [[F32(0); 16]; 3], slopes = [[F32(0); 16]; 3], inverses = [F32(0); 16]
  for k in 0..16 {
    inverses[k] = 1.0 / parts[k]
    leaves[k] =
      runs_along[0][k] * sides[0] + runs_along[1][k] * sides[1] + runs_along[2][k] * sides[2]
  }

  for axis in 0..3 {
    for k in 0..16 {
      at = place(
        parts[12 + axis],
        [starts[0][k], starts[1][k], starts[2][k]],
        [parts[axis], parts[4 + axis], parts[8 + axis]],
      )
      (enter, leave) = crossing(at, inverses[4 * min(k / 4, 2) + axis], other[axis])
      (enters[k], leaves[k]) = (greater(enters[k], enter), lesser(leaves[k], leave))
      (placed[axis][k], slopes[axis][k]) = (at, parts[4 * min(k / 4, 2) + axis])
    }
  }

  (reaches_of(starts, runs_along, enters, leaves), reaches_of(placed, slopes, enters, leaves))
}

inline fn in_cells(part: i32, scale: F32) -> F32 { F32(part) * scale + tiny }

// Where a point is on one of the other grid's axes.
inline fn place(origin: F32, point: [F32; 3], slopes: [F32; 3]) -> F32 {
  origin + point[0] * slopes[0] + (point[1] * slopes[1] + point[2] * slopes[2])
}

// How far along an edge it enters and leaves the other box, as far as one axis says.
inline fn crossing(at: F32, inverse: F32, side: Int) -> (F32, F32) {
  (to_low, to_high) = ((-2.0 * margin - at) * inverse, (F32(side) + 2.0 * margin - at) * inverse)
  (lesser(to_low, to_high), greater(to_low, to_high))
}

// How far a part of an edge reaches back along an axis, and how far forward.
inline fn reach(start: F32, slope: F32, enters: F32, leaves: F32) -> (F32, F32) {
  middle = start + slope * ((enters + leaves) * 0.5)
  radius = slope.abs() * ((leaves - enters) * 0.5)
  (radius - middle, radius + middle)
}

// These turn a transform's 16 numbers into cells.
const scales = list_scales()

fn list_scales() -> Lanes {
  var all = [F32(0); 16]
  for k in 0..16 {
    all[k] = 1.0 / F32(if k < 12 { fine_one } else { one })
  }

  all
}

inline fn reaches_of(
  starts: [Lanes; 3],
  slopes: [Lanes; 3],
  enters: Lanes,
  leaves: Lanes,
) -> Lanes {
  var both = [[F32(0); 16]; 3]
  for axis in 0..3 {
    var back = [F32(0); 16], forward = [F32(0); 16]
    for k in 0..16 {
      (behind, ahead) = reach(starts[axis][k], slopes[axis][k], enters[k], leaves[k])
      back[k] = if enters[k] <= leaves[k] { behind } else { nowhere }
      forward[k] = if enters[k] <= leaves[k] { ahead } else { nowhere }
    }

    both[axis] = fold(back, forward)
  }

  fold(fold(both[0], both[1]), fold(both[2], both[2]))
}

// The greater of each two neighboring lanes, with those of `a` first.
inline fn fold(a: Lanes, b: Lanes) -> Lanes {
  var even = [F32(0); 16], odd = [F32(0); 16]
  for k in 0..16 {
    even[k] = if k < 8 { a[2 * k % 16] } else { b[2 * k % 16] }
  }

  for k in 0..16 {
    odd[k] = if k < 8 { a[(2 * k + 1) % 16] } else { b[(2 * k + 1) % 16] }
  }

  for k in 0..16 { even[k] = greater(even[k], odd[k]) }
  even
}
