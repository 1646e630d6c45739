// Chooses a few contacts that hold a body as well as all of them would.
//
// The deepest is kept first. The others are its rivals, and `Batch.score` says which comes next.

import ./contact { Contact, Reach, Spot, Unit }
import ./cube { tolerance }
import ./fixed { Vector, cross, dot, half, one, taxicab_length }
import ./pose { Origin }

pub type Limit = Int where it >= 1

// Two normals count as alike if they're less than 60 degrees apart.
const alike = one * half

// Of two contacts that are closer than this and have alike normals, only one is kept.
const spacing = half

// The first few contacts are chosen to enclose as much area as they can, since that's what stops a
// body from tipping. Any more go in the widest gaps.
const outline_size = 4

type Lane = Int where 0 <= it < 8

// A Bool that's as wide as a lane's other numbers. Plain ones make trimming slower.
type Flag = u32

const no: Flag = 0
const yes: Flag = 1

// Eight rivals, one in each lane.
data Batch {
  // Their positions in the whole list.
  numbers: [Int; 8] = [0; 8],
  points: [[Reach; 8]; 3] = [[0; 8]; 3],
  normals: [[Unit; 8]; 3] = [[0; 8]; 3],
  depths: [u32; 8] = [0; 8],

  // A rival is pressed if it has some depth. It only grazes if it has none, and its normal isn't
  // like the deepest contact's.
  is_pressed: [Flag; 8] = [no; 8],
  only_grazes: [Flag; 8] = [no; 8],

  // These change as contacts are kept. A gap is the distance to the nearest of those. A rival
  // pushes in a new direction until one has a normal like its own, and is out of the running once
  // such a one is within `spacing` of it. A lane with no rival is never in the running.
  gaps: [u32; 8] = [0; 8],
  is_new_direction: [Flag; 8] = [no; 8],
  is_running: [Flag; 8] = [no; 8],
}

// It's more than any spread.
const new_direction_bonus: u64 = 1 << 63

// The rival with the highest score is kept next, and one that scores 0 can't be. Those that push in
// a new direction come first, by depth, and then the others, by spread. But one that only grazes
// holds nothing up, so it waits until none that's pressed is left.
inline fn Batch.score(self, lane: Lane, spread: u64, is_any_pressed: Flag) -> u64 {
  proved require spread < u64.max_value()

  must_wait = (@only_grazes[lane] & is_any_pressed) != no
  if @is_running[lane] == no or must_wait { return 0 }
  if @is_new_direction[lane] != no { new_direction_bonus + @depths[lane] } else { spread + 1 }
}

// Returns up to `limit` contacts, with the deepest first. The spots have to be those of one pair of
// bodies.
pub simd fn trim(spots: [Spot], origin: Origin, limit: Limit) -> List<Contact> {
  claim result.is_empty() == spots.is_empty() and result.size <= limit
  claim every spot in spots { spot.depth <= result[0].depth }
  claim every kept in result { spots.any(spot => spot.contact(origin) == kept) }

  deepest = spots.find_max_by(spot => spot.depth) else return []
  var kept = List<Contact>()
  var batches = if limit > 1 { rivals_of(spots[deepest], spots) } else { List<Batch>() }
  kept.reserve_exact(if batches.is_empty() { 1 } else { min(limit, spots.size) })
  kept.push(spots[deepest].contact(origin))

  var outline = [spots[deepest].point; outline_size], latest = deepest
  while kept.size < limit and not batches.is_empty() {
    latest = choose_next(edit batches, spots[latest], outline, kept.size, proof_only(spots.size))
      else break
    if kept.size < outline_size { outline[kept.size] = spots[latest].point }
    kept.push(spots[latest].contact(origin))
  }

  kept
}

spec fn are_numbered(batches: [Batch], count: Int) -> Bool {
  every batch in batches {
    every number in batch.numbers { 0 <= number < count }
  }
}

// The contacts that one doesn't make redundant. After a light touch, there are often none.
inline fn rivals_of(kept: Spot, spots: [Spot]) -> List<Batch> {
  claim are_numbered(result, spots.size)

  var batches = List<Batch>(), count: Size = 0
  for number, spot in spots {
    (gap, is_alike) = compare(spot.point, spot.normal, kept)
    if is_alike & (gap < spacing) { continue }
    if count == 0 { batches.reserve_exact((spots.size - number + 7) >> 3) }
    if count & 7 == 0 { batches.push(Batch {}) }
    edit batch = batches[count >> 3]
    lane = count & 7
    for axis in 0..3 {
      (batch.points[axis][lane], batch.normals[axis][lane]) = (spot.point[axis], spot.normal[axis])
    }

    batch.numbers[lane] = number
    batch.depths[lane] = spot.depth
    batch.is_pressed[lane] = if is_pressed(spot) { yes } else { no }
    batch.only_grazes[lane] = if is_pressed(spot) or is_alike { no } else { yes }
    batch.gaps[lane] = u32(gap)
    batch.is_new_direction[lane] = yes
    batch.is_running[lane] = yes
    count += 1
  }

  batches
}

// Rounding can give a little depth to a turned surface that's only flush.
inline fn is_pressed(spot: Spot) -> Bool {
  spot.depth > tolerance or (spot.depth > 0 and spot.normal.count(part => part != 0) == 1)
}

// A contact's distance from one that's kept, and whether their normals are alike.
inline fn compare(point: [Reach; 3], normal: [Unit; 3], kept: Spot) -> (Int, Bool) {
  agreement =
    dot([normal[0], normal[1], normal[2]], [kept.normal[0], kept.normal[1], kept.normal[2]])
  (taxicab_length(between(point, kept.point)), agreement > alike)
}

// Brings the batches up to date with the last contact that was kept, and returns the position of
// the best one to add. The earliest wins a tie.
simd fn choose_next(
  edit batches: [Batch],
  latest: Spot,
  outline: [[Reach; 3]; outline_size],
  kept_count: Int,
  spot_count: ProofOnly<Int>,
) -> Int? {
  proved require are_numbered(batches, spot_count), spot_count > 0
  claim are_numbered(batches, spot_count)
  claim if result is some(next) { 0 <= next < spot_count }

  var is_any_pressed = no
  for edit batch in batches {
    batch.update(latest)
    for k in 0..8 { is_any_pressed |= batch.is_pressed[k] & batch.is_running[k] }
  }

  var best_scores = [u64(0); 8], best_numbers = [0; 8]
  for batch in batches {
    invariant every number in best_numbers { 0 <= number < spot_count }

    spreads = batch.spreads(outline, kept_count)
    for k in 0..8 {
      score = batch.score(k, spreads[k], is_any_pressed)
      best_numbers[k] = if score > best_scores[k] { batch.numbers[k] } else { best_numbers[k] }
      best_scores[k] = max(best_scores[k], score)
    }
  }

  var best: u64 = 0, earliest = Int.max_value()
  for k in 0..8 { best = max(best, best_scores[k]) }
  for k in 0..8 {
    earliest = min(earliest, if best_scores[k] == best { best_numbers[k] } else { Int.max_value() })
  }

  if best == 0 { none } else { earliest }
}

inline fn Batch.update(edit self, kept: Spot) {
  for k in 0..8 {
    (distance, is_alike) =
      compare(@point(k), [@normals[0][k], @normals[1][k], @normals[2][k]], kept)
    @gaps[k] = min(@gaps[k], u32(distance))
    @is_new_direction[k] = if is_alike { no } else { @is_new_direction[k] }
    @is_running[k] = if is_alike & (distance < spacing) { no } else { @is_running[k] }
  }
}

// How much each rival would spread the kept contacts. That's the area of the triangles that it
// makes with them. Its gap decides among points in a line, and alone once the outline is complete.
inline fn Batch.spreads(self, outline: [[Reach; 3]; outline_size], kept_count: Int) -> [u64; 8] {
  claim every spread in result { spread < u64.max_value() }

  var areas = [u64(0); 8]
  if kept_count == 2 {
    for k in 0..8 { areas[k] = area(@point(k), outline[0], outline[1]) }
  } else if kept_count == 3 {
    for k in 0..8 {
      areas[k] = area(@point(k), outline[0], outline[1])
        + area(@point(k), outline[0], outline[2])
        + area(@point(k), outline[1], outline[2])
    }
  }

  gap_weight: u32 = if kept_count < outline_size { one / 8 } else { 1 }
  var spreads = [u64(0); 8]
  for k in 0..8 { spreads[k] = areas[k] + u64(@gaps[k]) * u64(gap_weight) }
  spreads
}

inline fn Batch.point(self, lane: Lane) -> [Reach; 3] {
  [@points[0][lane], @points[1][lane], @points[2][lane]]
}

// Stands for the area of a triangle. Taxicab lengths need no square root, and rank areas in one
// plane correctly.
inline fn area(point: [Reach; 3], a: [Reach; 3], b: [Reach; 3]) -> u64 {
  u64(taxicab_length(cross(between(point, a), between(b, a))))
}

inline fn between(a: [Reach; 3], b: [Reach; 3]) -> Vector {
  (x, y, z) = (a[0] - b[0], a[1] - b[1], a[2] - b[2])
  [x, y, z]
}
