// Times frames of 500 sweeps, and single sweeps of the largest bodies. With --slowest, it times the
// slowest sweeps that have been found instead.

import random { Rng }
import voxeltouch { Body, Cell, Motion, Placement, Quaternion, Vector, max_side, one }
import ./bodies { ball, middle, random_rotation }

const pair_count = 500

// How far into a floor a body that slides is.
const sink = one / 32

// How far into a floor a body that parts from it starts.
const dent = 3 * one / 8

const half_turn = Quaternion { w: 0, y: 1 }

// Both of these are about the middle of the body's grid.
fn moving(body: Body, from: Vector, to: Vector, start: Quaternion, end: Quaternion) -> Motion {
  Motion.new(
    Placement { position: from, rotation: start },
    Placement { position: to, rotation: end },
    middle(body),
  )
}

fn turning(body: Body, position: Vector, end: Quaternion = Quaternion {}) -> Motion {
  moving(body, position, position, Quaternion {}, end)
}

// From any rotation, it turns by about a tenth of a radian.
fn tumbling(edit rng: Rng, body: Body, from: Vector, to: Vector) -> Motion {
  start = random_rotation(edit rng)
  Quaternion { w, x, y, z } = random_rotation(edit rng)
  end = Quaternion {
    w: start.w + w / 20,
    x: start.x + x / 20,
    y: start.y + y / 20,
    z: start.z + z / 20,
  }

  moving(body, from, to, start, end)
}

// One body passes the other, a few cells from its grid's corners.
fn missing_pair(edit rng: Rng, body: Body, distance: Int) -> (Motion, Motion) {
  (aside, reach) = ((2 * body.size[0] + 1) * one, distance * one / 2)
  passing = tumbling(edit rng, body, [-reach, aside, 0], [reach, aside, 0])
  (tumbling(edit rng, body, [0; 3], [0; 3]), passing)
}

fn hitting_pair(edit rng: Rng, body: Body) -> (Motion, Motion) {
  thrown = tumbling(edit rng, body, [2 * body.size[0] * one, 0, 0], [0; 3])
  (tumbling(edit rng, body, [0; 3], [0; 3]), thrown)
}

// It slides five cells, and turns a little.
fn sliding_pair(
  edit rng: Rng,
  floor: Body,
  body: Body,
  depth: Int = sink,
  rise: Int = 0,
) -> (Motion, Motion) {
  [x, y, z] = [rng.below(9 * one), middle(floor)[1] + middle(body)[1] - depth, rng.below(9 * one)]
  heading = i32(rng.below(1000))
  (start, end) = (Quaternion { w: 1000, y: heading }, Quaternion { w: 1000, y: heading + 50 })
  (
    turning(floor, [0; 3]),
    moving(body, [x, y, z], [x + 4 * one, y + rise, z + 3 * one], start, end),
  )
}

fn time_sweeps(name: Str, first: Body, second: Body, motions: [(Motion, Motion)], tries: Int = 20) {
  var best = 1h, moments = List<voxeltouch.Instant>()
  for _ in 0..tries {
    start = Clock.monotonic()
    moments = motions.filter_map(((a, b)) => voxeltouch.sweep(first, a, second, b)?.moment)
    best = min(best, Clock.monotonic() - start)
  }

  hits = "{moments.size} hit, at moments that add up to {moments.sum()}"
  Console.print(
    "{name.pad_end(44)} {best.micros()} us for {motions.size.with_noun("pair")}: {hits}"
  )
}

fn time_frames() {
  var rng = random.new(1), skim_rng = random.new(2)
  floor = Body.filled_by([256, 4, 256], _ => true)
  for (name, body) in [
    ("chips", Body.filled_by([2; 3], _ => true)),
    ("boxes", Body.filled_by([16; 3], _ => true)),
    ("balls", ball(20)),
    ("rubble", Body.filled_by([18; 3], _ => rng.chance(0.7))),
  ] {
    for distance in [5, 4096] {
      misses = List.filled_by(pair_count, _ => missing_pair(edit rng, body, distance))
      time_sweeps("{name}, missing over {distance} cells", body, body, misses)
    }

    slides = List.filled_by(pair_count, _ => sliding_pair(edit rng, floor, body))
    time_sweeps("{name}, sliding", floor, body, slides)
    skims =
      List.filled_by(pair_count, _ => sliding_pair(edit skim_rng, floor, body, dent, one / 16))
    time_sweeps("{name}, skimming", floor, body, skims)
    hits = List.filled_by(pair_count, _ => hitting_pair(edit rng, body))
    time_sweeps("{name}, hitting", body, body, hits)
  }
}

fn time_largest() {
  (far, level) = (max_side * one / 2, Quaternion {})
  chip = Body.filled_by([2; 3], _ => true)
  hall = Body.new([max_side; 3], [[0; 3], [max_side - 1; 3]])
  flight = moving(chip, [-far, -far, far], [far, far, -far], level, half_turn)
  time_sweeps("a chip across the largest grid", hall, chip, [(turning(hall, [0; 3]), flight)])

  plate = Body.filled_by([max_side, 4, max_side], _ => true)
  below = turning(plate, [0; 3])
  slide = moving(chip, [-far, 3 * one - sink, -far], [far, 3 * one - sink, far], level, half_turn)
  time_sweeps("a chip sliding across the widest plate", plate, chip, [(below, slide)])
  spin = turning(plate, [0, 4 * one - sink, 0], half_turn)
  time_sweeps("the widest plates, spinning face to face", plate, plate, [(below, spin)])
  landing = moving(plate, [0, 5 * one, 0], [far, 3 * one, 0], level, half_turn)
  time_sweeps("the widest plates, spinning as they meet", plate, plate, [(below, landing)])

  low = 3 * one - dent
  skim = moving(chip, [-far, low, -far], [far, low + one / 64, far], level, half_turn)
  time_sweeps("a chip skimming across the widest plate", plate, chip, [(below, skim)])
  parting = moving(plate, [0, low + one, 0], [0, low + one + one / 64, 0], level, half_turn)
  time_sweeps("the widest plates, spinning as they part", plate, plate, [(below, parting)])

  // It's stopped at the first moment, after a search for a way out of the dent.
  walled = Body.filled_by([max_side, 8, max_side], ([x, y, _]) => y < 4 or x == max_side - 9)
  time_sweeps("a chip skimming into a far wall", walled, chip, [(below, skim)])
}

// A disc makes a half turn in a ring that's two cells from it all round.
fn time_bearing(side: Int) {
  disc = Body.filled_by([side, 1, side], cell => from_axle(cell, side) < side / 2 - 4)
  ring = Body.filled_by([side, 1, side], cell => from_axle(cell, side) >= side / 2 - 2)
  motions = (turning(ring, [0; 3]), turning(disc, [0; 3], half_turn))
  time_sweeps("a disc of {side} cells, spinning in a ring", ring, disc, [motions], 1)
}

// The same, but each body is rings all the way in, with the other's between them.
fn time_nested_rings(side: Int) {
  outer = Body.filled_by([side, 1, side], cell => is_in_ring(cell, side, 3))
  inner = Body.filled_by([side, 1, side], cell => is_in_ring(cell, side, 0))
  motions = (turning(outer, [0; 3]), turning(inner, [0; 3], half_turn))
  time_sweeps("nested rings of {side} cells, spinning", outer, inner, [motions], 1)
}

fn is_in_ring(cell: Cell, side: Int, first: Int) -> Bool {
  from_axle(cell, side) < side / 2 and from_axle(cell, side) % 6 == first
}

// How many whole cells a cell's center is from the upright line through its grid's middle.
fn from_axle(cell: Cell, side: Int) -> Int {
  ((2 * cell[0] + 1 - side).pow(2) + (2 * cell[2] + 1 - side).pow(2)).isqrt() / 2
}

fn main() {
  if Env.args().is_empty() {
    time_frames()
    time_largest()
    return
  }

  for side in [64, 512, max_side] { time_bearing(side) }
  for side in [64, 512, 1024] { time_nested_rings(side) }
}
