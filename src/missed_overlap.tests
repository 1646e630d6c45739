import random
import ./body { Body }
import ./contact { Contact }
import ./detecting { contacts_of, deepest, expect_cells_hold_points, random_step, tenth }
import ./fixed { Vector, half, minus, plus, times }
import ./model { Moving, Placed, random_rotation }
import ./motion { Motion, Placement }
import ./pose { Pose, Quaternion }
import ./samples { all_cells, solid }
import ./sweep as sweeps { Hit }
import ./sweeping { held_at, still, sweep, sweep_of }

// The second body takes a step of up to a cell. If the two were apart, taking it back parts them.
fn expect_fair_depth_after(step: Vector, a: Placed, b: Placed) {
  if model.deepest_overlap(a, b) > 0.0001 { return }
  moved = Placed { ..b, position: plus(b.position, step) }
  (cells_overlap, distance) = (model.deepest_overlap(a, moved), fixed.dot(step, step).isqrt())
  if cells_overlap <= 0.125 { return }
  for contacts in [contacts_of(a, moved), contacts_of(moved, a)] {
    expect F64(6 * deepest(contacts).depth) >= cells_overlap * 65_536.0
    expect deepest(contacts).depth <= 2 * (distance + 2 * tolerance)
  }
}

// Each cell of a grid goes to one body, to the other or to neither, so they fit exactly.
test "interlocked bodies that are nudged get a sixth of their cells' overlap" (seed: u32) {
  set_time_limit(120s)
  var rng = random.new(seed)
  for _ in 0..100 {
    cells = all_cells([3; 3]).filter(_ => rng.chance(0.5))
    rotation = model.random_rotation(edit rng)
    a = Placed {
      size: [3; 3],
      cells: cells.filter(_ => rng.chance(0.5)),
      position: [0; 3],
      rotation,
    }

    b = Placed { ..a, cells: cells.filter(cell => not a.cells.has(cell)) }
    expect_fair_depth_after(random_step(edit rng, 0.0, rng.between(tenth, one)), a, b)
  }
}

// The corner of a bin's rim is at the origin, and a box comes down on it from inside.
test "a box that steps into a rim's corner gets a sixth of their cells' overlap" (seed: u32) {
  set_time_limit(120s)
  var rng = random.new(seed)
  rim = Placed {
    size: [5, 2, 5],
    cells: all_cells([5, 2, 5]).filter(([x, _, z]) => x == 0 or z == 4),
    position: [5 * half, -one, -5 * half],
    rotation: Quaternion {},
  }

  parts = [100, -100, 400, -200].map(part => i32(part + rng.between(-20, 20)))
  box = Placed {
    size: [4, 5, 5],
    cells: all_cells([4, 5, 5]),
    position: plus([21 * one / 8, 2 * one, -25 * one / 8], random_step(edit rng, 0.0, tenth)),
    rotation: Quaternion { w: parts[0], x: parts[1], y: parts[2], z: parts[3] },
  }

  step = plus([-half, -5 * one / 8, 0], random_step(edit rng, 0.0, rng.below(one / 6)))
  expect_fair_depth_after(step, rim, box)
}

test "a box that's deep in the corner of a bin's rim is pushed out" {
  bin = Body.filled_by([8, 9, 10], ([x, y, z]) => y == 0 or x == 0 or x == 7 or z == 0 or z == 9)
  place = Placement {
    position: [17 * one / 8, 83 * one / 8 + each(0, 6554), 55 * one / 8],
    rotation: Quaternion { w: 1, x: -1, y: 4, z: -2 },
  }

  hit = sweep(bin, still(), solid([4, 5, 5]), Motion.new(place, place, times([4, 5, 5], half)))
  expect held_at(hit) is some(depth) and 35 * one <= 100 * depth <= 160 * one
  expect hit is some(Hit { contacts, .. }) and contacts[0].normal[1] > 0
}

test "slotted plates of any thickness are pushed back by as far as they went in" (seed: u32) {
  var rng = random.new(seed)
  (a, b) = model.random_slotted(edit rng)
  (turn, depth) = (Pose.new([0; 3], a.rotation), rng.between(one / 1000, one - tolerance))
  pushed = Placed { ..b, position: turn.to_world([0, 0, depth]) }
  for (contacts, sign) in [(contacts_of(a, pushed), -1), (contacts_of(pushed, a), 1)] {
    Contact { normal, depth: found, .. } = deepest(contacts)
    expect (found - depth).abs() <= tolerance
    expect fixed.taxicab_length(minus(normal, turn.to_world([0, 0, sign * one]))) <= 3
  }

  expect_cells_hold_points(a, pushed)
}

// Two slotted plates that are one cell thick. The second slides along its slot from one depth to
// another, and the slots' ends meet at 0.
fn sliding_plates(
  arm: Int,
  from: Int,
  to: Int,
  tilt: Quaternion = Quaternion {},
) -> (Moving, Moving) {
  ((level, upright), turn) = (model.slotted(1, 1, arm, tilt), Pose.new([0; 3], tilt))
  start = Placed { ..upright, position: turn.to_world([0, 0, from]) }
  (
    level.still(),
    start.moving_to(Placement { position: turn.to_world([0, 0, to]), rotation: tilt }),
  )
}

fn slide(arm: Int, from: Int, to: Int, tilt: Quaternion = Quaternion {}) -> Hit? {
  (level, upright) = sliding_plates(arm, from, to, tilt)
  sweep_of(level, upright)
}

test "slotted plates that are pushed too far together are pushed back, and can leave" {
  depth = 3 * one / 8
  (level, upright) = sliding_plates(arm: 4, from: depth, to: depth)
  (hit, swapped) = (sweep_of(level, upright), sweep_of(upright, level))
  expect held_at(hit) == depth and hit?.contacts[0].normal == [0, 0, -one]
  expect held_at(swapped) == depth and swapped?.contacts[0].normal == [0, 0, one]
  expect slide(arm: 4, from: depth, to: -9 * one) is none
}

test "slotted plates slide together until their slots' ends meet, however they're turned" (
  seed: u32,
) {
  var rng = random.new(seed)
  tilt = each(Quaternion {}, random_rotation(edit rng))
  along = Pose.new([0; 3], tilt).to_world([0, 0, one])
  hit = slide(arm: 4, from: -9 * one, to: one, tilt: tilt) else panic("the slot ends")
  expect 0 <= fixed.dot(hit.second.position, along) <= one * one / 8
  expect fixed.taxicab_length(plus(hit.contacts[0].normal, along)) <= 3
  expect slide(arm: 4, from: -9 * one, to: 0, tilt: tilt) is none
}

test "small slotted pieces that start half a cell in don't pass through" {
  depth = each(32_702, half, 32_834)
  hit = slide(arm: 1, from: depth, to: 5 * one)
  expect held_at(hit) == depth and hit?.contacts[0].normal == [0, 0, -one]
}
