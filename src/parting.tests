// Sweeps of pairs that start deep: which of them are parting, how they bounce, and where they're
// stopped once they've left their dent.

import random { Rng }
import ./body { Body }
import ./detect
import ./fixed { half, minus, one, plus, times }
import ./model {
  Moving, deepest_overlap, moments_until, placed_box, random_moving, random_rotation,
}
import ./motion { Motion, Placement, last_moment }
import ./pose { Pose, Quaternion }
import ./samples { crate, solid, up }
import ./sweeping {
  Scene, backward, cells, chip, deepest_contacts, floor, fraction, held_at, hit_of, moving, normals,
  on_floor, random_scene, room, still, sweep, sweep_of,
}

const quarter = one / 4

test "a crate rises out of a dent, as either body and anywhere in the world" {
  far = [each(0, (1 << 43) * one); 3]
  rise = moving(plus(far, on_floor(2, quarter)), plus(far, cells(2, 9, 8)))
  expect sweep(floor(), still(far), crate(), rise) is none
  expect sweep(crate(), rise, floor(), still(far)) is none
}

test "a crate that skims isn't stopped, though it's still deep when the frame ends" {
  skim = moving(on_floor(2, quarter), on_floor(30, each(3 * one / 16, quarter - one / 64)))
  expect sweep(floor(), still(), crate(), skim) is none
}

test "a crate that starts deep is stopped at once if it rests, slides or sinks" {
  to = each(on_floor(2, quarter), on_floor(30, quarter), on_floor(90, quarter), on_floor(2, half))
  expect held_at(sweep(floor(), still(), crate(), moving(on_floor(2, quarter), to))) == quarter
}

test "the floor's travel counts toward parting" {
  from = on_floor(2, quarter)
  expect sweep(floor(), moving([0; 3], cells(0, -1, 0)), crate(), still(from)) is none
  hit = sweep(floor(), moving([0; 3], cells(0, 2, 0)), crate(), moving(from, plus(from, up)))
  expect held_at(hit) == quarter
}

test "a crate rises from up to 3/8 deep, and from no deeper" {
  depth = each(one / 8 + 1, 3 * one / 8, 3 * one / 8 + 1, half)
  hit = sweep(floor(), still(), crate(), moving(on_floor(2, depth), cells(2, 9, 8)))
  if depth <= 3 * one / 8 { expect hit is none } else { expect held_at(hit) == depth }
}

// The crate starts a quarter deep, and turns about its middle as that rises.
fn rolling(rise: Int, rotation: Quaternion) -> Motion {
  from = [10 * one, 4 * one - quarter, 10 * one]
  end = Placement { position: plus(from, [0, rise, 0]), rotation }
  Motion.new(Placement { position: from }, end, [2 * one; 3])
}

test "a crate that turns as it rises is stopped if one side sinks, whatever the limit" {
  (turn, limit) = (Quaternion { w: 10, z: each(1, -1) }, each(1, 4))
  expect held_at(sweep(floor(), still(), crate(), rolling(one / 8, turn), limit)) == quarter
  expect held_at(sweep(crate(), rolling(one / 8, turn), floor(), still(), limit)) == quarter
  expect sweep(floor(), still(), crate(), rolling(2 * one, turn), limit) is none
}

// A chip rides over the top of an arc, whose center is 100 cells below it. If it goes on past the
// top, it ends 1/200, 1/8 or over a cell deeper than it started.
test "a contact that opens, and then sinks deeper than it started, stops the pair" {
  (raised, pivot) = (still([0, one / 6, 0]), [one, -100 * one, one])
  start = Placement { position: cells(30, -98, 10), rotation: Quaternion { w: 80, z: 1 } }
  near_top = Placement { ..start, rotation: Quaternion { w: 200, z: 1 } }
  expect sweep(floor(), raised, chip(), Motion.new(start, near_top, pivot)) is none

  past_top = Placement { ..start, rotation: Quaternion { w: each(76, 40, 12), z: -1 } }
  expect sweep(floor(), raised, chip(), Motion.new(start, past_top, pivot))?.moment == 0
}

// Up to 3/8, with the same hair to spare.
fn random_dent(edit rng: Rng) -> Int {
  [one / 8 + 8, 3 * one / 8 - 8, rng.between(one / 8 + 8, 3 * one / 8 - 8)][rng.below(3)]
}

test "a spinning piece skims or bounces out of a floor, unless it slides or sinks" (seed: u32) {
  var rng = random.new(seed)
  (scene, depth) = (random_scene(edit rng), random_dent(edit rng))
  from = scene.stand(edit rng, rng.between(4 * one, 36 * one), depth)
  for rise in [one / 64, one / 16, one, 2000 * one, 0, -one / 64] {
    to = scene.stand(edit rng, rng.between(4 * one, 36 * one), depth - rise)
    expect scene.sweep(from, to)?.0 == if rise > 0 { none } else { from }
  }
}

// At this speed, the rounding in a contact's normal is worth more than 1/64 of a cell a frame.
test "skimming is told from sliding on a turned floor, even at top speed" (seed: u32) {
  var rng = random.new(seed)
  (scene, depth) = (random_scene(edit rng), random_dent(edit rng))
  from = scene.stand(edit rng, 20 * one, depth)
  for rise in [one / 64, 0] {
    step = scene.to_world([-4000 * one, rise, rng.between(-800 * one, 800 * one)])
    to = Placement { ..from, position: plus(from.position, step) }
    expect scene.sweep(from, to)?.0 == if rise > 0 { none } else { from }
  }
}

// Moves one drawn body toward another, until they start from 1/8 to half a cell deep.
fn random_dented_pair(edit rng: Rng) -> (Moving, Moving) {
  loop {
    (a, drawn) = (random_moving(edit rng, 4), random_moving(edit rng, 4))
    step = minus(samples.random_cell(edit rng, [half; 3]), [quarter; 3])
    for steps in reverse 0..24 {
      b = drawn.shifted(minus(plus(a.start.position, times(step, steps)), drawn.start.position))
      depth = deepest_contacts(a, b, [0])[0]
      if depth > half { break }
      if depth > one / 8 { return (a, b) }
    }
  }
}

// How fast each deep contact opens at the first moment, by the model, in cells a frame.
fn opening_speeds(a: Moving, b: Moving) -> List<F64> {
  found = detect.find_all(a.body(), a.at(0).pose(), b.body(), b.at(0).pose())
  found.filter(c => c.depth > one / 8).map(c => {
    point = model.to_point(c.point)
    apart = model.add(b.first_velocity(point), a.first_velocity(point), -1.0)
    model.inner(apart, model.to_point(c.normal))
  })
}

test "a pair that starts deep is stopped at once unless it's parting, and never passes through" (
  seed: u32,
) {
  set_time_limit(120s)
  var rng = random.new(seed)
  (a, b) = random_dented_pair(edit rng)
  (found, depth) = (sweep_of(a, b), deepest_contacts(a, b, [0])[0])
  if depth > 3 * one / 8 or opening_speeds(a, b).any(speed => speed <= 0.0) {
    expect held_at(found) == depth
  }

  if found?.moment == 0 { return }
  expect found?.contacts.all(contact => contact.depth <= one / 8) else true
  if deepest_overlap(a.at(0), b.at(0)) >= 0.5 { return }
  for moment in moments_until(found?.moment else last_moment, 100) {
    expect deepest_overlap(a.at(moment), b.at(moment)) < 0.5
  }
}

// Whether a pair ever has a deep contact that's deeper than its deepest was earlier, beyond
// rounding. The moments crowd toward the start, since a dent may be left quickly.
fn ever_deepens(a: Moving, b: Moving) -> Bool {
  var before = one
  for i in 0..=4000 {
    depth = deepest_contacts(a, b, [last_moment * i * i / 4000.pow(2)])[0]
    if depth > one / 8 and depth > before + 2 { return true }
    before = min(before, depth)
  }

  false
}

test "a parting pair whose contacts keep getting shallower isn't stopped" (seed: u32) {
  set_time_limit(120s)
  var rng = random.new(seed)
  (a, b) = random_dented_pair(edit rng)
  is_parting = deepest_contacts(a, b, [0])[0] <= 3 * one / 8
    and opening_speeds(a, b).all(speed => speed >= 1.0 / 64.0)
  if is_parting and sweep_of(a, b) is not none { expect ever_deepens(a, b) }
}

test "a crate that's dropped from any of 1,000 heights bounces" {
  (ground, box, speed) = (floor(), crate(), each(quarter, one))
  for height in 0..1000 {
    var place = on_floor(2, -height * one / 1000)
    while place[1] > 2 * one - one / 8 - 1 {
      below = minus(place, [0, speed, 0])
      if sweep(ground, still(), box, moving(place, below)) is some(hit) {
        place = hit.second.position
        break
      }

      place = below
    }

    expect sweep(ground, still(), box, moving(place, plus(place, [0, speed, 0]))) is none
  }
}

test "any body bounces straight off a flat floor, whichever way up it has landed" (seed: u32) {
  var rng = random.new(seed)
  (piece, depth) = (model.random_placed(edit rng, 9), random_dent(edit rng))
  if piece.cells.is_empty() { return }
  bounce =
    piece.stood_at(-depth).moving_by([0, [one / 64, quarter, one, 4096 * one][rng.below(4)], 0])
  thickness = rng.between(1, 3)
  (ground, place) = (solid([30, thickness, 30]), still(cells(-15, -thickness, -15)))
  expect sweep(ground, place, bounce.body(), bounce.motion()) is none
  expect sweep(bounce.body(), bounce.motion(), ground, place) is none
}

test "a box parts from a contact that's only a little shallower than its cells' overlap" {
  hall =
    Body.filled_by([12, 20, 12], ([x, y, z]) => y == 19 or (y < 2 and 5 <= x <= 6 and 5 <= z <= 6))
  start = Placement {
    position: [39 * one / 8, 3 * one, 37 * one / 8],
    rotation: Quaternion { w: 4, y: 1, z: -1 },
  }

  end = Placement { ..start, position: plus(start.position, cells(0, 37, 0)) }
  hit = hit_of(hall, still(), chip(), Motion.new(start, end, [one; 3]))
  expect 1755 * one <= 100 * hit.second.position[1] <= 1769 * one
}

test "a deep sideways contact at a chip in the floor holds a straight bounce" {
  var chipped = floor()
  chipped.remove([[10, 1, 9]])
  x = 157 * one / 16
  landed = [x, 57 * one / 32, 8 * one]
  expect sweep(chipped, still(), crate(), moving([x, 5 * half, 8 * one], landed)) is none
  touching = detect.find_all(chipped, Pose.new([0; 3]), crate(), Pose.new(landed))
  expect touching.any(c => c.normal[1] == 0 and c.depth == 3 * one / 16)

  rise = moving(landed, [x, 9 * one, 8 * one])
  hit = sweep(chipped, still(), crate(), rise)
  expect held_at(hit) == 7 * one / 32 and hit?.contacts[0].normal == up
  chipped.add([[10, 1, 9]])
  expect sweep(chipped, still(), crate(), rise) is none
}

// The crate is tilted, and its middle goes straight from one height to another.
fn tilted_crate_path(from: Int, to: Int) -> Motion {
  (x, z, rotation) = (103 * one / 8, 239 * one / 16, Quaternion { w: 7, x: 6, y: -9, z: 1 })
  Motion.new(
    Placement { position: [x, from, z], rotation },
    Placement { position: [x, to, z], rotation },
    [2 * one; 3],
  )
}

test "a frame with no hit can end too deep to bounce from" {
  (ground, landed) = (solid([30, 2, 30]), 1297 * one / 256)
  expect sweep(ground, still(), crate(), tilted_crate_path(landed + half, landed)) is none
  hit = sweep(ground, still(), crate(), tilted_crate_path(landed, 9 * one))
  expect held_at(hit) is some(depth) and 394 * one <= 1000 * depth <= 396 * one
}

test "a crate that has left its dent is stopped at a ceiling, and can then leave that" {
  gap = each(0, 1, 5)
  ceiling = Body.filled_by([20, 12, 20], ([_, y, _]) => y < 2 or y == 6 + gap)
  hit = hit_of(ceiling, still(), crate(), moving(on_floor(2, quarter), cells(2, 30, 8)))
  expect (2 + gap) * one <= hit.second.position[1] <= (2 + gap) * one + one / 8
  expect hit.contacts[0].normal == [0, -one, 0]
  expect sweep(ceiling, still(), crate(), moving(hit.second.position, on_floor(12, 0))) is none
}

// It's out of the dent after 10 or 20 cells, and is 1/8 into the wall at an x of 36.125.
test "a crate that skims out of its dent just in time is stopped at the wall" {
  ahead = [each(0, one / 8), 0, 0]
  skim = moving(plus(on_floor(16, quarter), ahead), plus(on_floor(56, each(-quarter, 0)), ahead))
  hit = hit_of(room(), still(), crate(), skim)
  expect 36 * one <= hit.second.position[0] <= 36 * one + one / 8 and normals(hit).has(backward)
}

test "a crate that would meet a wall while it's still in its dent is stopped at once" {
  skim = moving(on_floor(2, quarter), on_floor(each(37, 52), 3 * one / 16))
  expect held_at(sweep(room(), still(), crate(), skim)) == quarter
}

// The crate is about a fifth of a cell into the rail from an x of 8 on, and is drifting out of it.
test "a crate that leaves its dent, and then grazes a rail up to a wall, isn't held by the dent" {
  railed = Body.filled_by([60, 10, 20], ([x, y, z]) => y < 2 or x == 40 or (x >= 12 and z == 12))
  from = plus(on_floor(2, quarter), [0, 0, 22 * one / 100])
  path = moving(from, plus(from, [48 * one, 4 * one, -one / 16]))
  expect hit_of(railed, still(), crate(), path).second.position[0] >= 8 * one
}

test "a crate that skims off a floor and across a gap is stopped at the far side" {
  ground = Body.filled_by([60, 10, 20], ([x, y, _]) => (y < 2 and not 8 <= x <= 19) or x == 50)
  hit = hit_of(ground, still(), crate(), moving(on_floor(2, quarter), on_floor(52, 3 * one / 16)))
  expect 16 * one <= hit.second.position[0] <= 16 * one + one / 8
}

test "a box that tumbles out of its dent is stopped where it comes down again" {
  tumble = Motion.new(
    Placement {
      position: [30 * one, 559_284, 30 * one],
      rotation: Quaternion { w: 2, x: 3, y: -4, z: 1 },
    },
    Placement {
      position: [30 * one, 496_239, 30 * one],
      rotation: Quaternion { w: 4, x: 6, y: -3, z: 5 },
    },
    times([7, 9, 9], half),
  )
  expect 0.62 <= fraction(hit_of(solid([60, 2, 60]), still(), solid([7, 9, 9]), tumble)) <= 0.71
}

// The piece is under 6 cells across, and goes up to 3 in a sixteenth of the frame.
test "a piece that skims across a gap anywhere in the floor isn't held by its dent" (seed: u32) {
  var rng = random.new(seed)
  (gap, depth) = (rng.between(8, 28), random_dent(edit rng))
  scene = Scene {
    ..random_scene(edit rng),
    room: Body.filled_by(
      [48, 12, 48],
      ([x, y, _]) => (y == 0 and not gap <= x < gap + 9) or x == 40,
    ),
  }

  from = scene.stand(edit rng, 4 * one, depth)
  to = scene.stand(edit rng, rng.between(44 * one, 52 * one), depth - one / 64)
  expect scene.sweep(from, to) is some((stop, _)) and stop != from
}

// Whether a pair's depths fall until they're light, and then stay light for over a sixteenth of the
// frame.
fn gets_clear(a: Moving, b: Moving) -> Bool {
  depths = deepest_contacts(a, b, moments_until(last_moment, 256))
  out = depths[..240].find_where(depth => depth <= one / 8) else return false
  depths[..out].reversed().is_sorted() and depths[out..out + 18].all(depth => depth <= one / 8)
}

test "a tumbling box that's clear of a floor for a sixteenth of the frame isn't held" (seed: u32) {
  set_time_limit(120s)
  var rng = random.new(seed)
  size = samples.random_size(edit rng, 9)
  ground = placed_box([20, 2, 20], cells(0, -1, 0), Quaternion {}).still()
  for _ in 0..10 {
    resting = placed_box(size, [0; 3], random_rotation(edit rng)).stood_at(0)
    box = resting.stood_at(-random_dent(edit rng)).moving_to(Placement {
      position: plus(resting.position, [0, rng.between(-2 * one, one), 0]),
      rotation: random_rotation(edit rng),
    })

    if opening_speeds(ground, box).all(speed => speed >= 1.0 / 64.0) and gets_clear(ground, box) {
      expect sweep_of(ground, box)?.moment != 0
    }
  }
}
