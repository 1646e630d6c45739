// Sweeps of pairs that start apart, or with only light contacts. The others are in parting.tests.

import random { Rng }
import ./fixed { half, minus, plus, times }
import ./model { Moving, deepest_overlap, moments_until, random_moving, random_rotation }
import ./pose { Quaternion }
import ./samples { crate, solid, up }
import ./sweeping {
  backward, cells, chip, deepest_contacts, fraction, hit_of, moving, normals, on_floor,
  random_scene, room, still, sweep, sweep_of,
}

fn wall() -> Body { solid([1, 20, 20]) }
fn throw() -> Motion { moving(cells(-12, 9, 9), cells(8, 9, 9)) }

test "a chip is stopped at a thin wall, anywhere in the world" {
  hit = hit_of(wall(), still(), chip(), throw())
  expect 0.5 <= fraction(hit) <= 0.50625 and normals(hit) == Set.of([backward])
  expect -2 * one <= hit.second.position[0] <= -2 * one + one / 8

  far = [(1 << 43) * one; 3]
  far_throw = moving(plus(far, cells(-12, 9, 9)), plus(far, cells(8, 9, 9)))
  expect hit_of(wall(), still(far), chip(), far_throw).moment == hit.moment
}

test "a chip that goes as far as it may is stopped at a thin wall" {
  hit = hit_of(wall(), still(), chip(), moving(cells(-2050, 9, 9), cells(2046, 9, 9)))
  expect -2 * one <= hit.second.position[0] <= -2 * one + one / 8
}

test "a moving wall is stopped at a chip" {
  hit = hit_of(wall(), moving([0; 3], cells(-20, 0, 0)), chip(), still(cells(-12, 9, 9)))
  expect 0.5 <= fraction(hit) <= 0.50625
}

test "a chip brushes through a hole that it just fits, but not past one more cell" {
  var holed = wall()
  holed.remove([[0, 9, 9], [0, 9, 10], [0, 10, 9], [0, 10, 10]])
  expect sweep(holed, still(), chip(), throw()) is none
  holed.add([[0, 9, 9]])
  expect 0.5 <= fraction(hit_of(holed, still(), chip(), throw())) <= 0.50625
}

test "two chips hit only if they reach the crossing together" {
  across = moving(cells(-10, 0, 0), cells(10, 0, 0))
  hit = hit_of(chip(), across, chip(), moving(cells(0, 0, -10), cells(0, 0, 10)))
  expect 0.4 <= fraction(hit) <= 0.40625
  expect sweep(chip(), across, chip(), moving(cells(0, 0, -20), [0; 3])) is none
}

fn swing(rotation: Quaternion) -> Motion {
  Motion.new(Placement { position: [0; 3] }, Placement { position: [0; 3], rotation }, [half; 3])
}

test "a rod that only turns hits a post, if that's on the shorter way" {
  (post, place, rod) = (solid([1, 1, 5]), still(cells(20, 20, -2)), solid([40, 1, 1]))
  for rotation in [Quaternion { w: 1, z: 1 }, Quaternion { w: -5, z: -5 }] {
    Quaternion { w, z, .. } = hit_of(post, place, rod, swing(rotation)).second.rotation
    expect 42.6 <= 2.0 * (F64(z) / F64(w)).atan().to_degrees() <= 42.9
  }

  expect sweep(post, place, rod, swing(Quaternion { w: 1, z: -1 })) is none
}

test "the tip of the longest rod hits a lone cell, from the furthest pivot" {
  (rod, pivot) = (solid([4096, 1, 1]), [-4096 * one, half, half])
  here = Placement { position: [0; 3] }
  turn = Motion.new(here, Placement { ..here, rotation: Quaternion { w: 0, z: 1 } }, pivot)
  hit = hit_of(solid([1; 3]), still([0, 8191 * one + half, -half]), rod, turn)
  expect 0.4999 < fraction(hit) < 0.5
  expect sweep(solid([1; 3]), still([0, 8192 * one - one / 10, -half]), rod, turn) is none
}

test "a body with no cells never hits" {
  nothing = Body.new([20; 3], [])
  expect sweep(nothing, still(), chip(), throw()) is none
  expect sweep(wall(), still(), nothing, throw()) is none
}

test "a crate that rests on a floor or leaves it isn't stopped" {
  expect sweep(room(), still(), crate(), still(on_floor(2))) is none
  expect sweep(room(), still(), crate(), moving(on_floor(2), cells(2, 9, 8))) is none
}

test "a crate slides over a floor to a wall, and then away from it or along it" {
  depth = each(one / 32, 0, one / 16, one / 10, one / 8 - 1, one / 8)
  expect sweep(room(), still(), crate(), moving(on_floor(2, depth), on_floor(30, depth))) is none

  slide = moving(on_floor(2, depth), on_floor(52, depth))
  hit = hit_of(room(), still(), crate(), slide)
  [x, y, z] = hit.second.position
  expect 36 * one <= x <= 36 * one + one / 8

  // A floor that's only flush comes after the four corners that are in the wall.
  expect normals(hit) == if depth > 0 { Set.of([backward, up]) } else { Set.of([backward]) }
  expect sweep(room(), still(), crate(), slide, 5).map(normals) == Set.of([backward, up])
  for to in [on_floor(2, depth), [x, y, 14 * one]] {
    expect sweep(room(), still(), crate(), moving([x, y, z], to)) is none
  }
}

// On the way, the crate's front edge meets the side of a step, but only by a tenth of a cell.
test "a crate that brushes over a lip is stopped at the wall beyond it" {
  lip = each(20, 39)
  stepped = Body.filled_by([60, 10, 20], ([x, y, _]) => (x >= lip and y < 2) or x == 40)
  path = moving(on_floor(2, one / 10), on_floor(52, one / 10))
  expect hit_of(stepped, still(), crate(), path).contacts[0].normal == backward
}

test "a crate that sinks as it slides is stopped by the floor" {
  hit = hit_of(room(), still(), crate(), moving(on_floor(2), on_floor(30, one)))
  expect hit.moment > 0 and normals(hit) == Set.of([up])
}

// Rounding can deepen a contact with a turned floor, so this stays a hair short of 1/8.
fn random_light_depth(edit rng: Rng) -> Int {
  [0, one / 8 - 8, rng.below(one / 8 - 8)][rng.below(3)]
}

test "a piece that slides and spins on a floor is never stopped" (seed: u32) {
  var rng = random.new(seed)
  scene = random_scene(edit rng)
  from = scene.stand(edit rng, rng.between(4 * one, 36 * one), random_light_depth(edit rng))
  to = scene.stand(edit rng, rng.between(4 * one, 36 * one), random_light_depth(edit rng))
  expect scene.sweep(from, to) is none
}

test "a sliding piece is stopped at the wall, and can then leave it or go along it" (seed: u32) {
  var rng = random.new(seed)
  (scene, depth) = (random_scene(edit rng), random_light_depth(edit rng))
  from = scene.stand(edit rng, rng.between(4 * one, 37 * one), depth)
  to = scene.stand(edit rng, rng.between(44 * one, 60 * one), depth)
  (stop, pushes) = scene.sweep(from, to) else panic("the wall is in the way")
  expect pushes.any(normal => fixed.dot(normal, scene.to_world(backward)) > one * one * 99 / 100)
  for step in [cells(-9, 0, 0), cells(0, 0, 5), cells(0, 3, -5), cells(-1, 0, 5)] {
    onward = Placement { ..stop, position: plus(stop.position, scene.to_world(step)) }
    expect scene.sweep(stop, onward) is none
  }
}

// Their contacts are light in this pose, though two of their cells overlap by two thirds.
const wedged = Placement {
  position: [67_530, -25_783, 245_189],
  rotation: Quaternion { w: 141_732, x: 106_487, y: 93_548, z: -23_539 },
}

// The two are apart here, and every contact on the way to being wedged is light.
const unwedged = Placement {
  position: [56_060, -131_246, 236_930],
  rotation: Quaternion { w: 132_282, x: 136_820, y: 87_751, z: -14_011 },
}

fn domino() -> Moving {
  middle = Placement { position: [3 * half; 3] }
  Moving { size: [3; 3], cells: [[1, 0, 2], [2, 0, 2]], start: middle, end: middle }
}

fn hook(start: Placement, end: Placement) -> Moving {
  Moving { size: [3; 3], cells: [[2, 2, 0], [2, 0, 1], [2, 1, 1], [2, 2, 1]], start, end }
}

test "cells are stopped short of half a cell, even if all their contacts are light" {
  (a, b) = (domino(), hook(unwedged, wedged))
  expect deepest_contacts(a, b, moments_until(last_moment, 2000)).all(depth => depth <= one / 8)
  hit = hit_of(a.body(), a.motion(), b.body(), b.motion())
  expect moments_until(hit.moment, 100).all(moment => deepest_overlap(a.at(0), b.at(moment)) < 0.5)
  expect sweep_of(a, hook(hit.second, each(hit.second, unwedged))) is none
}

test "cells that start wedged with light contacts may rest or leave" {
  expect deepest_overlap(domino().at(0), hook(wedged, wedged).at(0)) > 0.66
  expect sweep_of(domino(), hook(wedged, each(wedged, unwedged))) is none
}

test "a lone cell at any speed never gets through a thin plate, though both tumble" (seed: u32) {
  var rng = random.new(seed)
  (reach, middle) = ([8, 100, 2000][rng.below(3)] * one, [rng.below(one), rng.below(one), 0])
  step = [rng.between(-reach, reach), rng.between(-reach, reach), reach]
  speck = Motion.new(
    Placement { position: minus(middle, step), rotation: random_rotation(edit rng) },
    Placement { position: plus(middle, step), rotation: random_rotation(edit rng) },
    [half; 3],
  )

  // The cell's center is in the plate at the middle of the frame, however that's turned.
  spinning = Motion.new(
    Placement { position: middle, rotation: random_rotation(edit rng) },
    Placement { position: middle, rotation: random_rotation(edit rng) },
    [3 * one, half, 3 * one],
  )
  expect hit_of(solid([6, 1, 6]), spinning, solid([1; 3]), speck).moment < last_moment / 2
}

// A few cells in a large grid, which turns about a pivot that may be far outside it.
fn random_specks(edit rng: Rng) -> (Moving, Vector) {
  size = samples.random_size(edit rng, [30, 150, 400][rng.below(3)])
  specks = List.filled_by(1 + rng.below(9), _ => samples.random_cell(edit rng, size))
  pivot = times(samples.random_cell(edit rng, [4096; 3]), [0, one / 64, -one][rng.below(3)])
  (Moving { ..random_moving(edit rng, 1), size, cells: specks }, pivot)
}

test "the briefest meeting of two cells is found, however large the grids are" (seed: u32) {
  set_time_limit(120s)
  var rng = random.new(seed)
  ((a, a_pivot), (b, b_pivot)) = (random_specks(edit rng), random_specks(edit rng))
  (first_motion, apart) = (Motion.new(a.start, a.end, a_pivot), Motion.new(b.start, b.end, b_pivot))

  // A cube whose center is in another overlaps it by half a cell.
  moment = rng.between(0, last_moment)
  inside = first_motion.pose_at(moment)
    .to_world(plus(times(a.cells[0], one), samples.random_cell(edit rng, [one; 3])))
  center = apart.pose_at(moment).to_world(plus(times(b.cells[0], one), [half; 3]))
  Moving { start, end, .. } = b.shifted(minus(inside, center))
  hit = sweep(a.body(), first_motion, b.body(), Motion.new(start, end, b_pivot))
  expect hit is some(Hit { moment: stop, .. }) and (stop < moment or stop == 0)
}

// Drawn pairs often start inside each other, so this draws until one doesn't.
fn random_pair(edit rng: Rng, longest: Int) -> (Moving, Moving) {
  loop {
    (a, b) = (random_moving(edit rng, longest), random_moving(edit rng, longest))
    if deepest_contacts(a, b, [0])[0] <= one / 8 { return (a, b) }
  }
}

test "nothing passes through, and a hit is a light touch that would get deep" (seed: u32) {
  set_time_limit(120s)
  var rng = random.new(seed)
  (a, b) = random_pair(edit rng, 5)
  found = sweep_of(a, b)
  for moment in moments_until(found?.moment else last_moment, 100) {
    expect deepest_overlap(a.at(moment), b.at(moment)) < 0.5
  }

  hit = found else return
  expect not hit.contacts.is_empty() and hit.contacts.all(contact => contact.depth <= one / 8)

  // These crowd toward the hit, since a meeting may be brief.
  rest = last_moment - hit.moment
  later = List.filled_by(201, i => hit.moment + rest * i * i * i / 200.pow(3))
  expect later.any(moment => deepest_contacts(a, b, [moment])[0] > one / 8)
}

test "a sweep gives the same answer anywhere in the world" (seed: u32, shift: [i32; 3]) {
  var rng = random.new(seed)
  ((a, b), far) = (random_pair(edit rng, 6), times([shift[0], shift[1], shift[2]], (1 << 28) + 1))
  (here, there) = (sweep_of(a, b), sweep_of(a.shifted(far), b.shifted(far)))
  expect here?.moment == there?.moment
  expect here?.contacts.map(c => Contact { ..c, point: plus(c.point, far) }) == there?.contacts
}
