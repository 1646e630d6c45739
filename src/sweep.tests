import ./fixed { Vector, half, plus, times }
import ./model { Moving, deepest_overlap, moments_until }
import ./motion { last_moment }
import ./pose { Quaternion }
import ./samples { solid }

const backward = [-one, 0, 0]
const up = [0, one, 0]

fn cells(x: Int, y: Int, z: Int) -> Vector { times([x, y, z], one) }

fn moving(from: Vector, to: Vector) -> Motion {
  Motion.new(Placement { position: from }, Placement { position: to })
}

fn still(position: Vector = [0; 3]) -> Motion { moving(position, position) }

fn sweep(first: Body, first_motion: Motion, second: Body, second_motion: Motion) -> Hit? {
  find_hit(first, first_motion, second, second_motion, 4)
}

fn hit_of(first: Body, first_motion: Motion, second: Body, second_motion: Motion) -> Hit {
  hit = sweep(first, first_motion, second, second_motion) else panic("there's no hit")
  expect not hit.contacts.is_empty() and hit.contacts.all(contact => contact.depth <= one / 8)
  hit
}

fn fraction(hit: Hit) -> F64 { F64(hit.moment) / F64(last_moment) }
fn normals(hit: Hit) -> Set<Vector> { Set.of(hit.contacts.map(contact => contact.normal)) }

fn wall() -> Body { solid([1, 20, 20]) }
fn chip() -> Body { solid([2; 3]) }
fn crate() -> Body { solid([4; 3]) }

fn room() -> Body {
  Body.filled_by([60, 10, 20], ([x, y, _]) => y < 2 or x == 40)
}

fn throw() -> Motion { moving(cells(-12, 9, 9), cells(8, 9, 9)) }

// The crate's position, when it's this deep in the room's floor.
fn on_floor(x: Int, depth: Int = one / 32) -> Vector { [x * one, 2 * one - depth, 8 * one] }

test "a chip is stopped at a thin wall, anywhere in the world" {
  hit = hit_of(wall(), still(), chip(), throw())
  expect 0.5 <= fraction(hit) <= 0.50625 and normals(hit) == Set.of([backward])
  expect -2 * one <= hit.second.position[0] <= -2 * one + one / 8

  far = [(1 << 43) * one; 3]
  far_throw = moving(plus(far, cells(-12, 9, 9)), plus(far, cells(8, 9, 9)))
  expect hit_of(wall(), still(far), chip(), far_throw).moment == hit.moment
}

test "a moving wall is stopped at a chip" {
  hit = hit_of(wall(), moving([0; 3], cells(-20, 0, 0)), chip(), still(cells(-12, 9, 9)))
  expect 0.5 <= fraction(hit) <= 0.50625
}

test "a chip brushes through a hole that it just fits, but not past one more cell" {
  var holed = wall()
  holed.remove([[0, 9, 9], [0, 9, 10], [0, 10, 9], [0, 10, 10]])
  expect sweep(holed, still(), chip(), throw()) is none
  holed.add([[0, 9, 9]])
  expect 0.5 <= fraction(hit_of(holed, still(), chip(), throw())) <= 0.50625
}

test "a crate slides over a floor to a wall, and then away from it or along it" {
  depth = each(one / 32, 0, one / 16, one / 10, one / 8 - 1, one / 8)
  expect sweep(room(), still(), crate(), moving(on_floor(2, depth), on_floor(30, depth))) is none

  hit = hit_of(room(), still(), crate(), moving(on_floor(2, depth), on_floor(52, depth)))
  [x, y, z] = hit.second.position
  expect 36 * one <= x <= 36 * one + one / 8 and normals(hit) == Set.of([backward, up])
  for to in [on_floor(2, depth), [x, y, 14 * one]] {
    expect sweep(room(), still(), crate(), moving([x, y, z], to)) is none
  }
}

fn swing(rotation: Quaternion) -> Motion {
  Motion.new(Placement { position: [0; 3] }, Placement { position: [0; 3], rotation }, [half; 3])
}

test "a rod that only turns hits a post, if that's on the shorter way" {
  (post, place, rod) = (solid([1, 1, 5]), still(cells(20, 20, -2)), solid([40, 1, 1]))
  for rotation in [Quaternion { w: 1, z: 1 }, Quaternion { w: -5, z: -5 }] {
    Quaternion { w, z, .. } = hit_of(post, place, rod, swing(rotation)).second.rotation
    expect 42.6 <= 2.0 * (F64(z) / F64(w)).atan().to_degrees() <= 42.9
  }

  expect sweep(post, place, rod, swing(Quaternion { w: 1, z: -1 })) is none
}

test "two chips hit only if they reach the crossing together" {
  across = moving(cells(-10, 0, 0), cells(10, 0, 0))
  hit = hit_of(chip(), across, chip(), moving(cells(0, 0, -10), cells(0, 0, 10)))
  expect 0.4 <= fraction(hit) <= 0.40625
  expect sweep(chip(), across, chip(), moving(cells(0, 0, -20), [0; 3])) is none
}

test "a pair that starts deep is stopped at once, even if it's parting" {
  depth = each(half, one / 8 + 1)
  hit = sweep(room(), still(), crate(), moving(on_floor(2, depth), cells(2, 9, 8)))
  expect hit?.moment == 0 and hit?.contacts[0].depth == depth
}

test "a crate that rests on a floor or leaves it isn't stopped" {
  expect sweep(room(), still(), crate(), still(on_floor(2))) is none
  expect sweep(room(), still(), crate(), moving(on_floor(2), cells(2, 9, 8))) is none
}

test "a body with no cells never hits" {
  nothing = Body.new([20; 3], [])
  expect sweep(nothing, still(), chip(), throw()) is none
  expect sweep(wall(), still(), nothing, throw()) is none
}

test "a chip that goes as far as it may is stopped at a thin wall" {
  hit = hit_of(wall(), still(), chip(), moving(cells(-2050, 9, 9), cells(2046, 9, 9)))
  expect -2 * one <= hit.second.position[0] <= -2 * one + one / 8
}

// Their contacts are light in this pose, though two of their cells overlap by two thirds.
const wedged = Placement {
  position: [67_530, -25_783, 245_189],
  rotation: Quaternion { w: 141_732, x: 106_487, y: 93_548, z: -23_539 },
}

fn domino() -> Moving {
  middle = Placement { position: [3 * half; 3] }
  Moving { size: [3; 3], cells: [[1, 0, 2], [2, 0, 2]], start: middle, end: middle }
}

fn hook(start: Placement, end: Placement) -> Moving {
  Moving { size: [3; 3], cells: [[2, 2, 0], [2, 0, 1], [2, 1, 1], [2, 2, 1]], start, end }
}

// The two are apart here, and every contact on the way to being wedged is light.
const unwedged = Placement {
  position: [56_060, -131_246, 236_930],
  rotation: Quaternion { w: 132_282, x: 136_820, y: 87_751, z: -14_011 },
}

fn sweep_of(a: Moving, b: Moving) -> Hit? { sweep(a.body(), a.motion(), b.body(), b.motion()) }

fn deepest_contacts(a: Moving, b: Moving, moments: [Instant]) -> List<Int> {
  (first, first_motion, second, second_motion) = (a.body(), a.motion(), b.body(), b.motion())
  moments.map(moment => {
    found =
      contact.find_all(first, first_motion.pose_at(moment), second, second_motion.pose_at(moment))
    found.map(contact => contact.depth).max() else 0
  })
}

test "cells are stopped short of half a cell, even if all their contacts are light" {
  (a, b) = (domino(), hook(unwedged, wedged))
  expect deepest_contacts(a, b, moments_until(last_moment, 2000)).all(depth => depth <= one / 8)
  hit = hit_of(a.body(), a.motion(), b.body(), b.motion())
  expect moments_until(hit.moment, 100).all(moment => deepest_overlap(a.at(0), b.at(moment)) < 0.5)
  expect sweep_of(a, hook(hit.second, each(hit.second, unwedged))) is none
}

test "cells that start wedged with light contacts may rest or leave" {
  expect deepest_overlap(domino().at(0), hook(wedged, wedged).at(0)) > 0.66
  expect sweep_of(domino(), hook(wedged, each(wedged, unwedged))) is none
}
