import random { Rng }
import ./fixed { Vector, half, minus, plus, times }
import ./model {
  Moving, Placed, deepest_overlap, moments_until, placed_box, random_moving, random_rotation,
}
import ./motion { last_moment }
import ./pose { Pose, Quaternion }
import ./samples { crate, solid, up }

const backward = [-one, 0, 0]

fn cells(x: Int, y: Int, z: Int) -> Vector { times([x, y, z], one) }

fn moving(from: Vector, to: Vector) -> Motion {
  Motion.new(Placement { position: from }, Placement { position: to })
}

fn still(position: Vector = [0; 3]) -> Motion { moving(position, position) }

fn sweep(first: Body, first_motion: Motion, second: Body, second_motion: Motion) -> Hit? {
  find_hit(first, first_motion, second, second_motion, 4)
}

fn hit_of(first: Body, first_motion: Motion, second: Body, second_motion: Motion) -> Hit {
  hit = sweep(first, first_motion, second, second_motion) else panic("there's no hit")
  expect not hit.contacts.is_empty() and hit.contacts.all(contact => contact.depth <= one / 8)
  hit
}

fn fraction(hit: Hit) -> F64 { F64(hit.moment) / F64(last_moment) }
fn normals(hit: Hit) -> Set<Vector> { Set.of(hit.contacts.map(contact => contact.normal)) }

fn wall() -> Body { solid([1, 20, 20]) }
fn chip() -> Body { solid([2; 3]) }

fn room() -> Body {
  Body.filled_by([60, 10, 20], ([x, y, _]) => y < 2 or x == 40)
}

fn throw() -> Motion { moving(cells(-12, 9, 9), cells(8, 9, 9)) }

// The crate's position, when it's this deep in the room's floor.
fn on_floor(x: Int, depth: Int = one / 32) -> Vector { [x * one, 2 * one - depth, 8 * one] }

test "a chip is stopped at a thin wall, anywhere in the world" {
  hit = hit_of(wall(), still(), chip(), throw())
  expect 0.5 <= fraction(hit) <= 0.50625 and normals(hit) == Set.of([backward])
  expect -2 * one <= hit.second.position[0] <= -2 * one + one / 8

  far = [(1 << 43) * one; 3]
  far_throw = moving(plus(far, cells(-12, 9, 9)), plus(far, cells(8, 9, 9)))
  expect hit_of(wall(), still(far), chip(), far_throw).moment == hit.moment
}

test "a moving wall is stopped at a chip" {
  hit = hit_of(wall(), moving([0; 3], cells(-20, 0, 0)), chip(), still(cells(-12, 9, 9)))
  expect 0.5 <= fraction(hit) <= 0.50625
}

test "a chip brushes through a hole that it just fits, but not past one more cell" {
  var holed = wall()
  holed.remove([[0, 9, 9], [0, 9, 10], [0, 10, 9], [0, 10, 10]])
  expect sweep(holed, still(), chip(), throw()) is none
  holed.add([[0, 9, 9]])
  expect 0.5 <= fraction(hit_of(holed, still(), chip(), throw())) <= 0.50625
}

test "a crate slides over a floor to a wall, and then away from it or along it" {
  depth = each(one / 32, 0, one / 16, one / 10, one / 8 - 1, one / 8)
  expect sweep(room(), still(), crate(), moving(on_floor(2, depth), on_floor(30, depth))) is none

  slide = moving(on_floor(2, depth), on_floor(52, depth))
  hit = hit_of(room(), still(), crate(), slide)
  [x, y, z] = hit.second.position
  expect 36 * one <= x <= 36 * one + one / 8

  // A floor that's only flush comes after the four corners that are in the wall.
  expect normals(hit) == if depth > 0 { Set.of([backward, up]) } else { Set.of([backward]) }
  expect find_hit(room(), still(), crate(), slide, 5).map(normals) == Set.of([backward, up])
  for to in [on_floor(2, depth), [x, y, 14 * one]] {
    expect sweep(room(), still(), crate(), moving([x, y, z], to)) is none
  }
}

fn swing(rotation: Quaternion) -> Motion {
  Motion.new(Placement { position: [0; 3] }, Placement { position: [0; 3], rotation }, [half; 3])
}

test "a rod that only turns hits a post, if that's on the shorter way" {
  (post, place, rod) = (solid([1, 1, 5]), still(cells(20, 20, -2)), solid([40, 1, 1]))
  for rotation in [Quaternion { w: 1, z: 1 }, Quaternion { w: -5, z: -5 }] {
    Quaternion { w, z, .. } = hit_of(post, place, rod, swing(rotation)).second.rotation
    expect 42.6 <= 2.0 * (F64(z) / F64(w)).atan().to_degrees() <= 42.9
  }

  expect sweep(post, place, rod, swing(Quaternion { w: 1, z: -1 })) is none
}

test "two chips hit only if they reach the crossing together" {
  across = moving(cells(-10, 0, 0), cells(10, 0, 0))
  hit = hit_of(chip(), across, chip(), moving(cells(0, 0, -10), cells(0, 0, 10)))
  expect 0.4 <= fraction(hit) <= 0.40625
  expect sweep(chip(), across, chip(), moving(cells(0, 0, -20), [0; 3])) is none
}

test "a crate that rests on a floor or leaves it isn't stopped" {
  expect sweep(room(), still(), crate(), still(on_floor(2))) is none
  expect sweep(room(), still(), crate(), moving(on_floor(2), cells(2, 9, 8))) is none
}

test "a body with no cells never hits" {
  nothing = Body.new([20; 3], [])
  expect sweep(nothing, still(), chip(), throw()) is none
  expect sweep(wall(), still(), nothing, throw()) is none
}

test "a chip that goes as far as it may is stopped at a thin wall" {
  hit = hit_of(wall(), still(), chip(), moving(cells(-2050, 9, 9), cells(2046, 9, 9)))
  expect -2 * one <= hit.second.position[0] <= -2 * one + one / 8
}

// Their contacts are light in this pose, though two of their cells overlap by two thirds.
const wedged = Placement {
  position: [67_530, -25_783, 245_189],
  rotation: Quaternion { w: 141_732, x: 106_487, y: 93_548, z: -23_539 },
}

fn domino() -> Moving {
  middle = Placement { position: [3 * half; 3] }
  Moving { size: [3; 3], cells: [[1, 0, 2], [2, 0, 2]], start: middle, end: middle }
}

fn hook(start: Placement, end: Placement) -> Moving {
  Moving { size: [3; 3], cells: [[2, 2, 0], [2, 0, 1], [2, 1, 1], [2, 2, 1]], start, end }
}

// The two are apart here, and every contact on the way to being wedged is light.
const unwedged = Placement {
  position: [56_060, -131_246, 236_930],
  rotation: Quaternion { w: 132_282, x: 136_820, y: 87_751, z: -14_011 },
}

fn sweep_of(a: Moving, b: Moving) -> Hit? { sweep(a.body(), a.motion(), b.body(), b.motion()) }

fn deepest_contacts(a: Moving, b: Moving, moments: [Instant]) -> List<Int> {
  (first, first_motion, second, second_motion) = (a.body(), a.motion(), b.body(), b.motion())
  moments.map(moment => {
    found =
      detect.find_all(first, first_motion.pose_at(moment), second, second_motion.pose_at(moment))
    found.map(contact => contact.depth).max() else 0
  })
}

test "cells are stopped short of half a cell, even if all their contacts are light" {
  (a, b) = (domino(), hook(unwedged, wedged))
  expect deepest_contacts(a, b, moments_until(last_moment, 2000)).all(depth => depth <= one / 8)
  hit = hit_of(a.body(), a.motion(), b.body(), b.motion())
  expect moments_until(hit.moment, 100).all(moment => deepest_overlap(a.at(0), b.at(moment)) < 0.5)
  expect sweep_of(a, hook(hit.second, each(hit.second, unwedged))) is none
}

test "cells that start wedged with light contacts may rest or leave" {
  expect deepest_overlap(domino().at(0), hook(wedged, wedged).at(0)) > 0.66
  expect sweep_of(domino(), hook(wedged, each(wedged, unwedged))) is none
}

// Drawn pairs often start inside each other, so this draws until one doesn't.
fn random_pair(edit rng: Rng, longest: Int) -> (Moving, Moving) {
  loop {
    (a, b) = (random_moving(edit rng, longest), random_moving(edit rng, longest))
    if deepest_contacts(a, b, [0])[0] <= one / 8 { return (a, b) }
  }
}

test "nothing passes through, and a hit is a light touch that would get deep" (seed: u32) {
  set_time_limit(120s)
  var rng = random.new(seed)
  (a, b) = random_pair(edit rng, 5)
  found = sweep_of(a, b)
  for moment in moments_until(found?.moment else last_moment, 100) {
    expect deepest_overlap(a.at(moment), b.at(moment)) < 0.5
  }

  hit = found else return
  expect not hit.contacts.is_empty() and hit.contacts.all(contact => contact.depth <= one / 8)

  // These crowd toward the hit, since a meeting may be brief.
  rest = last_moment - hit.moment
  later = List.filled_by(201, i => hit.moment + rest * i * i * i / 200.pow(3))
  expect later.any(moment => deepest_contacts(a, b, [moment])[0] > one / 8)
}

test "a sweep gives the same answer anywhere in the world" (seed: u32, shift: [i32; 3]) {
  var rng = random.new(seed)
  ((a, b), far) = (random_pair(edit rng, 6), times([shift[0], shift[1], shift[2]], (1 << 28) + 1))
  (here, there) = (sweep_of(a, b), sweep_of(a.shifted(far), b.shifted(far)))
  expect here?.moment == there?.moment
  expect here?.contacts.map(c => Contact { ..c, point: plus(c.point, far) }) == there?.contacts
}

// The rotation that turns by `inner` and then by `outer`.
fn product(outer: Quaternion, inner: Quaternion) -> Quaternion {
  Quaternion { w, x, y, z } = outer
  Quaternion {
    w: w * inner.w - x * inner.x - y * inner.y - z * inner.z,
    x: w * inner.x + x * inner.w + y * inner.z - z * inner.y,
    y: w * inner.y - x * inner.z + y * inner.w + z * inner.x,
    z: w * inner.z + x * inner.y - y * inner.x + z * inner.w,
  }
}

// A room that's turned any way, with a thin floor and a thin wall at an x of 40. A rough piece of 4
// cells a side is in it. Places and headings are in the room's grid.
data Scene { room: Body, tilt: Quaternion, piece: Body, is_room_first: Bool }

fn random_scene(edit rng: Rng) -> Scene {
  Scene {
    room: Body.filled_by([48, 12, 48], ([x, y, _]) => y == 0 or x == 40),
    tilt: random_rotation(edit rng),
    piece: Body.new([4; 3], samples.random_cells(edit rng, [4; 3]) + [[1, 0, 2]]),
    is_room_first: rng.chance(0.5),
  }
}

fn Scene.to_world(self, v: Vector) -> Vector { Pose.new([0; 3], @tilt).to_world(v) }

// The piece stands upright, this deep in the floor.
fn Scene.stand(self, edit rng: Rng, x: Int, depth: Int) -> Placement {
  Placement {
    position: @to_world([x, 3 * one - depth, rng.between(10 * one, 38 * one)]),
    rotation: product(@tilt, Quaternion { w: 50, y: i32(rng.between(-200, 200) * rng.below(2)) }),
  }
}

// Returns where the piece is stopped, and the normals that push it, with the deepest first.
fn Scene.sweep(self, from: Placement, to: Placement) -> (Placement, List<Vector>)? {
  place = Placement { position: [0; 3], rotation: @tilt }
  (at_rest, path) = (Motion.new(place, place), Motion.new(from, to, [2 * one; 3]))
  if @is_room_first {
    hit = try sweep(@room, at_rest, @piece, path)
    (hit.second, hit.contacts.map(contact => contact.normal))
  } else {
    hit = try sweep(@piece, path, @room, at_rest)
    (hit.first, hit.contacts.map(contact => times(contact.normal, -1)))
  }
}

// Rounding can deepen a contact with a turned floor, so this stays a hair short of 1/8.
fn random_light_depth(edit rng: Rng) -> Int {
  [0, one / 8 - 8, rng.below(one / 8 - 8)][rng.below(3)]
}

test "a piece that slides and spins on a floor is never stopped" (seed: u32) {
  var rng = random.new(seed)
  scene = random_scene(edit rng)
  from = scene.stand(edit rng, rng.between(4 * one, 36 * one), random_light_depth(edit rng))
  to = scene.stand(edit rng, rng.between(4 * one, 36 * one), random_light_depth(edit rng))
  expect scene.sweep(from, to) is none
}

test "a sliding piece is stopped at the wall, and can then leave it or go along it" (seed: u32) {
  var rng = random.new(seed)
  (scene, depth) = (random_scene(edit rng), random_light_depth(edit rng))
  from = scene.stand(edit rng, rng.between(4 * one, 37 * one), depth)
  to = scene.stand(edit rng, rng.between(44 * one, 60 * one), depth)
  (stop, pushes) = scene.sweep(from, to) else panic("the wall is in the way")
  expect pushes.any(normal => fixed.dot(normal, scene.to_world(backward)) > one * one * 99 / 100)
  for step in [cells(-9, 0, 0), cells(0, 0, 5), cells(0, 3, -5), cells(-1, 0, 5)] {
    onward = Placement { ..stop, position: plus(stop.position, scene.to_world(step)) }
    expect scene.sweep(stop, onward) is none
  }
}

test "a lone cell at any speed never gets through a thin plate, though both tumble" (seed: u32) {
  var rng = random.new(seed)
  (reach, middle) = ([8, 100, 2000][rng.below(3)] * one, [rng.below(one), rng.below(one), 0])
  step = [rng.between(-reach, reach), rng.between(-reach, reach), reach]
  speck = Motion.new(
    Placement { position: minus(middle, step), rotation: random_rotation(edit rng) },
    Placement { position: plus(middle, step), rotation: random_rotation(edit rng) },
    [half; 3],
  )

  // The cell's center is in the plate at the middle of the frame, however that's turned.
  spinning = Motion.new(
    Placement { position: middle, rotation: random_rotation(edit rng) },
    Placement { position: middle, rotation: random_rotation(edit rng) },
    [3 * one, half, 3 * one],
  )
  expect hit_of(solid([6, 1, 6]), spinning, solid([1; 3]), speck).moment < last_moment / 2
}

// A few cells in a large grid, which turns about a pivot that may be far outside it.
fn random_specks(edit rng: Rng) -> (Moving, Vector) {
  size = samples.random_size(edit rng, [30, 150, 400][rng.below(3)])
  specks = List.filled_by(1 + rng.below(9), _ => samples.random_cell(edit rng, size))
  pivot = times(samples.random_cell(edit rng, [4096; 3]), [0, one / 64, -one][rng.below(3)])
  (Moving { ..random_moving(edit rng, 1), size, cells: specks }, pivot)
}

test "the briefest meeting of two cells is found, however large the grids are" (seed: u32) {
  set_time_limit(120s)
  var rng = random.new(seed)
  ((a, a_pivot), (b, b_pivot)) = (random_specks(edit rng), random_specks(edit rng))
  (first_motion, apart) = (Motion.new(a.start, a.end, a_pivot), Motion.new(b.start, b.end, b_pivot))

  // A cube whose center is in another overlaps it by half a cell.
  moment = rng.between(0, last_moment)
  inside = first_motion.pose_at(moment)
    .to_world(plus(times(a.cells[0], one), samples.random_cell(edit rng, [one; 3])))
  center = apart.pose_at(moment).to_world(plus(times(b.cells[0], one), [half; 3]))
  Moving { start, end, .. } = b.shifted(minus(inside, center))
  hit = sweep(a.body(), first_motion, b.body(), Motion.new(start, end, b_pivot))
  expect hit is some(Hit { moment: stop, .. }) and (stop < moment or stop == 0)
}

test "the tip of the longest rod hits a lone cell, from the furthest pivot" {
  (rod, pivot) = (solid([4096, 1, 1]), [-4096 * one, half, half])
  here = Placement { position: [0; 3] }
  turn = Motion.new(here, Placement { ..here, rotation: Quaternion { w: 0, z: 1 } }, pivot)
  hit = hit_of(solid([1; 3]), still([0, 8191 * one + half, -half]), rod, turn)
  expect 0.4999 < fraction(hit) < 0.5
  expect sweep(solid([1; 3]), still([0, 8192 * one - one / 10, -half]), rod, turn) is none
}

// On the way, the crate's front edge meets the side of a step, but only by a tenth of a cell.
test "a crate that brushes over a lip is stopped at the wall beyond it" {
  lip = each(20, 39)
  stepped = Body.filled_by([60, 10, 20], ([x, y, _]) => (x >= lip and y < 2) or x == 40)
  path = moving(on_floor(2, one / 10), on_floor(52, one / 10))
  expect hit_of(stepped, still(), crate(), path).contacts[0].normal == backward
}

test "a crate that sinks as it slides is stopped by the floor" {
  hit = hit_of(room(), still(), crate(), moving(on_floor(2), on_floor(30, one)))
  expect hit.moment > 0 and normals(hit) == Set.of([up])
}

// The rest are about pairs that start deep.

const quarter = one / 4

fn floor() -> Body { solid([60, 2, 20]) }

// The depth of the deepest contact, if there's a hit at the first moment.
fn held_at(hit: Hit?) -> Int? {
  if hit?.moment == 0 { hit?.contacts[0].depth } else { none }
}

test "a crate rises out of a dent, as either body and anywhere in the world" {
  far = [each(0, (1 << 43) * one); 3]
  rise = moving(plus(far, on_floor(2, quarter)), plus(far, cells(2, 9, 8)))
  expect sweep(floor(), still(far), crate(), rise) is none
  expect sweep(crate(), rise, floor(), still(far)) is none
}

test "a crate that skims isn't stopped, though it's still deep when the frame ends" {
  skim = moving(on_floor(2, quarter), on_floor(30, each(3 * one / 16, quarter - one / 64)))
  expect sweep(floor(), still(), crate(), skim) is none
}

test "a crate that starts deep is stopped at once if it rests, slides or sinks" {
  to = each(on_floor(2, quarter), on_floor(30, quarter), on_floor(90, quarter), on_floor(2, half))
  expect held_at(sweep(floor(), still(), crate(), moving(on_floor(2, quarter), to))) == quarter
}

test "the floor's travel counts toward parting" {
  from = on_floor(2, quarter)
  expect sweep(floor(), moving([0; 3], cells(0, -1, 0)), crate(), still(from)) is none
  hit = sweep(floor(), moving([0; 3], cells(0, 2, 0)), crate(), moving(from, plus(from, up)))
  expect held_at(hit) == quarter
}

test "a crate rises from up to 3/8 deep, and from no deeper" {
  depth = each(one / 8 + 1, 3 * one / 8, 3 * one / 8 + 1, half)
  hit = sweep(floor(), still(), crate(), moving(on_floor(2, depth), cells(2, 9, 8)))
  if depth <= 3 * one / 8 { expect hit is none } else { expect held_at(hit) == depth }
}

// The crate starts a quarter deep, and turns about its middle as that rises.
fn rolling(rise: Int, rotation: Quaternion) -> Motion {
  from = [10 * one, 4 * one - quarter, 10 * one]
  end = Placement { position: plus(from, [0, rise, 0]), rotation }
  Motion.new(Placement { position: from }, end, [2 * one; 3])
}

test "a crate that turns as it rises is stopped if one side sinks, whatever the limit" {
  (turn, limit) = (Quaternion { w: 10, z: each(1, -1) }, each(1, 4))
  expect held_at(find_hit(floor(), still(), crate(), rolling(one / 8, turn), limit)) == quarter
  expect held_at(find_hit(crate(), rolling(one / 8, turn), floor(), still(), limit)) == quarter
  expect find_hit(floor(), still(), crate(), rolling(2 * one, turn), limit) is none
}

test "a crate that's dropped from any of 1,000 heights bounces" {
  (ground, box, speed) = (floor(), crate(), each(quarter, one))
  for height in 0..1000 {
    var place = on_floor(2, -height * one / 1000)
    while place[1] > 2 * one - one / 8 - 1 {
      below = minus(place, [0, speed, 0])
      if sweep(ground, still(), box, moving(place, below)) is some(hit) {
        place = hit.second.position
        break
      }

      place = below
    }

    expect sweep(ground, still(), box, moving(place, plus(place, [0, speed, 0]))) is none
  }
}

test "a deep sideways contact at a chip in the floor holds a straight bounce" {
  var chipped = floor()
  chipped.remove([[10, 1, 9]])
  x = 157 * one / 16
  landed = [x, 57 * one / 32, 8 * one]
  expect sweep(chipped, still(), crate(), moving([x, 5 * half, 8 * one], landed)) is none
  touching = detect.find_all(chipped, Pose.new([0; 3]), crate(), Pose.new(landed))
  expect touching.any(c => c.normal[1] == 0 and c.depth == 3 * one / 16)

  rise = moving(landed, [x, 9 * one, 8 * one])
  hit = sweep(chipped, still(), crate(), rise)
  expect held_at(hit) == 7 * one / 32 and hit?.contacts[0].normal == up
  chipped.add([[10, 1, 9]])
  expect sweep(chipped, still(), crate(), rise) is none
}

// The crate is tilted, and its middle goes straight from one height to another.
fn tilted_crate_path(from: Int, to: Int) -> Motion {
  (x, z, rotation) = (103 * one / 8, 239 * one / 16, Quaternion { w: 7, x: 6, y: -9, z: 1 })
  Motion.new(
    Placement { position: [x, from, z], rotation },
    Placement { position: [x, to, z], rotation },
    [2 * one; 3],
  )
}

test "a frame with no hit can end too deep to bounce from" {
  (ground, landed) = (solid([30, 2, 30]), 1297 * one / 256)
  expect sweep(ground, still(), crate(), tilted_crate_path(landed + half, landed)) is none
  hit = sweep(ground, still(), crate(), tilted_crate_path(landed, 9 * one))
  expect held_at(hit) is some(depth) and 394 * one <= 1000 * depth <= 396 * one
}

test "a crate that has left its dent is stopped at a ceiling, and can then leave that" {
  gap = each(0, 1, 5)
  ceiling = Body.filled_by([20, 12, 20], ([_, y, _]) => y < 2 or y == 6 + gap)
  hit = hit_of(ceiling, still(), crate(), moving(on_floor(2, quarter), cells(2, 30, 8)))
  expect (2 + gap) * one <= hit.second.position[1] <= (2 + gap) * one + one / 8
  expect hit.contacts[0].normal == [0, -one, 0]
  expect sweep(ceiling, still(), crate(), moving(hit.second.position, on_floor(12, 0))) is none
}

// It's out of the dent after 10 or 20 cells, and is 1/8 into the wall at an x of 36.125.
test "a crate that skims out of its dent just in time is stopped at the wall" {
  ahead = [each(0, one / 8), 0, 0]
  skim = moving(plus(on_floor(16, quarter), ahead), plus(on_floor(56, each(-quarter, 0)), ahead))
  hit = hit_of(room(), still(), crate(), skim)
  expect 36 * one <= hit.second.position[0] <= 36 * one + one / 8 and normals(hit).has(backward)
}

test "a crate that would meet a wall while it's still in its dent is stopped at once" {
  skim = moving(on_floor(2, quarter), on_floor(each(37, 52), 3 * one / 16))
  expect held_at(sweep(room(), still(), crate(), skim)) == quarter
}

// A chip rides over the top of an arc, whose center is 100 cells below it. If it goes on past the
// top, it ends 1/200, 1/8 or over a cell deeper than it started.
test "a contact that opens, and then sinks deeper than it started, stops the pair" {
  (raised, pivot) = (still([0, one / 6, 0]), [one, -100 * one, one])
  start = Placement { position: cells(30, -98, 10), rotation: Quaternion { w: 80, z: 1 } }
  near_top = Placement { ..start, rotation: Quaternion { w: 200, z: 1 } }
  expect sweep(floor(), raised, chip(), Motion.new(start, near_top, pivot)) is none

  past_top = Placement { ..start, rotation: Quaternion { w: each(76, 40, 12), z: -1 } }
  expect sweep(floor(), raised, chip(), Motion.new(start, past_top, pivot))?.moment == 0
}

// The crate is about a fifth of a cell into the rail from an x of 8 on, and is drifting out of it.
test "a crate that leaves its dent, and then grazes a rail up to a wall, isn't held by the dent" {
  railed = Body.filled_by([60, 10, 20], ([x, y, z]) => y < 2 or x == 40 or (x >= 12 and z == 12))
  from = plus(on_floor(2, quarter), [0, 0, 22 * one / 100])
  path = moving(from, plus(from, [48 * one, 4 * one, -one / 16]))
  expect hit_of(railed, still(), crate(), path).second.position[0] >= 8 * one
}

// Up to 3/8, with the same hair to spare.
fn random_dent(edit rng: Rng) -> Int {
  [one / 8 + 8, 3 * one / 8 - 8, rng.between(one / 8 + 8, 3 * one / 8 - 8)][rng.below(3)]
}

test "a spinning piece skims or bounces out of a floor, unless it slides or sinks" (seed: u32) {
  var rng = random.new(seed)
  (scene, depth) = (random_scene(edit rng), random_dent(edit rng))
  from = scene.stand(edit rng, rng.between(4 * one, 36 * one), depth)
  for rise in [one / 64, one / 16, one, 2000 * one, 0, -one / 64] {
    to = scene.stand(edit rng, rng.between(4 * one, 36 * one), depth - rise)
    expect scene.sweep(from, to)?.0 == if rise > 0 { none } else { from }
  }
}

// Moves one drawn body toward another, until they start from 1/8 to half a cell deep.
fn random_dented_pair(edit rng: Rng) -> (Moving, Moving) {
  loop {
    (a, drawn) = (random_moving(edit rng, 4), random_moving(edit rng, 4))
    step = minus(samples.random_cell(edit rng, [half; 3]), [quarter; 3])
    for steps in reverse 0..24 {
      b = drawn.shifted(minus(plus(a.start.position, times(step, steps)), drawn.start.position))
      depth = deepest_contacts(a, b, [0])[0]
      if depth > half { break }
      if depth > one / 8 { return (a, b) }
    }
  }
}

// How fast each deep contact opens at the first moment, by the model, in cells a frame.
fn opening_speeds(a: Moving, b: Moving) -> List<F64> {
  found = detect.find_all(a.body(), a.at(0).pose(), b.body(), b.at(0).pose())
  found.filter(c => c.depth > one / 8).map(c => {
    point = model.to_point(c.point)
    apart = model.add(b.first_velocity(point), a.first_velocity(point), -1.0)
    model.inner(apart, model.to_point(c.normal))
  })
}

test "a pair that starts deep is stopped at once unless it's parting, and never passes through" (
  seed: u32,
) {
  set_time_limit(120s)
  var rng = random.new(seed)
  (a, b) = random_dented_pair(edit rng)
  (found, depth) = (sweep_of(a, b), deepest_contacts(a, b, [0])[0])
  if depth > 3 * one / 8 or opening_speeds(a, b).any(speed => speed <= 0.0) {
    expect held_at(found) == depth
  }

  if found?.moment == 0 { return }
  expect found?.contacts.all(contact => contact.depth <= one / 8) else true
  if deepest_overlap(a.at(0), b.at(0)) >= 0.5 { return }
  for moment in moments_until(found?.moment else last_moment, 100) {
    expect deepest_overlap(a.at(moment), b.at(moment)) < 0.5
  }
}

// Whether a pair ever has a deep contact that's deeper than its deepest was earlier, beyond
// rounding. The moments crowd toward the start, since a dent may be left quickly.
fn ever_deepens(a: Moving, b: Moving) -> Bool {
  var before = one
  for i in 0..=4000 {
    depth = deepest_contacts(a, b, [last_moment * i * i / 4000.pow(2)])[0]
    if depth > one / 8 and depth > before + 2 { return true }
    before = min(before, depth)
  }

  false
}

test "a parting pair whose contacts keep getting shallower isn't stopped" (seed: u32) {
  set_time_limit(120s)
  var rng = random.new(seed)
  (a, b) = random_dented_pair(edit rng)
  is_parting = deepest_contacts(a, b, [0])[0] <= 3 * one / 8
    and opening_speeds(a, b).all(speed => speed >= 1.0 / 64.0)
  if is_parting and sweep_of(a, b) is not none { expect ever_deepens(a, b) }
}

// At this speed, the rounding in a contact's normal is worth more than 1/64 of a cell a frame.
test "skimming is told from sliding on a turned floor, even at top speed" (seed: u32) {
  var rng = random.new(seed)
  (scene, depth) = (random_scene(edit rng), random_dent(edit rng))
  from = scene.stand(edit rng, 20 * one, depth)
  for rise in [one / 64, 0] {
    step = scene.to_world([-4000 * one, rise, rng.between(-800 * one, 800 * one)])
    to = Placement { ..from, position: plus(from.position, step) }
    expect scene.sweep(from, to)?.0 == if rise > 0 { none } else { from }
  }
}

test "any body bounces straight off a flat floor, whichever way up it has landed" (seed: u32) {
  var rng = random.new(seed)
  (piece, depth) = (model.random_placed(edit rng, 9), random_dent(edit rng))
  if piece.cells.is_empty() { return }
  bounce =
    piece.stood_at(-depth).moving_by([0, [one / 64, quarter, one, 4096 * one][rng.below(4)], 0])
  thickness = rng.between(1, 3)
  (ground, place) = (solid([30, thickness, 30]), still(cells(-15, -thickness, -15)))
  expect sweep(ground, place, bounce.body(), bounce.motion()) is none
  expect sweep(bounce.body(), bounce.motion(), ground, place) is none
}

test "a crate that skims off a floor and across a gap is stopped at the far side" {
  ground = Body.filled_by([60, 10, 20], ([x, y, _]) => (y < 2 and not 8 <= x <= 19) or x == 50)
  hit = hit_of(ground, still(), crate(), moving(on_floor(2, quarter), on_floor(52, 3 * one / 16)))
  expect 16 * one <= hit.second.position[0] <= 16 * one + one / 8
}

test "a box that tumbles out of its dent is stopped where it comes down again" {
  tumble = Motion.new(
    Placement {
      position: [30 * one, 559_284, 30 * one],
      rotation: Quaternion { w: 2, x: 3, y: -4, z: 1 },
    },
    Placement {
      position: [30 * one, 496_239, 30 * one],
      rotation: Quaternion { w: 4, x: 6, y: -3, z: 5 },
    },
    times([7, 9, 9], half),
  )
  expect 0.62 <= fraction(hit_of(solid([60, 2, 60]), still(), solid([7, 9, 9]), tumble)) <= 0.71
}

// The piece is under 6 cells across, and goes up to 3 in a sixteenth of the frame.
test "a piece that skims across a gap anywhere in the floor isn't held by its dent" (seed: u32) {
  var rng = random.new(seed)
  (gap, depth) = (rng.between(8, 28), random_dent(edit rng))
  scene = Scene {
    ..random_scene(edit rng),
    room: Body.filled_by(
      [48, 12, 48],
      ([x, y, _]) => (y == 0 and not gap <= x < gap + 9) or x == 40,
    ),
  }

  from = scene.stand(edit rng, 4 * one, depth)
  to = scene.stand(edit rng, rng.between(44 * one, 52 * one), depth - one / 64)
  expect scene.sweep(from, to) is some((stop, _)) and stop != from
}

// Whether a pair's depths fall until they're light, and then stay light for over a sixteenth of the
// frame.
fn gets_clear(a: Moving, b: Moving) -> Bool {
  depths = deepest_contacts(a, b, moments_until(last_moment, 256))
  out = depths[..240].find_where(depth => depth <= one / 8) else return false
  depths[..out].reversed().is_sorted() and depths[out..out + 18].all(depth => depth <= one / 8)
}

test "a tumbling box that's clear of a floor for a sixteenth of the frame isn't held" (seed: u32) {
  set_time_limit(120s)
  var rng = random.new(seed)
  size = samples.random_size(edit rng, 9)
  ground = placed_box([20, 2, 20], cells(0, -1, 0), Quaternion {}).still()
  for _ in 0..10 {
    resting = placed_box(size, [0; 3], random_rotation(edit rng)).stood_at(0)
    box = resting.stood_at(-random_dent(edit rng)).moving_to(Placement {
      position: plus(resting.position, [0, rng.between(-2 * one, one), 0]),
      rotation: random_rotation(edit rng),
    })

    if opening_speeds(ground, box).all(speed => speed >= 1.0 / 64.0) and gets_clear(ground, box) {
      expect sweep_of(ground, box)?.moment != 0
    }
  }
}

// The rest are about overlaps whose touches show no depth.

// Two slotted plates that are one cell thick. The second slides along its slot from one depth to
// another, and the slots' ends meet at 0.
fn sliding_plates(
  arm: Int,
  from: Int,
  to: Int,
  tilt: Quaternion = Quaternion {},
) -> (Moving, Moving) {
  ((level, upright), turn) = (model.slotted(1, 1, arm, tilt), Pose.new([0; 3], tilt))
  start = Placed { ..upright, position: turn.to_world([0, 0, from]) }
  (
    level.still(),
    start.moving_to(Placement { position: turn.to_world([0, 0, to]), rotation: tilt }),
  )
}

fn slide(arm: Int, from: Int, to: Int, tilt: Quaternion = Quaternion {}) -> Hit? {
  (level, upright) = sliding_plates(arm, from, to, tilt)
  sweep_of(level, upright)
}

test "slotted plates that are pushed too far together are pushed back, and can leave" {
  depth = 3 * one / 8
  (level, upright) = sliding_plates(arm: 4, from: depth, to: depth)
  (hit, swapped) = (sweep_of(level, upright), sweep_of(upright, level))
  expect held_at(hit) == depth and hit?.contacts[0].normal == [0, 0, -one]
  expect held_at(swapped) == depth and swapped?.contacts[0].normal == [0, 0, one]
  expect slide(arm: 4, from: depth, to: -9 * one) is none
}

test "slotted plates slide together until their slots' ends meet, however they're turned" (
  seed: u32,
) {
  var rng = random.new(seed)
  tilt = each(Quaternion {}, random_rotation(edit rng))
  along = Pose.new([0; 3], tilt).to_world([0, 0, one])
  hit = slide(arm: 4, from: -9 * one, to: one, tilt: tilt) else panic("the slot ends")
  expect 0 <= fixed.dot(hit.second.position, along) <= one * one / 8
  expect fixed.taxicab_length(plus(hit.contacts[0].normal, along)) <= 3
  expect slide(arm: 4, from: -9 * one, to: 0, tilt: tilt) is none
}

test "small slotted pieces that start half a cell in don't pass through" {
  depth = each(32_702, half, 32_834)
  hit = slide(arm: 1, from: depth, to: 5 * one)
  expect held_at(hit) == depth and hit?.contacts[0].normal == [0, 0, -one]
}

test "a box that's deep in the corner of a bin's rim is pushed out" {
  bin = Body.filled_by([8, 9, 10], ([x, y, z]) => y == 0 or x == 0 or x == 7 or z == 0 or z == 9)
  place = Placement {
    position: [17 * one / 8, 83 * one / 8 + each(0, 6554), 55 * one / 8],
    rotation: Quaternion { w: 1, x: -1, y: 4, z: -2 },
  }

  hit = sweep(bin, still(), solid([4, 5, 5]), Motion.new(place, place, times([4, 5, 5], half)))
  expect held_at(hit) is some(depth) and 35 * one <= 100 * depth <= 160 * one
  expect hit is some(Hit { contacts, .. }) and contacts[0].normal[1] > 0
}

test "a box parts from a contact that's only a little shallower than its cells' overlap" {
  hall =
    Body.filled_by([12, 20, 12], ([x, y, z]) => y == 19 or (y < 2 and 5 <= x <= 6 and 5 <= z <= 6))
  start = Placement {
    position: [39 * one / 8, 3 * one, 37 * one / 8],
    rotation: Quaternion { w: 4, y: 1, z: -1 },
  }

  end = Placement { ..start, position: plus(start.position, cells(0, 37, 0)) }
  hit = hit_of(hall, still(), chip(), Motion.new(start, end, [one; 3]))
  expect 1755 * one <= 100 * hit.second.position[1] <= 1769 * one
}
