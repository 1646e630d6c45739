// Bodies, motions and helpers that the tests of sweeps share.

import random { Rng }
import ./body { Body }
import ./detect
import ./fixed { Vector, one, times }
import ./model { Moving, random_rotation }
import ./motion { Instant, Motion, Placement, last_moment }
import ./pose { Pose, Quaternion }
import ./samples { solid }
import ./sweep { Hit, find_hit }
import ./trim { Limit }

pub const backward = [-one, 0, 0]

pub fn cells(x: Int, y: Int, z: Int) -> Vector { times([x, y, z], one) }
pub fn chip() -> Body { solid([2; 3]) }
pub fn floor() -> Body { solid([60, 2, 20]) }

pub fn room() -> Body {
  Body.filled_by([60, 10, 20], ([x, y, _]) => y < 2 or x == 40)
}

// The crate's position, when it's this deep in the room's floor.
pub fn on_floor(x: Int, depth: Int = one / 32) -> Vector { [x * one, 2 * one - depth, 8 * one] }

pub fn moving(from: Vector, to: Vector) -> Motion {
  Motion.new(Placement { position: from }, Placement { position: to })
}

pub fn still(position: Vector = [0; 3]) -> Motion { moving(position, position) }

pub fn sweep(
  first: Body,
  first_motion: Motion,
  second: Body,
  second_motion: Motion,
  limit: Limit = 4,
) -> Hit? {
  find_hit(first, first_motion, second, second_motion, limit)
}

pub fn sweep_of(a: Moving, b: Moving) -> Hit? { sweep(a.body(), a.motion(), b.body(), b.motion()) }

pub fn hit_of(first: Body, first_motion: Motion, second: Body, second_motion: Motion) -> Hit {
  hit = sweep(first, first_motion, second, second_motion) else panic("there's no hit")
  expect not hit.contacts.is_empty() and hit.contacts.all(contact => contact.depth <= one / 8)
  hit
}

pub fn fraction(hit: Hit) -> F64 { F64(hit.moment) / F64(last_moment) }
pub fn normals(hit: Hit) -> Set<Vector> { Set.of(hit.contacts.map(contact => contact.normal)) }

// The depth of the deepest contact, if there's a hit at the first moment.
pub fn held_at(hit: Hit?) -> Int? {
  if hit?.moment == 0 { hit?.contacts[0].depth } else { none }
}

pub fn deepest_contacts(a: Moving, b: Moving, moments: [Instant]) -> List<Int> {
  (first, first_motion, second, second_motion) = (a.body(), a.motion(), b.body(), b.motion())
  moments.map(moment => {
    found =
      detect.find_all(first, first_motion.pose_at(moment), second, second_motion.pose_at(moment))
    found.map(contact => contact.depth).max() else 0
  })
}

// A room that's turned any way, with a thin floor and a thin wall at an x of 40. A rough piece of 4
// cells a side is in it. Places and headings are in the room's grid.
pub data Scene { room: Body, tilt: Quaternion, piece: Body, is_room_first: Bool }

pub fn random_scene(edit rng: Rng) -> Scene {
  Scene {
    room: Body.filled_by([48, 12, 48], ([x, y, _]) => y == 0 or x == 40),
    tilt: random_rotation(edit rng),
    piece: Body.new([4; 3], samples.random_cells(edit rng, [4; 3]) + [[1, 0, 2]]),
    is_room_first: rng.chance(0.5),
  }
}

pub fn Scene.to_world(self, v: Vector) -> Vector { Pose.new([0; 3], @tilt).to_world(v) }

// The piece stands upright, this deep in the floor.
pub fn Scene.stand(self, edit rng: Rng, x: Int, depth: Int) -> Placement {
  Placement {
    position: @to_world([x, 3 * one - depth, rng.between(10 * one, 38 * one)]),
    rotation: product(@tilt, Quaternion { w: 50, y: i32(rng.between(-200, 200) * rng.below(2)) }),
  }
}

// Returns where the piece is stopped, and the normals that push it, with the deepest first.
pub fn Scene.sweep(self, from: Placement, to: Placement) -> (Placement, List<Vector>)? {
  place = Placement { position: [0; 3], rotation: @tilt }
  (at_rest, path) = (Motion.new(place, place), Motion.new(from, to, [2 * one; 3]))
  if @is_room_first {
    hit = try sweep(@room, at_rest, @piece, path)
    (hit.second, hit.contacts.map(contact => contact.normal))
  } else {
    hit = try sweep(@piece, path, @room, at_rest)
    (hit.first, hit.contacts.map(contact => times(contact.normal, -1)))
  }
}

// The rotation that turns by `inner` and then by `outer`.
fn product(outer: Quaternion, inner: Quaternion) -> Quaternion {
  Quaternion { w, x, y, z } = outer
  Quaternion {
    w: w * inner.w - x * inner.x - y * inner.y - z * inner.z,
    x: w * inner.x + x * inner.w + y * inner.z - z * inner.y,
    y: w * inner.y - x * inner.z + y * inner.w + z * inner.x,
    z: w * inner.z + x * inner.y - y * inner.x + z * inner.w,
  }
}
