// Works out the scene's poses. That takes many more calls than playing it does.

import random { Rng }
import voxeltouch { Body, Contact, one }
import ./frame { Frame, Pair, Place, State }
import ./shapes { body_count, ground }

const pair_count = 800
const heap_size = 16

// About 13 of a frame's 520 touching pairs lose a clump, which makes about 200 cells.
const breaking_chance = 0.025

pub type Planner { rng: Rng, bodies: List<Body>, places: List<Place> }

pub fn Planner.new() -> Planner {
  var rng = random.new(2), places = List<Place>()
  for heap in 0..body_count / heap_size {
    for _ in 0..heap_size {
      x = 80 + heap % 5 * 88 + rng.between(-30, 30)
      z = 80 + heap / 5 * 88 + rng.between(-30, 30)
      position = [x * one, (shapes.ground_height(x, z) + 12) * one, z * one]
      places.push(Place { position, rotation: turned(edit rng, [0; 4], 1.0) })
    }
  }

  places.push(Place { position: [256 * one, 32 * one, 256 * one], rotation: [1, 0, 0, 0] })
  Planner { rng, bodies: shapes.build_all(), places }
}

pub fn Planner.next_frame(edit self) -> Frame {
  for edit place in @places[..body_count] {
    place.rotation = turned(edit @rng, place.rotation, 0.03)
    for axis in [0, 2] { place.position[axis] += @rng.between(-one / 4, one / 4) }
  }

  var pairs = List<Pair>(), breaks = List<(Pair, Contact)>()
  for number in 0..pair_count {
    var pair = @place_pair(number)
    if @contacts(pair).first() is some(deepest) and @rng.chance(breaking_chance) {
      pair.clump = @rng.between(1, 30)
      breaks.push((pair, deepest))
    }

    pairs.push(pair)
  }

  for (pair, contact) in breaks {
    _ = frame.break_off(edit @bodies[pair.second], contact, pair.clump)
  }

  Frame { places: @places, pairs }
}

// Each body is the second of two pairs, whose first is the ground or another body of its heap.
fn Planner.place_pair(edit self, number: Int) -> Pair {
  second = number / 2
  state = match @rng.below(100) {
    0..=34 => State.apart
    35..=94 => :touching
    else => :deep
  }

  neighbor = second.round_down(heap_size) + (second + 1 + number * 7 % 15) % heap_size
  first = if number % 3 == 0 { ground } else { neighbor }
  var place = @places[second], way = [0.0, 1.0, 0.0]
  if first != ground {
    place.position = @places[first].position
    way = [@rng.normal(), @rng.normal(), @rng.normal()]
  } else {
    place.position[1] = 0

    // Half of the bodies on the ground lie flat on one of their sides, and the others tumble.
    [w, x, y, z] = place.rotation
    match second / 6 % 4 {
      0 => place.rotation = [w | 1, 0, y, 0]
      2 => place.rotation = [0, x | 1, 0, z]
      else => {}
    }
  }

  limit = if number % 10 == 0 { 8 } else { 4 }
  pair = Pair { first, second, place, limit, clump: 0, state }
  depth = match state {
    :apart => -@rng.between(one / 16, 2 * one)
    :touching => @rng.below(one / 4 - one / 64)
    :deep => @rng.between(one, 3 * one)
  }

  moved(pair, way, @touching_distance(pair, way) - depth)
}

// How far out the second body first touches as it comes in from one way, to a 64th of a cell.
fn Planner.touching_distance(self, pair: Pair, way: [F64; 3]) -> Int {
  first_reach = if pair.first == ground { 64 } else { @bodies[pair.first].size.sum() }
  var clear = (first_reach + @bodies[pair.second].size.sum()) * one / 2, step = 2 * one
  while step > one / 64 {
    step /= 2
    while clear > 0 and @contacts(moved(pair, way, clear - step)).is_empty() { clear -= step }
  }

  clear - step
}

fn Planner.contacts(self, pair: Pair) -> List<Contact> {
  (first, second) = (@bodies[pair.first], @bodies[pair.second])
  voxeltouch.contacts(first, @places[pair.first].pose(first), second, pair.place.pose(second), 1)
}

fn moved(take pair: Pair, way: [F64; 3], distance: Int) -> Pair {
  scale = F64(distance) / way.sum(part => part * part).sqrt()
  for axis, part in way { pair.place.position[axis] += (part * scale).to_int_clamped() }
  pair
}

// A rotation near the given one. A spread of 0.03 is a few degrees.
fn turned(edit rng: Rng, take rotation: [i32; 4], spread: F64) -> [i32; 4] {
  parts = rotation.map(part => F64(part) / 1e9 + spread * rng.normal())
  scale = 1e9 / parts.sum(part => part * part).sqrt()
  for i, part in parts { rotation[i] = i32((part * scale).to_int_clamped()) }
  rotation
}
