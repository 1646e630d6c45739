// Times frames of 500 pairs of bodies, edits, and some bodies of the greatest length.

import random { Rng }
import voxeltouch { Body, Pose, Quaternion, max_side, one }
import ./bodies { ball, middle, random_rotation }

const pair_count = 500
const frame_count = 20

// How far into each other the bodies of a touching pair are.
const sink = one / 10

// Turns two copies of a body at random, brings them together until they touch, and then moves them
// closer by `overlap`.
fn tumbling_pair(edit rng: Rng, body: Body, overlap: Int) -> (Pose, Pose) {
  fixed = Pose.new([0; 3], random_rotation(edit rng), middle(body))
  rotation = random_rotation(edit rng)
  distance = (2 * body.size[0] * one).partition_point(x => {
    moving = Pose.new([x, 0, 0], rotation, middle(body)) catch _ { panic("it's in range") }
    not voxeltouch.contacts(body, fixed, body, moving).is_empty()
  })

  (fixed, Pose.new([distance - overlap, 0, 0], rotation, middle(body)))
}

fn resting_pair(edit rng: Rng, floor: Body, body: Body) -> (Pose, Pose) {
  [x, y, z] = middle(floor)
  position = [x + rng.below(9 * one), 2 * y + middle(body)[1] - sink, z + rng.below(9 * one)]
  heading = Quaternion { w: 1000, y: i32(rng.below(1000)) }
  (Pose.new([0; 3]), Pose.new(position, heading, middle(body)))
}

fn time_frames(name: Str, first: Body, second: Body, poses: [(Pose, Pose)]) {
  var best = 1h, found = 0
  for _ in 0..frame_count {
    start = Clock.monotonic()
    found = poses.sum(((a, b)) => voxeltouch.contacts(first, a, second, b).size)
    best = min(best, Clock.monotonic() - start)
  }

  Console.print(
    "{name.pad_end(36)} {best.micros()} us for {poses.size.with_noun("pair")}, {found} contacts"
  )
}

fn time_edits(take body: Body) {
  [x, y, z] = body.size
  start = Clock.monotonic()
  for i in 0..x * y * z { body.remove([[i % x, i / x % y, i / (x * y)]]) }
  Console.print(
    "{"removing cells one by one".pad_end(36)} {(Clock.monotonic() - start).micros()} us for {x * y * z} cells"
  )
}

fn main() {
  var rng = random.new(1)
  box = Body.filled_by([16; 3], _ => true)
  rubble = Body.filled_by([18; 3], _ => rng.chance(0.7))
  floor = Body.filled_by([256, 4, 256], _ => true)
  for (name, body) in [("boxes", box), ("balls", ball(20)), ("rubble", rubble)] {
    for (state, overlap) in [
      ("a cell apart", -one),
      ("touching", sink),
      ("3 cells deep", 3 * one),
    ] {
      poses = List.filled_by(pair_count, _ => tumbling_pair(edit rng, body, overlap))
      time_frames("{name}, {state}", body, body, poses)
    }

    poses = List.filled_by(pair_count, _ => resting_pair(edit rng, floor, body))
    time_frames("{name}, flat on a floor", floor, body, poses)
  }

  time_edits(Body.filled_by([64; 3], _ => true))
  plate = Body.filled_by([max_side, 4, max_side], _ => true)
  time_frames("two of the widest plates", plate, plate, [resting_pair(edit rng, plate, plate)])
  time_frames("a box on the widest plate", plate, box, [resting_pair(edit rng, plate, box)])
}
