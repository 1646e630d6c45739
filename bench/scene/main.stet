// Times 600 frames of a destruction scene, with 400 bodies on one piece of ground and 800 pairs a
// frame. `scene plan FILE` works out the poses once, and `scene play FILE` times them.

import bytes
import io
import voxeltouch { Body, Contact, Pose }
import ./frame { Frame, Pair, break_off }
import ./plan { Planner }
import ./shapes

data Totals {
  posing: Duration = 0s,
  finding: Duration = 0s,
  breaking: Duration = 0s,
  touching: Int = 0,
  contacts: Int = 0,
  broken: Int = 0,
  digest: u64 = 0,
}

// Each frame is saved after its length, so that playing needs only one in memory.
fn save_plan(path: Path, frame_count: Int) {
  var planner = Planner.new(), saved = List<u8>()
  for _ in 0..frame_count {
    encoded = bytes.encode(planner.next_frame())
    saved.put_le32(u32(encoded.size))
    saved.append(encoded)
  }

  io.save(path, saved)
}

fn read_frame(file: io.File, edit at: Int) -> Frame? {
  size = Int((try file.read_exact(at, 4)).load_le32(0))
  at += 4 + size
  bytes.try_decode<Frame>(try file.read_exact(at - size, size))
}

fn play_frame(edit bodies: [Body], frame: Frame, edit totals: Totals) {
  second_poses = frame.pairs.map(pair => pair.place.pose(bodies[pair.second]))

  start = Clock.monotonic()
  poses = List<Pose>.filled_by(bodies.size, i => frame.places[i].pose(bodies[i]))
  posed = Clock.monotonic()
  found = List.filled_by(frame.pairs.size, i => {
    Pair { first, second, limit, .. } = frame.pairs[i]
    voxeltouch.contacts(bodies[first], poses[first], bodies[second], second_poses[i], limit)
  })

  searched = Clock.monotonic()
  for i, pair in frame.pairs {
    if pair.clump > 0 {
      totals.broken += break_off(edit bodies[pair.second], found[i][0], pair.clump)
    }
  }

  totals.breaking += Clock.monotonic() - searched
  totals.finding += searched - posed
  totals.posing += posed - start
  for contacts in found { totals.count(contacts) }
}

// The digest shows whether two builds gave the same integers.
fn Totals.count(edit self, contacts: [Contact]) {
  @touching += Int(not contacts.is_empty())
  @contacts += contacts.size
  for Contact { point, normal, depth, first_cell, second_cell } in contacts {
    for [x, y, z] in [point, normal, [depth, 0, 0], first_cell, second_cell] {
      @digest =
        (@digest.rotate_left(5) ^ u64.wrap(x + 4099 * y + 16_777_259 * z)) *% 0x100_0000_01b3
    }
  }
}

fn play(path: Path) {
  file = io.open(path)
  start = Clock.monotonic()
  var bodies = shapes.build_all()
  building = Clock.monotonic() - start

  var totals = Totals {}, at = 0
  while read_frame(file, edit at) is some(next) { play_frame(edit bodies, next, edit totals) }

  Totals { posing, finding, breaking, touching, contacts, broken, digest } = totals
  Console.print(
    "{touching} touching, {contacts} contacts, {broken} broken, digest {digest.hex(16)}"
  )
  Log.line(
    "{(building + posing + finding + breaking).ms()} ms: building {building.ms()}, posing {posing.ms()}, contacts {finding.ms()}, breaking {breaking.ms()}"
  )
}

fn main() -> u8 {
  match Env.args() {
    ["plan", path] => save_plan("{path}", 600)
    ["plan", path, "--short"] => save_plan("{path}", 20)
    ["play", path] => play("{path}")
    else => {
      Log.line("usage: scene plan FILE, and then scene play FILE")
      return 2
    }
  }

  0
}
