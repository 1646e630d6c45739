// The ground and the bodies of the destruction scene. They're the same in every run.

import random { Rng }
import voxeltouch { Body, Cell }

pub const body_count = 400

// The ground comes after the bodies in the scene's list.
pub const ground = body_count

type Kind = crate | plank | hollow_box | ball | chunk | rubble

pub fn build_all() -> List<Body> {
  var rng = random.new(1)
  List.filled_by(body_count + 1, number => {
    if number == ground { return build_ground() }
    cells = (4000.0 * (0.6 * rng.normal()).exp()).clamp(500.0, 30_000.0)
    build(
      edit rng,
      Kind.all[number % Kind.all.size],
      if number % 199 == 5 { 30_000.0 } else { cells },
    )
  })
}

// A body of about that many cells.
fn build(edit rng: Rng, kind: Kind, cells: F64) -> Body {
  shape = [0.8 + 0.4 * rng.float(), 0.8 + 0.4 * rng.float(), 0.8 + 0.4 * rng.float()]
  match kind {
    :crate => Body.filled_by(size_for(cells, shape), _ => true)
    :plank =>
      Body.filled_by(size_for(cells, [16.0 * shape[0], shape[1], 4.0 * shape[2]]), _ => true)
    :hollow_box => {
      wall = rng.between(1, 2)
      size = size_for(((cells / F64(6 * wall)).sqrt() + F64(wall)).powi(3), shape)
      Body.filled_by(
        size,
        cell => 3.any_below(axis => not (wall <= cell[axis] < size[axis] - wall)),
      )
    }
    :ball => {
      size = size_for(cells * 1.91, [1.0; 3])
      Body.filled_by(size, cell => is_in_ball(size[0], cell))
    }
    :chunk => {
      // Three of its sides have broken off, each on a slant and with a jagged surface.
      size = size_for(cells * 1.7, shape)
      seed = rng.below(1000)
      Body.filled_by(size, ([x, y, z]) => {
        x >= y / 6 + noise(y + seed, z) % 4
          and y >= z / 6 + noise(z + seed, x + 64) % 4
          and z >= x / 6 + noise(x + seed, y + 128) % 4
      })
    }
    :rubble => Body.filled_by(size_for(cells / 0.7, shape), _ => rng.chance(0.7))
  }
}

// A grid of the given volume, whose sides are in the given proportions.
fn size_for(volume: F64, shape: [F64; 3]) -> [Int; 3] {
  scale = (volume / (shape[0] * shape[1] * shape[2])).cbrt()
  sides = shape.map(side => (side * scale).round().to_int_clamped(1, voxeltouch.max_side))
  [sides[0], sides[1], sides[2]]
}

fn is_in_ball(side: Int, cell: Cell) -> Bool {
  [x, y, z] = [2 * cell[0] + 1 - side, 2 * cell[1] + 1 - side, 2 * cell[2] + 1 - side]
  x * x + y * y + z * z <= side * side
}

fn build_ground() -> Body {
  var row = -1, heights = [0; 512]
  Body.filled_by([512, 64, 512], ([x, y, z]) => {
    if z != row {
      for i in 0..512 { heights[i] = ground_height(i, z) }
      row = z
    }

    y < heights[x]
  })
}

// Half of the ground is flat and half is rough, and both have walls.
pub fn ground_height(x: Int, z: Int) -> Int {
  if (x % 128 < 3 and z % 128 < 80) or (z % 128 < 3 and x % 128 < 48) { return 32 }
  if x < 256 { return 10 }
  8 + ((x % 46 - 23).abs() + (z % 58 - 29).abs()) / 6 + noise(x / 4, z / 4) % 2 + noise(x, z) % 2
}

fn noise(a: Int, b: Int) -> Int {
  mixed = u64(a * 4099 + b) *% 0x9e37_79b9_7f4a_7c15
  Int(((mixed ^ (mixed >> 32)) *% 0xd6e8_feb8_6659_fd93) >> 48)
}
