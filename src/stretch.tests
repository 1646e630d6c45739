import random { Rng }
import ./body { Cell }
import ./model { Moving, random_moving }
import ./samples { random_cell, region_of }

fn course_of(a: Moving, b: Moving) -> Course {
  Course.new([a.motion(), b.motion()], [a.size, b.size])
}

fn overlap_at(a: Moving, b: Moving, cells: [Cell; 2], moment: Instant) -> F64 {
  model.overlap(a.at(moment).cuboid(cells[0], [1; 3]), b.at(moment).cuboid(cells[1], [1; 3]))
}

// Moves the second body's whole path, so that two cells are close at a moment.
fn brought_close(edit rng: Rng, a: Moving, b: Moving, cells: [Cell; 2], moment: Instant) -> Moving {
  (here, there) = (a.at(moment).cuboid(cells[0], [1; 3]), b.at(moment).cuboid(cells[1], [1; 3]))
  var shift = [0; 3]
  for k in 0..3 {
    shift[k] = ((here.center[k] - there.center[k] + rng.normal() / 3.0) * 65_536.0).to_int_clamped()
  }

  b.shifted(shift)
}

test "a stretch keeps each moment at which two cells overlap, and overstates little" (seed: u32) {
  var rng = random.new(seed)
  for _ in 0..10 {
    length = last_moment >> rng.below(12)
    from = rng.between(0, last_moment - length)
    moment = rng.between(from, from + length)
    (a, apart) = (random_moving(edit rng, 6), random_moving(edit rng, 6))
    cells = [random_cell(edit rng, a.size), random_cell(edit rng, apart.size)]
    b = brought_close(edit rng, a, apart, cells, moment)
    (course, depth) = (course_of(a, b), overlap_at(a, b, cells, moment) - 0.0005)
    if depth < 0.0 { continue }

    stretch = Stretch.new(course, from, from + length, depth)
    regions = [region_of(cells[0]), region_of(cells[1])]
    period = stretch.narrow(regions, Period {}) else panic("the cells do overlap")
    fraction = F64(moment - from) / F64(length)
    expect period.from <= fraction <= period.to
    for role in 0..2 {
      expect stretch.clip(regions, role, Period { from: fraction, to: fraction }) == regions[role]
    }

    for end in [period.from, period.to] {
      at = from + (end * F64(length)).to_int_clamped()
      expect overlap_at(a, b, cells, at) > depth - course.looseness(length) - 0.0005
    }
  }
}
