// The plain version of the package, which the real one has to match in every integer. It tests
// every corner and edge, skips nothing, and uses no floats.

import ../body { Body, Cell }
import ../contact { Contact }
import ../fixed { Direction, Vector, combine, half, one, plus, round_fine, times }
import ./plain_cells { Block, is_span_solid_near, rows_through, sharp_cells, span_of }
import ./plain_pose { Pose, unsigned }
import ./plain_separation { Push, Separator, way_count }
import ./plain_touch { Placer, Touch, tolerance }

type Side = first | second

// A touch that has been measured. `point` is in the grid of the body on the `target` side.
// `overlap` is that of the probe's cell with the block that it touches.
data Candidate {
  target: Side,
  point: Vector,
  is_vertex: Bool,
  is_buried: Bool,
  first_cell: Cell,
  second_cell: Cell,
  push: Push,
  depth: Int,
  overlap: Int,
}

pub fn find_all(first: Body, first_pose: Pose, second: Body, second_pose: Pose) -> List<Contact> {
  second_in_first = second_pose.seen_from(first_pose) else return []
  first_in_second = first_pose.seen_from(second_pose) else return []
  in_first = find_touches(second, first, second_in_first)
  in_second = find_touches(first, second, first_in_second)
  if in_first.is_empty() and in_second.is_empty() { return [] }

  separator = Separator.new(second_in_first)
  var candidates = List<Candidate>()
  candidates.reserve(in_first.size + in_second.size)
  add_candidates(edit candidates, first, second, separator, :first, in_first)
  add_candidates(edit candidates, first, second, separator, :second, in_second)
  drop_hidden(edit candidates, first, second, separator)
  drop_waterline(edit candidates)

  // Some contact has to be a sixth as deep as two cells overlap, which is never over a cell.
  var along_edges = List<Candidate>()
  add_candidates(
    edit along_edges,
    first,
    second,
    separator,
    :first,
    find_touches(second, first, second_in_first, every_tip: true),
  )
  add_candidates(
    edit along_edges,
    first,
    second,
    separator,
    :second,
    find_touches(first, second, first_in_second, every_tip: true),
  )
  deepest = candidates.map(candidate => candidate.depth).max() else 0
  for candidate in along_edges {
    if min(candidate.overlap, one) > max(6 * deepest - tolerance, 2 * tolerance) {
      depth = candidate.overlap - 5 * max(deepest - tolerance, 0)
      candidates.push(Candidate { ..candidate, depth })
    }
  }

  candidates.map(candidate => {
    Candidate { target, point, first_cell, second_cell, push, depth, .. } = candidate
    direction = combine(first_pose.axes, separator.line(push.way).in_first)
    Contact {
      point: match target {
        :first => first_pose.to_world(point)
        :second => second_pose.to_world(point)
      },
      normal: fixed.to_unit(direction),
      depth,
      first_cell: if target is :first { moved_to(first_cell, point) } else { first_cell },
      second_cell: if target is :second { moved_to(second_cell, point) } else { second_cell },
    }
  })
}

// Moves a cell toward a point, until it holds that.
fn moved_to(cell: Cell, point: Vector) -> Cell {
  var moved = copy cell
  for axis in 0..3 {
    while point[axis] > (moved[axis] + 1) * one { moved[axis] += 1 }
    while point[axis] < moved[axis] * one { moved[axis] -= 1 }
  }

  moved
}

pub fn find_touches(
  probe: Body,
  target: Body,
  probe_pose: Pose,
  every_tip: Bool = false,
) -> List<Touch> {
  placer = Placer.new(probe_pose)
  var touches = List<Touch>()
  for cell in sharp_cells(probe) {
    plain_touch.add_touches(edit touches, probe, target, placer, cell, every_tip)
  }

  touches
}

fn add_candidates(
  edit candidates: List<Candidate>,
  first: Body,
  second: Body,
  separator: Separator,
  target: Side,
  touches: [Touch],
) {
  for group in touches.chunks_by(touch => (touch.probe_cell, touch.target_cell)) {
    (first_cell, second_cell) = match target {
      :first => (group[0].target_cell, group[0].probe_cell)
      :second => (group[0].probe_cell, group[0].target_cell)
    }

    (first_span, second_span) = (span_of(first, first_cell), span_of(second, second_cell))
    push = separator.shortest_push(first_span, second_span)
    line = separator.line(push.way)
    (span, outward) = match target {
      :first => (first_span, line.in_first)
      :second => (second_span, times(line.in_second, -1))
    }

    overlap = match target {
      :first => separator.shortest_push(group[0].block, block_of(second_cell)).distance
      :second => separator.shortest_push(block_of(first_cell), group[0].block).distance
    }

    for Touch { point, is_vertex, is_buried, .. } in group {
      depth = depth_in(span, point, outward)
      candidates.push(Candidate {
        target,
        point,
        is_vertex,
        is_buried,
        first_cell,
        second_cell,
        push,
        depth,
        overlap,
      })
    }
  }
}

// How deep a point is, along a direction, under the face of a block that most nearly faces that
// way. Where two edges cross, the point is on the block's other face, which makes this their
// overlap.
inline fn depth_in(block: Block, point: Vector, outward: Direction) -> Int {
  [x, y, z] = unsigned(outward)
  axis = if x >= y and x >= z { 0 } else if y >= z { 1 } else { 2 }
  face = if outward[axis] > 0 { block.high[axis] } else { block.low[axis] }
  round_fine((face * one - point[axis]) * outward[axis])
}

// A body that presses into a hollow also grazes the cells that are hidden behind its walls. Their
// spans run on past the hollow, so their way out looks long, though the walls' own short pushes
// clear them too.
fn drop_hidden(edit candidates: List<Candidate>, first: Body, second: Body, separator: Separator) {
  var shortest = List<Push>()
  for Candidate { push, .. } in candidates {
    if edit shortest.first_where(known => known.way == push.way) is some(known) {
      known.distance = min(known.distance, push.distance)
    } else {
      shortest.push(push)
    }
  }

  shortest.sort_by(push => push.distance)
  candidates.retain(candidate => {
    not is_cleared(candidate, shortest, separator)
      or is_in_solid_ground(candidate, first, second)
      or is_borne_out(candidate, first, second, separator)
  })
}

// A push that's less than this is much shorter than a candidate's own way out.
fn short_push(candidate: Candidate) -> Int {
  ((if candidate.is_buried { candidate.push.distance } else { candidate.depth }) + 1) / 2
}

// Whether a short push parts a candidate's two cells. Nothing clears the shortest push of all, so
// bodies that touch always keep a contact.
inline fn is_cleared(candidate: Candidate, shortest_first: [Push], separator: Separator) -> Bool {
  bound = min(candidate.push.distance, short_push(candidate) - tolerance)
  if shortest_first[0].distance >= bound { return false }
  layout = separator.layout(block_of(candidate.first_cell), block_of(candidate.second_cell))
  for push in shortest_first {
    if push.distance >= bound { break }
    if separator.overlap(layout, push.way) < short_push(candidate) { return true }
  }

  false
}

// Whether a candidate is buried, with no hollow within a short push, or three cells if that's less.
fn is_in_solid_ground(candidate: Candidate, first: Body, second: Body) -> Bool {
  radius = min((short_push(candidate) + half) / one, 3)
  candidate.is_buried and match candidate.target {
    :first => is_span_solid_near(first, candidate.first_cell, radius)
    :second => is_span_solid_near(second, candidate.second_cell, radius)
  }
}

// Whether filled blocks through a candidate's cells overlap by a short push. They're the rows
// through each, and the block that reaches from the target's to the point.
fn is_borne_out(candidate: Candidate, first: Body, second: Body, separator: Separator) -> Bool {
  Candidate { target, point, first_cell, second_cell, .. } = candidate
  var in_first = rows_through(first, first_cell), in_second = rows_through(second, second_cell)
  match target {
    :first => in_first.push(block_reaching(first_cell, point))
    :second => in_second.push(block_reaching(second_cell, point))
  }

  in_first.any(
    a => in_second.any(b => separator.shortest_push(a, b).distance >= short_push(candidate))
  )
}

fn block_reaching(cell: Cell, point: Vector) -> Block {
  var block = block_of(cell)
  for axis in 0..3 {
    while point[axis] < block.low[axis] * one { block.low[axis] -= 1 }
    while point[axis] > block.high[axis] * one { block.high[axis] += 1 }
  }

  block
}

inline fn block_of(cell: Cell) -> Block { Block { low: cell, high: plus(cell, [1; 3]) } }

// An edge that has sunk into a surface also crosses it, at a depth of 0. Such a point adds nothing
// to the deeper end of its edge, and trimming might choose it instead.
fn drop_waterline(edit candidates: List<Candidate>) {
  var has_sunk = [false; way_count]
  for candidate in candidates {
    if candidate.depth > 2 * tolerance { has_sunk[candidate.push.way] = true }
  }

  candidates.retain(other => other.depth > 0 or other.is_vertex or not has_sunk[other.push.way])
}
