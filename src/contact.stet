// Turns the points where two bodies touch into contacts, with directions and depths.
//
// A cell alone can't tell which way is out, since its shortest way may lead into its neighbor. So
// each of the two cells stands for its span, and the direction is the one that parts the spans.

import ./body { Body, Cell }
import ./span { Block }
import ./fixed { Direction, Vector, combine, one, plus, round_fine, times, unsigned }
import ./frame { Frames }
import ./search
import ./pose { Pose }
import ./separation { Push, Separator, way_count }
import ./cube { tolerance }
import ./touch { Touches }

pub data Contact {
  // In the world. It's on an edge or a vertex of one body, and in or on the other.
  point: Vector,

  // It has a length of `one`, and points from the first body toward the second.
  normal: Vector,

  // How far the second body has to move along the normal to clear this point. It's never negative.
  depth: Int,

  // A filled cell of each body, at or beside the point.
  first_cell: Cell,
  second_cell: Cell,
}

type Side = first | second

// A touch that has been measured. `point` is in the grid of the body on the `target` side.
data Candidate {
  target: Side,
  point: Vector,
  is_vertex: Bool,
  is_buried: Bool,
  first_cell: Cell,
  second_cell: Cell,
  push: Push,
  depth: Int,
}

pub simd fn find_all(
  first: Body,
  first_pose: Pose,
  second: Body,
  second_pose: Pose,
) -> List<Contact> {
  if frame.are_far_apart(first_pose, second_pose) { return [] }
  frames = Frames.new(first_pose, second_pose)
  second_in_first = frames.second_in_first
  shared = search.find_overlap(first, second, frames) else return []
  var found = Touches {}
  found.add(
    search.find_hits(second, first, second_in_first, shared.in_second, shared.in_first),
    second_in_first,
  )
  in_first = found.touches.size
  found.add(
    search.find_hits(first, second, frames.first_in_second, shared.in_first, shared.in_second),
    frames.first_in_second,
  )
  if found.touches.is_empty() { return [] }

  separator = Separator.new(second_in_first)
  var candidates = List<Candidate>()
  candidates.reserve(found.touches.size)
  add_candidates(
    edit candidates,
    first,
    second,
    separator,
    :first,
    found.meetings,
    found.touches[..in_first],
  )
  add_candidates(
    edit candidates,
    first,
    second,
    separator,
    :second,
    found.meetings,
    found.touches[in_first..],
  )
  drop_hidden(edit candidates, separator)
  drop_waterline(edit candidates)

  candidates.map(candidate => {
    Candidate { target, point, first_cell, second_cell, push, depth, .. } = candidate
    direction = combine(first_pose.axes, separator.way_in_first(push.way))
    Contact {
      point: match target {
        :first => first_pose.to_world(point)
        :second => second_pose.to_world(point)
      },
      normal: fixed.to_unit(direction),
      depth,
      first_cell,
      second_cell,
    }
  })
}

simd fn add_candidates(
  edit candidates: List<Candidate>,
  first: Body,
  second: Body,
  separator: Separator,
  target: Side,
  meetings: [touch.Meeting],
  touches: [touch.Touch],
) {
  for group in touches.chunks_by(other => other.meeting) {
    touch.Meeting { probe_cell: [a, b, c, _], target_cell: [d, e, f, _], is_buried } =
      meetings[group[0].meeting]
    (first_cell, second_cell) = match target {
      :first => ([Int(d), Int(e), Int(f)], [Int(a), Int(b), Int(c)])
      :second => ([Int(a), Int(b), Int(c)], [Int(d), Int(e), Int(f)])
    }

    (first_span, second_span) = (first.span(first_cell), second.span(second_cell))
    push = separator.shortest_push(first_span, second_span)
    (span, outward) = match target {
      :first => (first_span, separator.way_in_first(push.way))
      :second => (second_span, times(separator.way_in_second(push.way), -1))
    }

    for touch.Touch { point: [x, y, z, _], is_vertex, .. } in group {
      point = [Int(x), Int(y), Int(z)]
      depth = depth_in(span, point, outward)
      candidates.push(Candidate {
        target,
        point,
        is_vertex,
        is_buried,
        first_cell,
        second_cell,
        push,
        depth,
      })
    }
  }
}

// How deep a point is, along a direction, under the face of a block that most nearly faces that
// way. Where two edges cross, the point is on the block's other face, which makes this their
// overlap.
inline fn depth_in(block: Block, point: Vector, outward: Direction) -> Int {
  [x, y, z] = unsigned(outward)
  axis = if x >= y and x >= z { 0 } else if y >= z { 1 } else { 2 }
  face = if outward[axis] > 0 { block.low[axis] + block.size[axis] } else { block.low[axis] }
  round_fine((face * one - point[axis]) * outward[axis])
}

// A body that presses into a hollow also grazes the cells that are hidden behind its walls. Their
// spans run on past the hollow, so their way out looks long, though the walls' own short pushes
// clear them too.
simd fn drop_hidden(edit candidates: List<Candidate>, separator: Separator) {
  var shortest = [[i32.max_value(); 16]; 2], least = Int.max_value()
  for Candidate { push, .. } in candidates {
    edit known = shortest[push.way & 1][push.way >> 1]
    known = min(known, i32(push.distance))
    least = min(least, push.distance)
  }

  candidates.retain(candidate => not is_hidden(candidate, shortest, least, separator))
}

// Whether a push that's less than half a candidate's depth parts its two cells. A buried cell is
// no graze, and nothing hides the shortest push of all, so bodies that touch always keep a contact.
inline fn is_hidden(
  candidate: Candidate,
  shortest: separation.Distances,
  least: Int,
  separator: Separator,
) -> Bool {
  bound = min(candidate.push.distance, (candidate.depth + 1) / 2 - tolerance)
  if candidate.is_buried or least >= bound { return false }
  separator.any_parts(
    block_of(candidate.first_cell),
    block_of(candidate.second_cell),
    i32(candidate.depth),
    shortest,
    i32(bound),
  )
}

inline fn block_of(cell: Cell) -> Block { Block { low: [cell[0], cell[1], cell[2]], size: [1; 3] } }

// An edge that has sunk into a surface also crosses it, at a depth of 0. Such a point adds nothing
// to the deeper end of its edge, and trimming might choose it instead.
fn drop_waterline(edit candidates: List<Candidate>) {
  var has_sunk = [false; way_count]
  for candidate in candidates {
    if candidate.depth > 2 * tolerance { has_sunk[candidate.push.way] = true }
  }

  candidates.retain(other => other.depth > 0 or other.is_vertex or not has_sunk[other.push.way])
}
