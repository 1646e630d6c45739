// Finds the contacts between two bodies, by taking the pair through each stage in turn.

import ./body { Body }
import ./contact { Contact, Spot }
import ./cube { tolerance }
import ./fixed { one }
import ./measure { Exit, Gauge }
import ./pair { Pair }
import ./pose { Origin, Pose }
import ./search
import ./separation { Separator }
import ./space { Real }
import ./touch { Touches, are_filled, cell_of }

// Two cells may overlap by up to this many times the depth of the deepest contact.
const overlap_ratio = 6

pub fn find_all(first: Body, first_pose: Pose, second: Body, second_pose: Pose) -> List<Contact> {
  spec spots = find_spots(first, first_pose, second, second_pose)
  claim result.size == spots.size
  claim every i, spot in spots { result[i] == spot.contact(first_pose.origin) }
  claim every found in result {
    first.has(found.first_cell) and second.has(found.second_cell)
  }

  contacts_at(find_spots(first, first_pose, second, second_pose), first_pose.origin)
}

// Gives each contact with the normal that it had before rounding. That rounding would make a slide
// at top speed seem to open or close by several 64ths of a cell.
pub fn find_with_fine_normals(
  first: Body,
  first_pose: Pose,
  second: Body,
  second_pose: Pose,
) -> List<(Contact, Real)> {
  pair = Pair.of(first, first_pose, second, second_pose) else return []
  separator = Separator.new(pair.transforms.second_in_first)
  find_spots(first, first_pose, second, second_pose).map(spot => {
    var normal = [0.0; 3]
    for k, part in space.unit_of(separator.direction(spot.way)) {
      normal = space.sum(normal, space.scaled(space.unit_of(first_pose.axes[k]), part))
    }

    (spot.contact(first_pose.origin), normal)
  })
}

// This always returns, so `find_all` does whenever `find_spots` does.
fn contacts_at(spots: [Spot], origin: Origin) -> List<Contact> {
  claim never panics
  claim terminates
  claim result.size == spots.size
  claim every i, spot in spots { result[i] == spot.contact(origin) }

  spots.map(spot => spot.contact(origin))
}

pub simd fn find_spots(
  first: Body,
  first_pose: Pose,
  second: Body,
  second_pose: Pose,
) -> List<Spot> {
  claim every spot in result {
    first.has(cell_of(spot.cells[0])) and second.has(cell_of(spot.cells[1]))
  }

  pair = Pair.of(first, first_pose, second, second_pose) else return []
  prospects = search.find_prospects(pair)
  if prospects.all.is_empty() { return [] }
  found = touch.find(pair, prospects)
  if found.touches.is_empty() { return [] }

  gauge = Gauge.new(pair)
  exits = gauge.exits_of(found.meetings)
  var spots = gauge.spots_of(found, exits)

  // The touches can miss an overlap's depth. An edge between two inner corners may lie wholly in
  // the other body, and one that passes through may come out just on the faces that it's measured
  // from.
  var deepest: u32 = 0
  for spot in spots { deepest = max(deepest, spot.depth) }
  covered = covered_overlap(deepest)
  if covered < one and may_overlap(gauge, found, exits, covered) {
    along_edges = touch.find(pair, prospects, every_tip: true)
    add_overlaps(edit spots, gauge, along_edges, deepest)
  }

  spots
}

// How far two cells can overlap, if the deepest contact is to be deep enough. It leaves room for
// rounding, and for surfaces that are only flush.
inline fn covered_overlap(deepest: u32) -> Int {
  max(overlap_ratio * Int(deepest) - tolerance, 2 * tolerance)
}

// Whether a cell whose edge meets a block may overlap it by more than `covered`.
inline fn may_overlap(gauge: Gauge, found: Touches, exits: [Exit], covered: Int) -> Bool {
  proved require exits.size == found.meetings.size, covered >= 0

  // Spans overlap by at least as much as what's in them, which spares most of the measuring.
  for i, meeting in found.meetings {
    if exits[i].distance > covered - tolerance and gauge.overlap_of(meeting) > covered {
      return true
    }
  }

  found.unlisted_overlap > covered - tolerance
}

// Adds the touches of each meeting whose overlap the deepest contact doesn't cover. As that contact
// fades to 0, their depth grows from its own to the whole overlap, so an engine feels no jump.
simd fn add_overlaps(edit spots: List<Spot>, gauge: Gauge, found: Touches, deepest: u32) {
  proved require found.are_in(gauge.pair, found.meetings.size)
  proved require every spot in spots { are_filled(spot.cells, gauge.pair) }
  claim every spot in spots { are_filled(spot.cells, gauge.pair) }

  exits = gauge.exits_of(found.meetings)
  for touch in found.touches {
    invariant every spot in spots { are_filled(spot.cells, gauge.pair) }

    meeting = found.meetings[touch.meeting]
    overlap = gauge.overlap_of(meeting)
    if overlap > covered_overlap(deepest) {
      depth = overlap - (overlap_ratio - 1) * max(Int(deepest) - tolerance, 0)
      spots.push(gauge.spot_at(touch, meeting, exits[touch.meeting], u32(depth)))
    }
  }
}
