// Keeps the rule about a sixth: if a move of up to a cell would part two bodies, and two of their
// cells overlap by more than 1/8, some contact is at least a sixth as deep as that overlap.
//
// The ordinary touches can miss an overlap. An edge between two inner corners may lie wholly in the
// other body, with no vertex to report. One that passes through may come out just on the faces that
// it's measured from, as at the end of a slot that fits exactly. So the overlaps are checked:
//
// 1. A contact "covers" any overlap of up to six times its depth. If the deepest covers a whole
//    cell, there's nothing to do, since the rule is only about overlaps of up to a cell.
// 2. Otherwise, what the first pass found shows whether any cell may overlap by more than is
//    covered. Usually none does. This step only saves time, and the plain version has no such step.
// 3. If one may, the touches are found again with the edges cut at cells, which gives a touch to
//    each cell with an edge in the other body. Those of uncovered cells become contacts.

import ./contact { Spot }
import ./cube { tolerance }
import ./fixed { one }
import ./measure { Exit, Gauge }
import ./search { Prospects }
import ./touch { Touches, are_filled }

// A contact covers an overlap of this many times its depth.
const ratio = 6

// Adds contacts for the overlaps that the spots don't cover. `found` and `exits` are what the spots
// were made from.
pub inline fn add_spots(
  edit spots: List<Spot>,
  gauge: Gauge,
  prospects: Prospects,
  found: Touches,
  exits: [Exit],
) {
  proved require prospects.are_of(gauge.pair), exits.size == found.meetings.size
  proved require every spot in spots { are_filled(spot.cells, gauge.pair) }
  claim every spot in spots { are_filled(spot.cells, gauge.pair) }

  var deepest: u32 = 0
  for spot in spots { deepest = max(deepest, spot.depth) }
  covered = covered_by(deepest)
  covers_whole_cell = covered >= one
  if covers_whole_cell or not may_exceed(covered, gauge, found, exits) { return }
  add_uncovered(edit spots, gauge, prospects, deepest)
}

// The greatest overlap that a contact of this depth covers. It leaves room for rounding, and for
// surfaces that are only flush.
inline fn covered_by(depth: u32) -> Int { max(ratio * Int(depth) - tolerance, 2 * tolerance) }

// Whether some cell with an edge in a block may overlap that block by more than is covered. Such a
// cell either has a meeting, or is sunken.
inline fn may_exceed(covered: Int, gauge: Gauge, found: Touches, exits: [Exit]) -> Bool {
  proved require exits.size == found.meetings.size, covered >= 0

  // Spans overlap by at least as much as what's in them, which spares most of the measuring.
  for i, meeting in found.meetings {
    if exits[i].distance > covered - tolerance and gauge.overlap_of(meeting) > covered {
      return true
    }
  }

  found.sunken_overlap > covered - tolerance
}

// As the deepest contact fades to 0, the depth of those that are added grows from its own to the
// whole overlap, so an engine feels no jump.
simd fn add_uncovered(edit spots: List<Spot>, gauge: Gauge, prospects: Prospects, deepest: u32) {
  proved require prospects.are_of(gauge.pair)
  proved require every spot in spots { are_filled(spot.cells, gauge.pair) }
  claim every spot in spots { are_filled(spot.cells, gauge.pair) }

  found = touch.find(gauge.pair, prospects, :cut_at_cells)
  exits = gauge.exits_of(found.meetings)
  for touch in found.touches {
    meeting = found.meetings[touch.meeting]
    overlap = gauge.overlap_of(meeting)
    if overlap > covered_by(deepest) {
      depth = overlap - (ratio - 1) * max(Int(deepest) - tolerance, 0)
      spots.push(gauge.spot_at(touch, meeting, exits[touch.meeting], u32(depth)))
    }
  }
}
