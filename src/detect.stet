// Finds the contacts between two bodies, by taking the pair through each stage in turn.

import ./body { Body }
import ./contact { Contact, Spot }
import ./measure { Gauge }
import ./missed_overlap
import ./pair { Pair }
import ./pose { Origin, Pose }
import ./search
import ./separation { Separator }
import ./space { Real }
import ./touch { cell_of }
import ./trim { Limit }

// Returns up to `limit` well-spread contacts, with the deepest first.
pub fn find_trimmed(
  first: Body,
  first_pose: Pose,
  second: Body,
  second_pose: Pose,
  limit: Limit,
) -> List<Contact> {
  spec all = find_all(first, first_pose, second, second_pose)

  claim find_all(first, first_pose, second, second_pose) returns _
  claim result.is_empty() == all.is_empty() and result.size <= limit
  claim every found in all { found.depth <= result[0].depth }
  claim every kept in result { all.has(kept) }

  trim.trim(find_spots(first, first_pose, second, second_pose), first_pose.origin, limit)
}

pub fn find_all(first: Body, first_pose: Pose, second: Body, second_pose: Pose) -> List<Contact> {
  spec spots = find_spots(first, first_pose, second, second_pose)
  claim result.size == spots.size
  claim every i, spot in spots { result[i] == spot.contact(first_pose.origin) }
  claim every found in result {
    first.has(found.first_cell) and second.has(found.second_cell)
  }

  contacts_at(find_spots(first, first_pose, second, second_pose), first_pose.origin)
}

// Gives each contact with the normal that it had before rounding. That rounding would make a slide
// at top speed seem to open or close by several 64ths of a cell.
pub fn find_with_fine_normals(
  first: Body,
  first_pose: Pose,
  second: Body,
  second_pose: Pose,
) -> List<(Contact, Real)> {
  pair = Pair.of(first, first_pose, second, second_pose) else return []
  separator = Separator.new(pair.transforms.second_in_first)
  find_spots(first, first_pose, second, second_pose).map(spot => {
    var normal = [0.0; 3]
    for k, part in space.unit_of(separator.direction(spot.way)) {
      normal = space.sum(normal, space.scaled(space.unit_of(first_pose.axes[k]), part))
    }

    (spot.contact(first_pose.origin), normal)
  })
}

// This always returns, so `find_all` does whenever `find_spots` does.
fn contacts_at(spots: [Spot], origin: Origin) -> List<Contact> {
  claim never panics
  claim terminates
  claim result.size == spots.size
  claim every i, spot in spots { result[i] == spot.contact(origin) }

  spots.map(spot => spot.contact(origin))
}

simd fn find_spots(first: Body, first_pose: Pose, second: Body, second_pose: Pose) -> List<Spot> {
  claim every spot in result {
    first.has(cell_of(spot.cells[0])) and second.has(cell_of(spot.cells[1]))
  }

  pair = Pair.of(first, first_pose, second, second_pose) else return []
  prospects = search.find_prospects(pair)
  if prospects.all.is_empty() { return [] }
  found = touch.find(pair, prospects, :whole)
  if found.touches.is_empty() { return [] }

  gauge = Gauge.new(pair)
  exits = gauge.exits_of(found.meetings)
  var spots = gauge.spots_of(found, exits)
  missed_overlap.add_spots(edit spots, gauge, prospects, found, exits)
  spots
}
