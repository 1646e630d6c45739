// Finds one body's touches with another, in the plain version's form.

import ./body { Body }
import ./plain/plain_cells { Block }
import ./plain/plain_touch { Touch }
import ./pose { Pose }
import ./search
import ./touch
import ./transform { Transforms }

pub fn touches_of(probe: Body, probe_pose: Pose, target: Body, target_pose: Pose) -> List<Touch> {
  transforms = Transforms.new(probe_pose, target_pose)
  shared = search.find_shared_regions(probe, target, transforms) else return []
  var prospects = List<search.Prospect>()
  search.add_prospects(
    edit prospects,
    probe,
    target,
    transforms.first_in_second,
    shared.in_first,
    shared.in_second,
  )
  found =
    touch.find(prospects, 0, transforms, proof_only(touch.Pair { first: probe, second: target }))
  found.touches.map(one => {
    meeting = found.meetings[one.meeting]
    ([x, y, z], [i, j, k]) = (meeting.block.low, meeting.block.size)
    Touch {
      probe_cell: touch.cell_of(meeting.cells[0]),
      target_cell: touch.cell_of(meeting.cells[1]),
      block: Block { low: [x, y, z], high: [x + i, y + j, z + k] },
      point: [one.point[0], one.point[1], one.point[2]],
      is_vertex: one.is_vertex,
      is_buried: meeting.is_buried,
    }
  })
}
