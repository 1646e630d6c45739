// Finds one body's touches with another, in the plain version's form.

import ./body { Body }
import ./pair { Pair }
import ./plain/plain_cells { Block }
import ./plain/plain_touch { Touch }
import ./pose { Pose }
import ./search
import ./touch

pub fn touches_of(probe: Body, probe_pose: Pose, target: Body, target_pose: Pose) -> List<Touch> {
  pair = Pair.of(probe, probe_pose, target, target_pose) else return []
  found = touch.find(pair, search.find_prospects(pair), :whole)
  found.touches.filter(one => found.meetings[one.meeting].target == 1).map(one => {
    meeting = found.meetings[one.meeting]
    ([x, y, z], [i, j, k]) = (meeting.block.low, meeting.block.size)
    Touch {
      probe_cell: touch.cell_of(meeting.cells[0]),
      target_cell: touch.cell_of(meeting.cells[1]),
      block: Block { low: [x, y, z], high: [x + i, y + j, z + k] },
      point: [one.point[0], one.point[1], one.point[2]],
      is_vertex: one.is_vertex,
      is_buried: meeting.is_buried,
    }
  })
}
