// Chooses which of a body's cells to test against another body.

import ./body { Block, Body }
import ./brick
import ./fixed { plus }
import ./pose { Pose }
import ./touch { Placement, Touch }

// Returns the touches of all the probe's corners and edges. `pose` is the probe's, in the target's
// grid.
pub fn find_touches(probe: Body, target: Body, pose: Pose) -> List<Touch> {
  placement = Placement.new(pose)
  var touches = List<Touch>()
  probe.each_sharp_brick(Block { low: [0; 3], high: probe.size }, (first, sharp) => {
    brick.each_cell(sharp, cell => {
      touch.add_touches(edit touches, probe, target, placement, plus(first, cell))
    })
  })

  touches
}
