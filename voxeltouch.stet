// Finds where freely rotated bodies made of cubes touch.

pub module

import ./src/body
import ./src/brick
import ./src/fixed
import ./src/pose

pub type Body = body.Body
pub type BodyError = body.BodyError
pub type Cell = body.Cell
pub type Class = brick.Class
pub type Pose = pose.Pose
pub type PoseError = pose.PoseError
pub type Quaternion = pose.Quaternion

// An x, y and z in fixed point.
pub type Vector = fixed.Vector

// The side of a cell, in fixed point with 16 fractional bits.
pub const one = fixed.one

// The most cells that a body can have along one side.
pub const max_side = body.max_side
