// Finds where freely rotated bodies made of cubes touch.

pub module

import ./src/body
import ./src/brick

pub type Body = body.Body
pub type BodyError = body.BodyError
pub type Cell = body.Cell
pub type Class = brick.Class

// The most cells that a body can have along one side.
pub const max_side = body.max_side
