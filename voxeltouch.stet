// Finds where freely rotated bodies made of cubes touch.

pub module

import ./src/brick

pub type Class = brick.Class
