// A contact, in the form that callers get and in the smaller one that the package works with.

import ./body { Cell }
import ./fixed { Vector, one, plus }
import ./pose { Origin }
import ./separation
import ./touch { Place, cell_of }

pub data Contact {
  // In the world. It's on an edge or a vertex of one body, and in or on the other.
  point: Vector,

  // It has a length of `one`, and points from the first body toward the second.
  normal: Vector,

  // How far the second body has to move along the normal to clear this point. It's never negative.
  depth: Int,

  // A filled cell of each body. Each holds the point, to within 1/256 of a cell.
  first_cell: Cell,
  second_cell: Cell,
}

// No point of a body is further than this from its grid's first corner.
pub const max_reach = 7100 * one

pub type Reach = i32 where -max_reach <= it <= max_reach

// A part of a normal. One across two edges that are all but parallel can be a little over `one`.
pub type Unit = i32 where -one - 4 <= it <= one + 4

// A contact in less than half the space. Its point is measured from the first body's origin.
// `way` is the one that its normal was rounded from.
pub data Spot { point: [Reach; 3], normal: [Unit; 3], depth: u32, way: ShortWay, cells: [Place; 2] }

type ShortWay = u8 where it < separation.way_count

pub inline fn Spot.contact(self, origin: Origin) -> Contact {
  [first, second] = @cells
  Contact {
    point: plus(origin, [@point[0], @point[1], @point[2]]),
    normal: [@normal[0], @normal[1], @normal[2]],
    depth: @depth,
    first_cell: cell_of(first),
    second_cell: cell_of(second),
  }
}
