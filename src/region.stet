// A box of cells in one body's grid.

import ./grid { max_side }

pub type Bound = i32 where 0 <= it < max_side

// The cells from `first` to `last`, including both. They may go one past the end of the grid.
pub data Region { first: [Bound; 3], last: [Bound; 3] }

pub spec fn Region.has(self, cell: [Int; 3]) -> Bool {
  @first[0] <= cell[0] <= @last[0]
    and @first[1] <= cell[1] <= @last[1]
    and @first[2] <= cell[2] <= @last[2]
}

pub spec fn Region.is_in_order(self) -> Bool {
  every k in 0..3 { @first[k] <= @last[k] }
}

// Whether a region has some cells, and another has them all.
pub spec fn Region.is_part_of(self, whole: Region) -> Bool {
  every k in 0..3 { whole.first[k] <= @first[k] <= @last[k] <= whole.last[k] }
}
