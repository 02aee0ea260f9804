// A set of cells in a patch of 64 by 8, which is as wide as one or two vector registers.

pub const columns = 64
pub const lines = 8

pub type Column = Int where 0 <= it < columns
pub type Line = Int where 0 <= it < lines

// Each line is a word, and column x is its bit x.
pub type Plane = [u64; lines]

pub const blank: Plane = [0; lines]

// Returns the columns in which the plane has a cell.
pub inline fn columns_of(plane: Plane) -> u64 {
  var found: u64 = 0
  for y in 0..lines { found |= plane[y] }
  found
}

pub inline fn is_blank(plane: Plane) -> Bool { columns_of(plane) == 0 }

pub inline fn has(plane: Plane, x: Column, y: Line) -> Bool { (plane[y] >> x) & 1 == 1 }

pub inline fn set(edit plane: Plane, x: Column, y: Line, is_on: Bool) {
  plane[y] = (plane[y] & ~(u64(1) << x)) | (u64(Int(is_on)) << x)
}
