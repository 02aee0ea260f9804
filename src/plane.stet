// A set of cells in a patch of 64 by 8, which is as wide as one or two vector registers.

pub const columns = 64
pub const lines = 8

pub type Column = Int where 0 <= it < columns
pub type Line = Int where 0 <= it < lines

// Each line is a word, and column x is its bit x.
pub type Plane = [u64; lines]

pub const blank: Plane = [0; lines]

// Returns the columns in which the plane has a cell.
pub inline fn columns_of(plane: Plane) -> u64 {
  claim every x in 0..64 {
    has_bit(result, x) == any y in 0..8 { has_bit(plane[y], x) }
  } by bits

  var found: u64 = 0
  for y in 0..lines { found |= plane[y] }
  found
}

pub inline fn is_blank(plane: Plane) -> Bool {
  claim result == every y in 0..8 {
    every x in 0..64 { not has_bit(plane[y], x) }
  }

  columns_of(plane) == 0
}

pub inline fn has(plane: Plane, x: Column, y: Line) -> Bool {
  claim result == has_bit(plane[y], x)

  (plane[y] >> x) & 1 == 1
}

pub inline fn set(edit plane: Plane, x: Column, y: Line, is_on: Bool) {
  claim every v in 0..lines {
    every u in 0..columns {
      has_bit(plane[v], u) == if u == x and v == y { is_on } else { has_bit(old plane[v], u) }
    }
  }

  plane[y] = (plane[y] & ~(u64(1) << x)) | (u64(Int(is_on)) << x)
}
