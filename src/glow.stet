// The brightness of a tile's lamps. It's worked out bit-sliced, and turned into bytes at the end.
import ./counters { Countdowns }
import ./plane { Plane, blank, columns, lines }

pub type Glow { planes: [Plane; 8] }

// Lights these cells at 64 plus a quarter of their countdown. That's the countdown's top seven
// bits, and adding 64 to them carries into the last plane only.
pub inline fn Glow.fading(cells: Plane, countdown: Countdowns) -> Glow {
  var planes = [blank; 8]
  for b in 0..6 {
    for y in 0..lines { planes[b][y] = cells[y] & countdown[b + 2][y] }
  }

  for y in 0..lines {
    planes[6][y] = cells[y] & ~countdown[8][y]
    planes[7][y] = cells[y] & countdown[8][y]
  }

  Glow { planes }
}

// Lights cells that are dark so far.
pub inline fn Glow.light(edit self, cells: Plane, brightness: u8) {
  for b in 0..8 {
    if (brightness >> b) & 1 == 0 { continue }
    for y in 0..lines { @planes[b][y] |= cells[y] }
  }
}

// Returns a byte for each cell, line by line. The planes are transposed as a matrix of bits and
// then as a matrix of bytes, which leaves each word holding eight neighboring cells.
pub inline fn Glow.bytes(self) -> [u8; columns * lines] {
  var planes = @planes
  swap_blocks(edit planes, 1, 1, 0x5555_5555_5555_5555)
  swap_blocks(edit planes, 2, 2, 0x3333_3333_3333_3333)
  swap_blocks(edit planes, 4, 4, 0x0f0f_0f0f_0f0f_0f0f)
  swap_blocks(edit planes, 1, 8, 0x00ff_00ff_00ff_00ff)
  swap_blocks(edit planes, 2, 16, 0x0000_ffff_0000_ffff)
  swap_blocks(edit planes, 4, 32, 0x0000_0000_ffff_ffff)

  var bytes = [u8(0); columns * lines]
  for y in 0..lines {
    for i in 0..8 { bytes.store_le64(y * columns + 8 * i, planes[i][y]) }
  }

  bytes
}

// In each pair of planes that are `apart`, swaps one's high blocks with the other's low ones.
inline fn swap_blocks(edit planes: [Plane; 8], apart: Int, block_bits: Int, low_blocks: u64) {
  for i in 0..8 {
    if i & apart != 0 { continue }
    for y in 0..lines {
      difference = ((planes[i][y] >> block_bits) ^ planes[i | apart][y]) & low_blocks
      planes[i][y] ^= difference <<% block_bits
      planes[i | apart][y] ^= difference
    }
  }
}
