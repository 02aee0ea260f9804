// Turns counts of cells into the chambers' movements and the line on the pulse strip. Both are made
// to look right, and aren't physics.
import ./cell { Chamber }

pub const chamber_count = 4

// How far a chamber has squeezed, in thousandths. It's 0 when the chamber is fully relaxed.
pub type Squeeze = Int where 0 <= it <= 1000

// What one chamber's cells are doing. The last two only count the current millisecond.
pub data Tally { cells: Int = 0, busy: Int = 0, fired: Int = 0, recovered: Int = 0 }

// It's indexed by Chamber.
pub type Tallies = [Tally; chamber_count]

// Shares are fixed-point numbers, in which this stands for all of the cells.
const whole = 1 << 24

// Each field follows a share of the cells, with a lag.
pub type Muscle {
  squeezes: [Int; chamber_count] = [0; chamber_count],
  // The parts of the line: the atria firing, the ventricles firing, the dip that follows, and the
  // ventricles recovering.
  bump: Wave = Wave {},
  spike: Wave = Wave {},
  dip: Wave = Wave {},
  swell: Wave = Wave {},
}

// It lags twice, which rounds off its corners.
data Wave { rough: Int = 0, smooth: Int = 0 }

pub fn Muscle.new() -> Muscle { Muscle {} }

// A chamber squeezes as its cells fire, and lets go as they finish their rest.
pub fn Muscle.tick(edit self, tallies: Tallies) {
  for chamber, tally in tallies {
    follow(edit @squeezes[chamber], share(tally.busy, tally.cells), 5)
  }

  [right_atrium, left_atrium, right_ventricle, left_ventricle] = tallies
  cells = right_atrium.cells + left_atrium.cells + right_ventricle.cells + left_ventricle.cells
  ventricles_fired = share(right_ventricle.fired + left_ventricle.fired, cells)
  @bump.follow(share(right_atrium.fired + left_atrium.fired, cells), 3)
  @spike.follow(ventricles_fired, 2)
  @dip.follow(ventricles_fired, 4)
  @swell.follow(share(right_ventricle.recovered + left_ventricle.recovered, cells), 5)
}

// The height of the line. It's 0 at rest, and the sample heart's spike is about 1000.
pub fn Muscle.level(self) -> i32 {
  mix = 3 * @bump.smooth + 12 * @spike.smooth - 7 * @dip.smooth + 5 * @swell.smooth
  i32(mix * 8000 / whole)
}

inline fn Wave.follow(edit self, target: Int, lag_bits: Int) {
  follow(edit @rough, target, lag_bits)
  follow(edit @smooth, @rough, lag_bits)
}

pub fn Muscle.squeeze(self, chamber: Chamber) -> Squeeze {
  (@squeezes[Int(chamber)] * 1000 + whole / 2) / whole
}

inline fn share(part: Int, total: Int) -> Int {
  if part == 0 { 0 } else { part * whole / total }
}

// Moves a value toward its target, with a lag of about 2^lag_bits milliseconds.
inline fn follow(edit value: Int, target: Int, lag_bits: Int) {
  value += (target - value) >> lag_bits
}
