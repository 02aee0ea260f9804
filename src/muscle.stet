// Turns counts of cells into the chambers' movements. They're made to look right, and aren't
// physics.
import ./cell { Chamber }

pub const chamber_count = 4

// How far a chamber has squeezed, in thousandths. It's 0 when the chamber is fully relaxed.
pub type Squeeze = Int where 0 <= it <= 1000

// What one chamber's cells are doing.
pub data Tally { cells: Int = 0, busy: Int = 0 }

// It's indexed by Chamber.
pub type Tallies = [Tally; chamber_count]

// Shares are fixed-point numbers, in which this stands for all of the cells.
const whole = 1 << 24

// Each field follows a share of the cells, with a lag.
pub type Muscle { squeezes: [Int; chamber_count] = [0; chamber_count] }

pub fn Muscle.new() -> Muscle { Muscle {} }

// A chamber squeezes as its cells fire, and lets go as they finish their rest.
pub fn Muscle.tick(edit self, tallies: Tallies) {
  for chamber, tally in tallies {
    follow(edit @squeezes[chamber], share(tally.busy, tally.cells), 5)
  }
}

pub fn Muscle.squeeze(self, chamber: Chamber) -> Squeeze {
  (@squeezes[Int(chamber)] * 1000 + whole / 2) / whole
}

inline fn share(part: Int, total: Int) -> Int {
  if part == 0 { 0 } else { part * whole / total }
}

// Moves a value toward its target, with a lag of about 2^lag_bits milliseconds.
inline fn follow(edit value: Int, target: Int, lag_bits: Int) {
  value += (target - value) >> lag_bits
}
