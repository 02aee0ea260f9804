// The rule of a cell, applied to 64 cells at once.
//
// The counters are bit-sliced: plane b holds bit b of all 64 of them, so one pass over the planes
// does a subtraction in every cell. A plain u64 here is a set of cells.
import ./cell { countdown_bits, delay_bits }

pub type Counters = [u64; countdown_bits]
pub type Delays = [u64; delay_bits]

// A cell whose countdown is 0 is ready. Otherwise it's firing or, if not, resting.
pub data Word { countdown: Counters = [0; countdown_bits], firing: u64 = 0 }

// Returns the cells whose countdown is running.
pub inline fn Word.busy(self) -> u64 {
  claim every i in 0..64 { has_bit(result, i) == (@left(i) > 0) } by bits

  @countdown[0] | @above_one()
}

inline fn Word.above_one(self) -> u64 {
  var cells: u64 = 0
  for b in 1..countdown_bits { cells |= @countdown[b] }
  cells
}

// Takes one from every running countdown, and returns the cells whose countdown ended.
pub inline fn Word.count_down(edit self) -> u64 {
  claim every i in 0..64 { @left(i) == max((old self).left(i) - 1, 0) } by bits
  claim every i in 0..64 { has_bit(result, i) == ((old self).left(i) == 1) } by bits
  claim @firing == old @firing

  ended = @countdown[0] & ~@above_one()
  var borrow = @busy()
  for b in 0..countdown_bits {
    @countdown[b] ^= borrow
    borrow &= @countdown[b]
  }

  ended
}

// Starts the rest of each cell that has finished firing, and returns those cells. `ended` is what
// `count_down` returned.
pub inline fn Word.start_rest(edit self, ended: u64, rests: Counters) -> u64 {
  claim result == ended & old @firing and @firing == old @firing & ~ended
  claim every i in 0..64 {
    if not has_bit(result, i) {
      @left(i) == (old self).left(i)
    } else if (old self).left(i) == 0 {
      @left(i) == counter(rests, i)
    }
  } by bits

  finished = ended & @firing
  for b in 0..countdown_bits { @countdown[b] |= rests[b] & finished }
  @firing &= ~finished
  finished
}

// Fires those of the stimulated cells that are ready, and returns them.
pub inline fn Word.fire(edit self, stimulated: u64, delays: Delays) -> u64 {
  // A cell can't fire until its countdown ends, and a stimulus doesn't disturb that countdown.
  claim every i in 0..64 {
    has_bit(result, i) == (has_bit(stimulated, i) and (old self).left(i) == 0)
  } by bits

  claim every i in 0..64 {
    @left(i) == if has_bit(result, i) { delay(delays, i) } else { (old self).left(i) }
  } by bits

  claim @firing == old @firing | result

  fired = stimulated & ~@busy()
  for b in 0..delay_bits { @countdown[b] |= delays[b] & fired }
  @firing |= fired
  fired
}

// The milliseconds that are left on cell i's countdown.
pub spec fn Word.left(self, i: Int) -> Int { counter(@countdown, i) }

pub spec fn counter(planes: Counters, i: Int) -> Int {
  bit(planes[0], i)
    + 2 * bit(planes[1], i)
    + 4 * bit(planes[2], i)
    + 8 * bit(planes[3], i)
    + 16 * bit(planes[4], i)
    + 32 * bit(planes[5], i)
    + 64 * bit(planes[6], i)
    + 128 * bit(planes[7], i)
    + 256 * bit(planes[8], i)
}

pub spec fn delay(planes: Delays, i: Int) -> Int {
  bit(planes[0], i)
    + 2 * bit(planes[1], i)
    + 4 * bit(planes[2], i)
    + 8 * bit(planes[3], i)
    + 16 * bit(planes[4], i)
}

spec fn bit(plane: u64, i: Int) -> Int {
  if has_bit(plane, i) { 1 } else { 0 }
}
