// The rule of a cell, applied to 512 cells at once.
//
// The counters are bit-sliced: plane b holds bit b of all of them, so one pass over the planes does
// a subtraction in every cell. Keep each loop over lines innermost, so that it becomes a vector
// instruction.
part proofs/counters

import ./cell { countdown_bits, delay_bits }
import ./plane { Column, Line, Plane, blank, has, lines, set }

pub type Countdowns = [Plane; countdown_bits]
pub type Delays = [Plane; delay_bits]

// A cell whose countdown is 0 is ready. Otherwise it's firing or, if not, resting.
pub data Counters { countdown: Countdowns = [blank; countdown_bits], firing: Plane = blank }

// Returns the cells whose countdown is running.
pub inline fn Counters.busy(self) -> Plane {
  claim every y in 0..lines { result[y] == any_bit(line(@countdown, y), 0, 9) }
  claim every y in 0..lines {
    every x in 0..64 { has_bit(result[y], x) == (@left(x, y) > 0) }
  }

  var cells = @above_one()
  for y in 0..lines { cells[y] |= @countdown[0][y] }
  cells
}

inline fn Counters.above_one(self) -> Plane {
  claim every y in 0..8 { result[y] == any_bit(line(@countdown, y), 1, 9) } by bits

  var cells = blank
  for b in 1..countdown_bits {
    for y in 0..lines { cells[y] |= @countdown[b][y] }
  }

  cells
}

// Takes one from every running countdown, and returns the cells whose countdown ended.
pub inline fn Counters.count_down(edit self) -> Plane {
  claim every y in 0..lines {
    every x in 0..64 { @left(x, y) == max((old self).left(x, y) - 1, 0) }
  }

  claim every y in 0..lines {
    every x in 0..64 { has_bit(result[y], x) == ((old self).left(x, y) == 1) }
  }

  claim @firing == old @firing

  spec before = @countdown
  above_one = @above_one()
  var ended = blank, borrow = @busy()
  for y in 0..lines { ended[y] = @countdown[0][y] & ~above_one[y] }

  for b in 0..countdown_bits {
    invariant every y in 0..lines { borrow[y] == borrow_into(line(before, y), b) }
    invariant every c in 0..countdown_bits {
      every y in 0..lines {
        @countdown[c][y]
          == if c < b { before[c][y] ^ borrow_into(line(before, y), c) } else { before[c][y] }
      }
    }

    subtract(edit @countdown[b], edit borrow)
    prove every y in 0..lines { borrow[y] == borrow_into(line(before, y), b + 1) } by {
      borrow_moves_on(line(before, y), b)
    }
  }

  prove every y in 0..lines {
    is_counted_down(line(before, y), line(@countdown, y), ended[y])
  } by {
    borrowing_subtracts_one(line(before, y), line(@countdown, y), ended[y])
  }

  ended
}

// Subtracts one bit from each cell of a plane, and leaves what has to be borrowed from the next.
inline fn subtract(edit bits: Plane, edit borrow: Plane) {
  claim every y in 0..8 {
    bits[y] == old bits[y] ^ old borrow[y] and borrow[y] == old borrow[y] & bits[y]
  } by bits

  for y in 0..lines {
    bits[y] ^= borrow[y]
    borrow[y] &= bits[y]
  }
}

// Starts the rest of each cell that has finished firing, and returns those cells. `ended` is what
// `count_down` returned.
pub inline fn Counters.start_rest(edit self, ended: Plane, rests: Countdowns) -> Plane {
  claim every y in 0..lines {
    result[y] == ended[y] & old @firing[y] and @firing[y] == old @firing[y] & ~ended[y]
  }

  claim every y in 0..lines {
    every x in 0..64 {
      if not has_bit(result[y], x) {
        @left(x, y) == (old self).left(x, y)
      } else if (old self).left(x, y) == 0 {
        @left(x, y) == number_at(rests, x, y)
      }
    }
  }

  var finished = blank
  for y in 0..lines {
    finished[y] = ended[y] & @firing[y]
    @firing[y] &= ~ended[y]
  }

  load(edit @countdown, rests, finished)
  finished
}

// Fires those of the stimulated cells that are ready, and returns them.
pub inline fn Counters.fire(edit self, stimulated: Plane, delays: Delays) -> Plane {
  // A cell can't fire until its countdown ends, and a stimulus doesn't disturb that countdown.
  claim every y in 0..lines {
    every x in 0..64 {
      has_bit(result[y], x) == (has_bit(stimulated[y], x) and (old self).left(x, y) == 0)
    }
  }

  claim every y in 0..lines {
    every x in 0..64 {
      @left(x, y)
        == if has_bit(result[y], x) { number_at(delays, x, y) } else { (old self).left(x, y) }
    }
  }

  claim every y in 0..lines { @firing[y] == old @firing[y] | result[y] }

  busy = @busy()
  var fired = blank
  for y in 0..lines {
    fired[y] = stimulated[y] & ~busy[y]
    @firing[y] |= fired[y]
  }

  load(edit @countdown, delays, fired)
  fired
}

// Starts the countdowns of these cells, which have to be at 0.
inline fn load<n>(edit countdown: Countdowns, values: [Plane; n], cells: Plane) {
  require n <= countdown_bits
  claim every y in 0..lines {
    is_loaded(line(old countdown, y), line(countdown, y), line(values, y), cells[y])
  }

  spec before = countdown
  for b in 0..n {
    invariant every c in 0..countdown_bits {
      every y in 0..lines {
        countdown[c][y]
          == if c < b { before[c][y] | (values[c][y] & cells[y]) } else { before[c][y] }
      }
    }

    for y in 0..lines { countdown[b][y] |= values[b][y] & cells[y] }
  }

  prove every y in 0..lines {
    is_loaded(line(before, y), line(countdown, y), line(values, y), cells[y])
  } by {
    masking_loads(line(before, y), line(countdown, y), line(values, y), cells[y])
  }
}

// Returns the number that some planes hold for one cell.
pub inline fn load_number(planes: Countdowns, x: Column, y: Line) -> Int {
  claim result == number_at(planes, x, y)

  var number = 0
  for b in 0..countdown_bits { number += Int(has(planes[b], x, y)) << b }
  number
}

pub inline fn store_number<n>(edit planes: [Plane; n], x: Column, y: Line, number: Int) {
  proved require n <= countdown_bits and 0 <= number < 1 << n
  claim every v in 0..lines {
    every u in 0..64 {
      number_at(planes, u, v)
        == if u == x and v == y { number } else { number_at(old planes, u, v) }
    }
  }

  spec before = planes
  for b in 0..n {
    invariant every c in 0..n {
      every v in 0..lines {
        every u in 0..64 {
          has_bit(planes[c][v], u)
            == if c < b and u == x and v == y {
              (number >> c) & 1 == 1
            } else {
              has_bit(before[c][v], u)
            }
        }
      }
    }

    set(edit planes[b], x, y, (number >> b) & 1 == 1)
  }

  prove number_at(planes, x, y) == number by { bits_add_up(line(planes, y), x, number) }
  prove every v in 0..lines {
    every u in 0..64 {
      u == x and v == y or number_at(planes, u, v) == number_at(before, u, v)
    }
  }
}

// The milliseconds that are left on a cell's countdown.
pub spec fn Counters.left(self, x: Int, y: Int) -> Int { number_at(@countdown, x, y) }

// The number that some planes hold for one cell.
pub spec fn number_at(planes: [Plane], x: Int, y: Int) -> Int { value(line(planes, y), x) }

// The counters of 64 cells.
type Words = [u64; 9]

spec fn line(planes: [Plane], y: Int) -> Words {
  [
    word(planes, 0, y),
    word(planes, 1, y),
    word(planes, 2, y),
    word(planes, 3, y),
    word(planes, 4, y),
    word(planes, 5, y),
    word(planes, 6, y),
    word(planes, 7, y),
    word(planes, 8, y),
  ]
}

spec fn word(planes: [Plane], b: Int, y: Int) -> u64 {
  if 0 <= b < planes.size and 0 <= y < lines { planes[b][y] } else { 0 }
}

spec fn value(words: Words, x: Int) -> Int {
  bit(words[0], x)
    + 2 * bit(words[1], x)
    + 4 * bit(words[2], x)
    + 8 * bit(words[3], x)
    + 16 * bit(words[4], x)
    + 32 * bit(words[5], x)
    + 64 * bit(words[6], x)
    + 128 * bit(words[7], x)
    + 256 * bit(words[8], x)
}

spec fn bit(cells: u64, x: Int) -> Int {
  if has_bit(cells, x) { 1 } else { 0 }
}
