// A patch of 64 by 8 cells. Each of its lines is a Word, and the eight are stored plane by plane so
// that vector instructions can work on them together.
import ./cell { Cell, Chamber, Phase, countdown_bits, delay_bits }
import ./frame
import ./muscle { Tallies, chamber_count }
import ./word { Word }

pub const columns = 64
pub const lines = 8

pub type Column = Int where 0 <= it < columns
pub type Line = Int where 0 <= it < lines

// One bit for each cell. Column x of a line is its bit x.
pub type Plane = [u64; lines]

pub const blank: Plane = [0; lines]

pub type Tile {
  countdown: [Plane; countdown_bits] = [blank; countdown_bits],
  firing: Plane = blank,
  // The cells that fired in the current millisecond.
  fired: Plane = blank,
  drawn: Plane = blank,
  blocked: Plane = blank,
  delays: [Plane; delay_bits] = [blank; delay_bits],
  rests: [Plane; countdown_bits] = [blank; countdown_bits],
  chambers: [Plane; chamber_count] = [blank; chamber_count],
}

pub fn Tile.new() -> Tile { Tile {} }

// Leaves the countdown alone, so that drawing over a cell can't cut its rest short. For the same
// reason, an erased cell keeps the length of the rest that it may be about to start.
pub fn Tile.draw(edit self, x: Column, y: Line, drawn: Cell?, edit tallies: Tallies) {
  is_busy = @left(x, y) > 0
  for chamber in Chamber.all {
    is_member = drawn?.chamber == chamber
    change = Int(is_member) - Int(has(@chambers[Int(chamber)], x, y))
    tallies[Int(chamber)].cells += change
    if is_busy { tallies[Int(chamber)].busy += change }
    set(edit @chambers[Int(chamber)], x, y, is_member)
  }

  set(edit @drawn, x, y, drawn is not none)
  cell = drawn else return
  for b in 0..delay_bits { set(edit @delays[b], x, y, (cell.delay_ms >> b) & 1 == 1) }
  for b in 0..countdown_bits { set(edit @rests[b], x, y, (cell.rest_ms >> b) & 1 == 1) }
}

pub fn Tile.set_blocked(edit self, x: Column, y: Line, is_blocked: Bool) {
  set(edit @blocked, x, y, is_blocked)
}

pub fn Tile.phase(self, x: Column, y: Line) -> Phase? {
  if not has(@drawn, x, y) { return none }
  left = @left(x, y)
  if left == 0 { :ready } else if has(@firing, x, y) { :firing(left) } else { :resting(left) }
}

fn Tile.left(self, x: Column, y: Line) -> Int {
  var left = 0
  for b in 0..countdown_bits { left += Int(has(@countdown[b], x, y)) << b }
  left
}

pub fn Tile.has_just_fired(self, x: Column, y: Line) -> Bool { has(@fired, x, y) }

// Starts a new millisecond. Returns the cells whose countdown ended, and whether any was running.
pub inline fn Tile.count_down(edit self) -> (Plane, Bool) {
  var ended = blank, busy: u64 = 0
  for y in 0..lines {
    var word = @word(y)
    busy |= word.busy()
    ended[y] = word.count_down()
    @set_word(y, word)
  }

  @fired = blank
  (ended, busy != 0)
}

// Starts the rest of the cells that have finished firing, and returns those that pass the pulse on.
pub inline fn Tile.start_rest(edit self, ended: Plane, edit tallies: Tallies) -> Plane {
  var passing = blank, recovered = blank
  for y in 0..lines {
    var word = @word(y)
    recovered[y] = ended[y] & ~word.firing
    passing[y] = word.start_rest(ended[y], across(@rests, y)) & @conducting(y)
    @set_word(y, word)
  }

  @count_by_chamber(recovered, (chamber, count) => {
    tallies[chamber].busy -= count
    tallies[chamber].recovered += count
  })

  passing
}

// Fires those of the stimulated cells that can fire, and returns them.
pub inline fn Tile.fire(edit self, stimulated: Plane, edit tallies: Tallies) -> Plane {
  var fired = blank
  for y in 0..lines {
    var word = @word(y)
    fired[y] = word.fire(stimulated[y] & @conducting(y), across(@delays, y))
    @fired[y] |= fired[y]
    @set_word(y, word)
  }

  @count_by_chamber(fired, (chamber, count) => {
    tallies[chamber].busy += count
    tallies[chamber].fired += count
  })

  fired
}

// Visits each chamber that has any of these cells, with how many it has.
inline fn Tile.count_by_chamber(self, cells: Plane, visit: fn(Int, Int)) {
  for chamber in 0..chamber_count {
    var members = blank
    for y in 0..lines { members[y] = cells[y] & @chambers[chamber][y] }
    if is_blank(members) { continue }

    var count = 0
    for y in 0..lines { count += members[y].count_ones() }
    visit(chamber, count)
  }
}

// Returns the brightness of each cell in a line.
pub inline fn Tile.lamps(self, y: Line) -> [u8; columns] {
  word = @word(y)
  conducting = @conducting(y)
  resting = conducting & word.busy() & ~word.firing

  // The brightness is worked out bit-sliced too. A resting cell's is 64 plus its countdown's top
  // seven bits, and that sum carries into the top bit only.
  var planes = [u64(0); 8]
  for b in 0..6 { planes[b] = resting & word.countdown[b + 2] }
  planes[6] = resting & ~word.countdown[8]
  planes[7] = resting & word.countdown[8]
  light(edit planes, @drawn[y] & @blocked[y], frame.blocked_glow)
  light(edit planes, conducting & ~word.busy(), frame.ready_glow)
  light(edit planes, conducting & word.firing, frame.firing_glow)
  unslice(planes)
}

inline fn light(edit planes: [u64; 8], cells: u64, glow: u8) {
  for b in 0..8 {
    planes[b] |= if (glow >> b) & 1 == 1 { cells } else { 0 }
  }
}

// Turns eight planes into a byte for each cell, by transposing them as a matrix of bits and then as
// a matrix of bytes.
inline fn unslice(planes: [u64; 8]) -> [u8; columns] {
  var words = planes
  swap_blocks(edit words, 1, 1, 0x5555_5555_5555_5555)
  swap_blocks(edit words, 2, 2, 0x3333_3333_3333_3333)
  swap_blocks(edit words, 4, 4, 0x0f0f_0f0f_0f0f_0f0f)
  swap_blocks(edit words, 1, 8, 0x00ff_00ff_00ff_00ff)
  swap_blocks(edit words, 2, 16, 0x0000_ffff_0000_ffff)
  swap_blocks(edit words, 4, 32, 0x0000_0000_ffff_ffff)

  var bytes = [u8(0); columns]
  for i in 0..8 { bytes.store_le64(8 * i, words[i]) }
  bytes
}

// For each pair of words that are `apart`, swaps the first's high blocks with the second's low
// ones.
inline fn swap_blocks(edit words: [u64; 8], apart: Int, block_bits: Int, low_blocks: u64) {
  for i in 0..8 {
    if i & apart != 0 { continue }
    difference = ((words[i] >> block_bits) ^ words[i | apart]) & low_blocks
    words[i] ^= difference <<% block_bits
    words[i | apart] ^= difference
  }
}

inline fn Tile.conducting(self, y: Line) -> u64 { @drawn[y] & ~@blocked[y] }

inline fn Tile.word(self, y: Line) -> Word {
  Word { countdown: across(@countdown, y), firing: @firing[y] }
}

inline fn Tile.set_word(edit self, y: Line, word: Word) {
  for b in 0..countdown_bits { @countdown[b][y] = word.countdown[b] }
  @firing[y] = word.firing
}

// Returns the same line of each plane.
inline fn across<n>(planes: [Plane; n], y: Line) -> [u64; n] {
  var words = [u64(0); n]
  for b in 0..n { words[b] = planes[b][y] }
  words
}

// Returns the columns in which the plane has a cell.
pub inline fn columns_of(plane: Plane) -> u64 {
  var found: u64 = 0
  for y in 0..lines { found |= plane[y] }
  found
}

pub inline fn is_blank(plane: Plane) -> Bool { columns_of(plane) == 0 }

fn has(plane: Plane, x: Column, y: Line) -> Bool { (plane[y] >> x) & 1 == 1 }

pub fn set(edit plane: Plane, x: Column, y: Line, is_on: Bool) {
  plane[y] = (plane[y] & ~(u64(1) << x)) | (u64(Int(is_on)) << x)
}
