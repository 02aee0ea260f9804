// A patch of 64 by 8 cells: what's drawn there, and what it's doing.
import ./cell { Cell, Chamber, Phase, countdown_bits, delay_bits }
import ./counters { Countdowns, Counters, Delays }
import ./frame
import ./glow { Glow }
import ./muscle { Tallies, chamber_count }
import ./plane { Column, Line, Plane, blank, has, is_blank, lines, set }

pub type Tile {
  counters: Counters = Counters {},
  // The cells that fired in the current millisecond.
  fired: Plane = blank,
  drawn: Plane = blank,
  blocked: Plane = blank,
  delays: Delays = [blank; delay_bits],
  rests: Countdowns = [blank; countdown_bits],
  chambers: [Plane; chamber_count] = [blank; chamber_count],
}

pub fn Tile.new() -> Tile { Tile {} }

// Leaves the countdown alone, so that drawing over a cell can't cut its rest short. For the same
// reason, an erased cell keeps the length of the rest that it may be about to start.
pub fn Tile.draw(edit self, x: Column, y: Line, drawn: Cell?, edit tallies: Tallies) {
  is_busy = @left(x, y) > 0
  for chamber in Chamber.all {
    is_member = drawn?.chamber == chamber
    change = Int(is_member) - Int(has(@chambers[Int(chamber)], x, y))
    tallies[Int(chamber)].cells += change
    if is_busy { tallies[Int(chamber)].busy += change }
    set(edit @chambers[Int(chamber)], x, y, is_member)
  }

  set(edit @drawn, x, y, drawn is not none)
  cell = drawn else return
  for b in 0..delay_bits { set(edit @delays[b], x, y, (cell.delay_ms >> b) & 1 == 1) }
  for b in 0..countdown_bits { set(edit @rests[b], x, y, (cell.rest_ms >> b) & 1 == 1) }
}

pub fn Tile.set_blocked(edit self, x: Column, y: Line, is_blocked: Bool) {
  set(edit @blocked, x, y, is_blocked)
}

pub fn Tile.phase(self, x: Column, y: Line) -> Phase? {
  if not has(@drawn, x, y) { return none }
  left = @left(x, y)
  if left == 0 {
    :ready
  } else if has(@counters.firing, x, y) {
    :firing(left)
  } else {
    :resting(left)
  }
}

fn Tile.left(self, x: Column, y: Line) -> Int {
  var left = 0
  for b in 0..countdown_bits { left += Int(has(@counters.countdown[b], x, y)) << b }
  left
}

pub fn Tile.has_just_fired(self, x: Column, y: Line) -> Bool { has(@fired, x, y) }

// Starts a new millisecond. Returns the cells whose countdown ended, and whether any was running.
pub inline fn Tile.count_down(edit self) -> (Plane, Bool) {
  was_busy = not is_blank(@counters.busy())
  @fired = blank
  (@counters.count_down(), was_busy)
}

// Starts the rest of the cells that have finished firing, and returns those that pass the pulse on.
pub inline fn Tile.start_rest(edit self, ended: Plane, edit tallies: Tallies) -> Plane {
  finished = @counters.start_rest(ended, @rests)
  var passing = blank, recovered = blank
  for y in 0..lines {
    passing[y] = finished[y] & @conducting(y)
    recovered[y] = ended[y] & ~finished[y]
  }

  @count_by_chamber(recovered, (chamber, count) => {
    tallies[chamber].busy -= count
    tallies[chamber].recovered += count
  })

  passing
}

// Fires those of the stimulated cells that can fire, and returns them.
pub inline fn Tile.fire(edit self, stimulated: Plane, edit tallies: Tallies) -> Plane {
  var reached = blank
  for y in 0..lines { reached[y] = stimulated[y] & @conducting(y) }
  fired = @counters.fire(reached, @delays)
  for y in 0..lines { @fired[y] |= fired[y] }

  @count_by_chamber(fired, (chamber, count) => {
    tallies[chamber].busy += count
    tallies[chamber].fired += count
  })

  fired
}

// Visits each chamber that has any of these cells, with how many it has.
inline fn Tile.count_by_chamber(self, cells: Plane, visit: fn(Int, Int)) {
  for chamber in 0..chamber_count {
    var members = blank
    for y in 0..lines { members[y] = cells[y] & @chambers[chamber][y] }
    if is_blank(members) { continue }

    var count = 0
    for y in 0..lines { count += members[y].count_ones() }
    visit(chamber, count)
  }
}

// Returns each cell's brightness, bit-sliced.
pub inline fn Tile.glow(self) -> Glow {
  busy = @counters.busy()
  var blocked = blank, ready = blank, resting = blank, firing = blank
  for y in 0..lines {
    blocked[y] = @drawn[y] & @blocked[y]
    ready[y] = @conducting(y) & ~busy[y]
    resting[y] = @conducting(y) & busy[y] & ~@counters.firing[y]
    firing[y] = @conducting(y) & @counters.firing[y]
  }

  var glow = Glow.fading(resting, @counters.countdown)
  glow.light(blocked, frame.blocked_glow)
  glow.light(ready, frame.ready_glow)
  glow.light(firing, frame.firing_glow)
  glow
}

inline fn Tile.conducting(self, y: Line) -> u64 { @drawn[y] & ~@blocked[y] }
