// A patch of 64 by 8 cells: what's drawn there, and what it's doing.
import ./cell { Cell, Chamber, Phase, countdown_bits, delay_bits }
import ./counters { Countdowns, Counters, Delays, load_number, number_at, store_number }
import ./frame
import ./glow { Glow }
import ./muscle { Tallies, chamber_count }
import ./plane { Column, Line, Plane, blank, columns, has, is_blank, lines, set }
import ./state { State }

pub type Tile {
  counters: Counters = Counters {},
  // The cells that fired in the current millisecond.
  fired: Plane = blank,
  drawn: Plane = blank,
  blocked: Plane = blank,
  delays: Delays = [blank; delay_bits],
  rests: Countdowns = [blank; countdown_bits],
  chambers: [Plane; chamber_count] = [blank; chamber_count],
}
  claim every y in 0..lines {
    every x in 0..columns { @state(x, y).is_sound() }
  }

pub spec fn Tile.state(self, x: Int, y: Int) -> State {
  opaque

  claim if not (0 <= x < columns and 0 <= y < lines) { result == State {} }

  if not (0 <= x < columns and 0 <= y < lines) { return State {} }
  State {
    is_drawn: has_bit(@drawn[y], x),
    is_blocked: has_bit(@blocked[y], x),
    delay_ms: number_at(@delays, x, y),
    rest_ms: number_at(@rests, x, y),
    left: @counters.left(x, y),
    is_firing: has_bit(@counters.firing[y], x),
    has_just_fired: has_bit(@fired[y], x),
  }
}

pub fn Tile.new() -> Tile {
  claim every y in 0..lines {
    every x in 0..columns { result.state(x, y) == State {} }
  }

  Tile {}
}

// Leaves the countdown alone, so that drawing over a cell can't cut its rest short. For the same
// reason, an erased cell keeps the length of the rest that it may be about to start.
pub fn Tile.draw(edit self, x: Column, y: Line, drawn: Cell?, edit tallies: Tallies) {
  claim every v in 0..lines {
    every u in 0..columns {
      @state(u, v)
        == if u == x and v == y {
          (old self).state(u, v).redrawn(drawn)
        } else {
          (old self).state(u, v)
        }
    }
  }

  is_busy = load_number(@counters.countdown, x, y) > 0
  for chamber in Chamber.all {
    is_member = drawn?.chamber == chamber
    change = Int(is_member) - Int(has(@chambers[Int(chamber)], x, y))
    tallies[Int(chamber)].cells += change
    if is_busy { tallies[Int(chamber)].busy += change }
    set(edit @chambers[Int(chamber)], x, y, is_member)
  }

  set(edit @drawn, x, y, drawn is not none)
  cell = drawn else return
  store_number(edit @delays, x, y, cell.delay_ms)
  store_number(edit @rests, x, y, cell.rest_ms)
}

pub fn Tile.set_blocked(edit self, x: Column, y: Line, is_blocked: Bool) {
  claim every v in 0..lines {
    every u in 0..columns {
      @state(u, v)
        == if u == x and v == y {
          State { ..(old self).state(u, v), is_blocked }
        } else {
          (old self).state(u, v)
        }
    }
  }

  set(edit @blocked, x, y, is_blocked)
}

pub fn Tile.phase(self, x: Column, y: Line) -> Phase? {
  claim @state(x, y).is_shown_by(result)

  if not has(@drawn, x, y) { return none }
  left = load_number(@counters.countdown, x, y)
  if left == 0 {
    :ready
  } else if has(@counters.firing, x, y) {
    :firing(left)
  } else {
    :resting(left)
  }
}

pub fn Tile.has_just_fired(self, x: Column, y: Line) -> Bool {
  claim result == @state(x, y).has_just_fired

  has(@fired, x, y)
}

// Says whether any countdown is running.
pub inline fn Tile.is_busy(self) -> Bool {
  claim if not result { @is_idle() }

  not is_blank(@counters.busy())
}

pub spec fn Tile.is_idle(self) -> Bool {
  every y in 0..lines {
    every x in 0..columns { @state(x, y).left == 0 }
  }
}

// Starts a new millisecond, and returns the cells that pass their pulse on in it.
pub inline fn Tile.age(edit self, edit tallies: Tallies) -> Plane {
  claim every y in 0..lines {
    every x in 0..columns { @state(x, y) == (old self).state(x, y).aged() }
  }

  claim every y in 0..lines {
    every x in 0..columns { has_bit(result[y], x) == (old self).state(x, y).passes() }
  }

  spec before = self
  @fired = blank
  ended = @counters.count_down()
  if is_blank(ended) { return blank }

  finished = @counters.start_rest(ended, @rests)
  prove every y in 0..lines {
    every x in 0..columns {
      has_bit(finished[y], x) == (before.state(x, y).is_firing and before.state(x, y).left == 1)
    }
  }

  // With this step, the proof that the cells stay sound is quick.
  prove every y in 0..lines {
    every x in 0..columns {
      has_bit(@counters.firing[y], x)
        == (before.state(x, y).is_firing and before.state(x, y).left != 1)
    }
  }

  prove every y in 0..lines {
    every x in 0..columns { @state(x, y) == before.state(x, y).aged() }
  }

  var passing = blank, recovered = blank
  for y in 0..lines {
    passing[y] = finished[y] & @conducting(y)
    recovered[y] = ended[y] & ~finished[y]
  }

  @count_by_chamber(recovered, (chamber, count) => {
    tallies[chamber].busy -= count
    tallies[chamber].recovered += count
  })

  passing
}

// Fires those of the stimulated cells that can fire, and returns them.
pub inline fn Tile.fire(edit self, stimulated: Plane, edit tallies: Tallies) -> Plane {
  claim every y in 0..lines {
    every x in 0..columns {
      @state(x, y) == (old self).state(x, y).stimulated_if(has_bit(stimulated[y], x))
    }
  }

  claim every y in 0..lines {
    every x in 0..columns {
      has_bit(result[y], x) == (has_bit(stimulated[y], x) and (old self).state(x, y).can_fire())
    }
  }

  var reached = blank
  for y in 0..lines { reached[y] = stimulated[y] & @conducting(y) }
  fired = @counters.fire(reached, @delays)
  for y in 0..lines { @fired[y] |= fired[y] }

  // With these steps, the proof that the cells stay sound is quick.
  prove every y in 0..lines {
    every x in 0..columns {
      has_bit(fired[y], x) == (has_bit(stimulated[y], x) and (old self).state(x, y).can_fire())
    }
  }

  prove every y in 0..lines {
    every x in 0..columns {
      has_bit(@fired[y], x) == (has_bit(old @fired[y], x) or has_bit(fired[y], x))
        and has_bit(@counters.firing[y], x)
          == (has_bit(old @counters.firing[y], x) or has_bit(fired[y], x))
    }
  }

  @count_by_chamber(fired, (chamber, count) => {
    tallies[chamber].busy += count
    tallies[chamber].fired += count
  })

  fired
}

// Visits each chamber that has any of these cells, with how many it has.
inline fn Tile.count_by_chamber(self, cells: Plane, visit: fn(Int, Int)) {
  for chamber in 0..chamber_count {
    var members = blank
    for y in 0..lines { members[y] = cells[y] & @chambers[chamber][y] }
    if is_blank(members) { continue }

    var count = 0
    for y in 0..lines { count += members[y].count_ones() }
    visit(chamber, count)
  }
}

// Returns each cell's brightness, bit-sliced.
pub inline fn Tile.glow(self) -> Glow {
  busy = @counters.busy()
  var blocked = blank, ready = blank, resting = blank, firing = blank
  for y in 0..lines {
    blocked[y] = @drawn[y] & @blocked[y]
    ready[y] = @conducting(y) & ~busy[y]
    resting[y] = @conducting(y) & busy[y] & ~@counters.firing[y]
    firing[y] = @conducting(y) & @counters.firing[y]
  }

  var glow = Glow.fading(resting, @counters.countdown)
  glow.light(blocked, frame.blocked_glow)
  glow.light(ready, frame.ready_glow)
  glow.light(firing, frame.firing_glow)
  glow
}

inline fn Tile.conducting(self, y: Line) -> u64 { @drawn[y] & ~@blocked[y] }
