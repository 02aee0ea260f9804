// A grid of cells, and the waves that cross it.
part proofs/tissue

import ./cell { Cell, Phase, Spot }
import ./frame { Frame }
import ./muscle { Tallies, Tally, chamber_count }
import ./plane { Column, Line, Plane, blank, columns, lines }
import ./state { State, are_neighbors }
import ./tile { Tile }

pub type Tissue {
  pub readonly width: Size,
  pub readonly height: Size,
  pub readonly tallies: Tallies = [Tally {}; chamber_count],
  tiles_across: Size,
  // These three have an item for each tile, row by row.
  tiles: List<Tile>,
  // A tile is skipped unless it's awake, which it is while any of its countdowns runs.
  is_awake: List<Bool>,
  inboxes: List<Inbox>,
}
  claim @width <= @tiles_across * columns and (@tiles.size == 0 or @tiles_across > 0)
  claim @is_awake.size == @tiles.size and @inboxes.size == @tiles.size
  claim every index in 0..@tiles.size { @is_awake[index] or @tiles[index].is_idle() }
  claim every index in 0..@inboxes.size { not @inboxes[index].is_used }
  // The tiles may reach past the grid, but no cell does.
  claim every spot: Spot {
    if state_at(@tiles, @tiles_across, spot.x, spot.y).is_drawn {
      spot.x < @width and spot.y < @height
    }
  }

pub spec fn Tissue.state(self, spot: Spot) -> State {
  opaque

  claim result.is_sound()
    and (if result.is_drawn { 0 <= spot.x < @width and 0 <= spot.y < @height })

  state_at(@tiles, @tiles_across, spot.x, spot.y)
}

// Says whether a cell beside this spot passes its pulse on in the next millisecond.
pub spec fn Tissue.is_reached(self, spot: Spot) -> Bool {
  opaque

  claim if result and @state(spot).is_drawn {
    any other: Spot { are_neighbors(spot, other) and @state(other).passes() }
  }

  claim every other: Spot {
    if are_neighbors(spot, other) and @state(other).passes() { result }
  }

  state_at(@tiles, @tiles_across, spot.x - 1, spot.y).passes()
    or state_at(@tiles, @tiles_across, spot.x + 1, spot.y).passes()
    or state_at(@tiles, @tiles_across, spot.x, spot.y - 1).passes()
    or state_at(@tiles, @tiles_across, spot.x, spot.y + 1).passes()
}

spec fn state_at(tiles: [Tile], across: Int, x: Int, y: Int) -> State {
  index = y / lines * across + x / columns
  if 0 <= x < across * columns and 0 <= y and 0 <= index < tiles.size {
    tiles[index].state(x % columns, y % lines)
  } else {
    State {}
  }
}

// The cells of a tile that a neighbor has passed a pulse to. It's empty between steps.
type Inbox { cells: Plane = blank, is_used: Bool = false }
  claim @is_used or every y in 0..lines { @cells[y] == 0 }

data Place { tile: Int, x: Column, y: Line }

pub fn Tissue.new(width: Size, height: Size) -> Tissue {
  claim result.width == width and result.height == height
  claim every spot: Spot { result.state(spot) == State {} }

  tiles_across = width.ceil_div(columns)
  count = tiles_across * height.ceil_div(lines)
  Tissue {
    width,
    height,
    tiles_across,
    tiles: List.filled(count, Tile.new()),
    is_awake: List.filled(count, false),
    inboxes: List.filled(count, Inbox {}),
  }
}

pub fn Tissue.has(self, spot: Spot) -> Bool { 0 <= spot.x < @width and 0 <= spot.y < @height }

inline fn Tissue.place(self, spot: Spot) -> Place {
  require @has(spot)
  claim if result.tile < @tiles.size {
    0 <= result.tile and @state(spot) == @tiles[result.tile].state(result.x, result.y)
  }

  claim result.tile == spot.y / lines * @tiles_across + spot.x / columns
  claim result.x == spot.x % columns and result.y == spot.y % lines

  tile = spot.y / lines * @tiles_across + spot.x / columns
  Place { tile, x: spot.x % columns, y: spot.y % lines }
}

// Draws a cell, or erases it if `cell` is none.
pub fn Tissue.draw(edit self, spot: Spot, cell: Cell?) {
  claim @state(spot) == (old self).state(spot).redrawn(cell)
  claim every other: Spot { other == spot or @state(other) == (old self).state(other) }

  at = @place(spot)
  @tiles[at.tile].draw(at.x, at.y, cell, edit @tallies)
}

pub fn Tissue.set_blocked(edit self, spot: Spot, is_blocked: Bool) {
  claim @state(spot) == State { ..(old self).state(spot), is_blocked }
  claim every other: Spot { other == spot or @state(other) == (old self).state(other) }

  at = @place(spot)
  @tiles[at.tile].set_blocked(at.x, at.y, is_blocked)
}

// Returns none where no cell is drawn.
pub fn Tissue.phase(self, spot: Spot) -> Phase? {
  claim @state(spot).is_shown_by(result)

  at = @place(spot)
  @tiles[at.tile].phase(at.x, at.y)
}

// Says whether the cell fired in the current millisecond.
pub fn Tissue.has_just_fired(self, spot: Spot) -> Bool {
  claim result == @state(spot).has_just_fired

  at = @place(spot)
  @tiles[at.tile].has_just_fired(at.x, at.y)
}

pub simd fn Tissue.frame(self) -> Frame {
  var brightness = List.filled(@width * @height, u8(0))
  for top in 0..@height by lines {
    for left in 0..@width by columns {
      lamps = @tiles[@place(Spot { x: left, y: top }).tile].glow().bytes()
      count = min(columns, @width - left)
      for y in 0..min(lines, @height - top) {
        start = (top + y) * @width + left
        brightness[start..start + count].copy_from(lamps[y * columns..y * columns + count])
      }
    }
  }

  Frame { width: @width, height: @height, brightness }
}

// Fires a cell in the current millisecond if it can fire, and says whether it did.
pub fn Tissue.stimulate(edit self, spot: Spot) -> Bool {
  claim result == (old self).state(spot).can_fire()
  claim every other: Spot {
    @state(other) == (old self).state(other).stimulated_if(other == spot)
  }

  at = @place(spot)
  var stimulated = blank
  plane.set(edit stimulated, at.x, at.y, true)
  fire(edit @tiles[at.tile], edit @is_awake[at.tile], stimulated, edit @tallies)
}

// Moves on by one millisecond. Every countdown is updated before any cell fires, so the order of
// the tiles doesn't matter.
pub simd fn Tissue.step(edit self) {
  claim every spot: Spot {
    @state(spot) == (old self).state(spot).aged().stimulated_if((old self).is_reached(spot))
  }

  claim never allocates

  for edit tally in @tallies { tally = Tally { ..tally, fired: 0, recovered: 0 } }

  spec before = @tiles
  has_passed = age_all(edit @tiles, edit @is_awake, edit @inboxes, @tiles_across, edit @tallies)
  if has_passed {
    fire_all(edit @tiles, edit @is_awake, edit @inboxes, edit @tallies)
  }

  prove every spot: Spot {
    state_at(@tiles, @tiles_across, spot.x, spot.y)
      == state_at(before, @tiles_across, spot.x, spot.y)
        .aged()
        .stimulated_if((old self).is_reached(spot))
  } by {
    tiles_fit_together(before, @tiles, @tiles_across, spot.x, spot.y)
  }
}

// Ages each tile, and puts the pulses that it passes on in the inboxes. Says whether there were
// any.
inline fn age_all(
  edit tiles: [Tile],
  edit is_awake: [Bool],
  edit inboxes: [Inbox],
  tiles_across: Size,
  edit tallies: Tallies,
) -> Bool {
  proved require is_awake.size == tiles.size and inboxes.size == tiles.size
  proved require every i in 0..tiles.size { is_awake[i] or tiles[i].is_idle() }
  proved require every i in 0..tiles.size { not inboxes[i].is_used }
  proved require tiles.size == 0 or tiles_across > 0
  claim every i in 0..tiles.size { is_awake[i] or tiles[i].is_idle() }
  claim every i in 0..tiles.size { is_aged((old tiles)[i], tiles[i]) }
  claim every i in 0..tiles.size {
    is_delivered(old tiles, tiles_across, tiles.size, i, inboxes[i])
  }

  claim result or every i in 0..tiles.size { not inboxes[i].is_used }

  spec before = tiles
  var has_passed = false
  for index in 0..tiles.size {
    invariant every i in 0..index { is_aged(before[i], tiles[i]) }
    invariant every i in index..tiles.size { tiles[i] == before[i] }
    invariant every i in 0..tiles.size { is_delivered(before, tiles_across, index, i, inboxes[i]) }

    if not is_awake[index] {
      prove every i in 0..tiles.size {
        is_delivered(before, tiles_across, index + 1, i, inboxes[i])
      } by {
        delivers_next(before, tiles_across, index, blank, i, inboxes[i], inboxes[i])
      }

      continue
    }

    is_awake[index] = tiles[index].is_busy()
    passing = tiles[index].age(edit tallies)
    if plane.is_blank(passing) {
      prove every i in 0..tiles.size {
        is_delivered(before, tiles_across, index + 1, i, inboxes[i])
      } by {
        delivers_next(before, tiles_across, index, blank, i, inboxes[i], inboxes[i])
      }

      continue
    }

    spec so_far = inboxes
    pass_on(edit inboxes, tiles_across, index, passing)
    prove every i in 0..tiles.size {
      is_delivered(before, tiles_across, index + 1, i, inboxes[i])
    } by {
      delivers_next(before, tiles_across, index, passing, i, so_far[i], inboxes[i])
    }

    has_passed = true
  }

  has_passed
}

// Stimulates the cells that are in the inboxes, and empties those.
inline fn fire_all(
  edit tiles: [Tile],
  edit is_awake: [Bool],
  edit inboxes: [Inbox],
  edit tallies: Tallies,
) {
  proved require is_awake.size == tiles.size and inboxes.size == tiles.size
  proved require every i in 0..tiles.size { is_awake[i] or tiles[i].is_idle() }
  claim every i in 0..tiles.size { is_awake[i] or tiles[i].is_idle() }
  claim every i in 0..tiles.size {
    is_stimulated((old tiles)[i], tiles[i], (old inboxes)[i].cells)
  }

  claim every i in 0..tiles.size { not inboxes[i].is_used }

  spec before = tiles
  spec delivered = inboxes
  for index in 0..tiles.size {
    // The tiles so far have had their inboxes' pulses, and the rest are untouched.
    invariant every i in 0..index {
      is_stimulated(before[i], tiles[i], delivered[i].cells) and not inboxes[i].is_used
    }

    invariant every i in index..tiles.size { tiles[i] == before[i] and inboxes[i] == delivered[i] }

    if not inboxes[index].is_used { continue }
    stimulated = inboxes[index].cells
    inboxes[index] = Inbox {}
    _ = fire(edit tiles[index], edit is_awake[index], stimulated, edit tallies)
  }
}

// Says whether any cell fired.
inline fn fire(
  edit tile: Tile,
  edit is_awake: Bool,
  stimulated: Plane,
  edit tallies: Tallies,
) -> Bool {
  claim is_stimulated(old tile, tile, stimulated)
  claim if old is_awake or (old tile).is_idle() { is_awake or tile.is_idle() }
  claim result == any y in 0..lines {
    any x in 0..columns {
      has_bit(stimulated[y], x) and (old tile).state(x, y).can_fire()
    }
  }

  fired = tile.fire(stimulated, edit tallies)
  if plane.is_blank(fired) { return false }
  is_awake = true
  true
}

// Delivers the pulses of one tile's cells to the cells beside them, in that tile or the next.
inline fn pass_on(edit inboxes: [Inbox], tiles_across: Size, index: Int, passing: Plane) {
  proved require 0 <= index < inboxes.size and tiles_across > 0
  claim every i in 0..inboxes.size {
    every y in 0..lines {
      every x in 0..columns {
        holds(inboxes[i].cells, x, y)
          == (holds((old inboxes)[i].cells, x, y) or reaches(passing, tiles_across, index, i, x, y))
      }
    }
  }

  var above = blank, below = blank
  for y in 1..lines { above[y - 1] = passing[y] }
  for y in 1..lines { below[y] = passing[y - 1] }

  spec start = inboxes
  inboxes[index].add(y => (passing[y] <<% 1) | (passing[y] >> 1) | above[y] | below[y])
  prove gains(start, inboxes, passing, tiles_across, index, :within)

  if passing[0] != 0 and index >= tiles_across {
    inboxes[index - tiles_across].add(y => if y == lines - 1 { passing[0] } else { 0 })
  }

  if passing[lines - 1] != 0 and index + tiles_across < inboxes.size {
    inboxes[index + tiles_across].add(y => if y == 0 { passing[lines - 1] } else { 0 })
  }

  spec after_down = inboxes
  used_columns = plane.columns_of(passing)
  proof shifts_move_cells(used_columns)
  if used_columns & 1 != 0 and index % tiles_across > 0 {
    inboxes[index - 1].add(y => passing[y] <<% (columns - 1))
  }

  prove gains(after_down, inboxes, passing, tiles_across, index, :left)

  spec after_left = inboxes
  if used_columns >> (columns - 1) != 0 and (index + 1) % tiles_across > 0 {
    inboxes[index + 1].add(y => passing[y] >> (columns - 1))
  }

  prove gains(after_left, inboxes, passing, tiles_across, index, :right)
}

inline fn Inbox.add(edit self, cells_of: fn(Line) -> u64) {
  claim every y in 0..lines {
    every x in 0..columns {
      holds(@cells, x, y) == (holds(old @cells, x, y) or has_bit(cells_of(y), x))
    }
  }

  for y in 0..lines { @cells[y] |= cells_of(y) }
  @is_used = true
}
