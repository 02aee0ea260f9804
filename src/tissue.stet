// A grid of cells, and the waves that cross it.
import ./cell { Cell, Phase, Spot }
import ./frame { Frame }
import ./muscle { Tallies, Tally, chamber_count }
import ./plane { Column, Line, Plane, blank, columns, lines }
import ./tile { Tile }

pub type Tissue {
  pub readonly width: Size,
  pub readonly height: Size,
  pub readonly tallies: Tallies = [Tally {}; chamber_count],
  tiles_across: Size,
  // These three have an item for each tile, row by row.
  tiles: List<Tile>,
  // A tile is skipped unless it's awake, which it is while any of its countdowns runs.
  is_awake: List<Bool>,
  inboxes: List<Inbox>,
}

// The cells of a tile that a neighbor has passed a pulse to. It's empty between steps.
data Inbox { cells: Plane = blank, is_used: Bool = false }

data Place { tile: Int, x: Column, y: Line }

pub fn Tissue.new(width: Size, height: Size) -> Tissue {
  tiles_across = width.ceil_div(columns)
  count = tiles_across * height.ceil_div(lines)
  Tissue {
    width,
    height,
    tiles_across,
    tiles: List.filled(count, Tile.new()),
    is_awake: List.filled(count, false),
    inboxes: List.filled(count, Inbox {}),
  }
}

pub fn Tissue.has(self, spot: Spot) -> Bool { 0 <= spot.x < @width and 0 <= spot.y < @height }

inline fn Tissue.place(self, spot: Spot) -> Place {
  require @has(spot)

  tile = spot.y / lines * @tiles_across + spot.x / columns
  Place { tile, x: spot.x % columns, y: spot.y % lines }
}

// Draws a cell, or erases it if `cell` is none.
pub fn Tissue.draw(edit self, spot: Spot, cell: Cell?) {
  at = @place(spot)
  @tiles[at.tile].draw(at.x, at.y, cell, edit @tallies)
}

pub fn Tissue.set_blocked(edit self, spot: Spot, is_blocked: Bool) {
  at = @place(spot)
  @tiles[at.tile].set_blocked(at.x, at.y, is_blocked)
}

// Returns none where no cell is drawn.
pub fn Tissue.phase(self, spot: Spot) -> Phase? {
  at = @place(spot)
  @tiles[at.tile].phase(at.x, at.y)
}

// Says whether the cell fired in the current millisecond.
pub fn Tissue.has_just_fired(self, spot: Spot) -> Bool {
  at = @place(spot)
  @tiles[at.tile].has_just_fired(at.x, at.y)
}

pub simd fn Tissue.frame(self) -> Frame {
  var brightness = List.filled(@width * @height, u8(0))
  for top in 0..@height by lines {
    for left in 0..@width by columns {
      lamps = @tiles[@place(Spot { x: left, y: top }).tile].glow().bytes()
      count = min(columns, @width - left)
      for y in 0..min(lines, @height - top) {
        start = (top + y) * @width + left
        brightness[start..start + count].copy_from(lamps[y * columns..y * columns + count])
      }
    }
  }

  Frame { width: @width, height: @height, brightness }
}

// Fires a cell in the current millisecond if it can fire, and says whether it did.
pub fn Tissue.stimulate(edit self, spot: Spot) -> Bool {
  at = @place(spot)
  var stimulated = blank
  plane.set(edit stimulated, at.x, at.y, true)
  @fire(at.tile, stimulated)
}

// Moves on by one millisecond. Every countdown is updated before any cell fires, so the order of
// the tiles doesn't matter.
pub simd fn Tissue.step(edit self) {
  claim never allocates

  for edit tally in @tallies { tally = Tally { ..tally, fired: 0, recovered: 0 } }

  var has_passed = false
  for index in 0..@tiles.size {
    if not @is_awake[index] { continue }
    @is_awake[index] = @tiles[index].is_busy()
    passing = @tiles[index].age(edit @tallies)
    if plane.is_blank(passing) { continue }
    pass_on(edit @inboxes, @tiles_across, index, passing)
    has_passed = true
  }

  if not has_passed { return }
  for index in 0..@tiles.size {
    if not @inboxes[index].is_used { continue }
    stimulated = @inboxes[index].cells
    @inboxes[index] = Inbox {}
    _ = @fire(index, stimulated)
  }
}

inline fn Tissue.fire(edit self, index: Int, stimulated: Plane) -> Bool {
  fired = @tiles[index].fire(stimulated, edit @tallies)
  if plane.is_blank(fired) { return false }
  @is_awake[index] = true
  true
}

// Delivers the pulses of one tile's cells to the cells beside them, in that tile or the next.
inline fn pass_on(edit inboxes: [Inbox], tiles_across: Size, index: Int, passing: Plane) {
  var above = blank, below = blank
  for y in 1..lines { above[y - 1] = passing[y] }
  for y in 1..lines { below[y] = passing[y - 1] }
  inboxes[index].add(y => (passing[y] <<% 1) | (passing[y] >> 1) | above[y] | below[y])

  if passing[0] != 0 and index >= tiles_across {
    inboxes[index - tiles_across].add(y => if y == lines - 1 { passing[0] } else { 0 })
  }

  if passing[lines - 1] != 0 and index + tiles_across < inboxes.size {
    inboxes[index + tiles_across].add(y => if y == 0 { passing[lines - 1] } else { 0 })
  }

  used_columns = plane.columns_of(passing)
  if used_columns & 1 != 0 and index % tiles_across > 0 {
    inboxes[index - 1].add(y => passing[y] <<% (columns - 1))
  }

  if used_columns >> (columns - 1) != 0 and (index + 1) % tiles_across > 0 {
    inboxes[index + 1].add(y => passing[y] >> (columns - 1))
  }
}

inline fn Inbox.add(edit self, cells_of: fn(Line) -> u64) {
  for y in 0..lines { @cells[y] |= cells_of(y) }
  @is_used = true
}
