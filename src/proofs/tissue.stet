// Why a step that goes tile by tile does what it should to each spot of the grid.
part of tissue

spec fn holds(cells: Plane, x: Int, y: Int) -> Bool { 0 <= y < lines and has_bit(cells[y], x) }

spec fn is_aged(before: Tile, after: Tile) -> Bool {
  every y in 0..lines {
    every x in 0..columns { after.state(x, y) == before.state(x, y).aged() }
  }
}

spec fn is_stimulated(before: Tile, after: Tile, cells: Plane) -> Bool {
  every y in 0..lines {
    every x in 0..columns {
      after.state(x, y) == before.state(x, y).stimulated_if(holds(cells, x, y))
    }
  }
}

// The tile that a pulse goes to.
type Way = within | up | down | left | right

// Says whether one of the `passing` cells of tile `from` is beside this cell of tile `to`.
spec fn reaches(passing: Plane, across: Int, from: Int, to: Int, x: Int, y: Int) -> Bool {
  goes(:within, passing, across, from, to, x, y)
    or goes(:up, passing, across, from, to, x, y)
    or goes(:down, passing, across, from, to, x, y)
    or goes(:left, passing, across, from, to, x, y)
    or goes(:right, passing, across, from, to, x, y)
}

spec fn goes(way: Way, passing: Plane, across: Int, from: Int, to: Int, x: Int, y: Int) -> Bool {
  match way {
    :within => to == from
      and (holds(passing, x - 1, y)
        or holds(passing, x + 1, y)
        or holds(passing, x, y - 1)
        or holds(passing, x, y + 1))
    :up => to == from - across and y == lines - 1 and holds(passing, x, 0)
    :down => to == from + across and y == 0 and holds(passing, x, lines - 1)
    :left =>
      to == from - 1 and not starts_row(from, across) and x == columns - 1 and holds(passing, 0, y)
    :right =>
      to == from + 1 and not starts_row(to, across) and x == 0 and holds(passing, columns - 1, y)
  }
}

// Says whether the inboxes have gained just the pulses that go one way.
spec fn gains(
  before: [Inbox],
  after: [Inbox],
  passing: Plane,
  across: Int,
  from: Int,
  way: Way,
) -> Bool {
  before.size == after.size and every to in 0..after.size {
    every y in 0..lines {
      every x in 0..columns {
        holds(after[to].cells, x, y)
          == (holds(before[to].cells, x, y) or goes(way, passing, across, from, to, x, y))
      }
    }
  }
}

spec fn is_shifted(cells: u64) -> Bool {
  (cells & 1 != 0) == has_bit(cells, 0)
    and (cells >> 63 != 0) == has_bit(cells, 63)
    and every x in 0..64 {
      has_bit(cells <<% 1, x) == has_bit(cells, x - 1)
        and has_bit(cells >> 1, x) == has_bit(cells, x + 1)
        and has_bit(cells <<% 63, x) == (x == 63 and has_bit(cells, 0))
        and has_bit(cells >> 63, x) == (x == 0 and has_bit(cells, 63))
    }
}

proof fn shifts_move_cells(cells: u64) { claim is_shifted(cells) by bits }

spec fn starts_row(index: Int, across: Int) -> Bool { across <= 0 or index % across <= 0 }

// Says whether this cell passes its pulse on, and is in one of the first `done` tiles.
spec fn passes_among(tiles: [Tile], done: Int, index: Int, x: Int, y: Int) -> Bool {
  0 <= index < done and index < tiles.size and tiles[index].state(x, y).passes()
}

// Says whether a pulse from one of the first `done` tiles reaches this cell.
spec fn is_reached_from(tiles: [Tile], across: Int, done: Int, index: Int, x: Int, y: Int) -> Bool {
  passes_among(tiles, done, index, x - 1, y)
    or passes_among(tiles, done, index, x + 1, y)
    or passes_among(tiles, done, index, x, y - 1)
    or passes_among(tiles, done, index, x, y + 1)
    or (y == lines - 1 and passes_among(tiles, done, index + across, x, 0))
    or (y == 0 and passes_among(tiles, done, index - across, x, lines - 1))
    or (x == columns - 1
      and not starts_row(index + 1, across)
      and passes_among(tiles, done, index + 1, 0, y))
    or (x == 0
      and not starts_row(index, across)
      and passes_among(tiles, done, index - 1, columns - 1, y))
}

spec fn is_delivered(tiles: [Tile], across: Int, done: Int, index: Int, inbox: Inbox) -> Bool {
  every y in 0..lines {
    every x in 0..columns {
      holds(inbox.cells, x, y) == is_reached_from(tiles, across, done, index, x, y)
    }
  }
}

// Passing on the pulses of tile `done` brings an inbox up to date with it.
proof fn delivers_next(
  tiles: [Tile],
  across: Int,
  done: Int,
  passing: Plane,
  index: Int,
  before: Inbox,
  after: Inbox,
) {
  require 0 <= done < tiles.size and is_delivered(tiles, across, done, index, before)
  require every y in 0..lines {
    every x in 0..columns { holds(passing, x, y) == tiles[done].state(x, y).passes() }
  }

  require every y in 0..lines {
    every x in 0..columns {
      holds(after.cells, x, y)
        == (holds(before.cells, x, y) or reaches(passing, across, done, index, x, y))
    }
  }

  claim is_delivered(tiles, across, done + 1, index, after)

  prove every y in 0..lines {
    every x in 0..columns {
      is_reached_from(tiles, across, done + 1, index, x, y)
        == (is_reached_from(tiles, across, done, index, x, y)
          or reaches(passing, across, done, index, x, y))
    }
  }
}

spec fn is_stepped(before: [Tile], after: [Tile], across: Int, index: Int) -> Bool {
  0 <= index < before.size and before.size == after.size and every y in 0..lines {
    every x in 0..columns {
      after[index].state(x, y) == before[index].state(x, y)
        .aged()
        .stimulated_if(is_reached_from(before, across, before.size, index, x, y))
    }
  }
}

// The cells beside one, as the tiles have them, are the cells beside it on the grid.
proof fn tiles_fit_together(before: [Tile], after: [Tile], across: Int, x: Int, y: Int) {
  require before.size == after.size
  require every index in 0..before.size { is_stepped(before, after, across, index) }
  claim state_at(after, across, x, y) == state_at(before, across, x, y)
    .aged()
    .stimulated_if(
      state_at(before, across, x - 1, y).passes()
        or state_at(before, across, x + 1, y).passes()
        or state_at(before, across, x, y - 1).passes()
        or state_at(before, across, x, y + 1).passes()
    )

  index = y / lines * across + x / columns
  if 0 <= x < across * columns and 0 <= y and 0 <= index < before.size {
    sides_match(before, across, x, y)
    prove is_stepped(before, after, across, index)
  }
}

// Each of a spot's four neighbors is in the same tile, or at the edge of the next one.
proof fn sides_match(tiles: [Tile], across: Int, x: Int, y: Int) {
  spec index = y / lines * across + x / columns
  spec u = x % columns
  spec v = y % lines

  require 0 <= x < across * columns and 0 <= y and 0 <= index < tiles.size

  claim state_at(tiles, across, x - 1, y).passes()
    == (passes_among(tiles, tiles.size, index, u - 1, v)
      or (u == 0
        and not starts_row(index, across)
        and passes_among(tiles, tiles.size, index - 1, columns - 1, v)))
  claim state_at(tiles, across, x + 1, y).passes()
    == (passes_among(tiles, tiles.size, index, u + 1, v)
      or (u == columns - 1
        and not starts_row(index + 1, across)
        and passes_among(tiles, tiles.size, index + 1, 0, v)))
  claim state_at(tiles, across, x, y - 1).passes()
    == (passes_among(tiles, tiles.size, index, u, v - 1)
      or (v == 0 and passes_among(tiles, tiles.size, index - across, u, lines - 1)))
  claim state_at(tiles, across, x, y + 1).passes()
    == (passes_among(tiles, tiles.size, index, u, v + 1)
      or (v == lines - 1 and passes_among(tiles, tiles.size, index + across, u, 0)))

  // A tile's place in its row can be read from its index.
  prove index % across == x / columns
}
