import random
import ./cell { Chamber }
import ./plain { PlainTissue, any_cell }

fn sheet(width: Size, height: Size, cell: Cell) -> Tissue {
  var tissue = Tissue.new(width, height)
  for y in 0..height {
    for x in 0..width { tissue.draw(Spot { x, y }, cell) }
  }

  tissue
}

test "a wave reaches each cell once, after as many steps as it is away" {
  (width, height) = (128, 16)
  start = each(Spot { x: 0, y: 0 }, Spot { x: 127, y: 15 }, Spot { x: 64, y: 7 })
  var tissue = sheet(width, height, Cell { delay_ms: 1, rest_ms: 3 })
  expect tissue.stimulate(start)
  for now in 0..width + height {
    for y in 0..height {
      for x in 0..width {
        distance = (x - start.x).abs() + (y - start.y).abs()
        expect tissue.has_just_fired(Spot { x, y }) == (distance == now)
      }
    }

    tissue.step()
  }
}

// A grid of this size has a tile with neighbors on all sides.
const wide = 3 * columns
const tall = 3 * lines

// Returns the spots that fired in the current millisecond.
fn fired(tissue: Tissue) -> List<Spot> {
  List
    .filled_by(tissue.width * tissue.height, i => Spot { x: i % tissue.width, y: i / tissue.width })
    .filter(spot => tissue.has_just_fired(spot))
}

test "a pulse reaches just the cells beside it, from every corner of every tile" {
  (width, height) = each((wide, tall), (wide + 1, tall - 1), (columns, tall), (4 * columns, 1))
  var tissue = sheet(width, height, Cell { delay_ms: 1, rest_ms: 3 })
  for y in 0..height {
    for x in 0..width {
      if x % columns is 1..=62 or y % lines is 1..=6 { continue }
      var wave = copy tissue
      expect wave.stimulate(Spot { x, y })
      wave.step()
      beside = [(0, -1), (-1, 0), (1, 0), (0, 1)].map(((dx, dy)) => Spot { x: x + dx, y: y + dy })
      expect fired(wave) == beside.filter(spot => tissue.has(spot))
    }
  }
}

test "a wall of gaps or blocks holds a wave back, on either side of a seam" {
  var tissue = sheet(wide, lines + 1, Cell { delay_ms: 1, rest_ms: 511 })
  wall = each(63, 64, 127, 128)
  is_gap = each(true, false)
  for y in 0..tissue.height {
    spot = Spot { x: wall, y }
    if is_gap { tissue.draw(spot, none) } else { tissue.set_blocked(spot, true) }
  }

  start = Spot { x: each(0, wide - 1), y: 0 }
  expect tissue.stimulate(start)
  for _ in 0..wide + tall { tissue.step() }
  for y in 0..tissue.height {
    for x in 0..wide {
      if x == wall { continue }
      expect (tissue.phase(Spot { x, y }) == :ready) == ((x < wall) != (start.x < wall))
    }
  }
}

test "a blocked cell stops the wave, even if it had already fired" {
  var tissue = sheet(3, 1, Cell { delay_ms: 2, rest_ms: 9 })
  _ = tissue.stimulate(Spot { x: 0, y: 0 })
  blocked_at = each(0..4)
  for now in 0..10 {
    if now == blocked_at { tissue.set_blocked(Spot { x: 1, y: 0 }, true) }
    tissue.step()
    expect tissue.phase(Spot { x: 2, y: 0 }) == :ready
  }
}

test "nothing that's done to a cell cuts its rest short" {
  spot = Spot { x: 0, y: 0 }
  var tissue = sheet(1, 1, Cell { delay_ms: 31, rest_ms: 511 })
  expect tissue.stimulate(spot)
  for _ in 0..31 { tissue.step() }
  for _ in 0..511 {
    tissue.set_blocked(spot, true)
    tissue.draw(spot, none)
    tissue.draw(spot, Cell { delay_ms: 1, rest_ms: 1 })
    tissue.set_blocked(spot, false)
    expect not tissue.stimulate(spot)
    tissue.step()
  }

  expect tissue.stimulate(spot)
}

// Quick cells make many waves, and the rest use every bit of the counters.
fn mostly_quick_cell(edit rng: random.Rng) -> Cell {
  if rng.below(20) == 0 { any_cell(edit rng, 31, 511) } else { any_cell(edit rng, 3, 12) }
}

test "the tissue agrees with a plain model while it's redrawn and blocked" (seed: u32) {
  var rng = random.new(seed)
  var tissue = Tissue.new(wide, tall), model = PlainTissue {}

  // The cells are on both sides of the seams between tiles, and along the edges.
  var spots = List<Spot>()
  for y in [0, 1, 6, 7, 8, 9, 15, 16, 23] {
    for x in [0, 1, 62, 63, 64, 65, 127, 128, 191] { spots.push(Spot { x, y }) }
  }

  for spot in spots {
    cell = mostly_quick_cell(edit rng)
    tissue.draw(spot, cell)
    model.draw(spot, cell)
  }

  for _ in 0..200 {
    chosen = spots[rng.below(spots.size)]
    match rng.below(4) {
      0 => {
        cell: Cell? = if rng.below(4) == 0 { none } else { mostly_quick_cell(edit rng) }
        tissue.draw(chosen, cell)
        model.draw(chosen, cell)
      }
      1 => {
        is_blocked = rng.below(4) == 0
        tissue.set_blocked(chosen, is_blocked)
        model.set_blocked(chosen, is_blocked)
      }
      else => expect tissue.stimulate(chosen) == model.stimulate(chosen)
    }

    tissue.step()
    model.step()
    for chamber in Chamber.all { expect tissue.tallies[Int(chamber)] == model.tally(chamber) }
    frame = tissue.frame()
    for spot in spots {
      expect Int(frame.brightness_at(spot)) == model.brightness(spot)
      expect tissue.phase(spot) == model.phase(spot)
      expect tissue.has_just_fired(spot) == model.has_just_fired(spot)
    }
  }
}

test "every lamp of a frame matches the model, whatever the grid's size" {
  (width, height) = each((0, 0), (0, 3), (3, 0), (1, 1), (63, 7), (64, 8), (65, 9), (130, 3))
  var rng = random.new(1), tissue = Tissue.new(width, height), model = PlainTissue {}
  for y in 0..height {
    for x in 0..width {
      cell = Cell { delay_ms: 1 + rng.below(2), rest_ms: 1 + rng.below(511) }
      tissue.draw(Spot { x, y }, cell)
      model.draw(Spot { x, y }, cell)
      if x == 0 {
        expect tissue.stimulate(Spot { x, y }) == model.stimulate(Spot { x, y })
      }
    }
  }

  for _ in 0..100 {
    tissue.step()
    model.step()
  }

  expect tissue.frame().brightness.map(glow => Int(glow))
    == List.filled_by(width * height, i => model.brightness(Spot { x: i % width, y: i / width }))
}
