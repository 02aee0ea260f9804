// A slow model of the cells, one at a time, for other tests to compare with. It keeps the times at
// which things happen, where the real code keeps countdowns.
import random
import ./cell { Cell, Chamber, Delay, Phase, Rest, Spot }
import ./muscle { Tally }

pub data PlainCell {
  cell: Cell,
  is_drawn: Bool = true,
  fired_at: Int? = none,
  passes_at: Int? = none,
  ready_at: Int = 0,
}

pub data PlainTissue {
  cells: Map<Spot, PlainCell> = Map(),
  blocked: Set<Spot> = Set(),
  now: Int = 0,
}

pub fn PlainTissue.draw(edit self, spot: Spot, drawn: Cell?) {
  if drawn is some(cell) { @cells.get_or_insert(spot, PlainCell { cell }).cell = cell }
  if edit @cells.get(spot) is some(plain) { plain.is_drawn = drawn is not none }
}

pub fn PlainTissue.set_blocked(edit self, spot: Spot, is_blocked: Bool) {
  if is_blocked { @blocked.add(spot) } else { _ = @blocked.swap_remove(spot) }
}

pub fn PlainTissue.stimulate(edit self, spot: Spot) -> Bool {
  edit plain = @cells.get(spot) else return false
  if not plain.is_drawn or @blocked.has(spot) { return false }
  if plain.passes_at is not none or @now < plain.ready_at { return false }
  plain.fired_at = @now
  plain.passes_at = @now + plain.cell.delay_ms
  true
}

pub fn PlainTissue.step(edit self) {
  @now += 1
  var passing = List<Spot>()
  for spot, edit plain in @cells {
    if plain.passes_at != @now { continue }
    plain.passes_at = none
    plain.ready_at = @now + plain.cell.rest_ms
    if plain.is_drawn and not @blocked.has(spot) { passing.push(spot) }
  }

  for spot in passing {
    for (dx, dy) in [(1, 0), (-1, 0), (0, 1), (0, -1)] {
      _ = @stimulate(Spot { x: spot.x + dx, y: spot.y + dy })
    }
  }
}

pub fn PlainTissue.phase(self, spot: Spot) -> Phase? {
  plain = try @cells.get(spot)
  if not plain.is_drawn { return none }
  if plain.passes_at is some(time) { return :firing(time - @now) }
  if @now < plain.ready_at { :resting(plain.ready_at - @now) } else { :ready }
}

pub fn PlainTissue.has_just_fired(self, spot: Spot) -> Bool { @cells.get(spot)?.fired_at == @now }

pub fn PlainTissue.tally(self, chamber: Chamber) -> Tally {
  var tally = Tally {}
  for _, plain in @cells {
    if not plain.is_drawn or plain.cell.chamber != chamber { continue }
    tally.cells += 1
    if plain.passes_at is not none or @now < plain.ready_at { tally.busy += 1 }
    if plain.fired_at == @now { tally.fired += 1 }
    if plain.ready_at == @now { tally.recovered += 1 }
  }

  tally
}

pub fn PlainTissue.brightness(self, spot: Spot) -> Int {
  phase = @phase(spot) else return 0
  if @blocked.has(spot) { return 8 }
  match phase {
    :ready => 32
    :resting(left) => 64 + left / 4
    :firing(_) => 255
  }
}

// Returns a cell of any chamber or none, whose times are at most these.
pub fn any_cell(edit rng: random.Rng, longest_delay_ms: Delay, longest_rest_ms: Rest) -> Cell {
  Cell {
    delay_ms: 1 + rng.below(longest_delay_ms),
    rest_ms: 1 + rng.below(longest_rest_ms),
    chamber: Chamber.all.get(rng.below(Chamber.all.size + 1)),
  }
}
