// A toy heart of light-up cells, with a small pacer. It's for illustration only.
//
// Everything runs on one clock, which ticks once a millisecond and moves only in `Heart.advance`.

pub module

import ./src/cell as cells
import ./src/pacer as pacing
import ./src/tissue { Tissue }

pub type Rest = cells.Rest

pub type Delay = cells.Delay

pub type Cell = cells.Cell
pub type Chamber = cells.Chamber
pub type Phase = cells.Phase
pub type Spot = cells.Spot
pub type Rate = pacing.Rate

// A call that fails with this has changed nothing.
pub data OffGrid { spot: Spot }

OffGrid is Shown {
  fn text(self) -> Text { "({@spot.x}, {@spot.y}) is off the grid" }
}

pub type Heart {
  tissue: Tissue,
  pub readonly now_ms: Int = 0,
  nodes: List<Node> = [],
  // The cells to stimulate in the next millisecond.
  touched: List<Spot> = [],
}

// One of the heart's own pacemakers.
data Node { spot: Spot, interval_ms: Int, wait_ms: Int }

// Makes a grid with no cells on it.
pub fn Heart.new(width: Size, height: Size) -> Heart { Heart { tissue: Tissue.new(width, height) } }

pub fn Heart.width(self) -> Size { @tissue.width }
pub fn Heart.height(self) -> Size { @tissue.height }

// Returns the spots where a drawing has this symbol. Each character is one cell.
pub fn spots_of(drawing: Str, symbol: Char) -> List<Spot> {
  var spots = List<Spot>()
  for y, line in drawing.lines() {
    for x, drawn in line.char_list() {
      if drawn == symbol { spots.push(Spot { x, y }) }
    }
  }

  spots
}

// Puts a cell on each spot. Drawing over a cell doesn't disturb a countdown that's running.
pub fn Heart.draw(edit self, spots: [Spot], cell: Cell) fails OffGrid {
  @check(spots)
  for spot in spots { @tissue.draw(spot, cell) }
}

pub fn Heart.erase(edit self, spots: [Spot]) fails OffGrid {
  @check(spots)
  for spot in spots { @tissue.draw(spot, none) }
}

// Stops the cells on these spots from firing or passing a pulse on. Their countdowns keep running.
pub fn Heart.block(edit self, pathway: [Spot]) fails OffGrid { @set_blocked(pathway, true) }

pub fn Heart.unblock(edit self, pathway: [Spot]) fails OffGrid { @set_blocked(pathway, false) }

fn Heart.set_blocked(edit self, pathway: [Spot], is_blocked: Bool) {
  @check(pathway)
  for spot in pathway { @tissue.set_blocked(spot, is_blocked) }
}

// Fires a cell in the next millisecond, if it's ready by then.
pub fn Heart.touch(edit self, spot: Spot) fails OffGrid {
  @check([spot])
  @touched.push(spot)
}

// Has a cell fire by itself whenever it hasn't fired for one beat at this rate. So a slow node
// stays quiet for as long as a faster one's waves reach it.
pub fn Heart.set_node(edit self, spot: Spot, rate: Rate) fails OffGrid {
  @check([spot])
  interval_ms = pacing.interval_ms(rate)
  if edit @nodes.first_where(node => node.spot == spot) is some(node) {
    node.interval_ms = interval_ms
    node.wait_ms = min(node.wait_ms, interval_ms)
  } else {
    @nodes.push(Node { spot, interval_ms, wait_ms: interval_ms })
  }
}

pub fn Heart.remove_node(edit self, spot: Spot) { @nodes.retain(node => node.spot != spot) }

// Returns none where there's no cell.
pub fn Heart.phase(self, spot: Spot) -> Phase? {
  if @tissue.has(spot) { @tissue.phase(spot) } else { none }
}

// Runs the toy for this many milliseconds.
pub fn Heart.advance(edit self, ms: Size) {
  for _ in 0..ms { @tick() }
}

fn Heart.tick(edit self) {
  @now_ms += 1
  @tissue.step()
  for spot in @touched { _ = @tissue.stimulate(spot) }
  @touched.clear()

  for edit node in @nodes {
    node.wait_ms -= 1
    if node.wait_ms == 0 { _ = @tissue.stimulate(node.spot) }
  }

  for edit node in @nodes {
    if node.wait_ms == 0 or @tissue.has_just_fired(node.spot) { node.wait_ms = node.interval_ms }
  }
}

fn Heart.check(self, spots: [Spot]) {
  for spot in spots {
    if not @tissue.has(spot) { fail OffGrid { spot } }
  }
}
