// A toy heart of light-up cells, with a small pacer. It's for illustration only.
//
// Everything runs on one clock, which ticks once a millisecond and moves only in `Heart.advance`.

pub module

part src/terms

import unicode
import ./src/cell as cells
import ./src/frame as frames
import ./src/muscle { Muscle }
import ./src/pacer as pacing
import ./src/plot as plots
import ./src/state { State, are_neighbors }
import ./src/strip as strips
import ./src/tissue { Tissue }

pub type Cell = cells.Cell
pub type Chamber = cells.Chamber
pub type Delay = cells.Delay
pub type Phase = cells.Phase
pub type Rest = cells.Rest
pub type Spot = cells.Spot

pub type BadSettings = pacing.BadSettings
pub type Event = pacing.Event
pub type Heard = pacing.Heard
pub type Mode = pacing.Mode
pub type Pacer = pacing.Pacer
pub type Rate = pacing.Rate
pub type Response = pacing.Response
pub type Settings = pacing.Settings
pub type Turn = pacing.Turn

pub type Extent = plots.Extent
pub type Frame = frames.Frame
pub type Lamp = frames.Lamp
pub type Mark = strips.Mark
pub type Note = strips.Note
pub type Source = strips.Source
pub type Squeeze = muscle.Squeeze
pub type Strip = strips.Strip

// A call that fails with this has changed nothing.
pub data OffGrid { spot: Spot }

OffGrid is Shown {
  fn text(self) -> Text { "({@spot.x}, {@spot.y}) is off the grid" }
}

// The two cells that a pacer listens to and sends its pulses to.
pub data Leads { atrium: Spot, ventricle: Spot }

// One cell under both leads would get two pulses a beat, which could be over the maximum rate.
pub data LeadsTogether {}

LeadsTogether is Shown {
  fn text(self) -> Text { "the pacer's two leads must be on different spots" }
}

pub type Heart {
  tissue: Tissue,
  muscle: Muscle = Muscle.new(),
  pub readonly now_ms: Int = 0,
  nodes: Map<Spot, Node> = Map(),
  // The cells to stimulate in the next millisecond.
  touched: List<Spot> = [],
  implant: Implant? = none,
  // What the caller has done since the last millisecond, which is marked on the next.
  notes: List<Note> = [],
}
  // No call cuts a countdown short, so a resting cell can't fire until its countdown ends.
  claim every method {
    @now_ms >= old @now_ms and every spot: Spot {
      (old self).state(spot).runs_down_to(@state(spot), @now_ms - old @now_ms)
    }
  }
  // Only time, drawing and blocking touch the cells.
  claim every method except [advance, tick, draw, erase, redraw, block, unblock, set_blocked] {
    identical(@tissue, old @tissue)
  }
  // Only time and the pacer's own switches touch the pacer.
  claim every method except [advance, tick, start_pacer, stop_pacer] { @implant == old @implant }
  // No other call starts a wave, or loses one that was asked for.
  claim every method except [advance, tick, set_node, remove_node] { identical(@nodes, old @nodes) }
  claim every method except [advance, tick, touch] { @touched == old @touched }
  // A call that fails has changed nothing.
  claim every method {
    if fails { identical(self, old self) }
  }

type Implant { pacer: Pacer, leads: Leads }
  claim @leads.atrium != @leads.ventricle

// One of the heart's own pacemakers.
data Node { interval_ms: Int, wait_ms: Int }

// Makes a grid with no cells on it.
pub fn Heart.new(width: Size, height: Size) -> Heart {
  claim result.width() == width and result.height() == height
  claim every spot: Spot { result.state(spot) == State {} }
  claim every spot: Spot { not result.may_start_wave(spot) }

  Heart { tissue: Tissue.new(width, height) }
}

pub fn Heart.width(self) -> Size { @tissue.width }
pub fn Heart.height(self) -> Size { @tissue.height }

// Returns the spots where a drawing has this symbol. Each character that a reader sees is one cell,
// and one that's made of several code points counts as the first of them.
pub fn spots_of(drawing: Str, symbol: Char) -> List<Spot> {
  var spots = List<Spot>()
  for y, line in drawing.lines() {
    for x, drawn in unicode.graphemes(line).list() {
      if drawn.chars.first() == symbol { spots.push(Spot { x, y }) }
    }
  }

  spots
}

// Puts a cell on each spot. Drawing over a cell doesn't disturb a countdown that's running.
pub fn Heart.draw(edit self, spots: [Spot], cell: Cell) fails OffGrid {
  claim succeeds == @has_all(spots)
  claim if succeeds { @is_redrawn(old self, spots, cell) }

  @redraw(spots, cell)
}

pub fn Heart.erase(edit self, spots: [Spot]) fails OffGrid {
  claim succeeds == @has_all(spots)
  claim if succeeds { @is_redrawn(old self, spots, none) }

  @redraw(spots, none)
}

fn Heart.redraw(edit self, spots: [Spot], drawn: Cell?) {
  claim succeeds == @has_all(spots)
  claim if succeeds { @is_redrawn(old self, spots, drawn) }

  @check(spots)
  for done, spot in spots {
    invariant @is_redrawn(old self, spots[..done], drawn)

    @tissue.draw(spot, drawn)
  }
}

// Stops the cells on these spots from firing or passing a pulse on. Their countdowns keep running.
pub fn Heart.block(edit self, pathway: [Spot]) fails OffGrid {
  claim succeeds == @has_all(pathway)
  claim if succeeds { @is_switched(old self, pathway, true) }

  @set_blocked(pathway, true)
}

pub fn Heart.unblock(edit self, pathway: [Spot]) fails OffGrid {
  claim succeeds == @has_all(pathway)
  claim if succeeds { @is_switched(old self, pathway, false) }

  @set_blocked(pathway, false)
}

fn Heart.set_blocked(edit self, pathway: [Spot], is_blocked: Bool) {
  claim succeeds == @has_all(pathway)
  claim if succeeds { @is_switched(old self, pathway, is_blocked) }

  @check(pathway)
  for done, spot in pathway {
    invariant @is_switched(old self, pathway[..done], is_blocked)

    @tissue.set_blocked(spot, is_blocked)
  }

  @notes.push(if is_blocked { :blocked } else { :unblocked })
}

// Fires a cell in the next millisecond, if it's ready by then.
pub fn Heart.touch(edit self, spot: Spot) fails OffGrid {
  claim succeeds == @has_all([spot])
  claim if succeeds { @touched == old @touched + [spot] }

  @check([spot])
  @touched.push(spot)
  @notes.push(:touched)
}

// Has a cell fire by itself whenever it hasn't fired for one beat at this rate. So a slow node
// stays quiet for as long as a faster one's waves reach it.
pub fn Heart.set_node(edit self, spot: Spot, rate: Rate) fails OffGrid {
  claim succeeds == @has_all([spot])
  claim if succeeds { @nodes.has(spot) }
  claim every other: Spot {
    other == spot or @nodes.get(other) == (old @nodes).get(other)
  }

  @check([spot])
  interval_ms = pacing.interval_ms(rate)
  wait_ms = min(@nodes.get(spot)?.wait_ms else interval_ms, interval_ms)
  @nodes[spot] = Node { interval_ms, wait_ms }
}

pub fn Heart.remove_node(edit self, spot: Spot) {
  claim not @nodes.has(spot)
  claim every other: Spot {
    other == spot or @nodes.get(other) == (old @nodes).get(other)
  }

  @nodes.swap_remove(spot)
}

// If the pacer is running on these leads, this only changes its settings. Otherwise it begins
// afresh, which counts as a beat on both leads.
pub fn Heart.start_pacer(edit self, leads: Leads, settings: Settings = Settings {})
    fails OffGrid | LeadsTogether | BadSettings {
  claim succeeds
    == (@has_all([leads.atrium, leads.ventricle])
      and leads.atrium != leads.ventricle
      and Pacer.new(settings) succeeds)
  claim if succeeds {
    @implant is some(implant) and implant.leads == leads and match (old self).pacer_on(leads) {
      some(running) =>
        is_set_from(implant.pacer, running, settings) and @notes == old @notes + [Note.pacer_set]
      none => implant.pacer == Pacer.new(settings) and @notes == old @notes + [Note.pacer_on]
    }
  }

  @check([leads.atrium, leads.ventricle])
  if leads.atrium == leads.ventricle { fail LeadsTogether {} }
  if edit @implant is some(implant) and implant.leads == leads {
    implant.pacer.set(settings)
    @notes.push(:pacer_set)
  } else {
    @implant = Implant { pacer: Pacer.new(settings), leads }
    @notes.push(:pacer_on)
  }
}

pub fn Heart.stop_pacer(edit self) {
  claim @implant is none

  if @implant.take() is not none { @notes.push(:pacer_off) }
}

// Returns the pacer if it's on, so that its countdowns and any race can be shown.
pub fn Heart.pacer(self) -> Pacer? { @implant?.pacer }

// Returns none where there's no cell.
pub fn Heart.phase(self, spot: Spot) -> Phase? {
  claim @state(spot).is_shown_by(result)

  if @tissue.has(spot) { @tissue.phase(spot) } else { none }
}

// Returns the lamps as they are now.
pub fn Heart.frame(self) -> Frame { @tissue.frame() }

// Says how far a chamber has squeezed, from 0 to 1000. It moves smoothly enough to drive a motor.
pub fn Heart.squeeze(self, chamber: Chamber) -> Squeeze { @muscle.squeeze(chamber) }

// Runs the toy for this many milliseconds, and returns the strip for them.
pub fn Heart.advance(edit self, ms: Size) -> Strip {
  claim @now_ms == old @now_ms + ms
  claim result.first_ms == old @now_ms + 1 and result.levels.size == ms
  claim every spot: Spot { (old self).state(spot).rests_next(@state(spot), ms) }

  // A pulse never crosses a block or a gap, however long the toy runs.
  claim every region: Set<Spot> {
    if (old self).is_cut_off(region) { @is_cut_off(region) }
  }

  var strip = Strip { first_ms: @now_ms + 1 }
  for done in 0..ms {
    invariant every spot: Spot { (old self).state(spot).runs_down_to(@state(spot), done) }
    invariant every region: Set<Spot> {
      if (old self).is_cut_off(region) { @is_cut_off(region) }
    }

    @tick(edit strip)
  }

  strip
}

// Draws a strip as text: `rows` rows for its line, and then as many as its labels need. A label
// starts under the moment that it marks, unless that would take it past the right edge. A `set` or
// `touch` is left out if it would overlap, or run into, one of the same word that's already shown.
pub fn plot(strip: Strip, columns: Extent = 78, rows: Extent = 8) -> List<Text> {
  plots.plot(strip, columns, rows)
}

fn Heart.tick(edit self, edit strip: Strip) {
  claim @now_ms == old @now_ms + 1
  claim strip.first_ms == old strip.first_ms and strip.levels.size == old strip.levels.size + 1
  claim every spot: Spot {
    @state(spot) == (old self).unpaced(spot).stimulated_if((old self).paces(spot))
  }

  claim @touched.is_empty() and @notes.is_empty()
  claim @implant == (old self).next_implant()
  claim strip.marks
    == old strip.marks
      + (old @notes).map(note => Mark { at_ms: @now_ms, note })
      + (old self).pacer_marks(@now_ms)
  claim every spot: Spot {
    if @may_start_wave(spot) { (old self).may_start_wave(spot) }
  }

  @now_ms += 1
  for note in @notes { strip.marks.push(Mark { at_ms: @now_ms, note }) }

  // This step makes the proof about the marks much quicker.
  prove strip.marks == old strip.marks + (old @notes).map(note => Mark { at_ms: @now_ms, note })
  @notes.clear()

  @tissue.step()
  spec stepped = @tissue
  for done, touched in @touched {
    invariant every spot: Spot {
      @state(spot) == stepped.state(spot).stimulated_if(@touched[..done].has(spot))
    }

    _ = @tissue.stimulate(touched)
  }

  @touched.clear()

  spec after_touches = @tissue
  for at, edit node in @nodes {
    invariant every spot: Spot {
      @tissue.state(spot)
        == after_touches.state(spot).stimulated_if(is_due(old @nodes, spot) and not _rest.has(spot))
    }

    node.wait_ms -= 1
    if node.wait_ms == 0 { _ = @tissue.stimulate(at) }
  }

  prove every spot: Spot { @state(spot) == (old self).unpaced(spot) }

  // The pacer comes after the heart's own beats, so it hears all of those and none of its own. The
  // nodes restart after that, since a paced beat restarts them too.
  if edit @implant is some(implant) { implant.tick(edit @tissue, @now_ms, edit strip.marks) }

  for at, edit node in @nodes {
    if node.wait_ms == 0 or @tissue.has_just_fired(at) { node.wait_ms = node.interval_ms }
  }

  @muscle.tick(@tissue.tallies)
  strip.levels.push(@muscle.level())
}

fn Implant.tick(edit self, edit tissue: Tissue, at_ms: Int, edit marks: List<Mark>) {
  spec atrium = (old tissue).state(old @leads.atrium)
  spec ventricle = (old tissue).state(old @leads.ventricle)
  spec due = (old self).response(atrium, ventricle)

  claim self == (old self).ticked(atrium, ventricle)
  claim every spot: Spot {
    tissue.state(spot) == (old tissue).state(spot).stimulated_if(is_pulsed(@leads, due, spot))
  }

  claim marks == old marks + marks_for(due, atrium, ventricle, at_ms)

  response = @pacer.tick(pacing.Heard {
    atrium: tissue.has_just_fired(@leads.atrium),
    ventricle: tissue.has_just_fired(@leads.ventricle),
  })

  if response.atrium is some(event) {
    note: Note = match event {
      :sensed => :atrium_sensed
      :echo => :atrium_echo
      :paced => if tissue.stimulate(@leads.atrium) { :atrium_paced } else { :atrium_pulse_lost }
    }

    marks.push(Mark { at_ms, note })
  }

  if response.turn is some(turn) {
    marks.push(Mark { at_ms, note: if turn == :race { :race_began } else { :race_ended } })
  }

  if response.ventricle is some(event) {
    note: Note = match event {
      :sensed | :echo => :ventricle_sensed
      :paced => if tissue.stimulate(@leads.ventricle) {
        :ventricle_paced
      } else {
        :ventricle_pulse_lost
      }
    }

    marks.push(Mark { at_ms, note })
  }
}

fn Heart.check(self, spots: [Spot]) {
  claim succeeds == @has_all(spots)

  for spot in spots {
    if not @tissue.has(spot) { fail OffGrid { spot } }
  }
}
