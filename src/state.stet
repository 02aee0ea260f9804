// The life of one cell, as plainly as it can be put. Only claims use it: they say that the
// bit-sliced code does this to every cell.
import ./cell { Cell, Phase, Spot }

// All that's kept for one spot. The default is a spot where nothing was ever drawn.
pub spec data State {
  is_drawn: Bool = false,
  is_blocked: Bool = false,
  delay_ms: Int = 0,
  rest_ms: Int = 0,
  // The countdown, in milliseconds.
  left: Int = 0,
  is_firing: Bool = false,
  has_just_fired: Bool = false,
}

// A cell that fires always has a countdown to run, and a rest to follow it.
pub spec fn State.is_sound(self) -> Bool {
  @left >= 0
    and (if @is_drawn { @delay_ms >= 1 and @rest_ms >= 1 })
    and (if @is_firing { @left >= 1 and @rest_ms >= 1 })
    and (if @has_just_fired { @is_firing })
}

pub spec fn State.conducts(self) -> Bool { @is_drawn and not @is_blocked }
pub spec fn State.can_fire(self) -> Bool { @conducts() and @left == 0 }
pub spec fn State.is_resting(self) -> Bool { @left > 0 and not @is_firing }

// Says whether it passes its pulse on in the next millisecond.
pub spec fn State.passes(self) -> Bool { @conducts() and @is_firing and @left == 1 }

// The cell a millisecond later, if nothing stimulates it.
pub spec fn State.aged(self) -> State {
  if @is_firing and @left == 1 {
    State { ..self, left: @rest_ms, is_firing: false, has_just_fired: false }
  } else {
    State { ..self, left: max(@left - 1, 0), has_just_fired: false }
  }
}

pub spec fn State.stimulated_if(self, is_stimulated: Bool) -> State {
  if is_stimulated and @can_fire() {
    State { ..self, left: @delay_ms, is_firing: true, has_just_fired: true }
  } else {
    self
  }
}

// Says whether `later` is where this cell must be after `ms`, whatever was done to it meanwhile: a
// countdown that hasn't ended has only run down.
pub spec fn State.runs_down_to(self, later: State, ms: Int) -> Bool {
  if @left > ms { later.left == @left - ms and later.is_firing == @is_firing }
}

// Says whether a cell that was firing has gone on to its full rest, if that's due after `ms`.
pub spec fn State.rests_next(self, later: State, ms: Int) -> Bool {
  later.rest_ms == @rest_ms
    and if @is_firing and @left <= ms < @left + @rest_ms {
      later.is_resting() and later.left == @left + @rest_ms - ms
    }
}

// The spot once a cell is drawn there, or erased if `drawn` is none.
pub spec fn State.redrawn(self, drawn: Cell?) -> State {
  cell = drawn else return State { ..self, is_drawn: false }
  State { ..self, is_drawn: true, delay_ms: cell.delay_ms, rest_ms: cell.rest_ms }
}

// Says whether this is the phase that a caller should be told.
pub spec fn State.is_shown_by(self, phase: Phase?) -> Bool {
  match phase {
    none => not @is_drawn
    some(:ready) => @is_drawn and @left == 0
    some(:firing(left)) => @is_drawn and @is_firing and left == @left
    some(:resting(left)) => @is_drawn and @is_resting() and left == @left
  }
}

pub spec fn are_neighbors(a: Spot, b: Spot) -> Bool { (a.x - b.x).abs() + (a.y - b.y).abs() == 1 }
