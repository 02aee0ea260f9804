// The pacer's rules over a whole run, for anything that its leads may hear and however often its
// settings change. They speak only of what goes in and comes out, and never of its countdowns. This
// file is only here for its proofs, so users can't import it.
import ./src/pacer { Ages, Heard, Pacer, Response, Rhythm, Settings, Turn, ages_of, rhythm_of }

// One millisecond of a run. The settings are sent in every one, which is the same as sending them
// only when they change, as `Pacer.set` claims.
pub data Input { settings: Settings, heard: Heard }

// A time is an index into a run, and the pacer was switched on at -1.
spec fn atrium_beat(run: [Response], time: Int) -> Bool {
  time == -1 or (0 <= time < run.size and run[time].atrium is some(:sensed | :paced))
}

spec fn atrium_beat_or_echo(run: [Response], time: Int) -> Bool {
  time == -1 or (0 <= time < run.size and run[time].atrium is not none)
}

spec fn ventricle_beat(run: [Response], time: Int) -> Bool {
  time == -1 or (0 <= time < run.size and run[time].ventricle is not none)
}

// The atrium beat at `time`, and the ventricle hasn't from then until just before `now`.
spec fn is_unanswered(run: [Response], time: Int, now: Int) -> Bool {
  atrium_beat(run, time) and every then in time..now { not ventricle_beat(run, then) }
}

// One beat at this rate, rounded up to a whole millisecond.
spec fn beat_ms(rate: Int) -> Int {
  if rate > 0 { (60_000 + rate - 1) / rate } else { 0 }
}

// One beat at the base rate plus the effort, unless that's shorter than one at the maximum rate, or
// the AV delay and the echo time don't fit in it.
spec fn working_beat(settings: Settings) -> Int {
  opaque

  ms = max(beat_ms(settings.base_rate + settings.effort), beat_ms(settings.max_rate))
  sum_ms = settings.av_delay_ms + settings.echo_ms
  if sum_ms < ms { ms } else { sum_ms + 1 }
}

spec fn atrium_has_waited(run: [Response], now: Int, ms: Int) -> Bool {
  every time in -1..now {
    if atrium_beat_or_echo(run, time) { now - time >= ms }
  }
}

spec fn ventricle_has_waited(run: [Response], now: Int, ms: Int) -> Bool {
  every time in -1..now {
    if ventricle_beat(run, time) { now - time >= ms }
  }
}

spec fn atrium_is_due(run: [Response], now: Int, settings: Settings) -> Bool {
  working_ms = working_beat(settings)
  match settings.mode {
    :vvi => false
    :aai => atrium_has_waited(run, now, working_ms)
      and atrium_has_waited(run, now, beat_ms(settings.max_rate))
    // The three waits have run out, and the ventricle has answered the atrium's last beat.
    :ddd | :ddi => ventricle_has_waited(run, now, working_ms - settings.av_delay_ms)
      and atrium_has_waited(run, now, beat_ms(settings.max_rate))
      and every time in -1..now {
        (if atrium_beat(run, time) { now - time >= working_ms })
          and not is_unanswered(run, time, now)
      }
  }
}

spec fn ventricle_is_due(run: [Response], now: Int, settings: Settings) -> Bool {
  require 0 <= now <= run.size

  working_ms = working_beat(settings)
  match settings.mode {
    :aai => false
    :vvi => ventricle_has_waited(run, now, working_ms)
      and ventricle_has_waited(run, now, beat_ms(settings.max_rate))
    :ddi => may_follow(run, now, settings) and ventricle_has_waited(run, now, working_ms)
    :ddd => may_follow(run, now, settings)
      and if beats_in_race(run[..now]) is some(beats) {
        ventricle_has_waited(run, now, min(beat_ms(settings.max_rate) + 100 * beats, working_ms))
      }
  }
}

// The atrium has gone unanswered for the AV delay, and the maximum rate allows a pulse.
spec fn may_follow(run: [Response], now: Int, settings: Settings) -> Bool {
  (any time in 0..now {
    is_unanswered(run, time, now) and now - time >= settings.av_delay_ms
  }) and ventricle_has_waited(run, now, beat_ms(settings.max_rate))
}

// If a run ends in a race, this counts the ventricle's beats after the millisecond when it began.
spec fn beats_in_race(run: [Response]) -> Int? {
  last = try run.last()
  match last.turn {
    some(:race) => 0
    some(:calm) => none
    none => (try beats_in_race(run[..run.size - 1])) + if last.ventricle is none { 0 } else { 1 }
  }
}

// Says whether a beat in the atrium right after this run would be quick.
spec fn is_quick(run: [Response], inputs: [Input]) -> Bool {
  inputs.get(run.size) is some(input)
    and input.settings.racing_rate is some(rate)
    and not atrium_has_waited(run, run.size, beat_ms(rate))
}

// Counts the atrium's last beats that were all quick, or all not, back to any silence that ended a
// race.
spec fn in_a_row(run: [Response], inputs: [Input], quick: Bool) -> Int {
  last = run.last() else return 0
  before = run[..run.size - 1]
  if last.atrium is none and last.turn == :calm { return 0 }
  if last.atrium is none { return in_a_row(before, inputs, quick) }
  if is_quick(before, inputs) == quick { in_a_row(before, inputs, quick) + 1 } else { 0 }
}

// What a beat in the atrium does right after this run, if it's the fourth of its kind in a row.
spec fn right_turn(run: [Response], inputs: [Input]) -> Turn? {
  quick = is_quick(run, inputs)
  if in_a_row(run, inputs, quick) + 1 != 4 { return none }
  if quick and beats_in_race(run) is none { return :race }
  if not quick and beats_in_race(run) is not none { :calm } else { none }
}

spec fn is_echo_time(run: [Response], now: Int, settings: Settings) -> Bool {
  any time in -1..now { ventricle_beat(run, time) and now - time <= settings.echo_ms }
}

// Every beat that's heard is reported. A pulse is sent just when it's due and no beat calls it off.
spec fn right_response(run: [Response], now: Int, inputs: [Input]) -> Response {
  require 0 <= now < min(run.size, inputs.size)

  input = inputs[now]
  is_called_off = input.heard.ventricle and input.settings.mode != :aai
  Response {
    atrium: if input.heard.atrium {
      if is_echo_time(run, now, input.settings) { :echo } else { :sensed }
    } else if atrium_is_due(run, now, input.settings) and not is_called_off {
      :paced
    } else {
      none
    },
    ventricle: if input.heard.ventricle {
      :sensed
    } else if ventricle_is_due(run, now, input.settings) {
      :paced
    } else {
      none
    },
    turn: if atrium_beat_or_echo(run, now) {
      right_turn(run[..now], inputs)
    } else if beats_in_race(run[..now]) is not none
        and atrium_has_waited(run, now, 4 * beat_ms(input.settings.base_rate)) {
      :calm
    } else {
      none
    },
  }
}

// No pulse comes before it's due or after, by the mode and settings in force, and each race begins
// and ends in just the right millisecond.
pub fn play(first: Settings, inputs: [Input]) -> List<Response> {
  claim succeeds
    == (Pacer.new(first) succeeds and every input in inputs { Pacer.new(input.settings) succeeds })
  claim if succeeds {
    result.size == inputs.size
      and every now in 0..inputs.size { result[now] == right_response(result, now, inputs) }
  }

  var pacer = Pacer.new(first), run = List<Response>()
  for now, input in inputs {
    invariant run.size == now and are_ages_of(ages_of(pacer), run, now)
    invariant is_rhythm_of(rhythm_of(pacer), run, inputs)
    invariant every time in 0..now { run[time] == right_response(run, time, inputs) }

    pacer.set(input.settings)
    prove pacer.working_ms == working_beat(input.settings)
    prove pacer.fastest_ms == beat_ms(input.settings.max_rate)
    prove (pacer.atrium_wait == 1) == atrium_is_due(run, now, input.settings)
    prove (pacer.ventricle_wait == 1) == ventricle_is_due(run, now, input.settings)
    spec before = run
    run.push(pacer.tick(input.heard))
    prove run[now] == right_response(run, now, inputs)
    prove every time in 0..now {
      right_response(run, time, inputs) == right_response(before, time, inputs)
    }
  }

  run
}

// A pulse never follows a beat on the same lead, sensed or paced, faster than the maximum rate.
pub fn keeps_to_max_rate(first: Settings, inputs: [Input]) -> List<Response> {
  claim if succeeds {
    result.size == inputs.size and every now in 0..result.size {
      every before in -1..now {
        if (result[now].atrium == :paced and atrium_beat_or_echo(result, before))
            or (result[now].ventricle == :paced and ventricle_beat(result, before)) {
          now - before >= beat_ms(inputs[now].settings.max_rate)
        }
      }
    }
  }

  play(first, inputs)
}

// The pacer never drives the atrium faster than the working beat.
pub fn keeps_to_working_beat(first: Settings, inputs: [Input]) -> List<Response> {
  claim if succeeds {
    result.size == inputs.size and every now in 0..result.size {
      every before in -1..now {
        if result[now].atrium == :paced and atrium_beat(result, before) {
          now - before >= working_beat(inputs[now].settings)
        }
      }
    }
  }

  play(first, inputs)
}

// In DDI and VVI, the pacer never drives the ventricle faster than the working beat either.
pub fn keeps_ventricle_to_working_beat(first: Settings, inputs: [Input]) -> List<Response> {
  claim if succeeds {
    result.size == inputs.size and every now in 0..result.size {
      every before in -1..now {
        if inputs[now].settings.mode is :ddi | :vvi
            and result[now].ventricle == :paced
            and ventricle_beat(result, before) {
          now - before >= working_beat(inputs[now].settings)
        }
      }
    }
  }

  play(first, inputs)
}

// Except in AAI, the atrium gets at most one pulse a heartbeat. Once it has been sensed or paced,
// it isn't paced again until the ventricle has beaten.
pub fn paces_atrium_once(first: Settings, inputs: [Input]) -> List<Response> {
  claim if succeeds {
    result.size == inputs.size and every now in 0..result.size {
      every before in 0..now {
        if result[now].atrium == :paced
            and atrium_beat(result, before)
            and inputs[now].settings.mode != :aai {
          any then in before..now { ventricle_beat(result, then) }
        }
      }
    }
  }

  play(first, inputs)
}

// If both leads are paced in one heartbeat, with no change of settings in between, the two pulses
// are exactly the AV delay apart.
pub fn keeps_chambers_in_step(first: Settings, inputs: [Input]) -> List<Response> {
  claim if succeeds {
    result.size == inputs.size and every now in 0..result.size {
      every before in 0..now + 1 {
        if are_paced_together(result, inputs, before, now) {
          now - before == inputs[now].settings.av_delay_ms
        }
      }
    }
  }

  run = play(first, inputs)
  prove every now in 0..run.size {
    every before in 0..now + 1 {
      if are_paced_together(run, inputs, before, now) {
        now - before == inputs[now].settings.av_delay_ms
      }
    }
  } by {
    follows_on_time(run, inputs, before, now)
  }

  run
}

proof fn follows_on_time(run: [Response], inputs: [Input], before: Int, now: Int) {
  require 0 <= before <= now < run.size and run.size == inputs.size
  require every time in 0..run.size { run[time] == right_response(run, time, inputs) }
  require inputs[now].settings.av_delay_ms >= 1 and are_paced_together(run, inputs, before, now)
  claim now - before == inputs[now].settings.av_delay_ms

  // No hold is longer than the working beat, and that has passed once the AV delay has.
  spec settings = inputs[now].settings
  prove ventricle_has_waited(run, before + settings.av_delay_ms, working_beat(settings))
}

// The atrium was paced at `before`, the ventricle's next beat is a pulse at `now`, and the settings
// stayed the same.
spec fn are_paced_together(run: [Response], inputs: [Input], before: Int, now: Int) -> Bool {
  require 0 <= before <= now < min(run.size, inputs.size)

  run[before].atrium == :paced
    and run[now].ventricle == :paced
    and is_unanswered(run, before, now)
    and every time in before..now { inputs[time].settings == inputs[now].settings }
}

// No millisecond ends with a race on, unless the atrium has beaten within four beats at the base
// rate that's in force.
pub fn leaves_no_silent_race(first: Settings, inputs: [Input]) -> List<Response> {
  claim if succeeds {
    result.size == inputs.size and every now in 0..result.size {
      if beats_in_race(result[..now + 1]) is not none {
        any then in -1..now + 1 {
          atrium_beat_or_echo(result, then)
            and now - then < 4 * beat_ms(inputs[now].settings.base_rate)
        }
      }
    }
  }

  play(first, inputs)
}

// From any state, and so after any changes, the ventricle never waits too long while the settings
// stay the same, except in AAI.
pub fn leaves_no_pause(edit pacer: Pacer, heard: [Heard]) -> List<Response> {
  spec settings = old pacer.settings
  spec longest_ms = settings.av_delay_ms
    + max(working_beat(settings), settings.echo_ms + beat_ms(settings.max_rate))

  claim result.size == heard.size and every now in 0..result.size {
    settings.mode == :aai
      or any then in -1..now + 1 { ventricle_beat(result, then) and now - then < longest_ms }
  }

  var run = List<Response>()
  spec var last = -1
  for now, input in heard {
    invariant run.size == now and pacer.settings == settings
    invariant -1 <= last < now and ventricle_beat(run, last)
    invariant now - 1 - ages_of(pacer).ventricle <= last
    invariant if pacer.ventricle_wait is some(wait) { now - 1 + wait <= last + longest_ms }

    run.push(pacer.tick(input))
    spec last = if run[now].ventricle is not none { now } else { last }
  }

  run
}

// Of two changes in one millisecond, only the last counts, so an Input needs no more than one.
pub fn takes_last_change(pacer: Pacer, earlier: Settings, last: Settings) -> Bool {
  claim if succeeds { result }

  var once = copy pacer, twice = copy pacer
  once.set(last)
  twice.set(earlier)
  twice.set(last)
  once == twice
}

// The pedals can give any effort in the range at any time, and a higher one never makes a countdown
// longer.
pub fn takes_any_effort(edit pacer: Pacer, effort: Int) {
  claim succeeds == (0 <= effort <= 100)
  claim if effort >= old pacer.settings.effort {
    is_no_longer(pacer.atrium_wait, old pacer.atrium_wait)
      and is_no_longer(pacer.ventricle_wait, old pacer.ventricle_wait)
  }

  proof is_no_slower(
    pacer.settings.base_rate + pacer.settings.effort,
    pacer.settings.base_rate + effort,
  )
  prove pacer.working_ms == working_beat(pacer.settings)
  pacer.set(Settings { ..pacer.settings, effort })
  prove pacer.working_ms == working_beat(pacer.settings)
  prove if effort >= old pacer.settings.effort { pacer.working_ms <= old pacer.working_ms }
}

proof fn is_no_slower(low: Int, high: Int) {
  claim if 0 < low <= high { beat_ms(high) <= beat_ms(low) }
}

spec fn is_no_longer(after: Int?, before: Int?) -> Bool {
  wait = before else return after is none
  after is some(left) and left <= wait
}

// With no effort, every rule above goes by one beat at the base rate.
pub fn rests_at_base_rate(settings: Settings) -> Pacer {
  claim if succeeds {
    result.working_ms == working_beat(settings)
      and if settings.effort == 0 { working_beat(settings) == beat_ms(settings.base_rate) }
  }

  Pacer.new(settings)
}

// Says whether these are the ages of a run's beats, just before `now`.
spec fn are_ages_of(ages: Ages, run: [Response], now: Int) -> Bool {
  last = now - 1
  ventricle_beat(run, last - ages.ventricle)
    and atrium_beat(run, last - ages.atrium)
    and atrium_beat_or_echo(run, last - ages.atrium_or_echo)
    and (if ages.unanswered is some(age) { atrium_beat(run, last - age) })
    and every time in -1..now {
      (if ventricle_beat(run, time) { last - time >= ages.ventricle })
        and (if atrium_beat(run, time) { last - time >= ages.atrium })
        and (if atrium_beat_or_echo(run, time) { last - time >= ages.atrium_or_echo })
        and (if atrium_beat(run, time) and last - time < ages.ventricle {
          ages.unanswered is some(age) and last - time <= age
        })
    }
}

// Says whether this is the rhythm of a run's beats.
spec fn is_rhythm_of(rhythm: Rhythm, run: [Response], inputs: [Input]) -> Bool {
  rhythm.streak == in_a_row(run, inputs, not rhythm.is_racing) and match beats_in_race(run) {
    some(beats) => rhythm.is_racing and rhythm.eased_ms == 100 * beats
    none => not rhythm.is_racing
  }
}
