// Just what a pacer does in each millisecond of a run, as `play` claims, and the terms that the
// rules in proved.stet are written in. A change to a term changes what's proved.
part of proved

// One millisecond of a run. The settings are sent in every one, which is the same as sending them
// only when they change, as `Pacer.set` claims.
pub data Input { settings: Settings, heard: Heard }

// A time is an index into a run, and the pacer was switched on at -1.
spec fn atrium_beat(run: [Response], time: Int) -> Bool {
  time == -1 or (0 <= time < run.size and run[time].atrium is some(:sensed | :paced))
}

spec fn atrium_beat_or_echo(run: [Response], time: Int) -> Bool {
  time == -1 or (0 <= time < run.size and run[time].atrium is not none)
}

spec fn ventricle_beat(run: [Response], time: Int) -> Bool {
  time == -1 or (0 <= time < run.size and run[time].ventricle is not none)
}

// The atrium beat at `time`, and the ventricle hasn't from then until just before `now`.
spec fn is_unanswered(run: [Response], time: Int, now: Int) -> Bool {
  atrium_beat(run, time) and every then in time..now { not ventricle_beat(run, then) }
}

// One beat at this rate, rounded up to a whole millisecond.
spec fn beat_ms(rate: Int) -> Int {
  if rate > 0 { (60_000 + rate - 1) / rate } else { 0 }
}

// One beat at the base rate plus the effort, unless that's shorter than one at the maximum rate, or
// the AV delay and the echo time don't fit in it.
spec fn working_beat(settings: Settings) -> Int {
  opaque

  ms = max(beat_ms(settings.base_rate + settings.effort), beat_ms(settings.max_rate))
  sum_ms = settings.av_delay_ms + settings.echo_ms
  if sum_ms < ms { ms } else { sum_ms + 1 }
}

spec fn atrium_has_waited(run: [Response], now: Int, ms: Int) -> Bool {
  every time in -1..now {
    if atrium_beat_or_echo(run, time) { now - time >= ms }
  }
}

spec fn ventricle_has_waited(run: [Response], now: Int, ms: Int) -> Bool {
  every time in -1..now {
    if ventricle_beat(run, time) { now - time >= ms }
  }
}

spec fn atrium_is_due(run: [Response], now: Int, settings: Settings) -> Bool {
  working_ms = working_beat(settings)
  match settings.mode {
    :vvi => false
    :aai => atrium_has_waited(run, now, working_ms)
    // The three waits have run out, and the ventricle has answered the atrium's last beat.
    :ddd | :ddi => ventricle_has_waited(run, now, working_ms - settings.av_delay_ms)
      and atrium_has_waited(run, now, beat_ms(settings.max_rate))
      and every time in -1..now {
        (if atrium_beat(run, time) { now - time >= working_ms })
          and not is_unanswered(run, time, now)
      }
  }
}

spec fn ventricle_is_due(run: [Response], now: Int, settings: Settings) -> Bool {
  require 0 <= now <= run.size

  working_ms = working_beat(settings)
  match settings.mode {
    :aai => false
    :vvi => ventricle_has_waited(run, now, working_ms)
    :ddi => may_follow(run, now, settings) and ventricle_has_waited(run, now, working_ms)
    :ddd => may_follow(run, now, settings)
      and if beats_in_race(run[..now]) is some(beats) {
        ventricle_has_waited(run, now, min(beat_ms(settings.max_rate) + 100 * beats, working_ms))
      }
  }
}

// The atrium has gone unanswered for the AV delay, and the maximum rate allows a pulse.
spec fn may_follow(run: [Response], now: Int, settings: Settings) -> Bool {
  (any time in 0..now {
    is_unanswered(run, time, now) and now - time >= settings.av_delay_ms
  }) and ventricle_has_waited(run, now, beat_ms(settings.max_rate))
}

// If a run ends in a race, this counts the ventricle's beats after the millisecond when it began.
spec fn beats_in_race(run: [Response]) -> Int? {
  last = try run.last()
  match last.turn {
    some(:race) => 0
    some(:calm) => none
    none => (try beats_in_race(run[..run.size - 1])) + if last.ventricle is none { 0 } else { 1 }
  }
}

// Says whether a beat in the atrium right after this run would be quick.
spec fn is_quick(run: [Response], inputs: [Input]) -> Bool {
  inputs.get(run.size) is some(input)
    and input.settings.racing_rate is some(rate)
    and not atrium_has_waited(run, run.size, beat_ms(rate))
}

// Counts the atrium's last beats that were all quick, or all not, back to any silence that ended a
// race.
spec fn in_a_row(run: [Response], inputs: [Input], quick: Bool) -> Int {
  last = run.last() else return 0
  before = run[..run.size - 1]
  if last.atrium is none and last.turn == :calm { return 0 }
  if last.atrium is none { return in_a_row(before, inputs, quick) }
  if is_quick(before, inputs) == quick { in_a_row(before, inputs, quick) + 1 } else { 0 }
}

// What a beat in the atrium does right after this run, if it's the fourth of its kind in a row.
spec fn right_turn(run: [Response], inputs: [Input]) -> Turn? {
  quick = is_quick(run, inputs)
  if in_a_row(run, inputs, quick) + 1 != 4 { return none }
  if quick and beats_in_race(run) is none { return :race }
  if not quick and beats_in_race(run) is not none { :calm } else { none }
}

spec fn is_echo_time(run: [Response], now: Int, settings: Settings) -> Bool {
  any time in -1..now { ventricle_beat(run, time) and now - time <= settings.echo_ms }
}

// Every beat that's heard is reported. A pulse is sent just when it's due and no beat calls it off.
spec fn right_response(run: [Response], now: Int, inputs: [Input]) -> Response {
  require 0 <= now < min(run.size, inputs.size)

  input = inputs[now]
  is_called_off = input.heard.ventricle and input.settings.mode != :aai
  Response {
    atrium: if input.heard.atrium {
      if is_echo_time(run, now, input.settings) { :echo } else { :sensed }
    } else if atrium_is_due(run, now, input.settings) and not is_called_off {
      :paced
    } else {
      none
    },
    ventricle: if input.heard.ventricle {
      :sensed
    } else if ventricle_is_due(run, now, input.settings) {
      :paced
    } else {
      none
    },
    turn: if atrium_beat_or_echo(run, now) {
      right_turn(run[..now], inputs)
    } else if beats_in_race(run[..now]) is not none
        and atrium_has_waited(run, now, 4 * beat_ms(input.settings.base_rate)) {
      :calm
    } else {
      none
    },
  }
}

// No pulse comes before it's due or after, by the mode and settings in force, and each race begins
// and ends in just the right millisecond.
pub fn play(first: Settings, inputs: [Input]) -> List<Response> {
  claim succeeds
    == (Pacer.new(first) succeeds and every input in inputs { Pacer.new(input.settings) succeeds })
  claim if succeeds {
    result.size == inputs.size
      and every now in 0..inputs.size { result[now] == right_response(result, now, inputs) }
  }

  var pacer = Pacer.new(first), run = List<Response>()
  for now, input in inputs {
    invariant run.size == now and are_ages_of(ages_of(pacer), run, now)
    invariant is_rhythm_of(rhythm_of(pacer), run, inputs)
    invariant every time in 0..now { run[time] == right_response(run, time, inputs) }

    pacer.set(input.settings)
    prove pacer.working_ms == working_beat(input.settings)
    prove pacer.fastest_ms == beat_ms(input.settings.max_rate)
    prove (pacer.atrium_wait == 1) == atrium_is_due(run, now, input.settings)
    prove (pacer.ventricle_wait == 1) == ventricle_is_due(run, now, input.settings)
    spec before = run
    run.push(pacer.tick(input.heard))
    prove run[now] == right_response(run, now, inputs)
    prove every time in 0..now {
      right_response(run, time, inputs) == right_response(before, time, inputs)
    }
  }

  run
}

// ---- What `play` knows each time round its loop. No rule is written in these terms.

// Says whether these are the ages of a run's beats, just before `now`.
spec fn are_ages_of(ages: Ages, run: [Response], now: Int) -> Bool {
  last = now - 1
  ventricle_beat(run, last - ages.ventricle)
    and atrium_beat(run, last - ages.atrium)
    and atrium_beat_or_echo(run, last - ages.atrium_or_echo)
    and (if ages.unanswered is some(age) { atrium_beat(run, last - age) })
    and every time in -1..now {
      (if ventricle_beat(run, time) { last - time >= ages.ventricle })
        and (if atrium_beat(run, time) { last - time >= ages.atrium })
        and (if atrium_beat_or_echo(run, time) { last - time >= ages.atrium_or_echo })
        and (if atrium_beat(run, time) and last - time < ages.ventricle {
          ages.unanswered is some(age) and last - time <= age
        })
    }
}

// Says whether this is the rhythm of a run's beats.
spec fn is_rhythm_of(rhythm: Rhythm, run: [Response], inputs: [Input]) -> Bool {
  rhythm.streak == in_a_row(run, inputs, not rhythm.is_racing) and match beats_in_race(run) {
    some(beats) => rhythm.is_racing and rhythm.eased_ms == 100 * beats
    none => not rhythm.is_racing
  }
}
