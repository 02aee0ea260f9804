// The pacer's rules, for anything that its leads may hear and however often its settings change.
// Most follow from `play` in src/play.stet, which says just when each pulse comes. This file is
// only here for its proofs, so users can't import it.
part src/play, src/proofs/proved

import ./src/pacer { Ages, Heard, Pacer, Response, Rhythm, Settings, Turn, ages_of, rhythm_of }

// ---- Rules about a whole run, which speak only of what goes in and comes out

// A pulse never follows a beat on the same lead, sensed or paced, faster than the maximum rate.
pub fn keeps_to_max_rate(first: Settings, inputs: [Input]) -> List<Response> {
  claim if succeeds {
    result.size == inputs.size and every now in 0..result.size {
      every before in -1..now {
        if (result[now].atrium == :paced and atrium_beat_or_echo(result, before))
            or (result[now].ventricle == :paced and ventricle_beat(result, before)) {
          now - before >= beat_ms(inputs[now].settings.max_rate)
        }
      }
    }
  }

  play(first, inputs)
}

// The pacer never drives the atrium faster than the working beat.
pub fn keeps_atrium_to_working_beat(first: Settings, inputs: [Input]) -> List<Response> {
  claim if succeeds {
    result.size == inputs.size and every now in 0..result.size {
      every before in -1..now {
        if result[now].atrium == :paced and atrium_beat(result, before) {
          now - before >= working_beat(inputs[now].settings)
        }
      }
    }
  }

  play(first, inputs)
}

// In DDI and VVI, the pacer never drives the ventricle faster than the working beat either.
pub fn keeps_ventricle_to_working_beat(first: Settings, inputs: [Input]) -> List<Response> {
  claim if succeeds {
    result.size == inputs.size and every now in 0..result.size {
      every before in -1..now {
        if inputs[now].settings.mode is :ddi | :vvi
            and result[now].ventricle == :paced
            and ventricle_beat(result, before) {
          now - before >= working_beat(inputs[now].settings)
        }
      }
    }
  }

  play(first, inputs)
}

// Except in AAI, the atrium gets at most one pulse a heartbeat. Once it has been sensed or paced,
// it isn't paced again until the ventricle has beaten.
pub fn paces_atrium_once(first: Settings, inputs: [Input]) -> List<Response> {
  claim if succeeds {
    result.size == inputs.size and every now in 0..result.size {
      every before in 0..now {
        if result[now].atrium == :paced
            and atrium_beat(result, before)
            and inputs[now].settings.mode != :aai {
          any then in before..now { ventricle_beat(result, then) }
        }
      }
    }
  }

  play(first, inputs)
}

// If both leads are paced in one heartbeat, with no change of settings in between, the two pulses
// are exactly the AV delay apart.
pub fn keeps_chambers_in_step(first: Settings, inputs: [Input]) -> List<Response> {
  claim if succeeds {
    result.size == inputs.size and every now in 0..result.size {
      every before in 0..now + 1 {
        if are_paced_together(result, inputs, before, now) {
          now - before == inputs[now].settings.av_delay_ms
        }
      }
    }
  }

  run = play(first, inputs)
  prove every now in 0..run.size {
    every before in 0..now + 1 {
      if are_paced_together(run, inputs, before, now) {
        now - before == inputs[now].settings.av_delay_ms
      }
    }
  } by {
    follows_on_time(run, inputs, before, now)
  }

  run
}

// The atrium was paced at `before`, the ventricle's next beat is a pulse at `now`, and the settings
// stayed the same.
spec fn are_paced_together(run: [Response], inputs: [Input], before: Int, now: Int) -> Bool {
  require 0 <= before <= now < min(run.size, inputs.size)

  run[before].atrium == :paced
    and run[now].ventricle == :paced
    and is_unanswered(run, before, now)
    and every time in before..now { inputs[time].settings == inputs[now].settings }
}

// No millisecond ends with a race on, unless the atrium has beaten within four beats at the base
// rate that's in force.
pub fn leaves_no_silent_race(first: Settings, inputs: [Input]) -> List<Response> {
  claim if succeeds {
    result.size == inputs.size and every now in 0..result.size {
      if beats_in_race(result[..now + 1]) is not none {
        any then in -1..now + 1 {
          atrium_beat_or_echo(result, then)
            and now - then < 4 * beat_ms(inputs[now].settings.base_rate)
        }
      }
    }
  }

  play(first, inputs)
}

// From any state, and so after any changes, the ventricle never waits too long while the settings
// stay the same, except in AAI.
pub fn leaves_no_pause(edit pacer: Pacer, heard: [Heard]) -> List<Response> {
  spec settings = old pacer.settings
  spec longest_ms = settings.av_delay_ms
    + max(working_beat(settings), settings.echo_ms + beat_ms(settings.max_rate))

  claim result.size == heard.size and every now in 0..result.size {
    settings.mode == :aai
      or any then in -1..now + 1 { ventricle_beat(result, then) and now - then < longest_ms }
  }

  var run = List<Response>()
  spec var last = -1
  for now, input in heard {
    invariant run.size == now and pacer.settings == settings
    invariant -1 <= last < now and ventricle_beat(run, last)
    invariant now - 1 - ages_of(pacer).ventricle <= last
    invariant if pacer.ventricle_wait is some(wait) { now - 1 + wait <= last + longest_ms }

    run.push(pacer.tick(input))
    spec last = if run[now].ventricle is not none { now } else { last }
  }

  run
}

// ---- Rules about settings, which also speak of a pacer's countdowns and its working beat

// Of two changes in one millisecond, only the last counts, so an Input needs no more than one.
pub fn takes_last_change(pacer: Pacer, earlier: Settings, last: Settings) -> Bool {
  claim if succeeds { result }

  var once = copy pacer, twice = copy pacer
  once.set(last)
  twice.set(earlier)
  twice.set(last)
  once == twice
}

// The pedals can give any effort in the range at any time, and a higher one never makes a countdown
// longer.
pub fn takes_any_effort(edit pacer: Pacer, effort: Int) {
  claim succeeds == (0 <= effort <= 100)
  claim if effort >= old pacer.settings.effort {
    is_no_longer(pacer.atrium_wait, old pacer.atrium_wait)
      and is_no_longer(pacer.ventricle_wait, old pacer.ventricle_wait)
  }

  proof is_no_slower(
    pacer.settings.base_rate + pacer.settings.effort,
    pacer.settings.base_rate + effort,
  )
  prove pacer.working_ms == working_beat(pacer.settings)
  pacer.set(Settings { ..pacer.settings, effort })
  prove pacer.working_ms == working_beat(pacer.settings)
  prove if effort >= old pacer.settings.effort { pacer.working_ms <= old pacer.working_ms }
}

spec fn is_no_longer(after: Int?, before: Int?) -> Bool {
  wait = before else return after is none
  after is some(left) and left <= wait
}

// With no effort, every rule above goes by one beat at the base rate.
pub fn rests_at_base_rate(settings: Settings) -> Pacer {
  claim if succeeds {
    result.working_ms == working_beat(settings)
      and if settings.effort == 0 { working_beat(settings) == beat_ms(settings.base_rate) }
  }

  Pacer.new(settings)
}
