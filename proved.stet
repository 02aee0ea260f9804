// The pacer's rules over a whole run, for any settings and anything that its leads may hear. They
// speak only of what goes in and comes out, and never of its countdowns. This file is only here for
// its proofs, so users can't import it.
import ./src/pacer { Heard, Pacer, Response, Settings }

// A time is an index into a run, and the pacer was switched on at -1.
spec fn atrium_beat(run: [Response], time: Int) -> Bool {
  time == -1 or (0 <= time < run.size and run[time].atrium is not none)
}

spec fn ventricle_beat(run: [Response], time: Int) -> Bool {
  time == -1 or (0 <= time < run.size and run[time].ventricle is not none)
}

// One beat at this rate, rounded up to a whole millisecond.
spec fn beat_ms(rate: Int) -> Int {
  if rate > 0 { (60_000 + rate - 1) / rate } else { 0 }
}

// Every beat that's heard is reported as one, and is never paced on top of.
pub fn reports_what_it_hears(settings: Settings, heard: [Heard]) -> List<Response> {
  claim if succeeds {
    result.size == heard.size and every now in 0..heard.size {
      (result[now].atrium is some(:sensed | :echo)) == heard[now].atrium
        and (result[now].ventricle is some(:sensed | :echo)) == heard[now].ventricle
    }
  }

  var pacer = Pacer.new(settings), run = List<Response>()
  for input in heard { run.push(pacer.tick(input)) }
  run
}

// A pulse never follows a beat on the same lead, sensed or paced, faster than the maximum rate.
pub fn keeps_to_max_rate(settings: Settings, heard: [Heard]) -> List<Response> {
  claim if succeeds {
    every now in 0..result.size {
      every before in -1..now {
        (if result[now].atrium == :paced and atrium_beat(result, before) {
          now - before >= beat_ms(settings.max_rate)
        })
          and (if result[now].ventricle == :paced and ventricle_beat(result, before) {
            now - before >= beat_ms(settings.max_rate)
          })
      }
    }
  }

  var pacer = Pacer.new(settings), run = List<Response>()
  for now, input in heard {
    invariant run.size == now and pacer.settings == settings
    invariant every before in -1..now {
      if atrium_beat(run, before) { now - 1 + pacer.atrium_hold - before >= pacer.fastest_ms }
    }

    invariant every before in -1..now {
      if ventricle_beat(run, before) { now - 1 + pacer.ventricle_hold - before >= pacer.fastest_ms }
    }

    run.push(pacer.tick(input))
  }

  run
}

// The ventricle never goes longer than one beat at the base rate without a beat or a pulse.
pub fn leaves_no_pause(settings: Settings, heard: [Heard]) -> List<Response> {
  claim if succeeds {
    every now in 0..result.size {
      any then in -1..now + 1 {
        ventricle_beat(result, then) and now - then < beat_ms(settings.base_rate)
      }
    }
  }

  var pacer = Pacer.new(settings), run = List<Response>()
  spec var last = -1
  for now, input in heard {
    invariant run.size == now and pacer.settings == settings
    invariant -1 <= last < now and ventricle_beat(run, last)
    invariant now - 1 + pacer.ventricle_wait <= last + pacer.slowest_ms

    run.push(pacer.tick(input))
    spec last = if run[now].ventricle is not none { now } else { last }
  }

  run
}

// The atrium is paced only after a full wait since the ventricle's last beat, and only if nothing
// but an echo was heard in it.
pub fn waits_for_atrium(settings: Settings, heard: [Heard]) -> List<Response> {
  claim if succeeds {
    every now in 0..result.size {
      if result[now].atrium == :paced {
        any start in -1..now {
          ventricle_beat(result, start)
            and now - start >= beat_ms(settings.base_rate) - settings.av_delay_ms
            and is_quiet(result, heard, start, now)
            and not heard[now].ventricle
            and every time in start + settings.echo_ms + 1..now + 1 { not heard[time].atrium }
        }
      }
    }
  }

  var pacer = Pacer.new(settings), run = List<Response>()
  spec var last = -1
  for now, input in heard {
    invariant run.size == now and pacer.settings == settings
    invariant -1 <= last < now and ventricle_beat(run, last) and is_quiet(run, heard, last, now)
    invariant pacer.echo_left == max(0, last + settings.echo_ms - (now - 1))
    invariant pacer.atrium_wait > pacer.echo_left or pacer.echo_left == 0
    invariant if pacer.atrium_wait > 0 {
      now - 1 + pacer.atrium_wait - last >= pacer.slowest_ms - settings.av_delay_ms
        and every time in last + settings.echo_ms + 1..now { not heard[time].atrium }
    }

    run.push(pacer.tick(input))
    spec last = if run[now].ventricle is not none { now } else { last }
  }

  run
}

// The ventricle is paced only if it has been silent for a whole beat at the base rate, or for at
// least the AV delay since a beat was sensed in the atrium.
pub fn waits_for_ventricle(settings: Settings, heard: [Heard]) -> List<Response> {
  claim if succeeds {
    every now in 0..result.size {
      if result[now].ventricle == :paced {
        not heard[now].ventricle and any start in -1..now {
          is_quiet(result, heard, start, now)
            and (now - start >= beat_ms(settings.base_rate)
              or (start >= 0
                and result[start].atrium == :sensed
                and now - start >= settings.av_delay_ms))
        }
      }
    }
  }

  var pacer = Pacer.new(settings), run = List<Response>()
  spec var start = -1
  for now, input in heard {
    invariant run.size == now and pacer.settings == settings
    invariant -1 <= start < now and is_quiet(run, heard, start, now)
    invariant now - 1 + pacer.ventricle_wait - start >= pacer.slowest_ms
      or (start >= 0
        and run[start].atrium == :sensed
        and now - 1 + pacer.ventricle_wait - start >= settings.av_delay_ms)

    spec wait = pacer.ventricle_wait
    run.push(pacer.tick(input))
    spec start = if pacer.ventricle_wait != wait - 1 or run[now].ventricle is not none {
      now
    } else {
      start
    }
  }

  run
}

// The ventricle was neither heard nor paced between these two times.
spec fn is_quiet(run: [Response], heard: [Heard], start: Int, end: Int) -> Bool {
  -1 <= start
    and end <= run.size
    and end <= heard.size
    and every time in start + 1..end { not heard[time].ventricle and run[time].ventricle is none }
}
