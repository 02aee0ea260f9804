// The pacer's rules over a whole run, for any settings and anything that its leads may hear. They
// speak only of what goes in and comes out, and never of its countdowns. This file is only here for
// its proofs, so users can't import it.
import ./src/pacer { Heard, Pacer, Response, Settings }

// A time is an index into a run, and the pacer was switched on at -1.
spec fn atrium_beat(run: [Response], time: Int) -> Bool {
  time == -1 or (0 <= time < run.size and run[time].atrium is not none)
}

spec fn ventricle_beat(run: [Response], time: Int) -> Bool {
  time == -1 or (0 <= time < run.size and run[time].ventricle is not none)
}

// One beat at this rate, rounded up to a whole millisecond.
spec fn beat_ms(rate: Int) -> Int {
  if rate > 0 { (60_000 + rate - 1) / rate } else { 0 }
}

// Every beat that's heard is reported as one, and is never paced on top of.
pub fn reports_what_it_hears(settings: Settings, heard: [Heard]) -> List<Response> {
  claim if succeeds {
    result.size == heard.size and every now in 0..heard.size {
      (result[now].atrium is some(:sensed | :echo)) == heard[now].atrium
        and (result[now].ventricle is some(:sensed | :echo)) == heard[now].ventricle
    }
  }

  var pacer = Pacer.new(settings), run = List<Response>()
  for input in heard { run.push(pacer.tick(input)) }
  run
}

// A pulse never follows a beat on the same lead, sensed or paced, faster than the maximum rate.
pub fn keeps_to_max_rate(settings: Settings, heard: [Heard]) -> List<Response> {
  claim if succeeds {
    result.size == heard.size and every now in 0..result.size {
      every before in -1..now {
        (if result[now].atrium == :paced and atrium_beat(result, before) {
          now - before >= beat_ms(settings.max_rate)
        })
          and (if result[now].ventricle == :paced and ventricle_beat(result, before) {
            now - before >= beat_ms(settings.max_rate)
          })
      }
    }
  }

  var pacer = Pacer.new(settings), run = List<Response>()
  for now, input in heard {
    invariant run.size == now and pacer.settings == settings
    invariant every before in -1..now {
      if atrium_beat(run, before) { now - 1 + pacer.atrium_hold - before >= pacer.fastest_ms }
    }

    invariant every before in -1..now {
      if ventricle_beat(run, before) { now - 1 + pacer.ventricle_hold - before >= pacer.fastest_ms }
    }

    run.push(pacer.tick(input))
  }

  run
}

// The ventricle never goes longer than one beat at the base rate without a beat or a pulse.
pub fn leaves_no_pause(settings: Settings, heard: [Heard]) -> List<Response> {
  claim if succeeds {
    result.size == heard.size and every now in 0..result.size {
      any then in -1..now + 1 {
        ventricle_beat(result, then) and now - then < beat_ms(settings.base_rate)
      }
    }
  }

  var pacer = Pacer.new(settings), run = List<Response>()
  spec var last = -1
  for now, input in heard {
    invariant run.size == now and pacer.settings == settings
    invariant -1 <= last < now and ventricle_beat(run, last)
    invariant now - 1 + pacer.ventricle_wait <= last + pacer.slowest_ms

    run.push(pacer.tick(input))
    spec last = if run[now].ventricle is not none { now } else { last }
  }

  run
}

// The atrium is paced only after a full wait since the ventricle's last beat, and only if nothing
// but an echo was heard in it.
pub fn waits_for_atrium(settings: Settings, heard: [Heard]) -> List<Response> {
  claim if succeeds {
    result.size == heard.size and every now in 0..result.size {
      if result[now].atrium == :paced {
        any start in -1..now {
          ventricle_beat(result, start)
            and now - start >= beat_ms(settings.base_rate) - settings.av_delay_ms
            and is_quiet(result, heard, start, now)
            and not heard[now].ventricle
            and every time in start + settings.echo_ms + 1..now + 1 { not heard[time].atrium }
        }
      }
    }
  }

  var pacer = Pacer.new(settings), run = List<Response>()
  spec var last = -1
  for now, input in heard {
    invariant run.size == now and pacer.settings == settings
    invariant -1 <= last < now and ventricle_beat(run, last) and is_quiet(run, heard, last, now)
    invariant pacer.echo_left == max(0, last + settings.echo_ms - (now - 1))
    invariant pacer.atrium_wait > pacer.echo_left or pacer.echo_left == 0
    invariant if pacer.atrium_wait > 0 {
      now - 1 + pacer.atrium_wait - last >= pacer.slowest_ms - settings.av_delay_ms
        and every time in last + settings.echo_ms + 1..now { not heard[time].atrium }
    }

    run.push(pacer.tick(input))
    spec last = if run[now].ventricle is not none { now } else { last }
  }

  run
}

// The ventricle is paced only if it has been silent for a whole beat at the base rate, or for at
// least the AV delay since a beat was sensed in the atrium.
pub fn waits_for_ventricle(settings: Settings, heard: [Heard]) -> List<Response> {
  claim if succeeds {
    result.size == heard.size and every now in 0..result.size {
      if result[now].ventricle == :paced {
        not heard[now].ventricle and any start in -1..now {
          is_quiet(result, heard, start, now)
            and (now - start >= beat_ms(settings.base_rate)
              or (start >= 0
                and result[start].atrium == :sensed
                and now - start >= settings.av_delay_ms))
        }
      }
    }
  }

  var pacer = Pacer.new(settings), run = List<Response>()
  spec var start = -1
  for now, input in heard {
    invariant run.size == now and pacer.settings == settings
    invariant -1 <= start < now and is_quiet(run, heard, start, now)
    invariant now - 1 + pacer.ventricle_wait - start >= pacer.slowest_ms
      or (start >= 0
        and run[start].atrium == :sensed
        and now - 1 + pacer.ventricle_wait - start >= settings.av_delay_ms)

    spec wait = pacer.ventricle_wait
    run.push(pacer.tick(input))
    spec start = if pacer.ventricle_wait != wait - 1 or run[now].ventricle is not none {
      now
    } else {
      start
    }
  }

  run
}

// The atrium gets at most one pulse a heartbeat. Once it has been sensed or paced, it isn't paced
// again until the ventricle has beaten.
pub fn paces_atrium_once(settings: Settings, heard: [Heard]) -> List<Response> {
  claim if succeeds {
    result.size == heard.size and every now in 0..result.size {
      every before in 0..now {
        if result[now].atrium == :paced and result[before].atrium is some(:sensed | :paced) {
          any then in before..now { ventricle_beat(result, then) }
        }
      }
    }
  }

  var pacer = Pacer.new(settings), run = List<Response>()
  spec var last = -1
  for now, input in heard {
    invariant -1 <= last < now and ventricle_beat(run, last)
    invariant pacer.atrium_wait > pacer.echo_left or pacer.echo_left == 0
    invariant every time in last + 1..now {
      if run[time].atrium is some(:sensed | :paced) {
        pacer.atrium_wait == 0 and pacer.echo_left == 0
      }
    }

    run.push(pacer.tick(input))
    spec last = if run[now].ventricle is not none { now } else { last }
  }

  run
}

// The ventricle's pulse isn't late. Once the AV delay has passed since a beat was sensed in the
// atrium, the ventricle has beaten, unless a pulse would still be over the maximum rate.
pub fn follows_atrium(settings: Settings, heard: [Heard]) -> List<Response> {
  claim if succeeds {
    result.size == heard.size and every now in 0..result.size {
      every start in 0..now {
        if result[start].atrium == :sensed and now - start >= settings.av_delay_ms {
          any then in -1..now + 1 {
            ventricle_beat(result, then)
              and (then >= start or now - then < beat_ms(settings.max_rate))
          }
        }
      }
    }
  }

  var pacer = Pacer.new(settings), run = List<Response>()
  spec var last = -1
  for now, input in heard {
    invariant -1 <= last < now and ventricle_beat(run, last)
    invariant pacer.ventricle_hold == max(0, last + pacer.fastest_ms - (now - 1))
    invariant every start in last + 1..now {
      if run[start].atrium == :sensed {
        now - 1 + pacer.ventricle_wait <= max(start + settings.av_delay_ms, last + pacer.fastest_ms)
      }
    }

    run.push(pacer.tick(input))
    spec last = if run[now].ventricle is not none { now } else { last }
  }

  run
}

// The atrium's pulse isn't late either. Once its wait has run out, it has been sensed or paced,
// unless the ventricle has just been heard or a pulse would still be over the maximum rate.
pub fn supplies_atrium(settings: Settings, heard: [Heard]) -> List<Response> {
  claim if succeeds {
    result.size == heard.size and every now in 0..result.size {
      every start in -1..now {
        if ventricle_beat(result, start)
            and is_quiet(result, heard, start, now)
            and not heard[now].ventricle
            and now - start >= beat_ms(settings.base_rate) - settings.av_delay_ms {
          any then in -1..now + 1 {
            atrium_beat(result, then)
              and ((then > start and result[then].atrium != :echo)
                or now - then < beat_ms(settings.max_rate))
          }
        }
      }
    }
  }

  var pacer = Pacer.new(settings), run = List<Response>()
  spec var last = -1, last_atrium = -1
  for now, input in heard {
    invariant -1 <= last < now and ventricle_beat(run, last) and is_quiet(run, heard, last, now)
    invariant -1 <= last_atrium < now and atrium_beat(run, last_atrium)
    invariant pacer.atrium_hold == max(0, last_atrium + pacer.fastest_ms - (now - 1))
    invariant if pacer.atrium_wait == 0 {
      last_atrium > last and run[last_atrium].atrium != :echo and pacer.echo_left == 0
    } else {
      now - 1 + pacer.atrium_wait
        <= max(last + pacer.slowest_ms - settings.av_delay_ms, last_atrium + pacer.fastest_ms)
    }

    invariant pacer.atrium_wait > pacer.echo_left or pacer.echo_left == 0

    run.push(pacer.tick(input))
    spec last = if run[now].ventricle is not none { now } else { last }
    spec last_atrium = if run[now].atrium is not none { now } else { last_atrium }
  }

  run
}

// A beat is taken for an echo just when it's in the atrium, within `echo_ms` of the ventricle's.
pub fn tells_echoes_apart(settings: Settings, heard: [Heard]) -> List<Response> {
  claim if succeeds {
    result.size == heard.size and every now in 0..result.size {
      result[now].ventricle != :echo
        and (if result[now].atrium == :echo {
          any then in -1..now {
            ventricle_beat(result, then) and now - then <= settings.echo_ms
          }
        })
        and (if result[now].atrium == :sensed {
          every then in -1..now {
            not ventricle_beat(result, then) or now - then > settings.echo_ms
          }
        })
    }
  }

  var pacer = Pacer.new(settings), run = List<Response>()
  spec var last = -1
  for now, input in heard {
    invariant -1 <= last < now and ventricle_beat(run, last) and is_quiet(run, heard, last, now)
    invariant pacer.echo_left == max(0, last + settings.echo_ms - (now - 1))

    run.push(pacer.tick(input))
    spec last = if run[now].ventricle is not none { now } else { last }
  }

  run
}

// The ventricle was neither heard nor paced between these two times.
spec fn is_quiet(run: [Response], heard: [Heard], start: Int, end: Int) -> Bool {
  -1 <= start
    and end <= run.size
    and end <= heard.size
    and every time in start + 1..end { not heard[time].ventricle and run[time].ventricle is none }
}
