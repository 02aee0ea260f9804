// A slow model of the pacer, for other tests to compare with. It looks back over the beats so far,
// where the real one counts down.
import random
import ./pacer { Event, Heard, Mode, Response, Settings, Turn }

// Time 0 is when it was switched on, which counts as a beat on both leads.
pub data PlainPacer {
  settings: Settings,
  now: Int = 0,
  atrium: List<Beat> = [Beat { at: 0, event: :sensed }],
  ventricle: List<Beat> = [Beat { at: 0, event: :sensed }],
  // Whether each of the atrium's beats was quick, by the settings of its time. A silence that ends
  // a race empties it.
  were_quick: List<Bool> = [],
  racing_since: Int? = none,
}

pub data Beat { at: Int, event: Event }

pub fn beat_ms(rate: Int) -> Int { (60_000 + rate - 1) / rate }

pub fn PlainPacer.tick(edit self, heard: Heard) -> Response {
  @now += 1
  var response = Response { atrium: @atrium_event(heard), ventricle: @ventricle_event(heard) }
  response.turn = if response.atrium is none { @judge_silence() } else { @judge_beat() }
  if response.atrium is some(event) { @atrium.push(Beat { at: @now, event }) }
  if response.ventricle is some(event) { @ventricle.push(Beat { at: @now, event }) }
  response
}

fn PlainPacer.judge_beat(edit self) -> Turn? {
  @were_quick.push(@settings.racing_rate is some(rate) and (@now - latest(@atrium)) * rate < 60_000)
  if @racing_since is none and @were_quick.last_items(4) == [true, true, true, true] {
    @racing_since = @now
    return :race
  }

  if @racing_since is not none and @were_quick.last_items(4) == [false, false, false, false] {
    @racing_since = none
    return :calm
  }

  none
}

fn PlainPacer.judge_silence(edit self) -> Turn? {
  if @racing_since is none or @now - latest(@atrium) < 4 * beat_ms(@settings.base_rate) {
    return none
  }

  @racing_since = none
  @were_quick.clear()
  :calm
}

fn PlainPacer.atrium_event(self, heard: Heard) -> Event? {
  start = latest(@ventricle)
  if heard.atrium {
    return if @now - start <= @settings.echo_ms { :echo } else { :sensed }
  }

  if @settings.mode == :vvi { return none }
  if @settings.mode == :aai {
    return if @is_a_beat_since(@atrium) { :paced } else { none }
  }

  has_beaten = @atrium.any(beat => beat.at > start and beat.event != :echo)
  has_waited = @now - start >= @working_beat_ms() - @settings.av_delay_ms
    and @atrium.all(beat => beat.event == :echo or @now - beat.at >= @working_beat_ms())
  if has_waited and not has_beaten and not heard.ventricle and @is_slow_enough(@atrium) {
    return :paced
  }

  none
}

fn PlainPacer.ventricle_event(self, heard: Heard) -> Event? {
  if heard.ventricle { return :sensed }
  if @settings.mode == :aai { return none }
  if @settings.mode == :vvi {
    return if @is_a_beat_since(@ventricle) { :paced } else { none }
  }

  if @settings.mode == :ddi and not @is_a_beat_since(@ventricle) { return none }
  if @settings.mode == :ddd and @racing_since is some(began) {
    hold_ms = beat_ms(@settings.max_rate) + 100 * @ventricle.count(beat => beat.at > began)
    if @now - latest(@ventricle) < hold_ms and not @is_a_beat_since(@ventricle) { return none }
  }

  start = latest(@ventricle)
  is_behind = @atrium.any(beat => {
    beat.at > start and beat.event != :echo and @now - beat.at >= @settings.av_delay_ms
  })

  if is_behind and @is_slow_enough(@ventricle) { :paced } else { none }
}

fn PlainPacer.is_slow_enough(self, beats: [Beat]) -> Bool {
  (@now - latest(beats)) * @settings.max_rate >= 60_000
}

fn PlainPacer.is_a_beat_since(self, beats: [Beat]) -> Bool {
  @now - latest(beats) >= @working_beat_ms()
}

fn PlainPacer.working_beat_ms(self) -> Int {
  ms = max(beat_ms(@settings.base_rate + @settings.effort), beat_ms(@settings.max_rate))
  sum_ms = @settings.av_delay_ms + @settings.echo_ms
  if sum_ms < ms { ms } else { sum_ms + 1 }
}

fn latest(beats: [Beat]) -> Int { beats[beats.size - 1].at }

// Returns settings that a pacer accepts, with a base rate of at least `lowest_rate`.
pub fn any_settings(edit rng: random.Rng, lowest_rate: Int) -> Settings {
  base_rate = between(edit rng, lowest_rate, 4 * lowest_rate)
  slowest_ms = beat_ms(base_rate)
  av_delay_ms = between(edit rng, 1, slowest_ms - 1)
  max_rate = between(edit rng, base_rate + 1, min(6 * base_rate, 60_000))
  Settings {
    base_rate,
    max_rate,
    av_delay_ms,
    echo_ms: between(edit rng, 0, slowest_ms - av_delay_ms - 1),
    // DDD has the most rules, so it gets the most turns.
    mode: if rng.below(2) == 0 { :ddd } else { Mode.all[rng.below(Mode.all.size)] },
    racing_rate: if max_rate == 60_000 or rng.below(4) == 0 {
      none
    } else {
      between(edit rng, max_rate + 1, min(2 * max_rate, 60_000))
    },
    effort: if rng.below(3) == 0 { 0 } else { between(edit rng, 0, 100) },
  }
}

// Favors both ends.
fn between(edit rng: random.Rng, low: Int, high: Int) -> Int {
  match rng.below(8) {
    0 => low
    1 => high
    else => low + rng.below(high - low + 1)
  }
}
