// A pacer with two leads, one in the atrium and one in the ventricle. It knows nothing of cells.

pub const minute_ms = 60_000

const max_effort = 100

// Beats a minute. The fastest is one for each tick of the clock.
pub type Rate = Int where 1 <= it <= minute_ms

// DDD paces both leads, and has the ventricle follow the atrium. DDI follows it no faster than the
// working beat. VVI paces only the ventricle and AAI only the atrium, each by its own beats alone.
pub type Mode = ddd | ddi | vvi | aai

pub data Settings {
  // A heart that doesn't beat by itself is paced at this rate, plus the effort.
  base_rate: Rate = 60,
  // A lead's pulse never follows the last beat there more quickly than this, whatever the effort.
  max_rate: Rate = 120,
  // How long the ventricle is given to follow a beat of the atrium.
  av_delay_ms: Int = 160,
  // For this long after the ventricle beats, a beat in the atrium may be that wave running
  // backward. Following it would set up an endless loop.
  echo_ms: Int = 280,
  mode: Mode = :ddd,
  // A beat in the atrium is quick if it follows the last one faster than this.
  racing_rate: Rate? = none,
  // Beats a minute that exercise adds to the base rate, from 0 to 100.
  effort: Int = 0,
}

pub type BadSettings =
  | max_rate_too_low
  | av_delay_too_short
  | negative_echo
  | waits_too_long
  | racing_rate_too_low
  | effort_out_of_range

BadSettings is Shown {
  fn text(self) -> Text {
    match self {
      :max_rate_too_low => "max_rate must be above base_rate"
      :av_delay_too_short => "av_delay_ms must be at least 1"
      :negative_echo => "echo_ms can't be negative"
      :waits_too_long => "av_delay_ms and echo_ms must add up to less than one beat at base_rate"
      :racing_rate_too_low => "racing_rate must be above max_rate"
      :effort_out_of_range => "effort must be from 0 to {max_effort}"
    }
  }
}

// Settings, and the lengths of the beats that they give.
data Timing { settings: Settings, slowest_ms: Int, fastest_ms: Int, working_ms: Int }

spec fn Timing.is_valid(self) -> Bool {
  @slowest_ms == interval_ms(@settings.base_rate)
    and @fastest_ms == interval_ms(@settings.max_rate)
    and 1 <= @fastest_ms <= @working_ms <= @slowest_ms
    and @settings.base_rate < @settings.max_rate
    and (if @settings.racing_rate is some(rate) { rate > @settings.max_rate })
    and @settings.av_delay_ms >= 1
    and @settings.echo_ms >= 0
    and @settings.av_delay_ms + @settings.echo_ms < @slowest_ms
    and 0 <= @settings.effort <= max_effort
    and @working_ms == working_beat_ms(@settings)
}

// Checks the settings, and works out their beats.
fn Timing.new(settings: Settings) -> Timing fails BadSettings {
  slowest_ms = interval_ms(settings.base_rate)
  if settings.max_rate <= settings.base_rate { fail :max_rate_too_low }
  if settings.av_delay_ms < 1 { fail :av_delay_too_short }
  if settings.echo_ms < 0 { fail :negative_echo }
  if settings.echo_ms >= slowest_ms - settings.av_delay_ms { fail :waits_too_long }
  if settings.racing_rate is some(rate) and rate <= settings.max_rate { fail :racing_rate_too_low }
  if not (0 <= settings.effort <= max_effort) { fail :effort_out_of_range }

  fastest_ms = interval_ms(settings.max_rate)
  Timing { settings, slowest_ms, fastest_ms, working_ms: working_beat_ms(settings) }
}

// One beat at the base rate plus the effort, but no shorter than one at the maximum rate, and long
// enough for the AV delay and the echo time.
fn working_beat_ms(settings: Settings) -> Int {
  rate = settings.base_rate + settings.effort  // This may be too high for a Rate.
  shortest_ms = max(interval_ms(settings.max_rate), settings.av_delay_ms + settings.echo_ms + 1)
  max(minute_ms.ceil_div(rate), shortest_ms)
}

// The time from one beat to the next. It's rounded up, so that the rate is never exceeded.
pub fn interval_ms(rate: Rate) -> Int {
  claim (result - 1) * rate < 60_000 <= result * rate

  minute_ms.ceil_div(rate)
}

// Whether each lead's cell fired, in one millisecond.
pub data Heard { atrium: Bool, ventricle: Bool }

// Only the atrium has echoes.
pub type Event = sensed | echo | paced

// A beat in the atrium may begin a race or end one, and a long silence there ends one too.
pub type Turn = race | calm

pub data Response { atrium: Event?, ventricle: Event?, turn: Turn? = none }

// How many milliseconds have passed since the beats that the waits count from.
pub type Ages {
  pub readonly ventricle: Int = 0,
  pub readonly atrium: Int = 0,
  // This is the only one that an echo restarts.
  pub readonly atrium_or_echo: Int = 0,
  // The atrium's first beat after the ventricle's last.
  pub readonly unanswered: Int? = none,
}
  claim @ventricle >= 0 and @atrium >= @atrium_or_echo >= 0
  claim if @unanswered is some(age) { @atrium <= age < @ventricle } else { @ventricle <= @atrium }

pub type Pacer {
  pub readonly settings: Settings,
  // One beat at the base rate, and one at the maximum rate.
  pub readonly slowest_ms: Int,
  pub readonly fastest_ms: Int,
  // The working beat, which the waits go by. It's never shorter than `fastest_ms`.
  pub readonly working_ms: Int,
  // In how many milliseconds each lead's next pulse is due, if nothing more is heard. It's none for
  // a lead that the mode never paces.
  pub readonly atrium_wait: Int?,
  pub readonly ventricle_wait: Int?,
  // What's left of each lead's beat at the maximum rate, and of the echo time. These stop at 0.
  pub readonly atrium_hold: Int,
  pub readonly ventricle_hold: Int,
  pub readonly echo_left: Int,
  ages: Ages,
  rhythm: Rhythm,
}
  claim @timing().is_valid()
  claim if @settings.effort == 0 { @working_ms == @slowest_ms }
  // The countdowns depend on nothing but the settings and the beats.
  claim @atrium_hold == max(@fastest_ms - @ages.atrium_or_echo, 0)
  claim @ventricle_hold == max(@fastest_ms - @ages.ventricle, 0)
  claim @echo_left == max(@settings.echo_ms - @ages.ventricle, 0)
  claim (@atrium_wait, @ventricle_wait) == @ages.waits(@timing(), @rhythm)
  claim (@atrium_wait is none) == (@settings.mode == :vvi)
  claim (@ventricle_wait is none) == (@settings.mode == :aai)
  // No wait ends before its lead's hold does, and a display can be scaled to the longest.
  claim if @atrium_wait is some(wait) {
    max(1, @atrium_hold) <= wait
      and wait
        <= @working_ms
          + if @settings.mode == :ddi or @rhythm.is_racing { @working_ms } else { @fastest_ms }
  }
  claim if @ventricle_wait is some(wait) {
    max(1, @ventricle_hold) <= wait <= @working_ms + @settings.av_delay_ms
  }

// Callers read these as a Pacer's own fields, so it can't keep them in a Timing.
fn Pacer.timing(self) -> Timing {
  Timing {
    settings: @settings,
    slowest_ms: @slowest_ms,
    fastest_ms: @fastest_ms,
    working_ms: @working_ms,
  }
}

// These let proved.stet tie the ages and the rhythm to a run's beats.
pub spec fn ages_of(pacer: Pacer) -> Ages { pacer.ages }
pub spec fn rhythm_of(pacer: Pacer) -> Rhythm { pacer.rhythm }

// A new pacer acts as if both leads had just heard a beat, so that swapping one pacer for another
// can't get round the maximum rate.
pub fn Pacer.new(settings: Settings) -> Pacer fails BadSettings {
  claim succeeds
    == (settings.base_rate < settings.max_rate
      and settings.av_delay_ms >= 1
      and settings.echo_ms >= 0
      and settings.av_delay_ms + settings.echo_ms < interval_ms(settings.base_rate)
      and 0 <= settings.effort <= 100
      and if settings.racing_rate is some(rate) { rate > settings.max_rate })
  claim if succeeds { not result.is_racing() }

  timed(Timing.new(settings), Ages {}, Rhythm {})
}

// Changes the settings from the next millisecond. The waits still count from the same beats, and
// no beat is judged again.
pub fn Pacer.set(edit self, settings: Settings) fails BadSettings {
  claim succeeds == (Pacer.new(settings) succeeds)
  claim if succeeds {
    @settings == settings and @ages == old @ages and @rhythm == old @rhythm
  }

  claim if fails or settings == old @settings { self == old self }

  self = timed(Timing.new(settings), @ages, @rhythm)
}

// Says whether a race is on.
pub fn Pacer.is_racing(self) -> Bool { @rhythm.is_racing }

// Works out every countdown from the beats so far.
inline fn timed(timing: Timing, ages: Ages, rhythm: Rhythm) -> Pacer {
  proved require timing.is_valid()

  Timing { settings, slowest_ms, fastest_ms, working_ms } = timing
  (atrium_wait, ventricle_wait) = ages.waits(timing, rhythm)
  Pacer {
    settings,
    slowest_ms,
    fastest_ms,
    working_ms,
    atrium_wait,
    ventricle_wait,
    atrium_hold: max(fastest_ms - ages.atrium_or_echo, 0),
    ventricle_hold: max(fastest_ms - ages.ventricle, 0),
    echo_left: max(settings.echo_ms - ages.ventricle, 0),
    ages,
    rhythm,
  }
}

// Returns the atrium's wait and the ventricle's. A pulse that new settings have made overdue is due
// in the next millisecond.
fn Ages.waits(self, timing: Timing, rhythm: Rhythm) -> (Int?, Int?) {
  Timing { settings, fastest_ms, working_ms, .. } = timing

  // The ventricle's pulse is held back until this long after its last beat.
  hold_ms = match settings.mode {
    :ddd => rhythm.ddd_hold_ms(timing)
    :ddi => working_ms
    :vvi => return (none, max(working_ms - @ventricle, 1))
    :aai => return (max(working_ms - @atrium_or_echo, 1), none)
  }

  av_delay_ms = settings.av_delay_ms
  atrium_soonest = max(max(working_ms - @atrium, fastest_ms - @atrium_or_echo), 1)
  ventricle_soonest = max(hold_ms - @ventricle, 1)
  after_ventricle_ms = working_ms - av_delay_ms

  // The leads take turns, so the later pulse counts from the earlier one.
  if @unanswered is some(age) {
    first = max(av_delay_ms - age, ventricle_soonest)
    (max(first + after_ventricle_ms, atrium_soonest), first)
  } else {
    first = max(after_ventricle_ms - @ventricle, atrium_soonest)
    (first, max(first + av_delay_ms, ventricle_soonest))
  }
}

// Moves on by one millisecond. A beat that's heard just as a wait runs out is in time.
pub fn Pacer.tick(edit self, heard: Heard) -> Response {
  claim never allocates

  // If nothing is heard, each wait loses 1, and its pulse is sent just as it runs out.
  claim if not heard.atrium and not heard.ventricle {
    counts_down(old @atrium_wait, @atrium_wait, result.atrium)
      and counts_down(old @ventricle_wait, @ventricle_wait, result.ventricle)
  }

  // A race is on from the turn that begins it until the one that ends it.
  claim @is_racing()
    == if result.turn is some(turn) { turn == :race } else { (old self).is_racing() }

  var response = Response { atrium: none, ventricle: none }
  if heard.atrium {
    response.atrium = if @echo_left > 0 { :echo } else { :sensed }
  } else if @atrium_wait == 1 and (@settings.mode == :aai or not heard.ventricle) {
    response.atrium = :paced
  }

  if heard.ventricle {
    response.ventricle = :sensed
  } else if @ventricle_wait == 1 {
    response.ventricle = :paced
  }

  var rhythm = copy @rhythm
  response.turn = rhythm.tick(response, @ages.atrium_or_echo + 1, @timing())
  self = timed(@timing(), @ages.after(response), rhythm)
  response
}

spec fn counts_down(before: Int?, after: Int?, event: Event?) -> Bool {
  wait = before else return after is none and event is none
  if wait == 1 {
    event == :paced
  } else {
    event is none and after is some(left) and left == wait - 1
  }
}

// If both leads beat in one millisecond, the ventricle has answered the atrium.
fn Ages.after(self, response: Response) -> Ages {
  has_atrium_beaten = response.atrium is some(:sensed | :paced)
  Ages {
    ventricle: if response.ventricle is none { @ventricle + 1 } else { 0 },
    atrium: if has_atrium_beaten { 0 } else { @atrium + 1 },
    atrium_or_echo: if response.atrium is none { @atrium_or_echo + 1 } else { 0 },
    unanswered: match @unanswered {
      _ if response.ventricle is not none => none
      some(age) => age + 1
      none => if has_atrium_beaten { 0 } else { none }
    },
  }
}

// ---- Races

// This many quick beats in a row begin a race, and as many that aren't quick end it.
const beats_to_turn = 4

// A race also ends once the atrium has been silent for this many beats at the base rate.
const silent_beats_to_calm = 4

// In a race, each beat of the ventricle holds its next pulse back this much longer.
const easing_ms = 100

// What the pacer has made of the atrium's beats so far.
pub type Rhythm {
  pub readonly is_racing: Bool = false,
  // How many beats in a row have been quick or, in a race, haven't.
  pub readonly streak: Int = 0,
  // What the ventricle's beats in this race add to its hold. It keeps growing once the hold is at
  // its longest, since new settings may allow a longer one.
  pub readonly eased_ms: Int = 0,
}
  claim 0 <= @streak < beats_to_turn and @eased_ms >= 0

// Moves on by the millisecond that gave this response. `gap_ms` is the time since the atrium's last
// beat before it.
fn Rhythm.tick(edit self, response: Response, gap_ms: Int, timing: Timing) -> Turn? {
  // The ventricle goes first, so that a race doesn't count a beat in the millisecond that it
  // begins.
  if @is_racing and response.ventricle is not none { @eased_ms += easing_ms }

  if response.atrium is none {
    @count_silence(gap_ms, timing)
  } else {
    @count_atrium_beat(gap_ms, timing)
  }
}

fn Rhythm.count_atrium_beat(edit self, gap_ms: Int, timing: Timing) -> Turn? {
  is_quick = timing.settings.racing_rate is some(rate) and gap_ms < interval_ms(rate)

  // Quick beats lead into a race, and the others lead out of one. They have to come in a row, so a
  // beat of the wrong kind starts the count again.
  leads_to_turn = if @is_racing { not is_quick } else { is_quick }
  streak = if leads_to_turn { @streak + 1 } else { 0 }
  if streak == beats_to_turn { return @turn() }

  @streak = streak
  none
}

fn Rhythm.count_silence(edit self, gap_ms: Int, timing: Timing) -> Turn? {
  if @is_racing and gap_ms >= silent_beats_to_calm * timing.slowest_ms { @turn() } else { none }
}

// Begins a race or ends the one that's on. Either way, both counts start again.
fn Rhythm.turn(edit self) -> Turn {
  self = Rhythm { is_racing: not @is_racing }
  if @is_racing { :race } else { :calm }
}

// How long after its last beat DDD holds the ventricle's pulse back. A race eases this from one
// beat at the maximum rate to the working beat.
fn Rhythm.ddd_hold_ms(self, timing: Timing) -> Int {
  if not @is_racing { return timing.fastest_ms }
  timing.fastest_ms + min(@eased_ms, timing.working_ms - timing.fastest_ms)
}
