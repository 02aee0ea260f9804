// The lemmas that the rules in proved.stet need.
part of proved

// For `keeps_chambers_in_step`: the ventricle's pulse isn't held back past the AV delay.
proof fn follows_on_time(run: [Response], inputs: [Input], before: Int, now: Int) {
  require 0 <= before <= now < run.size and run.size == inputs.size
  require every time in 0..run.size { run[time] == right_response(run, time, inputs) }
  require inputs[now].settings.av_delay_ms >= 1 and are_paced_together(run, inputs, before, now)
  claim now - before == inputs[now].settings.av_delay_ms

  // No hold is longer than the working beat, and that has passed once the AV delay has.
  spec settings = inputs[now].settings
  prove ventricle_has_waited(run, before + settings.av_delay_ms, working_beat(settings))
}

// For `takes_any_effort`: a higher rate never has a longer beat.
proof fn is_no_slower(low: Int, high: Int) {
  claim if 0 < low <= high { beat_ms(high) <= beat_ms(low) }
}
