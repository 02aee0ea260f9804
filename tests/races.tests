// What the pacer makes of a racing atrium in the sample heart.
import glowheart { BadSettings, Heart, Settings }
import ../sample
import ./hearts { fluttering_heart, is_racing, watchful }
import ./reading { counted, outline, settled_minute, story }

const watchful_vvi = Settings { ..watchful, mode: :vvi }
const easing_down = "VP 572, race 812, VP 1172, VP 1772, VP 2472, VP 3272, VP 4172"

// A race is on in VVI, and the sinus node has just been removed. The atrium's last beat is at 3012.
fn silenced_heart() -> Heart {
  var heart = fluttering_heart(watchful_vvi)
  expect outline(edit heart, 3000) == "race 812, VP 1000, VP 2000, VP 3000"
  heart.remove_node(sample.sinus_node)
  heart
}

// ---- How a race begins

test "a fluttering atrium begins a race with its fourth beat" {
  var heart = fluttering_heart(watchful)
  expect story(edit heart, 811) == "block 1, on 1, AE 212, AS 412, VP 572, AE 612"
  expect not is_racing(heart)
  expect story(edit heart, 812) == "AE 812, race 812"
  expect is_racing(heart)
}

test "an atrium at just the racing rate isn't racing" {
  var heart = fluttering_heart(Settings { racing_rate: 300 })
  expect outline(edit heart, 12_000) == List.filled_by(20, i => "VP {572 + 600 * i}").join(", ")
  heart = fluttering_heart(Settings { racing_rate: 299 })
  expect outline(edit heart, 1100) == "VP 572, race 1012"
}

test "a racing rate must be above the maximum rate" {
  var heart = fluttering_heart(watchful)
  _ = heart.advance(2000)
  before = copy heart
  expect heart.start_pacer(sample.leads, Settings {
    racing_rate: 120,
  }) fails BadSettings.racing_rate_too_low

  expect heart == before
  expect heart.start_pacer(sample.leads, Settings { racing_rate: 121 }) succeeds
}

test "a race is marked between the two leads' marks" {
  var heart = fluttering_heart(Settings { ..watchful, av_delay_ms: 400 })
  _ = heart.advance(800)
  expect story(edit heart, 812) == "AS 812, race 812, VP 812"
}

test "a pacer that begins afresh has no race and no quick beats, and marks no calm" {
  var heart = fluttering_heart(watchful)
  at = each(700, 900)  // These are after three quick beats, and in a race.
  _ = heart.advance(at)
  heart.stop_pacer()
  heart.start_pacer(sample.leads, Settings { ..watchful, mode: :aai })
  expect not is_racing(heart)
  expect outline(edit heart, 2000) == "race {at + 712}"
}

// ---- How it eases the ventricle down

test "a race eases the ventricle down to the base rate, until the atrium calms" {
  var heart = fluttering_heart(watchful)
  expect outline(edit heart, 7000) == "{easing_down}, VP 5172, VP 6172"
  heart.set_node(sample.sinus_node, 72)
  expect story(edit heart, 10_500)
    == "AS 7012, VP 7172, AE 7212, AP 8012, VP 8172, AS 8870, VP 9172, AS 9704, VP 10172"
  expect is_racing(heart)
  expect story(edit heart, 12_000) == "AS 10538, calm 10538, VP 10698, AS 11372, VP 11532"
  expect not is_racing(heart)
}

test "a race eases only the pacer's pulses, so an open AV node lets the ventricles race" {
  var heart = sample.heart()
  heart.start_pacer(sample.leads, watchful)
  heart.set_node(sample.sinus_node, 200)
  expect outline(edit heart, 1212) == "race 1212"
  expect counted(settled_minute(edit heart)) == "200 AE, 200 VS"
  expect is_racing(heart)
}

test "a race carries on while a knob keeps sending the settings" {
  var heart = fluttering_heart(watchful), parts = List<Text>()
  for until in 200..=7000 by 200 {
    parts.push(outline(edit heart, until))
    heart.start_pacer(sample.leads, watchful)
  }

  expect parts.filter(text => text != "").join(", ") == "{easing_down}, VP 5172, VP 6172"
}

test "a race doesn't count a beat of the ventricle in the millisecond that it begins" {
  var heart = fluttering_heart(Settings { ..watchful, av_delay_ms: 400 })
  expect outline(edit heart, 812) == "race 812, VP 812"
  heart.start_pacer(sample.leads, Settings { ..watchful, av_delay_ms: 1 })
  expect outline(edit heart, 2000) == "VP 1312, VP 1912"
}

test "a race counts the ventricle's beats in any mode, and past the longest hold" {
  var heart = fluttering_heart(Settings { ..watchful, mode: :vvi })
  _ = heart.advance(9000)
  heart.start_pacer(sample.leads, Settings { ..watchful, base_rate: 35 })
  expect outline(edit heart, 12_000) == "VP 10400, VP 11900"
}

// ---- How beats end it

test "lost pulses are beats, and end a race" {
  var heart = fluttering_heart(Settings { ..watchful, mode: :aai })
  _ = heart.advance(900)
  heart.block([sample.leads.atrium])
  heart.remove_node(sample.escape_node)
  expect story(edit heart, 5000) == "block 901, AP? 1812, AP? 2812, AP? 3812, AP? 4812, calm 4812"
}

test "once the racing rate is taken away, a race takes four more beats to end" {
  var heart = fluttering_heart(watchful)
  expect outline(edit heart, 5000) == easing_down
  heart.start_pacer(sample.leads)
  expect story(edit heart, 5800)
    == "set 5001, AS 5012, VP 5172, AE 5212, AE 5412, AS 5612, calm 5612, VP 5772"
  expect outline(edit heart, 7000) == "VP 6372, VP 6972"
}

// ---- How a silence ends it

test "a race ends once the atrium has been silent for four beats at the base rate" {
  var heart = silenced_heart()
  expect story(edit heart, 7011) == "AE 3012, VP 4000, VP 5000, VP 6000, VP 7000"
  expect is_racing(heart)
  expect story(edit heart, 7012) == "calm 7012"
  expect not is_racing(heart)
  expect story(edit heart, 10_000) == "VP 8000, VP 9000, VP 10000"
}

test "effort doesn't shorten the silence that ends a race" {
  var heart = silenced_heart()
  heart.start_pacer(sample.leads, Settings { ..watchful_vvi, effort: 40 })
  _ = heart.advance(4011)
  expect story(edit heart, 7012) == "calm 7012"
}

test "a beat at the last moment keeps a race on" {
  var heart = silenced_heart()
  _ = heart.advance(4011)
  heart.touch(sample.leads.atrium)
  expect story(edit heart, 11_012)
    == "touch 7012, AE 7012, VP 8000, VP 9000, VP 10000, VP 11000, calm 11012"
}

test "a race ends at once if new settings make that overdue, unless a beat comes" {
  var heart = silenced_heart()
  _ = heart.advance(3000)
  heart.start_pacer(sample.leads, Settings { ..watchful_vvi, base_rate: 100 })
  var touched = copy heart
  expect is_racing(heart)
  expect story(edit heart, 6001) == "set 6001, calm 6001"

  touched.touch(sample.leads.atrium)
  expect story(edit touched, 6001) == "set 6001, touch 6001, AE 6001"
  expect is_racing(touched)
}
