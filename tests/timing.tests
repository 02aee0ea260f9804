// What a visitor sees on the sample heart, as the pacer's settings vary.
import glowheart { BadSettings, Heart, Leads, Mark, Mode, Note, Settings }
import ../sample

fn listed(marks: [Mark]) -> Text {
  marks.map(mark => "{mark.note.label} {mark.at_ms}").join(", ")
}

// Runs the heart up to a time, and lists its marks.
fn story(edit heart: Heart, until: Int) -> Text {
  listed(heart.advance(until - heart.now_ms).marks)
}

fn labels(edit heart: Heart, ms: Size) -> List<Str> {
  Set.of(heart.advance(ms).marks.map(mark => mark.note.label)).keys().sorted()
}

fn without_sinus_node(settings: Settings) -> Heart {
  var heart = sample.heart()
  heart.remove_node(sample.sinus_node)
  heart.start_pacer(sample.leads, settings)
  heart
}

test "a heart that's paced at 110 recovers from a touch on the ventricle" {
  var heart = without_sinus_node(Settings { base_rate: 110 })
  _ = heart.advance(100)
  heart.touch(sample.leads.ventricle)
  expect story(edit heart, 1500) == "touch 101, VS 101, AE 252, AP 752, VS 902, AP 1298, VS 1448"
  expect labels(edit heart, 10_000) == ["AP", "VS"]
}

// These are above the escape node's rate, and below the usual maximum.
type PacedRate = Int where 40 <= it < 120

test "no touch leaves a paced heart beating backward" (base_rate: PacedRate, at: u16) {
  var heart = without_sinus_node(Settings { base_rate })
  _ = heart.advance(at % 3000)
  heart.touch(each(sample.leads.atrium, sample.leads.ventricle))
  _ = heart.advance(3000)
  expect labels(edit heart, 2000) == ["AP", "VS"]
}

test "a long AV delay doesn't raise the paced rate" {
  var heart = without_sinus_node(Settings { av_delay_ms: 300 })
  expect story(edit heart, 2500) == "on 1, AP 1000, VS 1150, AP 2000, VS 2150"
  heart.block(sample.av_node)
  expect story(edit heart, 4500) == "block 2501, AP 3000, VP 3300, AP 4000, VP 4300"
}

test "a healthy heart is left alone, even with a very long AV delay" {
  var heart = sample.heart()
  heart.start_pacer(sample.leads, Settings { av_delay_ms: 700 })
  expect story(edit heart, 2000) == "on 1, AS 846, VS 988, AS 1680, VS 1822"
  expect labels(edit heart, 10_000) == ["AS", "VS"]
}

test "a heart is paced at the base rate, whatever the AV delay" (base_rate: PacedRate, delay: u16) {
  beat_ms = 60_000.ceil_div(base_rate)
  av_delay_ms = 1 + Int(delay) % (beat_ms - Settings {}.echo_ms - 1)
  var heart = without_sinus_node(Settings { base_rate, av_delay_ms })
  pulses = heart.advance(5 * beat_ms).marks.filter(mark => mark.note == :atrium_paced)
  expect pulses.map(mark => mark.at_ms) == List.filled_by(5, i => (i + 1) * beat_ms)
}

test "pacing carries on while a knob keeps sending the settings" {
  var heart = sample.heart()
  heart.block(sample.av_node)
  heart.remove_node(sample.escape_node)
  heart.start_pacer(sample.leads)
  var strip = heart.advance(3000)
  for _ in 0..50 {
    heart.start_pacer(sample.leads)
    strip.extend(heart.advance(200))
  }

  expect listed(strip.marks.filter(mark => mark.note.source != :caller))
    == List.filled_by(15, i => "AS {846 + 834 * i}, VP {1006 + 834 * i}").join(", ")
  expect strip.marks.count(mark => mark.note.label == "set") == 50
}

// Nothing beats in this heart unless it's paced or touched.
fn still_heart(settings: Settings = Settings {}) -> Heart {
  var heart = sample.heart()
  heart.remove_node(sample.sinus_node)
  heart.remove_node(sample.escape_node)
  heart.block(sample.av_node)
  heart.start_pacer(sample.leads, settings)
  heart
}

test "a new base rate counts from the beats that have already happened" {
  var faster = still_heart()
  expect story(edit faster, 1900) == "block 1, on 1, AP 1000, VP 1160"
  var slower = copy faster
  faster.start_pacer(sample.leads, Settings { base_rate: 100 })
  expect story(edit faster, 3000) == "set 1901, AP 1901, VP 2061, AP 2501, VP 2661"
  slower.start_pacer(sample.leads, Settings { base_rate: 30 })
  expect story(edit slower, 3500) == "set 1901, AP 3000, VP 3160"
}

test "a shorter AV delay sends an overdue pulse at once" {
  var heart = still_heart()
  expect story(edit heart, 1100) == "block 1, on 1, AP 1000"
  heart.start_pacer(sample.leads, Settings { av_delay_ms: 50 })
  expect story(edit heart, 2500) == "set 1101, VP 1101, AP 2051, VP 2101"
}

test "a lower maximum rate holds back a pulse that's on its way" {
  var heart = still_heart()
  _ = heart.advance(1700)
  heart.touch(sample.leads.atrium)
  expect story(edit heart, 1750) == "touch 1701, AS 1701"
  heart.start_pacer(sample.leads, Settings { max_rate: 75 })
  expect story(edit heart, 3000) == "set 1751, VP 1960, AP 2800, VP 2960"
}

test "a beat calls off a pulse that new settings have made overdue" {
  var heart = still_heart()
  _ = heart.advance(1900)
  heart.start_pacer(sample.leads, Settings { base_rate: 100 })
  (spot, marks) =
    each((sample.leads.atrium, "AS 1901, VP 2061"), (sample.leads.ventricle, "VS 1901, AP 2341"))
  heart.touch(spot)
  expect story(edit heart, 2400) == "set 1901, touch 1901, {marks}"
}

test "a longer echo time applies at once, but not to a beat that's already marked" {
  var heart = still_heart()
  _ = heart.advance(1449)
  heart.touch(sample.leads.atrium)
  expect story(edit heart, 1649) == "touch 1450, AS 1450"
  heart.start_pacer(sample.leads, Settings { echo_ms: 600 })
  heart.touch(sample.leads.atrium)
  expect story(edit heart, 2500) == "set 1650, touch 1650, AE 1650, VP 1660, AP 2500"
}

test "moving a lead begins afresh" {
  var heart = still_heart()
  _ = heart.advance(1900)
  heart.start_pacer(
    each(
      Leads { ..sample.leads, atrium: sample.sinus_node },
      Leads { ..sample.leads, ventricle: sample.escape_node },
      Leads { atrium: sample.leads.ventricle, ventricle: sample.leads.atrium },
    )
  )
  expect story(edit heart, 3500) == "on 1901, AP 2900, VP 3060"
}

test "starting a pacer that's off begins afresh, even if no time has passed" {
  var heart = still_heart()
  _ = heart.advance(1900)
  heart.stop_pacer()
  heart.start_pacer(sample.leads)
  expect story(edit heart, 3500) == "off 1901, on 1901, AP 2900, VP 3060"
}

fn blocked_heart(settings: Settings) -> Heart {
  var heart = sample.heart()
  heart.block(sample.av_node)
  heart.start_pacer(sample.leads, settings)
  heart
}

test "AAI stands in for the sinus node, but leaves blocked ventricles to their own slow beat" {
  var heart = without_sinus_node(Settings { mode: :aai })
  expect story(edit heart, 2500) == "on 1, AP 1000, VS 1150, AP 2000, VS 2150"
  heart.block(sample.av_node)
  expect story(edit heart, 6000)
    == "block 2501, AP 3000, AP 4000, VS 4025, AP 5000, VS 5900, AP 6000"
  expect heart.pacer() is some(pacer) and pacer.atrium_wait == 1000 and pacer.ventricle_wait is none
}

test "VVI paces the ventricle whatever the atrium does" {
  var heart = blocked_heart(Settings { mode: :vvi })
  expect story(edit heart, 3000)
    == "block 1, on 1, AS 846, VP 1000, AS 1680, VP 2000, AS 2514, VP 3000"
  expect heart.pacer() is some(pacer) and pacer.ventricle_wait == 1000 and pacer.atrium_wait is none
}

test "DDI follows the atrium no faster than the base rate, and paces it if it stops" {
  var heart = blocked_heart(Settings { mode: :ddi })
  expect story(edit heart, 2100) == "block 1, on 1, AS 846, VP 1006, AS 1680, VP 2006"
  heart.remove_node(sample.sinus_node)
  expect story(edit heart, 4500) == "AP 2846, VP 3006, AP 3846, VP 4006"
}

test "a new mode counts from the beats that happened in the old one" {
  var heart = still_heart(Settings { mode: :aai })
  expect story(edit heart, 2500) == "block 1, on 1, AP 1000, AP 2000"
  heart.start_pacer(sample.leads, Settings { mode: :vvi })
  expect story(edit heart, 4000) == "set 2501, VP 2501, VP 3501"
  heart.start_pacer(sample.leads, Settings { mode: :ddd })
  expect story(edit heart, 6000) == "set 4001, AP 4341, VP 4501, AP 5341, VP 5501"
}

test "in AAI the ventricle doesn't call off the atrium's pulse, and an echo restarts its wait" {
  var heart = still_heart(Settings { mode: :aai })
  _ = heart.advance(999)
  heart.touch(sample.leads.ventricle)
  expect story(edit heart, 1200) == "touch 1000, AP 1000, VS 1000"
  heart.touch(sample.leads.atrium)
  expect story(edit heart, 2500) == "touch 1201, AE 1201, AP 2201"
}

fn fluttering_heart(settings: Settings) -> Heart {
  var heart = blocked_heart(settings)
  heart.set_node(sample.sinus_node, 300)
  heart
}

fn is_racing(heart: Heart) -> Bool { heart.pacer() is some(pacer) and pacer.is_racing() }

// Runs the heart up to a time, and lists just the ventricle's pulses and the turns of a race.
fn outline(edit heart: Heart, until: Int) -> Text {
  notes: [Note] = [:ventricle_paced, :race_began, :race_ended]
  listed(heart.advance(until - heart.now_ms).marks.filter(mark => notes.has(mark.note)))
}

const watchful = Settings { racing_rate: 180 }

test "a fluttering atrium begins a race with its fourth beat" {
  var heart = fluttering_heart(watchful)
  expect story(edit heart, 811) == "block 1, on 1, AE 212, AS 412, VP 572, AE 612"
  expect not is_racing(heart)
  expect story(edit heart, 812) == "AE 812, race 812"
  expect is_racing(heart)
}

test "an atrium at just the racing rate isn't racing" {
  var heart = fluttering_heart(Settings { racing_rate: 300 })
  expect outline(edit heart, 12_000) == List.filled_by(20, i => "VP {572 + 600 * i}").join(", ")
  heart = fluttering_heart(Settings { racing_rate: 299 })
  expect outline(edit heart, 1100) == "VP 572, race 1012"
}

test "a racing rate must be above the maximum rate" {
  var heart = fluttering_heart(watchful)
  _ = heart.advance(2000)
  before = copy heart
  expect heart.start_pacer(sample.leads, Settings {
    racing_rate: 120,
  }) fails BadSettings.racing_rate_too_low

  expect heart == before
  expect heart.start_pacer(sample.leads, Settings { racing_rate: 121 }) succeeds
}

test "a race is marked between the two leads' marks" {
  var heart = fluttering_heart(Settings { ..watchful, av_delay_ms: 400 })
  _ = heart.advance(800)
  expect story(edit heart, 812) == "AS 812, race 812, VP 812"
}

test "lost pulses are beats, and end a race" {
  var heart = fluttering_heart(Settings { ..watchful, mode: :aai })
  _ = heart.advance(900)
  heart.block([sample.leads.atrium])
  heart.remove_node(sample.escape_node)
  expect story(edit heart, 5000) == "block 901, AP? 1812, AP? 2812, AP? 3812, AP? 4812, calm 4812"
}

test "a pacer that begins afresh has no race and no quick beats, and marks no calm" {
  var heart = fluttering_heart(watchful)
  at = each(700, 900)  // These are after three quick beats, and in a race.
  _ = heart.advance(at)
  heart.stop_pacer()
  heart.start_pacer(sample.leads, Settings { ..watchful, mode: :aai })
  expect not is_racing(heart)
  expect outline(edit heart, 2000) == "race {at + 712}"
}

const easing_down = "VP 572, race 812, VP 1172, VP 1772, VP 2472, VP 3272, VP 4172"

test "a race eases the ventricle down to the base rate, until the atrium calms" {
  var heart = fluttering_heart(watchful)
  expect outline(edit heart, 7000) == "{easing_down}, VP 5172, VP 6172"
  heart.set_node(sample.sinus_node, 72)
  expect story(edit heart, 10_500)
    == "AS 7012, VP 7172, AE 7212, AP 8012, VP 8172, AS 8870, VP 9172, AS 9704, VP 10172"
  expect is_racing(heart)
  expect story(edit heart, 12_000) == "AS 10538, calm 10538, VP 10698, AS 11372, VP 11532"
  expect not is_racing(heart)
}

test "a race carries on while a knob keeps sending the settings" {
  var heart = fluttering_heart(watchful), parts = List<Text>()
  for until in 200..=7000 by 200 {
    parts.push(outline(edit heart, until))
    heart.start_pacer(sample.leads, watchful)
  }

  expect parts.filter(text => text != "").join(", ") == "{easing_down}, VP 5172, VP 6172"
}

test "once the racing rate is taken away, a race takes four more beats to end" {
  var heart = fluttering_heart(watchful)
  expect outline(edit heart, 5000) == easing_down
  heart.start_pacer(sample.leads)
  expect story(edit heart, 5800)
    == "set 5001, AS 5012, VP 5172, AE 5212, AE 5412, AS 5612, calm 5612, VP 5772"
  expect outline(edit heart, 7000) == "VP 6372, VP 6972"
}

test "a race doesn't count a beat of the ventricle in the millisecond that it begins" {
  var heart = fluttering_heart(Settings { ..watchful, av_delay_ms: 400 })
  expect outline(edit heart, 812) == "race 812, VP 812"
  heart.start_pacer(sample.leads, Settings { ..watchful, av_delay_ms: 1 })
  expect outline(edit heart, 2000) == "VP 1312, VP 1912"
}

test "a race counts the ventricle's beats in any mode, and past the longest hold" {
  var heart = fluttering_heart(Settings { ..watchful, mode: :vvi })
  _ = heart.advance(9000)
  heart.start_pacer(sample.leads, Settings { ..watchful, base_rate: 35 })
  expect outline(edit heart, 12_000) == "VP 10400, VP 11900"
}

test "effort speeds up a still heart, even while the pedals keep sending it" {
  settings = Settings { effort: 30 }
  is_resent = each(false, true)
  var heart = still_heart(settings), strip = heart.advance(0)
  for _ in 0..22 {
    strip.extend(heart.advance(100))
    if is_resent { heart.start_pacer(sample.leads, settings) }
  }

  expect listed(strip.marks.filter(mark => mark.note.source != :caller))
    == "AP 667, VP 827, AP 1334, VP 1494, AP 2001, VP 2161"

  pacer = heart.pacer() else panic("the pacer is on")
  expect pacer.atrium_wait == 468 and pacer.ventricle_wait == 628
  expect pacer.settings.base_rate == 60 and pacer.settings.effort == 30
}

test "a new effort counts from the beats that have already happened" {
  var heart = still_heart(Settings { mode: :vvi })
  expect story(edit heart, 2700) == "block 1, on 1, VP 1000, VP 2000"
  heart.start_pacer(sample.leads, Settings { mode: :vvi, effort: 40 })
  expect story(edit heart, 4000) == "set 2701, VP 2701, VP 3301, VP 3901"
  heart.start_pacer(sample.leads, Settings { mode: :vvi, effort: 0 })
  expect heart.pacer()?.ventricle_wait == 901
  expect story(edit heart, 6000) == "set 4001, VP 4901, VP 5901"
}

test "a healthy heart takes no notice of effort, and is only paced once it falls behind" {
  var heart = sample.heart()
  heart.start_pacer(sample.leads, Settings { mode: :aai, effort: 10 })
  expect story(edit heart, 2000) == "on 1, AS 846, VS 988, AS 1680, VS 1822"
  heart.start_pacer(sample.leads, Settings { mode: :aai, effort: 20 })
  expect story(edit heart, 3500) == "set 2001, AP 2430, VS 2580, AP 3180, VS 3330"
}

test "DDI holds the ventricle back for the working beat" {
  var heart = blocked_heart(Settings { mode: :ddi, effort: 15 })
  heart.set_node(sample.sinus_node, 100)
  expect story(edit heart, 2500)
    == "block 1, on 1, AS 612, VP 800, AS 1212, VP 1600, AE 1812, AP 2312, VP 2472"
}

test "a race eases the ventricle down to the working beat" {
  var heart = fluttering_heart(Settings { ..watchful, effort: 15 })
  expect outline(edit heart, 5000)
    == "VP 572, race 812, VP 1172, VP 1772, VP 2472, VP 3272, VP 4072, VP 4872"
}

test "the working beat leaves room for the AV delay and the echo time" {
  (effort, marks) =
    each((75, "AP 445, VP 605, AP 890, VP 1050"), (100, "AP 441, VP 601, AP 882, VP 1042"))
  var heart = still_heart(Settings { max_rate: 200, effort })
  expect story(edit heart, 1100) == "block 1, on 1, {marks}"
}

test "an effort that's refused changes nothing" {
  var heart = still_heart(Settings { mode: :vvi, effort: 30 })
  expect story(edit heart, 700) == "block 1, on 1, VP 667"
  for effort in [-1, 101] {
    settings = Settings { mode: :vvi, effort }
    expect heart.start_pacer(sample.leads, settings) fails BadSettings.effort_out_of_range
  }

  expect story(edit heart, 1400) == "VP 1334"
}

test "no effort takes a lead past the maximum rate, in any mode" {
  (mode, marks) = each(
    (Mode.ddd, "AP 500, VP 660, AP 1000, VP 1160, AP 1500"),
    (:ddi, "AP 500, VP 660, AP 1000, VP 1160, AP 1500"),
    (:vvi, "VP 500, VP 1000, VP 1500"),
    (:aai, "AP 500, AP 1000, AP 1500"),
  )
  var heart = still_heart(Settings { mode, effort: each(60, 61, 100) })
  expect story(edit heart, 1500) == "block 1, on 1, {marks}"
}

type Effort = Int where 0 <= it <= 100

test "no touch leaves a heart beating backward while a visitor pedals" (effort: Effort, at: u16) {
  var heart = without_sinus_node(Settings { effort })
  _ = heart.advance(at % 3000)
  heart.touch(each(sample.leads.atrium, sample.leads.ventricle))
  _ = heart.advance(3000)
  expect labels(edit heart, 2000) == ["AP", "VS"]
}

test "no effort has a fluttering atrium followed past the maximum rate, in DDI or a race" {
  var heart =
    fluttering_heart(Settings { ..watchful, mode: each(:ddd, :ddi), echo_ms: 0, effort: 100 })
  expect outline(edit heart, 2500) == "VP 500, race 812, VP 1000, VP 1500, VP 2000, VP 2500"
}

test "the atrium's wait after the ventricle goes by the working beat, up to the maximum rate" {
  var heart = still_heart(Settings { effort: 100 })
  _ = heart.advance(399)
  heart.touch(sample.leads.ventricle)
  expect story(edit heart, 1000) == "touch 400, VS 400, AP 740, VP 900"
}

test "hard pedaling keeps the chambers in step after a touch, on a low maximum rate" {
  var heart = still_heart(Settings { max_rate: 80, effort: 100 })
  expect story(edit heart, 1200) == "block 1, on 1, AP 750, VP 910"
  heart.touch(sample.leads.ventricle)
  expect story(edit heart, 3000) == "touch 1201, VS 1201, AP 1791, VP 1951, AP 2541, VP 2701"
  expect heart.pacer()?.working_ms == 750 and heart.pacer()?.settings.effort == 100

  _ = heart.advance(600_000)
  expect story(edit heart, 603_750) == "AP 603291, VP 603451"
}

test "hard pedaling keeps the chambers in step after a touch, on the usual maximum rate" {
  var heart = still_heart(Settings { effort: 100 })
  _ = heart.advance(1450)
  heart.touch(sample.leads.ventricle)
  expect story(edit heart, 2500) == "touch 1451, VS 1451, AP 1791, VP 1951, AP 2291, VP 2451"
  expect heart.pacer()?.working_ms == 500
}

// A race is on in VVI, and the sinus node has just been removed. The atrium's last beat is at 3012.
fn silenced_heart() -> Heart {
  var heart = fluttering_heart(watchful_vvi)
  expect outline(edit heart, 3000) == "race 812, VP 1000, VP 2000, VP 3000"
  heart.remove_node(sample.sinus_node)
  heart
}

const watchful_vvi = Settings { ..watchful, mode: :vvi }

test "a race ends once the atrium has been silent for four beats at the base rate" {
  var heart = silenced_heart()
  expect story(edit heart, 7011) == "AE 3012, VP 4000, VP 5000, VP 6000, VP 7000"
  expect is_racing(heart)
  expect story(edit heart, 7012) == "calm 7012"
  expect not is_racing(heart)
  expect story(edit heart, 10_000) == "VP 8000, VP 9000, VP 10000"
}

test "effort doesn't shorten the silence that ends a race" {
  var heart = silenced_heart()
  heart.start_pacer(sample.leads, Settings { ..watchful_vvi, effort: 40 })
  _ = heart.advance(4011)
  expect story(edit heart, 7012) == "calm 7012"
}

test "a beat at the last moment keeps a race on" {
  var heart = silenced_heart()
  _ = heart.advance(4011)
  heart.touch(sample.leads.atrium)
  expect story(edit heart, 11_012)
    == "touch 7012, AE 7012, VP 8000, VP 9000, VP 10000, VP 11000, calm 11012"
}

test "a race ends at once if new settings make that overdue, unless a beat comes" {
  var heart = silenced_heart()
  _ = heart.advance(3000)
  heart.start_pacer(sample.leads, Settings { ..watchful_vvi, base_rate: 100 })
  var touched = copy heart
  expect is_racing(heart)
  expect story(edit heart, 6001) == "set 6001, calm 6001"

  touched.touch(sample.leads.atrium)
  expect story(edit touched, 6001) == "set 6001, touch 6001, AE 6001"
  expect is_racing(touched)
}

test "DDD follows the atrium only while a beat is longer than the AV delay and the echo time" {
  (sinus_rate, echo_ms, counts) = each(
    (136, 280, [136, 0, 135]),  // The last beat is followed just after the minute ends.
    (137, 280, [69, 68, 69]),
    (137, 278, [69, 68, 69]),  // A beat takes 438 ms, which is just the two together.
    (137, 277, [137, 0, 137]),
    (300, 280, [100, 200, 100]),
  )
  var heart = blocked_heart(Settings { max_rate: 180, echo_ms })
  heart.set_node(sample.sinus_node, sinus_rate)
  _ = heart.advance(10_000)
  marks = heart.advance(60_000).marks
  notes: [Note] = [:atrium_sensed, :atrium_echo, :ventricle_paced]
  expect notes.map(note => marks.count(mark => mark.note == note)) == counts
}
