// What a visitor sees on the sample heart, as the pacer's settings vary.
import glowheart { Heart, Mark, Settings }
import ../sample

fn listed(marks: [Mark]) -> Text {
  marks.map(mark => "{mark.note.label} {mark.at_ms}").join(", ")
}

// Runs the heart up to a time, and lists its marks.
fn story(edit heart: Heart, until: Int) -> Text {
  listed(heart.advance(until - heart.now_ms).marks)
}

fn labels(edit heart: Heart, ms: Size) -> List<Str> {
  Set.of(heart.advance(ms).marks.map(mark => mark.note.label)).keys().sorted()
}

fn without_sinus_node(settings: Settings) -> Heart {
  var heart = sample.heart()
  heart.remove_node(sample.sinus_node)
  heart.start_pacer(sample.leads, settings)
  heart
}

test "a heart that's paced at 110 recovers from a touch on the ventricle" {
  var heart = without_sinus_node(Settings { base_rate: 110 })
  _ = heart.advance(100)
  heart.touch(sample.leads.ventricle)
  expect story(edit heart, 1500) == "touch 101, VS 101, AE 252, AP 752, VS 902, AP 1298, VS 1448"
  expect labels(edit heart, 10_000) == ["AP", "VS"]
}

// These are above the escape node's rate, and below the usual maximum.
type PacedRate = Int where 40 <= it < 120

test "no touch leaves a paced heart beating backward" (base_rate: PacedRate, at: u16) {
  var heart = without_sinus_node(Settings { base_rate })
  _ = heart.advance(at % 3000)
  heart.touch(each(sample.leads.atrium, sample.leads.ventricle))
  _ = heart.advance(3000)
  expect labels(edit heart, 2000) == ["AP", "VS"]
}

test "a long AV delay doesn't raise the paced rate" {
  var heart = without_sinus_node(Settings { av_delay_ms: 300 })
  expect story(edit heart, 2500) == "on 1, AP 1000, VS 1150, AP 2000, VS 2150"
  heart.block(sample.av_node)
  expect story(edit heart, 4500) == "block 2501, AP 3000, VP 3300, AP 4000, VP 4300"
}

test "a healthy heart is left alone, even with a very long AV delay" {
  var heart = sample.heart()
  heart.start_pacer(sample.leads, Settings { av_delay_ms: 700 })
  expect story(edit heart, 2000) == "on 1, AS 846, VS 988, AS 1680, VS 1822"
  expect labels(edit heart, 10_000) == ["AS", "VS"]
}

test "a heart is paced at the base rate, whatever the AV delay" (base_rate: PacedRate, delay: u16) {
  beat_ms = 60_000.ceil_div(base_rate)
  av_delay_ms = 1 + Int(delay) % (beat_ms - Settings {}.echo_ms - 1)
  var heart = without_sinus_node(Settings { base_rate, av_delay_ms })
  pulses = heart.advance(5 * beat_ms).marks.filter(mark => mark.note == :atrium_paced)
  expect pulses.map(mark => mark.at_ms) == List.filled_by(5, i => (i + 1) * beat_ms)
}

test "pacing carries on while a knob keeps sending the settings" {
  var heart = sample.heart()
  heart.block(sample.av_node)
  heart.remove_node(sample.escape_node)
  heart.start_pacer(sample.leads)
  var strip = heart.advance(3000)
  for _ in 0..50 {
    heart.start_pacer(sample.leads)
    strip.extend(heart.advance(200))
  }

  expect listed(strip.marks.filter(mark => mark.note.source != :caller))
    == List.filled_by(15, i => "AS {846 + 834 * i}, VP {1006 + 834 * i}").join(", ")
  expect strip.marks.count(mark => mark.note.label == "set") == 50
}
