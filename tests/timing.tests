// When the sample heart is paced in DDD, by the base rate, the AV delay and the echo time.
// The other modes, changes of settings, races and effort each have a file beside this one.
import glowheart { Note, Settings }
import ../sample
import ./hearts { blocked_heart, without_sinus_node }
import ./reading { counted, labels, settled_minute, story, times }

// These are above the escape node's rate, and below the usual maximum.
type PacedRate = Int where 40 <= it < 120

// ---- The base rate and the AV delay

test "a long AV delay doesn't raise the paced rate" {
  var heart = without_sinus_node(Settings { av_delay_ms: 300 })
  expect story(edit heart, 2500) == "on 1, AP 1000, VS 1150, AP 2000, VS 2150"
  heart.block(sample.av_node)
  expect story(edit heart, 4500) == "block 2501, AP 3000, VP 3300, AP 4000, VP 4300"
}

test "a healthy heart is left alone, even with a very long AV delay" {
  var heart = sample.heart()
  heart.start_pacer(sample.leads, Settings { av_delay_ms: 700 })
  expect story(edit heart, 2000) == "on 1, AS 846, VS 988, AS 1680, VS 1822"
  expect labels(heart.advance(10_000)) == ["AS", "VS"]
}

test "a heart is paced at the base rate, whatever the AV delay" (base_rate: PacedRate, delay: u16) {
  beat_ms = 60_000.ceil_div(base_rate)
  av_delay_ms = 1 + Int(delay) % (beat_ms - Settings {}.echo_ms - 1)
  var heart = without_sinus_node(Settings { base_rate, av_delay_ms })
  pulses = times(heart.advance(5 * beat_ms), [:atrium_paced])
  expect pulses == List.filled_by(5, i => (i + 1) * beat_ms)
}

// ---- Echoes

test "a heart that's paced at 110 recovers from a touch on the ventricle" {
  var heart = without_sinus_node(Settings { base_rate: 110 })
  _ = heart.advance(100)
  heart.touch(sample.leads.ventricle)
  expect story(edit heart, 1500) == "touch 101, VS 101, AE 252, AP 752, VS 902, AP 1298, VS 1448"
  expect labels(heart.advance(10_000)) == ["AP", "VS"]
}

test "no touch leaves a paced heart beating backward" (base_rate: PacedRate, at: u16) {
  var heart = without_sinus_node(Settings { base_rate })
  _ = heart.advance(at % 3000)
  heart.touch(each(sample.leads.atrium, sample.leads.ventricle))
  _ = heart.advance(3000)
  expect labels(heart.advance(2000)) == ["AP", "VS"]
}

test "a short echo time lets one touch start an endless loop" {
  (echo_ms, marks, minute) = each(
    (150, "AS 1552, VP 1901, AS 2052, VP 2401", "120 AS, 120 VP"),
    (151, "AE 1552, AP 2241, VS 2391", "72 AS, 72 VS"),
  )
  var heart = sample.heart()
  heart.start_pacer(sample.leads, Settings { echo_ms })
  _ = heart.advance(1400)
  heart.touch(sample.leads.ventricle)
  expect story(edit heart, 2401) == "touch 1401, VS 1401, {marks}"
  expect counted(settled_minute(edit heart)) == minute
}

test "DDD follows the atrium only while a beat is longer than the AV delay and the echo time" {
  (sinus_rate, echo_ms, counts) = each(
    (136, 280, [136, 0, 135]),  // The last beat is followed just after the minute ends.
    (137, 280, [69, 68, 69]),
    (137, 278, [69, 68, 69]),  // A beat takes 438 ms, which is just the two together.
    (137, 277, [137, 0, 137]),
    (300, 280, [100, 200, 100]),
  )
  var heart = blocked_heart(Settings { max_rate: 180, echo_ms })
  heart.set_node(sample.sinus_node, sinus_rate)
  marks = settled_minute(edit heart).marks
  notes: [Note] = [:atrium_sensed, :atrium_echo, :ventricle_paced]
  expect notes.map(note => marks.count(mark => mark.note == note)) == counts
}
