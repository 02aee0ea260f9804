// What happens when a pacer is started again, with new settings or new leads.
import glowheart { Leads, Settings }
import ../sample
import ./hearts { still_heart }
import ./reading { listed, story }

// ---- New settings count from the beats so far

test "pacing carries on while a knob keeps sending the settings" {
  var heart = sample.heart()
  heart.block(sample.av_node)
  heart.remove_node(sample.escape_node)
  heart.start_pacer(sample.leads)
  var strip = heart.advance(3000)
  for _ in 0..50 {
    heart.start_pacer(sample.leads)
    strip.extend(heart.advance(200))
  }

  expect listed(strip.marks.filter(mark => mark.note.source != :caller))
    == List.filled_by(15, i => "AS {846 + 834 * i}, VP {1006 + 834 * i}").join(", ")
  expect strip.marks.count(mark => mark.note.label == "set") == 50
}

test "a new base rate counts from the beats that have already happened" {
  var faster = still_heart()
  expect story(edit faster, 1900) == "block 1, on 1, AP 1000, VP 1160"
  var slower = copy faster
  faster.start_pacer(sample.leads, Settings { base_rate: 100 })
  expect story(edit faster, 3000) == "set 1901, AP 1901, VP 2061, AP 2501, VP 2661"
  slower.start_pacer(sample.leads, Settings { base_rate: 30 })
  expect story(edit slower, 3500) == "set 1901, AP 3000, VP 3160"
}

test "a shorter AV delay sends an overdue pulse at once" {
  var heart = still_heart()
  expect story(edit heart, 1100) == "block 1, on 1, AP 1000"
  heart.start_pacer(sample.leads, Settings { av_delay_ms: 50 })
  expect story(edit heart, 2500) == "set 1101, VP 1101, AP 2051, VP 2101"
}

test "a lower maximum rate holds back a pulse that's on its way" {
  var heart = still_heart()
  _ = heart.advance(1700)
  heart.touch(sample.leads.atrium)
  expect story(edit heart, 1750) == "touch 1701, AS 1701"
  heart.start_pacer(sample.leads, Settings { max_rate: 75 })
  expect story(edit heart, 3000) == "set 1751, VP 1960, AP 2800, VP 2960"
}

test "a beat calls off a pulse that new settings have made overdue" {
  var heart = still_heart()
  _ = heart.advance(1900)
  heart.start_pacer(sample.leads, Settings { base_rate: 100 })
  (spot, marks) =
    each((sample.leads.atrium, "AS 1901, VP 2061"), (sample.leads.ventricle, "VS 1901, AP 2341"))
  heart.touch(spot)
  expect story(edit heart, 2400) == "set 1901, touch 1901, {marks}"
}

test "a longer echo time applies at once, but not to a beat that's already marked" {
  var heart = still_heart()
  _ = heart.advance(1449)
  heart.touch(sample.leads.atrium)
  expect story(edit heart, 1649) == "touch 1450, AS 1450"
  heart.start_pacer(sample.leads, Settings { echo_ms: 600 })
  heart.touch(sample.leads.atrium)
  expect story(edit heart, 2500) == "set 1650, touch 1650, AE 1650, VP 1660, AP 2500"
}

test "a new mode counts from the beats that happened in the old one" {
  var heart = still_heart(Settings { mode: :aai })
  expect story(edit heart, 2500) == "block 1, on 1, AP 1000, AP 2000"
  heart.start_pacer(sample.leads, Settings { mode: :vvi })
  expect story(edit heart, 4000) == "set 2501, VP 2501, VP 3501"
  heart.start_pacer(sample.leads, Settings { mode: :ddd })
  expect story(edit heart, 6000) == "set 4001, AP 4341, VP 4501, AP 5341, VP 5501"
}

// ---- Beginning afresh

test "moving a lead begins afresh" {
  var heart = still_heart()
  _ = heart.advance(1900)
  heart.start_pacer(
    each(
      Leads { ..sample.leads, atrium: sample.sinus_node },
      Leads { ..sample.leads, ventricle: sample.escape_node },
      Leads { atrium: sample.leads.ventricle, ventricle: sample.leads.atrium },
    )
  )
  expect story(edit heart, 3500) == "on 1901, AP 2900, VP 3060"
}

test "starting a pacer that's off begins afresh, even if no time has passed" {
  var heart = still_heart()
  _ = heart.advance(1900)
  heart.stop_pacer()
  heart.start_pacer(sample.leads)
  expect story(edit heart, 3500) == "off 1901, on 1901, AP 2900, VP 3060"
}
