// What a visitor's pedaling does to the sample heart.
import glowheart { BadSettings, Mode, Settings }
import ../sample
import ./hearts { blocked_heart, fluttering_heart, still_heart, watchful, without_sinus_node }
import ./reading { counted, labels, listed, outline, settled_minute, story, times }

type Effort = Int where 0 <= it <= 100

// ---- The waits go by the working beat

test "effort speeds up a still heart, even while the pedals keep sending it" {
  settings = Settings { effort: 30 }
  is_resent = each(false, true)
  var heart = still_heart(settings), strip = heart.advance(0)
  for _ in 0..22 {
    strip.extend(heart.advance(100))
    if is_resent { heart.start_pacer(sample.leads, settings) }
  }

  expect listed(strip.marks.filter(mark => mark.note.source != :caller))
    == "AP 667, VP 827, AP 1334, VP 1494, AP 2001, VP 2161"

  pacer = heart.pacer() else panic("the pacer is on")
  expect pacer.atrium_wait == 468 and pacer.ventricle_wait == 628
  expect pacer.settings.base_rate == 60 and pacer.settings.effort == 30
}

test "a healthy heart takes no notice of effort, and is only paced once it falls behind" {
  var heart = sample.heart()
  heart.start_pacer(sample.leads, Settings { mode: :aai, effort: 10 })
  expect story(edit heart, 2000) == "on 1, AS 846, VS 988, AS 1680, VS 1822"
  heart.start_pacer(sample.leads, Settings { mode: :aai, effort: 20 })
  expect story(edit heart, 3500) == "set 2001, AP 2430, VS 2580, AP 3180, VS 3330"
}

test "on the default settings, a small effort leaves a healthy heart alone" {
  var heart = sample.heart()
  heart.start_pacer(sample.leads, Settings { effort: 10 })
  expect labels(heart.advance(70_000)) == ["AS", "VS", "on"]
}

test "DDI holds the ventricle back for the working beat" {
  var heart = blocked_heart(Settings { mode: :ddi, effort: 15 })
  heart.set_node(sample.sinus_node, 100)
  expect story(edit heart, 2500)
    == "block 1, on 1, AS 612, VP 800, AS 1212, VP 1600, AE 1812, AP 2312, VP 2472"
}

test "a race eases the ventricle down to the working beat" {
  var heart = fluttering_heart(Settings { ..watchful, effort: 15 })
  expect outline(edit heart, 5000)
    == "VP 572, race 812, VP 1172, VP 1772, VP 2472, VP 3272, VP 4072, VP 4872"
}

test "the working beat leaves room for the AV delay and the echo time" {
  (effort, marks) =
    each((75, "AP 445, VP 605, AP 890, VP 1050"), (100, "AP 441, VP 601, AP 882, VP 1042"))
  var heart = still_heart(Settings { max_rate: 200, effort })
  expect story(edit heart, 1100) == "block 1, on 1, {marks}"
}

// ---- A fast atrium

test "the base rate plus the effort isn't a floor for the ventricle when the atrium is fast" {
  (sinus_rate, minute) = each((72, "120 AP, 120 VP"), (130, "43 AE, 87 AS, 87 VP"))
  var heart = blocked_heart(Settings { effort: 60 })
  heart.set_node(sample.sinus_node, sinus_rate)
  expect counted(settled_minute(edit heart)) == minute
}

test "in DDI, effort can start pulses in an atrium that's already faster" {
  (effort, atrium_pulses, ventricle_pulses) = each((0, 0, 60), (10, 35, 70))
  var heart = blocked_heart(Settings { mode: :ddi, effort })
  heart.set_node(sample.sinus_node, 100)
  minute = settled_minute(edit heart)
  expect times(minute, [:atrium_paced]).size == atrium_pulses
  expect times(minute, [:ventricle_paced]).size == ventricle_pulses
}

// ---- A change of effort

test "a new effort counts from the beats that have already happened" {
  var heart = still_heart(Settings { mode: :vvi })
  expect story(edit heart, 2700) == "block 1, on 1, VP 1000, VP 2000"
  heart.start_pacer(sample.leads, Settings { mode: :vvi, effort: 40 })
  expect story(edit heart, 4000) == "set 2701, VP 2701, VP 3301, VP 3901"
  heart.start_pacer(sample.leads, Settings { mode: :vvi, effort: 0 })
  expect heart.pacer()?.ventricle_wait == 901
  expect story(edit heart, 6000) == "set 4001, VP 4901, VP 5901"
}

test "an effort that's refused changes nothing" {
  var heart = still_heart(Settings { mode: :vvi, effort: 30 })
  expect story(edit heart, 700) == "block 1, on 1, VP 667"
  for effort in [-1, 101] {
    settings = Settings { mode: :vvi, effort }
    expect heart.start_pacer(sample.leads, settings) fails BadSettings.effort_out_of_range
  }

  expect story(edit heart, 1400) == "VP 1334"
}

// ---- The maximum rate still holds

test "no effort takes a lead past the maximum rate, in any mode" {
  (mode, marks) = each(
    (Mode.ddd, "AP 500, VP 660, AP 1000, VP 1160, AP 1500"),
    (:ddi, "AP 500, VP 660, AP 1000, VP 1160, AP 1500"),
    (:vvi, "VP 500, VP 1000, VP 1500"),
    (:aai, "AP 500, AP 1000, AP 1500"),
  )
  var heart = still_heart(Settings { mode, effort: each(60, 61, 100) })
  expect story(edit heart, 1500) == "block 1, on 1, {marks}"
}

test "no effort has a fluttering atrium followed past the maximum rate, in DDI or a race" {
  var heart =
    fluttering_heart(Settings { ..watchful, mode: each(:ddd, :ddi), echo_ms: 0, effort: 100 })
  expect outline(edit heart, 2500) == "VP 500, race 812, VP 1000, VP 1500, VP 2000, VP 2500"
}

test "the atrium's wait after the ventricle goes by the working beat, up to the maximum rate" {
  var heart = still_heart(Settings { effort: 100 })
  _ = heart.advance(399)
  heart.touch(sample.leads.ventricle)
  expect story(edit heart, 1000) == "touch 400, VS 400, AP 740, VP 900"
}

// ---- The chambers stay in step

test "no touch leaves a heart beating backward while a visitor pedals" (effort: Effort, at: u16) {
  var heart = without_sinus_node(Settings { effort })
  _ = heart.advance(at % 3000)
  heart.touch(each(sample.leads.atrium, sample.leads.ventricle))
  _ = heart.advance(3000)
  expect labels(heart.advance(2000)) == ["AP", "VS"]
}

test "hard pedaling keeps the chambers in step after a touch, on a low maximum rate" {
  var heart = still_heart(Settings { max_rate: 80, effort: 100 })
  expect story(edit heart, 1200) == "block 1, on 1, AP 750, VP 910"
  heart.touch(sample.leads.ventricle)
  expect story(edit heart, 3000) == "touch 1201, VS 1201, AP 1791, VP 1951, AP 2541, VP 2701"
  expect heart.pacer()?.working_ms == 750 and heart.pacer()?.settings.effort == 100

  _ = heart.advance(600_000)
  expect story(edit heart, 603_750) == "AP 603291, VP 603451"
}

test "hard pedaling keeps the chambers in step after a touch, on the usual maximum rate" {
  var heart = still_heart(Settings { effort: 100 })
  _ = heart.advance(1450)
  heart.touch(sample.leads.ventricle)
  expect story(edit heart, 2500) == "touch 1451, VS 1451, AP 1791, VP 1951, AP 2291, VP 2451"
  expect heart.pacer()?.working_ms == 500
}
