// What AAI, VVI and DDI each do for the sample heart.
import glowheart { Settings }
import ../sample
import ./hearts { blocked_heart, still_heart, without_sinus_node }
import ./reading { story }

test "AAI stands in for the sinus node, but leaves blocked ventricles to their own slow beat" {
  var heart = without_sinus_node(Settings { mode: :aai })
  expect story(edit heart, 2500) == "on 1, AP 1000, VS 1150, AP 2000, VS 2150"
  heart.block(sample.av_node)
  expect story(edit heart, 6000)
    == "block 2501, AP 3000, AP 4000, VS 4025, AP 5000, VS 5900, AP 6000"
  expect heart.pacer() is some(pacer) and pacer.atrium_wait == 1000 and pacer.ventricle_wait is none
}

test "in AAI the ventricle doesn't call off the atrium's pulse, and an echo restarts its wait" {
  var heart = still_heart(Settings { mode: :aai })
  _ = heart.advance(999)
  heart.touch(sample.leads.ventricle)
  expect story(edit heart, 1200) == "touch 1000, AP 1000, VS 1000"
  heart.touch(sample.leads.atrium)
  expect story(edit heart, 2500) == "touch 1201, AE 1201, AP 2201"
}

test "VVI paces the ventricle whatever the atrium does" {
  var heart = blocked_heart(Settings { mode: :vvi })
  expect story(edit heart, 3000)
    == "block 1, on 1, AS 846, VP 1000, AS 1680, VP 2000, AS 2514, VP 3000"
  expect heart.pacer() is some(pacer) and pacer.ventricle_wait == 1000 and pacer.atrium_wait is none
}

test "DDI follows the atrium no faster than the base rate, and paces it if it stops" {
  var heart = blocked_heart(Settings { mode: :ddi })
  expect story(edit heart, 2100) == "block 1, on 1, AS 846, VP 1006, AS 1680, VP 2006"
  heart.remove_node(sample.sinus_node)
  expect story(edit heart, 4500) == "AP 2846, VP 3006, AP 3846, VP 4006"
}
