import ./tests/reading { story }

const quick = Cell { delay_ms: 1, rest_ms: 50 }
const left_end = Spot { x: 0, y: 0 }
const middle = Spot { x: 2, y: 0 }
const right_end = Spot { x: 4, y: 0 }

// Five cells in a row.
fn strand() -> Heart {
  var heart = Heart.new(5, 1)
  heart.draw(spots_of("#####", '#'), quick)
  heart
}

// Runs a heart, and returns the times at which one of its quick cells fired.
fn firing_times(edit heart: Heart, spot: Spot, ms: Size) -> List<Int> {
  var times = List<Int>()
  for _ in 0..ms {
    _ = heart.advance(1)
    if heart.phase(spot) is some(:firing(_)) { times.push(heart.now_ms) }
  }

  times
}

expect spots_of("é#\n\n#", '#') == [Spot { x: 1, y: 0 }, Spot { x: 0, y: 2 }]

test "each character that a reader sees is one cell, and counts as its first code point" {
  hearts = "\u{2764}\u{fe0f}".repeat(3)
  flag_and_thumb = "\u{1f1e8}\u{1f1ed}#\u{1f44d}\u{1f3fd}#"
  family = "\u{1f468}\u{200d}\u{1f469}\u{200d}\u{1f467}#"
  accented = "e\u{301}#e#"
  expect drawn_at(hearts, '\u{2764}') == [0, 1, 2]
  expect drawn_at(flag_and_thumb, '#') == [1, 3]
  expect drawn_at(family, '#') == [1] and drawn_at(family, '\u{1f469}') == []
  expect drawn_at(accented, 'e') == [0, 2] and drawn_at(accented, '#') == [1, 3]
  expect drawn_at(accented, '\u{301}') == [] and drawn_at(accented, '\u{e9}') == []
}

fn drawn_at(row: Str, symbol: Char) -> List<Int> { spots_of(row, symbol).map(spot => spot.x) }

test "a wave crosses a row that's drawn as red hearts" {
  var heart = Heart.new(5, 1)
  heart.draw(spots_of("\u{2764}\u{fe0f}".repeat(3), '\u{2764}'), quick)
  heart.touch(left_end)
  expect firing_times(edit heart, middle, 200) == [3]
}

test "a touch starts one wave" {
  var heart = strand()
  heart.touch(left_end)
  expect firing_times(edit heart, right_end, 200) == [5]
}

test "a pathway can be blocked, opened and erased while the toy runs" {
  var heart = strand()
  heart.set_node(left_end, 600)
  expect firing_times(edit heart, right_end, 250) == [104, 204]
  heart.block([middle])
  expect firing_times(edit heart, right_end, 200) == []
  heart.unblock([middle])
  expect firing_times(edit heart, right_end, 100) == [504]
  heart.erase([middle])
  expect firing_times(edit heart, right_end, 200) == []
}

test "a slow node takes over only when the fast one stops" {
  var heart = strand()
  heart.set_node(left_end, 600)
  heart.set_node(right_end, 400)
  expect firing_times(edit heart, right_end, 250) == [104, 204]
  heart.remove_node(left_end)
  expect firing_times(edit heart, right_end, 300) == [354, 504]
}

test "a node that's faster than its cell can rest loses beats" {
  var heart = strand()
  heart.set_node(left_end, 2000)
  expect firing_times(edit heart, left_end, 160) == [30, 90, 150]
}

test "a node keeps beating while its rate is set again and again" {
  var heart = strand(), times = List<Int>()
  for _ in 0..25 {
    heart.set_node(left_end, 600)
    times.append(firing_times(edit heart, left_end, 10))
  }

  expect times == [100, 200]
}

test "a faster rate cuts a node's running wait only if that's longer than a whole new beat" {
  (set_at, fired_at) = each((100, [400, 700]), (900, [1000, 1300]))
  var heart = Heart.new(1, 1)
  heart.draw([left_end], quick)
  heart.set_node(left_end, 60)
  expect firing_times(edit heart, left_end, set_at) == []
  heart.set_node(left_end, 200)
  expect firing_times(edit heart, left_end, 600) == fired_at
}

test "a spot that's off the grid is refused, and nothing changes" {
  var heart = strand()
  spot = each(Spot { x: 5, y: 0 }, Spot { x: 0, y: 1 }, Spot { x: -1, y: 0 }, Spot { x: 0, y: -1 })
  expect heart.draw([middle, spot], Cell { delay_ms: 9, rest_ms: 9 }) fails OffGrid { .. }
  expect heart.erase([middle, spot]) fails OffGrid { .. }
  expect heart.block([middle, spot]) fails OffGrid { .. }
  expect heart.unblock([middle, spot]) fails OffGrid { .. }
  expect heart.touch(spot) fails OffGrid { .. }
  expect heart.set_node(spot, 60) fails OffGrid { .. }
  expect heart.start_pacer(Leads { atrium: spot, ventricle: middle }) fails OffGrid { .. }
  expect heart.start_pacer(Leads { atrium: middle, ventricle: spot }) fails OffGrid { .. }
  expect heart.phase(spot) is none
  expect heart == strand()
}

const ends = Leads { atrium: left_end, ventricle: right_end }

test "the pacer hears the wave that its pulse starts, but not the pulse" {
  var heart = strand()
  heart.start_pacer(ends)
  expect story(edit heart, 2100) == "on 1, AP 1000, VS 1004, AP 2000, VS 2004"
}

test "the pacer bridges a blocked pathway, and stands back once it's open" {
  var heart = strand()
  heart.set_node(left_end, 75)
  heart.start_pacer(ends)
  heart.block([middle])
  expect story(edit heart, 1000) == "on 1, block 1, AS 800, VP 960"
  expect heart.phase(right_end) == :resting(11)
  heart.unblock([middle])
  expect story(edit heart, 2000) == "open 1001, AS 1600, VS 1604"
  heart.stop_pacer()
  expect story(edit heart, 4000) == "off 2001"
}

test "a pulse into a cell that can't fire is marked as lost" {
  var heart = strand()
  heart.start_pacer(ends)
  heart.block([left_end, right_end])
  expect story(edit heart, 1160) == "on 1, block 1, AP? 1000, VP? 1160"
}

test "a pulse into a resting cell is marked as lost, and doesn't disturb its rest" {
  var heart = strand()
  heart.draw([left_end, right_end], Cell { delay_ms: 1, rest_ms: 511 })
  heart.erase([middle])
  heart.touch(left_end)
  heart.touch(right_end)
  _ = heart.advance(10)
  heart.start_pacer(ends, Settings { base_rate: 150, max_rate: 300, av_delay_ms: 100, echo_ms: 0 })
  expect story(edit heart, 510) == "on 11, AP? 410, VP? 510"
  expect heart.phase(left_end) == :resting(3) and heart.phase(right_end) == :resting(3)
  expect story(edit heart, 910) == "AP 810, VP 910"
}

test "starting a pacer over a running one takes the new settings and leads, and waits afresh" {
  var heart = strand()
  heart.erase([middle])
  heart.start_pacer(ends)
  _ = heart.advance(800)
  heart.start_pacer(Leads { atrium: middle, ventricle: left_end }, Settings { base_rate: 100 })
  expect story(edit heart, 1560) == "on 801, AP? 1400, VP 1560"
  expect heart.phase(left_end) == :firing(1) and heart.phase(right_end) == :ready
}

test "a paced beat restarts the node under the lead" {
  var heart = strand()
  heart.set_node(left_end, 50)
  heart.start_pacer(ends)
  expect firing_times(edit heart, left_end, 2000) == [1000, 2000]
}

test "a touch at the last moment calls the pulse off" {
  var heart = strand()
  heart.start_pacer(ends)
  _ = heart.advance(999)
  heart.touch(left_end)
  expect story(edit heart, 1009) == "touch 1000, AS 1000, VS 1004"
}

test "bad settings or leads leave the old pacer running" {
  var heart = strand()
  heart.start_pacer(ends)
  _ = heart.advance(100)
  expect heart.start_pacer(ends, Settings { max_rate: 30 }) fails BadSettings.max_rate_too_low
  expect heart.start_pacer(Leads { atrium: middle, ventricle: middle }) fails LeadsTogether {}
  expect heart.pacer()?.ventricle_wait == 1060
}

test "a refusal says why, and gives the first of several reasons" {
  var heart = strand(), reasons = List<Text>()
  heart.touch(Spot { x: 5, y: 0 }) catch error { reasons.push("{error}") }
  for (leads, settings) in [
    (ends, Settings { effort: 101 }),
    (Leads { atrium: middle, ventricle: middle }, Settings { effort: 101 }),
    (ends, Settings { max_rate: 60, av_delay_ms: 0, racing_rate: 50 }),
  ] {
    heart.start_pacer(leads, settings) catch error { reasons.push("{error}") }
  }

  expect reasons == [
    "(5, 0) is off the grid",
    "effort must be from 0 to 100",
    "the pacer's two leads must be on different spots",
    "max_rate must be above base_rate",
  ]
}

test "a chamber squeezes smoothly while its cells are busy, and then relaxes" {
  var heart = strand()
  heart.draw(spots_of("##", '#'), Cell { delay_ms: 1, rest_ms: 400, chamber: :left_atrium })
  heart.draw(spots_of("   ##", '#'), Cell { delay_ms: 1, rest_ms: 400, chamber: :left_ventricle })
  heart.block([right_end])
  heart.touch(left_end)
  for _ in 0..1000 {
    before = heart.squeeze(:left_atrium)
    _ = heart.advance(1)
    expect (heart.squeeze(:left_atrium) - before).abs() <= 32
    if heart.now_ms == 400 {
      expect Chamber.all.map(chamber => heart.squeeze(chamber)) == [0, 1000, 0, 500]
    }
  }

  expect Chamber.all.all(chamber => heart.squeeze(chamber) == 0)
}

// A strand that belongs to one chamber, and has just been touched.
fn beating(chamber: Chamber) -> Heart {
  var heart = strand()
  heart.draw(spots_of("#####", '#'), Cell { delay_ms: 1, rest_ms: 400, chamber })
  heart.touch(left_end)
  heart
}

test "each chamber moves with its own cells, and no others do" {
  chamber = each(Chamber.all)
  var heart = beating(chamber)
  _ = heart.advance(400)
  for other in Chamber.all {
    expect heart.squeeze(other) == if other == chamber { 1000 } else { 0 }
  }
}

test "the two sides of the heart draw the same line" {
  (right, left) =
    each((Chamber.right_atrium, Chamber.left_atrium), (:right_ventricle, :left_ventricle))
  var right_side = beating(right), left_side = beating(left)
  strip = right_side.advance(600)
  expect strip.levels.any(level => level > 0)
  expect strip == left_side.advance(600)
}

test "a lamp shows its cell's phase, from the start of the longest rest to its end" {
  var heart = Heart.new(2, 1)
  heart.draw([left_end], Cell { delay_ms: 2, rest_ms: 511 })
  heart.touch(left_end)
  var lamps = List<Lamp>()
  for _ in 0..514 {
    _ = heart.advance(1)
    lamps.push(heart.frame().lamp(left_end))
  }

  expect lamps == List.filled(2, Lamp.firing) + List.filled(511, Lamp.resting) + [Lamp.ready]
}

expect Heart.new(5, 3).width() == 5 and Heart.new(5, 3).height() == 3

test "a frame shows what each cell is doing" {
  var heart = strand()
  heart.erase([right_end])
  heart.block([Spot { x: 3, y: 0 }])
  heart.touch(left_end)
  _ = heart.advance(2)
  frame = heart.frame()
  expect frame.brightness == [76, 255, 32, 8, 0]
  expect List.filled_by(5, x => frame.lamp(Spot { x, y: 0 }))
    == [:resting, :firing, :ready, :blocked, :unlit]
}

// If a call's time grows with the number of nodes, this runs out of time.
test "every cell of a wall can be given a node, and have it taken away" {
  var heart = Heart.new(512, 512)
  wall = List.filled_by(512 * 512, i => Spot { x: i % 512, y: i / 512 })
  heart.draw(wall, quick)
  for spot in wall { heart.set_node(spot, 30_000) }
  for spot in wall {
    if spot.x % 2 == 0 { heart.remove_node(spot) }
  }

  _ = heart.advance(2)
  expect wall.all(spot => (heart.phase(spot) == :ready) == (spot.x % 2 == 0))
}
