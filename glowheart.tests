const quick = Cell { delay_ms: 1, rest_ms: 50 }
const left_end = Spot { x: 0, y: 0 }
const middle = Spot { x: 2, y: 0 }
const right_end = Spot { x: 4, y: 0 }

// Five cells in a row.
fn strand() -> Heart {
  var heart = Heart.new(5, 1)
  heart.draw(spots_of("#####", '#'), quick)
  heart
}

// Runs a heart, and returns the times at which one of its quick cells fired.
fn firing_times(edit heart: Heart, spot: Spot, ms: Size) -> List<Int> {
  var times = List<Int>()
  for _ in 0..ms {
    _ = heart.advance(1)
    if heart.phase(spot) is some(:firing(_)) { times.push(heart.now_ms) }
  }

  times
}

expect spots_of("é#\n\n#", '#') == [Spot { x: 1, y: 0 }, Spot { x: 0, y: 2 }]

test "a touch starts one wave" {
  var heart = strand()
  heart.touch(left_end)
  expect firing_times(edit heart, right_end, 200) == [5]
}

test "a pathway can be blocked, opened and erased while the toy runs" {
  var heart = strand()
  heart.set_node(left_end, 600)
  expect firing_times(edit heart, right_end, 250) == [104, 204]
  heart.block([middle])
  expect firing_times(edit heart, right_end, 200) == []
  heart.unblock([middle])
  expect firing_times(edit heart, right_end, 100) == [504]
  heart.erase([middle])
  expect firing_times(edit heart, right_end, 200) == []
}

test "a slow node takes over only when the fast one stops" {
  var heart = strand()
  heart.set_node(left_end, 600)
  heart.set_node(right_end, 400)
  expect firing_times(edit heart, right_end, 250) == [104, 204]
  heart.remove_node(left_end)
  expect firing_times(edit heart, right_end, 300) == [354, 504]
}

test "a node that's faster than its cell can rest loses beats" {
  var heart = strand()
  heart.set_node(left_end, 2000)
  expect firing_times(edit heart, left_end, 160) == [30, 90, 150]
}

test "a node keeps beating while its rate is set again and again" {
  var heart = strand(), times = List<Int>()
  for _ in 0..25 {
    heart.set_node(left_end, 600)
    times.append(firing_times(edit heart, left_end, 10))
  }

  expect times == [100, 200]
}

test "a spot that's off the grid is refused, and nothing changes" {
  var heart = strand()
  spot = each(Spot { x: 5, y: 0 }, Spot { x: 0, y: 1 }, Spot { x: -1, y: 0 }, Spot { x: 0, y: -1 })
  expect heart.draw([middle, spot], Cell { delay_ms: 9, rest_ms: 9 }) fails OffGrid { .. }
  expect heart.erase([middle, spot]) fails OffGrid { .. }
  expect heart.block([middle, spot]) fails OffGrid { .. }
  expect heart.unblock([middle, spot]) fails OffGrid { .. }
  expect heart.touch(spot) fails OffGrid { .. }
  expect heart.set_node(spot, 60) fails OffGrid { .. }
  expect heart.phase(spot) is none
  expect heart == strand()
}
