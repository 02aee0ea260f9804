import ./cell { Delay, Rest }
import ./plane { Column, Line }

// Returns planes that hold `value` in one cell, and 0 in the others.
fn sliced<n>(value: Int, x: Column, y: Line) -> [Plane; n] {
  var planes = [blank; n]
  for b in 0..n { planes[b][y] = u64((value >> b) & 1) << x }
  planes
}

test "a cell that's always stimulated fires, passes on, rests and only then fires again" (
  delay_ms: Delay,
  rest_ms: Rest,
  x: Column,
  y: Line,
) {
  [cell] = sliced<1>(1, x, y)
  delays = sliced<delay_bits>(delay_ms, x, y)
  rests = sliced<countdown_bits>(rest_ms, x, y)
  var counters = Counters {}, fired_at = List<Int>(), passed_at = List<Int>()
  for now in 0..=delay_ms + rest_ms {
    ended = counters.count_down()
    if counters.start_rest(ended, rests) == cell { passed_at.push(now) }
    if counters.fire(cell, delays) == cell { fired_at.push(now) }
  }

  expect fired_at == [0, delay_ms + rest_ms]
  expect passed_at == [delay_ms]
}

test "a countdown stops at 0" {
  var counters = Counters {}
  expect counters.count_down() == blank
  expect counters == Counters {}
}
