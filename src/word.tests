import ./cell { Delay, Rest }

type Lane = Int where 0 <= it < 64

// Returns planes that hold `value` in one lane, and 0 in the others.
fn sliced<n>(value: Int, lane: Lane) -> [u64; n] {
  var planes = [u64(0); n]
  for b in 0..n { planes[b] = u64((value >> b) & 1) << lane }
  planes
}

test "a cell that's always stimulated fires, passes on, rests and only then fires again" (
  delay_ms: Delay,
  rest_ms: Rest,
  lane: Lane,
) {
  cell = u64(1) << lane
  delays = sliced<delay_bits>(delay_ms, lane)
  rests = sliced<countdown_bits>(rest_ms, lane)
  var word = Word {}, fired_at = List<Int>(), passed_at = List<Int>()
  for now in 0..=delay_ms + rest_ms {
    ended = word.count_down()
    if word.start_rest(ended, rests) == cell { passed_at.push(now) }
    if word.fire(cell, delays) == cell { fired_at.push(now) }
  }

  expect fired_at == [0, delay_ms + rest_ms]
  expect passed_at == [delay_ms]
}

test "a countdown stops at 0" {
  var word = Word {}
  expect word.count_down() == 0
  expect word == Word {}
}
