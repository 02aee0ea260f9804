import ./glowheart { Settings, Strip }
import ./tests/reading { different_gaps, labels }

// A pacer that's set this low never steps in, so its marks show what the heart does by itself.
const listening = Settings { base_rate: 1, av_delay_ms: 10_000 }

// Runs the heart until it has settled, and returns the strip for six more seconds.
fn settled(edit heart: Heart) -> Strip {
  _ = heart.advance(3000)
  heart.advance(6000)
}

test "a healthy heart is left alone" {
  var toy = heart()
  toy.start_pacer(leads)
  strip = settled(edit toy)
  expect labels(strip) == ["AS", "VS"]
  expect different_gaps(strip, :ventricle_sensed) == [834]
}

test "with the AV node blocked, the ventricles fall back on their own slow beat" {
  var toy = heart()
  toy.start_pacer(leads, listening)
  toy.block(av_node)
  expect different_gaps(settled(edit toy), :ventricle_sensed) == [1875]
}

test "with the AV node or both bundles blocked, the pacer follows the atrium" {
  var toy = heart()
  toy.start_pacer(leads)
  toy.block(if each(true, false) { av_node } else { right_bundle + left_bundle })
  strip = settled(edit toy)
  expect labels(strip) == ["AS", "VP"]
  expect different_gaps(strip, :ventricle_paced) == [834]
}

test "with no sinus node, the pacer starts each beat and the heart does the rest" {
  var toy = heart()
  toy.start_pacer(leads)
  toy.remove_node(sinus_node)
  expect labels(settled(edit toy)) == ["AP", "VS"]
}

test "a racing atrium is followed only up to the maximum rate" {
  var toy = heart()
  toy.start_pacer(leads)
  toy.block(av_node)
  toy.set_node(sinus_node, 130)
  expect different_gaps(settled(edit toy), :ventricle_paced).min() == 500
}

test "a touch on a ventricle echoes in the atrium, and doesn't start an endless loop" {
  var toy = heart()
  toy.start_pacer(leads)
  toy.remove_node(sinus_node)
  _ = toy.advance(1500)
  toy.touch(leads.ventricle)
  expect labels(toy.advance(400)) == ["AE", "VS", "touch"]
  expect labels(settled(edit toy)) == ["AP", "VS"]
}

test "a beat draws a small bump, a tall spike and a swell, and then the line is flat" {
  var toy = heart()
  levels = toy.advance(1660).levels
  expect levels[..833].all(level => level == 0)
  expect levels[833..960].max() is some(bump) and 100 <= bump <= 250
  expect levels[960..1080].max() is some(spike) and 900 <= spike <= 1100
  expect levels[1200..1450].max() is some(swell) and 150 <= swell <= 400
  expect levels.last() == 0
}

test "the show is the same however its time is cut into calls" (cuts: [u8]) {
  var whole = heart()
  whole.start_pacer(leads)
  whole.block(av_node)
  var pieces = copy whole
  var strip = pieces.advance(800)
  for ms in cuts.first_items(20) { strip.extend(pieces.advance(ms)) }
  expect strip == whole.advance(strip.levels.size)
  expect pieces == whole
}

test "a scrolling strip keeps just its latest milliseconds" {
  var toy = heart()
  toy.start_pacer(leads)
  var twin = copy toy, strip = toy.advance(2000)
  ms = each(0, 1155, 1156, 2000, 2001)
  strip.keep_last(ms)
  _ = twin.advance(max(2000 - ms, 0))
  expect strip == twin.advance(min(ms, 2000))
}
