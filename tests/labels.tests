// What a plot of the sample heart shows when a visitor's calls come thick and fast.
import glowheart { Settings, plot }
import ../sample
import ./reading { starts_of }

test "pedals that report often take one row of the plot, and the strip keeps every report" {
  (every_ms, shown, step) = each((10, 12, 4), (100, 10, 5))
  var heart = sample.heart()
  heart.block(sample.av_node)
  heart.start_pacer(sample.leads)
  _ = heart.advance(1000)
  var strip = heart.advance(0)
  while heart.now_ms < 4000 {
    heart.start_pacer(sample.leads, Settings { effort: 30 })
    strip.extend(heart.advance(every_ms))
  }

  expect strip.marks.count(mark => mark.note == :pacer_set) == 3000 / every_ms
  rows = plot(strip, 50, 8)
  expect rows.size == 11
  expect starts_of(rows[10..], "set") == List.filled_by(shown, i => i * step)
  expect rows[10].count("set") == shown
}

test "a dragged finger gets few labels, while each block and unblock gets its own" {
  var heart = sample.heart()
  heart.start_pacer(sample.leads)
  _ = heart.advance(1000)
  var strip = heart.advance(0)
  for now in 1000..4000 by 10 {
    if now <= 1490 { heart.touch(sample.leads.ventricle) }
    if now is 2000 | 2020 { heart.block(sample.av_node) }
    if now == 2010 { heart.unblock(sample.av_node) }
    strip.extend(heart.advance(10))
  }

  rows = plot(strip, 50)
  expect starts_of(rows, "touch") == [0, 6]
  expect starts_of(rows, "block") == [16, 17] and starts_of(rows, "open") == [16]
  expect ["touch", "block", "open"].map(label => rows.sum(row => row.count(label))) == [2, 2, 1]
}
