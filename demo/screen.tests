import glowheart { Mode, Settings }
import ../sample

test "the bars fit beside the heart in every millisecond" {
  var heart = sample.heart()
  heart.block(sample.av_node)
  heart.set_node(sample.sinus_node, each(30, 130, 300))
  heart.start_pacer(sample.leads, Settings {
    av_delay_ms: each(1, 160, 700),
    mode: each(Mode.all),
    racing_rate: 125,
  })

  strip = heart.advance(0)
  for _ in 0..6000 {
    expect instruments(heart, strip).all(row => heart.width() + 2 + row.char_count() < 100)
    _ = heart.advance(1)
  }
}
