import glowheart { Mode, Settings }
import ../sample

test "the bars fit beside the heart in every millisecond" {
  var heart = sample.heart()
  heart.block(sample.av_node)
  heart.set_node(sample.sinus_node, each(30, 130, 300))
  heart.start_pacer(sample.leads, Settings {
    av_delay_ms: each(1, 160, 700),
    mode: each(Mode.all),
    racing_rate: 125,
    effort: each(0, 100),
  })

  strip = heart.advance(0)
  for _ in 0..6000 {
    expect instruments(heart, strip).all(row => heart.width() + 2 + row.char_count() < 100)
    _ = heart.advance(1)
  }
}

test "effort shortens the bars of the waits, and leaves their scale alone" {
  (settings, blocks) = each(
    (Settings {}, [22, 25]),
    (Settings { effort: 40 }, [13, 17]),
    (Settings { mode: :ddi, effort: 40 }, [10, 13]),
  )
  var heart = sample.heart()
  heart.start_pacer(sample.leads, settings)
  strip = heart.advance(0)
  expect instruments(heart, strip)[5..7].map(row => row.count("█")) == blocks
}

test "the panel shows the mode, a race and a lead that isn't paced" {
  (mode, shown) = each(
    (Mode.ddd, "mode DDD | atrium's wait | ventricle's wait"),
    (:ddi, "mode DDI | atrium's wait | ventricle's wait"),
    (:vvi, "mode VVI | atrium's wait not paced | ventricle's wait"),
    (:aai, "mode AAI | atrium's wait | ventricle's wait not paced"),
  )
  var heart = sample.heart()
  heart.set_node(sample.sinus_node, 300)
  heart.start_pacer(sample.leads, Settings { mode, racing_rate: 180 })
  strip = heart.advance(811)
  rows = instruments(heart, strip)[4..7].map(row => row.replace("█", "").words().list().join(" "))
  expect rows.join(" | ") == shown

  _ = heart.advance(1)
  expect instruments(heart, strip)[4].ends_with(", and a race is on")
}

test "the panel shows an effort that isn't 0, with or without a race" {
  effort = each(1, 100)
  var heart = sample.heart()
  heart.set_node(sample.sinus_node, 300)
  heart.start_pacer(sample.leads, Settings { racing_rate: 180, effort })
  strip = heart.advance(811)
  expect instruments(heart, strip)[4] == "mode              DDD, effort {effort}"

  _ = heart.advance(1)
  expect instruments(heart, strip)[4] == "mode              DDD, effort {effort}, in a race"
}
