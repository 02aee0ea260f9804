import glowheart { Strip }
import system { FakeStdout }
import ../tests/hearts { is_racing }
import ../tests/reading { gaps }

test "the strips tell the story that their captions do" {
  var stdout = FakeStdout.new()
  with Console = edit stdout { print_strips() }
  printed = stdout.out.utf8_lossy()
  parts = printed.split_text("\n\n")
  plots = Map.of(Scene.all, scene => (scene, parts[Int(scene)].cut('\n').1 else ""))
  for (scene, shown) in [
    (Scene.healthy, ""),
    (:one_branch, ""),
    (:full_block, ""),
    (:paced, "AS VP"),
    (:racing, "AS VP"),
    (:silent, "AP VP"),
    (:recovered, "AS AP VS"),
    (:aai, "AS AP VS"),
    (:vvi, "AS VP"),
    (:pedaling, "AP VP"),
  ] {
    expect ["AS", "AP", "VS", "VP"].filter(label => plots[scene].contains(label)).join(" ") == shown
  }

  // A node that's switched on waits a whole beat, so the pacer supplies one more before it.
  expect plots[:recovered].count("AP") == 1

  // A node that's slowed finishes its running wait, so it's heard once more.
  expect plots[:aai].count("AS") == 1
}

test "a page fits the terminal at every stage of a beat" {
  var heart = sample.heart()
  begin(:paced, edit heart)
  for _ in 0..12 {
    strip = heart.advance(100)
    expect screen.page(heart, strip, "").lines().size == 23
  }
}

test "no caption or label is cut off in any frame of the tour" {
  var heart = sample.heart(), strip = heart.advance(shown_ms)
  for scene in Scene.all {
    expect scene.caption.size < 100
    begin(scene, edit heart)
    for _ in 0..scene_ms / frame_ms {
      strip.extend(heart.advance(frame_ms))
      strip.keep_last(shown_ms)
      panel = screen.instruments(heart, strip)
      expect panel.size <= heart.height() / 2
      expect panel.all(row => heart.width() + 2 + row.char_count() < 100)
    }
  }
}

test "the scenes about modes, races and effort have the rates that their captions give" {
  var heart = sample.heart(), strips = Map<Scene, Strip>()
  _ = heart.advance(each(0, shown_ms))  // The played tour starts later than the printed one.
  for scene in Scene.all {
    begin(scene, edit heart)
    strips[scene] = heart.advance(scene_ms)
    expect is_racing(heart) == (scene == :ridden_out)
    expect screen.page(heart, strips[scene], "").contains("effort 40") == (scene == :pedaling)
  }

  expect gaps(strips[:aai], :ventricle_sensed).min() == 1875
  expect gaps(strips[:vvi], :ventricle_paced).max() == 1000
  expect gaps(strips[:vvi], :ventricle_paced).min() == 1000
  expect gaps(strips[:chased], :ventricle_paced).last_items(5) == [600, 600, 600, 600, 600]
  var easing = gaps(strips[:ridden_out], :ventricle_paced)
  easing.dedup()
  expect easing == [600, 700, 800, 900, 1000]
  expect gaps(strips[:calmed], :ventricle_paced).last() == 834
  expect gaps(strips[:pedaling], each(:atrium_paced, :ventricle_paced)).last_items(8) == [600; 8]
}
