import system { FakeStdout }

test "the strips tell the story that their captions do" {
  var stdout = FakeStdout.new()
  with Console = edit stdout { print_strips() }
  printed = stdout.out.utf8_lossy()
  scenes = printed.split_text("\n\n").map(scene => scene.cut('\n').1 else "")
  labels = scenes.map(scene => {
    ["AS", "AP", "VS", "VP"].filter(label => scene.contains(label)).join(" ")
  })

  expect labels[..7] == ["", "", "", "AS VP", "AS VP", "AP VP", "AS AP VS"]

  // A node that's switched on waits a whole beat, so the pacer supplies one more before it.
  expect scenes[6].count("AP") == 1
}

test "a page fits the terminal at every stage of a beat" {
  var heart = sample.heart()
  begin(:paced, edit heart)
  for _ in 0..12 {
    strip = heart.advance(100)
    expect screen.page(heart, strip, "").lines().size == 23
  }
}
