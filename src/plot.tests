import ./strip { Mark }

fn spike_at(at: Int, height: i32) -> List<i32> {
  List.filled_by(800, i => if i == at { height } else { 0 })
}

test "a spike of one millisecond shows, and so does every label" {
  marks: List<Mark> = [
    Mark { at_ms: 1, note: :atrium_sensed },
    Mark { at_ms: 451, note: :ventricle_paced },
    Mark { at_ms: 452, note: :blocked },
    Mark { at_ms: 800, note: :pacer_off },
  ]

  expect plot(Strip { first_ms: 1, levels: spike_at(420, 1100), marks }, 8, 2)
    == ["    ⡇   ", "⠒⠒⠒⠒⠓⠒⠒⠒", "AS", "    VP", "   block", "     off"]
}

test "any levels fit the plot" (levels: List<i32>, columns: u8, rows: u8) {
  lines = plot(Strip { first_ms: 1, levels }, 1 + Int(columns), 1 + Int(rows) % 10)
  expect lines.size == 1 + Int(rows) % 10
  expect lines.all(line => line.char_count() == 1 + Int(columns))
  expect lines.all(line => line.is_blank()) == levels.is_empty()
}
