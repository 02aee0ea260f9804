import ../tests/reading { starts_of }
import ./strip { Mark, Note }

fn spike_at(at: Int, height: i32) -> List<i32> {
  List.filled_by(800, i => if i == at { height } else { 0 })
}

test "a spike of one millisecond shows, and so does every label" {
  marks: List<Mark> = [
    Mark { at_ms: 1, note: :atrium_sensed },
    Mark { at_ms: 451, note: :ventricle_paced },
    Mark { at_ms: 452, note: :blocked },
    Mark { at_ms: 800, note: :pacer_off },
  ]

  expect plot(Strip { first_ms: 1, levels: spike_at(420, 1100), marks }, 8, 2)
    == ["    ⡇   ", "⠒⠒⠒⠒⠓⠒⠒⠒", "AS", "    VP", "   block", "     off"]
}

test "each lead's labels have a row, and so do the caller's" {
  marks = List.filled_by(Note.all.size, i => Mark { at_ms: 1 + 50 * i, note: Note.all[i] })
  rows = plot(Strip { first_ms: 1, levels: spike_at(0, 0), marks }, 100, 1)
  expect rows[1..].map(row => row.words().list().join(" "))
    == ["AS AE AP AP? race calm", "VS VP VP?", "touch block open on off set"]
}

test "a mark from outside the strip's time isn't drawn" {
  marks: List<Mark> = [Mark { at_ms: each(0, 801), note: :touched }]
  expect plot(Strip { first_ms: 1, levels: spike_at(0, 0), marks }, 8, 1).size == 1
}

test "any levels fit the plot" (levels: List<i32>, columns: u8, rows: u8) {
  lines = plot(Strip { first_ms: 1, levels }, 1 + Int(columns), 1 + Int(rows) % 10)
  expect lines.size == 1 + Int(rows) % 10
  expect lines.all(line => line.char_count() == 1 + Int(columns))
  expect lines.all(line => line.is_blank()) == levels.is_empty()
}

// If a label's time grows with the number of rows, this runs out of time.
test "a block or a touch on every cell of a wall can be plotted" {
  (note, labels) = each((Note.blocked, 512 * 512), (:touched, 1))
  marks = List.filled(512 * 512, Mark { at_ms: 401, note })
  rows = plot(Strip { first_ms: 1, levels: spike_at(0, 0), marks }, 10, 1)
  expect rows.size == 1 + labels
  expect rows[1..].all(row => row == "     {note.label}")
}

// Few moments and few columns, so that labels collide, in any order of time.
type Crowd = List<(u8, Note)> where it.size <= 40

// The column where a mark's label belongs, in a strip of 16 ms.
fn place_of(mark: Mark, columns: Int) -> Int {
  ((mark.at_ms - 1) * columns / 16).clamp(0, max(columns - mark.note.label.size, 0))
}

test "a label is drawn whole, under its moment, in the first row with room" (crowd: Crowd) {
  columns = each(1, 4, 9, 32)
  marks = crowd.map(((at, note)) => Mark { at_ms: 1 + Int(at) % 16, note })
  var rows = List<Text>()
  for count in 1..=marks.size {
    (before, mark) = (rows, marks[count - 1])
    if mark.note.source != :caller { continue }
    strip = Strip { first_ms: 1, levels: List.filled(16, 0), marks: marks[..count] }
    rows = label_rows(strip, :caller, columns)

    column = place_of(mark, columns)
    label = mark.note.label
    is_left_out = label is "set" | "touch"
      and starts_of(before, label).any(start => (start - column).abs() <= label.size)
    if is_left_out {
      expect rows == before
      continue
    }

    row = before.find_where(text => text.size < column) else before.size
    var expected = copy before
    expected.grow_to(row + 1, "")
    expected[row] = expected[row].pad_end(column) + label
    expect rows == expected
  }
}

test "a plot hides nothing, and no `set` or `touch` crowds one of the same word" (crowd: Crowd) {
  columns = each(1, 4, 9, 16, 32)
  marks = crowd.map(((at, note)) => Mark { at_ms: 1 + Int(at) % 16, note })
  rows = plot(Strip { first_ms: 1, levels: List.filled(16, 0), marks }, columns, 1)[1..]
  for note in Note.all {
    starts = starts_of(rows, note.label)
    places = marks.filter(mark => mark.note == note).map(mark => place_of(mark, columns))
    if note.label is "set" | "touch" {
      expect starts.all(start => places.has(start))
      expect places.all(place => starts.any(start => (start - place).abs() <= note.label.size))
      for i in 1..starts.size { expect starts[i] - starts[i - 1] > note.label.size }
    } else {
      expect starts == places.sorted()
    }
  }
}
