// How tests read a strip, and a plot of one.
import glowheart { Heart, Mark, Note, Strip }

pub fn listed(marks: [Mark]) -> Text {
  marks.map(mark => "{mark.note.label} {mark.at_ms}").join(", ")
}

// Runs the heart up to a time, and lists its marks.
pub fn story(edit heart: Heart, until: Int) -> Text {
  listed(heart.advance(until - heart.now_ms).marks)
}

// Runs the heart up to a time, and lists just the ventricle's pulses and the turns of a race.
pub fn outline(edit heart: Heart, until: Int) -> Text {
  notes: [Note] = [:ventricle_paced, :race_began, :race_ended]
  listed(heart.advance(until - heart.now_ms).marks.filter(mark => notes.has(mark.note)))
}

// Returns the different labels that a strip has, in alphabetical order.
pub fn labels(strip: Strip) -> List<Str> {
  Set.of(strip.marks.map(mark => mark.note.label)).keys().sorted()
}

// Says how many of each label a strip has, as in "72 AS, 72 VS".
pub fn counted(strip: Strip) -> Text {
  labels(strip)
    .map(label => "{strip.marks.count(mark => mark.note.label == label)} {label}")
    .join(", ")
}

// Runs the heart up to 10,000, and returns the strip for the minute after that.
pub fn settled_minute(edit heart: Heart) -> Strip {
  _ = heart.advance(10_000 - heart.now_ms)
  heart.advance(60_000)
}

pub fn times(strip: Strip, notes: [Note]) -> List<Int> {
  strip.marks.filter(mark => notes.has(mark.note)).map(mark => mark.at_ms)
}

// Returns the time from each mark of one kind to the next.
pub fn gaps(strip: Strip, note: Note) -> List<Int> {
  at = times(strip, [note])
  List.filled_by(max(at.size - 1, 0), i => at[i + 1] - at[i])
}

// A steady beat has just one of these.
pub fn different_gaps(strip: Strip, note: Note) -> List<Int> { Set.of(gaps(strip, note)).keys() }

// Reads back the columns at which a label starts, in whichever row.
pub fn starts_of(rows: [Text], label: Str) -> List<Int> {
  var starts = List<Int>()
  for row in rows {
    var column = 0
    for word in row.split(' ') {
      if word == label { starts.push(column) }
      column += word.size + 1
    }
  }

  starts.sorted()
}
