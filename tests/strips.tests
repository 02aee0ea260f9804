// How tests read a strip.
import glowheart { Heart, Mark, Note, Strip }

pub fn listed(marks: [Mark]) -> Text {
  marks.map(mark => "{mark.note.label} {mark.at_ms}").join(", ")
}

// Runs the heart up to a time, and lists its marks.
pub fn story(edit heart: Heart, until: Int) -> Text {
  listed(heart.advance(until - heart.now_ms).marks)
}

// Runs the heart up to a time, and lists just the ventricle's pulses and the turns of a race.
pub fn outline(edit heart: Heart, until: Int) -> Text {
  notes: [Note] = [:ventricle_paced, :race_began, :race_ended]
  listed(heart.advance(until - heart.now_ms).marks.filter(mark => notes.has(mark.note)))
}

// Returns the different labels that a strip has, in alphabetical order.
pub fn labels(strip: Strip) -> List<Str> {
  Set.of(strip.marks.map(mark => mark.note.label)).keys().sorted()
}
