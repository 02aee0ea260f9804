// The pulse strip: what happened in a stretch of time.

pub type Source = atrium | ventricle | caller

// A pulse is lost if the cell under its lead was busy, blocked or missing. A finger or the pedals
// can make hundreds of marks a second, so a plot may leave out those labels where they crowd.
pub table Note         | label: Str | source: Source | may_be_left_out: Bool = false {
  atrium_sensed        | "AS"       | :atrium
  atrium_echo          | "AE"       | :atrium
  atrium_paced         | "AP"       | :atrium
  atrium_pulse_lost    | "AP?"      | :atrium
  race_began           | "race"     | :atrium
  race_ended           | "calm"     | :atrium
  ventricle_sensed     | "VS"       | :ventricle
  ventricle_paced      | "VP"       | :ventricle
  ventricle_pulse_lost | "VP?"      | :ventricle
  touched              | "touch"    | :caller        | true
  blocked              | "block"    | :caller
  unblocked            | "open"     | :caller
  pacer_on             | "on"       | :caller
  pacer_off            | "off"      | :caller
  pacer_set            | "set"      | :caller        | true
}

pub data Mark { at_ms: Int, note: Note }

// It has the line's height for each millisecond from `first_ms` on, and its marks in order of time.
pub data Strip { first_ms: Int, levels: List<i32> = [], marks: List<Mark> = [] }

// Adds the strip that comes right after this one.
pub fn Strip.extend(edit self, later: Strip) {
  require later.first_ms == @first_ms + @levels.size

  @levels.extend(later.levels)
  @marks.extend(later.marks)
}

// Drops all but the latest milliseconds, as a scrolling display does.
pub fn Strip.keep_last(edit self, ms: Size) {
  if @levels.size <= ms { return }
  dropped = @levels.size - ms
  first_ms = @first_ms + dropped
  @levels.remove_range(0, dropped)
  @marks.retain(mark => mark.at_ms >= first_ms)
  @first_ms = first_ms
}
