// The pulse strip: what happened in a stretch of time.

// A pulse is lost if the cell under its lead was busy, blocked or missing.
pub table Note         | label: Str {
  atrium_sensed        | "AS"
  atrium_echo          | "AE"
  atrium_paced         | "AP"
  atrium_pulse_lost    | "AP?"
  ventricle_sensed     | "VS"
  ventricle_paced      | "VP"
  ventricle_pulse_lost | "VP?"
  touched              | "touch"
  blocked              | "block"
  unblocked            | "open"
  pacer_on             | "on"
  pacer_off            | "off"
}

pub data Mark { at_ms: Int, note: Note }

// The marks are in order of time.
pub data Strip { first_ms: Int, marks: List<Mark> = [] }
