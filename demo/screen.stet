// Draws the sample heart and its instruments with a terminal's escape codes.
import glowheart { Chamber, Frame, Heart, Pacer, Spot, Strip, plot }

pub const clear = "\u{1b}[2J"
const home = "\u{1b}[H"
const plain = "\u{1b}[0m"
const end_of_line = "\u{1b}[K"

// The sample heart's atria are above this row.
const ventricles_top = 13

const name_width = 18

pub fn page(heart: Heart, strip: Strip, caption: Str) -> Text {
  frame = heart.frame()
  panel = instruments(heart, strip)
  var text = "{home}{caption}{end_of_line}\n{end_of_line}\n"

  // A character shows two lamps, one above the other.
  for row in 0..frame.height / 2 {
    for x in 0..frame.width {
      upper = color(frame, squeezed(heart, Spot { x, y: 2 * row }))
      lower = color(frame, squeezed(heart, Spot { x, y: 2 * row + 1 }))
      text.add("\u{1b}[38;2;{upper};48;2;{lower}m▀")
    }

    text.add("{plain}  {panel.get(row) else ""}{end_of_line}\n")
  }

  text + "Half speed. For illustration only.{end_of_line}"
}

// Returns the spot to show here. A squeezed chamber is drawn in toward the middle.
fn squeezed(heart: Heart, spot: Spot) -> Spot {
  offset = spot.x - heart.width() / 2
  chamber: Chamber = match (spot.y < ventricles_top, offset < 0) {
    (true, true) => :right_atrium
    (true, false) => :left_atrium
    (false, true) => :right_ventricle
    (false, false) => :left_ventricle
  }

  Spot { ..spot, x: spot.x + offset * heart.squeeze(chamber) / 5000 }
}

fn color(frame: Frame, spot: Spot) -> Text {
  if not (0 <= spot.x < frame.width) { return "0;0;0" }
  glow = Int(frame.brightness_at(spot))
  match frame.lamp(spot) {
    :unlit => "0;0;0"
    :blocked => "60;130;255"
    :ready => "85;12;28"
    :resting => "{min(2 * glow, 255)};{min(2 * glow - 110, 255)};40"
    :firing => "255;250;210"
  }
}

pub fn instruments(heart: Heart, strip: Strip) -> List<Text> {
  var rows =
    Chamber.all.map(chamber => bar(chamber.name.replace("_", " "), heart.squeeze(chamber), 1000))
  if heart.pacer() is some(pacer) {
    longest_ms = longest_wait_ms(pacer)
    rows.push("{"mode".pad_end(name_width)}{status(pacer)}")
    rows.push(countdown("atrium's wait", pacer.atrium_wait, longest_ms))
    rows.push(countdown("ventricle's wait", pacer.ventricle_wait, longest_ms))
  } else {
    rows.append(["", "The pacer is off.", ""])
  }

  // This leaves five rows for the plot's labels, and a race can need them all.
  rows + plot(strip, 50, 8)
}

// The wait that fills a bar. No wait is more than one working beat, plus the longer of the AV delay
// and the ventricle's longest hold. This is that limit at an effort of 0, where the working beat is
// the base rate's and is at its longest. If the scale went by the working beat itself, it would
// shrink along with the waits, and a visitor who pedals would hardly see the bars get shorter.
fn longest_wait_ms(pacer: Pacer) -> Int {
  is_held_back = pacer.settings.mode == :ddi or pacer.is_racing()
  longest_hold_ms = if is_held_back { pacer.slowest_ms } else { pacer.fastest_ms }
  pacer.slowest_ms + max(pacer.settings.av_delay_ms, longest_hold_ms)
}

// The panel has no row to spare, so the effort shares the mode's, and a race then gets fewer words.
fn status(pacer: Pacer) -> Text {
  mode = pacer.settings.mode.name.upper_ascii()
  match (pacer.settings.effort, pacer.is_racing()) {
    (0, false) => mode
    (0, true) => "{mode}, and a race is on"
    (effort, false) => "{mode}, effort {effort}"
    (effort, true) => "{mode}, effort {effort}, in a race"
  }
}

fn countdown(name: Str, wait: Int?, longest_ms: Int) -> Text {
  if wait is some(ms) { bar(name, ms, longest_ms) } else { "{name.pad_end(name_width)}not paced" }
}

fn bar(name: Str, value: Int, full: Int) -> Text {
  "{name.pad_end(name_width)}{"█".repeat((32 * value).ceil_div(full))}"
}
