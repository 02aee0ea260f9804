// The rules in NOTES.md, checked from outside while visitors press every button at random.
import glowheart { Cell, Heart, Leads, Note, Settings, Spot, Strip, spots_of }
import random

const square = spots_of("###\n###\n###", '#')
const leads = Leads { atrium: Spot { x: 0, y: 0 }, ventricle: Spot { x: 2, y: 2 } }

// These are very fast, so that a short run has many beats. A beat takes 60 ms at the base rate.
const settings = Settings { base_rate: 1000, max_rate: 1700, av_delay_ms: 12, echo_ms: 15 }

fn meddle(edit heart: Heart, edit rng: random.Rng) {
  spot = square[rng.below(square.size)]
  match rng.below(10) {
    0 => heart.block([spot])
    1 | 2 => heart.unblock([spot])
    3 => heart.erase([spot])
    4 | 5 => heart.draw([spot], any_cell(edit rng))
    6 => heart.touch(spot)
    7 => heart.set_node(spot, 500 + rng.below(3000))
    else => heart.remove_node(spot)
  }
}

fn any_cell(edit rng: random.Rng) -> Cell {
  Cell { delay_ms: 1 + rng.below(6), rest_ms: 1 + rng.below(40), chamber: :left_ventricle }
}

fn any_heart(edit rng: random.Rng) -> Heart {
  var heart = Heart.new(3, 3)
  for spot in square { heart.draw([spot], any_cell(edit rng)) }
  heart.start_pacer(leads, settings)
  heart
}

fn times(strip: Strip, notes: [Note]) -> List<Int> {
  strip.marks.filter(mark => notes.has(mark.note)).map(mark => mark.at_ms)
}

test "no cell fires while it's resting" (seed: u32) {
  var rng = random.new(seed), heart = any_heart(edit rng)
  for _ in 0..600 {
    before = square.map(spot => heart.phase(spot))
    if rng.below(10) == 0 { meddle(edit heart, edit rng) }
    _ = heart.advance(1)
    for i, spot in square {
      if before[i] is some(:resting(left)) and left > 1 and heart.phase(spot) is some(phase) {
        expect phase == :resting(left - 1)
      }
    }
  }
}

test "pulses keep to the maximum rate, even as the pacer is switched off and on" (seed: u32) {
  var rng = random.new(seed), heart = any_heart(edit rng), strip = heart.advance(100)
  for _ in 0..80 {
    meddle(edit heart, edit rng)
    if rng.below(8) == 0 { heart.stop_pacer() }
    if rng.below(4) == 0 { heart.start_pacer(leads, settings) }
    strip.extend(heart.advance(rng.below(50)))
  }

  for pulses in [
    times(strip, [:atrium_paced, :atrium_pulse_lost]),
    times(strip, [:ventricle_paced, :ventricle_pulse_lost]),
  ] {
    for i in 1..pulses.size {
      expect (pulses[i] - pulses[i - 1]) * settings.max_rate >= 60_000
    }
  }
}

// A slow model of the pacer, which looks back over the beats so far where the real one counts down.
data History { atrium: List<Int> = [0], ventricle: List<Int> = [0], followed: List<Int> = [] }

const slowest_ms = 60
const fastest_ms = 36

fn History.expected(edit self, now: Int, hears_atrium: Bool, hears_ventricle: Bool) -> Text {
  last_atrium = @atrium[@atrium.size - 1]
  last_ventricle = @ventricle[@ventricle.size - 1]
  first_followed = @followed.first_where(time => time > last_ventricle)
  atrium_due = max(last_ventricle + slowest_ms - settings.av_delay_ms, last_atrium + fastest_ms)
  var ventricle_due = last_ventricle + slowest_ms, labels = ""
  if first_followed is some(time) {
    ventricle_due =
      min(ventricle_due, max(time + settings.av_delay_ms, last_ventricle + fastest_ms))
  }

  if hears_atrium {
    labels = if now - last_ventricle <= settings.echo_ms { "AE" } else { "AS" }
  } else if now == atrium_due and first_followed is none and not hears_ventricle {
    labels = "AP"
  }

  if labels != "" { @atrium.push(now) }
  if labels == "AS" { @followed.push(now) }
  if hears_ventricle or now == ventricle_due {
    @ventricle.push(now)
    labels.add(if hears_ventricle { "VS" } else { "VP" })
  }

  labels
}

fn starts_firing(before: Heart, after: Heart, spot: Spot) -> Bool {
  before.phase(spot) is not some(:firing(_)) and after.phase(spot) is some(:firing(_))
}

test "the strip marks each beat and pulse just when a plain model of the pacer does" (seed: u32) {
  var rng = random.new(seed), heart = any_heart(edit rng), history = History {}
  for now in 1..=1000 {
    if rng.below(15) == 0 { meddle(edit heart, edit rng) }

    // What the leads should hear is what a copy of the heart does with no pacer.
    var unpaced = copy heart
    unpaced.stop_pacer()
    _ = unpaced.advance(1)
    atrium = starts_firing(heart, unpaced, leads.atrium)
    ventricle = starts_firing(heart, unpaced, leads.ventricle)

    marks = heart.advance(1).marks.filter(mark => mark.note.source != :caller)
    expect marks.map(mark => mark.note.label.trim_suffix("?")).join("")
      == history.expected(now, atrium, ventricle)
  }
}
