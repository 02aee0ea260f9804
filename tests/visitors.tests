// Some of the rules in NOTES.md, checked from outside while visitors draw, erase, block and touch
// cells and set nodes at random. The pacer's settings never change here, as they do in
// plain_heart.tests.
import glowheart { Cell, Event, Heard, Heart, Leads, Settings, Spot, spots_of }
import random
import ../src/plain { any_cell }
import ../src/plain_pacer { PlainPacer }
import ./reading { times }

const square = spots_of("###\n###\n###", '#')
const leads = Leads { atrium: Spot { x: 0, y: 0 }, ventricle: Spot { x: 2, y: 2 } }

// These are very fast, so that a short run has many beats. A beat takes 60 ms at the base rate.
const settings = Settings { base_rate: 1000, max_rate: 1700, av_delay_ms: 12, echo_ms: 15 }

fn meddle(edit heart: Heart, edit rng: random.Rng) {
  spot = square[rng.below(square.size)]
  match rng.below(10) {
    0 => heart.block([spot])
    1 | 2 => heart.unblock([spot])
    3 => heart.erase([spot])
    4 | 5 => heart.draw([spot], ventricle_cell(edit rng))
    6 => heart.touch(spot)
    7 => heart.set_node(spot, 500 + rng.below(3000))
    else => heart.remove_node(spot)
  }
}

fn ventricle_cell(edit rng: random.Rng) -> Cell {
  Cell { ..any_cell(edit rng, 6, 40), chamber: :left_ventricle }
}

fn any_heart(edit rng: random.Rng) -> Heart {
  var heart = Heart.new(3, 3)
  for spot in square { heart.draw([spot], ventricle_cell(edit rng)) }
  heart.start_pacer(leads, settings)
  heart
}

test "no cell fires while it's resting" (seed: u32) {
  var rng = random.new(seed), heart = any_heart(edit rng)
  for _ in 0..600 {
    before = square.map(spot => heart.phase(spot))
    if rng.below(10) == 0 { meddle(edit heart, edit rng) }
    _ = heart.advance(1)
    for i, spot in square {
      if before[i] is some(:resting(left)) and left > 1 and heart.phase(spot) is some(phase) {
        expect phase == :resting(left - 1)
      }
    }
  }
}

test "pulses keep to the maximum rate, even as the pacer is switched off and on" (seed: u32) {
  var rng = random.new(seed), heart = any_heart(edit rng), strip = heart.advance(100)
  for _ in 0..80 {
    meddle(edit heart, edit rng)
    if rng.below(8) == 0 { heart.stop_pacer() }
    if rng.below(4) == 0 { heart.start_pacer(leads, settings) }
    strip.extend(heart.advance(rng.below(50)))
  }

  for pulses in [
    times(strip, [:atrium_paced, :atrium_pulse_lost]),
    times(strip, [:ventricle_paced, :ventricle_pulse_lost]),
  ] {
    for i in 1..pulses.size {
      expect (pulses[i] - pulses[i - 1]) * settings.max_rate >= 60_000
    }
  }
}

test "sending the same settings again changes nothing but the caller's marks" (seed: u32) {
  var rng = random.new(seed), heart = any_heart(edit rng)
  for _ in 0..80 {
    meddle(edit heart, edit rng)
    var turned = copy heart
    turned.start_pacer(leads, settings)
    var strip = turned.advance(1 + rng.below(30))
    strip.marks.retain(mark => mark.note != :pacer_set)
    expect strip == heart.advance(strip.levels.size)
    expect turned == heart
  }
}

test "the show is the same however the time between visitors is cut into calls" (seed: u32) {
  var rng = random.new(seed), heart = any_heart(edit rng)
  for _ in 0..30 {
    meddle(edit heart, edit rng)
    var pieces = copy heart
    var strip = pieces.advance(0)
    for _ in 0..3 { strip.extend(pieces.advance(rng.below(15))) }
    expect strip == heart.advance(strip.levels.size)
    expect pieces == heart
  }
}

fn label(lead: Str, event: Event?) -> Text {
  match event {
    none => ""
    some(:sensed) => "{lead}S"
    some(:echo) => "{lead}E"
    some(:paced) => "{lead}P"
  }
}

fn starts_firing(before: Heart, after: Heart, spot: Spot) -> Bool {
  before.phase(spot) is not some(:firing(_)) and after.phase(spot) is some(:firing(_))
}

test "the strip marks each beat and pulse just when a plain model of the pacer does" (seed: u32) {
  var rng = random.new(seed), heart = any_heart(edit rng), model = PlainPacer { settings }
  for _ in 0..1000 {
    if rng.below(15) == 0 { meddle(edit heart, edit rng) }

    // What the leads should hear is what a copy of the heart does with no pacer.
    var unpaced = copy heart
    unpaced.stop_pacer()
    _ = unpaced.advance(1)
    atrium = starts_firing(heart, unpaced, leads.atrium)
    ventricle = starts_firing(heart, unpaced, leads.ventricle)

    marks = heart.advance(1).marks.filter(mark => mark.note.source != :caller)
    response = model.tick(Heard { atrium, ventricle })
    expect marks.map(mark => mark.note.label.trim_suffix("?")).join("")
      == label("A", response.atrium) + label("V", response.ventricle)
  }
}
