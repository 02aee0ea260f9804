import random
import ./plain_pacer { PlainPacer, any_settings }

// Lists what a pacer does up to a time, given the times of the heart's own beats.
fn responses(settings: Settings, atrium: [Int], ventricle: [Int], until: Int) -> Text {
  var pacer = Pacer.new(settings), events = List<Text>()
  for now in 1..=until {
    response = pacer.tick(Heard { atrium: atrium.has(now), ventricle: ventricle.has(now) })
    if response.atrium is some(event) { events.push("A {event.name} {now}") }
    if response.turn is some(turn) { events.push("{turn.name} {now}") }
    if response.ventricle is some(event) { events.push("V {event.name} {now}") }
  }

  events.join(", ")
}

const usual = Settings {}

test "a silent heart is paced in both places at the base rate" {
  expect responses(usual, [], [], 2160) == "A paced 1000, V paced 1160, A paced 2000, V paced 2160"
}

test "a heart that beats in time is left alone, even at the last moment" {
  expect responses(usual, [600, 1600], [700, 1760], 2000)
    == "A sensed 600, V sensed 700, A sensed 1600, V sensed 1760"
}

test "the ventricle is paced when it doesn't follow the atrium" {
  expect responses(usual, [600, 700], [], 1000) == "A sensed 600, A sensed 700, V paced 760"
}

test "a fast atrium is followed no faster than the maximum rate" {
  expect responses(usual, [300, 790], [], 1000)
    == "A sensed 300, V paced 500, A sensed 790, V paced 1000"
}

test "a beat in the ventricle restarts both waits" {
  expect responses(usual, [], [1000], 2000) == "V sensed 1000, A paced 1840, V paced 2000"
}

test "an echo isn't followed" {
  expect responses(usual, [280], [], 1160) == "A echo 280, A paced 1000, V paced 1160"
  expect responses(usual, [281], [], 1000) == "A sensed 281, V paced 500"
}

test "a pulse too soon after an echo is held back, and the ventricle waits for it" {
  expect responses(Settings { max_rate: 75 }, [280], [], 1240)
    == "A echo 280, A paced 1080, V paced 1240"
}

test "the atrium gets one pulse a heartbeat, even if the AV delay has room for more" {
  expect responses(Settings { max_rate: 300, av_delay_ms: 500 }, [], [], 2500)
    == "A paced 1000, V paced 1500, A paced 2000, V paced 2500"
}

test "the ventricle is paced just as the AV delay runs out, however long that is" {
  av_delay_ms = each(1, 159, 161, 250, 699)
  expect responses(Settings { max_rate: 300, av_delay_ms }, [300], [], 300 + av_delay_ms)
    == "A sensed 300, V paced {300 + av_delay_ms}"
}

test "a pacer agrees with a plain model, whatever its settings" (seed: u32) {
  var rng = random.new(seed)

  // Long beats are like a real heart's, and short ones have many ties.
  for lowest_rate in [25, 200, 1500, 7000] {
    settings = any_settings(edit rng, lowest_rate)
    var pacer = Pacer.new(settings), model = PlainPacer { settings }
    beat_ms = plain_pacer.beat_ms(settings.base_rate)
    atrium_gap = 1 + rng.below(3 * beat_ms)
    ventricle_gap = 1 + rng.below(6 * beat_ms)
    knob_gap = [3, beat_ms, 20 * beat_ms][rng.below(3)]
    for _ in 0..max(4 * beat_ms, 500) {
      if rng.below(knob_gap) == 0 {
        model.settings = any_settings(edit rng, lowest_rate)
        pacer.set(model.settings)
      }

      heard = Heard { atrium: rng.below(atrium_gap) == 0, ventricle: rng.below(ventricle_gap) == 0 }
      expect pacer.tick(heard) == model.tick(heard)
    }
  }
}

// The atrium is by turns very fast, and slow or silent, so that races begin and end.
test "a pacer agrees with a plain model through many races" (seed: u32) {
  var rng = random.new(seed), model = PlainPacer { settings: any_settings(edit rng, 1500) }
  var pacer = Pacer.new(model.settings)
  for _ in 0..12 {
    atrium_gap = [1, 2, 4, 30, 1000][rng.below(5)]
    for _ in 0..rng.below(150) {
      if rng.below(40) == 0 {
        model.settings = any_settings(edit rng, 1500)
        pacer.set(model.settings)
      }

      heard = Heard { atrium: rng.below(atrium_gap) == 0, ventricle: rng.below(30) == 0 }
      expect pacer.tick(heard) == model.tick(heard)
      expect pacer.is_racing() == (model.racing_since is not none)
    }
  }
}

const quick_under_300_ms = Settings { racing_rate: 200 }

fn turns(settings: Settings, atrium: [Int], until: Int) -> Text {
  responses(settings, atrium, [], until)
    .split_text(", ")
    .filter(event => event.starts_with("race") or event.starts_with("calm"))
    .join(", ")
}

test "a race takes four quick beats in a row, and four others in a row end it, in any mode" {
  settings = Settings { ..quick_under_300_ms, mode: each(Mode.all) }
  expect turns(settings, [299, 598, 897, 1196, 1495], 1500) == "race 1196"
  expect turns(settings, [1, 2, 3, 303, 304, 305, 306, 307], 400) == "race 307"
  expect turns(settings, [1, 2, 3, 4, 304, 604, 904, 1203, 1503, 1803, 2103, 2403], 2500)
    == "race 4, calm 2403"
}

test "the pacer's own pulses end a race, and in VVI the atrium's silence does" {
  expect turns(Settings { ..quick_under_300_ms, mode: :aai }, [1, 2, 3, 4], 9000)
    == "race 4, calm 4004"
  expect turns(Settings { ..quick_under_300_ms, mode: :vvi }, [1, 2, 3, 4], 9000)
    == "race 4, calm 4004"
}

test "a silence ends a race in DDD and DDI too, while the ventricle calls off the atrium's pulses" {
  ventricle = List.filled_by(10, i => 500 * i + 4)
  expect responses(
    Settings { ..quick_under_300_ms, mode: each(:ddd, :ddi) },
    [1, 2, 3, 4],
    ventricle,
    4004,
  ).ends_with("V sensed 3504, calm 4004, V sensed 4004")
}

test "after a silence has ended a race, it takes four more quick beats to begin one" {
  atrium = [1, 2, 3, 4, 304, 604, 5000, 5001, 5002, 5003, 5004]
  expect turns(Settings { ..quick_under_300_ms, mode: :vvi }, atrium, 5100)
    == "race 4, calm 4604, race 5004"
}

test "the countdowns say when each pulse comes, if nothing more is heard" (seed: u32) {
  var rng = random.new(seed), pacer = Pacer.new(any_settings(edit rng, 1500))
  atrium_gap = each(4, 20)  // The shorter one keeps starting races.
  for _ in 0..200 {
    _ = pacer.tick(Heard { atrium: rng.below(atrium_gap) == 0, ventricle: rng.below(40) == 0 })
    if rng.below(15) == 0 { pacer.set(any_settings(edit rng, 1500)) }

    var left_alone = copy pacer
    var run = List<Response>()
    for _ in 0..2 * pacer.slowest_ms {
      run.push(left_alone.tick(Heard { atrium: false, ventricle: false }))
    }

    expect run.find_where(response => response.atrium == :paced)
      == pacer.atrium_wait.map(ms => ms - 1)
    expect run.find_where(response => response.ventricle == :paced)
      == pacer.ventricle_wait.map(ms => ms - 1)
  }
}

test "the holds and the echo time go by new settings at once" {
  var pacer = Pacer.new(usual)
  for now in 1..=600 {
    _ = pacer.tick(Heard { atrium: now == 50, ventricle: false })
  }

  expect (pacer.atrium_hold, pacer.ventricle_hold, pacer.echo_left) == (0, 0, 0)
  pacer.set(Settings { max_rate: 75, echo_ms: 700 })
  expect (pacer.atrium_hold, pacer.ventricle_hold, pacer.echo_left) == (250, 200, 100)
}

test "a pacer shows the lengths of its beats, and new settings change them at once" {
  var pacer = Pacer.new(Settings { base_rate: 70, max_rate: 130, effort: 25 })
  expect (pacer.slowest_ms, pacer.fastest_ms, pacer.working_ms) == (858, 462, 632)
  expect pacer.atrium_wait == 632 and pacer.ventricle_wait == 792

  for _ in 0..100 { _ = pacer.tick(Heard { atrium: false, ventricle: false }) }
  pacer.set(Settings { base_rate: 50, max_rate: 90, effort: 100 })
  expect (pacer.slowest_ms, pacer.fastest_ms, pacer.working_ms) == (1200, 667, 667)
  expect pacer.atrium_wait == 567 and pacer.ventricle_wait == 727
}

test "settings that contradict each other are refused" {
  expect Pacer.new(Settings { base_rate: 120 }) fails :max_rate_too_low
  expect Pacer.new(Settings { av_delay_ms: each(0, Int.min_value()) }) fails :av_delay_too_short
  expect Pacer.new(Settings { echo_ms: -1 }) fails :negative_echo
  expect Pacer.new(Settings { echo_ms: each(840, Int.max_value()) }) fails :waits_too_long
  expect Pacer.new(Settings { av_delay_ms: Int.max_value() }) fails :waits_too_long
  expect Pacer.new(Settings { racing_rate: each(1, 120) }) fails :racing_rate_too_low
  expect Pacer.new(Settings { echo_ms: 839 }) succeeds
}

test "an effort outside 0 to 100 is refused" {
  effort = each(Int.min_value(), -1, 101, Int.max_value())
  expect Pacer.new(Settings { effort }) fails :effort_out_of_range
  expect Pacer.new(Settings { effort, echo_ms: -1 }) fails :negative_echo
}

test "every effort from 0 to 100 is accepted, and the other settings are judged without it" {
  effort = each(0..=100)
  settings = each(
    Settings { effort, echo_ms: 839 },
    Settings { effort, max_rate: 61, racing_rate: 62 },
    Settings { effort, base_rate: 59_999, max_rate: 60_000, av_delay_ms: 1, echo_ms: 0 },
  )
  expect Pacer.new(settings).settings == settings
  expect Pacer.new(Settings { effort, echo_ms: 840 }) fails :waits_too_long
  expect Pacer.new(Settings { effort, base_rate: 120 }) fails :max_rate_too_low
}
