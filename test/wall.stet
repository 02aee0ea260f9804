// Makes each of a heart's calls once for every spot of the README's largest grid, and shows strips
// with as many marks. A job takes about a second at most, and would take many minutes if its time
// grew with the square of its size.
import glowheart { Cell, Heart, Leads, Spot, plot }
import tasks

const side = 1024
const cell = Cell { delay_ms: 1, rest_ms: 250, chamber: :left_ventricle }

// They're made in this order on one heart, so that each meets all that the others have built up.
type Call = draw | set_node | touch | block | unblock | start_pacer | phase | remove_node | erase

fn make(call: Call, edit heart: Heart, spot: Spot) {
  match call {
    :draw => heart.draw([spot], cell)
    :set_node => heart.set_node(spot, 30_000)
    :touch => heart.touch(spot)
    :block => heart.block([spot])
    :unblock => heart.unblock([spot])
    :start_pacer => {
      heart.start_pacer(Leads { atrium: spot, ventricle: Spot { ..spot, x: side - 1 - spot.x } })
    }
    :phase => _ = heart.phase(spot)
    :remove_node => heart.remove_node(spot)
    :erase => heart.erase([spot])
  }
}

fn call_everywhere(take heart: Heart, call: Call) -> Heart {
  for y in 0..side {
    for x in 0..side { make(call, edit heart, Spot { x, y }) }
  }

  heart
}

// Touches and blocks each spot in turn, and scrolls and plots the strip for that. Time moves on
// after every `batch` spots, so the marks may be spread out or all in one millisecond.
fn show_marks(batch: Int) {
  var heart = Heart.new(side, 1), strip = heart.advance(0)
  for done in 0..side * side {
    spot = Spot { x: done % side, y: 0 }
    heart.touch(spot)
    heart.block([spot])
    if (done + 1) % batch == 0 { strip.extend(heart.advance(1)) }
  }

  strip.keep_last(side * side / 2)
  for columns in [1, 78, 6 * strip.levels.size] { _ = plot(strip, columns) }
}

fn in_time<R: Copy + Owned, E: Copy>(name: Str, job: concurrent fn() -> R fails E) -> R {
  tasks.isolated(limits: tasks.Limits { cpu: :total(30s) }, job) catch tasks.StopReport(report) {
    panic("{name} was stopped: {report}")
  }
}

fn main() {
  var heart = Heart.new(side, side)
  for call in Call.all {
    heart = in_time(call.name, () => call_everywhere(heart, call))
  }

  for batch in [1, side, side * side] {
    in_time("marks in batches of {batch}", () => show_marks(batch))
  }
}
