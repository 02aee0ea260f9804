// Times the sample heart over a whole day, and a wall of a million lamps that's never still.
import glowheart { Cell, Heart, Spot }
import ../sample

fn time(job: Str, work: fn() -> Int) {
  start = Clock.monotonic()
  checksum = work()
  Console.print("{job}: {(Clock.monotonic() - start).ms()} ms (checksum {checksum})")
}

fn run(edit heart: Heart, seconds: Int) -> Int {
  var checksum = 0
  for _ in 0..seconds {
    checksum += heart.advance(1000).levels.sum(level => Int(level))
  }

  checksum
}

fn show(heart: Heart, frames: Int) -> Int {
  var checksum = 0
  for i in 0..frames {
    brightness = heart.frame().brightness
    checksum += brightness[i % brightness.size]
  }

  checksum
}

fn wall(side: Size) -> Heart {
  var heart = Heart.new(side, side)
  spots = List.filled_by(side * side, i => Spot { x: i % side, y: i / side })
  heart.draw(spots, Cell { delay_ms: 1, rest_ms: 250, chamber: :left_ventricle })
  heart.set_node(Spot { x: side / 2, y: side / 2 }, 200)
  heart
}

fn main() {
  var heart = sample.heart()
  heart.block(sample.av_node)
  heart.start_pacer(sample.leads)
  time("sample heart, 24 hours", () => run(edit heart, 24 * 3600))
  time("sample heart, 100,000 frames", () => show(heart, 100_000))

  var large = wall(1024)
  time("1024 by 1024, 1 minute", () => run(edit large, 60))
  time("1024 by 1024, 1,000 frames", () => show(large, 1000))
}
