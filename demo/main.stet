// A tour of the sample heart, played in a color terminal of at least 100 by 24 characters. With
// --strips, it just prints each scene's pulse strip.
import clock { Timer }
import glowheart { Heart, Settings, plot }
import ../sample
import ./screen

const scene_ms = 6000
const frame_ms = 10
const shown_ms = 3000

// At full speed, a wave crosses the heart too quickly to follow.
const slowdown = 2

table Scene  | caption: Str {
  healthy    | "A healthy heart. Each wave starts at the top left, and pauses in the middle."
  one_branch | "The left branch is blocked, so the wave has to go the long way round."
  full_block | "The AV node is blocked. The ventricles are left to their own slow beat."
  paced      | "The pacer is on. It hears the atrium (AS) and paces the ventricle (VP)."
  racing     | "The atrium races at 130 a minute, but the pacer never goes above 120."
  silent     | "The sinus node stops, so the pacer supplies both beats (AP and VP)."
  recovered  | "The heart recovers. Once it beats in time, the pacer only listens (AS and VS)."
  aai        | "The AV node is blocked again. AAI paces only the atrium, so the ventricles get no help."
  vvi        | "VVI paces only the ventricle. That keeps the heart going, but out of step."
  chased     | "Back in DDD, the atrium races at 300 a minute, and the pacer chases it at 100."
  ridden_out | "Given a racing rate, the pacer notices (race), and eases down to 60 a minute."
  calmed     | "The atrium slows down. After four unhurried beats (calm), the pacer follows it again."
  pedaling   | "The sinus node stops, and a visitor pedals. An effort of 40 takes the pacer from 60 to 100."
}

fn begin(scene: Scene, edit heart: Heart) {
  match scene {
    :healthy => {}
    :one_branch => heart.block(sample.left_bundle)
    :full_block => {
      heart.unblock(sample.left_bundle)
      heart.block(sample.av_node)
    }
    :paced => heart.start_pacer(sample.leads)
    :racing => heart.set_node(sample.sinus_node, 130)
    :silent => heart.remove_node(sample.sinus_node)
    :recovered => {
      heart.unblock(sample.av_node)
      heart.set_node(sample.sinus_node, 72)
    }
    :aai => {
      heart.block(sample.av_node)
      heart.set_node(sample.sinus_node, 50)  // This is slow enough for the atrium to be paced.
      heart.start_pacer(sample.leads, Settings { mode: :aai })
    }
    :vvi => heart.start_pacer(sample.leads, Settings { mode: :vvi })
    :chased => {
      heart.set_node(sample.sinus_node, 300)
      heart.start_pacer(sample.leads)
    }
    :ridden_out => heart.start_pacer(sample.leads, Settings { racing_rate: 180 })
    :calmed => heart.set_node(sample.sinus_node, 72)
    :pedaling => {
      heart.remove_node(sample.sinus_node)
      heart.start_pacer(sample.leads, Settings { racing_rate: 180, effort: 40 })
    }
  }
}

fn print_strips() {
  var heart = sample.heart()
  for scene in Scene.all {
    begin(scene, edit heart)
    Console.print("{scene.caption}\n{plot(heart.advance(scene_ms), 96, 6).join("\n")}\n")
  }
}

fn play() {
  var heart = sample.heart(), strip = heart.advance(shown_ms), due = Clock.monotonic()
  Console.print(screen.clear)
  for scene in Scene.all {
    begin(scene, edit heart)
    for _ in 0..scene_ms / frame_ms {
      strip.extend(heart.advance(frame_ms))
      strip.keep_last(shown_ms)
      Console.print(screen.page(heart, strip, scene.caption))
      due += Duration.from_ms(frame_ms * slowdown)
      if Timer.sleep(due - Clock.monotonic()) is not :woke { return }
    }
  }
}

fn main() -> u8 {
  match Env.args() {
    [] => play()
    ["--strips"] => print_strips()
    else => {
      Log.line("usage: demo [--strips]")
      return 2
    }
  }

  0
}
