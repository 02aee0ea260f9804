// The hearts that tests share. Each is the sample heart, with its pacer started at time 0.
import glowheart { Heart, Settings }
import ../sample

// A fluttering heart begins a race on these settings.
pub const watchful = Settings { racing_rate: 180 }

pub fn without_sinus_node(settings: Settings) -> Heart {
  var heart = sample.heart()
  heart.remove_node(sample.sinus_node)
  heart.start_pacer(sample.leads, settings)
  heart
}

// No wave gets from the atria down to the ventricles.
pub fn blocked_heart(settings: Settings) -> Heart {
  var heart = sample.heart()
  heart.block(sample.av_node)
  heart.start_pacer(sample.leads, settings)
  heart
}

// Nothing beats in this heart unless it's paced or touched.
pub fn still_heart(settings: Settings = Settings {}) -> Heart {
  var heart = sample.heart()
  heart.remove_node(sample.sinus_node)
  heart.remove_node(sample.escape_node)
  heart.block(sample.av_node)
  heart.start_pacer(sample.leads, settings)
  heart
}

// A blocked heart whose atrium beats every 200 ms.
pub fn fluttering_heart(settings: Settings) -> Heart {
  var heart = blocked_heart(settings)
  heart.set_node(sample.sinus_node, 300)
  heart
}

pub fn is_racing(heart: Heart) -> Bool { heart.pacer() is some(pacer) and pacer.is_racing() }
