// A lamp frame: the picture at one moment.
import ./cell { Spot }

pub type Lamp = unlit | blocked | ready | resting | firing

// The brightness of each kind of lamp. A resting one is brighter by a quarter of the milliseconds
// that it has left, so it fades as it counts down.
pub const blocked_glow: u8 = 8
pub const ready_glow: u8 = 32
pub const resting_glow: u8 = 64
pub const firing_glow: u8 = 255

// It has a brightness for each spot, row by row, which is 0 where there's no cell.
pub data Frame { width: Size, height: Size, brightness: List<u8> }
  where brightness.size == width * height

pub fn Frame.brightness_at(self, spot: Spot) -> u8 {
  require 0 <= spot.x < @width, 0 <= spot.y < @height

  @brightness[spot.y * @width + spot.x]
}

pub fn Frame.lamp(self, spot: Spot) -> Lamp {
  glow = @brightness_at(spot)
  if glow == firing_glow { return :firing }
  if glow >= resting_glow { return :resting }
  if glow >= ready_glow { return :ready }
  if glow > 0 { :blocked } else { :unlit }
}
