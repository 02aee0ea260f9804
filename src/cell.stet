// What a caller draws, and what a drawn cell may be doing.

pub const delay_bits = 5
pub const countdown_bits = 9

// These are in milliseconds, and their limits are the widths of the bit-sliced counters.
pub type Delay = Int where 1 <= it < 1 << delay_bits
pub type Rest = Int where 1 <= it < 1 << countdown_bits

// Right and left are the heart's own, so a visitor sees them the other way round.
pub type Chamber = right_atrium | left_atrium | right_ventricle | left_ventricle

// A cell fires for `delay_ms`, passes the pulse to the four cells beside it, and then rests for
// `rest_ms`. One without a chamber is only wiring: it moves nothing, and doesn't show on the strip.
pub data Cell { delay_ms: Delay, rest_ms: Rest, chamber: Chamber? = none }

// A place on the grid, counted from its top left corner.
pub data Spot { x: Int, y: Int }

// A busy cell holds the milliseconds that are left on its countdown.
pub type Phase = ready | firing(Int) | resting(Int)
