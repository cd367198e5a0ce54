// Turns the frames of a screen, which come at any rate, into the game's fixed ticks.
import ./rules/ticks { tick_seconds }

// A hidden tab gets no frames, so a longer gap than this counts as this.
const longest_gap = 0.25

pub type Pace { last_frame: F64? = none, pub readonly spare: F64 = 0.0 }

pub fn Pace.new() -> Pace { Pace {} }

// How many ticks are due at this frame, whose time is in milliseconds.
pub fn Pace.ticks_due(edit self, frame: F64) -> Int {
  @spare += ((frame - (@last_frame else frame)) / 1000.0).clamp(0.0, longest_gap)
  @last_frame = frame
  ticks = (@spare / tick_seconds).floor()
  @spare -= ticks * tick_seconds
  ticks.to_int_clamped(0, 100)
}

test "ten seconds are 300 ticks at any frame rate" {
  rate = each(5, 30, 60, 144)
  var pace = Pace(), ticks = 0
  for frame in 0..=10 * rate { ticks += pace.ticks_due(F64(frame) * 1000.0 / F64(rate)) }
  expect 299 <= ticks <= 300
}
