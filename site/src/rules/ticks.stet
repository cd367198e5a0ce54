// The game moves in fixed ticks, so the same whistles always lead to the same outing.
pub const ticks_a_second = 30
pub const tick_seconds = 1.0 / F64(ticks_a_second)

pub fn ticks_in(seconds: F64) -> Int { (seconds * F64(ticks_a_second)).round().to_int_clamped() }
