// How a number is written for the player: a change, a time or a place.
import ./rules/ticks { ticks_a_second }

pub fn signed(amount: Int) -> Text {
  if amount < 0 { "−{-amount}" } else { "+{amount}" }
}

// Part of a second counts as a whole one, so that a countdown shows 0:00 only when it's over.
pub fn minutes(ticks: Int) -> Text {
  seconds = ticks.ceil_div(ticks_a_second)
  "{seconds / 60}:{(seconds % 60).zero_pad(2)}"
}

expect [0, 1, 1_800, 2_250].map(minutes) == ["0:00", "0:01", "1:00", "1:15"]

// Only six dogs run, so nobody is ever 21st.
pub fn ordinal(place: Int) -> Text {
  match place {
    1 => "1st"
    2 => "2nd"
    3 => "3rd"
    else => "{place}th"
  }
}
