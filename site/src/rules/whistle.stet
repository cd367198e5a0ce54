// The three whistles, and what the dog learns from one that's well timed.
import json { Json }
import ./dog { Skill }
import ./mind { Move }
import ./sight { Sight, side_to_close }

// `seconds` is how long she obeys it for.
pub table Whistle | label: Str | seconds: F64 {
  left            | "Left"     | 0.7
  lie_down        | "Lie down" | 2.0
  right           | "Right"    | 0.7
}

pub Whistle is Json

pub fn Whistle.move(self) -> Move {
  match self {
    :left => :flank(:left)
    :right => :flank(:right)
    :lie_down => :lie_down
  }
}

// Within this many radians of the spot behind the sheep, she's already in the right place.
pub const balanced_within = 0.3

pub data Lesson { skill: Skill, amount: Int }

// A whistle teaches her when it puts right something that she was getting wrong. One that sends her
// the wrong way muddles her.
pub fn Whistle.lesson(self, sight: Sight, is_about_to_rush: Bool) -> Lesson? {
  :flank(side) = @move() else {
    return if is_about_to_rush { Lesson { skill: :steadiness, amount: 6 } } else { none }
  }

  // On the far side of the sheep, one way round is as good as the other.
  off = sight.off_balance
  if off.abs() <= balanced_within or off.abs() > 2.0 { return none }
  Lesson { skill: :balance, amount: if side == side_to_close(off) { 4 } else { -1 } }
}
