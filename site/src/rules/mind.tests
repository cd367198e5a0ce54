import ./dog { Training }
import ./helpers { hasty, pup }
import ./vector { at }

// She's walking up on Mabel from just the right spot.
const behind_mabel = Situation {
  sight: Sight {
    center: at(0.0, 30.0),
    spread: 2.0,
    behind: at(0.0, 1.0),
    off_balance: 0.0,
    nearest: :mabel,
    gap: 8.0,
    flock_speed: 1.0,
  },
  last_move: :walk_up,
  misjudgment: 0.0,
  distance_from_handler: 30.0,
}

// How many times in a thousand she chooses this move.
fn times_chosen(move: Move, dog: Dog, situation: Situation) -> Int {
  var dice = random.new(1), times = 0
  for _ in 0..1_000 {
    if choose(dog, situation, edit dice).move == move { times += 1 }
  }

  times
}

test "she hangs back from a ewe who has beaten her, and from no other" {
  var dog = pup()
  dog.wary_of.add(:agnes)
  expect times_chosen(:hesitate, dog, behind_mabel) == 0
  dog.wary_of.add(:mabel)
  expect times_chosen(:hesitate, dog, behind_mabel) > 20
}

test "she lies down unasked only if she has learned steadiness, and the sheep are bolting" {
  bolting = Situation { ..behind_mabel, sight: Sight { ..behind_mabel.sight, flock_speed: 6.0 } }
  steady = pup(training: Training { steadiness: 100 })
  expect times_chosen(:lie_down, steady, bolting) > 100
  expect times_chosen(:lie_down, steady, behind_mabel) == 0
  expect times_chosen(:lie_down, pup(training: Training { steadiness: 0 }), bolting) == 0
}

test "she looks back only beyond the range that she's used to" {
  far_out = Situation { ..behind_mabel, distance_from_handler: 100.0 }
  expect times_chosen(:look_back, pup(), far_out) > 50
  expect times_chosen(:look_back, pup(), behind_mabel) == 0
  expect times_chosen(:look_back, pup(training: Training { range: 90 }), far_out) == 0
}

test "even the hottest head shows that she's about to rush before she does" {
  expect times_chosen(:itch, pup(hasty), behind_mabel) > 30
  expect times_chosen(:rush, pup(hasty), behind_mabel) == 0
  expect times_chosen(:rush, pup(hasty), Situation { ..behind_mabel, last_move: :itch }) == 1_000
}

test "the better her balance, the less she misjudges where to stand" (seed: u16) {
  var dice = random.new(seed)
  expect misjudge(pup(training: Training { balance: 0 }), edit dice).abs() >= 0.5
  expect misjudge(pup(training: Training { balance: 80 }), edit dice).abs() <= 0.25
}
