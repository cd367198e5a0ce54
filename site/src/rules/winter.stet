// A dog goes rusty over the winter. She keeps her nerve, her wariness and her favored side.
import json { Json }
import ./dog { Dog, Level, Skill, Training }

pub const winter_loss = 20
pub const winter_floor = 10

// What one winter took from a dog.
pub data Losses { balance: Level, steadiness: Level, range: Level }
pub Losses is Json

// The figures are written out, so that a slip in a constant can't change the claims as well.
spec fn is_rusted(now: Level, before: Level) -> Bool {
  now == if before >= 30 { before - 20 } else if before >= 10 { 10 } else { before }
}

pub spec fn has_had_one_winter(now: Dog, before: Dog) -> Bool {
  (is_now, was) = (now.training, before.training)
  identical(now, Dog { ..before, training: is_now })
    and is_now.nerve == was.nerve
    and is_now.lean == was.lean
    and is_rusted(is_now.balance, was.balance)
    and is_rusted(is_now.steadiness, was.steadiness)
    and is_rusted(is_now.range, was.range)
}

pub spec fn is_what_she_lost(lost: Losses, now: Dog, before: Dog) -> Bool {
  lost.balance == before.training.balance - now.training.balance
    and lost.steadiness == before.training.steadiness - now.training.steadiness
    and lost.range == before.training.range - now.training.range
}

pub fn overwinter(edit dog: Dog) -> Losses {
  claim has_had_one_winter(dog, old dog)
  claim is_what_she_lost(result, dog, old dog)

  // Winter never makes a dog better, or leaves her worse than a new pup unless she already was.
  claim every skill: Skill {
    min(old dog.training.of(skill), Training {}.of(skill))
      <= dog.training.of(skill)
      <= old dog.training.of(skill)
  }

  Losses {
    balance: rust(edit dog.training.balance),
    steadiness: rust(edit dog.training.steadiness),
    range: rust(edit dog.training.range),
  }
}

// Returns how much was lost.
fn rust(edit skill: Level) -> Level {
  lost = (skill - winter_floor).clamp(0, winter_loss)
  skill -= lost
  lost
}
