// How the dog makes up her own mind. Nothing here is given a whistle: she has only her instincts,
// her training, what she sees and the move that she has just made.
import random { Rng }
import ./dog { Dog, share }
import ./field { earshot }
import ./sight { Side, Sight, side_to_close }
import ./ticks { ticks_in }

// How long she sticks to an ordinary move before she thinks again.
const moment = 0.2

pub type Move =
  | wait
  | flank(Side)
  | walk_up
  | itch
  | rush
  | stare
  | look_back
  | hesitate
  | lie_down
  | face
  | retreat

pub data Intent { move: Move, ticks: Int }

pub fn intend(move: Move, seconds: F64) -> Intent { Intent { move, ticks: ticks_in(seconds) } }

// How far from the handler she can work without wondering where they are.
pub fn sure_distance(dog: Dog) -> F64 { 35.0 + 0.8 * F64(dog.training.range) }

pub fn favored_side(dog: Dog) -> Side {
  if dog.training.lean <= 50 { :left } else { :right }
}

// How far from the nearest sheep she likes to circle.
pub fn berth(dog: Dog) -> F64 {
  5.0 + 9.0 * share(dog.instincts.width) + 2.5 * share(dog.training.balance)
}

// A green pup is often wrong about where she should stand, by this many radians.
pub fn misjudge(dog: Dog, edit dice: Rng) -> F64 {
  size = 1.25 * (1.0 - share(dog.training.balance)) * (0.4 + 0.6 * dice.float())
  if dice.below(100) >= dog.training.lean { size } else { -size }
}

pub data Situation { sight: Sight, last_move: Move, misjudgment: F64, distance_from_handler: F64 }

pub fn choose(dog: Dog, situation: Situation, edit dice: Rng) -> Intent {
  if situation.last_move == :itch { return intend(:rush, 1.3) }
  if impulse(dog, situation, edit dice) is some(intent) { return intent }
  if side_to_circle(dog, situation) is some(side) { return intend(:flank(side), moment) }
  intend(:walk_up, moment)
}

// Only the claim below uses this.
fn choice_after(side: Side, dog: Dog, situation: Situation, dice: Rng) -> Intent {
  var luck = copy dice
  choose(dog, Situation { ..situation, last_move: :flank(side) }, edit luck)
}

// The way that she's circling may be the way that she was sent. So out of earshot, she has to make
// the same choice whichever way that is.
pub proof fn no_whistle_steers_her_from_afar(dog: Dog, situation: Situation, dice: Rng) {
  claim if situation.distance_from_handler > 50.0 {
    choice_after(:left, dog, situation, dice) == choice_after(:right, dog, situation, dice)
  }
}

// Each impulse has a rate, which is how many times a second she'd give in to it.
fn impulse(dog: Dog, situation: Situation, edit dice: Rng) -> Intent? {
  sight = situation.sight
  beyond = ((situation.distance_from_handler - sure_distance(dog)) / 50.0).clamp(0.0, 1.0)
  if dice.chance(0.4 * beyond * moment) { return intend(:look_back, 2.2) }
  if sight.gap > 13.0 or situation.last_move is not (:walk_up | :flank(_)) { return none }

  unsteady = 1.0 - share(dog.training.steadiness)
  if dice.chance((0.04 + 0.25 * share(dog.instincts.rush)) * unsteady * moment) {
    return intend(:itch, 1.2)
  }

  if situation.last_move != :walk_up { return none }
  stickiness = share(dog.instincts.eye).powi(2) * (1.0 - share(dog.training.balance))
  if dice.chance(0.35 * stickiness * moment) { return intend(:stare, 3.0) }
  if dog.wary_of.has(sight.nearest) and dice.chance(0.2 * moment) { return intend(:hesitate, 1.4) }
  if sight.flock_speed > 4.4 and dice.chance(0.8 * (1.0 - unsteady) * moment) {
    return intend(:lie_down, 0.8)
  }

  none
}

fn side_to_circle(dog: Dog, situation: Situation) -> Side? {
  off = situation.sight.off_balance

  // From the wrong side of the sheep either way round will do. She keeps to the way that she was
  // sent for as long as she can hear her handler, and otherwise habit decides.
  if off.abs() > 2.0 {
    return if situation.distance_from_handler <= earshot and situation.last_move is :flank(side) {
      side
    } else if off.abs() > 2.6 {
      favored_side(dog)
    } else {
      side_to_close(off)
    }
  }

  believed = off + situation.misjudgment
  tolerance = if situation.last_move is :flank(_) {
    0.2
  } else {
    0.65 - 0.3 * share(dog.training.balance)
  }

  if believed.abs() > tolerance { side_to_close(believed) } else { none }
}
