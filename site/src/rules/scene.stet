// Everything that's out in the field, and how it all moves on by one tick.
import random { Rng }
import ./dog { Dog, Training, level }
import ./event { Event, Happening }
import ./ewe { Ewe }
import ./field { Field, post }
import ./memory { Flock }
import ./mind { Intent, Move, Situation, choose, intend, misjudge, sure_distance }
import ./runner { Runner }
import ./sheep { Sheep, move_flock, turn_out }
import ./sight { Sight, look }
import ./ticks { ticks_a_second }
import ./vector { at }
import ./whistle { Lesson, Whistle }

// She takes in one lesson at a time, so a flurry of whistles teaches no more than one does.
const ticks_between_lessons = 2 * ticks_a_second
const most_range_in_an_outing = 24

pub data Scene {
  field: Field,
  dog: Dog,
  flock: Flock,
  runner: Runner,
  sheep: List<Sheep>,
  dice: Rng,
  intent: Intent,
  misjudgment: F64 = 0.0,
  tick: Int = 0,
  training_at_start: Training,
  next_lesson_tick: Int = 0,
  events: List<Event> = [],
}

pub fn Scene.new(field: Field, dog: Dog, flock: Flock, ewes: [Ewe], seed: Int) -> Scene {
  var dice = random.new(seed)
  center = field.grazing() + at((dice.float() - 0.5) * field.half_width * 0.6, 0.0)
  sheep = turn_out(ewes, center, edit dice)
  runner = Runner { position: post + at(2.5, 1.0) }
  Scene {
    field,
    dog,
    flock,
    runner,
    sheep,
    dice,
    intent: intend(:wait, 1.0),
    training_at_start: dog.training,
  }
}

pub fn Scene.sight(self) -> Sight? { look(@runner.position, @sheep) }

fn Scene.note(edit self, what: Happening) {
  @events.push(Event { tick: @tick, place: @runner.position, what })
}

pub fn Scene.is_about_to_rush(self) -> Bool { @runner.move == :itch }

// Drops whatever she had in mind, and learns what she can from the whistle.
pub fn Scene.hear(edit self, whistle: Whistle) {
  sight = @sight() else return
  @note(:heard(whistle))
  @intent.ticks = 0
  if @tick < @next_lesson_tick { return }
  if whistle.lesson(sight, @is_about_to_rush()) is some(lesson) { @learn(lesson) }
  if whistle != :lie_down {
    @dog.training.lean = level(@dog.training.lean + (if whistle == :left { -2 } else { 2 }))
  }
}

fn Scene.learn(edit self, lesson: Lesson) {
  so_far = @dog.training.of(lesson.skill) - @training_at_start.of(lesson.skill)
  amount = @dog.training.add(lesson.skill, min(lesson.amount, @field.lessons - so_far))
  @next_lesson_tick = @tick + ticks_between_lessons
  if amount != 0 { @note(:learned(Lesson { skill: lesson.skill, amount })) }

  // Once she's shown the right place, she stops insisting on the wrong one.
  if lesson.skill == :balance and lesson.amount > 0 { @misjudgment = 0.0 }
}

// With no whistle to obey, she chooses for herself.
pub fn Scene.advance(edit self, obeying: Whistle?) {
  @tick += 1
  sight = @sight() else return
  move = if obeying is some(whistle) { whistle.move() } else { @own_move(sight) }
  if move != @runner.move and move == :rush { @note(:rushed) }
  if move != @runner.move and move == :look_back { @note(:looked_back) }
  @runner.make(move, @dog, sight, @field)
  move_flock(edit @sheep, @field, @runner.threat(@dog), edit @dice)
  @stretch_range()
}

// She gets used to a distance by working at it.
fn Scene.stretch_range(edit self) {
  is_stretched = @runner.position.distance_to(post) > sure_distance(@dog)
  has_room = @dog.training.range < @training_at_start.range + most_range_in_an_outing
  if is_stretched and has_room and @tick % 12 == 0 { _ = @dog.training.add(:range, 1) }
}

fn Scene.own_move(edit self, sight: Sight) -> Move {
  if @tick % (4 * ticks_a_second) == 1 { @misjudgment = misjudge(@dog, edit @dice) }
  if @intent.ticks <= 0 {
    situation = Situation {
      sight,
      last_move: @runner.move,
      misjudgment: @misjudgment,
      distance_from_handler: @runner.position.distance_to(post),
    }

    @intent = choose(@dog, situation, edit @dice)
  }

  @intent.ticks -= 1
  @intent.move
}
