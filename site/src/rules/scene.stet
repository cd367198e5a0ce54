// Everything that's out in the field, and how it all moves on by one tick.
import random { Rng }
import ./dog { Dog, Skill, Training, level }
import ./event { Event, Happening, Verdict }
import ./ewe { Ewe }
import ./field { Field, Lot, is_in_pen, post }
import ./history { ended_in, follows }
import ./memory { Flock, are_other_records_alike, nerve_to_gain }
import ./mind { Intent, Move, Situation, choose, intend, misjudge, sure_distance }
import ./runner { Runner }
import ./sheep { Sheep, move_flock, turn_out }
import ./sight { Sight, look }
import ./standoff { Outcome, Standoff, edge_over, full_will, is_outgrown, widest_mood }
import ./ticks { ticks_a_second }
import ./vector { Vector, at }
import ./whistle { Lesson, Whistle }

// A lesson or a habit takes a while to sink in, so a flurry of whistles teaches no more than one.
const ticks_between_lessons = 2 * ticks_a_second
const ticks_between_standoffs = 2 * ticks_a_second
const most_range_in_an_outing = 24

// Where the dog and the lot that she was working were at one moment.
pub data Footprint { dog: Vector, sheep: Vector, lot: Lot = :first }

pub data Scene {
  field: Field,
  dog: Dog,
  flock: Flock,
  runner: Runner,
  sheep: List<Sheep>,
  dice: Rng,
  intent: Intent,
  misjudgment: F64 = 0.0,
  standoff: Standoff? = none,
  next_standoff_tick: Int = 0,
  tick: Int = 0,
  training_at_start: Training,
  next_lesson_ticks: Map<Skill, Int> = Map(),
  next_lean_tick: Int = 0,
  events: List<Event> = [],
  trail: List<Footprint> = [],
}

pub fn Scene.new(field: Field, dog: Dog, flock: Flock, ewes: [Ewe], seed: Int) -> Scene {
  var dice = random.new(seed)
  sheep = turn_out(ewes, field, edit dice)
  runner = Runner { position: post + at(2.5, 1.0) }
  Scene {
    field,
    dog,
    flock,
    runner,
    sheep,
    dice,
    intent: intend(:wait, 1.0),
    training_at_start: dog.training,
  }
}

pub fn Scene.sight(self) -> Sight? { look(@runner.position, @sheep) }

pub fn Scene.verdicts(self) -> List<Verdict> {
  @events.filter_map(event => if event.what is :settled(verdict) { verdict } else { none })
}

pub fn Scene.count_of(self, outcome: Outcome) -> Int {
  @verdicts().count(verdict => verdict.outcome == outcome)
}

fn Scene.note(edit self, what: Happening) {
  @events.push(Event { tick: @tick, place: @runner.position, what })
}

pub fn Scene.is_about_to_rush(self) -> Bool {
  if @standoff is some(standoff) { standoff.is_itching() } else { @runner.move == :itch }
}

// She has no move in mind, except perhaps to back away from a ewe who has just beaten her.
pub spec fn Scene.has_open_mind(self) -> Bool { @intent.ticks <= 0 or @intent.move == :retreat }

pub spec fn Scene.has_loose_sheep(self) -> Bool {
  any sheep in @sheep { not is_in_pen(sheep.position) }
}

// A standoff holds her to the spot, so all that she can do there is lie down.
pub spec fn has_obeyed(now: Scene, before: Scene, whistle: Whistle) -> Bool {
  now.runner.move == match whistle {
    :lie_down => Move.lie_down
    :left if before.standoff is none => Move.flank(:left)
    :right if before.standoff is none => Move.flank(:right)
    else => Move.face
  }
}

// She faces a ewe who's facing her, or keeps to the move that she had chosen, or chooses afresh.
pub spec fn has_pleased_herself(now: Scene, before: Scene) -> Bool {
  if before.standoff is not none {
    now.runner.move == :face
  } else if before.intent.ticks > 0 {
    now.runner.move == before.intent.move
  } else {
    last choose(chooser, situation, _) returned intent
      and identical(chooser, before.dog)
      and identical(some(situation.sight), before.sight())
      and identical(situation.distance_from_handler, before.runner.position.distance_to(post))
      and now.runner.move == intent.move
  }
}

// Drops whatever she had in mind, and in practice learns what she can from the whistle.
pub fn Scene.hear(edit self, whistle: Whistle) {
  claim follows(self, old self) and @has_open_mind()
  claim identical(@runner, old @runner) and @tick == old @tick

  // At a contest, all that a whistle can do besides is to call her off. It brings no lesson, and
  // no news of one.
  claim if @field is (:trial | :open) and identical(@standoff, old @standoff) {
    identical(self, Scene { ..old self, intent: @intent })
  }

  @intent.ticks = 0
  sight = @sight() else return
  if whistle != :lie_down and @standoff is some(standoff) {
    if standoff.has_set_in() { @leave_standoff() }
    return
  }

  if @field.is_contest() { return }
  if whistle != :lie_down and @tick >= @next_lean_tick {
    @dog.training.lean = level(@dog.training.lean + (if whistle == :left { -2 } else { 2 }))
    @next_lean_tick = @tick + ticks_between_lessons
  }

  skill: Skill = if whistle == :lie_down { :steadiness } else { :balance }
  if @tick < (@next_lesson_ticks.get(skill) else 0) { return }
  if whistle.lesson(sight, @is_about_to_rush()) is some(lesson) { @learn(lesson) }
}

fn Scene.learn(edit self, lesson: Lesson) {
  so_far = @dog.training.of(lesson.skill) - @training_at_start.of(lesson.skill)
  amount = @dog.training.add(lesson.skill, min(lesson.amount, @field.lessons - so_far))
  @next_lesson_ticks[lesson.skill] = @tick + ticks_between_lessons
  if amount != 0 or lesson.amount > 0 { @note(:learned(Lesson { skill: lesson.skill, amount })) }

  // Once she's shown the right place, she stops insisting on the wrong one.
  if lesson.skill == :balance and lesson.amount > 0 { @misjudgment = 0.0 }
}

// With no whistle to obey, she chooses for herself.
pub fn Scene.advance(edit self, obeying: Whistle?) {
  claim follows(self, old self)
  claim if old @has_loose_sheep() and obeying is some(whistle) {
    has_obeyed(self, old self, whistle)
  }

  claim if old @has_loose_sheep() and obeying is none { has_pleased_herself(self, old self) }

  // Only a move that she makes of her own accord can become her plan for the ticks to come.
  claim @has_open_mind()
    or identical(@intent, old @intent)
    or (obeying is none and old @standoff is none and @intent.move == @runner.move)

  // What the two of them remember counts in each new standoff, give or take the ewe's mood.
  claim if old @standoff is none and @standoff is some(standoff) {
    (standoff.edge - edge_over(@dog, standoff.ewe, @flock.defiance(standoff.ewe, @dog))).abs() <= 5
  }

  claim before Standoff.advance(_, _, is_told_to_lie) {
    is_told_to_lie == (obeying == some(:lie_down))
  }

  @tick += 1
  sight = @sight() else return
  if @tick % 6 == 1 {
    @trail.push(Footprint { dog: @runner.position, sheep: sight.center, lot: sight.lot })
  }

  if @standoff is none {
    @work(sight, obeying)
  } else {
    @hold_standoff(sight, is_told_to_lie: obeying == some(:lie_down))
  }

  move_flock(edit @sheep, @field, @runner.threat(@dog), edit @dice)
  @stretch_range()
}

fn Scene.work(edit self, sight: Sight, obeying: Whistle?) {
  proved require @standoff is none

  claim follows(self, old self)
  claim if obeying is none { @intent.move == @runner.move } else { identical(@intent, old @intent) }
  claim if obeying is some(whistle) { @runner.move == whistle.move() }

  move = if obeying is some(whistle) { whistle.move() } else { @own_move(sight) }
  if move != @runner.move and move == :rush { @note(:rushed) }
  if move != @runner.move and move == :look_back { @note(:looked_back) }
  @runner.make(move, @dog, sight, @field)
  is_pressing = move is :walk_up | :stare and sight.gap < 12.0
  if is_pressing and @tick >= @next_standoff_tick { @meet_challenge() }
}

fn Scene.edge_over(self, ewe: Ewe) -> Int { edge_over(@dog, ewe, @flock.defiance(ewe, @dog)) }

// The ewes are in order of stubbornness, so the most stubborn who is ready gets the first turn.
fn Scene.meet_challenge(edit self) {
  index = @sheep.find_last_where(
    sheep => sheep.is_ready_to_turn(@runner.position) and not is_outgrown(@edge_over(sheep.ewe))
  ) else return
  ewe = @sheep[index].ewe
  mood = @dice.below(2 * widest_mood + 1) - widest_mood
  @sheep[index].mood = :facing
  @standoff = Standoff { ewe, edge: @edge_over(ewe) + mood }
  @note(:challenged(ewe))
}

fn Scene.hold_standoff(edit self, sight: Sight, is_told_to_lie: Bool) {
  claim follows(self, old self)
  claim @has_open_mind() or identical(@intent, old @intent)
  claim old @standoff is none or @runner.move == if is_told_to_lie { Move.lie_down } else { :face }

  // It's settled on the tick that it's decided, and the way that it was decided.
  claim every Standoff.advance(_, _, _) returned outcome {
    if outcome is some(how) {
      ended_in(how, self) == ended_in(how, old self) + 1
    } else {
      @standoff is not none
    }
  }

  var standoff = @standoff else return
  rival = @sheep.first_where(sheep => sheep.ewe == standoff.ewe) else panic("the ewe is out here")
  move: Move = if is_told_to_lie { :lie_down } else { :face }
  @runner.make(move, @dog, sight.fixed_on(rival, @runner.position), @field)

  outcome = standoff.advance(@dog, is_told_to_lie)
  @standoff = standoff
  if standoff.urge == full_will { @note(:rushed) }
  prove follows(self, old self)
  if outcome is some(how) { @settle(standoff.ewe, how) }
}

pub fn Scene.leave_standoff(edit self) {
  claim follows(self, old self) and @standoff is none
  claim @has_open_mind() or identical(@intent, old @intent)

  if @standoff is some(standoff) { @settle(standoff.ewe, standoff.outcome_of_leaving()) }
}

// If the fetch ends and she isn't called off, the two of them settle it between themselves.
pub fn Scene.see_out_standoff(edit self, is_kept_down: Bool) {
  claim before Standoff.outcome(_, _, is_down) { is_down == is_kept_down }
  claim follows(self, old self) and @standoff is none
  claim @has_open_mind() or identical(@intent, old @intent)
  claim ended_in(:called_off, self) == ended_in(:called_off, old self)
  claim identical(@runner, old @runner) and @tick == old @tick

  if @standoff is some(standoff) { @settle(standoff.ewe, standoff.outcome(@dog, is_kept_down)) }
}

// Every standoff ends here, where both animals learn from it.
fn Scene.settle(edit self, ewe: Ewe, outcome: Outcome) {
  proved require @standoff?.ewe == some(ewe)

  spec old_nerve = old @dog.training.nerve
  spec old_defiance = old @flock.defiance(ewe, @dog)

  claim follows(self, old self)
  claim ended_in(outcome, self) == ended_in(outcome, old self) + 1
  claim @has_open_mind()
  claim are_other_records_alike(@flock, old @flock, ewe, @dog.year)
  claim if outcome == :ewe_gave_way {
    (@dog.training.nerve > old_nerve or @dog.training.nerve == 100)
      and @dog.training.nerve == min(old_nerve + nerve_to_gain(old_nerve, old_defiance), 100)
  }

  claim if outcome == :dog_backed_down {
    (@flock.defiance(ewe, @dog) > old_defiance or @flock.defiance(ewe, @dog) == 100)
      and @dog.training.nerve <= old_nerve
      and @dog.wary_of.has(ewe)
  }

  // The player is told just what it did to each of them.
  claim @events.last()?.what == some(:settled(Verdict {
    ewe,
    outcome,
    nerve: @dog.training.nerve - old_nerve,
    defiance: @flock.defiance(ewe, @dog) - old_defiance,
  }))

  claim if outcome == :called_off {
    @flock.defiance(ewe, @dog) == old_defiance and identical(@dog, old @dog)
  }

  (nerve, defiance) = (@dog.training.nerve, @flock.defiance(ewe, @dog))
  match outcome {
    :ewe_gave_way => @flock.remember_giving_way(ewe, edit @dog)
    :dog_backed_down => @flock.remember_standing_firm(ewe, edit @dog)
    :called_off => @flock.remember_calling_off(ewe, @dog)
  }

  @note(:settled(Verdict {
    ewe,
    outcome,
    nerve: @dog.training.nerve - nerve,
    defiance: @flock.defiance(ewe, @dog) - defiance,
  }))

  for edit sheep in @sheep {
    if sheep.ewe == ewe { sheep.leave_standoff(outcome) }
  }

  @intent = if outcome == :dog_backed_down { intend(:retreat, 1.5) } else { intend(:wait, 0.0) }
  @standoff = none
  @next_standoff_tick = @tick + ticks_between_standoffs
}

// She gets used to a distance by working at it.
fn Scene.stretch_range(edit self) {
  claim follows(self, old self) and identical(@runner, old @runner)

  is_stretched = @runner.position.distance_to(post) > sure_distance(@dog)
  has_room = @dog.training.range < @training_at_start.range + most_range_in_an_outing
  if is_stretched and has_room and @tick % 12 == 0 { _ = @dog.training.add(:range, 1) }
}

fn Scene.own_move(edit self, sight: Sight) -> Move {
  if @tick % (4 * ticks_a_second) == 1 { @misjudgment = misjudge(@dog, edit @dice) }
  if @intent.ticks <= 0 {
    situation = Situation {
      sight,
      last_move: @runner.move,
      misjudgment: @misjudgment,
      distance_from_handler: @runner.position.distance_to(post),
    }

    @intent = choose(@dog, situation, edit @dice)
  }

  @intent.ticks -= 1
  @intent.move
}
