// An outing is kept as its plan and the whistles that were given. Playing those again gives the
// very same fetch, so a reload neither loses one nor lets anyone take back a standoff.
import json { Json }
import ./dog { Dog }
import ./ewe { Ewe }
import ./field { Field }
import ./history { ended_in, ended_with, follows, has_same_habits, lost_track_of }
import ./memory { Flock, is_alike_for_other_dogs, is_same_dog }
import ./run { Run }
import ./scene { Scene }
import ./whistle { Whistle }

part retelling

pub const fewest_practice_sheep = 2
pub const most_practice_sheep = 4

// Practice is with a few sheep, and a contest is with all of them.
pub fn is_allowed(field: Field, ewes: Set<Ewe>) -> Bool {
  if field.is_contest() { return Ewe.all.all(ewe => ewes.has(ewe)) }
  fewest_practice_sheep <= ewes.size <= most_practice_sheep
}

pub data Call { tick: Int, whistle: Whistle }
pub Call is Json

pub data Outing {
  field: Field,
  ewes: Set<Ewe>,
  seed: Int,
  // Which dog was sent. The pup's age is 0, and last year's pup's is 1.
  age: Int = 0,
  calls: List<Call> = [],
  ticks: Int = 0,
  is_called_home: Bool = false,
} where is_allowed(field, ewes)

pub Outing is Json

// Whether this is the same outing, with nothing changed up to the tick that `earlier` had reached.
pub fn Outing.continues(self, earlier: Outing) -> Bool {
  is_same_plan = @field == earlier.field and @ewes == earlier.ewes and @seed == earlier.seed
  is_same_plan
    and @age == earlier.age
    and not earlier.is_called_home
    and @ticks >= earlier.ticks
    and @calls.size >= earlier.calls.size
    and @calls[..earlier.calls.size] == earlier.calls
    and @calls[earlier.calls.size..].all(call => call.tick >= earlier.ticks)
}

pub fn Outing.replay(self, dog: Dog, flock: Flock) -> Run {
  // Each ewe who was picked is out there once, and no other is.
  claim result.scene.sheep.map(sheep => sheep.ewe) == Ewe.all.filter(ewe => @ewes.has(ewe))
  claim result.scene.field == @field
  claim is_same_dog(result.scene.dog, dog)
  claim is_alike_for_other_dogs(result.scene.flock, flock, dog.year)

  // Whatever is whistled at a contest, she ends it with the habits that she brought to it.
  claim if @field is :trial | :open { has_same_habits(result.scene.dog, dog) }

  // The outing adds just its own standoffs to each record, and none for a ewe who stayed at home.
  claim every ewe: Ewe {
    (before, after) = (flock.record(ewe, dog.year), result.scene.flock.record(ewe, dog.year))
    after.gave_way == before.gave_way + ended_with(ewe, :ewe_gave_way, result.scene)
      and after.stood_firm == before.stood_firm + ended_with(ewe, :dog_backed_down, result.scene)
      and after.called_off == before.called_off + ended_with(ewe, :called_off, result.scene)
      and lost_track_of(ewe, result.scene) == 0
      and (@ewes.has(ewe) or after == before)
      and (after.defiance <= before.defiance or after.stood_firm > before.stood_firm)
      and (after.defiance >= before.defiance or after.gave_way > before.gave_way)
  }

  claim if ended_in(:ewe_gave_way, result.scene) == 0 {
    result.scene.dog.training.nerve <= dog.training.nerve
  }

  claim if ended_in(:dog_backed_down, result.scene) == 0 {
    result.scene.dog.training.nerve >= dog.training.nerve
  }

  var run = @start(dog, flock)
  @play(edit run)
  run
}

fn Outing.start(self, dog: Dog, flock: Flock) -> Run {
  claim result.scene.sheep.map(sheep => sheep.ewe) == Ewe.all.filter(ewe => @ewes.has(ewe))
  claim identical(result.scene.dog, dog) and identical(result.scene.flock, flock)
  claim every sheep in result.scene.sheep { @ewes.has(sheep.ewe) }

  Run(Scene(@field, dog, flock, Ewe.all.filter(ewe => @ewes.has(ewe)), @seed))
}

fn Outing.play(self, edit run: Run) {
  claim follows(run.scene, old run.scene)
  claim as_far_as(old run, @calls, @ticks) is some(played)
    and follows(run.scene, played.scene)
    and (@is_called_home or identical(run, played))

  for i, call in @calls {
    invariant follows(run.scene, old run.scene)
    invariant identical(after_calls(old run, @calls[..i]), some(run))

    advance_to(edit run, call.tick)
    run.whistle(call.whistle)
  }

  advance_to(edit run, @ticks)
  if @is_called_home { run.call_home() }
}

fn advance_to(edit run: Run, tick: Int) {
  claim identical(at_tick(old run, tick), some(run))

  while run.scene.tick < tick and run.ending is none {
    invariant identical(at_tick(run, tick), at_tick(old run, tick))

    run.advance()
  }
}
