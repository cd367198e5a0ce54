// What may change in a scene over any stretch of play, from one whistle to a whole outing. Only
// claims use this.
import ./dog { Dog }
import ./event { Event }
import ./ewe { Ewe }
import ./memory { is_alike_for_other_dogs, is_same_dog }
import ./scene { Scene }
import ./sheep { are_same_ewes }
import ./standoff { Outcome }

pub spec fn follows(now: Scene, before: Scene) -> Bool {
  opaque

  is_same_cast(now, before)
    and is_nothing_unsaid(now.events, before.events)
    and is_nerve_earned(now, before)
    and (before.field is not (:trial | :open) or has_same_habits(now.dog, before.dog))
    and every ewe: Ewe {
      is_record_earned(now, before, ewe) and (is_out(before, ewe) or is_left_be(now, before, ewe))
    }
}

// One stretch of play after another is a stretch of play.
pub proof fn follows_on(last: Scene, middle: Scene, first: Scene) {
  require follows(last, middle), follows(middle, first)

  about follows(last, middle), follows(middle, first)
  claim follows(last, first)
}

// The same ewes stay in the same field, the dog keeps her instincts, and no ewe's record with
// another dog is touched.
spec fn is_same_cast(now: Scene, before: Scene) -> Bool {
  now.field == before.field
    and are_same_ewes(now.sheep, before.sheep)
    and is_same_dog(now.dog, before.dog)
    and is_alike_for_other_dogs(now.flock, before.flock, before.dog.year)
}

// These are all that a whistle can teach her.
pub spec fn has_same_habits(now: Dog, before: Dog) -> Bool {
  now.training.lean == before.training.lean
    and now.training.balance == before.training.balance
    and now.training.steadiness == before.training.steadiness
}

// What has happened stays as it was told.
spec fn is_nothing_unsaid(now: [Event], before: [Event]) -> Bool {
  now.size >= before.size and every i in 0..before.size { identical(now[i], before[i]) }
}

spec fn is_out(scene: Scene, ewe: Ewe) -> Bool {
  scene.standoff?.ewe == some(ewe) or any sheep in scene.sheep { sheep.ewe == ewe }
}

// A ewe who stayed at home has no standoff, and keeps her record.
spec fn is_left_be(now: Scene, before: Scene, ewe: Ewe) -> Bool {
  not is_out(now, ewe)
    and now.flock.record(ewe, before.dog.year) == before.flock.record(ewe, before.dog.year)
}

// How many standoffs have ended this way, with any ewe.
pub spec fn ended_in(outcome: Outcome, scene: Scene) -> Int {
  scene.events.count(event => event.what is :settled(verdict) and verdict.outcome == outcome)
}

pub spec fn ended_with(ewe: Ewe, outcome: Outcome, scene: Scene) -> Int {
  scene.events.count(
    event => event.what is :settled(verdict) and verdict.ewe == ewe and verdict.outcome == outcome
  )
}

// How many of a ewe's challenges have neither ended nor are still going on.
pub spec fn lost_track_of(ewe: Ewe, scene: Scene) -> Int {
  scene.events.count(event => event.what == :challenged(ewe))
    - ended_with(ewe, :ewe_gave_way, scene)
    - ended_with(ewe, :dog_backed_down, scene)
    - ended_with(ewe, :called_off, scene)
    - (if scene.standoff?.ewe == some(ewe) { 1 } else { 0 })
}

// If no ewe has turned on her, no standoff is going on and none has ended.
pub proof fn no_challenge_no_standoff(scene: Scene) {
  require every event in scene.events { event.what is not :challenged(_) }
  require every ewe: Ewe { lost_track_of(ewe, scene) == 0 }

  claim scene.standoff is none
  claim every outcome: Outcome {
    ended_in(outcome, scene) == 0 and every ewe: Ewe { ended_with(ewe, outcome, scene) == 0 }
  }
}

// Only a win builds her nerve, and only a loss shakes it.
spec fn is_nerve_earned(now: Scene, before: Scene) -> Bool {
  wins = ended_in(:ewe_gave_way, now) - ended_in(:ewe_gave_way, before)
  losses = ended_in(:dog_backed_down, now) - ended_in(:dog_backed_down, before)
  is_pushed(now.dog.training.nerve, before.dog.training.nerve, wins, losses)
}

// A ewe's record is the tally of her own standoffs, and only those move her defiance, or the dog's
// wariness of her.
spec fn is_record_earned(now: Scene, before: Scene, ewe: Ewe) -> Bool {
  wins = ended_with(ewe, :ewe_gave_way, now) - ended_with(ewe, :ewe_gave_way, before)
  losses = ended_with(ewe, :dog_backed_down, now) - ended_with(ewe, :dog_backed_down, before)
  calls_off = ended_with(ewe, :called_off, now) - ended_with(ewe, :called_off, before)
  record = now.flock.record(ewe, before.dog.year)
  was = before.flock.record(ewe, before.dog.year)
  lost_track_of(ewe, now) == lost_track_of(ewe, before)
    and record.gave_way == was.gave_way + wins
    and record.stood_firm == was.stood_firm + losses
    and record.called_off == was.called_off + calls_off
    and is_pushed(record.defiance, was.defiance, losses, wins)
    and (wins > 0 or now.dog.wary_of.has(ewe) == (losses > 0 or before.dog.wary_of.has(ewe)))
}

// A level that's only pushed up rises, unless it's at the top. One that isn't pushed stays put.
spec fn is_pushed(now: Int, before: Int, ups: Int, downs: Int) -> Bool {
  ups >= 0
    and downs >= 0
    and (ups > 0 or now <= before)
    and (downs > 0 or now >= before)
    and (ups == 0 or downs > 0 or now > before or now == 100)
}
