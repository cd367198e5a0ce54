import json
import ./dog { Dog, Instincts, Training }
import ./ewe { Ewe }
import ./farm { Career, Farm, Month }
import ./field { Field }
import ./memory { Flock }
import ./outing { Outing }
import ./run { Run }
import ./scene { Scene }
import ./standoff { Outcome, Standoff }
import ./whistle { Whistle }

pub const middling = Instincts { width: 50, eye: 50, rush: 50 }

pub fn pup(instincts: Instincts = middling, training: Training = Training {}) -> Dog {
  Dog { year: 1, name: "Fly", coat: :black, instincts, training }
}

// Moss is the dog of year 1, Jill of year 2, and so on. Each has an eye of 50 and a rush of 50.
pub fn dog_of_year(year: Int, training: Training = Training {}) -> Dog {
  Dog { ..pup(training: training), year, name: ["Moss", "Jill", "Floss", "Wren"][year - 1] }
}

// The last of these dogs is the pup, and each of the others scored 92 at her trial.
pub fn farm_of(dogs: [Dog], month: Month = :april, records: Str = "", seed: Int = 7) -> Farm {
  careers = dogs[..dogs.size - 1].map(dog => Career { dog, score: 92 })
  json.decode<Farm>(
    [
      `{"seed":`, "{seed}", `,"careers":`, json.encode(careers), `,"pup":`,
      json.encode(dogs.last()),
      `,"month":`, json.encode(month), `,"flock":{"records":[`, records, "]}}",
    ].join("")
  )
}

pub const schooled = Training { nerve: 100, balance: 90, steadiness: 90, range: 90 }

pub fn start(field: Field, dog: Dog, ewes: [Ewe], seed: Int = 1) -> Run {
  Run(Scene(field, dog, Flock(), ewes, seed))
}

pub fn left_alone(take run: Run) -> Run {
  while run.ending is none { run.advance() }
  run
}

pub fn advance_until(edit run: Run, condition: fn(Run) -> Bool) {
  while not condition(run) {
    if run.ending is not none { panic("the fetch ended first") }
    run.advance()
  }
}

pub fn advance_by(edit run: Run, ticks: Int) {
  for _ in 0..ticks { run.advance() }
}

// A whole standoff, a tick at a time.
pub fn play_out(dog: Dog, edge: Int, is_told_to_lie: Bool = false) -> Outcome {
  var standoff = Standoff { ewe: :mabel, edge }
  loop {
    if standoff.advance(dog, is_told_to_lie) is some(outcome) { return outcome }
  }
}

// What an attentive handler would whistle now.
pub fn good_whistle(run: Run) -> Whistle? {
  if run.scene.is_about_to_rush() { return :lie_down }
  if run.scene.standoff is some(standoff) {
    return if standoff.courage <= standoff.resolve { :lie_down } else { none }
  }

  off = (try run.scene.sight()).off_balance
  if off.abs() < 0.4 or off.abs() > 2.0 { none } else if off > 0.0 { :left } else { :right }
}

// The last of these dogs has just been retired from her trial.
pub fn farm_at_open(dogs: [Dog], records: Str = "", seed: Int = 7) -> Farm {
  var farm = farm_of(dogs, month: :october, records: records, seed: seed)
  farm.set_out(:trial, Set.of(Ewe.all))
  outing = farm.outing else panic("she isn't out")
  farm.note_progress(Outing { ..outing, is_called_home: true })
  farm.close_outing()
  farm
}
