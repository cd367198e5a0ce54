// Dogs and fetches for the tests. Whole farms are in farm_helpers.tests.
import ./dog { Dog, Instincts, Training }
import ./ewe { Ewe }
import ./field { Field }
import ./memory { Flock }
import ./run { Run }
import ./scene { Scene }
import ./standoff { Outcome, Standoff }
import ./whistle { Whistle }

pub const middling = Instincts { width: 50, eye: 50, rush: 50 }
pub const patient = Instincts { width: 50, eye: 50, rush: 0 }
pub const hasty = Instincts { width: 50, eye: 50, rush: 100 }

pub fn pup(instincts: Instincts = middling, training: Training = Training {}) -> Dog {
  Dog { year: 1, name: "Fly", coat: :black, instincts, training }
}

pub const schooled = Training { nerve: 100, balance: 90, steadiness: 90, range: 90 }

pub fn start(field: Field, dog: Dog, ewes: [Ewe], seed: Int = 1) -> Run {
  Run(Scene(field, dog, Flock(), ewes, seed))
}

pub fn left_alone(take run: Run) -> Run {
  while run.ending is none { run.advance() }
  run
}

pub fn advance_until(edit run: Run, condition: fn(Run) -> Bool) {
  while not condition(run) {
    if run.ending is not none { panic("the fetch ended first") }
    run.advance()
  }
}

pub fn advance_by(edit run: Run, ticks: Int) {
  for _ in 0..ticks { run.advance() }
}

// A whistle and the wait that follows it, for tests that generate a handler.
pub data Turn { whistle: Whistle, then_ticks: u8 }

// A whole standoff, a tick at a time.
pub fn play_out(dog: Dog, edge: Int, is_told_to_lie: Bool = false) -> Outcome {
  var standoff = Standoff { ewe: :mabel, edge }
  loop {
    if standoff.advance(dog, is_told_to_lie) is some(outcome) { return outcome }
  }
}

// What an attentive handler would whistle now.
pub fn good_whistle(run: Run) -> Whistle? {
  if run.scene.is_about_to_rush() { return :lie_down }
  if run.scene.standoff is some(standoff) {
    return if standoff.courage <= standoff.resolve { :lie_down } else { none }
  }

  off = (try run.scene.sight()).off_balance
  if off.abs() < 0.4 or off.abs() > 2.0 { none } else if off > 0.0 { :left } else { :right }
}
