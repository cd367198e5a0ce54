// Farms for the tests to start from, and outings that are played off the page, which is far
// quicker.
import json
import ./calendar { Month }
import ./dog { Dog, Training }
import ./ewe { Ewe }
import ./farm { Career, Farm }
import ./field { Field }
import ./helpers { pup }
import ./memory { Record }
import ./outing { Call, Outing }
import ./run { Run }
import ./whistle { Whistle }

// Moss is the dog of year 1, Jill of year 2, and so on. Each of their instincts is 50.
pub fn dog_of_year(year: Int, training: Training = Training {}) -> Dog {
  Dog { ..pup(training: training), year, name: ["Moss", "Jill", "Floss", "Wren"][year - 1] }
}

// The dogs of each year up to this one.
pub fn dogs_up_to(year: Int, training: Training = Training {}) -> List<Dog> {
  List.filled_by(year, i => dog_of_year(i + 1, training: training))
}

// A ewe's record with the dog of that year.
pub data Memory { ewe: Ewe, year: Int, record: Record }

// The last of these dogs is the pup, and each of the others scored 92 at her trial. A farm's fields
// are closed to other files, so it's read as a save would be.
pub fn farm_of(dogs: [Dog], month: Month = :april, records: [Memory] = [], seed: Int = 7) -> Farm {
  careers = dogs[..dogs.size - 1].map(dog => Career { dog, score: 92 })
  entries = records.map(it => ((it.ewe, it.year), it.record))
  json.decode<Farm>(
    [
      `{"seed":`, "{seed}", `,"careers":`, json.encode(careers), `,"pup":`,
      json.encode(dogs.last()),
      `,"month":`, json.encode(month), `,"flock":{"records":`, json.encode(entries), "}}",
    ].join("")
  )
}

// The last of these dogs has just been retired from her trial.
pub fn farm_at_open(dogs: [Dog], records: [Memory] = [], seed: Int = 7) -> Farm {
  var farm = farm_of(dogs, month: :october, records: records, seed: seed)
  end_trial(edit farm)
  farm
}

// A new farm that has kept the second pup of its litter, who is also called Moss.
pub fn farm_with_moss() -> Farm {
  var farm = Farm(7)
  farm.keep_pup(1)
  farm
}

// That Moss's eye adds 16 to her nerve of 15, so she meets a ewe with 31.
pub fn hard_eyed_moss() -> Dog { Farm(7).litter().pups[1] }

// The same farm, once the dog of this age has been sent.
pub fn sent(take farm: Farm, field: Field, ewes: [Ewe] = Ewe.all, age: Int = 0) -> Farm {
  farm.set_out(field, Set.of(ewes), age: age)
  farm
}

pub fn outing_of(farm: Farm) -> Outing { farm.outing else panic("she isn't out") }

pub fn run_of(farm: Farm) -> Run { farm.run() else panic("she isn't out") }

// Saves the outing as far as this tick, with these whistles added to those that it had.
pub fn play_to(edit farm: Farm, ticks: Int, calls: List<Call> = []) {
  outing = copy outing_of(farm)
  farm.note_progress(Outing { ..outing, calls: outing.calls + calls, ticks })
}

// No outing lasts this long.
pub fn play_to_the_end(edit farm: Farm) { play_to(edit farm, 100_000) }

pub fn has_ended(run: Run) -> Bool { run.ending is not none }

pub fn silence(run: Run) -> Whistle? { none }

// Plays on until the condition is met, asking the handler for a whistle on each tick. The outing is
// saved as it stood `ticks_early` before that.
pub fn play_until(
  edit farm: Farm,
  condition: fn(Run) -> Bool,
  handler: fn(Run) -> Whistle? = silence,
  ticks_early: Int = 0,
) {
  var run = run_of(farm), calls = List<Call>()
  while not condition(run) {
    if has_ended(run) { panic("the fetch ended first") }
    if handler(run) is some(whistle) {
      calls.push(Call { tick: run.scene.tick, whistle })
      run.whistle(whistle)
    }

    run.advance()
  }

  play_to(edit farm, run.scene.tick - ticks_early, calls: calls)
}

pub fn call_home(edit farm: Farm) {
  farm.note_progress(Outing { ..outing_of(farm), is_called_home: true })
}

// Calls home any dog who's out, and closes her outing.
pub fn give_up(edit farm: Farm) {
  if farm.outing is not none { call_home(edit farm) }
  farm.close_outing()
}

// The pup goes straight to her trial, and is retired from it at once.
pub fn end_trial(edit farm: Farm) {
  farm.skip_to_trial()
  farm.set_out(:trial, Set.of(Ewe.all))
  give_up(edit farm)
}

pub fn end_year(edit farm: Farm) {
  end_trial(edit farm)
  farm.pass_open()
}

// A farm that has really been played to April of this year, with every outing given up.
pub fn played_to_year(year: Int) -> Farm {
  var farm = farm_with_moss()
  while farm.year() < year {
    end_year(edit farm)
    farm.keep_pup(0)
  }

  farm
}

pub fn years_on_offer(farm: Farm) -> List<Int> { farm.dogs_on_offer().map(dog => dog.year) }
