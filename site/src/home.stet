// The saved farm, and the choices that are made between outings.
import storage
import ./rules/ewe { Ewe }
import ./rules/farm { Farm, Seed }
import ./rules/field { Field }
import ./rules/outing { Outing }
import ./rules/question { Question }
import ./session

fn new_seed() -> Seed {
  Seed.of(Random.below(1_000_000)) else panic("that's in range")
}

var first_seed = new_seed()

// If the game is played in another tab, this one stops and follows along.
live saved = storage.slot("farm", Farm(@first_seed), on.outside_change: session.catch_up())

pub live farm = @saved.value
pub live is_save_unreadable = @saved.is_unreadable
pub live litter = @farm.litter()

// The pup that's being looked at, before one is kept.
pub var candidate = 0

pub fn consider(index: Int) { @candidate = index }

// A choice is about the day that this tab shows, which is over if it has missed another's saves.
fn choose(choice: pure fn(edit Farm)) {
  seen = copy @farm
  @saved.change(it => if it.is_on_same_day(seen) { choice(edit it) })
}

pub fn keep_candidate() {
  index = @candidate
  choose(it => it.keep_pup(index))
  @candidate = 0
}

pub fn set_out(field: Field, ewes: Set<Ewe>, age: Int) {
  choose(it => it.set_out(field, ewes, age: age))
}

pub fn note_progress(progress: Outing) { @saved.change(it => it.note_progress(progress)) }

pub fn take_false_start(seen: Outing) { @saved.change(it => it.take_false_start(seen)) }

pub fn close_outing() { choose(it => it.close_outing()) }

pub fn say_yes(answered: Question, asked: Farm) {
  seed = new_seed()
  @saved.change(it => question.say_yes(edit it, answered, asked, seed))
  session.load()
}
