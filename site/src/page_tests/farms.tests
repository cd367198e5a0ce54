// The farms that more than one file of the page's tests starts from.
import ../rules/dog { Dog, Level, Training }
import ../rules/ewe { Ewe }
import ../rules/farm { Farm, Month }
import ../rules/farm_helpers {
  Memory, dog_of_year, farm_at_open, farm_of, farm_with_moss, hard_eyed_moss, has_ended, play_until,
  sent,
}
import ../rules/helpers { good_whistle, schooled }
import ../rules/memory { Record }
import ../rules/run { Run }
import ../rules/whistle { Whistle }

// The morning of the trial, for a Moss who has had all the training there is.
pub fn schooled_farm(nerve: Level = 80, records: [Memory] = [], seed: Int = 7) -> Farm {
  moss = Dog { ..hard_eyed_moss(), training: Training { ..schooled, nerve } }
  farm_of([moss], month: :october, records: records, seed: seed)
}

// She has run her trial in silence, and its last tick is still to come.
pub fn last_tick_of_trial() -> Farm {
  var farm = sent(schooled_farm(), :trial)
  play_until(edit farm, has_ended, ticks_early: 1)
  farm
}

// Calls her off the first standoff that she can be, and lies her down in any other.
pub fn calling_off_once(run: Run) -> Whistle? {
  if not run.can_hear() or run.scene.standoff?.age != 30 { return none }
  if run.scene.count_of(:called_off) == 0 { :left } else { :lie_down }
}

// Calls her off one standoff in time, and off the next too late. Otherwise it's an attentive
// handler, who looks up once a second.
pub fn fumbled_whistle(run: Run) -> Whistle? {
  if run.scene.tick % 30 != 0 { return none }
  standoff = run.scene.standoff else return good_whistle(run)
  if run.scene.count_of(:called_off) == 0 { return :left }
  if run.scene.count_of(:dog_backed_down) == 0 and standoff.courage < 5_000 { return :left }
  none
}

// Clover is the only ewe who'll argue with this Moss, and with this luck she does it in earshot.
pub fn moss_against_clover() -> Farm {
  records = Ewe.all.map(ewe => {
    defiance = if ewe == :clover { 68 } else { 0 }
    Memory { ewe, year: 1, record: Record { defiance } }
  })

  moss = dog_of_year(1, training: Training { ..schooled, nerve: 60, range: 100 })
  var farm = sent(farm_at_open([moss, dog_of_year(2)], records: records, seed: 14), :open, age: 1)
  play_until(edit farm, has_ended, handler: fumbled_whistle)
  farm
}

pub fn called_off_mabel() -> Farm {
  var farm = sent(farm_with_moss(), :paddock, [:clover, :mabel])
  play_until(edit farm, it => it.scene.count_of(:called_off) == 1, handler: calling_off_once)
  farm
}

pub const seasoned_moss =
  dog_of_year(1, training: Training { nerve: 76, balance: 63, range: 79, lean: 44 })

// Year 2, with Jill as the pup.
pub fn farm_with_seasoned_moss(month: Month = :may) -> Farm {
  farm_of([seasoned_moss, dog_of_year(2)], month: month)
}

pub fn moss_on_the_fell() -> Farm {
  sent(farm_with_seasoned_moss(), :fell, [:clover, :button], age: 1)
}

// With these eyes, Jill meets a ewe with 42, and Moss with 72.
pub fn two_to_choose_from() -> Farm {
  dogs = [(1, 60), (2, 30), (3, 15)].map(((year, nerve)) => dog_of_year(year, training: Training {
    ..schooled,
    nerve,
  }))

  record = Record { gave_way: 10, stood_firm: 11, called_off: 12, defiance: 20 }
  farm_at_open(dogs, records: [Memory { ewe: :bramble, year: 2, record }])
}
