// The farms that more than one file of the page's tests starts from.
import ../rules/calendar { Month }
import ../rules/dog { Dog, Level, Training }
import ../rules/ewe { Ewe }
import ../rules/farm { Farm }
import ../rules/farm_helpers {
  Memory, dog_of_year, dogs_up_to, farm_at_open, farm_of, farm_with_moss, hard_eyed_moss, has_ended,
  play_to, play_until, sent,
}
import ../rules/helpers { good_whistle, schooled }
import ../rules/memory { Record }
import ../rules/outing { Call }
import ../rules/run { Run }
import ../rules/whistle { Whistle }

// The morning of the trial, for a Moss who has had all the training there is.
pub fn schooled_farm(nerve: Level = 80, records: [Memory] = [], seed: Int = 7) -> Farm {
  moss = Dog { ..hard_eyed_moss(), training: Training { ..schooled, nerve } }
  farm_of([moss], month: :october, records: records, seed: seed)
}

// She has run her trial in silence, and its last tick is still to come.
pub fn last_tick_of_trial() -> Farm {
  var farm = sent(schooled_farm(), :trial)
  play_until(edit farm, has_ended, ticks_early: 1)
  farm
}

// Calls her off the first standoff that she can be, and lies her down in any other.
pub fn calling_off_once(run: Run) -> Whistle? {
  if not run.can_hear() or run.scene.standoff?.age != 30 { return none }
  if run.scene.count_of(:called_off) == 0 { :left } else { :lie_down }
}

// Calls her off one standoff in time, and off the next too late. Otherwise it's an attentive
// handler, who looks up once a second.
fn fumbled_whistle(run: Run) -> Whistle? {
  if run.scene.tick % 30 != 0 { return none }
  standoff = run.scene.standoff else return good_whistle(run)
  if run.scene.count_of(:called_off) == 0 { return :left }
  if run.scene.count_of(:dog_backed_down) == 0 and standoff.courage < 5_000 { return :left }
  none
}

// Clover is the only ewe who'll argue with this Moss, and with this luck she does it in earshot.
pub fn moss_against_clover() -> Farm {
  records = Ewe.all.map(ewe => {
    defiance = if ewe == :clover { 68 } else { 0 }
    Memory { ewe, year: 1, record: Record { defiance } }
  })

  moss = dog_of_year(1, training: Training { ..schooled, nerve: 60, range: 100 })
  var farm = sent(farm_at_open([moss, dog_of_year(2)], records: records, seed: 14), :open, age: 1)
  play_until(edit farm, has_ended, handler: fumbled_whistle)
  farm
}

pub fn called_off_mabel() -> Farm {
  var farm = sent(farm_with_moss(), :paddock, [:clover, :mabel])
  play_until(edit farm, it => it.scene.count_of(:called_off) == 1, handler: calling_off_once)
  farm
}

pub const seasoned_moss =
  dog_of_year(1, training: Training { nerve: 76, balance: 63, range: 79, lean: 44 })

// Year 2, with Jill as the pup.
pub fn farm_with_seasoned_moss(month: Month = :may) -> Farm {
  farm_of([seasoned_moss, dog_of_year(2)], month: month)
}

pub fn moss_on_the_fell() -> Farm {
  sent(farm_with_seasoned_moss(), :fell, [:clover, :button], age: 1)
}

// With these eyes, Jill meets a ewe with 42, and Moss with 72.
pub fn two_to_choose_from() -> Farm {
  dogs = [(1, 60), (2, 30), (3, 15)].map(((year, nerve)) => dog_of_year(year, training: Training {
    ..schooled,
    nerve,
  }))

  record = Record { gave_way: 10, stood_firm: 11, called_off: 12, defiance: 20 }
  farm_at_open(dogs, records: [Memory { ewe: :bramble, year: 2, record }])
}

// April of year 2, with Jill as the pup. Moss has beaten Thistle twice.
pub fn farm_where_thistle_gave_way() -> Farm {
  moss = dog_of_year(1, training: Training { nerve: 60, balance: 70, steadiness: 70, range: 50 })
  thistle = Memory { ewe: :thistle, year: 1, record: Record { gave_way: 2, defiance: 37 } }
  farm_of([moss, dog_of_year(2)], records: [thistle])
}

// She's retired from her trial before she has moved, so this is also how she ends it.
pub fn first_year() -> Farm {
  training = Training { nerve: 76, balance: 83, steadiness: 25, range: 99, lean: 44 }
  farm_of([Dog { ..dog_of_year(1, training: training), wary_of: Set.of([Ewe.duchess]) }])
}

// The outing is played in silence until a third of a second before it ends.
pub fn near_the_end(take farm: Farm) -> Farm {
  play_until(edit farm, has_ended, ticks_early: 10)
  farm
}

pub fn end_of_trial(year: Int) -> Farm {
  near_the_end(sent(farm_of(dogs_up_to(year, training: schooled), month: :october), :trial))
}

pub fn out_with_duchess(ticks: Int, calls: List<Call> = []) -> Farm {
  var farm = sent(farm_with_moss(), :paddock, [:clover, :duchess])
  play_to(edit farm, ticks, calls: calls)
  farm
}

// A schooled Moss runs the Open of year 2 in silence, until the condition is met.
pub fn moss_at_open(condition: fn(Run) -> Bool) -> Farm {
  var farm = sent(farm_at_open([dog_of_year(1, training: schooled), dog_of_year(2)]), :open, age: 1)
  play_until(edit farm, condition)
  farm
}
