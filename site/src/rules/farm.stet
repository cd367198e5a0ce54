// The farm from year to year: a pup, six practices, a trial, and then a litter of her own. She
// stays in work for two more years. This is all that's saved.
import json { Json }
import ./dog { Dog }
import ./ewe { Ewe }
import ./field { Field, is_in_pen }
import ./history { follows }
import ./judge { Rival, place_of, rivals, score }
import ./litter { Litter, Parent, is_newborn_of, litter_of, old_nell }
import ./memory { Flock, is_alike_for_other_dogs }
import ./outing { Outing, is_allowed, nothing_is_taken_back }
import ./run { Run }
import ./winter { Losses, has_had_one_winter, overwinter }

pub table Month | label: Str {
  april         | "April"
  may           | "May"
  june          | "June"
  july          | "July"
  august        | "August"
  september     | "September"
  october       | "October"
}

pub Month is Json

pub fn Month.next(self) -> Month? { Month.all.get(Int(self) + 1) }

pub const years_in_work = 2

pub type Standing = pup | in_work | retired

// A dog who has run her trial, as she is now. She has no score unless she penned every sheep.
pub data Career { dog: Dog, score: Int?, last_winter: Losses? = none }
pub Career is Json

// Winter comes to the dogs who'll be in work next year.
fn overwinter_kennel(edit careers: [Career]) {
  claim every i, career in careers {
    career.score == old careers[i].score
      and if i >= careers.size - 2 {
        has_had_one_winter(career.dog, old careers[i].dog)
      } else {
        identical(career, old careers[i])
      }
  }

  for edit career in careers[max(careers.size - years_in_work, 0)..] {
    career.last_winter = overwinter(edit career.dog)
  }
}

pub type Seed = Int where 0 <= it < 1_000_000

pub type Farm {
  seed: Seed,
  pub readonly careers: List<Career> = [],
  pub readonly pup: Dog? = none,
  pub readonly month: Month = :april,
  // The dogs and the flock are kept as they were before this outing, until it's closed.
  pub readonly outing: Outing? = none,
  pub readonly flock: Flock = Flock(),
}
  // No two dogs share a year, so a ewe never takes one for another.
  claim every i, career in @careers { career.dog.year == i + 1 }
  claim if @pup is some(pup) {
    pup.year == @careers.size + 1
  } else {
    @outing is none and @month == :april
  }
  // The trial is in October, and nothing else is.
  claim if @outing is some(outing) { (outing.field == :trial) == (@month == :october) }
  // Only a dog in work goes out, and only the pup runs the trial.
  claim if @outing is some(outing) {
    0 <= outing.age <= min(2, @careers.size) and (outing.field != :trial or outing.age == 0)
  }
  // A retired dog never changes, and nor does any ewe's record with her.
  claim every method {
    every year in 1..old @year() - 2 {
      identical(@careers.get(year - 1), old @careers.get(year - 1))
        and every ewe: Ewe { @flock.record(ewe, year) == old @flock.record(ewe, year) }
    }
  }
  // The years turn one at a time. As one does, each dog who'll be in work has one winter. Otherwise
  // a dog is just as she was, or as her own outing left her.
  claim every method {
    old @year() <= @year() <= old @year() + 1 and every year in 1..=old @year() {
      if @dog_of(year) is some(now) and old @dog_of(year) is some(before) {
        is_winter = @year() > old @year() and year >= @year() - 2
        if @outing is none and old @run()?.scene.dog is some(ran) and ran.year == year {
          has_aged(now, ran, is_winter)
        } else {
          has_aged(now, before, is_winter)
        }
      }
    }
  }
  // No trial's result changes once it's closed.
  claim every method {
    @careers.size >= old @careers.size
      and every i, career in old @careers { @careers[i].score == career.score }
  }
  // Only closing an outing changes what the flock remembers, or the dogs that the farm has had.
  claim every method except [close_outing] {
    identical(@flock, old @flock)
      and identical(@careers, old @careers)
      and (old @pup is none or identical(@pup, old @pup))
  }
  // A standoff can't be taken back. Until an outing is closed, its replay only ever goes further.
  claim every method except [close_outing] {
    if (old self).run() returns some(then) and @run() returns now {
      now is some(run) and follows(run.scene, then.scene)
    }
  }

pub Farm is Json

spec fn has_aged(now: Dog, before: Dog, is_winter: Bool) -> Bool {
  if is_winter { has_had_one_winter(now, before) } else { identical(now, before) }
}

pub fn Farm.new(seed: Seed) -> Farm { Farm { seed } }

pub fn Farm.year(self) -> Int { @careers.size + 1 }

// Every dog that the farm has had, in order of year.
pub fn Farm.dogs(self) -> List<Dog> {
  var dogs = @careers.map(career => career.dog)
  if @pup is some(pup) { dogs.push(pup) }
  dogs
}

fn Farm.dog_of(self, year: Int) -> Dog? {
  claim result is none or result?.year == some(year)

  if year == @careers.size + 1 { @pup } else { @careers.get(year - 1)?.dog }
}

pub fn Farm.age_of(self, dog: Dog) -> Int { @year() - dog.year }

pub fn Farm.standing_of(self, dog: Dog) -> Standing {
  claim (result == :in_work) == (1 <= @year() - dog.year <= 2)
  claim (result == :retired) == (@year() - dog.year > 2)

  age = @age_of(dog)
  if age > years_in_work { :retired } else if age > 0 { :in_work } else { :pup }
}

// The dogs in work who have just had a winter, youngest first.
pub fn Farm.wintered(self) -> List<(Dog, Losses)> {
  in_work = @careers.reversed().filter(career => @standing_of(career.dog) == :in_work)
  in_work.filter_map(career => (copy career.dog, try career.last_winter))
}

// Whether there's a dog of this age who could take the next outing.
fn Farm.can_send(self, age: Int) -> Bool {
  oldest = if @month == :october { 0 } else { min(years_in_work, @careers.size) }
  @pup is not none and 0 <= age <= oldest
}

// The dogs who could take the next outing, youngest first.
pub fn Farm.dogs_on_offer(self) -> List<Dog> {
  @dogs().reversed().filter(dog => @can_send(@age_of(dog)))
}

// The dog who's on the outing, as she was before it.
fn Farm.dog_out(self) -> Dog? {
  claim (result is none) == (@outing is none)

  @dog_of(@year() - (try @outing).age)
}

// Each month of each year has its own luck.
pub fn Farm.luck(self) -> Int { @seed + 1_000_000 * (@year() * Month.all.size + Int(@month)) }

pub fn Farm.litter(self) -> Litter {
  // Last year's dog is the mother.
  claim if @careers.last() is some(last) {
    result.mother == Parent { name: last.dog.name, instincts: last.dog.instincts }
  }

  claim every pup in result.pups { is_newborn_of(pup, result.mother, result.father, @year()) }

  last = @careers.last() else return litter_of(old_nell, @year(), @luck())
  litter_of(Parent { name: last.dog.name, instincts: last.dog.instincts }, @year(), @luck())
}

pub fn Farm.rivals_in(self, field: Field, year: Int) -> List<Rival> { rivals(field, @seed + year) }

pub fn Farm.place_in(self, field: Field, year: Int, points: Int) -> Int {
  place_of(points, @rivals_in(field, year))
}

pub fn Farm.keep_pup(edit self, index: Int) {
  claim if old @pup is none { identical(@pup, old @litter().pups.get(index)) }

  if @pup is none { @pup = @litter().pups.get(index) }
}

pub fn Farm.skip_to_trial(edit self) {
  if @pup is not none and @outing is none { @month = :october }
}

pub fn Farm.set_out(edit self, field: Field, ewes: Set<Ewe>, age: Int = 0) {
  spec suits_month = if old @month == :october {
    field == :trial and age == 0 and every ewe: Ewe { ewes.has(ewe) }
  } else {
    field is not (:trial | :open) and 0 <= age <= 2 and age < old @year() and 2 <= ewes.size <= 4
  }

  claim if old @pup is not none and old @outing is none and suits_month {
    identical(self, Farm { ..old self, outing: Outing { field, ewes, seed: old @luck(), age } })
  } else {
    identical(self, old self)
  }

  if @outing is not none or not @can_send(age) { return }
  if field == :open or not is_allowed(field, ewes) or (field == :trial) != (@month == :october) {
    return
  }

  @outing = Outing { field, ewes, seed: @luck(), age }
}

// Saves how far the outing has got. One that doesn't carry on from what's saved is stale.
pub fn Farm.note_progress(edit self, progress: Outing) {
  claim if old @outing is some(saved) and progress.continues(saved) {
    identical(@outing, some(progress))
  }

  saved = @outing else return
  if not progress.continues(saved) { return }
  if @dog_out() is some(dog) {
    proof nothing_is_taken_back(progress, saved, dog, @flock)
  }

  @outing = progress
}

pub fn Farm.run(self) -> Run? {
  claim (result is none) == (@outing is none)
  claim if result is some(run) and @outing is some(outing) {
    run.scene.field == outing.field
      and run.scene.sheep.map(sheep => sheep.ewe) == Ewe.all.filter(ewe => outing.ewes.has(ewe))
  }

  // She goes out as the farm knows her, to a flock that remembers all that it did.
  claim if @outing is some(outing) and @dog_of(@year() - outing.age) is some(dog) {
    identical(result, some(outing.replay(dog, @flock)))
  }

  (try @outing).replay(try @dog_out(), @flock)
}

// Takes in what was learned on an outing that has ended, and turns the calendar.
pub fn Farm.close_outing(edit self) {
  spec runner = old @year() - (old @outing?.age else 0)

  // What the flock knows of every other dog, and of those to come, is never disturbed.
  claim is_alike_for_other_dogs(@flock, old @flock, runner)

  // A ewe who stayed at home keeps her record with the dog who ran too.
  claim every ewe: Ewe {
    (old @outing is some(outing) and outing.ewes.has(ewe))
      or @flock.record(ewe, runner) == (old @flock).record(ewe, runner)
  }

  // The other dogs stay as they were, unless winter comes.
  claim every year in 1..=old @year() {
    year == runner or @year() > old @year() or identical(@dog_of(year), old @dog_of(year))
  }

  // An outing that hasn't ended can't be closed, and one that has can't be closed again.
  claim if old @run()?.ending is none { identical(self, old self) } else { @outing is none }

  // All that the outing taught, to the flock and to the dog, is kept.
  claim if old @run() is some(played) and played.ending is not none {
    identical(@flock, played.scene.flock)
      and @dog_of(runner) is some(dog)
      and has_aged(dog, played.scene.dog, @year() > old @year() and runner >= @year() - 2)
  }

  // A career gets a score only from a trial that ended with each of the eight inside the pen.
  claim if @careers.get(old @careers.size)?.score is not none {
    old @run() is some(played) and played.scene.field == :trial and every ewe: Ewe {
      any sheep in played.scene.sheep { sheep.ewe == ewe and is_in_pen(sheep.position) }
    }
  }

  run = @run() else return
  if run.ending is none { return }
  dog = run.scene.dog
  @outing = none
  @flock = run.scene.flock
  if @month.next() is some(next) {
    if dog.year <= @careers.size { @careers[dog.year - 1].dog = dog } else { @pup = dog }
    @month = next
  } else {
    @careers.push(Career { dog, score: score(run) })
    @pup = none
    overwinter_kennel(edit @careers)
    @month = :april
  }
}
