// The farm from year to year: a pup, six practices, a trial, and then a litter of her own. She
// stays in work for two more years, and can run in their Opens. This is all that's saved.
import json { Json }
import ./calendar { Month, Phase, phase_of }
import ./dog { Dog }
import ./ewe { Ewe }
import ./field { Field, is_in_pen }
import ./history { follows, no_challenge_no_standoff }
import ./judge { Rival, place_of, rivals, score }
import ./litter { Litter, Parent, is_newborn_of, litter_of, old_nell }
import ./memory { Flock, is_alike_for_other_dogs }
import ./outing { Outing, is_allowed, nothing_is_taken_back }
import ./run { Run }
import ./winter { Losses, has_had_one_winter, is_what_she_lost, overwinter }

pub const years_in_work = 2

pub type Standing = pup | in_work | retired

// A dog who has run her trial, as she is now. She has no score unless she penned every sheep.
pub data Career { dog: Dog, score: Int?, last_winter: Losses? = none }
pub Career is Json

// Winter comes to the dogs who'll be in work next year.
fn overwinter_kennel(edit careers: [Career]) {
  claim every i, career in careers {
    career.score == old careers[i].score
      and if i >= careers.size - 2 {
        has_had_one_winter(career.dog, old careers[i].dog)
          and career.last_winter is some(lost)
          and is_what_she_lost(lost, career.dog, old careers[i].dog)
      } else {
        identical(career, old careers[i])
      }
  }

  for edit career in careers[max(careers.size - years_in_work, 0)..] {
    career.last_winter = overwinter(edit career.dog)
  }
}

// An Open that was run, by the dog of `dog_year`. It too has no score unless every sheep was
// penned.
pub data Open { year: Int, dog_year: Int, score: Int? }
pub Open is Json

pub type Seed = Int where 0 <= it < 1_000_000

pub type Farm {
  pub readonly seed: Seed,
  pub readonly careers: List<Career> = [],
  pub readonly opens: List<Open> = [],
  // She joins the careers when her trial is closed.
  pub readonly pup: Dog? = none,
  pub readonly month: Month = :april,
  // The dogs and the flock are kept as they were before this outing, until it's closed.
  pub readonly outing: Outing? = none,
  pub readonly flock: Flock = Flock(),
}
  // No two dogs share a year, so a ewe never takes one for another.
  claim every i, career in @careers { career.dog.year == i + 1 }
  claim if @pup is some(pup) {
    pup.year == @careers.size + 1
  } else {
    (@outing is none and @month == :april) or (@month == :october and @careers.size >= 2)
  }
  // The trial is in October, and nothing else is but the Open, which comes after it.
  claim if @outing is some(outing) {
    (outing.field is :trial | :open) == (@month == :october)
      and (outing.field == :open) == (@pup is none)
  }
  // Only a dog in work goes out. The pup runs the trial, and an older dog runs the Open.
  claim if @outing is some(outing) {
    0 <= outing.age <= 2
      and outing.age < year_of(@careers.size, @pup, @month)
      and (outing.field != :trial or outing.age == 0)
      and (outing.field != :open or outing.age > 0)
  }
  // A year has one Open at most, which was run by an older dog in work, and which ended that year.
  claim every i, open in @opens {
    1 <= open.dog_year < open.year < year_of(@careers.size, @pup, @month)
      and open.year - open.dog_year <= 2
      and (i == 0 or @opens[i - 1].year < open.year)
  }
  // A retired dog never changes, and nor does any ewe's record with her.
  claim every method {
    every year in 1..old @year() - 2 {
      identical(@careers.get(year - 1), old @careers.get(year - 1))
        and every ewe: Ewe { @flock.record(ewe, year) == old @flock.record(ewe, year) }
    }
  }
  // The years turn one at a time. As one does, each dog who'll be in work has one winter. Otherwise
  // a dog is just as she was, or as her own outing left her if that had ended.
  claim every method {
    old @year() <= @year() <= old @year() + 1 and every year in 1..=old @year() {
      if @dog_of(year) is some(now) and old @dog_of(year) is some(before) {
        is_winter = @year() > old @year() and year >= @year() - 2
        is_closed = @outing is none and old @run()?.ending is not none
        if is_closed and old @run()?.scene.dog is some(ran) and ran.year == year {
          has_aged(now, ran, is_winter)
        } else {
          has_aged(now, before, is_winter)
        }
      }
    }
  }
  // No result changes once its outing is closed, and nor does the luck of the rivals.
  claim every method {
    @seed == old @seed
      and @careers.size >= old @careers.size
      and (every i, career in old @careers { @careers[i].score == career.score })
      and every i, open in old @opens { @opens.get(i) == some(open) }
  }
  // Only closing an outing changes what the flock remembers, or the pup, or adds a result.
  claim every method except [close_outing] {
    identical(@flock, old @flock)
      and identical(@opens, old @opens)
      and @careers.size == old @careers.size
      and (old @pup is none or identical(@pup, old @pup))
  }
  // Only that, or the winter after an Open that's passed, changes the dogs that the farm has had.
  claim every method except [close_outing, pass_open] { identical(@careers, old @careers) }
  // No month comes twice in a year. Each practice that's closed takes one, so there are six at
  // most.
  claim every method { @year() > old @year() or Int(@month) >= Int(old @month) }
  // Once a dog is sent at the trial or the Open, it's hers until it's closed.
  claim every method except [close_outing] {
    if old @outing is some(sent) and sent.field is :trial | :open {
      @outing is some(outing) and outing.field == sent.field and outing.age == sent.age
    }
  }
  // A standoff can't be taken back. Until an outing is closed, its replay only ever goes further,
  // unless it's a false start, in which there was none.
  claim every method except [close_outing] {
    if (old self).run() returns some(then) and @run() returns now {
      if now is some(run) { follows(run.scene, then.scene) } else { could_be_false_start(then) }
    }
  }

pub Farm is Json

spec fn has_aged(now: Dog, before: Dog, is_winter: Bool) -> Bool {
  if is_winter { has_had_one_winter(now, before) } else { identical(now, before) }
}

// A practice that's in its first fifteen seconds, and in which no ewe has turned on her.
spec fn could_be_false_start(run: Run) -> Bool {
  run.scene.field is not (:trial | :open)
    and run.ending is none
    and run.scene.tick < 450
    and every event in run.scene.events { event.what is not :challenged(_) }
}

pub fn Farm.new(seed: Seed) -> Farm { Farm { seed } }

// The pup's year goes on after her trial, until the Open is over.
fn year_of(careers: Size, pup: Dog?, month: Month) -> Int {
  if phase_of(pup is not none, month) == :open { careers } else { careers + 1 }
}

pub fn Farm.year(self) -> Int { year_of(@careers.size, @pup, @month) }

pub fn Farm.phase(self) -> Phase { phase_of(@pup is not none, @month) }

// Whether this is the farm that a tab showed as `seen`, and still at that practice, trial or Open.
// Each month is one day, except that October has one for the trial and one for the Open.
pub fn Farm.is_on_same_day(self, seen: Farm) -> Bool {
  @seed == seen.seed
    and @year() == seen.year()
    and @month == seen.month
    and (@phase() == :open) == (seen.phase() == :open)
}

// Every dog that the farm has had, in order of year.
pub fn Farm.dogs(self) -> List<Dog> {
  var dogs = @careers.map(career => career.dog)
  if @pup is some(pup) { dogs.push(pup) }
  dogs
}

fn Farm.dog_of(self, year: Int) -> Dog? {
  claim result is none or result?.year == some(year)

  if year == @careers.size + 1 { @pup } else { @careers.get(year - 1)?.dog }
}

pub fn Farm.age_of(self, dog: Dog) -> Int { @year() - dog.year }

pub fn Farm.standing_of(self, dog: Dog) -> Standing {
  claim (result == :in_work) == (1 <= @year() - dog.year <= 2)
  claim (result == :retired) == (@year() - dog.year > 2)

  age = @age_of(dog)
  if age > years_in_work { :retired } else if age > 0 { :in_work } else { :pup }
}

// The dogs in work who have just had a winter, youngest first.
pub fn Farm.wintered(self) -> List<(Dog, Losses)> {
  in_work = @careers.reversed().filter(career => @standing_of(career.dog) == :in_work)
  in_work.filter_map(career => (copy career.dog, try career.last_winter))
}

// Whether there's a dog of this age who could take the next outing.
fn Farm.can_send(self, age: Int) -> Bool {
  is_older_dog = 1 <= age <= min(years_in_work, @year() - 1)
  match @phase() {
    :choosing => false
    :practice => age == 0 or is_older_dog
    :trial => age == 0
    :open => is_older_dog
  }
}

// The dogs who could take the next outing, youngest first.
pub fn Farm.dogs_on_offer(self) -> List<Dog> {
  @dogs().reversed().filter(dog => @can_send(@age_of(dog)))
}

// The dog who's on the outing, as she was before it.
fn Farm.dog_out(self) -> Dog? {
  claim (result is none) == (@outing is none)

  @dog_of(@year() - (try @outing).age)
}

// Each month of each year has its own luck.
pub fn Farm.luck(self) -> Int { @seed + 1_000_000 * (@year() * Month.all.size + Int(@month)) }

pub fn Farm.litter(self) -> Litter {
  // Last year's dog is the mother.
  claim if @careers.last() is some(last) {
    result.mother == Parent { name: last.dog.name, instincts: last.dog.instincts }
  }

  claim every pup in result.pups { is_newborn_of(pup, result.mother, result.father, @year()) }

  last = @careers.last() else return litter_of(old_nell, @year(), @luck())
  litter_of(Parent { name: last.dog.name, instincts: last.dog.instincts }, @year(), @luck())
}

pub fn Farm.rivals_in(self, field: Field, year: Int) -> List<Rival> { rivals(field, @seed + year) }

pub fn Farm.place_in(self, field: Field, year: Int, points: Int) -> Int {
  place_of(points, @rivals_in(field, year))
}

pub fn Farm.keep_pup(edit self, index: Int) {
  claim if old @pup is none and old @month == :april {
    identical(@pup, old @litter().pups.get(index))
  }

  if @phase() == :choosing { @pup = @litter().pups.get(index) }
}

pub fn Farm.skip_to_trial(edit self) {
  if @phase() == :practice and @outing is none { @month = :october }
}

pub fn Farm.set_out(edit self, field: Field, ewes: Set<Ewe>, age: Int = 0) {
  spec is_in_work = 0 <= age <= 2 and age < old @year()
  spec suits_month = if old @month == :october {
    (if old @pup is none { field == :open and age > 0 } else { field == :trial and age == 0 })
      and every ewe: Ewe { ewes.has(ewe) }
  } else {
    old @pup is not none and field is not (:trial | :open) and 2 <= ewes.size <= 4
  }

  claim if old @outing is none and is_in_work and suits_month {
    identical(self, Farm { ..old self, outing: Outing { field, ewes, seed: old @luck(), age } })
  } else {
    identical(self, old self)
  }

  if @outing is not none or not @can_send(age) { return }
  if not @phase().can_be_run_on(field) or not is_allowed(field, ewes) { return }

  @outing = Outing { field, ewes, seed: @luck(), age }
}

// Ends the year with no Open, unless a dog has already been sent.
pub fn Farm.pass_open(edit self) {
  claim if old @pup is none and old @month == :october and old @outing is none {
    @year() == old @year() + 1
  } else {
    identical(self, old self)
  }

  if @phase() != :open or @outing is not none { return }
  end_year(edit @careers, edit @month)
}

// Saves how far the outing has got. One that doesn't carry on from what's saved is stale.
pub fn Farm.note_progress(edit self, progress: Outing) {
  claim if old @outing is some(saved) and progress.continues(saved) {
    identical(@outing, some(progress))
  }

  saved = @outing else return
  if not progress.continues(saved) { return }
  if @dog_out() is some(dog) {
    proof nothing_is_taken_back(progress, saved, dog, @flock)
  }

  @outing = progress
}

// Forgets the outing, which is all that it takes, since nothing else changes until one is closed.
// `seen` is the outing that the player means, which another tab may have replaced or played on.
pub fn Farm.take_false_start(edit self, seen: Outing) {
  spec is_meant = old @outing is some(saved) and saved.continues(seen)

  claim if is_meant and old @run() is some(played) and could_be_false_start(played) {
    identical(self, Farm { ..old self, outing: none })
  } else {
    identical(self, old self)
  }

  // It's no way out of a standoff, and wipes nothing from the flock's memory or from her nerve.
  claim if @outing is none and old @run() is some(played) and old @dog_out() is some(dog) {
    played.scene.standoff is none
      and played.scene.dog.training.nerve == dog.training.nerve
      and every ewe: Ewe {
        played.scene.flock.record(ewe, dog.year) == @flock.record(ewe, dog.year)
      }
  }

  (some(outing), some(run)) = (@outing, @run()) else return
  if not outing.continues(seen) or not run.allows_false_start() { return }
  proof no_challenge_no_standoff(run.scene)
  @outing = none
}

pub fn Farm.run(self) -> Run? {
  claim (result is none) == (@outing is none)
  claim if result is some(run) and @outing is some(outing) {
    run.scene.field == outing.field
      and run.scene.sheep.map(sheep => sheep.ewe) == Ewe.all.filter(ewe => outing.ewes.has(ewe))
  }

  // She goes out as the farm knows her, to a flock that remembers all that it did.
  claim if @outing is some(outing) and @dog_of(@year() - outing.age) is some(dog) {
    identical(result, some(outing.replay(dog, @flock)))
  }

  (try @outing).replay(try @dog_out(), @flock)
}

// Takes in what was learned on an outing that has ended, and turns the calendar.
pub fn Farm.close_outing(edit self) {
  spec runner = old @year() - (old @outing?.age else 0)

  // What the flock knows of every other dog, and of those to come, is never disturbed.
  claim is_alike_for_other_dogs(@flock, old @flock, runner)

  // A ewe who stayed at home keeps her record with the dog who ran too.
  claim every ewe: Ewe {
    (old @outing is some(outing) and outing.ewes.has(ewe))
      or @flock.record(ewe, runner) == (old @flock).record(ewe, runner)
  }

  // The other dogs stay as they were, unless winter comes.
  claim every year in 1..=old @year() {
    year == runner or @year() > old @year() or identical(@dog_of(year), old @dog_of(year))
  }

  // An outing that hasn't ended can't be closed, and one that has can't be closed again.
  claim if old @run()?.ending is none { identical(self, old self) } else { @outing is none }

  // A practice takes its month, however short it was.
  claim if old @run() is some(played) and played.ending is not none {
    played.scene.field is (:trial | :open) or Int(@month) == Int(old @month) + 1
  }

  // All that the outing taught, to the flock and to the dog, is kept.
  claim if old @run() is some(played) and played.ending is not none {
    identical(@flock, played.scene.flock)
      and @dog_of(runner) is some(dog)
      and has_aged(dog, played.scene.dog, @year() > old @year() and runner >= @year() - 2)
  }

  // A career gets a score only from a trial that ended with each of the eight inside the pen.
  claim if @careers.get(old @careers.size)?.score is not none {
    old @run() is some(played) and played.scene.field == :trial and has_penned_all_eight(played)
  }

  // So does an Open, which is written down for this year and for the dog who ran it.
  claim if @opens.get(old @opens.size) is some(open) {
    open.year == old @year()
      and open.dog_year == runner
      and old @run() is some(played)
      and played.scene.field == :open
      and (open.score is not none) == (played.ending == some(:complete))
      and (open.score is none or has_penned_all_eight(played))
  }

  // However the pup's trial ended, the Open comes next. The year ends with that, or in year 1 with
  // the trial.
  claim if old @run() is some(played) and played.ending is not none {
    field = played.scene.field
    (@phase() == :open) == (field == :trial and old @year() > 1)
      and (@year() > old @year()) == (field == :open or (field == :trial and old @year() == 1))
      and @opens.size == old @opens.size + (if field == :open { 1 } else { 0 })
  }

  run = @run() else return
  if run.ending is none { return }
  (year, phase) = (@year(), @phase())
  @outing = none
  keep_lessons(run, edit @flock, edit @careers, edit @pup)
  record_result(run, year, edit @careers, edit @opens, edit @pup)
  if phase == :practice {
    @month = @month.next()
  } else if phase.ends_year(year) {
    end_year(edit @careers, edit @month)
  }
}

// A farm breaks its claims between these steps, so each is given just the fields that it changes.

fn keep_lessons(run: Run, edit flock: Flock, edit careers: [Career], edit pup: Dog?) {
  dog = run.scene.dog
  flock = run.scene.flock
  if dog.year <= careers.size { careers[dog.year - 1].dog = dog } else { pup = dog }
}

// With her trial, the pup joins the careers. A practice has no result.
fn record_result(
  run: Run,
  year: Int,
  edit careers: List<Career>,
  edit opens: List<Open>,
  edit pup: Dog?,
) {
  dog = run.scene.dog
  if run.scene.field == :trial {
    careers.push(Career { dog, score: score(run) })
    pup = none
  } else if run.scene.field == :open {
    opens.push(Open { year, dog_year: dog.year, score: score(run) })
  }
}

fn end_year(edit careers: [Career], edit month: Month) {
  overwinter_kennel(edit careers)
  month = :april
}

spec fn has_penned_all_eight(run: Run) -> Bool {
  every ewe: Ewe {
    any sheep in run.scene.sheep { sheep.ewe == ewe and is_in_pen(sheep.position) }
  }
}
