import ./dog { Training }
import ./field { practice_fields }
import ./farm_helpers {
  call_home, dog_of_year, dogs_up_to, end_trial, end_year, farm_of, farm_with_moss, give_up,
  has_ended, outing_of, play_to, play_to_the_end, play_until, played_to_year, run_of, sent,
}
import ./helpers { Turn, advance_by, advance_until, good_whistle, schooled }
import ./memory { Record }
import ./outing { Call }
import ./standoff { Outcome, edge_over }
import ./whistle { Whistle }

test "six practices lead to the trial, and then to a litter of her own" {
  var farm = farm_with_moss()
  for _ in 0..6 {
    expect farm.month != :october
    farm.set_out(:paddock, Set.of([Ewe.clover, Ewe.button]))
    play_to_the_end(edit farm)
    farm.close_outing()
  }

  farm.set_out(:trial, Set.of(Ewe.all))
  play_to_the_end(edit farm)
  farm.close_outing()
  expect farm.year() == 2 and farm.pup is none and farm.litter().mother.name == "Moss"
}

test "a ewe who defied the mother meets the daughter afresh" {
  var farm = farm_with_moss()
  farm.skip_to_trial()
  farm.set_out(:trial, Set.of(Ewe.all))
  play_to_the_end(edit farm)
  farm.close_outing()
  farm.keep_pup(0)
  expect farm.flock.record(:duchess, 1).defiance > 79
  expect farm.flock.record(:duchess, 2) == Record { defiance: 79 }
}

fn years_on_offer(farm: Farm) -> List<Int> { farm.dogs_on_offer().map(dog => dog.year) }

test "a dog is in work for the two years after her own, though she scored nothing" {
  expect [1, 2, 3, 4].map(year => years_on_offer(played_to_year(year)))
    == [[1], [2, 1], [3, 2, 1], [4, 3, 2]]

  farm = played_to_year(4)
  expect farm.dogs().map(dog => farm.standing_of(dog)) == [:retired, :in_work, :in_work, :pup]
}

test "a dog who's retired or unborn can't be sent, and an older dog can't run the pup's trial" {
  (year, age) = each((1, 1), (2, 2), (4, 3), (4, -1))
  var farm = played_to_year(year)
  farm.set_out(:paddock, Set.of(Ewe.all[..2]), age: age)
  farm.skip_to_trial()
  farm.set_out(:trial, Set.of(Ewe.all), age: 1)
  expect farm.month == :october and farm.outing is none and years_on_offer(farm) == [year]
}

test "a practice takes the month, and changes only the dog who ran it and the records with her" {
  before = played_to_year(4)
  age = each(0..3)
  var farm = copy before
  farm.set_out(:paddock, Set.of([Ewe.clover, Ewe.duchess]), age: age)
  play_to_the_end(edit farm)
  farm.close_outing()
  expect farm.month == :may
  for i, dog in farm.dogs() {
    has_run = dog.year == 4 - age
    expect (dog != before.dogs()[i]) == has_run
    expect (farm.flock.record(:duchess, dog.year).stood_firm > 0) == has_run
  }
}

test "a dog who's never sent has two winters, and then retires as she is" {
  trained = Training { nerve: 76, balance: 83, steadiness: 25, range: 99, lean: 44 }
  var farm = farm_of([dog_of_year(1, training: trained)])
  for (balance, range) in [(63, 79), (43, 59), (43, 59), (43, 59)] {
    mother = copy farm.pup?.name
    end_year(edit farm)
    expect farm.careers[0].dog.training == Training { ..trained, balance, steadiness: 10, range }
    expect some(farm.litter().mother.name) == mother
    farm.keep_pup(0)
  }

  expect farm.wintered().map(((dog, _)) => dog.year) == [4, 3]
}

test "from year 2 the trial leads to the Open, for the older dogs in work and no others" {
  year = each(2, 3, 4)
  offered = [year - 1, year - 2].filter(older => older >= 1)
  var farm = played_to_year(year)
  farm.set_out(:open, Set.of(Ewe.all), age: 1)
  farm.pass_open()
  end_trial(edit farm)
  expect farm.year() == year and farm.contest() == some(:open) and years_on_offer(farm) == offered
  expect farm.standing_of(farm.careers[year - 1].dog) == :pup

  for age in [0, min(year, 3)] { farm.set_out(:open, Set.of(Ewe.all), age: age) }
  farm.set_out(:open, Set.of(Ewe.all[..7]), age: 1)
  farm.set_out(:trial, Set.of(Ewe.all))
  farm.set_out(:paddock, Set.of(Ewe.all[..2]), age: 1)
  farm.keep_pup(0)
  expect farm.outing is none and farm.pup is none
}

test "once a dog is sent, the Open can't be passed or given to another, and it ends the year" {
  var farm = played_to_year(3)
  end_trial(edit farm)
  farm.set_out(:open, Set.of(Ewe.all), age: 1)
  farm.pass_open()
  farm.set_out(:open, Set.of(Ewe.all), age: 2)
  farm.note_progress(Outing { ..outing_of(farm), age: 2 })
  expect farm.run()?.scene.dog.year == 2

  give_up(edit farm)
  farm.set_out(:open, Set.of(Ewe.all), age: 2)
  farm.pass_open()
  expect farm.year() == 4 and farm.outing is none
  expect farm.opens == [Open { year: 3, dog_year: 2, score: none }]
}

test "a dog who retires after her last Open keeps what it taught her, and has no more winters" {
  var farm = farm_of(dogs_up_to(3, training: Training { ..schooled, nerve: 60 }))
  end_trial(edit farm)
  farm.set_out(:open, Set.of(Ewe.all), age: 2)
  play_to_the_end(edit farm)
  ran = run_of(farm).scene.dog
  farm.close_outing()
  expect ran.training.nerve != 60 and farm.careers[0].dog == ran
  expect farm.careers.map(career => career.dog.training.balance) == [90, 70, 70]
}

type Step = keep | skip | practice(age: u8) | trial | enter(age: u8) | stop | close | pass | reload

// Nobody moves in these outings, so only winter changes a dog.
test "whatever is pressed or reloaded, each dog has her two winters, and a year one Open at most" (
  steps: List<Step>,
) {
  var farm = farm_of(dogs_up_to(2, training: schooled))
  if each(false, true) { end_trial(edit farm) }
  for step in steps {
    match step {
      :keep => farm.keep_pup(0)
      :skip => farm.skip_to_trial()
      :practice(age) => farm.set_out(:paddock, Set.of(Ewe.all[..2]), age: age % 4)
      :trial => end_trial(edit farm)
      :enter(age) => farm.set_out(:open, Set.of(Ewe.all), age: age % 4)
      :stop => if farm.outing is not none { call_home(edit farm) }
      :close => farm.close_outing()
      :pass => farm.pass_open()
      :reload => farm = json.decode<Farm>(json.encode(farm))
    }

    // Moss's first winter was before this farm was saved.
    winters = [min(farm.year() - 2, 1), min(farm.year() - 2, 2)]
    expect farm.dogs()[..2].map(dog => Int(dog.training.range)) == winters.map(n => 90 - 20 * n)
    expect Set.of(farm.opens.map(open => open.year)).size == farm.opens.size
  }
}

test "a plan that doesn't suit the month is refused" {
  var farm = farm_with_moss()
  farm.set_out(:paddock, Set.of(Ewe.all[..each(0, 1, 5)]))
  farm.set_out(:trial, Set.of(Ewe.all))
  farm.skip_to_trial()
  farm.set_out(:paddock, Set.of(Ewe.all[..3]))
  farm.set_out(:trial, Set.of(Ewe.all[..7]))
  expect farm.month == :october and farm.outing is none
}

test "an outing can't be closed early, wound back or closed twice" {
  var farm = sent(farm_with_moss(), :paddock, Ewe.all[..2])
  play_to(edit farm, 50)
  play_to(edit farm, 20)
  farm.close_outing()
  expect farm.outing?.ticks == 50

  play_to_the_end(edit farm)
  farm.close_outing()
  farm.close_outing()
  expect farm.month == :may
}

fn losses_to(ewe: Ewe, farm: Farm) -> Int { run_of(farm).scene.flock.record(ewe, 1).stood_firm }

// Half a minute into her first practice, Moss has had one whistle and has backed down from Duchess.
fn farm_after_a_loss() -> Farm {
  var farm = sent(farm_with_moss(), :paddock, [:clover, :duchess])
  play_to(edit farm, 900, calls: [Call { tick: 30, whistle: :left }])
  farm
}

test "a lost standoff can't be wiped out by swapping the ewe for another" {
  var farm = sent(farm_with_moss(), :paddock, [:clover, :duchess])
  play_to(edit farm, 900)
  expect losses_to(:duchess, farm) == 1
  farm.note_progress(Outing { ..outing_of(farm), ewes: Set.of([Ewe.clover, Ewe.button]) })
  expect losses_to(:duchess, farm) == 1
}

test "no other telling of an outing replaces the one that's saved" {
  var farm = farm_after_a_loss()
  saved = copy outing_of(farm)
  later = Outing { ..saved, ticks: 901 }
  farm.note_progress(
    each(
      Outing { ..later, seed: saved.seed + 1 },
      Outing { ..later, field: :orchard },
      Outing { ..later, age: 1 },
      Outing { ..later, ewes: Set.of([Ewe.clover, Ewe.button, Ewe.duchess]) },
      Outing { ..later, calls: [] },
      Outing { ..later, calls: [Call { tick: 30, whistle: :right }] },
      Outing { ..later, calls: [Call { tick: 31, whistle: :left }] },
      Outing { ..later, calls: saved.calls + [Call { tick: 899, whistle: :lie_down }] },
      Outing { ..later, ticks: 899, is_called_home: true },
    )
  )
  expect outing_of(farm) == saved and losses_to(:duchess, farm) == 1
}

test "a whistle on the very tick that was saved is kept, and nothing is once she's called home" {
  var farm = farm_after_a_loss()
  var progress = copy outing_of(farm)
  progress.calls.push(Call { tick: 900, whistle: :lie_down })
  progress.is_called_home = true
  farm.note_progress(progress)
  farm.note_progress(Outing { ..progress, ticks: 901, is_called_home: each(true, false) })
  expect outing_of(farm) == progress
}

fn false_start(edit farm: Farm) {
  seen = copy farm.outing else return
  farm.take_false_start(seen)
}

test "a false start leaves the farm as it was before she was sent, until fifteen seconds have run" {
  before = played_to_year(3)
  (ticks, is_in_time) = each((0, true), (449, true), (450, false))
  var farm = copy before
  farm.set_out(:fell, Set.of([Ewe.clover, Ewe.button]), age: each(0..3))
  play_to(edit farm, ticks, calls: [Call { tick: 0, whistle: :left }])
  out = copy farm
  false_start(edit farm)
  expect farm == if is_in_time { before } else { out }
}

test "no false start takes back a standoff, whether it's under way, won, lost or called off" {
  (nerve, outcome) =
    each((15, Outcome.dog_backed_down), (15, Outcome.called_off), (90, Outcome.ewe_gave_way))
  before = farm_of([dog_of_year(1, training: Training { ..schooled, nerve })])
  var farm = copy before
  farm.set_out(:paddock, Set.of([Ewe.clover, Ewe.duchess]))
  var run = run_of(farm)
  advance_until(edit run, it => it.scene.standoff is not none)
  turned = run.scene.tick

  var in_time = copy farm
  play_to(edit in_time, turned - 1)
  false_start(edit in_time)
  expect in_time == before

  play_to(edit farm, turned)
  false_start(edit farm)
  expect farm.run()?.scene.standoff is not none

  var later = Outing { ..outing_of(farm), ticks: 449 }
  if outcome == :called_off { later.calls.push(Call { tick: turned + 30, whistle: :left }) }
  farm.note_progress(later)
  false_start(edit farm)
  expect farm.run()?.scene.count_of(outcome) == 1 and farm.run()?.ending is none
}

test "there's no false start once she's called home, or at the trial or the Open" {
  var farm = played_to_year(2)
  field = each(Field.paddock, Field.trial, Field.open)
  if field == :trial { farm.skip_to_trial() }
  if field == :open { end_trial(edit farm) }
  ewes = if field == :paddock { Ewe.all[..2] } else { Ewe.all[..] }
  farm.set_out(field, Set.of(ewes), age: if field == :open { 1 } else { 0 })
  farm.note_progress(Outing { ..outing_of(farm), ticks: 1, is_called_home: field == :paddock })
  out = copy farm
  false_start(edit farm)
  expect farm == out
}

test "a false start that was meant for another outing leaves this one alone" {
  var farm = sent(played_to_year(2), :paddock, Ewe.all[..2])
  seen = copy outing_of(farm)
  is_next_month = each(true, false)
  if is_next_month { give_up(edit farm) } else { false_start(edit farm) }
  farm.set_out(:paddock, Set.of(Ewe.all[..2]), age: if is_next_month { 0 } else { 1 })
  farm.take_false_start(seen)
  expect farm.outing is not none
}

data Attempt { age: u8, field: u8, ewe: u8, whistle: Whistle, seconds: u8, is_regretted: Bool }

test "a summer with any number of false starts ends just like one without" (
  attempts: List<Attempt>,
) {
  var farm = played_to_year(3), plain = copy farm, practices = 0
  for attempt in attempts {
    (field, age) = (practice_fields[attempt.field % 4], Int(attempt.age % 3))
    ewes = Set.of([Ewe.clover, Ewe.all[1 + attempt.ewe % 7]])
    farm.set_out(field, ewes, age: age)
    begun = copy farm.outing else break
    calls: List<Call> = [Call { tick: 0, whistle: attempt.whistle }]
    played = Outing { ..begun, calls, ticks: 30 * Int(attempt.seconds % 17) }
    farm.note_progress(played)
    if attempt.is_regretted { false_start(edit farm) }
    if farm.outing is none { continue }

    give_up(edit farm)
    plain.set_out(field, ewes, age: age)
    plain.note_progress(played)
    give_up(edit plain)
    practices += 1
  }

  expect farm == plain and Int(farm.month) == practices <= 6
}

test "an outing that's saved and read back is the one that was played" (turns: List<Turn>) {
  var farm = sent(farm_with_moss(), :orchard, [:pansy, :agnes])
  var run = run_of(farm)
  var calls = List<Call>()
  for turn in turns {
    calls.push(Call { tick: run.scene.tick, whistle: turn.whistle })
    run.whistle(turn.whistle)
    advance_by(edit run, turn.then_ticks)
  }

  play_to(edit farm, run.scene.tick, calls: calls)
  replayed = run_of(json.decode<Farm>(json.encode(farm)))
  expect replayed.scene.sheep == run.scene.sheep and replayed.scene.dog == run.scene.dog
  expect replayed.scene.events == run.scene.events and replayed.ending == run.ending
}

// She's sent, the fetch is played out and it's closed. A handler who whistles looks up once a
// second.
fn go_out(edit farm: Farm, field: Field, ewes: [Ewe], is_whistling: Bool, age: Int = 0) {
  farm.set_out(field, Set.of(ewes), age: age)
  play_until(edit farm, has_ended, handler: it => if is_whistling and it.scene.tick % 30 == 0 {
    good_whistle(it)
  } else {
    none
  })

  farm.close_outing()
}

// The four most stubborn ewes over whom she has at least this edge, or else the meekest two.
fn ewes_for(farm: Farm, least_edge: Int, age: Int = 0) -> List<Ewe> {
  dog = farm.dogs_on_offer()[age]
  ewes = Ewe.all.filter(ewe => edge_over(dog, ewe, farm.flock.defiance(ewe, dog)) >= least_edge)
  if ewes.size < 2 { Ewe.all[..2] } else { ewes[max(ewes.size - 4, 0)..] }
}

const sensible_fields: List<Field> = [:paddock, :paddock, :orchard, :tarn, :fell, :fell]

// A first year, with ewes over whom she has at least this edge.
fn after_season(seed: Seed, index: Int, least_edge: Int, is_whistling: Bool) -> Farm {
  var farm = Farm(seed)
  farm.keep_pup(index)
  for field in sensible_fields {
    go_out(edit farm, field, ewes_for(farm, least_edge), is_whistling)
  }

  go_out(edit farm, :trial, Ewe.all, is_whistling)
  farm
}

fn score_after_season(seed: Seed, index: Int, least_edge: Int, is_whistling: Bool) -> Int? {
  after_season(seed, index, least_edge, is_whistling).careers[0].score
}

const seeds: List<Seed> = [1, 2, 3, 4, 5]

test "any pup can be brought on to win" {
  index = each(0..3)
  expect seeds.any(seed => (score_after_season(seed, index, -3, true) else 0) > 91)
}

// One unlucky standoff can spoil any season, so this is the mean of fifteen.
fn mean_score(least_edge: Int, is_whistling: Bool) -> Int {
  seeds.sum(
    seed => [0, 1, 2].sum(index => score_after_season(seed, index, least_edge, is_whistling) else 0)
  ) / 15
}

test "both the choice of sheep and the whistles matter" {
  bold = mean_score(-3, true)
  expect bold >= 80 and mean_score(6, true) < bold - 15 and mean_score(-3, false) < bold - 15
}

test "a pup who's set on the worst ewes all summer never pens the flock" {
  expect score_after_season(1, each(0..3), -100, true) is none
}

// Her points and her place at the next year's Open, after this many practices in the paddock.
fn open_after(take farm: Farm, practices: Int) -> (Int, Int?) {
  farm.keep_pup(0)
  for _ in 0..practices {
    go_out(edit farm, :paddock, ewes_for(farm, -3, age: 1), true, age: 1)
  }

  end_trial(edit farm)
  go_out(edit farm, :open, Ewe.all, true, age: 1)
  points = farm.opens[0].score
  (points else 0, points.map(it => farm.place_in(:open, 2, it)))
}

// README.md gives these figures, for each first pup of twenty farms.
test "a well-trained dog can win the Open after two practices, and does clearly worse after none" {
  set_time_limit(120s)
  var practiced = List<(Int, Int?)>(), rusty = List<(Int, Int?)>()
  for seed in 1..=20 {
    for index in 0..3 {
      farm = after_season(seed, index, -3, true)
      practiced.push(open_after(farm, 2))
      rusty.push(open_after(farm, 0))
    }
  }

  means = [practiced, rusty].map(runs => (runs.sum(run => run.0) + 30) / 60)
  wins = [practiced, rusty].map(runs => runs.count(run => run.1 == 1))
  expect wins[0] > 0 and means[1] <= means[0] - 10
  expect means == [80, 68] and wins == [12, 2]
}
